# Reviews

## 2027-01-07, at 303744a
One small bug, of 0.001 mm. Apart from the known gaps below, I found no wrong height, lost file or
panic. "The sample" is the s.stl that `carve relief -o s.stl` writes.

### Bugs
1. **Some typed halves are rounded toward zero.**
   - Input: `carve plan s.stl -d 3 --park -2.0035,1.0005,40`.
   - Right answer: `G0 X-2.004 Y1.001`. NOTES.md says that halves go away from zero.
   - It wrote `G0 X-2.003 Y1.001`. So too `--floor -2.0035` gives -2.003, `--layer 2.0035` gives
     2.003, and `--step 0.5005` and `--leave 0.5005` give 0.500. No carving would show it.

### For the owner to decide
README.md or NOTES.md names each of these gaps, or the rule that leaves it. The program exits 0 in
all of them.
1. **A few zeros in a binary file can ruin the carving.** I zeroed the last 14 bytes of a file for a
   9 mm block on a plate. That moves a corner of the block's top to the origin, and the plan cuts
   9 mm into the real block. Should a file that ends in a zeroed corner get a warning?
2. **So can a text file that's cut off between two solids.** With the block as the second solid, the
   plan cuts all of it away.
3. **Without `--top`, `plan` can park through the blank.** `plan s.stl -d 3 --park -20,0,-0.4` is
   accepted, though the sample's blank goes up to Z0. The stopped cutter leaves sideways at full
   speed, through any margin of the blank. Should `--park` need `--top`, or the travel height?
4. **The job after a parked one comes down before it crosses.** README.md's roughing parks at
   X-20 Y0 Z40, "above your clamps". Its finishing begins `G0 Z5.000` there, and then crosses to
   X0 Y0. A 20 mm clamp that the parking cleared is hit, unless `--clearance` was raised too.
5. **Finishing can take many layers at once.** In a slot that's 5 mm wide and 20 mm deep, `rough -d 6`
   stops at Z-1.551 and `plan -d 3` goes to Z-20. Nothing says where such places are.
6. **Roughing with a long step cuts through the skin.** Over a wall that's 1 mm thick,
   `rough -d 3 --step 2` goes 0.5 mm into the model, and `--step 4` goes 1.25 mm in. The only warning
   is a comment in the G-code.
7. **A piped model can be overwritten.** `cat m.stl | carve rough - -d 4 --top 0 -o m.stl` replaces
   the model with G-code.

### Tried, with no fault found
- About 7,500 generated models, text and binary: boxes, cones, spheres, rings, voxels, rough grids
  and loose triangles, some tilted by as little as 1e-9, shuffled or 9 m out. Up to 3,000 heights of
  each plan matched my own plain version. Every move of each roughing matched my own reading of its
  ticket, and half of them were parked.
- Clipping between positions, sampled on 120 models. None was more than the header's figure, and no
  roughing touched the model when that figure was less than the skin.
- Options at their limits, odd spellings of numbers, and `--park` at and just above its lowest Z.
- A text and a binary file cut at every byte, 1,500 with random damage, files doubled, joined or
  nested, odd names and line ends, and a model that's rewritten while it's read.
- `--out` through links, onto the model, over a size limit, from two jobs at once, and killed part
  way. A stalled pipe, and a single core, got the same G-code.
- Nine hard models of up to 500,000 triangles. The slowest was README.md's slow case, at 4 s for a
  plan and 24 s for a roughing in 0.5 mm layers. No other job took 5 s.

## 2027-01-07, at f40e0aa, where the first review didn't look
I found no wrong height or panic, and two small bugs. The first two gaps for the owner matter more
than either, since they could break a cutter in an ordinary job. The code is the same as above, so
that review's bug and gaps still stand.

### Bugs
1. **A redirected model is overwritten if it's open for writing too.**
   - Input: `carve plan - -d 6 -o m.stl <> m.stl`, where m.stl is a copy of the sample.
   - Right answer: exit 1 with "the G-code would overwrite the model", as with `< m.stl`. NOTES.md
     says that `--out` won't overwrite the model, and only makes an exception for a piped one.
   - It exited 0, and replaced the model with G-code.
2. **`info` has the wrong exit code when its output can't be written.**
   - Input: `carve info s.stl > /dev/full`.
   - Right answer: exit 1, which README.md gives for a file that can't be written, and `plan` uses.
   - It exited 101, with "The program couldn't write its standard output."

### For the owner to decide
The program exits 0 in all of these. The first two use the cutters of README.md's job, with the
defaults: `rough -d 6 --top 0`, and then `plan -d 3 --top 0`. They follow the roughing ticket, so I
don't call them bugs. But README.md only warns of deep wood in narrow slots and corners, and these
are out in the open, where someone who heeds that warning wouldn't look.
1. **After roughing, finishing still plunges to full depth beside a round or turned model.** The
   roughing cutter's center stays in the model's rectangle, so it can't go down where the outline is
   within 3.5 mm of the rectangle's side. The finishing cutter only needs 1.5 mm.
   - A disc of radius 50 around X50 Y50, from Z-20 to Z0: at X62.4 Y0, finishing has
     `G1 Z-20.000 F200`, into 20 mm of wood that roughing never touched. There are eight such places.
   - A block from Z-20 to Z0, with corners at (3, 0), (100, 3), (97, 100) and (0, 97): roughing never
     goes below Z-1.195, and finishing cuts along half of each side at Z-20.
   - The plaque of slow/plaque.stet, with `--top 20`: finishing plunges through 10 mm of wood beside
     the rim, in eight places. Such a plunge is what the roughing ticket set out to end.
   - Should roughing go past the rectangle, by its radius and the skin?
2. **A wall that runs along X keeps up to a stepover of wood, besides its skin.** Take a 60 mm square
   plate from Z-25 to Z-20, with a block on it from X20 Y20 to X40 Y40, up to Z0. Roughing's pass at
   Y43.2 stays at Z-1.582, and the next is at Y45.6. So the wall keeps 2.6 mm, where the skin is 0.5.
   Finishing comes off the block, and its pass at Y41.7 takes nearly all of that at once: 2.4 mm wide
   and about 19 mm deep, with a 3 mm cutter at the full feed. Roughing with `--stepover 0.6` avoids
   it. Should each layer go around the walls, or README.md warn of this?
3. **Without `--top`, `plan` can travel inside the blank.** For a model from Z-20 to Z-8, in a blank
   whose top is Z0, its first move is `G0 Z-3.000`, before the spindle starts. It then crosses at
   full speed at that height. Should `plan` need `--top`, as `rough` does?
4. **`--out` replaces another model without asking.** In a folder that has a.stl and b.stl,
   `carve plan -d 3 -o *.stl` replaces a.stl with G-code. `carve relief -o b.stl` replaces b.stl with
   the sample. Should an STL file be kept?

### Tried, with no fault found
- About 7,900 generated models, of kinds that the first review doesn't list: many triangles on one
  edge, fans, screws, crumpled sheets, slivers, needles and noisy height maps. Some were doubled or
  had holes, and some plans had passes of over 65,536 positions. At 80 million positions, my own
  gauge found the cutter at the floor or within 0.00051 mm of resting on the model.
- About 2,000 parked roughings, on a simulated blank that tracks the wood between positions too. No
  rapid move touched wood, and no cut took more than a layer.
- A binary model of 87 million triangles (4.4 GB, 9 s) and a text one of 1.3 GB (5 s), each named and
  piped. A zeroed triangle past 4 GB was named correctly.
- Height maps, bowls, fans and moldings, with their triangles in several orders. A height map that
  lists one half of every square first is slow, though its corners are shared: with 8 million
  triangles, a plan for a 25 mm cutter took 19 s instead of 3, and a roughing 37 s instead of 10.
- Output to a terminal, a socket and a non-blocking pipe, each stalled for 75 s, with the program
  stopped and resumed. The G-code was the same, and the stall took no more than 14 MB. The sample's
  G-code was also the same on 1 to 256 cores, and without AVX-512.
- Odd paths for the model and `--out`, closed streams, and saves ended by INT, TERM and HUP.
