# Reviews

## 2027-01-07, at 303744a
One small bug, of 0.001 mm. Apart from the known gaps below, I found no wrong height, lost file or
panic. "The sample" is the s.stl that `carve relief -o s.stl` writes.

### Bugs
1. **Some typed halves are rounded toward zero.**
   - Input: `carve plan s.stl -d 3 --park -2.0035,1.0005,40`.
   - Right answer: `G0 X-2.004 Y1.001`. NOTES.md says that halves go away from zero.
   - It wrote `G0 X-2.003 Y1.001`. So too `--floor -2.0035` gives -2.003, `--layer 2.0035` gives
     2.003, and `--step 0.5005` and `--leave 0.5005` give 0.500. No carving would show it.

### For the owner to decide
README.md or NOTES.md names each of these gaps, or the rule that leaves it. The program exits 0 in
all of them.
1. **A few zeros in a binary file can ruin the carving.** I zeroed the last 14 bytes of a file for a
   9 mm block on a plate. That moves a corner of the block's top to the origin, and the plan cuts
   9 mm into the real block. Should a file that ends in a zeroed corner get a warning?
2. **So can a text file that's cut off between two solids.** With the block as the second solid, the
   plan cuts all of it away.
3. **Without `--top`, `plan` can park through the blank.** `plan s.stl -d 3 --park -20,0,-0.4` is
   accepted, though the sample's blank goes up to Z0. The stopped cutter leaves sideways at full
   speed, through any margin of the blank. Should `--park` need `--top`, or the travel height?
4. **The job after a parked one comes down before it crosses.** README.md's roughing parks at
   X-20 Y0 Z40, "above your clamps". Its finishing begins `G0 Z5.000` there, and then crosses to
   X0 Y0. A 20 mm clamp that the parking cleared is hit, unless `--clearance` was raised too.
5. **Finishing can take many layers at once.** In a slot that's 5 mm wide and 20 mm deep, `rough -d 6`
   stops at Z-1.551 and `plan -d 3` goes to Z-20. Nothing says where such places are.
6. **Roughing with a long step cuts through the skin.** Over a wall that's 1 mm thick,
   `rough -d 3 --step 2` goes 0.5 mm into the model, and `--step 4` goes 1.25 mm in. The only warning
   is a comment in the G-code.
7. **A piped model can be overwritten.** `cat m.stl | carve rough - -d 4 --top 0 -o m.stl` replaces
   the model with G-code.

### Tried, with no fault found
- About 7,500 generated models, text and binary: boxes, cones, spheres, rings, voxels, rough grids
  and loose triangles, some tilted by as little as 1e-9, shuffled or 9 m out. Up to 3,000 heights of
  each plan matched my own plain version. Every move of each roughing matched my own reading of its
  ticket, and half of them were parked.
- Clipping between positions, sampled on 120 models. None was more than the header's figure, and no
  roughing touched the model when that figure was less than the skin.
- Options at their limits, odd spellings of numbers, and `--park` at and just above its lowest Z.
- A text and a binary file cut at every byte, 1,500 with random damage, files doubled, joined or
  nested, odd names and line ends, and a model that's rewritten while it's read.
- `--out` through links, onto the model, over a size limit, from two jobs at once, and killed part
  way. A stalled pipe, and a single core, got the same G-code.
- Nine hard models of up to 500,000 triangles. The slowest was README.md's slow case, at 4 s for a
  plan and 24 s for a roughing in 0.5 mm layers. No other job took 5 s.
