# carve

carve turns an STL model into G-code for carving it from a wooden blank with ball-ended cutters, on
a machine that runs GRBL or LinuxCNC. It finds how low the cutter can go at each position without
gouging the model, and writes back-and-forth passes. `carve rough` clears the waste in layers and
leaves a thin skin, and `carve plan` then writes the finishing passes.

## From blank to finish
These commands build the program, write a sample model, rough it out with a 6 mm cutter and finish
it with a 3 mm one. Run them from the top of the project.

    stet build -o tmp/carve
    tmp/carve relief -o tmp/rosette.stl
    tmp/carve info tmp/rosette.stl
    tmp/carve rough tmp/rosette.stl --diameter 6 --top 0 --park -20,0,40 -o tmp/rough.nc
    tmp/carve plan tmp/rosette.stl --diameter 3 --top 0 --park -20,0,40 -o tmp/finish.nc

As `info` shows, the sample is 100 mm square and goes from Z-10 up to Z-0.5, so it fits in a blank
whose top is at Z0. Read [Before you cut](#before-you-cut), and then run rough.nc. Change the cutter
where it has parked, zero Z again for the new one's length, and run finish.nc.

Each file begins by stating its spacing, and how much a straight move between positions can clip:

    (Finishing passes. Lengths are in mm, and Z is the cutter's tip.)
    (Cutter: ball end, diameter 3)
    (Spacing: 0.150 between positions, 0.300 between passes)
    (Moves can clip fine detail by up to 0.011)
    (Positions: 224113, passes: 335, floor: -10.000)

## Before you cut
**The G-code hasn't been run on a real machine.**

### Setting up
- **Zero the machine to match the model.** Its coordinates are used as they are, in millimeters,
  with Z up.
- **Don't give a `--top` that's below the real blank's.** Roughing takes what's above it to be air.
  Give it to `plan` too, which otherwise knows nothing of the blank, and may travel or park in it.
- **Check the cutter's holder yourself.** The cutter is taken to be a ball on a shaft of the same
  width.
- **The spindle gets five seconds to reach its speed,** by a `G4 P5` straight after `M3`.
- **Keep the `G61` that asks for the exact path,** though it can make the job slower. A machine that
  blends moves could otherwise round off the corners that guard a steep drop.

### Clamps
- **If a clamp is higher than the cutter travels, raise `--clearance`.** By default it travels 5 mm
  above the model, the `--top` and any skin.
- **Give `--park` a Z that's above your clamps.** The cutter crosses at that Z, with no clearance
  added. Give the next job the same `--park`, so that it clears the same clamps on its way in.
- **Keep your clamps out of the margin.** The cutter's center goes to the margin's edge, so it cuts
  a radius beyond that, down to the floor's skin.

### Deep wood
- **Rough the blank out first, and give both jobs the same `--floor`.** Finishing goes to full depth
  at once, and down to the floor wherever there's no model under the cutter.
- **A finer cutter still meets deep wood where the roughing cutter didn't fit.** Roughing stays out
  of any slot or corner that's narrower than its cutter plus two skins, and finishing takes all
  that's left there at once. Look at those places before you finish.
- **A round or turned model needs a `--margin`.** Roughing otherwise can't go down beside its
  outline, and finishing plunges through the wood that's left. Give more than the roughing cutter's
  radius plus the skin, such as `--margin 4` for a 6 mm cutter. `rough` only asks for one if the
  model misses a corner of its rectangle, seen from above. A model that reaches all four corners may
  still need one, if it has a wall near a side of the rectangle.
- **With a short `--step`, a wall that leans may keep up to a stepover of wood.** Roughing only
  finds the foot of a wall along X if it drops by more than one layer in a step.

### The surface
- **Roughing can mark the model unless the header gives a figure for clipping that's less than the
  skin.** A layer can cross the top of a tall wall in one straight move. If the figure is too large
  or missing, shorten `--step` or raise `--leave`.
- **`plan` accepts a stepover that's wider than the cutter, without a warning.** The wood between
  its passes is then left standing.

### Your files
- **Some damaged models are accepted,** since STL has no checksum. A text model that's cut off
  between two solids is accepted, and the missing solid is cut away. In a binary one, a run of 99
  zero bytes among the triangles is always noticed, but a shorter one may not be.
- **`--out` replaces a file without asking.** `rough` and `plan` won't overwrite the model, or any
  file whose name ends in `.stl`. But G-code can replace a piped model whose name doesn't end in
  `.stl`, or another model that `--out` reaches by a link with some other name. `relief` replaces
  any file, even a model.

## The commands
`carve rough --help` and `carve plan --help` list every option, including the feeds and the
spindle's speed. These are the ones that shape a job:

| Option | What it is | Default for `rough` | Default for `plan` |
|-|-|-|-|
| `--diameter MM` | The cutter's diameter | Required | Required |
| `--top Z` | The blank's flat top, which may be below the model's | Required | None |
| `--floor Z` | The lowest that finishing goes | The model's lowest point | The same |
| `--step MM` | The distance between positions | 0.05 diameters | The same |
| `--stepover MM` | The distance between passes | 0.4 diameters | 0.1 diameters |
| `--layer MM` | The deepest cut | Half the diameter | Not taken |
| `--leave MM` | The skin on the model, its walls and the floor | 0.5 | Not taken |
| `--margin MM` | How far to go outside the model's rectangle, on every side | 0 if the model has a vertex at each corner of it, and otherwise required | Not taken |

**Roughing** visits only the positions that still have waste in each layer, and the one before and
after each. The cutter lifts over a gap of more than 10 mm along its path, and cuts on through a
shorter one. It comes down at full speed to 1 mm above the previous layer, and plunges from there.

Passes run along X, so they'd leave up to a stepover of wood on a wall that runs that way too. After
its layers, `rough` finds where passes along Y would drop or climb by more than one layer in a step.
It plunges at the *foot* of each such wall, a layer at a time.

`rough` refuses a stepover that's more than the diameter, a top that isn't above the floor plus the
skin, a skin that makes the diameter plus two skins more than 10 m, and a margin that takes the
rectangle more than 10 m from the origin.

**Finishing** goes through every position once. Its `--top` changes no cut, and only keeps the
cutter's rapid moves above what's left of the blank.

**Parking** leaves the cutter's tip at the `--park X,Y,Z` that you give, in the G-code's own
coordinates. After `M5` tells the spindle to stop, the cutter goes at full speed to that Z, and then
to that X and Y. So a Z that isn't above the model, the floor and any `--top` is refused, even for a
place beside the blank. A job also starts at that Z, if it's above the travel height, and only comes
down once it's over its first cut. Without `--park`, the cutter stays over its last cut.

**A model** may be binary or text, and one that's named `-` is read from standard input. An
unfinished download can have zeros in place of some of its triangles. So a binary file is refused if
all 50 bytes of a triangle are zero, even if it's sound, and the message names the first such
triangle, counting from 1.

**The exit code** is 2 for a bad option. It's 1 for a bad model, a file that can't be read or
written, or an `--out` that mustn't be overwritten. But `info` and `--help` exit 101 if standard
output can't be written.

## What's proved, and what's tested
That the cutter rests on the model without gouging it is **only tested**. The proofs cover the parts
below, each by itself. They're about runs that finish, so they don't rule out a crash.
`stet prove --list-claims` lists them, and the numbers here are those of the rules in NOTES.md.

### Proved
- **Options.** A plan has your floor, step and stepover, a roughing has your top, layer, skin and
  margin, and both have your place to park. Each is to the nearest 0.001 mm, with a typed half going
  away from zero.
- **Heights (1 to 3).** No position is below the floor. The search for contacts finds each edge that
  rises above the floor, and misses no face, edge or corner whose *footprint* is in its area. That's
  the patch of positions where the cutter could rest on it. A footprint is only trimmed where it
  can't raise the cutter by 0.000000001 mm, and each position in it keeps its highest contact. These
  last two leave out positions within 0.0000001 mm of its side.
- **Passes (4 and 5).** A job's rectangle is the model's, once rounded, with any margin. Its
  positions include every point of the grid that the spacing describes, each at most one step from
  the last. A move gets a detour exactly when it's steeper than 2 in 1, and then crosses at the
  higher height. Between its opening and closing lines, a plan's G-code has just those moves, once
  and in order. The formula for clipping gives the depth of the crease between the balls at the two
  ends of the longest straight move.
- **Layers (6, 9 and 10).** No layer goes below a position's final height, which is at least a skin
  above the floor. Each layer is one `--layer` below the last, and its visits include each position
  that still has waste. If the earlier layers made their cuts, it takes at most one layer from a
  position, and there's no wood above the previous layer's height there.
- **Travel and parking (6 and 11 to 13).** The travel height that's worked out is above the floor
  and any skin, and clears the model and any `--top` by your clearance, less rounding. The place to
  park is above the model and any `--floor` or `--top`, and `plan` only refuses one that's too low,
  or within rounding of that. The starting height is below neither that place nor the travel height,
  and the lines that shut down begin with `M5`.
- **Damaged files (7).** A text file is only accepted if its last line has an `endsolid`. A binary
  one that's piped in is accepted only at the size that its count of triangles calls for, and with
  no zeroed triangle, and then gives that many. So one that loses or gains bytes after its header is
  refused, if it had under 16 million triangles. Every coordinate is a number that's in range.

### Only tested
- **Heights.** No proof covers the contact formulas, the size of each footprint, what's skipped as
  out of reach, or the code that joins the parts. The skin's thickness is only tested too, and so is
  the header's limit on clipping.
- **The G-code as it's written.** Tests alone check the header, the lines that open and close a job,
  and every rapid move (6, 8, 11 and 12). They alone check a roughing's moves, including where it
  lifts, which feet it finds and whether it reaches the last layer.
- **Options.** Reading the command line is only tested, as are the defaults, `rough`'s refusals and
  any option that isn't named above, including the diameter.
- **Files.** Reading a binary file from disk, the usual case, is only tested. So is that a model has
  the file's own numbers, that a sound text file is accepted and a malformed one isn't, that the
  whole G-code reaches its file, and that your models aren't overwritten (14).

The tests compare the heights with a plain version that lowers the cutter at one position at a time,
and a separate gauge measures its distance from the model. They do that for all half a million
positions of a plan for the sample, and for 40,000 generated scenes, from under 0.001 mm to 20 m
across. A simulated machine follows the G-code of generated jobs, and checks each cut, feed and
rapid move. A roughing's moves are compared with a plain version's too. The wood between positions
is only looked at around generated blocks.

As it runs, the program checks that a grid's columns and rows are in order, that each height is in
range, and that each round of a plan's G-code starts where the last one ended. It stops if not.

## Speed
`slow/load.sh tmp/carve` times these jobs. The times are for four shared cores of a 2 GHz Xeon, and
include saving to disk, which is about half of the first.

| Model | Triangles | Positions | Time | Memory |
|-|-|-|-|-|
| The sample | 20,000 | 0.5 million | 25 ms | 7 MB |
| The sample, with `--cells 500` | 500,000 | 8 million | 150 ms | 29 MB |
| A CAD plaque of long, thin triangles | 20,000 | 2 million | 45 ms | 10 MB |
| The plaque, roughed in 7 layers, with a margin | 20,000 | 62,000 | 40 ms | 8 MB |

Two kinds of model are slow, above all under a large cutter. One has triangles that don't share
their corners exactly. With 500,000 of those, half a million positions and a 25 mm cutter take 3 s
and 100 MB. The other is a height map that lists one half of every square first, though its corners
are shared. With 8 million triangles, a plan for a 25 mm cutter took 19 s instead of 3.

## How it works
- **Jobs** (src/plan.stet, src/roughing.stet). Each is a toolpath, which has the heights on a raster
  (src/toolpath.stet), with a travel height and a place to park (src/travel.stet).
- **Contacts** (src/contact.stet, src/height_map.stet). Each triangle's face, edges and corners are
  tried against eight positions at once, with vector instructions, and each position keeps its
  highest contact. An edge or a corner that triangles share is tried once.
- **Nearby triangles** (src/exposure.stet, src/cutter.stet). The ball can only rest on an edge or a
  corner from a direction that keeps it out of the neighboring triangles. So each face, edge and
  corner has a small footprint, and is tried only against the positions in it.
- **Steep drops** (src/moves.stet). Where a move would be steeper than 2 in 1, the cutter rises
  before it crosses, or crosses before it descends.
- **Finishing** (src/plan_gcode.stet, src/listing.stet, src/rounds.stet). One core writes while the
  others plan the next passes, so a long plan takes no more memory than a short one.
- **Roughing** (src/rough_gcode.stet, src/layers.stet, src/runs.stet, src/run_listing.stet). A
  position's final height is that of a cutter two skins wider, plus one skin. Each layer finds those
  heights again, so more layers take more time, but no more memory.
- **Walls** (src/feet.stet). The same cutter finds the heights once more, with X and Y swapped.

A module's tests are beside it, and the commands' are in test/commands/. The plain versions, the
gauge and the machine are in test/support/. Before you commit, run `stet prove --thorough` and
`stet test --thorough --scripts`. `stet run test/every_size.stet -- 400000` tries more scenes.
