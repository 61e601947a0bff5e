# carve

Plans roughing and finishing passes for a ball-ended cutter. It reads an STL model, binary or text,
finds how low the cutter can go at each position without gouging, and writes back-and-forth passes
as G-code for GRBL or LinuxCNC.

    stet build -o tmp/carve
    tmp/carve relief -o tmp/rosette.stl    # a sample: 100 mm square, 20,000 triangles
    tmp/carve info tmp/rosette.stl
    tmp/carve plan tmp/rosette.stl --diameter 6 --step 0.1 --stepover 0.2 -o tmp/rosette.nc

The G-code begins by stating its spacing, and how much a move between positions can clip:

    (Finishing passes. Lengths are in mm, and Z is the cutter's tip.)
    (Cutter: ball end, diameter 6)
    (Spacing: 0.100 between positions, 0.200 between passes)
    (Moves can clip fine detail by up to 0.004)
    (Positions: 502001, passes: 501, floor: -10.000)

`carve plan --help` lists the other options: the floor, the clearance, the feeds and the spindle's
speed. A model named `-` is read from standard input. The exit code is 1 for a bad model or a file
that can't be read or written, and 2 for a bad option.

`plan` and `rough` won't overwrite the model, or any file whose name ends in `.stl`, and exit 1.

An unfinished download can have zeros in place of some of its triangles. So `rough`, `plan` and
`info` refuse a binary file in which all 50 bytes of a triangle are zero, even if it's sound, and
name the first such triangle, counting from 1. A run of 99 zero bytes among the triangles is always
noticed, and a shorter one may not be.

## From blank to finish
The sample goes from Z-10 up to Z-0.5, so it fits in a blank whose top is at Z0. Rough it out with a
6 mm cutter, and finish it with a 3 mm one:

    tmp/carve rough tmp/rosette.stl --diameter 6 --top 0 --park -20,0,40 -o tmp/rough.nc
    tmp/carve plan tmp/rosette.stl --diameter 3 --top 0 --park -20,0,40 -o tmp/finish.nc

Run rough.nc, change the cutter, zero Z again for the new one's length, and run finish.nc. If you
give `--floor`, give the same one to both.

`--park X,Y,Z` leaves the cutter's tip where you can change it, in the same coordinates as the rest
of the G-code. After `M5` tells the spindle to stop, the cutter goes at full speed to that Z, and
then to that X and Y. So **a Z that isn't above the model, the floor and any `--top` is refused,**
even for a place beside the blank. Without `--park`, the cutter stays over its last cut.

A job also starts at its `--park`'s Z, if that's above the height that it travels at, and only comes
down once it's over its first cut. So give the next job the same `--park`, and it clears the same
clamps on its way in.

**A finer cutter still meets deep wood where the roughing cutter didn't fit.** Roughing stays out of
any slot or corner that's narrower than its cutter plus two skins, and finishing takes all that's
left there at once, however deep it is. Look at those places before you finish.

**A round or turned model needs a `--margin`.** Roughing otherwise stays inside the model's
rectangle, where it can't go down beside the outline, and finishing plunges through the wood that's
left. Give more than the roughing cutter's radius plus the skin, such as `--margin 4` here. `rough`
asks for one unless the model has a vertex at each corner of its rectangle, seen from above. **A
model that reaches all four corners may still need one,** if it has a wall near a side of the
rectangle.

**Keep your clamps out of the margin.** The cutter's center goes to the margin's edge, so it cuts a
radius beyond that, down to the floor's skin.

**Roughing can mark the model unless the header gives a figure for clipping that's less than the
skin.** Steep drops are judged at each layer's heights, so a layer can cross the top of a tall wall
in one straight move. If the figure is too large or missing, shorten `--step` or raise `--leave`.

`rough` clears the waste in layers, and leaves a skin on the model, its walls and the floor. It has
`plan`'s options, with a stepover of 0.4 diameters by default, and these:

| Option | What it is | Default |
|-|-|-|
| `--top Z` | The blank's flat top, which may be below the model's | Required |
| `--layer MM` | The deepest cut | Half the diameter |
| `--leave MM` | The skin, which may be 0 | 0.5 |
| `--margin MM` | How far outside the model's rectangle to go, on every side | 0 if the model reaches all four corners, and otherwise required |

It refuses a stepover that's more than the diameter, a top that isn't above the floor plus the skin,
a skin that makes the diameter plus two skins more than 10 m, and a margin that takes the rectangle
more than 10 m from the origin.

Each layer visits only the positions that still have waste, and the one before and after each. The
cutter lifts over a gap of more than 10 mm along its path, and cuts on through a shorter one. It
comes down at full speed to 1 mm above the previous layer, and plunges from there.

Passes run along X, so they'd leave up to a stepover of wood on a wall that runs that way too. After
its layers, `rough` finds where passes along Y would drop or climb by more than one layer in a step.
It plunges at the *foot* of each such wall, a layer at a time. **With a short `--step`, a wall that
leans may have no foot,** and then keeps that wood.

`plan --top` changes no cut. It only keeps the cutter's travel above what's left of the blank.

## Before you cut
- The model's coordinates are used as they are, in millimeters, with Z up. Zero the machine to match.
- Rough the blank out first. Finishing goes to full depth at once, and down to the floor wherever
  there's no model under the cutter. The floor is the model's lowest point, unless you give `--floor`.
- Don't give a `--top` that's below the real blank's. Roughing takes what's above it to be air.
- The cutter travels 5 mm above the model, the `--top` and any skin. Without `--top`, `plan` knows
  nothing of the blank. If a clamp is higher, raise `--clearance`.
- The cutter crosses to `--park` at the Z that you give, with no clearance added. Give one that's
  above your clamps.
- Before its first move, the G-code asks for the exact path with `G61`. A machine that blends moves
  could otherwise round off the corners that guard a steep drop. This can make the job slower.
- Straight after `M3` starts the spindle, `G4 P5` waits five seconds for it to reach its speed.
- The cutter is taken to be a ball on a shaft of the same width. Its holder isn't checked.

## How it works
- **Contacts** (src/contact.stet, src/height_map.stet). Each triangle's face, edges and corners are
  tried against eight positions at once, with vector instructions, and each position keeps its
  highest contact. An edge or a corner that triangles share is tried once.
- **Nearby triangles** (src/exposure.stet, src/cutter.stet). The ball can only rest on an edge or a
  corner from a direction that keeps it out of the neighboring triangles. So each face, edge and
  corner has a small footprint, and is tried only against the positions in it.
- **Steep drops** (src/moves.stet). Where a move would be steeper than 2 in 1, the cutter rises
  before it crosses, or crosses before it descends.
- **Output** (src/listing.stet, src/rounds.stet). One core writes while the others plan the next
  passes, so a long plan takes no more memory than a short one.
- **Roughing** (src/roughing.stet, src/layers.stet, src/runs.stet, src/rough_gcode.stet). A position's
  final height is that of a cutter two skins wider, plus one skin. Each layer finds those heights
  again, so more layers take more time, but no more memory.
- **Walls** (src/feet.stet). The same cutter finds the heights once more, with X and Y swapped.

`slow/load.sh tmp/carve` times these jobs. The times are for four shared cores of a 2 GHz Xeon, and
include saving to disk, which is about half of the first.

| Model | Triangles | Positions | Time | Memory |
|-|-|-|-|-|
| The sample above | 20,000 | 0.5 million | 25 ms | 7 MB |
| The sample, with `--cells 500` | 500,000 | 8 million | 150 ms | 29 MB |
| A CAD plaque of long, thin triangles | 20,000 | 2 million | 45 ms | 10 MB |
| The plaque, roughed in 7 layers, with a margin | 20,000 | 62,000 | 40 ms | 8 MB |

The slow case is a model whose triangles don't share their corners exactly, above all under a large
cutter. With 500,000 of those, half a million positions and a 25 mm cutter take 3 s and 100 MB.

## What's proved, and what's tested
The numbers are those of the rules in NOTES.md. The proofs are about runs that finish, so they don't
rule out a crash. `stet prove --list-claims` lists them. The parts on options, heights, passes,
travel and clipping are about `plan` alone.

Three things are **only tested**, for both commands:
- Reading your options from the command line.
- That your models aren't overwritten (14).
- The header, and the lines that open and close a job. That includes each figure in the header, the
  first plunge, the exact path and the wait (8), and every rapid move. So the heights for travel and
  parking are proved as they're planned, and not as they're written in the G-code.

**Your options.** It's proved that the plan has your floor, step and stepover, to the nearest
0.001 mm, with a typed half going away from zero. That its heights are for a cutter of your
diameter is only tested, and so is which way a half goes in its `--top` and `--clearance`.

**The heights (1 to 3).** It's proved that no position is below the floor. That the cutter rests on
the model, without gouging it, is **only tested**. These parts of the search for contacts are
proved, each by itself:
- Each edge of a triangle that rises above the floor is found, and each neighbor is a real one.
- The search for nearby faces, edges and corners misses none whose footprint is in its area. A
  footprint is the patch of positions in which the cutter could rest on one.
- A footprint is only trimmed where its edge or corner can't raise the cutter by 0.000000001 mm.
- Each position in a footprint keeps its highest contact. This and the last leave out positions
  within 0.0000001 mm of the footprint's side.

No proof covers the contact formulas, which edges and corners are skipped as out of reach, the size
of each footprint, the code that joins these parts, or that each height goes to its own position.

Tests compare the heights with a plain version that lowers the cutter at one position at a time, and
a separate gauge measures its distance from the model. Both are in test/support/, and are run on:
- 40,000 generated scenes, with walls, slivers and surfaces of up to 169 corners. The models are
  from under 0.001 mm to 20 m across, up to 10 m out, under cutters of 0.001 mm to 10 m.
  `stet run test/every_size.stet -- 400000` tries more.
- All 502,001 positions of a plan for the sample, and 10,000 of a plan for the plaque.

**The passes and steep drops (4 and 5).** Proved:
- The rectangle that's planned holds every corner of the model, to the nearest 0.001 mm.
- The positions include every point of the grid that the spacing describes, and its far edges. None
  is outside the rectangle, and each is at most one step from the last, along one axis.
- A move gets a detour exactly when it's steeper than 2 in 1. A detour crosses at the higher of the
  two positions' heights, and goes straight up or down over the lower one.
- Between its opening and closing lines, the G-code has just the moves through those positions, once
  and in order, with those detours. src/spelling.stet says how, byte for byte.

The G-code is written a few pieces at a time, and it's proved that they're written in order. That
the writing goes on to the end, and reaches the file, is only tested.

**Travel (6).** It's proved that the travel height is above the floor, and above every corner of the
model by the clearance that you give, less rounding. It's that far above any `--top` too. The
cutting moves include no rapid ones.

**Damaged files (7).** Proved, for any text file, and for a binary one that's piped in:
- A binary file is accepted only at the size that its count of triangles calls for, and then gives
  that many. One that keeps its header but has lost or gained bytes is refused, if it had fewer than
  16 million triangles.
- A binary file that has a triangle of 50 zero bytes is refused. No other is refused as zeroed, if
  its size is right.
- A text file is accepted only if its last line has an `endsolid`.
- A model has no coordinate that's out of range or isn't a number.

**Reading a binary file from disk, the usual case, is only tested,** though it uses the same checks
of its size and for zeros. These are only tested too: that the model has each of the file's
triangles with the right numbers, that a sound text file is accepted and one with a malformed facet
isn't, and which zeroed triangle is named.

STL has no checksum, so other damage that leaves a well-formed file isn't noticed, such as a whole
solid that's missing from a text one.

**Clipping.** The formula for the header's figure is proved to give the depth of the crease between
the balls at the two ends of the longest straight move, rounded up to 0.001 mm. That no move clips
more is only tested, by a simulated machine that follows the G-code for plans of every size. It also
checks their coverage, heights, steep moves, feeds and rapid moves, that the path is exact before
any move, and that the spindle has had five seconds before any cut.

**Roughing (6, 9 and 10).** It finds its positions and heights with `plan`'s code. A position's *final
height* is where roughing should leave it, and it's *due* in a layer if that's below the level of
the layer before. These parts are proved, each by itself:
- The top, the layer, the skin and the margin are those that you give, to the nearest 0.001 mm, with
  a typed half going away from zero.
- The rectangle is the model's with your margin on every side, and is no more than 10 m from the
  origin. That the search for feet covers the same rectangle is only tested.
- The travel height is above the blank's top, and above the skin on the model and on the floor.
- No final height is below the floor plus the skin, and no layer's height is below the final one.
- Each layer's level is one layer below the last, starting from the top.
- A position that's due is put among its layer's visits.
- If a position has been cut in each earlier layer in which it was due, the next takes at most one
  layer from it, and it has no wood above its height in the previous layer. It's due for exactly as
  long as it has waste on it.

These are **only tested**:
- That roughing uses your diameter, floor, step, stepover and clearance.
- That the skin that's left on the model is as thick as you asked.
- That the G-code follows the proved parts, guards steep drops (5), and goes on to the last layer.
- The defaults, the refusals, when a margin is required, and where the cutter lifts and comes down.
- That every foot is found, and cut to its final height if it's due.

On generated models of every size, the G-code's moves are compared with a plain version's. A
simulated machine also follows them, and keeps track of the wood at each position. It checks each
cut's depth and each rapid move, and the gauge measures the skin that's left. The sample and the
plaque are roughed on that machine too, and every final height is checked. Wood between positions is
only looked at on generated blocks, with a plate under them or none. There, a 6 mm roughing has to
clear the axis of a 3 mm finishing cutter, down to one layer above its tip.

**Parking (11 to 13).** Proved, for both `plan` and `rough`:
- The place that's planned is the one that you give, to the nearest 0.001 mm, and there's none if
  you give none. It's above every corner of the model and any `--top`, and above `plan`'s `--floor`.
- The height that's worked out for a job's start is below neither that place nor the travel height.
- The shut-down lines begin with `M5`. Without `--park`, only `M2` follows.
- `plan` only refuses a place that's below the model's top, `--floor` or `--top`, or within rounding
  of one.

That a job really ends with those lines, so that the spindle is told to stop before the cutter parks
(12), is **only tested**. So are the rules that parking changes no cut and that a job stays high
until it has left the place (11), and that `rough` accepts any place that's high enough. The
simulated machine follows parked jobs on generated models.

**Checked as it runs.** The program stops if a grid's columns or rows are out of order, if a height
is out of range, or if some pieces of G-code don't start where the last ones ended.

The G-code hasn't been run on a real machine. NOTES.md has the rules.
