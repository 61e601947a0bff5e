# carve

Plans finishing passes for a ball-ended cutter. It reads an STL model, binary or text, finds how low
the cutter can go at each position without gouging, and writes back-and-forth passes as G-code for
GRBL or LinuxCNC.

    stet build -o tmp/carve
    tmp/carve relief -o tmp/rosette.stl    # a sample: 100 mm square, 20,000 triangles
    tmp/carve info tmp/rosette.stl
    tmp/carve plan tmp/rosette.stl --diameter 6 --step 0.1 --stepover 0.2 -o tmp/rosette.nc

The G-code begins by stating its spacing, and how much a move between positions can clip:

    (Finishing passes. Lengths are in mm, and Z is the cutter's tip.)
    (Cutter: ball end, diameter 6)
    (Spacing: 0.100 between positions, 0.200 between passes)
    (Moves can clip fine detail by up to 0.004)
    (Positions: 502001, passes: 501, floor: -10.000)

`carve plan --help` lists the other options: the floor, the clearance, the feeds and the spindle's
speed. A model named `-` is read from standard input. The exit code is 1 for a bad model or a file
that can't be read or written, and 2 for a bad option.

## Before you cut
- The model's coordinates are used as they are, in millimeters, with Z up. Zero the machine to match.
- Rough the blank out first. These passes go to full depth at once, and go down to the floor wherever
  there's no model under the cutter. The floor is the model's lowest point, unless you give `--floor`.
- The cutter travels 5 mm above the *model*. If the blank or a clamp is higher, raise `--clearance`.
- The cutter is taken to be a ball on a shaft of the same width. Its holder isn't checked.

## How it works
- **Contacts** (src/contact.stet). One triangle's face, edges and corners are tried against 16
  positions at once, with vector instructions.
- **Nearby triangles** (src/tree.stet, src/cutter.stet). A tree of boxes is searched, likeliest box
  first, skipping any that can't raise one of the 16 positions.
- **Steep drops** (src/moves.stet). Where a move would be steeper than 2 in 1, the cutter rises
  before it crosses, or crosses before it descends.

On four cores of a 2 GHz Xeon, the plan above takes 45 ms and 16 MB, plus the time to save it. With
500,000 triangles it takes 0.25 s and 250 MB. Long, thin triangles are the slow case: a cone made of
20,000 takes 2 s.

## What's proved, and what's tested
Proved, for the functions that choose positions and detours:
- The positions include every point of the grid that the spacing describes, and its far edges. None
  is outside the rectangle that's being planned.
- Each position is at most one step from the last, along one axis.
- A move gets a detour exactly when it's steeper than 2 in 1. A detour crosses at the higher of the
  two positions' heights, and goes straight up or down over the lower one.

Only tested:
- **The heights.** The cutter rests on the model or at the floor to within 0.001 mm, and agrees with
  a plain version that lowers it at one position at a time. A separate gauge measures its distance
  from the model. Both are in test/support/, and are run on generated triangles, including walls and
  slivers, and on all 502,001 positions of a plan for the sample.
- **The G-code.** A simulated machine follows it, to check that it visits the positions, clips no
  more than the header says, and only makes rapid moves sideways above the model.
- **Reading models,** finding their rectangles, and refusing damaged ones. STL has no checksum, so
  damage that leaves a well-formed file can't be noticed.

The G-code hasn't been run on a real machine. NOTES.md has the rules and the open questions.
