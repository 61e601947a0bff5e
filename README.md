# carve

Plans finishing passes for a ball-ended cutter. It reads an STL model, binary or text, finds how low
the cutter can go at each position without gouging, and writes back-and-forth passes as G-code for
GRBL or LinuxCNC.

    stet build -o tmp/carve
    tmp/carve relief -o tmp/rosette.stl    # a sample: 100 mm square, 20,000 triangles
    tmp/carve info tmp/rosette.stl
    tmp/carve plan tmp/rosette.stl --diameter 6 --step 0.1 --stepover 0.2 -o tmp/rosette.nc

The G-code begins by stating its spacing, and how much a move between positions can clip:

    (Finishing passes. Lengths are in mm, and Z is the cutter's tip.)
    (Cutter: ball end, diameter 6)
    (Spacing: 0.100 between positions, 0.200 between passes)
    (Moves can clip fine detail by up to 0.004)
    (Positions: 502001, passes: 501, floor: -10.000)

`carve plan --help` lists the other options: the floor, the clearance, the feeds and the spindle's
speed. A model named `-` is read from standard input. The exit code is 1 for a bad model or a file
that can't be read or written, and 2 for a bad option.

## Before you cut
- The model's coordinates are used as they are, in millimeters, with Z up. Zero the machine to match.
- Rough the blank out first. These passes go to full depth at once, and go down to the floor wherever
  there's no model under the cutter. The floor is the model's lowest point, unless you give `--floor`.
- The cutter travels 5 mm above the *model*. If the blank or a clamp is higher, raise `--clearance`.
- The cutter is taken to be a ball on a shaft of the same width. Its holder isn't checked.

## How it works
- **Contacts** (src/contact.stet, src/height_map.stet). Each triangle's face, edges and corners are
  tried against eight positions at once, with vector instructions, and each position keeps its
  highest contact. An edge or a corner that triangles share is tried once.
- **Nearby triangles** (src/exposure.stet, src/cutter.stet). The ball can only rest on an edge or a
  corner from a direction that keeps it out of the neighboring triangles. So each face, edge and
  corner has a small footprint, and is tried only against the positions in it.
- **Steep drops** (src/moves.stet). Where a move would be steeper than 2 in 1, the cutter rises
  before it crosses, or crosses before it descends.
- **Output** (src/listing.stet, src/rounds.stet). One core writes while the others plan the next
  passes, so a long plan takes no more memory than a short one.

`slow/load.sh tmp/carve` times these plans. The times are for four shared cores of a 2 GHz Xeon, and
include saving to disk, which is about half of the first.

| Model | Triangles | Positions | Time | Memory |
|-|-|-|-|-|
| The sample above | 20,000 | 0.5 million | 25 ms | 7 MB |
| The sample, with `--cells 500` | 500,000 | 8 million | 150 ms | 29 MB |
| A CAD plaque of long, thin triangles | 20,000 | 2 million | 45 ms | 10 MB |

The slow case is a model whose triangles don't share their corners exactly, above all under a large
cutter. With 500,000 of those, half a million positions and a 25 mm cutter take 3 s and 100 MB.

## What's proved, and what's tested
Proved, for the functions that choose positions and detours:
- The positions include every point of the grid that the spacing describes, and its far edges. None
  is outside the rectangle that's being planned.
- Each position is at most one step from the last, along one axis.
- The runs of columns that a pass is planned in name those same positions.
- A move gets a detour exactly when it's steeper than 2 in 1. A detour crosses at the higher of the
  two positions' heights, and goes straight up or down over the lower one.

Only tested:
- **The heights.** The cutter rests on the model or at the floor to within 0.001 mm, and agrees with
  a plain version that lowers it at one position at a time. A separate gauge measures its distance
  from the model. Both are in test/support/, and are run on generated triangles, including walls and
  slivers, on generated surfaces, on all 502,001 positions of a plan for the sample, and on 10,000
  of a plan for the plaque. That's also the only check that no footprint is too small.
- **The G-code.** A simulated machine follows it, to check that it visits the positions, clips no
  more than the header says, and only makes rapid moves sideways above the model. Its
  lines are also compared with a plain version's, which spells out one move at a time.
- **Reading models,** finding their rectangles, and refusing damaged ones. STL has no checksum, so
  damage that leaves a well-formed file can't be noticed.

The G-code hasn't been run on a real machine. NOTES.md has the rules and the open questions.
