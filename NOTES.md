# Notes

## Rules that must always hold
1. At a planned position, the cutter is never more than 0.001 mm into my model, nor below the floor.
2. At a finishing position, the cutter rests on my model or at the floor. It doesn't hover.
3. The heights are those of a plain version that lowers the cutter at one position at a time. In
   roughing, a final height is that of a cutter two skins wider, plus one skin.
4. The finishing passes cover my whole model. No passes are further apart than the spacing that the
   output states.
5. The cutter never cuts the corner of a steep drop: it rises before it crosses, and crosses before
   it descends. A roughing's detours are judged at the layer's heights, and not at the final ones.
6. The machine only goes sideways at full speed above the whole model and any `--top`. No rapid move
   of a roughing touches wood, so one only goes down into space that's already clear.
7. I never get G-code for part of a model. A file is refused if it's cut short or malformed, or if
   it's binary and has a triangle of 50 zero bytes, wherever that is and however the file is read.
   This doesn't cover other damage that leaves a well-formed file.
8. Every job asks for the exact path before its first move, and waits for the spindle before its
   first cut.
9. Roughing never takes more than one layer at once: no visit to a position goes more than `--layer`
   below the wood that's left there.
10. Roughing cuts every position whose final height is below the top to that height, and at no
    position is the cutter more than 0.001 mm into the skin. Its positions include those in the
    margin and at the feet of walls.
11. A job never leaves its `--park` sideways below that Z, and parking changes no cut. So if that Z
    is above the travel height, the first move goes to it instead, and a rapid move down to the
    travel height follows the first move in X and Y, if there is one. All else up to and including
    `M5` is byte for byte what it is without `--park`.
12. The spindle is told to stop before the machine moves off to park.
13. The cutter only parks above the model, the floor and any `--top`. A `--park` whose Z isn't above
    them all exits 2, and gets no G-code.
14. G-code never replaces the model that's named or redirected, by `<` or `<>`, nor an `--out` whose
    name ends in `.stl`, in any letter case. That exits 1, and leaves the file alone.

## Other rules
### Numbers
- Rule 1's 0.001 mm is measured straight into the cutter's surface. To keep to it, a model or an
  option that reaches more than 10 m from the origin is refused.
- A height meets rule 3 if it's the plain version's for a diameter within 0.00000001 mm of mine.
- Every length but the diameter is rounded to the nearest 0.001 mm, with halves going away from
  zero. An option is a half if it's typed as one, or differs only past a float's 15 or so digits. A
  default or a number from the model is rounded as the float that it is, so 2.0035 gives 2.003.
- Heights and rectangles are compared once they're rounded. But `rough` compares `--stepover` with
  the diameter as I typed them, so the same number for both is always allowed.
- `--leave` and `--margin` may be anything from 0 up, so one under 0.0005 counts as 0.

### Positions and moves
- The cutter's center covers the model's bounding rectangle, with any `--margin`, and no more. It
  starts from the lowest X and Y. The last gap on each axis is shorter if the spacing doesn't divide
  it. The link from one pass to the next is lowered onto the model too, at the same step.
- A cutter that only brushes a wall, by 0.000001 mm or less, slides down it. So it enters a slot of
  exactly its own width, if the file's numbers are exact and a position is on the slot's middle.
  A binary file's rounding can narrow such a slot by more than that, and the cutter then stays out.
- Every triangle holds the cutter up, whichever way it faces, even if it's only a line or a point.
  The cutter never goes under an overhang.
- A move straight down uses the plunge feed, and every other cut uses the cutting feed.
- A step that's too long to limit clipping is allowed, and the header says so.

### Roughing
- A roughing's default step, and its header's diameter and clipping, are those of the real cutter.
  Its header's floor has no skin added.
- A vertex is at a corner of the rectangle if their X and Y are the same, once they're rounded.
- If `--top` or `--park` is too low, that's reported before a missing or too wide `--margin`.
- The positions that are searched for feet are a roughing's own with X and Y swapped, links
  included, starting from the lowest X and Y. Each foot in turn gets a run of that position alone
  for each layer in which it's due, from layer 1 down, even if a pass has cut there already.
- `(Walls)` comes before the first run at a foot, if there is one. Those runs have no layer
  comments, and the header doesn't count them.

### Parking
- Each of `--park`'s three numbers is read, limited and rounded like `--floor`. They have commas
  between them, and no spaces. Rule 13 adds no clearance or skin.
- Both of the moves to park are written even if the cutter is there already, or if a roughing had
  nothing due.

### Files
- A file's normals are ignored, so in a text file they may be any three words.
- One UTF-8 byte-order mark at the very start of a text file is ignored.
- A solid's name is the rest of its line. It's refused if it has part of a facet in it: the word
  `endfacet`, or `normal` or `vertex` followed by three numbers.
- A file with padding at its end is refused, though a text file may end in blank space.
- `--out` saves the whole G-code or nothing. For rule 14, a link to nothing doesn't count as a file
  that exists, and a name that's free may end in `.stl`.
- Ctrl-C during `plan --out` or `rough --out` may leave a hidden, partly written file beside the
  output, until the next G-code is saved there.
