# Notes

## Open questions
- Should a foot go by a wall's slope, and not by one step's drop? A shorter `--step` or a deeper
  `--layer` finds fewer feet. On a 20 mm block whose walls lean by 2 degrees, `rough -d 6` finds
  them. With `--step 0.1` it finds none, so the walls along X keep up to a stepover of wood again.

## Rules that must always hold
1. At a planned position, the cutter is never more than 0.001 mm into my model, nor below the floor.
2. At a finishing position, the cutter rests on my model or at the floor. It doesn't hover.
3. The heights are those of a plain version that lowers the cutter at one position at a time. In
   roughing, a final height is that of a cutter two skins wider, plus one skin.
4. The finishing passes cover my whole model. No passes are further apart than the spacing that the
   output states.
5. The cutter never cuts the corner of a steep drop: it rises before it crosses, and crosses before
   it descends. A roughing's detours are judged at the layer's heights, and not at the final ones.
6. The machine only travels sideways at full speed above the whole model.
7. A model file that's cut short or malformed is refused. I never get a plan for part of it. This
   doesn't cover damage that leaves a well-formed file, apart from the zeros of rule 8.
8. I never get a plan from a binary file that has a triangle of 50 zero bytes, wherever it is and
   however the file is read.
9. Every plan and roughing asks for the exact path before its first move, and waits for the spindle
   before its first cut.
10. Roughing never takes more than one layer at once: no visit to a position goes more than `--layer`
    below the wood that's left there.
11. Roughing cuts every position whose final height is below the top to that height, and at no
    position is the cutter more than 0.001 mm into the skin. Rules 10 to 12 hold in the margin and
    at the feet of walls too.
12. No rapid move of a roughing touches wood. It goes sideways only above both blank and model, and
    down only into space that's already clear.
13. Parking changes no cut. Everything up to and including `M5` is byte for byte what it is without
    `--park`, but for two changes if its Z is above the travel height. The first move goes to that Z
    instead, and a rapid move down to the travel height follows the first move in X and Y, if there
    is one. Without `--park`, only `M2` follows `M5`.
14. The spindle is told to stop before the machine moves off to park.
15. The cutter only parks above the model, the floor and any `--top`. A `--park` whose Z isn't above
    them all exits 2, and gets no G-code.
16. A job never leaves its `--park` sideways below that Z.
17. G-code never replaces the model that's named or redirected, by `<` or `<>`, nor an `--out` whose
    name ends in `.stl`, in any letter case. That exits 1, and leaves the file alone.

## Other rules
- Rule 1's 0.001 mm is measured straight into the cutter's surface. To keep to it, a model or an
  option that reaches more than 10 m from the origin is refused.
- A height meets rule 3 if it's the plain version's for a diameter within 0.00000001 mm of mine.
- The cutter's center covers the model's bounding rectangle, with any `--margin`, and no more. It
  starts from the lowest X and Y. Passes run along X. The last gap on each axis is shorter if the
  spacing doesn't divide it.
- The link from one pass to the next is lowered onto the model too, at the same step.
- The rectangle, the spacing, the floor, the clearance, the top, the layer, the skin, the margin and
  each height are rounded to the nearest 0.001 mm, with halves going away from zero. The diameter
  isn't rounded.
- An option is a half if it's typed as one, or differs only past a float's 15 or so digits. A
  default or a number from the model is rounded as the float that it is, so 2.0035 gives 2.003.
- `rough` compares `--stepover` with the diameter as I typed them, so the same number for both is
  always allowed. Its other refusals go by the rounded top, floor, skin, rectangle and margin.
- `--leave` and `--margin` may be anything from 0 up, so one under 0.0005 counts as 0.
- A vertex is at a corner of the rectangle if their X and Y are the same, once rounded to 0.001 mm.
  If `--top` or `--park` is too low, that's reported before a missing or too wide `--margin`.
- Each of `--park`'s three numbers is read, limited and rounded like `--floor`. They have commas
  between them, and no spaces. Rules 13 and 15 go by the rounded heights, and rule 15 adds no
  clearance or skin.
- Parking is two rapid moves, to Z and then to X and Y. Both are written even if the cutter is there
  already, or if a roughing had nothing due. The header doesn't mention the place.
- A roughing's default step, and its header's diameter and clipping, are those of the real cutter.
  Its header's floor has no skin added.
- The positions that are searched for feet are a roughing's own with X and Y swapped, links
  included, starting from the lowest X and Y. Each foot in turn gets a run of that position alone
  for each layer in which it's due, from layer 1 down, even if a pass has cut there already.
- `(Walls)` comes before the first run at a foot, if there is one. Those runs have no layer
  comments, and the header doesn't count them.
- A cutter that only brushes a wall, by 0.000001 mm or less, slides down it. So it enters a slot of
  exactly its own width, if the file's numbers are exact and a position is on the slot's middle.
  A binary file's rounding can narrow such a slot by more than that, and the cutter then stays out.
- Every triangle holds the cutter up, whichever way it faces, even if it's only a line or a point.
  The cutter never goes under an overhang.
- A file's normals are ignored, so in a text file they may be any three words.
- One UTF-8 byte-order mark at the very start of a text file is ignored, so the answer or the refusal
  is the same as without it. A binary file whose comment begins with those bytes is still binary.
- A solid's name is the rest of its line. It's refused if it has part of a facet in it: the word
  `endfacet`, or `normal` or `vertex` followed by three numbers.
- A text file that ends just after a whole solid is accepted, even if it once had more solids.
- A file with padding at its end is refused, though a text file may end in blank space.
- A move straight down uses the plunge feed, and every other cut uses the cutting feed.
- A step that's too long to limit clipping is allowed, and the header says so.
- `--out` saves the whole plan or roughing or nothing. Apart from rule 17, it replaces any file
  without asking. That includes a piped model whose name doesn't end in `.stl`, and another model
  that `--out` reaches by a link whose own name doesn't. A link to nothing doesn't count as existing.
- `relief` replaces any file, even a model.
- Ctrl-C during `plan --out` or `rough --out` may leave a hidden, partly written file beside the
  output, until the next G-code is saved there.
