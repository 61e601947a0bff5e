# Notes

## Open questions
- The spec doesn't say how small "a small rounding tolerance" is. It's taken as 0.001 mm, the last
  digit of the G-code, measured straight into the cutter's surface.
- The spec gives no largest size, but rounding grows with size. To keep that tolerance, a model or
  an option that reaches more than 10 m from the origin is refused.
- The spec speaks only of finishing passes, so the blank is taken to be roughed out already.
  Nothing limits how much wood one pass takes.
- The spec asks for "one triangle against many positions at once". That's taken to allow trying its
  face, its edges and its corners separately, each against many positions, and a shared one once.
- The spec doesn't say how closely the heights have to agree with the plain version's. On a wall
  that's almost upright, rounding moves the cutter a long way up or down. So a height is taken to
  agree if it's the plain version's for a diameter within 0.00000001 mm of mine.
- A text file with several solids that's cut off just after one of them is still well formed, so
  it's accepted, and the plan cuts through where the lost solids were. Rule 7 is taken not to cover
  that. Should the header state the count of triangles, to compare with the model's?
- A binary file with a block of zeros in it, as an unfinished download can have, is accepted too.
  Those triangles become points at the origin, and the cutter falls through the hole. Should a
  triangle that's all zeros be refused? That could refuse a sound file that has one.
- Should a text file that starts with a byte-order mark be accepted, or a file with padding at its
  end? They're refused as malformed.
- The G-code leaves the machine's other modes as it finds them. One that blends moves, as LinuxCNC
  does under G64, may round off the corners that rule 5 adds. Should the G-code set G61, which is
  slower? And should it wait for the spindle to reach its speed before the first plunge?
- A binary file's rounding can make a slot a few millionths of a millimeter narrower than it was
  drawn. A cutter of the drawn width then stays out of it. Should more than 0.000001 mm count as
  brushing a wall?
- Ctrl-C during `plan --out` leaves a hidden, partly written file beside the output, until the next
  plan is saved there. Should the program catch the signal and remove it?

## Rules that must always hold
1. At a planned position, the cutter is never more than 0.001 mm into my model, nor below the floor.
2. At a planned position, the cutter rests on my model or at the floor. It doesn't hover.
3. The heights are those of a plain version that lowers the cutter at one position at a time.
4. The passes cover my whole model, no further apart than the spacing that the output states.
5. The cutter never cuts the corner of a steep drop: it rises before it crosses, and crosses before
   it descends.
6. The machine only travels sideways at full speed above the whole model.
7. A model file that's cut short or malformed is refused. I never get a plan for part of it.

## Other rules
- The cutter's center covers the model's bounding rectangle and no more, starting from its lowest X
  and Y. Passes run along X. The last gap on each axis is shorter if the spacing doesn't divide it.
- The link from one pass to the next is lowered onto the model too, at the same step.
- The rectangle, the spacing, the floor, the clearance and each height are rounded to the nearest
  0.001 mm, with halves going away from zero. The diameter isn't rounded.
- A cutter that only brushes a wall, by 0.000001 mm or less, slides down it. So it enters a slot of
  exactly its own width, if the file's numbers are exact and a position is on the slot's middle.
- Every triangle holds the cutter up, whichever way it faces, even if it's only a line or a point.
  The cutter never goes under an overhang.
- A file's normals are ignored, so in a text file they may be any three words.
- A solid's name is the rest of its line. It's refused if it has part of a facet in it: the word
  `endfacet`, or `normal` or `vertex` followed by three numbers.
- A move straight down uses the plunge feed, and every other cut uses the cutting feed.
- A step that's too long to limit clipping is allowed, and the header says so.
- `plan --out` saves the whole plan or nothing, and refuses to overwrite the model. It can't tell
  which file a piped model came from, and it replaces any other file without asking.
