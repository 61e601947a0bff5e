# Notes

## Open questions
- The spec doesn't say how small "a small rounding tolerance" is. It's taken as 0.001 mm, the last
  digit of the G-code, measured straight into the cutter's surface.
- The spec gives no largest size, but rounding grows with size. To keep that tolerance, a model or
  an option that reaches more than 10 m from the origin is refused.
- The spec speaks only of finishing passes, so the blank is taken to be roughed out already.
  Nothing limits how much wood one pass takes.
- The spec asks for "one triangle against many positions at once". That's taken to allow trying its
  face, its edges and its corners separately, each against many positions, and a shared one once.
- The spec doesn't say how closely the heights have to agree with the plain version's. On a wall
  that's almost upright, rounding moves the cutter a long way up or down. So a height is taken to
  agree if it's the plain version's for a diameter within 0.00000001 mm of mine.
- A text file with several solids that's cut off just after one of them is still well formed, so
  it's accepted. Rule 7 is taken not to cover that.

## Rules that must always hold
1. At a planned position, the cutter is never more than 0.001 mm into my model, nor below the floor.
2. At a planned position, the cutter rests on my model or at the floor. It doesn't hover.
3. The heights are those of a plain version that lowers the cutter at one position at a time.
4. The passes cover my whole model, no further apart than the spacing that the output states.
5. The cutter never cuts the corner of a steep drop: it rises before it crosses, and crosses before
   it descends.
6. The machine only travels sideways at full speed above the whole model.
7. A model file that's cut short or malformed is refused. I never get a plan for part of it.

## Other rules
- The cutter's center covers the model's bounding rectangle and no more, starting from its lowest X
  and Y. Passes run along X. The last gap on each axis is shorter if the spacing doesn't divide it.
- The link from one pass to the next is lowered onto the model too, at the same step.
- The rectangle, the spacing, the floor, the clearance and each height are rounded to the nearest
  0.001 mm, with halves going away from zero. The diameter isn't rounded.
- A cutter that only brushes a wall, by 0.000001 mm or less, slides down it. So it enters a slot of
  exactly its own width.
- Every triangle holds the cutter up, whichever way it faces, even if it's only a line or a point.
  The cutter never goes under an overhang.
- A file's normals are ignored, so in a text file they may be any three words.
- A solid's name is the rest of its line. It's refused if it has part of a facet in it: the word
  `endfacet`, or `normal` or `vertex` followed by three numbers.
- A move straight down uses the plunge feed, and every other cut uses the cutting feed.
- A step that's too long to limit clipping is allowed, and the header says so.
- `plan --out` saves the whole plan or nothing, and refuses to overwrite the model.
