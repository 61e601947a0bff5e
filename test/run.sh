#!/bin/sh
# Runs the built program, $PROGRAM, on real files and pipes. It starts in an empty folder.
set -eu

cat > ramp.stl <<STL
solid ramp
facet normal 0 0 0 outer loop vertex 0 0 0 vertex 2 0 1 vertex 2 1 1 endloop endfacet
endsolid ramp
STL
"$PROGRAM" info ramp.stl > info
grep -qx 'to: X2.000 Y1.000 Z1.000' info

code=0
head -n 2 ramp.stl | "$PROGRAM" info - 2> error || code=$?
test "$code" = 1
grep -q 'ends before' error
