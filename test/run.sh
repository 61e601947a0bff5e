#!/bin/sh
# Runs the built program, $PROGRAM, on real files and pipes. It starts in an empty folder.
set -eu

# Takes an exit code and the program's arguments. Its messages are left in the file `error`.
exits_with() {
  expected=$1
  shift
  code=0
  "$PROGRAM" "$@" 2> error || code=$?
  test "$code" = "$expected"
}

cat > ramp.stl <<STL
solid ramp
facet normal 0 0 0 outer loop vertex 0 0 0 vertex 2 0 1 vertex 2 1 1 endloop endfacet
endsolid ramp
STL
"$PROGRAM" info ramp.stl > info
grep -qx 'to: X2.000 Y1.000 Z1.000' info

head -n 2 ramp.stl | exits_with 1 info -
grep -q 'ends before' error

# A pipe gets the same G-code as a file.
"$PROGRAM" plan ramp.stl -d 3 -o ramp.nc
cat ramp.stl | "$PROGRAM" plan - -d 3 | cmp - ramp.nc

# So do a link, which stays a link, and a named pipe.
ln -s linked.nc link.nc
"$PROGRAM" plan ramp.stl -d 3 -o link.nc
test -L link.nc
cmp linked.nc ramp.nc
mkfifo fifo
"$PROGRAM" plan ramp.stl -d 3 -o fifo &
cmp fifo ramp.nc
wait $!

# A model that's redirected may replace old G-code, but not itself.
"$PROGRAM" plan - -d 2 -o ramp.nc < ramp.stl
grep -q 'diameter 2)' ramp.nc
exits_with 1 plan - -d 2 -o ramp.stl < ramp.stl
grep -q 'would overwrite the model' error
grep -q endsolid ramp.stl

# A model is kept whatever its name, however it's opened, and however --out leads to it.
cp ramp.stl model
ln model hard
ln -s model soft
keeps_the_model() {
  exits_with 1 "$@" > printed
  test ! -s printed
  grep -q overwrite error
  for name in model hard soft; do cmp $name ramp.stl; done
}
for command in 'plan -d 3' 'rough -d 3 --top 4 --margin 0'; do
  for out in model ./model hard soft; do
    keeps_the_model $command model -o $out
    keeps_the_model $command - -o $out < model
    keeps_the_model $command - -o $out <> model
  done

  # Old G-code is still replaced.
  echo 'an old job' > old.nc
  "$PROGRAM" $command - -o old.nc <> model
  "$PROGRAM" $command model | cmp - old.nc
done

# Eight million positions over half a million triangles. The checksum is from before the planner was
# tuned, when it searched a tree of all the triangles for every position, with just G61 and the G4
# line added to what it wrote.
"$PROGRAM" relief --cells 500 -o large.stl
sum=$("$PROGRAM" plan large.stl -d 3.175 --step 0.025 --stepover 0.05 | cksum)
test "$sum" = "282246400 123812708"

# The zeros begin at the last triangle of the file's first part, so other cores find theirs sooner.
cp large.stl zeroed.stl
dd if=/dev/zero of=zeroed.stl bs=$((84 + 50 * 20833)) seek=1 count=20 conv=notrunc 2> /dev/null
echo 'an old plan' > old.nc
is_refused_for_zeros() {
  exits_with 1 "$@" > printed
  test ! -s printed
  test "$(cat error)" = 'carve: triangle 20834 is all zeros, so the file may be damaged'
  test "$(cat old.nc)" = 'an old plan'
}
for command in info 'plan -d 6' 'plan -d 6 -o old.nc'; do
  is_refused_for_zeros $command zeroed.stl
  is_refused_for_zeros $command - < zeroed.stl
  cat zeroed.stl | is_refused_for_zeros $command -
done

# The largest plan is far too big to hold, so this shows that it's written as it's made.
sed 's/vertex 0 0 0/vertex -1e4 -1e4 -1e4/; s/vertex 2 1 1/vertex 1e4 1e4 1e4/' ramp.stl > huge.stl
"$PROGRAM" plan huge.stl -d 10000 --step 0.001 --stepover 0.001 | head -n 200000 > start
grep -q 'Positions: 400000040000001,' start
test "$(wc -l < start)" -eq 200000

# It stops as soon as its output is lost.
if [ -c /dev/full ]; then
  exits_with 1 plan huge.stl -d 10000 --step 0.001 --stepover 0.001 > /dev/full
fi

# README.md gives another exit code for these.
if [ -c /dev/full ]; then
  exits_with 101 info ramp.stl > /dev/full
  exits_with 101 --help > /dev/full
fi

# Parking only raises the start of a long plan, and adds two lines to its end.
"$PROGRAM" plan large.stl -d 3.175 --step 0.025 --stepover 0.05 --park -20,0,40 -o parked.nc
test "$(tail -n 4 parked.nc | tr '\n' ';')" = 'M5;G0 Z40.000;G0 X-20.000 Y0.000;M2;'
test "$(sed -n '7p;10,11p;11q' parked.nc | tr '\n' ';')" = 'G0 Z40.000;G0 X0.000 Y0.000;G0 Z4.500;'
sed '7s/.*/G0 Z4.500/; 11d' parked.nc > lowered.nc
test "$(grep -vxF -e 'G0 Z40.000' -e 'G0 X-20.000 Y0.000' lowered.nc | cksum)" = "$sum"

# A roughing goes to a link and a named pipe as a plan does.
"$PROGRAM" rough ramp.stl -d 3 --top 4 --margin 3 > rough.nc
"$PROGRAM" rough ramp.stl -d 3 --top 4 --margin 3 -o link.nc
test -L link.nc
cmp linked.nc rough.nc
"$PROGRAM" rough ramp.stl -d 3 --top 4 --margin 3 -o fifo &
cmp fifo rough.nc
wait $!

# The largest roughing is written as it's made too, and stops when its output is lost.
largest='rough huge.stl -d 9999 --top 10000 --margin 0 --layer 0.001 --step 0.001 --stepover 0.001'
"$PROGRAM" $largest | head -n 200000 > start
grep -qx '(Layer 1: Z9999.999)' start
test "$(wc -l < start)" -eq 200000
if [ -c /dev/full ]; then
  exits_with 1 $largest > /dev/full
fi
