#!/bin/bash
# Times a built program on three finishing plans, and prints a checksum of each one's G-code, so
# that two builds can be compared. From the project's top: slow/load.sh tmp/carve
set -eu
program=$1
work=tmp/load
mkdir -p $work
[ -f $work/small.stl ] || "$program" relief -o $work/small.stl
[ -f $work/large.stl ] || "$program" relief --cells 500 -o $work/large.stl
[ -s $work/plaque.stl ] || stet run slow/plaque.stet > $work/plaque.stl

# Takes a model's name, a number of runs, and the plan's options.
time_plan() {
  local name=$1 runs=$2
  shift 2
  rm -f $work/$name.nc
  TIMEFORMAT="$name x $runs: %R s (user %U, system %S)"
  time for ((run = 0; run < runs; run++)); do
    "$program" plan $work/$name.stl "$@" -o $work/$name.nc
  done
}

time_plan small 40 -d 6 --step 0.1 --stepover 0.2
time_plan large 1 -d 3.175 --step 0.025 --stepover 0.05
time_plan plaque 1 -d 6 --step 0.1 --stepover 0.2
cksum $work/*.nc
