#!/bin/bash
# Times a built program on three finishing plans and a roughing, and prints a checksum of each one's
# G-code, so that two builds can be compared. From the project's top: slow/load.sh tmp/carve
set -eu
program=$1
work=tmp/load
mkdir -p $work
[ -f $work/small.stl ] || "$program" relief -o $work/small.stl
[ -f $work/large.stl ] || "$program" relief --cells 500 -o $work/large.stl
[ -s $work/plaque.stl ] || stet run slow/plaque.stet > $work/plaque.stl

# Takes a command, a model's name, a number of runs, and the command's options.
time_job() {
  local command=$1 name=$2 runs=$3
  shift 3
  rm -f $work/$name-$command.nc
  TIMEFORMAT="$command $name x $runs: %R s (user %U, system %S)"
  time for ((run = 0; run < runs; run++)); do
    "$program" $command $work/$name.stl "$@" -o $work/$name-$command.nc
  done
}

time_job plan small 40 -d 6 --step 0.1 --stepover 0.2
time_job plan large 1 -d 3.175 --step 0.025 --stepover 0.05
time_job plan plaque 1 -d 6 --step 0.1 --stepover 0.2
time_job rough plaque 1 -d 6 --top 20 --margin 4
cksum $work/*.nc
