// What `--park` does to the end and the start of a job, and which places are refused.
import server/scenarios { CommandResult, run_command }
import /src/main {
  check_bad_option, check_gcode, flat, gcode_lines, plan_ramp, slope, square, wedge, with_tool,
}
import /test/support/machine
import /test/support/parked

// The same job must have these lines added between M5 and M2, and may only start higher.
fn check_parking(job: Str, input: Str, place: Str, lines: Str) {
  with_tool(() => {
    unparked = run_command(job, input).stdout
    expect unparked.ends_with(gcode_lines("M5; M2"))
    stdout =
      parked.start_of(unparked, machine.stated(lines, "G0 Z")) + gcode_lines("M5; {lines}; M2")
    expect run_command("{job} --park {place}", input) == CommandResult { stdout }
  })
}

test "a plan parks once the spindle is told to stop" with scenarios {
  expected = """
    (Finishing passes. Lengths are in mm, and Z is the cutter's tip.)
    (Cutter: ball end, diameter 4)
    (Spacing: 2.000 between positions, 2.000 between passes)
    (Moves are too long for this cutter, and can cut right through detail)
    (Positions: 6, passes: 2, floor: -5.000)
    G21 G90 G94 G61; G0 Z40.000; M3 S10000; G4 P5
    G0 X0.000 Y0.000; G0 Z0.000; G1 Z-5.000 F200; G1 F600; G1 X2.000; G1 X4.000; G1 Y2.000
    G1 X2.000; G1 X0.000; G0 Z0.000
    M5; G0 Z40.000; G0 X-20.000 Y0.000; M2
    """

  check_gcode("plan - -d 4 --step 2 --stepover 2 --park -20,0,40", flat, expected)
}

test "a roughing parks after its last layer" with scenarios {
  expected = """
    (Roughing passes. Lengths are in mm, and Z is the cutter's tip.)
    (Cutter: ball end, diameter 2)
    (Spacing: 2.000 between positions, 0.800 between passes)
    (Moves are too long for this cutter, and can cut right through detail)
    (Positions: 5, passes: 1, floor: -6.000)
    (Top: 0.000, layer: 3.000, leave: 0.500)
    G21 G90 G94 G61; G0 Z60.000; M3 S10000; G4 P5
    (Layer 1: Z-3.000)
    G0 X0.000 Y0.000; G0 Z5.500; G0 Z1.000; G1 Z-3.000 F200; G1 F600; G1 X2.000; G1 X4.000 Z-2.125
    G1 X6.000 Z-0.625; G1 X8.000 Z0.500; G0 Z5.500
    (Layer 2: Z-6.000)
    G0 X0.000 Y0.000; G0 Z-2.000; G1 Z-5.125 F200; G1 F600; G1 X2.000 Z-3.625; G1 X4.000 Z-2.125
    G0 Z5.500
    M5; G0 Z60.000; G0 X100.000 Y-12.500; M2
    """

  check_gcode("rough - -d 2 --top 0 --layer 3 --step 2 --park 100,-12.5,60", slope, expected)
}

test "a roughing with nothing due parks too" with scenarios {
  job = "rough - -d 4 --top -4.5 --floor -8 --step 2 --stepover 4"
  check_parking(job, flat, "0,0,25", "G0 Z25.000; G0 X0.000 Y0.000")
}

test "both moves are written even if the cutter is there already" with scenarios {
  job = "plan - -d 4 --top 3 --step 2 --stepover 2"
  check_parking(job, flat, "0,2,8", "G0 Z8.000; G0 X0.000 Y2.000")
}

test "a job that starts where the last one parked stays above the clamp" with scenarios {
  (job, start) = each(
    ("plan - -d 4 --top 0", "G0 X0.000 Y0.000; G0 Z5.000; G1 Z-5.000 F200"),
    (
      "rough - -d 4 --top 0",
      "(Layer 1: Z-2.000); G0 X0.000 Y0.000; G0 Z5.000; G0 Z1.000; G1 Z-2.000 F200",
    ),
  )

  with_tool(() => {
    expect run_command("{job} --park -20,0,40", input: flat).stdout
      .contains(gcode_lines("G61; G0 Z40.000; M3 S10000; G4 P5; {start}"))
  })
}

test "a roughing with a margin and feet starts high too" with scenarios {
  job = "rough - -d 4 --top 0 --layer 3.5 --leave 0 --step 4 --stepover 4 --margin 3"
  check_parking(job, wedge, "-20,0,40", "G0 Z40.000; G0 X-20.000 Y0.000")
}

// The slot is between the ends of the only pass, but a pass along Y would go down into it.
test "a roughing whose first run is at a foot stays high until it's there" with scenarios {
  input = """
    solid m
    facet normal 0 0 0 outer loop vertex 0 0 0 vertex 0.5 0 0 vertex 0.5 0 0 endloop endfacet
    facet normal 0 0 0 outer loop vertex 3.5 0 0 vertex 4 0 0 vertex 4 0 0 endloop endfacet
    endsolid m
    """

  expected = """
    (Roughing passes. Lengths are in mm, and Z is the cutter's tip.)
    (Cutter: ball end, diameter 2)
    (Spacing: 4.000 between positions, 2.000 between passes)
    (Moves are too long for this cutter, and can cut right through detail)
    (Positions: 2, passes: 1, floor: -3.000)
    (Top: 0.000, layer: 2.000, leave: 0.000)
    G21 G90 G94 G61; G0 Z40.000; M3 S10000; G4 P5
    (Walls)
    G0 X2.000 Y0.000; G0 Z5.000; G0 Z1.000; G1 Z-2.000 F200; G1 F600; G0 Z5.000
    G0 X2.000 Y0.000; G0 Z-1.000; G1 Z-3.000 F200; G1 F600; G0 Z5.000
    M5; G0 Z40.000; G0 X9.000 Y9.000; M2
    """

  options = "-d 2 --top 0 --floor -3 --leave 0 --layer 2 --step 4 --stepover 2 --park 9,9,40"
  check_gcode("rough - {options}", input, expected)
}

test "a place to park is read, limited and rounded like a floor" with scenarios {
  (place, lines) = each(
    ("-20.0625,-0.0004,10000", "G0 Z10000.000; G0 X-20.063 Y0.000"),
    ("-.5,-1e4,+2.0625", "G0 Z2.063; G0 X-0.500 Y-10000.000"),
  )

  check_parking("plan - -d 2 --step 4", slope, place, lines)
}

test "a place to park that isn't three numbers in range is refused" with scenarios {
  place = each(
    "",
    "''",
    "0,40",
    "0,0,40,",
    ",0,0,40",
    "0,,40",
    "0,0,40,1",
    "'0, 0,40'",
    "'0,0,40 '",
    "0,0,40mm",
    "10000.001,0,40",
    "0,-10000.0001,40",
    "0,0,1e5",
    "nan,0,40",
    "-inf,0,40",
  )

  check_bad_option("--park", "{each("plan - -d 4", "rough - -d 4 --top 0")} --park {place}", flat)
}

test "a plan only parks above the model, the floor and the blank" with scenarios {
  (options, too_low, high_enough) = each(
    ("", "-10000", "-4.999"),
    ("", "-4.9996", "-4.999"),
    ("--top -7 --floor -9", "-5", "-4.999"),
    ("--top 3", "3", "3.001"),
    ("--floor 2", "2", "2.001"),
  )

  job = "plan - -d 4 {options}"
  check_bad_option("--park", "{job} --park -20,0,{too_low}", flat)
  check_parking(job, flat, "-20,0,{high_enough}", "G0 Z{high_enough}; G0 X-20.000 Y0.000")
}

// The slope's top is at Z0.
test "a roughing only parks above both the blank and the model" with scenarios {
  (top, too_low, high_enough) =
    each(("3", "3.0004", "3.001"), ("0", "0", "0.001"), ("-2", "0", "0.001"))

  job = "rough - -d 2 --step 2 --top {top}"
  check_bad_option("--park", "{job} --park -20,0,{too_low}", slope)
  check_parking(job, slope, "-20,0,{high_enough}", "G0 Z{high_enough}; G0 X-20.000 Y0.000")
}

test "a roughing travels above the model's skin, but may park below that" with scenarios {
  expected = """
    (Roughing passes. Lengths are in mm, and Z is the cutter's tip.)
    (Cutter: ball end, diameter 2)
    (Spacing: 2.000 between positions, 0.800 between passes)
    (Moves are too long for this cutter, and can cut right through detail)
    (Positions: 5, passes: 1, floor: -6.000)
    (Top: -3.000, layer: 3.000, leave: 0.500)
    G21 G90 G94 G61; G0 Z5.500; M3 S10000; G4 P5
    (Layer 1: Z-6.000)
    G0 X0.000 Y0.000; G0 Z-2.000; G1 Z-5.125 F200; G1 F600; G1 X2.000 Z-3.625; G1 X4.000 Z-2.125
    G0 Z5.500
    M5; G0 Z0.001; G0 X-20.000 Y0.000; M2
    """

  check_gcode("rough - -d 2 --top -3 --layer 3 --step 2 --park -20,0,0.001", slope, expected)
}

test "a place that's too low is told how high to be" with scenarios {
  with_tool(() => {
    expect run_command("{plan_ramp} --park 0,0,0").stderr.lines()[0]
      == "carve: --park must have a Z above 1.000, or the cutter could hit the work (see --help)"
  })
}

test "a place under a floor that's above the blank is told the floor's height" with scenarios {
  job = "plan - -d 4 --floor 2 --top 1 --park 0,0,2.0004"
  check_bad_option("--park", job, square())
  with_tool(() => {
    expect run_command(job, input: square()).stderr.contains("above 2.000,")
  })
}

test "a place that's too low is reported before a missing margin" with scenarios {
  check_bad_option("--park", "rough - -d 4 --top 0 --park -20,0,0", wedge)
}

test "the help shows how to park" with scenarios {
  with_tool(() => {
    expect run_command("{each("plan", "rough")} --help").stdout.contains("--park X,Y,Z")
  })
}
