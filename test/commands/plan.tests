// The G-code that `plan` writes, and its options.
import server/scenarios { run_command }
import /src/main {
  check_bad_option, check_gcode, flat, gcode_lines, plan_ramp, ramp_gcode, square, with_tool,
}

test "a plan with a steep drop asks for the exact path" with scenarios {
  input = """
    solid m
    facet normal 0 0 0 outer loop vertex 0 0 0 vertex 1 0 0 vertex 0 1 0 endloop endfacet
    facet normal 0 0 0 outer loop vertex 3 0 -4 vertex 3 1 -4 vertex 2 1 -4 endloop endfacet
    endsolid m
    """

  expected = """
    (Finishing passes. Lengths are in mm, and Z is the cutter's tip.)
    (Cutter: ball end, diameter 1)
    (Spacing: 1.000 between positions, 1.000 between passes)
    (Moves are too long for this cutter, and can cut right through detail)
    (Positions: 8, passes: 2, floor: -4.000)
    G21 G90 G94 G61; G0 Z5.000; M3 S10000; G4 P5
    G0 X0.000 Y0.000; G1 Z0.000 F200; G1 F600; G1 X1.000; G1 X2.000; G1 Z-4.000 F200; G1 F600
    G1 X3.000; G1 Y1.000; G1 X2.000; G1 X1.000; G1 Z0.000; G1 X0.000; G0 Z5.000
    M5; M2
    """

  check_gcode("plan - -d 1 --step 1 --stepover 1", input, expected)
}

test "a plan waits five seconds for the spindle" with scenarios {
  input = """
    \u{feff}solid m
    facet normal 0 0 0 outer loop vertex 0 0 0 vertex 2 0 0 vertex 0 2 0 endloop endfacet
    endsolid m
    """

  expected = """
    (Finishing passes. Lengths are in mm, and Z is the cutter's tip.)
    (Cutter: ball end, diameter 6)
    (Spacing: 1.000 between positions, 2.000 between passes)
    (Moves can clip fine detail by up to 0.218)
    (Positions: 7, passes: 2, floor: 0.000)
    G21 G90 G94 G61; G0 Z2.000; M3 S18000; G4 P5
    G0 X0.000 Y0.000; G1 Z0.000 F200; G1 F600; G1 X1.000; G1 X2.000; G1 Y1.000; G1 Y2.000; G1 X1.000
    G1 X0.000; G0 Z2.000
    M5; M2
    """

  check_gcode("plan - -d 6 --step 1 --stepover 2 --rpm 18000 --clearance 2", input, expected)
}

test "a plan travels above the blank's top" with scenarios {
  expected = """
    (Finishing passes. Lengths are in mm, and Z is the cutter's tip.)
    (Cutter: ball end, diameter 4)
    (Spacing: 2.000 between positions, 2.000 between passes)
    (Moves are too long for this cutter, and can cut right through detail)
    (Positions: 6, passes: 2, floor: -5.000)
    G21 G90 G94 G61; G0 Z8.000; M3 S10000; G4 P5
    G0 X0.000 Y0.000; G1 Z-5.000 F200; G1 F600; G1 X2.000; G1 X4.000; G1 Y2.000; G1 X2.000
    G1 X0.000; G0 Z8.000
    M5; M2
    """

  check_gcode("plan - -d 4 --top 3 --step 2 --stepover 2", flat, expected)
}

test "the blank's top only ever raises a plan's travel height" with scenarios {
  with_tool(() => {
    expect run_command("{plan_ramp} --top {each("-10000", "0.5", "1")}").stdout == ramp_gcode
    expect run_command("{plan_ramp} --top 1.0006").stdout == ramp_gcode.replace("Z6.000", "Z6.001")
    expect run_command("{plan_ramp} --top 10001").exit_code == 2
  })
}

test "a plan travels above a floor that's higher than the blank's top" with scenarios {
  expected = """
    (Finishing passes. Lengths are in mm, and Z is the cutter's tip.)
    (Cutter: ball end, diameter 20)
    (Spacing: 1.000 between positions, 2.000 between passes)
    (Moves can clip fine detail by up to 0.064)
    (Positions: 7, passes: 2, floor: 1.000)
    G21 G90 G94 G61; G0 Z1.501; M3 S10000; G4 P5
    G0 X0.000 Y0.000; G1 Z1.000 F200; G1 F600; G1 X1.000; G1 X2.000; G1 Y1.000; G1 Y2.000
    G1 X1.000; G1 X0.000; G0 Z1.501
    M5; M2
    """

  check_gcode("plan - -d 20 --floor 1 --top -1 --clearance 0.5005", square(), expected)
}

test "each option reaches the G-code" with scenarios {
  with_tool(() => {
    heights = "--step 0.5 --stepover 0.7 --floor 0.5 --clearance 2"
    gcode = run_command("plan ramp.stl -d 4 {heights} --feed 7 --plunge-feed 8 --rpm 9").stdout
    expect gcode.contains("(Spacing: 0.500 between positions, 0.700 between passes)")
    expect gcode.contains(
      gcode_lines("G0 Z3.000; M3 S9; G4 P5; G0 X0.000 Y0.000; G1 Z0.500 F8; G1 F7")
    )
  })
}

test "an option that's out of range is refused" with scenarios {
  (options, name) = each(
    ("", "--diameter"),
    ("-d 0", "--diameter"),
    ("-d nan", "--diameter"),
    ("-d 1 --step 0.0001", "--step"),
    ("-d 1 --floor -1e5", "--floor"),
    ("-d 1 --feed 0", "--feed"),
  )

  check_bad_option(name, "plan ramp.stl {options}")
}
