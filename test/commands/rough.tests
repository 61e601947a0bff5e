// The layers and runs that `rough` writes, and its options.
import server/scenarios { run_command }
import /src/main { check_bad_option, check_gcode, flat, slope, with_tool }

test "a flat is roughed in layers, down to its skin" with scenarios {
  expected = """
    (Roughing passes. Lengths are in mm, and Z is the cutter's tip.)
    (Cutter: ball end, diameter 4)
    (Spacing: 2.000 between positions, 1.600 between passes)
    (Moves are too long for this cutter, and can cut right through detail)
    (Positions: 9, passes: 3, floor: -5.000)
    (Top: 0.000, layer: 2.000, leave: 0.500)
    G21 G90 G94 G61; G0 Z5.000; M3 S10000; G4 P5
    (Layer 1: Z-2.000)
    G0 X0.000 Y0.000; G0 Z1.000; G1 Z-2.000 F200; G1 F600; G1 X2.000; G1 X4.000; G1 Y1.600
    G1 X2.000; G1 X0.000; G1 Y2.000; G1 X2.000; G1 X4.000; G0 Z5.000
    (Layer 2: Z-4.000)
    G0 X0.000 Y0.000; G0 Z-1.000; G1 Z-4.000 F200; G1 F600; G1 X2.000; G1 X4.000; G1 Y1.600
    G1 X2.000; G1 X0.000; G1 Y2.000; G1 X2.000; G1 X4.000; G0 Z5.000
    (Layer 3: Z-6.000)
    G0 X0.000 Y0.000; G0 Z-3.000; G1 Z-4.500 F200; G1 F600; G1 X2.000; G1 X4.000; G1 Y1.600
    G1 X2.000; G1 X0.000; G1 Y2.000; G1 X2.000; G1 X4.000; G0 Z5.000
    M5; M2
    """

  check_gcode("rough - -d 4 --top 0 --step 2", flat, expected)
}

// An upright wall, from X5 to X10 and up to Z-2, on a line at Z-9.
const wall = """
  solid m
  facet normal 0 0 0 outer loop vertex 0 0 -9 vertex 15 0 -9 vertex 5 0 -9 endloop endfacet
  facet normal 0 0 0 outer loop vertex 5 0 -9 vertex 5 0 -2 vertex 10 0 -2 endloop endfacet
  facet normal 0 0 0 outer loop vertex 5 0 -9 vertex 10 0 -2 vertex 10 0 -9 endloop endfacet
  endsolid m
  """

test "a run cuts on over 10 mm of finished wall" with scenarios {
  expected = """
    (Roughing passes. Lengths are in mm, and Z is the cutter's tip.)
    (Cutter: ball end, diameter 6)
    (Spacing: 2.500 between positions, 2.400 between passes)
    (Moves can clip fine detail by up to 1.914)
    (Positions: 7, passes: 1, floor: -9.000)
    (Top: 0.000, layer: 6.000, leave: 0.800)
    G21 G90 G94 G61; G0 Z5.000; M3 S10000; G4 P5
    (Layer 1: Z-6.000)
    G0 X0.000 Y0.000; G0 Z1.000; G1 Z-6.000 F200; G1 F600; G1 X2.500 Z-2.138; G1 X5.000 Z-1.200
    G1 X7.500; G1 X10.000; G1 X12.500 Z-2.138; G1 X15.000 Z-6.000; G0 Z5.000
    (Layer 2: Z-12.000)
    G0 X0.000 Y0.000; G0 Z-5.000; G1 Z-8.200 F200; G1 F600; G1 Z-2.138; G1 X2.500
    G1 X5.000 Z-1.200; G1 X7.500; G1 X10.000; G1 X12.500 Z-2.138; G1 X15.000; G1 Z-8.200 F200
    G1 F600; G0 Z5.000
    (Walls)
    G0 X14.400 Y0.000; G0 Z1.000; G1 Z-6.000 F200; G1 F600; G0 Z5.000
    G0 X14.400 Y0.000; G0 Z-5.000; G1 Z-8.200 F200; G1 F600; G0 Z5.000
    M5; M2
    """

  check_gcode("rough - -d 6 --top 0 --layer 6 --leave 0.8 --step 2.5", wall, expected)
}

test "a run ends at a longer wall, and another starts after it" with scenarios {
  expected = """
    (Roughing passes. Lengths are in mm, and Z is the cutter's tip.)
    (Cutter: ball end, diameter 4)
    (Spacing: 2.500 between positions, 1.600 between passes)
    (Moves are too long for this cutter, and can cut right through detail)
    (Positions: 10, passes: 1, floor: -9.000)
    (Top: 0.000, layer: 6.000, leave: 0.000)
    G21 G90 G94 G61; G0 Z1.000; M3 S12000; G4 P5
    (Layer 1: Z-6.000)
    G0 X0.000 Y0.000; G1 Z-6.000 F150; G1 F900; G1 X2.500; G1 X5.000 Z-2.000; G1 X7.500
    G1 X10.000; G1 X12.500; G1 X15.000; G1 X17.500; G1 X20.000 Z-6.000; G1 X22.500; G0 Z1.000
    (Layer 2: Z-12.000)
    G0 X0.000 Y0.000; G0 Z-5.000; G1 Z-9.000 F150; G1 F900; G1 X2.500; G1 Z-2.000; G1 X5.000
    G0 Z1.000
    G0 X17.500 Y0.000; G0 Z-1.000; G1 Z-2.000 F150; G1 F900; G1 X20.000; G1 Z-9.000 F150; G1 F900
    G1 X22.500; G0 Z1.000
    (Walls)
    G0 X20.800 Y0.000; G1 Z-6.000 F150; G1 F900; G0 Z1.000
    G0 X20.800 Y0.000; G0 Z-5.000; G1 Z-9.000 F150; G1 F900; G0 Z1.000
    M5; M2
    """

  speeds = "--feed 900 --plunge-feed 150 --rpm 12000"
  input = wall.replace("x 15 ", "x 22.5 ").replace("x 10 ", "x 17.5 ")
  check_gcode(
    "rough - -d 4 --top 0 --layer 6 --leave 0 --step 2.5 --clearance 1 {speeds}",
    input,
    expected,
  )
}

test "the blank's top may be below the model's" with scenarios {
  expected = """
    (Roughing passes. Lengths are in mm, and Z is the cutter's tip.)
    (Cutter: ball end, diameter 2)
    (Spacing: 2.000 between positions, 0.800 between passes)
    (Moves are too long for this cutter, and can cut right through detail)
    (Positions: 5, passes: 1, floor: -6.000)
    (Top: -2.000, layer: 2.000, leave: 1.000)
    G21 G90 G94 G61; G0 Z1.500; M3 S10000; G4 P5
    (Layer 1: Z-4.000)
    G0 X0.000 Y0.000; G0 Z-1.000; G1 Z-4.000 F200; G1 F600; G1 X2.000 Z-3.000; G1 X4.000 Z-1.500
    G0 Z1.500
    (Layer 2: Z-6.000)
    G0 X0.000 Y0.000; G0 Z-3.000; G1 Z-4.500 F200; G1 F600; G1 X2.000 Z-3.000; G0 Z1.500
    M5; M2
    """

  check_gcode("rough - -d 2 --top -2 --layer 2 --leave 1 --step 2 --clearance 0.5", slope, expected)
}

test "a roughing with nothing due still opens and closes" with scenarios {
  expected = """
    (Roughing passes. Lengths are in mm, and Z is the cutter's tip.)
    (Cutter: ball end, diameter 4)
    (Spacing: 2.000 between positions, 4.000 between passes)
    (Moves are too long for this cutter, and can cut right through detail)
    (Positions: 6, passes: 2, floor: -8.000)
    (Top: -4.500, layer: 2.000, leave: 0.500)
    G21 G90 G94 G61; G0 Z0.500; M3 S10000; G4 P5
    M5; M2
    """

  check_gcode("rough - -d 4 --top -4.5 --floor -8 --step 2 --stepover 4", flat, expected)
}

test "a roughing's bad option is named, and gets no G-code" with scenarios {
  (options, name) = each(
    ("-d 4", "--top"),
    ("-d 4 --top -4.5", "--top"),
    ("-d 4 --top 1 --floor 1 --leave 0", "--top"),
    ("-d 4 --top 10001", "--top"),
    ("-d 4 --top 0 --stepover 4.001", "--stepover"),
    ("-d 4 --top 0 --layer 0.0009", "--layer"),
    ("-d 4 --top 0 --leave -0.001", "--leave"),
    ("-d 4 --top 0 --leave nan", "--leave"),
    ("-d 4 --top 0 --leave 1e9", "--leave"),
    ("-d 4 --top 9000 --leave 4998.001", "--leave"),
    ("-d 9999.001 --top 0", "--leave"),
    ("-d 4 --top 0 --margin -0.001", "--margin"),
    ("-d 4 --top 0 --margin nan", "--margin"),
    ("-d 4 --top 0 --margin 1e9", "--margin"),
    ("-d 4 --top 0 --step 2 --margin 9996.001", "--margin"),
  )

  check_bad_option(name, "rough - {options}", flat)
}

test "a stepover or a skin that's too wide is refused before the model is read" with scenarios {
  with_tool(() => {
    option = each("--stepover 5", "--leave 5000")
    expect run_command("rough missing.stl -d 4 --top 0 {option}").exit_code == 2
  })
}

test "a roughing's options may be right at their limits" with scenarios {
  with_tool(() => {
    for options in ["-d 9999.9 --leave 0.05", "-d 1.5875 --stepover 1.5875"] {
      expect run_command("rough - --top 0 {options}", input: flat).exit_code == 0
    }

    highest = "-d 4 --top 10000 --floor 0 --leave 4998 --clearance 10000"
    expect run_command("rough - {highest}", input: flat.replace("-5", "10000")).stdout
      .contains("G0 Z24998.000\n")
    deepest = "-d 4 --top -9999.999 --leave 0 --layer 10000"
    expect run_command("rough - {deepest}", input: flat.replace("-5", "-10000")).stdout
      .contains("(Layer 1: Z-19999.999)\n")
  })
}
