// The runs that `rough` makes at the feet of walls.
import vectors { vec2 }
import server/scenarios { run_command }
import /src/main { check_gcode, gcode_lines, with_tool }
import /test/support/blank
import /test/support/solids
import /test/support/stl_files

// A shelf at Z0, with a wall along X at Y1 that goes down to a floor at Z-6.
const ledge = """
  solid m
  facet normal 0 0 0 outer loop vertex 0 0 0 vertex 2 0 0 vertex 2 1 0 endloop endfacet
  facet normal 0 0 0 outer loop vertex 0 0 0 vertex 2 1 0 vertex 0 1 0 endloop endfacet
  facet normal 0 0 0 outer loop vertex 0 1 0 vertex 2 1 0 vertex 2 1 -6 endloop endfacet
  facet normal 0 0 0 outer loop vertex 0 1 0 vertex 2 1 -6 vertex 0 1 -6 endloop endfacet
  facet normal 0 0 0 outer loop vertex 0 1 -6 vertex 2 1 -6 vertex 2 8 -6 endloop endfacet
  facet normal 0 0 0 outer loop vertex 0 1 -6 vertex 2 8 -6 vertex 0 8 -6 endloop endfacet
  endsolid m
  """

test "after its layers, a roughing plunges at each foot of a wall" with scenarios {
  expected = """
    (Roughing passes. Lengths are in mm, and Z is the cutter's tip.)
    (Cutter: ball end, diameter 4)
    (Spacing: 2.000 between positions, 4.000 between passes)
    (Moves are too long for this cutter, and can cut right through detail)
    (Positions: 8, passes: 3, floor: -6.000)
    (Top: 0.000, layer: 3.000, leave: 0.500)
    G21 G90 G94 G61; G0 Z5.500; M3 S10000; G4 P5
    (Layer 1: Z-3.000)
    G0 X2.000 Y2.000; G0 Z1.291; G1 Z0.291 F200; G1 F600; G1 Y4.000 Z-3.000; G1 X0.000; G1 Y6.000
    G1 Y8.000; G1 X2.000; G0 Z5.500
    (Layer 2: Z-6.000)
    G0 X2.000 Y2.000; G0 Z1.291; G1 Z0.291 F200; G1 F600; G1 Y4.000; G1 Z-5.500 F200; G1 F600
    G1 X0.000; G1 Y6.000; G1 Y8.000; G1 X2.000; G0 Z5.500
    (Walls)
    G0 X0.000 Y4.000; G0 Z1.000; G1 Z-3.000 F200; G1 F600; G0 Z5.500
    G0 X0.000 Y4.000; G0 Z-2.000; G1 Z-5.500 F200; G1 F600; G0 Z5.500
    G0 X2.000 Y4.000; G0 Z1.000; G1 Z-3.000 F200; G1 F600; G0 Z5.500
    G0 X2.000 Y4.000; G0 Z-2.000; G1 Z-5.500 F200; G1 F600; G0 Z5.500
    M5; M2
    """

  check_gcode("rough - -d 4 --top 0 --layer 3 --step 2 --stepover 4", ledge, expected)
}

test "a drop of just one layer has no foot" with scenarios {
  expected = """
    (Roughing passes. Lengths are in mm, and Z is the cutter's tip.)
    (Cutter: ball end, diameter 2)
    (Spacing: 3.000 between positions, 2.000 between passes)
    (Moves are too long for this cutter, and can cut right through detail)
    (Positions: 10, passes: 5, floor: -3.000)
    (Top: 0.000, layer: 3.000, leave: 0.000)
    G21 G90 G94 G61; G0 Z5.000; M3 S10000; G4 P5
    (Layer 1: Z-3.000)
    G0 X2.000 Y0.000; G0 Z1.000; G1 Z0.000 F200; G1 F600; G1 Y2.000 Z-3.000; G1 X0.000; G1 Y4.000
    G1 X2.000; G1 Y6.000; G1 X0.000; G1 Y8.000; G1 X2.000; G0 Z5.000
    M5; M2
    """

  options = "-d 2 --top 0 --layer 3 --leave 0 --step 3 --stepover 2"
  check_gcode("rough - {options}", ledge.replace("-6", "-3"), expected)
}

test "a wall that leans has no foot if each step drops by less than a layer" with scenarios {
  input = """
    solid m
    facet normal 0 0 0 outer loop vertex 0 0 0 vertex 0 2 -8 vertex 0 0 -8 endloop endfacet
    facet normal 0 0 0 outer loop vertex 0 0 -8 vertex 0 4 -8 vertex 0 2 -8 endloop endfacet
    endsolid m
    """

  expected = """
    (Roughing passes. Lengths are in mm, and Z is the cutter's tip.)
    (Cutter: ball end, diameter 2)
    (Spacing: 0.500 between positions, 2.000 between passes)
    (Moves can clip fine detail by up to 0.173)
    (Positions: 9, passes: 3, floor: -8.000)
    (Top: 0.000, layer: 4.000, leave: 0.000)
    G21 G90 G94 G61; G0 Z5.000; M3 S10000; G4 P5
    (Layer 1: Z-4.000)
    G0 X0.000 Y0.000; G0 Z1.000; G1 Z0.000 F200; G1 F600; G1 Y0.500 Z-0.134; G1 Y1.000 Z-0.877
    G1 Y1.500; G1 Z-2.877 F200; G1 F600; G1 Y2.000; G1 Z-4.000 F200; G1 F600; G1 Y2.500; G1 Y3.000
    G1 Y3.500; G1 Y4.000; G0 Z5.000
    (Layer 2: Z-8.000)
    G0 X0.000 Y1.500; G0 Z-1.877; G1 Z-2.877 F200; G1 F600; G1 Y2.000; G1 Z-4.877 F200; G1 F600
    G1 Y2.500; G1 Z-6.877 F200; G1 F600; G1 Y3.000; G1 Z-8.000 F200; G1 F600; G1 Y3.500; G1 Y4.000
    G0 Z5.000
    M5; M2
    """

  check_gcode("rough - -d 2 --top 0 --layer 4 --leave 0 --step 0.5 --stepover 2", input, expected)
}

test "a foot is cut down to the lowest floor, in the deepest layers" with scenarios {
  with_tool(() => {
    job = "rough - -d 4 --top -1 --layer 9998 --leave 0 --step 2 --stepover 4"
    last_run = "G0 X2.000 Y4.000; G0 Z-9998.000; G1 Z-10000.000 F200; G1 F600; G0 Z5.000"
    gcode = run_command(job, input: ledge.replace("-6", "-10000")).stdout
    expect gcode.ends_with(gcode_lines("{last_run}; M5; M2"))
  })
}

// The nearest pass that reaches the plate is at Y45.6, which would leave 2.6 mm on the wall.
test "a block's far wall is left with just its skin" with scenarios {
  plate = solids.plate(solids.rectangle(vec2(0.0, 0.0), vec2(60.0, 60.0)), -20.0)
  block = solids.block(solids.rectangle(vec2(20.0, 20.0), vec2(40.0, 40.0)), -20.0, 0.0)
  with_tool(() => {
    result = run_command("rough - -d 6 --top 0", input: stl_files.binary(plate + block))
    expect result.exit_code == 0
    roughed = blank.rough(result.stdout, model_top: 0.0)
    for pass in 9..=16 { expect roughed.wood_at(vec2(2.4 * F64(pass), 43.5)) == -19.5 }
  })
}
