// How lengths are rounded, whether they're typed or not.
import server/scenarios { run_command }
import /src/main { check_gcode, flat, with_tool }

test "a plan rounds typed halves away from zero" with scenarios {
  expected = """
    (Finishing passes. Lengths are in mm, and Z is the cutter's tip.)
    (Cutter: ball end, diameter 4)
    (Spacing: 2.004 between positions, 2.000 between passes)
    (Moves are too long for this cutter, and can cut right through detail)
    (Positions: 6, passes: 2, floor: -2.004)
    G21 G90 G94 G61; G0 Z2.996; M3 S10000; G4 P5
    G0 X0.000 Y0.000; G1 Z-2.004 F200; G1 F600; G1 X2.004; G1 X4.000; G1 Y2.000; G1 X2.004
    G1 X0.000; G0 Z2.996
    M5; G0 Z2.000; G0 X-2.004 Y1.001; M2
    """

  options = "--step 2.0035 --stepover 2 --floor -2.0035 --park -2.0035,1.0005,2"
  check_gcode("plan - -d 4 {options}", flat, expected)
}

test "a roughing rounds typed halves away from zero" with scenarios {
  input = """
    solid m
    facet normal 0 0 0 outer loop vertex 0 0 -5 vertex 2 0 -5 vertex 0 2 -5 endloop endfacet
    endsolid m
    """

  expected = """
    (Roughing passes. Lengths are in mm, and Z is the cutter's tip.)
    (Cutter: ball end, diameter 4)
    (Spacing: 2.000 between positions, 2.000 between passes)
    (Moves are too long for this cutter, and can cut right through detail)
    (Positions: 4, passes: 2, floor: -2.000)
    (Top: 0.000, layer: 2.004, leave: 0.501)
    G21 G90 G94 G61; G0 Z5.000; M3 S10000; G4 P5
    (Layer 1: Z-2.004)
    G0 X0.000 Y0.000; G0 Z1.000; G1 Z-1.499 F200; G1 F600; G1 X2.000; G1 Y2.000; G1 X0.000
    G0 Z5.000
    M5; M2
    """

  options = "--floor -2 --layer 2.0035 --leave 0.5005 --step 2 --stepover 2 --margin 0"
  check_gcode("rough - -d 4 --top 0 {options}", input, expected)
}

// "%" stands for a length.
const rounded_options: List<Text> = [
  "plan --step % --stepover 2",
  "plan --step 2 --stepover %",
  "plan --floor %",
  "plan --floor -%",
  "plan --top %",
  "plan --top -%",
  "plan --clearance %",
  "plan --park %,-%,%",
  "plan --park -%,%,-%",
  "plan --top % --park 0,0,%",
  "plan --floor % --park 0,0,%",
  "rough --top 0 --step %",
  "rough --top 0 --stepover %",
  "rough --top 0 --floor -% --leave 0",
  "rough --top %",
  "rough --top -%",
  "rough --top 0 --layer %",
  "rough --top 0 --leave %",
  "rough --top 0 --margin %",
  "rough --top 0 --clearance %",
  "rough --top -4 --park %,-%,%",
  "rough --top -4 --park -%,%,-%",
  "rough --top % --park 0,0,%",
  "rough --top % --floor %",
]

// As floats, the first three halves are just under their true values.
test "each length option is rounded by its digits" with scenarios {
  (below, above) =
    each(("0.500", "0.501"), ("2.003", "2.004"), ("4.000", "4.001"), ("1.000", "1.001"))
  with_tool(() => {
    for options in rounded_options {
      job = "{options} - -d 20"
      for (typed, rounded) in [("{below}5", above), ("{below}499999999", below)] {
        expect run_command(job.replace("%", typed), input: flat)
          == run_command(job.replace("%", rounded), input: flat)
      }
    }
  })
}

// A diameter of 1.001 gives a layer of 0.5005, and one of 10.01 gives that step.
test "a length that isn't typed is rounded as the float that it is" with scenarios {
  with_tool(() => {
    input = flat.replace("-5", "-2.0035")
    expect run_command("plan - -d 4", input).stdout.contains("floor: -2.003)")
    expect run_command("rough - -d 1.001 --top 0", input).stdout.contains("layer: 0.500,")
    for command in ["plan", "rough"] {
      expect run_command("{command} - -d 10.01 --top 0", input).stdout.contains("Spacing: 0.500 ")
    }
  })
}

test "a roughing's default step and floor aren't taken for typed halves" with scenarios {
  expected = """
    (Roughing passes. Lengths are in mm, and Z is the cutter's tip.)
    (Cutter: ball end, diameter 10.01)
    (Spacing: 0.500 between positions, 4.004 between passes)
    (Moves can clip fine detail by up to 0.033)
    (Positions: 7, passes: 2, floor: -2.003)
    (Top: 0.000, layer: 5.005, leave: 0.500)
    G21 G90 G94 G61; G0 Z5.000; M3 S10000; G4 P5
    (Layer 1: Z-5.005)
    G0 X0.000 Y0.000; G0 Z1.000; G1 Z-1.503 F200; G1 F600; G1 X0.500; G1 X1.000; G1 Y0.500
    G1 Y1.000; G1 X0.500; G1 X0.000; G0 Z5.000
    M5; M2
    """

  input = flat.replace("x 4 ", "x 1 ").replace("2 -5", "1 -5").replace("-5", "-2.0035")
  check_gcode("rough - -d 10.01 --top 0", input, expected)
}
