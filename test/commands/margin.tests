// When `rough` needs a `--margin`, and what it does with one.
import vectors { vec2, vec3 }
import server/scenarios { run_command }
import /src/main { check_bad_option, check_gcode, flat, wedge, with_tool }
import /test/support/blank
import /test/support/solids
import /test/support/stl_files

fn disc() -> List<u8> {
  outline = solids.polygon(vec2(50.0, 50.0), radius: 50.0, sides: 120, turn: 0.0)
  stl_files.binary(solids.block(outline, bottom: -20.0, top: 0.0))
}

test "a model that misses a corner of its rectangle needs a margin" with scenarios {
  check_bad_option("--margin", "rough - -d 4 --top 0", wedge)
  check_bad_option("--margin", "rough - -d 6 --top 0", disc())
}

test "a corner needs a vertex over it, to the nearest micron" with scenarios {
  job = "-d 4 --top 0"
  near = flat.replace("4 0 -5", "3.9996 0.0004 -9")
  with_tool(() => {
    expect run_command("rough - {job}", input: near).exit_code == 0
    expect run_command("rough - {job}", input: near)
      == run_command("rough - {job} --margin 0", input: near)
  })
}

test "any one corner that's missed by a micron calls for a margin" with scenarios {
  (corner, moved) = each(
    ("0 0 -5", "0.001 0 -5"),
    ("4 0 -5", "4 0.001 -5"),
    ("4 2 -5", "3.999 2 -5"),
    ("0 2 -5", "0 1.999 -5"),
  )

  check_bad_option("--margin", "rough - -d 4 --top 0", flat.replace(corner, moved))
}

test "a missing margin comes with advice" with scenarios {
  with_tool(() => {
    expect run_command("rough - -d 4 --top 0", input: wedge).stderr
      .contains("more than the cutter's radius plus the skin")
  })
}

// One of the flat's sides is moved out to 10 mm from the origin.
test "a margin may take each side up to 10 m out, and no further" with scenarios {
  (side, moved) =
    each(("x 4 ", "x 10 "), ("x 0 ", "x -10 "), (" 2 -5", " 10 -5"), (" 0 -5", " -10 -5"))
  (job, input) = ("-d 9000 --top 0", flat.replace(side, moved))
  with_tool(() => {
    expect run_command("rough - {job} --margin 9990.0004", input).exit_code == 0
    expect run_command("rough - {job} --margin 9990.001", input).stderr.contains("--margin takes")
  })
}

test "a margin widens the rectangle for the layers and the feet" with scenarios {
  expected = """
    (Roughing passes. Lengths are in mm, and Z is the cutter's tip.)
    (Cutter: ball end, diameter 4)
    (Spacing: 4.000 between positions, 4.000 between passes)
    (Moves are too long for this cutter, and can cut right through detail)
    (Positions: 9, passes: 3, floor: -4.000)
    (Top: 0.000, layer: 3.500, leave: 0.000)
    G21 G90 G94 G61; G0 Z5.000; M3 S10000; G4 P5
    (Layer 1: Z-3.500)
    G0 X-3.000 Y-3.000; G0 Z1.000; G1 Z-3.500 F200; G1 F600; G1 X1.000; G1 X5.000; G1 Y1.000
    G1 X1.000 Z0.000; G1 X-3.000 Z-3.500; G1 Y5.000; G1 X1.000; G1 X5.000; G0 Z5.000
    (Layer 2: Z-7.000)
    G0 X-3.000 Y-3.000; G0 Z-2.500; G1 Z-4.000 F200; G1 F600; G1 X1.000; G1 X5.000; G1 Y1.000
    G1 X1.000 Z0.000; G1 X-3.000 Z-4.000; G1 Y5.000; G1 X1.000; G1 X5.000; G0 Z5.000
    (Walls)
    G0 X1.000 Y5.000; G0 Z1.000; G1 Z-3.500 F200; G1 F600; G0 Z5.000
    G0 X1.000 Y5.000; G0 Z-2.500; G1 Z-4.000 F200; G1 F600; G0 Z5.000
    G0 X1.000 Y-3.000; G0 Z1.000; G1 Z-3.500 F200; G1 F600; G0 Z5.000
    G0 X1.000 Y-3.000; G0 Z-2.500; G1 Z-4.000 F200; G1 F600; G0 Z5.000
    M5; M2
    """

  options = "-d 4 --top 0 --layer 3.5 --leave 0 --step 4 --stepover 4 --margin 3"
  check_gcode("rough - {options}", wedge, expected)
}

test "a margin clears the wood where finishing plunges beside a disc" with scenarios {
  with_tool(() => {
    result = run_command("rough - -d 6 --top 0 --step 0.6 --margin 4", input: disc())
    expect result.exit_code == 0
    expect blank.rough(result.stdout, model_top: 0.0).is_clear_at(vec3(62.4, 0.0, -17.0), 6.0)
  })
}
