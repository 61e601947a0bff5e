// These tests run the real main on a simulated machine.
import random
import server/scenarios {
  CommandResult, check_all_or_nothing, read_file, read_file_bytes, run_command, write_file,
}
import vectors { vec2, vec3 }
import /test/support/blank
import /test/support/machine
import /test/support/parked
import /test/support/solids
import /test/support/stl_files

// A ramp that rises by 1 mm over 2 mm.
const ramp = """
  solid ramp
  facet normal 0 0 0 outer loop vertex 0 0 0 vertex 2 0 1 vertex 2 1 1 endloop endfacet
  facet normal 0 0 0 outer loop vertex 0 0 0 vertex 2 1 1 vertex 0 1 0 endloop endfacet
  endsolid ramp
  """

fn with_tool(scene: fn()) {
  scenarios.run(main, autostart: false, files: [("ramp.stl", ramp)], scene)
}

fn refusal(message: Str) -> CommandResult {
  CommandResult { exit_code: 1, stderr: "carve: {message}\n" }
}

// Tests write G-code compactly, with a semicolon as another way to end a line.
fn gcode_lines(compact: Str) -> Text { compact.replace("; ", "\n") + "\n" }

fn check_gcode(command: Str, input: [u8], expected: Str) {
  with_tool(() => {
    expect run_command(command, input) == CommandResult { stdout: gcode_lines(expected) }
  })
}

// The command has to exit 2, name the option and write nothing.
fn check_bad_option(name: Str, command: Str, input: [u8] = []) {
  with_tool(() => {
    write_file("old.nc", "an old job")
    for out in ["", "-o new.nc", "-o old.nc"] {
      result = run_command("{command} {out}", input)
      expect (result.exit_code, result.stdout) == (2, "")
        and result.stderr.lines()[0].contains(name)
    }

    expect read_file("new.nc") is none and read_file("old.nc") == "an old job"
  })
}

test "info prints a model's size" with scenarios {
  with_tool(() => {
    stdout = "triangles: 2\nfrom: X0.000 Y0.000 Z0.000\nto: X2.000 Y1.000 Z1.000\n"
    expect run_command("info ramp.stl") == CommandResult { stdout }
    expect run_command("info -", input: ramp) == CommandResult { stdout }
  })
}

test "a model that's missing or damaged is refused" with scenarios {
  with_tool(() => {
    expect run_command("info x") == refusal("\"x\": no such file or folder")
    expect run_command("info -", input: "solid\nendsolid") == refusal("the model has no triangles")
    expect run_command("info -", input: ramp.replace("endsolid ramp", ""))
      == refusal("the file ends before its endsolid line")
    expect run_command("info -", input: ramp.replace("0 1 0", "0 1e9 0"))
      == refusal("triangle 2 has a coordinate that isn't a number from -10000 to 10000")
  })
}

// On this slope the tip is 0.236 mm above the ramp, until it reaches the top edge.
const ramp_gcode = gcode_lines("""
  (Finishing passes. Lengths are in mm, and Z is the cutter's tip.)
  (Cutter: ball end, diameter 4)
  (Spacing: 1.000 between positions, 1.000 between passes)
  (Moves can clip fine detail by up to 0.343)
  (Positions: 6, passes: 2, floor: 0.000)
  G21 G90 G94 G61; G0 Z6.000; M3 S10000; G4 P5
  G0 X0.000 Y0.000; G1 Z0.236 F200; G1 F600; G1 X1.000 Z0.736; G1 X2.000 Z1.000; G1 Y1.000
  G1 X1.000 Z0.736; G1 X0.000 Z0.236; G0 Z6.000
  M5; M2
  """)

const plan_ramp = "plan ramp.stl -d 4 --step 1 --stepover 1"

test "plan prints or saves G-code" with scenarios {
  with_tool(() => {
    expect run_command(plan_ramp) == CommandResult { stdout: ramp_gcode }
    expect run_command("{plan_ramp} -o ramp.nc") == CommandResult {}
    expect read_file("ramp.nc") == ramp_gcode
  })
}

test "a text file with a byte-order mark gets the same answers" with scenarios {
  with_tool(() => {
    marked = "\u{feff}{ramp}"
    write_file("marked.stl", marked)
    expect run_command("info marked.stl") == run_command("info ramp.stl")
    expect run_command(plan_ramp.replace("ramp.stl", "-"), input: marked)
      == CommandResult { stdout: ramp_gcode }
    expect run_command("info -", input: marked.replace("endsolid ramp", ""))
      == refusal("the file ends before its endsolid line")
  })
}

test "a plan with a steep drop asks for the exact path" with scenarios {
  input = """
    solid m
    facet normal 0 0 0 outer loop vertex 0 0 0 vertex 1 0 0 vertex 0 1 0 endloop endfacet
    facet normal 0 0 0 outer loop vertex 3 0 -4 vertex 3 1 -4 vertex 2 1 -4 endloop endfacet
    endsolid m
    """

  expected = """
    (Finishing passes. Lengths are in mm, and Z is the cutter's tip.)
    (Cutter: ball end, diameter 1)
    (Spacing: 1.000 between positions, 1.000 between passes)
    (Moves are too long for this cutter, and can cut right through detail)
    (Positions: 8, passes: 2, floor: -4.000)
    G21 G90 G94 G61; G0 Z5.000; M3 S10000; G4 P5
    G0 X0.000 Y0.000; G1 Z0.000 F200; G1 F600; G1 X1.000; G1 X2.000; G1 Z-4.000 F200; G1 F600
    G1 X3.000; G1 Y1.000; G1 X2.000; G1 X1.000; G1 Z0.000; G1 X0.000; G0 Z5.000
    M5; M2
    """

  check_gcode("plan - -d 1 --step 1 --stepover 1", input, expected)
}

test "a plan waits five seconds for the spindle" with scenarios {
  input = """
    \u{feff}solid m
    facet normal 0 0 0 outer loop vertex 0 0 0 vertex 2 0 0 vertex 0 2 0 endloop endfacet
    endsolid m
    """

  expected = """
    (Finishing passes. Lengths are in mm, and Z is the cutter's tip.)
    (Cutter: ball end, diameter 6)
    (Spacing: 1.000 between positions, 2.000 between passes)
    (Moves can clip fine detail by up to 0.218)
    (Positions: 7, passes: 2, floor: 0.000)
    G21 G90 G94 G61; G0 Z2.000; M3 S18000; G4 P5
    G0 X0.000 Y0.000; G1 Z0.000 F200; G1 F600; G1 X1.000; G1 X2.000; G1 Y1.000; G1 Y2.000; G1 X1.000
    G1 X0.000; G0 Z2.000
    M5; M2
    """

  check_gcode("plan - -d 6 --step 1 --stepover 2 --rpm 18000 --clearance 2", input, expected)
}

test "each option reaches the G-code" with scenarios {
  with_tool(() => {
    heights = "--step 0.5 --stepover 0.7 --floor 0.5 --clearance 2"
    gcode = run_command("plan ramp.stl -d 4 {heights} --feed 7 --plunge-feed 8 --rpm 9").stdout
    expect gcode.contains("(Spacing: 0.500 between positions, 0.700 between passes)")
    expect gcode.contains(
      gcode_lines("G0 Z3.000; M3 S9; G4 P5; G0 X0.000 Y0.000; G1 Z0.500 F8; G1 F7")
    )
  })
}

// A flat, 4 mm by 2 mm, at Z-5.
const flat = """
  solid m
  facet normal 0 0 0 outer loop vertex 0 0 -5 vertex 4 0 -5 vertex 4 2 -5 endloop endfacet
  facet normal 0 0 0 outer loop vertex 0 0 -5 vertex 4 2 -5 vertex 0 2 -5 endloop endfacet
  endsolid m
  """

test "a plan travels above the blank's top" with scenarios {
  expected = """
    (Finishing passes. Lengths are in mm, and Z is the cutter's tip.)
    (Cutter: ball end, diameter 4)
    (Spacing: 2.000 between positions, 2.000 between passes)
    (Moves are too long for this cutter, and can cut right through detail)
    (Positions: 6, passes: 2, floor: -5.000)
    G21 G90 G94 G61; G0 Z8.000; M3 S10000; G4 P5
    G0 X0.000 Y0.000; G1 Z-5.000 F200; G1 F600; G1 X2.000; G1 X4.000; G1 Y2.000; G1 X2.000
    G1 X0.000; G0 Z8.000
    M5; M2
    """

  check_gcode("plan - -d 4 --top 3 --step 2 --stepover 2", flat, expected)
}

test "the blank's top only ever raises a plan's travel height" with scenarios {
  with_tool(() => {
    expect run_command("{plan_ramp} --top {each("-10000", "0.5", "1")}").stdout == ramp_gcode
    expect run_command("{plan_ramp} --top 1.0006").stdout == ramp_gcode.replace("Z6.000", "Z6.001")
    expect run_command("{plan_ramp} --top 10001").exit_code == 2
  })
}

test "an option that's out of range is refused" with scenarios {
  (options, name) = each(
    ("", "--diameter"),
    ("-d 0", "--diameter"),
    ("-d nan", "--diameter"),
    ("-d 1 --step 0.0001", "--step"),
    ("-d 1 --floor -1e5", "--floor"),
    ("-d 1 --feed 0", "--feed"),
  )

  check_bad_option(name, "plan ramp.stl {options}")
}

test "a refused plan leaves every file as it was" with scenarios {
  with_tool(() => {
    expect run_command("{plan_ramp} -o ./ramp.stl")
      == refusal("the G-code would overwrite the model")
    expect run_command("plan - -d 1 -o ramp.stl", input: "solid").exit_code == 1
    expect read_file("ramp.stl") == ramp
  })
}

test "G-code replaces neither another model nor one that's piped in" with scenarios {
  with_tool(() => {
    write_file("other.STL", wedge)
    for result in [
      run_command("plan ramp.stl -d 4 -o other.STL"),
      run_command("plan - -d 3 -o ramp.stl", input: ramp),
    ] {
      expect (result.exit_code, result.stdout) == (1, "") and result.stderr.contains("overwrite")
    }

    expect read_file("other.STL") == wedge and read_file("ramp.stl") == ramp
  })
}

test "G-code replaces a file just if it isn't named as a model" (seed: u64) with scenarios {
  var rng = random.new(seed)
  stems = ["a", "", "a.nc", "a.stl", "é", "A.B"]
  endings = [".stl", ".STL", ".Stl", ".sTl", ".stL", "stl", ".stl.nc", ".stlx", ".st", ".nc"]
  (stem, ending) = (stems[rng.below(stems.size)], rng.below(endings.size))
  (name, is_model) = ("{stem}{endings[ending]}", ending < 5)
  command = if rng.chance(0.5) { "plan" } else { "rough --top 4" }
  job = "{command} {if rng.chance(0.5) { "-" } else { "ramp.stl" }} -d 4 --step 1"
  with_tool(() => {
    gcode = run_command(job, input: ramp).stdout

    // A name that's free may be anything.
    expect run_command("{job} -o {name}", input: ramp) == CommandResult {}
    expect read_file(name) == gcode

    write_file(name, wedge)
    result = run_command("{job} -o {name}", input: ramp)
    expect (result.exit_code, result.stderr.contains("overwrite"))
      == if is_model { (1, true) } else { (0, false) }
    expect read_file(name) == if is_model { wedge } else { gcode[..] }
  })
}

test "whatever fails, no part of a plan is saved without the rest" with scenarios {
  with_tool(() => check_all_or_nothing("{plan_ramp} -o ramp.nc"))
}

test "a binary file that's read in parts is read whole, or refused" with scenarios {
  with_tool(() => {
    expect run_command("relief --cells 25 -o relief.stl") == CommandResult {}
    expect run_command("info relief.stl").stdout.starts_with("triangles: 1250\n")
    bytes = read_file_bytes("relief.stl") else panic("the relief wasn't saved")
    write_file("relief.stl", bytes[..bytes.size - 50])
    expect run_command("info relief.stl")
      == refusal("this isn't an STL file, or its size doesn't match its count of triangles")
  })
}

test "a model that's damaged in its last part gets no G-code" with scenarios {
  with_tool(() => {
    expect run_command("relief --cells 25 -o relief.stl") == CommandResult {}
    var bytes = read_file_bytes("relief.stl") else panic("the relief wasn't saved")
    bytes.store_le32(bytes.size - 6, F32.nan().bits())
    write_file("relief.stl", bytes)
    expect run_command("plan relief.stl -d 50 {each("", "-o relief.nc")}")
      == refusal("triangle 1250 has a coordinate that isn't a number from -10000 to 10000")
    expect read_file("relief.nc") is none
  })
}

fn zeros_refusal(triangle_number: Int) -> CommandResult {
  refusal("triangle {triangle_number} is all zeros, so the file may be damaged")
}

test "a download with a block of zeros gets no G-code" with scenarios {
  with_tool(() => {
    expect run_command("relief -o relief.stl") == CommandResult {}
    var bytes = read_file_bytes("relief.stl") else panic("the relief wasn't saved")
    bytes[458_752..][..65_536].fill(0)
    write_file("relief.stl", bytes)
    write_file("relief.nc", "an old plan")
    expect run_command("plan relief.stl -d 6 -o relief.nc") == zeros_refusal(9175)
    expect read_file("relief.nc") == "an old plan"
  })
}

// The file has two parts, and the first has two blocks.
test "any run of 99 zeros is refused, at the first zeroed triangle" (seed: u64) with scenarios {
  var rng = random.new(seed)
  var bytes = stl_files.binary(List.filled_by(25, y => relief.row(25, y)).join([]))
  edit records = bytes[stl.header_size..]
  for _ in 0..=rng.below(3) { records[rng.below(records.size - 98)..][..99].fill(0) }
  first = records.chunks(50).list().find_where(record => record.max() == 0)
    else panic("99 bytes hold a whole triangle")
  expected = zeros_refusal(first + 1)
  with_tool(() => {
    write_file("relief.stl", bytes)
    for command in ["info", "plan -d 50"] {
      expect run_command("{command} relief.stl") == expected
      expect run_command("{command} -", input: bytes) == expected
    }
  })
}

test "relief replaces a model" with scenarios {
  with_tool(() => {
    expect run_command("relief --cells 1 -o ramp.stl") == CommandResult {}
    expect read_file_bytes("ramp.stl")?.size == 184
  })
}

test "the sample relief can be read and planned" with scenarios {
  with_tool(() => {
    expect run_command("relief --cells 4 -o relief.stl") == CommandResult {}
    expect run_command("info relief.stl").stdout.starts_with("triangles: 32\n")
    expect run_command("plan relief.stl -d 50 --step 10").stdout.ends_with("M2\n")
  })
}

// An upright wall, from X5 to X10 and up to Z-2, on a line at Z-9.
const wall = """
  solid m
  facet normal 0 0 0 outer loop vertex 0 0 -9 vertex 15 0 -9 vertex 5 0 -9 endloop endfacet
  facet normal 0 0 0 outer loop vertex 5 0 -9 vertex 5 0 -2 vertex 10 0 -2 endloop endfacet
  facet normal 0 0 0 outer loop vertex 5 0 -9 vertex 10 0 -2 vertex 10 0 -9 endloop endfacet
  endsolid m
  """

const slope = """
  solid m
  facet normal 0 0 0 outer loop vertex 0 0 -6 vertex 8 0 0 vertex 8 0 -6 endloop endfacet
  endsolid m
  """

test "a flat is roughed in layers, down to its skin" with scenarios {
  expected = """
    (Roughing passes. Lengths are in mm, and Z is the cutter's tip.)
    (Cutter: ball end, diameter 4)
    (Spacing: 2.000 between positions, 1.600 between passes)
    (Moves are too long for this cutter, and can cut right through detail)
    (Positions: 9, passes: 3, floor: -5.000)
    (Top: 0.000, layer: 2.000, leave: 0.500)
    G21 G90 G94 G61; G0 Z5.000; M3 S10000; G4 P5
    (Layer 1: Z-2.000)
    G0 X0.000 Y0.000; G0 Z1.000; G1 Z-2.000 F200; G1 F600; G1 X2.000; G1 X4.000; G1 Y1.600
    G1 X2.000; G1 X0.000; G1 Y2.000; G1 X2.000; G1 X4.000; G0 Z5.000
    (Layer 2: Z-4.000)
    G0 X0.000 Y0.000; G0 Z-1.000; G1 Z-4.000 F200; G1 F600; G1 X2.000; G1 X4.000; G1 Y1.600
    G1 X2.000; G1 X0.000; G1 Y2.000; G1 X2.000; G1 X4.000; G0 Z5.000
    (Layer 3: Z-6.000)
    G0 X0.000 Y0.000; G0 Z-3.000; G1 Z-4.500 F200; G1 F600; G1 X2.000; G1 X4.000; G1 Y1.600
    G1 X2.000; G1 X0.000; G1 Y2.000; G1 X2.000; G1 X4.000; G0 Z5.000
    M5; M2
    """

  check_gcode("rough - -d 4 --top 0 --step 2", flat, expected)
}

test "a run cuts on over 10 mm of finished wall" with scenarios {
  expected = """
    (Roughing passes. Lengths are in mm, and Z is the cutter's tip.)
    (Cutter: ball end, diameter 6)
    (Spacing: 2.500 between positions, 2.400 between passes)
    (Moves can clip fine detail by up to 1.914)
    (Positions: 7, passes: 1, floor: -9.000)
    (Top: 0.000, layer: 6.000, leave: 0.800)
    G21 G90 G94 G61; G0 Z5.000; M3 S10000; G4 P5
    (Layer 1: Z-6.000)
    G0 X0.000 Y0.000; G0 Z1.000; G1 Z-6.000 F200; G1 F600; G1 X2.500 Z-2.138; G1 X5.000 Z-1.200
    G1 X7.500; G1 X10.000; G1 X12.500 Z-2.138; G1 X15.000 Z-6.000; G0 Z5.000
    (Layer 2: Z-12.000)
    G0 X0.000 Y0.000; G0 Z-5.000; G1 Z-8.200 F200; G1 F600; G1 Z-2.138; G1 X2.500
    G1 X5.000 Z-1.200; G1 X7.500; G1 X10.000; G1 X12.500 Z-2.138; G1 X15.000; G1 Z-8.200 F200
    G1 F600; G0 Z5.000
    (Walls)
    G0 X14.400 Y0.000; G0 Z1.000; G1 Z-6.000 F200; G1 F600; G0 Z5.000
    G0 X14.400 Y0.000; G0 Z-5.000; G1 Z-8.200 F200; G1 F600; G0 Z5.000
    M5; M2
    """

  check_gcode("rough - -d 6 --top 0 --layer 6 --leave 0.8 --step 2.5", wall, expected)
}

test "a run ends at a longer wall, and another starts after it" with scenarios {
  expected = """
    (Roughing passes. Lengths are in mm, and Z is the cutter's tip.)
    (Cutter: ball end, diameter 4)
    (Spacing: 2.500 between positions, 1.600 between passes)
    (Moves are too long for this cutter, and can cut right through detail)
    (Positions: 10, passes: 1, floor: -9.000)
    (Top: 0.000, layer: 6.000, leave: 0.000)
    G21 G90 G94 G61; G0 Z1.000; M3 S12000; G4 P5
    (Layer 1: Z-6.000)
    G0 X0.000 Y0.000; G1 Z-6.000 F150; G1 F900; G1 X2.500; G1 X5.000 Z-2.000; G1 X7.500
    G1 X10.000; G1 X12.500; G1 X15.000; G1 X17.500; G1 X20.000 Z-6.000; G1 X22.500; G0 Z1.000
    (Layer 2: Z-12.000)
    G0 X0.000 Y0.000; G0 Z-5.000; G1 Z-9.000 F150; G1 F900; G1 X2.500; G1 Z-2.000; G1 X5.000
    G0 Z1.000
    G0 X17.500 Y0.000; G0 Z-1.000; G1 Z-2.000 F150; G1 F900; G1 X20.000; G1 Z-9.000 F150; G1 F900
    G1 X22.500; G0 Z1.000
    (Walls)
    G0 X20.800 Y0.000; G1 Z-6.000 F150; G1 F900; G0 Z1.000
    G0 X20.800 Y0.000; G0 Z-5.000; G1 Z-9.000 F150; G1 F900; G0 Z1.000
    M5; M2
    """

  speeds = "--feed 900 --plunge-feed 150 --rpm 12000"
  input = wall.replace("x 15 ", "x 22.5 ").replace("x 10 ", "x 17.5 ")
  check_gcode(
    "rough - -d 4 --top 0 --layer 6 --leave 0 --step 2.5 --clearance 1 {speeds}",
    input,
    expected,
  )
}

test "the blank's top may be below the model's" with scenarios {
  expected = """
    (Roughing passes. Lengths are in mm, and Z is the cutter's tip.)
    (Cutter: ball end, diameter 2)
    (Spacing: 2.000 between positions, 0.800 between passes)
    (Moves are too long for this cutter, and can cut right through detail)
    (Positions: 5, passes: 1, floor: -6.000)
    (Top: -2.000, layer: 2.000, leave: 1.000)
    G21 G90 G94 G61; G0 Z1.500; M3 S10000; G4 P5
    (Layer 1: Z-4.000)
    G0 X0.000 Y0.000; G0 Z-1.000; G1 Z-4.000 F200; G1 F600; G1 X2.000 Z-3.000; G1 X4.000 Z-1.500
    G0 Z1.500
    (Layer 2: Z-6.000)
    G0 X0.000 Y0.000; G0 Z-3.000; G1 Z-4.500 F200; G1 F600; G1 X2.000 Z-3.000; G0 Z1.500
    M5; M2
    """

  check_gcode("rough - -d 2 --top -2 --layer 2 --leave 1 --step 2 --clearance 0.5", slope, expected)
}

test "a roughing with nothing due still opens and closes" with scenarios {
  expected = """
    (Roughing passes. Lengths are in mm, and Z is the cutter's tip.)
    (Cutter: ball end, diameter 4)
    (Spacing: 2.000 between positions, 4.000 between passes)
    (Moves are too long for this cutter, and can cut right through detail)
    (Positions: 6, passes: 2, floor: -8.000)
    (Top: -4.500, layer: 2.000, leave: 0.500)
    G21 G90 G94 G61; G0 Z0.500; M3 S10000; G4 P5
    M5; M2
    """

  check_gcode("rough - -d 4 --top -4.5 --floor -8 --step 2 --stepover 4", flat, expected)
}

// A shelf at Z0, with a wall along X at Y1 that goes down to a floor at Z-6.
const ledge = """
  solid m
  facet normal 0 0 0 outer loop vertex 0 0 0 vertex 2 0 0 vertex 2 1 0 endloop endfacet
  facet normal 0 0 0 outer loop vertex 0 0 0 vertex 2 1 0 vertex 0 1 0 endloop endfacet
  facet normal 0 0 0 outer loop vertex 0 1 0 vertex 2 1 0 vertex 2 1 -6 endloop endfacet
  facet normal 0 0 0 outer loop vertex 0 1 0 vertex 2 1 -6 vertex 0 1 -6 endloop endfacet
  facet normal 0 0 0 outer loop vertex 0 1 -6 vertex 2 1 -6 vertex 2 8 -6 endloop endfacet
  facet normal 0 0 0 outer loop vertex 0 1 -6 vertex 2 8 -6 vertex 0 8 -6 endloop endfacet
  endsolid m
  """

test "after its layers, a roughing plunges at each foot of a wall" with scenarios {
  expected = """
    (Roughing passes. Lengths are in mm, and Z is the cutter's tip.)
    (Cutter: ball end, diameter 4)
    (Spacing: 2.000 between positions, 4.000 between passes)
    (Moves are too long for this cutter, and can cut right through detail)
    (Positions: 8, passes: 3, floor: -6.000)
    (Top: 0.000, layer: 3.000, leave: 0.500)
    G21 G90 G94 G61; G0 Z5.500; M3 S10000; G4 P5
    (Layer 1: Z-3.000)
    G0 X2.000 Y2.000; G0 Z1.291; G1 Z0.291 F200; G1 F600; G1 Y4.000 Z-3.000; G1 X0.000; G1 Y6.000
    G1 Y8.000; G1 X2.000; G0 Z5.500
    (Layer 2: Z-6.000)
    G0 X2.000 Y2.000; G0 Z1.291; G1 Z0.291 F200; G1 F600; G1 Y4.000; G1 Z-5.500 F200; G1 F600
    G1 X0.000; G1 Y6.000; G1 Y8.000; G1 X2.000; G0 Z5.500
    (Walls)
    G0 X0.000 Y4.000; G0 Z1.000; G1 Z-3.000 F200; G1 F600; G0 Z5.500
    G0 X0.000 Y4.000; G0 Z-2.000; G1 Z-5.500 F200; G1 F600; G0 Z5.500
    G0 X2.000 Y4.000; G0 Z1.000; G1 Z-3.000 F200; G1 F600; G0 Z5.500
    G0 X2.000 Y4.000; G0 Z-2.000; G1 Z-5.500 F200; G1 F600; G0 Z5.500
    M5; M2
    """

  check_gcode("rough - -d 4 --top 0 --layer 3 --step 2 --stepover 4", ledge, expected)
}

test "a drop of just one layer has no foot" with scenarios {
  expected = """
    (Roughing passes. Lengths are in mm, and Z is the cutter's tip.)
    (Cutter: ball end, diameter 2)
    (Spacing: 3.000 between positions, 2.000 between passes)
    (Moves are too long for this cutter, and can cut right through detail)
    (Positions: 10, passes: 5, floor: -3.000)
    (Top: 0.000, layer: 3.000, leave: 0.000)
    G21 G90 G94 G61; G0 Z5.000; M3 S10000; G4 P5
    (Layer 1: Z-3.000)
    G0 X2.000 Y0.000; G0 Z1.000; G1 Z0.000 F200; G1 F600; G1 Y2.000 Z-3.000; G1 X0.000; G1 Y4.000
    G1 X2.000; G1 Y6.000; G1 X0.000; G1 Y8.000; G1 X2.000; G0 Z5.000
    M5; M2
    """

  options = "-d 2 --top 0 --layer 3 --leave 0 --step 3 --stepover 2"
  check_gcode("rough - {options}", ledge.replace("-6", "-3"), expected)
}

test "a foot is cut down to the lowest floor, in the deepest layers" with scenarios {
  with_tool(() => {
    job = "rough - -d 4 --top -1 --layer 9998 --leave 0 --step 2 --stepover 4"
    last_run = "G0 X2.000 Y4.000; G0 Z-9998.000; G1 Z-10000.000 F200; G1 F600; G0 Z5.000"
    gcode = run_command(job, input: ledge.replace("-6", "-10000")).stdout
    expect gcode.ends_with(gcode_lines("{last_run}; M5; M2"))
  })
}

// The nearest pass that reaches the plate is at Y45.6, which would leave 2.6 mm on the wall.
test "a block's far wall is left with just its skin" with scenarios {
  plate = solids.plate(solids.rectangle(vec2(0.0, 0.0), vec2(60.0, 60.0)), -20.0)
  block = solids.block(solids.rectangle(vec2(20.0, 20.0), vec2(40.0, 40.0)), -20.0, 0.0)
  with_tool(() => {
    result = run_command("rough - -d 6 --top 0", input: stl_files.binary(plate + block))
    expect result.exit_code == 0
    roughed = blank.rough(result.stdout, model_top: 0.0)
    for pass in 9..=16 { expect roughed.wood_at(vec2(2.4 * F64(pass), 43.5)) == -19.5 }
  })
}

// Seen from above it's a triangle, which has no vertex at X2 Y2.
const wedge = """
  solid m
  facet normal 0 0 0 outer loop vertex 0 0 0 vertex 2 0 0 vertex 0 2 0 endloop endfacet
  facet normal 0 0 0 outer loop vertex 0 0 0 vertex 2 0 0 vertex 0 0 -4 endloop endfacet
  endsolid m
  """

fn disc() -> List<u8> {
  outline = solids.polygon(vec2(50.0, 50.0), radius: 50.0, sides: 120, turn: 0.0)
  stl_files.binary(solids.block(outline, bottom: -20.0, top: 0.0))
}

test "a model that misses a corner of its rectangle needs a margin" with scenarios {
  check_bad_option("--margin", "rough - -d 4 --top 0", wedge)
  check_bad_option("--margin", "rough - -d 6 --top 0", disc())
}

test "a corner needs a vertex over it, to the nearest micron" with scenarios {
  job = "-d 4 --top 0"
  near = flat.replace("4 0 -5", "3.9996 0.0004 -9")
  with_tool(() => {
    expect run_command("rough - {job}", input: near).exit_code == 0
    expect run_command("rough - {job}", input: near)
      == run_command("rough - {job} --margin 0", input: near)
  })
}

test "any one corner that's missed by a micron calls for a margin" with scenarios {
  (corner, moved) = each(
    ("0 0 -5", "0.001 0 -5"),
    ("4 0 -5", "4 0.001 -5"),
    ("4 2 -5", "3.999 2 -5"),
    ("0 2 -5", "0 1.999 -5"),
  )

  check_bad_option("--margin", "rough - -d 4 --top 0", flat.replace(corner, moved))
}

test "a missing margin comes with advice" with scenarios {
  with_tool(() => {
    expect run_command("rough - -d 4 --top 0", input: wedge).stderr
      .contains("more than the cutter's radius plus the skin")
  })
}

// One of the flat's sides is moved out to 10 mm from the origin.
test "a margin may take each side up to 10 m out, and no further" with scenarios {
  (side, moved) =
    each(("x 4 ", "x 10 "), ("x 0 ", "x -10 "), (" 2 -5", " 10 -5"), (" 0 -5", " -10 -5"))
  (job, input) = ("-d 9000 --top 0", flat.replace(side, moved))
  with_tool(() => {
    expect run_command("rough - {job} --margin 9990.0004", input).exit_code == 0
    expect run_command("rough - {job} --margin 9990.001", input).stderr.contains("--margin takes")
  })
}

test "a margin widens the rectangle for the layers and the feet" with scenarios {
  expected = """
    (Roughing passes. Lengths are in mm, and Z is the cutter's tip.)
    (Cutter: ball end, diameter 4)
    (Spacing: 4.000 between positions, 4.000 between passes)
    (Moves are too long for this cutter, and can cut right through detail)
    (Positions: 9, passes: 3, floor: -4.000)
    (Top: 0.000, layer: 3.500, leave: 0.000)
    G21 G90 G94 G61; G0 Z5.000; M3 S10000; G4 P5
    (Layer 1: Z-3.500)
    G0 X-3.000 Y-3.000; G0 Z1.000; G1 Z-3.500 F200; G1 F600; G1 X1.000; G1 X5.000; G1 Y1.000
    G1 X1.000 Z0.000; G1 X-3.000 Z-3.500; G1 Y5.000; G1 X1.000; G1 X5.000; G0 Z5.000
    (Layer 2: Z-7.000)
    G0 X-3.000 Y-3.000; G0 Z-2.500; G1 Z-4.000 F200; G1 F600; G1 X1.000; G1 X5.000; G1 Y1.000
    G1 X1.000 Z0.000; G1 X-3.000 Z-4.000; G1 Y5.000; G1 X1.000; G1 X5.000; G0 Z5.000
    (Walls)
    G0 X1.000 Y5.000; G0 Z1.000; G1 Z-3.500 F200; G1 F600; G0 Z5.000
    G0 X1.000 Y5.000; G0 Z-2.500; G1 Z-4.000 F200; G1 F600; G0 Z5.000
    G0 X1.000 Y-3.000; G0 Z1.000; G1 Z-3.500 F200; G1 F600; G0 Z5.000
    G0 X1.000 Y-3.000; G0 Z-2.500; G1 Z-4.000 F200; G1 F600; G0 Z5.000
    M5; M2
    """

  options = "-d 4 --top 0 --layer 3.5 --leave 0 --step 4 --stepover 4 --margin 3"
  check_gcode("rough - {options}", wedge, expected)
}

test "a margin clears the wood where finishing plunges beside a disc" with scenarios {
  with_tool(() => {
    result = run_command("rough - -d 6 --top 0 --step 0.6 --margin 4", input: disc())
    expect result.exit_code == 0
    expect blank.rough(result.stdout, model_top: 0.0).is_clear_at(vec3(62.4, 0.0, -17.0), 6.0)
  })
}

test "a roughing's bad option is named, and gets no G-code" with scenarios {
  (options, name) = each(
    ("-d 4", "--top"),
    ("-d 4 --top -4.5", "--top"),
    ("-d 4 --top 1 --floor 1 --leave 0", "--top"),
    ("-d 4 --top 10001", "--top"),
    ("-d 4 --top 0 --stepover 4.001", "--stepover"),
    ("-d 4 --top 0 --layer 0.0009", "--layer"),
    ("-d 4 --top 0 --leave -0.001", "--leave"),
    ("-d 4 --top 0 --leave nan", "--leave"),
    ("-d 4 --top 0 --leave 1e9", "--leave"),
    ("-d 4 --top 9000 --leave 4998.001", "--leave"),
    ("-d 9999.001 --top 0", "--leave"),
    ("-d 4 --top 0 --margin -0.001", "--margin"),
    ("-d 4 --top 0 --margin nan", "--margin"),
    ("-d 4 --top 0 --margin 1e9", "--margin"),
    ("-d 4 --top 0 --step 2 --margin 9996.001", "--margin"),
  )

  check_bad_option(name, "rough - {options}", flat)
}

test "a stepover or a skin that's too wide is refused before the model is read" with scenarios {
  with_tool(() => {
    option = each("--stepover 5", "--leave 5000")
    expect run_command("rough missing.stl -d 4 --top 0 {option}").exit_code == 2
  })
}

test "a roughing's options may be right at their limits" with scenarios {
  with_tool(() => {
    for options in ["-d 9999.9 --leave 0.05", "-d 1.5875 --stepover 1.5875"] {
      expect run_command("rough - --top 0 {options}", input: flat).exit_code == 0
    }

    highest = "-d 4 --top 10000 --floor 0 --leave 4998 --clearance 10000"
    expect run_command("rough - {highest}", input: flat.replace("-5", "10000")).stdout
      .contains("G0 Z24998.000\n")
    deepest = "-d 4 --top -9999.999 --leave 0 --layer 10000"
    expect run_command("rough - {deepest}", input: flat.replace("-5", "-10000")).stdout
      .contains("(Layer 1: Z-19999.999)\n")
  })
}

const rough_ramp = "rough ramp.stl -d 4 --top 4 --step 1"

test "rough reads, refuses and saves files as plan does" with scenarios {
  with_tool(() => {
    expect run_command("{rough_ramp} -o ramp.nc") == CommandResult {}
    expect run_command("{rough_ramp} -o ./ramp.stl")
      == refusal("the G-code would overwrite the model")
    expect run_command("rough - -d 4 --top 4 -o ramp.nc", input: ramp.replace("endsolid ramp", ""))
      == refusal("the file ends before its endsolid line")
    expect read_file("ramp.nc") == run_command(rough_ramp).stdout and read_file("ramp.stl") == ramp
  })
}

test "whatever fails, no part of a roughing is saved without the rest" with scenarios {
  with_tool(() => check_all_or_nothing("{rough_ramp} -o ramp.nc"))
}

// The same job must have these lines added between M5 and M2, and may only start higher.
fn check_parking(job: Str, input: Str, place: Str, lines: Str) {
  with_tool(() => {
    unparked = run_command(job, input).stdout
    expect unparked.ends_with(gcode_lines("M5; M2"))
    stdout =
      parked.start_of(unparked, machine.stated(lines, "G0 Z")) + gcode_lines("M5; {lines}; M2")
    expect run_command("{job} --park {place}", input) == CommandResult { stdout }
  })
}

test "a plan parks once the spindle is told to stop" with scenarios {
  expected = """
    (Finishing passes. Lengths are in mm, and Z is the cutter's tip.)
    (Cutter: ball end, diameter 4)
    (Spacing: 2.000 between positions, 2.000 between passes)
    (Moves are too long for this cutter, and can cut right through detail)
    (Positions: 6, passes: 2, floor: -5.000)
    G21 G90 G94 G61; G0 Z40.000; M3 S10000; G4 P5
    G0 X0.000 Y0.000; G0 Z0.000; G1 Z-5.000 F200; G1 F600; G1 X2.000; G1 X4.000; G1 Y2.000
    G1 X2.000; G1 X0.000; G0 Z0.000
    M5; G0 Z40.000; G0 X-20.000 Y0.000; M2
    """

  check_gcode("plan - -d 4 --step 2 --stepover 2 --park -20,0,40", flat, expected)
}

test "both moves are written even if the cutter is there already" with scenarios {
  job = "plan - -d 4 --top 3 --step 2 --stepover 2"
  check_parking(job, flat, "0,2,8", "G0 Z8.000; G0 X0.000 Y2.000")
}

test "a place to park is read, limited and rounded like a floor" with scenarios {
  (place, lines) = each(
    ("-20.0625,-0.0004,10000", "G0 Z10000.000; G0 X-20.063 Y0.000"),
    ("-.5,-1e4,+2.0625", "G0 Z2.063; G0 X-0.500 Y-10000.000"),
  )

  check_parking("plan - -d 2 --step 4", slope, place, lines)
}

test "a place to park that isn't three numbers in range is refused" with scenarios {
  place = each(
    "",
    "''",
    "0,40",
    "0,0,40,",
    ",0,0,40",
    "0,,40",
    "0,0,40,1",
    "'0, 0,40'",
    "'0,0,40 '",
    "0,0,40mm",
    "10000.001,0,40",
    "0,-10000.0001,40",
    "0,0,1e5",
    "nan,0,40",
    "-inf,0,40",
  )

  check_bad_option("--park", "{each("plan - -d 4", "rough - -d 4 --top 0")} --park {place}", flat)
}

test "a plan only parks above the model, the floor and the blank" with scenarios {
  (options, too_low, high_enough) = each(
    ("", "-10000", "-4.999"),
    ("", "-4.9996", "-4.999"),
    ("--top -7 --floor -9", "-5", "-4.999"),
    ("--top 3", "3", "3.001"),
    ("--floor 2", "2", "2.001"),
  )

  job = "plan - -d 4 {options}"
  check_bad_option("--park", "{job} --park -20,0,{too_low}", flat)
  check_parking(job, flat, "-20,0,{high_enough}", "G0 Z{high_enough}; G0 X-20.000 Y0.000")
}

test "a place that's too low is told how high to be" with scenarios {
  with_tool(() => {
    expect run_command("{plan_ramp} --park 0,0,0").stderr.lines()[0]
      == "carve: --park must have a Z above 1.000, or the cutter could hit the work (see --help)"
  })
}

test "a roughing parks after its last layer" with scenarios {
  expected = """
    (Roughing passes. Lengths are in mm, and Z is the cutter's tip.)
    (Cutter: ball end, diameter 2)
    (Spacing: 2.000 between positions, 0.800 between passes)
    (Moves are too long for this cutter, and can cut right through detail)
    (Positions: 5, passes: 1, floor: -6.000)
    (Top: 0.000, layer: 3.000, leave: 0.500)
    G21 G90 G94 G61; G0 Z60.000; M3 S10000; G4 P5
    (Layer 1: Z-3.000)
    G0 X0.000 Y0.000; G0 Z5.500; G0 Z1.000; G1 Z-3.000 F200; G1 F600; G1 X2.000; G1 X4.000 Z-2.125
    G1 X6.000 Z-0.625; G1 X8.000 Z0.500; G0 Z5.500
    (Layer 2: Z-6.000)
    G0 X0.000 Y0.000; G0 Z-2.000; G1 Z-5.125 F200; G1 F600; G1 X2.000 Z-3.625; G1 X4.000 Z-2.125
    G0 Z5.500
    M5; G0 Z60.000; G0 X100.000 Y-12.500; M2
    """

  check_gcode("rough - -d 2 --top 0 --layer 3 --step 2 --park 100,-12.5,60", slope, expected)
}

test "a roughing with nothing due parks too" with scenarios {
  job = "rough - -d 4 --top -4.5 --floor -8 --step 2 --stepover 4"
  check_parking(job, flat, "0,0,25", "G0 Z25.000; G0 X0.000 Y0.000")
}

// The slope's top is at Z0.
test "a roughing only parks above both the blank and the model" with scenarios {
  (top, too_low, high_enough) =
    each(("3", "3.0004", "3.001"), ("0", "0", "0.001"), ("-2", "0", "0.001"))

  job = "rough - -d 2 --step 2 --top {top}"
  check_bad_option("--park", "{job} --park -20,0,{too_low}", slope)
  check_parking(job, slope, "-20,0,{high_enough}", "G0 Z{high_enough}; G0 X-20.000 Y0.000")
}

test "a job that starts where the last one parked stays above the clamp" with scenarios {
  (job, start) = each(
    ("plan - -d 4 --top 0", "G0 X0.000 Y0.000; G0 Z5.000; G1 Z-5.000 F200"),
    (
      "rough - -d 4 --top 0",
      "(Layer 1: Z-2.000); G0 X0.000 Y0.000; G0 Z5.000; G0 Z1.000; G1 Z-2.000 F200",
    ),
  )

  with_tool(() => {
    expect run_command("{job} --park -20,0,40", input: flat).stdout
      .contains(gcode_lines("G61; G0 Z40.000; M3 S10000; G4 P5; {start}"))
  })
}

test "a roughing with a margin and feet starts high too" with scenarios {
  job = "rough - -d 4 --top 0 --layer 3.5 --leave 0 --step 4 --stepover 4 --margin 3"
  check_parking(job, wedge, "-20,0,40", "G0 Z40.000; G0 X-20.000 Y0.000")
}

test "a plan rounds typed halves away from zero" with scenarios {
  expected = """
    (Finishing passes. Lengths are in mm, and Z is the cutter's tip.)
    (Cutter: ball end, diameter 4)
    (Spacing: 2.004 between positions, 2.000 between passes)
    (Moves are too long for this cutter, and can cut right through detail)
    (Positions: 6, passes: 2, floor: -2.004)
    G21 G90 G94 G61; G0 Z2.996; M3 S10000; G4 P5
    G0 X0.000 Y0.000; G1 Z-2.004 F200; G1 F600; G1 X2.004; G1 X4.000; G1 Y2.000; G1 X2.004
    G1 X0.000; G0 Z2.996
    M5; G0 Z2.000; G0 X-2.004 Y1.001; M2
    """

  options = "--step 2.0035 --stepover 2 --floor -2.0035 --park -2.0035,1.0005,2"
  check_gcode("plan - -d 4 {options}", flat, expected)
}

test "a roughing rounds typed halves away from zero" with scenarios {
  input = """
    solid m
    facet normal 0 0 0 outer loop vertex 0 0 -5 vertex 2 0 -5 vertex 0 2 -5 endloop endfacet
    endsolid m
    """

  expected = """
    (Roughing passes. Lengths are in mm, and Z is the cutter's tip.)
    (Cutter: ball end, diameter 4)
    (Spacing: 2.000 between positions, 2.000 between passes)
    (Moves are too long for this cutter, and can cut right through detail)
    (Positions: 4, passes: 2, floor: -2.000)
    (Top: 0.000, layer: 2.004, leave: 0.501)
    G21 G90 G94 G61; G0 Z5.000; M3 S10000; G4 P5
    (Layer 1: Z-2.004)
    G0 X0.000 Y0.000; G0 Z1.000; G1 Z-1.499 F200; G1 F600; G1 X2.000; G1 Y2.000; G1 X0.000
    G0 Z5.000
    M5; M2
    """

  options = "--floor -2 --layer 2.0035 --leave 0.5005 --step 2 --stepover 2 --margin 0"
  check_gcode("rough - -d 4 --top 0 {options}", input, expected)
}

// "%" stands for a length.
const rounded_options: List<Text> = [
  "plan --step % --stepover 2",
  "plan --step 2 --stepover %",
  "plan --floor %",
  "plan --floor -%",
  "plan --top %",
  "plan --top -%",
  "plan --clearance %",
  "plan --park %,-%,%",
  "plan --park -%,%,-%",
  "plan --top % --park 0,0,%",
  "plan --floor % --park 0,0,%",
  "rough --top 0 --step %",
  "rough --top 0 --stepover %",
  "rough --top 0 --floor -% --leave 0",
  "rough --top %",
  "rough --top -%",
  "rough --top 0 --layer %",
  "rough --top 0 --leave %",
  "rough --top 0 --margin %",
  "rough --top 0 --clearance %",
  "rough --top -4 --park %,-%,%",
  "rough --top -4 --park -%,%,-%",
  "rough --top % --park 0,0,%",
  "rough --top % --floor %",
]

// As floats, the first three halves are just under their true values.
test "each length option is rounded by its digits" with scenarios {
  (below, above) =
    each(("0.500", "0.501"), ("2.003", "2.004"), ("4.000", "4.001"), ("1.000", "1.001"))
  with_tool(() => {
    for options in rounded_options {
      job = "{options} - -d 20"
      for (typed, rounded) in [("{below}5", above), ("{below}499999999", below)] {
        expect run_command(job.replace("%", typed), input: flat)
          == run_command(job.replace("%", rounded), input: flat)
      }
    }
  })
}

// A diameter of 1.001 gives a layer of 0.5005, and one of 10.01 gives that step.
test "a length that isn't typed is rounded as the float that it is" with scenarios {
  with_tool(() => {
    input = flat.replace("-5", "-2.0035")
    expect run_command("plan - -d 4", input).stdout.contains("floor: -2.003)")
    expect run_command("rough - -d 1.001 --top 0", input).stdout.contains("layer: 0.500,")
    for command in ["plan", "rough"] {
      expect run_command("{command} - -d 10.01 --top 0", input).stdout.contains("Spacing: 0.500 ")
    }
  })
}

test "the help shows how to park" with scenarios {
  with_tool(() => {
    expect run_command("{each("plan", "rough")} --help").stdout.contains("--park X,Y,Z")
  })
}

// A flat, 2 mm square, at Z-5.
fn square() -> Text { flat.replace("x 4 ", "x 2 ") }

test "a roughing's default step and floor aren't taken for typed halves" with scenarios {
  expected = """
    (Roughing passes. Lengths are in mm, and Z is the cutter's tip.)
    (Cutter: ball end, diameter 10.01)
    (Spacing: 0.500 between positions, 4.004 between passes)
    (Moves can clip fine detail by up to 0.033)
    (Positions: 7, passes: 2, floor: -2.003)
    (Top: 0.000, layer: 5.005, leave: 0.500)
    G21 G90 G94 G61; G0 Z5.000; M3 S10000; G4 P5
    (Layer 1: Z-5.005)
    G0 X0.000 Y0.000; G0 Z1.000; G1 Z-1.503 F200; G1 F600; G1 X0.500; G1 X1.000; G1 Y0.500
    G1 Y1.000; G1 X0.500; G1 X0.000; G0 Z5.000
    M5; M2
    """

  input = flat.replace("x 4 ", "x 1 ").replace("2 -5", "1 -5").replace("-5", "-2.0035")
  check_gcode("rough - -d 10.01 --top 0", input, expected)
}

test "a plan travels above a floor that's higher than the blank's top" with scenarios {
  expected = """
    (Finishing passes. Lengths are in mm, and Z is the cutter's tip.)
    (Cutter: ball end, diameter 20)
    (Spacing: 1.000 between positions, 2.000 between passes)
    (Moves can clip fine detail by up to 0.064)
    (Positions: 7, passes: 2, floor: 1.000)
    G21 G90 G94 G61; G0 Z1.501; M3 S10000; G4 P5
    G0 X0.000 Y0.000; G1 Z1.000 F200; G1 F600; G1 X1.000; G1 X2.000; G1 Y1.000; G1 Y2.000
    G1 X1.000; G1 X0.000; G0 Z1.501
    M5; M2
    """

  check_gcode("plan - -d 20 --floor 1 --top -1 --clearance 0.5005", square(), expected)
}

test "a place under a floor that's above the blank is told the floor's height" with scenarios {
  job = "plan - -d 4 --floor 2 --top 1 --park 0,0,2.0004"
  check_bad_option("--park", job, square())
  with_tool(() => {
    expect run_command(job, input: square()).stderr.contains("above 2.000,")
  })
}

test "a place that's too low is reported before a missing margin" with scenarios {
  check_bad_option("--park", "rough - -d 4 --top 0 --park -20,0,0", wedge)
}

// The slot is between the ends of the only pass, but a pass along Y would go down into it.
test "a roughing whose first run is at a foot stays high until it's there" with scenarios {
  input = """
    solid m
    facet normal 0 0 0 outer loop vertex 0 0 0 vertex 0.5 0 0 vertex 0.5 0 0 endloop endfacet
    facet normal 0 0 0 outer loop vertex 3.5 0 0 vertex 4 0 0 vertex 4 0 0 endloop endfacet
    endsolid m
    """

  expected = """
    (Roughing passes. Lengths are in mm, and Z is the cutter's tip.)
    (Cutter: ball end, diameter 2)
    (Spacing: 4.000 between positions, 2.000 between passes)
    (Moves are too long for this cutter, and can cut right through detail)
    (Positions: 2, passes: 1, floor: -3.000)
    (Top: 0.000, layer: 2.000, leave: 0.000)
    G21 G90 G94 G61; G0 Z40.000; M3 S10000; G4 P5
    (Walls)
    G0 X2.000 Y0.000; G0 Z5.000; G0 Z1.000; G1 Z-2.000 F200; G1 F600; G0 Z5.000
    G0 X2.000 Y0.000; G0 Z-1.000; G1 Z-3.000 F200; G1 F600; G0 Z5.000
    M5; G0 Z40.000; G0 X9.000 Y9.000; M2
    """

  options = "-d 2 --top 0 --floor -3 --leave 0 --layer 2 --step 4 --stepover 2 --park 9,9,40"
  check_gcode("rough - {options}", input, expected)
}

test "a roughing travels above the model's skin, but may park below that" with scenarios {
  expected = """
    (Roughing passes. Lengths are in mm, and Z is the cutter's tip.)
    (Cutter: ball end, diameter 2)
    (Spacing: 2.000 between positions, 0.800 between passes)
    (Moves are too long for this cutter, and can cut right through detail)
    (Positions: 5, passes: 1, floor: -6.000)
    (Top: -3.000, layer: 3.000, leave: 0.500)
    G21 G90 G94 G61; G0 Z5.500; M3 S10000; G4 P5
    (Layer 1: Z-6.000)
    G0 X0.000 Y0.000; G0 Z-2.000; G1 Z-5.125 F200; G1 F600; G1 X2.000 Z-3.625; G1 X4.000 Z-2.125
    G0 Z5.500
    M5; G0 Z0.001; G0 X-20.000 Y0.000; M2
    """

  check_gcode("rough - -d 2 --top -3 --layer 3 --step 2 --park -20,0,0.001", slope, expected)
}

test "a wall that leans has no foot if each step drops by less than a layer" with scenarios {
  input = """
    solid m
    facet normal 0 0 0 outer loop vertex 0 0 0 vertex 0 2 -8 vertex 0 0 -8 endloop endfacet
    facet normal 0 0 0 outer loop vertex 0 0 -8 vertex 0 4 -8 vertex 0 2 -8 endloop endfacet
    endsolid m
    """

  expected = """
    (Roughing passes. Lengths are in mm, and Z is the cutter's tip.)
    (Cutter: ball end, diameter 2)
    (Spacing: 0.500 between positions, 2.000 between passes)
    (Moves can clip fine detail by up to 0.173)
    (Positions: 9, passes: 3, floor: -8.000)
    (Top: 0.000, layer: 4.000, leave: 0.000)
    G21 G90 G94 G61; G0 Z5.000; M3 S10000; G4 P5
    (Layer 1: Z-4.000)
    G0 X0.000 Y0.000; G0 Z1.000; G1 Z0.000 F200; G1 F600; G1 Y0.500 Z-0.134; G1 Y1.000 Z-0.877
    G1 Y1.500; G1 Z-2.877 F200; G1 F600; G1 Y2.000; G1 Z-4.000 F200; G1 F600; G1 Y2.500; G1 Y3.000
    G1 Y3.500; G1 Y4.000; G0 Z5.000
    (Layer 2: Z-8.000)
    G0 X0.000 Y1.500; G0 Z-1.877; G1 Z-2.877 F200; G1 F600; G1 Y2.000; G1 Z-4.877 F200; G1 F600
    G1 Y2.500; G1 Z-6.877 F200; G1 F600; G1 Y3.000; G1 Z-8.000 F200; G1 F600; G1 Y3.500; G1 Y4.000
    G0 Z5.000
    M5; M2
    """

  check_gcode("rough - -d 2 --top 0 --layer 4 --leave 0 --step 0.5 --stepover 2", input, expected)
}

test "an --out that's an STL file is refused before the model is read" with scenarios {
  with_tool(() => {
    write_file("cut.stl", square().replace("endsolid m", ""))
    write_file("other.stl", square())
    expect run_command("rough cut.stl -d 4 --top 0 -o other.stl")
      == refusal("the G-code would overwrite an STL file")
    expect read_file("other.stl") == square()
  })
}
