// The commands' tests are in test/commands/, with a file for each subject. They run the real main
// on a simulated machine, and share these models and checks.
import server/scenarios { CommandResult, read_file, run_command, write_file }

// A ramp that rises by 1 mm over 2 mm.
pub const ramp = """
  solid ramp
  facet normal 0 0 0 outer loop vertex 0 0 0 vertex 2 0 1 vertex 2 1 1 endloop endfacet
  facet normal 0 0 0 outer loop vertex 0 0 0 vertex 2 1 1 vertex 0 1 0 endloop endfacet
  endsolid ramp
  """

// A flat, 4 mm by 2 mm, at Z-5.
pub const flat = """
  solid m
  facet normal 0 0 0 outer loop vertex 0 0 -5 vertex 4 0 -5 vertex 4 2 -5 endloop endfacet
  facet normal 0 0 0 outer loop vertex 0 0 -5 vertex 4 2 -5 vertex 0 2 -5 endloop endfacet
  endsolid m
  """

// A flat, 2 mm square, at Z-5.
pub fn square() -> Text { flat.replace("x 4 ", "x 2 ") }

// An upright triangle, whose top rises from Z-6 to Z0 over 8 mm.
pub const slope = """
  solid m
  facet normal 0 0 0 outer loop vertex 0 0 -6 vertex 8 0 0 vertex 8 0 -6 endloop endfacet
  endsolid m
  """

// Seen from above it's a triangle, which has no vertex at X2 Y2.
pub const wedge = """
  solid m
  facet normal 0 0 0 outer loop vertex 0 0 0 vertex 2 0 0 vertex 0 2 0 endloop endfacet
  facet normal 0 0 0 outer loop vertex 0 0 0 vertex 2 0 0 vertex 0 0 -4 endloop endfacet
  endsolid m
  """

// Runs a scene on a machine that has the program, and the ramp as ramp.stl.
pub fn with_tool(scene: fn()) {
  scenarios.run(main, autostart: false, files: [("ramp.stl", ramp)], scene)
}

pub fn refusal(message: Str) -> CommandResult {
  CommandResult { exit_code: 1, stderr: "carve: {message}\n" }
}

// Tests write G-code compactly, with a semicolon as another way to end a line.
pub fn gcode_lines(compact: Str) -> Text { compact.replace("; ", "\n") + "\n" }

pub fn check_gcode(command: Str, input: [u8], expected: Str) {
  with_tool(() => {
    expect run_command(command, input) == CommandResult { stdout: gcode_lines(expected) }
  })
}

// The command has to exit 2, name the option and write nothing.
pub fn check_bad_option(name: Str, command: Str, input: [u8] = []) {
  with_tool(() => {
    write_file("old.nc", "an old job")
    for out in ["", "-o new.nc", "-o old.nc"] {
      result = run_command("{command} {out}", input)
      expect (result.exit_code, result.stdout) == (2, "")
        and result.stderr.lines()[0].contains(name)
    }

    expect read_file("new.nc") is none and read_file("old.nc") == "an old job"
  })
}

pub const plan_ramp = "plan ramp.stl -d 4 --step 1 --stepover 1"

// On this slope the tip is 0.236 mm above the ramp, until it reaches the top edge.
pub const ramp_gcode = gcode_lines("""
  (Finishing passes. Lengths are in mm, and Z is the cutter's tip.)
  (Cutter: ball end, diameter 4)
  (Spacing: 1.000 between positions, 1.000 between passes)
  (Moves can clip fine detail by up to 0.343)
  (Positions: 6, passes: 2, floor: 0.000)
  G21 G90 G94 G61; G0 Z6.000; M3 S10000; G4 P5
  G0 X0.000 Y0.000; G1 Z0.236 F200; G1 F600; G1 X1.000 Z0.736; G1 X2.000 Z1.000; G1 Y1.000
  G1 X1.000 Z0.736; G1 X0.000 Z0.236; G0 Z6.000
  M5; M2
  """)
