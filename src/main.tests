// These tests run the real main on a simulated machine.
import server/scenarios { CommandResult, run_command }

// A ramp that rises by 1 mm over 2 mm.
const ramp = """
  solid ramp
  facet normal 0 0 0 outer loop vertex 0 0 0 vertex 2 0 1 vertex 2 1 1 endloop endfacet
  facet normal 0 0 0 outer loop vertex 0 0 0 vertex 2 1 1 vertex 0 1 0 endloop endfacet
  endsolid ramp
  """

fn with_tool(scene: fn()) {
  scenarios.run(main, autostart: false, files: [("ramp.stl", ramp)], scene)
}

fn refusal(message: Str) -> CommandResult {
  CommandResult { exit_code: 1, stderr: "carve: {message}\n" }
}

test "info prints a model's size" with scenarios {
  with_tool(() => {
    stdout = "triangles: 2\nfrom: X0.000 Y0.000 Z0.000\nto: X2.000 Y1.000 Z1.000\n"
    expect run_command("info ramp.stl") == CommandResult { stdout }
    expect run_command("info -", input: ramp) == CommandResult { stdout }
  })
}

test "a model that's missing or damaged is refused" with scenarios {
  with_tool(() => {
    expect run_command("info x") == refusal("\"x\": no such file or folder")
    expect run_command("info -", input: "solid\nendsolid") == refusal("the model has no triangles")
    expect run_command("info -", input: ramp.replace("endsolid ramp", ""))
      == refusal("the file ends before its endsolid line")
    expect run_command("info -", input: ramp.replace("0 1 0", "0 1e9 0"))
      == refusal("triangle 2 has a coordinate that isn't a number from -10000 to 10000")
  })
}
