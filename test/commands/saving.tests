// Where G-code is saved, and which files it may replace.
import random
import server/scenarios {
  CommandResult, check_all_or_nothing, read_file, read_file_bytes, run_command, write_file,
}
import /src/main { plan_ramp, ramp, ramp_gcode, refusal, square, wedge, with_tool }

test "plan prints or saves G-code" with scenarios {
  with_tool(() => {
    expect run_command(plan_ramp) == CommandResult { stdout: ramp_gcode }
    expect run_command("{plan_ramp} -o ramp.nc") == CommandResult {}
    expect read_file("ramp.nc") == ramp_gcode
  })
}

const rough_ramp = "rough ramp.stl -d 4 --top 4 --step 1"

test "rough reads, refuses and saves files as plan does" with scenarios {
  with_tool(() => {
    expect run_command("{rough_ramp} -o ramp.nc") == CommandResult {}
    expect run_command("{rough_ramp} -o ./ramp.stl")
      == refusal("the G-code would overwrite the model")
    expect run_command("rough - -d 4 --top 4 -o ramp.nc", input: ramp.replace("endsolid ramp", ""))
      == refusal("the file ends before its endsolid line")
    expect read_file("ramp.nc") == run_command(rough_ramp).stdout and read_file("ramp.stl") == ramp
  })
}

test "whatever fails, no part of a plan is saved without the rest" with scenarios {
  with_tool(() => check_all_or_nothing("{plan_ramp} -o ramp.nc"))
}

test "whatever fails, no part of a roughing is saved without the rest" with scenarios {
  with_tool(() => check_all_or_nothing("{rough_ramp} -o ramp.nc"))
}

test "a refused plan leaves every file as it was" with scenarios {
  with_tool(() => {
    expect run_command("{plan_ramp} -o ./ramp.stl")
      == refusal("the G-code would overwrite the model")
    expect run_command("plan - -d 1 -o ramp.stl", input: "solid").exit_code == 1
    expect read_file("ramp.stl") == ramp
  })
}

test "G-code replaces neither another model nor one that's piped in" with scenarios {
  with_tool(() => {
    write_file("other.STL", wedge)
    for result in [
      run_command("plan ramp.stl -d 4 -o other.STL"),
      run_command("plan - -d 3 -o ramp.stl", input: ramp),
    ] {
      expect (result.exit_code, result.stdout) == (1, "") and result.stderr.contains("overwrite")
    }

    expect read_file("other.STL") == wedge and read_file("ramp.stl") == ramp
  })
}

test "an --out that's an STL file is refused before the model is read" with scenarios {
  with_tool(() => {
    write_file("cut.stl", square().replace("endsolid m", ""))
    write_file("other.stl", square())
    expect run_command("rough cut.stl -d 4 --top 0 -o other.stl")
      == refusal("the G-code would overwrite an STL file")
    expect read_file("other.stl") == square()
  })
}

test "G-code replaces a file just if it isn't named as a model" (seed: u64) with scenarios {
  var rng = random.new(seed)
  stems = ["a", "", "a.nc", "a.stl", "é", "A.B"]
  endings = [".stl", ".STL", ".Stl", ".sTl", ".stL", "stl", ".stl.nc", ".stlx", ".st", ".nc"]
  (stem, ending) = (stems[rng.below(stems.size)], rng.below(endings.size))
  (name, is_model) = ("{stem}{endings[ending]}", ending < 5)
  command = if rng.chance(0.5) { "plan" } else { "rough --top 4" }
  job = "{command} {if rng.chance(0.5) { "-" } else { "ramp.stl" }} -d 4 --step 1"
  with_tool(() => {
    gcode = run_command(job, input: ramp).stdout

    // A name that's free may be anything.
    expect run_command("{job} -o {name}", input: ramp) == CommandResult {}
    expect read_file(name) == gcode

    write_file(name, wedge)
    result = run_command("{job} -o {name}", input: ramp)
    expect (result.exit_code, result.stderr.contains("overwrite"))
      == if is_model { (1, true) } else { (0, false) }
    expect read_file(name) == if is_model { wedge } else { gcode[..] }
  })
}

test "relief replaces a model" with scenarios {
  with_tool(() => {
    expect run_command("relief --cells 1 -o ramp.stl") == CommandResult {}
    expect read_file_bytes("ramp.stl")?.size == 184
  })
}
