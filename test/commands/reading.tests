// How models are read and refused, and the sample that `relief` writes.
import random
import server/scenarios { CommandResult, read_file, read_file_bytes, run_command, write_file }
import /src/main { plan_ramp, ramp, ramp_gcode, refusal, with_tool }
import /src/relief
import /src/stl
import /test/support/stl_files

test "info prints a model's size" with scenarios {
  with_tool(() => {
    stdout = "triangles: 2\nfrom: X0.000 Y0.000 Z0.000\nto: X2.000 Y1.000 Z1.000\n"
    expect run_command("info ramp.stl") == CommandResult { stdout }
    expect run_command("info -", input: ramp) == CommandResult { stdout }
  })
}

test "a model that's missing or damaged is refused" with scenarios {
  with_tool(() => {
    expect run_command("info x") == refusal("\"x\": no such file or folder")
    expect run_command("info -", input: "solid\nendsolid") == refusal("the model has no triangles")
    expect run_command("info -", input: ramp.replace("endsolid ramp", ""))
      == refusal("the file ends before its endsolid line")
    expect run_command("info -", input: ramp.replace("0 1 0", "0 1e9 0"))
      == refusal("triangle 2 has a coordinate that isn't a number from -10000 to 10000")
  })
}

test "a text file with a byte-order mark gets the same answers" with scenarios {
  with_tool(() => {
    marked = "\u{feff}{ramp}"
    write_file("marked.stl", marked)
    expect run_command("info marked.stl") == run_command("info ramp.stl")
    expect run_command(plan_ramp.replace("ramp.stl", "-"), input: marked)
      == CommandResult { stdout: ramp_gcode }
    expect run_command("info -", input: marked.replace("endsolid ramp", ""))
      == refusal("the file ends before its endsolid line")
  })
}

test "a binary file that's read in parts is read whole, or refused" with scenarios {
  with_tool(() => {
    expect run_command("relief --cells 25 -o relief.stl") == CommandResult {}
    expect run_command("info relief.stl").stdout.starts_with("triangles: 1250\n")
    bytes = read_file_bytes("relief.stl") else panic("the relief wasn't saved")
    write_file("relief.stl", bytes[..bytes.size - 50])
    expect run_command("info relief.stl")
      == refusal("this isn't an STL file, or its size doesn't match its count of triangles")
  })
}

test "a model that's damaged in its last part gets no G-code" with scenarios {
  with_tool(() => {
    expect run_command("relief --cells 25 -o relief.stl") == CommandResult {}
    var bytes = read_file_bytes("relief.stl") else panic("the relief wasn't saved")
    bytes.store_le32(bytes.size - 6, F32.nan().bits())
    write_file("relief.stl", bytes)
    expect run_command("plan relief.stl -d 50 {each("", "-o relief.nc")}")
      == refusal("triangle 1250 has a coordinate that isn't a number from -10000 to 10000")
    expect read_file("relief.nc") is none
  })
}

fn zeros_refusal(triangle_number: Int) -> CommandResult {
  refusal("triangle {triangle_number} is all zeros, so the file may be damaged")
}

test "a download with a block of zeros gets no G-code" with scenarios {
  with_tool(() => {
    expect run_command("relief -o relief.stl") == CommandResult {}
    var bytes = read_file_bytes("relief.stl") else panic("the relief wasn't saved")
    bytes[458_752..][..65_536].fill(0)
    write_file("relief.stl", bytes)
    write_file("relief.nc", "an old plan")
    expect run_command("plan relief.stl -d 6 -o relief.nc") == zeros_refusal(9175)
    expect read_file("relief.nc") == "an old plan"
  })
}

// The file has two parts, and the first has two blocks.
test "any run of 99 zeros is refused, at the first zeroed triangle" (seed: u64) with scenarios {
  var rng = random.new(seed)
  var bytes = stl_files.binary(List.filled_by(25, y => relief.row(25, y)).join([]))
  edit records = bytes[stl.header_size..]
  for _ in 0..=rng.below(3) { records[rng.below(records.size - 98)..][..99].fill(0) }
  first = records.chunks(50).list().find_where(record => record.max() == 0)
    else panic("99 bytes hold a whole triangle")
  expected = zeros_refusal(first + 1)
  with_tool(() => {
    write_file("relief.stl", bytes)
    for command in ["info", "plan -d 50"] {
      expect run_command("{command} relief.stl") == expected
      expect run_command("{command} -", input: bytes) == expected
    }
  })
}

test "the sample relief can be read and planned" with scenarios {
  with_tool(() => {
    expect run_command("relief --cells 4 -o relief.stl") == CommandResult {}
    expect run_command("info relief.stl").stdout.starts_with("triangles: 32\n")
    expect run_command("plan relief.stl -d 50 --step 10").stdout.ends_with("M2\n")
  })
}
