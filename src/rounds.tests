import vectors { vec3 }
import ./choices { Choices }
import ./gcode { Speeds }
import ./geometry { Triangle }
import ./model { Model }
import ./plan { Plan }

test "the pieces are written in order, however many are in a round" {
  ramp = Triangle { a: vec3(0.0, 0.0, 0.0), b: vec3(3.0, 0.0, 1.0), c: vec3(0.0, 3.0, 1.0) }
  plan = Plan(Model([ramp]), Choices { diameter: 1.0, step: 0.01, stepover: 0.025 })
  program = Program(plan, Speeds { feed: 600, plunge_feed: 200, rpm: 10_000 })
  expect program.piece_count() == 5

  var expected = List<u8>()
  for index in 0..program.piece_count() {
    var buffer = List<u8>()
    size = program.make_piece(index, edit buffer)
    expected.extend(buffer[..size])
  }

  round_size = each(1, 2, 5, 7)
  var overlapped = List<u8>(), in_turns = List<u8>()
  write_overlapped(program, round_size, piece => overlapped.extend(piece), () => {})
  write_in_turns(program, round_size, piece => in_turns.extend(piece))
  expect overlapped == expected and in_turns == expected
}
