import random
import vectors { vec3 }
import /test/support/gauge
import /test/support/machine
import /test/support/shapes { Shape }
import ./geometry { Triangle }
import ./model { Model }
import ./plan { Choices }

const speeds = Speeds { feed: 600, plunge_feed: 200, rpm: 10_000 }

fn written(plan: Plan, stretch_size: Size) -> Text {
  program = Program { plan, speeds, stretch_size }
  var out = List<u8>(), buffer = List<u8>()
  for index in 0..program.piece_count() {
    size = program.make_piece(index, edit buffer)
    out.extend(buffer[..size])
  }

  out.utf8_lossy()
}

fn shelf() -> Model {
  Model([Triangle { a: vec3(0.0, 0.0, 1.0), b: vec3(3.0, 0.0, 1.0), c: vec3(0.0, 3.0, 1.0) }])
}

test "the G-code doesn't depend on how the work is split" {
  plan = Plan(shelf(), Choices { diameter: 1.0, step: 0.02, floor: -2.0 })
  expect plan.raster.position_count() > 4096
  expect written(plan, each(1, 1000, 2049)) == written(plan, most_positions_per_stretch)
}

test "the header warns of a step that's too long" {
  plan = Plan(shelf(), Choices { diameter: 1.0, step: 1.0 })
  expect header(plan).contains("can cut right through detail")
}

// This follows the G-code itself, and measures against the model with the gauge.
test "a machine rests at each position, and clips no more than the header says" (seed: u64) {
  var rng = random.new(seed)
  kinds = List.filled_by(3, _ => Shape.all[rng.below(Int(Shape.huge))])
  triangles = shapes.any_triangles(edit rng, kinds)
  model = Model(triangles)
  diameter = 2.0 + 4.0 * rng.float()
  floor = each(none, some(-1.0), some(-9.0))
  plan = Plan(model, Choices { diameter, step: 0.3 + 0.5 * rng.float(), stepover: 2.5, floor })
  gcode = written(plan, most_positions_per_stretch)
  cuts = machine.run(gcode, top: model.bounds.high.z)

  stated_floor = machine.stated(gcode, "floor: ")
  expect stated_floor.is_near(floor else model.bounds.low.z, 0.001)
  positions = machine.positions(cuts)
  expect F64(positions.size) == machine.stated(gcode, "Positions: ")
  for tip in positions {
    gap = gauge.gap(triangles, diameter, tip)
    expect gap >= -0.001 and tip.z >= stated_floor
    expect gap <= 0.001 or tip.z == stated_floor
  }

  (step, clip) = (machine.stated(gcode, "Spacing: "), machine.stated(gcode, "by up to "))
  for cut in cuts {
    expect (cut.to - cut.from).xy().length() <= step + 1e-9
    for share in [0.25, 0.5, 0.75] {
      expect gauge.gap(triangles, diameter, cut.from.mix(cut.to, share)) >= -clip
    }
  }
}
