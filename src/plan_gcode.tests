import random
import vectors { vec3 }
import /test/support/gauge
import /test/support/machine { Cut }
import /test/support/parked
import /test/support/resting
import /test/support/scenes { any_share }
import /test/support/shapes { Shape }
import ./choices { Choices }
import ./geometry { Bounds, Point, Triangle }
import ./model { Model }
import ./parking { Park }
import ./toolpath { most_positions_per_stretch }
import ./travel { ParkTooLow }

const speeds = Speeds { feed: 600, plunge_feed: 200, rpm: 10_000 }

fn written(plan: Plan, stretch_size: StretchSize) -> Text {
  program = Program { plan, speeds, stretch_size }
  var out = List<u8>(), buffer = List<u8>()
  for index in 0..program.piece_count() {
    size = program.make_piece(index, edit buffer)
    out.extend(buffer[..size])
  }

  out.utf8_lossy()
}

fn shelf() -> Model {
  Model([Triangle { a: vec3(0.0, 0.0, 1.0), b: vec3(3.0, 0.0, 1.0), c: vec3(0.0, 3.0, 1.0) }])
}

test "the G-code doesn't depend on how the work is split" {
  plan = Plan(shelf(), Choices { diameter: 1.0, step: 0.02, floor: -2.0 })
  expect plan.toolpath.raster.position_count() > 4096
  expect written(plan, each(1, 1000, 2049)) == written(plan, most_positions_per_stretch)
}

test "the header warns of a step that's too long" {
  plan = Plan(shelf(), Choices { diameter: 1.0, step: 1.0 })
  expect gcode.header("Finishing", plan.diameter, plan.toolpath)
    .contains("can cut right through detail")
}

// This follows the G-code itself, and measures against the model with the gauge.
test "a machine rests at each position, and clips no more than the header says" (seed: u64) {
  var rng = random.new(seed)
  kinds = List.filled_by(3, _ => Shape.all[rng.below(Int(Shape.huge))])
  triangles = shapes.any_triangles(edit rng, kinds)
  model = Model(triangles)
  diameter = 2.0 + 4.0 * rng.float()
  floor = each(none, some(-1.0), some(-9.0))
  plan = Plan(model, Choices { diameter, step: 0.3 + 0.5 * rng.float(), stepover: 2.5, floor })
  gcode = written(plan, most_positions_per_stretch)
  cuts = machine.run(gcode, top: model.bounds.high.z)

  expect machine.stated(gcode, "floor: ").is_near(floor else model.bounds.low.z, 0.001)
  positions = machine.positions(cuts)
  expect F64(positions.size) == machine.stated(gcode, "Positions: ")
  check_resting(gcode, positions, triangles, diameter)

  (step, clip) = (machine.stated(gcode, "Spacing: "), machine.stated(gcode, "by up to "))
  for cut in cuts {
    expect (cut.to - cut.from).xy().length() <= step + 1e-9
    for share in [0.25, 0.5, 0.75] {
      expect gauge.gap(triangles, diameter, cut.from.mix(cut.to, share)) >= -clip
    }
  }
}

test "a machine keeps every rule, whatever the sizes and however the work is split" (seed: u64) {
  var rng = random.new(seed)
  size = scenes.any_length(edit rng, 0.001, 20_000.0)
  triangles = scenes.any_model(edit rng, size, most_cells: 2)
  var box = triangles[0].bounds()
  for triangle in triangles { box = box.union(triangle.bounds()) }
  choices = Choices {
    diameter: any_share(edit rng, size, 0.02, 5.0),
    step: any_share(edit rng, size, 0.08, 0.5),
    stepover: any_share(edit rng, size, 0.2, 1.0),
    floor: if rng.chance(0.5) {
      none
    } else {
      max(box.high.z - 2.0 * size * rng.float(), -10_000.0)
    },
    clearance: scenes.any_length(edit rng, 0.001, 10_000.0),
  }

  gcode = written(Plan(Model(triangles), choices), stretch_size: 1 + rng.below(40))
  cuts = machine.run(gcode, top: box.high.z)
  check_coverage(gcode, machine.positions(cuts), box)
  check_moves(gcode, cuts)
  check_resting(gcode, machine.positions(cuts), triangles, choices.diameter)
  check_clipping(gcode, cuts, triangles, choices.diameter)
}

// The machine refuses any rapid move that isn't above `highest`.
test "a plan parks safely with the same cuts, unless the place is too low" (seed: u64) {
  var rng = random.new(seed)
  model = Model(scenes.any_model(edit rng, 30.0, most_cells: 2))
  (floor, top) = (any_height_near(edit rng, model), any_height_near(edit rng, model))
  park = Park { x: -20.0, y: 7.5, z: any_height_near(edit rng, model) }
  highest = max(model.bounds.high.z, max(floor, top))
  choices = Choices { diameter: 6.0, step: 3.0, stepover: 6.0, floor }
  plan = Plan(model, Choices { ..choices, park }, top) catch ParkTooLow(_) {
    expect park.z < highest + 0.001
    return
  }

  size = 1 + rng.below(40)
  gcode = written(plan, stretch_size: size)
  _ = machine.run(gcode, top: highest)
  unparked = written(Plan(model, choices, top), stretch_size: size)
  expect gcode.cut_text("M5\n").0 == parked.start_of(unparked, F64(microns(park.z)) / 1000.0)
}

fn any_height_near(edit rng: random.Rng, model: Model) -> F64 {
  offset = scenes.any_length(edit rng, 0.0001, 20.0) * if rng.chance(0.7) { 1.0 } else { -1.0 }
  (model.bounds.high.z + offset).clamp(-10_000.0, 10_000.0)
}

fn microns(millimeters: F64) -> Int {
  (millimeters * 1000.0).round().to_int() else panic("it's in range")
}

// Every point of the grid that the header describes is visited, and no place is visited twice.
fn check_coverage(gcode: Str, positions: [Point], box: Bounds) {
  visited = Set.of(positions.map(tip => (microns(tip.x), microns(tip.y))))
  expect visited.size == positions.size
  expect F64(positions.size) == machine.stated(gcode, "Positions: ")
  ys = grid_lines(box.low.y, box.high.y, machine.stated(gcode, "between positions, "))
  expect F64(ys.size) == machine.stated(gcode, "passes: ")
  for x in grid_lines(box.low.x, box.high.x, machine.stated(gcode, "Spacing: ")) {
    for y in ys { expect visited.has((x, y)) }
  }
}

fn grid_lines(low: F64, high: F64, spacing: F64) -> List<Int> {
  var lines = List<Int>()
  for at in microns(low)..microns(high) by microns(spacing) { lines.push(at) }
  lines + [microns(high)]
}

// A move that goes sideways is short and gentle, and only a move straight down is slow.
fn check_moves(gcode: Str, cuts: [Cut]) {
  step = microns(machine.stated(gcode, "Spacing: "))
  for cut in cuts {
    (run, rise) = (microns((cut.to - cut.from).xy().length()), microns(cut.to.z - cut.from.z))
    expect run == 0 or (run <= step and rise.abs() <= 2 * run)
    expect cut.feed == if run == 0 and rise < 0 { 200.0 } else { 600.0 }
  }
}

fn check_resting(gcode: Str, positions: [Point], triangles: [Triangle], diameter: F64) {
  floor = machine.stated(gcode, "floor: ")
  for tip in positions {
    expect resting.fault(triangles, diameter, floor, tip, :in_gcode) == none
  }
}

fn check_clipping(gcode: Str, cuts: [Cut], triangles: [Triangle], diameter: F64) {
  if gcode.contains("can cut right through detail") { return }
  clip = machine.stated(gcode, "by up to ")
  for cut in cuts {
    expect gauge.gap(triangles, diameter, cut.from.mix(cut.to, 0.5)) >= -clip
  }
}

// The ball rests on a spike at both ends of a move that climbs 2 in 1, which is the worst case.
test "a move can clip almost as much as the header says" {
  (spike, corner) = (vec3(2.99, 0.0, 2.755), vec3(0.0, 0.0, -9.0))
  triangles = [spike, corner].map(point => Triangle { a: point, b: point, c: point })
  gcode = written(Plan(Model(triangles), Choices { diameter: 6.0, step: 1.0 }), stretch_size: 9)
  climb = machine.run(gcode, top: spike.z)[1]
  expect (climb.from, climb.to) == (vec3(0.0, 0.0, 0.0), vec3(1.0, 0.0, 2.0))
  depth = -gauge.gap(triangles, 6.0, climb.from.mix(climb.to, 0.5))
  expect 0.0 <= machine.stated(gcode, "by up to ") - depth <= 0.0021
}
