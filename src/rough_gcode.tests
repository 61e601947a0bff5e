import random { Rng }
import vectors { Vec3, vec2, vec3 }
import /test/support/blank
import /test/support/gauge
import /test/support/machine
import /test/support/parked
import /test/support/plain_roughing
import /test/support/scenes { any_share }
import /test/support/solids
import ./choices { Choices }
import ./geometry { Triangle }
import ./model { Model }
import ./parking { Park }
import ./plan { Plan }
import ./roughing { BadOption, Layering }
import ./travel { ParkTooLow }
import ./units { to_microns, to_millimeters }

type Case { triangles: List<Triangle>, choices: Choices, layering: Layering }

// Half of the models are a few centimeters across, where 10 mm decides which runs end.
fn any_case(edit rng: Rng) -> Case {
  size = if rng.chance(0.5) { 30.0 } else { scenes.any_length(edit rng, 0.001, 20_000.0) }
  triangles = scenes.any_model(edit rng, size, most_cells: 2)
  bounds = Model(triangles).bounds
  highest = bounds.high.z
  diameter = any_share(edit rng, size, 0.05, 1.0)
  room = max((10_000.0 - diameter) / 2.0 - 0.001, 0.0)
  leave = if rng.chance(0.2) { 0.0 } else { min(any_share(edit rng, size, 0.001, 0.1), room) }
  floor = (highest - size * rng.float()).clamp(-10_000.0, 9999.0 - leave)
  top = (highest + size * (rng.float() - 0.5)).clamp(floor + leave + 0.002, 10_000.0)
  choices = Choices {
    diameter,
    step: any_share(edit rng, size, 0.05, 0.5),
    stepover: min(any_share(edit rng, size, 0.2, 1.0), diameter),
    floor,
    clearance: scenes.any_length(edit rng, 0.001, 10_000.0),
  }

  layer = any_share(edit rng, top - floor, 0.15, 1.5)
  reach = max(bounds.low.xy().max_abs_component(), bounds.high.xy().max_abs_component())
  margin = if rng.chance(0.3) { 0.0 } else { any_share(edit rng, size, 0.01, 0.3) }
  layering = Layering { top, layer, leave, margin: min(margin, (10_000.0 - reach).floor()) }
  Case { triangles, choices, layering }
}

fn Case.written(self, stretch_size: StretchSize, core_count: Size) -> Text {
  roughing = Roughing(Model(@triangles), @choices, @layering)
  speeds = Speeds { feed: 600, plunge_feed: 200, rpm: 10_000 }
  var out = List<u8>()
  Job { roughing, speeds, stretch_size, core_count }.write_all(piece => out.extend(piece))
  out.utf8_lossy()
}

fn Case.plainly_written(self) -> Text {
  (some(floor), some(clearance), some(layer)) =
    (@choices.floor, @choices.clearance, @layering.layer) else panic("a case has every option")
  (model, top, skin) = (Model(@triangles), to_microns(@layering.top), to_microns(@layering.leave))
  highest = max(top, max(to_microns(model.bounds.high.z), to_microns(floor)) + skin)
  travel_height = highest + to_microns(clearance)
  plain_roughing.gcode(@path(), @path_along_y(), top, to_microns(layer), travel_height)
}

// Every position, at its final height.
fn Case.path(self) -> List<Stop> {
  (model, skin) = (Model(@triangles), to_microns(@layering.leave))
  margin = to_microns(@layering.margin else 0.0)
  raster = @choices.raster(model, margin, default_stepover: @choices.diameter * 0.4)
  floor = @choices.rounded_floor(model)
  wide_path = Toolpath(model, @choices.diameter + to_millimeters(2 * skin), raster, floor)
  List.filled_by(raster.position_count(), index => {
    stop = wide_path.stop(index)
    Stop { ..stop, z: stop.z + skin }
  })
}

// This swaps X and Y in the model itself, which the program never does.
fn Case.path_along_y(self) -> List<Stop> {
  triangles = @triangles.map(triangle => {
    [a, b, c] = triangle.corners().map(corner => vec3(corner.y, corner.x, corner.z))
      else panic("it has three")
    Triangle { a, b, c }
  })

  Case { ..self, triangles }.path().map(stop => Stop { x: stop.y, y: stop.x, z: stop.z })
}

test "a roughing is the plain version's, however the work is split" (seed: u64) {
  var rng = random.new(seed)
  case = any_case(edit rng)
  text = case.written(stretch_size: 1 + rng.below(40), core_count: 1 + rng.below(5))
  expect text.cut_text("G4 P5\n").1 == case.plainly_written()
}

// This knows where the positions and the feet are, but nothing of runs. It follows the G-code, and
// measures with the gauge.
test "a machine clears the waste safely, and leaves just the skin" (seed: u64) {
  var rng = random.new(seed)
  case = any_case(edit rng)
  text = case.written(stretch_size: 1 + rng.below(40), core_count: 1 + rng.below(5))
  (triangles, diameter) = (case.triangles, case.choices.diameter)
  roughed = blank.rough(text, model_top: Model(triangles).bounds.high.z)

  skin = machine.stated(text, "leave: ")
  lowest = machine.stated(text, "floor: ") + skin
  layer = to_microns(machine.stated(text, "layer: "))
  for position in case.path() + plain_roughing.feet(case.path_along_y(), layer) {
    at = vec2(to_millimeters(position.x), to_millimeters(position.y))
    wood = roughed.wood_at(at)
    gap = gauge.gap(triangles, diameter, Vec3.of(at, wood))
    expect wood == roughed.top or (gap >= skin - 0.001 and wood >= lowest - 1e-9)
    expect gap <= skin + 0.001 or wood <= lowest + 1e-9
  }

  if text.contains("can cut right through detail") { return }
  clip = machine.stated(text, "by up to ")
  for cut in roughed.cuts {
    expect gauge.gap(triangles, diameter, cut.from.mix(cut.to, 0.5)) >= skin - clip
  }
}

// README.md's job. Wherever finishing rests, roughing has cleared its axis to a layer above its
// tip.
fn check_finishing_is_light(triangles: [Triangle], layering: Layering) {
  case = Case { triangles, choices: Choices { diameter: 6.0 }, layering }
  roughed = blank.rough(case.written(stretch_size: 500, core_count: 1), model_top: 0.0)
  finishing = Plan(Model(triangles), Choices { diameter: 3.0, step: 1.1, stepover: 1.1 }).toolpath
  for index in 0..finishing.raster.position_count() {
    Stop { x, y, z } = finishing.stop(index)
    tip = vec3(to_millimeters(x), to_millimeters(y), to_millimeters(z))
    expect roughed.is_clear_at(tip + vec3(0.0, 0.0, 3.0), diameter: 6.0)
  }
}

test "finishing meets no deep wood beside a wall, whichever way it runs" (seed: u64) {
  var rng = random.new(seed)
  floor = -7.0 - 5.0 * rng.float()
  plate = solids.plate(solids.rectangle(vec2(-10.0, -10.0), vec2(11.0, 11.0)), floor)
  block = solids.block(solids.any_outline(edit rng), floor, top: 0.0)
  check_finishing_is_light(plate + block, Layering { top: 0.0, layer: none, leave: 0.5 })
}

test "finishing meets no deep wood around a model, whatever its outline" (seed: u64) {
  var rng = random.new(seed)
  block = solids.block(solids.any_outline(edit rng), bottom: -7.0 - 5.0 * rng.float(), top: 0.0)
  layering = Layering { top: 0.0, layer: none, leave: 0.5 }
  check_finishing_is_light(block, layering) catch BadOption(:no_margin) {
    // The message advises more than the cutter's radius plus the skin.
    check_finishing_is_light(block, Layering { ..layering, margin: 3.501 })
  }
}

// The machine refuses any rapid move that touches wood, or crosses below the blank or the model.
test "a roughing parks safely with the same cuts, unless the place is too low" (seed: u64) {
  var rng = random.new(seed)
  case = any_case(edit rng)
  model_top = Model(case.triangles).bounds.high.z
  highest = max(model_top, case.layering.top)
  offset = scenes.any_length(edit rng, 0.0001, 100.0) * each(-1.0, 1.0)
  park = Park { x: -20.0, y: 7.5, z: (highest + offset).clamp(-10_000.0, 10_000.0) }
  with_park = Case { ..case, choices: Choices { ..case.choices, park } }
  text = with_park.written(stretch_size: 40, core_count: 2) catch ParkTooLow(_) {
    expect park.z < highest + 0.001
    return
  }

  _ = blank.rough(text, model_top)
  unparked = case.written(stretch_size: 40, core_count: 2)
  expect text.cut_text("M5\n").0 == parked.start_of(unparked, to_millimeters(to_microns(park.z)))
}
