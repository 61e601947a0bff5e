// Sets up a roughing. It follows the toolpath of a cutter that's two skins wider. The real ball has
// the same center as that one, so its tip is one skin higher, and it's a skin away from walls too.
import ./choices { Choices, spacing }
import ./layers { Layer }
import ./model { Model }
import ./moves { Stop }
import ./raster { Span }
import ./toolpath { Toolpath }
import ./travel { Travel }
import ./units {
  Allowance, Distance, Height, Length, Microns, is_rounded, is_rounded_as_typed, to_microns,
  to_millimeters, typed_to_microns,
}

// What the user chose for a roughing alone, in millimeters.
pub data Layering { top: Height, layer: Length?, leave: Allowance, margin: Allowance? = none }

pub type Roughing {
  pub readonly wide_path: Toolpath,
  pub readonly diameter: Length,
  pub readonly top: Microns,
  pub readonly layer_depth: Distance,
  pub readonly skin: Microns,
  pub readonly margin: Microns,
  pub readonly travel: Travel,
}

pub table BadOption | message: LogLine {
  wide_stepover     | "--stepover can't be more than the diameter"
  thick_skin        | "--leave makes the diameter plus two skins more than 10000"
  low_top           | "--top must be above the floor plus the skin"
  no_margin         | "--margin is needed, as the model misses a corner of its rectangle. If there's room, give more than the cutter's radius plus the skin"
  wide_margin       | "--margin takes the rectangle more than 10000 from the origin"
}

// Makes the refusals that don't have to wait for the model.
pub fn check_widths(choices: Choices, leave: Allowance) {
  if choices.stepover is some(stepover) and stepover > choices.diameter {
    fail BadOption.wide_stepover
  }

  if widened(choices.diameter, leave) > units.max_millimeters { fail BadOption.thick_skin }
}

// The diameter of the wider cutter.
fn widened(diameter: Length, leave: Allowance) -> F64 {
  diameter + 2.0 * to_millimeters(typed_to_microns(leave))
}

pub fn Roughing.new(take model: Model, choices: Choices, layering: Layering) -> Roughing {
  require widened(choices.diameter, layering.leave) <= units.max_millimeters

  // The cutter travels above the blank, and above the skin on the model and on the floor.
  claim if succeeds { result.travel.height > result.top }
  claim if succeeds {
    result.travel.height > to_microns(model.bounds.high.z) + result.skin
  }

  claim if succeeds { result.travel.height > result.wide_path.floor + result.skin }

  // It keeps its clearance, and parks above the model, the floor and the blank.
  claim if succeeds { result.travel.stays_clear(model, choices, layering.top) }

  // The roughing has the top, the layer, the skin and the margin that the user chose.
  claim if succeeds {
    is_rounded_as_typed(layering.top, result.top)
      and is_rounded_as_typed(layering.leave, result.skin)
      and is_rounded_as_typed(layering.margin else 0.0, result.margin)
      and if layering.layer is some(layer) { is_rounded_as_typed(layer, result.layer_depth) }
  }

  // Its rectangle is the model's with the margin on every side, and is within the limits.
  claim if succeeds {
    surrounds(result.wide_path.raster.x, model.bounds.low.x, model.bounds.high.x, result.margin)
  }

  claim if succeeds {
    surrounds(result.wide_path.raster.y, model.bounds.low.y, model.bounds.high.y, result.margin)
  }

  diameter = choices.diameter
  (top, skin) = (typed_to_microns(layering.top), typed_to_microns(layering.leave))
  floor = choices.rounded_floor(model)
  if top <= floor + skin { fail BadOption.low_top }

  travel = Travel(model, choices, layering.top, skin)

  // Without a margin, the cutter can't go down beside a round or turned model.
  if layering.margin is none and not model.reaches_each_corner() { fail BadOption.no_margin }
  margin = typed_to_microns(layering.margin else 0.0)
  raster = choices.raster(model, margin, default_stepover: diameter * 0.4)
  if not (is_in_range(raster.x) and is_in_range(raster.y)) { fail BadOption.wide_margin }

  Roughing {
    wide_path: Toolpath(model, widened(diameter, layering.leave), raster, floor),
    diameter,
    top,
    layer_depth: spacing(layering.layer, diameter / 2.0),
    skin,
    margin,
    travel,
  }
}

fn is_in_range(span: Span) -> Bool { max(-span.low, span.high) <= units.max_microns }

spec fn surrounds(span: Span, low: F64, high: F64, margin: Int) -> Bool {
  -10_000_000 <= span.low <= span.low + margin <= span.high - margin <= span.high <= 10_000_000
    and is_rounded(low, span.low + margin)
    and is_rounded(high, span.high - margin)
}

pub fn Roughing.first_layer(self) -> Layer {
  claim result.number == 1 and result.depth == @layer_depth and result.is_under(@top)

  Layer { number: 0, level: @top, depth: @layer_depth }.next()
}

// Returns the positions whose indexes are in `first..end`, at their final heights. Rounding can
// make a height depend on its grid, so the last is found by itself, as a plan's is.
pub fn final_stops(wide_path: Toolpath, skin: Microns, first: Size, end: Size) -> List<Stop> {
  require first < end <= wide_path.raster.position_count()

  // The floor keeps its skin.
  claim every stop in result { stop.z >= wide_path.floor + skin }

  var stops = List<Stop>()
  stops.reserve_exact(end - first)
  wide_path.stretch(first, end - 1).add_stops_to(edit stops)
  stops.push(wide_path.stop(end - 1))
  for edit stop in stops { stop.z += skin }
  stops
}
