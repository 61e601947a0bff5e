// Sets up the finishing passes, from a model and the user's choices.
import ./choices { Choices, default_clearance }
import ./model { Model }
import ./moves { Stop }
import ./parking
import ./raster { Span }
import ./toolpath { Toolpath }
import ./units {
  Distance, Height, Length, Microns, is_rounded, is_rounded_as_typed, to_millimeters,
}

pub type Plan {
  pub readonly toolpath: Toolpath,
  pub readonly diameter: Length,
  pub readonly travel_height: Microns,
  pub readonly park: Stop?,
}

// The blank's top changes no cut, and is only for the cutter to stay above.
pub fn Plan.new(take model: Model, choices: Choices, blank_top: Height? = none) -> Plan {
  // Only a place to park can be refused, and only if it's too low.
  claim if fails {
    choices.park is some(park)
      and (parking.is_too_low(park, model.bounds.high.z)
        or (choices.floor is some(floor) and parking.is_too_low(park, floor))
        or (blank_top is some(top) and parking.is_too_low(park, top)))
  }

  // The cutter parks where the user chose, and never in the model, the floor or the blank.
  claim if succeeds { parking.is_as_chosen(choices.park, result.park) }
  claim if succeeds and result.park is some(park) {
    to_millimeters(park.z) > model.bounds.high.z
      and (if choices.floor is some(floor) { to_millimeters(park.z) > floor })
      and if blank_top is some(top) { to_millimeters(park.z) > top }
  }

  // The cutter travels above the whole model, and above the floor.
  claim if succeeds { to_millimeters(result.travel_height) > model.bounds.high.z }
  claim if succeeds { result.travel_height > result.toolpath.floor }
  claim if succeeds and choices.clearance is some(clearance) {
    clears(result.travel_height, model.bounds.high.z, clearance)
  }

  // It travels above the blank too, if the user gave its top.
  claim if succeeds and blank_top is some(top) {
    to_millimeters(result.travel_height) > top
      and clears(result.travel_height, top, choices.clearance else 5.0)
  }

  // The passes reach each side of the model, to the nearest micron.
  claim if succeeds {
    spans(result.toolpath.raster.x, model.bounds.low.x, model.bounds.high.x)
  }

  claim if succeeds {
    spans(result.toolpath.raster.y, model.bounds.low.y, model.bounds.high.y)
  }

  // The plan has the cutter, the floor and the spacing that the user chose.
  claim if succeeds { result.diameter == choices.diameter }
  claim if succeeds and choices.floor is none {
    is_rounded(model.bounds.low.z, result.toolpath.floor)
  }

  claim if succeeds and choices.floor is some(floor) {
    is_rounded_as_typed(floor, result.toolpath.floor)
  }

  claim if succeeds and choices.step is some(step) {
    is_rounded_as_typed(step, result.toolpath.raster.step)
  }

  claim if succeeds and choices.stepover is some(stepover) {
    is_rounded_as_typed(stepover, result.toolpath.raster.stepover)
  }

  (bounds, diameter) = (model.bounds, choices.diameter)
  raster = choices.raster(bounds, margin: 0, default_stepover: diameter / 10.0)
  floor = choices.rounded_floor(bounds)
  clearance = choices.clearance else default_clearance
  travel_height = travel_height_over(bounds.high.z, blank_top, floor, clearance)
  proof clears_both(travel_height, bounds.high.z, blank_top else bounds.high.z, clearance)

  park = parking.stop_above(choices.park, bounds.high.z, highest_chosen(blank_top, choices.floor))
  Plan { toolpath: Toolpath(model, diameter, raster, floor), diameter, travel_height, park }
}

fn highest_chosen(blank_top: Height?, floor: Height?) -> Height? {
  top = blank_top else return floor
  max(top, floor else top)
}

spec fn spans(span: Span, low: F64, high: F64) -> Bool {
  is_rounded(low, span.low) and is_rounded(high, span.high)
}

// The top and the clearance may each lose half a micron to rounding.
spec fn clears(height: Microns, top: F64, clearance: F64) -> Bool {
  F64(height) >= top * 1000.0 + clearance * 1000.0 - 1.001
}

proof fn clears_both(height: Microns, one: Height, other: Height, clearance: Length) {
  require clears(height, max(one, other), clearance)

  claim clears(height, one, clearance) and clears(height, other, clearance)
}

// Even the least clearance is more than rounding can take off the model's top.
fn travel_height_over(model_top: F64, top: Height?, floor: Microns, clearance: Length) -> Microns {
  spec highest = max(model_top, top else model_top)

  claim to_millimeters(result) > highest and result > floor
  claim clears(result, highest, clearance)

  (rounded, gap) = (units.higher_of(model_top, top), Distance(units.typed_to_microns(clearance)))
  height = Microns(max(rounded, floor) + gap)
  proof clears_when_rounded(height, highest, rounded, clearance, gap)
  height
}

proof fn clears_when_rounded(
  height: Microns,
  top: F64,
  rounded: Microns,
  clearance: Length,
  gap: Distance,
) {
  require units.is_near(top, rounded), is_rounded(clearance, gap), height >= rounded + gap

  claim to_millimeters(height) > top and clears(height, top, clearance)
}
