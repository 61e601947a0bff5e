// Sets up the finishing passes, from a model and the user's choices.
import ./choices { Choices }
import ./model { Model }
import ./raster { Span }
import ./toolpath { Toolpath }
import ./travel { Travel, is_in_the_work }
import ./units { Height, Length, is_rounded, is_rounded_as_typed }

pub type Plan {
  pub readonly toolpath: Toolpath,
  pub readonly diameter: Length,
  pub readonly travel: Travel,
}

// The blank's top changes no cut, and is only for the cutter to stay above.
pub fn Plan.new(take model: Model, choices: Choices, blank_top: Height? = none) -> Plan {
  // Only a place to park can be refused, and only if it's too low.
  claim if fails {
    choices.park is some(park) and is_in_the_work(park, model, choices.floor, blank_top)
  }

  // The cutter travels and parks above the whole model, the floor and any top of the blank.
  claim if succeeds { result.travel.stays_clear(model, choices, blank_top) }
  claim if succeeds { result.travel.height > result.toolpath.floor }

  // The passes reach each side of the model, to the nearest micron.
  claim if succeeds {
    spans(result.toolpath.raster.x, model.bounds.low.x, model.bounds.high.x)
  }

  claim if succeeds {
    spans(result.toolpath.raster.y, model.bounds.low.y, model.bounds.high.y)
  }

  // The plan has the cutter, the floor and the spacing that the user chose.
  claim if succeeds { result.diameter == choices.diameter }
  claim if succeeds and choices.floor is none {
    is_rounded(model.bounds.low.z, result.toolpath.floor)
  }

  claim if succeeds and choices.floor is some(floor) {
    is_rounded_as_typed(floor, result.toolpath.floor)
  }

  claim if succeeds and choices.step is some(step) {
    is_rounded_as_typed(step, result.toolpath.raster.step)
  }

  claim if succeeds and choices.stepover is some(stepover) {
    is_rounded_as_typed(stepover, result.toolpath.raster.stepover)
  }

  (diameter, floor) = (choices.diameter, choices.rounded_floor(model))
  raster = choices.raster(model, margin: 0, default_stepover: diameter / 10.0)
  travel = Travel(model, choices, blank_top, skin: 0)
  Plan { toolpath: Toolpath(model, diameter, raster, floor), diameter, travel }
}

spec fn spans(span: Span, low: F64, high: F64) -> Bool {
  is_rounded(low, span.low) and is_rounded(high, span.high)
}
