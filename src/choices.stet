// The options that mean the same to `plan` and `rough`, with their defaults.
import ./model { Model }
import ./parking { Park }
import ./raster { Raster, Span }
import ./units { Distance, Height, Length, Microns, is_rounded, to_microns, typed_or }

// What the user chose, in millimeters.
pub data Choices {
  diameter: Length,
  step: Length? = none,
  stepover: Length? = none,
  floor: Height? = none,
  clearance: Length? = none,
  park: Park? = none,
}

// Lays positions over the model's rectangle, with a margin on every side.
pub fn Choices.raster(self, model: Model, margin: Size, default_stepover: F64) -> Raster {
  (low, high) = (model.bounds.low, model.bounds.high)
  Raster {
    x: Span { low: to_microns(low.x), high: to_microns(high.x) }.widened(margin),
    y: Span { low: to_microns(low.y), high: to_microns(high.y) }.widened(margin),
    step: spacing(@step, @diameter / 20.0),
    stepover: spacing(@stepover, default_stepover),
  }
}

pub fn Choices.rounded_floor(self, model: Model) -> Microns { typed_or(@floor, model.bounds.low.z) }

pub fn Choices.rounded_clearance(self) -> Distance {
  claim is_rounded(@clearance else 5.0, result)

  typed_or(@clearance, 5.0)
}

// The default for a tiny cutter can't be finer than the G-code's last digit.
pub fn spacing(chosen: Length?, fallback: F64) -> Distance {
  typed_or(chosen, max(fallback, 0.001))
}
