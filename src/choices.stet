// The options that mean the same to `plan` and `rough`, with their defaults.
import ./geometry { Bounds }
import ./parking { Park }
import ./raster { Raster, Span }
import ./units { Distance, Height, Length, Microns, to_microns, typed_or }

// What the user chose, in millimeters.
pub data Choices {
  diameter: Length,
  step: Length? = none,
  stepover: Length? = none,
  floor: Height? = none,
  clearance: Length? = none,
  park: Park? = none,
}

pub const default_clearance = 5.0

// Lays positions over the model's rectangle, with a margin on every side.
pub fn Choices.raster(self, model: Bounds, margin: Size, default_stepover: F64) -> Raster {
  Raster {
    x: Span { low: to_microns(model.low.x), high: to_microns(model.high.x) }.widened(margin),
    y: Span { low: to_microns(model.low.y), high: to_microns(model.high.y) }.widened(margin),
    step: spacing(@step, @diameter / 20.0),
    stepover: spacing(@stepover, default_stepover),
  }
}

pub fn Choices.rounded_floor(self, model: Bounds) -> Microns { typed_or(@floor, model.low.z) }

// The default for a tiny cutter can't be finer than the G-code's last digit.
pub fn spacing(chosen: Length?, fallback: F64) -> Distance {
  typed_or(chosen, max(fallback, 0.001))
}
