// Judges by the gauge whether the cutter rests on the model or at the floor, which is rules 1 and 2
// of NOTES.md.
import /src/geometry { Point, Triangle }
import ./gauge

pub type Fault = below_floor | gouges | hovers

// How far a tip may be from resting on the model, and from the floor, in millimeters.
pub table Tolerance | gap: F64 | floor: F64 {
  in_gcode          | 0.001    | 0.0   // the rules' own
  unrounded         | 1e-5     | 1e-9  // for heights that haven't been rounded to microns
}

pub fn fault(
  triangles: [Triangle],
  diameter: F64,
  floor: F64,
  tip: Point,
  tolerance: Tolerance,
) -> Fault? {
  if not tip.z >= floor - tolerance.floor { return :below_floor }

  gap = gauge.gap(triangles, diameter, tip)
  if not gap >= -tolerance.gap { return :gouges }
  if gap > tolerance.gap and not tip.z.is_near(floor, tolerance.floor) { return :hovers }
  none
}
