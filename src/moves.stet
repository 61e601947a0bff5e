// Decides how the cutter gets from one planned position to the next.
import ./units { Distance, Microns, Packed }

// Where the cutter's tip is.
pub data Stop { x: Microns, y: Microns, z: Microns }

// A move is steep if it rises or falls by more than this many times the distance that it crosses.
const steepest_slope = 2

// A straight move over a steep drop would cut its corner off. Returns the stop to go through
// instead, so that the cutter crosses at the higher of the two heights.
pub fn detour(from: Stop, to: Stop) -> Stop? {
  claim (result is none) == is_gentle(from, to)

  // The cutter never goes sideways below either position, and only goes up or down over one.
  claim if result is some(corner) {
    (is_above(corner, from) and corner.z == to.z) or (is_above(corner, to) and corner.z == from.z)
  }

  run = max((to.x - from.x).abs(), (to.y - from.y).abs())
  if to.z - from.z > steepest_slope * run { return Stop { ..from, z: to.z } }
  if from.z - to.z > steepest_slope * run { return Stop { ..to, z: from.z } }
  none
}

// Says whether a move along x has a detour, in a way that suits vectors.
pub inline fn is_steep(from_x: Packed, from_z: Packed, to_x: Packed, to_z: Packed) -> Bool {
  claim result != is_gentle(Stop { x: from_x, y: 0, z: from_z }, Stop { x: to_x, y: 0, z: to_z })

  (to_z - from_z).abs() > steepest_slope * (to_x - from_x).abs()
}

spec fn is_above(high: Stop, low: Stop) -> Bool {
  high.x == low.x and high.y == low.y and high.z >= low.z
}

spec fn is_gentle(from: Stop, to: Stop) -> Bool {
  (to.z - from.z).abs() <= 2 * max((to.x - from.x).abs(), (to.y - from.y).abs())
}

// How far the cutter may be into the model at a planned position, in millimeters.
const rounding_tolerance = 0.001

// Returns how far a move can take the cutter into the model, or none if the step is so long that
// the cutter could go right through something.
//
// The ball is clear at both ends of a move. So the worst that it can meet is a point halfway along,
// in the crease between those two balls, on the longest move that has no detour.
pub fn deepest_clip(diameter: F64, step: Distance) -> Microns? {
  radius = diameter / 2.0
  clear_radius = radius - rounding_tolerance
  half_move = units.to_millimeters(step) * F64(steepest_slope).hypot(1.0) / 2.0
  if half_move >= clear_radius { return none }
  crease = (clear_radius * clear_radius - half_move * half_move).sqrt()
  units.to_microns(((radius - crease) * 1000.0).ceil() / 1000.0)
}
