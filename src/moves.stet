// Decides how the cutter gets from one planned position to the next.
import ./units { Distance, Microns, Packed }

// Where the cutter's tip is.
pub data Stop { x: Microns, y: Microns, z: Microns }

pub fn Stop.swapped(self) -> Stop { Stop { x: @y, y: @x, z: @z } }

// A move is steep if it rises or falls by more than this many times the distance that it crosses.
const steepest_slope = 2

// A straight move over a steep drop would cut its corner off. Returns the stop to go through
// instead, so that the cutter crosses at the higher of the two heights.
pub fn detour(from: Stop, to: Stop) -> Stop? {
  claim (result is none) == is_gentle(from, to)

  // The cutter never goes sideways below either position, and only goes up or down over one.
  claim if result is some(corner) {
    (is_above(corner, from) and corner.z == to.z) or (is_above(corner, to) and corner.z == from.z)
  }

  run = max((to.x - from.x).abs(), (to.y - from.y).abs())
  if to.z - from.z > steepest_slope * run { return Stop { ..from, z: to.z } }
  if from.z - to.z > steepest_slope * run { return Stop { ..to, z: from.z } }
  none
}

// Says whether a move along x has a detour, in a way that suits vectors.
pub inline fn is_steep(from_x: Packed, from_z: Packed, to_x: Packed, to_z: Packed) -> Bool {
  claim result != is_gentle(Stop { x: from_x, y: 0, z: from_z }, Stop { x: to_x, y: 0, z: to_z })

  (to_z - from_z).abs() > steepest_slope * (to_x - from_x).abs()
}

spec fn is_above(high: Stop, low: Stop) -> Bool {
  high.x == low.x and high.y == low.y and high.z >= low.z
}

spec fn is_gentle(from: Stop, to: Stop) -> Bool {
  (to.z - from.z).abs() <= 2 * max((to.x - from.x).abs(), (to.y - from.y).abs())
}

// How far the cutter may be into the model at a planned position, in millimeters.
const rounding_tolerance = 0.001

// How many steps long a move with no detour can be.
const longest_move = F64(steepest_slope).hypot(1.0)

// Returns how far a move can take the cutter into the model, or none if the step is so long that
// the cutter could go right through something.
//
// The ball is clear at both ends of a move. So the worst that it can meet is a point halfway along,
// in the crease between those two balls, on the longest move that has no detour.
pub fn deepest_clip(diameter: F64, step: Distance) -> Microns? {
  require 0.0 <= diameter <= 10_000.0

  // The depth reaches down to the crease, and is less than a micron past it.
  claim match (crease_radius(diameter, step), result) {
    (some(crease), some(depth)) =>
      -1e-6 <= F64(depth) - (diameter / 2.0 - crease) * 1000.0 <= 1.000_001
    (none, none) => true
    else => false
  }

  crease = try crease_radius(diameter, step)
  ((diameter / 2.0 - crease) * 1000.0).ceil().to_int(0, 20_000_000)
    else panic("the crease is inside the ball")
}

// Returns how far the crease is from the line of the move, or none if the two balls don't meet.
fn crease_radius(diameter: F64, step: Distance) -> F64? {
  spec clear = diameter / 2.0 - 0.001
  spec run = units.to_millimeters(step)

  require 0.0 <= diameter <= 10_000.0

  // On a move that climbs 2 in 1, the crease is 0.001 mm into the ball at either end.
  claim if result is some(crease) {
    0.0 <= crease <= 5000.0
      and (crease * crease + 1.25 * run * run - clear * clear).abs() <= 1e-13 * clear * clear
  } else {
    clear < 1.118_034 * run
  }

  clear_radius = diameter / 2.0 - rounding_tolerance
  half_move = units.to_millimeters(step) * longest_move / 2.0
  if half_move >= clear_radius { return none }
  prove half_move * half_move <= clear_radius * clear_radius
  (clear_radius * clear_radius - half_move * half_move).sqrt()
}
