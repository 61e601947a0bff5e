// Vectors. In a `simd fn`, a loop over the lanes of these arrays becomes vector instructions.
//
// The floats have 64 bits, since 32 would leave no digits to spare at a micron in a meter.
import vectors { vec3 }
import ./geometry { Point }

pub const lane_count = 8
pub type Lane = Int where 0 <= it < lane_count
pub type Lanes = [F64; lane_count]
pub const zeros: Lanes = [0.0; lane_count]

// A point in each lane.
pub data Points { x: Lanes = zeros, y: Lanes = zeros, z: Lanes = zeros }

pub inline fn Points.all(value: F64) -> Points {
  Points { x: [value; lane_count], y: [value; lane_count], z: [value; lane_count] }
}

pub inline fn Points.at(self, lane: Lane) -> Point { vec3(@x[lane], @y[lane], @z[lane]) }

pub inline fn Points.put(edit self, lane: Lane, point: Point) {
  (@x[lane], @y[lane], @z[lane]) = (point.x, point.y, point.z)
}

// Returns an item for each lane. If the items run out, the spare lanes repeat the last.
pub inline fn batch<T: Plain>(items: [T], index: Size) -> [T; lane_count] {
  claim every lane in 0..lane_count {
    identical(result[lane], items[min(index * lane_count + lane, items.size - 1)])
  }

  rest = items[index * lane_count..]
  var chosen = [rest[rest.size - 1]; lane_count]
  if rest.size >= lane_count {
    chosen.copy_from(rest[..lane_count])
  } else {
    chosen[..rest.size].copy_from(rest)
  }

  chosen
}

// Returns a bit for each lane that passes a test.
pub inline fn lanes_where(test: fn(Lane) -> Bool) -> u64 {
  claim result < 1 << lane_count
    and every lane in 0..lane_count { has_bit(result, lane) == test(lane) }

  var passed: u64 = 0
  for lane in 0..lane_count {
    invariant passed < 1 << lane_count
    invariant every other in 0..lane_count {
      has_bit(passed, other) == (other < lane and test(other))
    }

    passed |= if test(lane) { u64(1) << lane } else { 0 }
  }

  passed
}
