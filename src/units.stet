// Geometry is worked out in millimeters, as floats. What the machine is told is in whole microns,
// so a position in the G-code is exactly the one whose height was found.
import cpu/simd512

// How far anything may be from the origin. Rounding errors grow with size, and up to here they stay
// well under a micron.
pub const max_millimeters = 10_000.0
pub const max_microns = 10_000_000

// What the user may type for an option, in millimeters.
pub type Length = F64 where 0.001 <= it <= max_millimeters, "must be from 0.001 to 10000"
pub type Allowance = F64 where 0.0 <= it <= max_millimeters, "must be from 0 to 10000"
pub type Height = F64 where it.abs() <= max_millimeters, "must be from -10000 to 10000"

// The range has room for the highest model with the largest clearance above it.
pub type Microns = Int where -20_000_000 <= it <= 20_000_000
pub type Packed = i32 where -20_000_000 <= it <= 20_000_000  // the same, for vectors
pub type Distance = Int where 1 <= it <= 10_000_000

// Rounds a length that the user typed. The float for a half such as 2.0035 can be just under it, so
// it's known by being the float that those digits are read as.
pub fn typed_to_microns(millimeters: F64) -> Microns {
  require millimeters.abs() <= max_millimeters

  claim is_rounded_as_typed(millimeters, result)

  nearest = to_microns(millimeters)
  if millimeters.abs() != F64(2 * nearest.abs() + 1) / 2000.0 { return nearest }
  if millimeters < 0.0 { nearest - 1 } else { nearest + 1 }
}

// Rounds an option, or else the length that was worked out in its place.
pub fn typed_or(typed: F64?, fallback: F64) -> Microns {
  claim is_rounded(typed else fallback, result)
  claim if typed is some(length) { is_rounded_as_typed(length, result) }

  if typed is some(length) { typed_to_microns(length) } else { to_microns(fallback) }
}

// Rounds any other length to the nearest micron. A half goes away from zero, since the prover can't
// follow `round_half_even`.
pub fn to_microns(millimeters: F64) -> Microns {
  claim is_rounded(millimeters, result)

  (millimeters * 1000.0).round().to_int(-20_000_000, 20_000_000)
    else panic("lengths are checked where they're read")
}

// The same for many lengths at once, after taking `less` from each.
pub simd fn round_to_microns(millimeters: [F64], less: F64, edit microns: [Packed]) {
  require microns.size == millimeters.size

  claim every i in 0..microns.size { is_rounded(millimeters[i] - less, microns[i]) }

  simd512.enable()
  var out_of_range: u32 = 0
  for i, length in millimeters {
    invariant out_of_range != 0 or every j in 0..i { is_rounded(millimeters[j] - less, microns[j]) }

    rounded = ((length - less) * 1000.0).round()
    out_of_range |= if rounded.abs() <= 20_000_000.0 { 0 } else { 1 }
    microns[i] = i32(rounded.to_int_clamped(-20_000_000, 20_000_000))
    proof rounds_to_nearest(length - less, microns[i])
  }

  if out_of_range != 0 { panic("lengths are checked where they're read") }
}

pub spec fn is_rounded(millimeters: F64, microns: Microns) -> Bool {
  millimeters.abs() <= 20_001.0 and (F64(microns) - millimeters * 1000.0).abs() <= 0.500_001
}

// The length is rounded to the nearest micron, and a typed half has gone away from zero. So 2.0035
// gives 2004. It can't give 2003, which the second part rules out: the length isn't the float for
// `microns` and a half.
pub spec fn is_rounded_as_typed(millimeters: F64, microns: Microns) -> Bool {
  is_rounded(millimeters, microns) and millimeters.abs() != F64(2 * microns.abs() + 1) / 2000.0
}

proof fn rounds_to_nearest(millimeters: F64, microns: Microns) {
  claim if F64(microns) == (millimeters * 1000.0).round() { is_rounded(millimeters, microns) }

  if F64(microns) == (millimeters * 1000.0).round() {
    prove if millimeters >= 20_001.0 { (millimeters * 1000.0).round() >= 20_000_999.0 }
    prove if millimeters <= -20_001.0 { (millimeters * 1000.0).round() <= -20_000_999.0 }
    prove millimeters.abs() <= 20_001.0
  }
}

pub fn to_millimeters(microns: Microns) -> F64 { F64(microns) / 1000.0 }

// Writes a length in millimeters, with three decimals.
pub fn text(microns: Int) -> Text { (F64(microns) / 1000.0).to_fixed(3) }

test to_microns {
  1.2344   => 1234
  1.2346   => 1235
  -1.2346  => -1235
  -0.0625  => -63
  10_000.0 => 10_000_000
}

test typed_to_microns {
  2.0035         => 2004
  -2.0035        => -2004
  2.003499999999 => 2003
  0.0005         => 1
  -0.0004        => 0
  -9999.9995     => -10_000_000
}

test "any half that's typed goes away from zero" (microns: Distance) {
  half = "{text(microns - 1)}5".to_float() else panic("it's a number")
  expect typed_to_microns(half) == microns and typed_to_microns(-half) == -microns
}

test text {
  0           => "0.000"
  -5          => "-0.005"
  -20_000_000 => "-20000.000"
}
