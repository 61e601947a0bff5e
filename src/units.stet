// Geometry is worked out in millimeters, as floats. What the machine is told is in whole microns,
// so a position in the G-code is exactly the one whose height was found.
import cpu/simd512

// How far anything may be from the origin. Rounding errors grow with size, and up to here they stay
// well under a micron.
pub const max_millimeters = 10_000.0

// The range has room for the highest model with the largest clearance above it.
pub type Microns = Int where -20_000_000 <= it <= 20_000_000
pub type Packed = i32 where -20_000_000 <= it <= 20_000_000  // the same, for vectors
pub type Distance = Int where 1 <= it <= 10_000_000

// Rounds to the nearest micron.
pub fn to_microns(millimeters: F64) -> Microns {
  (millimeters * 1000.0).round_half_even().to_int(-20_000_000, 20_000_000)
    else panic("lengths are checked where they're read")
}

// The same for many lengths at once, after taking `less` from each.
pub simd fn round_to_microns(millimeters: [F64], less: F64, edit microns: [Packed]) {
  require microns.size == millimeters.size

  simd512.enable()
  var out_of_range: u32 = 0
  for i, length in millimeters {
    rounded = ((length - less) * 1000.0).round_half_even()
    out_of_range |= if rounded.abs() <= 20_000_000.0 { 0 } else { 1 }
    microns[i] = i32(rounded.to_int_clamped(-20_000_000, 20_000_000))
  }

  if out_of_range != 0 { panic("lengths are checked where they're read") }
}

pub fn to_millimeters(microns: Microns) -> F64 { F64(microns) / 1000.0 }

// Writes a length in millimeters, with three decimals.
pub fn text(microns: Microns) -> Text { to_millimeters(microns).to_fixed(3) }

test to_microns {
  1.2344   => 1234
  1.2346   => 1235
  -1.2346  => -1235
  10_000.0 => 10_000_000
}

test text {
  0           => "0.000"
  -5          => "-0.005"
  -20_000_000 => "-20000.000"
}
