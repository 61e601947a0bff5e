// Why no position in a footprint is skipped.
part of height_map

// Rounding may lose a position that's closer than this to a footprint's side, in millimeters. Every
// footprint is padded by more than that.
const slack = 1e-7

spec fn is_well_between(from: F64, at: F64, to: F64) -> Bool {
  opaque

  -1e9 <= from <= at - slack and at + slack <= to <= 1e9
}

// The position is in the shape's footprint, and not right at its side.
spec fn Footprints.hold(self, shape: Lane, x: F64, y: F64) -> Bool {
  is_well_between(@left[shape], x, @right[shape])
    and is_well_between(@near[shape], y, @far[shape])
    and is_well_between(@start_at(shape, y), x, @end_at(shape, y))
}

// Where a row enters and leaves a footprint.
spec fn Footprints.start_at(self, shape: Lane, y: F64) -> F64 {
  higher(y.mul_add(@shear[shape], @from[shape]), @left[shape])
}

spec fn Footprints.end_at(self, shape: Lane, y: F64) -> F64 {
  lower(y.mul_add(@shear[shape], @to[shape]), @right[shape])
}

// No height has gone down, and none is a NaN.
spec fn is_raised(before: [F64], after: [F64]) -> Bool {
  after.size == before.size and every i in 0..after.size { after[i] >= before[i] }
}

spec fn clears(heights: [F64], index: Int, contact: F64) -> Bool {
  0 <= index < heights.size and not contact > heights[index]
}

spec fn clears_row(
  heights: [F64],
  columns: Axis,
  row: Int,
  y: F64,
  footprints: Footprints,
  shape: Lane,
  contact: fn(Lane, F64, F64) -> F64,
) -> Bool {
  every column in 0..columns.count {
    x = columns.coordinates[column]
    if footprints.hold(shape, x, y) {
      clears(heights, row * columns.count + column, contact(shape, x, y))
    }
  }
}

spec fn clears_rows(
  heights: [F64],
  columns: Axis,
  rows: Axis,
  end: Int,
  footprints: Footprints,
  shape: Lane,
  contact: fn(Lane, F64, F64) -> F64,
) -> Bool {
  every row in 0..min(end, rows.count) {
    clears_row(heights, columns, row, rows.coordinates[row], footprints, shape, contact)
  }
}

spec fn spot_at(columns: Axis, rows: Axis, heights: [F64], column: Int, row: Int) -> Spot {
  require 0 <= column < columns.count, 0 <= row < rows.count

  height = heights.get(row * columns.count + column) else F64.nan()
  Spot { column, row, x: columns.coordinates[column], y: rows.coordinates[row], height }
}

spec fn keeps_reach(
  columns: Axis,
  rows: Axis,
  heights: [F64],
  before: Footprints,
  after: Footprints,
  shape: Lane,
  box: Bounds,
  radius: F64,
) -> Bool {
  every row in 0..rows.count {
    every column in 0..columns.count {
      spot = spot_at(columns, rows, heights, column, row)
      if before.hold(shape, spot.x, spot.y) and spot.is_reached(box, radius) {
        after.hold(shape, spot.x, spot.y)
      }
    }
  }
}

// The scale and the lags lead from the coordinate to its index, and are too small to lose it by
// rounding.
spec fn is_indexed(at: F64, index: Int, scale: F64, least_lag: F64, most_lag: F64) -> Bool {
  0 <= index <= max_axis_size
    and 1e-5 <= scale <= 2e12
    and F64(index) <= scale * 5e4
    and -1e17 <= least_lag <= at * scale - F64(index) <= most_lag <= 1e17
}

spec fn Ranges.include(self, lane: Lane, index: Int) -> Bool {
  has_bit(@occupied, lane) and @first[lane] <= index < @end[lane]
}

proof fn scale_is_moderate(count: Size, first: F64, last: F64, scale: F64) {
  require 0 < count <= max_axis_size, first.abs() <= 20_000.0, last.abs() <= 20_000.0
  require identical(scale, F64(max(count - 1, 1)) / max(last - first, 0.001))

  claim 1e-5 <= scale <= 2e12 and F64(count - 1) <= scale * 5e4
}

proof fn estimates_surround(
  from: F64,
  at: F64,
  to: F64,
  index: Size,
  scale: F64,
  least_lag: F64,
  most_lag: F64,
) {
  require at.abs() <= 20_000.0,
    is_well_between(from, at, to),
    is_indexed(at, index, scale, least_lag, most_lag)

  claim from.mul_add(scale, -most_lag).ceil() <= F64(index)
  claim to.mul_add(scale, 1.0 - least_lag).floor() >= F64(index + 1)

  prove -1e30 <= from.mul_add(scale, -most_lag) < F64(index)
  prove F64(index + 1) < to.mul_add(scale, 1.0 - least_lag) <= 1e30 by {
    lag = at * scale - F64(index)
    prove lag.abs() <= scale * 8e4
    prove (1.0 - lag).abs() <= scale * 2e5
    prove 1.0 - lag <= 1.0 - least_lag <= 2e17
    prove F64(index + 1) < (at + slack).mul_add(scale, 1.0 - lag)
    prove (at + slack).mul_add(scale, 1.0 - lag) <= to.mul_add(scale, 1.0 - least_lag)
  }

  ceiling_is_whole(from.mul_add(scale, -most_lag), index)
  floor_is_whole(to.mul_add(scale, 1.0 - least_lag), index + 1)
}

proof fn ceiling_is_whole(x: F64, limit: Size) {
  require limit <= 1 << 31, -1e30 <= x < F64(limit)

  claim x.ceil() <= F64(limit)

  if x >= -2.0 {
    whole = x.ceil().to_int_clamped(-9, 1 << 32)
    prove F64(whole) == x.ceil()
    prove whole <= limit
  }
}

proof fn floor_is_whole(x: F64, limit: Size) {
  require limit <= 1 << 31, F64(limit) < x <= 1e30

  claim x.floor() >= F64(limit)

  if x <= 4e9 {
    whole = x.floor().to_int_clamped(-9, 1 << 32)
    prove whole >= limit
  }
}

proof fn ends_in_the_axis(axis: Axis, to: F64) {
  claim whole_number(axis.end_index(to)) <= axis.count
}

proof fn range_has_index(axis: Axis, from: F64, to: F64, index: Size) {
  require index < axis.count, is_well_between(from, axis.coordinates[index], to)

  claim whole_number(axis.first_index(from)) <= index < whole_number(axis.end_index(to))
  claim axis.first_index(from) < axis.end_index(to)

  at = axis.coordinates[index]
  prove from <= at <= to
  if index < axis.count - 1 {
    estimates_surround(from, at, to, index, axis.scale, axis.least_lag, axis.most_lag)
  }
}

proof fn stays_between(from: F64, at: F64, to: F64, low: F64, high: F64) {
  require is_well_between(from, at, to), low <= at <= high, at.abs() <= 1e6

  claim is_well_between(higher(low - 1e-6, from), at, lower(high + 1e-6, to))
}
