// The height of the ball's center at each position of a grid. Each starts at the floor, and is
// raised by every contact that's found above it.
part proofs/height_map

import masks
import vectors { Vec2 }
import ./geometry { Bounds, Rectangle, higher, is_axis, lower }
import ./lanes { Lane, Lanes, lane_count, lanes_where, zeros }
import ./tiles { Indexes, Spot, Tiles }

// For each of a batch of shapes, the area outside which it can't be what the ball rests on. That's
// where a rectangle meets a slanted strip, in which `x - shear * y` is between `from` and `to`.
pub data Footprints {
  left: Lanes = zeros,
  right: Lanes = zeros,
  near: Lanes = zeros,
  far: Lanes = zeros,
  shear: Lanes = zeros,
  from: Lanes = [-F64.infinity(); lane_count],
  to: Lanes = [F64.infinity(); lane_count],
}

// A shape that isn't tried gets an empty rectangle.
pub inline fn Footprints.put_box(
  edit self,
  lane: Lane,
  is_tried: Bool,
  low: Vec2<F64>,
  high: Vec2<F64>,
) {
  empty = Rectangle.empty()
  @left[lane] = if is_tried { low.x } else { empty.left }
  @right[lane] = if is_tried { high.x } else { empty.right }
  @near[lane] = if is_tried { low.y } else { empty.near }
  @far[lane] = if is_tried { high.y } else { empty.far }
}

// Keeps the positions for which `across.dot(position - origin)` is between `from` and `to`. A strip
// that runs almost along x is left to the rectangle.
pub inline fn Footprints.put_strip(
  edit self,
  lane: Lane,
  origin: Vec2<F64>,
  across: Vec2<F64>,
  from: F64,
  to: F64,
) {
  is_slanted = across.x.abs() > 1e-5 * across.y.abs()
  scale = 1.0 / across.x
  shear = -across.y * scale
  offset = origin.x - shear * origin.y
  @shear[lane] = if is_slanted { shear } else { 0.0 }
  @from[lane] = if is_slanted { offset + lower(from * scale, to * scale) } else { -F64.infinity() }
  @to[lane] = if is_slanted { offset + higher(from * scale, to * scale) } else { F64.infinity() }
}

// The padding keeps the positions that are right on the rectangle's sides.
inline fn Footprints.shrink(edit self, lane: Lane, to: Rectangle) {
  claim every other in 0..lane_count {
    every spot: Spot {
      if (old self).hold(other, spot.x, spot.y)
          and (other != lane
            or (spot.is_inside(to) and spot.x.abs() <= 1e6 and spot.y.abs() <= 1e6)) {
        @hold(other, spot.x, spot.y)
      }
    }
  } by {
    if other == lane {
      stays_between(old @left[lane], spot.x, old @right[lane], to.left, to.right)
      stays_between(old @near[lane], spot.y, old @far[lane], to.near, to.far)
    }
  }

  padding = 1e-6
  (@left[lane], @right[lane]) =
    (higher(to.left - padding, @left[lane]), lower(to.right + padding, @right[lane]))
  (@near[lane], @far[lane]) =
    (higher(to.near - padding, @near[lane]), lower(to.far + padding, @far[lane]))
}

pub inline fn Footprints.union(self) -> Rectangle {
  claim every lane in 0..lane_count { result.holds(@rectangle(lane)) }

  var all = Rectangle.empty()
  for lane in 0..lane_count {
    invariant all.has_no_nan() and every done in 0..lane { all.holds(@rectangle(done)) }

    all = all.union(@rectangle(lane))
  }

  all
}

inline fn Footprints.rectangle(self, lane: Lane) -> Rectangle {
  Rectangle { left: @left[lane], right: @right[lane], near: @near[lane], far: @far[lane] }
}

// This is far more than a plan has, and the most that vectors can convert from floats.
const max_axis_size = 1 << 30

// A grid's columns or rows, in rising order. An index is worked out by taking them to be evenly
// spaced, and `least_lag` and `most_lag` allow for how far they aren't. The last is left out of
// that, since a plan's last gap is usually short.
//
// `coordinates` ends with a vector of NaNs, at which nothing makes contact.
type Axis {
  coordinates: List<F64>,
  count: Size,
  last: F64,
  scale: F64,
  least_lag: F64,
  most_lag: F64,
}
  claim 0 < @count <= max_axis_size and @coordinates.size == @count + lane_count
  claim @last == @coordinates[@count - 1] and is_axis(@coordinates[..@count])
  claim every index in 0..@count - 1 {
    is_indexed(@coordinates[index], index, @scale, @least_lag, @most_lag)
  }

fn Axis.new(coordinates: [F64]) -> Axis {
  require 0 < coordinates.size <= max_axis_size
  require every at in coordinates { at.abs() <= 20_000.0 }
  require every i in 1..coordinates.size { coordinates[i - 1] <= coordinates[i] }

  count = coordinates.size
  even = coordinates[..max(count - 1, 1)]
  scale = F64(max(even.size - 1, 1)) / max(even[even.size - 1] - even[0], 0.001)
  proof scale_is_moderate(even.size, even[0], even[even.size - 1], scale)
  var least_lag = F64.infinity(), most_lag = -F64.infinity()
  for index, coordinate in even {
    invariant if index == 0 {
      least_lag == F64.infinity() and most_lag == -F64.infinity()
    } else {
      least_lag.abs() <= 1e17 and most_lag.abs() <= 1e17
    }

    invariant every i in 0..index { least_lag <= even[i] * scale - F64(i) <= most_lag }

    lag = coordinate * scale - F64(index)
    prove lag.abs() <= 1e17
    (least_lag, most_lag) = (lower(lag, least_lag), higher(lag, most_lag))
  }

  var padded = List.filled(count + lane_count, F64.nan())
  padded[..count].copy_from(coordinates)
  prove identical(padded[..count], coordinates)
  prove every i in 0..count - 1 { is_indexed(coordinates[i], i, scale, least_lag, most_lag) }

  Axis { coordinates: padded, count, last: coordinates[count - 1], scale, least_lag, most_lag }
}

inline fn Axis.used(self) -> [F64] { @coordinates[..@count] }

// The indexes from `first_index(a)` up to `end_index(b)` include every coordinate between a and b.
inline fn Axis.first_index(self, from: F64) -> F64 {
  estimate = higher(from.mul_add(@scale, -@most_lag).ceil(), 0.0)
  if from > @last { F64(@count) } else { lower(estimate, F64(@count - 1)) }
}

inline fn Axis.end_index(self, to: F64) -> F64 {
  estimate = higher(to.mul_add(@scale, 1.0 - @least_lag).floor(), 0.0)
  if to >= @last { F64(@count) } else { lower(estimate, F64(@count - 1)) }
}

// For each lane, a range of indexes. `occupied` has a bit for each that isn't empty.
type Ranges { first: [u32; lane_count], end: [u32; lane_count], occupied: u64 }

inline fn Ranges.at(self, lane: Lane) -> Indexes {
  Indexes { first: @first[lane], end: @end[lane] }
}

inline fn Axis.ranges(self, from: Lanes, to: Lanes) -> Ranges {
  claim result.occupied < 256 and every lane in 0..lane_count { result.end[lane] <= @count }
  claim every lane in 0..lane_count {
    every index in 0..@count {
      if is_well_between(from[lane], @coordinates[index], to[lane]) { result.include(lane, index) }
    }
  }

  var first = [u32(0); lane_count], end = [u32(0); lane_count], occupied: u64 = 0
  for lane in 0..lane_count {
    invariant every done in 0..lane {
      first[done] == whole_number(@first_index(from[done]))
        and end[done] == whole_number(@end_index(to[done]))
        and (has_bit(occupied, done) or not @first_index(from[done]) < @end_index(to[done]))
    }

    (first_index, end_index) = (@first_index(from[lane]), @end_index(to[lane]))
    (first[lane], end[lane]) = (whole_number(first_index), whole_number(end_index))
    occupied |= if first_index < end_index { u64(1) << lane } else { 0 }
  }

  prove every lane in 0..lane_count { end[lane] <= @count } by { ends_in_the_axis(self, to[lane]) }
  prove every lane in 0..lane_count {
    every index in 0..@count {
      if is_well_between(from[lane], @coordinates[index], to[lane]) {
        Ranges { first, end, occupied }.include(lane, index)
      }
    }
  } by {
    range_has_index(self, from[lane], to[lane], index)
  }

  Ranges { first, end, occupied }
}

inline fn whole_number(index: F64) -> u32 { u32(index.to_int_clamped(0, max_axis_size)) }

// `heights` has a row for each y, and then one spare vector. `tiles` may be out of date, which only
// makes it rule out less. `wide_work` counts the positions in wide footprints since it was made.
pub type HeightMap {
  columns: Axis,
  rows: Axis,
  pub readonly floor: F64,
  heights: List<F64>,
  tiles: Tiles? = none,
  wide_work: F64 = 0.0,
}
  claim every height in @heights { height >= @floor }
  claim if @tiles is some(summary) { summary.are_under(@columns.used(), @rows.used(), @heights) }

pub fn HeightMap.new(xs: [F64], ys: [F64], floor: F64) -> HeightMap {
  require floor.abs() <= 30_000.0

  claim identical(result.floor, floor)

  heights = List.filled(xs.size * ys.size + lane_count, floor)
  HeightMap { columns: Axis(xs), rows: Axis(ys), floor, heights }
}

pub fn HeightMap.into_heights(take self) -> List<F64> {
  claim every height in result { height >= @floor }

  var heights = take @heights
  heights.truncate(heights.size - lane_count)
  heights
}

// Returns a bit for each footprint that has room for a few tiles.
pub inline fn HeightMap.wide_lanes(self, footprints: Footprints) -> u64 {
  lanes_where(lane => {
    width = higher(footprints.right[lane] - footprints.left[lane], 0.0) * @columns.scale
    width * (footprints.far[lane] - footprints.near[lane]) * @rows.scale > 256.0
  })
}

// Shrinks some footprints to where their shapes, each in its box, could still raise the ball. Under
// a large cutter, a rough or broken surface has wide footprints that nearly all lose to others.
pub inline fn HeightMap.trim(
  edit self,
  edit footprints: Footprints,
  lanes: u64,
  radius: F64,
  box: fn(Lane) -> Bounds,
) {
  claim identical(@heights, old @heights) and identical(@floor, old @floor)

  // A footprint keeps each position where its shape's box is in the cutter.
  claim every shape in 0..lane_count {
    keeps_reach(@columns, @rows, @heights, old footprints, footprints, shape, box(shape), radius)
  }

  columns = @columns.ranges(footprints.left, footprints.right)
  rows = @rows.ranges(footprints.near, footprints.far)
  var shapes = lanes & columns.occupied & rows.occupied
  while shapes != 0 {
    invariant every shape in 0..lane_count {
      keeps_reach(@columns, @rows, @heights, old footprints, footprints, shape, box(shape), radius)
    }

    shape: Lane = masks.first_set_bit(shapes)
    shapes = masks.clear_first_set_bit(shapes)
    (across, along) = (columns.at(shape), rows.at(shape))
    if @tiles is some(summary) {
      reached = summary.within_reach(box(shape), radius, across, along)
      spec before = footprints
      footprints.shrink(shape, reached)
      prove every row in 0..@rows.count {
        every column in 0..@columns.count {
          spot = spot_at(@columns, @rows, @heights, column, row)
          if (old footprints).hold(shape, spot.x, spot.y) and spot.is_reached(box(shape), radius) {
            footprints.hold(shape, spot.x, spot.y)
          }
        }
      } by {
        spec at = spot_at(@columns, @rows, @heights, column, row)
        tiles.each_spot_has_a_tile(summary, @columns.used(), @rows.used(), @heights, at)
        if (old footprints).hold(shape, at.x, at.y) and at.is_reached(box(shape), radius) {
          prove at.is_in(across, along)
          prove at.is_inside(reached)
          prove before.hold(shape, at.x, at.y)
        }
      }

      if reached.left > reached.right { continue }
    }

    @wide_work += F64(across.end - across.first) * F64(along.end - along.first)
  }

  // Making the tiles costs much less than the work that's been counted.
  if @wide_work > 2.0 * F64(@heights.size) {
    (@tiles, @wide_work) = (Tiles(@columns.used(), @rows.used(), @heights), 0.0)
  }
}

// Tries each shape against the positions in its footprint, a vector of them at a time. `contact`
// takes the shape's lane and a position, and returns a NaN or minus infinity for a miss. It's also
// asked about some positions nearby.
pub inline fn HeightMap.raise(
  edit self,
  footprints: Footprints,
  contact: fn(Lane, F64, F64) -> F64,
) {
  claim is_raised(old @heights, @heights)
  claim identical(@columns, old @columns)
    and identical(@rows, old @rows)
    and identical(@floor, old @floor)

  // No position in a shape's footprint is left below its contact with that shape.
  claim every shape in 0..lane_count {
    clears_rows(@heights, @columns, @rows, @rows.count, footprints, shape, contact)
  }

  rows = @rows.ranges(footprints.near, footprints.far)
  columns = @columns.ranges(footprints.left, footprints.right)
  var shapes = rows.occupied & columns.occupied
  prove every shape in 0..lane_count {
    has_bit(shapes, shape) == (has_bit(rows.occupied, shape) and has_bit(columns.occupied, shape))
  }

  while shapes != 0 {
    invariant is_raised(old @heights, @heights)
    invariant every shape in 0..lane_count {
      has_bit(shapes, shape)
        or clears_rows(@heights, @columns, @rows, @rows.count, footprints, shape, contact)
    }

    shape: Lane = masks.first_set_bit(shapes)
    shapes = masks.clear_first_set_bit(shapes)
    raise_rows(edit @heights, @columns, @rows, rows.at(shape), footprints, shape, contact)
  }

  proof if @tiles is some(summary) {
    tiles.tiles_stay_under(summary, @columns.used(), @rows.used(), old @heights, @heights)
  }
}

inline fn raise_rows(
  edit heights: [F64],
  columns: Axis,
  rows: Axis,
  within: Indexes,
  footprints: Footprints,
  shape: Lane,
  contact: fn(Lane, F64, F64) -> F64,
) {
  proved require is_raised(heights, heights) and within.end <= rows.count
  proved require every row in 0..rows.count {
    if is_well_between(footprints.near[shape], rows.coordinates[row], footprints.far[shape]) {
      within.first <= row < within.end
    }
  }

  claim is_raised(old heights, heights)
  claim clears_rows(heights, columns, rows, rows.count, footprints, shape, contact)

  var first_row = within.first
  while first_row < within.end {
    count = min(within.end - first_row, lane_count)
    raise_band(edit heights, columns, rows, first_row, count, footprints, shape, contact)
    first_row += lane_count
  }
}

// A band is up to a vector's worth of rows.
inline fn raise_band(
  edit heights: [F64],
  columns: Axis,
  rows: Axis,
  first_row: Size,
  count: Size,
  footprints: Footprints,
  shape: Lane,
  contact: fn(Lane, F64, F64) -> F64,
) {
  proved require is_raised(heights, heights)
    and count <= lane_count
    and first_row + count <= rows.count

  claim is_raised(old heights, heights)
  claim every row in first_row..first_row + count {
    clears_row(heights, columns, row, rows.coordinates[row], footprints, shape, contact)
  }

  (xs, ys) = (columns.coordinates[..], rows.coordinates[first_row..][..lane_count])
  spans = columns.spans(footprints, shape, ys)
  var pending = spans.occupied & ((1 << count) - 1)
  while pending != 0 {
    invariant is_raised(old heights, heights)
    invariant every row in 0..count {
      has_bit(pending, row)
        or clears_row(heights, columns, first_row + row, ys[row], footprints, shape, contact)
    }

    row: Lane = masks.first_set_bit(pending)
    pending = masks.clear_first_set_bit(pending)
    spec before = heights
    raise_span(
      edit heights,
      (first_row + row) * columns.count,
      xs,
      spans.at(row),
      shape,
      ys[row],
      contact,
    )
    prove clears_row(heights, columns, first_row + row, ys[row], footprints, shape, contact)
    prove every other in 0..count {
      if clears_row(before, columns, first_row + other, ys[other], footprints, shape, contact) {
        clears_row(heights, columns, first_row + other, ys[other], footprints, shape, contact)
      }
    }
  }
}

// Raises some columns of the row that starts at `heights[start]`.
inline fn raise_span(
  edit heights: [F64],
  start: Size,
  xs: [F64],
  within: Indexes,
  shape: Lane,
  y: F64,
  contact: fn(Lane, F64, F64) -> F64,
) {
  proved require is_raised(heights, heights)

  claim is_raised(old heights, heights) and within.end <= xs.size
  claim every column in within.first..within.end {
    clears(heights, start + column, contact(shape, xs[column], y))
  }

  edit line = heights[start..][..xs.size]

  // Most spans take one vector, and this is quicker to start than a `for` is.
  var column = within.first
  loop {
    invariant every done in within.first..column { not contact(shape, xs[done], y) > line[done] }

    raise_vector(edit line, xs, column, shape, y, contact)
    column += lane_count
    if column >= within.end { break }
  }
}

// Finds the columns that one footprint covers, in each of several rows.
inline fn Axis.spans(self, footprints: Footprints, shape: Lane, ys: [F64]) -> Ranges {
  require ys.size == lane_count

  claim every row in 0..lane_count {
    every column in 0..@count {
      if footprints.hold(shape, @coordinates[column], ys[row]) { result.include(row, column) }
    }
  }

  var from = zeros, to = zeros
  shear = footprints.shear[shape]
  for row in 0..lane_count {
    from[row] = higher(ys[row].mul_add(shear, footprints.from[shape]), footprints.left[shape])
    to[row] = lower(ys[row].mul_add(shear, footprints.to[shape]), footprints.right[shape])
  }

  @ranges(from, to)
}

inline fn raise_vector(
  edit line: [F64],
  xs: [F64],
  first: Size,
  shape: Lane,
  y: F64,
  contact: fn(Lane, F64, F64) -> F64,
) {
  // Each position keeps the higher of its height and its contact, and no other changes.
  claim first + lane_count <= xs.size and first + lane_count <= line.size
  claim every column in 0..line.size {
    was = (old line)[column]
    if first <= column < first + lane_count and contact(shape, xs[column], y) > was {
      identical(line[column], contact(shape, xs[column], y))
    } else {
      identical(line[column], was)
    }
  }

  positions = xs[first..first + lane_count]
  edit heights = line[first..first + lane_count]
  var raised = zeros
  for lane in 0..lane_count {
    raised[lane] = higher(contact(shape, positions[lane], y), heights[lane])
  }

  for lane in 0..lane_count { heights[lane] = raised[lane] }
}
