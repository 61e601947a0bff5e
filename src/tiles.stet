// A coarse summary of a height map, for ruling out many positions with one test.
part proofs/tiles

import masks
import vectors { vec3 }
import ./geometry { Bounds, Point, Rectangle, higher, is_axis, lower }
import ./lanes { Lane, Lanes, lane_count, lanes_where }

const tile_width = lane_count
const tile_depth = 4
const vector_width = tile_width * lane_count

// The tiles in a row are kept in vectors. Each has the range of its positions' x, and the lowest of
// their heights. Spare lanes are too high to be reached.
type TileVector { left: Lanes, right: Lanes, lowest: Lanes }
type TileRow { near: F64, far: F64, vectors: List<TileVector> }
pub type Tiles { rows: List<TileRow> }

// `heights` has a row for each of `ys`.
pub simd fn Tiles.new(xs: [F64], ys: [F64], heights: [F64]) -> Tiles {
  proved require is_axis(xs) and is_axis(ys) and are_numbers(heights)

  claim result.are_under(xs, ys, heights)

  var rows = List<TileRow>(), lowest = List.filled(xs.size, 0.0)
  for index in 0..ys.size.ceil_div(tile_depth) {
    invariant rows.size == index and lowest.size == xs.size
    invariant every row in 0..min(index * tile_depth, ys.size) {
      rows[row / tile_depth].is_under(xs, ys[row], heights, row)
    }

    (first, end) = (index * tile_depth, min((index + 1) * tile_depth, ys.size))
    find_lowest(heights, first, end, edit lowest)
    tile_row = TileRow { near: ys[first], far: ys[end - 1], vectors: tile_vectors(xs, lowest) }
    rows.push(tile_row)
  }

  Tiles { rows }
}

// Finds each column's lowest height in the rows `first..end`.
inline fn find_lowest(heights: [F64], first: Size, end: Size, edit lowest: [F64]) {
  proved require are_numbers(heights)

  claim every row in first..end { is_under_row(lowest, heights, row) }
  claim are_numbers(lowest)

  lowest.fill(F64.infinity())
  for row in first..end {
    invariant are_numbers(lowest)

    line = heights.chunk(row, lowest.size)
    for column, height in line { lowest[column] = lower(height, lowest[column]) }
  }
}

fn tile_vectors(xs: [F64], lowest: [F64]) -> List<TileVector> {
  proved require is_axis(xs) and lowest.size == xs.size and are_numbers(lowest)

  claim every column, x in xs { has_tile_under(result, column, x, lowest[column]) }

  List.filled_by(xs.size.ceil_div(vector_width), index => TileVector(xs, lowest, index))
}

inline fn TileVector.new(xs: [F64], lowest: [F64], index: Size) -> TileVector {
  proved require is_axis(xs) and lowest.size == xs.size and are_numbers(lowest)

  claim every column in index * vector_width..min((index + 1) * vector_width, xs.size) {
    result.is_under(column / tile_width % lane_count, xs[column], lowest[column])
  } by {
    tile_is_under(result, xs, lowest, index, column)
  }

  spare = [F64.infinity(); lane_count]
  var vector = TileVector { left: spare, right: spare, lowest: spare }
  for lane in 0..lane_count {
    first = index * vector_width + lane * tile_width
    end = min(first + tile_width, xs.size)
    if first < end {
      (vector.left[lane], vector.right[lane]) = (xs[first], xs[end - 1])
      vector.lowest[lane] = least(lowest, first, end)
    }
  }

  vector
}

inline fn least(heights: [F64], first: Size, end: Size) -> F64 {
  claim is_least(result, heights, first, end)

  var found = F64.infinity()
  for height in heights[first..end] { found = lower(height, found) }

  found
}

// A range of a grid's columns or rows.
pub data Indexes { first: Size, end: Size }

// A contact that would raise the ball by less than this is skipped. Without it, every part of a
// flat area would be tried, since they all tie.
const negligible_rise = 1e-9

// Returns a rectangle around those of the positions that something in the box could still raise.
// The shaft counts too, so the box is taken to go down forever.
pub inline fn Tiles.within_reach(
  self,
  box: Bounds,
  radius: F64,
  columns: Indexes,
  rows: Indexes,
) -> Rectangle {
  claim every spot: Spot {
    if @has_under(spot) and spot.is_in(columns, rows) and spot.is_reached(box, radius) {
      spot.is_inside(result)
    }
  }

  var reached = Rectangle.empty()
  for index in rows.first / tile_depth..rows.end.ceil_div(tile_depth) {
    invariant reached.has_no_nan()
    invariant every spot: Spot {
      if @has_under(spot)
          and spot.is_in(columns, rows)
          and spot.is_reached(box, radius)
          and spot.row / tile_depth < index {
        spot.is_inside(reached)
      }
    }

    reached = reached.union(@rows[index].within_reach(box, radius, columns))
  }

  reached
}

inline fn TileRow.within_reach(self, box: Bounds, radius: F64, columns: Indexes) -> Rectangle {
  claim every spot: Spot {
    if @has_under(spot)
        and columns.first <= spot.column < columns.end
        and spot.is_reached(box, radius) {
      spot.is_inside(result)
    }
  }

  var reached = Rectangle.empty()
  dy = gap(box.low.y, box.high.y, @near, @far)
  for index in columns.first / vector_width..columns.end.ceil_div(vector_width) {
    invariant reached.has_no_nan()
    invariant every spot: Spot {
      if @has_under(spot)
          and columns.first <= spot.column < index * vector_width
          and spot.is_reached(box, radius) {
        spot.is_inside(reached)
      }
    }

    vector = @vectors[index]
    found = lanes_where(lane => vector.is_reached(lane, box, radius, dy))
    prove every spot: Spot {
      if @has_under(spot) and spot.column / vector_width == index and spot.is_reached(box, radius) {
        found != 0
          and vector.left[masks.first_set_bit(found)]
            <= spot.x
            <= vector.right[found.bit_width() - 1]
      }
    } by {
      its_tile_is_found(self, spot, box, radius, found)
    }

    if found != 0 {
      (left, right) = (vector.left[masks.first_set_bit(found)], vector.right[found.bit_width() - 1])
      reached = reached.union(Rectangle { left, right, near: @near, far: @far })
    }
  }

  reached
}

inline fn TileVector.is_reached(self, lane: Lane, box: Bounds, radius: F64, dy: F64) -> Bool {
  dx = gap(box.low.x, box.high.x, @left[lane], @right[lane])
  dz = higher(@lowest[lane] - (box.high.z - negligible_rise), 0.0)
  dx * dx + dz * dz < radius * radius - dy * dy
}

// The distance between two ranges.
inline fn gap(low: F64, high: F64, from: F64, to: F64) -> F64 {
  higher(higher(low - to, from - high), 0.0)
}
