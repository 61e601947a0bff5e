// Why the tiles only rule out a position that a test of that position would.
part of tiles

// One position of a grid, with the height of the ball's center there.
pub spec data Spot { column: Int, row: Int, x: F64, y: F64, height: F64 }

// The box, lowered by a negligible amount, is in the ball or its shaft.
pub spec fn Spot.is_reached(self, box: Bounds, radius: F64) -> Bool {
  opaque

  (dx, dy) = (outside(@x, box.low.x, box.high.x), outside(@y, box.low.y, box.high.y))
  dz = max(@height - (box.high.z - 1e-9), 0.0)
  is_moderate(@x, box.low.x, box.high.x)
    and is_moderate(@y, box.low.y, box.high.y)
    and is_moderate(@height, box.high.z, radius)
    and dx * dx + dz * dz < radius * radius - dy * dy
}

spec fn outside(at: F64, low: F64, high: F64) -> F64 { max(max(low - at, at - high), 0.0) }

spec fn is_moderate(a: F64, b: F64, c: F64) -> Bool {
  a.abs() <= 1e6 and b.abs() <= 1e6 and c.abs() <= 1e6
}

pub spec fn Spot.is_in(self, columns: Indexes, rows: Indexes) -> Bool {
  columns.first <= @column < columns.end and rows.first <= @row < rows.end
}

pub spec fn Spot.is_inside(self, area: Rectangle) -> Bool {
  area.left <= @x <= area.right and area.near <= @y <= area.far
}

// Each position is in a tile that's no higher than it is.
pub spec fn Tiles.are_under(self, xs: [F64], ys: [F64], heights: [F64]) -> Bool {
  opaque

  every row, y in ys {
    row / tile_depth < @rows.size and @rows[row / tile_depth].is_under(xs, y, heights, row)
  }
}

spec fn TileRow.is_under(self, xs: [F64], y: F64, heights: [F64], row: Int) -> Bool {
  opaque

  @near <= y <= @far and every column, x in xs {
    heights.get(row * xs.size + column) is some(height)
      and has_tile_under(@vectors, column, x, height)
  }
}

pub spec fn Tiles.has_under(self, spot: Spot) -> Bool {
  0 <= spot.row < @rows.size * tile_depth and @rows[spot.row / tile_depth].has_under(spot)
}

spec fn TileRow.has_under(self, spot: Spot) -> Bool {
  @near <= spot.y <= @far and has_tile_under(@vectors, spot.column, spot.x, spot.height)
}

spec fn has_tile_under(tiles: [TileVector], column: Int, x: F64, height: F64) -> Bool {
  0 <= column < tiles.size * vector_width
    and tiles[column / vector_width].is_under(column / tile_width % lane_count, x, height)
}

// The lanes are in order, so a run of them that has this one has its x too.
spec fn TileVector.is_under(self, lane: Int, x: F64, height: F64) -> Bool {
  0 <= lane < lane_count and @lowest[lane] <= height and @surrounds(lane, x)
}

spec fn TileVector.surrounds(self, lane: Int, x: F64) -> Bool {
  opaque

  every other in 0..lane_count {
    (other > lane or @left[other] <= x) and (other < lane or x <= @right[other])
  }
}

// The lane has the tile that starts at the column `first`, or is spare.
spec fn TileVector.has_tile(self, lane: Lane, xs: [F64], lowest: [F64], first: Int) -> Bool {
  end = min(first + tile_width, xs.size)
  if not 0 <= first < end { return @right[lane] == F64.infinity() }
  identical(@left[lane], xs[first])
    and identical(@right[lane], xs[end - 1])
    and is_least(@lowest[lane], lowest, first, end)
}

spec fn are_numbers(heights: [F64]) -> Bool {
  every height in heights { not height.is_nan() }
}

spec fn is_least(found: F64, heights: [F64], first: Int, end: Int) -> Bool {
  opaque

  not found.is_nan() and every i in first..end { 0 <= i < heights.size and not heights[i] < found }
}

spec fn is_under_row(lowest: [F64], heights: [F64], row: Int) -> Bool {
  every column, low in lowest {
    heights.get(row * lowest.size + column) is some(height) and low <= height
  }
}

// Tiles that are out of date are still safe, since heights only rise.
pub proof fn tiles_stay_under(summary: Tiles, xs: [F64], ys: [F64], before: [F64], after: [F64]) {
  require summary.are_under(xs, ys, before)
  require after.size == before.size, every i in 0..after.size { after[i] >= before[i] }

  claim summary.are_under(xs, ys, after)
}

pub proof fn each_spot_has_a_tile(
  summary: Tiles,
  xs: [F64],
  ys: [F64],
  heights: [F64],
  spot: Spot,
) {
  require summary.are_under(xs, ys, heights), 0 <= spot.column < xs.size, 0 <= spot.row < ys.size
  require identical(spot.x, xs[spot.column]), identical(spot.y, ys[spot.row])
  require identical(spot.height, heights.get(spot.row * xs.size + spot.column) else F64.nan())

  claim summary.has_under(spot)
}

proof fn tile_is_under(vector: TileVector, xs: [F64], lowest: [F64], index: Size, column: Int) {
  require is_axis(xs), lowest.size == xs.size, are_numbers(lowest)
  require index * vector_width <= column < min((index + 1) * vector_width, xs.size)
  require every lane in 0..lane_count {
    vector.has_tile(lane, xs, lowest, index * vector_width + lane * tile_width)
  }

  claim vector.is_under(column / tile_width % lane_count, xs[column], lowest[column])

  own = column / tile_width % lane_count
  prove 0 <= column - index * vector_width - own * tile_width < tile_width
}

proof fn its_tile_is_found(row: TileRow, spot: Spot, box: Bounds, radius: F64, found: u64) {
  spec vector = row.vectors[spot.column / vector_width]
  spec dy = gap(box.low.y, box.high.y, row.near, row.far)

  require row.has_under(spot), spot.is_reached(box, radius), found < 1 << lane_count
  require every lane in 0..lane_count {
    has_bit(found, lane) == vector.is_reached(lane, box, radius, dy)
  }

  claim found != 0
    and vector.left[masks.first_set_bit(found)] <= spot.x <= vector.right[found.bit_width() - 1]

  own = spot.column / tile_width % lane_count
  prove vector.left[own] <= spot.x <= vector.right[own]
  range_is_nearer(spot.x, box.low.x, box.high.x, vector.left[own], vector.right[own])
  range_is_nearer(spot.y, box.low.y, box.high.y, row.near, row.far)
  top = box.high.z - negligible_rise
  prove top.abs() <= 2e6
  prove vector.lowest[own] - top <= spot.height - top <= 4e6
  nearer_is_reached(
    vec3(
      gap(box.low.x, box.high.x, vector.left[own], vector.right[own]),
      dy,
      higher(vector.lowest[own] - top, 0.0),
    ),
    vec3(
      outside(spot.x, box.low.x, box.high.x),
      outside(spot.y, box.low.y, box.high.y),
      max(spot.height - top, 0.0),
    ),
    radius,
  )
  prove vector.is_reached(own, box, radius, dy)
  prove has_bit(found, own)
  prove masks.first_set_bit(found) <= own < found.bit_width() <= lane_count
}

proof fn range_is_nearer(at: F64, low: F64, high: F64, from: F64, to: F64) {
  require is_moderate(at, low, high), from <= at <= to

  claim 0.0 <= gap(low, high, from, to) <= outside(at, low, high) <= 4e6

  prove low - to <= low - at <= 4e6 and from - high <= at - high <= 4e6
}

// Rounding keeps numbers in order.
proof fn nearer_is_reached(near: Point, far: Point, radius: F64) {
  require 0.0 <= near.x <= far.x <= 4e6,
    0.0 <= near.y <= far.y <= 4e6,
    0.0 <= near.z <= far.z <= 4e6
  require radius.abs() <= 1e6, far.x * far.x + far.z * far.z < radius * radius - far.y * far.y

  claim near.x * near.x + near.z * near.z < radius * radius - near.y * near.y

  prove near.x * near.x + near.z * near.z <= far.x * far.x + far.z * far.z
  prove radius * radius - far.y * far.y <= radius * radius - near.y * near.y
}
