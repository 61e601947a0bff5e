// A coarse summary of a height map, for ruling out many positions with one test.
import masks
import ./geometry { Bounds, Rectangle, higher, lower }
import ./lanes { Lanes, lane_count, lanes_where }

const tile_width = lane_count
const tile_depth = 4

// The tiles in a row are kept in vectors. Each has the range of its positions' x, and the lowest of
// their heights. Spare lanes are too high to be reached.
type TileVector { left: Lanes, right: Lanes, lowest: Lanes }
type TileRow { near: F64, far: F64, vectors: List<TileVector> }
pub type Tiles { rows: List<TileRow> }

// `heights` has a row for each of `ys`.
pub simd fn Tiles.new(xs: [F64], ys: [F64], heights: [F64]) -> Tiles {
  var rows = List<TileRow>(), lowest = List.filled(xs.size, 0.0)
  for first in 0..ys.size by tile_depth {
    end = min(first + tile_depth, ys.size)
    lowest.fill(F64.infinity())
    for row in first..end {
      for column, height in heights.chunk(row, xs.size) {
        lowest[column] = lower(height, lowest[column])
      }
    }

    rows.push(TileRow { near: ys[first], far: ys[end - 1], vectors: tile_vectors(xs, lowest) })
  }

  Tiles { rows }
}

fn tile_vectors(xs: [F64], lowest: [F64]) -> List<TileVector> {
  spare = [F64.infinity(); lane_count]
  count = xs.size.ceil_div(tile_width)
  var vectors =
    List.filled(count.ceil_div(lane_count), TileVector { left: spare, right: spare, lowest: spare })
  for tile in 0..count {
    (columns, lane) = (xs.chunk_up_to(tile, tile_width), tile % lane_count)
    edit vector = vectors[tile / lane_count]
    (vector.left[lane], vector.right[lane]) = (columns[0], columns[columns.size - 1])
    for height in lowest.chunk_up_to(tile, tile_width) {
      vector.lowest[lane] = lower(height, vector.lowest[lane])
    }
  }

  vectors
}

// A range of a grid's columns or rows.
pub data Indexes { first: Size, end: Size }

// A contact that would raise the ball by less than this is skipped. Without it, every part of a
// flat area would be tried, since they all tie.
const negligible_rise = 1e-9

// Returns a rectangle around those of the positions that something in the box could still raise.
// The shaft counts too, so the box is taken to go down forever.
pub inline fn Tiles.within_reach(
  self,
  box: Bounds,
  radius: F64,
  columns: Indexes,
  rows: Indexes,
) -> Rectangle {
  var reached = Rectangle.empty()
  (top, vector_width) = (box.high.z - negligible_rise, tile_width * lane_count)
  for row in @rows[rows.first / tile_depth..rows.end.ceil_div(tile_depth)] {
    dy = higher(higher(box.low.y - row.far, row.near - box.high.y), 0.0)
    for vector in row.vectors[columns.first / vector_width..columns.end.ceil_div(vector_width)] {
      found = lanes_where(lane => {
        dx = higher(higher(box.low.x - vector.right[lane], vector.left[lane] - box.high.x), 0.0)
        dz = higher(vector.lowest[lane] - top, 0.0)
        dx * dx + dz * dz < radius * radius - dy * dy
      })

      if found != 0 {
        (left, right) =
          (vector.left[masks.first_set_bit(found)], vector.right[found.bit_width() - 1])
        reached = reached.union(Rectangle { left, right, near: row.near, far: row.far })
      }
    }
  }

  reached
}
