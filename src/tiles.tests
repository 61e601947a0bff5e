import random
import vectors { vec3 }

test "every position that a point could raise is within reach" (seed: u64) {
  var rng = random.new(seed)
  xs = List.filled_by(1 + rng.below(150), i => F64(i) / 10.0)
  ys = List.filled_by(1 + rng.below(14), i => F64(i) / 2.0)
  heights = ys.flat_map(y => xs.map(x => x / 4.0 - y / 3.0 + rng.float()))
  (point, radius) = (vec3(rng.float() * 15.0, rng.float() * 7.0, rng.float() * 4.0 - 3.0), 3.0)
  (columns, rows) =
    (Indexes { first: rng.below(xs.size), end: xs.size }, Indexes { first: 0, end: ys.size })
  reached =
    Tiles(xs, ys, heights).within_reach(Bounds { low: point, high: point }, radius, columns, rows)
  for row, y in ys {
    for column in columns.first..columns.end {
      x = xs[column]
      rise = (radius * radius - (x - point.x).powi(2) - (y - point.y).powi(2)).sqrt()
      if point.z + rise > heights[row * xs.size + column] + 1e-8 {
        expect reached.left <= x <= reached.right and reached.near <= y <= reached.far
      }
    }
  }
}

test "a point that only ties with a flat area reaches none of it" {
  (point, all) = (vec3(1.0, 1.0, 0.0), Indexes { first: 0, end: 2 })
  tiles = Tiles([0.0, 1.0], [0.0, 1.0], [3.0; 4])
  expect tiles.within_reach(Bounds { low: point, high: point }, 3.0, all, all) == Rectangle.empty()
}
