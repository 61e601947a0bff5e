// Builds models with upright walls, from outlines that are seen from above.
import vectors { Vec2, Vec3, vec2 }
import /src/geometry { Triangle }

pub fn rectangle(low: Vec2<F64>, high: Vec2<F64>) -> List<Vec2<F64>> {
  [low, vec2(high.x, low.y), high, vec2(low.x, high.y)]
}

// The outline has to be convex.
pub fn plate(outline: [Vec2<F64>], height: F64) -> List<Triangle> {
  corners = outline.map(corner => Vec3.of(corner, height))
  List.filled_by(corners.size - 2, i => {
    Triangle { a: corners[0], b: corners[i + 1], c: corners[i + 2] }
  })
}

// A plate at `top`, with a wall from each of its sides down to `bottom`.
pub fn block(outline: [Vec2<F64>], bottom: F64, top: F64) -> List<Triangle> {
  var triangles = plate(outline, top)
  for index, from in outline {
    to = outline[(index + 1) % outline.size]
    (foot, far_top) = (Vec3.of(from, bottom), Vec3.of(to, top))
    triangles.push(Triangle { a: foot, b: Vec3.of(to, bottom), c: far_top })
    triangles.push(Triangle { a: foot, b: far_top, c: Vec3.of(from, top) })
  }

  triangles
}
