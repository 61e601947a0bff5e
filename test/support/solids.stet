// Builds models with upright walls, from outlines that are seen from above.
import math { tau }
import random { Rng }
import vectors { Vec2, Vec3, vec2 }
import /src/geometry { Triangle }

pub fn rectangle(low: Vec2<F64>, high: Vec2<F64>) -> List<Vec2<F64>> {
  [low, vec2(high.x, low.y), high, vec2(low.x, high.y)]
}

// Its corners are on a circle. The first is at the angle `turn` from the X axis.
pub fn polygon(center: Vec2<F64>, radius: F64, sides: Size, turn: F64) -> List<Vec2<F64>> {
  List.filled_by(sides, corner => {
    angle = turn + tau * F64(corner) / F64(sides)
    center + vec2(angle.cos(), angle.sin()) * radius
  })
}

// It's within 7 mm of the origin along each axis. Half are rectangles with sides along the axes.
pub fn any_outline(edit rng: Rng) -> List<Vec2<F64>> {
  (center, size) = (vec2(rng.float(), rng.float()), 2.0 + 4.0 * rng.float())
  reach = vec2(size, 6.0 * rng.float())
  if rng.chance(0.5) { return rectangle(center - reach, center + reach) }
  polygon(center, size, sides: 3 + rng.below(10), turn: tau * rng.float())
}

// The outline has to be convex.
pub fn plate(outline: [Vec2<F64>], height: F64) -> List<Triangle> {
  corners = outline.map(corner => Vec3.of(corner, height))
  List.filled_by(corners.size - 2, i => {
    Triangle { a: corners[0], b: corners[i + 1], c: corners[i + 2] }
  })
}

// A plate at `top`, with a wall from each of its sides down to `bottom`.
pub fn block(outline: [Vec2<F64>], bottom: F64, top: F64) -> List<Triangle> {
  var triangles = plate(outline, top)
  for index, from in outline {
    to = outline[(index + 1) % outline.size]
    (foot, far_top) = (Vec3.of(from, bottom), Vec3.of(to, top))
    triangles.push(Triangle { a: foot, b: Vec3.of(to, bottom), c: far_top })
    triangles.push(Triangle { a: foot, b: far_top, c: Vec3.of(from, top) })
  }

  triangles
}
