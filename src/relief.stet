// A sample model: a rosette in a frame, 100 mm square. The petals are smooth, and the frame has a
// steep inner wall.
import math { pi }
import vectors { Vec2, Vec3, vec2 }
import ./geometry { Point, Triangle }

// The number of squares along a side. With more, a binary STL file couldn't count the triangles.
pub type Cells = Int where 1 <= it <= 46_340, "must be from 1 to 46340"

const side = 100.0

pub fn triangle_count(cells: Cells) -> u32 { u32(2 * cells * cells) }

// Returns the triangles of one row of squares.
pub fn row(cells: Cells, y: Size) -> List<Triangle> {
  var triangles = List<Triangle>()
  for x in 0..cells {
    (near, far) = (vertex(cells, x, y), vertex(cells, x + 1, y + 1))
    triangles.push(Triangle { a: near, b: vertex(cells, x + 1, y), c: far })
    triangles.push(Triangle { a: near, b: far, c: vertex(cells, x, y + 1) })
  }

  triangles
}

// The top is a little under zero, so a machine can be zeroed on the top of the blank.
fn vertex(cells: Cells, x: Size, y: Size) -> Point {
  at = vec2(F64(x), F64(y)) * side / F64(cells)
  Vec3.of(at, thickness(at - side / 2.0) - 10.0)
}

fn thickness(from_center: Vec2<F64>) -> F64 {
  inset = side / 2.0 - from_center.max_abs_component()
  if inset <= 5.0 { return 5.0 + 2.0 * (pi * inset / 5.0).sin() }

  (distance, angle) = (from_center.length(), from_center.y.atan2(from_center.x))
  outer = 5.5 * petals(distance / 43.0, angle)
  inner = 8.0 * petals(distance / 28.0, angle + pi / 8.0)
  boss = 9.5 * dome(distance / 11.0)
  max(outer, max(inner, boss))
}

// Eight rounded petals, each with a vein down its middle. Their tips are at a distance of 1.
fn petals(distance: F64, angle: F64) -> F64 {
  off_center = distance * (4.0 * angle).sin().abs().asin() / 4.0
  vein = 0.25 * (-(off_center / 0.05).powi(2)).exp()
  dome(((distance - 0.55) / 0.45).hypot(off_center / 0.24)) * (1.0 - vein)
}

fn dome(distance: F64) -> F64 {
  if distance < 1.0 { (1.0 - distance * distance).pow(0.7) } else { 0.0 }
}
