// The plain version: lowers the cutter at one position, onto every triangle in turn. It's the
// tests' reference, so it must share no geometry with src/.
import vectors { Vec2 }
import /src/geometry { Point, Triangle }

const no_contact = -F64.infinity()

// Returns the height of the cutter's tip.
pub fn tip_height(triangles: [Triangle], diameter: F64, floor: F64, at: Vec2<F64>) -> F64 {
  // A cutter that only brushes a wall slides down it (NOTES.md).
  radius = diameter / 2.0 - 1e-6
  var center = floor + radius
  for triangle in triangles {
    Triangle { a, b, c } = triangle
    center = max(center, on_face(a, b, c, radius, at))
    for (from, to) in [(a, b), (b, c), (c, a)] {
      center = max(center, max(on_corner(from, radius, at), on_edge(from, to, radius, at)))
    }
  }

  center - radius
}

// This and the next two return the height of the ball's center as it touches.
fn on_corner(corner: Point, radius: F64, at: Vec2<F64>) -> F64 {
  rise_squared = radius * radius - (at - corner.xy()).length_squared()
  if rise_squared < 0.0 { no_contact } else { corner.z + rise_squared.sqrt() }
}

// The center is where a vertical line leaves the cylinder around the edge, which is a quadratic.
fn on_edge(from: Point, to: Point, radius: F64, at: Vec2<F64>) -> F64 {
  direction = (to - from).normalize() else return no_contact
  offset = at - from.xy()
  flatness = direction.xy().length_squared()
  ahead = offset.dot(direction.xy())
  discriminant = flatness * radius * radius - offset.cross(direction.xy()).powi(2)
  if flatness == 0.0 or discriminant < 0.0 { return no_contact }

  rise = (ahead * direction.z + discriminant.sqrt()) / flatness
  along = ahead + rise * direction.z
  if 0.0 <= along <= (to - from).length() { from.z + rise } else { no_contact }
}

fn on_face(a: Point, b: Point, c: Point, radius: F64, at: Vec2<F64>) -> F64 {
  normal = (b - a).cross(c - a).normalize() else return no_contact
  up = if normal.z < 0.0 { -normal } else { normal }
  touch = at - up.xy() * radius
  if height_over(a, b, c, touch) is some(z) { z + up.z * radius } else { no_contact }
}

// Returns the height at which a vertical line goes through the triangle, if it does.
pub fn height_over(a: Point, b: Point, c: Point, at: Vec2<F64>) -> F64? {
  (ab, ac, offset) = ((b - a).xy(), (c - a).xy(), at - a.xy())
  area = ab.cross(ac)

  // Seen from above, the triangle may be a line, whose area is only rounding error.
  if area.abs() <= 1e-11 * (ab.length_squared() + ac.length_squared()) { return none }

  (toward_b, toward_c) = (offset.cross(ac) / area, ab.cross(offset) / area)
  if toward_b < 0.0 or toward_c < 0.0 or toward_b + toward_c > 1.0 { return none }
  a.z + toward_b * (b.z - a.z) + toward_c * (c.z - a.z)
}
