// Measures the gap between the cutter and a model. It works from distances and never lowers the
// cutter, so it can catch a mistake that the plain and the fast versions both make.
import vectors { Vec2, Vec3, vec3 }
import /src/geometry { Point, Triangle }

// The gap is negative if the ball, or the shaft above it, is in the model.
pub fn gap(triangles: [Triangle], diameter: F64, tip: Point) -> F64 {
  radius = diameter / 2.0
  center = tip + vec3(0.0, 0.0, radius)
  var nearest = F64.infinity()
  for triangle in triangles {
    Triangle { a, b, c } = triangle
    nearest = min(nearest, axis_to_face(center, a, b, c))
    for (from, to) in [(a, b), (b, c), (c, a)] {
      nearest = min(nearest, min(point_to_edge(center, from, to), shaft_to_edge(center, from, to)))
    }
  }

  nearest - radius
}

fn point_to_edge(point: Point, from: Point, to: Point) -> F64 {
  edge = to - from
  if edge.length_squared() == 0.0 { return (point - from).length() }
  share = ((point - from).dot(edge) / edge.length_squared()).clamp(0.0, 1.0)
  (point - from.mix(to, share)).length()
}

// Measures, as seen from above, to the part of the edge that's higher than the ball's center.
fn shaft_to_edge(center: Point, from: Point, to: Point) -> F64 {
  (low, high) = if from.z < to.z { (from, to) } else { (to, from) }
  if high.z <= center.z { return F64.infinity() }
  start = if low.z < center.z { low.mix(high, (center.z - low.z) / (high.z - low.z)) } else { low }
  point_to_edge(flattened(center), flattened(start), flattened(high))
}

fn flattened(point: Point) -> Point { Vec3.of(point.xy(), 0.0) }

// Returns infinity if the nearest point is on an edge.
fn axis_to_face(center: Point, a: Point, b: Point, c: Point) -> F64 {
  normal = (b - a).cross(c - a).normalize() else return F64.infinity()
  distance = (center - a).dot(normal)
  is_below = distance * normal.z < 0.0
  if is_below and is_enclosed(center, vec3(0.0, 0.0, 1.0), a, b, c) { return 0.0 }
  if is_enclosed(center, normal, a, b, c) { distance.abs() } else { F64.infinity() }
}

// Says whether the point is inside the triangle, looking along `view`. One that's within rounding
// error of an edge is left to that edge.
fn is_enclosed(point: Point, view: Point, a: Point, b: Point, c: Point) -> Bool {
  sides = [(a, b), (b, c), (c, a)].map(((from, to)) => {
    (to - from).normalize_or_zero().cross(point - from).dot(view)
  })

  sides.all(side => side > 1e-10) or sides.all(side => side < -1e-10)
}
