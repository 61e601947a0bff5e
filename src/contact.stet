// The contact tests. A triangle's face, each of its edges and each of its corners is tried against
// a vector of positions at once, and an edge or a corner that triangles share is only tried once.
// Every height here is that of the ball's center.
//
// They're set up in batches, with a face, an edge or a corner in each lane.
import vectors { Vec3, vec2, vec3 }
import ./exposure { Lean, Peak, Ridge, full_lean, rounding_slack }
import ./geometry { Bounds, Point, higher, highest, lower, lowest }
import ./height_map { Footprints }
import ./lanes { Lane, Lanes, Points, lane_count, lanes_where, zeros }
import ./mesh { Mesh }

// Where the ball misses, a contact test gives this or the NaN from a negative square root.
const miss = -F64.infinity()

// A ball that rests on a face's first corner is at `origin`. How far it has gone from there toward
// the third corner is a share `x * third.x + y * third.y`, and it rises by `third.z` on the way.
//
// `second` measures along the side to the second corner, and the third corner is a share `skew` of
// the way along that. On a thin face, the share toward the third corner is mostly rounding. Working
// the other share out from it keeps that error across the face, where it's harmless.
pub type Faces {
  pub readonly footprints: Footprints = Footprints {},
  origin: Points,
  second: Points,
  third: Points,
  skew: Lanes,
}

// A face that's thinner than this, as seen from above, is left out. Its higher edges hold the
// cutter up instead, and are at most its width away.
const thinnest_face = 1e-9

pub inline fn Faces.new(
  mesh: Mesh,
  triangles: [[u16; 3]; lane_count],
  radius: F64,
  floor: F64,
) -> Faces {
  a = mesh.gather(lane => triangles[lane][0])
  b = mesh.gather(lane => triangles[lane][1])
  c = mesh.gather(lane => triangles[lane][2])

  // These are all overwritten, but if they start as zeros the loop isn't vectorized.
  var faces = Faces { origin: a, second: b, third: c, skew: a.x }
  for lane in 0..lane_count {
    start = a.at(lane)
    (u, v) = longer_first(b.at(lane) - start, c.at(lane) - start)
    area = u.x * v.y - u.y * v.x
    (second, third) = (u.xy() * (1.0 / u.xy().length_squared()), vec2(-u.y, u.x) * (1.0 / area))
    skew = second.dot(v.xy())
    gradient = second * u.z + third * (v.z - skew * u.z)
    rise = radius / (1.0 + gradient.length_squared()).sqrt()
    origin = start.xy() - gradient * rise
    faces.origin.put(lane, Vec3.of(origin, start.z + rise))
    faces.second.put(lane, Vec3.of(second, u.z))
    faces.third.put(lane, Vec3.of(third, v.z))
    faces.skew[lane] = skew

    longest = longer_first(u, v - u).0.xy()
    length = higher(longest.length_squared().sqrt(), 1e-9)
    (low, high) =
      (lowest(lowest(u, v), vec3(0.0, 0.0, 0.0)), highest(highest(u, v), vec3(0.0, 0.0, 0.0)))
    is_wide = area.abs() > thinnest_face * length
    is_tried = is_wide & (higher(higher(start.z, b.z[lane]), c.z[lane]) > floor)
    faces.footprints.put_box(
      lane,
      is_tried,
      origin + low.xy() - rounding_slack,
      origin + high.xy() + rounding_slack,
    )

    across = vec2(-longest.y, longest.x)
    (to_second, to_third) = (across.dot(u.xy()), across.dot(v.xy()))
    from = lower(lower(to_second, to_third), 0.0) - rounding_slack * length
    to = higher(higher(to_second, to_third), 0.0) + rounding_slack * length
    faces.footprints.put_strip(lane, origin, across, from, to)
  }

  faces
}

// Compares them as seen from above.
inline fn longer_first(a: Point, b: Point) -> (Point, Point) {
  is_longer = a.xy().length_squared() > b.xy().length_squared()
  (choose(is_longer, a, b), choose(is_longer, b, a))
}

inline fn choose(is_a: Bool, a: Point, b: Point) -> Point {
  vec3(if is_a { a.x } else { b.x }, if is_a { a.y } else { b.y }, if is_a { a.z } else { b.z })
}

pub inline fn Faces.contact(self, face: Lane, x: F64, y: F64) -> F64 {
  (origin, second, third) = (@origin.at(face), @second.at(face), @third.at(face))
  (dx, dy) = (x - origin.x, y - origin.y)
  to_third = dx.mul_add(third.x, dy * third.y)
  to_second = to_third.mul_add(-@skew[face], dx.mul_add(second.x, dy * second.y))
  height = to_second.mul_add(second.z, to_third.mul_add(third.z, origin.z))
  is_inside = (to_second >= 0.0) & (to_third >= 0.0) & (to_second + to_third <= 1.0)
  if is_inside { height } else { miss }
}

// `direction` and `length` are as seen from above, and `direction.z`, `sine` and `cosine` describe
// the edge's climb.
pub type Edges {
  pub readonly footprints: Footprints = Footprints {},
  radius: F64,
  start: Points = Points {},
  direction: Points = Points {},
  length: Lanes = zeros,
  sine: Lanes = zeros,
  cosine: Lanes = zeros,
}

pub inline fn Edges.new(mesh: Mesh, ridges: [Ridge; lane_count], radius: F64) -> Edges {
  var edges = Edges { radius, start: mesh.gather(lane => ridges[lane].a) }
  end = mesh.gather(lane => ridges[lane].b)
  least = leans(radius, lane => ridges[lane].least)
  most = leans(radius, lane => ridges[lane].most)
  for lane in 0..lane_count {
    start = edges.start.at(lane)
    span = end.at(lane) - start
    length = span.xy().length_squared().sqrt()
    direction = span * (1.0 / length)
    cosine = 1.0 / (1.0 + direction.z * direction.z).sqrt()
    sine = direction.z * cosine
    edges.direction.put(lane, direction)
    (edges.length[lane], edges.sine[lane], edges.cosine[lane]) = (length, sine, cosine)

    // The footprint is a rectangle that's lined up with the edge. The ball's center is downhill of
    // the point that it touches, and most of all when it doesn't lean.
    (from, to) = (least[lane] - rounding_slack, most[lane] + rounding_slack)
    largest_shift = -sine * circle(radius, higher(from, lower(to, 0.0)))
    smallest_shift = -sine * circle(radius, higher(-from, to))
    behind = lower(largest_shift, smallest_shift) - rounding_slack
    ahead = higher(largest_shift, smallest_shift) + rounding_slack + length
    (along, left) = (direction, vec3(-direction.y, direction.x, 0.0))
    low = start + lowest(along * behind, along * ahead) + lowest(left * from, left * to)
    high = start + highest(along * behind, along * ahead) + highest(left * from, left * to)
    edges.footprints.put_box(lane, is_tried: true, low.xy(), high.xy())

    is_long = ahead - behind > to - from
    across = vec2(if is_long { left.x } else { along.x }, if is_long { left.y } else { along.y })
    edges.footprints.put_strip(
      lane,
      start.xy(),
      across,
      if is_long { from } else { behind },
      if is_long { to } else { ahead },
    )
  }

  edges
}

// A long edge's box would be mostly empty, and says little about where the edge can reach.
pub inline fn Edges.short_lanes(self) -> u64 { lanes_where(lane => @length[lane] < @radius) }

pub inline fn Edges.bounds(self, edge: Lane) -> Bounds {
  start = @start.at(edge)
  end = start + @direction.at(edge) * @length[edge]
  Bounds { low: lowest(start, end), high: highest(start, end) }
}

// Returns the leans in millimeters.
inline fn leans(radius: F64, lean: fn(Lane) -> Lean) -> Lanes {
  var stored = [i32(0); lane_count], lengths = zeros
  for lane in 0..lane_count { stored[lane] = lean(lane) }
  for lane in 0..lane_count {
    lengths[lane] = F64(stored[lane]) * (radius / F64(full_lean))
  }

  lengths
}

// The radius of the circle that a plane cuts out of the ball, at some distance from its center.
inline fn circle(radius: F64, distance: F64) -> F64 {
  higher(radius * radius - distance * distance, 0.0).sqrt()
}

// The edge's vertical plane cuts a circle out of the ball, and that circle rests on the edge.
pub inline fn Edges.contact(self, edge: Lane, x: F64, y: F64) -> F64 {
  (start, direction) = (@start.at(edge), @direction.at(edge))
  (dx, dy) = (x - start.x, y - start.y)
  left = dx.mul_add(-direction.y, dy * direction.x)
  cut = left.mul_add(-left, @radius * @radius).sqrt()
  along = cut.mul_add(@sine[edge], dx.mul_add(direction.x, dy * direction.y))
  height = cut.mul_add(@cosine[edge], along.mul_add(direction.z, start.z))
  if (along >= 0.0) & (along <= @length[edge]) { height } else { miss }
}

pub type Corners {
  pub readonly footprints: Footprints = Footprints {},
  radius: F64,
  points: Points,
}

pub inline fn Corners.new(mesh: Mesh, peaks: [Peak; lane_count], radius: F64) -> Corners {
  var corners = Corners { radius, points: mesh.gather(lane => peaks[lane].point) }
  left = leans(radius, lane => peaks[lane].left)
  right = leans(radius, lane => peaks[lane].right)
  near = leans(radius, lane => peaks[lane].near)
  far = leans(radius, lane => peaks[lane].far)
  for lane in 0..lane_count {
    at = corners.points.at(lane).xy()
    (low, high) = (at + vec2(left[lane], near[lane]), at + vec2(right[lane], far[lane]))
    corners.footprints.put_box(lane, is_tried: true, low - rounding_slack, high + rounding_slack)
  }

  corners
}

pub inline fn Corners.bounds(self, corner: Lane) -> Bounds {
  Bounds { low: @points.at(corner), high: @points.at(corner) }
}

pub inline fn Corners.contact(self, corner: Lane, x: F64, y: F64) -> F64 {
  point = @points.at(corner)
  (dx, dy) = (x - point.x, y - point.y)
  point.z + dx.mul_add(-dx, dy.mul_add(-dy, @radius * @radius)).sqrt()
}
