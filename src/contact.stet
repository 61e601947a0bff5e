// The contact tests: one triangle against a batch of positions, with a position in each lane of a
// vector. Every height here is that of the ball's center.
//
// The floats have 64 bits, since 32 would leave no digits to spare at a micron in a meter.
import vectors { Vec2, vec2 }
import ./geometry { Bounds, Point, Triangle, higher }

pub const lane_count = 16
type Lane = Int where 0 <= it < lane_count
pub type Lanes = [F64; lane_count]

// Each height starts at the floor, and is raised by every contact that's found above it.
pub data Batch { x: Lanes, y: Lanes, height: Lanes }

// A triangle, with all that can be worked out before the positions are known. Its edges run
// counterclockwise, as seen from above.
pub type Facet { edges: [Edge; 3], plane: Plane }

// A ball that rests on the triangle's plane is at `height` over the first corner, and follows
// `gradient` from there.
type Plane { height: F64, gradient: Vec2<F64> }

// `direction` and `length` are as seen from above, and `slope`, `sine` and `cosine` describe the
// edge's climb. The ball only rests on the face if its center is `face_margin` or more to the left
// of each edge.
type Edge {
  start: Point,
  direction: Vec2<F64>,
  length: F64,
  slope: F64,
  sine: F64,
  cosine: F64,
  face_margin: F64,
}

// A face or an edge that's almost vertical has no direction that rounding can be trusted with, so
// it's left out. Its higher edges or corner hold the cutter up instead, and are at most its width
// away. For a face, that's this share of its length or of 1 mm, so at most 0.0003 mm.
const thinnest_face = 1e-8
const shortest_edge = 1e-9

pub fn Facet.new(triangle: Triangle, radius: F64) -> Facet {
  a = triangle.a
  is_clockwise = (triangle.b - a).xy().cross((triangle.c - a).xy()) < 0.0
  (b, c) = if is_clockwise { (triangle.c, triangle.b) } else { (triangle.b, triangle.c) }
  var edges = [Edge(a, b), Edge(b, c), Edge(c, a)]

  normal = (b - a).cross(c - a)
  longest = max(max(edges[0].length, edges[1].length), max(edges[2].length, shortest_edge))
  if normal.z <= thinnest_face * longest * max(longest, 1.0) {
    return Facet { edges, plane: Plane { height: F64.infinity(), gradient: vec2(0.0, 0.0) } }
  }

  up = normal / normal.length()
  for edit edge in edges { edge.face_margin = radius * edge.direction.cross(up.xy()) }
  Facet { edges, plane: Plane { height: a.z + radius / up.z, gradient: -up.xy() / up.z } }
}

fn Edge.new(start: Point, end: Point) -> Edge {
  span = end - start
  length = span.xy().length()
  face_margin = F64.infinity()
  if length < shortest_edge {
    // No contact falls within a negative length.
    direction = vec2(1.0, 0.0)
    return Edge { start, direction, length: -1.0, slope: 0.0, sine: 0.0, cosine: 0.0, face_margin }
  }

  Edge {
    start,
    direction: span.xy() / length,
    length,
    slope: span.z / length,
    sine: span.z / span.length(),
    cosine: length / span.length(),
    face_margin,
  }
}

// Raises each position that touches the facet's corners, edges or face. `radius` is the one that
// the facet was made for.
pub inline fn Batch.rest_on(edit self, facet: Facet, radius: F64) {
  for side in 0..3 {
    edge = facet.edges[side]
    for lane in 0..lane_count {
      (x, y) = (@x[lane], @y[lane])
      touch = higher(edge.on_corner(x, y, radius), @height[lane])
      @height[lane] = higher(edge.on_edge(x, y, radius), touch)
    }
  }

  for lane in 0..lane_count {
    @height[lane] = higher(facet.on_face(@x[lane], @y[lane]), @height[lane])
  }
}

// A contact that would raise the ball by less than this is skipped. Without it, every triangle of a
// flat area would be tried, since they all tie.
const negligible_rise = 1e-9

// Says whether anything in the box could raise any of the positions.
pub inline fn Batch.reaches_box(self, box: Bounds, radius: F64) -> Bool {
  var reached: u64 = 0
  for lane in 0..lane_count {
    reached |= if @is_in_box(lane, box, radius) { 1 } else { 0 }
  }

  reached != 0
}

// The same for a facet in that box. The ball can't rest higher on it than on its whole plane.
pub inline fn Batch.reaches_facet(self, facet: Facet, box: Bounds, radius: F64) -> Bool {
  var reached: u64 = 0
  for lane in 0..lane_count {
    is_under = facet.on_plane(@x[lane], @y[lane]) > @height[lane] + negligible_rise
    reached |= if is_under & @is_in_box(lane, box, radius) { 1 } else { 0 }
  }

  reached != 0
}

// The shaft counts too, so the box is taken to go down forever.
inline fn Batch.is_in_box(self, lane: Lane, box: Bounds, radius: F64) -> Bool {
  dx = higher(higher(box.low.x - @x[lane], @x[lane] - box.high.x), 0.0)
  dy = higher(higher(box.low.y - @y[lane], @y[lane] - box.high.y), 0.0)
  dz = higher(@height[lane] - (box.high.z - negligible_rise), 0.0)
  dx * dx + dy * dy + dz * dz < radius * radius
}

// Where the ball misses, a contact test gives this or the NaN from a negative square root.
const miss = -F64.infinity()

inline fn Edge.on_corner(self, x: F64, y: F64, radius: F64) -> F64 {
  (dx, dy) = (x - @start.x, y - @start.y)
  @start.z + (radius * radius - dx * dx - dy * dy).sqrt()
}

// The edge's vertical plane cuts a circle out of the ball, and that circle rests on the edge.
inline fn Edge.on_edge(self, x: F64, y: F64, radius: F64) -> F64 {
  left = @distance_left(x, y)
  circle = (radius * radius - left * left).sqrt()
  along = (x - @start.x) * @direction.x + (y - @start.y) * @direction.y + circle * @sine
  height = @start.z + along * @slope + circle * @cosine
  if (along >= 0.0) & (along <= @length) { height } else { miss }
}

inline fn Facet.on_face(self, x: F64, y: F64) -> F64 {
  is_inside = @edges[0].admits(x, y) & @edges[1].admits(x, y) & @edges[2].admits(x, y)
  height = @on_plane(x, y)
  if is_inside { height } else { miss }
}

inline fn Facet.on_plane(self, x: F64, y: F64) -> F64 {
  corner = @edges[0].start
  @plane.height + (x - corner.x) * @plane.gradient.x + (y - corner.y) * @plane.gradient.y
}

inline fn Edge.admits(self, x: F64, y: F64) -> Bool { @distance_left(x, y) >= @face_margin }

inline fn Edge.distance_left(self, x: F64, y: F64) -> F64 {
  (y - @start.y) * @direction.x - (x - @start.x) * @direction.y
}
