// Works out where the ball can be when it rests on an edge or a corner.
//
// A ball that rests on a point leans away from it in some direction, and nothing that's joined to
// the point can rise toward the ball, or the ball would be in that. On a smooth surface this leaves
// a very narrow choice of directions, and in a valley it leaves none. Each neighbor only narrows
// the choice, so a mesh with holes, seams or no neighbors at all still gets the right heights.
import masks
import vectors { Vec3, vec3 }
import cpu/simd512
import ./geometry { Point, higher, highest, lower, lowest }
import ./lanes { Lane, Lanes, Points, batch, lane_count, lanes_where, zeros }
import ./links { Edge, Neighbors }
import ./mesh { Mesh }

// How far the ball's center is from the point that it touches, in one level direction. A whole
// radius is `full_lean`.
pub type Lean = i16
pub const full_lean = 32_767

// The ball can only rest on the edge from `a` to `b` if its lean to the left is from `least` to
// `most`.
pub data Ridge { a: u16, b: u16, least: Lean, most: Lean }

// The same for a corner, whose ball leans from `left` to `right` in x, and `near` to `far` in y.
pub data Peak { point: u16, left: Lean, right: Lean, near: Lean, far: Lean }

// Every area is taken to be this much wider on each side, in millimeters. That covers rounding, and
// the width of any face that's too thin to be tried (see contact.stet).
pub const rounding_slack = 0.0005

// An edge with less than this between its ends, as seen from above, has no direction that rounding
// can be trusted with. Its higher corner holds the cutter up instead.
const shortest_edge = 1e-9

// Returns the edges that the ball could rest on, above the floor.
pub simd fn ridges(mesh: Mesh, edges: [Edge], radius: F64, floor: F64) -> List<Ridge> {
  simd512.enable()
  var found = List.filled(edges.size + lane_count, Ridge { a: 0, b: 0, least: 0, most: 0 })
  var count = 0
  for index in 0..edges.size.ceil_div(lane_count) {
    group = batch(edges, index)
    a = mesh.gather(lane => group[lane].a)
    b = mesh.gather(lane => group[lane].b)
    first = mesh.gather(lane => group[lane].wings[0])
    second = mesh.gather(lane => group[lane].wings[1])

    var least = [i32(0); lane_count], most = [i32(0); lane_count], is_kept = [0; lane_count]
    for lane in 0..lane_count {
      start = a.at(lane)
      span = b.at(lane) - start
      section = Section(span)
      (first_least, first_most) = section.leans(first.at(lane) - start)
      (second_least, second_most) = section.leans(second.at(lane) - start)
      (low, high) = (higher(first_least, second_least), lower(first_most, second_most))
      (least[lane], most[lane]) = (rounded_down(low), rounded_up(high))
      is_exposed = (low - high) * radius <= 2.0 * rounding_slack
      is_above = higher(start.z, b.z[lane]) > floor
      is_kept[lane] = if is_exposed & is_above & is_long_enough(span) { 1 } else { 0 }
    }

    for lane, edge in edges.chunk_up_to(index, lane_count) {
      found[count] = Ridge { a: edge.a, b: edge.b, least: i16(least[lane]), most: i16(most[lane]) }
      count += is_kept[lane]
    }
  }

  copy found[..count]
}

inline fn is_long_enough(span: Point) -> Bool {
  span.x * span.x + span.y * span.y >= shortest_edge * shortest_edge
}

// The plane at right angles to an edge. `left` is level, and both directions have a length of 1.
type Section { left: Point, up: Point }

inline fn Section.new(span: Point) -> Section {
  run_squared = span.x * span.x + span.y * span.y
  per_run = 1.0 / run_squared.sqrt()
  scale = per_run / (run_squared + span.z * span.z).sqrt()
  Section {
    left: vec3(-span.y * per_run, span.x * per_run, 0.0),
    up: vec3(-span.z * span.x, -span.z * span.y, run_squared) * scale,
  }
}

// Returns the least and most lean, as shares of the radius, that keep the ball out of the triangle
// between the edge and `wing`. A wing that's almost on the edge's line has no sure direction.
inline fn Section.leans(self, wing: Point) -> (F64, F64) {
  (left, up) = (wing.x * @left.x + wing.y * @left.y, wing.dot(@up))
  distance_squared = left * left + up * up
  is_sure = distance_squared > 1e-14 * wing.length_squared() + 1e-30
  sine = up / distance_squared.sqrt()
  (
    if is_sure & (left < 0.0) { sine } else { -1.0 },
    if is_sure & (left >= 0.0) { -sine } else { 1.0 },
  )
}

// No lean is more than a radius, so a bound that's beyond one can be brought back.
inline fn rounded_down(share: F64) -> i32 {
  i32((share * F64(full_lean)).floor().to_int_clamped(-full_lean, full_lean))
}

inline fn rounded_up(share: F64) -> i32 {
  i32((share * F64(full_lean)).ceil().to_int_clamped(-full_lean, full_lean))
}

// Returns the corners that the ball could rest on, above the floor.
pub simd fn peaks(mesh: Mesh, neighbors: [Neighbors], floor: F64) -> List<Peak> {
  simd512.enable()
  var above = List<u16>(), found = List<Peak>()
  for point in 0..neighbors.size {
    if mesh.point(u16(point)).z > floor { above.push(u16(point)) }
  }

  var spokes = [Points {}; lane_count]
  for index in 0..above.size.ceil_div(lane_count) {
    points = batch(above, index)
    count = find_spokes(mesh, points, neighbors, edit spokes)
    cones = Cones(spokes[..count])
    var open = cones.open & ((1 << min(above.size - index * lane_count, lane_count)) - 1)
    while open != 0 {
      lane: Lane = masks.first_set_bit(open)
      open = masks.clear_first_set_bit(open)
      (left, right) = (i16(cones.left[lane]), i16(cones.right[lane]))
      found.push(Peak {
        point: points[lane],
        left,
        right,
        near: i16(cones.near[lane]),
        far: i16(cones.far[lane]),
      })
    }
  }

  found
}

// Finds the edges that lead from the point in each lane, and returns the most that any has. The
// others have spokes of no length.
inline fn find_spokes(
  mesh: Mesh,
  points: [u16; lane_count],
  neighbors: [Neighbors],
  edit spokes: [Points; lane_count],
) -> Size {
  origins = mesh.gather(lane => points[lane])
  for place in 0..lane_count {
    var ends = [u16(0); lane_count]
    for lane in 0..lane_count { ends[lane] = neighbors[points[lane]][place] }
    if ends == points { return place }
    far = mesh.gather(lane => ends[lane])
    for lane in 0..lane_count { spokes[place].put(lane, far.at(lane) - origins.at(lane)) }
  }

  lane_count
}

// The directions that a corner allows make a convex cone. These are the leans at the limits of the
// cone in each lane, and `open` has a bit for each that isn't empty.
type Cones { left: Leans, right: Leans, near: Leans, far: Leans, open: u64 }
type Leans = [i32; lane_count]

// A ball that leans into an edge by this share is still counted, so that rounding breaks no ties.
const tie = 1e-6

// Finds the box around each cone's corners, which are the ends of its sides.
inline fn Cones.new(spokes: [Points]) -> Cones {
  var least = Points.all(1.0), most = Points.all(-1.0), narrowed: u64 = 0, covered: u64 = 0
  for index, spoke in spokes {
    narrowed |= lanes_where(lane => is_long_enough(spoke.at(lane)))
    covered |= lanes_where(
      lane => (spoke.x[lane] == 0.0) & (spoke.y[lane] == 0.0) & (spoke.z[lane] > 0.0)
    )
    (low, high) = side_limits(spokes, index)
    if lanes_where(lane => low[lane] <= high[lane]) == 0 { continue }
    for lane in 0..lane_count {
      side = Side(spoke.at(lane))
      (from, to) = (side.direction(low[lane]), side.direction(high[lane]))

      // A side that's been narrowed to nothing is moved out of the way.
      away = everywhere(if low[lane] <= high[lane] { 0.0 } else { F64.infinity() })
      least.put(lane, lowest(lowest(from, to) + away, least.at(lane)))
      most.put(lane, highest(highest(from, to) - away, most.at(lane)))
    }
  }

  // A corner that's straight below another is under an overhang.
  open = (lanes_where(lane => least.z[lane] <= most.z[lane]) | ~narrowed) & ~covered
  Cones.around(least, most, open)
}

// A lean that's this many times further sideways than up is taken to be level.
const level = 1e7

// Each side of a cone is at right angles to one spoke, in the directions `up + t * left`. Returns
// the range of `t` that the other spokes allow.
inline fn side_limits(spokes: [Points], index: Size) -> (Lanes, Lanes) {
  spoke = spokes[index]
  var low = zeros, high = [level; lane_count]
  for lane in 0..lane_count {
    low[lane] = if is_long_enough(spoke.at(lane)) { -level } else { F64.infinity() }
  }

  for other_index, other in spokes {
    if other_index == index { continue }
    for lane in 0..lane_count {
      (side, edge) = (Side(spoke.at(lane)), other.at(lane))

      // Adding zero turns -0.0 into 0.0, so that the quotient's sign goes with the tests below.
      across = side.left.x.mul_add(edge.x, side.left.y * edge.y) + 0.0
      limit = (side.size * tie * size_of(edge) - side.up.dot(edge)) / across
      counts = is_long_enough(edge)
      low[lane] = if counts & (across < 0.0) { higher(limit, low[lane]) } else { low[lane] }
      high[lane] = if counts & (across >= 0.0) { lower(limit, high[lane]) } else { high[lane] }
    }
  }

  (low, high)
}

inline fn everywhere(length: F64) -> Point { vec3(length, length, length) }

inline fn size_of(span: Point) -> F64 { span.x.abs() + span.y.abs() + span.z.abs() }

// `up` and `left` are at right angles to an edge, and are both about `size` long.
type Side { up: Point, left: Point, size: F64 }

inline fn Side.new(span: Point) -> Side {
  span_size = size_of(span)
  Side {
    up: vec3(-span.z * span.x, -span.z * span.y, span.x * span.x + span.y * span.y),
    left: vec3(-span.y * span_size, span.x * span_size, 0.0),
    size: (span.x.abs() + span.y.abs()) * span_size,
  }
}

inline fn Side.direction(self, t: F64) -> Point {
  toward = @up + @left * t
  toward * (1.0 / toward.length_squared().sqrt())
}

// Each other direction in a cone is a mix of its corners, made longer. If they're all within d of
// some point, no mix is shorter than sqrt(1 - d * d). A cone that's too wide for that to help, or
// that has no corners, allows any lean.
inline fn Cones.around(least: Points, most: Points, open: u64) -> Cones {
  var cones = Cones {
    left: [0; lane_count],
    right: [0; lane_count],
    near: [0; lane_count],
    far: [0; lane_count],
    open,
  }

  for lane in 0..lane_count {
    (low, high) = (least.at(lane), most.at(lane))
    shortest_squared = 1.0 - (high - low).length_squared() / 4.0
    stretch = 1.0 / higher(shortest_squared, 0.01).sqrt()
    slack = everywhere(if shortest_squared > 0.01 { tie } else { F64.infinity() })
    (from, to) = (lowest(low * stretch, low) - slack, highest(high * stretch, high) + slack)
    (cones.left[lane], cones.right[lane]) = (rounded_down(from.x), rounded_up(to.x))
    (cones.near[lane], cones.far[lane]) = (rounded_down(from.y), rounded_up(to.y))
  }

  cones
}
