// Works out where the ball can be when it rests on an edge or a corner.
//
// A ball that rests on a point leans away from it in some direction, and nothing that's joined to
// the point can rise toward the ball, or the ball would be in that. On a smooth surface this leaves
// a very narrow choice of directions, and in a valley it leaves none. Each neighbor only narrows
// the choice, so a mesh with holes, seams or no neighbors at all still gets the right heights.
import masks
import vectors { Vec3, vec3 }
import ./geometry { Point, higher, highest, lower, lowest }
import ./lanes { Lane, Points, lane_count, lanes_where, zeros }
import ./links { Edge, Neighbors }
import ./mesh { Mesh }

// How far the ball's center is from the point that it touches, in one level direction. A whole
// radius is `full_lean`.
pub type Lean = i16
pub const full_lean = 32_767

// The ball can only rest on the edge from `a` to `b` if its lean to the left is from `least` to
// `most`.
pub data Ridge { a: u16, b: u16, least: Lean, most: Lean }

// The same for a corner, whose ball leans from `left` to `right` in x, and `near` to `far` in y.
pub data Peak { point: u16, left: Lean, right: Lean, near: Lean, far: Lean }

// Every area is taken to be this much wider on each side, in millimeters. That covers rounding, and
// the width of any face that's too steep to be tried (see contact.stet).
pub const margin = 0.0005

// An edge with less than this between its ends, as seen from above, has no direction that rounding
// can be trusted with. Its higher corner holds the cutter up instead.
const shortest_edge = 1e-9

// Returns the edges that the ball could rest on, above the floor.
pub simd fn ridges(mesh: Mesh, edges: [Edge], radius: F64, floor: F64) -> List<Ridge> {
  var found = List.filled(edges.size + lane_count, Ridge { a: 0, b: 0, least: 0, most: 0 })
  var count = 0
  for group in edges.chunks(lane_count) {
    a = mesh.gather(lane => group[min(lane, group.size - 1)].a)
    b = mesh.gather(lane => group[min(lane, group.size - 1)].b)
    first = mesh.gather(lane => group[min(lane, group.size - 1)].wings[0])
    second = mesh.gather(lane => group[min(lane, group.size - 1)].wings[1])

    var least = [i32(0); lane_count], most = [i32(0); lane_count], is_kept = [0; lane_count]
    for lane in 0..lane_count {
      start = a.at(lane)
      span = b.at(lane) - start
      section = Section(span)
      (first_least, first_most) = section.leans(first.at(lane) - start)
      (second_least, second_most) = section.leans(second.at(lane) - start)
      (low, high) = (higher(first_least, second_least), lower(first_most, second_most))
      (least[lane], most[lane]) = (rounded_down(low), rounded_up(high))
      is_exposed = (low - high) * radius <= 2.0 * margin
      is_above = higher(start.z, b.z[lane]) > floor
      is_kept[lane] = if is_exposed & is_above & is_long_enough(span) { 1 } else { 0 }
    }

    for lane, edge in group {
      found[count] = Ridge { a: edge.a, b: edge.b, least: i16(least[lane]), most: i16(most[lane]) }
      count += is_kept[lane]
    }
  }

  copy found[..count]
}

inline fn is_long_enough(span: Point) -> Bool {
  span.x * span.x + span.y * span.y >= shortest_edge * shortest_edge
}

// The plane at right angles to an edge. `left` is level, and both directions have a length of 1.
type Section { left: Point, up: Point }

inline fn Section.new(span: Point) -> Section {
  run_squared = span.x * span.x + span.y * span.y
  per_run = 1.0 / run_squared.sqrt()
  scale = per_run / (run_squared + span.z * span.z).sqrt()
  Section {
    left: vec3(-span.y * per_run, span.x * per_run, 0.0),
    up: vec3(-span.z * span.x, -span.z * span.y, run_squared) * scale,
  }
}

// Returns the least and most lean, as shares of the radius, that keep the ball out of the triangle
// between the edge and `wing`. A wing that's almost on the edge's line has no sure direction.
inline fn Section.leans(self, wing: Point) -> (F64, F64) {
  (left, up) = (wing.x * @left.x + wing.y * @left.y, wing.dot(@up))
  distance_squared = left * left + up * up
  is_sure = distance_squared > 1e-14 * wing.length_squared() + 1e-30
  sine = up / distance_squared.sqrt()
  (
    if is_sure & (left < 0.0) { sine } else { -1.0 },
    if is_sure & (left >= 0.0) { -sine } else { 1.0 },
  )
}

// No lean is more than a radius, so a bound that's beyond one can be brought back.
inline fn rounded_down(share: F64) -> i32 {
  i32((share * F64(full_lean)).floor().to_int_clamped(-full_lean, full_lean))
}

inline fn rounded_up(share: F64) -> i32 {
  i32((share * F64(full_lean)).ceil().to_int_clamped(-full_lean, full_lean))
}

// Returns the corners that the ball could rest on, above the floor.
pub simd fn peaks(mesh: Mesh, neighbors: [Neighbors], floor: F64) -> List<Peak> {
  var found = List<Peak>()
  for index, around in neighbors {
    point = u16(index)
    if mesh.point(point).z > floor and peak_at(mesh, point, around) is some(peak) {
      found.push(peak)
    }
  }

  found
}

// A ball that leans into an edge by this share is still counted, so that rounding breaks no ties.
const tie = 1e-6

// A lean that's this many times further sideways than up is taken to be level.
const level = 1e7

// The directions that a corner allows make a convex cone, each of whose sides is at right angles to
// one edge. Each lane takes one edge, whose side is the directions `up + t * left`, and narrows `t`
// by all the other edges.
inline fn peak_at(mesh: Mesh, point: u16, around: Neighbors) -> Peak? {
  (origin, ends) = (mesh.point(point), mesh.gather(lane => around[lane]))
  var x = zeros, y = zeros, z = zeros, size = zeros, usable: u64 = 0, covered: u64 = 0
  for lane in 0..lane_count {
    span = ends.at(lane) - origin
    is_usable = is_long_enough(span)
    usable |= if is_usable { u64(1) << lane } else { 0 }
    covered |= if (span.x == 0.0) & (span.y == 0.0) & (span.z > 0.0) { u64(1) << lane } else { 0 }
    (x[lane], y[lane], z[lane]) = (span.x, span.y, span.z)
    size[lane] = span.x.abs() + span.y.abs() + span.z.abs()
  }

  if covered != 0 { return none }  // The cutter never goes under an overhang.
  if usable == 0 { return any_lean(point) }

  var low = [-level; lane_count], high = [level; lane_count], others = usable
  while others != 0 {
    other: Lane = masks.first_set_bit(others)
    others = masks.clear_first_set_bit(others)
    edge = vec3(x[other], y[other], z[other])
    for lane in 0..lane_count {
      side = Side(vec3(x[lane], y[lane], z[lane]), size[lane])

      // Adding zero turns -0.0 into 0.0, so that the quotient's sign goes with the tests below.
      across = side.left.x.mul_add(edge.x, side.left.y * edge.y) + 0.0
      limit = (side.size * (tie * size[other]) - side.up.dot(edge)) / across
      low[lane] = if across < 0.0 { higher(limit, low[lane]) } else { low[lane] }
      high[lane] = if across >= 0.0 { lower(limit, high[lane]) } else { high[lane] }
    }
  }

  var sides = usable & lanes_where(lane => low[lane] <= high[lane])
  if sides == 0 { return none }

  var lows = Points {}, highs = Points {}
  for lane in 0..lane_count {
    side = Side(vec3(x[lane], y[lane], z[lane]), size[lane])
    (from, to) = (side.direction(low[lane]), side.direction(high[lane]))
    lows.put(lane, lowest(from, to))
    highs.put(lane, highest(from, to))
  }

  var least = vec3(1.0, 1.0, 1.0), most = -least
  while sides != 0 {
    lane: Lane = masks.first_set_bit(sides)
    sides = masks.clear_first_set_bit(sides)
    (least, most) = (lowest(lows.at(lane), least), highest(highs.at(lane), most))
  }

  peak_between(point, least, most)
}

// `up` and `left` are at right angles to an edge, and are both about `size` long.
type Side { up: Point, left: Point, size: F64 }

inline fn Side.new(span: Point, span_size: F64) -> Side {
  Side {
    up: vec3(-span.z * span.x, -span.z * span.y, span.x * span.x + span.y * span.y),
    left: vec3(-span.y * span_size, span.x * span_size, 0.0),
    size: (span.x.abs() + span.y.abs()) * span_size,
  }
}

inline fn Side.direction(self, t: F64) -> Point {
  toward = @up + @left * t
  toward * (1.0 / toward.length_squared().sqrt())
}

// Takes the box around a cone's corners. Each other direction in the cone is a mix of those, made
// longer. If they're all within d of some point, no mix is shorter than sqrt(1 - d * d).
inline fn peak_between(point: u16, least: Point, most: Point) -> Peak {
  shortest_squared = 1.0 - (most - least).length_squared() / 4.0
  if shortest_squared < 0.01 { return any_lean(point) }
  stretch = 1.0 / shortest_squared.sqrt()
  (low, high) = (lowest(least * stretch, least), highest(most * stretch, most))
  Peak {
    point,
    left: i16(rounded_down(low.x - tie)),
    right: i16(rounded_up(high.x + tie)),
    near: i16(rounded_down(low.y - tie)),
    far: i16(rounded_up(high.y + tie)),
  }
}

fn any_lean(point: u16) -> Peak {
  Peak { point, left: -full_lean, right: full_lean, near: -full_lean, far: full_lean }
}
