// Some of a model's triangles, with each corner that they share stored once. That takes a sixth of
// the memory, and shows which triangles are neighbors.
import vectors { Vec3 }
import ./geometry { Bounds, Point, Triangle, highest, is_in_range, lowest }
import ./lanes { Lane, Points, lane_count }

// Even if they share nothing, a u16 can number this many triangles' corners and edges, with one
// number to spare.
pub const max_triangles = 21_845

// A binary file's numbers have 32 bits, and a text file's may need 64.
type Storage = single(List<Vec3<F32>>) | double(List<Point>)

// `bounds` is none if a coordinate is out of range.
pub type Mesh {
  points: Storage,
  pub readonly triangles: List<[u16; 3]>,
  pub readonly bounds: Bounds?,
}
  claim if @bounds is some(box) {
    box.is_within_limits()
      and box.is_in_order()
      and every number in 0..@points.count() { box.holds(@points.at(number)) }
  }

spec fn Storage.count(self) -> Int {
  match self {
    :single(points) => points.size
    :double(points) => points.size
  }
}

spec fn Storage.at(self, number: Int) -> Point {
  require 0 <= number < @count()

  match self {
    :single(points) => points[number].to_f64()
    :double(points) => points[number]
  }
}

pub spec fn Mesh.is_inside(self, box: Bounds) -> Bool {
  every number in 0..@points.count() { box.holds(@points.at(number)) }
}

pub fn Mesh.new(triangles: [Triangle]) -> Mesh {
  var welder = Welder<F64>.new(triangles.size)
  for triangle in triangles { welder.add(triangle.a, triangle.b, triangle.c) }
  Mesh {
    bounds: welder.bounds(),
    points: :double(take welder.points),
    triangles: take welder.triangles,
  }
}

pub fn Mesh.of_welder(take welder: Welder<F32>) -> Mesh {
  claim result.triangles == welder.triangles

  Mesh {
    bounds: welder.bounds(),
    points: :single(take welder.points),
    triangles: take welder.triangles,
  }
}

pub fn Mesh.point_count(self) -> Size {
  match @points {
    :single(points) => points.size
    :double(points) => points.size
  }
}

pub inline fn Mesh.point(self, number: u16) -> Point {
  match @points {
    :single(points) => points[number].to_f64()
    :double(points) => points[number]
  }
}

// Returns the point that `number` picks for each lane.
pub inline fn Mesh.gather(self, number: fn(Lane) -> u16) -> Points {
  var gathered = Points {}
  match @points {
    :single(points) => for lane in 0..lane_count {
      gathered.put(lane, points[number(lane)].to_f64())
    }
    :double(points) => for lane in 0..lane_count { gathered.put(lane, points[number(lane)]) }
  }

  gathered
}

pub fn Mesh.triangle(self, index: Size) -> Triangle {
  corners = @triangles[index]
  Triangle { a: @point(corners[0]), b: @point(corners[1]), c: @point(corners[2]) }
}

pub fn Mesh.unwelded(self) -> List<Triangle> { List.filled_by(@triangles.size, i => @triangle(i)) }

// Builds a mesh. `slots` is a hash table of the points' numbers, each plus one.
pub type Welder<T: Float> {
  points: List<Vec3<T>>,
  pub readonly triangles: List<[u16; 3]>,
  slots: List<u16>,
}

pub fn Welder.new<T: Float>(triangle_count: Size) -> Welder<T> {
  require triangle_count <= max_triangles

  var welder = Welder<T> {
    points: [],
    triangles: [],
    slots: List.filled(1 << (3 * triangle_count).bit_width(), 0),
  }

  welder.points.reserve(triangle_count * 2 / 3)
  welder.triangles.reserve_exact(triangle_count)
  welder
}

pub inline fn Welder.add<T: Float>(edit self, a: Vec3<T>, b: Vec3<T>, c: Vec3<T>) {
  // The triangle is added with its own corners, and no earlier one changes.
  claim @triangles.size == old @triangles.size + 1 and (old @triangles).is_prefix_of(@triangles)
  claim @points.size >= old @points.size and identical(@points[..old @points.size], old @points)
  claim @triangles.last() is some(added)
    and @has_at(added[0], a)
    and @has_at(added[1], b)
    and @has_at(added[2], c)

  corners = [@number_of(a), @number_of(b), @number_of(c)]
  @triangles.push(corners)
}

// A NaN isn't equal to itself, and has to be kept so that the model is refused.
spec fn Welder.has_at<T: Float>(self, number: u16, point: Vec3<T>) -> Bool {
  number < @points.size and (@points[number] == point or identical(@points[number], point))
}

// A point that's stored twice changes no height, so a crowded table just stops being searched.
const max_probes = 8

inline fn Welder.number_of<T: Float>(edit self, point: Vec3<T>) -> u16 {
  claim @has_at(result, point)
  claim @points.size >= old @points.size and identical(@points[..old @points.size], old @points)

  first_slot = hash(point.to_f64())
  for probe in 0..max_probes {
    edit slot = @slots[(first_slot + probe) & (@slots.size - 1)]
    if slot == 0 {
      slot = u16(@points.size + 1)
      break
    }

    if @points[slot - 1] == point { return slot - 1 }
  }

  @points.push(point)
  u16(@points.size - 1)
}

inline fn hash(point: Point) -> Int {
  mixed = point.x * 0.754_877_666_246_692_7 + point.y * 0.569_840_290_998_053_2 + point.z
  bits = mixed.bits()
  Int(((bits ^ (bits >> 32)) *% 0x9e37_79b9_7f4a_7c15) >> 48)
}

fn Welder.bounds<T: Float>(self) -> Bounds? {
  claim if result is some(box) {
    box.is_within_limits()
      and box.is_in_order()
      and every stored in @points { box.holds(stored.to_f64()) }
  }

  start = (try @points.first()).to_f64()
  var low = start, high = start
  for done, stored in @points {
    invariant done == 0 or Bounds { low, high }.is_within_limits()
    invariant done > 0 or (identical(low, start) and identical(high, start))
    invariant every i in 0..done { Bounds { low, high }.holds(@points[i].to_f64()) }

    point = stored.to_f64()
    if not is_in_range(point) { return none }
    (low, high) = (lowest(point, low), highest(point, high))
  }

  Bounds { low, high }
}
