// A model is a set of triangles. They needn't join up or face outward.
import parallel
import ./geometry { Bounds, Triangle, is_in_range }
import ./mesh { Mesh }
import ./units { to_microns }

// The triangles are split into meshes, so that each core can work on its own.
pub type Model { pub readonly meshes: List<Mesh>, pub readonly bounds: Bounds }
  // Every corner is inside the bounds, which are in order and within 10 m of the origin.
  claim every part in @meshes { part.is_inside(@bounds) }
  claim @bounds.is_within_limits() and @bounds.is_in_order()

pub type ModelError = empty | out_of_range(triangle_number: Int)

ModelError is Shown {
  fn text(self) -> LogLine {
    match self {
      :empty => "the model has no triangles"
      :out_of_range(n) => "triangle {n} has a coordinate that isn't a number from -10000 to 10000"
    }
  }
}

pub fn Model.new(triangles: [Triangle]) -> Model { Model.of_meshes(split(triangles)) }

pub fn split(triangles: [Triangle]) -> List<Mesh> {
  parallel.map(triangles.chunks(mesh_size(triangles.size)).list(), Mesh.new)
}

// Returns how many triangles to put in each mesh. The seams between meshes cost time later, so
// there are only as many as keep four cores busy.
pub fn mesh_size(triangle_count: Size) -> Size {
  mesh_count = max(triangle_count.ceil_div(mesh.max_triangles).round_up(4), 4)
  max(triangle_count.ceil_div(mesh_count), 1024)
}

// The meshes have the file's triangles in order, and none is empty.
pub fn Model.of_meshes(take meshes: List<Mesh>) -> Model {
  var bounds: Bounds? = none, triangles_before = 0
  for done, part in meshes {
    invariant if bounds is some(so_far) {
      so_far.is_within_limits()
        and so_far.is_in_order()
        and every i in 0..done { meshes[i].is_inside(so_far) }
    } else {
      done == 0
    }

    box = part.bounds else fail ModelError.out_of_range(triangles_before + first_bad(part) + 1)
    bounds = (bounds else box).union(box)
    triangles_before += part.triangles.size
  }

  Model { meshes, bounds: bounds else fail ModelError.empty }
}

fn first_bad(part: Mesh) -> Size {
  part.triangles.find_where(corners => corners.any(corner => not is_in_range(part.point(corner))))
    else panic("a mesh with no bounds has a bad corner")
}

pub fn Model.triangle_count(self) -> Size { @meshes.sum(part => part.triangles.size) }

pub fn Model.triangles(self) -> List<Triangle> { @meshes.flat_map(Mesh.unwelded) }

// Says whether there's a vertex at each corner of the model's rectangle, seen from above and
// rounded to microns.
pub fn Model.reaches_each_corner(self) -> Bool {
  xs = [to_microns(@bounds.low.x), to_microns(@bounds.high.x)]
  ys = [to_microns(@bounds.low.y), to_microns(@bounds.high.y)]
  var reached = Set<(Int, Int)>()
  for part in @meshes {
    for number in 0..part.point_count() {
      point = part.point(u16(number))
      (x, y) = (to_microns(point.x), to_microns(point.y))
      if xs.has(x) and ys.has(y) { reached.add((x, y)) }
    }
  }

  xs.all(x => ys.all(y => reached.has((x, y))))
}

// A mesh usually has about one point for every two triangles. If it has more points than triangles,
// the file's order has parted them from their neighbors, so they're sorted into patches.
pub fn Model.with_neighbors_together(take self) -> Model {
  point_count = @meshes.sum(part => part.point_count())
  if @meshes.size == 1 or point_count * 10 <= @triangle_count() * 11 { return self }

  var places = List<Place>()
  for number, part in @meshes {
    for index in 0..part.triangles.size {
      places.push(Place {
        cell: cell_of(part.triangle(index), @bounds),
        mesh: u32(number),
        index: u16(index),
      })
    }
  }

  places.sort_by_int(place => place.cell)
  meshes = parallel.map(places.chunks(mesh_size(places.size)).list(), patch => {
    Mesh(patch.map(place => @meshes[place.mesh].triangle(place.index)))
  })

  Model.of_meshes(meshes) catch _ { panic("the same triangles make a valid model") }
}

type Place { cell: u32, mesh: u32, index: u16 }

// Finds the triangle's middle on a square grid over the model. The cells are numbered in Morton
// order, with the bits of x and y taking turns, so that sorting by them keeps neighbors together.
fn cell_of(triangle: Triangle, model: Bounds) -> u32 {
  side = (model.high - model.low).xy().max_abs_component()
  if side == 0.0 { return 0 }
  share = ((triangle.a + triangle.b + triangle.c) / 3.0 - model.low).xy() / side
  spread_bits(share.x) | (spread_bits(share.y) << 1)
}

// Returns the first 16 bits of a fraction, with a zero before each.
fn spread_bits(fraction: F64) -> u32 {
  var bits = u32((fraction * 65_536.0).to_int_clamped(0, 65_535))
  bits = (bits | (bits << 8)) & 0x00ff_00ff
  bits = (bits | (bits << 4)) & 0x0f0f_0f0f
  bits = (bits | (bits << 2)) & 0x3333_3333
  (bits | (bits << 1)) & 0x5555_5555
}
