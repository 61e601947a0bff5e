// A model is a set of triangles. They needn't join up or face outward.
import parallel
import ./geometry { Bounds, Triangle, is_in_range }
import ./mesh { Mesh }

// The triangles are split into meshes, so that each core can work on its own.
pub type Model { pub readonly meshes: List<Mesh>, pub readonly bounds: Bounds }

pub type ModelError = empty | out_of_range(triangle_number: Int)

ModelError is Shown {
  fn text(self) -> LogLine {
    match self {
      :empty => "the model has no triangles"
      :out_of_range(n) => "triangle {n} has a coordinate that isn't a number from -10000 to 10000"
    }
  }
}

pub fn Model.new(triangles: [Triangle]) -> Model { Model.of_meshes(split(triangles)) }

pub fn split(triangles: [Triangle]) -> List<Mesh> {
  parallel.map(triangles.chunks(mesh_size(triangles.size)).list(), Mesh.new)
}

// Returns how many triangles to put in each mesh. The seams between meshes cost time later, so
// there are only as many as keep four cores busy.
pub fn mesh_size(triangle_count: Size) -> Size {
  mesh_count = max(triangle_count.ceil_div(mesh.max_triangles).round_up(4), 4)
  max(triangle_count.ceil_div(mesh_count), 1024)
}

// The meshes have the file's triangles in order, and none is empty.
pub fn Model.of_meshes(take meshes: List<Mesh>) -> Model {
  var bounds: Bounds? = none, triangles_before = 0
  for part in meshes {
    box = part.bounds else fail ModelError.out_of_range(triangles_before + first_bad(part) + 1)
    bounds = (bounds else box).union(box)
    triangles_before += part.triangles.size
  }

  Model { meshes, bounds: bounds else fail ModelError.empty }
}

fn first_bad(part: Mesh) -> Size {
  part.triangles.find_where(corners => corners.any(corner => not is_in_range(part.point(corner))))
    else panic("a mesh with no bounds has a bad corner")
}

pub fn Model.triangle_count(self) -> Size { @meshes.sum(part => part.triangles.size) }

pub fn Model.triangles(self) -> List<Triangle> { @meshes.flat_map(Mesh.unwelded) }
