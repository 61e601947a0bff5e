// Lowers a ball-ended cutter onto a model.
import parallel
import cpu/simd512
import ./boxes { Boxes }
import ./contact { Corners, Edges, Faces }
import ./exposure { Peak, Ridge }
import ./geometry { Rectangle }
import ./height_map { HeightMap }
import ./lanes { batch, lane_count }
import ./links { Links }
import ./mesh { Mesh }
import ./model { Model }

// The ball is treated as this much smaller than it is. Round numbers often put a wall exactly a
// radius away, and rounding would then decide whether the cutter slides down it or hangs on its
// rim.
const brushing_distance = 1e-6

// A cutter of one size, set up over one model. There's a surface for each of the model's meshes.
pub type Cutter {
  pub readonly radius: F64,
  pub readonly floor: F64,
  model: Model,
  surfaces: List<Surface>,
}

// What the ball can rest on. Each of the boxes holds the footprints of one batch.
type Surface {
  ridges: List<Ridge>,
  peaks: List<Peak>,
  face_boxes: Boxes,
  edge_boxes: Boxes,
  corner_boxes: Boxes,
}

pub fn Cutter.new(take model: Model, diameter: F64, floor: F64) -> Cutter {
  claim identical(result.floor, floor)
  claim if 0.001 <= diameter <= 10_000.0 { 0.0 <= result.radius <= 5001.0 }

  radius = diameter / 2.0 - brushing_distance
  grouped = model.with_neighbors_together()
  surfaces = parallel.map(grouped.meshes, mesh => Surface(mesh, radius, floor))
  Cutter { radius, floor, model: grouped, surfaces }
}

simd fn Surface.new(mesh: Mesh, radius: F64, floor: F64) -> Surface {
  simd512.enable()
  Links { edges, neighbors } = Links(mesh, floor)
  ridges = exposure.ridges(mesh, edges, radius, floor)
  peaks = exposure.peaks(mesh, neighbors, floor)
  face_boxes = Boxes.new(mesh.triangles.size.ceil_div(lane_count), index => {
    Faces(mesh, batch(mesh.triangles, index), radius, floor).footprints.union()
  })

  edge_boxes = Boxes.new(ridges.size.ceil_div(lane_count), index => {
    Edges(mesh, batch(ridges, index), radius).footprints.union()
  })

  corner_boxes = Boxes.new(peaks.size.ceil_div(lane_count), index => {
    Corners(mesh, batch(peaks, index), radius).footprints.union()
  })

  Surface { ridges, peaks, face_boxes, edge_boxes, corner_boxes }
}

// Returns the height of the ball's center at each position of a grid, with a row for each of `ys`.
// Both lists are in rising order.
pub fn Cutter.center_heights(self, xs: [F64], ys: [F64]) -> List<F64> {
  claim every center in result { center >= @floor + @radius }

  if xs.is_empty() or ys.is_empty() { return [] }

  area = Rectangle { left: xs[0], right: xs[xs.size - 1], near: ys[0], far: ys[ys.size - 1] }
  var map = HeightMap(xs, ys, @floor + @radius)

  // Faces are the quickest to try, and the higher the ball is, the more of the rest is ruled out.
  for index, mesh in @model.meshes { @rest_on_faces(mesh, @surfaces[index], area, edit map) }
  for index, mesh in @model.meshes { @rest_on_corners(mesh, @surfaces[index], area, edit map) }
  for index, mesh in @model.meshes { @rest_on_edges(mesh, @surfaces[index], area, edit map) }
  map.into_heights()
}

simd fn Cutter.rest_on_faces(
  self,
  mesh: Mesh,
  surface: Surface,
  area: Rectangle,
  edit map: HeightMap,
) {
  claim identical(map.floor, old map.floor)

  surface.face_boxes.search(area, index => {
    faces = Faces(mesh, batch(mesh.triangles, index), @radius, @floor)
    map.raise(faces.footprints, (face, x, y) => faces.contact(face, x, y))
  })
}

simd fn Cutter.rest_on_edges(
  self,
  mesh: Mesh,
  surface: Surface,
  area: Rectangle,
  edit map: HeightMap,
) {
  claim identical(map.floor, old map.floor)

  surface.edge_boxes.search(area, index => {
    edges = Edges(mesh, batch(surface.ridges, index), @radius)
    var footprints = copy edges.footprints
    wide = map.wide_lanes(footprints) & edges.short_lanes()
    if wide != 0 {
      map.trim(edit footprints, wide, @radius, edge => edges.bounds(edge))
    }

    map.raise(footprints, (edge, x, y) => edges.contact(edge, x, y))
  })
}

simd fn Cutter.rest_on_corners(
  self,
  mesh: Mesh,
  surface: Surface,
  area: Rectangle,
  edit map: HeightMap,
) {
  claim identical(map.floor, old map.floor)

  surface.corner_boxes.search(area, index => {
    corners = Corners(mesh, batch(surface.peaks, index), @radius)
    var footprints = copy corners.footprints
    wide = map.wide_lanes(footprints)
    if wide != 0 {
      map.trim(edit footprints, wide, @radius, corner => corners.bounds(corner))
    }

    map.raise(footprints, (corner, x, y) => corners.contact(corner, x, y))
  })
}
