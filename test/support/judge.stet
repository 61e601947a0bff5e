// Judges the heights in a scene by rules 1 to 3 of NOTES.md.
import vectors { vec3 }
import /src/cutter { Cutter }
import /src/geometry { Point }
import /src/mesh { Mesh }
import /src/model { Model }
import ./plain
import ./resting
import ./scenes { Scene }

pub type Fault = not_resting(resting.Fault) | differs_from_plain

// Splits the model into meshes of `mesh_size` triangles, and returns the first tip that's wrong.
pub fn first_fault(scene: Scene, mesh_size: Size) -> (Fault, Point)? {
  model = Model.of_meshes(scene.triangles.chunks(mesh_size).map(Mesh.new))
  cutter = Cutter(model, scene.diameter, scene.floor)
  centers = cutter.center_heights(scene.xs, scene.ys)
  for row, y in scene.ys {
    for column, x in scene.xs {
      tip = vec3(x, y, centers[row * scene.xs.size + column] - cutter.radius)
      if fault_at(scene, tip) is some(fault) { return (fault, tip) }
    }
  }

  none
}

// A hundredth of the rules' tolerance, since these heights haven't been rounded to microns.
const tolerance = 1e-5

// On a wall that's almost upright, the last digit of a position moves the cutter a long way up or
// down. So a height may be the plain version's for a diameter that's off by this much.
const diameter_tolerance = 1e-8

fn fault_at(scene: Scene, tip: Point) -> Fault? {
  Scene { triangles, diameter, floor, .. } = scene
  if resting.fault(triangles, diameter, floor, tip, :unrounded) is some(fault) {
    return :not_resting(fault)
  }

  lowest = plain.tip_height(triangles, diameter - diameter_tolerance, floor, tip.xy())
  highest = plain.tip_height(triangles, diameter + diameter_tolerance, floor, tip.xy())
  if not lowest - tolerance <= tip.z <= highest + tolerance { return :differs_from_plain }
  none
}
