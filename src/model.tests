import random
import vectors { vec3 }
import ./geometry { Point }
import ./relief

fn with_corner(corner: Point) -> Triangle {
  Triangle { a: vec3(0.0, 0.0, 0.0), b: vec3(1.0, 2.0, 3.0), c: corner }
}

test "the bounds hold every triangle" {
  model = Model([with_corner(vec3(-4.0, 1.0, 1.0)), with_corner(vec3(0.0, 10_000.0, -6.0))])
  expect model.bounds == Bounds { low: vec3(-4.0, 0.0, -6.0), high: vec3(1.0, 10_000.0, 3.0) }
}

test "a coordinate that's too large or isn't a number is refused" {
  bad = each(10_000.001, -10_000.001, F64.nan(), F64.infinity())
  corner = each(vec3(bad, 0.0, 0.0), vec3(0.0, bad, 0.0), vec3(0.0, 0.0, bad))
  expect Model([with_corner(vec3(1.0, 1.0, 1.0)), with_corner(corner)]) fails :out_of_range(2)
}

test "the first bad triangle is named, whichever mesh it's in" {
  var triangles = List.filled(5000, with_corner(vec3(1.0, 1.0, 1.0)))
  expect Model(triangles).triangles() == triangles
  for index in [2600, 2700, 4999] { triangles[index].c.y = F64.nan() }
  expect Model(triangles) fails :out_of_range(2601)
}

test "no mesh is too large" (count: u32) { expect 0 < mesh_size(count) <= mesh.max_triangles }

test "shuffled triangles are put back with their neighbors" {
  var triangles = List.filled_by(50, y => relief.row(50, y)).join([]), rng = random.new(1)
  rng.shuffle(edit triangles)
  model = Model(triangles).with_neighbors_together()
  expect model.meshes.sum(part => part.point_count()) < triangles.size * 6 / 10
  expect model.triangles().sorted_by(middle) == triangles.sorted_by(middle)
}

fn middle(triangle: Triangle) -> (F64, F64) {
  sum = triangle.a + triangle.b + triangle.c
  (sum.x, sum.y)
}

expect Model([]) fails :empty
