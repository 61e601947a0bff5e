import random
import vectors { vec3 }
import /test/support/shapes { Shape }
import ./relief

test "a mesh keeps its triangles" (seed: u64, kinds: List<Shape>) {
  var rng = random.new(seed)
  triangles = shapes.any_triangles(edit rng, kinds)
  expect Mesh(triangles).unwelded() == triangles
}

test "shared corners are stored once" {
  expect Mesh(List.filled_by(20, y => relief.row(20, y)).join([])).point_count() == 21 * 21
}

test "the largest mesh may share no corners" {
  triangles = List.filled_by(max_triangles, i => {
    x = F64(i) / 4.0
    Triangle { a: vec3(x, 0.0, 0.0), b: vec3(x, 1.0, 0.0), c: vec3(x, 0.0, 1.0) }
  })

  expect Mesh(triangles).unwelded() == triangles
}
