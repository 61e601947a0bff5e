import ./model { Model }

test "the relief fills its square, facing up, and stays below zero" {
  cells: Cells = each(1, 7, 40)
  model = Model(List.filled_by(cells, y => row(cells, y)).join([]))
  expect model.triangle_count() == triangle_count(cells)
  expect (model.bounds.low.xy(), model.bounds.high.xy()) == (vec2(0.0, 0.0), vec2(100.0, 100.0))
  expect -10.0 <= model.bounds.low.z and model.bounds.high.z < 0.0
  expect model.triangles().all(t => (t.b - t.a).cross(t.c - t.a).z > 0.0)
}
