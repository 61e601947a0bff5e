import random
import vectors { Vec3, vec2, vec3 }
import /test/support/judge
import /test/support/plain
import /test/support/plaque
import /test/support/resting
import /test/support/scenes
import /test/support/shapes { Shape, Sheet }
import ./geometry { Triangle }
import ./relief

const floor = -6.0

fn Cutter.tip_heights(self, xs: [F64], ys: [F64]) -> List<F64> {
  @center_heights(xs, ys).map(center => center - @radius)
}

fn check_heights(triangles: [Triangle], diameter: F64, xs: [F64], ys: [F64]) {
  heights = Cutter(Model(triangles), diameter, floor).tip_heights(xs, ys)
  positions = ys.flat_map(y => xs.map(x => vec2(x, y)))
  expect heights.size == positions.size
  for index, at in positions {
    z = heights[index]
    expect resting.fault(triangles, diameter, floor, Vec3.of(at, z), :unrounded) == none
    expect (z - plain.tip_height(triangles, diameter, floor, at)).abs() <= 1e-5
  }
}

// Returns a grid's columns or rows, which needn't be evenly spaced.
fn any_axis(edit rng: random.Rng, size: Size) -> List<F64> {
  List.filled_by(size, _ => shapes.any_position(edit rng).x).sorted_by(at => at)
}

fn even_axis(start: F64, spacing: F64, size: Size) -> List<F64> {
  List.filled_by(size, i => start + spacing * F64(i))
}

test "the cutter rests on a triangle where the plain version does" (seed: u64) {
  var rng = random.new(seed)
  triangle = shapes.any_triangle(edit rng, each(Shape.all))
  diameter = shapes.any_diameter(edit rng)
  (columns, rows) = (rng.below(20), rng.below(12))
  check_heights([triangle], diameter, any_axis(edit rng, columns), any_axis(edit rng, rows))
}

test "the cutter keeps the highest of many contacts" (seed: u64, more: List<Shape>) {
  var rng = random.new(seed)
  triangles = shapes.any_triangles(edit rng, [Shape.loose] + more)
  diameter = shapes.any_diameter(edit rng)
  check_heights(triangles, diameter, any_axis(edit rng, 10), any_axis(edit rng, 4))
}

// Round positions fall exactly on the lines where one contact hands over to the next.
test "no contact is skipped where triangles join" (seed: u64, is_round: Bool) {
  var rng = random.new(seed)
  triangles = shapes.any_sheet(edit rng, each(Sheet.all))
  start = if is_round { vec2(-5.0, -3.0) } else { shapes.any_position(edit rng) - 2.0 }
  spacing = if is_round { 1.0 } else { 0.4 * rng.float() }
  (xs, ys) = (even_axis(start.x, spacing, 11), even_axis(start.y, spacing, 9))
  check_heights(triangles, shapes.any_diameter(edit rng), xs, ys)
}

test "the heights are right for models and cutters of every size, anywhere" (seed: u64) {
  var rng = random.new(seed)
  scene = scenes.any_scene(edit rng, most_cells: 3, columns: 9, rows: 5)
  expect judge.first_fault(scene, mesh_size: 1 + rng.below(40)) == none
}

test "the heights don't depend on where the meshes' seams are" (seed: u64) {
  var rng = random.new(seed)
  triangles = shapes.any_sheet(edit rng, each(Sheet.all))
  diameter = shapes.any_diameter(edit rng)
  pieces = Model.of_meshes(triangles.chunks(1 + rng.below(20)).map(Mesh.new))
  (xs, ys) = (even_axis(-6.0, 0.43, 29), even_axis(-6.0, 0.71, 18))
  whole = Cutter(Model(triangles), diameter, floor).tip_heights(xs, ys)
  for index, height in Cutter(pieces, diameter, floor).tip_heights(xs, ys) {
    expect height.is_near(whole[index], 1e-7)
  }
}

// The footprints here are wide, and cover the grid many times over, so most of them get trimmed.
test "no contact is skipped on a rough surface under a large cutter" (seed: u64) {
  var rng = random.new(seed)
  triangles = shapes.any_sheet(edit rng, each(Sheet.jagged, Sheet.torn))
    + shapes.any_triangles(edit rng, [Shape.tiny, Shape.spike, Shape.aligned].repeat(8))
  (xs, ys) = (even_axis(-6.0, 0.17, 70), even_axis(rng.float(), 0.3, 9))
  heights = Cutter(Model(triangles), 16.0, floor).tip_heights(xs, ys)
  for _ in 0..100 {
    (column, row) = (rng.below(xs.size), rng.below(ys.size))
    expected = plain.tip_height(triangles, 16.0, floor, vec2(xs[column], ys[row]))
    expect heights[row * xs.size + column].is_near(expected, 1e-5)
  }
}

test "a triangle that's only a point or a line still holds the cutter up" {
  (top, bottom, aside) = (vec3(0.0, 0.0, 2.0), vec3(0.0, 0.0, -3.0), vec3(-4.0, 0.0, 2.0))
  triangle = Triangle { a: each(top, bottom, aside), b: top, c: each(top, bottom, aside) }
  heights = Cutter(Model([triangle]), 10.0, floor).tip_heights([0.0, 3.0], [0.0])
  expect heights.map(z => z.round_to(4)) == [2.0, 1.0]
}

test "a cutter fits a slot of its own width, and no narrower one" {
  walls = [-3.0, 3.0].map(x => {
    Triangle { a: vec3(x, -9.0, 0.0), b: vec3(x, 9.0, 0.0), c: vec3(x, 0.0, -9.0) }
  })

  expect Cutter(Model(walls), 6.0, floor).tip_heights([0.0], [0.0])[0].is_near(floor, 1e-9)
  expect Cutter(Model(walls), 6.001, floor).tip_heights([0.0], [0.0])[0] > -3.0
}

// The wall's top is just out of the cutter's reach, and its foot is just within it.
test "a long wall that leans very slightly holds the cutter up" {
  wall = Triangle {
    a: vec3(2.999_995, -500.0, -2.0),
    b: vec3(2.999_995, 500.0, -2.0),
    c: vec3(3.000_003, 0.0, 38.0),
  }

  expect Cutter(Model([wall]), 6.0, floor).tip_heights([0.0], [0.0])[0].is_near(15.0, 1e-5)
}

// The height was worked out to 60 digits, since the gauge rounds too much on a face this thin.
test "the finest cutter doesn't hover over a long sliver" {
  sliver = Triangle {
    a: vec3(7376.89306640625, 149.7222900390625, -3952.995361328125),
    b: vec3(-6253.671875, -7340.61865234375, 886.806884765625),
    c: vec3(-2015.1182861328125, -5011.42626953125, -618.1755981445312),
  }

  heights = Cutter(Model([sliver]), 0.001, floor).tip_heights([-5233.974], [-6780.269])
  expect heights[0].is_near(524.742_968_811_396, 1e-9)
}

// Positions that are close together, as in a real pass, let the most boxes be skipped.
test "no contact is skipped along a pass over the relief" (seed: u64) {
  var rng = random.new(seed)
  triangles = List.filled_by(12, y => relief.row(12, y)).join([])
  start = vec2(rng.float(), rng.float()) * 100.0
  check_heights(triangles, shapes.any_diameter(edit rng), even_axis(start.x, 0.2, 16), [start.y])
}

test "no contact is skipped among the plaque's long, thin triangles" (seed: u64) {
  var rng = random.new(seed)
  start = vec2(rng.float(), rng.float()) * 200.0 - 100.0
  check_heights(plaque.triangles(24), shapes.any_diameter(edit rng), even_axis(start.x, 0.7, 16), [
    start.y,
  ])
}
