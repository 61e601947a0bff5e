import random
import vectors { vec2, vec3 }
import ./gauge
import ./resting
import ./shapes { Shape }

// It rises by 3 in every 4 along x.
const ramp = Triangle {
  a: vec3(0.0, -40.0, 0.0),
  b: vec3(0.0, 40.0, 0.0),
  c: vec3(40.0, 0.0, 30.0),
}

fn height_on_ramp(x: F64) -> F64 {
  tip_height([ramp], diameter: 10.0, floor: -20.0, at: vec2(x, 0.0)).round_to(4)
}

test "heights that were worked out by hand" {
  expect height_on_ramp(8.0) == 7.25    // the face
  expect height_on_ramp(-4.0) == -2.0   // the level edge
  expect height_on_ramp(43.0) == 29.0   // the top corner
  expect height_on_ramp(-5.0) == -20.0  // brushing the level edge
  expect height_on_ramp(99.0) == -20.0  // the floor
}

test "the gauge sees a gap, a gouge, and a shaft that goes through the model" {
  expect gauge.gap([ramp], 10.0, vec3(8.0, 0.0, 12.25)).is_near(4.0, 1e-9)
  expect gauge.gap([ramp], 10.0, vec3(43.0, 0.0, 25.0)).is_near(-2.0, 1e-9)
  expect gauge.gap([ramp], 10.0, vec3(43.0, 0.0, -50.0)).is_near(-2.0, 1e-9)
  expect gauge.gap([ramp], 10.0, vec3(20.0, 0.0, -50.0)) == -5.0
}

test "the plain version rests on the model or at the floor" (seed: u64, more: List<Shape>) {
  var rng = random.new(seed)
  triangles = shapes.any_triangles(edit rng, [each(Shape.all)] + more.first_items(2))
  diameter = shapes.any_diameter(edit rng)
  for _ in 0..20 {
    at = shapes.any_position(edit rng)
    z = tip_height(triangles, diameter, floor: -6.0, at)
    expect resting.fault(
      triangles,
      diameter,
      floor: -6.0,
      tip: vec3(at.x, at.y, z),
      tolerance: :unrounded,
    ) == none
  }
}
