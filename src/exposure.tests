import random
import vectors { vec2 }
import /test/support/shapes { Shape }
import ./geometry { Triangle }
import ./links { Links }

// Four faces around a middle point, which is point 0.
fn pyramid(middle: F64, corners: [F64; 4]) -> Mesh {
  around = [vec2(4.0, 0.0), vec2(0.0, 4.0), vec2(-4.0, 0.0), vec2(0.0, -4.0)]
  Mesh(List.filled_by(4, i => {
    next = (i + 1) % 4
    Triangle {
      a: vec3(0.0, 0.0, middle),
      b: Vec3.of(around[i], corners[i]),
      c: Vec3.of(around[next], corners[next]),
    }
  }))
}

const floor = -20.0

fn peaks_of(mesh: Mesh) -> List<Peak> { peaks(mesh, Links(mesh, floor).neighbors, floor) }

fn ridges_of(mesh: Mesh) -> List<Ridge> { ridges(mesh, Links(mesh, floor).edges, 3.0, floor) }

test "the ball can't rest in a valley, a pit or a saddle" {
  pit = pyramid(-1.0, [0.0; 4])
  expect ridges_of(pit).all(ridge => ridge.a != 0)
  expect peaks_of(each(pit, pyramid(0.0, [1.0, -1.0, 1.0, -1.0]))).all(peak => peak.point != 0)
}

test "the ball leans very little on a gentle peak or ridge" {
  mound = pyramid(0.04, [0.0; 4])
  expect peaks_of(mound)[0] == Peak { point: 0, left: -328, right: 328, near: -328, far: 328 }
  expect ridges_of(mound)[0] == Ridge { a: 0, b: 1, least: -328, most: 328 }
}

test "nothing at the floor is kept" {
  flat = pyramid(floor, [floor; 4])
  expect peaks_of(flat).is_empty() and ridges_of(flat).is_empty()
}

test "a peak allows every lean that's clear of its neighbors" (seed: u64, kinds: List<Shape>) {
  var rng = random.new(seed)
  apex = vec3(0.0, 0.0, rng.float() * 9.0)
  fan = shapes.any_triangles(edit rng, [Shape.loose] + kinds.first_items(5))
    .map(triangle => Triangle { ..triangle, a: apex })
  peak = peaks_of(Mesh(fan)).first_where(found => found.point == 0)
  for _ in 0..200 {
    lean = vec3(rng.float() - 0.5, rng.float() - 0.5, rng.float().powi(2)).normalize_or_zero()
    if fan.all(triangle => triangle.corners().all(corner => (corner - apex).dot(lean) <= 0.0)) {
      (x, y) = (lean.x * F64(full_lean), lean.y * F64(full_lean))
      expect peak is some(Peak { left, right, near, far, .. })
        and F64(left) <= x <= F64(right)
        and F64(near) <= y <= F64(far)
    }
  }
}
