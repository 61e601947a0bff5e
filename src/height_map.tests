import random { Rng }

// Half of them are as a plan's are: even, but for a short last gap.
fn any_axis(edit rng: Rng) -> List<F64> {
  count = 1 + rng.below(30)
  if rng.chance(0.5) {
    return List.filled_by(count, _ => F64(rng.below(40)) / 4.0).sorted_by(at => at)
  }

  List.filled_by(count, i => min(F64(i) * 0.3, F64(count) * 0.3 - 0.5))
}

fn any_footprints(edit rng: Rng) -> Footprints {
  var footprints = Footprints {}
  for lane in 0..lane_count {
    (left, near, from) = (rng.float() * 12.0 - 2.0, rng.float() * 12.0 - 2.0, rng.float() * 8.0)
    (footprints.left[lane], footprints.right[lane]) = (left, left + rng.float() * 9.0 - 1.0)
    (footprints.near[lane], footprints.far[lane]) = (near, near + rng.float() * 9.0 - 1.0)
    if rng.chance(0.5) {
      footprints.shear[lane] = rng.float() * 2.0 - 1.0
      (footprints.from[lane], footprints.to[lane]) = (from, from + rng.float() * 4.0)
    }
  }

  footprints
}

fn Footprints.covers(self, lane: Lane, x: F64, y: F64) -> Bool {
  @left[lane] <= x <= @right[lane]
    and @near[lane] <= y <= @far[lane]
    and @from[lane] <= x - @shear[lane] * y <= @to[lane]
}

test "each position is raised by the highest shape that covers it" (seed: u64) {
  var rng = random.new(seed)
  (xs, ys, footprints) = (any_axis(edit rng), any_axis(edit rng), any_footprints(edit rng))
  tops = List.filled_by(lane_count, _ => rng.float())
  var map = HeightMap(xs, ys, floor: 0.1)
  map.raise(footprints, (lane, x, y) => if footprints.covers(lane, x, y) {
    tops[lane]
  } else {
    F64.nan()
  })

  expected = ys.flat_map(y => xs.map(x => {
    var height = 0.1
    for lane in 0..lane_count {
      if footprints.covers(lane, x, y) { height = max(height, tops[lane]) }
    }

    height
  }))

  expect map.into_heights() == expected
}

test "on an even axis, a range has no more than it needs" {
  axis = Axis([0.0, 1.0, 2.0, 3.0, 3.25])
  expect (axis.first_index(0.5), axis.end_index(2.5)) == (1.0, 3.0)
  expect (axis.first_index(3.1), axis.end_index(3.2)) == (4.0, 4.0)
  expect (axis.first_index(-9.0), axis.end_index(3.3)) == (0.0, 5.0)
}
