fn all_positions(raster: Raster) -> List<(Int, Int)> {
  List.filled_by(raster.position_count(), index => {
    position = raster.position(index)
    (Int(position.x), Int(position.y))
  })
}

// The same, found a leg at a time, in stretches of `size` positions.
fn positions_by_legs(raster: Raster, size: Size) -> List<(Int, Int)> {
  var path = List<(Int, Int)>()
  while path.size < raster.position_count() {
    leg = raster.leg(path.size, min((path.size / size + 1) * size, raster.position_count()))
    for i in 0..leg.column_count {
      path.push((raster.column_x(leg.first_column + i * leg.direction), leg.y))
    }

    for _ in 0..leg.link_count {
      position = raster.position(path.size)
      path.push((position.x, position.y))
    }
  }

  path
}

fn stops(low: Int, high: Int, spacing: Int) -> List<Int> {
  var found = List<Int>()
  for at in low..high by spacing { found.push(at) }
  found + [high]
}

// Walks the passes one after another.
fn walked(raster: Raster) -> List<(Int, Int)> {
  var path = List<(Int, Int)>(), columns = stops(raster.x.low, raster.x.high, raster.step)
  for y in stops(raster.y.low, raster.y.high, raster.stepover) {
    if path.last() is some((x, previous_y)) {
      for link_y in previous_y + raster.step..y by raster.step { path.push((x, link_y)) }
    }

    for x in columns { path.push((x, y)) }
    columns.reverse()
  }

  path
}

test "passes go back and forth, with short last gaps" {
  raster = Raster { x: Span { low: 0, high: 3 }, y: Span { low: 0, high: 5 }, step: 2, stepover: 4 }
  expect all_positions(raster)
    == [(0, 0), (2, 0), (3, 0), (3, 2), (3, 4), (2, 4), (0, 4), (0, 5), (2, 5), (3, 5)]
  expect raster.pass_count() == 3
}

test "every small raster matches a plain walk" {
  for width in 0..8 {
    for depth in 0..12 {
      for step in 1..6 {
        for stepover in 1..8 {
          (x, y) = (Span { low: -3, high: width - 3 }, Span { low: 2, high: depth + 2 })
          raster = Raster { x, y, step, stepover }
          expect all_positions(raster) == walked(raster)
          for size in [1, 3, 1000] { expect positions_by_legs(raster, size) == walked(raster) }
        }
      }
    }
  }
}

test "the largest raster ends at its far corner" {
  span = Span { low: -10_000_000, high: 10_000_000 }
  raster = Raster { x: span, y: span, step: 1, stepover: 1 }
  expect raster.position_count() == 20_000_001 * 20_000_001
  expect raster.position(raster.position_count() - 1) == Position { x: span.high, y: span.high }
}
