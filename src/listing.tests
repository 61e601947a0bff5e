import random

// The plain version, which spells out one move at a time.
fn plain_moves(start: Stop, stops: [Stop]) -> Text {
  var out = "", from = start
  for stop in stops {
    for to in [moves.detour(from, stop) else stop, stop] {
      if to == from { continue }
      out.add("G1")
      if to.x != from.x { out.add(" X{units.text(to.x)}") }
      if to.y != from.y { out.add(" Y{units.text(to.y)}") }
      if to.z != from.z { out.add(" Z{units.text(to.z)}") }
      out.add(
        if to.x == from.x and to.y == from.y and to.z < from.z { " F200\nG1 F600\n" } else { "\n" }
      )
      from = to
    }
  }

  out
}

const origin = Stop { x: 0, y: 0, z: 0 }

fn listed(stops: [Stop]) -> Text {
  var listing = Listing([], origin, feed: 600, plunge_feed: 200)
  for stop in stops { listing.add_stop(stop) }
  listing.buffer[..listing.size].utf8_lossy()
}

test "steep moves go around the corner, and plunge slowly" {
  stops = [
    Stop { x: 100, y: 0, z: 900 },
    Stop { x: 100, y: 100, z: -50 },
    Stop { x: 0, y: 100, z: 0 },
  ]
  expect listed(stops)
    == "G1 Z0.900\nG1 X0.100\nG1 Y0.100\nG1 Z-0.050 F200\nG1 F600\nG1 X0.000 Z0.000\n"
}

test "any stops are listed as the plain version lists them" (stops: List<Stop>) {
  expect listed(stops) == plain_moves(origin, stops)
}

test "the longest line fits" {
  stops = [Stop { x: -20_000_000, y: -20_000_000, z: -20_000_000 }]
  expect listed(stops) == "G1 X-20000.000 Y-20000.000 Z-20000.000\n"
}

test "a row is listed as the plain version lists its stops" (seed: u64) {
  var rng = random.new(seed)
  direction: Direction = each(1, -1)
  (left, level) = (each(-10_000_000, -900), each(-9_990_000, -3, 99_990))
  xs: List<Microns> = List.filled_by(2 + rng.below(3 * block_size), i => left + 3 * i + i % 2)
  stops = xs[1..].map(x => Stop { x, y: 7, z: level + rng.below(3) * rng.below(6) })
  heights: List<Packed> = stops.map(stop => i32(stop.z))

  var listing = Listing([], origin, feed: 600, plunge_feed: 200)
  listing.add_row(Row { y: 7, first_column: 1, direction, heights }, Columns(xs))
  expect listing.buffer[..listing.size].utf8_lossy()
    == plain_moves(origin, if direction == 1 { stops } else { stops.reversed() })
}
