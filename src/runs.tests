import /test/support/plain_roughing

const first_layer = Layer { number: 1, level: -1000, depth: 1000 }

fn runs_of(path: [Stop]) -> List<List<Stop>> {
  var runs = Runs(first_layer), visits = List<Visit>(), found = List<List<Stop>>()
  for stop in path { runs.add(stop, edit visits) }
  for visit in visits {
    if visit.starts_run { found.push([]) }
    found[found.size - 1].push(visit.stop)
  }

  found
}

// Returns the first and last index of each run along a straight path, where "#" is due.
fn ends(pattern: Str, step: Int) -> List<(Int, Int)> {
  path = List.filled_by(pattern.size, i => {
    Stop { x: i * step, y: 0, z: if pattern[i] == '#' { -1 } else { 0 } }
  })

  runs_of(path).map(run => (run[0].x / step, run[run.size - 1].x / step))
}

test "a layer visits what's due, and one position on each side" {
  expect ends("...##...", 1000) == [(2, 5)]
  expect ends("#", 1000) == [(0, 0)]
  expect ends("....", 1000) == []
}

test "a run cuts on through a gap of up to 10 mm" {
  expect ends("#...#", 5000) == [(0, 4)]
  expect ends("#...#", 5001) == [(0, 1), (3, 4)]
}

test "a long step doesn't end a run, if nothing is left out" {
  expect ends("#..#", 20_000) == [(0, 3)]
}

test "every short path has the plain version's runs" {
  step = each(1, 2000, 2500, 3334, 5000, 5001, 10_001)
  for due_bits in 0..1 << 10 {
    path = List.filled_by(10, i => {
      Stop { x: -min(i, 4) * step, y: max(i - 4, 0) * step, z: -((due_bits >> i) & 1) }
    })

    expect runs_of(path) == plain_roughing.runs(path, previous_level: 0)
  }
}

test "no more than 10 mm of a long gap is held" {
  var runs = Runs(first_layer), visits = List<Visit>()
  for x in 0..60_000 {
    runs.add(Stop { x, y: 0, z: if x == 30_000 { -1 } else { 0 } }, edit visits)
    expect runs.waiting.size <= 10_000
  }

  expect visits.size == 3
}
