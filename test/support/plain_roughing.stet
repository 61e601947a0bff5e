// The plain version of a roughing, which holds every position at once. It's the tests' reference,
// so it must share no rule with src/. Lengths are in microns.
import /src/moves { Stop }

// Returns a layer's runs. `path` has every position, at its final height.
pub fn runs(path: [Stop], previous_level: Int) -> List<List<Stop>> {
  var found = List<List<Stop>>(), latest: Int? = none
  for index, stop in path {
    around = path[max(index - 1, 0)..min(index + 2, path.size)]
    if not around.any(near => near.z < previous_level) { continue }
    if latest is some(last) and (last == index - 1 or length(path[last..index + 1]) <= 10_000.0) {
      found[found.size - 1].extend(path[last + 1..index + 1])
    } else {
      found.push([stop])
    }

    latest = index
  }

  found
}

fn length(path: [Stop]) -> F64 {
  List.filled_by(path.size - 1, i => flat_distance(path[i], path[i + 1])).sum()
}

fn flat_distance(from: Stop, to: Stop) -> F64 { F64(to.x - from.x).hypot(F64(to.y - from.y)) }
