// The plain version of a roughing, which holds every position at once. It's the tests' reference,
// so it must share no rule with src/. Lengths are in microns.
import /src/moves { Stop }

// Returns what follows the opening, at feeds of 600 and 200. `path_along_y` has the positions that
// there would be with X and Y swapped.
pub fn gcode(path: [Stop], path_along_y: [Stop], top: Int, layer: Int, travel_height: Int) -> Text {
  var out = "", number = 1
  while path.any(stop => stop.z < top - (number - 1) * layer) {
    (previous_level, level) = (top - (number - 1) * layer, top - number * layer)
    out.add("(Layer {number}: Z{text(level)})\n")
    for run in runs(path, previous_level) {
      out.add(run_text(run, previous_level, level, travel_height))
    }

    number += 1
  }

  var walls = ""
  for foot in feet(path_along_y, layer) {
    var previous_level = top
    while foot.z < previous_level {
      walls.add(run_text([foot], previous_level, previous_level - layer, travel_height))
      previous_level -= layer
    }
  }

  if not walls.is_empty() { out.add("(Walls)\n{walls}") }
  out + "M5\nM2\n"
}

fn run_text(run: [Stop], previous_level: Int, level: Int, travel_height: Int) -> Text {
  stops = run.map(stop => Stop { ..stop, z: max(stop.z, level) })
  var out = "G0 X{text(run[0].x)} Y{text(run[0].y)}\n"
  above = max(run[0].z, previous_level) + 1000
  if above < travel_height { out.add("G0 Z{text(above)}\n") }
  out.add(plunge(stops[0].z))
  for i in 1..stops.size { out.add(cut(stops[i - 1], stops[i])) }
  out + "G0 Z{text(travel_height)}\n"
}

pub fn feet(path: [Stop], layer: Int) -> List<Stop> {
  var found = List<Stop>()
  for index, stop in path {
    around = path[max(index - 1, 0)..min(index + 2, path.size)]
    if around.any(near => stop.z < near.z - layer) { found.push(stop) }
  }

  found
}

fn cut(from: Stop, to: Stop) -> Text {
  across = if to.x != from.x { "G1 X{text(to.x)}" } else { "G1 Y{text(to.y)}" }
  slope = F64(to.z - from.z) / flat_distance(from, to)
  if slope > 2.0 { return "G1 Z{text(to.z)}\n{across}\n" }
  if slope < -2.0 { return "{across}\n{plunge(to.z)}" }
  if slope == 0.0 { "{across}\n" } else { "{across} Z{text(to.z)}\n" }
}

fn plunge(z: Int) -> Text { "G1 Z{text(z)} F200\nG1 F600\n" }

fn text(microns: Int) -> Text { (F64(microns) / 1000.0).to_fixed(3) }

// Returns a layer's runs. `path` has every position, at its final height.
pub fn runs(path: [Stop], previous_level: Int) -> List<List<Stop>> {
  var found = List<List<Stop>>(), latest: Int? = none
  for index, stop in path {
    around = path[max(index - 1, 0)..min(index + 2, path.size)]
    if not around.any(near => near.z < previous_level) { continue }
    if latest is some(last) and (last == index - 1 or length(path[last..index + 1]) <= 10_000.0) {
      found[found.size - 1].extend(path[last + 1..index + 1])
    } else {
      found.push([stop])
    }

    latest = index
  }

  found
}

fn length(path: [Stop]) -> F64 {
  List.filled_by(path.size - 1, i => flat_distance(path[i], path[i + 1])).sum()
}

fn flat_distance(from: Stop, to: Stop) -> F64 { F64(to.x - from.x).hypot(F64(to.y - from.y)) }
