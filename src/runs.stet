// Picks the positions that one layer visits, and splits them into runs. It's given the positions
// one at a time, and only holds those in 10 mm of the path.
import ./layers { Layer }
import ./moves { Stop }

// The furthest that a run goes through positions that it has no need to visit, in microns.
const longest_gap = 10_000

// The stop is at its final height.
pub data Visit { stop: Stop, starts_run: Bool }

pub type Runs {
  pub readonly layer: Layer,
  last: Stop? = none,
  waiting: List<Stop> = [],  // what's visited first, if the next position is due
  distance: Size = 0,        // along the path, from the latest visit to `last`
  is_lifted: Bool = true,    // whether the next visit starts a run
}

pub fn Runs.new(layer: Layer) -> Runs { Runs { layer } }

// Takes the next position, at its final height, and adds any visits that it settles.
pub fn Runs.add(edit self, stop: Stop, edit visits: List<Visit>) {
  // A position that's due is never left out.
  claim if @layer.is_due(stop.z) {
    visits.size > old visits.size and visits[visits.size - 1].stop == stop
  }

  previous = @last else stop
  @distance += (stop.x - previous.x).abs() + (stop.y - previous.y).abs()
  @last = stop
  if @layer.is_due(stop.z) or @layer.is_due(previous.z) {
    @waiting.push(stop)
    for index, visited in @waiting {
      visits.push(Visit { stop: visited, starts_run: @is_lifted and index == 0 })
    }

    @waiting.clear()
    (@distance, @is_lifted) = (0, false)
    return
  }

  // What's waiting is now known to be left out, and the next visit is at least this far away.
  if not @waiting.is_empty() and @distance > longest_gap { @is_lifted = true }
  if @is_lifted { @waiting.clear() }
  @waiting.push(stop)
}
