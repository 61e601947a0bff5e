// Writes a roughing as G-code. Each layer finds the final heights again, a few stretches at a time,
// so a long roughing takes no more memory than a short one.
import parallel
import ./feet { Feet }
import ./gcode { Speeds }
import ./layers { Layer }
import ./listing { Listing }
import ./moves { Stop }
import ./roughing { Roughing, final_stops }
import ./runs { Runs, Visit }
import ./toolpath { StretchSize, Toolpath }
import ./units { Microns }

// How far above the previous layer a rapid move down stops, in microns.
const approach_gap = 1000

// Passes the G-code to `write`, a piece at a time.
pub fn write_all<E>(roughing: Roughing, speeds: Speeds, core_count: Size, write: fn([u8]) fails E) {
  stretch_size = roughing.wide_path.stretch_size()
  Job { roughing, speeds, stretch_size, core_count }.write_all(write)
}

type Job { roughing: read Roughing, speeds: Speeds, stretch_size: StretchSize, core_count: Size }

fn Job.write_all<E>(self, write: fn([u8]) fails E) {
  // This is where the cutter is between runs. The first run brings it to the travel height.
  var height = @roughing.travel.start_height()
  write(@opening())
  var layer = @roughing.first_layer()
  loop {
    lowest = @write_layer(layer, edit height, write)
    if lowest >= layer.level { break }
    layer = layer.next()
  }

  @write_walls(edit height, write)
  write(gcode.shut_down(@roughing.travel.park))
}

fn Job.opening(self) -> Text {
  Roughing { diameter, top, layer_depth, skin, .. } = @roughing
  gcode.header("Roughing", diameter, @roughing.wide_path)
    + "(Top: {units.text(top)}, layer: {units.text(layer_depth)}, leave: {units.text(skin)})\n"
    + gcode.start_up(@roughing.travel, @speeds)
}

// Writes nothing if no position is due. Returns the lowest of all the final heights.
fn Job.write_layer<E>(self, layer: Layer, edit height: Int, write: fn([u8]) fails E) -> Int {
  // The first visit starts a run, so it doesn't matter where the listing takes the cutter to be.
  var listing = Listing([], Stop { x: 0, y: 0, z: 0 }, @speeds.feed, @speeds.plunge_feed)
  var runs = Runs(layer), visits = List<Visit>(), has_begun = false, lowest = Int.max_value()
  title = "(Layer {layer.number}: Z{units.text(layer.level)})\n"
  lift = gcode.rapid_to_height(@roughing.travel.height)
  @each_stretch(@roughing.wide_path, stops => {
    for stop in stops {
      lowest = min(lowest, stop.z)
      visits.clear()
      runs.add(stop, edit visits)
      for visit in visits {
        if visit.starts_run {
          listing.add_text(if has_begun { lift } else { title })
        }

        has_begun = true
        @add_visit(edit listing, layer, visit, edit height)
      }
    }

    listing.write_out(write)
  })

  if has_begun { write(lift) }
  lowest
}

// A wall along X keeps the wood between it and the nearest pass. Passes along Y would cross that
// wall, so the cutter plunges wherever they'd meet the foot of one.
fn Job.write_walls<E>(self, edit height: Int, write: fn([u8]) fails E) {
  var feet = Feet(@roughing.layer_depth), has_begun = false
  @each_stretch(@roughing.wide_path.swapped(), stops => {
    for stop in stops {
      if feet.add(stop) is some(foot) and @roughing.first_layer().is_due(foot.z) {
        if not has_begun { write("(Walls)\n") }
        has_begun = true
        @write_foot(foot.swapped(), edit height, write)
      }
    }
  })
}

// Writes a run for each layer, down to the foot's final height.
fn Job.write_foot<E>(self, foot: Stop, edit height: Int, write: fn([u8]) fails E) {
  var layer = @roughing.first_layer()
  loop {
    to = Stop { ..foot, z: layer.height(foot.z) }
    write(@approach(to, layer.previous_height(foot.z), edit height))
    write(gcode.rapid_to_height(@roughing.travel.height))
    if foot.z >= layer.level { break }
    layer = layer.next()
  }
}

// Passes on every position in order, at its final height. Each core finds one stretch at a time.
// Every layer has to use the same stretches, so that rounding gives it the same heights.
fn Job.each_stretch<E>(self, wide_path: Toolpath, handle: fn([Stop]) fails E) {
  position_count = wide_path.raster.position_count()
  stretch_count = position_count.ceil_div(@stretch_size)
  for done in 0..stretch_count by @core_count {
    stretches = parallel.filled_by(min(@core_count, stretch_count - done), index => {
      first = (done + index) * @stretch_size
      final_stops(wide_path, @roughing.skin, first, min(first + @stretch_size, position_count))
    })

    for stops in stretches { handle(stops) }
  }
}

fn Job.add_visit(self, edit listing: Listing, layer: Layer, visit: Visit, edit height: Int) {
  to = Stop { ..visit.stop, z: layer.height(visit.stop.z) }
  if visit.starts_run {
    listing.add_jump(@approach(to, layer.previous_height(visit.stop.z), edit height), to)
  } else {
    listing.add_stop(to)
  }
}

// Takes the cutter from its `height` to the start of a run. Every run ends at the travel height.
fn Job.approach(self, to: Stop, previous_height: Microns, edit height: Int) -> Text {
  crossing = if height > @roughing.travel.height {
    gcode.first_crossing(to, @roughing.travel)
  } else {
    gcode.rapid_across(to)
  }

  height = @roughing.travel.height
  above = previous_height + approach_gap
  descent = if above < @roughing.travel.height { gcode.rapid_to_height(above) } else { "" }
  crossing + descent + gcode.plunge(to, @speeds)
}
