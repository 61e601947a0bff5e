// Writes a roughing as G-code. Each layer finds the final heights again, a few stretches at a time,
// so a long roughing takes no more memory than a short one.
import parallel
import ./feet { Feet }
import ./gcode { Speeds }
import ./layers { Layer }
import ./moves { Stop }
import ./roughing { Roughing, final_stops }
import ./run_listing { RunListing }
import ./runs { Runs, Visit }
import ./toolpath { StretchSize, Toolpath }
import ./units

// Passes the G-code to `write`, a piece at a time.
pub fn write_all<E>(roughing: Roughing, speeds: Speeds, core_count: Size, write: fn([u8]) fails E) {
  stretch_size = roughing.wide_path.stretch_size()
  Job { roughing, speeds, stretch_size, core_count }.write_all(write)
}

type Job { roughing: read Roughing, speeds: Speeds, stretch_size: StretchSize, core_count: Size }

fn Job.write_all<E>(self, write: fn([u8]) fails E) {
  write(@opening())
  var listing = RunListing(@roughing.travel, @speeds), layer = @roughing.first_layer()
  loop {
    lowest = @write_layer(edit listing, layer, write)
    if lowest >= layer.level { break }
    layer = layer.next()
  }

  @write_walls(edit listing, write)
  write(listing.lift() + gcode.shut_down(@roughing.travel.park))
}

fn Job.opening(self) -> Text {
  Roughing { diameter, top, layer_depth, skin, .. } = @roughing
  gcode.header("Roughing", diameter, @roughing.wide_path)
    + "(Top: {units.text(top)}, layer: {units.text(layer_depth)}, leave: {units.text(skin)})\n"
    + gcode.start_up(@roughing.travel, @speeds)
}

// Writes nothing if no position is due. Returns the lowest of all the final heights.
fn Job.write_layer<E>(
  self,
  edit listing: RunListing,
  layer: Layer,
  write: fn([u8]) fails E,
) -> Int {
  listing.start_section("Layer {layer.number}: Z{units.text(layer.level)}")
  var runs = Runs(layer), visits = List<Visit>(), lowest = Int.max_value()
  @each_stretch(@roughing.wide_path, stops => {
    for stop in stops {
      lowest = min(lowest, stop.z)
      visits.clear()
      runs.add(stop, edit visits)
      for visit in visits { listing.add(layer, visit) }
    }

    listing.write_out(write)
  })

  lowest
}

// A wall along X keeps the wood between it and the nearest pass. Passes along Y would cross that
// wall, so the cutter plunges wherever they'd meet the foot of one.
fn Job.write_walls<E>(self, edit listing: RunListing, write: fn([u8]) fails E) {
  listing.start_section("Walls")
  var feet = Feet(@roughing.layer_depth)
  @each_stretch(@roughing.wide_path.swapped(), stops => {
    for stop in stops {
      if feet.add(stop) is some(foot) { @write_foot(edit listing, foot.swapped(), write) }
    }
  })
}

// Writes a run of the foot alone for each layer in which it's due. There may be millions, so none
// is held.
fn Job.write_foot<E>(self, edit listing: RunListing, foot: Stop, write: fn([u8]) fails E) {
  var layer = @roughing.first_layer()
  if not layer.is_due(foot.z) { return }
  loop {
    listing.add(layer, Visit { stop: foot, starts_run: true })
    listing.write_out(write)
    if foot.z >= layer.level { break }
    layer = layer.next()
  }
}

// Passes on every position in order, at its final height. Each core finds one stretch at a time.
// Every layer has to use the same stretches, so that rounding gives it the same heights.
fn Job.each_stretch<E>(self, wide_path: Toolpath, handle: fn([Stop]) fails E) {
  position_count = wide_path.raster.position_count()
  stretch_count = position_count.ceil_div(@stretch_size)
  for done in 0..stretch_count by @core_count {
    stretches = parallel.filled_by(min(@core_count, stretch_count - done), index => {
      first = (done + index) * @stretch_size
      final_stops(wide_path, @roughing.skin, first, min(first + @stretch_size, position_count))
    })

    for stops in stretches { handle(stops) }
  }
}
