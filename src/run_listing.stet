// The text of a roughing's runs, whether they're in a layer or at the foot of a wall. Each run
// comes down from the travel height, and goes back up when the next one starts or the job ends.
import ./gcode { Speeds }
import ./layers { Layer }
import ./listing { Listing }
import ./moves { Stop }
import ./runs { Visit }
import ./travel { Travel }
import ./units { Microns }

// How far above the previous layer a rapid move down stops, in microns.
const approach_gap = 1000

pub type RunListing {
  listing: Listing,
  travel: Travel,
  speeds: Speeds,
  title: Text = "",         // what's waiting to go above the next run
  is_in_run: Bool = false,  // true from the job's first visit on
}

pub fn RunListing.new(travel: Travel, speeds: Speeds) -> RunListing {
  // The first visit starts a run, so it doesn't matter where the listing takes the cutter to be.
  listing = Listing([], Stop { x: 0, y: 0, z: 0 }, speeds.feed, speeds.plunge_feed)
  RunListing { listing, travel, speeds }
}

// A section's title is only written if it gets a run.
pub fn RunListing.start_section(edit self, title: Str) { @title = "({title})\n" }

// This runs for every visit, and a call would add about a tenth to a long roughing's time.
pub inline fn RunListing.add(edit self, layer: Layer, visit: Visit) {
  to = Stop { ..visit.stop, z: layer.height(visit.stop.z) }
  if visit.starts_run {
    @start_run(to, layer.previous_height(visit.stop.z))
  } else {
    @listing.add_stop(to)
  }
}

fn RunListing.start_run(edit self, to: Stop, previous_height: Microns) {
  crossing = if @is_in_run { gcode.rapid_across(to) } else { gcode.first_crossing(to, @travel) }
  above = previous_height + approach_gap
  descent = if above < @travel.height { gcode.rapid_to_height(above) } else { "" }
  @listing.add_jump(@lift() + @title + crossing + descent + gcode.plunge(to, @speeds), to)
  (@title, @is_in_run) = ("", true)
}

// Returns the move that ends the latest run, if there is one.
pub fn RunListing.lift(self) -> Text {
  if @is_in_run { gcode.rapid_to_height(@travel.height) } else { "" }
}

// Passes the text so far to `write`, so that it needn't be held.
pub fn RunListing.write_out<E>(edit self, write: fn([u8]) fails E) { @listing.write_out(write) }
