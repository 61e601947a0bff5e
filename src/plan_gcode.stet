// Writes a plan as G-code, which finishes the model in one run through all of its positions.
part proofs/plan_gcode

import ./gcode { Speeds }
import ./listing { Columns, Listing }
import ./moves { Stop }
import ./plan { Plan }
import ./spelling
import ./toolpath { StretchSize, Toolpath, reached }

// A plan's G-code, as pieces that can be made in any order.
pub type Program { plan: Plan, speeds: Speeds, stretch_size: StretchSize }

pub fn Program.new(take plan: Plan, speeds: Speeds) -> Program {
  Program { stretch_size: plan.toolpath.stretch_size(), plan, speeds }
}

pub fn Program.piece_count(self) -> Size {
  @plan.toolpath.raster.position_count().ceil_div(@stretch_size)
}

// Overwrites the start of `buffer` with a piece, growing it if it has to, and returns the piece's
// size. A buffer that's used again needs no new memory.
pub fn Program.make_piece(self, index: Size, edit buffer: List<u8>) -> Size {
  require index < @piece_count()

  claim result <= buffer.size and @is_piece(index, buffer[..result])

  (first, end) = (@piece_start(index), @piece_start(index + 1))
  var listing = Listing(buffer.take(), @stop_before(first), @speeds.feed, @speeds.plunge_feed)
  listing.reserve(end - first)
  if first == 0 { listing.add_text(@opening(listing.at)) }

  // Rounding can make a height depend on the grid that it's found in. The next piece has to know
  // just where this one leaves the cutter, so they both find that stop by itself.
  stops = add_positions(edit listing, @plan.toolpath, first, end, last: @stop_before(end))
  if end == @plan.toolpath.raster.position_count() { listing.add_text(@closing()) }
  prove @cuts(first, end, Route { stops }, listing.text())

  size = listing.size
  buffer = listing.into_buffer()
  size
}

// Returns the index of a piece's first position.
fn Program.piece_start(self, index: Size) -> Size {
  min(index * @stretch_size, @plan.toolpath.raster.position_count())
}

// The opening has already put the cutter at the first position.
fn Program.stop_before(self, position: Size) -> Stop {
  claim @plan.toolpath.raster.is_at(max(position - 1, 0), result.x, result.y)
    and result.z >= @plan.toolpath.floor

  @plan.toolpath.stop(max(position - 1, 0))
}

fn Program.opening(self, first: Stop) -> Text {
  gcode.header("Finishing", @plan.diameter, @plan.toolpath)
    + gcode.start_up(@plan.travel, @speeds)
    + gcode.first_crossing(first, @plan.travel)
    + gcode.plunge(first, @speeds)
}

fn Program.closing(self) -> Text {
  gcode.rapid_to_height(@plan.travel.height) + gcode.shut_down(@plan.travel.park)
}

// Cuts through the positions in `first..end`, and tells the proofs which stops it went through.
fn add_positions(
  edit listing: Listing,
  toolpath: Toolpath,
  first: Size,
  end: Size,
  last: Stop,
) -> ProofOnly<List<Stop>> {
  proved require toolpath.raster.is_at(end - 1, last.x, last.y) and last.z >= toolpath.floor

  claim result.size == end - first and are_planned(toolpath, first, result)
  claim listing.has_added(old listing, result, result.size)
  claim first < end and result.last() == last

  stretch = toolpath.stretch(first, end - 1)
  columns = Columns(stretch.xs)
  spec var stops: List<Stop> = []
  for index, part in stretch.parts {
    invariant first + stops.size == reached(stretch.parts, index, first)
    invariant are_planned(toolpath, first, stops)
      and listing.has_added(old listing, stops, stops.size)

    if part.leg.column_count > 0 {
      row = stretch.row(index)
      listing.add_row(row, columns)
      proof stops_join(toolpath, first, old listing, stops, columns.stops(row))
      spec stops = stops + columns.stops(row)
    }

    link = stretch.link(index)
    listing.add_stops(link)
    proof stops_join(toolpath, first, old listing, stops, link)
    spec stops = stops + link
  }

  listing.add_stops([last])
  proof_only(stops + [last])
}
