// Writes a plan as G-code, using only the commands that GRBL and LinuxCNC share.
part proofs/gcode

import ./listing { Columns, Listing }
import ./moves { Stop }
import ./plan { Plan }
import ./spelling
import ./toolpath { Toolpath, reached }
import ./units { Length }

pub type Speed = Int where it > 0, "must be more than 0"

// The feeds are in millimeters a minute.
pub data Speeds { feed: Speed, plunge_feed: Speed, rpm: Speed }

// A plan is made and written a stretch at a time, so a long one takes no more memory than a short
// one.
const passes_per_stretch = 16
const fewest_positions_per_stretch = 1 << 13
const most_positions_per_stretch = 1 << 16

pub type StretchSize = Int where 1 <= it <= most_positions_per_stretch

// A plan's G-code, as pieces that can be made in any order.
pub type Program { plan: Plan, speeds: Speeds, stretch_size: StretchSize }

pub fn Program.new(take plan: Plan, speeds: Speeds) -> Program {
  Program { stretch_size: stretch_size(plan.toolpath.raster.moves_per_pass()), plan, speeds }
}

pub fn Program.piece_count(self) -> Size {
  @plan.toolpath.raster.position_count().ceil_div(@stretch_size)
}

// Overwrites the start of `buffer` with a piece, growing it if it has to, and returns the piece's
// size. A buffer that's used again needs no new memory.
pub fn Program.make_piece(self, index: Size, edit buffer: List<u8>) -> Size {
  require index < @piece_count()

  claim result <= buffer.size and @is_piece(index, buffer[..result])

  (first, end) = (@piece_start(index), @piece_start(index + 1))
  var listing = Listing(buffer.take(), @stop_before(first), @speeds.feed, @speeds.plunge_feed)
  listing.reserve(end - first)
  if first == 0 { listing.add_text(@opening(listing.at)) }

  // Rounding can make a height depend on the grid that it's found in. The next piece has to know
  // just where this one leaves the cutter, so they both find that stop by itself.
  stops = add_positions(edit listing, @plan.toolpath, first, end, last: @stop_before(end))
  if end == @plan.toolpath.raster.position_count() { listing.add_text(@closing()) }
  prove @cuts(first, end, Route { stops }, listing.text())

  size = listing.size
  buffer = listing.into_buffer()
  size
}

// Returns the index of a piece's first position.
fn Program.piece_start(self, index: Size) -> Size {
  min(index * @stretch_size, @plan.toolpath.raster.position_count())
}

// The opening has already put the cutter at the first position.
fn Program.stop_before(self, position: Size) -> Stop {
  claim @plan.toolpath.raster.is_at(max(position - 1, 0), result.x, result.y)
    and result.z >= @plan.toolpath.floor

  @plan.toolpath.stop(max(position - 1, 0))
}

fn Program.opening(self, first: Stop) -> Text {
  height = @plan.travel.start_height()
  header("Finishing", @plan.diameter, @plan.toolpath)
    + start_up(height, @speeds)
    + travel(first, height, @plan.travel.height)
    + plunge(first, @speeds)
}

fn Program.closing(self) -> Text {
  rapid_to_height(@plan.travel.height) + shut_down(@plan.travel.park)
}

// A stretch is made of whole passes if they fit, so that it fills its grid.
pub fn stretch_size(moves_per_pass: Size) -> StretchSize {
  if moves_per_pass > most_positions_per_stretch { return most_positions_per_stretch }
  passes = max(passes_per_stretch, fewest_positions_per_stretch / moves_per_pass)
  min(passes, most_positions_per_stretch / moves_per_pass) * moves_per_pass
}

pub fn header(kind: Str, diameter: Length, toolpath: Toolpath) -> Text {
  raster = toolpath.raster
  clipping = match moves.deepest_clip(diameter, raster.step) {
    some(depth) => "can clip fine detail by up to {units.text(depth)}"
    none => "are too long for this cutter, and can cut right through detail"
  }

  """
    ({kind} passes. Lengths are in mm, and Z is the cutter's tip.)
    (Cutter: ball end, diameter {diameter})
    (Spacing: {units.text(raster.step)} between positions, {units.text(raster.stepover)} between passes)
    (Moves {clipping})
    (Positions: {raster.position_count()}, passes: {raster.pass_count()}, floor: {units.text(toolpath.floor)})

    """
}

// The cutter could be anywhere at first, so it goes up before it goes sideways. G61 asks for the
// exact path, and G4 waits five seconds for the spindle.
pub fn start_up(height: Int, speeds: Speeds) -> Text {
  """
    G21 G90 G94 G61
    G0 Z{units.text(height)}
    M3 S{speeds.rpm}
    G4 P5

    """
}

pub fn shut_down(park: Stop?) -> Text {
  // The spindle is told to stop before any move to park.
  claim result.starts_with("M5\n")
  claim if park is none { result == "M5\nM2\n" }

  rapids = if park is some(to) { rapid_to_height(to.z) + rapid_across(to) } else { "" }
  "M5\n{rapids}M2\n"
}

// Crosses at the cutter's `height`, and only then comes down to the travel height.
pub fn travel(to: Stop, height: Int, travel_height: Int) -> Text {
  rapid_across(to) + if height > travel_height { rapid_to_height(travel_height) } else { "" }
}

fn rapid_across(to: Stop) -> Text { "G0 X{units.text(to.x)} Y{units.text(to.y)}\n" }

pub fn rapid_to_height(height: Int) -> Text { "G0 Z{units.text(height)}\n" }

pub fn plunge(to: Stop, speeds: Speeds) -> Text {
  "G1 Z{units.text(to.z)} F{speeds.plunge_feed}\nG1 F{speeds.feed}\n"
}

// Cuts through the positions in `first..end`, and tells the proofs which stops it went through.
fn add_positions(
  edit listing: Listing,
  toolpath: Toolpath,
  first: Size,
  end: Size,
  last: Stop,
) -> ProofOnly<List<Stop>> {
  proved require toolpath.raster.is_at(end - 1, last.x, last.y) and last.z >= toolpath.floor

  claim result.size == end - first and are_planned(toolpath, first, result)
  claim listing.has_added(old listing, result, result.size)
  claim first < end and result.last() == last

  stretch = toolpath.stretch(first, end - 1)
  columns = Columns(stretch.xs)
  spec var stops: List<Stop> = []
  for index, part in stretch.parts {
    invariant first + stops.size == reached(stretch.parts, index, first)
    invariant are_planned(toolpath, first, stops)
      and listing.has_added(old listing, stops, stops.size)

    if part.leg.column_count > 0 {
      row = stretch.row(index)
      listing.add_row(row, columns)
      proof stops_join(toolpath, first, old listing, stops, columns.stops(row))
      spec stops = stops + columns.stops(row)
    }

    link = stretch.link(index)
    listing.add_stops(link)
    proof stops_join(toolpath, first, old listing, stops, link)
    spec stops = stops + link
  }

  listing.add_stops([last])
  proof_only(stops + [last])
}
