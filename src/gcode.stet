// Writes a plan as G-code, using only the commands that GRBL and LinuxCNC share.
import ./listing { Columns, Listing }
import ./moves { Stop }
import ./plan { Plan, Stretch }
import ./units

pub type Speed = Int where it > 0, "must be more than 0"

// The feeds are in millimeters a minute.
pub data Speeds { feed: Speed, plunge_feed: Speed, rpm: Speed }

// A plan is made and written a stretch at a time, so a long one takes no more memory than a short
// one.
const passes_per_stretch = 16
const fewest_positions_per_stretch = 1 << 13
const most_positions_per_stretch = 1 << 16

// A plan's G-code, as pieces that can be made in any order.
pub type Program { plan: Plan, speeds: Speeds, stretch_size: Size }

pub fn Program.new(take plan: Plan, speeds: Speeds) -> Program {
  Program { stretch_size: stretch_size(plan.raster.moves_per_pass()), plan, speeds }
}

pub fn Program.piece_count(self) -> Size { @plan.raster.position_count().ceil_div(@stretch_size) }

// Overwrites the start of `buffer` with a piece, growing it if it has to, and returns the piece's
// size. A buffer that's used again needs no new memory.
pub fn Program.make_piece(self, index: Size, edit buffer: List<u8>) -> Size {
  (plan, first) = (@plan, index * @stretch_size)
  end = min(first + @stretch_size, plan.raster.position_count())
  start = plan.stop(max(first - 1, 0))
  var listing = Listing(buffer.take(), start, @speeds.feed, @speeds.plunge_feed)
  listing.reserve(end - first)
  if first == 0 {
    listing.add_text(header(plan) + approach(plan, @speeds, start))
  }

  add_cutting_moves(edit listing, plan.stretch(first, end))
  if end == plan.raster.position_count() {
    listing.add_text("G0 Z{units.text(plan.travel_height)}\nM5\nM2\n")
  }

  size = listing.size
  buffer = listing.into_buffer()
  size
}

// A stretch is made of whole passes if they fit, so that it fills its grid.
fn stretch_size(moves_per_pass: Size) -> Size {
  if moves_per_pass > most_positions_per_stretch { return most_positions_per_stretch }
  passes = max(passes_per_stretch, fewest_positions_per_stretch / moves_per_pass)
  min(passes, most_positions_per_stretch / moves_per_pass) * moves_per_pass
}

fn header(plan: Plan) -> Text {
  raster = plan.raster
  clipping = match moves.deepest_clip(plan.diameter, raster.step) {
    some(depth) => "can clip fine detail by up to {units.text(depth)}"
    none => "are too long for this cutter, and can cut right through detail"
  }

  """
    (Finishing passes. Lengths are in mm, and Z is the cutter's tip.)
    (Cutter: ball end, diameter {plan.diameter})
    (Spacing: {units.text(raster.step)} between positions, {units.text(raster.stepover)} between passes)
    (Moves {clipping})
    (Positions: {raster.position_count()}, passes: {raster.pass_count()}, floor: {units.text(plan.floor)})

    """
}

// The cutter could be anywhere at first, so it goes up before it goes sideways.
fn approach(plan: Plan, speeds: Speeds, first: Stop) -> Text {
  """
    G21 G90 G94
    G0 Z{units.text(plan.travel_height)}
    M3 S{speeds.rpm}
    G0 X{units.text(first.x)} Y{units.text(first.y)}
    G1 Z{units.text(first.z)} F{speeds.plunge_feed}
    G1 F{speeds.feed}

    """
}

fn add_cutting_moves(edit listing: Listing, stretch: Stretch) {
  columns = Columns(stretch.xs)
  stretch.visit(
    edit listing,
    (edit out, row) => out.add_row(row, columns),
    (edit out, stop) => out.add_stop(stop),
  )
}
