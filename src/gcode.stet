// Writes a plan as G-code, using only the commands that GRBL and LinuxCNC share.
import parallel
import ./listing { Columns, Listing }
import ./moves { Stop }
import ./plan { Plan }
import ./units

pub type Speed = Int where it > 0, "must be more than 0"

// The feeds are in millimeters a minute.
pub data Speeds { feed: Speed, plunge_feed: Speed, rpm: Speed }

// A plan is made and written a stretch at a time, so a long one takes no more memory than a short
// one.
const passes_per_stretch = 16
const fewest_positions_per_stretch = 1 << 13
const most_positions_per_stretch = 1 << 16
const stretches_per_round = 8

// Passes the G-code to `add`, in pieces.
pub fn write<E>(plan: Plan, speeds: Speeds, add: fn([u8]) fails E) {
  write_in_stretches(plan, speeds, stretch_size(plan.raster.moves_per_pass()), add)
}

// A stretch is made of whole passes if they fit, so that it fills its grid.
fn stretch_size(moves_per_pass: Size) -> Size {
  if moves_per_pass > most_positions_per_stretch { return most_positions_per_stretch }
  passes = max(passes_per_stretch, fewest_positions_per_stretch / moves_per_pass)
  min(passes, most_positions_per_stretch / moves_per_pass) * moves_per_pass
}

fn write_in_stretches<E>(plan: Plan, speeds: Speeds, size: Size, add: fn([u8]) fails E) {
  add(header(plan))
  add(approach(plan, speeds, plan.stop(0)))

  count = plan.raster.position_count()
  for start in 0..count by size * stretches_per_round {
    listings = parallel.filled_by(min((count - start).ceil_div(size), stretches_per_round), job => {
      first = start + job * size
      cutting_moves(plan, speeds, first, min(first + size, count))
    })

    for listing in listings { add(listing.bytes()) }
  }

  add("G0 Z{units.text(plan.travel_height)}\nM5\nM2\n")
}

fn header(plan: Plan) -> Text {
  raster = plan.raster
  clipping = match moves.deepest_clip(plan.diameter, raster.step) {
    some(depth) => "can clip fine detail by up to {units.text(depth)}"
    none => "are too long for this cutter, and can cut right through detail"
  }

  """
    (Finishing passes. Lengths are in mm, and Z is the cutter's tip.)
    (Cutter: ball end, diameter {plan.diameter})
    (Spacing: {units.text(raster.step)} between positions, {units.text(raster.stepover)} between passes)
    (Moves {clipping})
    (Positions: {raster.position_count()}, passes: {raster.pass_count()}, floor: {units.text(plan.floor)})

    """
}

// The cutter could be anywhere at first, so it goes up before it goes sideways.
fn approach(plan: Plan, speeds: Speeds, first: Stop) -> Text {
  """
    G21 G90 G94
    G0 Z{units.text(plan.travel_height)}
    M3 S{speeds.rpm}
    G0 X{units.text(first.x)} Y{units.text(first.y)}
    G1 Z{units.text(first.z)} F{speeds.plunge_feed}
    G1 F{speeds.feed}

    """
}

// Lists the moves to the positions whose indexes are in `first..end`.
fn cutting_moves(plan: Plan, speeds: Speeds, first: Size, end: Size) -> Listing {
  stretch = plan.stretch(first, end)
  columns = Columns(stretch.xs)
  var listing = Listing(plan.stop(max(first - 1, 0)), speeds.feed, speeds.plunge_feed)
  listing.reserve(end - first)
  stretch.visit(
    edit listing,
    (edit out, row) => out.add_row(row, columns),
    (edit out, stop) => out.add_stop(stop),
  )

  listing
}
