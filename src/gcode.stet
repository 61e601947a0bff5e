// Writes a plan as G-code, using only the commands that GRBL and LinuxCNC share.
import parallel
import ./moves { Stop }
import ./plan { Plan }
import ./units { Microns }

pub type Speed = Int where it > 0, "must be more than 0"

// The feeds are in millimeters a minute.
pub data Speeds { feed: Speed, plunge_feed: Speed, rpm: Speed }

// A plan is made and written a round at a time, so a long one takes no more memory than a short
// one.
const positions_per_round = 1 << 16
const moves_per_job = 2048

// Passes the G-code to `add`, in pieces.
pub fn write<E>(plan: Plan, speeds: Speeds, add: fn([u8]) fails E) {
  write_in_rounds(plan, speeds, positions_per_round, add)
}

fn write_in_rounds<E>(plan: Plan, speeds: Speeds, round_size: Size, add: fn([u8]) fails E) {
  var last = plan.stops(0, 1)[0]
  add(header(plan))
  add(approach(plan, speeds, last))

  count = plan.raster.position_count()
  for first in 1..count by round_size {
    stops = plan.stops(first, min(first + round_size, count))
    pieces = parallel.filled_by(stops.size.ceil_div(moves_per_job), job => {
      start = job * moves_per_job
      from = if start == 0 { last } else { stops[start - 1] }
      cutting_moves(from, stops[start..].first_items(moves_per_job), speeds)
    })

    for piece in pieces { add(piece) }
    last = stops[stops.size - 1]
  }

  add("G0 Z{units.text(plan.travel_height)}\nM5\nM2\n")
}

fn header(plan: Plan) -> Text {
  raster = plan.raster
  clipping = match moves.deepest_clip(plan.diameter, raster.step) {
    some(depth) => "can clip fine detail by up to {units.text(depth)}"
    none => "are too long for this cutter, and can cut right through detail"
  }

  """
    (Finishing passes. Lengths are in mm, and Z is the cutter's tip.)
    (Cutter: ball end, diameter {plan.diameter})
    (Spacing: {units.text(raster.step)} between positions, {units.text(raster.stepover)} between passes)
    (Moves {clipping})
    (Positions: {raster.position_count()}, passes: {raster.pass_count()}, floor: {units.text(plan.floor)})

    """
}

// The cutter could be anywhere at first, so it goes up before it goes sideways.
fn approach(plan: Plan, speeds: Speeds, first: Stop) -> Text {
  """
    G21 G90 G94
    G0 Z{units.text(plan.travel_height)}
    M3 S{speeds.rpm}
    G0 X{units.text(first.x)} Y{units.text(first.y)}
    {plunge(first.z, speeds)}
    """
}

fn plunge(z: Microns, speeds: Speeds) -> Text {
  "G1 Z{units.text(z)} F{speeds.plunge_feed}\nG1 F{speeds.feed}\n"
}

fn cutting_moves(start: Stop, stops: [Stop], speeds: Speeds) -> Text {
  var out = "", from = start
  for to in stops {
    if moves.detour(from, to) is some(corner) {
      add_move(edit out, from, corner, speeds)
      from = corner
    }

    add_move(edit out, from, to, speeds)
    from = to
  }

  out
}

// Names only the axes that move.
fn add_move(edit out: Text, from: Stop, to: Stop, speeds: Speeds) {
  if to.x == from.x and to.y == from.y and to.z < from.z {
    out.add(plunge(to.z, speeds))
    return
  }

  out.add("G1")
  if to.x != from.x { out.add(" X{units.text(to.x)}") }
  if to.y != from.y { out.add(" Y{units.text(to.y)}") }
  if to.z != from.z { out.add(" Z{units.text(to.z)}") }
  out.push('\n')
}
