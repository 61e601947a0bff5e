// The lines of G-code that a plan and a roughing share: the header, the opening and closing, the
// rapid moves and a plunge. They use only the commands that GRBL and LinuxCNC both have.
import ./moves { Stop }
import ./toolpath { Toolpath }
import ./travel { Travel }
import ./units { Length }

pub type Speed = Int where it > 0, "must be more than 0"

// The feeds are in millimeters a minute.
pub data Speeds { feed: Speed, plunge_feed: Speed, rpm: Speed }

pub fn header(kind: Str, diameter: Length, toolpath: Toolpath) -> Text {
  raster = toolpath.raster
  clipping = match moves.deepest_clip(diameter, raster.step) {
    some(depth) => "can clip fine detail by up to {units.text(depth)}"
    none => "are too long for this cutter, and can cut right through detail"
  }

  """
    ({kind} passes. Lengths are in mm, and Z is the cutter's tip.)
    (Cutter: ball end, diameter {diameter})
    (Spacing: {units.text(raster.step)} between positions, {units.text(raster.stepover)} between passes)
    (Moves {clipping})
    (Positions: {raster.position_count()}, passes: {raster.pass_count()}, floor: {units.text(toolpath.floor)})

    """
}

// The cutter could be anywhere at first, so it goes up before it goes sideways. G61 asks for the
// exact path, and G4 waits five seconds for the spindle.
pub fn start_up(travel: Travel, speeds: Speeds) -> Text {
  """
    G21 G90 G94 G61
    G0 Z{units.text(travel.start_height())}
    M3 S{speeds.rpm}
    G4 P5

    """
}

pub fn shut_down(park: Stop?) -> Text {
  // The spindle is told to stop before any move to park.
  claim result.starts_with("M5\n")
  claim if park is none { result == "M5\nM2\n" }

  rapids = if park is some(to) { rapid_to_height(to.z) + rapid_across(to) } else { "" }
  "M5\n{rapids}M2\n"
}

// A job's first move in X and Y. It crosses at the height where it started, and only then comes
// down to the travel height.
pub fn first_crossing(to: Stop, travel: Travel) -> Text {
  is_high = travel.start_height() > travel.height
  rapid_across(to) + if is_high { rapid_to_height(travel.height) } else { "" }
}

pub fn rapid_across(to: Stop) -> Text { "G0 X{units.text(to.x)} Y{units.text(to.y)}\n" }

pub fn rapid_to_height(height: Int) -> Text { "G0 Z{units.text(height)}\n" }

pub fn plunge(to: Stop, speeds: Speeds) -> Text {
  "G1 Z{units.text(to.z)} F{speeds.plunge_feed}\nG1 F{speeds.feed}\n"
}
