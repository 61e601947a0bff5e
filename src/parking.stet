// Where to leave the cutter when a job ends.
import ./moves { Stop }
import ./units { Height, Microns, is_rounded_as_typed, to_millimeters, typed_to_microns }

// The place for the cutter's tip that the user chose, in millimeters.
pub data Park { x: Height, y: Height, z: Height }

pub Park is Shown {
  fn text(self) -> Text { "{@x},{@y},{@z}" }
}

pub Park is FromText {
  misfit = "must be X,Y,Z, each a number from -10000 to 10000"

  fn read(text: Str) -> Park? {
    [x, y, z] = text.split(',').list() else return none
    Park { x: try read_height(x), y: try read_height(y), z: try read_height(z) }
  }
}

fn read_height(text: Str) -> Height? { Height.of(try text.to_float()) }

pub type ParkTooLow { highest: Microns }

pub ParkTooLow is Shown {
  fn text(self) -> LogLine {
    "--park must have a Z above {units.text(@highest)}, or the cutter could hit the work"
  }
}

// The cutter goes to the place's height before it crosses. So wherever the place is, that has to be
// above the model, and above any height that was `typed` for the blank or the floor.
pub fn stop_above(chosen: Park?, model_top: F64, typed: Height?) -> Stop? {
  spec highest = max(model_top, typed else model_top)

  claim if succeeds { is_as_chosen(chosen, result) }
  claim if succeeds and result is some(stop) { to_millimeters(stop.z) > highest }
  claim if fails { chosen is some(park) and is_too_low(park, highest) }

  park = try chosen
  stop = Stop {
    x: typed_to_microns(park.x),
    y: typed_to_microns(park.y),
    z: typed_to_microns(park.z),
  }

  rounded = units.higher_of(model_top, typed)
  proof rounding_keeps_order(park, stop.z, highest, rounded)
  if stop.z <= rounded { fail ParkTooLow { highest: rounded } }
  stop
}

proof fn rounding_keeps_order(park: Park, z: Microns, highest: F64, rounded: Microns) {
  require units.is_rounded(park.z, z), units.is_near(highest, rounded)

  claim if z > rounded { to_millimeters(z) > highest } else { is_too_low(park, highest) }
}

// Each of the two heights may move half a micron in rounding.
pub spec fn is_too_low(park: Park, highest: F64) -> Bool {
  park.z * 1000.0 <= highest * 1000.0 + 1.001
}

// There's a stop just if the user chose a place, and it's there to the nearest micron.
pub spec fn is_as_chosen(chosen: Park?, found: Stop?) -> Bool {
  park = chosen else return found is none
  found is some(stop)
    and is_rounded_as_typed(park.x, stop.x)
    and is_rounded_as_typed(park.y, stop.y)
    and is_rounded_as_typed(park.z, stop.z)
}
