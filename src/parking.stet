// Where to leave the cutter when a job ends.
import ./moves { Stop }
import ./units { Height, is_rounded_as_typed, typed_to_microns }

// The place for the cutter's tip that the user chose, in millimeters.
pub data Park { x: Height, y: Height, z: Height }

pub Park is Shown {
  fn text(self) -> Text { "{@x},{@y},{@z}" }
}

pub Park is FromText {
  misfit = "must be X,Y,Z, each a number from -10000 to 10000"

  fn read(text: Str) -> Park? {
    [x, y, z] = text.split(',').list() else return none
    Park { x: try read_height(x), y: try read_height(y), z: try read_height(z) }
  }
}

fn read_height(text: Str) -> Height? { Height.of(try text.to_float()) }

pub fn Park.rounded(self) -> Stop {
  claim is_as_chosen(self, result)

  Stop { x: typed_to_microns(@x), y: typed_to_microns(@y), z: typed_to_microns(@z) }
}

// There's a stop just if the user chose a place, and it's there to the nearest micron.
pub spec fn is_as_chosen(chosen: Park?, found: Stop?) -> Bool {
  park = chosen else return found is none
  found is some(stop)
    and is_rounded_as_typed(park.x, stop.x)
    and is_rounded_as_typed(park.y, stop.y)
    and is_rounded_as_typed(park.z, stop.z)
}
