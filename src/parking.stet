// Where to leave the cutter when a job ends.
import ./moves { Stop }
import ./plan { Height }
import ./units { Microns, to_microns }

// The place for the cutter's tip that the user chose, in millimeters.
pub data Park { x: Height, y: Height, z: Height }

pub Park is Shown {
  fn text(self) -> Text { "{@x},{@y},{@z}" }
}

pub Park is FromText {
  misfit = "must be X,Y,Z, each a number from -10000 to 10000"

  fn read(text: Str) -> Park? {
    [x, y, z] = text.split(',').list() else return none
    Park { x: try read_height(x), y: try read_height(y), z: try read_height(z) }
  }
}

fn read_height(text: Str) -> Height? { Height.of(try text.to_float()) }

pub type ParkTooLow { highest: Microns }

pub ParkTooLow is Shown {
  fn text(self) -> LogLine {
    "--park must have a Z above {units.text(@highest)}, or the cutter could hit the work"
  }
}

// The cutter goes to the place's height before it crosses, so that has to be above `highest`
// wherever the place is.
pub fn stop_above(chosen: Park?, highest: Microns) -> Stop? {
  park = try chosen
  stop = Stop { x: to_microns(park.x), y: to_microns(park.y), z: to_microns(park.z) }
  if stop.z <= highest { fail ParkTooLow { highest } }
  stop
}
