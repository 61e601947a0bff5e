// Works out how high a job's rapid moves have to be, by one rule for both commands.
part proofs/travel

import ./choices { Choices }
import ./model { Model }
import ./moves { Stop }
import ./parking { Park }
import ./units {
  Distance, Height, Length, Microns, is_rounded, to_microns, to_millimeters, typed_to_microns,
}

// The cutter crosses the work at `height`.
pub data Travel { height: TravelHeight, park: Stop? }

// A skin can take it past the range of Microns.
type TravelHeight = Int where -20_000_000 <= it <= 40_000_000

pub type ParkTooLow { highest: Microns }

pub ParkTooLow is Shown {
  fn text(self) -> LogLine {
    "--park must have a Z above {units.text(@highest)}, or the cutter could hit the work"
  }
}

// The commands differ only in what they pass. A roughing always has the blank's top, while a plan
// may not, and has no skin.
pub fn Travel.new(model: Model, choices: Choices, blank_top: Height?, skin: Size) -> Travel {
  claim if succeeds { result.stays_clear(model, choices, blank_top) }

  // The cutter travels above the blank, and above the skin on the model and on the floor.
  claim if succeeds {
    result.height > to_microns(model.bounds.high.z) + skin
      and result.height > choices.rounded_floor(model) + skin
      and if blank_top is some(top) { result.height > typed_to_microns(top) }
  }

  // Only a place to park can be refused, and only if it's too low.
  claim if fails {
    choices.park is some(park) and is_in_the_work(park, model, choices.floor, blank_top)
  }

  work = Work(model, choices, blank_top)
  clearance = choices.rounded_clearance()
  height: TravelHeight = work.highest(skin) + clearance
  proof height_clears(work, model, blank_top, height, choices.clearance else 5.0, clearance)

  // The cutter goes to the place's height before it crosses, so that has to clear the work wherever
  // the place is. It needn't clear the skin, since none is left above the blank's top.
  chosen = choices.park else return Travel { height, park: none }
  (park, highest) = (chosen.rounded(), work.highest(skin: 0))
  proof park_clears(work, model, choices.floor, blank_top, chosen, park.z)
  if park.z <= highest { fail ParkTooLow { highest } }
  Travel { height, park }
}

// The cutter travels above the model and the blank by the clearance. It parks where the user chose,
// and never in the model, the floor or the blank.
pub spec fn Travel.stays_clear(self, model: Model, choices: Choices, blank_top: Height?) -> Bool {
  clearance = choices.clearance else 5.0
  is_clear(@height, model.bounds.high.z, clearance)
    and (if blank_top is some(top) { is_clear(@height, top, clearance) })
    and parking.is_as_chosen(choices.park, @park)
    and if @park is some(place) { is_above_the_work(place.z, model, choices.floor, blank_top) }
}

// What the cutter has to stay above.
type Work { model_top: Microns, floor: Microns, blank_top: Microns? }

fn Work.new(model: Model, choices: Choices, blank_top: Height?) -> Work {
  claim result.is_of(model, blank_top)
  claim is_rounded(choices.floor else model.bounds.low.z, result.floor)

  Work {
    model_top: to_microns(model.bounds.high.z),
    floor: choices.rounded_floor(model),
    blank_top: blank_top.map(typed_to_microns),
  }
}

// Returns the highest thing to clear, with a skin on the model and on the floor.
fn Work.highest(self, skin: Size) -> Int {
  carving = max(@model_top, @floor) + skin
  if @blank_top is some(top) { max(carving, top) } else { carving }
}

// The last job may have parked the cutter where this one will, over a clamp.
pub fn Travel.start_height(self) -> Int {
  claim result >= @height and if @park is some(place) { result >= place.z }

  max(@height, @park?.z else @height)
}
