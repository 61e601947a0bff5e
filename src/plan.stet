// Puts a model, a cutter and the user's choices together, and finds the height at each position.
import vectors { vec2 }
import ./cutter { Cutter }
import ./model { Model }
import ./moves { Stop }
import ./raster { Raster, Span }
import ./units { Distance, Microns, to_microns, to_millimeters }

pub type Length = F64 where 0.001 <= it <= units.max_millimeters, "must be from 0.001 to 10000"
pub type Height = F64 where it.abs() <= units.max_millimeters, "must be from -10000 to 10000"

// What the user chose, in millimeters. `Plan.new` has the defaults.
pub data Choices {
  diameter: Length,
  step: Length? = none,
  stepover: Length? = none,
  floor: Height? = none,
  clearance: Length? = none,
}

pub type Plan {
  pub readonly diameter: Length,
  pub readonly raster: Raster,
  pub readonly floor: Microns,
  pub readonly travel_height: Microns,
  cutter: Cutter,
}

pub fn Plan.new(model: Model, choices: Choices) -> Plan {
  (low, high) = (model.bounds.low, model.bounds.high)
  diameter = choices.diameter
  raster = Raster {
    x: Span { low: to_microns(low.x), high: to_microns(high.x) },
    y: Span { low: to_microns(low.y), high: to_microns(high.y) },
    step: spacing(choices.step, diameter / 20.0),
    stepover: spacing(choices.stepover, diameter / 10.0),
  }

  floor = to_microns(choices.floor else low.z)
  travel_height = max(to_microns(high.z), floor) + to_microns(choices.clearance else 5.0)
  Plan {
    diameter,
    raster,
    floor,
    travel_height,
    cutter: Cutter(model, diameter, to_millimeters(floor)),
  }
}

// The default for a tiny cutter can't be finer than the G-code's last digit.
fn spacing(chosen: Length?, fallback: F64) -> Distance {
  to_microns(chosen else max(fallback, 0.001))
}

// One core works on this many positions at a time.
const positions_per_job = 1024

// Returns the stops whose indexes are in `first..end`.
pub fn Plan.stops(self, first: Size, end: Size) -> List<Stop> {
  require first <= end <= @raster.position_count()

  var stops = List.filled(end - first, Stop { x: 0, y: 0, z: 0 })
  stops.parallel_chunks(positions_per_job, (offset, edit job) => @fill(first + offset, edit job))
  stops
}

fn Plan.fill(self, first: Size, edit stops: [Stop]) {
  for index, edit stop in stops {
    position = @raster.position(first + index)
    (stop.x, stop.y) = (position.x, position.y)
  }

  heights =
    @cutter.tip_heights(stops.map(stop => vec2(to_millimeters(stop.x), to_millimeters(stop.y))))
  for index, edit stop in stops { stop.z = to_microns(heights[index]) }
}
