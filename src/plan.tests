import vectors { vec3 }
import ./geometry { Triangle }

// It rises by 3 in every 4 along x.
fn ramp() -> Model {
  Model([Triangle { a: vec3(0.0, -4.0, -1.0), b: vec3(0.0, 4.0, -1.0), c: vec3(8.0, 0.0, 5.0) }])
}

fn Plan.stops(self, first: Size, end: Size) -> List<Stop> {
  var stops = List<Stop>()
  @stretch(first, end).add_stops_to(edit stops)
  stops
}

test "the defaults follow the cutter and the model" {
  plan = Plan(ramp(), Choices { diameter: 3.0 })
  (x, y) = (Span { low: 0, high: 8000 }, Span { low: -4000, high: 4000 })
  expect plan.raster == Raster { x, y, step: 150, stepover: 300 }
  expect (plan.floor, plan.travel_height) == (-1000, 10_000)
  expect Plan(ramp(), Choices { diameter: 0.001 }).raster.step == 1
}

test "the cutter travels above a floor that's higher than the model" {
  plan = Plan(ramp(), Choices { diameter: 3.0, floor: 10_000.0, clearance: 10_000.0 })
  expect plan.travel_height == 20_000_000
  expect plan.stops(0, 100).all(stop => stop.z == 10_000_000)
}

test "stops rest on the model or at the floor, whichever stretch they're in" {
  plan = Plan(ramp(), Choices { diameter: 2.0, step: 0.01, stepover: 4.0, floor: -2.0 })
  stops = plan.stops(0, plan.raster.position_count())
  expect stops.has(Stop { x: 4000, y: 0, z: 2250 })
    and stops.has(Stop { x: 8000, y: 4000, z: -2000 })
  expect plan.stops(7, 2500) == stops[7..2500]
}

test "a stretch has the stops that are found one at a time" (first: u8, size: u8) {
  plan = Plan(ramp(), Choices { diameter: 2.0, step: 0.3, stepover: each(0.2, 0.45), floor: -2.0 })
  expect plan.stops(first, Int(first) + size) == List.filled_by(size, i => plan.stop(first + i))
}
