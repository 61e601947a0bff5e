import vectors { vec3 }
import ./geometry { Triangle }
import ./raster { Raster }
import ./moves { Stop }

// It rises by 3 in every 4 along x.
fn ramp() -> Model {
  Model([Triangle { a: vec3(0.0, -4.0, -1.0), b: vec3(0.0, 4.0, -1.0), c: vec3(8.0, 0.0, 5.0) }])
}

test "the defaults follow the cutter and the model" {
  plan = Plan(ramp(), Choices { diameter: 3.0 })
  (x, y) = (Span { low: 0, high: 8000 }, Span { low: -4000, high: 4000 })
  expect plan.toolpath.raster == Raster { x, y, step: 150, stepover: 300 }
  expect (plan.toolpath.floor, plan.travel.height) == (-1000, 10_000)
  expect Plan(ramp(), Choices { diameter: 0.001 }).toolpath.raster.step == 1
}

test "the cutter travels above a floor that's higher than the model" {
  plan = Plan(ramp(), Choices { diameter: 3.0, floor: 10_000.0, clearance: 10_000.0 })
  expect plan.travel.height == 20_000_000
  var stops = List<Stop>()
  plan.toolpath.stretch(0, 100).add_stops_to(edit stops)
  expect stops.all(stop => stop.z == 10_000_000)
}
