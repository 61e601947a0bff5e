import vectors { vec3 }
import ./geometry { Triangle }
import ./raster { Span }
import ./units { Distance }

// The ramp rises by 3 in every 4 along x, and the floor is 1 mm below it.
fn over_ramp(step: Distance, stepover: Distance) -> Toolpath {
  ramp = Triangle { a: vec3(0.0, -4.0, -1.0), b: vec3(0.0, 4.0, -1.0), c: vec3(8.0, 0.0, 5.0) }
  (x, y) = (Span { low: 0, high: 8000 }, Span { low: -4000, high: 4000 })
  Toolpath(Model([ramp]), diameter: 2.0, raster: Raster { x, y, step, stepover }, floor: -2000)
}

fn Toolpath.stops(self, first: Size, end: Size) -> List<Stop> {
  var stops = List<Stop>()
  @stretch(first, end).add_stops_to(edit stops)
  stops
}

test "stops rest on the model or at the floor, whichever stretch they're in" {
  path = over_ramp(step: 10, stepover: 4000)
  stops = path.stops(0, path.raster.position_count())
  expect stops.has(Stop { x: 4000, y: 0, z: 2250 })
    and stops.has(Stop { x: 8000, y: 4000, z: -2000 })
  expect path.stops(7, 2500) == stops[7..2500]
}

test "a stretch has the stops that are found one at a time" (first: u8, size: u8) {
  path = over_ramp(step: 300, stepover: each(200, 450))
  expect path.stops(first, Int(first) + size) == List.filled_by(size, i => path.stop(first + i))
}
