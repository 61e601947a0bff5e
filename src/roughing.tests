import vectors { vec3 }
import ./geometry { Triangle }

// An upright wall, 10 mm high, at the far end of a floor.
fn wall() -> Model {
  (start, foot) = (vec3(0.0, 0.0, -10.0), vec3(4.0, 0.0, -10.0))
  Model([
    Triangle { a: start, b: foot, c: foot },
    Triangle { a: foot, b: foot, c: vec3(4.0, 0.0, 0.0) },
  ])
}

const usual = Layering { top: 2.0, layer: none, leave: 0.5 }

test "the defaults follow the real cutter, and not the wider one" {
  roughing = Roughing(wall(), Choices { diameter: 3.0 }, usual)
  raster = roughing.wide_path.raster
  expect (raster.step, raster.stepover, roughing.layer_depth) == (150, 1200, 1500)
  expect roughing.first_layer() == Layer { number: 1, level: 500, depth: 1500 }

  tiny = Roughing(wall(), Choices { diameter: 0.001 }, usual)
  expect (tiny.wide_path.raster.step, tiny.wide_path.raster.stepover, tiny.layer_depth) == (1, 1, 1)
}

test "the floor, a wall and its top all keep their skin" {
  roughing = Roughing(wall(), Choices { diameter: 2.0, step: 0.1 }, usual)
  stops = final_stops(roughing.wide_path, roughing.skin, 0, 41)
  expect stops[25] == Stop { x: 2500, y: 0, z: -9500 }
  expect stops[28] == Stop { x: 2800, y: 0, z: -100 }
  expect stops[40] == Stop { x: 4000, y: 0, z: 500 }
}

test "the cutter travels above the blank, and above the model's skin" {
  choices = Choices { diameter: 2.0 }
  expect Roughing(wall(), choices, usual).travel.height == 7000
  expect Roughing(wall(), choices, Layering { ..usual, top: -3.0 }).travel.height == 5500
}

test "the top has to be above the floor and its skin, once they're rounded" {
  choices = Choices { diameter: 2.0 }
  expect Roughing(wall(), choices, Layering { ..usual, top: -9.4996 }) fails :low_top
  expect Roughing(wall(), choices, Layering { ..usual, top: -9.4994 }).top == -9499
  expect Roughing(wall(), Choices { ..choices, floor: 1.5 }, usual) fails :low_top
}
