// Generates awkward models and positions for tests.
import random { Rng }
import vectors { Vec2, vec2, vec3 }
import /src/geometry { Point, Triangle }

pub table Shape {
  loose    // anywhere
  aligned  // on whole millimeters, which makes walls, flats, ties and repeated corners
  sliver   // with one corner on the opposite edge, or nearly
  wall     // vertical, or nearly
  spike    // with an edge that's vertical, or nearly
  tiny
  huge  // reaching out to the largest coordinates
}

// All but the huge ones are within about 5 mm of the origin.
pub fn any_triangle(edit rng: Rng, shape: Shape) -> Triangle {
  (a, b, c) = (any_point(edit rng), any_point(edit rng), any_point(edit rng))
  nudge = any_point(edit rng) * 0.1.powi(rng.between(2, 18))
  on_edge = a.mix(b, rng.float()) + nudge
  match shape {
    :loose => Triangle { a, b, c }
    :aligned => Triangle { a: aligned(a), b: aligned(b), c: aligned(c) }
    :sliver => Triangle { a, b, c: on_edge }
    :wall => Triangle { a, b, c: vec3(on_edge.x, on_edge.y, c.z) }
    :spike => Triangle { a, b: vec3(a.x, a.y, b.z) + nudge, c }
    :tiny => Triangle { a, b: a + b * 1e-4, c: a + nudge }
    :huge => Triangle { a: a * 1990.0, b: b - a * 1990.0, c: c * rng.float() * 1990.0 }
  }
}

pub fn any_triangles(edit rng: Rng, shapes: [Shape]) -> List<Triangle> {
  var triangles = List<Triangle>()
  for shape in shapes { triangles.push(any_triangle(edit rng, shape)) }
  triangles
}

// Half of them are round numbers, which are often exactly a radius away from an aligned triangle.
pub fn any_position(edit rng: Rng) -> Vec2<F64> {
  position = any_point(edit rng).xy() * 1.2
  if rng.chance(0.5) { position } else { position.map(length => (length * 2.0).round() / 2.0) }
}

pub fn any_diameter(edit rng: Rng) -> F64 {
  diameters = [0.1, 1.0, 2.0, 3.175, 6.0, 40.0]
  diameters[rng.below(diameters.size)]
}

fn any_point(edit rng: Rng) -> Point { vec3(rng.float(), rng.float(), rng.float()) * 10.0 - 5.0 }

fn aligned(point: Point) -> Point { point.map(length => (length / 3.0).round() * 3.0) }

// Surfaces whose triangles share their edges and corners.
pub table Sheet {
  rolling   // nearly flat, so that the ball has little choice of lean
  jagged    // with sharp peaks, valleys and saddles
  terraced  // on whole millimeters, with flats, walls and ties
  crumpled  // folded over itself
  torn      // with holes, and triangles that are repeated or turned over
  fanned    // with many triangles around one corner
}

// Each is within about 5 mm of the origin, and has `cells` squares along a side.
pub fn any_sheet(edit rng: Rng, sheet: Sheet, cells: Size = 4) -> List<Triangle> {
  (side, spacing) = (cells + 1, 4.0 / F64(cells))
  points = List.filled_by(side * side, i => {
    sheet_point(edit rng, sheet, F64(i % side) * spacing, F64(i / side) * spacing)
  })

  var triangles = List<Triangle>()
  for cell in 0..cells * cells {
    at = cell / cells * side + cell % cells
    quad = [points[at], points[at + 1], points[at + side + 1], points[at + side]]
    turn = rng.below(2)
    for half in [turn, turn + 2] {
      (a, b, c) = (quad[half], quad[(half + 1) % 4], quad[(half + 2) % 4])
      copies = if sheet is :torn { rng.below(3) } else { 1 }
      if copies > 0 { triangles.push(Triangle { a, b, c }) }
      if copies > 1 { triangles.push(Triangle { a: c, b, c: a }) }
    }

    if sheet is :fanned {
      triangles.push(Triangle { a: points[points.size / 2], b: quad[0], c: quad[1] })
    }
  }

  // A small sheet can be torn away completely.
  if triangles.is_empty() { any_sheet(edit rng, sheet, cells) } else { triangles }
}

fn sheet_point(edit rng: Rng, sheet: Sheet, column: F64, row: F64) -> Point {
  (even, noise) = (vec3(column * 2.0 - 4.0, row * 2.0 - 4.0, 0.0), any_point(edit rng))
  match sheet {
    :rolling => even + vec3(noise.x / 9.0, noise.y / 9.0, noise.z * 0.1.powi(rng.between(2, 9)))
    :jagged | :torn | :fanned => even + vec3(0.0, 0.0, noise.z)
    :terraced => vec3(aligned(even).x, aligned(even).y, aligned(noise).z / 3.0)
    :crumpled => even / 2.0 + noise / 2.0
  }
}
