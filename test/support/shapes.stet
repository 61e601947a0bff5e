// Generates awkward models and positions for tests.
import random { Rng }
import vectors { Vec2, vec2, vec3 }
import /src/geometry { Point, Triangle }

pub table Shape {
  loose    // anywhere
  aligned  // on whole millimeters, which makes walls, flats, ties and repeated corners
  sliver   // with one corner on the opposite edge, or nearly
  wall     // vertical, or nearly
  spike    // with an edge that's vertical, or nearly
  tiny
  huge  // reaching out to the largest coordinates
}

// All but the huge ones are within about 5 mm of the origin.
pub fn any_triangle(edit rng: Rng, shape: Shape) -> Triangle {
  (a, b, c) = (any_point(edit rng), any_point(edit rng), any_point(edit rng))
  nudge = any_point(edit rng) * 0.1.powi(rng.between(2, 18))
  on_edge = a.mix(b, rng.float()) + nudge
  match shape {
    :loose => Triangle { a, b, c }
    :aligned => Triangle { a: aligned(a), b: aligned(b), c: aligned(c) }
    :sliver => Triangle { a, b, c: on_edge }
    :wall => Triangle { a, b, c: vec3(on_edge.x, on_edge.y, c.z) }
    :spike => Triangle { a, b: vec3(a.x, a.y, b.z) + nudge, c }
    :tiny => Triangle { a, b: a + b * 1e-4, c: a + nudge }
    :huge => Triangle { a: a * 1990.0, b: b - a * 1990.0, c: c * rng.float() * 1990.0 }
  }
}

pub fn any_triangles(edit rng: Rng, shapes: [Shape]) -> List<Triangle> {
  var triangles = List<Triangle>()
  for shape in shapes { triangles.push(any_triangle(edit rng, shape)) }
  triangles
}

// Half of them are round numbers, which are often exactly a radius away from an aligned triangle.
pub fn any_position(edit rng: Rng) -> Vec2<F64> {
  position = any_point(edit rng).xy() * 1.2
  if rng.chance(0.5) { position } else { position.map(length => (length * 2.0).round() / 2.0) }
}

pub fn any_diameter(edit rng: Rng) -> F64 {
  diameters = [0.1, 1.0, 2.0, 3.175, 6.0, 40.0]
  diameters[rng.below(diameters.size)]
}

fn any_point(edit rng: Rng) -> Point { vec3(rng.float(), rng.float(), rng.float()) * 10.0 - 5.0 }

fn aligned(point: Point) -> Point { point.map(length => (length / 3.0).round() * 3.0) }
