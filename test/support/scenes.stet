// Generates models, cutters and grids of every size that the limits allow.
import math { tau }
import random { Rng }
import vectors { Vec2, Vec3, vec2, vec3 }
import /src/geometry { Point, Triangle }
import ./shapes { Shape, Sheet }

const limit = 10_000.0

// The grid is on whole microns and in rising order, as a plan's is.
pub data Scene {
  triangles: List<Triangle>,
  diameter: F64,
  floor: F64,
  xs: List<F64>,
  ys: List<F64>,
}

pub fn any_scene(edit rng: Rng, most_cells: Size, columns: Size, rows: Size) -> Scene {
  size = any_length(edit rng, 0.001, 2.0 * limit)
  triangles = any_model(edit rng, size, most_cells)
  fitting = (size * any_length(edit rng, 0.01, 10.0)).clamp(0.001, limit)
  diameter = if rng.chance(0.5) { fitting } else { any_length(edit rng, 0.001, limit) }
  floor = if rng.chance(0.7) { -limit } else { any_point_on(edit rng, triangles).z }
  middle = any_handover(edit rng, triangles, diameter / 2.0)
  spacing = any_length(edit rng, 0.001, max(diameter / 8.0, 0.001))
  (xs, ys) = (axis_around(middle.x, spacing, columns), axis_around(middle.y, spacing, rows))
  Scene { triangles, diameter, floor, xs, ys }
}

// Each power of ten is as likely as the next, and the two limits come up often.
pub fn any_length(edit rng: Rng, least: F64, most: F64) -> F64 {
  (least * (most / least).pow(rng.float() * 1.2 - 0.1)).clamp(least, most)
}

// Returns from `least` to `most` times a size, within the limits of an option.
pub fn any_share(edit rng: Rng, size: F64, least: F64, most: F64) -> F64 {
  (size * any_length(edit rng, least, most)).clamp(0.001, limit)
}

// Returns a surface or some loose triangles, at most about `size` across. They're squeezed along
// some axes, turned, moved anywhere, and perhaps rounded as a binary file's are.
pub fn any_model(edit rng: Rng, size: F64, most_cells: Size) -> List<Triangle> {
  triangles = if rng.chance(0.8) {
    shapes.any_sheet(edit rng, Sheet.all[rng.below(Sheet.all.size)], 1 + rng.below(most_cells))
  } else {
    List.filled_by(
      1 + rng.below(4 * most_cells),
      _ => shapes.any_triangle(edit rng, Shape.all[rng.below(Int(Shape.huge))]),
    )
  }

  room = max(limit - size, 0.0) * F64(rng.below(3)) / 2.0
  placement = Placement {
    scale: vec3(any_squeeze(edit rng), any_squeeze(edit rng), any_squeeze(edit rng)) * size / 10.0,
    tilt: any_angle(edit rng),
    turn: any_angle(edit rng),
    offset: vec3(any_side(edit rng), any_side(edit rng), any_side(edit rng)) * room,
    is_binary: rng.chance(0.3),
  }

  triangles.map(triangle => {
    [a, b, c] = triangle.corners().map(corner => placement.apply(corner)) else panic("it has three")
    Triangle { a, b, c }
  })
}

type Placement { scale: Point, tilt: F64, turn: F64, offset: Point, is_binary: Bool }

fn Placement.apply(self, point: Point) -> Point {
  tilted = turned(vec2(point.x * @scale.x, point.z * @scale.z), @tilt)
  moved = Vec3.of(turned(vec2(tilted.x, point.y * @scale.y), @turn), tilted.y) + @offset
  moved.map(length => (if @is_binary { F64(F32(length)) } else { length }).clamp(-limit, limit))
}

fn turned(point: Vec2<F64>, angle: F64) -> Vec2<F64> {
  point * angle.cos() + vec2(-point.y, point.x) * angle.sin()
}

fn any_squeeze(edit rng: Rng) -> F64 {
  if rng.chance(0.7) { 1.0 } else { any_length(edit rng, 1e-10, 1.0) }
}

// Most are right angles, or nearly.
fn any_angle(edit rng: Rng) -> F64 {
  match rng.below(4) {
    0 => tau * rng.float()
    1 => tau * F64(rng.below(4)) / 4.0 + any_length(edit rng, 1e-12, 0.1)
    else => 0.0
  }
}

fn any_side(edit rng: Rng) -> F64 { (rng.float() * 4.0 - 2.0).clamp(-1.0, 1.0) }

// Returns a corner, or a point on an edge.
fn any_point_on(edit rng: Rng, triangles: [Triangle]) -> Point {
  corners = triangles[rng.below(triangles.size)].corners()
  corners[rng.below(3)].mix(corners[rng.below(3)], rng.float())
}

// Returns a position where the ball passes from one contact to another, or falls off. A footprint
// that's too small shows there first, and a small cutter on a large model wouldn't get there by
// luck.
fn any_handover(edit rng: Rng, triangles: [Triangle], radius: F64) -> Vec2<F64> {
  triangle = triangles[rng.below(triangles.size)]
  normal = (triangle.b - triangle.a).cross(triangle.c - triangle.a).normalize_or_zero()
  lean = if rng.chance(0.6) {
    if normal.z < 0.0 { -normal.xy() } else { normal.xy() }
  } else {
    turned(vec2(any_side(edit rng), 0.0), tau * rng.float())
  }

  any_point_on(edit rng, [triangle]).xy() + lean * radius
}

fn axis_around(middle: F64, spacing: F64, count: Size) -> List<F64> {
  var axis = List.filled_by(count, i => {
    microns = (middle * 1000.0).round() + (spacing * 1000.0).round() * F64(i - count / 2)
    (microns / 1000.0).clamp(-limit, limit)
  })

  axis.dedup()
  axis
}
