// A round plaque, 200 mm across, as a CAD program exports one: mostly long, thin triangles.
import math { pi, tau }
import vectors { Vec2, Vec3, vec2 }
import /src/geometry { Point, Triangle }

// The plaque has about ten triangles for each of its `slices`.
pub fn triangles(slices: Size) -> List<Triangle> {
  var solid = drum(vec2(0.0, 0.0), radius: 100.0, bottom: 0.0, rim: 10.0, crown: 15.0, slices)
  for boss in 0..12 {
    center = on_circle(75.0, boss, 12)
    solid.append(drum(center, radius: 8.0, bottom: 9.0, rim: 18.0, crown: 18.0, slices / 12 + 3))
  }

  solid + molding(slices / 2 + 2)
}

// An upright wall, between a top and a bottom that fan out from the center.
fn drum(
  center: Vec2<F64>,
  radius: F64,
  bottom: F64,
  rim: F64,
  crown: F64,
  slices: Size,
) -> List<Triangle> {
  var top = List<Triangle>(), wall = List<Triangle>(), base = List<Triangle>()
  for slice in 0..slices {
    from = center + on_circle(radius, slice, slices)
    to = center + on_circle(radius, (slice + 1) % slices, slices)
    top.push(Triangle { a: Vec3.of(center, crown), b: Vec3.of(from, rim), c: Vec3.of(to, rim) })
    wall.extend(
      quad(Vec3.of(from, bottom), Vec3.of(to, bottom), Vec3.of(to, rim), Vec3.of(from, rim))
    )
    base.push(Triangle {
      a: Vec3.of(center, bottom),
      b: Vec3.of(to, bottom),
      c: Vec3.of(from, bottom),
    })
  }

  top + wall + base
}

// A beaded profile, drawn out for 100 mm along a diagonal, with a fan across each end.
fn molding(strips: Size) -> List<Triangle> {
  var sides = List<Triangle>(), ends = List<Triangle>()
  for strip in 0..=strips {
    next = (strip + 1) % (strips + 1)
    (a, b) = (on_profile(-50.0, strip, strips), on_profile(50.0, strip, strips))
    (c, d) = (on_profile(50.0, next, strips), on_profile(-50.0, next, strips))
    sides.extend(quad(a, b, c, d))
    if 0 < strip < strips {
      ends.push(Triangle { a: on_profile(-50.0, 0, strips), b: a, c: d })
      ends.push(Triangle { a: on_profile(50.0, 0, strips), b: c, c: b })
    }
  }

  sides + ends
}

fn on_profile(along: F64, strip: Size, strips: Size) -> Point {
  share = F64(strip) / F64(strips)
  across = 5.0 + 20.0 * share
  rise = 7.0 * (pi * share).sin().abs().pow(0.7) * (1.0 + 0.15 * (3.0 * tau * share).cos())
  Vec3.of(vec2(along - across, along + across) * F64(0.5).sqrt(), 11.0 + rise)
}

fn on_circle(radius: F64, index: Size, count: Size) -> Vec2<F64> {
  angle = tau * F64(index) / F64(count)
  vec2(angle.cos(), angle.sin()) * radius
}

fn quad(a: Point, b: Point, c: Point, d: Point) -> [Triangle; 2] {
  [Triangle { a, b, c }, Triangle { a, b: c, c: d }]
}
