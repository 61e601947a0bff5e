// Lengths are in millimeters, with z up.
import vectors { Vec3, vec3 }
import ./units

pub type Point = Vec3<F64>
pub data Triangle { a: Point, b: Point, c: Point }

// The smallest box around some points, with its sides along the axes.
pub data Bounds { low: Point, high: Point }

pub spec fn Bounds.holds(self, point: Point) -> Bool {
  @low.x <= point.x <= @high.x and @low.y <= point.y <= @high.y and @low.z <= point.z <= @high.z
}

pub spec fn Bounds.is_within_limits(self) -> Bool { is_in_range(@low) and is_in_range(@high) }

pub spec fn Bounds.is_in_order(self) -> Bool { @holds(@low) }

// This is false for a NaN too.
pub inline fn is_in_range(point: Point) -> Bool {
  limit = units.max_millimeters
  (point.x.abs() <= limit) & (point.y.abs() <= limit) & (point.z.abs() <= limit)
}

pub fn Triangle.corners(self) -> [Point; 3] { [@a, @b, @c] }

pub fn Triangle.bounds(self) -> Bounds {
  Bounds { low: @a.min(@b).min(@c), high: @a.max(@b).max(@c) }
}

pub fn Bounds.union(self, other: Bounds) -> Bounds {
  Bounds { low: @low.min(other.low), high: @high.max(other.high) }
}

// These two ignore a NaN in `a`, and take one instruction. Neither is true of `max` and `min`.
pub inline fn higher(a: F64, b: F64) -> F64 {
  if a > b { a } else { b }
}

pub inline fn lower(a: F64, b: F64) -> F64 {
  if a < b { a } else { b }
}

pub inline fn highest(a: Point, b: Point) -> Point {
  vec3(higher(a.x, b.x), higher(a.y, b.y), higher(a.z, b.z))
}

pub inline fn lowest(a: Point, b: Point) -> Point {
  vec3(lower(a.x, b.x), lower(a.y, b.y), lower(a.z, b.z))
}

// An area as seen from above. It's between `left` and `right` in x, and `near` and `far` in y.
pub data Rectangle { left: F64, right: F64, near: F64, far: F64 }

pub fn Rectangle.empty() -> Rectangle {
  infinity = F64.infinity()
  Rectangle { left: infinity, right: -infinity, near: infinity, far: -infinity }
}

// A rectangle with a NaN for a side is empty too.
pub spec fn Rectangle.is_empty(self) -> Bool { not (@left <= @right and @near <= @far) }

pub spec fn Rectangle.holds(self, inner: Rectangle) -> Bool {
  inner.is_empty()
    or (@left <= inner.left and inner.right <= @right and @near <= inner.near and inner.far <= @far)
}

pub spec fn Rectangle.meets(self, area: Rectangle) -> Bool {
  not @is_empty()
    and @left <= area.right
    and area.left <= @right
    and @near <= area.far
    and area.near <= @far
}

pub spec fn Rectangle.has_no_nan(self) -> Bool {
  not (@left.is_nan() or @right.is_nan() or @near.is_nan() or @far.is_nan())
}

pub inline fn Rectangle.union(self, other: Rectangle) -> Rectangle {
  Rectangle {
    left: lower(other.left, @left),
    right: higher(other.right, @right),
    near: lower(other.near, @near),
    far: higher(other.far, @far),
  }
}

// A grid's columns or rows are in rising order.
pub spec fn is_axis(coordinates: [F64]) -> Bool {
  every j in 0..coordinates.size {
    coordinates[j].abs() <= 20_000.0 and every i in 0..j { coordinates[i] <= coordinates[j] }
  }
}
