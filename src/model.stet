// A model is a set of triangles, in millimeters, with z up. They needn't join up or face outward.
import vectors { Vec3 }
import ./units

pub type Point = Vec3<F64>
pub data Triangle { a: Point, b: Point, c: Point }

// The smallest box around some points, with its sides along the axes.
pub data Bounds { low: Point, high: Point }

pub type Model { pub readonly triangles: List<Triangle>, pub readonly bounds: Bounds }

pub type ModelError = empty | out_of_range(triangle_number: Int)

ModelError is Shown {
  fn text(self) -> LogLine {
    match self {
      :empty => "the model has no triangles"
      :out_of_range(n) => "triangle {n} has a coordinate that isn't a number from -10000 to 10000"
    }
  }
}

pub fn Model.new(take triangles: List<Triangle>) -> Model {
  first = triangles.first() else fail ModelError.empty
  var bounds = first.bounds()
  for index, triangle in triangles {
    if not triangle.corners().all(is_in_range) { fail ModelError.out_of_range(index + 1) }
    bounds = bounds.union(triangle.bounds())
  }

  Model { triangles, bounds }
}

// This is false for a NaN too.
fn is_in_range(point: Point) -> Bool {
  [point.x, point.y, point.z].all(coordinate => coordinate.abs() <= units.max_millimeters)
}

pub fn Triangle.corners(self) -> [Point; 3] { [@a, @b, @c] }

pub fn Triangle.bounds(self) -> Bounds {
  Bounds { low: @a.min(@b).min(@c), high: @a.max(@b).max(@c) }
}

pub fn Bounds.union(self, other: Bounds) -> Bounds {
  Bounds { low: @low.min(other.low), high: @high.max(other.high) }
}
