// Lowers a ball-ended cutter onto a model.
import vectors { Vec2 }
import ./contact { Batch, Facet, lane_count }
import ./model { Model }

// The ball is treated as this much smaller than it is. Round numbers often put a wall exactly a
// radius away, and rounding would then decide whether the cutter slides down it or hangs on its
// rim.
const brushing_distance = 1e-6

// A cutter of one size, set up over one model.
pub type Cutter { radius: F64, floor: F64, facets: List<Facet> }

pub fn Cutter.new(model: Model, diameter: F64, floor: F64) -> Cutter {
  radius = diameter / 2.0 - brushing_distance
  Cutter { radius, floor, facets: model.triangles.map(triangle => Facet(triangle, radius)) }
}

// Returns the height of the tip at each position.
pub fn Cutter.tip_heights(self, positions: [Vec2<F64>]) -> List<F64> {
  var heights = List<F64>()
  for group in positions.chunks(lane_count) {
    var batch = @batch_at_floor(group)
    @rest_on_model(edit batch)
    for center in batch.height[..group.size] { heights.push(center - @radius) }
  }

  heights
}

// Any spare lanes repeat the last position.
fn Cutter.batch_at_floor(self, group: [Vec2<F64>]) -> Batch {
  var batch = Batch {
    x: [0.0; lane_count],
    y: [0.0; lane_count],
    height: [@floor + @radius; lane_count],
  }

  for lane in 0..lane_count {
    position = group[min(lane, group.size - 1)]
    (batch.x[lane], batch.y[lane]) = (position.x, position.y)
  }

  batch
}

simd fn Cutter.rest_on_model(self, edit batch: Batch) {
  for facet in @facets { batch.rest_on(facet, @radius) }
}
