// Lowers a ball-ended cutter onto a model.
import vectors { Vec2, vec2 }
import ./contact { Batch, Facet, lane_count }
import ./geometry { Bounds, higher }
import ./model { Model }
import ./tree { Node, Tree }

// The ball is treated as this much smaller than it is. Round numbers often put a wall exactly a
// radius away, and rounding would then decide whether the cutter slides down it or hangs on its
// rim.
const brushing_distance = 1e-6

// A cutter of one size, set up over one model.
pub type Cutter { radius: F64, floor: F64, nodes: List<Node>, facets: List<Facet> }

pub fn Cutter.new(model: Model, diameter: F64, floor: F64) -> Cutter {
  radius = diameter / 2.0 - brushing_distance
  Tree { nodes, triangles } = Tree(model)
  Cutter { radius, floor, nodes, facets: triangles.map(triangle => Facet(triangle, radius)) }
}

// Returns the height of the tip at each position of a grid, with a row for each of `ys`.
pub fn Cutter.tip_heights(self, xs: [F64], ys: [F64]) -> List<F64> {
  positions = ys.flat_map(y => xs.map(x => vec2(x, y)))
  var heights = List<F64>()
  for group in positions.chunks(lane_count) {
    var batch = @batch_at_floor(group)
    @rest_on_model(edit batch)
    for center in batch.height[..group.size] { heights.push(center - @radius) }
  }

  heights
}

// Any spare lanes repeat the last position.
fn Cutter.batch_at_floor(self, group: [Vec2<F64>]) -> Batch {
  var batch = Batch {
    x: [0.0; lane_count],
    y: [0.0; lane_count],
    height: [@floor + @radius; lane_count],
  }

  for lane in 0..lane_count {
    position = group[min(lane, group.size - 1)]
    (batch.x[lane], batch.y[lane]) = (position.x, position.y)
  }

  batch
}

// Walks the tree. The sooner a high contact is found, the more boxes are out of the ball's reach,
// so the more promising child goes first.
simd fn Cutter.rest_on_model(self, edit batch: Batch) {
  middle = vec2(batch.x[lane_count / 2], batch.y[lane_count / 2])
  var pending = [u32(0); tree.max_depth + 1], pending_count = 1
  while pending_count > 0 {
    pending_count -= 1
    index = pending[pending_count]
    node = @nodes[index]
    match node.content {
      :leaf(triangle) => if batch.reaches_facet(@facets[triangle], node.bounds, @radius) {
        batch.rest_on(@facets[triangle], @radius)
      }
      :branch(second) => if batch.reaches_box(node.bounds, @radius) {
        first = index + 1
        is_first_better = @promise(first, middle) > @promise(second, middle)
        pending[pending_count] = if is_first_better { second } else { first }
        pending[pending_count + 1] = if is_first_better { first } else { second }
        pending_count += 2
      }
    }
  }
}

// Estimates how high a node could hold the ball, taking it for a paraboloid to save a square root.
inline fn Cutter.promise(self, node: u32, at: Vec2<F64>) -> F64 {
  Bounds { low, high } = @nodes[node].bounds
  dx = higher(higher(low.x - at.x, at.x - high.x), 0.0)
  dy = higher(higher(low.y - at.y, at.y - high.y), 0.0)
  high.z * @radius - (dx * dx + dy * dy)
}
