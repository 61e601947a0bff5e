// A tree of boxes around a model's triangles, for finding the ones near a batch of positions.
import ./geometry { Bounds, Triangle }
import ./model { Model }

// A leaf's triangle is an index into the tree's own list. A branch's first child is the next node.
pub type Content = leaf(triangle: u32) | branch(second_child: u32)
pub data Node { bounds: Bounds, content: Content }

// The root is the first node. The triangles are in the leaves' order, so neighbors share a cache.
pub data Tree { nodes: List<Node>, triangles: List<Triangle> }

// A level either uses up one of a cell number's 32 bits, or halves a count that fits in 32.
pub const max_depth = 64

type Entry { cell: u32, triangle: u32 }

pub fn Tree.new(model: Model) -> Tree {
  all = model.triangles()
  var entries = List.filled_by(all.size, index => {
    Entry { cell: cell_of(all[index], model.bounds), triangle: u32(index) }
  })

  entries.sort_by_int(entry => entry.cell)

  var tree = Tree { nodes: [], triangles: entries.map(entry => all[entry.triangle]) }
  _ = tree.add_subtree(entries, 0, entries.size)
  tree
}

// Adds the nodes for `entries[first..end]`, and returns their bounds.
fn Tree.add_subtree(edit self, entries: [Entry], first: Size, end: Size) -> Bounds {
  at = @nodes.size
  @nodes.push(Node { bounds: @triangles[first].bounds(), content: :leaf(u32(first)) })
  if end - first > 1 {
    middle = first + split_point(entries[first..end])
    first_bounds = @add_subtree(entries, first, middle)
    content = Content.branch(u32(@nodes.size))
    bounds = first_bounds.union(@add_subtree(entries, middle, end))
    @nodes[at] = Node { bounds, content }
  }

  @nodes[at].bounds
}

// Splits sorted entries at the highest bit in which their cells differ, which halves their area.
fn split_point(entries: [Entry]) -> Size {
  differences = entries[0].cell ^ entries[entries.size - 1].cell
  if differences == 0 { return entries.size / 2 }
  bit = u32(1) << (differences.bit_width() - 1)
  entries.partition_point(entry => (entry.cell & bit) == 0)
}

// Finds the triangle's middle on a square grid over the model. The cells are numbered in Morton
// order, with the bits of x and y taking turns, so that sorting by them keeps neighbors together.
fn cell_of(triangle: Triangle, model: Bounds) -> u32 {
  side = (model.high - model.low).xy().max_abs_component()
  if side == 0.0 { return 0 }
  share = ((triangle.a + triangle.b + triangle.c) / 3.0 - model.low).xy() / side
  spread_bits(share.x) | (spread_bits(share.y) << 1)
}

// Returns the first 16 bits of a fraction, with a zero before each.
fn spread_bits(fraction: F64) -> u32 {
  var bits = u32((fraction * 65_536.0).to_int_clamped(0, 65_535))
  bits = (bits | (bits << 8)) & 0x00ff_00ff
  bits = (bits | (bits << 4)) & 0x0f0f_0f0f
  bits = (bits | (bits << 2)) & 0x3333_3333
  (bits | (bits << 1)) & 0x5555_5555
}
