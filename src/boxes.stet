// Finds the rectangles in a list that overlap another. They stay in the order that they were added,
// and the search is quickest if that keeps neighbors together, as a mesh's triangles do.
import masks
import ./geometry { Rectangle }

const fan_out = 16

// Rounding to 32 bits keeps numbers in order, or makes them equal, so it never loses an overlap.
type Node {
  left: [F32; fan_out] = [F32.infinity(); fan_out],
  right: [F32; fan_out] = [-F32.infinity(); fan_out],
  near: [F32; fan_out] = [F32.infinity(); fan_out],
  far: [F32; fan_out] = [-F32.infinity(); fan_out],
}

// Each rectangle of a branch holds all of one leaf's.
pub type Boxes { branches: List<Node>, leaves: List<Node> }

pub inline fn Boxes.new(count: Size, rectangle: fn(Size) -> Rectangle) -> Boxes {
  var leaves = List.filled(count.ceil_div(fan_out), Node {})
  var branches = List.filled(leaves.size.ceil_div(fan_out), Node {})
  for leaf in 0..leaves.size {
    var all = Rectangle.empty()
    for slot in 0..min(fan_out, count - leaf * fan_out) {
      box = rectangle(leaf * fan_out + slot)
      leaves[leaf].put(slot, box)
      all = all.union(box)
    }

    branches[leaf / fan_out].put(leaf % fan_out, all)
  }

  Boxes { branches, leaves }
}

inline fn Node.put(edit self, slot: Size, box: Rectangle) {
  (@left[slot], @right[slot]) = (F32(box.left), F32(box.right))
  (@near[slot], @far[slot]) = (F32(box.near), F32(box.far))
}

// Passes `found` the index of each rectangle that overlaps `area`, or only misses it by rounding.
pub inline fn Boxes.search(self, area: Rectangle, found: fn(Size)) {
  for index, branch in @branches {
    var leaves = branch.overlaps(area)
    while leaves != 0 {
      leaf = index * fan_out + masks.first_set_bit(leaves)
      leaves = masks.clear_first_set_bit(leaves)
      var slots = @leaves[leaf].overlaps(area)
      while slots != 0 {
        found(leaf * fan_out + masks.first_set_bit(slots))
        slots = masks.clear_first_set_bit(slots)
      }
    }
  }
}

inline fn Node.overlaps(self, area: Rectangle) -> u64 {
  (left, right, near, far) = (F32(area.left), F32(area.right), F32(area.near), F32(area.far))
  masks.bitmask_x16(slot => {
    (@left[slot] <= right) & (@right[slot] >= left) & (@near[slot] <= far) & (@far[slot] >= near)
  })
}
