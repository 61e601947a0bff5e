// Finds the rectangles in a list that overlap another. They stay in the order that they were added,
// and the search is quickest if that keeps neighbors together, as a mesh's triangles do.
part proofs/boxes

import masks
import ./geometry { Rectangle }

const fan_out = 16

// Rounding to 32 bits keeps numbers in order, or makes them equal, so it never loses an overlap.
type Node {
  left: [F32; fan_out] = [F32.infinity(); fan_out],
  right: [F32; fan_out] = [-F32.infinity(); fan_out],
  near: [F32; fan_out] = [F32.infinity(); fan_out],
  far: [F32; fan_out] = [-F32.infinity(); fan_out],
}

// Each rectangle of a branch holds all of one leaf's.
pub type Boxes { branches: List<Node>, leaves: List<Node>, rectangles: ProofOnly<List<Rectangle>> }
  claim every index, box in @rectangles {
    has_box(@leaves, index, box) and has_box(@branches, index / fan_out, box)
  }

pub inline fn Boxes.new(count: Size, rectangle: fn(Size) -> Rectangle) -> Boxes {
  claim result.rectangles.size == count
  claim every index in 0..count { identical(result.rectangles[index], rectangle(index)) }

  var leaves = List.filled(count.ceil_div(fan_out), Node {})
  var branches = List.filled(leaves.size.ceil_div(fan_out), Node {})
  spec var added: List<Rectangle> = []
  for leaf in 0..leaves.size {
    invariant every index, box in added { has_box(branches, index / fan_out, box) }

    var all = Rectangle.empty()
    for slot in 0..min(fan_out, count - leaf * fan_out) {
      invariant added.size == leaf * fan_out + slot
      invariant every index, box in added { identical(box, rectangle(index)) }
      invariant every index, box in added { has_box(leaves, index, box) }
      invariant all.has_no_nan()
        and every index in leaf * fan_out..added.size { all.holds(added[index]) }

      box = rectangle(leaf * fan_out + slot)
      put(edit leaves, leaf * fan_out + slot, box)
      all = all.union(box)
      spec added = added + [box]
    }

    put(edit branches, leaf, all)
    prove every index in leaf * fan_out..added.size { has_box(branches, leaf, added[index]) } by {
      holds_what_is_inside(slot_at(branches, leaf), all, added[index])
    }
  }

  Boxes { branches, leaves, rectangles: proof_only(added) }
}

// `place` counts the slots of all the nodes.
inline fn put(edit nodes: [Node], place: Size, box: Rectangle) {
  claim has_box(nodes, place, box)
  claim every other in 0..nodes.size * fan_out {
    other == place or identical(slot_at(nodes, other), slot_at(old nodes, other))
  }

  edit node = nodes[place / fan_out]
  slot = place % fan_out
  (node.left[slot], node.right[slot]) = (F32(box.left), F32(box.right))
  (node.near[slot], node.far[slot]) = (F32(box.near), F32(box.far))
}

// Passes `found` the index of each rectangle that overlaps `area`, or only misses it by rounding.
pub inline fn Boxes.search(self, area: Rectangle, found: fn(Size)) {
  claim @has_reported(area, @rectangles.size)

  for index in 0..@branches.size {
    invariant @has_reported(area, index * fan_out * fan_out)

    var leaves = overlaps(@branches, index, area)
    while leaves != 0 {
      invariant every number, box in @rectangles {
        if box.meets(area) and number / fan_out / fan_out <= index {
          is_reported(number)
            or (number / fan_out / fan_out == index and has_bit(leaves, number / fan_out % fan_out))
        }
      }

      leaf = index * fan_out + masks.first_set_bit(leaves)
      leaves = masks.clear_first_set_bit(leaves)
      @search_leaf(leaf, area, found)
    }
  }
}

inline fn Boxes.search_leaf(self, leaf: Size, area: Rectangle, found: fn(Size)) {
  claim every number, box in @rectangles {
    if box.meets(area) and number / fan_out == leaf { is_reported(number) }
  }

  var slots = overlaps(@leaves, leaf, area)
  while slots != 0 {
    invariant every number, box in @rectangles {
      if box.meets(area) and number / fan_out == leaf {
        is_reported(number) or has_bit(slots, number % fan_out)
      }
    }

    report(leaf * fan_out + masks.first_set_bit(slots), found)
    slots = masks.clear_first_set_bit(slots)
  }
}

// A claim can't name a parameter's calls, so they all go through here.
inline fn report(index: Size, found: fn(Size)) { found(index) }

inline fn overlaps(nodes: [Node], index: Size, area: Rectangle) -> u64 {
  claim every place in index * fan_out..(index + 1) * fan_out {
    has_bit(result, place % fan_out) == slot_at(nodes, place).meets(area)
  }

  (left, right, near, far) = (F32(area.left), F32(area.right), F32(area.near), F32(area.far))
  node = nodes[index]
  masks.bitmask_x16(slot => {
    (node.left[slot] <= right)
      & (node.right[slot] >= left)
      & (node.near[slot] <= far)
      & (node.far[slot] >= near)
  })
}
