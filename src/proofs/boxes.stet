// Why a search misses no rectangle.
part of boxes

spec data Slot { left: F32, right: F32, near: F32, far: F32 }

spec fn slot_at(nodes: [Node], place: Int) -> Slot {
  opaque

  (node, slot) = (nodes.get(place / fan_out) else Node {}, place.abs() % fan_out)
  Slot {
    left: node.left[slot],
    right: node.right[slot],
    near: node.near[slot],
    far: node.far[slot],
  }
}

spec fn has_box(nodes: [Node], place: Int, box: Rectangle) -> Bool {
  0 <= place < nodes.size * fan_out and slot_at(nodes, place).holds(box)
}

spec fn Slot.holds(self, box: Rectangle) -> Bool {
  opaque

  box.is_empty()
    or (@left <= F32(box.left)
      and F32(box.right) <= @right
      and @near <= F32(box.near)
      and F32(box.far) <= @far)
}

spec fn Slot.meets(self, area: Rectangle) -> Bool {
  opaque

  @left <= F32(area.right)
    and @right >= F32(area.left)
    and @near <= F32(area.far)
    and @far >= F32(area.near)
}

spec fn is_reported(number: Int) -> Bool {
  any report(index, _) returned _ { index == number }
}

// Of the first `count` rectangles, each that meets the area has been passed to `found`.
spec fn Boxes.has_reported(self, area: Rectangle, count: Int) -> Bool {
  every number, box in @rectangles {
    if number < count and box.meets(area) { is_reported(number) }
  }
}

proof fn holds_what_is_inside(slot: Slot, outer: Rectangle, inner: Rectangle) {
  require slot.holds(outer), outer.holds(inner)

  claim slot.holds(inner)

  if not inner.is_empty() {
    prove F32(outer.left) <= F32(inner.left) and F32(inner.right) <= F32(outer.right)
    prove F32(outer.near) <= F32(inner.near) and F32(inner.far) <= F32(outer.far)
  }
}

proof fn rounding_keeps_overlaps(slot: Slot, box: Rectangle, area: Rectangle) {
  about slot.holds(box), slot.meets(area)

  claim if slot.holds(box) and box.meets(area) { slot.meets(area) }

  if box.meets(area) {
    prove F32(box.left) <= F32(area.right) and F32(area.left) <= F32(box.right)
    prove F32(box.near) <= F32(area.far) and F32(area.near) <= F32(box.far)
  }
}
