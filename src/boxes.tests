import random { Rng }

fn any_rectangle(edit rng: Rng) -> Rectangle {
  (left, near) = (F64(rng.below(50)) / 10.0, F64(rng.below(50)) / 10.0)
  Rectangle { left, right: left + F64(rng.below(4)), near, far: near + F64(rng.below(4)) }
}

test "a search finds the rectangles that overlap or touch" (seed: u64) {
  var rng = random.new(seed)
  rectangles = List.filled_by(rng.below(600), _ => any_rectangle(edit rng))
  area = any_rectangle(edit rng)
  var found = List<Int>()
  Boxes.new(rectangles.size, index => rectangles[index]).search(area, index => found.push(index))
  expect found.is_sorted()
  for index, box in rectangles {
    gap = max(
      max(box.left - area.right, area.left - box.right),
      max(box.near - area.far, area.near - box.far),
    )

    expect found.count(other => other == index) == Int(gap < 1e-9)
  }
}
