import random
import vectors { vec3 }
import /test/support/shapes { Shape }

// Returns the triangles below a node, after checking that each box there holds its own.
fn checked_triangles(tree: Tree, index: Int, depth: Int) -> List<Triangle> {
  expect depth <= max_depth
  node = tree.nodes[index]
  below: List<Triangle> = match node.content {
    :leaf(triangle) => [tree.triangles[triangle]]
    :branch(second) =>
      [index + 1, Int(second)].flat_map(child => checked_triangles(tree, child, depth + 1))
  }

  expect Model(below).bounds == node.bounds
  below
}

fn check_tree(triangles: [Triangle]) {
  found = checked_triangles(Tree(Model(triangles)), 0, 0)
  expect found.size == triangles.size
  for triangle in triangles {
    expect found.count(other => other == triangle) == triangles.count(other => other == triangle)
  }
}

test "each triangle is in one leaf, inside every box above it" (seed: u64, more: List<Shape>) {
  var rng = random.new(seed)
  check_tree(shapes.any_triangles(edit rng, [Shape.loose] + more))
}

test "triangles that pile up in one place make a shallow tree" {
  spacing = each(0.0, 1000.0)
  points =
    List.filled_by(300, i => vec3(spacing * 0.5.powi(i / 2), spacing * 0.5.powi(i / 3), F64(i)))
  check_tree(points.map(point => Triangle { a: point, b: point, c: point }))
}
