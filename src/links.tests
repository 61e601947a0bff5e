import random
import /test/support/shapes { Shape }
import ./relief

test "each edge of a surface is found once, with a wing on each side" {
  links = Links(Mesh(List.filled_by(5, y => relief.row(5, y)).join([])), floor: -20.0)
  expect links.edges.size == 2 * 5 * 6 + 5 * 5
  expect links.edges.count(edge => edge.wings[0] == edge.wings[1]) == 4 * 5
  expect links.neighbors.count(around => Set.of(around).size == 7) == 4 * 4
}

test "every edge is found, and every link is a real one" (seed: u64, count: u8) {
  var rng = random.new(seed)
  mesh = Mesh(shapes.any_triangles(edit rng, List.filled(count % 100, Shape.aligned)))
  links = Links(mesh, floor: -20.0)
  for corners in mesh.triangles {
    for side in 0..3 {
      (a, b) = (corners[side], corners[(side + 1) % 3])
      expect links.edges.any(edge => (edge.a, edge.b) == (min(a, b), max(a, b)))
    }
  }

  for edge in links.edges {
    expect edge.wings.all(wing => has_triangle(mesh, [edge.a, edge.b, wing]))
  }

  for point, around in links.neighbors {
    expect around.all(other => has_triangle(mesh, [u16(point), other]))
  }
}

fn has_triangle(mesh: Mesh, points: [u16]) -> Bool {
  mesh.triangles.any(corners => points.all(point => corners.has(point)))
}
