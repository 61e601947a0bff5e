// Finds which of a mesh's corners and triangles are next to each other. A link that's missed costs
// time later, but changes no height, so the searches here are all cut short.
import ./lanes { lane_count }
import ./mesh { Mesh }

// `wings` are the far corners of two triangles that have this edge, or of the only one, twice.
// `previous` is the number, plus one, of the edge before it with the same `b`.
pub data Edge { a: u16, b: u16, wings: [u16; 2], previous: u16 }

// Some of the points that edges join a point to. Its own number fills the spare places.
const max_neighbors = lane_count
pub type Neighbors = [u16; max_neighbors]

pub data Links { edges: List<Edge>, neighbors: List<Neighbors> }

// The cutter can't touch a triangle that's all at or below the floor, so those are left out.
pub fn Links.new(mesh: Mesh, floor: F64) -> Links {
  // No edge of a triangle that rises above the floor is lost.
  claim every corners in mesh.triangles {
    if corners.any(corner => mesh.point(corner).z > floor) { has_sides(result.edges, corners) }
  }

  // A neighbor that wasn't real would rule out a contact that is.
  claim every edge in result.edges { edge.is_real(mesh.triangles) }
  claim every point, around in result.neighbors { are_joined(result.edges, point, around) }

  point_count = mesh.point_count()
  is_above = List.filled_by(point_count, point => mesh.point(u16(point)).z > floor)
  var edges = List<Edge>(), latest = List.filled(point_count, u16(0))
  edges.reserve(mesh.triangles.size + point_count)
  triangles: ProofOnly<List<[u16; 3]>> = proof_only(mesh.triangles)
  for done, corners in mesh.triangles {
    invariant every i in 0..done {
      was = mesh.triangles[i]
      if is_above.get(was[0]) == true
          or is_above.get(was[1]) == true
          or is_above.get(was[2]) == true {
        has_sides(edges, was)
      }
    }

    invariant every i in 0..done {
      every corner in mesh.triangles[i] { corner < point_count }
    }

    (a, b, c) = (corners[0], corners[1], corners[2])
    if is_above[a] | is_above[b] | is_above[c] {
      add_edge(edit edges, edit latest, min(a, b), max(a, b), wing: c, triangles)
      add_edge(edit edges, edit latest, min(b, c), max(b, c), wing: a, triangles)
      add_edge(edit edges, edit latest, min(c, a), max(c, a), wing: b, triangles)
    }
  }

  Links { neighbors: neighbors_of(edges, point_count), edges }
}

// `latest` has the number, plus one, of the last edge with each point as its `b`.
inline fn add_edge(
  edit edges: List<Edge>,
  edit latest: [u16],
  a: u16,
  b: u16,
  wing: u16,
  triangles: ProofOnly<List<[u16; 3]>>,
) {
  proved require is_in_a_triangle(triangles, a, b, wing)
  proved require every edge in edges { edge.is_real(triangles) }
  proved require is_chained(edges, latest)

  claim has_edge(edges, a, b) and is_chained(edges, latest)
  claim every edge in edges { edge.is_real(triangles) }
  claim edges.size >= old edges.size
  claim every i, edge in old edges { edges[i].a == edge.a and edges[i].b == edge.b }

  var candidate = latest[b]
  for _ in 0..max_neighbors {
    invariant edges == old edges and ends_at(edges, candidate, b)

    if candidate == 0 { break }
    edit edge = edges[candidate - 1]
    if edge.a == a {
      if wing != edge.wings[0] { edge.wings[1] = wing }
      return
    }

    candidate = edge.previous
  }

  edges.push(Edge { a, b, wings: [wing, wing], previous: latest[b] })
  latest[b] = u16(edges.size)
}

fn neighbors_of(edges: [Edge], point_count: Size) -> List<Neighbors> {
  claim every point, around in result { are_joined(edges, point, around) }

  var neighbors = List.filled_by(point_count, point => [u16(point); max_neighbors])
  var counts = List.filled(point_count, u16(0))
  for edge in edges {
    for (from, to) in [(edge.a, edge.b), (edge.b, edge.a)] {
      neighbors[from][counts[from] % max_neighbors] = to
      counts[from] = (counts[from] + 1) % max_neighbors
    }
  }

  neighbors
}

spec fn has_edge(edges: [Edge], a: Int, b: Int) -> Bool {
  any edge in edges {
    (edge.a == a and edge.b == b) or (edge.a == b and edge.b == a)
  }
}

spec fn has_sides(edges: [Edge], corners: [u16; 3]) -> Bool {
  has_edge(edges, corners[0], corners[1])
    and has_edge(edges, corners[1], corners[2])
    and has_edge(edges, corners[2], corners[0])
}

spec fn are_joined(edges: [Edge], point: Int, around: Neighbors) -> Bool {
  every other in around { other == point or has_edge(edges, point, other) }
}

spec fn is_in_a_triangle(triangles: [[u16; 3]], a: u16, b: u16, c: u16) -> Bool {
  opaque

  any corners in triangles { corners.has(a) and corners.has(b) and corners.has(c) }
}

spec fn Edge.is_real(self, triangles: [[u16; 3]]) -> Bool {
  is_in_a_triangle(triangles, @a, @b, @wings[0]) and is_in_a_triangle(triangles, @a, @b, @wings[1])
}

// Following `latest` and then `previous` only leads to edges with the same `b`.
spec fn is_chained(edges: [Edge], latest: [u16]) -> Bool {
  (every point, number in latest { ends_at(edges, number, point) })
    and every edge in edges { ends_at(edges, edge.previous, edge.b) }
}

spec fn ends_at(edges: [Edge], number: u16, point: Int) -> Bool {
  number == 0 or (number <= edges.size and edges[number - 1].b == point)
}
