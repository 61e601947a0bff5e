// Finds which of a mesh's corners and triangles are next to each other. A link that's missed costs
// time later, but changes no height, so the searches here are all cut short.
import ./lanes { lane_count }
import ./mesh { Mesh }

// `wings` are the far corners of two triangles that have this edge, or of the only one, twice.
// `previous` is the number, plus one, of the edge before it with the same `b`.
pub data Edge { a: u16, b: u16, wings: [u16; 2], previous: u16 }

// Some of the points that edges join a point to. Its own number fills the spare places.
const max_neighbors = lane_count
pub type Neighbors = [u16; max_neighbors]

pub data Links { edges: List<Edge>, neighbors: List<Neighbors> }

// The cutter can't touch a triangle that's all at or below the floor, so those are left out.
pub fn Links.new(mesh: Mesh, floor: F64) -> Links {
  point_count = mesh.point_count()
  is_above = List.filled_by(point_count, point => mesh.point(u16(point)).z > floor)
  var edges = List<Edge>(), latest = List.filled(point_count, u16(0))
  edges.reserve(mesh.triangles.size + point_count)
  for corners in mesh.triangles {
    (a, b, c) = (corners[0], corners[1], corners[2])
    if is_above[a] | is_above[b] | is_above[c] {
      add_edge(edit edges, edit latest, min(a, b), max(a, b), wing: c)
      add_edge(edit edges, edit latest, min(b, c), max(b, c), wing: a)
      add_edge(edit edges, edit latest, min(c, a), max(c, a), wing: b)
    }
  }

  Links { neighbors: neighbors_of(edges, point_count), edges }
}

// `latest` has the number, plus one, of the last edge with each point as its `b`.
inline fn add_edge(edit edges: List<Edge>, edit latest: [u16], a: u16, b: u16, wing: u16) {
  var candidate = latest[b]
  for _ in 0..max_neighbors {
    if candidate == 0 { break }
    edit edge = edges[candidate - 1]
    if edge.a == a {
      if wing != edge.wings[0] { edge.wings[1] = wing }
      return
    }

    candidate = edge.previous
  }

  edges.push(Edge { a, b, wings: [wing, wing], previous: latest[b] })
  latest[b] = u16(edges.size)
}

fn neighbors_of(edges: [Edge], point_count: Size) -> List<Neighbors> {
  var neighbors = List.filled_by(point_count, point => [u16(point); max_neighbors])
  var counts = List.filled(point_count, u16(0))
  for edge in edges {
    for (from, to) in [(edge.a, edge.b), (edge.b, edge.a)] {
      neighbors[from][counts[from] % max_neighbors] = to
      counts[from] = (counts[from] + 1) % max_neighbors
    }
  }

  neighbors
}
