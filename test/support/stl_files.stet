// Makes STL files for tests.
import /src/geometry { Triangle }
import /src/stl

pub fn binary(triangles: [Triangle]) -> List<u8> {
  stl.encode_header(u32(triangles.size)) + stl.encode_records(triangles)
}
