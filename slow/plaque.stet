// Prints the full-size plaque as a binary STL file, for load.sh.
import io
import /src/stl
import /test/support/plaque

fn main() {
  triangles = plaque.triangles(2000)
  io.write_stdout(stl.encode_header(u32(triangles.size)) + stl.encode_records(triangles))
}
