// Prints the full-size plaque as a binary STL file, for load.sh.
import io
import /test/support/plaque
import /test/support/stl_files

fn main() { io.write_stdout(stl_files.binary(plaque.triangles(2000))) }
