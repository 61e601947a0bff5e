// The carve command. Only this module reads or writes anything.
import cli
import io
import ./model { Model, Point }
import ./stl
import ./units

// Plans finishing passes for a ball-ended cutter. Lengths are in millimeters.
type Subcommand =
  | info(model: cli.FileOrDash)  // print an STL model's size

Subcommand is cli.Cli

fn read_model(file: cli.FileOrDash) -> Model {
  Model(stl.decode(io.reader_or_stdin(file.path()).read_all()))
}

fn print_info(model: Model) {
  Console.print("triangles: {model.triangles.size}")
  Console.print("from: {point_text(model.bounds.low)}")
  Console.print("to: {point_text(model.bounds.high)}")
}

fn point_text(point: Point) -> Text {
  "X{length_text(point.x)} Y{length_text(point.y)} Z{length_text(point.z)}"
}

fn length_text(millimeters: F64) -> Text { units.text(units.to_microns(millimeters)) }

fn run(subcommand: Subcommand) {
  match subcommand {
    :info(file) => print_info(read_model(file))
  }
}

fn main() -> u8 {
  subcommand = cli.read<Subcommand>("carve") catch e { return cli.report(e) }
  run(subcommand) catch e { return io.report(1, "carve: {e}") }
  0
}
