// The carve command. Only this module reads or writes anything.
import cli
import cores
import file_changes
import file_details
import io
import ./choices { Choices }
import ./gcode { Speed, Speeds }
import ./geometry { Point }
import ./mesh { Mesh }
import ./model { Model }
import ./parking { Park }
import ./plan { Plan }
import ./plan_gcode { Program }
import ./relief { Cells }
import ./rough_gcode
import ./roughing { BadOption, Layering, Roughing, check_widths }
import ./rounds
import ./stl
import ./travel { ParkTooLow }
import ./units { Allowance, Height, Length }

// Plans roughing and finishing passes for a ball-ended cutter. Lengths are in millimeters.
type Subcommand =
  | rough(model: cli.FileOrDash, RoughOptions)  // write G-code that clears the waste in layers
  | plan(model: cli.FileOrDash, PlanOptions)    // write G-code that carves an STL model
  | info(model: cli.FileOrDash)                 // print an STL model's size
  | relief(ReliefOptions)                       // write a sample STL model

data PlanOptions {
  diameter: Length,          // the cutter's diameter
  step: Length?,             // the distance between positions (default: diameter / 20)
  stepover: Length?,         // the distance between passes (default: diameter / 10)
  floor: Height?,            // the lowest that the tip may go (default: the model's bottom)
  top: Height?,              // the blank's top, to travel above that too
  clearance: Length?,        // how far above the model to travel (default: 5)
  park: Park?,               // where to leave the cutter's tip, above the model and the blank
  feed: Speed = 600,         // the cutting speed, in mm a minute
  plunge_feed: Speed = 200,  // the speed straight down, in mm a minute
  rpm: Speed = 10_000,       // the spindle's speed
  out: cli.File?,            // where to write (default: standard output)
}

data RoughOptions {
  diameter: Length,          // the cutter's diameter
  top: Height,               // the blank's flat top
  layer: Length?,            // the deepest cut (default: diameter / 2)
  leave: Allowance = 0.5,    // the skin to leave for finishing
  margin: Allowance?,        // how far to go past the model's rectangle (may be required)
  step: Length?,             // the distance between positions (default: diameter / 20)
  stepover: Length?,         // the distance between passes (default: diameter * 0.4)
  floor: Height?,            // the lowest that finishing will go (default: the model's bottom)
  clearance: Length?,        // how far above the blank and the skin to travel (default: 5)
  park: Park?,               // where to leave the cutter's tip, above the model and the blank
  feed: Speed = 600,         // the cutting speed, in mm a minute
  plunge_feed: Speed = 200,  // the speed straight down, in mm a minute
  rpm: Speed = 10_000,       // the spindle's speed
  out: cli.File?,            // where to write (default: standard output)
}

data ReliefOptions {
  cells: Cells = 100,  // the squares along each side, at two triangles a square
  out: cli.File,       // where to write
}

Subcommand is cli.Cli
ReliefOptions is cli.Cli { out as "-o --out FILE" }

PlanOptions is cli.Cli {
  diameter as "-d --diameter MM",
  step as "--step MM",
  stepover as "--stepover MM",
  floor as "--floor Z",
  top as "--top Z",
  clearance as "--clearance MM",
  park as "--park X,Y,Z",
  out as "-o --out FILE"
}

RoughOptions is cli.Cli {
  diameter as "-d --diameter MM",
  top as "--top Z",
  layer as "--layer MM",
  leave as "--leave MM",
  margin as "--margin MM",
  step as "--step MM",
  stepover as "--stepover MM",
  floor as "--floor Z",
  clearance as "--clearance MM",
  park as "--park X,Y,Z",
  out as "-o --out FILE"
}

type Overwrite = model | stl_file

Overwrite is Shown {
  fn text(self) -> LogLine {
    match self {
      :model => "the G-code would overwrite the model"
      :stl_file => "the G-code would overwrite an STL file"
    }
  }
}

// Refuses an output that is the model, or may be another. A piped model is only known by its name.
fn check_output(file: cli.FileOrDash, output: Path?) {
  out = output else return
  existing = io.stat(out) else return
  is_the_model = if file.path() is some(source) {
    io.is_same_file(source, out)
  } else if Stdin.stat_file() is :ok(redirected) {
    redirected.is_same_file(existing)
  } else {
    // A file that's open for writing too counts as a stream. So does a terminal, which may be both.
    existing.kind is :file and io.is_same_file("/dev/stdin", out)
  }

  if is_the_model { fail Overwrite.model }
  if out.display().lower_ascii().ends_with(".stl") { fail Overwrite.stl_file }
}

fn read_model(file: cli.FileOrDash) -> Model {
  meshes = if file.path() is some(source) {
    read_meshes(io.open(source))
  } else if io.open_stdin() is some(redirected) {
    read_meshes(redirected)
  } else {
    stl.decode(io.read_stdin())
  }

  Model.of_meshes(meshes)
}

// A file that changes while it's being read in parts is read again, whole.
fn read_meshes(file: io.File) -> List<Mesh> {
  if file.stat().kind is :file {
    meshes = file.fail_if_changed(
      () => read_in_parts(file)
    ) catch io.Error { reason: :changed, .. } {
      none
    }

    if take meshes is some(whole) { return whole }
  }

  stl.decode(file.read_all())
}

// Each core reads its own part of a binary file, so the file is never all in memory. Returns none
// for any other kind of file.
fn read_in_parts(file: io.File) -> List<Mesh>? {
  parts = try stl.binary_parts(try file.read_exact(0, stl.header_size), file.size())
  decoded = cores.map(parts, part => stl.decode_part(part, (at, edit block) => {
    if file.read_at(at, edit block) < block.size { fail file.error(:changed) }
  }))

  stl.sound_meshes(decoded)
}

fn write_roughing(file: cli.FileOrDash, options: RoughOptions) {
  RoughOptions { diameter, step, stepover, floor, clearance, top, layer, leave, .. } = options
  RoughOptions { margin, park, feed, plunge_feed, rpm, .. } = options
  choices = Choices { diameter, step, stepover, floor, clearance, park }
  check_widths(choices, leave)

  out = options.out?.path()
  check_output(file, out)
  roughing = Roughing(read_model(file), choices, Layering { top, layer, leave, margin })
  io.save_or_print(out, add => {
    rough_gcode.write_all(roughing, Speeds { feed, plunge_feed, rpm }, cores.count(), add)
  })
}

fn write_plan(file: cli.FileOrDash, options: PlanOptions) {
  out = options.out?.path()
  check_output(file, out)
  model = read_model(file)
  PlanOptions { diameter, step, stepover, floor, clearance, top, park, .. } = options
  PlanOptions { feed, plunge_feed, rpm, .. } = options
  plan = Plan(model, Choices { diameter, step, stepover, floor, clearance, park }, top)
  save_or_print_plan(Program(plan, Speeds { feed, plunge_feed, rpm }), out)
}

// Does what `io.save_or_print` does. That can't write while other cores work, so it's only used for
// what's neither standard output nor an ordinary file.
fn save_or_print_plan(program: Program, out: Path?) {
  size = rounds.pieces_per_round(cores.count())
  match out {
    none => io.with_stdout(_ => {
      rounds.write_overlapped(
        program,
        size,
        piece => Stdout.write(piece),
        stop_if_output_was_lost,
      ) catch OutputLost(_) {}
    })
    some(path) if is_ordinary_or_missing(path) => file_changes.save_by_writer(path, f: writer => {
      rounds.write_overlapped(program, size, piece => writer.add(piece), () => {})
    })
    some(_) => io.save_or_print(out, add => rounds.write_in_turns(program, size + 1, add))
  }
}

type OutputLost {}

// This only stops the work, and leaves `io.with_stdout` to report why.
fn stop_if_output_was_lost() {
  if Stdout.flush() is :failed(reason) and reason is not :busy { fail OutputLost {} }
}

// A path that can't be looked at may still be written, as /dev/fd/3 may. If not, that will say why.
fn is_ordinary_or_missing(path: Path) -> Bool {
  found = file_details.metadata(path, follow: false) catch _ { return false }
  (found?.kind else :file) is :file
}

fn print_info(model: Model) {
  Console.print("triangles: {model.triangle_count()}")
  Console.print("from: {point_text(model.bounds.low)}")
  Console.print("to: {point_text(model.bounds.high)}")
}

fn point_text(point: Point) -> Text {
  "X{length_text(point.x)} Y{length_text(point.y)} Z{length_text(point.z)}"
}

fn length_text(millimeters: F64) -> Text { units.text(units.to_microns(millimeters)) }

fn write_relief(options: ReliefOptions) {
  io.save_or_print(options.out.path(), add => {
    add(stl.encode_header(relief.triangle_count(options.cells)))
    for y in 0..options.cells { add(stl.encode_records(relief.row(options.cells, y))) }
  })
}

fn run(subcommand: Subcommand) {
  match subcommand {
    :rough(file, options) => write_roughing(file, options)
    :plan(file, options) => write_plan(file, options)
    :info(file) => print_info(read_model(file))
    :relief(options) => write_relief(options)
  }
}

fn main() -> u8 {
  subcommand = cli.read<Subcommand>("carve") catch e { return cli.report(e) }
  run(subcommand) catch e {
    return match e {
      BadOption(bad) => cli.report(cli.invalid("carve", bad.message))
      ParkTooLow(low) => cli.report(cli.invalid("carve", low.text()))
      else => io.report(1, "carve: {e}")
    }
  }

  0
}
