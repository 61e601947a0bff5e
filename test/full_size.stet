// Plans over two models of 20,000 triangles with the built program, and checks the positions
// against the plain version and the gauge: all half a million on the relief, and a sample on the
// plaque. It roughs out both as well.
import error
import exec
import io
import parallel
import vectors { vec3 }
import /src/geometry { Point, Triangle }
import /src/model { Model }
import /src/stl
import ./support/blank
import ./support/machine
import ./support/plain
import ./support/plaque
import ./support/resting
import ./support/stl_files

const diameter = 3.175

fn main() {
  program = Env.get("PROGRAM") else panic("PROGRAM isn't set")
  _ = exec.output("{program} relief -o model.stl", timeout: 1m)
  check_plan(program, triangle_count: 20_000, position_count: 502_001, every_nth: 1)
  check_roughing(program, top: 0)

  io.save("model.stl", stl_files.binary(plaque.triangles(2000)))
  check_plan(program, triangle_count: 20_120, position_count: 2_004_001, every_nth: 199)
  check_roughing(program, top: 20)
}

// Plans over model.stl.
fn check_plan(program: Setting, triangle_count: Size, position_count: Size, every_nth: Size) {
  _ = exec.output(
    "{program} plan model.stl -d 3.175 --step 0.1 --stepover 0.2 -o plan.nc",
    timeout: 1m,
  )

  model = Model.of_meshes(stl.decode(io.read("model.stl")))
  triangles = model.triangles()
  positions = machine.positions(machine.run(io.read_text("plan.nc"), top: model.bounds.high.z))
  if triangles.size != triangle_count or positions.size != position_count {
    panic("the job is the wrong size")
  }

  sample = List.filled_by(position_count.ceil_div(every_nth), index => positions[index * every_nth])
  check_heights(triangles, diameter, model.bounds.low.z, sample)
}

// Roughs out model.stl, from a blank that's higher than its skin.
fn check_roughing(program: Setting, top: Int) {
  _ = exec.output(
    "{program} rough model.stl -d 3.175 --top {top} --step 0.5 --leave 0.4 --margin 2.5 -o plan.nc",
    timeout: 1m,
  )
  model = Model.of_meshes(stl.decode(io.read("model.stl")))
  gcode = io.read_text("plan.nc")
  layers = if gcode.cut_text("(Walls)") is (before, some(_)) { "{before}M5\n" } else { gcode }
  cut_count = blank.rough(layers, model_top: model.bounds.high.z).lowest_tips.size
  if F64(cut_count) != machine.stated(gcode, "Positions: ") { panic("a position wasn't cut") }

  tips = blank.rough(gcode, model_top: model.bounds.high.z).lowest_tips.values()
  wide_tips = tips.map(tip => tip - vec3(0.0, 0.0, 0.4)).sorted_by(tip => (tip.y, tip.x))
  check_heights(model.triangles(), diameter + 0.8, model.bounds.low.z, wide_tips)
}

fn check_heights(triangles: [Triangle], width: F64, floor: F64, tips: [Point]) {
  wrong = parallel
    .map(tips.chunks(250).list(), stretch => wrong_positions(triangles, width, floor, stretch))
    .join([])
  if wrong.first() is some(tip) {
    fail error.other("{wrong.size} positions are wrong, such as X{tip.x} Y{tip.y} Z{tip.z}")
  }
}

fn wrong_positions(triangles: [Triangle], width: F64, floor: F64, stretch: [Point]) -> List<Point> {
  around_stretch = triangles_near(triangles, width, stretch)
  stretch.filter(tip => {
    near = triangles_near(around_stretch, width, [tip])
    is_resting = resting.fault(near, width, floor, tip, :in_gcode) is none

    // The G-code's heights are rounded to the nearest 0.001.
    not (is_resting and (tip.z - plain.tip_height(near, width, floor, tip.xy())).abs() <= 0.00051)
  })
}

// Leaves out only triangles that are well beyond the cutter's radius along x or y.
fn triangles_near(triangles: [Triangle], width: F64, tips: [Point]) -> List<Triangle> {
  var low = tips[0], high = tips[0]
  for tip in tips { (low, high) = (low.min(tip), high.max(tip)) }
  reach = width / 2.0 + 0.1
  triangles.filter(triangle => {
    box = triangle.bounds()
    box.low.x <= high.x + reach
      and box.high.x >= low.x - reach
      and box.low.y <= high.y + reach
      and box.high.y >= low.y - reach
  })
}
