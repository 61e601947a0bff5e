// Judges the heights in many generated scenes. A wrong height is rare, so this is a script, which
// is optimized and tries far more than a test can. To search further: stet run
// test/every_size.stet -- N
import error
import parallel
import random
import ./support/judge
import ./support/scenes

fn main() {
  count = if Env.args() is [text] {
    text.to_int() else fail error.other("N isn't a number")
  } else {
    40_000
  }

  faults = parallel.filled_by(count, seed => fault_in_scene(seed)).filter_map(fault => fault)
  if faults.first() is some(first) {
    fail error.other("{faults.size} scenes are wrong, such as {first}")
  }
}

// A few are large enough to fill several boxes, and to have their footprints trimmed.
fn fault_in_scene(seed: Int) -> Text? {
  var rng = random.new(seed)
  scene = if seed % 32 == 0 {
    scenes.any_scene(edit rng, most_cells: 12, columns: 70, rows: 9)
  } else {
    scenes.any_scene(edit rng, most_cells: 3, columns: 9, rows: 5)
  }

  mesh_size = if rng.chance(0.8) { scene.triangles.size } else { 1 + rng.below(20) }
  (fault, tip) = try judge.first_fault(scene, mesh_size)
  "scene {seed}: {fault} at X{tip.x} Y{tip.y} Z{tip.z}"
}
