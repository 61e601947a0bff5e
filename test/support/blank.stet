// Runs a roughing on the tests' machine, and keeps track of the wood at each position. It panics at
// a cut that takes more than one layer, or a rapid move that touches wood.
import vectors { Vec2 }
import /src/geometry { Point }
import /src/units { to_microns }
import ./machine { Cut }

// `lowest_tips` only has the positions that have lost some wood.
pub data Blank { top: F64, lowest_tips: Map<(Int, Int), Point> = Map(), cuts: List<Cut> = [] }

pub fn rough(gcode: Str, model_top: F64) -> Blank {
  var blank = Blank { top: machine.stated(gcode, "Top: ") }
  layer = machine.stated(gcode, "layer: ")
  machine.follow(gcode, max(blank.top, model_top), move => match move {
    :rapid(to) => if not (to.z > blank.top or to.z > blank.wood_at(to.xy())) {
      panic("a rapid move into wood")
    }
    :cut(cut) => {
      depth = blank.wood_at(cut.to.xy()) - cut.to.z
      if depth > layer + 1e-9 { panic("a cut of more than one layer") }
      if depth > 0.0 { blank.lowest_tips[key(cut.to.xy())] = cut.to }
      blank.cuts.push(cut)
    }
  })

  blank
}

pub fn Blank.wood_at(self, at: Vec2<F64>) -> F64 { @lowest_tips.get(key(at))?.z else @top }

fn key(at: Vec2<F64>) -> (Int, Int) { (to_microns(at.x), to_microns(at.y)) }
