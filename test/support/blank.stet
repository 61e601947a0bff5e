// Runs a roughing on the tests' machine, and keeps track of the wood at each position. It panics at
// a cut that takes more than one layer, or a rapid move that touches wood.
import vectors { Vec2 }
import /src/geometry { Point }
import /src/units { to_microns }
import ./machine { Cut }

// `lowest_tips` only has the positions that have lost some wood.
pub data Blank { top: F64, lowest_tips: Map<(Int, Int), Point> = Map(), cuts: List<Cut> = [] }

pub fn rough(gcode: Str, model_top: F64) -> Blank {
  var blank = Blank { top: machine.stated(gcode, "Top: ") }
  layer = machine.stated(gcode, "layer: ")
  machine.follow(gcode, max(blank.top, model_top), move => match move {
    :rapid(to) => if not (to.z > blank.top or to.z > blank.wood_at(to.xy())) {
      panic("a rapid move into wood")
    }
    :cut(cut) => {
      depth = blank.wood_at(cut.to.xy()) - cut.to.z
      if depth > layer + 1e-9 { panic("a cut of more than one layer") }
      if depth > 0.0 { blank.lowest_tips[key(cut.to.xy())] = cut.to }
      blank.cuts.push(cut)
    }
  })

  blank
}

pub fn Blank.wood_at(self, at: Vec2<F64>) -> F64 { @lowest_tips.get(key(at))?.z else @top }

// Says whether a cutter has taken the wood from a point, which may be between positions. It leaves
// out what's taken on the way from one position to the next.
pub fn Blank.is_clear_at(self, point: Point, diameter: F64) -> Bool {
  radius = diameter / 2.0
  point.z >= @top or @lowest_tips.any((_, tip) => {
    below_center = max(tip.z + radius - point.z, 0.0)
    (point - tip).xy().length_squared() + below_center * below_center <= radius * radius
  })
}

fn key(at: Vec2<F64>) -> (Int, Int) { (to_microns(at.x), to_microns(at.y)) }
