// Runs G-code as a milling machine would, and panics at anything that one mustn't be told.
import vectors { vec3 }
import /src/geometry { Point }

pub data Cut { from: Point, to: Point, feed: F64 }
pub type Move = rapid(to: Point) | cut(Cut)

const spin_up_seconds = 5.0

// Returns the cutting moves. `top` is the height of the model's highest point.
pub fn run(gcode: Str, top: F64) -> List<Cut> {
  var cuts = List<Cut>()
  follow(gcode, top, move => match move {
    :rapid(to) => if not to.z > top { panic("a rapid move that's too low") }
    :cut(cut) => cuts.push(cut)
  })

  cuts
}

// Passes each move to `handle`, which has to judge any rapid one that's straight up or down.
pub fn follow(gcode: Str, top: F64, handle: fn(Move)) {
  var is_spinning = false, feed = 0.0
  var is_path_exact = false, seconds_waited = 0.0  // The wait is since the spindle was last set.
  var tip = vec3(F64.nan(), F64.nan(), F64.nan())  // Nobody knows where it starts.
  var lowest_at_start = F64.infinity(), is_parked = false
  for line in gcode.lines() {
    if line.starts_with("(") and line.ends_with(")") { continue }
    from = tip
    for word in line.words() {
      number = word[1..].to_float() else panic("a word with no number")
      match word[0] {
        'X' => tip.x = number
        'Y' => tip.y = number
        'Z' => tip.z = number
        'F' => feed = number
        'M' => (is_spinning, seconds_waited) = (word == "M3", 0.0)
        'S' => seconds_waited = 0.0
        'P' if line.starts_with("G4 ") => seconds_waited += number
        'G' => if word == "G61" or word == "G64" { is_path_exact = word == "G61" }
        else => panic("an unknown word")
      }
    }

    is_move = line.has('X') or line.has('Y') or line.has('Z')
    if is_move and not is_path_exact { panic("a move whose corners may be rounded off") }
    if from.x.is_nan() and is_move { lowest_at_start = min(lowest_at_start, tip.z) }
    if line.starts_with("G0 ") {
      goes_sideways = line.has('X') or line.has('Y')
      is_clear = tip.z > top and from.z > top
      if goes_sideways and not is_clear { panic("a rapid move that's too low") }
      is_parked = goes_sideways and not is_spinning
      handle(:rapid(tip))
    } else if line.starts_with("G1 ") and tip != from {
      if not (is_spinning and feed > 0.0 and from.is_finite()) { panic("a cut before it's set up") }
      if seconds_waited < spin_up_seconds { panic("a cut before the spindle is up to speed") }
      handle(:cut(Cut { from, to: tip, feed }))
    }
  }

  if is_spinning or not tip.z > top { panic("the cutter wasn't lifted and stopped") }

  // The last job may have left the cutter where this one does, just above a clamp.
  if is_parked and lowest_at_start < tip.z { panic("the job starts below where it parks") }
}

// Returns the lowest point at each place where the cutter stopped, in order.
pub fn positions(cuts: [Cut]) -> List<Point> {
  var found = List<Point>()
  for cut in cuts {
    if found.last() is some(last) and last.xy() == cut.to.xy() {
      found[found.size - 1] = last.min(cut.to)
    } else {
      found.push(cut.to)
    }
  }

  found
}

// Returns the number that follows some words in the header.
pub fn stated(gcode: Str, label: Str) -> F64 {
  (_, some(rest)) = gcode.cut_text(label) else panic("the header doesn't state it")
  rest[..rest.skip(0, ascii_set("-.0123456789"))].to_float() else panic("it isn't a number")
}
