// Finds the feet of walls along a path. A foot is more than one layer below the position just
// before or after it. It's given the positions one at a time.
import ./moves { Stop }
import ./units { Distance }

pub type Feet { layer_depth: Distance, last: Stop? = none, is_last_found: Bool = false }

pub fn Feet.new(layer_depth: Distance) -> Feet { Feet { layer_depth } }

// Takes the next position, at its final height. Returns it or the one before, if that's a new foot.
pub fn Feet.add(edit self, stop: Stop) -> Stop? {
  previous = @last else stop
  was_found = @is_last_found
  (@last, @is_last_found) = (stop, previous.z - stop.z > @layer_depth)
  if @is_last_found { return stop }
  if stop.z - previous.z > @layer_depth and not was_found { previous } else { none }
}
