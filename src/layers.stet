// Says how deep each layer of a roughing goes. Layer 0 is the blank's top, and isn't cut.
import ./units { Distance, Microns }

// `level` is `number` times `depth` below the blank's top.
pub data Layer { number: Size, level: Microns, depth: Distance }

pub fn Layer.next(self) -> Layer {
  claim result.number == @number + 1 and result.depth == @depth
  claim every top: Microns { result.is_under(top) == @is_under(top) }

  Layer { number: @number + 1, level: @level - @depth, depth: @depth }
}

// This and the next two take a position's final height.
pub fn Layer.is_due(self, final: Microns) -> Bool { final < @level + @depth }

pub fn Layer.height(self, final: Microns) -> Microns {
  // No layer cuts into the skin.
  claim result >= final

  max(@level, final)
}

// Returns the position's height in the layer before this one.
pub fn Layer.previous_height(self, final: Microns) -> Microns { max(@level + @depth, final) }

pub spec fn Layer.is_under(self, top: Microns) -> Bool { @level == top - @number * @depth }

// The layers are the first of a roughing's, in order.
spec fn are_in_order(layers: [Layer], top: Microns, depth: Distance) -> Bool {
  every index, layer in layers {
    layer.number == index + 1 and layer.depth == depth and layer.is_under(top)
  }
}

// The most wood that some layers can leave at a position, which is if they only cut it when it's
// due.
spec fn wood_left(layers: [Layer], top: Microns, final: Microns) -> Int {
  last = layers.last() else return top
  wood = wood_left(layers[..layers.size - 1], top, final)
  if last.is_due(final) { min(wood, last.height(final)) } else { wood }
}

// Rules 6, 9 and 10 of NOTES.md, for one position, once the layers before `layer` are `done`.
pub proof fn layers_are_safe(done: [Layer], layer: Layer, top: Microns, final: Microns) {
  spec wood = wood_left(done, top, final)

  require are_in_order(done, top, layer.depth), layer.number == done.size + 1, layer.is_under(top)

  // A visit takes at most one layer, whether or not it's due.
  claim wood - layer.height(final) <= layer.depth

  // There's no wood above the height that a rapid move stops short of.
  claim wood <= layer.previous_height(final)

  // A position is due for exactly as long as it has waste on it.
  claim layer.is_due(final) == (wood > final)

  wood_follows_the_levels(done, top, layer.depth, final)
}

proof fn wood_follows_the_levels(done: [Layer], top: Microns, depth: Distance, final: Microns) {
  require are_in_order(done, top, depth)

  claim wood_left(done, top, final) == min(top, max(top - done.size * depth, final))

  if done.size > 0 {
    wood_follows_the_levels(done[..done.size - 1], top, depth, final)
  }
}

test "a position is due until a layer has reached its final height" {
  second = Layer { number: 0, level: 0, depth: 2000 }.next().next()
  expect (second.number, second.level) == (2, -4000)
  expect second.is_due(-2001) and not second.is_due(-2000)
  expect (second.height(-4500), second.previous_height(-4500)) == (-4000, -2000)
  expect (second.height(-3000), second.previous_height(-3000)) == (-3000, -2000)
  expect (second.height(700), second.previous_height(700)) == (700, 700)
}
