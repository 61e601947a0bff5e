// The code compares heights in microns. This says what follows for the lengths that they came from.
part of travel

// The top and the clearance may each lose half a micron to rounding.
spec fn is_clear(height: TravelHeight, top: F64, clearance: F64) -> Bool {
  F64(height) / 1000.0 > top and F64(height) >= top * 1000.0 + clearance * 1000.0 - 1.001
}

spec fn is_above_the_work(z: Microns, model: Model, floor: Height?, blank_top: Height?) -> Bool {
  to_millimeters(z) > model.bounds.high.z
    and (if floor is some(typed) { to_millimeters(z) > typed })
    and if blank_top is some(top) { to_millimeters(z) > top }
}

pub spec fn is_in_the_work(park: Park, model: Model, floor: Height?, blank_top: Height?) -> Bool {
  is_too_low(park, model.bounds.high.z)
    or (floor is some(typed) and is_too_low(park, typed))
    or (blank_top is some(top) and is_too_low(park, top))
}

// Each of the two heights may move half a micron in rounding.
spec fn is_too_low(park: Park, highest: F64) -> Bool { park.z * 1000.0 <= highest * 1000.0 + 1.001 }

// The work's heights are these, rounded.
spec fn Work.is_of(self, model: Model, blank_top: Height?) -> Bool {
  is_rounded(model.bounds.high.z, @model_top) and match (blank_top, @blank_top) {
    (some(top), some(rounded)) => is_rounded(top, rounded)
    (none, none) => true
    else => false
  }
}

proof fn height_clears(
  work: Work,
  model: Model,
  blank_top: Height?,
  height: TravelHeight,
  clearance: Length,
  gap: Distance,
) {
  require work.is_of(model, blank_top),
    is_rounded(clearance, gap),
    height >= work.highest(skin: 0) + gap

  claim is_clear(height, model.bounds.high.z, clearance)
  claim if blank_top is some(top) { is_clear(height, top, clearance) }

  clears_when_rounded(height, model.bounds.high.z, work.model_top, clearance, gap)
  if (blank_top, work.blank_top) is (some(top), some(rounded)) {
    // The blank's top is cleared for the same reason as the model's.
    clears_when_rounded(height, top, rounded, clearance, gap)
  }
}

// Even the least clearance is more than rounding can take off the top.
proof fn clears_when_rounded(
  height: TravelHeight,
  top: F64,
  rounded: Microns,
  clearance: Length,
  gap: Distance,
) {
  require is_rounded(top, rounded), is_rounded(clearance, gap), height >= rounded + gap

  claim is_clear(height, top, clearance)
}

proof fn park_clears(
  work: Work,
  model: Model,
  floor: Height?,
  blank_top: Height?,
  park: Park,
  z: Microns,
) {
  require work.is_of(model, blank_top), is_rounded(floor else model.bounds.low.z, work.floor)
  require is_rounded(park.z, z)

  claim if z > work.highest(skin: 0) {
    is_above_the_work(z, model, floor, blank_top)
  } else {
    is_in_the_work(park, model, floor, blank_top)
  }

  // The default floor is never above the model's top.
  prove model.bounds.low.z * 1000.0 <= model.bounds.high.z * 1000.0

  rounding_keeps_order(park, z, model.bounds.high.z, work.model_top)
  rounding_keeps_order(park, z, floor else model.bounds.low.z, work.floor)
  if (blank_top, work.blank_top) is (some(top), some(rounded)) {
    rounding_keeps_order(park, z, top, rounded)
  }
}

proof fn rounding_keeps_order(park: Park, z: Microns, top: F64, rounded: Microns) {
  require is_rounded(park.z, z), is_rounded(top, rounded)

  claim if z > rounded { to_millimeters(z) > top } else { is_too_low(park, top) }
}
