// Puts a model, a cutter and the user's choices together, and finds the height at each position.
import ./cutter { Cutter }
import ./model { Model }
import ./moves { Stop }
import ./parking { Park }
import ./raster { Direction, Leg, Raster, Span, has_each_leg, links_are_at_the_sides }
import ./units {
  Distance, Height, Length, Microns, Packed, is_rounded, is_rounded_as_typed, to_microns,
  to_millimeters, typed_or,
}

// What the user chose, in millimeters. `Plan.new` has the defaults.
pub data Choices {
  diameter: Length,
  step: Length? = none,
  stepover: Length? = none,
  floor: Height? = none,
  clearance: Length? = none,
  top: Height? = none,  // the blank's
  park: Park? = none,
}

// The higher of the top and the floor, if either was chosen.
fn Choices.highest(self) -> Height? {
  top = @top else return @floor
  max(top, @floor else top)
}

pub const default_clearance = 5.0

pub type Plan {
  pub readonly diameter: Length,
  pub readonly raster: Raster,
  pub readonly floor: Microns,
  pub readonly travel_height: Microns,
  pub readonly park: Stop?,
  cutter: Frozen<Cutter>,
  is_swapped: Bool = false,  // whether the plan's X is the model's Y
}
  claim identical(@cutter.floor, to_millimeters(@floor)) and 0.0 <= @cutter.radius <= 5001.0

pub fn Plan.new(take model: Model, choices: Choices) -> Plan {
  // Only a place to park can be refused, and only if it's too low.
  claim if fails {
    choices.park is some(park)
      and (parking.is_too_low(park, model.bounds.high.z)
        or (choices.floor is some(floor) and parking.is_too_low(park, floor))
        or (choices.top is some(top) and parking.is_too_low(park, top)))
  }

  // The cutter parks where the user chose, and never in the model, the floor or the blank.
  claim if succeeds { parking.is_as_chosen(choices.park, result.park) }
  claim if succeeds and result.park is some(park) {
    to_millimeters(park.z) > model.bounds.high.z
      and (if choices.floor is some(floor) { to_millimeters(park.z) > floor })
      and if choices.top is some(top) { to_millimeters(park.z) > top }
  }

  // The cutter travels above the whole model, and above the floor.
  claim if succeeds { to_millimeters(result.travel_height) > model.bounds.high.z }
  claim if succeeds { result.travel_height > result.floor }
  claim if succeeds and choices.clearance is some(clearance) {
    clears(result.travel_height, model.bounds.high.z, clearance)
  }

  // It travels above the blank too, if the user gave its top.
  claim if succeeds and choices.top is some(top) {
    to_millimeters(result.travel_height) > top
      and clears(result.travel_height, top, choices.clearance else 5.0)
  }

  // The passes reach each side of the model, to the nearest micron.
  claim if succeeds {
    spans(result.raster.x, model.bounds.low.x, model.bounds.high.x)
  }

  claim if succeeds {
    spans(result.raster.y, model.bounds.low.y, model.bounds.high.y)
  }

  // The plan has the cutter, the floor and the spacing that the user chose.
  claim if succeeds { result.diameter == choices.diameter }
  claim if succeeds and choices.floor is none { is_rounded(model.bounds.low.z, result.floor) }
  claim if succeeds and choices.floor is some(floor) { is_rounded_as_typed(floor, result.floor) }
  claim if succeeds and choices.step is some(step) { is_rounded_as_typed(step, result.raster.step) }
  claim if succeeds and choices.stepover is some(stepover) {
    is_rounded_as_typed(stepover, result.raster.stepover)
  }

  (low, high) = (model.bounds.low, model.bounds.high)
  diameter = choices.diameter
  raster = Raster {
    x: Span { low: to_microns(low.x), high: to_microns(high.x) },
    y: Span { low: to_microns(low.y), high: to_microns(high.y) },
    step: spacing(choices.step, diameter / 20.0),
    stepover: spacing(choices.stepover, diameter / 10.0),
  }

  floor = typed_or(choices.floor, low.z)
  clearance = choices.clearance else default_clearance
  travel_height = travel_height_over(high.z, choices.top, floor, clearance)
  proof clears_both(travel_height, high.z, choices.top else high.z, clearance)

  Plan {
    diameter,
    raster,
    floor,
    travel_height,
    park: parking.stop_above(choices.park, high.z, choices.highest()),
    cutter: Frozen.of(Cutter(model, diameter, to_millimeters(floor))),
  }
}

// Returns the plan with its rectangle widened on every side.
pub fn Plan.with_margin(self, margin: Size) -> Plan {
  raster = Raster { ..@raster, x: @raster.x.widened(margin), y: @raster.y.widened(margin) }
  Plan { ..self, raster }
}

// Returns the plan for the same model with X and Y swapped. The two share their cutter.
pub fn Plan.swapped(self) -> Plan {
  raster = Raster { ..@raster, x: @raster.y, y: @raster.x }
  Plan { ..self, raster, park: @park.map(Stop.swapped), is_swapped: not @is_swapped }
}

spec fn spans(span: Span, low: F64, high: F64) -> Bool {
  is_rounded(low, span.low) and is_rounded(high, span.high)
}

// The top and the clearance may each lose half a micron to rounding.
spec fn clears(height: Microns, top: F64, clearance: F64) -> Bool {
  F64(height) >= top * 1000.0 + clearance * 1000.0 - 1.001
}

proof fn clears_both(height: Microns, one: Height, other: Height, clearance: Length) {
  require clears(height, max(one, other), clearance)

  claim clears(height, one, clearance) and clears(height, other, clearance)
}

// Even the least clearance is more than rounding can take off the model's top.
fn travel_height_over(model_top: F64, top: Height?, floor: Microns, clearance: Length) -> Microns {
  spec highest = max(model_top, top else model_top)

  claim to_millimeters(result) > highest and result > floor
  claim clears(result, highest, clearance)

  (rounded, gap) = (units.higher_of(model_top, top), Distance(units.typed_to_microns(clearance)))
  height = Microns(max(rounded, floor) + gap)
  proof clears_when_rounded(height, highest, rounded, clearance, gap)
  height
}

proof fn clears_when_rounded(
  height: Microns,
  top: F64,
  rounded: Microns,
  clearance: Length,
  gap: Distance,
) {
  require units.is_near(top, rounded), is_rounded(clearance, gap), height >= rounded + gap

  claim to_millimeters(height) > top and clears(height, top, clearance)
}

// The default for a tiny cutter can't be finer than the G-code's last digit.
pub fn spacing(chosen: Length?, fallback: F64) -> Distance {
  typed_or(chosen, max(fallback, 0.001))
}

// Some positions that follow each other, with their heights. The passes among them share one grid.
pub type Stretch {
  pub readonly raster: Raster,
  pub readonly floor: Microns,
  pub readonly parts: List<Part>,
  first_column: Size,
  pub readonly xs: List<Microns>,  // the grid's columns
  tips: List<Packed>,              // a row for each leg that has a part of a pass
  links: List<Stop>,
}
  claim every i, x in @xs { x == @raster.x_of(@first_column + i) }
  claim every part in @parts { part.is_on(@raster, @links) }
  claim (every tip in @tips { tip >= @floor }) and every stop in @links { stop.z >= @floor }

// A leg, with the index of its first position, its row of the grid, and its first link.
pub data Part { leg: Leg, first: Size, row: Size, first_link: Size }

pub spec fn Part.end(self) -> Int { @first + @leg.column_count + @leg.link_count }

spec fn Part.is_on(self, raster: Raster, links: [Stop]) -> Bool {
  raster.has_leg(@first, @leg)
    and @first_link + @leg.link_count <= links.size
    and every i in @first_link..@first_link + @leg.link_count {
      raster.is_at(@first + @leg.column_count + i - @first_link, links[i].x, links[i].y)
    }
}

// The parts go from `first` to `end` with no gap and no overlap.
pub spec fn parts_fill(parts: [Part], first: Int, end: Int) -> Bool {
  reached(parts, parts.size, first) == end
    and every i, part in parts { part.first == reached(parts, i, first) }
}

// Where the first `count` of the parts end.
pub spec fn reached(parts: [Part], count: Int, first: Int) -> Int {
  if 0 < count <= parts.size { parts[count - 1].end() } else { first }
}

// The tip's heights in microns along a part of one pass, at the columns `xs[first_column..]`.
// They're in that order even if the cutter goes the other way.
pub data Row { y: Microns, first_column: Size, direction: Direction, heights: [Packed] }

// Which of the heights is cut after `n` others.
pub spec fn Row.place(self, n: Int) -> Int {
  if @direction == 1 { n } else { @heights.size - 1 - n }
}

// Finds the heights at the positions whose indexes are in `first..end`.
pub fn Plan.stretch(self, first: Size, end: Size) -> Stretch {
  require first <= end <= @raster.position_count()

  claim result.raster == @raster and result.floor == @floor and parts_fill(result.parts, first, end)

  var links = List<Stop>()
  parts = lay_out(@raster, first, end, edit links)
  @lower_links(@raster.x.low, edit links)
  if @raster.x.high != @raster.x.low { @lower_links(@raster.x.high, edit links) }

  passes = parts.map(part => part.leg).filter(leg => leg.column_count > 0)
  ends = passes.flat_map(leg => {
    [leg.first_column, leg.first_column + (leg.column_count - 1) * leg.direction]
  })

  (first_column, last_column) = (ends.min() else 0, ends.max() else -1)
  xs = List.filled_by(last_column + 1 - first_column, i => @raster.column_x(first_column + i))
  Stretch {
    raster: @raster,
    floor: @floor,
    parts,
    first_column,
    tips: @tip_heights(xs, passes.map(leg => leg.y)),
    xs,
    links,
  }
}

// Splits some positions into legs. The stops that it adds to `links` have yet to be lowered.
fn lay_out(raster: Raster, first: Size, end: Size, edit links: List<Stop>) -> List<Part> {
  require first <= end <= raster.position_count()

  claim parts_fill(result, first, end) and every part in result { part.is_on(raster, links) }
  claim every i in old links.size..links.size { raster.x.ends_at(links[i].x) }

  var parts = List<Part>(), at = first, row: Size = 0
  while at < end {
    // Each leg starts where the one before it ended.
    invariant at <= end and parts_fill(parts, first, at)

    leg = raster.leg(at, end)
    proof has_each_leg(raster, at, end)
    prove every index in at + leg.column_count..at + leg.column_count + leg.link_count {
      raster.is_at_a_side(index)
    } by {
      links_are_at_the_sides(raster, at, end, index)
    }

    parts.push(Part { leg, first: at, row, first_link: links.size })
    add_links(raster, at + leg.column_count, leg.link_count, edit links)
    at += leg.column_count + leg.link_count
    if leg.column_count > 0 { row += 1 }
  }

  parts
}

fn add_links(raster: Raster, first: Size, count: Size, edit links: List<Stop>) {
  proved require every index in first..first + count { raster.is_at_a_side(index) }

  claim every i in old links.size..links.size { raster.x.ends_at(links[i].x) }
  claim links.size == old links.size + count and (old links).is_prefix_of(links)
  claim every i in old links.size..links.size {
    raster.is_at(first + i - old links.size, links[i].x, links[i].y)
  }

  for index in first..first + count {
    position = raster.position(index)
    links.push(Stop { x: position.x, y: position.y, z: 0 })
  }
}

// The links on one side of the model make a grid with one column.
fn Plan.lower_links(self, x: Microns, edit links: [Stop]) {
  claim every i in 0..links.size {
    if links[i].x == x { links[i].z >= @floor } else { links[i].z == (old links)[i].z }
  }

  claim every i in 0..links.size {
    links[i].x == (old links)[i].x and links[i].y == (old links)[i].y
  }

  heights = @tip_heights([x], links.filter(stop => stop.x == x).map(stop => stop.y))
  var row = 0
  for edit stop in links {
    if stop.x == x {
      stop.z = heights[row]
      row += 1
    }
  }
}

pub fn Plan.stop(self, index: Size) -> Stop {
  claim @raster.is_at(index, result.x, result.y) and result.z >= @floor

  position = @raster.position(index)
  Stop { x: position.x, y: position.y, z: @tip_heights([position.x], [position.y])[0] }
}

fn Plan.tip_heights(self, xs: [Microns], ys: [Microns]) -> List<Packed> {
  claim every tip in result { tip >= @floor }

  centers = @center_heights(xs.map(to_millimeters), ys.map(to_millimeters))
  var tips = List<Packed>.filled(centers.size, 0)
  units.round_to_microns(centers, less: @cutter.radius, edit tips)
  tips
}

fn Plan.center_heights(self, xs: [F64], ys: [F64]) -> List<F64> {
  claim every center in result { center >= @cutter.floor + @cutter.radius }

  if not @is_swapped { return @cutter.center_heights(xs, ys) }
  by_column = @cutter.center_heights(xs: ys, ys: xs)
  List.filled_by(by_column.size, i => by_column[i % xs.size * ys.size + i / xs.size])
}

// Returns one part's share of a pass.
pub fn Stretch.row(self, index: Size) -> Row {
  claim every tip in result.heights { tip >= @floor }
  claim result.heights.size == @parts[index].leg.column_count
  claim result.first_column + result.heights.size <= @xs.size
  claim every n in 0..result.heights.size {
    @raster.is_at(@parts[index].first + n, @xs[result.first_column + result.place(n)], result.y)
  }

  Part { leg, row, .. } = @parts[index]
  lowest = if leg.direction == 1 {
    leg.first_column
  } else {
    leg.first_column + 1 - leg.column_count
  }

  first_column = lowest - @first_column
  heights = @tips.chunk(row, @xs.size)[first_column..][..leg.column_count]
  Row { y: leg.y, first_column, direction: leg.direction, heights }
}

// Returns the stops along the link that follows that row.
pub fn Stretch.link(self, index: Size) -> [Stop] {
  claim every stop in result { stop.z >= @floor }
  claim result.size == @parts[index].leg.link_count
  claim every n, stop in result {
    @raster.is_at(@parts[index].first + @parts[index].leg.column_count + n, stop.x, stop.y)
  }

  @links[@parts[index].first_link..][..@parts[index].leg.link_count]
}

// Adds all of the stretch's stops, in the order that they're cut.
pub fn Stretch.add_stops_to(self, edit stops: List<Stop>) {
  claim every i in old stops.size..stops.size { stops[i].z >= @floor }

  for index, part in @parts {
    if part.leg.column_count > 0 {
      row = @row(index)
      for n in 0..row.heights.size {
        at = if row.direction == 1 { n } else { row.heights.size - 1 - n }
        stops.push(Stop { x: @xs[row.first_column + at], y: row.y, z: row.heights[at] })
      }
    }

    stops.extend(@link(index))
  }
}
