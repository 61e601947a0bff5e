// Puts a model, a cutter and the user's choices together, and finds the height at each position.
import ./cutter { Cutter }
import ./model { Model }
import ./moves { Stop }
import ./raster { Direction, Leg, Raster, Span }
import ./units { Distance, Microns, Packed, is_rounded, to_microns, to_millimeters }

pub type Length = F64 where 0.001 <= it <= units.max_millimeters, "must be from 0.001 to 10000"
pub type Height = F64 where it.abs() <= units.max_millimeters, "must be from -10000 to 10000"

// What the user chose, in millimeters. `Plan.new` has the defaults.
pub data Choices {
  diameter: Length,
  step: Length? = none,
  stepover: Length? = none,
  floor: Height? = none,
  clearance: Length? = none,
}

pub type Plan {
  pub readonly diameter: Length,
  pub readonly raster: Raster,
  pub readonly floor: Microns,
  pub readonly travel_height: Microns,
  cutter: Cutter,
}

pub fn Plan.new(take model: Model, choices: Choices) -> Plan {
  // The cutter travels above the whole model, and above the floor.
  claim to_millimeters(result.travel_height) > model.bounds.high.z
  claim result.travel_height > result.floor

  // The passes reach each side of the model, to the nearest micron.
  claim spans(result.raster.x, model.bounds.low.x, model.bounds.high.x)
  claim spans(result.raster.y, model.bounds.low.y, model.bounds.high.y)

  (low, high) = (model.bounds.low, model.bounds.high)
  diameter = choices.diameter
  raster = Raster {
    x: Span { low: to_microns(low.x), high: to_microns(high.x) },
    y: Span { low: to_microns(low.y), high: to_microns(high.y) },
    step: spacing(choices.step, diameter / 20.0),
    stepover: spacing(choices.stepover, diameter / 10.0),
  }

  floor = to_microns(choices.floor else low.z)
  travel_height = travel_height_over(high.z, floor, choices.clearance else 5.0)
  Plan {
    diameter,
    raster,
    floor,
    travel_height,
    cutter: Cutter(model, diameter, to_millimeters(floor)),
  }
}

spec fn spans(span: Span, low: F64, high: F64) -> Bool {
  is_rounded(low, span.low) and is_rounded(high, span.high)
}

// Even the least clearance is more than rounding can take off the model's top.
fn travel_height_over(top: F64, floor: Microns, clearance: Length) -> Microns {
  claim to_millimeters(result) > top and result > floor

  max(to_microns(top), floor) + Distance(to_microns(clearance))
}

// The default for a tiny cutter can't be finer than the G-code's last digit.
fn spacing(chosen: Length?, fallback: F64) -> Distance {
  to_microns(chosen else max(fallback, 0.001))
}

// Some positions that follow each other, with their heights. The passes among them share one grid.
pub type Stretch {
  legs: List<Leg>,
  first_column: Size,
  pub readonly xs: List<Microns>,  // the grid's columns
  centers: List<F64>,              // a row for each leg that has a part of a pass
  radius: F64,
  links: List<Stop>,
}

// The tip's heights in microns along a part of one pass, at the columns `xs[first_column..]`.
// They're in that order even if the cutter goes the other way.
pub data Row { y: Microns, first_column: Size, direction: Direction, heights: [Packed] }

// Finds the heights at the positions whose indexes are in `first..end`.
pub fn Plan.stretch(self, first: Size, end: Size) -> Stretch {
  require first <= end <= @raster.position_count()

  var legs = List<Leg>(), links = List<Stop>(), at = first
  while at < end {
    leg = @raster.leg(at, end)
    at += leg.column_count + leg.link_count
    for index in at - leg.link_count..at {
      position = @raster.position(index)
      links.push(Stop { x: position.x, y: position.y, z: @floor })
    }

    legs.push(leg)
  }

  @lower_links(@raster.x.low, edit links)
  if @raster.x.high != @raster.x.low { @lower_links(@raster.x.high, edit links) }

  passes = legs.filter(leg => leg.column_count > 0)
  ends = passes.flat_map(leg => {
    [leg.first_column, leg.first_column + (leg.column_count - 1) * leg.direction]
  })

  (first_column, last_column) = (ends.min() else 0, ends.max() else -1)
  xs = List.filled_by(last_column + 1 - first_column, i => @raster.column_x(first_column + i))
  Stretch {
    legs,
    first_column,
    centers: @center_heights(xs, passes.map(leg => leg.y)),
    radius: @cutter.radius,
    xs,
    links,
  }
}

// The links on one side of the model make a grid with one column.
fn Plan.lower_links(self, x: Microns, edit links: [Stop]) {
  heights = @tip_heights([x], links.filter(stop => stop.x == x).map(stop => stop.y))
  var row = 0
  for edit stop in links {
    if stop.x == x {
      stop.z = heights[row]
      row += 1
    }
  }
}

pub fn Plan.stop(self, index: Size) -> Stop {
  position = @raster.position(index)
  Stop { x: position.x, y: position.y, z: @tip_heights([position.x], [position.y])[0] }
}

fn Plan.tip_heights(self, xs: [Microns], ys: [Microns]) -> List<Microns> {
  @center_heights(xs, ys).map(center => to_microns(center - @cutter.radius))
}

fn Plan.center_heights(self, xs: [Microns], ys: [Microns]) -> List<F64> {
  @cutter.center_heights(xs.map(to_millimeters), ys.map(to_millimeters))
}

// Visits the passes and the stops along the links, in the order that they're cut.
pub inline fn Stretch.visit<S>(self, edit state: S, row: fn(edit S, Row), link: fn(edit S, Stop)) {
  var rows_seen = 0, links_seen = 0, tips = List<Packed>.filled(@xs.size, 0)
  for leg in @legs {
    if leg.column_count > 0 {
      lowest = min(leg.first_column, leg.first_column + (leg.column_count - 1) * leg.direction)
      first_column = lowest - @first_column
      centers = @centers.chunk(rows_seen, @xs.size)[first_column..][..leg.column_count]
      units.round_to_microns(centers, less: @radius, edit tips[..centers.size])
      heights = tips[..centers.size]
      row(edit state, Row { y: leg.y, first_column, direction: leg.direction, heights })
      rows_seen += 1
    }

    for stop in @links[links_seen..][..leg.link_count] { link(edit state, stop) }
    links_seen += leg.link_count
  }
}
