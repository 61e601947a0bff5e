// Finds the height at each position of a raster. A plan and a roughing each follow a toolpath.
import ./cutter { Cutter }
import ./model { Model }
import ./moves { Stop }
import ./raster { Direction, Leg, Raster, has_each_leg, links_are_at_the_sides }
import ./units { Length, Microns, Packed, to_millimeters }

// A raster's positions, each at the height where a cutter rests on the model or at the floor. The
// heights are found when they're asked for, and aren't kept.
pub type Toolpath {
  pub readonly raster: Raster,
  pub readonly floor: Microns,
  cutter: Frozen<Cutter>,
  is_swapped: Bool = false,  // whether the raster's X is the model's Y
}
  claim identical(@cutter.floor, to_millimeters(@floor)) and 0.0 <= @cutter.radius <= 5001.0

pub fn Toolpath.new(
  take model: Model,
  diameter: Length,
  raster: Raster,
  floor: Microns,
) -> Toolpath {
  claim result.raster == raster and result.floor == floor

  Toolpath { raster, floor, cutter: Frozen.of(Cutter(model, diameter, to_millimeters(floor))) }
}

// Returns the toolpath for the same model with X and Y swapped. The two share their cutter.
pub fn Toolpath.swapped(self) -> Toolpath {
  raster = Raster { ..@raster, x: @raster.y, y: @raster.x }
  Toolpath { ..self, raster, is_swapped: not @is_swapped }
}

// A job is made and written a stretch at a time, so a long one takes no more memory than a short
// one.
const passes_per_stretch = 16
const fewest_positions_per_stretch = 1 << 13
pub const most_positions_per_stretch = 1 << 16

pub type StretchSize = Int where 1 <= it <= most_positions_per_stretch

// A stretch is made of whole passes if they fit, so that it fills its grid.
pub fn Toolpath.stretch_size(self) -> StretchSize {
  moves_per_pass = @raster.moves_per_pass()
  if moves_per_pass > most_positions_per_stretch { return most_positions_per_stretch }
  passes = max(passes_per_stretch, fewest_positions_per_stretch / moves_per_pass)
  min(passes, most_positions_per_stretch / moves_per_pass) * moves_per_pass
}

// Some positions that follow each other, with their heights. The passes among them share one grid.
pub type Stretch {
  pub readonly raster: Raster,
  pub readonly floor: Microns,
  pub readonly parts: List<Part>,
  first_column: Size,
  pub readonly xs: List<Microns>,  // the grid's columns
  tips: List<Packed>,              // a row for each leg that has a part of a pass
  links: List<Stop>,
}
  claim every i, x in @xs { x == @raster.x_of(@first_column + i) }
  claim every part in @parts { part.is_on(@raster, @links) }
  claim (every tip in @tips { tip >= @floor }) and every stop in @links { stop.z >= @floor }

// A leg, with the index of its first position, its row of the grid, and its first link.
pub data Part { leg: Leg, first: Size, row: Size, first_link: Size }

pub spec fn Part.end(self) -> Int { @first + @leg.column_count + @leg.link_count }

spec fn Part.is_on(self, raster: Raster, links: [Stop]) -> Bool {
  raster.has_leg(@first, @leg)
    and @first_link + @leg.link_count <= links.size
    and every i in @first_link..@first_link + @leg.link_count {
      raster.is_at(@first + @leg.column_count + i - @first_link, links[i].x, links[i].y)
    }
}

// The parts go from `first` to `end` with no gap and no overlap.
pub spec fn parts_fill(parts: [Part], first: Int, end: Int) -> Bool {
  reached(parts, parts.size, first) == end
    and every i, part in parts { part.first == reached(parts, i, first) }
}

// Where the first `count` of the parts end.
pub spec fn reached(parts: [Part], count: Int, first: Int) -> Int {
  if 0 < count <= parts.size { parts[count - 1].end() } else { first }
}

// The tip's heights in microns along a part of one pass, at the columns `xs[first_column..]`.
// They're in that order even if the cutter goes the other way.
pub data Row { y: Microns, first_column: Size, direction: Direction, heights: [Packed] }

// Which of the heights is cut after `n` others.
pub spec fn Row.place(self, n: Int) -> Int {
  if @direction == 1 { n } else { @heights.size - 1 - n }
}

// Finds the heights at the positions whose indexes are in `first..end`.
pub fn Toolpath.stretch(self, first: Size, end: Size) -> Stretch {
  require first <= end <= @raster.position_count()

  claim result.raster == @raster and result.floor == @floor and parts_fill(result.parts, first, end)

  var links = List<Stop>()
  parts = lay_out(@raster, first, end, edit links)
  @lower_links(@raster.x.low, edit links)
  if @raster.x.high != @raster.x.low { @lower_links(@raster.x.high, edit links) }

  passes = parts.map(part => part.leg).filter(leg => leg.column_count > 0)
  ends = passes.flat_map(leg => {
    [leg.first_column, leg.first_column + (leg.column_count - 1) * leg.direction]
  })

  (first_column, last_column) = (ends.min() else 0, ends.max() else -1)
  xs = List.filled_by(last_column + 1 - first_column, i => @raster.column_x(first_column + i))
  Stretch {
    raster: @raster,
    floor: @floor,
    parts,
    first_column,
    tips: @tip_heights(xs, passes.map(leg => leg.y)),
    xs,
    links,
  }
}

// Splits some positions into legs. The stops that it adds to `links` have yet to be lowered.
fn lay_out(raster: Raster, first: Size, end: Size, edit links: List<Stop>) -> List<Part> {
  require first <= end <= raster.position_count()

  claim parts_fill(result, first, end) and every part in result { part.is_on(raster, links) }
  claim every i in old links.size..links.size { raster.x.ends_at(links[i].x) }

  var parts = List<Part>(), at = first, row: Size = 0
  while at < end {
    // Each leg starts where the one before it ended.
    invariant at <= end and parts_fill(parts, first, at)

    leg = raster.leg(at, end)
    proof has_each_leg(raster, at, end)
    prove every index in at + leg.column_count..at + leg.column_count + leg.link_count {
      raster.is_at_a_side(index)
    } by {
      links_are_at_the_sides(raster, at, end, index)
    }

    parts.push(Part { leg, first: at, row, first_link: links.size })
    add_links(raster, at + leg.column_count, leg.link_count, edit links)
    at += leg.column_count + leg.link_count
    if leg.column_count > 0 { row += 1 }
  }

  parts
}

fn add_links(raster: Raster, first: Size, count: Size, edit links: List<Stop>) {
  proved require every index in first..first + count { raster.is_at_a_side(index) }

  claim every i in old links.size..links.size { raster.x.ends_at(links[i].x) }
  claim links.size == old links.size + count and (old links).is_prefix_of(links)
  claim every i in old links.size..links.size {
    raster.is_at(first + i - old links.size, links[i].x, links[i].y)
  }

  for index in first..first + count {
    position = raster.position(index)
    links.push(Stop { x: position.x, y: position.y, z: 0 })
  }
}

// The links on one side of the raster make a grid with one column.
fn Toolpath.lower_links(self, x: Microns, edit links: [Stop]) {
  claim every i in 0..links.size {
    if links[i].x == x { links[i].z >= @floor } else { links[i].z == (old links)[i].z }
  }

  claim every i in 0..links.size {
    links[i].x == (old links)[i].x and links[i].y == (old links)[i].y
  }

  heights = @tip_heights([x], links.filter(stop => stop.x == x).map(stop => stop.y))
  var row = 0
  for edit stop in links {
    if stop.x == x {
      stop.z = heights[row]
      row += 1
    }
  }
}

pub fn Toolpath.stop(self, index: Size) -> Stop {
  claim @raster.is_at(index, result.x, result.y) and result.z >= @floor

  position = @raster.position(index)
  Stop { x: position.x, y: position.y, z: @tip_heights([position.x], [position.y])[0] }
}

fn Toolpath.tip_heights(self, xs: [Microns], ys: [Microns]) -> List<Packed> {
  claim every tip in result { tip >= @floor }

  centers = @center_heights(xs.map(to_millimeters), ys.map(to_millimeters))
  var tips = List<Packed>.filled(centers.size, 0)
  units.round_to_microns(centers, less: @cutter.radius, edit tips)
  tips
}

fn Toolpath.center_heights(self, xs: [F64], ys: [F64]) -> List<F64> {
  claim every center in result { center >= @cutter.floor + @cutter.radius }

  if not @is_swapped { return @cutter.center_heights(xs, ys) }

  // The cutter works in the model's axes, where this grid's columns are rows. So its heights come
  // back a column at a time, and are transposed to give a row for each of `ys`.
  by_column = @cutter.center_heights(xs: ys, ys: xs)
  List.filled_by(by_column.size, i => by_column[i % xs.size * ys.size + i / xs.size])
}

// Returns one part's share of a pass.
pub fn Stretch.row(self, index: Size) -> Row {
  claim every tip in result.heights { tip >= @floor }
  claim result.heights.size == @parts[index].leg.column_count
  claim result.first_column + result.heights.size <= @xs.size
  claim every n in 0..result.heights.size {
    @raster.is_at(@parts[index].first + n, @xs[result.first_column + result.place(n)], result.y)
  }

  Part { leg, row, .. } = @parts[index]
  lowest = if leg.direction == 1 {
    leg.first_column
  } else {
    leg.first_column + 1 - leg.column_count
  }

  first_column = lowest - @first_column
  heights = @tips.chunk(row, @xs.size)[first_column..][..leg.column_count]
  Row { y: leg.y, first_column, direction: leg.direction, heights }
}

// Returns the stops along the link that follows that row.
pub fn Stretch.link(self, index: Size) -> [Stop] {
  claim every stop in result { stop.z >= @floor }
  claim result.size == @parts[index].leg.link_count
  claim every n, stop in result {
    @raster.is_at(@parts[index].first + @parts[index].leg.column_count + n, stop.x, stop.y)
  }

  @links[@parts[index].first_link..][..@parts[index].leg.link_count]
}

// Adds all of the stretch's stops, in the order that they're cut.
pub fn Stretch.add_stops_to(self, edit stops: List<Stop>) {
  claim every i in old stops.size..stops.size { stops[i].z >= @floor }

  for index, part in @parts {
    if part.leg.column_count > 0 {
      row = @row(index)
      for n in 0..row.heights.size {
        at = if row.direction == 1 { n } else { row.heights.size - 1 - n }
        stops.push(Stop { x: @xs[row.first_column + at], y: row.y, z: row.heights[at] })
      }
    }

    stops.extend(@link(index))
  }
}
