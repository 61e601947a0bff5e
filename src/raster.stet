// Lays out the positions: passes along x, back and forth, with a link along y from each to the
// next. A link has positions as close together as a pass's, since it may cross the model too.
//
// A position is worked out from its index, so any part of a job can be made without the rest.
import ./units { Distance, Microns }

pub data Position { x: Microns, y: Microns }
pub data Span { low: Microns, high: Microns } where low <= high

// `step` is the distance between positions, and `stepover` the distance between passes.
pub data Raster { x: Span, y: Span, step: Distance, stepover: Distance }

pub fn Span.widened(self, margin: Size) -> Span {
  Span { low: @low - margin, high: @high + margin }
}

pub fn Raster.pass_count(self) -> Int { @y.gaps(@stepover) + 1 }

pub fn Raster.position_count(self) -> Int {
  claim result > 0

  @last_pass_start() + @x.gaps(@step) + 1
}

pub fn Raster.position(self, index: Int) -> Position {
  require 0 <= index < @position_count()

  // The cutter's center stays in the raster's rectangle, which includes any margin.
  claim @x.low <= result.x <= @x.high and @y.low <= result.y <= @y.high

  // The last link may be shorter than the others, so the last pass is counted from its own start.
  if index >= @last_pass_start() {
    return @along_pass(@pass_count() - 1, index - @last_pass_start())
  }

  @along_pass(index / @moves_per_pass(), index % @moves_per_pass())
}

pub spec fn Raster.is_at(self, index: Int, x: Int, y: Int) -> Bool {
  opaque

  0 <= index < @position_count() and @position(index).x == x and @position(index).y == y
}

pub spec fn Raster.is_at_a_side(self, index: Int) -> Bool {
  opaque

  0 <= index < @position_count() and @x.ends_at(@position(index).x)
}

pub spec fn Span.ends_at(self, at: Int) -> Bool { at == @low or at == @high }

pub spec fn Raster.x_of(self, column: Int) -> Int {
  opaque

  min(@x.low + column * @step, @x.high)
}

// Positions that follow each other along one pass, and then along the link after it. Either part
// may be empty.
pub data Leg {
  y: Microns,
  first_column: Int,
  direction: Direction,
  column_count: Size,
  link_count: Size,
}

// The leg's columns are the positions from `first` on.
pub spec fn Raster.has_leg(self, first: Int, leg: Leg) -> Bool {
  every n in 0..leg.column_count {
    @is_at(
      first + n,
      @x_of(if leg.direction == 1 { leg.first_column + n } else { leg.first_column - n }),
      leg.y,
    )
  }
}

// Which way the columns are visited.
pub type Direction = Int where it == 1 or it == -1

// Returns the leg that starts at the position `first`. It stops before the next pass, or `end`.
pub fn Raster.leg(self, first: Size, end: Size) -> Leg {
  require first < end <= @position_count()

  claim 0 < result.column_count + result.link_count <= end - first

  is_last = first >= @last_pass_start()
  pass = if is_last { @pass_count() - 1 } else { first / @moves_per_pass() }
  start = if is_last { @last_pass_start() } else { pass * @moves_per_pass() }
  next_start = if is_last { end } else { min(start + @moves_per_pass(), @last_pass_start()) }
  (gaps, moves, count) = (@x.gaps(@step), first - start, min(end, next_start) - first)
  column_count = (gaps + 1 - moves).clamp(0, count)
  Leg {
    y: @y.ahead(pass * @stepover),
    first_column: if pass % 2 == 0 { moves } else { gaps - moves },
    direction: if pass % 2 == 0 { 1 } else { -1 },
    column_count,
    link_count: count - column_count,
  }
}

pub fn Raster.column_x(self, column: Size) -> Microns {
  claim result == @x_of(column)

  @x.ahead(column * @step)
}

// Returns where the cutter is after so many moves from the start of a pass. They may go on into the
// link that follows it.
fn Raster.along_pass(self, pass: Size, moves: Size) -> Position {
  gaps = @x.gaps(@step)
  across = min(moves, gaps)
  column = if pass % 2 == 0 { across } else { gaps - across }
  Position { x: @column_x(column), y: @y.ahead(pass * @stepover + (moves - across) * @step) }
}

// This includes the link to the next pass.
pub fn Raster.moves_per_pass(self) -> Int { @x.gaps(@step) + Int(@stepover).ceil_div(@step) }

fn Raster.last_pass_start(self) -> Int {
  if @pass_count() == 1 { return 0 }
  before_last = @pass_count() - 2
  last_link = @y.high - @y.low - before_last * @stepover
  before_last * @moves_per_pass() + @x.gaps(@step) + last_link.ceil_div(@step)
}

// The last gap is shorter if the spacing doesn't divide the span.
fn Span.gaps(self, spacing: Distance) -> Size { (@high - @low).ceil_div(spacing) }

fn Span.ahead(self, distance: Size) -> Microns { min(@low + distance, @high) }

// Every point of the grid that the spacing describes is planned, and so are the far edges.
pub proof fn covers_the_grid(raster: Raster, column: Size, row: Size) {
  spec x = raster.x.low + column * raster.step
  spec y = raster.y.low + row * raster.stepover

  require x < raster.x.high + raster.step, y < raster.y.high + raster.stepover

  claim any index in 0..raster.position_count() {
    raster.position(index).x == min(x, raster.x.high)
      and raster.position(index).y == min(y, raster.y.high)
  }

  prove column <= raster.x.gaps(raster.step) and row < raster.pass_count()
  moves = if row % 2 == 0 { column } else { raster.x.gaps(raster.step) - column }
  is_last = row == raster.pass_count() - 1
  found = moves + if is_last { raster.last_pass_start() } else { row * raster.moves_per_pass() }
  if not is_last { position_after(raster, row, moves) }
  prove raster.position(found) == raster.along_pass(row, moves)
}

// A toolpath is made from legs, so they have to name the positions that the other proofs are about.
pub proof fn legs_match_positions(raster: Raster, first: Size, end: Size, offset: Size) {
  spec leg = raster.leg(first, end)

  require first < end <= raster.position_count(), offset < leg.column_count

  claim raster.position(first + offset)
    == Position { x: raster.column_x(leg.first_column + offset * leg.direction), y: leg.y }

  if first < raster.last_pass_start() {
    (pass, moves) = (first / raster.moves_per_pass(), first % raster.moves_per_pass())
    prove first + offset == pass * raster.moves_per_pass() + moves + offset
    prove (first + offset) / raster.moves_per_pass() == pass
    prove (first + offset) % raster.moves_per_pass() == moves + offset
  }
}

pub proof fn has_each_leg(raster: Raster, first: Size, end: Size) {
  spec leg = raster.leg(first, end)

  require first < end <= raster.position_count()

  claim raster.has_leg(first, leg)

  prove every n in 0..leg.column_count {
    raster.is_at(
      first + n,
      raster.x_of(if leg.direction == 1 { leg.first_column + n } else { leg.first_column - n }),
      leg.y,
    )
  } by {
    legs_match_positions(raster, first, end, n)
  }
}

// A toolpath only lowers the links that are at the raster's lowest or highest x.
pub proof fn links_are_at_the_sides(raster: Raster, first: Size, end: Size, index: Size) {
  spec leg = raster.leg(first, end)

  require first < end <= raster.position_count()
  require 0 <= index - first - leg.column_count < leg.link_count

  claim raster.is_at_a_side(index)

  (period, gaps) = (raster.moves_per_pass(), raster.x.gaps(raster.step))
  prove first < raster.last_pass_start() and index < raster.last_pass_start()
  pass = first / period
  prove gaps < index - pass * period < period
  prove index / period == pass
}

// Each move is along one axis, and is no longer than the step that the output states.
pub proof fn moves_are_short(raster: Raster, index: Int) {
  require 0 <= index < raster.position_count() - 1

  claim is_one_step(raster.position(index), raster.position(index + 1), raster.step)

  // The last pass has no link, and needs no steps.
  if index < raster.last_pass_start() {
    (pass, moves) = (index / raster.moves_per_pass(), index % raster.moves_per_pass())

    // Without these two bounds, the next step takes a long search.
    prove link_length(raster, raster.pass_count() - 2).ceil_div(raster.step)
      <= Int(raster.stepover).ceil_div(raster.step)
    prove index < (raster.pass_count() - 1) * raster.moves_per_pass()
    prove 0 <= pass <= raster.pass_count() - 2
    prove index == pass * raster.moves_per_pass() + moves
    link_moves = link_length(raster, pass).ceil_div(raster.step)
    prove moves < raster.x.gaps(raster.step) + link_moves
    position_after(raster, pass, moves + 1)
    if moves >= raster.x.gaps(raster.step) { moves_within_link(raster, pass, moves) }
  }
}

spec fn is_one_step(from: Position, to: Position, step: Int) -> Bool {
  (from.y == to.y and 0 < (to.x - from.x).abs() <= step)
    or (from.x == to.x and 0 < to.y - from.y <= step)
}

spec fn link_length(raster: Raster, pass: Int) -> Int {
  min(raster.stepover, raster.y.high - raster.y.low - pass * raster.stepover)
}

proof fn moves_within_link(raster: Raster, pass: Size, moves: Size) {
  require pass < raster.pass_count() - 1
  require 0 <= moves - raster.x.gaps(raster.step) < link_length(raster, pass).ceil_div(raster.step)

  claim is_one_step(
    raster.along_pass(pass, moves),
    next_in_pass(raster, pass, moves + 1),
    raster.step,
  )
}

// The end of a link is the start of the next pass.
spec fn next_in_pass(raster: Raster, pass: Size, moves: Size) -> Position {
  if moves == raster.x.gaps(raster.step) + link_length(raster, pass).ceil_div(raster.step) {
    raster.along_pass(pass + 1, 0)
  } else {
    raster.along_pass(pass, moves)
  }
}

// Ties an index to the pass that it's in, up to and including the end of that pass's link.
proof fn position_after(raster: Raster, pass: Size, moves: Size) {
  require pass < raster.pass_count() - 1
  require moves <= raster.x.gaps(raster.step) + link_length(raster, pass).ceil_div(raster.step)

  claim pass * raster.moves_per_pass() + moves < raster.position_count()
  claim raster.position(pass * raster.moves_per_pass() + moves) == next_in_pass(raster, pass, moves)

  (period, gaps) = (raster.moves_per_pass(), raster.x.gaps(raster.step))
  index = pass * period + moves
  link_end = gaps + link_length(raster, pass).ceil_div(raster.step)
  if pass < raster.pass_count() - 2 {
    prove link_end == period
    prove (pass + 1) * period <= (raster.pass_count() - 2) * period
  } else {
    prove link_end <= period
    prove raster.last_pass_start() == pass * period + link_end
  }

  if moves == link_end and pass < raster.pass_count() - 2 {
    prove index / period == pass + 1 and index % period == 0
  }
}
