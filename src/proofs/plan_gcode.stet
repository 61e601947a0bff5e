// What a piece of the G-code has to be, and why the pieces make up the whole plan.
part of plan_gcode

// Unlike a List, this can be any size.
pub spec data Route { stops: List<Stop> }

// The stops are the toolpath's positions from `first` on, in order, and none is below the floor.
spec fn are_planned(toolpath: Toolpath, first: Int, stops: [Stop]) -> Bool {
  every n, stop in stops {
    toolpath.raster.is_at(first + n, stop.x, stop.y) and stop.z >= toolpath.floor
  }
}

// The text takes the cutter through the positions in `first..end` by this route, and has nothing
// else but the program's opening or closing.
spec fn Program.cuts(self, first: Size, end: Size, route: Route, text: [u8]) -> Bool {
  opaque

  start = @stop_before(first)
  opening = if first == 0 { @opening(start).bytes } else { [] }
  closing = if end == @plan.toolpath.raster.position_count() { @closing().bytes } else { [] }
  route.stops.size == end - first
    and are_planned(@plan.toolpath, first, route.stops)
    and route.stops.last() == @stop_before(end)
    and text == opening + spelling.path(start, route.stops, @plunge_ending()) + closing
}

spec fn Program.plunge_ending(self) -> [u8] {
  spelling.slow_ending(@speeds.feed, @speeds.plunge_feed)
}

pub spec fn Program.is_piece(self, index: Size, text: [u8]) -> Bool {
  opaque

  index < @piece_count() and any route: Route {
    @cuts(@piece_start(index), @piece_start(index + 1), route, text)
  }
}

proof fn stops_join(toolpath: Toolpath, first: Int, from: Listing, done: [Stop], more: [Stop]) {
  require are_planned(toolpath, first, done), are_planned(toolpath, first + done.size, more)

  claim are_planned(toolpath, first, done + more)
  claim spelling.path(from.at, done + more, from.plunge_ending)
    == spelling.path(from.at, done, from.plunge_ending)
      + spelling.path(done.last() else from.at, more, from.plunge_ending)
}

// One after another, the pieces take the cutter through every position, once and in order.
pub proof fn pieces_make_the_plan(program: Program, pieces: [List<u8>]) {
  require pieces.size == program.piece_count()
  require every index, piece in pieces { program.is_piece(index, piece) }

  claim program.reaches(program.plan.toolpath.raster.position_count(), joined(pieces))

  first_pieces_join(program, pieces)
}

pub spec fn joined(pieces: [List<u8>]) -> [u8] {
  last = pieces.last() else return []
  joined(pieces[..pieces.size - 1]) + last
}

pub spec fn Program.reaches(self, end: Size, text: [u8]) -> Bool {
  any route: Route { @cuts(0, end, route, text) }
}

proof fn first_pieces_join(program: Program, pieces: [List<u8>]) {
  require 0 < pieces.size <= program.piece_count()
  require every index, piece in pieces { program.is_piece(index, piece) }

  claim program.reaches(program.piece_start(pieces.size), joined(pieces))

  last = pieces.size - 1
  (middle, end) = (program.piece_start(last), program.piece_start(last + 1))
  prove program.is_piece(last, pieces[last])
  if last > 0 {
    first_pieces_join(program, pieces[..last])
    prove every early: Route {
      every late: Route {
        if program.cuts(0, middle, early, joined(pieces[..last]))
            and program.cuts(middle, end, late, pieces[last]) {
          program.reaches(end, joined(pieces[..last]) + pieces[last])
        }
      }
    } by {
      routes_join(program, middle, end, early, late, joined(pieces[..last]), pieces[last])
    }
  }
}

proof fn routes_join(
  program: Program,
  middle: Size,
  end: Size,
  early: Route,
  late: Route,
  text: [u8],
  more: [u8],
) {
  require 0 < middle < program.plan.toolpath.raster.position_count()
  require program.cuts(0, middle, early, text), program.cuts(middle, end, late, more)

  claim program.reaches(end, text + more)

  spelling.paths_join(program.stop_before(0), early.stops, late.stops, program.plunge_ending())
  prove program.cuts(0, end, Route { stops: early.stops + late.stops }, text + more)
}
