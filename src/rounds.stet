// Makes a program's pieces a round at a time, on all cores. The buffers are used over and over,
// since a page of new memory costs about as much as the lines that fill it.
import parallel
import ./gcode { Program }

type Piece { buffer: List<u8> = [], size: Size = 0 }

// One core is left to write, and that can't keep up with many more than this.
pub fn pieces_per_round(core_count: Int) -> Size { (core_count - 1).clamp(3, 15) }

// Passes each piece to `write` in order, while the other cores make the next round. `write` isn't
// allowed to wait, so `between_rounds` is for anything that has to.
pub fn write_overlapped<E>(
  program: Program,
  round_size: Size,
  write: nonblocking fn([u8]) fails E,
  between_rounds: fn() fails E,
) {
  var ready = List.filled(round_size, Piece {}), next = List.filled(round_size, Piece {})
  make_round(program, 0, edit ready)
  for first in 0..program.piece_count() by round_size {
    _ = parallel.both_complete(
      () => for piece in ready { write(piece.buffer[..piece.size]) },
      () => make_round(program, first + round_size, edit next),
    )

    between_rounds()
    swap(edit ready, edit next)
  }
}

// The same for a `write` that may wait. Nothing is made while it runs.
pub fn write_in_turns<E>(program: Program, round_size: Size, write: fn([u8]) fails E) {
  var pieces = List.filled(round_size, Piece {})
  for first in 0..program.piece_count() by round_size {
    make_round(program, first, edit pieces)
    for piece in pieces { write(piece.buffer[..piece.size]) }
  }
}

// Any pieces past the program's end are empty.
fn make_round(program: Program, first: Size, edit pieces: [Piece]) {
  count = (program.piece_count() - first).clamp(0, pieces.size)
  for edit piece in pieces[count..] { piece.size = 0 }
  pieces[..count].parallel_each((index, edit piece) => {
    piece.size = program.make_piece(first + index, edit piece.buffer)
  })
}
