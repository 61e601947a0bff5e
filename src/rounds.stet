// Makes a program's pieces a round at a time, on all cores. The buffers are used over and over,
// since a page of new memory costs about as much as the lines that fill it.
import parallel
import ./gcode { Program }

type Piece { buffer: List<u8> = [], size: Size = 0 }

// One core is left to write, and that can't keep up with many more than this.
pub fn pieces_per_round(core_count: Int) -> Size { (core_count - 1).clamp(3, 15) }

// Passes each piece to `write` in order, while the other cores make the next round. `write` isn't
// allowed to wait, so `between_rounds` is for anything that has to.
pub fn write_overlapped<E>(
  program: Program,
  round_size: Size,
  write: nonblocking fn([u8]) fails E,
  between_rounds: fn() fails E,
) {
  require round_size > 0

  var ready = List.filled(round_size, Piece {}), next = List.filled(round_size, Piece {})
  var written: Size = 0
  make_round(program, 0, edit ready)
  while written < program.piece_count() {
    invariant ready.size == round_size and next.size == round_size
    invariant is_round(program, written, ready)

    following = written + round_size
    _ = parallel.both_complete(
      () => write_round(program, ready, edit written, write),
      () => make_round(program, following, edit next),
    )

    between_rounds()
    swap(edit ready, edit next)
  }
}

// The same for a `write` that may wait. Nothing is made while it runs.
pub fn write_in_turns<E>(program: Program, round_size: Size, write: fn([u8]) fails E) {
  require round_size > 0

  var pieces = List.filled(round_size, Piece {}), written: Size = 0
  while written < program.piece_count() {
    make_round(program, written, edit pieces)
    write_round(program, pieces, edit written, write)
  }
}

// `written` counts the program's pieces that have been written.
fn write_round<E>(program: Program, pieces: [Piece], edit written: Size, write: fn([u8]) fails E) {
  proved require written <= program.piece_count() and is_round(program, written, pieces)

  // Each write is of the piece that comes next.
  claim before send(text, _) { program.is_piece(old written + send.calls.size, text) }
  claim if succeeds {
    written == old written + send.calls.size
      and written == min(old written + pieces.size, program.piece_count())
  }

  count = min(pieces.size, program.piece_count() - written)
  for done, piece in pieces[..count] {
    invariant send.calls.size == done

    send(piece.buffer[..piece.size], write)
  }

  written += count
}

// A claim can't name a parameter's calls, so every write goes through here.
fn send<E>(text: [u8], write: fn([u8]) fails E) { write(text) }

spec fn is_round(program: Program, first: Size, pieces: [Piece]) -> Bool {
  every index in 0..min(pieces.size, program.piece_count() - first) {
    pieces[index].is_made(program, first + index)
  }
}

spec fn Piece.is_made(self, program: Program, index: Int) -> Bool {
  0 <= index < program.piece_count()
    and @size <= @buffer.size
    and program.is_piece(index, @buffer[..@size])
}

// Any pieces past the program's end are left as they were.
fn make_round(program: Program, first: Size, edit pieces: [Piece]) {
  claim is_round(program, first, pieces)

  count = (program.piece_count() - first).clamp(0, pieces.size)
  pieces[..count].parallel_each((index, edit piece) => {
    invariant every i in 0..index { pieces[i].is_made(program, first + i) }

    piece.size = program.make_piece(first + index, edit piece.buffer)
  })
}
