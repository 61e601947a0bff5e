// Makes a program's pieces a round at a time, on all cores. The buffers are used over and over,
// since a page of new memory costs about as much as the lines that fill it.
import parallel
import ./plan_gcode { Program }

type Piece { buffer: List<u8> = [], size: Size = 0 }

// The program's pieces from `first` on. Any that are past its end hold nothing of use.
type Round { program: read Program, first: Size, pieces: List<Piece> }
  claim is_round(@program, @first, @pieces)

// One core is left to write, and that can't keep up with many more than this.
pub fn pieces_per_round(core_count: Int) -> Size { (core_count - 1).clamp(3, 15) }

// Passes each piece to `write` in order, while the other cores make the next round. `write` isn't
// allowed to wait, so `between_rounds` is for anything that has to.
pub fn write_overlapped<E>(
  program: Program,
  round_size: Size,
  write: nonblocking fn([u8]) fails E,
  between_rounds: fn() fails E,
) {
  require round_size > 0

  var ready = Round(program, round_size), next = Round(program, round_size), written: Size = 0
  ready.make(0)
  while written < program.piece_count() {
    _ = parallel.both_complete(
      () => ready.write_out(edit written, write),
      () => next.make(ready.first + round_size),
    )

    between_rounds()
    swap(edit ready, edit next)
  }
}

// The same for a `write` that may wait. Nothing is made while it runs.
pub fn write_in_turns<E>(program: Program, round_size: Size, write: fn([u8]) fails E) {
  require round_size > 0

  var round = Round(program, round_size), written: Size = 0
  while written < program.piece_count() {
    round.make(written)
    round.write_out(edit written, write)
  }
}

// It starts at the program's end, where there's nothing to make.
fn Round.new(program: Program, size: Size) -> Round {
  Round { program, first: program.piece_count(), pieces: List.filled(size, Piece {}) }
}

fn Round.make(edit self, first: Size) {
  @first = first
  make_pieces(@program, first, edit @pieces)
}

// `written` counts the program's pieces that have been written.
fn Round.write_out<E>(self, edit written: Size, write: fn([u8]) fails E) {
  require written == @first, written < @program.piece_count()

  // Each write is of the piece that comes next.
  claim before send(text, _) { @program.is_piece(old written + send.calls.size, text) }
  claim if succeeds { written == old written + send.calls.size }

  count = min(@pieces.size, @program.piece_count() - written)
  for done, piece in @pieces[..count] {
    invariant send.calls.size == done

    send(piece.buffer[..piece.size], write)
  }

  written += count
}

// A claim can't name a parameter's calls, so every write goes through here.
fn send<E>(text: [u8], write: fn([u8]) fails E) { write(text) }

spec fn is_round(program: Program, first: Size, pieces: [Piece]) -> Bool {
  every index in 0..min(pieces.size, program.piece_count() - first) {
    pieces[index].is_made(program, first + index)
  }
}

spec fn Piece.is_made(self, program: Program, index: Int) -> Bool {
  0 <= index < program.piece_count()
    and @size <= @buffer.size
    and program.is_piece(index, @buffer[..@size])
}

fn make_pieces(program: Program, first: Size, edit pieces: [Piece]) {
  claim is_round(program, first, pieces)

  count = (program.piece_count() - first).clamp(0, pieces.size)
  pieces[..count].parallel_each((index, edit piece) => {
    piece.size = program.make_piece(first + index, edit piece.buffer)
  })
}
