// The text of the cutting moves, which is nearly all of the G-code. It's put together from tables,
// several characters at a time. A store may write past the end of its word, since the next one
// overwrites that.
part proofs/listing

import ./moves { Stop }
import ./raster { Direction }
import ./spelling
import ./toolpath { Row }
import ./units { Microns, Packed }

// `at` is where the moves so far have left the cutter. `buffer` has spare room after `size`.
pub type Listing {
  buffer: List<u8>,
  pub readonly size: Size,
  pub readonly at: Stop,
  pub readonly plunge_ending: Text,
}
  claim @size <= @buffer.size

pub fn Listing.new(take buffer: List<u8>, start: Stop, feed: Int, plunge_feed: Int) -> Listing {
  claim result.text().is_empty() and result.at == start
  claim result.plunge_ending.bytes == spelling.slow_ending(feed, plunge_feed)

  Listing { buffer, size: 0, at: start, plunge_ending: " F{plunge_feed}\nG1 F{feed}" }
}

pub fn Listing.into_buffer(take self) -> List<u8> {
  claim @size <= result.size and result[..@size] == @text()

  take @buffer
}

pub spec fn Listing.text(self) -> [u8] { @buffer[..@size] }

// A line such as "G1 X-10000.000 Z-10000.000" fits in this, with what its last store spills.
const line_room = 48

pub fn Listing.reserve(edit self, stop_count: Size) {
  @buffer.reserve_exact(max(stop_count * 24 + 16_384 - @buffer.size, 0))
}

// Adds lines that leave the cutter where it's taken to be.
pub fn Listing.add_text(edit self, text: Str) {
  claim @text() == (old self).text() + text.bytes
  claim @at == old @at and @plunge_ending == old @plunge_ending

  @buffer.grow_to(@size + text.size, 0)
  @buffer[@size..][..text.size].copy_from(text)
  @size += text.size
}

// Adds lines that take the cutter to `to`.
pub fn Listing.add_jump(edit self, text: Str, to: Stop) {
  @add_text(text)
  @at = to
}

// Passes the text so far to `write`, and starts again with the same buffer.
pub fn Listing.write_out<E>(edit self, write: fn([u8]) fails E) {
  write(@buffer[..@size])
  @size = 0
}

// Moves to a stop, by way of its detour if it has one. It adds nothing if the cutter is there.
pub fn Listing.add_stop(edit self, to: Stop) {
  claim @text() == (old self).text() + spelling.lines(old @at, to, @plunge_ending)
  claim @at == to and @plunge_ending == old @plunge_ending

  if moves.detour(@at, to) is some(corner) { @add_move(corner) }
  @add_move(to)
}

pub fn Listing.add_stops(edit self, stops: [Stop]) {
  claim @has_added(old self, stops, stops.size)

  for stop in stops { @add_stop(stop) }
}

// Names only the axes that move.
fn Listing.add_move(edit self, to: Stop) {
  claim @text() == (old self).text() + spelling.line(old @at, to, @plunge_ending)
  claim @at == to and @plunge_ending == old @plunge_ending

  if to == @at { return }
  @buffer.grow_to(@size + line_room + @plunge_ending.size, 0)
  @buffer[@size..][..2].copy_from("G1")
  var end = @size + 2
  if to.x != @at.x { end = put_word(edit @buffer, end, 'X', to.x) }
  if to.y != @at.y { end = put_word(edit @buffer, end, 'Y', to.y) }
  if to.z != @at.z { end = put_word(edit @buffer, end, 'Z', to.z) }
  if to.x == @at.x and to.y == @at.y and to.z < @at.z {
    @buffer[end..][..@plunge_ending.size].copy_from(@plunge_ending)
    end += @plunge_ending.size
  }

  @buffer[end] = '\n'
  (@size, @at) = (end + 1, to)
}

// Every pass names the same columns, so the start of each line is made once, as in "G1 X12.300".
pub type Columns { pub readonly xs: List<Packed>, labels: List<Label> }
  claim @labels.size == @xs.size and every i in 0..@xs.size { @labels[i].names(@xs[i]) }
  claim every i in 1..@xs.size { @xs[i - 1] < @xs[i] }

type Label { text: [u8; 16], size: LabelSize }
type LabelSize = u8 where it <= 16

spec fn Label.names(self, x: Int) -> Bool {
  opaque

  @text[..@size] == "G1".bytes + spelling.word('X', x)
}

pub fn Columns.new(xs: [Microns]) -> Columns {
  require every i in 1..xs.size { xs[i - 1] < xs[i] }

  claim result.xs.size == xs.size and every i in 0..xs.size { result.xs[i] == xs[i] }

  Columns { xs: xs.map(x => i32(x)), labels: xs.map(Label.new) }
}

inline fn Label.new(x: Microns) -> Label {
  claim result.names(x)

  var line = [u8(0); line_room]
  line[..2].copy_from("G1")
  var label = Label { text: [0; 16], size: u8(put_word(edit line, 2, 'X', x)) }
  label.text.copy_from(line[..16])
  label
}

// A row's stops, in the order that they're cut.
pub spec fn Columns.stops(self, row: Row) -> [Stop] {
  opaque

  require row.first_column + row.heights.size <= @xs.size

  claim result.size == row.heights.size
  claim every n in 0..result.size { result[n] == @stop(row, n) }

  range_list(0, row.heights.size).map(n => @stop(row, n))
}

pub spec fn Columns.stop(self, row: Row, n: Int) -> Stop {
  at = row.place(n)
  Stop { x: @xs.get(row.first_column + at) else 0, y: row.y, z: row.heights.get(at) else 0 }
}

const block_size = 128

// Adds the same as `add_stop` would for each of the row's stops.
pub fn Listing.add_row(edit self, row: Row, columns: Columns) {
  require 0 < row.heights.size <= columns.xs.size - row.first_column

  claim @text() == (old self).text() + spelling.path(old @at, columns.stops(row), @plunge_ending)
  claim @at == columns.stops(row).last() and @plunge_ending == old @plunge_ending

  start = if row.direction == 1 { 0 } else { row.heights.size - 1 }
  proof spelling.one_more_stop(@at, columns.stops(row), 0, @plunge_ending)
  @add_stop(Stop { x: columns.xs[row.first_column + start], y: row.y, z: row.heights[start] })

  var endings = Endings {}, done = 1
  while done < row.heights.size {
    // The text so far is that of the row's first stops, and the cutter is at the last of them.
    invariant @has_added(old self, columns.stops(row), done)

    size = min(block_size, row.heights.size - done)
    @add_block(row, columns, done, size, edit endings, proof_only(old self))
    done += size
  }
}

// Since it was `earlier`, the listing has gone through the first `count` of the stops.
pub spec fn Listing.has_added(self, earlier: Listing, stops: [Stop], count: Int) -> Bool {
  0 <= count <= stops.size
    and @text() == earlier.text() + spelling.path(earlier.at, stops[..count], earlier.plunge_ending)
    and @at == (if count == 0 { earlier.at } else { stops[count - 1] })
    and @plunge_ending == earlier.plunge_ending
}

// Adds `size` more of a row's stops, after the first `done`.
inline fn Listing.add_block(
  edit self,
  row: Row,
  columns: Columns,
  done: Size,
  size: Size,
  edit endings: Endings,
  before_row: ProofOnly<Listing>,
) {
  proved require row.first_column + row.heights.size <= columns.xs.size
  proved require 1 <= done and 1 <= size <= block_size and done + size <= row.heights.size
  proved require @has_added(before_row, columns.stops(row), done)

  claim @has_added(before_row, columns.stops(row), done + size)

  (count, direction, zs) = (row.heights.size, row.direction, row.heights)
  xs = columns.xs[row.first_column..][..count]
  first = if direction == 1 { done } else { count - done - size }
  before = first - direction
  labels = columns.labels[row.first_column + first..][..size]
  endings.fill(xs[before..][..size], zs[before..][..size], xs[first..][..size], zs[first..][..size])

  start = if direction == 1 { 0 } else { size - 1 }
  spec stops = columns.stops(row)
  spec ending = before_row.plunge_ending.bytes
  prove every n in 0..size {
    is_ready(
      labels,
      endings,
      ahead(start, direction, n),
      spelling.lines(stops[done + n - 1], stops[done + n], ending),
    )
  } by {
    spec i = ahead(start, direction, n)
    line_is_ready(labels, endings, i, stops[done + n - 1], stops[done + n], ending)
  }

  var next = start
  while 0 <= next < size {
    invariant 0 <= steps(start, direction, next) <= size
    invariant @has_added(before_row, stops, done + steps(start, direction, next))

    spec from = steps(start, direction, next)
    next = @add_straight_moves(labels, endings, next, direction)
    proof straight_moves_follow(
      labels,
      endings,
      start,
      direction,
      from,
      steps(start, direction, next),
      before_row.at,
      stops,
      done,
      ending,
    )
    @at = Stop { x: xs[before + next], y: row.y, z: zs[before + next] }
    prove @has_added(before_row, stops, done + steps(start, direction, next))
    if 0 <= next < size {
      proof spelling.one_more_stop(
        before_row.at,
        stops,
        done + steps(start, direction, next),
        ending,
      )
      @add_stop(Stop { x: xs[first + next], y: row.y, z: zs[first + next] })
      next += direction
    }
  }
}

// What follows the label in each of a block of lines, as indexes into `heads` and `tails`.
type Endings {
  heads: [u32; block_size] = [0; block_size],
  tails: [u32; block_size] = [0; block_size],
}

simd fn Endings.fill(edit self, from_xs: [Packed], from_zs: [Packed], xs: [Packed], zs: [Packed]) {
  require from_xs.size == zs.size, from_zs.size == zs.size, xs.size == zs.size
  require zs.size <= block_size

  claim every i in 0..zs.size { @fit(i, from_xs[i], from_zs[i], xs[i], zs[i]) }

  for i in 0..zs.size {
    is_level = zs[i] == from_zs[i]
    tail = if is_level { line_break } else { tail_of(zs[i]) }
    @heads[i] = if is_level { no_head } else { head_of(zs[i]) }
    @tails[i] = if moves.is_steep(from_xs[i], from_zs[i], xs[i], zs[i]) { no_tail } else { tail }
  }
}

// Goes on from `start`, and returns the first line that's steep or is outside the block.
fn Listing.add_straight_moves(
  edit self,
  labels: [Label],
  endings: Endings,
  start: Size,
  direction: Direction,
) -> Int {
  require labels.size <= block_size
  proved require start < labels.size

  claim -1 <= result <= labels.size and steps(start, direction, result) >= 0
  claim @text()
    == (old self).text()
      + straight_lines(labels, endings, start, direction, steps(start, direction, result))
  claim every i in 0..labels.size {
    if 0 <= steps(start, direction, i) < steps(start, direction, result) {
      endings.tails[i] != no_tail
    }
  }

  claim @plunge_ending == old @plunge_ending

  @buffer.grow_to(@size + labels.size * line_room, 0)
  edit out = @buffer[..]
  var end = @size, next: Int = start
  while 0 <= next < labels.size and endings.tails[next] != no_tail {
    invariant -1 <= next <= labels.size
      and steps(start, direction, next) >= 0
      and 0 <= end <= out.size
    invariant out[..end]
      == (old self).text()
        + straight_lines(labels, endings, start, direction, steps(start, direction, next))
    invariant every i in 0..labels.size {
      if 0 <= steps(start, direction, i) < steps(start, direction, next) {
        endings.tails[i] != no_tail
      }
    }

    (label, head, tail) =
      (labels[next], heads.chunks[endings.heads[next]], tails.chunks[endings.tails[next]])
    out.prefetch(end + 1024)  // Another core read it last, to write it out.
    end = put_line(edit out, end, label, head, tail)
    next += direction
  }

  @size = end
  next
}

inline fn put_line(edit out: [u8], start: Size, label: Label, head: Chunk, tail: Chunk) -> Size {
  claim start <= result <= out.size and out.size == old out.size
  claim out[..result]
    == (old out)[..start] + (label.text[..label.size] + text_of(head) + text_of(tail))

  edit line = out[start..][..line_room]
  line[..16].copy_from(label.text)
  start + put_chunk(edit line, put_chunk(edit line, label.size, head), tail)
}

// Stores a word such as " Z-1.250" at `start`, and returns where it ends.
inline fn put_word(edit out: [u8], start: Size, axis: u8, length: Microns) -> Size {
  claim start <= result <= out.size and out.size == old out.size
  claim out[..result] == (old out)[..start] + spelling.word(axis, length)

  proof tables_spell(i32(length), axis)
  middle = put_chunk(edit out, start, heads.chunks[head_of(i32(length))])
  out[start + 1] = axis
  put_chunk(edit out, middle, tails.chunks[tail_of(i32(length))]) - 1
}

// Up to seven characters, from the lowest byte up, with their count in the top three bits.
type Chunk = u64

spec fn text_of(chunk: Chunk) -> [u8] {
  opaque

  chunk.le_bytes()[..Int(chunk >> 61)]
}

inline fn put_chunk(edit out: [u8], at: Size, chunk: Chunk) -> Size {
  claim result == at + text_of(chunk).size and result <= out.size and out.size == old out.size
  claim out[..result] == (old out)[..at] + text_of(chunk)

  out.store_le64(at, chunk)
  at + Int(chunk >> 61)
}

fn chunk_of(text: [u8]) -> Chunk {
  require text.size <= 7

  claim text_of(result) == text

  text.load_le64_padded() | (u64(text.size) << 61)
}

// A word is split at its whole centimeters, into a head such as " Z-1" and a tail such as
// "2.345\n".
inline fn head_of(length: Packed) -> u32 {
  u32(length.abs()) / 10_000 * 2 + if length < 0 { 1 } else { 0 }
}

inline fn tail_of(length: Packed) -> u32 { u32(length.abs()) % 10_000 }

// A level move has no head, and only a line break for its tail. A steep one has no tail, since it's
// left to `add_stop`.
const no_head = 2 * 2001
const line_break = 10_000
const no_tail = 10_001

type Heads { chunks: List<Chunk> }
  claim @chunks.size == no_head + 1 and text_of(@chunks[no_head]).is_empty()
  claim every index in 0..no_head { text_of(@chunks[index]) == head_text(index) }

type Tails { chunks: List<Chunk> }
  claim @chunks.size == no_tail + 1 and text_of(@chunks[line_break]) == ['\n']
  claim every index in 0..line_break { text_of(@chunks[index]) == tail_text(index) }

const heads = Heads.new()
const tails = Tails.new()

fn Heads.new() -> Heads {
  Heads { chunks: List.filled_by(no_head, index => head_chunk(index)) + [chunk_of("")] }
}

fn Tails.new() -> Tails {
  Tails {
    chunks: List.filled_by(line_break, index => tail_chunk(index)) + [chunk_of("\n"), chunk_of("")],
  }
}

fn head_chunk(index: Size) -> Chunk {
  claim text_of(result) == head_text(index)

  sign = if index % 2 == 1 { "-" } else { "" }
  chunk_of(if index < 2 { " Z{sign}" } else { " Z{sign}{index / 2}" })
}

fn tail_chunk(index: Size) -> Chunk {
  claim text_of(result) == tail_text(index)

  (whole, part) = (index / 1000, index % 1000)
  chunk_of([
    last_digit(whole),
    '.',
    last_digit(part / 100),
    last_digit(part / 10),
    last_digit(part),
    '\n',
  ])
}

fn last_digit(number: Size) -> u8 { '0' + u8(number % 10) }
