// The text of the cutting moves, which is nearly all of the G-code. It's put together from tables,
// several characters at a time. A store may write past the end of its word, since the next one
// overwrites that.
import ./moves { Stop }
import ./plan { Row }
import ./raster { Direction }
import ./spelling
import ./units { Microns, Packed }

// `at` is where the moves so far have left the cutter. `buffer` has spare room after `size`.
pub type Listing {
  buffer: List<u8>,
  pub readonly size: Size,
  pub readonly at: Stop,
  pub readonly plunge_ending: Text,
}
  claim @size <= @buffer.size

pub fn Listing.new(take buffer: List<u8>, start: Stop, feed: Int, plunge_feed: Int) -> Listing {
  Listing { buffer, size: 0, at: start, plunge_ending: " F{plunge_feed}\nG1 F{feed}" }
}

pub fn Listing.into_buffer(take self) -> List<u8> { take @buffer }

pub spec fn Listing.text(self) -> [u8] { @buffer[..@size] }

// A line such as "G1 X-10000.000 Z-10000.000" fits in this, with what its last store spills.
const line_room = 48

pub fn Listing.reserve(edit self, stop_count: Size) {
  @buffer.reserve_exact(max(stop_count * 24 + 16_384 - @buffer.size, 0))
}

// Adds lines that leave the cutter where it's taken to be.
pub fn Listing.add_text(edit self, text: Str) {
  claim @text() == (old self).text() + text.bytes
  claim @at == old @at and @plunge_ending == old @plunge_ending

  @buffer.grow_to(@size + text.size, 0)
  @buffer[@size..][..text.size].copy_from(text)
  @size += text.size
}

// Moves to a stop, by way of its detour if it has one. It adds nothing if the cutter is there.
pub fn Listing.add_stop(edit self, to: Stop) {
  claim @text() == (old self).text() + spelling.lines(old @at, to, @plunge_ending)
  claim @at == to and @plunge_ending == old @plunge_ending

  if moves.detour(@at, to) is some(corner) { @add_move(corner) }
  @add_move(to)
}

// Names only the axes that move.
fn Listing.add_move(edit self, to: Stop) {
  claim @text() == (old self).text() + spelling.line(old @at, to, @plunge_ending)
  claim @at == to and @plunge_ending == old @plunge_ending

  if to == @at { return }
  @buffer.grow_to(@size + line_room + @plunge_ending.size, 0)
  @buffer[@size..][..2].copy_from("G1")
  var end = @size + 2
  if to.x != @at.x { end = put_word(edit @buffer, end, 'X', to.x) }
  if to.y != @at.y { end = put_word(edit @buffer, end, 'Y', to.y) }
  if to.z != @at.z { end = put_word(edit @buffer, end, 'Z', to.z) }
  if to.x == @at.x and to.y == @at.y and to.z < @at.z {
    @buffer[end..][..@plunge_ending.size].copy_from(@plunge_ending)
    end += @plunge_ending.size
  }

  @buffer[end] = '\n'
  (@size, @at) = (end + 1, to)
}

// Every pass names the same columns, so the start of each line is made once, as in "G1 X12.300".
pub type Columns { xs: List<Packed>, labels: List<Label> }
type Label { text: [u8; 16], size: LabelSize }
type LabelSize = u8 where it <= 16

pub fn Columns.new(xs: [Microns]) -> Columns {
  var line = [u8(0); line_room]
  line[..2].copy_from("G1")
  labels = xs.map(x => {
    var label = Label { text: [0; 16], size: u8(put_word(edit line, 2, 'X', x)) }
    label.text.copy_from(line[..16])
    label
  })

  Columns { xs: xs.map(x => i32(x)), labels }
}

const block_size = 128

// Adds the same as `add_stop` would for each of the row's stops. No two columns have the same x.
pub fn Listing.add_row(edit self, row: Row, columns: Columns) {
  (count, direction, zs) = (row.heights.size, row.direction, row.heights)
  xs = columns.xs[row.first_column..][..count]
  labels = columns.labels[row.first_column..][..count]
  start = if direction == 1 { 0 } else { count - 1 }
  @add_stop(Stop { x: xs[start], y: row.y, z: zs[start] })

  var endings = Endings {}
  for done in 1..count by block_size {
    size = min(block_size, count - done)
    first = if direction == 1 { done } else { count - done - size }
    before = first - direction
    endings.fill(
      xs[before..][..size],
      zs[before..][..size],
      xs[first..][..size],
      zs[first..][..size],
    )

    var next = if direction == 1 { 0 } else { size - 1 }
    while 0 <= next < size {
      next = @add_straight_moves(labels[first..][..size], endings, next, direction)
      @at = Stop { x: xs[before + next], y: row.y, z: zs[before + next] }
      if 0 <= next < size {
        @add_stop(Stop { x: xs[first + next], y: row.y, z: zs[first + next] })
        next += direction
      }
    }
  }
}

// What follows the label in each of a block of lines, as indexes into `heads` and `tails`.
type Endings {
  heads: [u32; block_size] = [0; block_size],
  tails: [u32; block_size] = [0; block_size],
}

simd fn Endings.fill(edit self, from_xs: [Packed], from_zs: [Packed], xs: [Packed], zs: [Packed]) {
  require from_xs.size == zs.size, from_zs.size == zs.size, xs.size == zs.size
  require zs.size <= block_size

  for i in 0..zs.size {
    is_level = zs[i] == from_zs[i]
    tail = if is_level { line_break } else { tail_of(zs[i]) }
    @heads[i] = if is_level { no_head } else { head_of(zs[i]) }
    @tails[i] = if moves.is_steep(from_xs[i], from_zs[i], xs[i], zs[i]) { no_tail } else { tail }
  }
}

// Goes on from `start`, and returns the first line that's steep or is outside the block.
fn Listing.add_straight_moves(
  edit self,
  labels: [Label],
  endings: Endings,
  start: Size,
  direction: Direction,
) -> Int {
  require labels.size <= block_size

  @buffer.grow_to(@size + labels.size * line_room, 0)
  edit out = @buffer[..]
  var end = @size, next: Int = start
  while 0 <= next < labels.size and endings.tails[next] != no_tail {
    (label, head, tail) =
      (labels[next], heads.chunks[endings.heads[next]], tails.chunks[endings.tails[next]])
    out.prefetch(end + 1024)  // Another core read it last, to write it out.
    edit line = out[end..][..line_room]
    line[..16].copy_from(label.text)
    end += put_chunk(edit line, put_chunk(edit line, label.size, head), tail)
    next += direction
  }

  @size = end
  next
}

// Stores a word such as " Z-1.250" at `start`, and returns where it ends.
inline fn put_word(edit out: [u8], start: Size, axis: u8, length: Microns) -> Size {
  claim start <= result <= out.size and out.size == old out.size
  claim out[..result] == (old out)[..start] + spelling.word(axis, length)

  proof tables_spell(i32(length), axis)
  middle = put_chunk(edit out, start, heads.chunks[head_of(i32(length))])
  out[start + 1] = axis
  put_chunk(edit out, middle, tails.chunks[tail_of(i32(length))]) - 1
}

// Up to seven characters, from the lowest byte up, with their count in the top three bits.
type Chunk = u64

spec fn text_of(chunk: Chunk) -> [u8] {
  opaque

  chunk.le_bytes()[..Int(chunk >> 61)]
}

inline fn put_chunk(edit out: [u8], at: Size, chunk: Chunk) -> Size {
  claim result == at + text_of(chunk).size and result <= out.size and out.size == old out.size
  claim out[..result] == (old out)[..at] + text_of(chunk)

  out.store_le64(at, chunk)
  at + Int(chunk >> 61)
}

fn chunk_of(text: [u8]) -> Chunk {
  require text.size <= 7

  claim text_of(result) == text

  characters = text.load_le64_padded()
  chunk = characters | (u64(text.size) << 61)
  prove u8.wrap(characters >> 56) == 0
  prove chunk >> 61 == text.size
  prove every k in 0..7 { u8.wrap(chunk >> (8 * k)) == u8.wrap(characters >> (8 * k)) }
  chunk
}

// A word is split at its whole centimeters, into a head such as " Z-1" and a tail such as
// "2.345\n".
inline fn head_of(length: Packed) -> u32 {
  u32(length.abs()) / 10_000 * 2 + if length < 0 { 1 } else { 0 }
}

inline fn tail_of(length: Packed) -> u32 { u32(length.abs()) % 10_000 }

// A level move has no head, and only a line break for its tail. A steep one has no tail, since it's
// left to `add_stop`.
const no_head = 2 * 2001
const line_break = 10_000
const no_tail = 10_001

type Heads { chunks: List<Chunk> }
  claim @chunks.size == no_head + 1 and text_of(@chunks[no_head]).is_empty()
  claim every index in 0..no_head { text_of(@chunks[index]) == head_text(index) }

type Tails { chunks: List<Chunk> }
  claim @chunks.size == no_tail + 1 and text_of(@chunks[line_break]) == ['\n']
  claim every index in 0..line_break { text_of(@chunks[index]) == tail_text(index) }

const heads = Heads.new()
const tails = Tails.new()

fn Heads.new() -> Heads {
  Heads { chunks: List.filled_by(no_head, index => head_chunk(index)) + [chunk_of("")] }
}

fn Tails.new() -> Tails {
  Tails {
    chunks: List.filled_by(line_break, index => tail_chunk(index)) + [chunk_of("\n"), chunk_of("")],
  }
}

fn head_chunk(index: Size) -> Chunk {
  claim text_of(result) == head_text(index)

  sign = if index % 2 == 1 { "-" } else { "" }
  chunk_of(if index < 2 { " Z{sign}" } else { " Z{sign}{index / 2}" })
}

fn tail_chunk(index: Size) -> Chunk {
  claim text_of(result) == tail_text(index)

  (whole, part) = (index / 1000, index % 1000)
  chunk_of([
    last_digit(whole),
    '.',
    last_digit(part / 100),
    last_digit(part / 10),
    last_digit(part),
    '\n',
  ])
}

fn last_digit(number: Size) -> u8 { '0' + u8(number % 10) }

spec fn head_text(index: Int) -> [u8] {
  [' ', 'Z']
    + spelling.sign(index % 2 == 1)
    + if index < 2 { [] } else { signed_decimal(index / 2) }
}

spec fn tail_text(index: Int) -> [u8] {
  [spelling.digit(index / 1000)] + spelling.decimals(index % 1000) + ['\n']
}

proof fn tables_spell(length: Packed, axis: u8) {
  claim head_of(length) < no_head and tail_of(length) < line_break
  claim head_text(head_of(length)).with_item_at(1, axis) + tail_text(tail_of(length))
    == spelling.word(axis, length) + ['\n']

  size = Int(length).abs()
  prove head_of(length) / 2 == size / 10_000 and (head_of(length) % 2 == 1) == (length < 0)
  prove tail_of(length) % 1000 == size % 1000 and tail_of(length) / 1000 == size / 1000 % 10
  prove size / 1000 / 10 == size / 10_000
  prove signed_decimal(size / 1000)
    == (if size < 10_000 { [] } else { signed_decimal(size / 10_000) })
      + [spelling.digit(size / 1000 % 10)]
}
