// The text of the cutting moves, which is nearly all of the G-code. It's put together from tables,
// several characters at a time. A store may write past the end of its word, since the next one
// overwrites that.
import ./moves { Stop }
import ./plan { Row }
import ./raster { Direction }
import ./units { Microns, Packed }

// `at` is where the moves so far have left the cutter. `buffer` has spare room after `size`.
pub type Listing { buffer: List<u8>, pub readonly size: Size, at: Stop, plunge_ending: Text }

pub fn Listing.new(take buffer: List<u8>, start: Stop, feed: Int, plunge_feed: Int) -> Listing {
  Listing { buffer, size: 0, at: start, plunge_ending: " F{plunge_feed}\nG1 F{feed}" }
}

pub fn Listing.into_buffer(take self) -> List<u8> { take @buffer }

// A line such as "G1 X-10000.000 Z-10000.000" fits in this, with what its last store spills.
const line_room = 48

pub fn Listing.reserve(edit self, stop_count: Size) {
  @buffer.reserve_exact(max(stop_count * 24 + 16_384 - @buffer.size, 0))
}

// Adds lines that leave the cutter where it's taken to be.
pub fn Listing.add_text(edit self, text: Str) {
  @buffer.grow_to(@size + text.size, 0)
  @buffer[@size..][..text.size].copy_from(text)
  @size += text.size
}

// Moves to a stop, by way of its detour if it has one. It adds nothing if the cutter is there.
pub fn Listing.add_stop(edit self, to: Stop) {
  if moves.detour(@at, to) is some(corner) { @add_move(corner) }
  @add_move(to)
}

// Names only the axes that move.
fn Listing.add_move(edit self, to: Stop) {
  if to == @at { return }
  @buffer.grow_to(@size + line_room + @plunge_ending.size, 0)
  @buffer[@size..][..2].copy_from("G1")
  var end = @size + 2
  if to.x != @at.x { end = put_word(edit @buffer, end, 'X', to.x) }
  if to.y != @at.y { end = put_word(edit @buffer, end, 'Y', to.y) }
  if to.z != @at.z { end = put_word(edit @buffer, end, 'Z', to.z) }
  if to.x == @at.x and to.y == @at.y and to.z < @at.z {
    @buffer[end..][..@plunge_ending.size].copy_from(@plunge_ending)
    end += @plunge_ending.size
  }

  @buffer[end] = '\n'
  (@size, @at) = (end + 1, to)
}

// Every pass names the same columns, so the start of each line is made once, as in "G1 X12.300".
pub type Columns { xs: List<Packed>, labels: List<Label> }
type Label { text: [u8; 16], size: LabelSize }
type LabelSize = u8 where it <= 16

pub fn Columns.new(xs: [Microns]) -> Columns {
  var line = [u8(0); line_room]
  line[..2].copy_from("G1")
  labels = xs.map(x => {
    var label = Label { text: [0; 16], size: u8(put_word(edit line, 2, 'X', x)) }
    label.text.copy_from(line[..16])
    label
  })

  Columns { xs: xs.map(x => i32(x)), labels }
}

const block_size = 128

// Adds the same as `add_stop` would for each of the row's stops. No two columns have the same x.
pub fn Listing.add_row(edit self, row: Row, columns: Columns) {
  (count, direction, zs) = (row.heights.size, row.direction, row.heights)
  xs = columns.xs[row.first_column..][..count]
  labels = columns.labels[row.first_column..][..count]
  start = if direction == 1 { 0 } else { count - 1 }
  @add_stop(Stop { x: xs[start], y: row.y, z: zs[start] })

  var endings = Endings {}
  for done in 1..count by block_size {
    size = min(block_size, count - done)
    first = if direction == 1 { done } else { count - done - size }
    before = first - direction
    endings.fill(
      xs[before..][..size],
      zs[before..][..size],
      xs[first..][..size],
      zs[first..][..size],
    )

    var next = if direction == 1 { 0 } else { size - 1 }
    while 0 <= next < size {
      next = @add_straight_moves(labels[first..][..size], endings, next, direction)
      @at = Stop { x: xs[before + next], y: row.y, z: zs[before + next] }
      if 0 <= next < size {
        @add_stop(Stop { x: xs[first + next], y: row.y, z: zs[first + next] })
        next += direction
      }
    }
  }
}

// What follows the label in each of a block of lines, as indexes into `heads` and `tails`.
type Endings {
  heads: [u32; block_size] = [0; block_size],
  tails: [u32; block_size] = [0; block_size],
}

simd fn Endings.fill(edit self, from_xs: [Packed], from_zs: [Packed], xs: [Packed], zs: [Packed]) {
  require from_xs.size == zs.size, from_zs.size == zs.size, xs.size == zs.size
  require zs.size <= block_size

  for i in 0..zs.size {
    is_level = zs[i] == from_zs[i]
    tail = if is_level { line_break } else { tail_of(zs[i]) }
    @heads[i] = if is_level { no_head } else { head_of(zs[i]) }
    @tails[i] = if moves.is_steep(from_xs[i], from_zs[i], xs[i], zs[i]) { no_tail } else { tail }
  }
}

// Goes on from `start`, and returns the first line that's steep or is outside the block.
fn Listing.add_straight_moves(
  edit self,
  labels: [Label],
  endings: Endings,
  start: Size,
  direction: Direction,
) -> Int {
  require labels.size <= block_size

  @buffer.grow_to(@size + labels.size * line_room, 0)
  edit out = @buffer[..]
  var end = @size, next: Int = start
  while 0 <= next < labels.size and endings.tails[next] != no_tail {
    (label, head, tail) = (labels[next], heads[endings.heads[next]], tails[endings.tails[next]])
    out.prefetch(end + 1024)  // Another core read it last, to write it out.
    edit line = out[end..][..line_room]
    line[..16].copy_from(label.text)
    end += put_chunk(edit line, put_chunk(edit line, label.size, head), tail)
    next += direction
  }

  @size = end
  next
}

// Stores a word such as " Z-1.250" at `start`, and returns where it ends.
inline fn put_word(edit out: [u8], start: Size, axis: u8, length: Microns) -> Size {
  middle = put_chunk(edit out, start, heads[head_of(i32(length))])
  out[start + 1] = axis
  put_chunk(edit out, middle, tails[tail_of(i32(length))]) - 1
}

// Up to seven characters, from the lowest byte up, with their count in the top three bits.
type Chunk = u64

inline fn put_chunk(edit out: [u8], at: Size, chunk: Chunk) -> Size {
  out.store_le64(at, chunk)
  at + Int(chunk >> 61)
}

fn chunk_of(text: Str) -> Chunk { text.bytes.load_le64_padded() | (u64(text.size) << 61) }

// A word is split at its whole centimeters, into a head such as " Z-1" and a tail such as
// "2.345\n".
inline fn head_of(length: Packed) -> u32 {
  u32(length.abs()) / 10_000 * 2 + if length < 0 { 1 } else { 0 }
}

inline fn tail_of(length: Packed) -> u32 { u32(length.abs()) % 10_000 }

// A level move has no head, and only a line break for its tail. A steep one has no tail, since it's
// left to `add_stop`.
const no_head = 2 * 2001
const line_break = 10_000
const no_tail = 10_001

const heads: List<Chunk> = List.filled_by(no_head, index => {
  sign = if index % 2 == 1 { "-" } else { "" }
  chunk_of(if index < 2 { " Z{sign}" } else { " Z{sign}{index / 2}" })
}) + [chunk_of("")]

const tails: List<Chunk> = List.filled_by(
  line_break,
  n => chunk_of("{n / 1000}.{(n % 1000).zero_pad(3)}\n"),
) + [chunk_of("\n"), chunk_of("")]
