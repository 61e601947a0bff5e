// The text of the cutting moves, which is nearly all of the G-code. It's put together from tables,
// several characters at a time. A store may write past the end of its word, since the next one
// overwrites that.
import ./moves { Stop }
import ./plan { Row }
import ./units { Microns, to_microns }

// `at` is where the moves so far have left the cutter. `buffer` has spare room after `size`.
pub type Listing { buffer: List<u8>, size: Size, at: Stop, plunge_ending: Text }

pub fn Listing.new(start: Stop, feed: Int, plunge_feed: Int) -> Listing {
  Listing { buffer: [], size: 0, at: start, plunge_ending: " F{plunge_feed}\nG1 F{feed}" }
}

pub fn Listing.bytes(self) -> [u8] { @buffer[..@size] }

// A line such as "G1 X-10000.000 Z-10000.000" fits in this, with what its last store spills.
const line_room = 48

pub fn Listing.reserve(edit self, stop_count: Size) { @buffer.reserve(stop_count * 24 + 16_384) }

// Moves to a stop, by way of its detour if it has one. It adds nothing if the cutter is there.
pub fn Listing.add_stop(edit self, to: Stop) {
  if moves.detour(@at, to) is some(corner) { @add_move(corner) }
  @add_move(to)
}

// Names only the axes that move.
fn Listing.add_move(edit self, to: Stop) {
  if to == @at { return }
  @buffer.grow_to(@size + line_room + @plunge_ending.size, 0)
  @buffer[@size..][..2].copy_from("G1")
  var end = @size + 2
  if to.x != @at.x { end = put_word(edit @buffer, end, 'X', to.x) }
  if to.y != @at.y { end = put_word(edit @buffer, end, 'Y', to.y) }
  if to.z != @at.z { end = put_word(edit @buffer, end, 'Z', to.z) }
  if to.x == @at.x and to.y == @at.y and to.z < @at.z {
    @buffer[end..][..@plunge_ending.size].copy_from(@plunge_ending)
    end += @plunge_ending.size
  }

  @buffer[end] = '\n'
  (@size, @at) = (end + 1, to)
}

// Every pass names the same columns, so the start of each line is made once, as in "G1 X12.300".
pub type Column { text: [u8; 16], size: u8, x: i32 }

pub fn Column.new(x: Microns) -> Column {
  var line = [u8(0); line_room], text = [u8(0); 16]
  line[..2].copy_from("G1")
  size = put_word(edit line, 2, 'X', x)
  text.copy_from(line[..16])
  Column { text, size: u8(size), x: i32(x) }
}

const block_size = 256

// Adds the same as `add_stop` would for each of the row's stops. No two columns have the same x.
pub fn Listing.add_row(edit self, row: Row, columns: [Column]) {
  count = row.heights.size
  var heights = [i32(0); block_size]
  for done in 0..count by block_size {
    size = min(block_size, count - done)
    first = if row.direction == 1 { done } else { count - done - size }
    units.round_to_microns(row.heights[first..][..size], edit heights[..size])
    @add_block(row, columns[row.first_column + first..][..size], heights[..size])
  }
}

fn Listing.add_block(edit self, row: Row, columns: [Column], heights: [i32]) {
  var next = if row.direction == 1 { 0 } else { columns.size - 1 }
  while 0 <= next < columns.size {
    @add_stop(Stop { x: columns[next].x, y: row.y, z: heights[next] })
    next = @add_straight_moves(columns, heights, next, row.direction)
  }
}

// Goes on from the column `start`, and returns the first one that it can't reach without a detour.
fn Listing.add_straight_moves(
  edit self,
  columns: [Column],
  heights: [i32],
  start: Size,
  direction: Int,
) -> Int {
  require heights.size == columns.size

  @buffer.grow_to(@size + columns.size * line_room, 0)
  edit out = @buffer[..]
  var end = @size, x = @at.x, z = @at.z, next = start + direction
  while 0 <= next < columns.size {
    (column, to_z) = (columns[next], heights[next])
    if to_z != z
        and moves.detour(Stop { x, y: 0, z }, Stop { x: column.x, y: 0, z: to_z }) is not none {
      break
    }

    edit line = out[end..][..line_room]
    line[..16].copy_from(column.text)
    size = if to_z == z { column.size } else { put_word(edit line, column.size, 'Z', to_z) }
    line[size] = '\n'
    (end, x, z, next) = (end + size + 1, column.x, to_z, next + direction)
  }

  (@size, @at) = (end, Stop { x, y: @at.y, z })
  next
}

// Stores a word such as " Z-1.250" at `start`, and returns where it ends.
inline fn put_word(edit out: [u8], start: Size, axis: u8, length: Microns) -> Size {
  out.store_le32(start, u32(' ') | (u32(axis) << 8) | (u32('-') << 16))
  at = start + 2 + Int(length < 0)
  magnitude = u32(length.abs())
  whole = whole_digits[magnitude / 1000]
  out.store_le64(at, whole)
  point = at + Int(whole >> 61)
  out.store_le32(point, fraction_digits[magnitude % 1000])
  point + 4
}

// Each number's digits, from the lowest byte up, with their count in the top three bits.
const whole_digits: List<u64> = List.filled_by(20_001, n => {
  digits = "{n}"
  digits.bytes.load_le64_padded() | (u64(digits.size) << 61)
})

const fraction_digits: List<u32> = List.filled_by(1000, n => ".{n.zero_pad(3)}".bytes.load_le32(0))
