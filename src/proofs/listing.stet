// Why the tables and the blocks of lines give the text that spelling.stet asks for.
part of listing

spec fn head_text(index: Int) -> [u8] {
  [' ', 'Z']
    + spelling.sign(index % 2 == 1)
    + if index < 2 { [] } else { signed_decimal(index / 2) }
}

spec fn tail_text(index: Int) -> [u8] {
  [spelling.digit(index / 1000)] + spelling.decimals(index % 1000) + ['\n']
}

proof fn tables_spell(length: Packed, axis: u8) {
  claim head_of(length) < no_head and tail_of(length) < line_break
  claim head_text(head_of(length)).with_item_at(1, axis) + tail_text(tail_of(length))
    == spelling.word(axis, length) + ['\n']
}

spec fn ahead(start: Int, direction: Direction, count: Int) -> Int {
  if direction == 1 { start + count } else { start - count }
}

spec fn steps(start: Int, direction: Direction, end: Int) -> Int {
  if direction == 1 { end - start } else { start - end }
}

// What `add_straight_moves` writes for one line, and for several.
spec fn straight_line(labels: [Label], endings: Endings, i: Int) -> [u8] {
  opaque

  label = labels.get(i) else return []
  head = heads.chunks.get(endings.heads.get(i) else 0) else return []
  tail = tails.chunks.get(endings.tails.get(i) else 0) else return []
  label.text[..label.size] + text_of(head) + text_of(tail)
}

spec fn straight_lines(
  labels: [Label],
  endings: Endings,
  start: Int,
  direction: Direction,
  count: Int,
) -> [u8] {
  if count <= 0 { return [] }
  straight_lines(labels, endings, start, direction, count - 1)
    + straight_line(labels, endings, ahead(start, direction, count - 1))
}

// A block's line is either left to `add_stop`, or would be written as `wanted`.
spec fn is_ready(labels: [Label], endings: Endings, i: Int, wanted: [u8]) -> Bool {
  endings.tails.get(i) == no_tail or straight_line(labels, endings, i) == wanted
}

spec fn Endings.fit(self, i: Int, from_x: Int, from_z: Int, x: Int, z: Packed) -> Bool {
  opaque

  0 <= i < block_size
    and if (z - from_z).abs() > 2 * (x - from_x).abs() {
      @tails[i] == no_tail
    } else if z == from_z {
      @heads[i] == no_head and @tails[i] == line_break
    } else {
      @heads[i] == head_of(z) and @tails[i] == tail_of(z)
    }
}

proof fn line_is_ready(
  labels: [Label],
  endings: Endings,
  i: Int,
  from: Stop,
  to: Stop,
  ending: [u8],
) {
  require 0 <= i < labels.size, labels[i].names(to.x), from.x != to.x, from.y == to.y
  require endings.fit(i, from.x, from.z, to.x, i32(to.z))

  claim is_ready(labels, endings, i, spelling.lines(from, to, ending))

  tables_spell(i32(to.z), 'Z')
  if endings.tails[i] != no_tail {
    prove spelling.lines(from, to, ending) == spelling.line(from, to, ending)
  }
}

proof fn straight_moves_follow(
  labels: [Label],
  endings: Endings,
  start: Int,
  direction: Direction,
  from: Int,
  to: Int,
  origin: Stop,
  stops: [Stop],
  done: Int,
  ending: [u8],
) {
  require 0 <= from <= to, 1 <= done, done + to <= stops.size
  require every n in from..to {
    straight_line(labels, endings, ahead(start, direction, n))
      == spelling.lines(stops[done + n - 1], stops[done + n], ending)
  }

  decreases to - from

  claim spelling.path(origin, stops[..done + to], ending)
    == spelling.path(origin, stops[..done + from], ending)
      + straight_lines(labels, endings, ahead(start, direction, from), direction, to - from)

  if from < to {
    straight_moves_follow(
      labels,
      endings,
      start,
      direction,
      from,
      to - 1,
      origin,
      stops,
      done,
      ending,
    )
  }
}
