// What a zeroed triangle is, and why what's found in the parts of a file holds for all of it.
part of stl

// All 50 bytes of one of these triangles are zero.
spec fn has_zeroed(records: [u8]) -> Bool {
  opaque

  any index in 0..records.size / 50 { is_zeroed(records, index) }
}

spec fn is_zeroed(records: [u8], index: Int) -> Bool {
  0 <= index < records.size / 50 and every at in 50 * index..50 * index + 50 { records[at] == 0 }
}

proof fn zeroed_on_one_side(file: [u8], start: Int, middle: Int, end: Int) {
  require 0 <= start <= middle <= end <= file.size, (middle - start) % 50 == 0

  claim has_zeroed(file[start..end])
    == (has_zeroed(file[start..middle]) or has_zeroed(file[middle..end]))

  (whole, early, late) = (file[start..end], file[start..middle], file[middle..end])
  count = early.size / 50
  prove every i in 0..late.size / 50 { is_zeroed(late, i) == is_zeroed(whole, count + i) }
}

proof fn zeroed_in_a_part(file: [u8], parts: [Part]) {
  require every i, part in parts {
    part.start == (if i == 0 { 84 } else { parts[i - 1].end })
      and 84 <= part.start < part.end <= file.size
      and (part.start - 84) % 50 == 0
  }

  require file.size >= 84

  claim has_zeroed(file[84..parts.last()?.end else 84])
    == any part in parts { has_zeroed(file[part.start..part.end]) }

  if parts.last() is some(last) {
    zeroed_in_a_part(file, parts[..parts.size - 1])
    zeroed_on_one_side(file, 84, last.start, last.end)
  }
}

proof fn closed_by_its_tail(file: [u8], tail: [u8]) {
  require is_tail(tail, file)

  claim if is_closed(tail) { is_closed(file) }

  skipped = file.size - tail.size
  prove every end in 0..=tail.size {
    file[skipped + end..] == tail[end..]
      and if closes_at(tail, end) { closes_at(file, skipped + end) }
  } by {
    prove every name in 8..=end {
      file[skipped + name - 8..skipped + name] == tail[name - 8..name]
    }
  }
}
