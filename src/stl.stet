// Reads STL files, binary or text, and writes binary ones. A triangle that went missing would let
// the cutter fall through the model, so anything that's cut short, zeroed or out of place is
// refused. The normals in a file are ignored.
part proofs/stl

import parallel
import vectors { Vec3, vec3 }
import ./geometry { Point, Triangle }
import ./mesh { Mesh, Welder }
import ./model

// A binary file has an 80-byte comment and a count of triangles. Each triangle then has a normal
// and three corners, as three 32-bit floats each, and two spare bytes.
const comment_size = 80
pub const header_size = 84
const point_size = 12
const record_size = 50

const byte_order_mark = "\u{feff}"  // Some editors begin a text file with this.

pub type StlError =
  | not_stl
  | zeroed(triangle_number: Int)
  | ends_early
  | unexpected(line_number: Int, wanted: Literal)

StlError is Shown {
  fn text(self) -> LogLine {
    match self {
      :not_stl => "this isn't an STL file, or its size doesn't match its count of triangles"
      :zeroed(number) => "triangle {number} is all zeros, so the file may be damaged"
      :ends_early => "the file ends before its endsolid line"
      :unexpected(line_number, wanted) => "line {line_number}: expected {wanted}"
    }
  }
}

pub fn decode(file: [u8]) -> List<Mesh> {
  claim if succeeds {
    is_whole_binary(file, file.size) or (not file.has(0) and is_closed(file))
  }

  claim if is_whole_binary(file, file.size) { fails == has_zeroed(file[84..]) }
  claim if succeeds and is_whole_binary(file, file.size) {
    84 + 50 * result.sum(part => part.triangles.size) == file.size
  }

  // A binary file's comment may begin with "solid" too, so its size is tested first.
  if binary_parts(file, file.size) is some(parts) {
    proof zeroed_in_a_part(file, parts)
    meshes = sound_meshes(parallel.map(parts, part => decode_part_of(file, part)))
    prove every i in 0..parts.size {
      84 + 50 * meshes[..i + 1].sum(part => part.triangles.size) == parts[i].end
    }

    return meshes
  }

  text = file.strip_prefix(byte_order_mark) else file
  if file.has(0) or not text.trim_start().starts_with_no_case_ascii("solid") {
    fail StlError.not_stl
  }

  proof closed_by_its_tail(file, text)
  model.split(decode_text(text))
}

// The size is the one that the header's count of triangles calls for.
pub spec fn is_whole_binary(header: [u8], file_size: Int) -> Bool {
  header.size >= 84 and file_size == 84 + 50 * little_endian(header[80..84])
}

// The last line that isn't blank has an endsolid.
pub spec fn is_closed(file: [u8]) -> Bool {
  any end in 0..=file.size { closes_at(file, end) and file[end..].trim_start().is_empty() }
}

spec fn closes_at(file: [u8], end: Int) -> Bool {
  end <= file.size and any name in 8..=end {
    file[name - 8..name].equals_no_case_ascii("endsolid")
      and every at in name..end { file[at] != '\n' and file[at] != '\r' }
  }
}

// A binary file that loses or gains bytes at its end is refused. With fewer than 2^24 triangles,
// the count ends in a zero byte, which keeps it from being read as text.
pub proof fn wrong_size_is_refused(whole: [u8], damaged: [u8]) {
  require is_whole_binary(whole, whole.size), whole.size < 84 + 50 * (1 << 24)
  require damaged.size >= 84, damaged[..84] == whole[..84], damaged.size != whole.size

  claim decode(damaged) fails _
}

// The bytes of a binary file that make one mesh.
pub data Part { start: Size, end: Size }

// Returns none unless a file with this header and size is a binary one.
pub fn binary_parts(header: [u8], file_size: Size) -> List<Part>? {
  claim (result is not none) == is_whole_binary(header, file_size)

  // The parts are whole records, and run from the header to the file's end with no gap.
  claim if result is some(parts) {
    (parts.last()?.end else 84) == file_size and every i, part in parts {
      part.start == (if i == 0 { 84 } else { parts[i - 1].end })
        and part.start < part.end
        and (part.end - part.start) % 50 == 0
    }
  }

  count = Int(try header.le32(comment_size))
  if file_size != header_size + record_size * count { return none }
  part_size = model.mesh_size(count) * record_size
  List.filled_by((file_size - header_size).ceil_div(part_size), index => {
    start = header_size + index * part_size
    Part { start, end: min(start + part_size, file_size) }
  })
}

const block_size = 640 * record_size

// Damage is a value here and not a failure, which would cancel the reads of earlier parts, and so
// could miss the first zeroed triangle.
pub type DecodedPart = sound(Mesh) | zeroed(triangle_number: Int)

// Refuses the file at its first zeroed triangle, if it has one.
pub fn sound_meshes(take parts: List<DecodedPart>) -> List<Mesh> {
  claim fails == parts.any(part => part is :zeroed(_))
  claim if succeeds {
    result.size == parts.size and every i, part in parts { identical(part, :sound(result[i])) }
  }

  var meshes = List<Mesh>()
  for part in take parts {
    match take part {
      :sound(sound) => meshes.push(sound)
      :zeroed(number) => fail StlError.zeroed(number)
    }
  }

  meshes
}

// For a file that's all in memory.
fn decode_part_of(file: [u8], part: Part) -> DecodedPart {
  require part.start <= part.end <= file.size, (part.end - part.start) % 50 == 0

  claim (result is :zeroed(_)) == has_zeroed(file[part.start..part.end])
  claim if result is :sound(sound) { sound.triangles.size == (part.end - part.start) / 50 }

  decode_part(part, (at, edit block) => {
    // A block is only read if those before it were sound.
    invariant not has_zeroed(file[part.start..min(at, part.end)])

    block.copy_from(file[at..][..block.size])
    proof zeroed_on_one_side(file, part.start, at, at + block.size)
  })
}

// `read` has to fill a block with the file's bytes, from an offset.
pub fn decode_part<E>(part: Part, read: fn(Int, edit [u8]) fails E) -> DecodedPart {
  claim if succeeds and result is :sound(sound) {
    sound.triangles.size == (part.end - part.start) / 50
  }

  var welder = Welder<F32>.new((part.end - part.start) / record_size)
  var buffer = List.filled(min(block_size, part.end - part.start), u8(0))
  for at in part.start..part.end by block_size {
    invariant 50 * welder.triangles.size == at - part.start

    edit block = buffer.first_items(part.end - at)
    read(at, edit block)
    if find_zeroed(block) is some(index) {
      return :zeroed((at - header_size) / record_size + index + 1)
    }

    add_records(edit welder, block)
  }

  :sound(Mesh.of_welder(welder))
}

const zeroed_record = [u8(0); record_size]

// An unfinished download can have the right size, with zeros where its triangles should be.
fn find_zeroed(records: [u8]) -> Size? {
  claim (result is not none) == has_zeroed(records)

  for index in 0..records.size / record_size {
    if records.chunk(index, record_size) == zeroed_record { return index }
  }

  none
}

fn add_records(edit welder: Welder<F32>, records: [u8]) {
  claim welder.triangles.size == old welder.triangles.size + records.size / 50

  for index in 0..records.size / record_size {
    record = records.chunk(index, record_size)
    welder.add(point_in(record, 1), point_in(record, 2), point_in(record, 3))
  }
}

inline fn point_in(record: [u8], index: Size) -> Vec3<F32> {
  point = record[index * point_size..]
  vec3(float_at(point, 0), float_at(point, 4), float_at(point, 8))
}

inline fn float_at(bytes: [u8], at: Size) -> F32 { F32.from_bits(bytes.load_le32(at)) }

// A binary file is this, followed by the records of that many triangles.
pub fn encode_header(triangle_count: u32) -> List<u8> {
  concat(["Binary STL, in millimeters".pad_end(comment_size), triangle_count.le_bytes()])
}

pub fn encode_records(triangles: [Triangle]) -> List<u8> {
  var out = List<u8>()
  for triangle in triangles {
    Triangle { a, b, c } = triangle
    for point in [(b - a).cross(c - a).normalize_or_zero(), a, b, c] {
      for number in [point.x, point.y, point.z] { out.put_le32(F32(number).bits()) }
    }

    out.put_le16(0)
  }

  out
}

fn decode_text(file: [u8]) -> List<Triangle> {
  claim if succeeds { file.trim_start().is_empty() or is_closed(file) }

  var words = Words { rest: file }, triangles = List<Triangle>()
  while not words.is_finished() {  // A file may hold several solids.
    invariant is_tail(words.rest, file)
    invariant words.rest.size == file.size or closes_at(file, file.size - words.rest.size)

    words.read_keyword("solid")
    words.skip_name()
    while not words.skip_keyword("endsolid") { triangles.push(words.read_facet()) }

    spec name = file.size - words.rest.size
    prove name >= 8 and file[name - 8..name].equals_no_case_ascii("endsolid")
    words.skip_name()
  }

  triangles
}

const spaces = ascii_set(" \t\r\n")
const line_ends = ascii_set("\r\n")

// The part of a text file that's still to be read.
type Words { rest: [u8], line_number: Int = 1 }

spec fn is_tail(tail: [u8], whole: [u8]) -> Bool {
  tail.size <= whole.size and tail == whole[whole.size - tail.size..]
}

fn Words.read_facet(edit self) -> Triangle {
  claim is_tail(@rest, old @rest)

  @read_keyword("facet")
  @read_keyword("normal")
  for _ in 0..3 { _ = @read_word() }  // Some programs write "nan" here.
  @read_keyword("outer")
  @read_keyword("loop")
  triangle = Triangle { a: @read_vertex(), b: @read_vertex(), c: @read_vertex() }
  @read_keyword("endloop")
  @read_keyword("endfacet")
  triangle
}

fn Words.read_vertex(edit self) -> Point {
  claim is_tail(@rest, old @rest)

  @read_keyword("vertex")
  vec3(@read_number(), @read_number(), @read_number())
}

fn Words.read_number(edit self) -> F64 {
  @read_word().to_float() else fail StlError.unexpected(@line_number, "a number")
}

fn Words.read_keyword(edit self, keyword: Literal) {
  if not @read_word().equals_no_case_ascii(keyword) {
    fail StlError.unexpected(@line_number, keyword)
  }
}

// Reads the next word only if it's this one.
fn Words.skip_keyword(edit self, keyword: Literal) -> Bool {
  claim is_tail(@rest, old @rest)
  claim if succeeds and result {
    end = old @rest.size - @rest.size
    keyword.size <= end and (old @rest)[end - keyword.size..end].equals_no_case_ascii(keyword)
  }

  var ahead = self
  if not ahead.read_word().equals_no_case_ascii(keyword) { return false }
  self = ahead
  true
}

fn Words.read_word(edit self) -> [u8] {
  claim is_tail(@rest, old @rest)
  claim if succeeds { is_tail(result, (old @rest)[..old @rest.size - @rest.size]) }

  if @is_finished() { fail StlError.ends_early }
  start = @rest.skip(0, spaces)
  @line_number += line_break_count(@rest[..start])
  end = start + @rest[start..].find_in_or_end(spaces)
  word = @rest[start..end]
  @rest = @rest[end..]
  word
}

// A CR only ends a line where there's no LF to do it.
fn line_break_count(gap: [u8]) -> Size {
  line_feeds = gap.count(byte => byte == '\n')
  if line_feeds > 0 { line_feeds } else { gap.count(byte => byte == '\r') }
}

// A solid's name is the rest of its line. One with part of a facet in it is a line break that was
// lost, and skipping it would lose that facet.
fn Words.skip_name(edit self) {
  claim is_tail(@rest, old @rest)
  claim every at in 0..old @rest.size - @rest.size {
    (old @rest)[at] != '\n' and (old @rest)[at] != '\r'
  }

  end = @rest.find_in_or_end(line_ends)
  if has_part_of_a_facet(@rest[..end]) {
    fail StlError.unexpected(@line_number, "a line break after the solid's name")
  }

  @rest = @rest[end..]
}

// Looks for a facet's normal, one of its corners, or its end.
fn has_part_of_a_facet(name: [u8]) -> Bool {
  lowered = name.lower_ascii()
  words = lowered.words().list()
  for index, word in words {
    number_count = words[index + 1..].first_items(3).count(next => next.to_float() is not none)
    if (word == "normal" or word == "vertex") and number_count == 3 { return true }
  }

  words.any(word => word == "endfacet")
}

fn Words.is_finished(self) -> Bool { @rest.trim_start().is_empty() }
