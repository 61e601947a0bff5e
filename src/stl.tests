import /test/support/stl_files

const facet = """
  facet normal 0 0 1
    outer loop
      vertex 0 0 0
      vertex 1.5e1 0 -2
      vertex 0 +10 0.25
    endloop
  endfacet
  """

const triangle = Triangle {
  a: vec3(0.0, 0.0, 0.0),
  b: vec3(15.0, 0.0, -2.0),
  c: vec3(0.0, 10.0, 0.25),
}

fn triangles_in(file: [u8]) -> List<Triangle> { decode(file).flat_map(Mesh.unwelded) }

fn text_file() -> Text { "solid two facets\n{facet}\n{facet}\nendsolid two facets\n" }

// This spells out the format, so that the reader isn't only tested against the program's own
// writer.
fn binary_file() -> List<u8> {
  var file = copy "solid, as some programs write".pad_end(80).bytes
  file.put_le32(2)
  for _ in 0..2 {
    for number in [F32(0), 0, 1, 0, 0, 0, 15, 0, -2, 0, 10, 0.25] { file.put_le32(number.bits()) }
    file.put_le16(0)
  }

  file
}

test "both formats are read" {
  expect triangles_in(text_file()) == [triangle, triangle]
  expect triangles_in(binary_file()) == [triangle, triangle]
}

test "text may have capitals, any line ends, unknown normals and several solids" {
  expect triangles_in(text_file().upper_ascii()) == [triangle, triangle]
  expect triangles_in(text_file().replace("\n", each("\r\n", "\r"))) == [triangle, triangle]
  expect triangles_in(text_file().replace("normal 0", "normal nan")) == [triangle, triangle]
  expect triangles_in(text_file().repeat(2)).size == 4
}

test "a solid may be called BlendFacets" {
  expect triangles_in(text_file().replace("two facets", "BlendFacets")) == [triangle, triangle]
}

test "a solid's name may have any of the format's words inside a longer one" {
  word = each(text_file().words().map(found => "{found}"))
  name = each("top_{word}", "{word}s", "Part {word.upper_ascii()}.stl 1 2 3")
  expect triangles_in(text_file().replace("two facets", name)) == [triangle, triangle]
}

test "a solid's name may mention a vertex or a normal" {
  name = each("frame vertex 20 20", "normal size 1 2 3", "facet normal", "vertex")
  expect triangles_in(text_file().replace("two facets", name)) == [triangle, triangle]
}

test "a binary file of the wrong size is refused" {
  file = binary_file()
  for size in 0..82 { expect decode(file[..size]) fails _ }  // Up to here, it could be text.
  for size in 82..file.size { expect decode(file[..size]) fails :not_stl }
  expect decode(concat([file, file[84..134]])) fails :not_stl
}

test "a text file that's cut short is refused" {
  file = text_file()
  for size in 0..file.size - " two facets\n".size { expect decode(file.bytes[..size]) fails _ }
}

// A solid's name is any text, so some of these changes do no harm.
test "text that loses or repeats any run of words is refused, or keeps all its triangles" {
  words = text_file().replace("\n", " \n ").split(' ').filter(word => not word.is_empty())
  for start in 0..words.size {
    // A whole facet has 21 words, and leaves a well-formed file.
    for end in start + 1..=min(start + 20, words.size) {
      for damaged in [words[..start] + words[end..], words[..end] + words[start..]] {
        found = triangles_in(damaged.join(" ")) catch _ { continue }
        expect found == [triangle, triangle]
      }
    }
  }
}

test "a second solid that's cut short is refused" {
  file = text_file().repeat(2)
  for size in text_file().size + 1..file.size - " two facets\n".size {
    expect decode(file.bytes[..size]) fails _
  }
}

test "a facet that's cut short isn't taken for a solid's name" {
  unfinished = facet.replace("\n", " ").replace("endfacet", "")
  expect decode("{text_file().trim_end()} solid second {unfinished}") fails :unexpected(16, _)
  expect decode("solid first {unfinished}\n{facet}\nendsolid") fails :unexpected(1, _)
}

test "text with some lines joined and some lost is refused, or has every corner read" {
  lines = "{text_file()}solid\n{facet}\nendsolid".lines()
  runs = short_runs(lines.size)
  joined = each(runs)
  pieces = List.filled_by(lines.size, i => {
    if joined.0 <= i < joined.1 { "{lines[i]} " } else { "{lines[i]}\n" }
  })

  for (start, end) in runs {
    file = pieces[..start].join("") + pieces[end..].join("")
    found = triangles_in(file) catch _ { continue }
    expect 3 * found.size == file.count("vertex")
  }
}

// The start and end of each run of up to eight lines, which is one more than a facet has.
fn short_runs(line_count: Size) -> List<(Size, Size)> {
  var runs = List<(Size, Size)>()
  for start in 0..line_count {
    for end in start + 1..=min(start + 8, line_count) { runs.push((start, end)) }
  }

  runs
}

test "a mistake in text is reported with its line" {
  expect decode(text_file().replace("+10", "1,5")) fails :unexpected(6, "a number")
  expect decode(text_file().replace("endloop", "vertex 1 1 1")) fails :unexpected(7, "endloop")
  expect decode("{text_file()}{facet}") fails :unexpected(17, "solid")
  expect decode("solid {facet.replace("\n", " ")}\n{facet}\nendsolid") fails :unexpected(1, _)
  expect decode("v 0 0 0\n") fails :not_stl
}

test "a mistake is reported with its line when lines end in CR alone" {
  expect decode(text_file().replace("+10", "1,5").replace("\n", "\r")) fails :unexpected(6, _)
}

test "a mistake on any line is reported there, however the lines end" {
  var lines = text_file().replace("endfacet", "endfacet \n").repeat(2).lines().map(line => "{line}")
  index = each(1..lines.size)
  lines[index] = "mistake {lines[index]}"
  _ = decode(lines.join(each("\n", "\r\n", "\r", "\r\r\n"))) catch :unexpected(line_number, _) {
    expect line_number == index + 1
    return
  }

  panic("the mistake was accepted")
}

test "what's written is read back" (corners: List<(i16, i16, i16)>) {
  points = corners.map(((x, y, z)) => vec3(F64(x), F64(y), F64(z)) / 8.0)
  triangles = points.map(b => Triangle { a: -b, b, c: points[0] })
  expect triangles_in(stl_files.binary(triangles)) == triangles
}

test "a binary file that fills several meshes is read in order" {
  triangles = List.filled_by(5000, i => Triangle { ..triangle, a: vec3(F64(i), 0.0, 0.0) })
  expect triangles_in(stl_files.binary(triangles)) == triangles
}

// A part has 1,024 triangles here, and a block has 640.
test "a zeroed triangle is refused at either end of a block, a part or the file" {
  var file = stl_files.binary(List.filled(2100, triangle))
  number = each(1, 2, 640, 641, 1024, 1025, 1664, 1665, 2048, 2049, 2100)
  file[84 + 50 * (number - 1)..][..50].fill(0)
  expect answer(file) == :refused(:zeroed(number))
}

type Answer = accepted(List<Triangle>) | refused(StlError)

fn answer(file: [u8]) -> Answer {
  Answer.accepted(triangles_in(file)) catch e { :refused(e) }
}

// That includes the sign of a -0.0, the normal and the spare bytes.
test "a triangle with any one bit set is read" {
  var record = List.filled(50, u8(0))
  record[each(0..50)] = u8(1 << each(0..8))
  expect triangles_in(encode_header(2) + record + record).size == 2
}

test "98 zeros that fill no triangle are read, and so is a comment of zeros" {
  var file = binary_file()
  file[..80].fill(0)
  file[84..].fill(1)
  file[85..][..98].fill(0)
  expect triangles_in(file).size == 2
}

test "a text file may have a triangle of zeros" {
  zeros = "facet normal 0 0 0 outer loop {"vertex 0 0 0 ".repeat(3)} endloop endfacet"
  expect triangles_in("solid\n{facet}\n{zeros}\nendsolid").size == 2
}

const mark = "\u{feff}"

test "a byte-order mark changes no text file's answer, whether it's sound or damaged" {
  lines = each("", " ", "\n\n") + text_file() + text_file().upper_ascii()
  file = lines.replace("\n", each("\n", "\r\n", "\r"))
  for at in 0..=file.size {
    for text in [copy file[..at], copy file[at..], "{file[..at]}?{file[at..]}"] {
      expect answer(mark + text) == answer(text)
    }
  }
}

test "only one whole mark is ignored, at the very start of a text file" {
  expect decode(concat([each(mark, " ", "\n"), mark, text_file()])) fails :not_stl
  expect decode(concat([mark.bytes[..each(1, 2)], text_file()])) fails :not_stl
  expect decode(concat([text_file(), mark, text_file()])) fails :unexpected(17, "solid")
  expect decode(concat([mark, binary_file()])) fails :not_stl
}

test "a binary file whose comment begins with a mark is still binary" {
  var file = binary_file()
  file[..8].copy_from("{mark}solid")
  expect triangles_in(file) == [triangle, triangle]
}
