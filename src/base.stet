// The BDF font that characters are added to. It's read as bytes, since it needn't be UTF-8, and is
// kept in pieces, so that all that stays can be written back as it was.
part proofs/base

import ./bdf { Metrics, Square, glyph_name }
import ./source { Mistakes }

// `text` runs from its STARTCHAR line through its ENDCHAR line, and `gap` is the comments and blank
// lines before that. The code is -1 if it has none.
pub data Entry { gap: [u8], text: [u8], code: Int, is_ours: Bool }

// The font is its head, its glyphs, the gap after them and its tail, which begins with ENDFONT.
pub type Base {
  head: [u8],
  pub readonly glyphs: List<Entry>,
  gap: [u8],
  tail: [u8],
  pub readonly header: Header,
}

// What the lines up to CHARS say.
pub type Header {
  pub readonly metrics: Metrics,
  pub readonly line_end: Text,
  bounds: Bounds,
  count: Number,
}

// A number, and where it's written.
data Number { value: i32, start: Size, end: Size }

data Bounds { width: Number, height: Number, left: Number, bottom: Number }

// The current line is bytes[start..end], and then its line end up to `next`. Its next word is
// looked for from `at`.
type Reader {
  name: Str,
  bytes: [u8],
  line: Int = 0,
  start: Size = 0,
  at: Size = 0,
  end: Size = 0,
  next: Size = 0,
}

const line_ends = ascii_set("\r\n")
const spaces = ascii_set(" \t")
const hex_digits = ascii_set("0123456789ABCDEFabcdef")

fn Entry.is_replaced(self, described: Set<Int>) -> Bool { described.has(@code) and @is_ours }

// Returns the font without our old glyphs for the described codes, and with the added ones last.
// Those are in order of code. If they're just the ones that would go, nothing moves.
pub fn Base.with_glyphs(self, described: Set<Int>, added: [List<u8>], square: Square) -> List<u8> {
  claim result.ends_with(
    if @has_already(described, added) { @body() } else { @new_body(described, added) }
  )

  // Rule 13 of NOTES.md.
  claim every glyph in @glyphs {
    if not glyph.is_ours { holds(result, glyph.text) }
  }

  count = @glyphs.count(glyph => not glyph.is_replaced(described)) + added.size
  var bytes = @new_head(count, if added.is_empty() { none } else { square })
  if @has_already(described, added) {
    @add_body(Set(), [], edit bytes)
  } else {
    @add_body(described, added, edit bytes)
  }

  bytes
}

fn Base.has_already(self, described: Set<Int>, added: [List<u8>]) -> Bool {
  old_glyphs = @glyphs.filter(glyph => glyph.is_replaced(described)).sorted_by(glyph => glyph.code)
  old_glyphs.size == added.size and every at, glyph in old_glyphs { glyph.text == added[at] }
}

// Adds all that follows the head.
fn Base.add_body(self, described: Set<Int>, added: [List<u8>], edit bytes: List<u8>) {
  claim bytes == old bytes + @new_body(described, added)
  claim every at, glyph in @glyphs { glyph.is_ours or holds(bytes, glyph.text) } by {
    other_glyph_stays(bytes, (old bytes).size, @glyphs, described, at)
  }

  for at, glyph in @glyphs {
    invariant bytes == old bytes + kept(@glyphs[..at], described)

    bytes.extend(glyph.gap)
    if not glyph.is_replaced(described) { bytes.extend(glyph.text) }
  }

  bytes.extend(@gap)
  for text in added { bytes.extend(text) }
  bytes.extend(@tail)
}

// Corrects CHARS, and grows FONTBOUNDINGBOX to hold the square.
fn Base.new_head(self, count: Int, square: Square?) -> List<u8> {
  changes = if square is some(held) { @header.bounds.grown(held) } else { [] }
  var bytes = List<u8>(), done = 0
  for (number, value) in changes + [(@header.count, count)] {
    if value == number.value { continue }
    bytes.extend(@head[done..number.start])
    bytes.extend("{value}")
    done = number.end
  }

  bytes.extend(@head[done..])
  bytes
}

// Returns each number with its new value, in the order that they're written.
fn Bounds.grown(self, square: Square) -> List<(Number, Int)> {
  (left, bottom) = (min(Int(@left.value), square.left), min(Int(@bottom.value), square.bottom))
  right = max(Int(@left.value) + @width.value, square.left + square.size)
  top = max(Int(@bottom.value) + @height.value, square.bottom + square.size)
  [(@width, right - left), (@height, top - bottom), (@left, left), (@bottom, bottom)]
}

// The name is for its mistakes.
pub fn read(name: Str, bytes: [u8]) -> Base fails Mistakes {
  claim if succeeds { result.head + result.body() == bytes }

  var reader = Reader { name, bytes }
  header = reader.read_header()
  (head_end, count_line) = (reader.next, reader.line)
  var glyphs = List<Entry>(), done = head_end
  loop {
    invariant head_end <= done <= bytes.size and bytes[..head_end] + whole(glyphs) == bytes[..done]

    keyword = reader.next_line()
    if keyword == "ENDFONT" { break }
    if keyword != "STARTCHAR" { fail reader.mistake("expected STARTCHAR or ENDFONT") }

    (start, written) = (reader.start, reader.rest())
    code = reader.read_glyph()
    glyphs.push(Entry {
      gap: bytes[done..start],
      text: bytes[start..reader.next],
      code,
      is_ours: is_our_name(written, code),
    })

    done = reader.next
  }

  if glyphs.size != header.count.value {
    found = glyphs.size.with_noun("glyph", "glyphs")
    fail Mistakes {
      messages: ["{name}:{count_line}: CHARS is {header.count.value}, but the font has {found}"],
    }
  }

  Base {
    head: bytes[..head_end],
    glyphs,
    gap: bytes[done..reader.start],
    tail: bytes[reader.start..],
    header,
  }
}

fn is_our_name(name: [u8], code: Int) -> Bool {
  code >= 0 and (name == glyph_name(code, false).bytes or name == glyph_name(code, true).bytes)
}

fn Reader.read_header(edit self) -> Header fails Mistakes {
  if @next_line() != "STARTFONT" { fail @mistake("expected STARTFONT, as a BDF font begins") }

  var bounds: Bounds? = none, properties = Properties {}
  loop {
    match @next_line() {
      "SIZE" => @check_depth()
      "FONTBOUNDINGBOX" => bounds = @read_bounds()
      "STARTPROPERTIES" => @read_properties(edit properties)
      "CHARS" => break
      "STARTCHAR" | "ENDFONT" => fail @mistake("expected CHARS before this")
      else => {}
    }
  }

  if not properties.is_unicode { fail @lacks("CHARSET_REGISTRY") }
  Header {
    metrics: Metrics {
      cell: properties.cell else fail @lacks("PIXEL_SIZE"),
      ascent: properties.ascent else fail @lacks("FONT_ASCENT"),
      descent: properties.descent else fail @lacks("FONT_DESCENT"),
    },
    line_end: first_line_end(@bytes),
    bounds: bounds else fail @lacks("FONTBOUNDINGBOX"),
    count: @number(),
  }
}

// SIZE has a size and two resolutions, and then may give the bits for each pixel. Our rows have
// one.
fn Reader.check_depth(edit self) fails Mistakes {
  for _ in 0..3 { _ = @word() }
  if @word().to_float() is some(bits) and bits != 1.0 {
    fail @mistake("the font has to have 1 bit for each pixel")
  }
}

data Properties {
  cell: i32? = none,
  ascent: i32? = none,
  descent: i32? = none,
  is_unicode: Bool = false,
}

fn Reader.read_properties(edit self, edit properties: Properties) fails Mistakes {
  loop {
    match @next_line() {
      "PIXEL_SIZE" => properties.cell = @number().value
      "FONT_ASCENT" => properties.ascent = @number().value
      "FONT_DESCENT" => properties.descent = @number().value
      "CHARSET_REGISTRY" => {
        properties.is_unicode = @rest().trim_chars("\"").equals_no_case_ascii("ISO10646")
        if not properties.is_unicode { fail @mistake("CHARSET_REGISTRY has to be ISO10646") }
      }
      "ENDPROPERTIES" => return
      "STARTCHAR" | "ENDFONT" => fail @mistake("expected ENDPROPERTIES before this")
      else => {}
    }
  }
}

fn Reader.read_bounds(edit self) -> Bounds fails Mistakes {
  Bounds { width: @number(), height: @number(), left: @number(), bottom: @number() }
}

// Reads through ENDCHAR, and returns the glyph's code. It's strict, since a glyph of ours that had
// lost its end would otherwise take the next one with it when it goes.
fn Reader.read_glyph(edit self) -> Int fails Mistakes {
  var code: Int? = none, bounds: Bounds? = none
  loop {
    match @next_line() {
      "ENCODING" if code is none => code = Int(@number().value)
      "BBX" => bounds = @read_bounds()
      "BITMAP" => break
      "ENCODING" | "STARTCHAR" | "ENDCHAR" | "ENDFONT" =>
        fail @mistake("expected BITMAP before this")
      else => {}
    }
  }

  (some(found), some(box)) =
    (code, bounds) else fail @mistake("a glyph needs an ENCODING and a BBX before its BITMAP")
  var rows = 0
  loop {
    row = @next_line()
    if row == "ENDCHAR" { break }
    if row.skip(0, hex_digits) < row.size { fail @mistake("expected a row in hex, or ENDCHAR") }
    rows += 1
  }

  // An empty glyph's rows may be blank lines.
  if rows != box.height.value and box.width.value != 0 {
    fail @mistake("this glyph's BBX has {box.height.value} rows, but its BITMAP has {rows}")
  }

  found
}

// Moves to the next line that isn't blank or a comment, and returns its first word.
fn Reader.next_line(edit self) -> [u8] fails Mistakes {
  loop {
    if @next == @bytes.size { fail @mistake("the font ends before ENDFONT") }

    (@start, @at) = (@next, @next)
    @end = @start + (@bytes[@start..].find_in(line_ends) else @bytes.size - @start)
    @next = @end + first_line_end(@bytes[@end..]).size
    @line += 1
    keyword = @word()
    if not (keyword.is_empty() or keyword.starts_with("COMMENT")) { return keyword }
  }
}

fn first_line_end(bytes: [u8]) -> Str {
  at = bytes.find_in(line_ends) else return ""
  if bytes[at] == '\n' { "\n" } else if bytes[at..].starts_with("\r\n") { "\r\n" } else { "\r" }
}

fn Reader.word(edit self) -> [u8] {
  start = @bytes[..@end].skip(@at, spaces)
  @at = start + (@bytes[start..@end].find_in(spaces) else @end - start)
  @bytes[start..@at]
}

fn Reader.rest(self) -> [u8] { @bytes[@at..@end].trim() }

fn Reader.number(edit self) -> Number fails Mistakes {
  word = @word()
  some(some(value)) = word.to_int().map(number => i32.of(number))
    else fail @mistake("expected a whole number that fits in 32 bits")
  Number { value, start: @at - word.size, end: @at }
}

fn Reader.lacks(self, keyword: Str) -> Mistakes {
  @mistake("the font has no {keyword} before this")
}

// An empty file still has a first line.
fn Reader.mistake(self, message: Str) -> Mistakes {
  Mistakes { messages: ["{@name}:{max(@line, 1)}: {message}"] }
}
