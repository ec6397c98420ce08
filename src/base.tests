import ./samples { bdf_glyph, town_font, town_glyph }

const town = town_font([town_glyph("uni571F", 22303, "40 e0 e0"), town_glyph("spare one", -1)])

fn mistake(bytes: [u8]) -> Text? {
  _ = read("f", bytes) catch e { return e.messages.join("\n") }
  none
}

test "a font is read the same, however its lines end" {
  line_end = each("\n", "\r\n", "\r")
  text = town.replace("\n", line_end)
  font = read("f", text)
  expect font.header.metrics == Metrics { cell: 6, ascent: 5, descent: 3 }
  expect font.header.line_end == line_end
  expect font.glyphs.map(glyph => glyph.code) == [22303, -1]
  expect font.glyphs[1].text == town_glyph("spare one", -1).replace("\n", line_end).bytes
}

test "a glyph is ours only if it has one of the two names for its own code" {
  (name, code, is_ours) = each(
    ("rare-E000", 0xe000, true),
    (" rare-E000-flagged ", 0xe000, true),
    ("rare-E000", 0xe001, false),
    ("rare-E000", -1, false),
    ("rare--001", -1, false),
    ("rare-E000 mine", 0xe000, false),
  )
  expect read("f", town_font([town_glyph(name, code)])).glyphs[0].is_ours == is_ours
}

test "comments, blank lines, spaces and other keywords are passed over" {
  expect mistake(town.replace("\n", " \n\nCOMMENT ENDFONT\n\t")) is none
  expect mistake(town.replace("CHARSET_ENCODING", "CHARS")) is none
  expect mistake(town.replace("SWIDTH", "ATTRIBUTES")) is none
  expect mistake(town.replace("ENCODING -1", "ENCODING -1 57344")) is none
  expect mistake(town.replace("\"iso10646\"", "\"ISO10646\"").trim()) is none
  expect mistake(town_font([bdf_glyph("space", 32, 6, "0 3 0 0", "")]) + "\u{1a}") is none
}

test "a font that's cut short anywhere is refused at its last line" {
  for size in 0..town.size - 1 {
    cut = town.bytes[..size]
    expect mistake(cut)?.starts_with("f:{max(cut.utf8_lossy().lines().size, 1)}: ") == true
  }

  expect mistake(town.trim_suffix("ENDFONT\n")) == "f:33: the font ends before ENDFONT"
}

test "a header's mistake is reported with its line" {
  expect mistake("part 一\n") == "f:1: expected STARTFONT, as a BDF font begins"
  expect mistake(town.replace("\"iso10646\"", "\"Big5\""))
    == "f:10: CHARSET_REGISTRY has to be ISO10646"
  expect mistake(town.replace("CHARS 2", "CHARS 3"))
    == "f:13: CHARS is 3, but the font has 2 glyphs"
  expect mistake(town.replace("CHARS 2", "CHARS 1"))
    == "f:13: CHARS is 1, but the font has 2 glyphs"
  expect mistake(town.replace("CHARS 2", "")) == "f:14: expected CHARS before this"
  expect mistake(town.replace("ENDPROPERTIES", "")) == "f:14: expected ENDPROPERTIES before this"
  for number in ["", "six", "2147483648"] {
    expect mistake(town.replace("PIXEL_SIZE 6", "PIXEL_SIZE {number}"))
      == "f:7: expected a whole number that fits in 32 bits"
  }

  for keyword in [
    "PIXEL_SIZE", "FONT_ASCENT", "FONT_DESCENT", "CHARSET_REGISTRY", "FONTBOUNDINGBOX",
  ] {
    expect mistake(town.replace(keyword, "COMMENT {keyword}"))
      == "f:13: the font has no {keyword} before this"
  }
}

test "a font is only read if it has one bit for each pixel, however SIZE is written" (bits: Int) {
  start = "SIZE {each("6 72 72", "10.5 75 75")}"
  (before, after) = each((" ", ""), ("\t", " "), ("  ", " 9"))
  for number in [bits, bits % 9, 1] {
    expect mistake(town.replace("SIZE 6 72 72", "{start}{before}{number}{after}"))
      == if number == 1 { none } else { "f:4: the font has to have 1 bit for each pixel" }
  }

  // The next line's words aren't taken for a fourth number, and nor is a comment a SIZE line.
  expect mistake(town.replace("SIZE 6 72 72", "{start}{before}\n8\nCOMMENT {start} 8")) is none
}

test "a glyph's mistake is reported with its line" {
  expect mistake(town.replace("ENCODING 22303", ""))
    == "f:19: a glyph needs an ENCODING and a BBX before its BITMAP"
  expect mistake(town.replace("e0\ne0", "e0\nxx")) == "f:22: expected a row in hex, or ENDCHAR"
  expect mistake(town.replace("e0\ne0", "e0"))
    == "f:22: this glyph's BBX has 3 rows, but its BITMAP has 2"
  expect mistake(town.replace("STARTCHAR spare one", "")) == "f:25: expected STARTCHAR or ENDFONT"
}

test "two glyphs never pass for one, whichever lines are lost between them" {
  lines = town.replace("CHARS 2", "CHARS 1").lines()

  // The first glyph's ENCODING is on line 15, and the second's on line 25.
  for first in 15..24 {
    for end in first + 1..=24 {
      expect mistake((lines[..first] + lines[end..]).join("\n")) is not none
    }
  }
}

const square = Square { size: 5, left: 0, bottom: -1 }

fn with_one_more(font: Str) -> Text {
  read("f", font).with_glyphs(Set(), [concat(["new\n"])], square).utf8_lossy()
}

test "the bounding box grows just enough" {
  (before, after) = each(
    ("3 3 0 0", "5 5 0 -1"),
    ("9 9 -2 -3", "9 9 -2 -3"),
    ("3 9 -2 1", "7 11 -2 -1"),
    ("9 2 1 -4", "10 8 0 -4"),
  )
  expect with_one_more(town_font([], before)) == town_font(["new\n"], after)
}

test "only the numbers that change are written again" {
  spaced = town_font([], " 09\t3  +0 0 ").replace("CHARS 0", "CHARS  00 ")
  expect with_one_more(spaced)
    == town_font(["new\n"], " 09\t5  +0 -1 ").replace("CHARS 1", "CHARS  1 ")
  expect read("f", spaced).with_glyphs(Set(), [], square) == spaced.bytes
}
