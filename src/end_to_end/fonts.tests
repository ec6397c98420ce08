// What `font` prints and saves when it starts a new font.
import codec
import sim
import server/scenarios { CommandResult, check_all_or_nothing, read_file, run_command, write_file }
import /src/glyph { GlyphSize }
import /src/main { Mode, bold_option, chmod, details, refusal, with_tool }
import /src/plain/model
import /src/samples { bdf_glyph, with_strokes }

const font_parts = with_strokes("""
  part 土;12,40 88,40;50,0 50,100;0,100 100,100
  part 士;0,40 100,40;50,0 50,100;15,100 85,100
  part 工;10,0 90,0;50,0 50,100;0,100 100,100
  part 匚;0,0 100,0;0,0 0,100 100,100

  """)

pub const lost_length =
  "U+E000 工 at 3 px: strokes 1 and 3 of 工 have lost their difference in length\n"

// The first character is described at line 16 of chars.txt.
pub fn run_font(characters: Str, options: Str) -> CommandResult {
  write_file("chars.txt", font_parts + characters)
  run_command("font chars.txt {options}")
}

pub fn new_header(
  cell: Int,
  ascent: Int,
  descent: Int,
  count: Int,
  weight: Str = "medium",
) -> Text {
  """
    STARTFONT 2.1
    FONT -rarechars-rare-{weight}-r-normal--{cell}-{cell}0-72-72-c-{cell}0-iso10646-1
    SIZE {cell} 72 72
    FONTBOUNDINGBOX {cell} {cell} 0 {-descent}
    STARTPROPERTIES 6
    FAMILY_NAME "rare"
    PIXEL_SIZE {cell}
    FONT_ASCENT {ascent}
    FONT_DESCENT {descent}
    CHARSET_REGISTRY "ISO10646"
    CHARSET_ENCODING "1"
    ENDPROPERTIES
    CHARS {count}

    """
}

pub fn flagged_pair() -> (Text, Text) {
  (
    bdf_glyph("rare-E000-flagged", 57344, 3, "3 3 0 0", "E0 40 E0"),
    bdf_glyph("rare-E001", 57345, 3, "3 3 0 0", "E0 80 E0"),
  )
}

test "font prints the glyphs in order of code" with scenarios {
  with_tool(() => {
    expect run_font("char 士 士\nchar 土 土", "--size 5") == CommandResult {
      stdout: new_header(5, 5, 0, 2)
        + bdf_glyph("rare-571F", 22303, 5, "5 5 0 0", "20 20 70 20 F8")
        + bdf_glyph("rare-58EB", 22763, 5, "5 5 0 0", "20 20 F8 20 70")
        + "ENDFONT\n",
    }

    expect run_font("", "--size 5")
      == CommandResult { stdout: new_header(5, 5, 0, 0) + "ENDFONT\n" }
  })
}

test "font centers each glyph in a larger cell" with scenarios {
  with_tool(() => {
    rows = "FF80 8000 8000 8000 8000 8000 8000 8000 FF80"
    expect run_font("char U+2A736 匚", "--size 9 --cell 12") == CommandResult {
      stdout: new_header(12, 11, 1, 1)
        + bdf_glyph("rare-2A736", 173878, 12, "9 9 1 1", rows)
        + "ENDFONT\n",
    }
  })
}

test "font lists a flagged glyph, and takes it only when it's asked to" with scenarios {
  with_tool(() => {
    (flagged, clean) = flagged_pair()
    expect run_font("char U+E000 工\nchar U+E001 匚", "--size 3 --allow-flagged") == CommandResult {
      exit_code: 1,
      stdout: new_header(3, 3, 0, 2) + flagged + clean + "ENDFONT\n",
      stderr: lost_length,
    }

    expect run_font("char U+E000 工\nchar U+E001 匚", "--size 3") == CommandResult {
      exit_code: 1,
      stdout: new_header(3, 3, 0, 1) + clean + "ENDFONT\n",
      stderr: lost_length,
    }
  })
}

test "a font has the bitmaps and flags of the plain version's build" (
  size: GlyphSize,
  is_bold: Bool,
) with scenarios {
  text = samples.any_collection()
  trace(text)
  (cell, allows_flagged) = (size + Sim.below(256 - size), Sim.below(2) == 0)
  built = model.build("f", text, [size], is_bold)
  (descent, row_size) = (cell / 8, size.ceil_div(8))
  square = "{size} {size} {(cell - size) / 2} {cell - descent - (cell - size) / 2 - size}"

  // The packed file's header has one size and four codes.
  var glyphs = List<Text>()
  for at, record in built.packed[26..].chunks(1 + size * row_size).list() {
    if record[0] == 1 and not allows_flagged { continue }
    name = "rare-E00{at}" + if record[0] == 1 { "-flagged" } else { "" }
    rows = record[1..].chunks(row_size).map(row => codec.hex(row).upper_ascii()).join(" ")
    glyphs.push(bdf_glyph(name, 0xe000 + at, cell, square, rows))
  }

  with_tool(() => {
    write_file("f", text)
    flag = if allows_flagged { "--allow-flagged" } else { "" }
    expect run_command("font f -s {size} --cell {cell} {flag} {bold_option(is_bold)}")
      == CommandResult {
        exit_code: Int(not built.listed.is_empty()),
        stdout: new_header(
          cell,
          cell - descent,
          descent,
          glyphs.size,
          if is_bold { "bold" } else { "medium" },
        )
          + glyphs.join("")
          + "ENDFONT\n",
        stderr: built.listed.utf8_lossy(),
      }
  })
}

test "font takes one size, and a cell from that size to 255" with scenarios {
  with_tool(() => {
    expect run_font("", "") == refusal("font takes exactly one --size")
    expect run_font("", "-s 5 -s 6") == refusal("font takes exactly one --size")
    expect run_font("", "-s 5 --cell 4") == refusal(
      "5 px is too large for a font whose cell is 4, and whose ascent and descent come to 4"
    )
    expect run_font("", "-s 5 --cell 256").exit_code == 2
    expect run_font("", "-s 64 --cell 255").stdout == new_header(255, 224, 31, 0) + "ENDFONT\n"
    expect run_font("char A 水", "-s 5") == refusal("chars.txt:16: no part is named 水")
  })
}

test "font saves what it would print, and keeps the file's permissions" (mode: Mode)
    with scenarios {
  with_tool(() => {
    printed = run_font("char U+E000 工\nchar U+E001 匚", "-s 3")
    write_file("font.bdf", "old")
    chmod("font.bdf", mode | 0o600)
    expect run_command("font chars.txt -s 3 --out font.bdf")
      == CommandResult { exit_code: 1, stderr: lost_length }
    expect read_file("font.bdf") == printed.stdout and details("font.bdf").mode == mode | 0o600
  })
}

test "font saves nothing after a mistake, never replaces an input, and exits with 3 if it can't save"
    with scenarios {
  with_tool(() => {
    expect run_font("char A 水", "-s 5 --out font.bdf").exit_code == 2
    expect run_font("char A 土", "-s 5 --cell 4 --out font.bdf").exit_code == 2
    expect read_file("font.bdf") is none
    expect run_font("", "-s 5 --out ./chars.txt") == refusal("the output would replace chars.txt")
    expect run_font("char U+E000 匚", "-s 5 --out ./chars.txt")
      == refusal("the output would replace chars.txt")
    expect read_file("chars.txt") == font_parts + "char U+E000 匚"
    expect run_font("", "-s 5 --out no-folder/font.bdf").exit_code == 3
  })
}

test "whatever fails, a font is the old one or the new one" with scenarios {
  with_tool(() => {
    expect run_command("font parts chars -s 8 --out font.bdf").exit_code == 0
    check_all_or_nothing("font parts chars -s 9 --out font.bdf")
  })
}
