// These tests run the real main on a simulated machine.
import codec
import file_details
import sim
import unix
import server/scenarios {
  CommandResult, check_all_or_nothing, check_concurrent, main_host, read_file, read_file_bytes,
  run_command, write_file,
}
import ./plain/model
import ./samples { bdf_glyph, town_font, town_glyph, with_strokes }

pub const parts = """
  part 二
    stroke 20,0 80,0
    stroke 0,100 100,100
  part 十
    stroke 0,50 100,50
    stroke 50,0 50,100
  """

pub fn with_tool(scene: fn()) {
  scenarios.run(
    main,
    autostart: false,
    files: [("parts", parts), ("chars", "char 二 二\nchar U+E000 ⿱十二")],
    scene,
  )
}

pub fn saved() -> (List<u8>?, List<u8>?) {
  (read_file_bytes("out/glyphs.bin"), read_file_bytes("out/proof.html"))
}

pub fn chmod(path: Path, mode: Int) {
  main_host().run_function(() => file_details.chmod(path, mode))
}

pub fn details(path: Path) -> unix.Metadata {
  main_host().run_function(() => file_details.metadata(path, follow: true)) else panic("no file")
}

pub fn refusal(message: Str) -> CommandResult {
  CommandResult { exit_code: 2, stderr: "rarechars: {message}\n" }
}

pub type Mode = Int where 0 <= it <= 0o777

pub fn bold_option(is_bold: Bool) -> Str {
  if is_bold { "--bold" } else { "" }
}

const font_parts = with_strokes("""
  part 土;12,40 88,40;50,0 50,100;0,100 100,100
  part 士;0,40 100,40;50,0 50,100;15,100 85,100
  part 工;10,0 90,0;50,0 50,100;0,100 100,100
  part 匚;0,0 100,0;0,0 0,100 100,100

  """)

const lost_length =
  "U+E000 工 at 3 px: strokes 1 and 3 of 工 have lost their difference in length\n"

// The first character is described at line 16 of chars.txt.
fn run_font(characters: Str, options: Str) -> CommandResult {
  write_file("chars.txt", font_parts + characters)
  run_command("font chars.txt {options}")
}

fn new_header(cell: Int, ascent: Int, descent: Int, count: Int, weight: Str = "medium") -> Text {
  """
    STARTFONT 2.1
    FONT -rarechars-rare-{weight}-r-normal--{cell}-{cell}0-72-72-c-{cell}0-iso10646-1
    SIZE {cell} 72 72
    FONTBOUNDINGBOX {cell} {cell} 0 {-descent}
    STARTPROPERTIES 6
    FAMILY_NAME "rare"
    PIXEL_SIZE {cell}
    FONT_ASCENT {ascent}
    FONT_DESCENT {descent}
    CHARSET_REGISTRY "ISO10646"
    CHARSET_ENCODING "1"
    ENDPROPERTIES
    CHARS {count}

    """
}

test "font prints the glyphs in order of code" with scenarios {
  with_tool(() => {
    expect run_font("char 士 士\nchar 土 土", "--size 5") == CommandResult {
      stdout: new_header(5, 5, 0, 2)
        + bdf_glyph("rare-571F", 22303, 5, "5 5 0 0", "20 20 70 20 F8")
        + bdf_glyph("rare-58EB", 22763, 5, "5 5 0 0", "20 20 F8 20 70")
        + "ENDFONT\n",
    }

    expect run_font("", "--size 5")
      == CommandResult { stdout: new_header(5, 5, 0, 0) + "ENDFONT\n" }
  })
}

test "font centers each glyph in a larger cell" with scenarios {
  with_tool(() => {
    rows = "FF80 8000 8000 8000 8000 8000 8000 8000 FF80"
    expect run_font("char U+2A736 匚", "--size 9 --cell 12") == CommandResult {
      stdout: new_header(12, 11, 1, 1)
        + bdf_glyph("rare-2A736", 173878, 12, "9 9 1 1", rows)
        + "ENDFONT\n",
    }
  })
}

fn flagged_pair() -> (Text, Text) {
  (
    bdf_glyph("rare-E000-flagged", 57344, 3, "3 3 0 0", "E0 40 E0"),
    bdf_glyph("rare-E001", 57345, 3, "3 3 0 0", "E0 80 E0"),
  )
}

test "font lists a flagged glyph, and takes it only when it's asked to" with scenarios {
  with_tool(() => {
    (flagged, clean) = flagged_pair()
    expect run_font("char U+E000 工\nchar U+E001 匚", "--size 3 --allow-flagged") == CommandResult {
      exit_code: 1,
      stdout: new_header(3, 3, 0, 2) + flagged + clean + "ENDFONT\n",
      stderr: lost_length,
    }

    expect run_font("char U+E000 工\nchar U+E001 匚", "--size 3") == CommandResult {
      exit_code: 1,
      stdout: new_header(3, 3, 0, 1) + clean + "ENDFONT\n",
      stderr: lost_length,
    }
  })
}

test "font takes one size, and a cell from that size to 255" with scenarios {
  with_tool(() => {
    expect run_font("", "") == refusal("font takes exactly one --size")
    expect run_font("", "-s 5 -s 6") == refusal("font takes exactly one --size")
    expect run_font("", "-s 5 --cell 4") == refusal(
      "5 px is too large for a font whose cell is 4, and whose ascent and descent come to 4"
    )
    expect run_font("", "-s 5 --cell 256").exit_code == 2
    expect run_font("", "-s 64 --cell 255").stdout == new_header(255, 224, 31, 0) + "ENDFONT\n"
    expect run_font("char A 水", "-s 5") == refusal("chars.txt:16: no part is named 水")
  })
}

test "a font has the bitmaps and flags of the plain version's build" (
  size: GlyphSize,
  is_bold: Bool,
) with scenarios {
  text = samples.any_collection()
  trace(text)
  (cell, allows_flagged) = (size + Sim.below(256 - size), Sim.below(2) == 0)
  built = model.build("f", text, [size], is_bold)
  (descent, row_size) = (cell / 8, size.ceil_div(8))
  square = "{size} {size} {(cell - size) / 2} {cell - descent - (cell - size) / 2 - size}"

  // The packed file's header has one size and four codes.
  var glyphs = List<Text>()
  for at, record in built.packed[26..].chunks(1 + size * row_size).list() {
    if record[0] == 1 and not allows_flagged { continue }
    name = "rare-E00{at}" + if record[0] == 1 { "-flagged" } else { "" }
    rows = record[1..].chunks(row_size).map(row => codec.hex(row).upper_ascii()).join(" ")
    glyphs.push(bdf_glyph(name, 0xe000 + at, cell, square, rows))
  }

  with_tool(() => {
    write_file("f", text)
    flag = if allows_flagged { "--allow-flagged" } else { "" }
    expect run_command("font f -s {size} --cell {cell} {flag} {bold_option(is_bold)}")
      == CommandResult {
        exit_code: Int(not built.listed.is_empty()),
        stdout: new_header(
          cell,
          cell - descent,
          descent,
          glyphs.size,
          if is_bold { "bold" } else { "medium" },
        )
          + glyphs.join("")
          + "ENDFONT\n",
        stderr: built.listed.utf8_lossy(),
      }
  })
}

test "font saves what it would print, and keeps the file's permissions" (mode: Mode)
    with scenarios {
  with_tool(() => {
    printed = run_font("char U+E000 工\nchar U+E001 匚", "-s 3")
    write_file("font.bdf", "old")
    chmod("font.bdf", mode | 0o600)
    expect run_command("font chars.txt -s 3 --out font.bdf")
      == CommandResult { exit_code: 1, stderr: lost_length }
    expect read_file("font.bdf") == printed.stdout and details("font.bdf").mode == mode | 0o600
  })
}

test "font saves nothing after a mistake, never replaces an input, and exits with 3 if it can't save"
    with scenarios {
  with_tool(() => {
    expect run_font("char A 水", "-s 5 --out font.bdf").exit_code == 2
    expect run_font("char A 土", "-s 5 --cell 4 --out font.bdf").exit_code == 2
    expect read_file("font.bdf") is none
    expect run_font("", "-s 5 --out ./chars.txt") == refusal("the output would replace chars.txt")
    expect run_font("", "-s 5 --out no-folder/font.bdf").exit_code == 3
  })
}

test "whatever fails, a font is the old one or the new one" with scenarios {
  with_tool(() => {
    expect run_command("font parts chars -s 8 --out font.bdf").exit_code == 0
    check_all_or_nothing("font parts chars -s 9 --out font.bdf")
  })
}

fn add_to_font(font: Str, characters: Str, options: Str = "-s 5") -> CommandResult {
  write_file("base.bdf", font)
  run_font(characters, "--into base.bdf {options}")
}

test "our old glyph goes, even if the new one is left out" with scenarios {
  with_tool(() => {
    (flagged, clean) = flagged_pair()
    font = new_header(3, 3, 0, 2) + flagged + clean + "ENDFONT\n"
    expect add_to_font(font, "char U+E000 工\nchar U+E001 匚", "-s 3") == CommandResult {
      exit_code: 1,
      stdout: new_header(3, 3, 0, 1) + clean + "ENDFONT\n",
      stderr: lost_length,
    }
  })
}

test "adding replaces our described glyphs, keeps the rest, and skips what the font has"
    with scenarios {
  with_tool(() => {
    kept: List<Text> = [
      town_glyph("uni571F", 22303, "40 e0 e0"),
      town_glyph("spare", -1, "A0 40 A0"),
      town_glyph("rare-E005", 57349, "E0 00 E0"),
    ]
    font = town_font([town_glyph("rare-E000", 57344, "80 80 80")] + kept)
    expect add_to_font(font, "char U+E000 匚\nchar 土 土\nchar 士 士", "-s 5 --out base.bdf")
      == CommandResult { stderr: "U+571F is already in the font\n" }

    added = [
      bdf_glyph("rare-58EB", 22763, 6, "5 5 0 -1", "20 20 F8 20 70"),
      bdf_glyph("rare-E000", 57344, 6, "5 5 0 -1", "F8 80 80 80 F8"),
    ]
    write_file("none.txt", "# Nothing is described.\n")
    expect run_command("font none.txt --size 5 --into base.bdf")
      == CommandResult { stdout: town_font(kept + added, "5 5 0 -1") }
  })
}

test "a skipped character's flag doesn't count, and its square isn't held" with scenarios {
  with_tool(() => {
    font = town_font([town_glyph("uni5DE5", 0x5de5)])
    expect add_to_font(font, "char 工 工", "-s 3 {each("", "--allow-flagged")}")
      == CommandResult { stdout: font, stderr: "U+5DE5 is already in the font\n" }
  })
}

test "another glyph for a private-use code is a mistake at the description" with scenarios {
  with_tool(() => {
    for code in [0xe000, 0xf8ff, 0xf_0000, 0xf_fffd, 0x10_0000, 0x10_fffd] {
      name = "U+{code.hex(4).upper_ascii()}"
      expect add_to_font(town_font([town_glyph("uni", code)]), "char A 土\nchar {name} 匚")
        == refusal("chars.txt:17: {name} is for private use, and the font has another glyph for it")
    }

    for code in [0xd7ff, 0xf900, 0xe_ffff, 0xf_fffe, 0x10_fffe] {
      expect add_to_font(town_font([town_glyph("uni", code)]), "char U+{code.hex(4)} 匚").exit_code
        == 0
    }

    // None of these names is ours for U+E000.
    for name in ["uniE000", "rare-E001", "rare-e000", "rare-0E000", "rare-E000 mine"] {
      expect add_to_font(town_font([town_glyph(name, 0xe000)]), "char U+E000 匚").exit_code == 2
    }
  })
}

test "a font that can't be added to is refused, and stays as it was" with scenarios {
  with_tool(() => {
    town = town_font([town_glyph("A440", 42048, "00 E0 00")])
    in_big5 = town.replace("\"iso10646\"", "\"Big5\"")
    expect add_to_font(in_big5, "char U+E000 匚", "-s 5 --out base.bdf")
      == refusal("base.bdf:10: CHARSET_REGISTRY has to be ISO10646")
    expect read_file("base.bdf") == in_big5
    expect add_to_font(town, "", "-s 7").exit_code == 2
    expect add_to_font(town.replace("ASCENT 5", "ASCENT 1"), "") == refusal(
      "5 px is too large for a font whose cell is 6, and whose ascent and descent come to 4"
    )
    expect add_to_font(town, "", "-s 5 --cell 6").exit_code == 2
    expect run_font("", "-s 5 --into x") == refusal("\"x\": no such file or folder")
  })
}

test "a gray font is refused at its SIZE line, and one of one bit for each pixel isn't"
    with scenarios {
  with_tool(() => {
    font = town_font([town_glyph("uni4E00", 0x4e00)])
    gray = font.replace("SIZE 6 72 72", "SIZE 6 72 72 8")
    expect add_to_font(gray, "char U+E000 匚", "-s 5 {each("", "--out base.bdf")}")
      == refusal("base.bdf:4: the font has to have 1 bit for each pixel")
    expect read_file("base.bdf") == gray

    added = add_to_font(font, "char U+E000 匚").stdout
    expect add_to_font(font.replace("SIZE 6 72 72", "SIZE 6 72 72 1"), "char U+E000 匚")
      == CommandResult { stdout: added.replace("SIZE 6 72 72", "SIZE 6 72 72 1") }
  })
}

test "adding the same characters again changes no byte, even after others" with scenarios {
  with_tool(() => {
    options = "-s 3 --allow-flagged --into base.bdf --out base.bdf"
    write_file("base.bdf", town_font([town_glyph("uni571F", 22303)]))
    expect run_font("char U+E000 工\nchar U+E002 匚", options).exit_code == 1
    expect run_font("char U+E001 匚", options).exit_code == 0
    before = read_file("base.bdf")
    for again in ["char U+E000 工", "char U+E000 工\nchar U+E001 匚\nchar U+E002 匚"] {
      expect run_font(again, options) == CommandResult { exit_code: 1, stderr: lost_length }
      expect read_file("base.bdf") == before
    }

    // Once one of them has changed, they're all added afresh.
    expect run_font("char U+E000 匚\nchar U+E002 匚", options).exit_code == 0
    expect read_file("base.bdf")
        ?.lines()
        .filter_map(line => line.strip_prefix("STARTCHAR "))
        .join(" ")
      == "uni571F rare-E001 rare-E000 rare-E002"
  })
}

const add_in_place_command = "font parts chars -s 6 --allow-flagged --into base.bdf --out base.bdf"

fn with_town_font(scene: fn()) {
  with_tool(() => {
    write_file("base.bdf", town_font([town_glyph("rare-4E8C", 0x4e8c), town_glyph("A", 65)]))
    scene()
  })
}

test "whatever fails, my font is the old one or the new one" with scenarios {
  with_town_font(() => check_all_or_nothing(add_in_place_command))
}

test "two commands that add to one font at once keep each other's characters" with scenarios {
  with_town_font(() => {
    write_file("more", "char 十 十")
    check_concurrent(add_in_place_command, "font parts more -s 6 --into base.bdf --out ./base.bdf")
  })
}

test "adding in place keeps the font's permissions, and a link to it" (mode: Mode) with scenarios {
  with_town_font(() => {
    chmod("base.bdf", mode | 0o600)
    main_host().run_function(() => file_details.make_symlink("base.bdf", "link.bdf"))
    printed = run_font("char 土 土", "-s 5 --into base.bdf")
    expect run_font("char 土 土", "-s 5 --into base.bdf --out link.bdf") == CommandResult {}
    expect read_file("base.bdf") == printed.stdout and details("base.bdf").mode == mode | 0o600
  })
}

// Pauses a command before each of its file operations, and meanwhile edits a description and gives
// the command again. Whichever of the two reads last sees the edit.
pub fn expect_edit_is_kept(command: Str, outputs: [Str]) {
  write_file("chars", "char U+E000 ⿰十十")
  operation = each(1..=90)
  (older, newer) = sim.pause_at_file_operation(
    operation,
    1s,
    () => run_command(command),
    _ => {
      write_file("chars", "char U+E000 ⿱十二")
      run_command(command)
    },
  )

  if operation == 90 { expect newer is none }  // So no operation was left out.
  expect older.exit_code == 0 and (newer?.exit_code else 0) == 0
  kept = outputs.map(path => read_file_bytes(path))
  expect run_command(command).exit_code == 0
  expect kept == outputs.map(path => read_file_bytes(path))
}

test "however two commands that add a code in place overlap, the font has the latest edit"
    with scenarios {
  with_tool(() => {
    expect run_command("font parts chars -s 8 --out base.bdf").exit_code == 0
    expect_edit_is_kept("font parts chars -s 8 --into base.bdf --out base.bdf", ["base.bdf"])
  })
}

const bold_parts = with_strokes("""
  part 口;0,0 0,100;0,0 100,0 100,100;0,100 100,100
  part 日;0,0 0,100;0,0 100,0 100,100;0,50 100,50;0,100 100,100
  part 田;0,0 0,100;0,0 100,0 100,100;0,50 100,50;50,0 50,100;0,100 100,100
  part 士;0,40 100,40;50,0 50,100;15,100 85,100
  part 丿;100,0 0,100
  part 丶;50,50

  """)

fn show_bold(arguments: Str) -> CommandResult {
  write_file("f", bold_parts)
  run_command("show {arguments} f --bold")
}

// Returns rows as `show` prints them. They have spaces between them, and # for ink.
pub fn shown(rows: Str) -> Text {
  rows.words().map(row => row.replace(".", " .").replace("#", "██") + "\n").join("")
}

test "bold spreads ink to the right, or from the last column to the left" with scenarios {
  with_tool(() => {
    expect show_bold("口 --size 7")
      == CommandResult { stdout: "7 px\n" + shown("####### " + "##...## ".repeat(5) + "#######") }
    expect show_bold("丿 --size 6")
      == CommandResult { stdout: "6 px\n" + shown("....## ....## ...##. ..##.. .##... ##....") }
    expect show_bold("丶 --size 1 --size 5") == CommandResult {
      stdout: "1 px\n{shown("#")}5 px\n{shown("..... ..... ..##. ..... .....")}",
    }

    (stem, bar) = ("........##...... ".repeat(3), "################ ")
    scholar = stem + bar + stem + "..#############. ................ "
    expect show_bold("⿱士口 --size 16") == CommandResult {
      stdout: "16 px\n" + shown(scholar + bar + "##............## ".repeat(5) + bar),
    }
  })
}

test "a glyph is flagged if bold closes a gap in a part, or between two" with scenarios {
  with_tool(() => {
    expect show_bold("口 -s 4") == CommandResult {
      exit_code: 1,
      stdout: "4 px, flagged: stroke 3 of 口 is hidden\n" + shown("#### ".repeat(4)),
    }

    expect show_bold("田 -s 7") == CommandResult {
      exit_code: 1,
      stdout: "7 px, flagged: strokes 2 and 4 of 田 touch\n"
        + shown("####### ##.#### ##.#### ".repeat(2) + "#######"),
    }

    expect show_bold("⿰口口 -s 12").stdout.starts_with("12 px, flagged: 口 touches another part\n")
    expect run_command("show {each("口 -s 4", "田 -s 7", "⿰口口 -s 12")} f").exit_code == 0
  })
}

test "build takes bold at every size" with scenarios {
  with_tool(() => {
    write_file("f", bold_parts + "char U+E000 ⿱日口")
    expect run_command("build f --out out --size 24 --size 32 --bold")
      == CommandResult { stderr: "2 glyphs built, 0 flagged\n" }

    // After a header of 15 bytes, each glyph has its flag, a bar and then two uprights.
    packed = read_file_bytes("out/glyphs.bin") else panic("no glyphs")
    expect codec.hex(packed[15..22]) == "00ffffffc00003"
    expect codec.hex(packed[88..97]) == "00ffffffffc0000003"
  })
}

test "a new font says that it's bold" with scenarios {
  with_tool(() => {
    (stem, sides) = ("0180 ", "C186 ".repeat(6))
    earth = stem.repeat(6) + "3FFC " + stem.repeat(7) + "FFFE"
    write_file("f", bold_parts + with_strokes("part 土;12,40 88,40;50,0 50,100;0,100 100,100"))
    write_file("g", "char 土 土\nchar U+E000 田")
    expect run_command("font f g --size 15 --cell 16 --bold") == CommandResult {
      stdout: new_header(16, 14, 2, 2, "bold")
        + bdf_glyph("rare-571F", 22303, 16, "15 15 0 -1", earth)
        + bdf_glyph("rare-E000", 57344, 16, "15 15 0 -1", "FFFE {sides} FFFE {sides} FFFE")
        + "ENDFONT\n",
    }
  })
}

test "a bold glyph replaces our plain one and the other way around, under the same FONT line"
    with scenarios {
  with_tool(() => {
    (header, thin) = (new_header(8, 7, 1, 2, each("medium", "bold")), "FF 80 80 80 80 80 80 FF")
    plain = bdf_glyph("rare-E000", 57344, 8, "8 8 0 -1", thin)
    bold = bdf_glyph("rare-E000", 57344, 8, "8 8 0 -1", "FF C0 C0 C0 C0 C0 C0 FF")
    other = bdf_glyph("rare-E001", 57345, 8, "8 8 0 -1", thin)
    input = with_strokes("part C;0,0 95,0;0,0 0,100 100,100\nroom ⿷ 20,20 92,80\nchar U+E000 C")
    expect add_to_font(header + plain + other + "ENDFONT\n", input, "--size 8 --bold")
      == CommandResult { stdout: header + other + bold + "ENDFONT\n" }

    font = header + bold + other + "ENDFONT\n"
    expect add_to_font(font, input, "--size 8 --bold") == CommandResult { stdout: font }
    expect add_to_font(font, input, "--size 8")
      == CommandResult { stdout: header + other + plain + "ENDFONT\n" }
  })
}
