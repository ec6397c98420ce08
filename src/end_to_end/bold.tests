// What `--bold` does in each command.
import codec
import server/scenarios { CommandResult, read_file_bytes, run_command, write_file }
import /src/main { shown, with_tool }
import /src/samples { bdf_glyph, with_strokes }
import ./adding_to_fonts { add_to_font }
import ./fonts { new_header }

const bold_parts = with_strokes("""
  part 口;0,0 0,100;0,0 100,0 100,100;0,100 100,100
  part 日;0,0 0,100;0,0 100,0 100,100;0,50 100,50;0,100 100,100
  part 田;0,0 0,100;0,0 100,0 100,100;0,50 100,50;50,0 50,100;0,100 100,100
  part 士;0,40 100,40;50,0 50,100;15,100 85,100
  part 丿;100,0 0,100
  part 丶;50,50

  """)

fn show_bold(arguments: Str) -> CommandResult {
  write_file("f", bold_parts)
  run_command("show {arguments} f --bold")
}

test "bold spreads ink to the right, or from the last column to the left" with scenarios {
  with_tool(() => {
    expect show_bold("口 --size 7")
      == CommandResult { stdout: "7 px\n" + shown("####### " + "##...## ".repeat(5) + "#######") }
    expect show_bold("丿 --size 6")
      == CommandResult { stdout: "6 px\n" + shown("....## ....## ...##. ..##.. .##... ##....") }
    expect show_bold("丶 --size 1 --size 5") == CommandResult {
      stdout: "1 px\n{shown("#")}5 px\n{shown("..... ..... ..##. ..... .....")}",
    }

    (stem, bar) = ("........##...... ".repeat(3), "################ ")
    scholar = stem + bar + stem + "..#############. ................ "
    expect show_bold("⿱士口 --size 16") == CommandResult {
      stdout: "16 px\n" + shown(scholar + bar + "##............## ".repeat(5) + bar),
    }
  })
}

test "a glyph is flagged if bold closes a gap in a part, or between two" with scenarios {
  with_tool(() => {
    expect show_bold("口 -s 4") == CommandResult {
      exit_code: 1,
      stdout: "4 px, flagged: stroke 3 of 口 is hidden\n" + shown("#### ".repeat(4)),
    }

    expect show_bold("田 -s 7") == CommandResult {
      exit_code: 1,
      stdout: "7 px, flagged: strokes 2 and 4 of 田 touch\n"
        + shown("####### ##.#### ##.#### ".repeat(2) + "#######"),
    }

    expect show_bold("⿰口口 -s 12").stdout.starts_with("12 px, flagged: 口 touches another part\n")
    expect run_command("show {each("口 -s 4", "田 -s 7", "⿰口口 -s 12")} f").exit_code == 0
  })
}

test "a stroke that lies wholly on another is hidden in bold too" with scenarios {
  with_tool(() => {
    write_file("f", with_strokes("part twice;50,0 0,100;0,100 50,0\nchar U+E000 \{twice}"))
    expect run_command("build f --out out --size 24 --bold") == CommandResult {
      exit_code: 1,
      stdout: "U+E000 \{twice} at 24 px: stroke 1 of twice is hidden\n",
      stderr: "1 glyph built, 1 flagged\n",
    }
  })
}

test "build takes bold at every size" with scenarios {
  with_tool(() => {
    write_file("f", bold_parts + "char U+E000 ⿱日口")
    expect run_command("build f --out out --size 24 --size 32 --bold")
      == CommandResult { stderr: "2 glyphs built, 0 flagged\n" }

    // After a header of 15 bytes, each glyph has its flag, a bar and then two uprights.
    packed = read_file_bytes("out/glyphs.bin") else panic("no glyphs")
    expect codec.hex(packed[15..22]) == "00ffffffc00003"
    expect codec.hex(packed[88..97]) == "00ffffffffc0000003"
  })
}

test "a new font says that it's bold" with scenarios {
  with_tool(() => {
    (stem, sides) = ("0180 ", "C186 ".repeat(6))
    earth = stem.repeat(6) + "3FFC " + stem.repeat(7) + "FFFE"
    write_file("f", bold_parts + with_strokes("part 土;12,40 88,40;50,0 50,100;0,100 100,100"))
    write_file("g", "char 土 土\nchar U+E000 田")
    expect run_command("font f g --size 15 --cell 16 --bold") == CommandResult {
      stdout: new_header(16, 14, 2, 2, "bold")
        + bdf_glyph("rare-571F", 22303, 16, "15 15 0 -1", earth)
        + bdf_glyph("rare-E000", 57344, 16, "15 15 0 -1", "FFFE {sides} FFFE {sides} FFFE")
        + "ENDFONT\n",
    }
  })
}

test "a bold glyph replaces our thin one and the other way around, under the same FONT line"
    with scenarios {
  with_tool(() => {
    (header, rows) = (new_header(8, 7, 1, 2, each("medium", "bold")), "FF 80 80 80 80 80 80 FF")
    thin = bdf_glyph("rare-E000", 57344, 8, "8 8 0 -1", rows)
    bold = bdf_glyph("rare-E000", 57344, 8, "8 8 0 -1", "FF C0 C0 C0 C0 C0 C0 FF")
    other = bdf_glyph("rare-E001", 57345, 8, "8 8 0 -1", rows)
    input = with_strokes("part C;0,0 95,0;0,0 0,100 100,100\nroom ⿷ 20,20 92,80\nchar U+E000 C")
    expect add_to_font(header + thin + other + "ENDFONT\n", input, "--size 8 --bold")
      == CommandResult { stdout: header + other + bold + "ENDFONT\n" }

    font = header + bold + other + "ENDFONT\n"
    expect add_to_font(font, input, "--size 8 --bold") == CommandResult { stdout: font }
    expect add_to_font(font, input, "--size 8")
      == CommandResult { stdout: header + other + thin + "ENDFONT\n" }
  })
}
