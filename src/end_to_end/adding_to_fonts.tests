// What `font --into` keeps, replaces and refuses, also when it saves in place.
import file_details
import server/scenarios {
  CommandResult, check_all_or_nothing, check_concurrent, main_host, read_file, run_command,
  write_file,
}
import /src/main { Mode, chmod, details, expect_edit_is_kept, refusal, with_tool }
import /src/samples { bdf_glyph, town_font, town_glyph }
import ./fonts { flagged_pair, lost_length, new_header, run_font }

const add_in_place_command = "font parts chars -s 6 --allow-flagged --into base.bdf --out base.bdf"

pub fn add_to_font(font: Str, characters: Str, options: Str = "-s 5") -> CommandResult {
  write_file("base.bdf", font)
  run_font(characters, "--into base.bdf {options}")
}

fn with_town_font(scene: fn()) {
  with_tool(() => {
    write_file("base.bdf", town_font([town_glyph("rare-4E8C", 0x4e8c), town_glyph("A", 65)]))
    scene()
  })
}

test "adding replaces our described glyphs, keeps the rest, and skips what the font has"
    with scenarios {
  with_tool(() => {
    kept: List<Text> = [
      town_glyph("uni571F", 22303, "40 e0 e0"),
      town_glyph("spare", -1, "A0 40 A0"),
      town_glyph("rare-E005", 57349, "E0 00 E0"),
    ]
    font = town_font([town_glyph("rare-E000", 57344, "80 80 80")] + kept)
    expect add_to_font(font, "char U+E000 匚\nchar 土 土\nchar 士 士", "-s 5 --out base.bdf")
      == CommandResult { stderr: "U+571F is already in the font\n" }

    added = [
      bdf_glyph("rare-58EB", 22763, 6, "5 5 0 -1", "20 20 F8 20 70"),
      bdf_glyph("rare-E000", 57344, 6, "5 5 0 -1", "F8 80 80 80 F8"),
    ]
    write_file("none.txt", "# Nothing is described.\n")
    expect run_command("font none.txt --size 5 --into base.bdf")
      == CommandResult { stdout: town_font(kept + added, "5 5 0 -1") }
  })
}

test "our old glyph goes, even if the new one is left out" with scenarios {
  with_tool(() => {
    (flagged, clean) = flagged_pair()
    font = new_header(3, 3, 0, 2) + flagged + clean + "ENDFONT\n"
    expect add_to_font(font, "char U+E000 工\nchar U+E001 匚", "-s 3") == CommandResult {
      exit_code: 1,
      stdout: new_header(3, 3, 0, 1) + clean + "ENDFONT\n",
      stderr: lost_length,
    }
  })
}

test "a skipped character's flag doesn't count, and its square isn't held" with scenarios {
  with_tool(() => {
    font = town_font([town_glyph("uni5DE5", 0x5de5)])
    expect add_to_font(font, "char 工 工", "-s 3 {each("", "--allow-flagged")}")
      == CommandResult { stdout: font, stderr: "U+5DE5 is already in the font\n" }
  })
}

test "adding the same characters again changes no byte, even after others" with scenarios {
  with_tool(() => {
    options = "-s 3 --allow-flagged --into base.bdf --out base.bdf"
    write_file("base.bdf", town_font([town_glyph("uni571F", 22303)]))
    expect run_font("char U+E000 工\nchar U+E002 匚", options).exit_code == 1
    expect run_font("char U+E001 匚", options).exit_code == 0
    before = read_file("base.bdf")
    for again in ["char U+E000 工", "char U+E000 工\nchar U+E001 匚\nchar U+E002 匚"] {
      expect run_font(again, options) == CommandResult { exit_code: 1, stderr: lost_length }
      expect read_file("base.bdf") == before
    }

    // Once one of them has changed, they're all added afresh.
    expect run_font("char U+E000 匚\nchar U+E002 匚", options).exit_code == 0
    expect read_file("base.bdf")
        ?.lines()
        .filter_map(line => line.strip_prefix("STARTCHAR "))
        .join(" ")
      == "uni571F rare-E001 rare-E000 rare-E002"
  })
}

test "another glyph for a private-use code is a mistake at the description" with scenarios {
  with_tool(() => {
    for code in [0xe000, 0xf8ff, 0xf_0000, 0xf_fffd, 0x10_0000, 0x10_fffd] {
      name = "U+{code.hex(4).upper_ascii()}"
      expect add_to_font(town_font([town_glyph("uni", code)]), "char A 土\nchar {name} 匚")
        == refusal("chars.txt:17: {name} is for private use, and the font has another glyph for it")
    }

    for code in [0xd7ff, 0xf900, 0xe_ffff, 0xf_fffe, 0x10_fffe] {
      expect add_to_font(town_font([town_glyph("uni", code)]), "char U+{code.hex(4)} 匚").exit_code
        == 0
    }

    // None of these names is ours for U+E000.
    for name in ["uniE000", "rare-E001", "rare-e000", "rare-0E000", "rare-E000 mine"] {
      expect add_to_font(town_font([town_glyph(name, 0xe000)]), "char U+E000 匚").exit_code == 2
    }
  })
}

test "a font that can't be added to is refused, and stays as it was" with scenarios {
  with_tool(() => {
    town = town_font([town_glyph("A440", 42048, "00 E0 00")])
    in_big5 = town.replace("\"iso10646\"", "\"Big5\"")
    expect add_to_font(in_big5, "char U+E000 匚", "-s 5 --out base.bdf")
      == refusal("base.bdf:10: CHARSET_REGISTRY has to be ISO10646")
    expect read_file("base.bdf") == in_big5
    expect add_to_font(town, "", "-s 7").exit_code == 2
    expect add_to_font(town.replace("ASCENT 5", "ASCENT 1"), "") == refusal(
      "5 px is too large for a font whose cell is 6, and whose ascent and descent come to 4"
    )
    expect add_to_font(town, "", "-s 5 --cell 6").exit_code == 2
    expect run_font("", "-s 5 --into x") == refusal("\"x\": no such file or folder")
  })
}

test "a gray font is refused at its SIZE line, and one of one bit for each pixel isn't"
    with scenarios {
  with_tool(() => {
    font = town_font([town_glyph("uni4E00", 0x4e00)])
    gray = font.replace("SIZE 6 72 72", "SIZE 6 72 72 8")
    expect add_to_font(gray, "char U+E000 匚", "-s 5 {each("", "--out base.bdf")}")
      == refusal("base.bdf:4: the font has to have 1 bit for each pixel")
    expect read_file("base.bdf") == gray

    added = add_to_font(font, "char U+E000 匚").stdout
    expect add_to_font(font.replace("SIZE 6 72 72", "SIZE 6 72 72 1"), "char U+E000 匚")
      == CommandResult { stdout: added.replace("SIZE 6 72 72", "SIZE 6 72 72 1") }
  })
}

test "a font that can't be read is refused in place too, before any mistake in the files"
    with scenarios {
  with_town_font(() => {
    chmod("base.bdf", 0o200)
    run = run_font(each("char A 土", "char A 水"), "-s 5 --into base.bdf --out base.bdf")
    expect run.exit_code == 2 and run.stderr.starts_with("rarechars: \"base.bdf\": ")
  })
}

test "adding in place keeps the font's permissions, and a link to it" (mode: Mode) with scenarios {
  with_town_font(() => {
    chmod("base.bdf", mode | 0o600)
    main_host().run_function(() => file_details.make_symlink("base.bdf", "link.bdf"))
    printed = run_font("char 土 土", "-s 5 --into base.bdf")
    expect run_font("char 土 土", "-s 5 --into base.bdf --out link.bdf") == CommandResult {}
    expect read_file("base.bdf") == printed.stdout and details("base.bdf").mode == mode | 0o600
  })
}

test "whatever fails, my font is the old one or the new one" with scenarios {
  with_town_font(() => check_all_or_nothing(add_in_place_command))
}

test "two commands that add to one font at once keep each other's characters" with scenarios {
  with_town_font(() => {
    write_file("more", "char 十 十")
    check_concurrent(add_in_place_command, "font parts more -s 6 --into base.bdf --out ./base.bdf")
  })
}

test "however two commands that add a code in place overlap, the font has the latest edit"
    with scenarios {
  with_tool(() => {
    expect run_command("font parts chars -s 8 --out base.bdf").exit_code == 0
    expect_edit_is_kept("font parts chars -s 8 --into base.bdf --out base.bdf", ["base.bdf"])
  })
}
