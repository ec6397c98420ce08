// What `show` and `build` draw, and which glyphs they flag.
import server/scenarios { CommandResult, read_file_bytes, run_command, write_file }
import /src/main { shown, with_tool }
import /src/samples { mouth, with_strokes }

test "README.md's first glyph runs as it's shown" with scenarios {
  with_tool(() => {
    earth = "12,40 88,40;50,0 50,100;0,100 100,100"
    write_file("my.txt", with_strokes("part 口;{mouth}\npart 土;{earth}\nchar U+E000 ⿱口土"))
    rows = "######## #......# ######## ........ ....#... .######. ....#... ########"
    expect run_command("show ⿱口土 my.txt --size 8")
      == CommandResult { stdout: "8 px\n" + shown(rows) }
    expect run_command("build my.txt --out out")
      == CommandResult { stderr: "3 glyphs built, 0 flagged\n" }
    expect run_command("build my.txt --out out --size 7 --size 12") == CommandResult {
      exit_code: 1,
      stdout: "U+E000 ⿱口土 at 7 px: 土 touches another part\n",
      stderr: "2 glyphs built, 1 flagged\n",
    }
  })
}

test "show draws each size once, and says which are flagged" with scenarios {
  with_tool(() => {
    expect run_command("show 十 parts -s 3")
      == CommandResult { stdout: "3 px\n" + shown(".#. ### .#.") }
    expect run_command("show 二 parts -s 3 -s 2 -s 3") == CommandResult {
      exit_code: 1,
      stdout: "2 px, flagged: strokes 1 and 2 of 二 touch\n{shown("## ##")}"
        + "3 px\n{shown("### ... ###")}",
    }
  })
}

test "show draws a part inside another's room" with scenarios {
  with_tool(() => {
    write_file("f", with_strokes("part 口;{mouth}\nroom ⿴ 25,25 75,75\nchar U+E000 口"))
    expect run_command("show ⿴口口 f --size 7") == CommandResult {
      stdout: "7 px\n" + shown("####### #.....# #.###.# #.#.#.# #.###.# #.....# #######"),
    }

    expect run_command("show 口 f --size 3")
      == CommandResult { stdout: "3 px\n" + shown("### #.# ###") }
  })
}

test "show flags parts that touch, from a file with comments, tabs, wide spaces and CR LF"
    with scenarios {
  with_tool(() => {
    write_file("f", "# One upright\r\npart\u{3000}丨\r\n\tstroke 50,0 50,100  # top to bottom\r\n")
    expect run_command("show ⿲丨丨丨 f --size 5 --size 3 --size 5") == CommandResult {
      exit_code: 1,
      stdout: "3 px, flagged: 丨 touches another part\n{shown("### ".repeat(3))}"
        + "5 px\n{shown("#.#.# ".repeat(5))}",
    }
  })
}

test "build lists each flagged glyph, and exits with 1 if there are any" with scenarios {
  with_tool(() => {
    expect run_command("build parts chars -o out")
      == CommandResult { stderr: "6 glyphs built, 0 flagged\n" }
    expect read_file_bytes("out/glyphs.bin")?.size == 9 + 3 + 2 * (4 + 25 + 33 + 73)
    expect run_command("build parts chars -o out -s 6 -s 7") == CommandResult {
      exit_code: 1,
      stdout: "U+E000 ⿱十二 at 6 px: 二 touches another part\n",
      stderr: "4 glyphs built, 1 flagged\n",
    }

    expect run_command("build parts -o out")
      == CommandResult { stderr: "0 glyphs built, 0 flagged\n" }
  })
}

test "show draws the long stroke longer, and a centered short one set in at both ends"
    with scenarios {
  with_tool(() => {
    write_file("f", with_strokes("""
      part 土;12,40 88,40;50,0 50,100;0,100 100,100
      part 士;0,40 100,40;50,0 50,100;15,100 85,100
      part 工;10,0 90,0;50,0 50,100;0,100 100,100
      part H;0,0 0,100;0,50 100,50;100,90 100,10
      """))
    expect run_command("show 土 f -s 5")
      == CommandResult { stdout: "5 px\n" + shown("..#.. ..#.. .###. ..#.. #####") }
    expect run_command("show 士 f -s 5")
      == CommandResult { stdout: "5 px\n" + shown("..#.. ..#.. ##### ..#.. .###.") }
    expect run_command("show 工 f -s 3 -s 5") == CommandResult {
      exit_code: 1,
      stdout: "3 px, flagged: strokes 1 and 3 of 工 have lost their difference in length\n"
        + shown("### .#. ###")
        + "5 px\n"
        + shown(".###. ..#.. ..#.. ..#.. #####"),
    }

    expect run_command("show H f -s 3 -s 5") == CommandResult {
      exit_code: 1,
      stdout: "3 px, flagged: strokes 1 and 3 of H have lost their difference in length\n"
        + shown("#.# ### #.#")
        + "5 px\n"
        + shown("#.... #...# ##### #...# #...."),
    }
  })
}

test "build flags a lost difference in length, in long and short pairs alone" with scenarios {
  with_tool(() => {
    write_file("font", with_strokes("""
      part by-20;10,0 90,0;50,0 50,100;0,100 100,100
      part by-19;10,0 91,0;50,0 50,100;0,100 100,100
      part not-within;0,0 70,0;50,0 50,100;10,100 100,100
      part 二;15,0 85,0;0,100 100,100
      char U+E000 \{by-19}
      char U+E001 \{by-20}
      char U+E002 \{not-within}
      char U+E003 二
      """))
    expect run_command("build font -o out -s 3") == CommandResult {
      exit_code: 1,
      stdout: "U+E001 \{by-20} at 3 px: strokes 1 and 3 of by-20 have lost their difference in length\n",
      stderr: "4 glyphs built, 1 flagged\n",
    }
  })
}

test "characters with 土 and 士 get the pixels that tell them apart" with scenarios {
  with_tool(() => {
    write_file("examples", samples.parts)
    write_file("fish", "char U+29D5A ⿰魚土\nchar U+E000 ⿰魚士")
    write_file("words", "char U+E000 ⿰言⿰土土\nchar U+E001 ⿰言⿰士士")
    expect run_command("build examples fish -o out -s 12 -s 16 -s 24")
      == CommandResult { stderr: "6 glyphs built, 0 flagged\n" }
    expect run_command("build examples words -o out -s 16")
      == CommandResult { stderr: "2 glyphs built, 0 flagged\n" }
  })
}

test "a stroke on top of a slant is hidden, unless some of it sticks out" with scenarios {
  with_tool(() => {
    write_file("font", with_strokes("""
      part inside;50,0 0,100;40,20 20,60
      part backward;50,0 0,100;0,100 50,0
      part first;30,15 70,35;0,0 100,50 100,100
      part 丿;50,0 20,60;40,20 0,100
      char U+E000 \{inside}
      char U+E001 \{backward}
      char U+E002 \{first}
      char U+E003 丿
      """))
    size = each(12, 16, 32)
    expect run_command("build font -o out -s {size}") == CommandResult {
      exit_code: 1,
      stdout: "U+E000 \{inside} at {size} px: stroke 2 of inside is hidden\n"
        + "U+E001 \{backward} at {size} px: stroke 1 of backward is hidden\n"
        + "U+E002 \{first} at {size} px: stroke 1 of first is hidden\n",
      stderr: "4 glyphs built, 3 flagged\n",
    }
  })
}

test "a nested group gives up its blanks before another part goes short" with scenarios {
  with_tool(() => {
    write_file("examples", samples.parts)
    stem = "......#..... "
    rows = "{stem} .##########. {stem} ..########.. {stem} ############ {stem}"
      + "...#....#... ############ ...#....#... #..........# ############"
    expect run_command("show ⿱丰⿱艹凵 examples -s 12")
      == CommandResult { stdout: "12 px\n" + shown(rows) }

    write_file("roomy", "char U+E000 ⿱毛⿱勹山\nchar U+E001 ⿰⿰子厂灬")
    expect run_command("build examples roomy -o out -s 16")
      == CommandResult { stderr: "2 glyphs built, 0 flagged\n" }

    write_file("crowded", "char U+E000 ⿱目⿱口口")
    expect run_command("build examples crowded -o out -s 13").stdout
      == "U+E000 ⿱目⿱口口 at 13 px: 口 touches another part\n"
  })
}
