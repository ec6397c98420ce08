// Mistakes in the input, which are reported with their lines and change nothing.
import io
import sim
import server/scenarios { main_host, read_file_bytes, run_command, write_file }
import /src/main { parts, refusal, saved, with_tool }
import /src/samples { mouth, with_strokes }

// 木 in Big5, which older records from Taiwan often use.
const big5: [u8; 2] = [0xa4, 0xec]

test "bad input is refused with 2" with scenarios {
  with_tool(() => {
    expect run_command("show 十 x") == refusal("\"x\": no such file or folder")
    expect run_command("show ⿰十水 parts") == refusal("no part is named 水")
    expect run_command("show 十 parts parts").stderr
      .starts_with("rarechars: parts:1: 二 is already")
    expect run_command("show 十 parts -s 0").exit_code == 2
    expect run_command("show 十 parts -s 65").exit_code == 2
    expect run_command("show 十").exit_code == 2
  })
}

test "a mistake leaves the last build as it was, and makes no folder" with scenarios {
  with_tool(() => {
    expect run_command("build parts chars -o out").exit_code == 0
    before = read_file_bytes("out/glyphs.bin")
    write_file("chars", "char 二 二\nchar 汁 ⿰氵十")
    expect run_command("build parts chars -o out") == refusal("chars:2: no part is named 氵")
    expect read_file_bytes("out/glyphs.bin") == before
    expect run_command("build parts chars -o new/out") == refusal("chars:2: no part is named 氵")
    expect not main_host().run_function(() => io.exists("new"))
  })
}

test "an overlaid description is refused, and nothing is written" with scenarios {
  with_tool(() => {
    write_file("parts", with_strokes("part 口;{mouth}"))
    write_file("chars", "char U+E000 ⿰口口\nchar U+E001 ⿻口口\n")
    run = run_command("build chars parts --out out")
    expect run.exit_code == 2
      and run.stdout == ""
      and run.stderr.starts_with("rarechars: chars:2: ")
    expect not main_host().run_function(() => io.exists("out"))
  })
}

test "a stroke that runs into a room is reported at its part's line" with scenarios {
  with_tool(() => {
    write_file("f", with_strokes("# A bar\npart 口;{mouth};0,50 100,50\nroom ⿴ 25,25 75,75"))
    expect run_command("show 口 f") == refusal("f:2: stroke 4 of 口 runs into its room")
  })
}

test "text that isn't UTF-8 is reported with its line" with scenarios {
  with_tool(() => {
    write_file("chars", concat(["char 二 二\nchar 十 十  # ", big5, "\n"]))
    expect run_command("build parts chars -o out") == refusal("chars:2: this line isn't UTF-8")
  })
}

test "any damage is reported with its line, and leaves the last build" (_run: u32) with scenarios {
  lines = (parts + "\nchar 二 二\nchar U+E000 ⿱十二").lines()
  (damaged, ending) = (Sim.below(lines.size), sim.one_of(["\n", "\r\n", "\r"]))

  // It's put anywhere in the line, even inside a character. A byte from 0xf8 up is never UTF-8.
  damage = sim.one_of([concat([big5]), concat([[u8(0xf8 + Sim.below(8))]]), concat([" ⿻ "])])
  var bytes = List<u8>()
  for at, line in lines {
    cut = Sim.below(line.size + 1)
    bytes.extend(
      if at == damaged {
        concat([line.bytes[..cut], damage, line.bytes[cut..]])
      } else {
        concat([line])
      }
    )
    bytes.extend(ending)
  }

  with_tool(() => {
    expect run_command("build parts chars -o out").exit_code == 0
    before = saved()
    write_file("f", bytes)
    run = run_command("build f -o out")
    expect run.exit_code == 2 and run.stderr.starts_with("rarechars: f:{damaged + 1}: ")
    expect saved() == before
  })
}
