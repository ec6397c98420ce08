// Compares all that `build` writes with src/plain/, the slow version of the whole build. These
// aren't in end_to_end/, since `stet prove` only covers all of src/plain/ if the tests of one of
// the program's modules import it.
import sim
import server/scenarios { read_file_bytes, run_command, write_file }
import /src/glyph { GlyphSize }
import /src/main { bold_option, parts, refusal, with_tool }
import /src/plain/model
import /src/samples { with_strokes }

fn expect_plain_output(text: Str, sizes: [GlyphSize], is_bold: Bool = false) {
  expected = model.build("f", text, sizes.map(size => size), is_bold)
  write_file("f", text)
  run = run_command(
    "build f -o out {sizes.map(size => "-s {size}").join(" ")} {bold_option(is_bold)}"
  )
  expect run.stdout == expected.listed.utf8_lossy()
  if expected.mistakes.is_empty() {
    expect run.exit_code == Int(not expected.listed.is_empty())
    expect read_file_bytes("out/proof.html")?.utf8_lossy() == expected.page.utf8_lossy()
    expect read_file_bytes("out/glyphs.bin") == expected.packed
  } else {
    expect run == refusal(expected.mistakes.join("\nrarechars: "))
  }
}

test "the examples come out as the plain version builds them" with scenarios {
  with_tool(() => expect_plain_output(samples.parts + samples.characters, [
    5, 12, 16, 17, 32, 33, 64,
  ]))
}

test "the examples come out in bold as the plain version builds them" with scenarios {
  with_tool(
    () => expect_plain_output(
      samples.parts + samples.characters,
      [1, 2, 5, 16, 24, 32, 33, 64],
      is_bold: true,
    )
  )
}

test "any collection comes out as the plain version builds it" (size: GlyphSize) with scenarios {
  text = samples.any_collection()
  trace(text)
  with_tool(() => expect_plain_output(text, if size > 11 { [11, size] } else { [size] }))
}

test "any collection comes out in bold as the plain version builds it" (size: GlyphSize)
    with scenarios {
  text = if Sim.below(2) == 0 { samples.any_collection() } else { samples.any_ladders() }
  trace(text)
  with_tool(
    () => expect_plain_output(
      text,
      if size > 11 { [3 + Sim.below(9), size] } else { [size] },
      is_bold: true,
    )
  )
}

test "any long and short strokes come out as the plain version builds them" (_run: u32)
    with scenarios {
  text = samples.any_ladders()
  trace(text)
  with_tool(() => expect_plain_output(text, [3 + Sim.below(6), 9 + Sim.below(12)]))
}

test "any strokes that overlap come out as the plain version builds them" (
  size: GlyphSize,
  is_bold: Bool,
) with scenarios {
  text = with_strokes("part a;{samples.any_overlaps().0}\nchar A a\nchar B ⿱aa")
  trace(text)
  with_tool(() => expect_plain_output(text, [size], is_bold))
}

test "a room that's as wide as a short stroke's margin still grows to hold its inside"
    with scenarios {
  text = with_strokes("""
    part 工;20,0 80,0;50,0 50,100;0,100 100,100
    room ⿷ 0,30 20,70
    part 川;0,0 0,100;50,0 50,100;100,0 100,100
    char A ⿷工川
    """)
  with_tool(() => expect_plain_output(text, [8, 9, 10, 11, 12, 14, 16]))
}

test "any spacing and any order of codes are read as the plain version reads them" (_run: u32)
    with scenarios {
  var text = parts + "\n"
  for _ in 0..=Sim.below(4) {
    code = sim.one_of(["U+41", "A", "U+42", "C", "U+E000", "十"])
    for word in ["char", code, sim.one_of(["⿱十二", "\{⿰}二\{十}", "十", "二", "⿰十", "水"])] {
      text.add(word)
      text.add(sim.one_of([" ", " ", " ", " ", " ", "  ", "\t", "\r", "\u{c}", "\u{3000}"]))
    }

    if Sim.below(2) == 0 { _ = text.pop() }
    text.add(sim.one_of(["\n", "\n", "\r\n", "#十\n"]))
  }

  trace(text)
  with_tool(() => expect_plain_output(text, [7]))
}
