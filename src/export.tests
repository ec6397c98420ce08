// Compares adding to a font with README.md's rules, worked out on the glyphs that it's made from.
import sim
import ./samples { bdf_glyph, town_glyph, town_header, with_strokes }
import ./source { File }

// At 3 px, 工 is flagged and 匚 isn't.
const parts = with_strokes("""
  part 工;10,0 90,0;50,0 50,100;0,100 100,100
  part 匚;0,0 100,0;0,0 0,100 100,100

  """)

const codes: List<(Int, Text)> = [
  (0x41, "0041"),
  (0x571f, "571F"),
  (0xe000, "E000"),
  (0x2a736, "2A736"),
]

data Old { comment: List<u8>, text: Text, code: Int, is_ours: Bool }

// Its @ stands for a line end.
fn any_comment() -> List<u8> {
  big5: [u8; 2] = [0xa4, 0xec]
  sim.one_of([concat([""]), concat(["COMMENT ", big5, "@"]), concat(["@COMMENT ENDFONT @"])])
}

fn any_old_glyph(line_end: Str) -> Old {
  (code, digits) = sim.one_of(codes)
  (name, own_code, is_ours) = sim.one_of([
    ("rare-{digits}", code, true),
    ("rare-{digits}-flagged", code, true),
    ("rare-{digits}", -1, false),
    ("rare-{digits}", code + 1, false),
    ("uni{digits}", code, false),
  ])

  Old {
    comment: any_comment().replace("@", line_end),
    text: town_glyph(name, own_code).replace("\n", line_end),
    code: own_code,
    is_ours,
  }
}

fn added_to(font: [u8], text: Str, allows_flagged: Bool) -> Export {
  input = source.parse([File { name: "f", text }])
  add_to(base.read("base", font), input, Request { size: 3, allows_flagged })
}

test "adding to any font changes just what it should, and only once" (
  allows_flagged: Bool,
  _run: u32,
) {
  line_end = sim.one_of(["\n", "\r\n", "\r"])
  olds = List.filled_by(Sim.below(6), _ => any_old_glyph(sim.one_of([line_end, "\r\n"])))
  last_comment = any_comment().replace("@", line_end)
  ending = sim.one_of(["ENDFONT", "ENDFONT\n", "ENDFONT \r\n\nSTARTCHAR more"])
  font = concat([
    town_header("3 3 0 0", olds.size).replace("\n", line_end),
    olds.flat_map(each => concat([each.comment, each.text])),
    last_comment,
    ending,
  ])

  var text = copy parts, described = Set<Int>(), added = List<Text>(), skipped = ""
  var flags = "", is_mistake = false
  for (code, digits) in codes {
    if Sim.below(3) == 0 { continue }
    is_flagged = Sim.below(2) == 0
    text.add("char U+{digits} {if is_flagged { "工" } else { "匚" }}\n")
    described.add(code)
    if olds.any(each => each.code == code and not each.is_ours) {
      skipped.add("U+{digits} is already in the font\n")
      if code == 0xe000 { is_mistake = true }
    } else if is_flagged {
      flags.add(
        "U+{digits} 工 at 3 px: strokes 1 and 3 of 工 have lost their difference in length\n"
      )
      if allows_flagged {
        added.push(bdf_glyph("rare-{digits}-flagged", code, 6, "3 3 1 0", "E0 40 E0"))
      }
    } else {
      added.push(bdf_glyph("rare-{digits}", code, 6, "3 3 1 0", "E0 80 E0"))
    }
  }

  if is_mistake {
    expect added_to(font, text, allows_flagged) fails Mistakes { .. }
    return
  }

  var body = List<u8>(), count = added.size
  for each in olds {
    body.extend(each.comment)
    if each.is_ours and described.has(each.code) { continue }
    body.extend(each.text)
    count += 1
  }

  made = added_to(font, text, allows_flagged)
  expect made.bytes == concat([
    town_header(if added.is_empty() { "3 3 0 0" } else { "4 3 0 0" }, count)
      .replace("\n", line_end),
    body,
    last_comment,
    added.join("").replace("\n", line_end),
    ending,
  ])
  expect made.report.utf8_lossy() == skipped + flags and made.has_flags == not flags.is_empty()
  expect added_to(made.bytes, text, allows_flagged) == made
}
