// The example files are real components and characters, so they show whether the search is good
// enough to be useful, which no rule about flags can.
import ./glyph_set { GlyphSet }
import ./glyph { Glyph, GlyphSize }
import ./samples { characters, parts, with_strokes }
import ./source { File }

fn built(sizes: [GlyphSize], batch_size: Int) -> GlyphSet {
  files = [File { name: "parts", text: parts }, File { name: "characters", text: characters }]
  glyph_set.build(source.parse(files), sizes, batch_size)
}

fn flagged_at(size: GlyphSize) -> Text {
  all = built([size], 1)
  var flagged = ""
  for at, code in all.codes {
    if all.glyph(at, 0).is_flagged() { flagged.push_char(code) }
  }

  flagged
}

fn glyphs_of(all: GlyphSet, size_at: Int) -> List<Glyph> {
  List.filled_by(all.codes.size, at => all.glyph(at, size_at))
}

test "only the most crowded examples are flagged at 16 pixels, and none from 21 up" {
  // 峯 needs 17 rows, with one to keep the middle of 山 taller than its side.
  expect flagged_at(16) == "峯鑫"
  expect flagged_at(17) == "鑫"

  // 金 needs ten rows, and 鑫 stacks two of them.
  expect flagged_at(20) == "鑫"
  for size in [21, 24, 32, 48, 64] { expect flagged_at(size) == "" }
}

test "a glyph doesn't depend on the batches, or on the other sizes" {
  alone = glyphs_of(built([16], 1), 0)
  for batch_size in [1, 3, 40] {
    expect glyphs_of(built([12, 16, 24], batch_size), 1) == alone
  }
}

test "土 and 士 never give the same glyph unless it's flagged" {
  alike = "char A ⿰魚土\nchar B ⿰魚士\nchar C ⿰言⿰土土\nchar D ⿰言⿰士士"
  input = source.parse([File { name: "parts", text: parts }, File { name: "alike", text: alike }])
  for size in 1..=64 {
    glyphs = glyphs_of(glyph_set.build(input, [size]), 0)
    for at in [0, 2] {
      (earth, scholar) = (glyphs[at], glyphs[at + 1])
      if earth.is_flagged() and scholar.is_flagged() {
        expect size < if at == 0 { 12 } else { 16 }
      } else {
        expect earth.picture(earth.ink) != scholar.picture(scholar.ink)
      }
    }
  }
}

fn glyph_from(text: Str, size: GlyphSize) -> Glyph {
  glyph_set.build(source.parse([File { name: "f", text: with_strokes(text) }]), [size]).glyph(0, 0)
}

// Returns how many columns and rows there are from its first ink to its last.
fn ink_extent(glyph: Glyph) -> (Int, Int) {
  var xs = List<Int>(), ys = List<Int>()
  for y, row in glyph.picture(glyph.ink) {
    for x, pixel in row.bytes {
      if pixel != '#' { continue }
      xs.push(x)
      ys.push(y)
    }
  }

  xs.sort()
  (xs[xs.size - 1] - xs[0] + 1, ys[ys.size - 1] - ys[0] + 1)
}

test "a part that's only faultless in a pixel less than its box isn't flagged" {
  text = """
    part 毛;85,0 10,14;10,38 85,38;0,64 100,64;42,8 42,100 100,100 100,85
    part 彡;90,0 10,25;95,32 10,58;100,65 0,100
    char U+E000 ⿱毛彡
    """
  expect not glyph_from(text, 16).is_flagged()
}

test "an example with one point moved still fills its square" {
  water = "50,0 50,100 30,100;0,32 28,32 0,85;95,20 66,47;46,28 100,85"
  writing = "50,0 50,22;0,22 100,13;78,22 50,70 0,100;22,22 50,70 100,100"
  (strokes, size) = each((water, 12), (water, 16), (writing, 32))
  glyph = glyph_from("part a;{strokes}\nchar A a", size)
  (width, height) = ink_extent(glyph)
  expect min(width, height) >= if glyph.is_flagged() { size } else { size - 1 }
}
