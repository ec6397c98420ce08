// Decides which of the described characters go into a BDF font, and puts them there.
import ./base { Base, Header }
import ./bdf { Cell, Style }
import ./glyph_set { GlyphSet }
import ./glyph { GlyphSize, is_clean }
import ./listing { Listing }
import ./output { Output }
import ./pack
import ./shape { Weight }
import ./source { Mistakes, Source, code_text }

pub data Request { size: GlyphSize, weight: Weight = :thin, allows_flagged: Bool }

// `report` has the lines for standard error.
pub data Export { bytes: List<u8>, report: List<u8>, has_flags: Bool }

pub fn new_font(input: Source, cell: Cell, request: Request) -> Export fails Mistakes {
  add_to(base.read("the new font", bdf.empty_font(cell, request.weight)), input, request)
}

pub fn add_to(start: Base, input: Source, request: Request) -> Export fails Mistakes {
  // Every glyph that's added is a new_glyph of this input, as it was asked for.
  claim before Base.with_glyphs(_, _, added, _) {
    any glyph_set.build(from, sizes, _, weight) returned built {
      identical(from, input)
        and sizes == [request.size]
        and weight == request.weight
        and every text in added {
          any character in 0..built.codes.size {
            new_glyph(
              built,
              character,
              request.allows_flagged,
              style_for(start.header, request.size),
            ) == text
          }
        }
    }
  }

  // Only the codes that are described can lose their old glyphs.
  claim before Base.with_glyphs(_, codes, _, _) {
    every code in codes {
      any character in input.characters { Int(character.code) == code }
    }
  }

  style = style_for(start.header, request.size)
  described = Set.of(input.characters.map(character => Int(character.code)))
  taken = taken_codes(start, described)
  check_private_codes(input, taken)

  built = glyph_set.build(input, [request.size], weight: request.weight)
  var wanted = List<Int>(), report = Output(), flags = Listing(0), has_flags = false
  for character, code in built.codes {
    if taken.has(Int(code)) {
      report.add("{code_text(code)} is already in the font\n")
      continue
    }

    wanted.push(character)
    glyph = built.glyph(character, 0)
    if glyph.is_flagged() {
      flags.add(character, request.size, glyph.flags)
      has_flags = true
    }
  }

  flags.add_lines(built, listing.names(built), edit report)
  added = wanted.filter_map(character => new_glyph(built, character, request.allows_flagged, style))
  bytes = start.with_glyphs(described, added, style.square)
  Export { bytes, report: copy report.bytes(), has_flags }
}

// Returns a character's glyph, unless it's left out for its flag.
fn new_glyph(built: GlyphSet, character: Int, allows_flagged: Bool, style: Style) -> List<u8>? {
  // Rule 12 of NOTES.md. The rows are those that glyphs.bin would have.
  spec is_flagged = not is_clean(built.placed(character, 0))
  claim (result is none) == (is_flagged and not allows_flagged)
  claim if result is some(text) {
    code = Int(built.codes[character])
    text
      == bdf.opening(bdf.glyph_name(code, is_flagged), code, style).bytes
        + bdf.rows_in_hex(pack.record_of(built, character, 0)[1..], style)
        + "ENDCHAR".bytes
        + style.line_end.bytes
  }

  record = pack.record(built, character, 0)
  has_flag = record[0] != 0
  if has_flag and not allows_flagged { return none }
  bdf.glyph_text(Int(built.codes[character]), has_flag, record[1..], style)
}

// Returns the described codes that have a glyph which isn't ours.
fn taken_codes(start: Base, described: Set<Int>) -> Set<Int> {
  var taken = Set<Int>()
  for glyph in start.glyphs {
    if described.has(glyph.code) and not glyph.is_ours { taken.add(glyph.code) }
  }

  taken
}

// Another glyph for a standard code is the same character, but for a private one it needn't be.
fn check_private_codes(input: Source, taken: Set<Int>) fails Mistakes {
  messages: List<Text> = input.characters
    .filter(character => taken.has(Int(character.code)) and is_private_use(Int(character.code)))
    .map(character => {
      "{input.place(character)}: {code_text(character.code)} is for private use, and the font has "
        + "another glyph for it"
    })

  if not messages.is_empty() { fail Mistakes { messages } }
}

fn is_private_use(code: Int) -> Bool {
  code is 0xe000..=0xf8ff | 0xf_0000..=0xf_fffd | 0x10_0000..=0x10_fffd
}

fn style_for(header: Header, size: GlyphSize) -> Style fails Mistakes {
  metrics = header.metrics
  square = metrics.square(size) else fail Mistakes {
    messages: [
      "{size} px is too large for a font whose cell is {metrics.cell}, and whose ascent and "
        + "descent come to {metrics.height()}",
    ],
  }

  Style { square, advance: metrics.cell, line_end: header.line_end }
}
