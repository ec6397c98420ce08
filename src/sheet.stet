// Writes the proof sheet, a web page with each glyph enlarged and at its true size. It's far larger
// than the font, so it's made a batch at a time, as bytes. The only outside text in it is the
// parts' names and the descriptions, and both go through `escaped`.
import markup
import ./bitmap { Pitch, max_size }
import ./font { Batch, Font }
import ./glyph { Glyph }
import ./listing { Listing }
import ./source { code_text }
import ./wording

const style: Html = embed "sheet.html"
const zoom = 4

// What all of a font's batches share.
pub type Sheet { names: List<Text>, frames: List<Frame>, usual_section_size: Int }

// The markup that's the same in every figure of one size.
data Frame { before_id: Text, before_path: Text, before_link: Text, caption: Text }

// A short text in the low bytes of a word, with its length in the highest, to be stored at one go.
type Snippet = u64

// For each pitch, the command that moves to each bit of a bitmap.
const moves: List<List<Snippet>> = Pitch.all.map(pitch => {
  List.filled_by(
    Int(pitch.bits) * pitch.bits,
    bit => snippet("M{bit % pitch.bits} {bit / pitch.bits}h"),
  )
})

const lengths: List<Snippet> = List.filled_by(max_size + 1, length => snippet("{length}"))

// This has room for a run at every other pixel, and for the whole of the last snippet.
type PathSpace = [u8; max_path_size]
const max_path_size = max_size * max_size / 2 * "M62 63h1".size + 8

fn snippet(text: Str) -> Snippet { text.bytes.load_le64_padded() | (u64(text.size) << 56) }

fn escaped(text: Str) -> Text {
  html: Html = "{text}"
  html.into_text()
}

pub fn head(summary: Str) -> Html {
  """
    {style}<p>{summary}. In a flagged glyph, the lines to blame are red.</p>
    <input type="checkbox" id="only-flagged"> <label for="only-flagged">Only show characters with a flag</label>

    """
}

pub fn Sheet.new(font: Font) -> Sheet {
  Sheet {
    names: font.part_names.map(name => escaped(name)),
    frames: font.sizes.map(size => frame_for(size)),
    usual_section_size: font.sizes.sum(size => 350 + 25 * size),
  }
}

fn frame_for(size: Int) -> Frame {
  // A row's pixels are a line of width 1 along its middle, so the view starts half a pixel up.
  view = "viewBox='0 -.5 {size} {size}'"
  Frame {
    before_id: "'><svg width='{size * zoom}' height='{size * zoom}' {view}><path id='g",
    before_path: "-{size}' d='",
    before_link: "'/></svg><svg width='{size}' height='{size}' {view}><use href='#g",
    caption: "-{size}'/></svg><figcaption>{size} px",
  }
}

// Returns a batch's sections, and the flags that they show.
pub fn Sheet.piece(self, font: Font, batch: Batch) -> (List<u8>, Listing) {
  var glyphs = List.filled(font.sizes.size, Glyph())
  var out = List<u8>(), listing = Listing(batch.first), space: PathSpace = [0; max_path_size]
  out.reserve(batch.count() * @usual_section_size)
  for number, code in font.codes[batch.first..][..batch.count()] {
    for at, edit glyph in glyphs { font.draw(batch, number, at, edit glyph, is_marking: true) }

    has_flag = glyphs.any(glyph => glyph.is_flagged())
    out.extend(
      if has_flag { `<section class="has-flag"><h2>` } else { `<section class="clean"><h2>` }
    )
    out.extend(code_text(code))
    out.extend(` <span lang="zh-Hant">`)
    out.extend(escaped(font.written(batch.first + number)))
    out.extend("</span></h2>\n")

    id = "{Int(code)}"
    for at, glyph in glyphs {
      open_figure(glyph, id, @frames[at], edit space, edit out)
      if glyph.is_flagged() {
        listing.add(number, glyph.size, glyph.flags)
        out.extend(", flagged: ")
        wording.add_reasons(glyph.flags, @names, edit out)
      }

      out.extend("</figcaption></figure>\n")
    }

    out.extend("</section>\n")
  }

  listing.shrink()
  (out, listing)
}

// Adds a figure, as far as the size in its caption.
fn open_figure(glyph: Glyph, id: Str, frame: Frame, edit space: PathSpace, edit out: List<u8>) {
  words = glyph.pitch.words_for(glyph.size)
  out.extend(if glyph.is_flagged() { "<figure class='flagged" } else { "<figure class='passed" })
  out.extend(frame.before_id)
  out.extend(id)
  out.extend(frame.before_path)
  add_path(glyph.ink[..words], glyph.pitch, edit space, edit out)
  if glyph.is_flagged() {
    out.extend("'/><path class='blamed' d='")
    add_path(glyph.marked[..words], glyph.pitch, edit space, edit out)
  }

  out.extend(frame.before_link)
  out.extend(id)
  out.extend(frame.caption)
}

// Adds an SVG path with a line for each run of pixels.
simd fn add_path(words: [u64], pitch: Pitch, edit space: PathSpace, edit out: List<u8>) {
  inner = ~pitch.left_column
  var end = 0
  for at, word in words {
    word_moves = moves[Int(pitch)][64 * at..][..64]
    var firsts = word & ~((word <<% 1) & inner), lasts = word & ~((word & inner) >> 1)
    while firsts != 0 {
      first = firsts.trailing_zeros()
      (move, length) = (word_moves[first], lengths[lasts.trailing_zeros() - first + 1])
      space.store_le64(end, move)
      end += Int(move >> 56)
      space.store_le64(end, length)
      end += Int(length >> 56)
      (firsts, lasts) = (firsts & (firsts - 1), lasts & (lasts - 1))
    }
  }

  out.extend(space[..end])
}
