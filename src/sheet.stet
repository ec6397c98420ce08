// Writes the proof sheet, a web page with each glyph enlarged and at its true size. It's far larger
// than the glyphs, so it's made a batch at a time, as bytes. The only outside text in it is the
// parts' names and the descriptions, and both go through `escaped`.
import markup
import masks
import ./bitmap { Pitch, max_size }
import ./glyph_set { GlyphSet }
import ./glyph { Glyph }
import ./listing { Listing }
import ./output { Fragment, Output, fragment, small_numbers }
import ./source { code_text }
import ./wording

const style: Html = embed "sheet.html"
const zoom = 4

// What all of a glyph set's batches share.
pub type Sheet { names: List<Text>, frames: List<Frame> }

// The markup that's the same in every figure of one size.
data Frame {
  before_id: Fragment<80>,
  before_path: Fragment<8>,
  before_link: Fragment<80>,
  caption: Fragment<32>,
}

// For each pitch, the command that moves to each bit of a bitmap.
const moves: List<List<Fragment<8>>> = Pitch.all.map(pitch => {
  List.filled_by(
    Int(pitch.bits) * pitch.bits,
    bit => fragment<8>("M{bit % pitch.bits} {bit / pitch.bits}h"),
  )
})

// A word's path is longest with a run at every other pixel.
const max_word_path = 32 * "M62 63h1".size

// With this much room, two fragments of any length can be stored with no further guard.
const run_room = 255 + 8

fn escaped(text: Str) -> Text {
  html: Html = "{text}"
  html.into_text()
}

pub fn head(summary: Str) -> Html {
  """
    {style}<p>{summary}. In a flagged glyph, the lines to blame are red.</p>
    <input type="checkbox" id="only-flagged"> <label for="only-flagged">Only show characters with a flag</label>

    """
}

pub fn Sheet.new(built: GlyphSet) -> Sheet {
  Sheet {
    names: built.part_names.map(name => escaped(name)),
    frames: built.sizes.map(size => frame_for(size)),
  }
}

fn frame_for(size: Int) -> Frame {
  // A row's pixels are a line of width 1 along its middle, so the view starts half a pixel up.
  view = "viewBox='0 -.5 {size} {size}'"
  Frame {
    before_id: fragment<80>(
      "'><svg width='{size * zoom}' height='{size * zoom}' {view}><path id='g"
    ),
    before_path: fragment<8>("-{size}' d='"),
    before_link: fragment<80>("'/></svg><svg width='{size}' height='{size}' {view}><use href='#g"),
    caption: fragment<32>("-{size}'/></svg><figcaption>{size} px"),
  }
}

// Adds a batch's sections, and returns the flags that they show.
pub simd fn Sheet.add_sections(self, built: GlyphSet, batch_at: Int, edit out: Output) -> Listing {
  batch = built.batches[batch_at]
  var glyphs = List.filled(built.sizes.size, Glyph())
  var listing = Listing(batch.first)
  for number, code in built.codes[batch.first..][..batch.count()] {
    for at, edit glyph in glyphs {
      built.draw(batch_at, number, at, edit glyph, is_marking: true)
    }

    has_flag = glyphs.any(glyph => glyph.is_flagged())
    out.add(if has_flag { `<section class="has-flag"><h2>` } else { `<section class="clean"><h2>` })
    out.add(code_text(code))
    out.add(` <span lang="zh-Hant">`)
    out.add(escaped(built.written(batch.first + number)))
    out.add("</span></h2>\n")

    id = fragment<8>("{Int(code)}")
    for at, glyph in glyphs {
      open_figure(glyph, id, @frames[at], edit out)
      if glyph.is_flagged() {
        listing.add(number, glyph.size, glyph.flags)
        out.add(", flagged: ")
        wording.add_reasons(glyph.flags, @names, edit out)
      }

      out.add("</figcaption></figure>\n")
    }

    out.add("</section>\n")
  }

  listing.shrink()
  listing
}

// Adds a figure, as far as the size in its caption.
inline fn open_figure(glyph: Glyph, id: Fragment<8>, frame: Frame, edit out: Output) {
  words = glyph.pitch.words_for(glyph.size)
  if glyph.is_flagged() {
    out.add("<figure class='flagged")
  } else {
    out.add("<figure class='passed")
  }

  out.add_fragment(frame.before_id)
  out.add_fragment(id)
  out.add_fragment(frame.before_path)
  add_path(glyph.ink[..words], glyph.pitch, edit out)
  if glyph.is_flagged() {
    out.add("'/><path class='blamed' d='")
    add_path(glyph.marked[..words], glyph.pitch, edit out)
  }

  out.add_fragment(frame.before_link)
  out.add_fragment(id)
  out.add_fragment(frame.caption)
}

// Adds an SVG path with a line for each run of pixels.
simd fn add_path(words: [u64], pitch: Pitch, edit out: Output) {
  inner = ~pitch.left_column
  out.add_with(words.size * max_word_path + run_room, (edit room) => {
    var end: Size = 0
    for at, word in words {
      word_moves = moves[Int(pitch)][64 * at..][..64]
      var firsts = word & ~((word <<% 1) & inner), lasts = word & ~((word & inner) >> 1)
      while firsts != 0 {
        first = firsts.trailing_zeros()
        edit run = room[end..end + run_room]
        moved = word_moves[first].store(edit run)
        end += Int(moved)
          + small_numbers[lasts.trailing_zeros() - first + 1].store(edit run[moved..])
        (firsts, lasts) = (masks.clear_first_set_bit(firsts), masks.clear_first_set_bit(lasts))
      }
    }

    end
  })
}
