// Lays out every character at every size, on all cores. A GlyphSet holds no bitmaps: it knows which
// drawing of each part goes where, and a glyph is quick to draw from that whenever it's needed.
part proofs/glyph_set

import parallel
import ./bitmap { max_size }
import ./drawings { Corner, Drawings }
import ./fitting { Drawn, Enclosure, Fitting }
import ./glyph { Glyph, GlyphSize, Placed, Placements, keeps_rules }
import ./layout { Layout, Questions, Spots }
import ./shape { Extent, Weight }
import ./source { Source }

pub type GlyphSet {
  // These are in order, and character n has all_written[written_starts[n]..written_starts[n + 1]].
  pub readonly codes: List<Char>,
  all_written: Text,
  written_starts: List<u32>,
  pub readonly part_names: List<Text>,
  pub readonly sizes: List<GlyphSize>,
  pub readonly weight: Weight,
  pub readonly parts: List<Drawings>,
  pub readonly batches: List<Batch>,
  pub readonly source: ProofOnly<Source>,
}
  // It has every character and every part of its source.
  claim @codes == @source.characters.map(character => character.code)
  claim are_batches_of(@batches, @source) and are_in_turn(@batches, @codes.size)
  claim @parts.size == @source.parts.size
  claim every at, part in @parts { part.shape.design.is_made_of(@source.parts[at].strokes) }
  claim every part in @parts { part.shape.weight == @weight }
  // Whatever the layout did, each part of each character has a drawing of that part at every size.
  claim every batch in @batches { batch.is_drawn_in(@parts, @sizes.size) }

// Some neighboring characters, which are laid out and written as one piece of work.
pub type Batch {
  // The position of its first character in the source.
  pub readonly first: Int,
  // Its character n has the parts in starts[n]..starts[n + 1].
  parts: List<u32>,
  is_enclosing: List<Bool>,
  starts: List<u32>,
  spots: Spots,
  // The characters that aren't laid out yet, and what they're waiting for.
  waiting: List<u32>,
  questions: Questions = Questions {},
}

// How many parts ahead a drawing is fetched from memory.
const lookahead = 12

// The size of a batch only affects the speed.
pub fn build(
  source: Source,
  sizes: [GlyphSize],
  batch_size: Int = 64,
  weight: Weight = :thin,
) -> GlyphSet {
  require batch_size > 0

  claim identical(result.source, source) and result.sizes == sizes and result.weight == weight

  var parts = parallel.map(source.parts, part => Fitting(part, weight))
  var batches = batches_of(source, sizes.size, batch_size)

  // What's inside an enclosure has to wait for the outside to be drawn, and that for the inside to
  // be measured. So each level of enclosure takes two more rounds.
  loop {
    invariant are_fittings_of(parts, source, weight) and are_batches_of(batches, source)

    spec before = batches
    batches.parallel_each((_, edit batch) => batch.advance(source, sizes, parts))
    proof batches_stay(before, batches, source)
    if batches.all(batch => batch.waiting.is_empty()) { break }
    answer(batches, edit parts)
  }

  spec laid_out = batches
  drawn = draw_parts(parts, batches, sizes.max() else 0)
  batches.parallel_each((_, edit batch) => { batch.find_drawings(sizes.size, drawn) })
  proof batches_stay(laid_out, batches, source)
  var finished = List<Drawings>()
  spec all = drawn.map(part => part.drawings)
  for at, part in take drawn {
    invariant finished == all[..at]

    finished.push(part.into_drawings())
  }

  var all_written = "", written_starts: List<u32> = [0]
  for character in source.characters {
    all_written.add(source.written(character))
    written_starts.push(u32(all_written.size))
  }

  GlyphSet {
    codes: source.characters.map(character => character.code),
    all_written,
    written_starts,
    part_names: source.parts.map(part => copy part.name),
    sizes: copy sizes,
    weight,
    parts: finished,
    batches,
    source: proof_only(source),
  }
}

fn batches_of(source: Source, sizes: Int, batch_size: Int) -> List<Batch> {
  require batch_size > 0

  claim are_batches_of(result, source)

  count = source.characters.size
  batches = parallel.filled_by(count.ceil_div(batch_size), at => {
    Batch(source, at * batch_size, min((at + 1) * batch_size, count), sizes)
  })

  batches
}

fn Batch.new(source: Source, first: Int, end: Int, sizes: Int) -> Batch {
  claim result.first == first and result.end() == end and first <= end
  claim are_listed(result.parts, result.starts, source, first)

  var parts = List<u32>(), is_enclosing = List<Bool>(), starts: List<u32> = [0]
  for at, character in source.characters[first..end] {
    invariant starts.size == at + 1
      and starts[at] == parts.size
      and are_listed(parts, starts, source, first)

    spec before = parts
    terms = source.description(character)
    for done, term in terms {
      invariant parts == before + terms[..done].flat_map(each => each.parts())

      (:part(part) | :enclosed(part)) = term else continue
      parts.push(part)
      is_enclosing.push(term is :enclosed(_))
    }

    starts.push(u32(parts.size))
  }

  spots = Spots {
    count: parts.size,
    corners: List.filled(sizes * parts.size, Corner { left: 0, top: 0 }),
    drawings: List.filled(sizes * parts.size, u32(0)),
  }

  Batch {
    first,
    parts,
    is_enclosing,
    starts,
    spots,
    waiting: List.filled_by(end - first, at => u32(at)),
  }
}

pub fn Batch.count(self) -> Int { @starts.size - 1 }

// The position in the source just past its last character.
pub spec fn Batch.end(self) -> Int { @first + @starts.size - 1 }

fn Batch.advance(edit self, source: Source, sizes: [GlyphSize], parts: [Fitting]) {
  claim @has_same_characters(old self)

  var layout = Layout()
  @waiting = @waiting.take().into_filtered(character => {
    if not layout.measure(source.description(source.characters[@first + character]), parts) {
      return true
    }

    not layout.arrange(sizes, parts, edit @spots, @starts[character])
  })

  @questions = layout.questions
}

fn answer(batches: [Batch], edit parts: [Fitting]) {
  claim parts.size == old parts.size
    and every at, part in parts { part.shape == (old parts)[at].shape }

  var inners = List.filled(parts.size, List<Extent>())
  var enclosures = List.filled(parts.size, List<Enclosure>())
  for batch in batches {
    for (part, inner) in batch.questions.inners { inners[part].push(inner) }
    for (part, enclosure) in batch.questions.enclosures { enclosures[part].push(enclosure) }
  }

  parts.parallel_each((at, edit part) => {
    part.measure_around(inners[at])
    part.draw_around(enclosures[at])
  })
}

// Each part is used up, so that its memory can hold the drawings of the next.
fn draw_parts(take parts: List<Fitting>, batches: [Batch], largest: Int) -> List<Drawn> {
  claim result.size == parts.size
    and every at, drawn in result { drawn.drawings.shape == parts[at].shape }

  spec all = parts
  wanted = wanted_extents(batches, parts.size, largest)
  bounds = List.filled_by(parts.size + 1, at => at)
  var unfinished = List<Fitting?>()
  for at, part in take parts {
    invariant unfinished.size == at and every done in 0..at {
      unfinished[done] is some(kept) and kept.shape == all[done].shape
    }

    unfinished.push(part)
  }

  parallel.map_parts(edit unfinished, bounds, (at, edit only) => {
    part = only[0].take() else panic("each part is drawn once")
    part.draw_alone(wanted[at * largest..][..largest])
  })
}

// Returns a word for each part and height, with a bit for each width that it has to be drawn at.
fn wanted_extents(batches: [Batch], parts: Int, largest: Int) -> List<u64> {
  parallel.fold(
    batches.size,
    4,
    List.filled(parts * largest, u64(0)),
    (edit wanted, number) => {
      batch = batches[number]
      for first, part in batch.parts {
        if batch.is_enclosing[first] { continue }
        edit own = wanted[part * largest..][..largest]
        for at in first..batch.spots.drawings.size by batch.parts.size {
          extent = batch.spots.drawings[at]
          own[extent / max_size] |= u64(1) << (extent % max_size)
        }
      }
    },
    (edit wanted, take more) => for at, widths in more { wanted[at] |= widths },
  )
}

simd fn Batch.find_drawings(edit self, sizes: Int, parts: [Drawn]) {
  claim @has_same_characters(old self)
  claim @is_drawn_in(parts.map(part => part.drawings), sizes)

  find_drawings(@parts, @is_enclosing, sizes, parts, edit @spots.drawings)
}

inline fn find_drawings(
  numbers: [u32],
  is_enclosing: [Bool],
  sizes: Int,
  parts: [Drawn],
  edit drawings: [u32],
) {
  claim every size_at in 0..sizes, spot in 0..numbers.size {
    is_found(numbers, parts, drawings, size_at, spot)
  }

  for spot, part in numbers {
    drawn = parts[part]
    for size_at in 0..sizes {
      at = size_at * numbers.size + spot

      drawings[at] = if is_enclosing[spot] {
        drawn.drawing_around(drawings[at])
      } else {
        drawn.drawing(drawings[at])
      }
    }
  }
}

// Returns the parts of a character, as they're drawn at one of the sizes.
pub spec fn GlyphSet.placed(self, character: Int, size_at: Int) -> [Placed] {
  opaque

  claim every part in result { part.weight == @weight }

  batch = @batches.first_where(each => character < each.end()) else return []
  placements = batch.placements(character - batch.first, size_at) else return []
  size = @sizes.get(size_at) else return []
  if placements.are_drawn_in(@parts) { placements.placed(@parts, size) } else { [] }
}

// Whether these are all the parts that a character's description names, each with all its strokes.
pub spec fn are_parts_of(placed: [Placed], source: Source, character: Int) -> Bool {
  numbers = source.parts_in(character)
  placed.size == numbers.size and every at, number in numbers {
    number < source.parts.size
      and placed[at].drawing.sketch.design.is_made_of(source.parts[number].strokes)
  }
}

// Draws one of a batch's characters. It's quickest to take them in order.
pub fn GlyphSet.draw(
  self,
  batch_at: Int,
  character: Int,
  size_at: Int,
  edit into: Glyph,
  is_marking: Bool,
) {
  spec number = start_of(@batches, batch_at) + character
  spec placed = @placed(number, size_at)
  claim are_parts_of(placed, @source, number)
  claim 0 <= size_at < @sizes.size and into.shows(placed, @sizes[size_at])
  claim into.is_flagged() or keeps_rules(placed, into.size)

  batch = @batches[batch_at]
  (start, end) = (Int(batch.starts[character]), Int(batch.starts[character + 1]))
  drawings = batch.spots.drawings[size_at * batch.parts.size..][..batch.parts.size]
  corners = batch.spots.corners[size_at * batch.parts.size..][..batch.parts.size]
  pitch = bitmap.pitch_for(@sizes[size_at])
  fetched = if start == 0 { 0 } else { start + lookahead }
  for ahead in fetched..min(end + lookahead, batch.parts.size) {
    @parts[batch.parts[ahead]].prefetch(drawings[ahead], corners[ahead].top, pitch)
  }

  placements = Placements {
    parts: batch.parts[start..end],
    drawings: drawings[start..],
    corners: corners[start..],
  }

  prove every spot in start..end { batch.is_found(@parts, size_at, spot) }
  proof finds_batch(@batches, @codes.size, batch_at, number)
  prove placed == placements.placed(@parts, @sizes[size_at])
  prove are_listed(batch.parts, batch.starts, @source, batch.first)
  into.draw(@parts, placements, @sizes[size_at], is_marking)
}

pub fn GlyphSet.glyph(self, character: Int, size_at: Int) -> Glyph {
  claim 0 <= size_at < @sizes.size and result.shows(@placed(character, size_at), @sizes[size_at])

  batch_at = @batches.partition_point(each => each.first <= character) - 1
  var drawn = Glyph()
  @draw(batch_at, character - @batches[batch_at].first, size_at, edit drawn, is_marking: true)
  drawn
}

pub fn GlyphSet.written(self, character: Int) -> Str {
  @all_written[@written_starts[character]..@written_starts[character + 1]]
}

pub fn GlyphSet.summary(self, flagged: Int) -> Text {
  glyphs = (@codes.size * @sizes.size).with_noun("glyph", "glyphs")
  "{glyphs} built, {flagged.with_commas()} flagged"
}
