// Lays out every character at every size, on all cores. A Font holds no bitmaps: it knows which
// drawing of each part goes where, and a glyph is quick to draw from that whenever it's needed.
import parallel
import ./description { Term }
import ./drawings { Placement }
import ./fitting { Area, Enclosure, Fitting }
import ./glyph { Glyph, GlyphSize }
import ./layout { Layout, Questions }
import ./shape { Extent }
import ./source { Source }

pub type Font {
  // These are in order, and character n has all_written[written_starts[n]..written_starts[n + 1]].
  pub readonly codes: List<Char>,
  all_written: Text,
  written_starts: List<u32>,
  pub readonly part_names: List<Text>,
  pub readonly sizes: List<GlyphSize>,
  pub readonly parts: List<Fitting>,
  pub readonly batches: List<Batch>,
}

// Some neighboring characters, which are laid out and written as one piece of work.
pub type Batch {
  // The position of its first character in the source.
  pub readonly first: Int,
  // Its character n has the slots in slot_starts[n]..slot_starts[n + 1].
  slots: List<Slot> = [],
  slot_starts: List<u32> = [0],
  // For each size, an area for each slot.
  areas: List<Area> = [],
  // The characters that aren't laid out yet, and what they're waiting for.
  waiting: List<u32>,
  questions: Questions = Questions {},
}

// What one of a layout's areas is for.
type Slot = alone(u32) | outer(u32) | room

// Where the parts of a batch's characters go, at one size.
pub type Placements { all: List<Placement>, starts: List<u32> }

// The size of a batch only affects the speed.
pub fn build(source: Source, sizes: [GlyphSize], batch_size: Int = 64) -> Font {
  require batch_size > 0

  var parts = parallel.map(source.parts, part => Fitting(part))
  count = source.characters.size
  var batches = parallel.filled_by(count.ceil_div(batch_size), at => {
    Batch(source, at * batch_size, min((at + 1) * batch_size, count), sizes.size)
  })

  // What's inside an enclosure has to wait for the outside to be drawn, and that for the inside to
  // be measured. So each level of enclosure takes two more rounds.
  loop {
    batches.parallel_each((_, edit batch) => batch.advance(source, sizes, parts))
    if batches.all(batch => batch.waiting.is_empty()) { break }
    answer(batches, edit parts)
  }

  largest = sizes.max() else 0
  wanted = wanted_extents(batches, parts.size, largest)
  parts.parallel_each((at, edit part) => part.draw_alone(wanted[at * largest..][..largest]))

  var all_written = "", written_starts: List<u32> = [0]
  for character in source.characters {
    all_written.add(source.written(character))
    written_starts.push(u32(all_written.size))
  }

  Font {
    codes: source.characters.map(character => character.code),
    all_written,
    written_starts,
    part_names: source.parts.map(part => copy part.name),
    sizes: copy sizes,
    parts,
    batches,
  }
}

fn Batch.new(source: Source, first: Int, end: Int, sizes: Int) -> Batch {
  var batch = Batch { first, waiting: List.filled_by(end - first, at => u32(at)) }
  for character in source.characters[first..end] {
    batch.add_slots(source.description(character))
    batch.slot_starts.push(u32(batch.slots.size))
  }

  batch.areas = List.filled(sizes * batch.slots.size, Area { width: 0, height: 0 })
  batch
}

fn Batch.add_slots(edit self, description: [Term]) {
  for term in description {
    match term {
      :part(part) => @slots.push(:alone(part))
      :split(_, _) => {}
      :enclosed(part) => @slots.extend([:outer(part), :room])
    }
  }
}

pub fn Batch.count(self) -> Int { @slot_starts.size - 1 }

fn Batch.advance(edit self, source: Source, sizes: [GlyphSize], parts: [Fitting]) {
  var layout = Layout()
  @waiting = @waiting.take().into_filtered(character => {
    if not layout.measure(source.description(source.characters[@first + character]), parts) {
      return true
    }

    var is_done = true
    for at, size in sizes {
      is_done &= layout.arrange(
        size,
        parts,
        edit @areas[at * @slots.size + @slot_starts[character]..],
      )
    }

    not is_done
  })

  @questions = layout.questions
}

fn answer(batches: [Batch], edit parts: [Fitting]) {
  var inners = List.filled(parts.size, List<Extent>())
  var enclosures = List.filled(parts.size, List<Enclosure>())
  for batch in batches {
    for (part, inner) in batch.questions.inners { inners[part].push(inner) }
    for (part, enclosure) in batch.questions.enclosures { enclosures[part].push(enclosure) }
  }

  parts.parallel_each((at, edit part) => {
    part.measure_around(inners[at])
    part.draw_around(enclosures[at])
  })
}

// Returns a word for each part and height, with a bit for each width that it has to be drawn at.
fn wanted_extents(batches: [Batch], parts: Int, largest: Int) -> List<u64> {
  var wanted = List.filled(parts * largest, u64(0))
  for batch in batches {
    for first, slot in batch.slots {
      :alone(part) = slot else continue
      for at in first..batch.areas.size by batch.slots.size {
        area = batch.areas[at]
        wanted[part * largest + area.height - 1] |= u64(1) << (area.width - 1)
      }
    }
  }

  wanted
}

pub simd fn Font.placements(self, batch: Batch, size_at: Int) -> Placements {
  areas = batch.areas[size_at * batch.slots.size..]
  var all = List<Placement>()
  all.reserve(batch.slots.size)
  var starts = List.filled(batch.count() + 1, u32(0))
  for character in 0..batch.count() {
    for at in batch.slot_starts[character]..batch.slot_starts[character + 1] {
      area = areas[at]
      (part, drawing) = match batch.slots[at] {
        :alone(alone) => (alone, @parts[alone].drawing(area))
        :outer(outer) => {
          enclosing = @parts[outer].enclosing(area.holding(areas[at + 1]))
          (outer, enclosing?.drawing else panic("every question was answered"))
        }
        :room => continue
      }

      @parts[part].drawings.prefetch(drawing)
      all.push(Placement { part, drawing, left: area.left, top: area.top })
    }

    starts[character + 1] = u32(all.size)
  }

  Placements { all, starts }
}

// Returns those of one character, by its position in the batch.
pub fn Placements.of(self, character: Int) -> [Placement] {
  @all[@starts[character]..@starts[character + 1]]
}

// Draws a single glyph. For many, it's far quicker to go through the batches.
pub fn Font.glyph(self, character: Int, size_at: Int) -> Glyph {
  batch = @batches[@batches.partition_point(each => each.first <= character) - 1]
  var drawn = Glyph()
  drawn.draw(
    @parts,
    @placements(batch, size_at).of(character - batch.first),
    @sizes[size_at],
    is_marking: true,
  )
  drawn
}

pub fn Font.written(self, character: Int) -> Str {
  @all_written[@written_starts[character]..@written_starts[character + 1]]
}

pub fn Font.summary(self, flagged: Int) -> Text {
  glyphs = (@codes.size * @sizes.size).with_noun("glyph", "glyphs")
  "{glyphs} built, {flagged.with_commas()} flagged"
}
