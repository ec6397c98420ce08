// Judges a drawn component by its pixels alone. The code that places strokes only proposes a
// drawing, and this decides whether it keeps the rules.
import ./bitmap { Bitmap, Pitch }
import ./shape { Checklist, Extent, Pair, Parallel, Piece, Shape, Snapping, Step, Stroke }

// How many faults a drawing has, and the number of the one to mend first, if it has any.
pub data Findings { count: u32, to_mend: u32 }

// Space for the pixels of each line, in each size of bitmap. It's meant to be reused.
pub type Inspector {
  of_4: List<Bitmap<4>> = [],
  of_8: List<Bitmap<8>> = [],
  of_16: List<Bitmap<16>> = [],
  of_32: List<Bitmap<32>> = [],
  of_64: List<Bitmap<64>> = [],
}

// `overdrawn` has the pixels that more than one stroke has.
data Drawn<n> { ink: Bitmap<n>, overdrawn: Bitmap<n> }

pub fn Inspector.new() -> Inspector { Inspector {} }

// Draws the whole shape into `rows`, at the pitch for its width, and returns the number of its
// worst fault.
pub fn Inspector.inspect(
  edit self,
  shape: Shape,
  snapping: Snapping,
  extent: Extent,
  edit rows: [u8; bitmap.max_bytes],
) -> u32? {
  match (bitmap.pitch_for(extent.width), extent.height) {
    (:narrow, 0..=16) => worst_fault<4, 16>(shape, snapping, edit @of_4, edit rows)
    (:narrow, 17..=32) => worst_fault<8, 16>(shape, snapping, edit @of_8, edit rows)
    (:narrow, _) => worst_fault<16, 16>(shape, snapping, edit @of_16, edit rows)
    (:medium, 0..=16) => worst_fault<8, 32>(shape, snapping, edit @of_8, edit rows)
    (:medium, 17..=32) => worst_fault<16, 32>(shape, snapping, edit @of_16, edit rows)
    (:medium, _) => worst_fault<32, 32>(shape, snapping, edit @of_32, edit rows)
    (:wide, _) => worst_fault<64, 64>(shape, snapping, edit @of_64, edit rows)
  }
}

// Looks for just some of a shape's faults, to guide a search.
pub inline fn Inspector.survey(
  edit self,
  shape: Shape,
  doubts: Checklist,
  snapping: Snapping,
  extent: Extent,
) -> Findings {
  match (bitmap.pitch_for(extent.width), extent.height) {
    (:narrow, 0..=16) => count_faults<4, 16>(shape, doubts, snapping, edit @of_4)
    (:narrow, 17..=32) => count_faults<8, 16>(shape, doubts, snapping, edit @of_8)
    (:narrow, _) => count_faults<16, 16>(shape, doubts, snapping, edit @of_16)
    (:medium, 0..=16) => count_faults<8, 32>(shape, doubts, snapping, edit @of_8)
    (:medium, 17..=32) => count_faults<16, 32>(shape, doubts, snapping, edit @of_16)
    (:medium, _) => count_faults<32, 32>(shape, doubts, snapping, edit @of_32)
    (:wide, _) => count_faults<64, 64>(shape, doubts, snapping, edit @of_64)
  }
}

simd fn worst_fault<n, width>(
  shape: Shape,
  snapping: Snapping,
  edit inks: List<Bitmap<n>>,
  edit rows: [u8; bitmap.max_bytes],
) -> u32? {
  pitch = bitmap.pitch_for(width)
  checklist = shape.checklist
  if inks.size < shape.lines.size { inks.grow_to(shape.lines.size, bitmap.blank<n>()) }
  Drawn { ink, overdrawn } = draw<n>(checklist.steps, snapping, pitch, edit inks)
  for k in 0..n { rows.store_le64(8 * k, ink.words[k]) }

  for at, stroke in checklist.strokes {
    if is_hidden<n>(stroke, inks, overdrawn) { return u32(at) }
  }

  for at, pair in checklist.joined {
    if not inks[pair.first].overlaps(inks[pair.second]) { return u32(checklist.strokes.size + at) }
  }

  // No pair has line 0 as its second.
  var halo = bitmap.blank<n>(), haloed = u32(0)
  for at, pair in checklist.separate {
    if pair.second != haloed {
      (haloed, halo) = (pair.second, inks[pair.second].halo(pitch))
    }

    if inks[pair.first].overlaps(halo) { return u32(checklist.first_separate() + at) }
  }

  for at, parallel in checklist.parallel {
    if is_filled_in<n>(parallel, shape, snapping, pitch, inks, ink) {
      return u32(checklist.first_parallel() + at)
    }
  }

  none
}

simd fn count_faults<n, width>(
  shape: Shape,
  doubts: Checklist,
  snapping: Snapping,
  edit inks: List<Bitmap<n>>,
) -> Findings {
  pitch = bitmap.pitch_for(width)
  if inks.size < shape.lines.size { inks.grow_to(shape.lines.size, bitmap.blank<n>()) }
  Drawn { ink, overdrawn } = draw<n>(doubts.steps, snapping, pitch, edit inks)

  // The last that's found here is mended first. A stroke is often hidden only because it lies on a
  // separate one, so that's a pair that touches, if there is one.
  var count = 0, to_mend = 0
  for at, parallel in reverse doubts.parallel {
    if is_filled_in<n>(parallel, shape, snapping, pitch, inks, ink) {
      (count, to_mend) = (count + 1, doubts.first_parallel() + at)
    }
  }

  for at, stroke in reverse doubts.strokes {
    is_found = is_hidden<n>(stroke, inks, overdrawn)
    count += Int(is_found)
    to_mend = if is_found { at } else { to_mend }
  }

  first_separate = doubts.first_separate()
  var halo = bitmap.blank<n>(), haloed = u32(0)
  for at, pair in reverse doubts.separate {
    if pair.second != haloed {
      (haloed, halo) = (pair.second, inks[pair.second].halo(pitch))
    }

    is_found = inks[pair.first].overlaps(halo)
    count += Int(is_found)
    to_mend = if is_found { first_separate + at } else { to_mend }
  }

  Findings { count: u32(count), to_mend: u32(to_mend) }
}

// Leaves each line's pixels at its position in `inks`.
inline fn draw<n>(
  steps: [Step],
  snapping: Snapping,
  pitch: Pitch,
  edit inks: [Bitmap<n>],
) -> Drawn<n> {
  blank = bitmap.blank<n>()
  var line = blank, ink = blank, earlier_strokes = blank, overdrawn = blank
  for step in steps {
    (x0, y0, x1, y1) = snapping.placed(step.piece)
    if step.begins == :room {
      (line, earlier_strokes) = (bitmap.rectangle<n>(pitch, x0, y0, x1, y1), ink)
    } else {
      if step.begins != :nothing { line = blank }
      if step.begins == :stroke { earlier_strokes = ink }
      line = line.union(bitmap.line<n>(pitch, x0, y0, x1, y1))
    }

    inks[step.line] = line
    overdrawn = overdrawn.union(line.intersection(earlier_strokes))
    ink = ink.union(line)
  }

  Drawn { ink, overdrawn }
}

inline fn is_hidden<n>(stroke: Stroke, inks: [Bitmap<n>], overdrawn: Bitmap<n>) -> Bool {
  for line in stroke.start..stroke.end {
    if not inks[line].without(overdrawn).is_blank() { return false }
  }

  true
}

inline fn is_filled_in<n>(
  parallel: Parallel,
  shape: Shape,
  snapping: Snapping,
  pitch: Pitch,
  inks: [Bitmap<n>],
  ink: Bitmap<n>,
) -> Bool {
  // A line has a pixel in every row and column that it spans. So where two face each other across
  // whole rows or columns, any blank there is between them.
  if parallel.facing is some(axis) {
    (x0, y0, x1, y1) = snapping.placed(parallel.between)
    (across, down) = (Int(axis == :across), Int(axis == :down))
    (left, top, right, bottom) = (x0 + across, y0 + down, x1 - across, y1 - down)
    if left <= right
        and top <= bottom
        and not bitmap.rectangle<n>(pitch, left, top, right, bottom).without(ink).is_blank() {
      return false
    }
  }

  Pair { first, second } = parallel.pair
  (a, b) = (shape.lines[first].ends, shape.lines[second].ends)
  top = snapping.rows[min(a.low(:down), b.low(:down))]
  bottom = snapping.rows[max(a.high(:down), b.high(:down))]
  not inks[first].overlaps(inks[second].halo(pitch))
    and not bitmap.has_blank_between(
      ink.words,
      inks[first].words,
      inks[second].words,
      pitch,
      top,
      bottom,
    )
}
