// Judges a drawn component by its pixels, unless its design has a certain fault. The code that
// places strokes only proposes a drawing, and this decides whether it keeps the rules.
part proofs/inspect

import ./bitmap { Bitmap, Pitch, has_pixel, has_stored_pixel, max_bytes, max_size }
import ./sketch { Sketch, bends, blank_in_gap, stays_in_box }
import ./geometry { Axis }
import ./shape {
  Checklist, Extent, Overhang, Pair, Parallel, Piece, Shape, Snapping, Step, Stroke, are_strokes,
  beginning_of, piece_is_placed, sketch_is_in_box, Beginning, gap_between, is_pair, Difference,
  difference_shows,
}

// How many faults a drawing has, and the number of the one to mend first, if it has any.
pub data Findings { count: u32, to_mend: u32 }

// It's meant to be reused.
pub type Inspector {
  // What the last inspection drew, at the pitch for its width.
  pub readonly rows: [u8; max_bytes] = [0; max_bytes],
  // Space for the pixels of each line, in each size of bitmap.
  of_4: List<Bitmap<4>> = [],
  of_8: List<Bitmap<8>> = [],
  of_16: List<Bitmap<16>> = [],
  of_32: List<Bitmap<32>> = [],
  of_64: List<Bitmap<64>> = [],
}

// A survey, if it has doubts to look into. Otherwise it's an inspection, which stops counting at
// the worst fault.
data Job { shape: read Shape, doubts: read Checklist?, snapping: Snapping, extent: Extent }

// `overdrawn` has the pixels that more than one stroke has.
data Coverage<n> { ink: Bitmap<n>, overdrawn: Bitmap<n> }

pub fn Inspector.new() -> Inspector { Inspector {} }

// Whether this is a whole part, with no room, and its stops are in order within the extent.
pub spec fn can_inspect(shape: Shape, snapping: Snapping, extent: Extent) -> Bool {
  shape.is_faithful() and shape.design.has_no_room() and shape.is_snapped_in(snapping, extent)
}

// Whether the rows from `start` on have all the pixels of the sketch's lines, and no others.
pub spec fn are_rows_of(bytes: [u8], start: Int, sketch: Sketch, extent: Extent) -> Bool {
  opaque

  every x in 0..max_size, y in 0..extent.height {
    has_stored_pixel(bytes, start, bitmap.pitch_for(extent.width), x, y) == sketch.has_ink(x, y)
  }
}

// Draws the whole shape into `rows`, and returns the number of its worst fault.
pub fn Inspector.inspect(edit self, shape: Shape, snapping: Snapping, extent: Extent) -> u32? {
  proved require can_inspect(shape, snapping, extent)
  claim are_rows_of(@rows, 0, shape.sketch(snapping), extent)
  claim if result is none { shape.sketch(snapping).is_faultless() }

  found = @run(Job { shape, doubts: none, snapping, extent })
  if found.count == 0 { none } else { found.to_mend }
}

// Looks for just some of a shape's faults, to guide a search. It leaves out the differences in
// length, which need no drawing.
pub inline fn Inspector.survey(
  edit self,
  shape: Shape,
  doubts: Checklist,
  snapping: Snapping,
  extent: Extent,
) -> Findings {
  @run(Job { shape, doubts, snapping, extent })
}

// Does a job in the smallest size of bitmap that holds its extent.
inline fn Inspector.run(edit self, job: Job) -> Findings {
  proved require job.doubts is not none or can_inspect(job.shape, job.snapping, job.extent)
  claim job.is_done(result, @rows)

  match (bitmap.pitch_for(job.extent.width), job.extent.height) {
    (:narrow, 0..=16) => job.run_in<4, 16>(edit @of_4, edit @rows)
    (:narrow, 17..=32) => job.run_in<8, 16>(edit @of_8, edit @rows)
    (:narrow, _) => job.run_in<16, 16>(edit @of_16, edit @rows)
    (:medium, 0..=16) => job.run_in<8, 32>(edit @of_8, edit @rows)
    (:medium, 17..=32) => job.run_in<16, 32>(edit @of_16, edit @rows)
    (:medium, _) => job.run_in<32, 32>(edit @of_32, edit @rows)
    (:wide, _) => job.run_in<64, 64>(edit @of_64, edit @rows)
  }
}

inline fn Job.run_in<n, width>(
  self,
  edit inks: List<Bitmap<n>>,
  edit rows: [u8; max_bytes],
) -> Findings {
  proved require @doubts is not none
    or can_draw(@shape, @snapping, @extent, bitmap.pitch_for(width), n)
  proved require bitmap.pitch_for(width) == bitmap.pitch_for(@extent.width)
  claim @is_done(result, rows)

  if @doubts is some(doubts) {
    return count_faults<n, width>(@shape, doubts, @snapping, proof_only(@extent), edit inks)
  }

  worst = worst_fault<n, width>(@shape, @snapping, proof_only(@extent), edit inks, edit rows)
  Findings { count: u32(Int(worst is not none)), to_mend: worst else 0 }
}

// Returns the pixels of each of the shape's lines.
pub inline fn lines<n, width>(
  shape: Shape,
  snapping: Snapping,
  extent: ProofOnly<Extent>,
) -> List<Bitmap<n>> {
  spec sketch = shape.sketch(snapping)
  spec pitch = bitmap.pitch_for(width)
  proved require can_inspect(shape, snapping, extent)
    and pitch.holds(n, extent.width - 1, extent.height - 1)
  claim result.size == sketch.design.lines.size
  claim every line, ink in result { is_line_of(ink.words, sketch, pitch, line) }

  var inks = List.filled(shape.lines.size, bitmap.blank<n>())
  _ = draw<n>(
    shape.checklist.steps,
    snapping,
    bitmap.pitch_for(width),
    edit inks,
    proof_only(shape),
    extent,
  )
  inks
}

simd fn worst_fault<n, width>(
  shape: Shape,
  snapping: Snapping,
  extent: ProofOnly<Extent>,
  edit inks: List<Bitmap<n>>,
  edit rows: [u8; max_bytes],
) -> u32? {
  spec sketch = shape.sketch(snapping)
  proved require can_draw(shape, snapping, extent, bitmap.pitch_for(width), n)
  proved require bitmap.pitch_for(width) == bitmap.pitch_for(extent.width)
  claim are_rows_of(rows, 0, sketch, extent)
  claim if result is none { sketch.is_faultless() }

  pitch = bitmap.pitch_for(width)
  checklist = shape.checklist
  if inks.size < shape.lines.size { inks.grow_to(shape.lines.size, bitmap.blank<n>()) }
  Coverage { ink, overdrawn } =
    draw<n>(checklist.steps, snapping, pitch, edit inks, proof_only(shape), extent)
  ink.store(edit rows)
  proof rows_are_stored(rows, ink.words, sketch, extent, n)
  proof lists_its_design(shape, sketch)

  // The pixels may not show this fault. It comes after the drawing, which is needed either way.
  if shape.certain_fault() is some(number) { return number }
  if first_hidden<n>(checklist.strokes, inks, overdrawn, proof_only(sketch), proof_only(pitch))
      is some(at) {
    return checklist.hidden_fault(u32(at))
  }

  if first_parted<n>(checklist.joined, inks, proof_only(sketch), proof_only(pitch)) is some(at) {
    return u32(checklist.strokes.size + at)
  }

  if first_touching<n>(checklist.separate, inks, proof_only(sketch), pitch) is some(at) {
    return u32(checklist.first_separate() + at)
  }

  for at, parallel in checklist.parallel {
    if is_filled_in<n>(parallel, shape, snapping, pitch, inks, ink, extent) {
      return u32(checklist.first_parallel() + at)
    }
  }

  if first_swallowed<n>(checklist.overhangs, snapping, inks, proof_only(sketch), pitch)
      is some(at) {
    return u32(checklist.first_overhang() + at)
  }

  if first_evened(checklist.differences, snapping) is some(at) {
    return u32(checklist.first_difference() + at)
  }

  proof lengths_are_kept(shape, snapping, extent)
  proof ends_are_kept(shape, snapping, extent)
  proof passes_checklist(shape, sketch)
  none
}

inline fn first_hidden<n>(
  strokes: [Stroke],
  inks: [Bitmap<n>],
  overdrawn: Bitmap<n>,
  sketch: ProofOnly<Sketch>,
  pitch: ProofOnly<Pitch>,
) -> Int? {
  proved require are_lines_of<n>(inks, sketch, pitch)
    and has_overlaps(overdrawn.words, sketch, pitch)
  proved require are_strokes(strokes, sketch.design.stroke_starts)
  claim if result is none {
    every stroke in 0..strokes.size { sketch.has_own_pixel(stroke) }
  }

  for at, stroke in strokes {
    if is_hidden<n>(stroke, inks, overdrawn) { return at }
    proof stroke_shows<n>(inks, overdrawn, sketch, pitch, at)
  }

  none
}

inline fn first_parted<n>(
  joined: [Pair],
  inks: [Bitmap<n>],
  sketch: ProofOnly<Sketch>,
  pitch: ProofOnly<Pitch>,
) -> Int? {
  proved require are_lines_of<n>(inks, sketch, pitch) and are_ordered(joined, sketch)
  claim (result is none) == every pair in joined { sketch.share_pixel(pair.first, pair.second) }

  for at, pair in joined {
    proof overlap_is_shared<n>(inks, sketch, pitch, pair.first, pair.second)
    if not inks[pair.first].overlaps(inks[pair.second]) { return at }
  }

  none
}

inline fn first_touching<n>(
  separate: [Pair],
  inks: [Bitmap<n>],
  sketch: ProofOnly<Sketch>,
  pitch: Pitch,
) -> Int? {
  proved require are_lines_of<n>(inks, sketch, pitch) and are_ordered(separate, sketch)
  claim (result is none) == every pair in separate { not sketch.touch(pair.first, pair.second) }

  // No pair has line 0 as its second.
  var halo = bitmap.blank<n>(), haloed = u32(0)
  for at, pair in separate {
    // The halo that's kept from an earlier pair is still that line's.
    invariant haloed == 0 or haloed < inks.size and halo.is_halo_of(inks[haloed], pitch)

    if pair.second != haloed {
      (haloed, halo) = (pair.second, inks[pair.second].halo(pitch))
    }

    proof overlap_is_touch<n>(inks, halo, sketch, pitch, pair.first, pair.second)
    if inks[pair.first].overlaps(halo) { return at }
  }

  none
}

inline fn first_swallowed<n>(
  overhangs: [Overhang],
  snapping: Snapping,
  inks: [Bitmap<n>],
  sketch: ProofOnly<Sketch>,
  pitch: Pitch,
) -> Int? {
  proved require are_lines_of<n>(inks, sketch, pitch)
  claim if result is none {
    every overhang in overhangs { is_clear(overhang, snapping, sketch) }
  }

  for at, overhang in overhangs {
    if is_swallowed<n>(overhang, snapping, pitch, inks) { return at }
  }

  none
}

inline fn first_evened(differences: [Difference], snapping: Snapping) -> Int? {
  claim if result is none {
    every difference in differences { snapping.ends_set_in(difference) > 0 }
  }

  differences.find_where(difference => snapping.ends_set_in(difference) == 0)
}

simd fn count_faults<n, width>(
  shape: Shape,
  doubts: Checklist,
  snapping: Snapping,
  extent: ProofOnly<Extent>,
  edit inks: List<Bitmap<n>>,
) -> Findings {
  pitch = bitmap.pitch_for(width)
  if inks.size < shape.lines.size { inks.grow_to(shape.lines.size, bitmap.blank<n>()) }
  Coverage { ink, overdrawn } =
    draw<n>(doubts.steps, snapping, pitch, edit inks, proof_only(shape), extent)

  // The last that's found here is mended first. A stroke is often hidden only because it lies on a
  // separate one, so that's a pair that touches, if there is one.
  var count = 0, to_mend = 0
  for at, overhang in reverse doubts.overhangs {
    is_found = is_swallowed<n>(overhang, snapping, pitch, inks)
    count += Int(is_found)
    to_mend = if is_found { doubts.first_overhang() + at } else { to_mend }
  }

  for at, parallel in reverse doubts.parallel {
    if is_filled_in<n>(parallel, shape, snapping, pitch, inks, ink, extent) {
      (count, to_mend) = (count + 1, doubts.first_parallel() + at)
    }
  }

  for at, stroke in reverse doubts.strokes {
    is_found = is_hidden<n>(stroke, inks, overdrawn)
    count += Int(is_found)
    to_mend = if is_found { at } else { to_mend }
  }

  first_separate = doubts.first_separate()
  var halo = bitmap.blank<n>(), haloed = u32(0)
  for at, pair in reverse doubts.separate {
    if pair.second != haloed {
      (haloed, halo) = (pair.second, inks[pair.second].halo(pitch))
    }

    is_found = inks[pair.first].overlaps(halo)
    count += Int(is_found)
    to_mend = if is_found { first_separate + at } else { to_mend }
  }

  Findings { count: u32(count), to_mend: u32(to_mend) }
}

// Leaves each line's pixels at its position in `inks`.
inline fn draw<n>(
  steps: [Step],
  snapping: Snapping,
  pitch: Pitch,
  edit inks: [Bitmap<n>],
  shape: ProofOnly<Shape>,
  extent: ProofOnly<Extent>,
) -> Coverage<n> {
  spec sketch = shape.sketch(snapping)
  spec is_whole = steps == shape.checklist.steps and can_draw(shape, snapping, extent, pitch, n)
  claim if is_whole {
    are_lines_of<n>(inks, sketch, pitch)
      and is_ink_of(result.ink.words, sketch, pitch)
      and has_overlaps(result.overdrawn.words, sketch, pitch)
  }

  blank = bitmap.blank<n>()

  // These are four variables, and not one record, since that's measurably faster.
  var line = blank, ink = blank, earlier_strokes = blank, overdrawn = blank
  spec var pen = Pen { line: -1, points: 0 }
  proof pen_starts<n>(inks, blank, sketch, pitch)
  for at, step in steps {
    spec before = canvas_of<n>(line, ink, earlier_strokes, overdrawn)

    invariant if is_whole {
      pen.is_at(shape, at) and pen.has_drawn<n>(inks, before, sketch, pitch)
    }

    spec (old_inks, next) = (inks, pen.after(step))
    proof if is_whole { pen_moves(pen, shape, snapping, extent, at) }
    (x0, y0, x1, y1) = snapping.placed(step.piece)
    if step.begins == :room {
      (line, earlier_strokes) = (bitmap.rectangle<n>(pitch, x0, y0, x1, y1), ink)
    } else {
      if step.begins != :nothing { line = blank }
      if step.begins == :stroke { earlier_strokes = ink }
      line = line.union(bitmap.line<n>(pitch, x0, y0, x1, y1))
    }

    inks[step.line] = line
    overdrawn = overdrawn.union(line.intersection(earlier_strokes))
    ink = ink.union(line)
    spec after = canvas_of<n>(line, ink, earlier_strokes, overdrawn)
    proof if is_whole {
      prove after.follows(before, step.begins, next, sketch, pitch)
      pen_draws<n>(pen, step, old_inks, inks, before, after, sketch, pitch)
    }

    spec pen = next
  }

  spec finished = canvas_of<n>(line, ink, earlier_strokes, overdrawn)
  proof if is_whole {
    pen_ends<n>(pen, shape, snapping, extent, inks, finished, pitch)
  }

  Coverage { ink, overdrawn }
}

inline fn is_hidden<n>(stroke: Stroke, inks: [Bitmap<n>], overdrawn: Bitmap<n>) -> Bool {
  claim every pitch in Pitch.all {
    if pitch.rows_in(n) <= max_size and not result {
      any line in stroke.start..stroke.end {
        line < inks.size and sticks_out(inks[line].words, overdrawn.words, pitch)
      }
    }
  }

  for line in stroke.start..stroke.end {
    if not inks[line].without(overdrawn).is_blank() { return false }
  }

  true
}

inline fn is_swallowed<n>(
  overhang: Overhang,
  snapping: Snapping,
  pitch: Pitch,
  inks: [Bitmap<n>],
) -> Bool {
  (_, _, x, y) = snapping.placed(overhang.piece)
  inks[overhang.pair.second].is_black(pitch, x, y)
}

inline fn is_filled_in<n>(
  parallel: Parallel,
  shape: Shape,
  snapping: Snapping,
  pitch: Pitch,
  inks: [Bitmap<n>],
  ink: Bitmap<n>,
  extent: ProofOnly<Extent>,
) -> Bool {
  spec sketch = shape.sketch(snapping)
  spec is_whole = can_draw(shape, snapping, extent, pitch, n)
    and shape.outline().has_gap_of(parallel, shape.design)
    and are_lines_of<n>(inks, sketch, pitch)
    and is_ink_of(ink.words, sketch, pitch)
  claim if is_whole and not result { keeps_blank(sketch, parallel.pair) }

  // A line has a pixel in every row and column that it spans. So where two face each other across
  // whole rows or columns, any blank there is between them.
  if parallel.facing is some(axis) {
    (x0, y0, x1, y1) = snapping.placed(parallel.between)
    (across, down) = (Int(axis == :across), Int(axis == :down))
    (left, top, right, bottom) = (x0 + across, y0 + down, x1 - across, y1 - down)
    if left <= right
        and top <= bottom
        and not bitmap.rectangle<n>(pitch, left, top, right, bottom).without(ink).is_blank() {
      proof if is_whole {
        gap_has_blank<n>(parallel, axis, shape, snapping, extent, pitch, ink, 0, 0)
        prove every x in left..right + 1, y in top..bottom + 1 {
          ink.has(pitch, x, y) or keeps_blank(sketch, parallel.pair)
        } by {
          gap_has_blank<n>(parallel, axis, shape, snapping, extent, pitch, ink, x, y)
        }
      }

      return false
    }
  }

  Pair { first, second } = parallel.pair
  (a, b) = (shape.lines[first].ends, shape.lines[second].ends)
  top = snapping.rows[min(a.low(:down), b.low(:down))]
  bottom = snapping.rows[max(a.high(:down), b.high(:down))]
  halo = inks[second].halo(pitch)
  proof if is_whole {
    overlap_is_touch<n>(inks, halo, sketch, pitch, first, second)
    blank_is_between<n>(inks, ink, sketch, pitch, first, second)
  }

  not inks[first].overlaps(halo)
    and not bitmap.has_blank_between(
      ink.words,
      inks[first].words,
      inks[second].words,
      pitch,
      top,
      bottom,
    )
}
