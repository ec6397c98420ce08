// Judges a drawn component by its pixels alone. The code that places strokes only proposes a
// drawing, and this decides whether it keeps the rules.
import /src/component { Component, LongAndShort, Pair }
import /src/geometry { Point }
import ./ink { Ink, are_touching, max_size }

pub type Fault =
  | hidden(Size)     // This stroke has no pixel of its own.
  | parted(Pair)     // These joined lines share no pixel.
  | touching(Pair)   // These separate lines touch.
  | filled_in(Pair)  // Other strokes leave no blank between these parallel lines.
  // This end of the first line is drawn on the second, and wasn't put there.
  | swallowed(Pair, Point)
  // The long stroke is drawn no longer than the short one.
  | evened(LongAndShort)

pub data Inspection { ink: Ink, faults: List<Fault> }

// `lines` has the pixels of each of the component's lines. The worst faults come first.
pub fn inspect(component: Component, lines: [Ink]) -> Inspection {
  require lines.size == component.lines.size

  claim is_union(result.ink, lines, 0, lines.size)

  // If it finds no fault, every stroke can be seen.
  claim if result.faults.is_empty() {
    every stroke in 0..component.stroke_count() {
      has_own_pixel(lines, component.stroke_starts[stroke], component.stroke_starts[stroke + 1])
    }
  }

  // If it finds no fault, joined lines share a pixel, and separate lines don't touch.
  claim if result.faults.is_empty() {
    every pair in component.joined { lines[pair.first].overlaps(lines[pair.second]) }
  }

  claim if result.faults.is_empty() {
    every pair in component.separate { not are_touching(lines[pair.first], lines[pair.second]) }
  }

  starts = component.stroke_starts
  (ink, overdrawn) = combine(starts, lines)
  var faults = List<Fault>()
  for stroke in 0..component.stroke_count() {
    if not is_visible(lines, starts[stroke], starts[stroke + 1], overdrawn) {
      faults.push(:hidden(stroke))
    }
  }

  for pair in component.joined {
    if not lines[pair.first].overlaps(lines[pair.second]) { faults.push(:parted(pair)) }
  }

  for pair in component.separate {
    if lines[pair.first].touches(lines[pair.second]) { faults.push(:touching(pair)) }
  }

  for pair in component.parallel {
    first = lines[pair.first]
    second = lines[pair.second]
    if not ink.has_blank_between(first, second) and not first.touches(second) {
      faults.push(:filled_in(pair))
    }
  }

  Inspection { ink, faults }
}

// Returns all of the pixels, and those that more than one stroke has.
fn combine(starts: [Size], lines: [Ink]) -> (Ink, Ink) {
  require starts.size > 0, starts[0] == 0, starts[starts.size - 1] == lines.size

  claim is_union(result.0, lines, 0, lines.size)
  claim every start in starts { has_shared(result.1, lines, start, lines.size) }

  var ink = Ink(), overdrawn = Ink(), stroke_ink = Ink()
  for stroke in 0..starts.size - 1 {
    invariant starts[stroke] <= lines.size and is_union(ink, lines, 0, starts[stroke])
    invariant every earlier in 0..stroke {
      starts[earlier] <= starts[stroke]
        and has_shared(overdrawn, lines, starts[earlier], starts[stroke])
    }

    stroke_ink.clear()
    for done, line in lines[starts[stroke]..starts[stroke + 1]] {
      invariant is_union(stroke_ink, lines, starts[stroke], starts[stroke] + done)

      stroke_ink.add(line)
    }

    overdrawn.add_shared(stroke_ink, ink)
    ink.add(stroke_ink)
  }

  (ink, overdrawn)
}

fn is_visible(lines: [Ink], start: Size, end: Size, overdrawn: Ink) -> Bool {
  require start <= end <= lines.size
  proved require has_shared(overdrawn, lines, start, lines.size)
  proved require has_shared(overdrawn, lines, end, lines.size)

  claim if result { has_own_pixel(lines, start, end) }

  for at in start..end {
    if lines[at].sticks_out_of(overdrawn) { return true }
  }

  false
}

// Whether `ink` has the pixels of the lines in start..end, and no others.
spec fn is_union(ink: Ink, lines: [Ink], start: Int, end: Int) -> Bool {
  0 <= start and end <= lines.size and every x in 0..max_size, y in 0..max_size {
    ink.has(x, y) == any at in start..end { lines[at].has(x, y) }
  }
}

// Whether `ink` has every pixel that a line before `cut` shares with one in cut..end.
spec fn has_shared(ink: Ink, lines: [Ink], cut: Int, end: Int) -> Bool {
  0 <= cut <= end <= lines.size
    and every x in 0..max_size, y in 0..max_size, a in 0..cut, b in cut..end {
      if lines[a].has(x, y) and lines[b].has(x, y) { ink.has(x, y) }
    }
}

// Whether the lines in start..end have a pixel that no other line has.
spec fn has_own_pixel(lines: [Ink], start: Int, end: Int) -> Bool {
  0 <= start and end <= lines.size and any own in start..end, x in 0..max_size, y in 0..max_size {
    lines[own].has(x, y)
      and every other in 0..lines.size { start <= other < end or not lines[other].has(x, y) }
  }
}
