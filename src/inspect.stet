// Judges a drawn component by its pixels alone. The code that places strokes only proposes a
// drawing, and this decides whether it keeps the rules.
import ./component { Component, Pair }
import ./ink { Ink, are_touching }

pub type Fault =
  | hidden(Size)     // This stroke has no pixel of its own.
  | parted(Pair)     // These joined lines share no pixel.
  | touching(Pair)   // These separate lines touch.
  | filled_in(Pair)  // Other strokes leave no blank between these parallel lines.

pub data Inspection { ink: Ink, faults: List<Fault> }

// `lines` has the pixels of each of the component's lines. The worst faults come first.
pub fn inspect(component: Component, lines: [Ink]) -> Inspection {
  require lines.size == component.lines.size

  // If it finds no fault, joined lines share a pixel, and separate lines don't touch.
  claim if result.faults.is_empty() {
    every pair in component.joined { lines[pair.first].overlaps(lines[pair.second]) }
  }

  claim if result.faults.is_empty() {
    every pair in component.separate { not are_touching(lines[pair.first], lines[pair.second]) }
  }

  var ink = Ink(), overdrawn = Ink(), stroke_ink = Ink()
  for stroke in 0..component.stroke_count() {
    stroke_ink.clear()
    for line in lines_of(stroke, component, lines) { stroke_ink.add(line) }
    overdrawn.add_shared(stroke_ink, ink)
    ink.add(stroke_ink)
  }

  var faults = List<Fault>()
  for stroke in 0..component.stroke_count() {
    if not lines_of(stroke, component, lines).any(line => line.sticks_out_of(overdrawn)) {
      faults.push(:hidden(stroke))
    }
  }

  for pair in component.joined {
    if not lines[pair.first].overlaps(lines[pair.second]) { faults.push(:parted(pair)) }
  }

  for pair in component.separate {
    if lines[pair.first].touches(lines[pair.second]) { faults.push(:touching(pair)) }
  }

  for pair in component.parallel {
    first = lines[pair.first]
    second = lines[pair.second]
    if not ink.has_blank_between(first, second) and not first.touches(second) {
      faults.push(:filled_in(pair))
    }
  }

  Inspection { ink, faults }
}

fn lines_of(stroke: Size, component: Component, lines: [Ink]) -> [Ink] {
  lines[component.stroke_starts[stroke]..component.stroke_starts[stroke + 1]]
}
