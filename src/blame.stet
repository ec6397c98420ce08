// Why a part is flagged, and which of its lines the proof sheet shows in red.
import ./shape { Fault, Pair, Shape }

pub type Kind =
  // The worst fault that inspection found.
  | hidden
  | parted
  | touching
  | filled_in
  | swallowed
  | evened
  | cramped   // It has no such fault, but may have lost a slant, or the length of a line.
  | collided  // It touches a part that was drawn before it.

// The strokes at fault are counted from 1, in the order that the part lists them, and 0 stands for
// none. So two reasons are equal exactly if their words are.
pub data Reason { kind: Kind, first: u32 = 0, second: u32 = 0 }

// A reason, and the lines that are to blame for it, as two ranges of the part's steps.
pub data Blame { reason: Reason, first: (u32, u32), second: (u32, u32) = (0, 0) }

pub fn Blame.for_fault(fault: Fault, shape: Shape) -> Blame {
  (kind, pair) = match fault {
    :hidden(stroke) => (Kind.hidden, Pair { first: stroke.start, second: stroke.end - 1 })
    :parted(both) => (Kind.parted, both)
    :touching(both) => (Kind.touching, both)
    :filled_in(both) => (Kind.filled_in, both)
    :swallowed(overhang) => (Kind.swallowed, overhang.pair)
    :evened(difference) => (Kind.evened, difference.pair)
  }

  (a, b) = (shape.lines[pair.first], shape.lines[pair.second])
  Blame {
    reason: Reason {
      kind,
      first: a.stroke + 1,
      second: if kind == :hidden { 0 } else { b.stroke + 1 },
    },
    first: (a.start, if kind == :hidden { b.start } else { a.end }),
    second: (b.start, b.end),
  }
}

// A part that's cramped is to blame as a whole.
pub fn Blame.for_lack_of_room(shape: Shape) -> Blame {
  Blame { reason: Reason { kind: :cramped }, first: (0, u32(shape.checklist.steps.size)) }
}
