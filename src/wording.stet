// Puts flags into words, for the terminal and the proof sheet.
import ./fitting { Fitting }
import ./glyph { Flag, Glyph }
import ./shape { Pair, Shape }

pub type Kind = hidden | parted | touching | filled_in | cramped | collided

// A flag as a reader is told it. Strokes are counted from 1, in the order that the part lists them,
// and 0 stands for none. Two complaints are equal exactly if their words are.
pub data Complaint { part: u32, kind: Kind, first: u32 = 0, second: u32 = 0 }

// Replaces `found` with the glyph's complaints, each just once.
pub fn find_complaints(glyph: Glyph, parts: [Fitting], edit found: List<Complaint>) {
  found.clear()
  for flag in glyph.flags {
    found.push_unique(complaint(flag, parts[flag.part].drawings.shape))
  }
}

fn complaint(flag: Flag, shape: Shape) -> Complaint {
  part = flag.part
  match flag.reason {
    :fault(at) => match shape.checklist.fault(at) {
      :hidden(stroke) => Complaint {
        part,
        kind: :hidden,
        first: shape.lines[stroke.start].stroke + 1,
      }
      :parted(pair) => about_pair(part, :parted, pair, shape)
      :touching(pair) => about_pair(part, :touching, pair, shape)
      :filled_in(pair) => about_pair(part, :filled_in, pair, shape)
    }
    :cramped => Complaint { part, kind: :cramped }
    :collided => Complaint { part, kind: :collided }
  }
}

fn about_pair(part: u32, kind: Kind, pair: Pair, shape: Shape) -> Complaint {
  (first, second) = (shape.lines[pair.first].stroke + 1, shape.lines[pair.second].stroke + 1)
  Complaint { part, kind, first, second }
}

// Says why a glyph is flagged. The parts' names have to be escaped already for where this goes.
pub fn add_reasons(complaints: [Complaint], names: [Text], edit out: List<u8>) {
  for at, Complaint { part, kind, first, second } in complaints {
    if at > 0 { out.extend("; ") }
    if first > 0 { add_strokes(first, second, edit out) }
    out.extend(names[part])
    match kind {
      :hidden => out.extend(" is hidden")
      :parted => out.extend(" have come apart")
      :touching => out.extend(" touch")
      :filled_in => out.extend(" have no blank between them")
      :cramped => out.extend(" has too little room to keep its shape")
      :collided => out.extend(" touches another part")
    }
  }
}

fn add_strokes(first: u32, second: u32, edit out: List<u8>) {
  out.extend(
    if second == 0 {
      "stroke "
    } else if second == first {
      "two lines in stroke "
    } else {
      "strokes "
    }
  )
  out.extend_number(first, 10)
  if second != 0 and second != first {
    out.extend(" and ")
    out.extend_number(second, 10)
  }

  out.extend(" of ")
}
