// Puts flags into words, for the terminal and the proof sheet.
import ./drawings { Reason }
import ./glyph { Flag }

// Says why a glyph is flagged. The parts' names have to be escaped already for where this goes.
pub fn add_reasons(flags: [Flag], names: [Text], edit out: List<u8>) {
  for at, Flag { part, reason: Reason { kind, first, second } } in flags {
    if at > 0 { out.extend("; ") }
    if first > 0 { add_strokes(first, second, edit out) }
    out.extend(names[part])
    match kind {
      :hidden => out.extend(" is hidden")
      :parted => out.extend(" have come apart")
      :touching => out.extend(" touch")
      :filled_in => out.extend(" have no blank between them")
      :cramped => out.extend(" has too little room to keep its shape")
      :collided => out.extend(" touches another part")
    }
  }
}

fn add_strokes(first: u32, second: u32, edit out: List<u8>) {
  out.extend(
    if second == 0 {
      "stroke "
    } else if second == first {
      "two lines in stroke "
    } else {
      "strokes "
    }
  )
  out.extend_number(first, 10)
  if second != 0 and second != first {
    out.extend(" and ")
    out.extend_number(second, 10)
  }

  out.extend(" of ")
}
