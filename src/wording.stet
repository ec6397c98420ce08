// Puts flags into words, for the terminal and the proof sheet.
import ./blame { Kind, Reason }
import ./glyph { Flag }
import ./output { Fragment, Output, fragment }

table ending(kind: Kind) -> Str {
  :hidden    => " is hidden"
  :parted    => " have come apart"
  :touching  => " touch"
  :filled_in => " have no blank between them"
  :swallowed => " have lost an end that should stick out"
  :evened    => " have lost their difference in length"
  :cramped   => " has too little room to keep its shape"
  :collided  => " touches another part"
}

const endings: List<Fragment<48>> = Kind.all.map(kind => fragment<48>(ending(kind)))

// Says why a glyph is flagged. The parts' names have to be escaped already for where this goes.
pub fn add_reasons(flags: [Flag], names: [Text], edit out: Output) {
  for at, Flag { part, reason } in flags {
    if at > 0 { out.add("; ") }
    if reason.first > 0 { add_strokes(reason, edit out) }
    out.add(names[part])
    out.add_fragment(endings[Int(reason.kind)])
  }
}

fn add_strokes(reason: Reason, edit out: Output) {
  Reason { first, second, .. } = reason
  if second == 0 or second == first {
    out.add(if second == 0 { "stroke " } else { "two lines in stroke " })
    out.add_number(first)
  } else {
    out.add("strokes ")
    out.add_number(first)
    out.add(" and ")
    out.add_number(second)
  }

  out.add(" of ")
}
