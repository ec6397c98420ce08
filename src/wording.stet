// Puts flags into words, for the terminal and the proof sheet.
import ./fitting { Fitting }
import ./glyph { Flag, Glyph }
import ./shape { Pair, Shape }
import ./source { Part }

// Says why a glyph is flagged. Strokes are counted from 1, in the order that the part lists them.
pub fn reasons(glyph: Glyph, parts: [Part], fittings: [Fitting]) -> Text {
  var texts = List<Text>()
  for flag in glyph.flags {
    texts.push_unique(reason(flag, parts[flag.part].name, fittings[flag.part].drawings.shape))
  }

  texts.join("; ")
}

fn reason(flag: Flag, name: Str, shape: Shape) -> Text {
  match flag.reason {
    :fault(at) => match shape.faults[at] {
      :hidden(stroke) => "stroke {stroke + 1} of {name} is hidden"
      :parted(pair) => "{strokes(pair, shape)} of {name} have come apart"
      :touching(pair) => "{strokes(pair, shape)} of {name} touch"
      :filled_in(pair) => "{strokes(pair, shape)} of {name} have no blank between them"
    }
    :cramped => "{name} has too little room to keep its shape"
    :collided => "{name} touches another part"
  }
}

fn strokes(pair: Pair, shape: Shape) -> Text {
  first = shape.lines[pair.first].stroke + 1
  second = shape.lines[pair.second].stroke + 1
  if first == second { "two lines in stroke {first}" } else { "strokes {first} and {second}" }
}
