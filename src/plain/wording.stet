// Puts flags into words, for the terminal and the proof sheet.
import /src/component { Component, Pair }
import ./glyph { Flag, Glyph }
import ./shape { Shape }
import ./source { Part }

// Says why a glyph is flagged. Strokes are counted from 1, in the order that the part lists them.
pub fn reasons(glyph: Glyph, parts: [Part], shapes: [Shape]) -> Text {
  var texts = List<Text>()
  for flag in glyph.flags {
    texts.push_unique(reason(flag, parts[flag.part].name, shapes[flag.part].component))
  }

  texts.join("; ")
}

fn reason(flag: Flag, name: Str, component: Component) -> Text {
  match flag.reason {
    :fault(:hidden(stroke)) => "stroke {stroke + 1} of {name} is hidden"
    :fault(:parted(pair)) => "{strokes(pair, component)} of {name} have come apart"
    :fault(:touching(pair)) => "{strokes(pair, component)} of {name} touch"
    :fault(:filled_in(pair)) => "{strokes(pair, component)} of {name} have no blank between them"
    :fault(:swallowed(pair, _)) =>
      "{strokes(pair, component)} of {name} have lost an end that should stick out"
    :fault(:evened(pair)) => {
      in_order = Pair { first: min(pair.long, pair.short), second: max(pair.long, pair.short) }
      "{strokes(in_order, component)} of {name} have lost their difference in length"
    }
    :cramped => "{name} has too little room to keep its shape"
    :collided => "{name} touches another part"
  }
}

fn strokes(pair: Pair, component: Component) -> Text {
  first = component.lines[pair.first].stroke + 1
  second = component.lines[pair.second].stroke + 1
  if first == second { "two lines in stroke {first}" } else { "strokes {first} and {second}" }
}
