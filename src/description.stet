// Reads an ideographic description sequence, such as ⿰木⿱日月, in which each operator comes
// before its parts. A component whose name isn't one character is written in braces, as in
// ⿰{hand}木.
import ./geometry { Axis }

// A description is a list of these, in the order that it's written.
pub type Term =
  | part(u32)        // a component, by its position in the source
  | split(Axis, u8)  // this many descriptions follow, and go side by side or stacked
  | enclosed(u32)    // a component, with the description that follows in its room

pub spec fn Term.parts(self) -> [u32] {
  match self {
    :part(number) | :enclosed(number) => [number]
    :split(_, _) => []
  }
}

// What a description can know of a component.
pub data Known { number: Size, operator: Char? }

// What's wrong with a line, in words for its author.
pub data Problem { message: Text }

// Adds the description's terms to the list.
pub fn parse(text: Str, parts: Map<Text, Known>, edit terms: List<Term>) fails Problem {
  var at = 0
  parse_at(text, edit at, parts, edit terms) catch TooDeep(_) {
    fail Problem { message: "the description is nested too deeply to fit any size" }
  }

  if at < text.size {
    fail Problem { message: "the description has {text[at..]} left over" }
  }
}

fn parse_at(text: Str, edit at: Int, parts: Map<Text, Known>, edit terms: List<Term>) {
  // Each level takes two more pixels of the width or the height, so no size could hold more.
  max_depth 64

  name = next_name(text, edit at)
  if enclosing_operator(name) is some(operator) {
    terms.push(:enclosed(u32(parse_outer(operator, text, edit at, parts))))
    return parse_at(text, edit at, parts, edit terms)
  }

  (axis, count) = match name {
    "⿰" => (Axis.across, 2)
    "⿲" => (Axis.across, 3)
    "⿱" => (Axis.down, 2)
    "⿳" => (Axis.down, 3)
    else => return terms.push(:part(u32(find_part(name, parts).number)))
  }

  terms.push(:split(axis, u8(count)))
  for _ in 0..count { parse_at(text, edit at, parts, edit terms) }
}

fn parse_outer(operator: Char, text: Str, edit at: Int, parts: Map<Text, Known>) -> Size {
  name = next_name(text, edit at)
  if has_operator(name) {
    fail Problem { message: "the outside of {operator} has to be a single part" }
  }

  outer = find_part(name, parts)
  if outer.operator != operator {
    fail Problem { message: "{name} has no room for {operator}" }
  }

  outer.number
}

fn next_name(text: Str, edit at: Int) -> Str {
  from text

  rest = text[at..]
  first = rest.chars.first() else fail Problem { message: "the description needs another part" }
  if first != '{' {
    at += first.utf8_size()
    return rest[..first.utf8_size()]
  }

  end = rest.find('}') else fail Problem { message: "a \{ has no closing brace" }
  at += end + 1
  rest[1..end]
}

fn find_part(name: Str, parts: Map<Text, Known>) -> Known {
  if parts.get(name) is some(known) { return known }
  if has_operator(name) { fail Problem { message: "{name} isn't supported" } }
  fail Problem { message: "no part is named {name}" }
}

pub fn enclosing_operator(word: Str) -> Char? {
  char = try word.chars.first()
  if word.size > char.utf8_size() { return none }
  if char is '⿴'..='⿺' | '⿼' | '⿽' { char } else { none }
}

// Whether the text has any of Unicode's description operators.
pub fn has_operator(text: Str) -> Bool { text.chars.any(char => char is '⿰'..='⿿' | '㇯') }
