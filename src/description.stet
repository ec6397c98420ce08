// Reads an ideographic description sequence, such as ⿰木⿱日月, in which each operator comes
// before its parts. A component whose name isn't one character is written in braces, as in
// ⿰{hand}木.
import ./geometry { Axis }

pub type Description =
  | part(Size)                      // a component, by its position in the source
  | split(Axis, List<Description>)  // parts side by side, or stacked

// What's wrong with a line, in words for its author.
pub data Problem { message: Text }

pub fn parse(text: Str, parts: Map<Text, Size>) -> Description fails Problem {
  var at = 0
  description = parse_at(text, edit at, parts) catch TooDeep(_) {
    fail Problem { message: "the description is nested too deeply to fit any size" }
  }

  if at < text.size {
    fail Problem { message: "the description has {text[at..]} left over" }
  }

  description
}

fn parse_at(text: Str, edit at: Int, parts: Map<Text, Size>) -> Description {
  // Each level takes two more pixels of the width or the height, so no glyph could hold more.
  max_depth 64

  name = next_name(text, edit at)
  (axis, count) = match name {
    "⿰" => (Axis.across, 2)
    "⿲" => (Axis.across, 3)
    "⿱" => (Axis.down, 2)
    "⿳" => (Axis.down, 3)
    else => return :part(find_part(name, parts))
  }

  var children = List<Description>()
  for _ in 0..count { children.push(parse_at(text, edit at, parts)) }
  :split(axis, children)
}

fn next_name(text: Str, edit at: Int) -> Str {
  from text

  rest = text[at..]
  first = rest.chars.first() else fail Problem { message: "the description needs another part" }
  if first != '{' {
    at += first.utf8_size()
    return rest[..first.utf8_size()]
  }

  end = rest.find('}') else fail Problem { message: "a \{ has no closing brace" }
  at += end + 1
  rest[1..end]
}

fn find_part(name: Str, parts: Map<Text, Size>) -> Size {
  if has_operator(name) { fail Problem { message: "{name} isn't supported" } }
  parts.get(name) else fail Problem { message: "no part is named {name}" }
}

// Whether the text has any of Unicode's description operators.
pub fn has_operator(text: Str) -> Bool { text.chars.any(char => char is '⿰'..='⿿' | '㇯') }
