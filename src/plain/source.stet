// Reads the volunteers' files of components and characters. README.md has the format.
import /src/component { Stroke, segments }
import ./description { Description, Known, Problem }
import /src/geometry { Coordinate, Point, Segment, grid }

pub data File { name: Text, text: Text }

// `room` is a diagonal of the rectangle that holds what the part encloses.
pub data Part { name: Text, strokes: List<Stroke>, room: Segment? = none }

pub data Character { code: Char, written: Text, description: Description }

pub data Source {
  parts: List<Part>,
  names: Map<Text, Known>,
  // These are in the order of their codes.
  characters: List<Character>,
}

// Each begins with its file and line.
pub data Mistakes { messages: List<Text> }

data Position { file: Size, line: Int }

// What the lines have said so far. Descriptions are read last, so a part can follow its uses.
type Reader {
  parts: List<Part> = [],
  names: Map<Text, Known> = Map(),
  part_positions: List<Position> = [],
  is_in_part: Bool = false,
  characters: Map<Char, (Position, Text)> = Map(),
}

pub fn parse(files: [File]) -> Source fails Mistakes {
  var reader = Reader {}, messages = List<Text>()
  for number, file in files {
    reader.is_in_part = false
    text = file.text.trim_prefix("\u{feff}").replace("\r\n", "\n").replace("\r", "\n")
    for index, line in text.lines() {
      position = Position { file: number, line: index + 1 }
      reader.read_line(line, position, files) catch problem {
        messages.push("{position.text(files)}: {problem.message}")
      }
    }
  }

  // A line that couldn't be read would only cause false alarms from here on.
  if not messages.is_empty() { fail Mistakes { messages } }

  for number, part in reader.parts {
    check_part(part) catch problem {
      messages.push("{reader.part_positions[number].text(files)}: {problem.message}")
    }
  }

  var characters = List<Character>()
  for code, (position, written) in reader.characters {
    described = description.parse(written, reader.names) catch problem {
      messages.push("{position.text(files)}: {problem.message}")
      continue
    }

    characters.push(Character { code, written, description: described })
  }

  if not messages.is_empty() { fail Mistakes { messages } }
  characters.sort_by_int(character => Int(character.code))
  Source { parts: reader.parts, names: reader.names, characters }
}

pub fn code_text(code: Char) -> Text { "U+{Int(code).hex(4).upper_ascii()}" }

fn Position.text(self, files: [File]) -> Text { "{files[@file].name}:{@line}" }

fn Reader.read_line(edit self, line: Str, position: Position, files: [File]) {
  // A Chinese keyboard's space bar often types the wide space.
  spaced = line.cut('#').0.replace("\u{3000}", " ")
  words = spaced.words().list()
  match words {
    [] => {}
    ["part", ..] => @start_part(words[1..], position, files)
    ["stroke", ..] => {
      if not @is_in_part { fail Problem { message: "a stroke has to follow a part" } }
      if words.size == 1 {
        fail Problem { message: "a stroke needs at least one point" }
      }

      @parts[@parts.size - 1].strokes.push(words[1..].map(word => parse_point(word)))
    }
    ["room", ..] => @add_room(words[1..])
    ["char", ..] => @add_character(words[1..], position, files)
    else => fail Problem { message: "expected part, stroke, room or char, but found {words[0]}" }
  }
}

fn Reader.start_part(edit self, words: [Str], position: Position, files: [File]) {
  // The part is opened even if its name is wrong, so that its strokes aren't reported too.
  @parts.push(Part { name: words.join(" "), strokes: [] })
  @part_positions.push(position)
  @is_in_part = true

  [name] = words else fail Problem { message: "expected one name, as in: part 木" }
  if name.has('{') or name.has('}') or description.has_operator(name) {
    fail Problem { message: "a name can't have a brace or an operator in it" }
  }

  if @names.get(name) is some(first) {
    fail Problem {
      message: "{name} is already drawn at {@part_positions[first.number].text(files)}",
    }
  }

  @names[name] = Known { number: @parts.size - 1, operator: none }
}

fn Reader.add_room(edit self, words: [Str]) {
  if not @is_in_part { fail Problem { message: "a room has to follow a part" } }
  [symbol, start, end] = words else fail Problem {
    message: "expected an operator and two corners, as in: room ⿴ 20,20 80,80",
  }

  operator = description.enclosing_operator(symbol)
    else fail Problem { message: "{symbol} isn't an operator that encloses" }
  room = Segment { start: parse_point(start), end: parse_point(end) }
  if not room.is_slanted() {
    fail Problem { message: "a room needs a width and a height" }
  }

  edit part = @parts[@parts.size - 1]
  if part.room is not none { fail Problem { message: "{part.name} already has a room" } }
  part.room = room
  if edit @names.get(part.name) is some(known) { known.operator = operator }
}

fn Reader.add_character(edit self, words: [Str], position: Position, files: [File]) {
  @is_in_part = false
  [name, written] = words
    else fail Problem { message: "expected a code and a description, as in: char U+E000 ⿰木木" }

  code = parse_code(name) else fail Problem { message: "{name} isn't a character or its code" }
  if @characters.get(code) is some((first, _)) {
    fail Problem { message: "{code_text(code)} is already described at {first.text(files)}" }
  }

  @characters[code] = (position, written)
}

fn check_part(part: Part) {
  if part.strokes.is_empty() { fail Problem { message: "{part.name} has no strokes" } }
  room = part.room else return
  for at, stroke in part.strokes {
    if segments(stroke).any(segment => segment.meets_rectangle(room)) {
      fail Problem { message: "stroke {at + 1} of {part.name} runs into its room" }
    }
  }
}

fn parse_code(word: Str) -> Char? {
  if word.char_count() == 1 { return word.chars.first() }
  digits = try word.strip_prefix("U+")
  Char.of(try u32.of(try digits.parse_digits(16)))
}

fn parse_point(word: Str) -> Point {
  (x, y) = word.cut(',')
  if parse_coordinate(x) is some(across)
      and y is some(rest)
      and parse_coordinate(rest) is some(down) {
    return Point { x: across, y: down }
  }

  fail Problem { message: "expected x,y with each from 0 to {grid}, but found {word}" }
}

fn parse_coordinate(digits: Str) -> Coordinate? { Coordinate.of(try digits.parse_digits(10)) }
