// Reads the volunteers' files of components and characters. README.md has the format.
import parallel
import ./component { Stroke, segments }
import ./description { Known, Problem, Term }
import ./geometry { Coordinate, Point, Segment, grid }

pub data File { name: Text, text: Text }

// `room` is a diagonal of the rectangle that holds what the part encloses.
pub data Part { name: Text, strokes: List<Stroke>, room: Segment? = none }

// Some neighboring items in one of the Source's lists.
data Range { start: u32 = 0, end: u32 = 0 }

// Its description is in the source's lists, as it's written and as terms.
pub type Character {
  pub readonly code: Char,
  position: Position,
  written: Range,
  terms: Range = Range {},
}

pub type Source {
  pub readonly parts: List<Part>,
  pub readonly names: Map<Text, Known>,
  // These are in the order of their codes.
  pub readonly characters: List<Character>,
  all_written: Text,
  terms: List<Term>,
  file_names: List<Text>,
}

// One that's in a file begins with the file and the line.
pub data Mistakes { messages: List<Text> }

data Position { file: Size, line: Int }

// What the lines have said so far. Descriptions are read last, so a part can follow its uses.
type Reader {
  parts: List<Part> = [],
  names: Map<Text, Known> = Map(),
  part_positions: List<Position> = [],
  is_in_part: Bool = false,
  characters: List<Character> = [],
  all_written: Text = "",
  // The position of each character in its list. It's only filled in once a code is out of order.
  by_code: Map<Char, Size> = Map(),
}

const characters_per_job = 1024
const separators = ascii_set(" \t\u{c}#")
const wide_space = "\u{3000}"

pub fn mistake(take message: Text) -> Mistakes { Mistakes { messages: [message] } }

pub fn File.new(take name: Text, bytes: [u8]) -> File fails Mistakes {
  if bytes.utf8() is some(text) { return File { name, text } }

  // The first bad byte is read as a stand-in, so the last of these lines is its own.
  bad = bytes.find_invalid_utf8() else panic("they aren't UTF-8")
  line = lines_of(bytes[..=bad].utf8_lossy()).size
  fail mistake("{name}:{line}: this line isn't UTF-8")
}

pub fn parse(files: [File]) -> Source fails Mistakes {
  var reader = Reader {}, messages = List<Text>()
  for number, file in files {
    reader.is_in_part = false
    for index, line in lines_of(file.text.trim_prefix("\u{feff}")) {
      position = Position { file: number, line: index + 1 }
      reader.read_line(line, position, files) catch problem {
        messages.push("{position.text(files)}: {problem.message}")
      }
    }
  }

  // A line that couldn't be read would only cause false alarms from here on.
  if not messages.is_empty() { fail Mistakes { messages } }

  for number, part in reader.parts {
    check_part(part) catch problem {
      messages.push("{reader.part_positions[number].text(files)}: {problem.message}")
    }
  }

  Reader { parts, names, all_written, characters: unsorted, .. } = take reader
  var characters = unsorted, terms = List<Term>()
  bounds = List.filled_by(
    characters.size.ceil_div(characters_per_job) + 1,
    job => min(job * characters_per_job, characters.size),
  )
  jobs = parallel.map_parts(edit characters, bounds, (_, edit some_characters) => {
    read_descriptions(edit some_characters, all_written, names)
  })

  terms.reserve_exact(jobs.sum(job => job.terms.size))
  for number, job in jobs {
    for (at, problem) in job.problems {
      messages.push("{characters[bounds[number] + at].position.text(files)}: {problem.message}")
    }

    for edit character in characters[bounds[number]..bounds[number + 1]] {
      character.terms.start += u32(terms.size)
      character.terms.end += u32(terms.size)
    }

    terms.extend(job.terms)
  }

  if not messages.is_empty() { fail Mistakes { messages } }
  characters.sort_by_int(character => Int(character.code))
  Source {
    parts,
    names,
    characters,
    all_written,
    terms,
    file_names: files.map(file => copy file.name),
  }
}

// A line ends where an editor shows it to: at LF, at CR LF or at a lone CR.
fn lines_of(text: Str) -> List<Str> {
  lines = text.lines()
  if text.has('\r') { lines.flat_map(line => line.split('\r').list()) } else { lines }
}

data Described { terms: List<Term> = [], problems: List<(Int, Problem)> = [] }

fn read_descriptions(
  edit characters: [Character],
  all_written: Str,
  names: Map<Text, Known>,
) -> Described {
  var described = Described {}
  for at, edit character in characters {
    start = u32(described.terms.size)
    written = all_written[character.written.start..character.written.end]
    description.parse(written, names, edit described.terms) catch problem {
      described.problems.push((at, problem))
    }

    character.terms = Range { start, end: u32(described.terms.size) }
  }

  described
}

// Returns a source that has these parts, and one character with this description.
pub fn of_one(take parts: List<Part>, take names: Map<Text, Known>, written: Str) -> Source
    fails Problem {
  var terms = List<Term>()
  description.parse(written, names, edit terms)
  only = Character {
    code: ' ',
    position: Position { file: 0, line: 1 },
    written: Range { end: u32(written.size) },
    terms: Range { end: u32(terms.size) },
  }

  Source {
    parts,
    names,
    characters: [only],
    all_written: written,
    terms,
    file_names: ["the command line"],
  }
}

pub fn Source.written(self, character: Character) -> Str {
  @all_written[character.written.start..character.written.end]
}

// Returns the file and line that describe a character.
pub fn Source.place(self, character: Character) -> Text {
  "{@file_names[character.position.file]}:{character.position.line}"
}

pub fn Source.description(self, character: Character) -> [Term] {
  claim every at, each in @characters {
    if each == character { @parts_in(at) == result.flat_map(term => term.parts()) }
  }

  @terms[character.terms.start..character.terms.end]
}

// Returns the parts that a character's description names, in order.
pub spec fn Source.parts_in(self, character: Int) -> [u32] {
  opaque

  described = @characters.get(character) else return []
  Range { start, end } = described.terms
  if start <= end <= @terms.size { @terms[start..end].flat_map(term => term.parts()) } else { [] }
}

pub fn code_text(code: Char) -> Text { "U+{Int(code).hex(4).upper_ascii()}" }

fn Position.text(self, files: [File]) -> Text { "{files[@file].name}:{@line}" }

fn Reader.read_line(edit self, line: Str, position: Position, files: [File]) {
  // Nearly every line is a character's, with single spaces and no comment.
  if line.strip_prefix("char ") is some(rest)
      and rest.cut(' ') is (name, some(written))
      and is_word(name)
      and is_word(written)
      and not rest.contains(wide_space) {
    return @add_character([name, written], position, files)
  }

  // A Chinese keyboard's space bar often types the wide space.
  content = line.cut('#').0
  if not content.contains(wide_space) { return @read_words(content, position, files) }
  @read_words(content.replace(wide_space, " "), position, files)
}

fn Reader.read_words(edit self, line: Str, position: Position, files: [File]) {
  words = line.words().list()
  match words {
    [] => {}
    ["part", ..] => @start_part(words[1..], position, files)
    ["stroke", ..] => {
      if not @is_in_part { fail Problem { message: "a stroke has to follow a part" } }
      if words.size == 1 {
        fail Problem { message: "a stroke needs at least one point" }
      }

      @parts[@parts.size - 1].strokes.push(words[1..].map(word => parse_point(word)))
    }
    ["room", ..] => @add_room(words[1..])
    ["char", ..] => @add_character(words[1..], position, files)
    else => fail Problem { message: "expected part, stroke, room or char, but found {words[0]}" }
  }
}

fn is_word(text: Str) -> Bool { not text.is_empty() and text.find_in(separators) is none }

fn Reader.start_part(edit self, words: [Str], position: Position, files: [File]) {
  // The part is opened even if its name is wrong, so that its strokes aren't reported too.
  @parts.push(Part { name: words.join(" "), strokes: [] })
  @part_positions.push(position)
  @is_in_part = true

  [name] = words else fail Problem { message: "expected one name, as in: part 木" }
  if name.has('{') or name.has('}') or description.has_operator(name) {
    fail Problem { message: "a name can't have a brace or an operator in it" }
  }

  if @names.get(name) is some(first) {
    fail Problem {
      message: "{name} is already drawn at {@part_positions[first.number].text(files)}",
    }
  }

  @names[name] = Known { number: @parts.size - 1, operator: none }
}

fn Reader.add_room(edit self, words: [Str]) {
  if not @is_in_part { fail Problem { message: "a room has to follow a part" } }
  [symbol, start, end] = words else fail Problem {
    message: "expected an operator and two corners, as in: room ⿴ 20,20 80,80",
  }

  operator = description.enclosing_operator(symbol)
    else fail Problem { message: "{symbol} isn't an operator that encloses" }
  room = Segment { start: parse_point(start), end: parse_point(end) }
  if not room.is_slanted() {
    fail Problem { message: "a room needs a width and a height" }
  }

  edit part = @parts[@parts.size - 1]
  if part.room is not none { fail Problem { message: "{part.name} already has a room" } }
  part.room = room
  if edit @names.get(part.name) is some(known) { known.operator = operator }
}

fn Reader.add_character(edit self, words: [Str], position: Position, files: [File]) {
  @is_in_part = false
  [name, written] = words
    else fail Problem { message: "expected a code and a description, as in: char U+E000 ⿰木木" }

  code = parse_code(name) else fail Problem { message: "{name} isn't a character or its code" }
  if @find_character(code) is some(at) {
    first = @characters[at].position
    fail Problem { message: "{code_text(code)} is already described at {first.text(files)}" }
  }

  start = u32(@all_written.size)
  @all_written.add(written)
  @characters.push(Character {
    code,
    position,
    written: Range { start, end: u32(@all_written.size) },
  })
}

fn Reader.find_character(edit self, code: Char) -> Size? {
  if @by_code.is_empty() and Int((try @characters.last()).code) < Int(code) { return none }
  for at in @by_code.size..@characters.size { @by_code[@characters[at].code] = at }
  @by_code.get(code)
}

fn check_part(part: Part) {
  if part.strokes.is_empty() { fail Problem { message: "{part.name} has no strokes" } }
  room = part.room else return
  for at, stroke in part.strokes {
    if segments(stroke).any(segment => segment.meets_rectangle(room)) {
      fail Problem { message: "stroke {at + 1} of {part.name} runs into its room" }
    }
  }
}

fn parse_code(word: Str) -> Char? {
  if word.char_count() == 1 { return word.chars.first() }
  digits = try word.strip_prefix("U+")
  Char.of(try u32.of(try digits.parse_digits(16)))
}

fn parse_point(word: Str) -> Point {
  (x, y) = word.cut(',')
  if parse_coordinate(x) is some(across)
      and y is some(rest)
      and parse_coordinate(rest) is some(down) {
    return Point { x: across, y: down }
  }

  fail Problem { message: "expected x,y with each from 0 to {grid}, but found {word}" }
}

fn parse_coordinate(digits: Str) -> Coordinate? { Coordinate.of(try digits.parse_digits(10)) }
