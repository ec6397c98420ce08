import sim
import ./samples

fn mistakes(text: Str) -> List<Text> {
  _ = parse([File { name: "f", text }]) catch e { return e.messages }
  []
}

const bar = "part 一\nstroke 0,50 100,50\n"

test "characters are sorted by code, and may use parts from a later file" {
  source = parse([
    File { name: "a", text: "\u{feff}char U+2a6d6 ⿱一一  # rare\r\n\r\nchar\u{3000}一 一" },
    File { name: "b", text: bar },
  ])

  expect source.characters.map(character => code_text(character.code)) == ["U+4E00", "U+2A6D6"]
  expect source.parts[0].strokes[0] == [Point { x: 0, y: 50 }, Point { x: 100, y: 50 }]
}

test "a comment ends at a lone carriage return" {
  source = parse([File { name: "f", text: bar + "# rare\rchar 一 一\r" }])
  expect source.characters.size == 1
}

test "the examples are read the same, however each line ends" (_run: u32) {
  text = samples.parts + samples.characters
  var mixed = ""
  for line in text.lines() { mixed.add(line + sim.one_of(["\n", "\r\n", "\r"])) }
  expected = parse([File { name: "f", text }])
  found = parse([File { name: "f", text: mixed }]) catch e { panic("{e.messages}") }
  expect without_lines(found) == without_lines(expected)

  // A CR and then an empty line's LF are one line end, so the lines are counted in the mixed text.
  expect found == parse([File { name: "f", text: mixed.replace("\r\n", "\n").replace("\r", "\n") }])
}

fn without_lines(take source: Source) -> Source {
  for edit character in source.characters { character.position.line = 0 }
  source
}

test "every line with a mistake is reported" {
  expect mistakes("stroke 0,0\npart 一\nstroke\nstroke 0,101\nstroke 0,0 5\nstrike 0,0") == [
    "f:1: a stroke has to follow a part",
    "f:3: a stroke needs at least one point",
    "f:4: expected x,y with each from 0 to 100, but found 0,101",
    "f:5: expected x,y with each from 0 to 100, but found 5",
    "f:6: expected part, stroke, room or char, but found strike",
  ]

  expect mistakes("part 口\nchar 二 ⿱一一\nchar 回 ⿱口") == [
    "f:1: 口 has no strokes",
    "f:2: no part is named 一",
    "f:3: the description needs another part",
  ]
}

test "a part has at most one room, which is clear of its strokes" {
  expect mistakes(bar + "room ⿸ 100,100 0,51\nchar 二 ⿸一一") == []
  expect mistakes(bar + "room ⿸ 20,40 80,60") == ["f:1: stroke 1 of 一 runs into its room"]
  expect mistakes("part 丶\nstroke 50,50\nroom ⿴ 0,0 90,90")
    == ["f:1: stroke 1 of 丶 runs into its room"]
  expect mistakes(bar + "room ⿸ 0,60 90,60") == ["f:3: a room needs a width and a height"]
  expect mistakes(bar + "room ⿰ 0,60 90,90") == ["f:3: ⿰ isn't an operator that encloses"]
  expect mistakes(bar + "room ⿸ 0,60 9,90\nroom ⿺ 0,0 9,9") == ["f:4: 一 already has a room"]
  expect mistakes("room ⿸ 0,60 90,90") == ["f:1: a room has to follow a part"]
}

test "nothing is defined twice" {
  expect mistakes(bar + bar) == ["f:3: 一 is already drawn at f:1"]
  expect mistakes(bar + "char 一 一\nchar U+4E00 一") == ["f:4: U+4E00 is already described at f:3"]
}

test "names and codes are checked" {
  for code in ["U+D800", "U+110000", "U+FFFFFFFFFFFFFFFFFF", "U+", "4E00"] {
    expect mistakes("char {code} 一") == ["f:1: {code} isn't a character or its code"]
  }

  expect mistakes("part\nstroke 0,0") == ["f:1: expected one name, as in: part 木"]
  expect mistakes("part ⿰\nstroke 0,0") == ["f:1: a name can't have a brace or an operator in it"]
}

test "a part ends at a character, and at the end of its file" {
  expect mistakes(bar + "char 一 一\nstroke 0,0") == ["f:4: a stroke has to follow a part"]
  expect parse([
    File { name: "a", text: bar },
    File { name: "b", text: "stroke 0,0" },
  ]) fails Mistakes { .. }
}
