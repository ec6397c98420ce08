fn described(text: Str) -> List<Term> {
  parts: Map<Text, Known> = Map.of_pairs([
    ("木", Known { number: 0, operator: none }),
    ("𠂇", Known { number: 1, operator: '⿸' }),
    ("hand", Known { number: 2, operator: none }),
  ])

  var terms = List<Term>()
  parse(text, parts, edit terms)
  terms
}

fn problem(text: Str) -> Text {
  _ = described(text) catch e { return e.message }
  "none"
}

test "operators nest, and braces hold a long name" {
  expect described("木") == [:part(0)]
  expect described("⿰\{hand}⿳木𠂇木")
    == [:split(:across, 2), :part(2), :split(:down, 3), :part(0), :part(1), :part(0)]
}

test "a part encloses another only in the way that its room allows" {
  expect described("⿸𠂇⿰木木") == [:enclosed(1), :split(:across, 2), :part(0), :part(0)]
  expect problem("⿴𠂇木") == "𠂇 has no room for ⿴"
  expect problem("⿸木木") == "木 has no room for ⿸"
  expect problem("⿸⿰木木木") == "the outside of ⿸ has to be a single part"
}

test "each mistake in a description is named" {
  expect problem("") == "the description needs another part"
  expect problem("⿲木木") == "the description needs another part"
  expect problem("⿰木木木") == "the description has 木 left over"
  expect problem("⿰木水") == "no part is named 水"
  expect problem("⿰木\{hand") == "a \{ has no closing brace"
  expect problem("⿻木木") == "⿻ isn't supported"
  expect problem("⿰木".repeat(63) + "木") == "none"
  expect problem("⿰".repeat(100_000)) == "the description is nested too deeply to fit any size"
}
