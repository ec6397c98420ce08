import ./glyph_set
import ./source { File }

fn page(text: Str, size: Int) -> Text {
  built = glyph_set.build(source.parse([File { name: "f", text }]), [size], 1)
  summary = built.summary(Int(built.glyph(0, 0).is_flagged()))
  var out = Output()
  _ = Sheet(built).add_sections(built, 0, edit out)
  bytes = concat([head(summary).text(), out.bytes()])
  bytes.into_text() else panic("the page is UTF-8")
}

type Rows = List<u64> where it.size <= max_size

fn path(words: [u64], pitch: Pitch = :wide) -> Text {
  var out = Output()
  add_path(words, pitch, edit out)
  out.bytes().utf8_lossy()
}

test "a path has exactly the pixels of its rows" (rows: Rows) {
  var drawn = List.filled(rows.size, u64(0))
  for run in path(rows).split('M').list()[1..] {
    [some(x), some(y), some(length)] =
      run.replace("h", " ").words().map(word => word.to_int()) else panic("not a run")
    for column in x..x + length { drawn[y] ^= u64(1) << column }
  }

  expect drawn == rows
}

expect path([u64.max_value(), 0, 0b1101]) == "M0 0h64M0 2h1M2 2h2"
expect path([0x3_8000], :narrow) == "M15 0h1M0 1h2"
expect path([u64.max_value() / 3 * 2; max_size]).count("M") == max_size * max_size / 2

test "a flagged glyph has its reason and its lines in red, and a clean one has neither" {
  two = "part 二\nstroke 0,0 100,0\nstroke 0,100 100,100\nchar 二 二"
  expect page(two, 2).contains("<path class='blamed' d='M0 0h2M0 1h2'/>")
  expect page(two, 2).contains("2 px, flagged: strokes 1 and 2 of 二 touch")
  expect page(two, 2).contains("1 glyph built, 1 flagged")
  expect page(two, 3).contains("d='M0 0h3M0 2h3'/></svg>")
  expect not page(two, 3).contains("px, flagged")
}

test "strokes that have lost their difference in length are in red" {
  sheet = page("part 工\nstroke 10,0 90,0\nstroke 50,0 50,100\nstroke 0,100 100,100\nchar 工 工", 3)
  expect sheet.contains("<path class='blamed' d='M0 0h3M0 2h3'/>")
  expect sheet.contains("strokes 1 and 3 of 工 have lost their difference in length")
}

test "a part's name can't add markup" {
  sheet = page("part <script>\nstroke 0,0\nstroke 0,0\nchar A \{<script>}", 8)
  expect sheet.contains("stroke 1 of &lt;script&gt; is hidden") and not sheet.contains("<script>")
}
