test "a glyph is centered, with an odd column on its right and an odd row below it" {
  metrics = Metrics.of_cell(16)
  expect metrics == Metrics { cell: 16, ascent: 14, descent: 2 }
  expect metrics.square(16) == Square { size: 16, left: 0, bottom: -2 }
  expect metrics.square(15) == Square { size: 15, left: 0, bottom: -1 }
  expect metrics.square(14) == Square { size: 14, left: 1, bottom: -1 }
}

test "a glyph has to fit both the cell and the height" {
  expect Metrics { cell: 5, ascent: 9, descent: 0 }.square(6) is none
  expect Metrics { cell: 9, ascent: 6, descent: -1 }.square(6) is none
  expect Metrics { cell: 9, ascent: 7, descent: -1 }.square(6)
    == Square { size: 6, left: 1, bottom: 1 }
}

expect glyph_name(0x41, false) == "rare-0041"
expect glyph_name(0x10fffd, true) == "rare-10FFFD-flagged"
