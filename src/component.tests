import ./samples { Scribble, drawn, scribbled }

fn numbers(pairs: [Pair]) -> List<(Int, Int)> {
  pairs.map(pair => (Int(pair.first), Int(pair.second)))
}

test "the middle bar of 日 is joined to the turning stroke, but separate from its top" {
  sun = drawn(samples.sun)
  expect sun.stroke_starts == [0, 1, 3, 4, 5]
  expect numbers(sun.joined) == [(0, 1), (1, 2), (0, 3), (2, 3), (0, 4), (2, 4)]
  expect numbers(sun.separate) == [(0, 2), (1, 3), (1, 4), (3, 4)]
  expect sun.parallel == sun.separate
}

test "a line's joints are in order from its start" {
  comb = drawn("100,0 0,100; 0,80 100,80; 0,20 100,20; 50,50")
  expect comb.lines[0].path.map(point => Int(point.y)) == [0, 20, 50, 80, 100]
}

test "every pair is classed, and joined lines pass through a common point" (scribble: Scribble) {
  component = Component(scribbled(scribble))
  count = component.lines.size
  expect Set.of(numbers(component.joined + component.separate)).size == count * (count - 1) / 2
  for pair in component.joined {
    expect component.lines[pair.first].path.any(
      point => component.lines[pair.second].path.has(point)
    )
  }
}

test "a stroke is buried exactly if it goes nowhere that the others don't" (_run: u32) {
  (strokes, buried) = samples.any_overlaps()
  expect drawn(strokes).first_buried() == buried.map(stroke => u32(stroke))
}

test "a stroke isn't buried by one that's only near it, by crossings, or by its own lines" {
  expect drawn("50,0 0,100; 40,20 20,61").first_buried() is none
  expect drawn("0,0 1,1; 0,0 0,100; 1,1 100,1; 1,0 0,1").first_buried() is none
  expect drawn("50,0 0,100 50,0").first_buried() is none
}

fn long_and_short(design: Str) -> List<(Int, Int)> {
  drawn(design).long_and_short_pairs().map(pair => (Int(pair.long), Int(pair.short)))
}

test "a short stroke is within a long one, ends included, and at least 20 units shorter" {
  for (top, is_pair) in [
    ("10,0 90,0", true),
    ("90,0 10,0", true),
    ("10,0 91,0", false),
    ("0,0 80,0", true),
    ("20,0 100,0", true),
    ("10,0 90,1", false),
    ("10,0 50,0 90,0", false),
    ("50,0", false),
  ] {
    expect long_and_short("{top}; 50,0 50,100; 0,100 100,100")
      == if is_pair { [(2, 0)] } else { [] }
  }

  expect long_and_short("0,0 70,0; 50,0 50,100; 10,100 100,100") == []
  expect drawn("0,0 0,100; 0,50 100,50; 100,90 100,10").long_and_short_pairs()
    == [LongAndShort { long: 0, short: 2, axis: :down }]
}

test "a long and short pair is separate, with one line that's joined to both" {
  two = "15,0 85,0; 0,100 100,100"
  expect long_and_short(two) == []
  expect long_and_short("{two}; 30,0 60,100") == [(1, 0)]
  expect long_and_short("{two}; 0,50 30,0 60,100") == [(1, 0)]
  expect long_and_short("{two}; 50,0 50,50 50,100") == []
  expect long_and_short("15,0 85,0; 0,0 100,0; 50,0 50,100") == []
}
