import ./samples { Scribble, drawn, scribbled }

fn numbers(pairs: [Pair]) -> List<(Int, Int)> {
  pairs.map(pair => (Int(pair.first), Int(pair.second)))
}

test "the middle bar of 日 is joined to the turning stroke, but separate from its top" {
  sun = drawn(samples.sun)
  expect sun.stroke_starts == [0, 1, 3, 4, 5]
  expect numbers(sun.joined) == [(0, 1), (1, 2), (0, 3), (2, 3), (0, 4), (2, 4)]
  expect numbers(sun.separate) == [(0, 2), (1, 3), (1, 4), (3, 4)]
  expect sun.parallel == sun.separate
}

test "a line's joints are in order from its start" {
  comb = drawn("100,0 0,100; 0,80 100,80; 0,20 100,20; 50,50")
  expect comb.lines[0].path.map(point => Int(point.y)) == [0, 20, 50, 80, 100]
}

test "every pair is classed, and joined lines pass through a common point" (scribble: Scribble) {
  component = Component(scribbled(scribble))
  count = component.lines.size
  expect Set.of(numbers(component.joined + component.separate)).size == count * (count - 1) / 2
  for pair in component.joined {
    expect component.lines[pair.first].path.any(
      point => component.lines[pair.second].path.has(point)
    )
  }
}
