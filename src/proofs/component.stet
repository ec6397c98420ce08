// What's true partway through sorting a component's pairs of lines.
part of component

// Whether the lines differ only in their joints.
spec fn are_same_lines(lines: [Line], unjoined: [Line]) -> Bool {
  lines.size == unjoined.size and every at, line in lines {
    line.has_true_path()
      and line.segment == unjoined[at].segment
      and line.stroke == unjoined[at].stroke
      and not line.is_room
  }
}

spec fn is_listed(pair: Pair, joined: [Pair], separate: [Pair]) -> Bool {
  joined.has(pair) or separate.has(pair)
}

spec fn are_all(pairs: [Pair], lines: [Line], are_joined: Bool) -> Bool {
  every pair in pairs {
    pair.first < pair.second < lines.size
      and lines[pair.first].meets(lines[pair.second]) == are_joined
  }
}

spec fn Component.is_listed_if_pair(
  self,
  long: Size,
  short: Size,
  axis: Axis,
  pairs: [LongAndShort],
) -> Bool {
  not @is_long_and_short(long, short, axis) or pairs.has(LongAndShort { long, short, axis })
}

spec fn Component.are_neighbors(self, all: [List<Size>]) -> Bool {
  all.size == @lines.size
    and (every line, near in all, other in near { @joins(other, line) })
    and every line in 0..all.size, other in 0..all.size {
      if other != line and @joins(other, line) { all[line].has(other) }
    }
}
