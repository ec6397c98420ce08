// What holds of a glyph set's batches and parts as it's built.
part of glyph_set

spec fn Batch.is_drawn_in(self, parts: [Drawings], sizes: Int) -> Bool {
  opaque

  every size_at in 0..sizes, spot in 0..@parts.size { @is_found(parts, size_at, spot) }
}

spec fn Batch.is_found(self, parts: [Drawings], size_at: Int, spot: Int) -> Bool {
  at = size_at * @parts.size + spot
  0 <= spot < @parts.size
    and @parts[spot] < parts.size
    and 0 <= at < @spots.drawings.size
    and parts[@parts[spot]].has(@spots.drawings[at])
}

spec fn Batch.has_same_characters(self, other: Batch) -> Bool {
  @first == other.first and @parts == other.parts and @starts == other.starts
}

spec fn is_found(numbers: [u32], parts: [Drawn], drawings: [u32], size_at: Int, spot: Int) -> Bool {
  at = size_at * numbers.size + spot
  0 <= spot < numbers.size
    and numbers[spot] < parts.size
    and 0 <= at < drawings.size
    and parts[numbers[spot]].drawings.has(drawings[at])
}

spec fn Batch.placements(self, character: Int, size_at: Int) -> Placements? {
  (start, end) = (try @starts.get(character), try @starts.get(character + 1))
  (first, last) = (size_at * @parts.size, size_at * @parts.size + @parts.size)
  if not (start <= end <= @parts.size
      and 0 <= first
      and last <= min(@spots.drawings.size, @spots.corners.size)) {
    return none
  }

  Placements {
    parts: @parts[start..end],
    drawings: @spots.drawings[first + start..last],
    corners: @spots.corners[first + start..last],
  }
}

// Whether character n from `first` has the parts in starts[n]..starts[n + 1].
spec fn are_listed(parts: [u32], starts: [u32], source: Source, first: Int) -> Bool {
  opaque

  claim if result { starts.size > 0 }

  starts.size > 0 and every at in 0..starts.size - 1 {
    starts[at] <= starts[at + 1] <= parts.size
      and parts[starts[at]..starts[at + 1]] == source.parts_in(first + at)
  }
}

// Whether the batches have each of the source's characters once, in order.
spec fn are_batches_of(batches: [Batch], source: Source) -> Bool {
  opaque

  are_in_turn(batches, source.characters.size)
    and every batch in batches { are_listed(batch.parts, batch.starts, source, batch.first) }
}

pub spec fn are_in_turn(batches: [Batch], count: Int) -> Bool {
  start_of(batches, batches.size) == count and every at, batch in batches {
    batch.first == start_of(batches, at) and batch.first <= batch.end()
  }
}

// The position of the first character after this many batches.
pub spec fn start_of(batches: [Batch], count: Int) -> Int {
  if batches.get(count - 1) is some(batch) { batch.end() } else { 0 }
}

proof fn batches_stay(before: [Batch], after: [Batch], source: Source) {
  require are_batches_of(before, source), after.size == before.size
  require every at, batch in after { batch.has_same_characters(before[at]) }
  claim are_batches_of(after, source)
}

pub proof fn starts_rise(batches: [Batch], count: Int, earlier: Int, later: Int) {
  require are_in_turn(batches, count), 0 <= earlier <= later <= batches.size
  claim start_of(batches, earlier) <= start_of(batches, later)

  if earlier < later { starts_rise(batches, count, earlier, later - 1) }
}

proof fn finds_batch(batches: [Batch], count: Int, at: Int, character: Int) {
  require are_in_turn(batches, count),
    0 <= at < batches.size,
    batches[at].first <= character < batches[at].end()
  claim batches.first_where(each => character < each.end()) == batches[at]

  prove every earlier in 0..at { batches[earlier].end() <= character }
}

spec fn are_fittings_of(parts: [Fitting], source: Source, weight: Weight) -> Bool {
  parts.size == source.parts.size and every at, part in parts {
    part.shape.design.is_made_of(source.parts[at].strokes) and part.shape.weight == weight
  }
}
