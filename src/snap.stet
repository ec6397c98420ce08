// Searches for a way to snap a shape to pixels that passes inspection. A shape's own gaps settle
// most of it. Each fault that's left, usually at a slant or a dot, suggests some more gaps, and
// the search follows whichever drawing has the fewest faults and the least distortion.
import ./bitmap { max_size }
import ./geometry { Axis }
import ./inspect { Inspector }
import ./memo { Memo, pack, unpack }
import ./placer { Placer, PlacingId, Remedy, Summary }
import ./ruler { Gap, Places, Room, Stop }
import ./shape { Checklist, Difference, Extent, Fault, Margin, Piece, Shape, Snapping }

// How many faulty drawings are followed up before the search gives up on an extent.
const patience = 24

// How much wider or taller than it has to be a shape is tried, to save pixels on the other axis.
const trade = 3

// The inner extent of a shape that encloses nothing. It asks nothing of a room.
pub const nothing = Extent { width: 1, height: 1 }

// The rules that a search keeps.
pub type Aim = every_rule | all_but_lengths

// A shape's tight extents, by the aim and the inner extent.
pub type Tight = Map<(Aim, Extent), List<Extent>>

// `is_forced` means that no snapping was found for either aim.
pub data Fit { columns: Places, rows: Places, is_forced: Bool }

// A drawing. Its cost is its number of faults and then its strain, and `fault` is the one to mend.
data Attempt { cost: u64, across: PlacingId, down: PlacingId, fault: u32 }

data Remedies { across: List<Remedy>, down: List<Remedy> }

// Searches on one shape repeat much of each other's work, so they share this. An answer doesn't
// depend on what was asked before it.
pub type Search {
  shape: read Shape,
  doubts: read Checklist,
  across: Placer,
  down: Placer,
  // These are by the fault's number, and are filled in as they're needed.
  remedies: List<Remedies?>,
  // What inspection found, by the looks of the two placings.
  findings: Memo = Memo(),
  // The position of a search's result, by its aim and the placings that it began with.
  snapped: Memo = Memo(),
  results: List<(PlacingId, PlacingId)?> = [],
  attempts: List<Attempt> = [],
  inspector: Inspector = Inspector(),
}

pub fn Search.new(shape: Shape, doubts: Checklist) -> Search {
  Search {
    shape,
    doubts,
    across: Placer(shape.rulers[0], stops_drawn(doubts, :across)),
    down: Placer(shape.rulers[1], stops_drawn(doubts, :down)),
    remedies: List.filled(doubts.fault_count(), none),
  }
}

fn stops_drawn(doubts: Checklist, axis: Axis) -> List<Stop> {
  List.filled_by(2 * doubts.steps.size, at => doubts.steps[at / 2].piece.on(axis)[at % 2])
}

fn Search.room(self, axis: Axis, inner: Extent) -> Room {
  last = @shape.lines[@shape.lines.size - 1]
  if not last.is_room { return Room {} }
  Room { from: last.ends.low(axis), to: last.ends.high(axis), pixels: inner.along(axis) - 1 }
}

// Returns the extent that the shape's own gaps need.
pub fn Search.least(self, inner: Extent) -> Extent {
  Extent {
    width: @across.separations.least(@room(:across, inner)),
    height: @down.separations.least(@room(:down, inner)),
  }
}

// Returns the placings of a snapping that fills the extent and meets the aim, if it finds one.
simd fn Search.snap(edit self, aim: Aim, inner: Extent, extent: Extent) -> (PlacingId, PlacingId)? {
  // A survey only sees pixels, so it could pass a drawing that inspection is certain to fail.
  if @shape.certain_fault() is not none { return none }
  if not @least(inner).fits_in(extent) { return none }

  across = @across.start(@room(:across, inner), extent.width)
  down = @down.start(@room(:down, inner), extent.height)
  @snap_from(aim, across, down, extent)
}

inline fn Search.snap_from(
  edit self,
  aim: Aim,
  across: PlacingId,
  down: PlacingId,
  extent: Extent,
) -> (PlacingId, PlacingId)? {
  @attempts.clear()
  @attempt(aim, @across.summary(across), @down.summary(down), extent)
  if unpack(@attempts[0].cost).0 == 0 { return (across, down) }

  key = pack(across, 2 * down + u32(Int(aim)))
  at = Int(@snapped.get_or_make(key, () => u64(@results.size)))
  if at == @results.size {
    mended = @mend(aim, extent)
    @results.push(mended)
  }

  @results[at]
}

// Follows up the first attempt.
simd fn Search.mend(edit self, aim: Aim, extent: Extent) -> (PlacingId, PlacingId)? {
  for followed in 0..=patience {
    if @attempts.is_empty() { break }
    best = @attempts.swap_remove(cheapest(@attempts))
    if unpack(best.cost).0 == 0 { return (best.across, best.down) }
    if followed < patience { @follow(aim, best, extent) }
  }

  none
}

// Returns the position of the first attempt that has the least cost.
fn cheapest(attempts: [Attempt]) -> Int {
  var best = 0, cost = u64.max_value()
  for at, attempt in attempts {
    best = if attempt.cost < cost { at } else { best }
    cost = min(cost, attempt.cost)
  }

  best
}

// Attempts each remedy for a drawing's fault that there's room for.
inline fn Search.follow(edit self, aim: Aim, best: Attempt, extent: Extent) {
  if @remedies[best.fault] is none { @find_remedies(best.fault) }
  known = @remedies[best.fault] else panic("they were just found")
  (across_start, across_end) = @across.follow(best.across, best.fault, known.across)
  (down_start, down_end) = @down.follow(best.down, best.fault, known.down)
  for at in across_start..across_end {
    @attempt(aim, @across.summaries[at], @down.summary(best.down), extent)
  }

  for at in down_start..down_end {
    @attempt(aim, @across.summary(best.across), @down.summaries[at], extent)
  }
}

fn Search.find_remedies(edit self, number: u32) {
  fault = @doubts.fault(number)
  @remedies[number] = Remedies {
    across: remedies(@shape, fault, :across),
    down: remedies(@shape, fault, :down),
  }
}

inline fn Search.attempt(edit self, aim: Aim, across: Summary, down: Summary, extent: Extent) {
  var (count, fault) = unpack(@findings.get_or_make(pack(across.look, down.look), () => {
    snapping = Snapping { columns: @across.places(across.id), rows: @down.places(down.id) }
    found = @inspector.survey(@shape, @doubts, snapping, extent)
    pack(found.count, found.to_mend)
  }))

  // A lost difference has the fewest remedies, so it's mended first.
  if aim == :every_rule {
    for at, difference in reverse @doubts.differences {
      if @snapping(across.id, down.id).ends_set_in(difference) == 0 {
        (count, fault) = (count + 1, u32(@doubts.first_difference() + at))
      }
    }
  }

  cost = pack(count, across.strain + down.strain)
  @attempts.push(Attempt { cost, across: across.id, down: down.id, fault })
}

inline fn Search.snapping(self, across: PlacingId, down: PlacingId) -> Snapping {
  Snapping { columns: @across.places(across), rows: @down.places(down) }
}

fn remedies(shape: Shape, fault: Fault, axis: Axis) -> List<Remedy> {
  match fault {
    :hidden(hidden) => {
      var found = List<Remedy>()
      for (line, stretch) in shape.stretches {
        (from, to) = (stretch.low(axis), stretch.high(axis))
        if hidden.start <= line < hidden.end and from < to {
          found.push_unique(Remedy { from, to })
        }
      }

      found
    }
    :touching(pair) | :filled_in(pair) =>
      partings(shape, shape.lines[pair.first].ends, shape.lines[pair.second].ends, axis)
    :swallowed(overhang) => {
      (from, to) = (overhang.piece.low(axis), overhang.piece.high(axis))
      if from < to { [Remedy { from, to }] } else { [] }
    }
    :evened(difference) => difference.margins
      .filter(margin => difference.axis == axis and margin.from < margin.to)
      .map(margin => Remedy { from: margin.from, to: margin.to })
    :parted(_) => panic("joined lines are drawn through the same point")
  }
}

// Returns remedies along one axis that move two lines away from each other.
fn partings(shape: Shape, a: Piece, b: Piece, axis: Axis) -> List<Remedy> {
  var found = List<Remedy>()
  facing = (min(a.high(axis), b.high(axis)), max(a.low(axis), b.low(axis)))
  if facing.0 < facing.1 {
    found.push(Remedy { from: facing.0, to: facing.1, least: 2 })
  }

  (right, down) = shape.segment(a).direction_to(shape.segment(b))
  away = (if axis == :across { right } else { down }).sign()
  for here in a.on(axis) {
    for there in b.on(axis) {
      if here == there or (Int(there) - here).sign() != away { continue }

      // From two pixels up, the facing ends would repeat the first remedy.
      (from, to) = (min(here, there), max(here, there))
      found.push_unique(Remedy { from, to, most: if (from, to) == facing { 1 } else { max_size } })
    }
  }

  found
}

// Fills the extent, faults and all if it has to. The search can fail at a size above one that
// works, and then a drawing that's a pixel narrower, shorter or both will do. `tight` keeps the
// shape's tight extents, as they're needed.
pub fn Search.fit(edit self, inner: Extent, extent: Extent, edit tight: Tight) -> Fit {
  var found = @within(:every_rule, inner, extent, edit tight)
  if found is none and not @doubts.differences.is_empty() {
    found = @within(:all_but_lengths, inner, extent, edit tight)
  }

  some((across, down)) = found else return Fit {
    columns: force(edit @across, @room(:across, inner), extent.width),
    rows: force(edit @down, @room(:down, inner), extent.height),
    is_forced: true,
  }

  Fit { columns: @across.copied(across), rows: @down.copied(down), is_forced: false }
}

fn Search.within(
  edit self,
  aim: Aim,
  inner: Extent,
  extent: Extent,
  edit tight: Tight,
) -> (PlacingId, PlacingId)? {
  if @snap(aim, inner, extent) is some(placings) { return @set_in(aim, inner, extent, placings) }
  if not @least(inner).fits_in(extent) { return none }

  goal = try tight
    .get_or_insert_by((aim, inner), () => @tight_extents(aim, inner))
    .first_where(each => each.fits_in(extent))
  for tried in a_pixel_less(extent, goal) {
    if @snap(aim, inner, tried) is some(placings) { return @set_in(aim, inner, tried, placings) }
  }

  none
}

// The axis that has more to spare over a tight extent gives way first.
fn a_pixel_less(extent: Extent, tight: Extent) -> [Extent; 3] {
  Extent { width, height } = extent
  (narrower, shorter) = (Extent { width: width - 1, height }, Extent { width, height: height - 1 })
  both = Extent { width: width - 1, height: height - 1 }
  if width - tight.width > height - tight.height {
    [narrower, both, shorter]
  } else {
    [shorter, both, narrower]
  }
}

// Improves on what `snap` found, by setting each centered short stroke in at both ends, if that can
// be done along with those before it.
fn Search.set_in(
  edit self,
  aim: Aim,
  inner: Extent,
  extent: Extent,
  found: (PlacingId, PlacingId),
) -> (PlacingId, PlacingId) {
  if aim != :every_rule or @doubts.differences.is_empty() { return found }

  // These have the gaps for the strokes that are set in so far, and none that a search added.
  var across = @across.start(@room(:across, inner), extent.width)
  var down = @down.start(@room(:down, inner), extent.height), best = found
  for difference in @doubts.differences {
    if not difference.is_centered { continue }
    stricter = match difference.axis {
      :across => (with_margins(edit @across, across, difference) else continue, down)
      :down => (across, with_margins(edit @down, down, difference) else continue)
    }

    if @snapping(best.0, best.1).ends_set_in(difference) < 2 {
      best = @snap_from(aim, stricter.0, stricter.1, extent) else continue
    }

    (across, down) = stricter
  }

  best
}

fn with_margins(edit placer: Placer, id: PlacingId, difference: Difference) -> PlacingId? {
  var stricter = id
  for Margin { from, to } in difference.margins {
    gap = Gap { from, to, pixels: 1 }
    if not placer.has_room(stricter, gap) { return none }
    stricter = placer.stricter(stricter, gap)
  }

  stricter
}

fn force(edit placer: Placer, room: Room, pixels: Int) -> Places {
  if placer.separations.least(room) > pixels { return placer.separations.squeeze(room, pixels) }
  id = placer.start(room, pixels)
  placer.copied(id)
}

// Returns the smallest extents at which `snap` was found to succeed, from narrow and tall to wide
// and flat. It's empty if the shape can't be drawn at any size.
pub fn Search.tight_extents(edit self, aim: Aim, inner: Extent) -> List<Extent> {
  least = @least(inner)
  var first = least
  loop {
    if max(first.width, first.height) > max_size { return [] }
    if @snap(aim, inner, first) is not none { break }
    first = Extent { width: first.width + 1, height: first.height + 1 }
  }

  var found: List<Extent> = [first]
  if first == least { return found }

  // This walks along the border between the extents that work and those that don't.
  var width = least.width, height = min(first.height + trade, max_size)
  while height >= least.height and width <= min(first.width + trade, max_size) {
    if @snap(aim, inner, Extent { width, height }) is none {
      width += 1
    } else {
      add_tight(edit found, 0, Extent { width, height })
      height -= 1
    }
  }

  found
}

// Adds to the extents from `start` on, which run from narrow and tall to wide and flat, and drops
// each one that another fits in.
pub fn add_tight(edit extents: List<Extent>, start: Int, added: Extent) {
  var at = start
  while at < extents.size
      and extents[at].height > added.height
      and extents[at].width < added.width {
    at += 1
  }

  if at == extents.size { return extents.push(added) }
  if extents[at].fits_in(added) { return }
  if not added.fits_in(extents[at]) { return extents.insert(at, added) }

  extents[at] = added
  while at + 1 < extents.size and added.fits_in(extents[at + 1]) { extents.remove(at + 1) }
}
