// Searches for a way to snap a shape to pixels that passes inspection. A shape's own gaps settle
// most of it. Each fault that's left, usually at a slant or a dot, suggests some more gaps, and
// the search follows whichever drawing has the fewest faults and the least distortion.
import /src/geometry { Axis, Point, Segment }
import ./ink { Ink, max_size }
import ./inspect { Fault }
import ./ruler { Gap, Places, Ruler }
import ./shape { Extent, Rulers, Shape, Snapping, clearance, gap_between }

// How many faulty drawings are followed up before the search gives up on an extent.
const patience = 24

// How much wider or taller than it has to be a shape is tried, to save pixels on the other axis.
const trade = 3

data Attempt { rulers: Rulers, snapping: Snapping, fault: Fault?, cost: (Int, Int) }

// Returns a faultless snapping that fills the extent, or none if none was found.
pub fn snap(shape: Shape, rulers: Rulers, extent: Extent, edit inks: List<Ink>) -> Snapping? {
  if shape.buried is not none or not rulers.least().fits_in(extent) { return none }

  var attempts = [attempt(shape, rulers, extent, edit inks)].list()
  for _ in 0..=patience {
    best = attempts.swap_remove(try attempts.find_min_by(each => each.cost))
    fault = best.fault else return best.snapping
    for (axis, gap) in remedies(shape, best.snapping, fault) {
      var stricter = copy best.rulers
      stricter.keep(axis, gap)
      if stricter.least().fits_in(extent) {
        attempts.push(attempt(shape, stricter, extent, edit inks))
      }
    }
  }

  none
}

fn attempt(shape: Shape, take rulers: Rulers, extent: Extent, edit inks: List<Ink>) -> Attempt {
  snapping = Snapping {
    columns: rulers.across.place(extent.width),
    rows: rulers.down.place(extent.height),
  }

  faults = shape.draw(snapping, 0, 0, edit inks).faults
  strain = rulers.across.strain(snapping.columns) + rulers.down.strain(snapping.rows)

  // A lost difference in length has the fewest remedies, so it's mended first. A stroke is often
  // hidden only because it lies on a separate one, so those are parted next.
  fault = faults.first_where(each => each is :evened(_))
    else faults.first_where(each => each is :touching(_))
    else faults.first()
  Attempt { rulers, snapping, fault, cost: (faults.size, strain) }
}

// Returns gaps that might each mend the fault. The snapping has none of them yet.
fn remedies(shape: Shape, snapping: Snapping, fault: Fault) -> List<(Axis, Gap)> {
  lines = shape.component.lines
  var gaps = List<(Axis, Gap)>()
  for axis in Axis.all {
    match fault {
      :hidden(stroke) => for line in lines {
        if line.stroke != stroke { continue }
        for at in 1..line.path.size {
          if wider(snapping, axis, line.path[at - 1], line.path[at]) is some(gap) {
            gaps.push_unique((axis, gap))
          }
        }
      }
      :touching(pair) | :filled_in(pair) => {
        for gap in partings(snapping, axis, lines[pair.first].segment, lines[pair.second].segment) {
          gaps.push_unique((axis, gap))
        }
      }
      :swallowed(pair, end) => {
        (a, b) = (lines[min(pair.first, pair.second)], lines[max(pair.first, pair.second)])
        joint = a.segment.joint(b.segment) else panic("joined lines have a joint")
        if wider(snapping, axis, joint, end) is some(gap) { gaps.push((axis, gap)) }
      }
      :evened(pair) => if pair.axis == axis {
        for gap in shape.margins(pair) { gaps.push((axis, gap)) }
      }
      :parted(_) => panic("joined lines are drawn through the same point")
    }
  }

  gaps
}

// Returns gaps along one axis that move two segments away from each other.
fn partings(snapping: Snapping, axis: Axis, a: Segment, b: Segment) -> List<Gap> {
  var gaps = List<Gap>()
  if clearance(a, b, axis) is some(gap) {
    gaps.push(Gap { ..gap, pixels: max(gap.pixels, snapping.pixels_in(axis, gap) + 1) })
  }

  (right, down) = a.direction_to(b)
  away = (if axis == :across { right } else { down }).sign()
  for from in [a.start, a.end] {
    for to in [b.start, b.end] {
      if (to.on(axis) - from.on(axis)).sign() == away
          and wider(snapping, axis, from, to) is some(gap) {
        gaps.push(gap)
      }
    }
  }

  gaps
}

// Returns the gap that puts two points one pixel further apart than they are.
fn wider(snapping: Snapping, axis: Axis, a: Point, b: Point) -> Gap? {
  gap = try gap_between(a.on(axis), b.on(axis), 0)
  Gap { ..gap, pixels: snapping.pixels_in(axis, gap) + 1 }
}

// Returns a faultless snapping like the one that `snap` found, with each centered short stroke in
// turn set in at both ends, if that can be done as well.
fn set_in(
  shape: Shape,
  take rulers: Rulers,
  extent: Extent,
  take snapping: Snapping,
  edit inks: List<Ink>,
) -> Snapping {
  for pair in shape.long_and_short {
    [low, high] = shape.margins(pair) else continue
    if low.to - low.from != high.to - high.from { continue }
    var stricter = copy rulers
    stricter.keep(pair.axis, low)
    stricter.keep(pair.axis, high)
    if [low, high].any(gap => snapping.pixels_in(pair.axis, gap) == 0) {
      snapping = snap(shape, stricter, extent, edit inks) else continue
    }

    rulers = stricter
  }

  snapping
}

// Like `snap`, but the search can fail at a size above one that works. So if one of the shape's
// tight extents fits, this also tries a pixel less, first on the axis that has more to spare.
pub fn within(
  shape: Shape,
  rulers: Rulers,
  extent: Extent,
  tight: [Extent],
  edit inks: List<Ink>,
) -> Snapping? {
  var cuts: List<(Int, Int)> = [(0, 0)]
  if tight.first_where(each => each.fits_in(extent)) is some(goal) {
    across = Int(extent.width - goal.width > extent.height - goal.height)
    cuts.extend([(across, 1 - across), (1, 1), (1 - across, across)])
  }

  for (columns, rows) in cuts {
    tried = Extent { width: extent.width - columns, height: extent.height - rows }
    if snap(shape, rulers, tried, edit inks) is some(snapping) {
      return set_in(shape, rulers, tried, snapping, edit inks)
    }
  }

  none
}

// For an extent that's too small: returns a snapping that fills it, faults and all.
pub fn force(rulers: Rulers, extent: Extent) -> Snapping {
  Snapping {
    columns: force_axis(rulers.across, extent.width),
    rows: force_axis(rulers.down, extent.height),
  }
}

fn force_axis(ruler: Ruler, pixels: Int) -> Places {
  if ruler.least() <= pixels { ruler.place(pixels) } else { ruler.squeeze(pixels) }
}

// Returns the smallest extents at which `snap` was found to succeed, from narrow and tall to wide
// and flat. It's empty if the shape can't be drawn at any size.
pub fn tight_extents(shape: Shape, rulers: Rulers, edit inks: List<Ink>) -> List<Extent> {
  least = rulers.least()
  var first = least
  loop {
    if max(first.width, first.height) > max_size { return [] }
    if snap(shape, rulers, first, edit inks) is not none { break }
    first = Extent { width: first.width + 1, height: first.height + 1 }
  }

  var found: List<Extent> = [first]
  if first == least { return found }

  // This walks along the border between the extents that work and those that don't.
  var width = least.width, height = min(first.height + trade, max_size)
  while height >= least.height and width <= min(first.width + trade, max_size) {
    if snap(shape, rulers, Extent { width, height }, edit inks) is none {
      width += 1
    } else {
      found.push(Extent { width, height })
      height -= 1
    }
  }

  tightest(found)
}

// Drops each extent that another fits in, and sorts the rest from narrow to wide.
pub fn tightest(take extents: List<Extent>) -> List<Extent> {
  extents.sort_by(extent => (extent.width, extent.height))
  var kept = List<Extent>()
  for extent in extents {
    if not (kept.last() is some(last) and last.fits_in(extent)) { kept.push(extent) }
  }

  kept
}
