import sim
import ./description { Term }
import ./blame { Reason }
import ./geometry { Axis }
import ./samples { any_description, splits, with_strokes }
import ./source { File }

// The first and the last column, or row, that some parts have ink in.
data Reach { first: Int, last: Int }

// Dots take so little room that they can miss each other wherever they're put.
fn any_dots() -> Text {
  var text = "part 凵\nstroke 0,25 0,100 100,100 100,25\nroom ⿶ 16,0 84,84\n"
  for name in 0..4 {
    text.add("part {name}\nstroke {Sim.below(101)},{Sim.below(101)}\n")
  }

  (names, operators) = (["0", "1", "2", "3"], splits + [("⿶凵", 1)])
  for code in 0..32 {
    text.add("char U+{(0xe000 + code).hex(4)} {any_description(3, names, operators)}\n")
  }

  text
}

// Draws each of a character's parts alone, where it goes at the first size.
fn GlyphSet.reaches(self, character: Int, axis: Axis) -> List<Reach> {
  batch = @batches[character]
  List.filled_by(batch.parts.size, spot => {
    var alone = Glyph()
    placements = Placements {
      parts: batch.parts[spot..=spot],
      drawings: batch.spots.drawings[spot..],
      corners: batch.spots.corners[spot..],
    }

    alone.draw(@parts, placements, @sizes[0], is_marking: false)
    var reach = Reach { first: max_size, last: -1 }
    for y, row in alone.picture(alone.ink) {
      for x, pixel in row.bytes {
        at = if axis == :across { x } else { y }
        if pixel == '#' { reach = reach.and_also(Reach { first: at, last: at }) }
      }
    }

    reach
  })
}

fn Reach.and_also(self, other: Reach) -> Reach {
  Reach { first: min(@first, other.first), last: max(@last, other.last) }
}

// Takes one group from the front of a description and of its parts' reaches, and returns its reach.
fn expect_in_order(edit terms: List<Term>, edit parts: List<Reach>, axis: Axis) -> Reach {
  match terms.remove(0) {
    :part(_) => parts.remove(0)
    :enclosed(_) => {
      outer = parts.remove(0)
      outer.and_also(expect_in_order(edit terms, edit parts, axis))
    }
    :split(along, count) => {
      var whole = expect_in_order(edit terms, edit parts, axis)
      for _ in 1..count {
        next = expect_in_order(edit terms, edit parts, axis)
        if along == axis { expect whole.last < next.first }
        whole = whole.and_also(next)
      }

      whole
    }
  }
}

test "the first stroke that lies wholly on others is flagged as hidden at every size" (
  weight: Weight,
  _run: u32,
) {
  (strokes, some(buried)) = samples.any_overlaps() else return
  text = with_strokes("part a;{strokes}\nchar A a")
  trace(text)
  sizes = List.filled_by(max_size, at => GlyphSize(at + 1))
  built = build(source.parse([File { name: "f", text }]), sizes, weight: weight)
  for at in 0..sizes.size {
    expect built.glyph(0, at).flags.map(flag => flag.reason)
      == [Reason { kind: :hidden, first: u32(buried + 1) }]
  }
}

test "an unflagged glyph has each part wholly beside or below the one before" (_run: u32) {
  text = any_dots()
  trace(text)
  input = source.parse([File { name: "f", text }])
  built = build(input, [1 + Sim.below(12)], batch_size: 1)
  for at, character in input.characters {
    if built.glyph(at, 0).is_flagged() { continue }
    for axis in Axis.all {
      var terms = copy input.description(character), parts = built.reaches(at, axis)
      _ = expect_in_order(edit terms, edit parts, axis)
    }
  }
}
