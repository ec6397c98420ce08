// The list of flagged glyphs for the terminal. It's printed only once the files are saved, so until
// then it's kept as numbers, which take a seventh of the space of its words.
import leb128
import printf
import ./blame { Kind, Reason }
import ./glyph_set { GlyphSet }
import ./glyph { Flag }
import ./output { Output }
import ./source { code_text }
import ./wording

// For each flagged glyph, `numbers` has its character, its size, the number of its flags and
// then those. Characters are counted from `first`.
pub type Listing { first: Int, numbers: List<u8> = [] }

pub fn Listing.new(first: Int) -> Listing { Listing { first } }

pub fn Listing.add(edit self, character: Int, size: Int, flags: [Flag]) {
  for number in [character, size, flags.size] { @put(number) }
  for Flag { part, reason } in flags {
    @put(Int(part) * Kind.all.size + Int(reason.kind))
    @put(reason.first)
    if reason.first > 0 { @put(reason.second) }
  }
}

pub fn Listing.shrink(edit self) { @numbers.shrink_to_fit() }

inline fn Listing.put(edit self, number: Int) { leb128.put(edit @numbers, u64(number)) }

inline fn Listing.next(self, edit at: Int) -> Int {
  number = leb128.read(@numbers, edit at) else panic("a listing reads only what it wrote")
  Int(number)
}

// Returns the parts' names, as they're safe to print.
pub fn names(built: GlyphSet) -> List<Text> {
  built.part_names.map(name => printf.replace_control_chars(name))
}

// Adds a line for each glyph.
pub fn Listing.add_lines(self, built: GlyphSet, safe_names: [Text], edit out: Output) {
  var flags = List<Flag>(), at = 0, titled = -1, title = ""
  while at < @numbers.size {
    (number, size) = (@next(edit at), @next(edit at))
    if number != titled {
      character = @first + number
      title = "{code_text(built.codes[character])} {printf.replace_control_chars(built.written(character))} at "
      titled = number
    }

    flags.clear()
    for _ in 0..@next(edit at) {
      (both, first) = (@next(edit at), u32(@next(edit at)))
      second = if first > 0 { u32(@next(edit at)) } else { 0 }
      (part, kind) = (u32(both / Kind.all.size), Kind.all[both % Kind.all.size])
      flags.push(Flag { part, reason: Reason { kind, first, second } })
    }

    out.add(title)
    out.add_number(size)
    out.add(" px: ")
    wording.add_reasons(flags, safe_names, edit out)
    out.add("\n")
  }
}
