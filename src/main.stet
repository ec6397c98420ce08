// The command line, and all reading and writing of files.
import cli
import cores
import file_changes { Writer }
import io
import ./font { Font }
import ./glyph { GlyphSize }
import ./listing { Listing }
import ./pack
import ./sheet { Sheet }
import ./source { Mistakes, Source }
import ./wording { Complaint }

const default_sizes: List<GlyphSize> = [12, 16, 24]

// Builds small bitmaps of Chinese characters from their components.
data Options {
  sizes: List<GlyphSize>,  // a size in pixels, in place of 12, 16 and 24
  command: Command,
}

type Command =
  | build(files: Files, Build)  // write the packed glyphs and a proof sheet, and list the flags
  | show(description: Text, files: Files)  // draw one description, such as ⿰木木, in the terminal

data Build {
  out: cli.File,  // the folder for glyphs.bin and proof.html
}

type Files = List<cli.File> where it.size > 0

Options is cli.Cli { sizes as "-s --size", command as "COMMAND" }
Build is cli.Cli { out as "-o --out FOLDER" }

table Outcome | exit_code: u8 {
  clean       | 0
  flagged     | 1
  bad_input   | 2
  lost_output | 3
}

data Failure { outcome: Outcome, messages: List<Text> }

data Flags { count: Int, listings: List<Listing> }

fn read_source(files: Files) -> Source fails Failure {
  texts = files.map(file => source.File {
    name: file.text(),
    text: io.read_text(file.path()),
  }) catch e {
    fail Failure { outcome: :bad_input, messages: ["{e}"] }
  }

  source.parse(texts) catch e { fail Failure { outcome: :bad_input, messages: e.messages } }
}

fn build(files: Files, folder: Path, sizes: [GlyphSize]) -> Outcome fails Failure {
  // No file is changed until all of the input has been read without a mistake.
  claim before save(_, _, _) { source.parse returned _ }
  claim never uses files except [files.read, save]

  built = font.build(read_source(files), sizes)
  flags = save(built, folder, files) catch io.Error(e) {
    fail Failure { outcome: :lost_output, messages: ["{e}"] }
  }

  names = listing.names(built)
  cores.fold(
    flags.listings,
    :in_order,
    (),
    each => each.lines(built, names),
    (edit _, take lines) => Stdout.write(lines),
  )
  io.print_error(built.summary(flags.count))
  if flags.count > 0 { :flagged } else { :clean }
}

fn save(built: Font, folder: Path, inputs: Files) -> Flags {
  // The old sheet goes first, so that a failure never leaves it to vouch for the new glyphs.
  claim before save_glyphs(_, _) { io.remove returned _ }
  claim before save_sheet(_, _, _) { save_glyphs returned _ }

  glyphs: Path = "{folder}/glyphs.bin"
  proof_sheet: Path = "{folder}/proof.html"
  for input in inputs {
    if io.is_same_file(input.path(), glyphs) or io.is_same_file(input.path(), proof_sheet) {
      fail Failure { outcome: :bad_input, messages: ["the output would replace {input.text()}"] }
    }
  }

  // Without the lock, two builds could leave the glyphs of one beside the sheet of the other.
  io.make_folders(folder)
  _lock = io.lock("{folder}/")
  io.remove(proof_sheet)
  count = save_glyphs(built, glyphs)
  Flags { count, listings: save_sheet(built, count, proof_sheet) }
}

// Returns how many of them are flagged.
fn save_glyphs(built: Font, path: Path) -> Int {
  var flagged = 0
  file_changes.save_by_writer(path, (edit out) => {
    out.add(pack.header(built))
    (out, flagged) = cores.fold(
      pack.sections(built),
      :in_order,
      (out.take(), 0),
      section => pack.pack(built, section),
      (edit total, take packed) => {
        total.0.add(packed.bytes)
        total.1 += packed.flagged
      },
    )
  })

  flagged
}

fn save_sheet(built: Font, flagged: Int, path: Path) -> List<Listing> {
  page = Sheet(built)
  var listings = List<Listing>()
  file_changes.save_by_writer(path, (edit out) => {
    out.add(sheet.head(built.summary(flagged)).text())
    (out, listings) = cores.fold(
      built.batches,
      :in_order,
      (out.take(), List<Listing>()),
      batch => page.piece(built, batch),
      (edit total, take piece) => {
        total.0.add(piece.bytes)
        total.1.push(piece.listing)
      },
    )
  })

  listings
}

fn show(written: Str, files: Files, sizes: [GlyphSize]) -> Outcome fails Failure {
  input = read_source(files)
  described = source.of_one(input.parts, input.names, written) catch e {
    fail Failure { outcome: :bad_input, messages: [e.message] }
  }

  built = font.build(described, sizes)
  glyphs = List.filled_by(sizes.size, at => built.glyph(0, at))
  for glyph in glyphs {
    size = glyph.size
    var complaints = List<Complaint>(), words = List<u8>()
    wording.find_complaints(glyph, built.parts, edit complaints)
    wording.add_reasons(complaints, listing.names(built), edit words)
    reasons = words.utf8_lossy()
    Console.print(if glyph.is_flagged() { "{size} px, flagged: {reasons}" } else { "{size} px" })

    // A terminal's cells are about twice as tall as they're wide.
    for row in glyph.picture(glyph.ink) { Console.print(row.replace("#", "██").replace(".", " .")) }
  }

  if glyphs.any(glyph => glyph.is_flagged()) { :flagged } else { :clean }
}

fn run(options: Options) -> Outcome fails Failure {
  var sizes = if options.sizes.is_empty() { default_sizes } else { options.sizes.sorted() }
  sizes.dedup()
  match options.command {
    :build(files, to) => build(files, to.out.path(), sizes)
    :show(written, files) => show(written, files, sizes)
  }
}

fn main() -> u8 {
  options = cli.read<Options>("rarechars") catch e { return cli.report(e) }
  outcome = run(options) catch failure {
    for message in failure.messages { io.print_error("rarechars: {message}") }
    failure.outcome
  }

  outcome.exit_code
}
