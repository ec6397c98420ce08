// The command line, and all reading and writing of files.
import cli
import io
import printf
import ./description { Problem }
import ./font { Font }
import ./glyph { GlyphSize }
import ./pack
import ./sheet
import ./source { Mistakes, Source }
import ./wording

const default_sizes: List<GlyphSize> = [12, 16, 24]

// Builds small bitmaps of Chinese characters from their components.
data Options {
  sizes: List<GlyphSize>,  // a size in pixels, in place of 12, 16 and 24
  command: Command,
}

type Command =
  | build(files: Files, Build)  // write the packed glyphs and a proof sheet, and list the flags
  | show(description: Text, files: Files)  // draw one description, such as ⿰木木, in the terminal

data Build {
  out: cli.File,  // the folder for glyphs.bin and proof.html
}

type Files = List<cli.File> where it.size > 0

Options is cli.Cli { sizes as "-s --size", command as "COMMAND" }
Build is cli.Cli { out as "-o --out FOLDER" }

table Outcome | exit_code: u8 {
  clean       | 0
  flagged     | 1
  bad_input   | 2
  lost_output | 3
}

data Failure { outcome: Outcome, messages: List<Text> }

fn read_source(files: Files) -> Source fails Failure {
  texts = files.map(file => source.File {
    name: file.text(),
    text: io.read_text(file.path()),
  }) catch e {
    fail Failure { outcome: :bad_input, messages: ["{e}"] }
  }

  source.parse(texts) catch e { fail Failure { outcome: :bad_input, messages: e.messages } }
}

fn build(files: Files, folder: Path, sizes: [GlyphSize]) -> Outcome fails Failure {
  // No file is changed until all of the input has been read without a mistake.
  claim before save(_, _, _) { source.parse returned _ }
  claim never uses files except [files.read, save]

  built = font.build(read_source(files), sizes)
  save(built, folder, files) catch io.Error(e) {
    fail Failure { outcome: :lost_output, messages: ["{e}"] }
  }

  var flagged = 0
  for batch in built.batches {
    for at, glyphs in built.glyphs(batch) {
      entry = built.source.characters[batch.first + at]
      for glyph in glyphs {
        if not glyph.is_flagged() { continue }
        reasons = wording.reasons(glyph, built.source.parts, built.parts)
        line = "{source.code_text(entry.code)} {entry.written} at {glyph.size} px: {reasons}"
        Console.print(printf.replace_control_chars(line))
        flagged += 1
      }
    }
  }

  io.print_error(built.summary(flagged))
  if flagged > 0 { :flagged } else { :clean }
}

fn save(built: Font, folder: Path, inputs: Files) {
  // The old sheet goes first, so that a failure never leaves it to vouch for the new glyphs.
  claim before io.save(_, _) { io.remove returned _ }
  claim before io.save_with(_) { io.save returned _ }

  glyphs: Path = "{folder}/glyphs.bin"
  proof_sheet: Path = "{folder}/proof.html"
  for input in inputs {
    if io.is_same_file(input.path(), glyphs) or io.is_same_file(input.path(), proof_sheet) {
      fail Failure { outcome: :bad_input, messages: ["the output would replace {input.text()}"] }
    }
  }

  // Without the lock, two builds could leave the glyphs of one beside the sheet of the other.
  io.make_folders(folder)
  _lock = io.lock("{folder}/")
  io.remove(proof_sheet)
  io.save(glyphs, pack.pack(built))
  io.save_with(proof_sheet, add => sheet.write(built, add))
}

fn show(written: Str, files: Files, sizes: [GlyphSize]) -> Outcome fails Failure {
  input = read_source(files)
  described = description.parse(written, input.names) catch e {
    fail Failure { outcome: :bad_input, messages: [e.message] }
  }

  characters = [source.Character { code: ' ', written, description: described }].list()
  built = font.build(Source { ..input, characters }, sizes)
  glyphs = List.filled_by(sizes.size, at => built.glyph(0, at))
  for glyph in glyphs {
    size = glyph.size
    reasons = printf.replace_control_chars(wording.reasons(glyph, built.source.parts, built.parts))
    Console.print(if glyph.is_flagged() { "{size} px, flagged: {reasons}" } else { "{size} px" })

    // A terminal's cells are about twice as tall as they're wide.
    for row in glyph.picture(glyph.ink) { Console.print(row.replace("#", "██").replace(".", " .")) }
  }

  if glyphs.any(glyph => glyph.is_flagged()) { :flagged } else { :clean }
}

fn run(options: Options) -> Outcome fails Failure {
  var sizes = if options.sizes.is_empty() { default_sizes } else { options.sizes.sorted() }
  sizes.dedup()
  match options.command {
    :build(files, to) => build(files, to.out.path(), sizes)
    :show(written, files) => show(written, files, sizes)
  }
}

fn main() -> u8 {
  options = cli.read<Options>("rarechars") catch e { return cli.report(e) }
  outcome = run(options) catch failure {
    for message in failure.messages { io.print_error("rarechars: {message}") }
    failure.outcome
  }

  outcome.exit_code
}
