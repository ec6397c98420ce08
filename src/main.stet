// The command line, and all reading and writing of files.
import cli
import io
import printf
import ./description { Problem }
import ./fitting { Library, Workbench }
import ./glyph { GlyphSize }
import ./ink { row_text }
import ./layout
import ./source { Mistakes, Source }
import ./wording

const default_sizes: List<GlyphSize> = [12, 16, 24]

// Builds small bitmaps of Chinese characters from their components.
data Options {
  sizes: List<GlyphSize>,  // a size in pixels, up to 64; repeat it for more (default: 12, 16, 24)
  command: Command,
}

type Command =
  | show(description: Text, files: Files)  // draw one description, such as ⿰木木, in the terminal

type Files = List<cli.File> where it.size > 0

Options is cli.Cli { sizes as "-s --size", command as "COMMAND" }

table Outcome | exit_code: u8 {
  clean       | 0
  flagged     | 1
  bad_input   | 2
  lost_output | 3
}

data Failure { outcome: Outcome, messages: List<Text> }

fn read_source(files: Files) -> Source fails Failure {
  texts = files.map(file => source.File {
    name: file.text(),
    text: io.read_text(file.path()),
  }) catch e {
    fail Failure { outcome: :bad_input, messages: ["{e}"] }
  }

  source.parse(texts) catch e { fail Failure { outcome: :bad_input, messages: e.messages } }
}

fn show(written: Str, files: Files, sizes: [GlyphSize]) -> Outcome fails Failure {
  input = read_source(files)
  described = description.parse(written, input.names) catch e {
    fail Failure { outcome: :bad_input, messages: [e.message] }
  }

  library = Library(input.parts)
  var bench = Workbench()
  glyphs = layout.glyphs(described, sizes, library, edit bench)
  for glyph in glyphs {
    size = glyph.rows.size
    reasons = printf.replace_control_chars(wording.reasons(glyph, input.parts, library.shapes))
    Console.print(if glyph.is_flagged() { "{size} px, flagged: {reasons}" } else { "{size} px" })

    // A terminal's cells are about twice as tall as they're wide.
    for row in glyph.rows {
      Console.print(row_text(row, size).replace("#", "██").replace(".", " ."))
    }
  }

  if glyphs.any(glyph => glyph.is_flagged()) { :flagged } else { :clean }
}

fn run(options: Options) -> Outcome fails Failure {
  var sizes = if options.sizes.is_empty() { default_sizes } else { options.sizes.sorted() }
  sizes.dedup()
  match options.command {
    :show(written, files) => show(written, files, sizes)
  }
}

fn main() -> u8 {
  options = cli.read<Options>("rarechars") catch e { return cli.report(e) }
  outcome = run(options) catch failure {
    for message in failure.messages { io.print_error("rarechars: {message}") }
    failure.outcome
  }

  outcome.exit_code
}
