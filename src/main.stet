// The command line and the exit code. The commands are in commands/, and only they use files.
import cli
import io
import ./commands/build { BuildOptions }
import ./commands/font { FontOptions }
import ./commands/input_files { Files }
import ./commands/outcome { LostOutput, Outcome }
import ./commands/show
import ./glyph { GlyphSize }
import ./shape { Weight }
import ./source { Mistakes }

const default_sizes: List<GlyphSize> = [12, 16, 24]

// Builds small bitmaps of Chinese characters from their components.
data Options {
  sizes: List<GlyphSize>,  // a size in pixels, in place of 12, 16 and 24
  bold: Bool,              // make uprights, slants and dots two pixels wide
  command: Command,
}

type Command =
  // write the packed glyphs and a proof sheet, and list the flags
  | build(files: Files, BuildOptions)
  // draw one description, such as ⿰木木, in the terminal
  | show(description: Text, files: Files)
  // print a BDF font of the characters, at exactly one size
  | font(files: Files, FontOptions)

Options is cli.Cli { sizes as "-s --size", command as "COMMAND" }

fn run(options: Options) -> Outcome fails Mistakes | LostOutput {
  // No command ends as usual unless all that it printed was written. A flush reports earlier
  // losses.
  claim if succeeds { Stdout.flush returned :done }

  var given = options.sizes.sorted()
  given.dedup()
  sizes = if given.is_empty() { default_sizes } else { given }
  weight: Weight = if options.bold { :bold } else { :thin }
  outcome = match options.command {
    :build(files, to) => build.run(files, sizes, weight, to)
    :show(written, files) => show.run(written, files, sizes, weight)
    :font(files, to) => font.run(files, given, weight, to)
  }

  if Stdout.flush() is :failed(reason) { fail LostOutput.because("{reason}") }

  outcome
}

fn main() -> u8 {
  options = cli.read<Options>("rarechars") catch e { return cli.report(e) }
  outcome = run(options) catch failure {
    match failure {
      Mistakes(mistakes) => report(mistakes.messages, :bad_input)
      LostOutput(lost) => report([lost.message], :lost_output)
    }
  }

  outcome.exit_code
}

fn report(messages: [Text], outcome: Outcome) -> Outcome {
  for message in messages { io.print_error("rarechars: {message}") }
  outcome
}
