// The `font` command, which prints or saves a BDF font. export.stet decides what goes into it.
import cli
import io
import /src/base
import /src/bdf { Cell }
import /src/export { Export, Request }
import /src/glyph { GlyphSize }
import /src/shape { Weight }
import /src/source { Source, mistake }
import ./input_files { Files }
import ./outcome { LostOutput, Outcome }

pub data FontOptions {
  cell: Cell?,          // how far each glyph advances, if that's more than the size
  into: cli.File?,      // add to this BDF font, in place of starting a new one
  allow_flagged: Bool,  // put flagged glyphs in too
  out: cli.File?,       // save the font in this file
}

FontOptions is cli.Cli {
  cell as "--cell C", into as "--into BASE", out as "-o --out FILE"
}

pub fn run(files: Files, sizes: [GlyphSize], weight: Weight, options: FontOptions) -> Outcome {
  // These two replace a file whole or not at all.
  claim never uses files except [files.read, io.save_or_print, io.update]

  [size] = sizes else fail mistake("font takes exactly one --size")
  if options.cell is not none and options.into is not none {
    fail mistake("--cell can't be used with --into, whose font has its own")
  }

  made = write_font(files, size, weight, options) catch io.Error(e) {
    fail LostOutput.because("{e}")
  }

  if Stderr.write(made.report) is :failed(_) { return :lost_output }
  if made.has_flags { :flagged } else { :clean }
}

fn write_font(files: Files, size: GlyphSize, weight: Weight, options: FontOptions) -> Export {
  // Nothing is written, or printed, until the whole font has been made without a mistake.
  claim before io.save_or_print(_, _) { export.add_to returned _ }

  request = Request { size, weight, allows_flagged: options.allow_flagged }
  out = options.out?.path()
  outputs: List<Path> = if out is some(path) { [path] } else { [] }
  made = if options.into is some(into) {
    // In place, these bytes may be stale by our turn, so they go unused. Reading them still refuses
    // a BASE that can't be read, which the update would report as lost output.
    bytes = input_files.read_bytes(into)
    if out is some(path) and is_in_place(into.path(), path) {
      return add_in_place(path, into.text(), files, request)
    }

    input = input_files.read_refusing_outputs(files, outputs)
    export.add_to(base.read(into.text(), bytes), input, request)
  } else {
    export.new_font(
      input_files.read_refusing_outputs(files, outputs),
      options.cell else size,
      request,
    )
  }

  io.save_or_print(out, add => add(made.bytes))
  made
}

// One file looks like two if another command replaces it just as they're compared.
fn is_in_place(into: Path, out: Path) -> Bool {
  loop {
    before = io.stat(into)
    if io.is_same_file(into, out) { return true }
    if io.stat(into) == before { return false }
  }
}

// Reads the files and the font in its turn, so that what others add meanwhile isn't lost, or
// replaced by something older.
fn add_in_place(path: Path, name: Str, files: Files, request: Request) -> Export {
  var made: Export? = none, kept: Source? = none
  io.update(path, contents => {
    // This runs again if another program changes the font, but a pipe can only be read once.
    if kept is none { kept = input_files.read_refusing_outputs(files, [path]) }
    input = kept else panic("it was just read")
    bytes = contents else fail io.error(path, :missing)
    added = export.add_to(base.read(name, bytes), input, request)
    made = added
    added.bytes
  })

  made else panic("an update that succeeds has made a font")
}
