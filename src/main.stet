// The command line, and all reading and writing of files.
import cli
import file_changes { PendingFile, SaveOptions, Writer }
import file_details
import io
import parallel
import system { OpenFile }
import ./commands/font { FontOptions }
import ./commands/input_files { Files }
import ./commands/outcome { LostOutput, Outcome }
import ./commands/show
import ./glyph_set { GlyphSet }
import ./glyph { GlyphSize }
import ./listing { Listing }
import ./output
import ./pack { PackedSection }
import ./shape { Weight }
import ./sheet { Sheet }
import ./source { Mistakes, Source }

const default_sizes: List<GlyphSize> = [12, 16, 24]
const glyphs_name = "glyphs.bin"
const sheet_name = "proof.html"
const listings_per_job = 8

// Builds small bitmaps of Chinese characters from their components.
data Options {
  sizes: List<GlyphSize>,  // a size in pixels, in place of 12, 16 and 24
  bold: Bool,              // make uprights, slants and dots two pixels wide
  command: Command,
}

type Command =
  | build(files: Files, Build)  // write the packed glyphs and a proof sheet, and list the flags
  | show(description: Text, files: Files)  // draw one description, such as ⿰木木, in the terminal
  | font(files: Files, FontOptions)  // print a BDF font of the characters, at exactly one size

data Build {
  out: cli.File,  // the folder for glyphs.bin and proof.html
}

Options is cli.Cli { sizes as "-s --size", command as "COMMAND" }
Build is cli.Cli { out as "-o --out FOLDER" }

data Saved { built: GlyphSet, flagged: Int, listings: List<Listing> }

fn build(files: Files, folder: Path, sizes: [GlyphSize], weight: Weight) -> Outcome {
  // Nothing is made or changed until all of the input has been read without a mistake.
  claim before io.make_folders(_, _) { source.parse returned _ }
  claim before save(_, _, _, _) { source.parse returned _ }
  claim never uses files except [files.read, io.lock, io.make_folders, save]

  Saved { built, flagged, listings } = save_in_turn(
    files, sizes, weight, folder,
  ) catch io.Error(e) {
    fail LostOutput { message: "{e}" }
  }

  names = listing.names(built)
  _ = output.stream(
    listings.chunks(listings_per_job).list(),
    (some_listings, edit out) => for each in some_listings {
      each.add_lines(built, names, edit out)
    },
    bytes => Stdout.write(bytes),
  )
  io.print_error(built.summary(flagged))
  if flagged > 0 { :flagged } else { :clean }
}

// Builds take turns, or two could leave the glyphs of one beside the sheet of the other. They
// aren't served in order, so each reads its files in its turn, which keeps rule 10 of NOTES.md.
fn save_in_turn(files: Files, sizes: [GlyphSize], weight: Weight, folder: Path) -> Saved {
  glyphs: Path = "{folder}/{glyphs_name}"
  proof_sheet: Path = "{folder}/{sheet_name}"
  turn: io.Lock? = io.lock("{folder}/") catch io.Error(_) { none }
  input = input_files.read_refusing_outputs(files, [glyphs, proof_sheet])
  io.make_folders(folder)
  if turn is not none { return save(input, sizes, weight, folder) }

  // A new folder can't be locked until it's made, and a mistake mustn't make it. If the lock failed
  // for another reason, that's reported here.
  _turn = io.lock("{folder}/")
  is_overtaken = io.exists(glyphs)
  save(
    if is_overtaken { input_files.reread_refusing_pipes(files) } else { input },
    sizes,
    weight,
    folder,
  )
}

fn save(take input: Source, sizes: [GlyphSize], weight: Weight, folder: Path) -> Saved {
  claim never uses files except [
    files.read,
    io.Folder.open_to_edit,
    file_changes.with_uncommitted_file_in,
    share_like_glyphs,
    save_glyphs,
    save_sheet,
  ]
  claim before save_sheet(_, _, _, _) { save_glyphs returned _ }

  // Both files are of this input, at these sizes and this weight.
  claim before save_glyphs(built, _, _) {
    identical(built.source, input) and built.sizes == sizes and built.weight == weight
  }

  claim before save_sheet(built, _, _, _) {
    any save_glyphs(saved, _, _) returned _ { identical(saved, built) }
  }

  glyphs: Path = "{folder}/{glyphs_name}"
  proof_sheet: Path = "{folder}/{sheet_name}"
  built = glyph_set.build(input, sizes, weight: weight)

  // The new sheet takes its permissions from the old one, so it's begun before that's removed.
  place = io.Folder.open_to_edit(folder)
  old_mode = file_details.metadata(proof_sheet, follow: true)?.mode
  follows_glyphs = old_mode is none and io.stat(glyphs)?.kind == :file
  options = sheet_options(if follows_glyphs { 0o600 } else { old_mode else 0o666 })
  (flagged, listings) = file_changes.with_uncommitted_file_in(
    place,
    sheet_name,
    options,
    pending => {
      if follows_glyphs { share_like_glyphs(pending.file, glyphs, place) }
      count = save_glyphs(built, glyphs, proof_sheet)
      (count, save_sheet(built, count, pending, place))
    },
  )

  Saved { built, flagged, listings }
}

// The old sheet is replaced even if it's read-only, or a link. Nothing is inherited from a link, so
// then the mode comes from the file that it leads to.
fn sheet_options(mode: Int) -> SaveOptions {
  SaveOptions { mode: 0o600 | (mode & 0o066), overwrite: :link }
}

// Opens a private new sheet to those who may use the glyphs, as far as a new file would be. A mode
// alone could let in another group. The sheet stays private if their permissions can't be copied.
fn share_like_glyphs(sheet: OpenFile, path: Path, folder: io.Folder) {
  glyphs = io.open(path) catch io.Error { reason: :denied, .. } { return }

  // A draft that's never committed shows what the umask allows.
  usual_mode = file_changes.with_uncommitted_file_in(
    folder,
    sheet_name,
    sheet_options(0o666),
    draft => mode_of(draft.file),
  )

  _ = file_details.copy_permissions(glyphs, sheet, mask: usual_mode & 0o666)
}

fn mode_of(file: OpenFile) -> Int { file_details.metadata_of(file).mode }

// Returns how many of them are flagged. They're drawn as they're written, to a hidden file that
// takes the old one's place when the closure returns.
fn save_glyphs(built: GlyphSet, path: Path, old_sheet: Path) -> Int {
  // Neither file is touched until every glyph has been drawn.
  claim before io.remove(_, _) { add_glyphs returned _ }

  // The old sheet goes first, so that a failure never leaves it to vouch for the new glyphs.
  claim before io.remove(_, _) { not (file_changes.save_by_writer returned _) }
  claim if succeeds { io.remove(durable: true) returned _ }

  claim if succeeds {
    file_changes.save_by_writer returned _ and add_glyphs returned _
  }

  claim never uses files except [file_changes.save_by_writer, add_glyphs, io.remove]

  var flagged = 0
  file_changes.save_by_writer(path, (edit out) => {
    flagged = add_glyphs(built, edit out)
    io.remove(old_sheet)
  })

  flagged
}

// Writes one round of sections while the cores make the next. `output.stream` does the same, but a
// proof can't see what its jobs make.
fn add_glyphs(built: GlyphSet, edit out: Writer) -> Int {
  spec file = pack.packed(built)
  require out.position() == 0

  // Each byte that's written is the one that belongs there, and none is left out.
  claim never uses files except [add_in_place]
  claim if succeeds { out.position() == file.size }

  expected: ProofOnly<List<u8>> = proof_only(file)
  (header, sections) = (pack.header(built), pack.sections(built))
  add_in_place(header, edit out, expected)
  var flagged = 0, ready = List<PackedSection>(), start = 0
  while start < sections.size {
    invariant file[out.position()..] == pack.joined(ready) + pack.bytes_of(sections[start..], built)

    end = min(start + output.jobs_per_round(), sections.size)
    (_, made) = parallel.both_complete(
      () => add_packed(ready, edit out, expected),
      () => pack.pack_sections(built, sections[start..end]),
    )

    flagged += made.sum(section => section.flagged)
    (ready, start) = (made, end)
  }

  add_packed(ready, edit out, expected)
  flagged
}

fn add_packed(sections: [PackedSection], edit out: Writer, file: ProofOnly<List<u8>>) {
  spec start = (old out).position()
  proved require start <= file.size and pack.joined(sections).is_prefix_of(file[start..])
  claim if succeeds { out.position() == start + pack.joined(sections).size }

  for at, section in sections {
    invariant out.position() == start + pack.joined(sections[..at]).size

    add_in_place(section.out.bytes(), edit out, file)
  }
}

fn add_in_place(bytes: [u8], edit out: Writer, file: ProofOnly<List<u8>>) {
  proved require appears_at(file, bytes, out.position())
  claim before Writer.add(writer, added) { appears_at(file, added, writer.position()) }
  claim never uses files except [Writer.add]
  claim if succeeds { out.position() == (old out).position() + bytes.size }

  out.add(bytes)
}

// This writes straight to the pending file, since a Writer would copy every byte once more.
fn save_sheet(
  built: GlyphSet,
  flagged: Int,
  pending: PendingFile,
  folder: io.Folder,
) -> List<Listing> {
  page = Sheet(built)
  var end = 0
  listings = {
    add_to(pending, edit end, sheet.head(built.summary(flagged)).text())
    output.stream(
      List.filled_by(built.batches.size, at => at),
      (batch, edit out) => page.add_sections(built, batch, edit out),
      bytes => add_to(pending, edit end, bytes),
    )
  } catch reason {
    fail folder.error(sheet_name, reason)
  }

  pending.commit()
  listings
}

fn add_to(pending: PendingFile, edit end: Int, bytes: [u8]) {
  pending.file.write_at(end, bytes)
  end += bytes.size
}

fn run(options: Options) -> Outcome fails Mistakes | LostOutput {
  // No command ends as usual unless all that it printed was written. A flush reports earlier
  // losses.
  claim if succeeds { Stdout.flush returned :done }

  var given = options.sizes.sorted()
  given.dedup()
  sizes = if given.is_empty() { default_sizes } else { given }
  weight: Weight = if options.bold { :bold } else { :thin }
  outcome = match options.command {
    :build(files, to) => build(files, to.out.path(), sizes, weight)
    :show(written, files) => show.run(written, files, sizes, weight)
    :font(files, to) => font.run(files, given, weight, to)
  }

  if Stdout.flush() is :failed(reason) { fail LostOutput.because("{reason}") }

  outcome
}

fn main() -> u8 {
  options = cli.read<Options>("rarechars") catch e { return cli.report(e) }
  outcome = run(options) catch failure {
    match failure {
      Mistakes(mistakes) => report(mistakes.messages, :bad_input)
      LostOutput(lost) => report([lost.message], :lost_output)
    }
  }

  outcome.exit_code
}

fn report(messages: [Text], outcome: Outcome) -> Outcome {
  for message in messages { io.print_error("rarechars: {message}") }
  outcome
}
