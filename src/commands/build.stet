// The `build` command, which saves the packed glyphs and a proof sheet, and lists the flags.
import cli
import io
import /src/glyph { GlyphSize }
import /src/glyph_set { GlyphSet }
import /src/listing { Listing }
import /src/output
import /src/shape { Weight }
import /src/source { Source }
import ./build_folder { BuildFolder, Saved, save }
import ./input_files { Files }
import ./outcome { LostOutput, Outcome }

const listings_per_job = 8

pub data BuildOptions {
  out: cli.File,  // the folder for glyphs.bin and proof.html
}

BuildOptions is cli.Cli { out as "-o --out FOLDER" }

pub fn run(files: Files, sizes: [GlyphSize], weight: Weight, options: BuildOptions) -> Outcome {
  // Nothing is made or changed until all of the input has been read without a mistake.
  claim before io.make_folders(_, _) { source.parse returned _ }
  claim before save(_, _, _, _) { source.parse returned _ }
  claim never uses files except [files.read, io.lock, io.make_folders, save]

  folder = BuildFolder(options.out.path())
  Saved { built, flagged, listings } = {
    (_turn, input) = take_turn(files, folder)
    save(input, sizes, weight, folder)
  } catch io.Error(e) {
    fail LostOutput { message: "{e}" }
  }

  print_flags(built, listings)
  io.print_error(built.summary(flagged))
  if flagged > 0 { :flagged } else { :clean }
}

// Returns the folder's lock, and the input to save while it's held. Builds take turns, or two could
// leave the glyphs of one beside the sheet of the other. They aren't served in order, so each reads
// its files in its turn, which keeps rule 10 of NOTES.md.
fn take_turn(files: Files, folder: BuildFolder) -> (io.Lock, Source) {
  turn: io.Lock? = folder.lock() catch io.Error(_) { none }
  input = input_files.read_refusing_outputs(files, [folder.glyphs, folder.sheet])
  io.make_folders(folder.path)
  match take turn {
    some(lock) => (lock, input)
    none => take_late_turn(files, folder, input)
  }
}

// A new folder can't be locked until it's made, and a mistake mustn't make it, so its input was
// read out of turn. If the first lock failed for another reason, that's reported here.
fn take_late_turn(files: Files, folder: BuildFolder, take input: Source) -> (io.Lock, Source) {
  lock = folder.lock()
  is_overtaken = io.exists(folder.glyphs)
  (lock, if is_overtaken { input_files.reread_refusing_pipes(files) } else { input })
}

fn print_flags(built: GlyphSet, listings: [Listing]) {
  names = listing.names(built)
  _ = output.stream(
    listings.chunks(listings_per_job).list(),
    (some_listings, edit out) => for each in some_listings {
      each.add_lines(built, names, edit out)
    },
    bytes => Stdout.write(bytes),
  )
}
