// The folder that a build is saved in, and the order in which its two files are replaced.
import file_changes { PendingFile }
import io
import /src/glyph { GlyphSize }
import /src/glyph_set { GlyphSet }
import /src/listing { Listing }
import /src/shape { Weight }
import /src/source { Source }
import ./sheet_access { SheetAccess, share_like_glyphs }
import ./streaming { add_glyphs, add_sheet }

const sheet_name = "proof.html"

pub data BuildFolder { path: Path, glyphs: Path, sheet: Path }

pub data Saved { built: GlyphSet, flagged: Int, listings: List<Listing> }

pub fn BuildFolder.new(path: Path) -> BuildFolder {
  BuildFolder { path, glyphs: "{path}/glyphs.bin", sheet: "{path}/{sheet_name}" }
}

// Waits until no other build has the folder. It fails if the folder isn't there.
pub fn BuildFolder.lock(self) -> io.Lock { io.lock("{@path}/") }

// The caller has to hold the lock.
pub fn save(take input: Source, sizes: [GlyphSize], weight: Weight, folder: BuildFolder) -> Saved {
  claim never uses files except [
    files.read,
    io.Folder.open_to_edit,
    file_changes.with_uncommitted_file_in,
    share_like_glyphs,
    save_glyphs,
    save_sheet,
  ]
  claim before save_sheet(_, _, _, _) { save_glyphs returned _ }

  // Both files are of this input, at these sizes and this weight.
  claim before save_glyphs(built, _) {
    identical(built.source, input) and built.sizes == sizes and built.weight == weight
  }

  claim before save_sheet(built, _, _, _) {
    any save_glyphs(saved, _) returned _ { identical(saved, built) }
  }

  built = glyph_set.build(input, sizes, weight: weight)

  // The new sheet takes its permissions from the old one, so it's begun before that's removed.
  place = io.Folder.open_to_edit(folder.path)
  access = SheetAccess(folder.sheet, folder.glyphs)
  (flagged, listings) = file_changes.with_uncommitted_file_in(
    place,
    sheet_name,
    access.options,
    pending => {
      if access.follows_glyphs {
        share_like_glyphs(pending.file, place, sheet_name, folder.glyphs)
      }

      count = save_glyphs(built, folder)
      (count, save_sheet(built, count, pending, place))
    },
  )

  Saved { built, flagged, listings }
}

// Returns how many of them are flagged. They're drawn as they're written, to a hidden file that
// takes the old one's place when the closure returns.
fn save_glyphs(built: GlyphSet, folder: BuildFolder) -> Int {
  // Neither file is touched until every glyph has been drawn.
  claim before io.remove(_, _) { add_glyphs returned _ }

  // The old sheet goes first, so that a failure never leaves it to vouch for the new glyphs.
  claim before io.remove(_, _) { not (file_changes.save_by_writer returned _) }
  claim if succeeds { io.remove(durable: true) returned _ }

  claim if succeeds {
    file_changes.save_by_writer returned _ and add_glyphs returned _
  }

  claim never uses files except [file_changes.save_by_writer, add_glyphs, io.remove]

  var flagged = 0
  file_changes.save_by_writer(folder.glyphs, (edit out) => {
    flagged = add_glyphs(built, edit out)
    io.remove(folder.sheet)
  })

  flagged
}

fn save_sheet(
  built: GlyphSet,
  flagged: Int,
  pending: PendingFile,
  place: io.Folder,
) -> List<Listing> {
  listings = add_sheet(built, flagged, pending) catch reason {
    fail place.error(sheet_name, reason)
  }

  pending.commit()
  listings
}
