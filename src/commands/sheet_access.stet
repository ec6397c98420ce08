// Who may use a new proof sheet, for rule 11 of NOTES.md. The glyphs need none of this, since a
// file that's simply replaced keeps its permissions.
import file_changes { SaveOptions }
import file_details
import io
import system { OpenFile }

// A sheet that follows the glyphs begins private, and is then shared as they are.
pub data SheetAccess { options: SaveOptions, follows_glyphs: Bool }

// It follows the old sheet if there is one, or else the old glyphs.
pub fn SheetAccess.new(old_sheet: Path, old_glyphs: Path) -> SheetAccess {
  old_mode = file_details.metadata(old_sheet, follow: true)?.mode
  follows_glyphs = old_mode is none and io.stat(old_glyphs)?.kind == :file
  SheetAccess {
    options: options_for(if follows_glyphs { 0o600 } else { old_mode else 0o666 }),
    follows_glyphs,
  }
}

// The old sheet is replaced even if it's read-only, or a link. Nothing is inherited from a link, so
// then the mode comes from the file that it leads to.
fn options_for(mode: Int) -> SaveOptions {
  SaveOptions { mode: 0o600 | (mode & 0o066), overwrite: :link }
}

// Opens a private new sheet to those who may use the glyphs, as far as a new file of its name would
// be. A mode alone could let in another group. It stays private if their permissions can't be
// copied.
pub fn share_like_glyphs(sheet: OpenFile, folder: io.Folder, name: Str, old_glyphs: Path) {
  glyphs = io.open(old_glyphs) catch io.Error { reason: :denied, .. } { return }

  // A draft that's never committed shows what the umask allows.
  usual_mode = file_changes.with_uncommitted_file_in(
    folder,
    name,
    options_for(0o666),
    draft => mode_of(draft.file),
  )

  _ = file_details.copy_permissions(glyphs, sheet, mask: usual_mode & 0o666)
}

fn mode_of(file: OpenFile) -> Int { file_details.metadata_of(file).mode }
