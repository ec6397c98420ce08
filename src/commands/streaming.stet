// Writes a build's two files while the cores are still making them.
import file_changes { PendingFile, Writer }
import parallel
import /src/glyph_set { GlyphSet }
import /src/listing { Listing }
import /src/output
import /src/pack { PackedSection }
import /src/sheet { Sheet }

// Returns how many glyphs are flagged. It writes one round of sections while the cores make the
// next. `output.stream` does the same, but a proof can't see what its jobs make.
pub fn add_glyphs(built: GlyphSet, edit out: Writer) -> Int {
  spec file = pack.packed(built)
  require out.position() == 0

  // Each byte that's written is the one that belongs there, and none is left out.
  claim never uses files except [add_in_place]
  claim if succeeds { out.position() == file.size }

  expected: ProofOnly<List<u8>> = proof_only(file)
  (header, sections) = (pack.header(built), pack.sections(built))
  add_in_place(header, edit out, expected)
  var flagged = 0, ready = List<PackedSection>(), start = 0
  while start < sections.size {
    invariant file[out.position()..] == pack.joined(ready) + pack.bytes_of(sections[start..], built)

    end = min(start + output.jobs_per_round(), sections.size)
    (_, made) = parallel.both_complete(
      () => add_packed(ready, edit out, expected),
      () => pack.pack_sections(built, sections[start..end]),
    )

    flagged += made.sum(section => section.flagged)
    (ready, start) = (made, end)
  }

  add_packed(ready, edit out, expected)
  flagged
}

fn add_packed(sections: [PackedSection], edit out: Writer, file: ProofOnly<List<u8>>) {
  spec start = (old out).position()
  proved require start <= file.size and pack.joined(sections).is_prefix_of(file[start..])
  claim if succeeds { out.position() == start + pack.joined(sections).size }

  for at, section in sections {
    invariant out.position() == start + pack.joined(sections[..at]).size

    add_in_place(section.out.bytes(), edit out, file)
  }
}

fn add_in_place(bytes: [u8], edit out: Writer, file: ProofOnly<List<u8>>) {
  proved require appears_at(file, bytes, out.position())
  claim before Writer.add(writer, added) { appears_at(file, added, writer.position()) }
  claim never uses files except [Writer.add]
  claim if succeeds { out.position() == (old out).position() + bytes.size }

  out.add(bytes)
}

// Returns the flags that the sheet shows. This writes straight to the pending file, since a Writer
// would copy every byte once more.
pub fn add_sheet(built: GlyphSet, flagged: Int, pending: PendingFile) -> List<Listing> {
  page = Sheet(built)
  var end = 0
  add_to(pending, edit end, sheet.head(built.summary(flagged)).text())
  output.stream(
    List.filled_by(built.batches.size, at => at),
    (batch, edit out) => page.add_sections(built, batch, edit out),
    bytes => add_to(pending, edit end, bytes),
  )
}

fn add_to(pending: PendingFile, edit end: Int, bytes: [u8]) {
  pending.file.write_at(end, bytes)
  end += bytes.size
}
