// The modes, owners and groups of a build's two files.
import file_details
import io
import server/scenarios { main_host, read_file_bytes, run_command, write_file }
import /src/main { Mode, chmod, details, with_tool }

fn permissions() -> List<(Int, Int, Int)> {
  [details("out/glyphs.bin"), details("out/proof.html")].map(
    file => (file.mode, file.user, file.group)
  )
}

test "a private build stays private" with scenarios {
  with_tool(() => {
    expect run_command("build parts chars -o out").exit_code == 0
    expect details("out/glyphs.bin").mode == 0o644 and details("out/proof.html").mode == 0o644
    chmod("out/glyphs.bin", 0o600)
    chmod("out/proof.html", 0o600)
    expect run_command("build parts chars -o out").exit_code == 0
    expect details("out/glyphs.bin").mode == 0o600 and details("out/proof.html").mode == 0o600
  })
}

test "a rebuild keeps any permissions" (glyphs_mode: Mode, sheet_mode: Mode, group: u8)
    with scenarios {
  with_tool(() => {
    expect run_command("build parts chars -o out").exit_code == 0
    main_host().run_function(() => {
      file_details.chown("out/glyphs.bin", none, Int(group))
      file_details.chown("out/proof.html", none, Int(group) + 1)
    })

    chmod("out/glyphs.bin", glyphs_mode)
    chmod("out/proof.html", sheet_mode)
    before = permissions()

    // Read-only glyphs aren't replaced, and nor is a sheet whose access list can't be read.
    is_refused = glyphs_mode & 0o200 == 0 or sheet_mode & 0o600 == 0 and sheet_mode & 0o077 != 0
    expect run_command("build parts chars -o out -s 9").exit_code == if is_refused { 3 } else { 0 }
    expect permissions() == before
  })
}

test "a link to a private sheet is replaced by a private sheet" with scenarios {
  with_tool(() => {
    write_file("out/kept.html", "old")
    chmod("out/kept.html", 0o600)
    main_host().run_function(() => file_details.make_symlink("kept.html", "out/proof.html"))
    expect run_command("build parts chars -o out").exit_code == 0
    expect details("out/proof.html").mode == 0o600
    expect read_file_bytes("out/kept.html") == concat(["old"])
  })
}

test "a new sheet gives others no more than the old glyphs do" (glyphs_mode: Mode, group: u8)
    with scenarios {
  with_tool(() => {
    expect run_command("build parts chars -o out").exit_code == 0
    main_host().run_function(() => {
      io.remove("out/proof.html")
      file_details.chown("out/glyphs.bin", none, Int(group))
    })

    chmod("out/glyphs.bin", glyphs_mode | 0o600)
    expect run_command("build parts chars -o out").exit_code == 0

    // The umask still counts.
    expect details("out/proof.html").mode == 0o600 | (glyphs_mode & 0o044)
    expect details("out/proof.html").group == group
  })
}

test "a new sheet is private if the glyphs can't be read" with scenarios {
  with_tool(() => {
    write_file("out/glyphs.bin", "old")
    chmod("out/glyphs.bin", 0o240)
    expect run_command("build parts chars -o out").exit_code == 0
    expect details("out/proof.html").mode == 0o600
  })
}
