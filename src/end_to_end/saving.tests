// What's left in a build's folder when saving fails, or when builds overlap.
import io
import server/scenarios {
  check_all_or_nothing, check_concurrent, main_host, run_command, start_command, wait, write_file,
}
import /src/main { chmod, expect_edit_is_kept, parts, refusal, saved, with_tool }

test "build never replaces an input, and exits with 3 if it can't save" with scenarios {
  with_tool(() => {
    write_file("glyphs.bin", parts)
    expect run_command("build glyphs.bin -o .") == refusal("the output would replace glyphs.bin")
    expect run_command("build parts -o chars").exit_code == 3
  })
}

test "a build that can't begin to save the glyphs leaves both files" with scenarios {
  with_tool(() => {
    expect run_command("build parts chars -o out").exit_code == 0
    before = saved()
    chmod("out/glyphs.bin", 0o444)
    expect run_command("build parts chars -o out -s 9").exit_code == 3
    expect saved() == before
  })
}

test "whatever fails, the glyphs are the old ones or the new ones" with scenarios {
  with_tool(() => {
    expect run_command("build parts chars -o out -s 8").exit_code == 0
    check_all_or_nothing("build parts chars -o out -s 9", ignored_files: ["out/proof.html"])
  })
}

test "whatever fails, the sheet is never one of other glyphs" with scenarios {
  with_tool(() => {
    expect run_command("build parts chars -o out -s 9").exit_code == 0
    after = saved()
    expect run_command("build parts chars -o out -s 8").exit_code == 0
    before = saved()
    simulate(() => { _ = run_command("build parts chars -o out -s 9") })
    expect [before, (before.0, none), (after.0, none), after].has(saved())
  })
}

test "two builds at once leave the files of one of them" with scenarios {
  with_tool(
    () => check_concurrent("build parts chars -o out -s 8", "build parts chars -o out -s 9")
  )
}

test "of two builds that wait for a busy folder, the older doesn't replace the newer"
    with scenarios {
  with_tool(() => {
    write_file("chars", "char U+E000 ⿱十二")
    expect run_command("build parts chars -o out").exit_code == 0
    newer = saved()
    builds = main_host().run_function(() => {
      _busy = io.lock("out/")
      ["⿰十十", "⿱十二"].map(written => {
        write_file("chars", "char U+E000 {written}")
        started = start_command("build parts chars -o out")
        wait(each(300ms, 700ms, 1500ms))
        started
      })
    })

    for each in builds { expect each.wait_for_exit(1m) == 0 }
    expect saved() == newer
  })
}

test "however two builds overlap, the folder has the latest edit" with scenarios {
  set_time_limit(120s)
  with_tool(() => {
    if each(false, true) {
      expect run_command("build parts chars -o out").exit_code == 0
    }

    expect_edit_is_kept("build parts chars -o out -s 8", ["out/glyphs.bin", "out/proof.html"])
  })
}
