// What the tests in end_to_end/ and commands/ share. They run the real main on a simulated machine.
import file_details
import sim
import unix
import server/scenarios { CommandResult, main_host, read_file_bytes, run_command, write_file }

// A scene starts with these in a file named parts, and two characters in one named chars.
pub const parts = """
  part 二
    stroke 20,0 80,0
    stroke 0,100 100,100
  part 十
    stroke 0,50 100,50
    stroke 50,0 50,100
  """

pub fn with_tool(scene: fn()) {
  scenarios.run(
    main,
    autostart: false,
    files: [("parts", parts), ("chars", "char 二 二\nchar U+E000 ⿱十二")],
    scene,
  )
}

// Returns the two files of the build in the folder named out.
pub fn saved() -> (List<u8>?, List<u8>?) {
  (read_file_bytes("out/glyphs.bin"), read_file_bytes("out/proof.html"))
}

pub fn chmod(path: Path, mode: Int) {
  main_host().run_function(() => file_details.chmod(path, mode))
}

pub fn details(path: Path) -> unix.Metadata {
  main_host().run_function(() => file_details.metadata(path, follow: true)) else panic("no file")
}

pub fn refusal(message: Str) -> CommandResult {
  CommandResult { exit_code: 2, stderr: "rarechars: {message}\n" }
}

pub type Mode = Int where 0 <= it <= 0o777

pub fn bold_option(is_bold: Bool) -> Str {
  if is_bold { "--bold" } else { "" }
}

// Pauses a command before each of its file operations, and meanwhile edits a description and gives
// the command again. Whichever of the two reads last sees the edit.
pub fn expect_edit_is_kept(command: Str, outputs: [Str]) {
  write_file("chars", "char U+E000 ⿰十十")
  operation = each(1..=90)
  (older, newer) = sim.pause_at_file_operation(
    operation,
    1s,
    () => run_command(command),
    _ => {
      write_file("chars", "char U+E000 ⿱十二")
      run_command(command)
    },
  )

  if operation == 90 { expect newer is none }  // So no operation was left out.
  expect older.exit_code == 0 and (newer?.exit_code else 0) == 0
  kept = outputs.map(path => read_file_bytes(path))
  expect run_command(command).exit_code == 0
  expect kept == outputs.map(path => read_file_bytes(path))
}

// Returns rows as `show` prints them. They have spaces between them, and # for ink.
pub fn shown(rows: Str) -> Text {
  rows.words().map(row => row.replace(".", " .").replace("#", "██") + "\n").join("")
}
