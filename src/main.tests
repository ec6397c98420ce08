// These tests run the real main on a simulated machine.
import server/scenarios { CommandResult, run_command }

const parts = """
  part 二
    stroke 20,0 80,0
    stroke 0,100 100,100
  part 十
    stroke 0,50 100,50
    stroke 50,0 50,100
  """

fn with_tool(scene: fn()) {
  scenarios.run(main, autostart: false, files: [("parts", parts)], scene)
}

fn refusal(message: Str) -> CommandResult {
  CommandResult { exit_code: 2, stderr: "rarechars: {message}\n" }
}

test "show draws each size once, and says which are flagged" with scenarios {
  with_tool(() => {
    expect run_command("show 十 parts -s 3")
      == CommandResult { stdout: "3 px\n .██ .\n██████\n .██ .\n" }
    expect run_command("show 二 parts -s 3 -s 2 -s 3") == CommandResult {
      exit_code: 1,
      stdout: "2 px, flagged: strokes 1 and 2 of 二 touch\n████\n████\n3 px\n██████\n . . .\n██████\n",
    }
  })
}

test "bad input is refused with 2" with scenarios {
  with_tool(() => {
    expect run_command("show 十 x") == refusal("\"x\": no such file or folder")
    expect run_command("show ⿰十水 parts") == refusal("no part is named 水")
    expect run_command("show 十 parts parts").stderr
      .starts_with("rarechars: parts:1: 二 is already")
    expect run_command("show 十 parts -s 0").exit_code == 2
    expect run_command("show 十 parts -s 65").exit_code == 2
    expect run_command("show 十").exit_code == 2
  })
}
