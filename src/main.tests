// These tests run the real main on a simulated machine.
import server/scenarios { CommandResult, run_command }
import ./samples

fn with_tool(scene: fn()) {
  files: List<(Str, [u8])> = [("ember.json", samples.ember_json), ("bad.json", "[]".bytes)]
  scenarios.run(main, autostart: false, files: files, scene)
}

fn refusal(message: Str) -> CommandResult {
  CommandResult { exit_code: 2, stderr: "flyby: {message}\n" }
}

test "lists the planets" with scenarios {
  with_tool(() => {
    expect run_command("ember.json").stdout.contains("Haven: a year of 357 days\n")
  })
}

test "a missing or malformed system is refused" with scenarios {
  with_tool(() => {
    expect run_command("x") == refusal(`"x": no such file or folder`)
    expect run_command("bad.json") == refusal("bad.json: must be an object")
  })
}
