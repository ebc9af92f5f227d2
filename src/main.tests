// These tests run the real main on a simulated machine.
import server/scenarios { CommandResult, run_command }
import ./samples

fn with_tool(scene: fn()) {
  files: List<(Str, [u8])> = [("ember.json", samples.ember_json), ("bad.json", "[]".bytes)]
  scenarios.run(main, autostart: false, files: files, scene)
}

fn refusal(message: Str) -> CommandResult {
  CommandResult { exit_code: 2, stderr: "flyby: {message}\n" }
}

const dates = "--earliest 2400-01-01 --latest 2400-12-31"
const to_rime = "--from Haven --to Rime {dates}"

test "finds a direct flight" with scenarios {
  with_tool(() => {
    expect run_command("ember.json {to_rime}").stdout.starts_with("Leave on 2400")
  })
}

test "a missing or malformed system is refused" with scenarios {
  with_tool(() => {
    expect run_command("x {to_rime}") == refusal(`"x": no such file or folder`)
    expect run_command("bad.json {to_rime}") == refusal("bad.json: must be an object")
  })
}

test "a request that makes no sense is refused" with scenarios {
  with_tool(() => {
    expect run_command("ember.json --from Rime --to rime {dates}")
      == refusal("--from and --to are both Rime")
    expect run_command("ember.json {to_rime} --via Haven")
      == refusal("--via must differ from --from and --to")
    expect run_command("ember.json {to_rime} --via Oz")
      == refusal("no planet is named Oz. The planets are: Cinder, Veil, Haven, Goliath, Rime")
    expect run_command(
      "ember.json --from Haven --to Rime --earliest 2400-01-02 --latest 2400-01-01"
    ) == refusal("--latest is before --earliest")
    expect run_command("ember.json {to_rime} --max-days 0").exit_code == 2
  })
}
