// These tests run the real main on a simulated machine.
import server/scenarios { CommandResult, run_command }

fn with_script(source: Str, scene: fn()) {
  scenarios.run(main, autostart: false, files: [("script", source)], scene)
}

test "a script's events are counted" with scenarios {
  with_script("2027-01-06 09:00:00 restart\n", () => {
    expect run_command("script") == CommandResult { stdout: "1 event\n" }
  })
}

test "a script that's missing or has a mistake is refused" with scenarios {
  with_script("2027-01-06 09:00:00 restart\nhello\n", () => {
    expect run_command("other")
      == CommandResult { exit_code: 2, stderr: "rehearse: \"other\": no such file or folder\n" }
    expect run_command("script") == CommandResult {
      exit_code: 2,
      stderr: "rehearse: script line 2: expected a date such as 2027-01-06\n",
    }
  })
}
