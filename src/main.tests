// These tests run the real main on a simulated machine.
import server/scenarios { CommandResult, run_command }

with scenarios

test "a report needs a folder that a worker has used" {
  scenarios.run(main, autostart: false, files: [("work/journal", "")], () => {
    expect run_command("report work").stdout.starts_with("0 returns: 0 queued")
    expect run_command("report typo")
      == CommandResult { exit_code: 1, stderr: "brake: \"typo/journal\": no such file or folder\n" }
    expect run_command("report").exit_code == 2
  })
}
