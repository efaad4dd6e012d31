// Opening a folder that's in use, damaged or from an earlier release.
import server/scenarios {
  CommandResult, Peers, read_file, run_command, start_command, wait, write_file,
}
import ../main { with_machine }
import ./fake_agency { FakeAgency }
import ./spelling { dispatched, received, saved }
import ./steps { brisk, report_on, submit_season }

with scenarios, Peers = FakeAgency {}

test "a second worker refuses to start" {
  with_machine(() => {
    _ = start_command("run work")
    wait(1s)
    second = run_command("run work")
    expect second.exit_code == 1 and second.stderr.contains("another worker is using this folder")
  })
}

test "damage before the journal's end stops every command" {
  with_machine(() => {
    submit_season(3)
    expect run_command("run work {brisk} --until-done").exit_code == 0
    journal = read_file("work/journal") else panic("the worker keeps a journal")
    write_file("work/journal", journal.replace(`"bad"`, `"sad"`))
    run = run_command("{each("run", "report", "list", "refile --id r0")} work")
    expect run.exit_code == 1 and run.stdout.is_empty()
    expect run.stderr.ends_with("brake: line 1 of the journal is damaged\n")
  })
}

test "a journal whose line ends were converted stops every command, and isn't emptied" {
  with_machine(() => {
    submit_season(3)
    expect run_command("run work {brisk} --until-done").exit_code == 0
    journal = read_file("work/journal") else panic("the worker keeps a journal")
    converted = journal.replace("\n", "\r\n")
    write_file("work/journal", converted)
    run = run_command(each("run work --until-done", "report work", "list work"))
    expect read_file("work/journal") == converted
    expect run.exit_code == 1 and run.stderr.ends_with("line 1 of the journal is damaged\n")
  })
}

test "a line from another folder's journal is reported as damage" {
  with_machine(() => {
    expect report_on([received([saved("Q1", 2020)]), dispatched(["S1"])])
      == CommandResult { exit_code: 1, stderr: "brake: line 2 of the journal is damaged\n" }
  })
}
