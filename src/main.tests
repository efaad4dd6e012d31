// A scene runs the real main on a simulated machine. This file sets that up, and has the scenes
// about the command line. The others are in scenes/, with a file for each topic.
import server/scenarios {
  CommandResult, Peers, peer_address, read_file, run_command, start_command, wait, write_file,
}
import ./scenes/fake_agency { FakeAgency }
import ./scenes/seasons { write_lifted_season }
import ./scenes/spelling { line }
import ./scenes/steps { inbox_names, start_holding }

with scenarios, Peers = FakeAgency {}

// The agency's address is set, and the folder work/ has an inbox.
pub fn with_machine(scene: fn()) {
  settings: [Str] = ["AGENCY_URL={peer_address("agency")}", "AGENCY_TOKEN=placeholder"]
  scenarios.run(
    main,
    autostart: false,
    settings: settings,
    files: [("work/inbox/.keep", "")],
    scene,
  )
}

// The agency's address isn't set, and work/ has just an empty journal.
pub fn without_settings(scene: fn()) {
  scenarios.run(main, autostart: false, files: [("work/journal", "")], scene)
}

test "a report needs a folder that a worker has used" {
  without_settings(() => {
    expect run_command("report work").stdout.starts_with("0 returns: 0 queued")
    expect run_command("report typo")
      == CommandResult { exit_code: 1, stderr: "brake: \"typo/journal\": no such file or folder\n" }
    expect run_command("report").exit_code == 2
  })
}

test "a wrong option or a missing setting exits with 2, before the folder is touched" {
  scenarios.run(main, autostart: false, () => {
    (options, named) =
      each(("--window 0s", "--window"), ("--batch-size 0", "--batch-size"), ("", "AGENCY_URL"))
    run = run_command("run work {options}")
    expect run.exit_code == 2 and run.stderr.contains(named)
    expect read_file("work/journal") is none
  })
}

test "a command that's given an option twice exits with 2, and does nothing" {
  command = each(
    "refile work --id B1 --id B2",
    "refile work --reason E07 --reason E42 --print",
    "refile work --hold 1 --print --print",
    "report work --warn-before 1h --warn-before=1h",
    "run work --until-done --batch-size 1 --batch-size 2",
  )
  with_machine(() => {
    write_lifted_season(2079)
    journal = read_file("work/journal")
    process = start_command(command)
    expect process.wait_for_exit(5s) == 2 and process.stdout().is_empty()
    expect inbox_names().is_empty() and read_file("work/journal") == journal
  })
}

test "the listing says where each return stands" {
  with_machine(() => {
    _ = start_holding()
    write_file("work/inbox/more", line("stopped", "bad"))
    wait(5s)
    rows = run_command("list work").stdout.lines().map(row => copy row)
    due = `"deadline":"2027-04-15T00:00:00.000Z"`
    expect rows.size == 51
    expect rows[0] == `{"id":"r0","state":"rejected",` + due + `,"holds":[],"reason":"E42"}`
    expect rows[1].starts_with(`{"id":"r1","state":"accepted"`)
    expect rows[50] == `{"id":"stopped","state":"held",` + due + `,"holds":[1]}`
  })
}
