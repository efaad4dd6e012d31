// Opening a folder that's in use, damaged or from an earlier release.
import io
import json
import sim
import server/scenarios {
  CommandResult, Peers, read_file, run_command, start_command, wait, write_file,
}
import ../main { with_machine }
import ./fake_agency { FakeAgency }
import ./spelling {
  Filing, Grounds, confirmed_all, counts, dispatched, heard, hold_started, judged, received, saved,
  write_journal,
}
import ./steps { brisk, listed_as, report_on, submit_season }

with scenarios, Peers = FakeAgency {}

test "a second worker refuses to start" {
  with_machine(() => {
    _ = start_command("run work")
    wait(1s)
    second = run_command("run work")
    expect second.exit_code == 1 and second.stderr.contains("another worker is using this folder")
  })
}

test "a worker that's overtaken as it opens the journal stops, or knows all that the other saved" {
  operation = each(1..=60)
  with_machine(() => {
    write_journal([received([saved("a", 2090)])])
    command = "run work {brisk} --until-done"
    (first, second) = sim.pause_at_file_operation(
      operation,
      5m,
      () => run_command(command),
      _ => (run_command(command), io.exists("work/reading")),
    )

    (overtaker, is_past_opening) = second else panic("the first worker was paused")

    // So no operation of the opening was left out.
    if operation == 60 { expect overtaker.exit_code == 1 and is_past_opening }
    expect first.exit_code == 0 or first.stderr.contains("another worker is using this folder")
    expect listed_as(["accepted"]) == ["a"] and Peers.repeats == 0
  })
}

test "damage before the journal's end stops every command" {
  with_machine(() => {
    submit_season(3)
    expect run_command("run work {brisk} --until-done").exit_code == 0
    journal = read_file("work/journal") else panic("the worker keeps a journal")
    write_file("work/journal", journal.replace(`"bad"`, `"sad"`))
    run = run_command("{each("run", "report", "list", "refile --id r0")} work")
    expect run.exit_code == 1 and run.stdout.is_empty()
    expect run.stderr.ends_with("brake: line 1 of the journal is damaged\n")
  })
}

test "a journal whose line ends were converted stops every command, and isn't emptied" {
  with_machine(() => {
    submit_season(3)
    expect run_command("run work {brisk} --until-done").exit_code == 0
    journal = read_file("work/journal") else panic("the worker keeps a journal")
    converted = journal.replace("\n", "\r\n")
    write_file("work/journal", converted)
    run = run_command(each("run work --until-done", "report work", "list work"))
    expect read_file("work/journal") == converted
    expect run.exit_code == 1 and run.stderr.ends_with("line 1 of the journal is damaged\n")
  })
}

test "a line from another folder's journal is reported as damage" {
  with_machine(() => {
    expect report_on([received([saved("Q1", 2020)]), dispatched(["S1"])])
      == CommandResult { exit_code: 1, stderr: "brake: line 2 of the journal is damaged\n" }
  })
}

test "a last line that was cut short is dropped, but a changed line before it is damage" {
  with_machine(() => {
    write_journal(["A", "B", "C"].map(id => received([saved(id, 2090)])))
    journal = read_file("work/journal") else panic("it has just been written")
    write_file("work/journal", journal[..journal.size - 20])
    expect run_command("list work").exit_code == 0 and listed_as(["queued"]) == ["A", "B"]

    write_file("work/journal", journal.replace(`"B"`, `"Z"`))
    expect run_command("list work")
      == CommandResult { exit_code: 1, stderr: "brake: line 2 of the journal is damaged\n" }
  })
}

test "a folder with a return in each state still opens, for every command that reads it" {
  with_machine(() => {
    second = Filing { ..saved("R", 2090, send_anyway: true), attempt: 2, document: "<two/>" }
    write_journal([
      received(["A", "R", "P", "W"].map(id => saved(id, 2090))),
      dispatched(["A", "R", "P", "W"]),
      confirmed_all(["A", "R", "P", "W"]),
      heard([("A", ""), ("R", "E1 bad"), ("P", "E1 bad"), ("I", "")]),
      received([saved("U", 2090)]),
      dispatched(["U"]),
      `{"set_aside":["U",413]}`,
      received([saved("I", 2089), second]),
      `{"withdrawn":"P"}`,
      `{"found_in_use":["I"]}`,
      dispatched(["R"]),
      confirmed_all(["R"]),
      heard([("R~2", "E2 worse")]),
      received([saved("S", 2090)]),
      dispatched(["S"]),
      received([saved("Q", 2090)]),
    ])

    rows: List<Text> = [
      `{"id":"A","state":"accepted","deadline":"2090-04-15T23:59:59.000Z","holds":[]}`,
      `{"id":"R","state":"rejected","deadline":"2090-04-15T23:59:59.000Z","holds":[],"reason":"E2 worse","attempt":2}`,
      `{"id":"P","state":"withdrawn","deadline":"2090-04-15T23:59:59.000Z","holds":[]}`,
      `{"id":"W","state":"awaiting","deadline":"2090-04-15T23:59:59.000Z","holds":[]}`,
      `{"id":"U","state":"undeliverable","deadline":"2090-04-15T23:59:59.000Z","holds":[],"reason":"the agency answered 413"}`,
      `{"id":"I","state":"undeliverable","deadline":"2089-04-15T23:59:59.000Z","holds":[],"reason":"the agency already has that id"}`,
      `{"id":"S","state":"sending","deadline":"2090-04-15T23:59:59.000Z","holds":[]}`,
      `{"id":"Q","state":"queued","deadline":"2090-04-15T23:59:59.000Z","holds":[]}`,
    ]
    expect run_command("list work") == CommandResult { stdout: rows.join("\n") + "\n" }

    shown = run_command("report work")
    expect shown.exit_code == 3
    expect shown.stdout == """
      8 returns: 1 queued, 0 held, 1 being sent, 1 awaiting a verdict, 1 accepted, 1 rejected, 2 undeliverable, 1 withdrawn

      ATTENTION I is undeliverable: the agency already has that id
      ATTENTION U is undeliverable: the agency answered 413

      """

    expect run_command("withdraw work P") == CommandResult { stdout: "P is already withdrawn\n" }
    expect run_command("refile work --reason E --print") == CommandResult {
      stdout: `{"id":"R","attempt":3,"deadline":"2090-04-15T23:59:59.000Z",`
        + `"features":["form:1040"],"document":"<two/>"}`
        + "\n",
    }
  })
}

test "a folder with a narrowed hold still opens" {
  both: List<Text> = ["form:X", "region:north"]
  pair = Grounds { pattern: both, counts: counts(5, 47), typical: both }
  with_machine(() => {
    shown = report_on(
      judged(List.filled_by(40, i => saved("G{i}", 2090, "region:north")))
        + judged(List.filled_by(5, i => saved("B{i + 1}", 2019, both.join(" "))), "E42 bad schema")
        + [hold_started(Grounds { counts: counts(5, 40), typical: both })]
        + judged(List.filled_by(7, i => saved("F{i}", 2090, "form:X", send_anyway: true)))
        + [
          `{"hold_narrowed":[0,` + json.encode(pair) + `,"2019-04-01T10:00:00.000Z"]}`,
          received([saved("H", 2090, both.join(" ")), saved("Q", 2090, "form:X")]),
        ]
    )
    expect shown.exit_code == 3
    expect shown.stdout == """
      54 returns: 1 queued, 1 held, 0 being sent, 0 awaiting a verdict, 47 accepted, 5 rejected

      hold 1 on form:X: narrowed to hold 2 at 2019-04-01T10:00:00Z
        matching returns: 5 of 5 rejected (100%)
        other returns: 0 of 40 rejected (0%)
        commonest reason: E42 bad schema
        trials: 0 accepted, 0 rejected, 0 awaiting a verdict (it takes 3 accepted in a row)

      hold 2 on form:X + region:north: active since 2019-04-01T10:00:00Z
        matching returns: 5 of 5 rejected (100%)
        other returns: 0 of 47 rejected (0%)
        commonest reason: E42 bad schema
        trials: 0 accepted, 0 rejected, 0 awaiting a verdict (it takes 3 accepted in a row)
        held now: 1

      ATTENTION hold 1 has 5 rejected returns to refile, first B1 at 2019-04-15T23:59:59Z
      ATTENTION hold 2 has 5 rejected returns to refile, first B1 at 2019-04-15T23:59:59Z

      """
  })
}

test "a folder with a common cause still opens" {
  var events = judged(List.filled_by(20, i => saved("P{i}", 2090, "edition:2")))
  for number in 1..=4 {
    typical: List<Text> = ["edition:2", "office:{number}"]
    bad = List.filled_by(5, i => saved("B{number}-{i}", 2090, typical.join(" ")))
    grounds = Grounds { pattern: ["office:{number}"], counts: counts(5, 20 + 20 * number), typical }
    events += judged(List.filled_by(20, i => saved("G{number}-{i}", 2090, "edition:1")))
    events += judged(bad, "E42 bad schema") + [hold_started(grounds)]
  }

  events += [
    hold_started(Grounds {
      pattern: ["edition:2"],
      counts: counts(16, 60),
      typical: ["edition:2"],
      is_common_cause: true,
    }),
    received([
      saved("H", 2020, "edition:2 office:4"),
      saved("K", 2090, "edition:2 office:5"),
      saved("Q", 2090, "edition:1 office:5"),
    ]),
  ]
  with_machine(() => {
    shown = report_on(events)
    expect shown.exit_code == 3
    expect shown.stdout == """
      123 returns: 1 queued, 2 held, 0 being sent, 0 awaiting a verdict, 100 accepted, 20 rejected

      hold 1 on office:1: active since 2019-04-01T09:00:00Z
        matching returns: 5 of 5 rejected (100%)
        other returns: 0 of 40 rejected (0%)
        commonest reason: E42 bad schema
        trials: 0 accepted, 0 rejected, 0 awaiting a verdict (it takes 3 accepted in a row)
        held now: 0

      hold 2 on office:2: active since 2019-04-01T09:00:00Z
        matching returns: 5 of 5 rejected (100%)
        other returns: 0 of 60 rejected (0%)
        commonest reason: E42 bad schema
        trials: 0 accepted, 0 rejected, 0 awaiting a verdict (it takes 3 accepted in a row)
        held now: 0

      hold 3 on office:3: active since 2019-04-01T09:00:00Z
        matching returns: 5 of 5 rejected (100%)
        other returns: 0 of 80 rejected (0%)
        commonest reason: E42 bad schema
        trials: 0 accepted, 0 rejected, 0 awaiting a verdict (it takes 3 accepted in a row)
        held now: 0

      hold 4 on office:4: active since 2019-04-01T09:00:00Z
        matching returns: 5 of 5 rejected (100%)
        other returns: 0 of 100 rejected (0%)
        commonest reason: E42 bad schema
        trials: 0 accepted, 0 rejected, 0 awaiting a verdict (it takes 3 accepted in a row)
        held now: 1

      hold 5 on edition:2: active since 2019-04-01T09:00:00Z
        matching returns: 16 of 16 rejected (100%)
        other returns: 0 of 60 rejected (0%)
        commonest reason: E42 bad schema
        trials: 0 accepted, 0 rejected, 0 awaiting a verdict (it takes 3 accepted in a row)
        held now: 2

      ATTENTION H is held by hold 4 and hold 5, and was due at 2020-04-15T23:59:59Z

      """
  })
}
