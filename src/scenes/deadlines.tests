// Warnings of returns that are nearly due, and either held or urgent.
import server/scenarios {
  CommandResult, Peers, move_clock, power_loss, run_command, set_peer, start_command, wait,
  write_file,
}
import ../main { with_machine }
import ./fake_agency { FakeAgency }
import ./spelling {
  Grounds, confirmed_all, counts, dispatched, heard, hold_started, line, received, saved,
}
import ./steps { alarms_in, in_an_hour, not_with_agency, report_on, start_holding }

with scenarios, Peers = FakeAgency {}

test "a held return near its deadline is announced, even while the agency hangs" {
  with_machine(() => {
    worker = start_holding()
    set_peer("agency", :stall)
    write_file("work/inbox/more", line("soon", "bad", "2027-03-05T00:00:00Z") + line("other"))
    wait(10s)
    expect not worker.stdout().contains("ATTENTION") and run_command("report work").exit_code == 0

    move_clock(48h)
    wait(2s)
    warning = "ATTENTION soon is held by hold 1, and is due at 2027-03-05T00:00:00Z\n"
    expect worker.stdout().count(warning) == 1
    shown = run_command("report work")
    expect shown.exit_code == 3 and shown.stdout.ends_with(warning)
  })
}

test "a hold and its warnings outlast a power cut" {
  with_machine(() => {
    _ = start_holding()
    write_file("work/inbox/more", line("late\u{1b}", "bad", "2027-01-01T00:00:00Z"))
    wait(5s)
    power_loss()
    worker = start_command("run work")
    wait(5s)
    expect worker.stdout()
      .contains("ATTENTION late\u{fffd} is held by hold 1, and was due at 2027-01-01")
    expect Peers.filed.size == 50
  })
}

test "a new version that's still held is announced at once" {
  with_machine(() => {
    worker = start_holding()
    write_file("work/inbox/more", line("soon", "bad", "2027-03-02T00:00:00Z"))
    wait(5s)
    write_file("work/inbox/more", line("soon", "bad mended", "2027-03-01T09:30:00Z"))
    wait(5s)
    expect worker.stdout().contains("soon is held by hold 1, and is due at 2027-03-01T09:30:00Z")
  })
}

test "--warn-before sets how near a deadline is, for the worker and the report" {
  (margin, is_near) = each(("14h", false), ("16h", true))
  with_machine(() => {
    start_holding().signal(:kill)
    worker = start_command("run work --warn-before {margin}")
    write_file("work/inbox/more", line("soon", "bad", "2027-03-02T00:00:00Z"))  // in 15 hours
    wait(5s)
    expect worker.stdout().contains("ATTENTION soon is held") == is_near
    expect run_command("report work --warn-before {margin}").exit_code
      == if is_near { 3 } else { 0 }
  })
}

test "the report warns of overdue returns that are queued or being sent" {
  with_machine(() => {
    expect report_on([received([saved("Q1", 2020), saved("Q2", 2019), saved("Q3", 2090)])])
      == CommandResult {
        exit_code: 3,
        stdout: "3 returns: 3 queued, 0 held, 0 being sent, 0 awaiting a verdict, 0 accepted, 0 rejected\n"
          + "\n{not_with_agency} 2 returns, first Q2 at 2019-04-15T23:59:59Z\n",
      }

    expect report_on([received([saved("S1", 2020)]), dispatched(["S1"])]) == CommandResult {
      exit_code: 3,
      stdout: "1 return: 0 queued, 0 held, 1 being sent, 0 awaiting a verdict, 0 accepted, 0 rejected\n"
        + "\n{not_with_agency} 1 return, first S1 at 2020-04-15T23:59:59Z\n",
    }

    expect report_on([received([saved("Z", 2020), saved("A", 2020)]), dispatched(["Z"])])
      == CommandResult {
        exit_code: 3,
        stdout: "2 returns: 1 queued, 0 held, 1 being sent, 0 awaiting a verdict, 0 accepted, 0 rejected\n"
          + "\n{not_with_agency} 2 returns, first Z at 2020-04-15T23:59:59Z\n",
      }
  })
}

test "the report doesn't warn of a return that the agency has, or that's free and far off" {
  with_machine(() => {
    expect report_on([
      received([saved("W", 2020), saved("A", 2020), saved("N", 2020), saved("Q", 2090)]),
      dispatched(["W", "A", "N"]),
      confirmed_all(["W", "A", "N"]),
      heard([("A", ""), ("N", "E07")]),
    ])
      == CommandResult {
        stdout: "4 returns: 1 queued, 0 held, 0 being sent, 1 awaiting a verdict, 1 accepted, 1 rejected\n",
      }

    expect report_on([received([saved("Q", 2090)])], "--warn-before 1000000h") == CommandResult {
      stdout: "1 return: 1 queued, 0 held, 0 being sent, 0 awaiting a verdict, 0 accepted, 0 rejected\n",
    }
  })
}

test "the report counts the overdue returns that aren't held, after it names those that are" {
  (bad, good) = (List.filled_by(5, i => "B{i + 1}"), List.filled_by(25, i => "G{i + 1}"))
  with_machine(() => {
    shown = report_on([
      received(bad.map(id => saved(id, 2019, "form:X")) + good.map(id => saved(id, 2019))),
      dispatched(bad + good),
      confirmed_all(bad + good),
      heard((bad + good).map(id => (copy id, if bad.has(id) { "E42" } else { "" }))),
      hold_started(Grounds { counts: counts(5, 25), reason: "E42", typical: ["form:X"] }),
      received([
        saved("H", 2020, "form:X"),
        saved("Q", 2022),
        saved("Y", 2021, "form:X", send_anyway: true),
      ]),
    ])
    expect shown.exit_code == 3
    expect shown.stdout == """
      33 returns: 2 queued, 1 held, 0 being sent, 0 awaiting a verdict, 25 accepted, 5 rejected

      hold 1 on form:X: active since 2019-04-01T09:00:00Z
        matching returns: 5 of 5 rejected (100%)
        other returns: 0 of 25 rejected (0%)
        commonest reason: E42
        trials: 0 accepted, 0 rejected, 0 awaiting a verdict (it takes 3 accepted in a row)
        held now: 1

      ATTENTION H is held by hold 1, and was due at 2020-04-15T23:59:59Z
      ATTENTION hold 1 has 5 rejected returns to refile, first B1 at 2019-04-15T23:59:59Z
      {not_with_agency} 2 returns, first Y at 2021-04-15T23:59:59Z

      """
  })
}

test "the worker warns of an urgent return that's stuck behind an outage, and again each hour" {
  with_machine(() => {
    set_peer("agency", :down)
    write_file("work/inbox/peak", line("a", "good", "2027-03-01T11:01:00Z") + line("far"))
    worker = start_command("run work --warn-before {each("1m", "9000h")}")
    warning = "{not_with_agency} 1 return, first a at 2027-03-01T11:01:00Z\n"
    wait(58s)
    expect worker.stdout().count(not_with_agency) == 0
    wait(4s)
    expect worker.stdout().count(warning) == 1
    move_clock(59m)
    wait(55s)
    expect worker.stdout().count(warning) == 1
    wait(10s)
    expect worker.stdout().count(warning) == 2
  })
}

test "the worker warns each time that the count of urgent returns rises from zero, however briefly" {
  with_machine(() => {
    worker = start_command("run work --batch-every 100ms")
    wait(500ms)
    for id in ["a", "b", "c"] {  // Each has gone before the next is read, a second later.
      write_file("work/inbox/{id}", line(id, "good", in_an_hour))
      wait(1s)
    }

    wait(5s)
    expect alarms_in(worker.stdout())
      == ["a", "b", "c"].map(id => "{not_with_agency} 1 return, first {id} at {in_an_hour}")
  })
}

test "a held return counts as urgent once it leaves as a trial" {
  with_machine(() => {
    start_holding().signal(:kill)
    write_file("work/inbox/more", line("soon", "bad", in_an_hour))
    worker = start_command("run work --batch-every 300ms --trial-every 1m --warn-before 1m")
    wait(20s)
    expect alarms_in(worker.stdout()).is_empty()
    wait(1m)
    expect alarms_in(worker.stdout()) == ["{not_with_agency} 1 return, first soon at {in_an_hour}"]
  })
}
