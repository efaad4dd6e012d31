// Starting, narrowing and lifting holds, and the surges that no hold can help with.
import server/scenarios {
  Peers, checkpoint, read_file, run_command, set_peer, start_command, wait, write_file,
}
import ../ledger { Page }
import ../main { with_machine }
import ./fake_agency { FakeAgency }
import ./mishaps { Mishap, suffer }
import ./spelling { line }
import ./steps {
  Pause, Watch, alarms_in, brisk, listed_as, report_text, start_holding, steady, submit_and_hear,
  submit_season, watch_confirmed,
}

with scenarios, Peers = FakeAgency {}

fn bad_ones_filed() -> List<Int> {
  Peers.filed.filter_map(id => id[1..].to_int()).filter(number => number % 5 == 0)
}

test "a fault is held while the rest go on, and its backlog follows the repair" {
  set_time_limit(120s)
  with_machine(() => {
    Peers.faulty = "bad"
    submit_season(150)
    worker = start_command("run work {brisk} --until-done")
    wait(100s)
    expect Peers.filed.size - bad_ones_filed().size == 120 and bad_ones_filed().size <= 15
    expect worker.stdout().contains("hold 1 on bad: active")
    expect report_text().contains("commonest reason: E42")

    Peers.faulty = ""
    expect worker.wait_for_exit(5m) == 0
    expect worker.stdout().contains("hold 1 on bad: lifted")
    expect Peers.filed.size == 150 and Peers.repeats == 0
    expect bad_ones_filed().last_items(10).reversed().is_sorted()
  })
}

test "a restarted worker hears what it missed before it sends more" {
  with_machine(() => {
    Peers.faulty = "bad"
    submit_season(100)
    first = start_command("run work --batch-size 50")
    wait(5s)
    first.signal(:kill)
    wait(1m)
    _ = start_command("run work --batch-size 50")
    wait(5s)
    expect Peers.filed.size == 90 and bad_ones_filed().size == 10
  })
}

test "a person can free a held return, by mending it or by sending it anyway" {
  with_machine(() => {
    _ = start_holding()
    write_file(
      "work/inbox/more",
      line("mended", "bad") + line("forced", "bad") + line("left", "bad"),
    )
    wait(10s)
    expect Peers.filed.size == 50

    forced = line("forced", "bad", send_anyway: true)
    write_file("work/inbox/more", line("mended", "good") + forced)
    wait(10s)
    expect Peers.filed[50..] == ["mended", "forced"]
  })
}

test "a rejection starts a hold only while it's within --window" {
  (window, is_held) = each(("--window 2m", false), ("--window 10m", true), ("", true))
  with_machine(() => {
    Peers.faulty = "bad"
    worker = start_command("run work {steady} {window}")
    submit_and_hear(3, "bad")
    wait(3m)
    submit_and_hear(60, "good")
    submit_and_hear(3, "bad")
    expect report_text().contains("0 awaiting a verdict, 60 accepted, 6 rejected")
    expect worker.stdout().contains("hold 1 on bad: active") == is_held
  })
}

test "the worker and the report show a narrowed hold, with the counts of each" {
  with_machine(() => {
    Peers.faulty = "a b"
    worker = start_command("run work {steady} --trial-every 9000h")
    submit_and_hear(40, "b")
    submit_and_hear(5, "a b")
    forced = List.filled_by(7, i => line("forced{i}", "c a", send_anyway: true))
    write_file("work/inbox/more", forced.join("") + line("both", "a b") + line("one", "c a"))
    wait(1m)
    expect listed_as(["held"]) == ["both"]
    for shown in [worker.stdout(), report_text()] {
      for expected in [
        "hold 1 on a: narrowed to hold 2 at 2027-03-01T09:01",
        "other returns: 0 of 40 rejected (0%)",
        "hold 2 on a + b: active since 2027-03-01T09:01",
        "other returns: 0 of 47 rejected (0%)",
        "matching returns: 5 of 5 rejected (100%)",
      ] {
        expect shown.contains(expected)
      }
    }
  })
}

test "a restarted worker starts a hold that it hadn't saved, and asks only for new verdicts" {
  with_machine(() => {
    start_holding().signal(:kill)
    journal = read_file("work/journal") else panic("the worker keeps a journal")
    write_file("work/journal", journal.cut_text("hold_started").0)
    expect report_text().ends_with("23 accepted, 5 rejected\n")

    Peers.stuck_page = Page { verdicts: [], next: 28 }  // No new verdict prompts a review.
    since = checkpoint()
    _ = start_command("run work")
    wait(5s)
    expect report_text().contains("hold 1 on bad: active")
    asked = since.outgoing_calls("GET")
    expect asked.size == 1 and asked[0].contains("/verdicts?after=28")
  })
}

type Mishaps = List<(Mishap, Pause)> where it.size <= 6

test "through any mishaps, a season with a hold ends as the agency's verdicts said" (
  mishaps: Mishaps,
) {
  set_time_limit(120s)
  with_machine(() => {
    Peers.faulty = "bad"
    submit_season(75)
    var worker = start_command("run work {brisk}")
    var watches = List<Watch>()
    wait(3s)
    for (mishap, pause) in mishaps {
      wait(1s * pause)
      watches.push(watch_confirmed())
      suffer(mishap, edit worker, "run work {brisk}")
      expect listed_as(["held"]).all(id => id.ends_with("0") or id.ends_with("5"))
    }

    worker.signal(:kill)
    watches.push(watch_confirmed())
    set_peer("agency", :ok)
    Peers.faulty = ""
    expect run_command("run work {brisk} --until-done").exit_code == 0
    expect Peers.filed.size == 75
    for confirmed in watches { expect confirmed.sent().is_empty() }
    for (state, accepted) in [("accepted", true), ("rejected", false)] {
      said =
        Peers.feed.filter(((_, one)) => one.accepted == accepted).map(((_, one)) => copy one.id)
      expect listed_as([state]).sorted() == said.sorted()
    }
  })
}

test "when everything is rejected, nothing is held and a person is told" {
  with_machine(() => {
    Peers.faulty = "all"
    write_file(
      "work/inbox/season",
      List.filled_by(40, i => line("r{i}", "all region:{i % 3}")).join(""),
    )
    run = run_command("run work {brisk} --until-done")
    expect run.exit_code == 0 and not run.stdout.contains("hold 1")
    expect run.stdout.count("ATTENTION no feature or pair explains the latest verdicts: 20 of 20")
      == 1
    expect run.stdout.count("ATTENTION") == 1
  })
}

test "a rejection counts toward a surge only while it's within --window" {
  (window, is_told) = each(("2m", false), ("10m", true))
  with_machine(() => {
    Peers.faulty = "all"
    worker = start_command("run work {steady} --window {window}")
    submit_and_hear(19, "all")
    wait(3m)
    submit_and_hear(1, "all")
    expect worker.stdout().count(" is rejected: E42") == 20
    expect worker.stdout().contains("ATTENTION no feature or pair") == is_told
  })
}

test "a surge that goes on is told again after an hour or a restart, and no sooner" {
  set_time_limit(120s)
  with_machine(() => {
    Peers.faulty = "all"
    worker = start_command("run work {steady}")
    submit_and_hear(20, "all")
    wait(58m)
    submit_and_hear(1, "all")
    expect worker.stdout().count(" is rejected: E42") == 21
    expect worker.stdout().count("ATTENTION no feature or pair") == 1

    wait(1m)
    submit_and_hear(1, "all")
    expect worker.stdout().count("ATTENTION no feature or pair") == 2
    expect worker.stdout().contains("the latest verdicts: 22 of 22 rejected")

    worker.signal(:kill)
    restarted = start_command("run work")
    wait(5s)
    expect restarted.stdout().count("ATTENTION no feature or pair") == 1
  })
}

// Starts on 10,000 returns, 50 from each office in turn, of which the first 2,000 are accepted. It
// stops once the worker has said `awaited`, or the agency has rejected `limit`.
fn office_season(faulty: Str, same_edition_for: Int, awaited: Str, limit: Int) -> Text {
  (Peers.faulty, Peers.spared, Peers.delay, Peers.page_size) = (faulty, 2000, 1s, 500)
  lines = List.filled_by(10_000, i => {
    edition = "edition:27.{i / same_edition_for % 3}"
    line("r{i}", "form:1040 office:{i / 50} region:{i / 50 % 4} {edition}")
  })

  write_file("work/inbox/peak", lines.join(""))
  worker = start_command("run work --batch-every 400ms --poll-every 200ms")
  while not worker.stdout().contains(awaited) {
    wait(400ms)
    expect Peers.feed.count(((_, one)) => not one.accepted) < limit
  }

  wait(2s)  // The last verdicts come.
  worker.stdout()
}

test "a fault in an edition is held when returns arrive office by office" {
  set_time_limit(120s)
  same_edition_for = each(50, 1)
  with_machine(() => {
    log = office_season("edition:27.2", same_edition_for, " on edition:27.2: active", limit: 500)
    expect log.count(": active since") == 5 and alarms_in(log).is_empty()
    expect report_text().contains("hold 5 on edition:27.2: active")
  })
}

test "a person is told when everything is rejected, office by office" {
  set_time_limit(120s)
  with_machine(() => {
    warning = "ATTENTION no feature or pair explains the latest verdicts"
    log = office_season("form:1040", 50, warning, limit: 1000)
    expect log.count(": active since") == log.count(" on office:") and alarms_in(log).size == 1
  })
}
