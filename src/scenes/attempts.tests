// A rejected return's later attempts.
import server/scenarios { Peers, run_command, set_peer, start_command, wait, write_file }
import ../main { with_machine }
import ./fake_agency { FakeAgency }
import ./mishaps { Move, make_move }
import ./spelling { line }
import ./steps {
  Tenths, alarms_in, brisk, eager, file_and_reject, first_verdict_on, listed_as, report_text,
  start_holding, steady,
}

with scenarios, Peers = FakeAgency {}

test "a rejected return keeps its id until it's accepted, and only the agency sees the others" {
  with_machine(() => {
    file_and_reject(["a", "b"])
    Peers.faulty = "bad"
    write_file("work/inbox/again", line("a", "bad", attempt: 2))
    second = run_command("run work --until-done")
    expect second.stdout.contains(" a is rejected: E42\n") and not second.stdout.has('~')
    due = `"deadline":"2027-04-15T00:00:00.000Z","holds":[]`
    expect run_command("list work").stdout.lines()[0]
      == `{"id":"a","state":"rejected",` + due + `,"reason":"E42","attempt":2}`

    write_file("work/inbox/again", line("a", "bad") + line("a", "mended", attempt: 3))
    third = run_command("run work --until-done")
    expect third.exit_code == 0 and alarms_in(third.stdout).is_empty()
    expect Peers.filed == ["a", "b", "a~2", "a~3"]
    expect report_text()
      == "2 returns: 0 queued, 0 held, 0 being sent, 0 awaiting a verdict, 1 accepted, 1 rejected\n"
    expect run_command("list work").stdout.lines().map(row => copy row) == [
      `{"id":"a","state":"accepted",` + due + `,"attempt":3}`,
      `{"id":"b","state":"rejected",` + due + `,"reason":"E42"}`,
    ]
  })
}

test "a new attempt is held, warned about, tried and turned away like any unsent return" {
  with_machine(() => {
    start_holding().signal(:kill)
    write_file("work/inbox/again", line("r0", "bad", "2027-03-02T00:00:00Z", attempt: 2))
    Peers.unwanted["r0~2"] = 413
    worker = start_command("run work {steady} --trial-every 1m")
    wait(10s)
    expect listed_as(["held"]) == ["r0"]
    wait(1m)
    expect worker.stdout().contains(" r0 goes as a trial for hold 1\n")
    expect alarms_in(worker.stdout()) == [
      "ATTENTION r0 is held by hold 1, and is due at 2027-03-02T00:00:00Z",
      "ATTENTION r0 is undeliverable: the agency answered 413",
    ]
  })
}

test "an attempt that's taken while the last one's call still hangs is sent all the same" {
  with_machine(() => {
    (Peers.faulty, Peers.delay, Peers.reply_delay) = ("bad", 0s, 30s)
    write_file("work/inbox/peak", line("a", "bad"))
    _ = start_command("run work {brisk}")
    wait(10s)
    write_file("work/inbox/again", line("a", attempt: 2))
    wait(10s)
    expect listed_as(["queued"]) == ["a"]
    wait(30s)
    expect Peers.filed == ["a", "a~2"] and listed_as(["accepted"]) == ["a"]
  })
}

type Moves = List<(Move, Tenths)> where it.size <= 8

test "however a return is submitted again, an attempt follows only a rejection" (moves: Moves) {
  set_time_limit(120s)
  with_machine(() => {
    file_and_reject(["a"])
    (Peers.faulty, Peers.delay) = ("bad", 1s)
    var worker = start_command(eager)
    for i, (move, pause) in moves {
      make_move(move, i, edit worker)
      wait(100ms * pause)
    }

    // Once the fault is repaired, one more refile is always enough.
    worker.signal(:kill)
    set_peer("agency", :ok)
    Peers.faulty = ""
    for _ in 0..2 {
      expect run_command("refile work --id a").exit_code == 0
      expect run_command("{eager} --until-done").exit_code == 0
    }

    count = Peers.filed.size
    expect Peers.filed == List.filled_by(count, i => if i == 0 { "a" } else { "a~{i + 1}" })
    expect Peers.filed.map(id => first_verdict_on(id)) == List.filled_by(count, i => i == count - 1)
    expect run_command("list work").stdout
      == `{"id":"a","state":"accepted","deadline":"2027-04-15T00:00:00.000Z","holds":[],"attempt":`
        + "{count}}\n"
  })
}
