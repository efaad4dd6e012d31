// `brake withdraw`, and the worker's handling of its requests.
import io
import json
import server/scenarios {
  Checkpoint, CommandResult, Peers, checkpoint, move_clock, power_loss, run_command, set_peer,
  set_peer_deadline, start_command, wait, write_file,
}
import ../ledger { Page }
import ../main { with_machine, without_settings }
import ./fake_agency { FakeAgency }
import ./mishaps { Move, make_move }
import ./seasons { season_of_every_state, with_form_x }
import ./spelling { dispatched, line, received, saved, write_journal }
import ./steps {
  Tenths, Watch, alarms_in, brisk, eager, file_and_reject, first_verdict_on, in_an_hour,
  inbox_names, listed_as, start_holding, take_without_sending,
}

with scenarios, Peers = FakeAgency {}

const every_state_report = """
  34 returns: 1 queued, 1 held, 0 being sent, 1 awaiting a verdict, 24 accepted, 6 rejected, 1 undeliverable

  hold 1 on form:X: active since 2019-04-01T09:00:00Z
    matching returns: 6 of 6 rejected (100%)
    other returns: 0 of 24 rejected (0%)
    commonest reason: E42 bad schema
    trials: 0 accepted, 0 rejected, 0 awaiting a verdict (it takes 3 accepted in a row)
    held now: 1

  ATTENTION U is undeliverable: the agency answered 422
  ATTENTION H is held by hold 1, and was due at 2019-04-15T23:59:59Z

  """

test "withdraw needs no agency settings, and changes nothing until a worker takes its request" {
  without_settings(() => {
    write_journal(season_of_every_state())
    for id in ["H", "U", "Q", "B2"] {
      expect run_command("withdraw work {id}")
        == CommandResult { stdout: "asked to withdraw {id}\n" }
    }

    expect inbox_names().size == 4
    expect run_command("report work") == CommandResult { exit_code: 3, stdout: every_state_report }
  })
}

test "withdraw exits with 2 and asks for nothing if the return is unknown or in another state" {
  (id, why) = each(
    ("Q", "it's being sent"),
    ("W", "it's awaiting a verdict"),
    ("G1", "it has been accepted"),
    ("Z", "no return with that id has been taken in"),
    ("B1~2", "no return with that id has been taken in"),
  )
  with_machine(() => {
    write_journal(
      season_of_every_state()
        + [dispatched(["Q"]), received([saved("B1", 2090, with_form_x).second_attempt()])]
    )
    expect run_command("withdraw work {id}")
      == CommandResult { exit_code: 2, stderr: "brake: {id} can't be withdrawn: {why}\n" }
    expect inbox_names().is_empty()
  })
}

test "withdraw reports a journal that's damaged or missing, and asks for nothing" {
  with_machine(() => {
    expect run_command("withdraw work a").exit_code == 1
    write_journal([dispatched(["a"])])
    expect run_command("withdraw work a")
      == CommandResult { exit_code: 1, stderr: "brake: line 1 of the journal is damaged\n" }
    expect inbox_names().is_empty()
  })
}

fn request_for(id: Str) -> Text { `{"withdraw":` + json.quote(id) + "}\n" }

test "the worker withdraws a held return once, and --until-done no longer waits for it" {
  with_machine(() => {
    worker = start_holding()
    write_file("work/inbox/more", line("paper", "bad", in_an_hour))
    wait(5s)
    for number in 1..=2 {
      write_file("work/inbox/brake-withdraw-{number}", request_for("paper"))
    }

    wait(5s)
    move_clock(2h)
    wait(5s)
    expect worker.stdout().ends_with(" paper is withdrawn\n")
    expect worker.stdout().count("withdrawn") == 1
    expect io.list_names("work/done").count(name => name.starts_with("brake-withdraw-")) == 2

    power_loss()
    restarted = run_command("run work --trial-every 1s --until-done")
    expect restarted.exit_code == 0 and alarms_in(restarted.stdout).is_empty()
    expect restarted.stdout.ends_with("40 accepted, 10 rejected, 1 withdrawn\n")
    expect not Peers.filed.has("paper")
  })
}

test "returns that are withdrawn while the worker is stopped aren't sent, refiled or warned about" {
  ids: List<Text> = ["B2", "U", "H", "Q"]
  with_machine(() => {
    write_journal(season_of_every_state())
    Peers.stuck_page = Page { verdicts: [], next: 30 }  // The journal has read the feed this far.
    expect run_command("refile work --id B2").stdout == "submitted 1 return again\n"
    for id in ids { expect run_command("withdraw work {id}").exit_code == 0 }
    worker = start_command("run work {brisk}")
    wait(1m)
    for id in ids {
      expect worker.stdout().count(" {id} is withdrawn\n") == 1
      expect run_command("withdraw work {id}")
        == CommandResult { stdout: "{id} is already withdrawn\n" }
    }

    expect Peers.posted_at.is_empty() and inbox_names().is_empty()
    expect not worker.stdout().contains("refused") and listed_as(["withdrawn"]) == ids
    expect run_command("list work").stdout.lines()[1]
      == `{"id":"B2","state":"withdrawn","deadline":"2090-04-15T23:59:59.000Z","holds":[]}`
    expect run_command("report work").exit_code == 0
    expect run_command("refile work --id B2").stdout == "submitted 0 returns again\n"
    expect run_command("refile work --hold 1").stdout == "submitted 5 returns again\n"
  })
}

test "a request that comes too late is dropped, and doesn't withdraw the return once it's rejected" {
  with_machine(() => {
    Peers.faulty = "bad"
    write_file("work/inbox/peak", line("a", "bad"))
    worker = start_command("run work {brisk}")
    wait(3s)
    for id in ["a", "b"] {
      write_file("work/inbox/brake-withdraw-{id}", request_for(id))
    }

    wait(15s)
    expect alarms_in(worker.stdout()) == [
      "ATTENTION a can't be withdrawn: it's awaiting a verdict",
      "ATTENTION b can't be withdrawn: no return with that id has been taken in",
    ]
    expect io.list_names("work/refused").size == 2

    worker.signal(:kill)
    write_file("work/inbox/more", line("b"))
    expect run_command("run work {brisk} --until-done").exit_code == 0
    expect listed_as(["rejected"]) == ["a"] and listed_as(["accepted"]) == ["b"]
  })
}

test "a file that only looks like a request withdraws nothing, and is read as returns" {
  (name, contents, is_refused) = each(
    ("notes", request_for("a"), true),
    ("brake-refile-1", request_for("a"), true),
    ("brake-withdraw-1", "a\n", true),
    ("brake-withdraw-1", request_for("a") + line("a", "bad"), true),
    ("brake-withdraw-1", line("a", "bad").replace("}", `,"withdraw":"a"}`), true),
    ("brake-withdraw-1", line("a", "bad"), false),
  )
  with_machine(() => {
    file_and_reject(["a"])
    write_file("work/inbox/{name}", contents)
    run = run_command("run work --until-done")
    expect run.stdout.contains("took 0 returns from {name}") and listed_as(["rejected"]) == ["a"]
    expect run.stdout.contains("ATTENTION {name} line 1 is refused") == is_refused
  })
}

test "a rejected return that's withdrawn while its call hangs is left out of the repeat" {
  with_machine(() => {
    (Peers.faulty, Peers.delay, Peers.reply_delay) = ("bad", 0s, 10m)
    write_file("work/inbox/peak", line("a", "bad") + line("b"))
    Peers.first_page = `{"verdicts":[],"next":0}`
    worker = start_command("run work {brisk}")
    wait(5s)
    Peers.first_page = `{"verdicts":[{"id":"a","accepted":false}],"next":1}`
    Peers.feed.truncate(1)  // There's no verdict on b.
    wait(5s)
    expect run_command("withdraw work a").exit_code == 0
    wait(5s)
    expect worker.stdout().contains(" a is withdrawn\n")

    watch = Watch { ids: ["a", "b"], since: checkpoint() }
    Peers.reply_delay = 0s
    wait(1m)
    expect watch.sent() == ["b"] and listed_as(["withdrawn"]) == ["a"]
  })
}

test "whatever fails in withdraw, it affects no other return, and has asked if it says so" {
  set_time_limit(120s)
  with_machine(() => {
    file_and_reject(["a", "b"])
    run = simulate(() => run_command("withdraw work a"))
    power_loss()
    worker = run_command("run work {brisk} --until-done")
    expect worker.exit_code == 0 and alarms_in(worker.stdout).is_empty()
    withdrawn = listed_as(["withdrawn"])
    expect withdrawn == ["a"] or (withdrawn.is_empty() and run.stdout.is_empty())
  })
}

test "whatever fails as a worker takes a request, the return is withdrawn and never sent" {
  set_time_limit(120s)
  with_machine(() => {
    Peers.delay = 0s
    write_file("work/inbox/peak", line("a") + line("b"))
    take_without_sending()
    set_peer_deadline("agency", 5s)
    expect run_command("withdraw work a").exit_code == 0
    command = "run work --batch-every 1s --poll-every 1s --until-done"
    first = simulate(() => run_command(command))
    power_loss()
    if first.stdout.contains(" a is withdrawn") { expect listed_as(["withdrawn"]) == ["a"] }

    last = run_command(command)
    expect last.exit_code == 0 and alarms_in(last.stdout).is_empty()
    expect Peers.filed == ["b"] and listed_as(["withdrawn"]) == ["a"]
  })
}

test "whatever fails while a worker, refile and withdraw run at once, it's filed or withdrawn" {
  set_time_limit(120s)
  with_machine(() => {
    file_and_reject(["a"])
    set_peer_deadline("agency", 5s)
    expect run_command("refile work --id a").exit_code == 0
    command = "run work --batch-every 1s --poll-every 1s --until-done"
    simulate(() => {
      started = [command, "refile work --id a", "withdraw work a"].map(one => start_command(one))
      for process in started { _ = process.wait_for_exit(10m) }
    })

    expect run_command(command).exit_code == 0
    is_filed = Peers.filed.has("a~2")
    expect listed_as([if is_filed { "accepted" } else { "withdrawn" }]) == ["a"]
  })
}

type Turns = List<(Move?, Tenths)> where it.size <= 8  // none asks to withdraw the return

test "whatever is submitted or crashes, a return is withdrawn only if asked, and then never sent" (
  turns: Turns,
) {
  set_time_limit(120s)
  with_machine(() => {
    file_and_reject(["a", "b"])
    (Peers.faulty, Peers.delay) = ("bad", 1s)
    var worker = start_command(eager), was_asked = false, told: Checkpoint? = none
    for i, (turn, pause) in turns {
      if turn is some(move) {
        make_move(move, i, edit worker)
      } else if run_command("withdraw work a").exit_code == 0 {
        was_asked = true
      }

      wait(100ms * pause)
      if told is none and worker.stdout().contains(" a is withdrawn\n") { told = checkpoint() }
    }

    worker.signal(:kill)
    set_peer("agency", :ok)
    expect run_command("refile work --id a").exit_code == 0
    expect run_command("{eager} --until-done").exit_code == 0
    withdrawn = listed_as(["withdrawn"])
    expect withdrawn.is_empty() or (was_asked and withdrawn == ["a"])
    if told is some(since) {
      expect withdrawn == ["a"] and since.outgoing_calls("POST /returns").is_empty()
    }

    // It has been filed on paper, so the agency mustn't have accepted it too.
    if withdrawn == ["a"] { expect not Peers.filed.any(id => first_verdict_on(id)) }
  })
}
