// Getting batches to an agency that fails, hangs or is busy.
import server/scenarios {
  Peers, checkpoint, run_command, set_peer, set_peer_deadline, start_command, wait, write_file,
}
import ../ledger { Verdict }
import ../main { with_machine }
import ./fake_agency { FakeAgency, Setback, retry_after }
import ./spelling { line }
import ./steps {
  Pause, Watch, brisk, in_an_hour, listed_as, not_with_agency, report_text, steady, submit_season,
  watch_confirmed,
}

with scenarios, Peers = FakeAgency {}

test "a return reaches the agency with its features and document as they were" {
  with_machine(() => {
    since = checkpoint()
    fields = `"id":"a","features":["z","é","z"],"document":"<w2 name=\"Zoë\">\n"`
    write_file("work/inbox/one", `{"deadline":"2027-04-15T00:00:00Z",` + fields + "}")
    expect run_command("run work --until-done").exit_code == 0
    expect since.outgoing_calls("POST /returns").map(call => call.body)
      == [`{"returns":[{` + fields + "}]}"]
  })
}

test "an agency that's down is reported once, and gets the returns when it's back" {
  with_machine(() => {
    set_peer("agency", each(:down, :status(401), :status(500)))
    submit_season(3)
    worker = start_command("run work {brisk} --until-done")
    wait(30s)
    set_peer("agency", :ok)
    expect worker.wait_for_exit(2m) == 0 and Peers.filed.size == 3
    for job in ["send returns", "get verdicts"] {
      expect worker.stdout().count("ATTENTION can't {job}") == 1
      expect worker.stdout().count("can {job} again") == 1
    }
  })
}

test "a batch gets three quick tries, and then a person is told and it waits its turn" {
  (refusals, is_told) = each((2, false), (3, true))
  with_machine(() => {
    Peers.refusals = refusals
    submit_season(2)
    worker = start_command("run work --batch-size 1")
    wait(5s)
    expect Peers.filed.size == if is_told { 0 } else { 1 }
    expect worker.stdout().contains("ATTENTION can't send returns") == is_told
    wait(1m)
    expect Peers.filed.size == if is_told { 1 } else { 2 }
  })
}

test "any other answer leaves a batch in doubt, and whole" {
  status = each(401, 404, 409, 414, 429, 500)
  with_machine(() => {
    Peers.unwanted["r0"] = status
    submit_season(2)
    since = checkpoint()
    _ = start_command("run work")
    wait(5s)
    expect listed_as(["sending"]) == ["r0", "r1"]
    expect since.outgoing_calls("POST /returns").map(call => call.body.count(`"id"`)) == [2, 2, 2]
  })
}

test "a batch in doubt goes before any other, even in smaller batches and under a new hold" {
  with_machine(() => {
    (Peers.faulty, Peers.delay) = ("bad", 1m)
    submit_season(50)
    first = start_command("run work {steady}")
    wait(10s)
    set_peer("agency", :down)
    write_file("work/inbox/more", line("x", "bad") + line("y", "bad") + line("z", "bad"))
    wait(1m)
    urgent = "2027-04-01T00:00:00Z"
    write_file("work/inbox/more", line("urgent", "good", urgent) + line("stopped", "bad"))
    wait(5s)
    first.signal(:kill)
    expect listed_as(["sending"]) == ["x", "y", "z"]
    expect listed_as(["queued"]) == ["urgent", "stopped"] and listed_as(["awaiting"]).size == 50

    watch = Watch { ids: ["x", "r0"], since: checkpoint() }
    set_peer("agency", :ok)
    second = start_command("run work {steady} --batch-size 2")
    wait(30s)
    expect Peers.filed[50..] == ["x", "y", "z", "urgent"] and listed_as(["held"]) == ["stopped"]
    expect watch.sent() == ["x"]
    expect second.stdout().cut_text("sent 2 returns").0.contains("hold 1 on bad: active")
  })
}

test "a return whose verdict comes while its call hangs isn't sent again" {
  with_machine(() => {
    Peers.reply_delay = 10m
    submit_season(1)
    _ = start_command("run work {steady}")
    wait(4m)
    expect listed_as(["accepted"]) == ["r0"] and Peers.repeats == 0
  })
}

test "a batch whose verdicts all come while its call hangs raises no alarm" {
  with_machine(() => {
    Peers.reply_delay = 10m
    submit_season(1)
    worker = start_command("run work {steady}")
    wait(4m)
    expect listed_as(["accepted"]) == ["r0"] and not worker.stdout().contains("ATTENTION")
  })
}

test "whatever fails, every return is filed and gets its verdict" {
  set_time_limit(120s)
  with_machine(() => {
    Peers.delay = 0s
    set_peer_deadline("agency", 5s)
    submit_season(3)
    command = "run work --batch-size 2 --batch-every 1s --poll-every 1s --until-done"
    _ = simulate(() => run_command(command))
    confirmed = watch_confirmed()
    expect run_command(command).exit_code == 0
    expect confirmed.sent().is_empty()
    expect Peers.filed.sorted() == ["r0", "r1", "r2"]
    expect report_text().contains("3 accepted")
  })
}

test "a batch that's answered with Retry-After is tried again once that time has passed" {
  with_machine(() => {
    Peers.answers = [retry_after(429, "4")]
    submit_season(1)
    expect run_command("run work --until-done").exit_code == 0
    expect Peers.filed == ["r0"] and 4s <= Peers.posted_at[1] - Peers.posted_at[0] < 4500ms
  })
}

type Setbacks = List<(Setback, Pause)> where it.size <= 5

test "whatever came before, the call after a 429 or 503 waits as long as it asked, and no other does" (
  setbacks: Setbacks,
) {
  set_time_limit(120s)
  with_machine(() => {
    Peers.answers = setbacks.map(((setback, seconds)) => retry_after(setback.status, "{seconds}"))
    submit_season(8)
    expect run_command("run work --batch-size 2 --batch-every 1s --until-done").exit_code == 0
    for i, (setback, seconds) in setbacks {
      asked = if setback is :too_many | :unavailable { 1s * seconds } else { 0s }
      expect asked <= Peers.posted_at[i + 1] - Peers.posted_at[i] < max(asked, 1s) + 500ms
    }
  })
}

test "a Retry-After is waited for up to 15 minutes, and only if it's in seconds" {
  set_time_limit(120s)
  (value, expected) = each(
    ("899", 899s),
    ("901", 15m),
    ("99999999999999999999999", 15m),
    ("Mon, 01 Mar 2027 09:10:00 GMT", 0s),
    ("-5", 0s),
    ("", 0s),
  )
  with_machine(() => {
    Peers.answers = [retry_after(503, value)]
    submit_season(1)
    expect start_command("run work --until-done").wait_for_exit(20m) == 0
    expect expected <= Peers.posted_at[1] - Peers.posted_at[0] < expected + 500ms
  })
}

test "the inbox, verdicts and warnings go on while the worker waits for the agency" {
  with_machine(() => {
    write_file("work/inbox/peak", line("first") + line("second"))
    worker = start_command("run work {steady} --batch-size 1")
    wait(3s)
    Peers.answers = [retry_after(503, "0"), retry_after(503, "0"), retry_after(503, "600")]
    wait(7s)
    write_file("work/inbox/more", line("soon", "good", in_an_hour))
    wait(20s)
    expect Peers.posted_at.size == 4 and listed_as(["accepted"]) == ["first"]
    expect worker.stdout().contains("ATTENTION can't send returns")
    expect worker.stdout().contains("{not_with_agency} 1 return, first soon")
  })
}

test "a return whose verdict comes during a wait isn't sent again, and the next waits its turn" {
  with_machine(() => {
    Peers.answers = [retry_after(503, "30")]
    Peers.feed.push((Clock.now() + 10s, Verdict { id: "first", accepted: true }))
    write_file("work/inbox/peak", line("first") + line("second"))
    _ = start_command("run work --batch-size 1 --poll-every 5s")
    wait(55s)
    expect Peers.posted_at.size == 1 and listed_as(["accepted"]) == ["first"]
    wait(10s)
    expect Peers.filed == ["second"]
  })
}
