// Reading the agency's feed of verdicts.
import json
import server/scenarios {
  FakeResponse, Peers, checkpoint, run_command, set_peer, start_command, wait,
}
import ../ledger { Page, Verdict }
import ../main { with_machine }
import ./fake_agency { FakeAgency, Setback, retry_after }
import ./steps { alarms_in, listed_as, report_text, steady, submit_and_hear, submit_season }

with scenarios, Peers = FakeAgency {}

test "a feed that always has another verdict doesn't keep returns from being sent" {
  with_machine(() => {
    (Peers.busy_polls, Peers.page_delay) = (1_000_000, 5s)
    submit_season(3)
    _ = start_command("run work")
    wait(10m)
    expect listed_as(["accepted"]).size == 3
  })
}

type Polls = Int where 0 <= it <= 12
type Seconds = Int where 0 <= it <= 100

test "a starting worker waits for the feed's end, but sends within five minutes whatever it does" (
  busy_polls: Polls,
  page_seconds: Seconds,
) {
  set_time_limit(120s)
  with_machine(() => {
    (Peers.busy_polls, Peers.page_delay) = (busy_polls, 1s * page_seconds)
    submit_season(1)
    worker = start_command("run work")
    times_out = page_seconds >= 60
    reading_time = if times_out { 1h } else { Peers.page_delay * (busy_polls + 1) }
    wait(min(reading_time, 5m) * 9 / 10)
    if not times_out { expect Peers.filed.is_empty() }

    wait(min(reading_time, 5m) / 10 + 5s)
    expect Peers.filed == ["r0"]
    if reading_time > 5m + 5s { expect worker.stdout().contains("ATTENTION") }
    if reading_time < 5m - 5s { expect not worker.stdout().contains("ATTENTION") }
  })
}

test "a feed that's busy on starting doesn't delay the first batch" {
  with_machine(() => {
    Peers.feed_answers = List.filled(100, retry_after(503, "60"))
    submit_season(1)
    worker = start_command("run work")
    wait(3s)
    expect Peers.filed == ["r0"] and worker.stdout().contains("ATTENTION can't get verdicts")

    // After that, the feed is given the time that it asks for.
    wait(30s)
    since = checkpoint()
    wait(55s)
    expect since.outgoing_calls("GET").is_empty()
  })
}

// A setback, with the seconds that it asks for and whether they're given as a date. None is a page.
type FeedAnswers = List<(Setback, u8, Bool)?> where it.size <= 5

test "whatever wait the feed asks for on starting, and after however many pages, returns go at once" (
  answers: FeedAnswers,
) {
  with_machine(() => {
    for i, answer in answers {
      Peers.feed.push((Clock.now(), Verdict { id: "other{i}", accepted: true }))
      Peers.feed_answers.push(
        if answer is some((setback, seconds, is_date)) {
          date = "Mon, 01 Mar 2027 09:0{seconds / 60}:{Int(seconds % 60).zero_pad(2)} GMT"
          retry_after(setback.status, if is_date { date } else { "{seconds}" })
        } else {
          FakeResponse { body: json.encode(Page { verdicts: [Peers.feed[i].1], next: i + 1 }) }
        }
      )
    }

    submit_season(1)
    _ = start_command("run work")
    wait(2s)
    expect Peers.filed == ["r0"]
  })
}

test "a feed that doesn't move forward is reported and not believed, and sending goes on" {
  false_verdict: List<Verdict> = [Verdict { id: "r2", accepted: false }]
  stuck = each(
    Page { verdicts: false_verdict, next: 2 },
    Page { verdicts: false_verdict, next: 1 },
    Page { verdicts: [], next: 0 },
  )
  with_machine(() => {
    worker = start_command("run work {steady}")
    submit_and_hear(2, "good")
    (Peers.stuck_page, Peers.polls) = (stuck, 0)
    submit_and_hear(1, "good")
    expect Peers.filed.size == 3 and Peers.polls == 4
    expect report_text().contains("1 awaiting a verdict, 2 accepted, 0 rejected")
    expect worker.stdout().count("ATTENTION can't get verdicts") == 1
    expect worker.stdout().contains("the agency's feed doesn't move forward")

    Peers.stuck_page = none
    wait(15s)
    expect worker.stdout().count("can get verdicts again") == 1
    expect report_text().contains("0 awaiting a verdict, 3 accepted, 0 rejected")
  })
}

test "each failure of a feed is reported, even if it never ends between them" {
  with_machine(() => {
    (Peers.busy_polls, Peers.page_delay) = (1_000_000, 5s)
    worker = start_command("run work {steady}")
    for is_down in [true, false, true] {
      set_peer("agency", if is_down { :down } else { :ok })
      wait(30s)
    }

    expect worker.stdout().count("ATTENTION can't get verdicts") == 2
    expect worker.stdout().count("can get verdicts again") == 1
  })
}

// Sends a return for each verdict, gives them all in the feed's first page, and lists the returns.
fn listing_after(verdicts: [Text]) -> List<Text> {
  Peers.delay = 9000h
  submit_season(verdicts.size)
  worker = start_command("run work {steady} --until-done")
  wait(5s)
  Peers.first_page = `{"verdicts":[` + verdicts.join(",") + `],"next":` + "{verdicts.size}}"
  expect worker.wait_for_exit(10s) == 0 and alarms_in(worker.stdout()).is_empty()
  run_command("list work").stdout.lines().map(row => copy row)
}

test "a verdict whose reason is null doesn't block the feed" {
  with_machine(() => {
    _ = listing_after([`{"id":"r0","accepted":true,"reason":null}`, `{"id":"r1","accepted":true}`])
    expect listed_as(["accepted"]) == ["r0", "r1"]
  })
}

type Reason = left_out | null | given(Text)
type Spellings = List<(Bool, Reason)> where 1 <= it.size <= 4

test "however the agency spells its reasons, each verdict is heard as it was meant" (
  spellings: Spellings,
) {
  with_machine(() => {
    rows = listing_after(List.filled_by(spellings.size, i => {
      field = match spellings[i].1 {
        :left_out => ""
        :null => `,"reason":null`
        :given(text) => `,"reason":` + json.quote(text)
      }

      `{"id":"` + "r{i}" + `","accepted":` + "{spellings[i].0}{field}}"
    }))

    for i, (accepted, reason) in spellings {
      row = json.parse(rows[i])
      expect row.at("state").text() == if accepted { "accepted" } else { "rejected" }
      if not accepted {
        expect row.at("reason").text() == if reason is :given(text) { text } else { "" }
      }
    }
  })
}
