// Returns that the agency turns away, or whose ids it already has.
import json
import server/scenarios {
  CommandResult, Peers, move_clock, power_loss, run_command, set_peer_deadline, start_command, wait,
  write_file,
}
import ../ledger { Verdict }
import ../main { with_machine }
import ./fake_agency { FakeAgency }
import ./spelling { confirmed_all, dispatched, heard, line, received, saved }
import ./steps {
  Name, Row, alarms_in, brisk, eager, in_an_hour, listed_as, report_on, report_text, start_holding,
  steady, submit_season, watch_confirmed,
}

with scenarios, Peers = FakeAgency {}

test "a return that the agency won't take is undeliverable, and the other 200 are filed" {
  set_time_limit(120s)
  with_machine(() => {
    Peers.unwanted["BIG"] = 413
    others = List.filled_by(200, i => line("r{i}"))
    write_file("work/inbox/peak", line("BIG", "good", in_an_hour) + others.join(""))
    worker = start_command("run work --until-done")
    wait(3s)
    expect Peers.filed.size == 49
    expect worker.wait_for_exit(6m) == 0 and Peers.filed.size == 200

    warning = "ATTENTION BIG is undeliverable: the agency answered 413\n"
    expect worker.stdout().count(warning) == 1 and not worker.stdout().contains("can't send")
    shown = run_command("report work")
    expect shown.exit_code == 3
    expect shown.stdout.contains("200 accepted, 0 rejected, 1 undeliverable\n\n{warning}")
    expect run_command("list work").stdout.lines()[0]
      == `{"id":"BIG","state":"undeliverable","deadline":"2027-03-01T10:00:00.000Z","holds":[],`
        + `"reason":"the agency answered 413"}`
  })
}

table Objection | status: Int {
  malformed     | 400
  too_large     | 413
  unprocessable | 422
}

type Submissions = List<(u8, Objection?)> where it.size <= 8  // with the hour that each is due
type Few = Int where 1 <= it <= 8

test "whichever returns the agency won't take, a person hears of each and the rest go by deadline" (
  submissions: Submissions,
  batch_size: Few,
  capacity: Few,
) {
  set_time_limit(120s)
  with_machine(() => {
    Peers.capacity = capacity
    var lines = "", taken = List<Text>(), warnings = List<Text>()
    for i, (hour, _) in submissions {
      lines += line("r{i}", "good", "{Moment.from_seconds(1_807_747_200) + 1h * Int(hour)}")
    }

    for i in List.filled_by(submissions.size, i => i).sorted_by(i => submissions[i].0) {
      if submissions[i].1 is some(objection) {
        Peers.unwanted["r{i}"] = objection.status
        warnings.push("ATTENTION r{i} is undeliverable: the agency answered {objection.status}")
      } else {
        taken.push("r{i}")
      }
    }

    write_file("work/inbox/peak", lines)
    worker = start_command("run work {steady} --batch-size {batch_size} --until-done")
    wait(2s + 5s * (submissions.size / batch_size))  // Each batch is settled in its own turn.
    expect Peers.filed == taken and Peers.repeats == 0
    expect worker.wait_for_exit(1m) == 0 and listed_as(["accepted"]).size == taken.size
    expect alarms_in(worker.stdout()) == warnings
    shown = run_command("report work")
    expect alarms_in(shown.stdout) == warnings
    expect shown.exit_code == if warnings.is_empty() { 0 } else { 3 }
  })
}

test "an undeliverable return outlasts a restart, and goes once it's submitted again" {
  again = line("BIG", each("good", "smaller"))
  with_machine(() => {
    Peers.unwanted["BIG"] = 413
    write_file("work/inbox/peak", line("BIG"))
    expect run_command("run work --until-done").exit_code == 0
    power_loss()

    Peers.unwanted = Map()
    restarted = run_command("run work --until-done")
    expect alarms_in(restarted.stdout)
      == ["ATTENTION BIG is undeliverable: the agency answered 413"]
    expect listed_as(["undeliverable"]) == ["BIG"] and Peers.filed.is_empty()

    write_file("work/inbox/again", again)
    expect run_command("run work --until-done").exit_code == 0
    expect report_text().ends_with("1 accepted, 0 rejected\n")
  })
}

test "a trial that's undeliverable is no trial, and another goes in its place" {
  with_machine(() => {
    start_holding().signal(:kill)
    (Peers.unwanted["BIG"], Peers.delay) = (400, 1h)
    write_file("work/inbox/more", line("BIG", "bad", "2027-05-01T00:00:00Z") + line("next", "bad"))
    move_clock(15m)
    worker = start_command("run work {steady}")
    wait(10s)
    expect worker.stdout().contains("BIG goes as a trial") and Peers.filed[50..] == ["next"]
    expect report_text().contains("trials: 0 accepted, 0 rejected, 1 awaiting a verdict")
  })
}

test "whatever fails while a batch is split, the rest are filed and a person is told" {
  set_time_limit(120s)
  with_machine(() => {
    (Peers.unwanted["r1"], Peers.delay) = (413, 0s)
    set_peer_deadline("agency", 5s)
    submit_season(3)
    command = "run work --batch-every 1s --poll-every 1s --until-done"
    _ = simulate(() => run_command(command))
    confirmed = watch_confirmed()
    last = run_command(command)
    expect last.exit_code == 0 and last.stdout.count("ATTENTION r1 is undeliverable") == 1
    expect confirmed.sent().is_empty()
    expect listed_as(["accepted"]) == ["r0", "r2"] and listed_as(["undeliverable"]) == ["r1"]
  })
}

fn id_in_use(id: Str) -> Text {
  "ATTENTION {id} is undeliverable: the agency already has that id"
}

// The agency has had this id from someone else, and its feed says so.
fn file_elsewhere(id: Str, accepted: Bool = true) {
  Peers.filed.push(id)
  Peers.feed.push((Clock.now(), Verdict { id, accepted }))
}

test "a return whose id the agency had last season isn't sent, however often it's submitted" {
  accepted = each(true, false)
  with_machine(() => {
    file_elsewhere("R-1", accepted)
    for i, features in ["good", "good", "changed"] {
      write_file("work/inbox/peak", line("R-1", features) + line("R-2"))
      worker = start_command("run work {brisk} --until-done")
      expect worker.wait_for_exit(1m) == 0 and Peers.repeats == 0

      // A restarted worker names it first, as it does any undeliverable return.
      expect alarms_in(worker.stdout()) == List.filled(min(i + 1, 2), id_in_use("R-1"))
      shown = run_command("report work")
      expect shown.exit_code == 3 and alarms_in(shown.stdout) == [id_in_use("R-1")]
    }

    expect listed_as(["accepted"]) == ["R-2"]
    expect run_command("list work").stdout.lines()[0]
      == `{"id":"R-1","state":"undeliverable","deadline":"2027-04-15T00:00:00.000Z","holds":[],`
        + `"reason":"the agency already has that id"}`
  })
}

test "a return that an earlier release sent under a used id stays as it was" {
  with_machine(() => {
    expect report_on([
      received([saved("R-1", 2090)]),
      heard([("R-1", ""), ("OLD", "")]),
      dispatched(["R-1"]),
      confirmed_all(["R-1"]),
      received([saved("R-2", 2090)]),
    ])
      == CommandResult {
        stdout: "2 returns: 1 queued, 0 held, 0 being sent, 1 awaiting a verdict, 0 accepted, 0 rejected\n",
      }

    // What that release heard still counts.
    for id in ["R-1", "OLD"] { file_elsewhere(id) }
    write_file("work/inbox/more", line("OLD"))
    _ = start_command("run work")
    wait(5s)
    expect listed_as(["awaiting"]) == ["R-1", "R-2"] and listed_as(["undeliverable"]) == ["OLD"]
  })
}

test "a held return under a used id goes neither as a trial nor when it's sent anyway" {
  send_anyway: Bool? = each(none, true)
  with_machine(() => {
    start_holding().signal(:kill)
    file_elsewhere("used")
    write_file(
      "work/inbox/more",
      line("used", "bad", send_anyway: send_anyway) + line("next", "bad"),
    )
    move_clock(15m)
    worker = start_command("run work")
    wait(5s)
    expect Peers.repeats == 0 and Peers.filed[51..] == ["next"]
    expect alarms_in(worker.stdout()) == [id_in_use("used")]
  })
}

type Happening = used_elsewhere(Name, is_second: Bool) | submit(Name) | refile | restart
type Happenings = List<Happening> where it.size <= 6

test "whatever others file, and whenever, each attempt reaches the agency or a person is told" (
  happenings: Happenings,
) {
  set_time_limit(120s)
  with_machine(() => {
    (Peers.faulty, Peers.delay) = ("bad", 0s)
    var worker = start_command(eager), theirs = List<Text>()
    wait(2s)
    for happening in happenings {
      match happening {
        :used_elsewhere(name, is_second) => {
          id = if is_second { "{name.name}~2" } else { copy name.name }
          if not Peers.filed.has(id) {
            file_elsewhere(id)
            theirs.push(id)
          }
        }
        :submit(name) => write_file("work/inbox/peak", line(name.name, "bad"))
        :refile => expect run_command("refile work --reason E42").exit_code == 0
        :restart => {
          power_loss()
          worker = start_command(eager)
        }
      }

      wait(4s)
    }

    expect Peers.repeats == 0
    warnings = alarms_in(report_text())
    for listed in run_command("list work").stdout.lines() {
      Row { id, state, attempt } = json.decode<Row>(listed)
      is_theirs = theirs.has(if attempt is some(number) { "{id}~{number}" } else { copy id })
      expect state == if is_theirs { "undeliverable" } else { "rejected" }
      expect warnings.has(id_in_use(id)) == is_theirs
    }
  })
}
