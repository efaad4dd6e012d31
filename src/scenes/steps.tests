// The steps that scenes on several topics take, and their ways of looking at what happened.
import io
import json
import server/scenarios {
  Checkpoint, CommandResult, HostProcess, Peers, checkpoint, run_command, set_peer, start_command,
  wait, write_file,
}
import ./fake_agency { FakeAgency }
import ./spelling { line, write_journal }

with Peers = FakeAgency {}

pub const brisk = "--batch-size 10 --batch-every 5s --poll-every 2s --trial-every 20s"
pub const steady = "--batch-every 5s --poll-every 10s"
pub const eager = "run work --batch-every 500ms --poll-every 500ms"

pub const in_an_hour = "2027-03-01T10:00:00Z"  // A scene begins at 09:00.

// Every fifth return is "bad", and each is due a minute earlier than the one before.
pub fn submit_season(count: Int) {
  april = Moment.from_seconds(1_807_747_200)
  lines = List.filled_by(
    count,
    i => line("r{i}", if i % 5 == 0 { "bad" } else { "good" }, "{april - 1m * i}"),
  )
  write_file("work/inbox/season", lines.join(""))
}

// Submits new returns that all have these features, and waits for their verdicts.
pub fn submit_and_hear(count: Int, features: Str) {
  first = Peers.filed.size
  write_file("work/inbox/more", List.filled_by(count, i => line("r{first + i}", features)).join(""))
  wait(40s)
}

// Leaves a worker running with a hold on "bad", and no trial due for a long time.
pub fn start_holding() -> HostProcess {
  Peers.faulty = "bad"
  submit_season(50)
  worker = start_command("run work --poll-every 2s --batch-every 5s --trial-every 9000h")
  wait(20s)
  expect worker.stdout().contains("hold 1 on bad: active")
  worker
}

// The worker is killed while it waits for its first verdicts.
pub fn take_without_sending() {
  set_peer("agency", :stall)
  worker = start_command("run work")
  wait(5s)
  worker.signal(:kill)
  set_peer("agency", :ok)
}

// Has the agency reject a return with each of these ids, and then repairs its fault.
pub fn file_and_reject(ids: [Str]) {
  (Peers.faulty, Peers.delay) = ("bad", 0s)
  write_file("work/inbox/peak", ids.map(id => line(id, "bad")).join(""))
  expect run_command("run work {brisk} --until-done").exit_code == 0
  Peers.faulty = ""
}

pub fn report_text() -> Text { run_command("report work").stdout }

pub fn report_on(events: [Text], options: Str = "") -> CommandResult {
  write_journal(events)
  run_command("report work {options}")
}

pub data Row is json.Json { id: Text, state: Text, attempt: Int? }

// The ids that `brake list` shows in any of these states.
pub fn listed_as(states: [Str]) -> List<Text> {
  run_command("list work").stdout
    .lines()
    .map(row => json.decode<Row>(row) catch e { panic("{e}") })
    .filter_map(row => if states.any(state => state == row.state) { row.id } else { none })
}

// The lines that are marked for a person, without their times.
pub fn alarms_in(output: Str) -> List<Text> {
  output.lines()
    .map(row => copy if row.starts_with("2027-") { row.cut(' ').1 else "" } else { row })
    .filter(row => row.starts_with("ATTENTION"))
}

pub const not_with_agency = "ATTENTION not with the agency yet, and overdue or due within 2 hours:"

// The names that the worker would read.
pub fn inbox_names() -> List<Text> {
  io.list_names("work/inbox").filter(name => not name.starts_with("."))
}

// Returns to watch for in the calls to the agency, from one point in a scene.
pub data Watch { ids: List<Text>, since: Checkpoint }

pub fn watch_confirmed() -> Watch {
  ids = listed_as(["awaiting", "accepted", "rejected"])
  Watch { ids, since: checkpoint() }
}

// This looks at the calls as they left, since the agency may act late on an earlier one.
pub fn Watch.sent(self) -> List<Text> {
  calls = @since.outgoing_calls("POST /returns")
  @ids.filter(id => calls.any(call => call.body.contains(json.quote(id))))
}

// Whether each batch since that point had a correction in it.
pub fn corrected_since(since: Checkpoint) -> List<Bool> {
  since.outgoing_calls("POST /returns").map(call => call.body.contains("mended"))
}

pub fn first_verdict_on(id: Str) -> Bool {
  first = Peers.feed.first_where(((_, one)) => one.id == id) else panic("it has been filed")
  first.1.accepted
}

// These are for drawn inputs.
pub type Name = a | b | c
pub type Pause = Int where 0 <= it <= 30   // seconds
pub type Tenths = Int where 0 <= it <= 40  // of a second
