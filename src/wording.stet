// Every warning that's marked ATTENTION, and the other lines that the log and the report share. The
// worker words its own notes of progress, and the code that refuses something gives the reason.
import printf
import time
import ./deadlines { undeliverable, urgent }
import ./headcounts { Headcount }
import ./holds { Hold }
import ./intake { Refusal }
import ./ledger { Ledger, Obstacle, Stage }
import ./tallies { Tally }

pub fn summary(books: Ledger) -> Text {
  held = books.entries.count((_, entry) => books.is_held(entry))
  var parts: List<Text> = [
    "{books.count_at(:waiting) - held} queued",
    "{held} held",
    "{books.count_at(:unconfirmed)} being sent",
    "{books.count_at(:awaiting)} awaiting a verdict",
    "{books.count_at(:accepted)} accepted",
    "{books.count_at(:rejected)} rejected",
  ]
  undeliverable = books.count_undeliverable()
  if undeliverable > 0 { parts.push("{undeliverable} undeliverable") }
  withdrawn = books.count_withdrawn()
  if withdrawn > 0 { parts.push("{withdrawn} withdrawn") }
  "{books.entries.size.with_noun("return", "returns")}: {parts.join(", ")}"
}

// A headline, and then indented lines with the counts behind the hold.
pub fn describe_hold(books: Ledger, index: Size) -> List<Text> {
  hold = books.holds[index]
  grounds = hold.grounds
  status = match hold.status {
    :active => "active since {clock_time(hold.started_at)}"
    :lifted(at, _) => "lifted at {clock_time(at)}"
    :narrowed(at, successor) => "narrowed to hold {successor + 1} at {clock_time(at)}"
  }

  var lines: List<Text> = [
    "hold {index + 1} on {grounds.pattern.join(" + ")}: {status}",
    "  matching returns: {share_rejected(grounds.counts.matching)}",
    "  other returns: {share_rejected(grounds.counts.others)}",
  ]
  if not grounds.reason.is_empty() { lines.push("  commonest reason: {grounds.reason}") }
  lines.push("  trials: {describe_trials(books, hold)}")
  if hold.status is :active {
    lines.push("  held now: {books.entries.count((_, entry) => entry.is_stopped_by(hold))}")
  }

  lines
}

pub fn held_warning(books: Ledger, id: Str, now: Moment) -> Text {
  entry = books.entries[id]
  holds = books.holds_on(entry).map(index => "hold {index + 1}")
  tense = if entry.filing.deadline < now { "was" } else { "is" }
  "ATTENTION {id} is held by {holds.join(" and ")}, and {tense} due at {clock_time(entry.filing.deadline)}"
}

pub fn casualty_warning(index: Size, toll: Headcount) -> Text {
  "ATTENTION hold {index + 1} has {toll.count.with_noun("rejected return", "rejected returns")} "
    + "to refile, first {toll.first} at {clock_time(toll.deadline)}"
}

pub fn urgent_warning(urgent: Headcount) -> Text {
  "ATTENTION not with the agency yet, and overdue or due within 2 hours: "
    + "{urgent.count.with_noun("return", "returns")}, first {urgent.first} at {clock_time(urgent.deadline)}"
}

pub fn undeliverable_warning(id: Str, obstacle: Obstacle) -> Text {
  "ATTENTION {id} is undeliverable: {why_undeliverable(obstacle)}"
}

pub fn why_undeliverable(obstacle: Obstacle) -> Text {
  match obstacle {
    :answered(status) => "the agency answered {status}"
    :id_in_use => "the agency already has that id"
  }
}

pub fn surge_warning(latest: Tally) -> Text {
  "ATTENTION no feature or pair explains the latest verdicts: {share_rejected(latest)}"
}

pub fn refusal_warning(file: Str, refusal: Refusal) -> Text {
  "ATTENTION {file} line {refusal.line_number} is refused: {refusal.reason}"
}

pub fn unreadable_warning(name: Str) -> Text {
  "ATTENTION {name} is refused: it isn't a file that can be read"
}

pub fn stuck_warning(name: Str) -> Text { "ATTENTION {name} is a folder that can't be moved away" }

pub fn changed_warning(path: Str) -> Text {
  "ATTENTION {path} changed after it was read, so submit it again"
}

pub fn withdrawal_warning(why_refused: Str) -> Text { "ATTENTION {why_refused}" }

pub fn failure_warning(job: Str, problem: Str) -> Text {
  "ATTENTION can't {job}, and will keep trying: {problem}"
}

pub fn endless_feed_warning(waited: Duration) -> Text {
  "ATTENTION verdicts are still coming after {waited}, so sending starts anyway"
}

fn share_rejected(tally: Tally) -> Text {
  percent = (tally.rejection_rate() * 100.0).to_fixed(0)
  "{tally.rejected} of {tally.size()} rejected ({percent}%)"
}

fn describe_trials(books: Ledger, hold: Hold) -> Text {
  accepted = hold.trials.count(trial => books.stage_of_trial(trial) == Stage.accepted)
  rejected = hold.trials.count(trial => books.stage_of_trial(trial) == Stage.rejected)
  awaiting = hold.trials.size - accepted - rejected
  "{accepted} accepted, {rejected} rejected, {awaiting} awaiting a verdict"
    + " (it takes {hold.grounds.passes_needed} accepted in a row)"
}

// RFC 3339, to the second.
pub fn clock_time(moment: Moment) -> Text { "{time.format(moment)[..19]}Z" }

// Ids, features and reasons come from outside, so they mustn't start a line or steer a terminal.
pub fn printable(lines: [Text]) -> Text {
  lines.map(line => "{printf.replace_control_chars(line)}\n").join("")
}
