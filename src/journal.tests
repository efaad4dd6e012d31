import system { FakeDisk }
import ./ledger { Batch, TrialPick }
import ./returns { Return }
import ./samples { attempt, filing, start }

with Fs, Disk, FileInfo, FileControl = FakeDisk.new()

fn record(ids: [Str]) {
  var (journal, _) = open(".")
  for id in ids { journal.add(:received([filing(id)])) }
}

fn ids_on_disk() -> Text { read_ledger(".").entries.keys().join(" ") }

test "any return reads back as it was written" (one: Return) {
  var (journal, _) = open(".")
  first = Return { ..one, attempt: 1 }  // Any other is damage, in an empty journal.
  journal.add(:received([first]))
  expect read_ledger(".").entries[one.id].filing == first
}

test "a later attempt of an unknown return is reported as damage" {
  var (journal, _) = open(".")
  journal.add(:received([attempt(2, "a")]))
  expect ids_on_disk() fails Damaged { line_number: 1 }
}

test "any event decodes as it was encoded, and is one line" (event: Event) {
  encoded = json.encode(event)
  expect json.decode<Event>(encoded) == event and not encoded.has('\n')
}

test "an undeliverable return is saved as earlier releases spell it" {
  expect json.encode(Event.turned_away_alone("a", 413)) == `{"set_aside":["a",413]}`
  expect json.encode(Event.found_in_use(["a"])) == `{"found_in_use":["a"]}`
}

test "a deadline that's far off, or finer than a millisecond, is kept exactly" {
  deadline =
    each("9999-12-31T23:59:59-05:00", "0000-01-01T00:00:00+05:00", "2027-04-15T00:00:00.1234567Z")
  one = returns.parse(`{"id":"a","features":[],"document":"","deadline":"` + deadline + `"}`)
  var (journal, _) = open(".")
  journal.add(:received([one]))
  expect read_ledger(".").entries["a"].filing == one
}

test "a record that was cut short is dropped, and the next one follows on" {
  record(["a", "b"])
  size = Fs.files["journal"].size
  lost = each(1..=size / 2)
  Fs.files["journal"].truncate(size - lost)
  expect ids_on_disk() == "a"
  record(["c"])
  expect ids_on_disk() == "a c"
}

test "damage before the end is reported, and nothing is cut" {
  record(["a", "b", "c"])
  size = Fs.files["journal"].size
  Fs.files["journal"][size / 2] ^= 1
  expect record([]) fails Damaged { line_number: 2 }
  expect Fs.files["journal"].size == size
}

test "only one worker can have the journal open" {
  _first = open(".")
  expect record([]) fails InUse {}
}

test "a line that has been removed is reported" {
  var (journal, _) = open(".")
  journal.add(:received([filing("a")]))
  journal.add(:confirmed(["a"]))
  (_, some(rest)) = Fs.files["journal"].cut('\n') else panic("there are two lines")
  Fs.files["journal"] = copy rest
  expect ids_on_disk() fails Damaged { line_number: 1 }
}

test "a whole record that can't be understood is reported, even at the end" {
  record(["a"])
  body = `2 {"unknown":[]}`
  Fs.files["journal"].extend("{checksum(body)} {body}\n")
  expect record([]) fails Damaged { line_number: 2 }
}

// Reading fails at this line, and leaves the file as it is.
fn expect_damage_at(line_number: Int) {
  before = copy Fs.files["journal"]
  expect ids_on_disk() fails Damaged { line_number }
  expect record([]) fails Damaged { line_number }
  expect Fs.files["journal"] == before
}

type Harm = intact | changed_byte(at: u8, to: u8) | carriage_return | zeros

fn harmed(line: [u8], harm: Harm) -> List<u8> {
  var bytes = copy line
  match harm {
    :intact => {}
    :changed_byte(at, to) => bytes[Int(at) % line.size] = to
    :carriage_return => bytes.push('\r')
    :zeros => bytes = List.filled(line.size, u8(0))
  }

  bytes
}

test "damage to a record before the last is reported, whatever became of the later ones" (
  harms: [Harm; 4],
) {
  record(["a", "b", "c", "d"])
  lines = Fs.files["journal"].split('\n').map(line => copy line)
  after = List.filled_by(4, i => harmed(lines[i], harms[i]))
  Fs.files["journal"] = after.flat_map(line => concat([line, "\n"]))
  for i in 0..3 {
    if after[i] != lines[i] { return expect_damage_at(i + 1) }
  }
}

test "a change to any one byte before the last record is reported" {
  record(["a", "b"])
  size = Fs.files["journal"].size
  at = each(0..size / 2)
  Fs.files["journal"][at] ^= 1
  expect_damage_at(1)
}

test "a power cut during a long record loses no other, and the journal opens again" (seed: Int) {
  record(["a"])
  changes = each(0..=14)
  Disk.power_loss_after = changes
  record(["b".repeat(3000)]) catch _ {
    expect changes < 14  // So no change was left out.
  }

  Disk.restart(seed)
  record(["c"])
  expect ids_on_disk() == "a c" or ids_on_disk() == "a {"b".repeat(3000)} c"
}

test "whatever a whole record says, it's read or else reported as damage" (drawn: Event) {
  // of a known return, for no known hold
  trial = Batch { trials: [TrialPick { id: "a", hold: 0 }] }
  event = each(drawn, Event.dispatched(trial, start))
  record(["a"])
  body = "2 {json.encode(event)}"
  Fs.files["journal"].extend("{checksum(body)} {body}\n")
  ids = ids_on_disk() catch Damaged { line_number: 2 } { return }
  expect ids.starts_with("a")
}

test "a record whose sync failed, but that a later worker reads, outlasts a power cut" (seed: Int) {
  record(["a"])

  // Its writer is killed before it can cut the record off.
  body = "2 {json.encode(Event.withdrawn("a"))}"
  var file = io.open_to_write("journal")
  file.add("{checksum(body)} {body}\n")
  Disk.failing_syncs = 1
  expect file.sync() fails io.Error { .. }
  Disk.lose_added_bytes()

  record(["b"])
  Disk.restart(seed)
  expect ids_on_disk() == "a b" and read_ledger(".").stage_of("a") == :withdrawn(false)
}
