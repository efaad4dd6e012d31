import system { FakeDisk }
import ./returns { Return }
import ./samples { filing }

with Fs, Disk, FileInfo, FileControl = FakeDisk.new()

fn record(ids: [Str]) {
  var (journal, _) = open(".")
  for id in ids { journal.add(:received([filing(id)])) }
}

fn ids_on_disk() -> Text { read_ledger(".").entries.keys().join(" ") }

test "any return reads back as it was written" (one: Return) {
  var (journal, _) = open(".")
  journal.add(:received([one]))
  expect read_ledger(".").entries[one.id].filing == one
}

test "a record that was cut short is dropped, and the next one follows on" {
  record(["a", "b"])
  size = Fs.files["journal"].size
  lost = each(1..=size / 2)
  Fs.files["journal"].truncate(size - lost)
  expect ids_on_disk() == "a"
  record(["c"])
  expect ids_on_disk() == "a c"
}

test "damage before the end is reported, and nothing is cut" {
  record(["a", "b", "c"])
  size = Fs.files["journal"].size
  Fs.files["journal"][size / 2] ^= 1
  expect record([]) fails Damaged { line_number: 2 }
  expect Fs.files["journal"].size == size
}

test "only one worker can have the journal open" {
  _first = open(".")
  expect record([]) fails InUse {}
}

test "a line that has been removed is reported" {
  var (journal, _) = open(".")
  journal.add(:received([filing("a")]))
  journal.add(:confirmed(["a"]))
  (_, some(rest)) = Fs.files["journal"].cut('\n') else panic("there are two lines")
  Fs.files["journal"] = copy rest
  expect ids_on_disk() fails Damaged { line_number: 1 }
}
