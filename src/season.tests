// Plays whole seasons against the rules, to see that together they do their job. A batch of 20
// leaves each minute, verdicts take 10 to 20 minutes, and 4% of all returns are rejected anyway.
import random
import ./ledger { Entry, Ledger, Page, Verdict }
import ./review { next_change }
import ./samples { filing, ledger_with, send, send_batch, start, usual_features }
import ./surges { surge }

data Season { books: Ledger, faulty_sent: Int }

// Returns that match `fault` are rejected if they're sent from minute 20 until minute 300.
fn play(seed: Int, fault: Str) -> Season {
  var rng = random.new(seed), coming = List<(Int, Verdict)>(), faulty_sent = 0
  var books = ledger_with(List.filled_by(3000, i => filing("r{i}", usual_features(edit rng))))
  for minute in 0..700 {
    now = start + 1m * minute
    verdicts = coming.filter_map(((due, verdict)) => if due == minute { verdict } else { none })
    coming.retain(((due, _)) => due > minute)
    if not verdicts.is_empty() {
      books.apply(:heard(Page { verdicts, next: books.feed_position + verdicts.size }, now))
      while next_change(books, now, 24h) is some(change) { books.apply(change) }
    }

    sent = send_batch(edit books, 1m * minute, size: 20)
    for id in sent.words() {
      features = books.entries[id].filing.features
      is_faulty = 20 <= minute < 300 and fault.words().all(word => features.any(one => one == word))
      if is_faulty { faulty_sent += 1 }
      accepted = not is_faulty and rng.below(100) >= 4
      coming.push((minute + 10 + rng.below(11), Verdict { id, accepted }))
    }
  }

  Season { books, faulty_sent }
}

test "a fault is held, most of its returns are spared, and all go once it's repaired" {
  set_time_limit(120s)
  fault = each("edition:2", "edition:1 region:3")
  Season { books, faulty_sent } = play(each(1, 2), fault)
  last = books.holds.last() else panic("nothing was held")
  expect last.grounds.pattern.join(" ") == fault
  expect last.status is :lifted(at, _) and at >= start + 300m

  exposed = books.entries.count(
    (_, entry) => last.grounds.pattern.all(one => entry.filing.features.has(one))
  )
  expect faulty_sent * 3 < exposed
  expect books.outcomes.size == 3000
}

test "a season with no fault has no hold" {
  set_time_limit(120s)
  expect play(1, "nothing").books.holds.is_empty()
}

// A season in which returns arrive office by office, and go in that order unless they're held.
data Offices {
  size: OfficeSize,
  page_size: PageSize,  // Verdicts are heard this many at a time,
  lag: Lag,             // once this many more returns have gone.
  severity: Severity,   // the percentage of faulty returns that are rejected
  noise: Noise,         // and of the others
  seed: Int,
}

type OfficeSize = Int where 10 <= it <= 60
type PageSize = Int where 25 <= it <= 150
type Lag = Int where 0 <= it <= 100
type Severity = Int where 70 <= it <= 100
type Noise = Int where 0 <= it <= 3

// `last_faulty` is the last office from which a faulty return went, and `warned` is the one that
// was going when a person was first told.
data Ending { books: Ledger, last_faulty: Int = 0, warned: Int? = none }

const onset = 24  // the office at which the faults begin

// A return is faulty if it has all the features of any one of `faults`.
fn Offices.play(self, faults: [Text]) -> Ending {
  var rng = random.new(@seed), ending = Ending { books: Ledger.new() }, coming = List<Verdict>()
  for i in 0..144 * @size {
    office = i / @size
    extra = if rng.below(2) == 0 { " form:C" } else { "" }
    features = "form:1040 office:{office} region:{office % 4} edition:{office % 3}{extra}"
    if ending.books.is_held(Entry { filing: filing("any", features) }) { continue }

    is_faulty =
      office >= onset and faults.any(fault => fault.words().all(one => features.words().has(one)))
    if is_faulty { ending.last_faulty = office }
    accepted = rng.below(100) >= if is_faulty { @severity } else { @noise }
    coming += send(edit ending.books, 1, features).map(id => Verdict { id, accepted })
    if coming.size < @page_size + @lag { continue }

    ending.books.apply(:heard(Page { verdicts: coming[..@page_size], next: i }, start))
    coming.remove_range(0, @page_size)
    while next_change(ending.books, start, 24h) is some(change) { ending.books.apply(change) }
    if surge(ending.books, start) is not none { ending.warned = ending.warned else office }
  }

  ending
}

// The office that's going once the verdicts on `count` offices of the fault have all been heard.
// Small ones may have too few rejections for holds of their own, so they're allowed 400 returns.
fn Offices.heard_by(self, count: Int) -> Int {
  onset + max(count, 400 / @size) + (@page_size + @lag).ceil_div(@size)
}

test "however returns arrive office by office, a fault is soon stopped" (offices: Offices) {
  set_time_limit(120s)

  // Each is listed with how often an office has it.
  (faults, one_in) = each(
    ("edition:2", 3),
    ("form:C", 1),
    ("edition:2 form:C", 3),
    ("region:1 form:C", 4),
    ("edition:2,region:0", 4),
  )
  ending = offices.play(faults.split(',').map(fault => copy fault))
  expect ending.last_faulty < offices.heard_by(10 * one_in)
}

test "however returns arrive office by office, a person is told if they're all faulty" (
  offices: Offices,
) {
  set_time_limit(120s)
  expect offices.play(["form:1040"]).warned is some(office) and office < offices.heard_by(10)
}

test "however returns arrive office by office, scattered faulty offices have no common cause" (
  offices: Offices,
) {
  set_time_limit(120s)
  ending = offices.play(List.filled_by(24, i => "office:{onset + 5 * i}"))
  expect not ending.books.holds.any(hold => hold.grounds.is_common_cause)
}
