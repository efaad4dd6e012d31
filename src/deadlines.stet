// Finds the returns that a person has to know about.
import ./headcounts { Headcount, headcount }
import ./ledger { Entry, Ledger, Obstacle }
import ./returns { Id }

pub const usual_margin = 48h
const urgent_margin = 2h

pub data Undeliverable { id: Id, deadline: Moment, obstacle: Obstacle }

// The returns that the agency won't take, earliest deadline first.
pub fn undeliverable(books: Ledger) -> List<Undeliverable> {
  claim every _, entry in books.entries {
    if entry.stage is :undeliverable(obstacle) {
      result.has(Undeliverable { id: entry.filing.id, deadline: entry.filing.deadline, obstacle })
    }
  }

  claim every one in result { books.stage_of(one.id) == :undeliverable(one.obstacle) }

  var found = List<Undeliverable>()
  for _, entry in books.entries {
    if entry.stage is :undeliverable(obstacle) {
      found.push(Undeliverable { id: entry.filing.id, deadline: entry.filing.deadline, obstacle })
    }
  }

  found.sorted_by(one => one.deadline)
}

// The held returns that are due within `margin`, or overdue, earliest deadline first.
pub fn at_risk(books: Ledger, now: Moment, margin: Duration) -> List<Id> {
  claim every id, entry in books.entries {
    result.has(id) == (books.is_held(entry) and entry.filing.deadline <= now + margin)
  }

  var found = List<Id>()
  for _, entry in books.entries {
    invariant every id in found {
      books.entries.get(id) is some(known)
        and books.is_held(known)
        and known.filing.deadline <= now + margin
    }

    if entry.filing.deadline <= now + margin and books.is_held(entry) {
      found.push(entry.filing.id)
    }
  }

  found.sorted_by(id => books.entries[id].filing.deadline)
}

// The return is overdue or due within two hours, isn't known to be with the agency, and is neither
// withdrawn nor held.
pub spec fn is_urgent(books: Ledger, entry: Entry, now: Moment) -> Bool {
  entry.filing.deadline <= now + 2h
    and entry.stage is not :awaiting | :accepted | :rejected | :withdrawn(_)
    and not books.is_held(entry)
}

pub fn urgent(books: Ledger, now: Moment) -> Headcount? {
  claim (result is not none) == any _, entry in books.entries { is_urgent(books, entry, now) }
  claim if result is some(told) {
    told.count == books.entries.values().count(entry => is_urgent(books, entry, now))
      and books.entries.get(told.first) is some(first)
      and is_urgent(books, first, now)
      and first.filing.deadline == told.deadline
      and every _, entry in books.entries {
        if is_urgent(books, entry, now) { told.deadline <= entry.filing.deadline }
      }
  }

  headcount(books, entry => {
    entry.filing.deadline <= now + urgent_margin
      and entry.stage is :waiting | :unconfirmed | :undeliverable(_)
      and not books.is_held(entry)
  })
}

// When a person was last told of urgent returns, if there have been some ever since.
pub type UrgentReminder { pub readonly told_at: Moment? = none }

pub fn UrgentReminder.new() -> UrgentReminder { UrgentReminder {} }

// Returns what to tell a person now: at once when there come to be urgent returns, and then hourly.
pub fn UrgentReminder.take_due(edit self, books: Ledger, now: Moment) -> Headcount? {
  claim if urgent(books, now) is none {
    result is none and @told_at is none
  } else if old @told_at is some(at) and now - 1h < at <= now {
    result is none and @told_at == at
  } else {
    result == urgent(books, now) and @told_at == now
  }

  found = urgent(books, now) else {
    @told_at = none
    return none
  }

  if @told_at is some(at) and now - 1h < at <= now { return none }
  @told_at = now
  found
}

// When a warning was given, and which version of the return and which holds it was about.
pub data HeldWarning { at: Moment, version: Int, holds: List<Int> }

fn warning_for(books: Ledger, entry: Entry, now: Moment) -> HeldWarning {
  HeldWarning { at: now, version: entry.version, holds: books.holds_on(entry) }
}

// Each held return's last warning. This isn't saved, so a crash can repeat a warning but can't
// swallow one.
pub type HeldReminders { pub readonly given: Map<Text, HeldWarning> = Map() }

pub fn HeldReminders.new() -> HeldReminders { HeldReminders {} }

// Whether the return was warned about in the last hour, as it is now and as it's held now.
pub fn HeldReminders.cover(self, books: Ledger, entry: Entry, now: Moment) -> Bool {
  claim result
    == (@given.get(entry.filing.id) is some(last)
      and now - 1h < last.at <= now
      and last.version == entry.version
      and last.holds == books.holds_on(entry))

  last = @given.get(entry.filing.id) else return false
  now - 1h < last.at <= now and last == warning_for(books, entry, last.at)
}

// Returns the returns to warn about now. Each is repeated hourly for as long as it's at risk, and
// at once if it's replaced or its holds change.
pub fn HeldReminders.take_due(edit self, books: Ledger, now: Moment, margin: Duration) -> List<Id> {
  claim every id, entry in books.entries {
    if books.is_held(entry) and entry.filing.deadline <= now + margin {
      result.has(id) or (old self).cover(books, entry, now)
    }
  }

  // A return only counts as warned about if it really was.
  claim every id, last in @given {
    (old @given).get(id) == last or (result.has(id) and last.at == now)
  }

  due = at_risk(books, now, margin).filter(id => not @cover(books, books.entries[id], now))
  for id in due { @given[id] = warning_for(books, books.entries[id], now) }
  due
}
