// The state of the work, for a person to read.
import ./casualties { is_casualty, pressing_toll }
import ./deadlines { at_risk, undeliverable, urgent }
import ./ledger { Ledger }
import ./wording {
  casualty_warning, describe_hold, held_warning, summary, undeliverable_warning, urgent_warning,
}

pub data Report { lines: List<Text>, needs_attention: Bool }

pub fn of(books: Ledger, now: Moment, margin: Duration) -> Report {
  claim result.needs_attention == any _, entry in books.entries {
    entry.stage is :undeliverable(_)
      or (entry.stage is not :awaiting | :accepted | :rejected | :withdrawn(_)
        and entry.filing.deadline <= now + if books.is_held(entry) { margin } else { 2h })
      or (entry.filing.deadline <= now + margin
        and any hold in books.holds { is_casualty(entry, hold) })
  }

  claim every id, entry in books.entries {
    if entry.stage is :undeliverable(obstacle) {
      result.lines.has(undeliverable_warning(id, obstacle))
    }
  }

  claim every id, entry in books.entries {
    if books.is_held(entry) and entry.filing.deadline <= now + margin {
      result.lines.has(held_warning(books, id, now))
    }
  }

  claim every index, hold in books.holds {
    if pressing_toll(books, hold, now, margin) is some(toll) {
      result.lines.has(casualty_warning(index, toll))
    }
  }

  claim if urgent(books, now) is some(found) { result.lines.last() == urgent_warning(found) }

  var lines: List<Text> = [summary(books)]
  for index in 0..books.holds.size { lines += [""] + describe_hold(books, index) }

  var warnings = undeliverable(books).map(one => undeliverable_warning(one.id, one.obstacle))
    + at_risk(books, now, margin).map(id => held_warning(books, id, now))
  prove every id, entry in books.entries {
    if entry.stage is :undeliverable(obstacle) { warnings.has(undeliverable_warning(id, obstacle)) }
  }

  prove every id, entry in books.entries {
    if books.is_held(entry) and entry.filing.deadline <= now + margin {
      warnings.has(held_warning(books, id, now))
    }
  }

  spec of_unsent = warnings
  warnings += casualty_warnings(books, now, margin)
  if urgent(books, now) is some(found) { warnings.push(urgent_warning(found)) }
  if not warnings.is_empty() { lines += [""] + warnings }
  prove every line in of_unsent { lines.has(line) }
  Report { lines, needs_attention: not warnings.is_empty() }
}

fn casualty_warnings(books: Ledger, now: Moment, margin: Duration) -> List<Text> {
  claim result.is_empty() == every hold in books.holds {
    every _, entry in books.entries {
      if is_casualty(entry, hold) { entry.filing.deadline > now + margin }
    }
  }

  claim every index, hold in books.holds {
    if pressing_toll(books, hold, now, margin) is some(toll) {
      result.has(casualty_warning(index, toll))
    }
  }

  var warnings = List<Text>()
  for index, hold in books.holds {
    if pressing_toll(books, hold, now, margin) is some(toll) {
      warnings.push(casualty_warning(index, toll))
    }
  }

  warnings
}
