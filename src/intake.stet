// Sorts the lines of a submitted file into returns to take and lines to refuse.
import ./ledger { Ledger }
import ./returns { Id, Return }

pub data Refusal { line_number: Int, reason: Text }

pub data Intake {
  taken: List<Return> = [],
  replaced: List<Id> = [],  // those of `taken` that are new versions
  refused: List<Refusal> = [],
}

// A return that's already known, and unchanged, is skipped, unless it's undeliverable. So a file
// can safely be submitted again.
pub fn sort_lines(books: Ledger, contents: [u8]) -> Intake {
  // The ledger will keep each return that's called taken, since it's neither sent nor repeated.
  claim every filing in result.taken {
    books.stage_of(filing.id) is none | some(:waiting | :undeliverable(_))
  }

  claim every i in 0..result.taken.size {
    every j in 0..i { result.taken[j].id != result.taken[i].id }
  }

  var intake = Intake {}, seen = Set<Text>(), line_number = 0
  for line in (contents.strip_prefix("\u{feff}") else contents).split('\n') {
    invariant every filing in intake.taken { seen.has(filing.id) }

    line_number += 1
    if line.trim().is_empty() { continue }

    filing = returns.parse(line) catch e {
      intake.refused.push(Refusal { line_number, reason: "{e}" })
      continue
    }

    if filing.attempt != 1 {
      intake.refused.push(Refusal { line_number, reason: "only a first attempt can be submitted" })
      continue
    }

    if not seen.add(filing.id) {
      intake.refused.push(Refusal { line_number, reason: "{filing.id} is on an earlier line too" })
      continue
    }

    if books.entries.get(filing.id) is some(known) {
      is_changed = known.filing != filing
      if not is_changed and known.stage is not :undeliverable(_) { continue }
      if not known.stage.is_replaceable() {
        reason = "{filing.id} has already been sent, so a new version needs a new id"
        intake.refused.push(Refusal { line_number, reason })
        continue
      }

      if is_changed { intake.replaced.push(filing.id) }
    }

    intake.taken.push(filing)
  }

  intake
}
