// Sorts the lines of a submitted file into returns to take and lines to refuse.
import ./ledger { Ledger, comes_after }
import ./returns { Id, Return }

pub data Refusal { line_number: Int, reason: Text }

pub data Intake {
  taken: List<Return> = [],
  replaced: List<Id> = [],  // those of `taken` that are new versions
  refused: List<Refusal> = [],
}

// An attempt that's already known, and unchanged, is skipped, unless it's undeliverable. So a file
// can safely be submitted again. If the file is `brake refile`'s, a known attempt is always
// skipped, since it may be a person's correction, and so is a withdrawn return.
pub fn sort_lines(books: Ledger, contents: [u8], is_refiled: Bool = false) -> Intake {
  claim if is_refiled {
    every filing in result.taken { books.stage_of(filing.id) is none | some(:rejected) }
  }

  // No correction is undone.
  claim every filing in result.taken {
    if books.entries.get(filing.id) is some(known) and known.stage is :waiting | :undeliverable(_) {
      filing == known.filing or not known.replaced.has(filing)
    }
  }

  // The ledger will keep each return that's called taken, since it's in turn, isn't repeated, and
  // has its id at the agency to itself.
  claim every filing in result.taken { comes_after(books.entries.get(filing.id), filing) }
  claim every filing in result.taken { not books.gives_to_another(filing) }

  claim every i in 0..result.taken.size {
    every j in 0..i {
      result.taken[j].id != result.taken[i].id
        and result.taken[j].name_at_agency() != result.taken[i].name_at_agency()
    }
  }

  var intake = Intake {}, seen = Set<(Text, Int)>(), agency_ids = Set<Text>(), line_number = 0
  for line in (contents.strip_prefix("\u{feff}") else contents).split('\n') {
    invariant every filing in intake.taken {
      seen.has((filing.id, filing.attempt)) and agency_ids.has(filing.name_at_agency())
    }

    line_number += 1
    if line.trim().is_empty() { continue }

    filing = returns.parse(line) catch e {
      intake.refused.push(Refusal { line_number, reason: "{e}" })
      continue
    }

    if is_refiled and books.attempt(filing.id, filing.attempt) is not none { continue }
    if books.superseded.get((filing.id, filing.attempt))?.filing == filing { continue }

    latest = books.entries.get(filing.id)
    if latest is some(known) and known.stage is :withdrawn(_) {
      if not is_refiled and known.filing != filing {
        reason = "{filing.id} has been withdrawn, so it can't be changed or filed again"
        intake.refused.push(Refusal { line_number, reason })
      }

      continue
    }

    is_first = seen.add((filing.id, filing.attempt))
    if latest is some(known) and known.is_undone_by(filing) {
      reason = "{filing.id} can't go back to an earlier version"
      intake.refused.push(Refusal { line_number, reason })
      continue
    }

    if not is_first {
      intake.refused.push(Refusal { line_number, reason: "{filing.id} is on an earlier line too" })
      continue
    }

    if latest is some(known) and known.filing == filing and known.stage is not :undeliverable(_) {
      continue
    }

    if not books.is_in_turn(filing) {
      intake.refused.push(Refusal { line_number, reason: why_out_of_turn(books, filing) })
      continue
    }

    agency_id = filing.agency_id()
    if (books.owner_of(agency_id) is some(owner) and owner != filing.id)
        or not agency_ids.add(agency_id) {
      reason = "{filing.id} would have another return's id at the agency, so it needs a new id"
      intake.refused.push(Refusal { line_number, reason })
      continue
    }

    if latest is some(known) and known.stage.is_replaceable() and known.filing != filing {
      intake.replaced.push(filing.id)
    }

    intake.taken.push(filing)
  }

  intake
}

fn why_out_of_turn(books: Ledger, filing: Return) -> Text {
  id = filing.id
  latest = books.entries.get(id) else return "{id} is new, so it begins at attempt 1"
  number = latest.filing.attempt
  if latest.stage is :rejected {
    "{id} has already been sent and rejected, so a new version has to be attempt {number + 1}"
  } else if filing.attempt == number {
    "{id} has already been sent, so it can't be changed"
  } else {
    "{id} is at attempt {number}, which hasn't been rejected"
  }
}
