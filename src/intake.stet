// Sorts the lines of a submitted file into returns to take and lines to refuse.
import ./ledger { Ledger, comes_after }
import ./returns { Id, Return }

pub data Refusal { line_number: Int, reason: Text }

pub data Intake {
  taken: List<Return> = [],
  replaced: List<Id> = [],  // those of `taken` that are new versions
  refused: List<Refusal> = [],
}

// An attempt that's already known, and unchanged, is skipped, unless it's undeliverable. So a file
// can safely be submitted again. If the file is `brake refile`'s, a known attempt is always
// skipped, since it may be a person's correction, and so is a withdrawn return.
pub fn sort_lines(books: Ledger, contents: [u8], is_refiled: Bool = false) -> Intake {
  claim if is_refiled {
    every filing in result.taken { books.stage_of(filing.id) is none | some(:rejected) }
  }

  // No correction is undone.
  claim every filing in result.taken {
    if books.entries.get(filing.id) is some(known) and known.stage is :waiting | :undeliverable(_) {
      filing == known.filing or not known.replaced.has(filing)
    }
  }

  // The ledger will keep each return that's called taken, since it's in turn, isn't repeated, and
  // has its id at the agency to itself.
  claim every filing in result.taken { comes_after(books.entries.get(filing.id), filing) }
  claim every filing in result.taken { not books.gives_to_another(filing) }

  claim every i in 0..result.taken.size {
    every j in 0..i {
      result.taken[j].id != result.taken[i].id
        and result.taken[j].name_at_agency() != result.taken[i].name_at_agency()
    }
  }

  var intake = Intake {}, seen = Set<(Text, Int)>(), agency_ids = Set<Text>(), line_number = 0
  for line in (contents.strip_prefix("\u{feff}") else contents).split('\n') {
    invariant every filing in intake.taken {
      seen.has((filing.id, filing.attempt)) and agency_ids.has(filing.name_at_agency())
    }

    line_number += 1
    if line.trim().is_empty() { continue }

    filing = returns.parse(line) catch e {
      intake.refused.push(Refusal { line_number, reason: "{e}" })
      continue
    }

    if is_old_news(books, filing, is_refiled) { continue }

    // A line counts as its file's one line for that attempt even if it's then refused. So a file
    // that has two versions never gets the second in because the first was wrong.
    is_repeat = not seen.add((filing.id, filing.attempt))
    match ruling_on(books, filing, is_repeat, agency_ids) {
      :skipped => {}
      :refused(reason) => intake.refused.push(Refusal { line_number, reason })
      :taken(agency_id, is_new_version) => {
        _ = agency_ids.add(agency_id)
        if is_new_version { intake.replaced.push(filing.id) }
        intake.taken.push(filing)
      }
    }
  }

  intake
}

// Such a line does nothing, however often its file has it.
fn is_old_news(books: Ledger, filing: Return, is_refiled: Bool) -> Bool {
  if is_refiled {
    books.attempt(filing.id, filing.attempt) is not none
      or books.stage_of(filing.id) is some(:withdrawn(_))
  } else {
    books.superseded.get((filing.id, filing.attempt))?.filing == filing
  }
}

type Ruling = taken(agency_id: Text, is_new_version: Bool) | skipped | refused(reason: Text)

// The first check that applies decides, and each says why it comes where it does. `is_repeat` means
// that an earlier line of the file was for this attempt, and `agency_ids` belong to those taken.
fn ruling_on(books: Ledger, filing: Return, is_repeat: Bool, agency_ids: Set<Text>) -> Ruling {
  id = filing.id
  latest = books.entries.get(id)
  is_unchanged = latest?.filing == filing

  // This is first since it's final, so mending anything else about the line wouldn't help.
  if latest?.stage is some(:withdrawn(_)) {
    if is_unchanged { return :skipped }
    return :refused("{id} has been withdrawn, so it can't be changed or filed again")
  }

  // This comes before repeats, so that an old version is called that wherever it is in its file.
  if latest is some(known) and known.is_undone_by(filing) {
    return :refused("{id} can't go back to an earlier version")
  }

  // This comes before the skip, or a file's unchanged line could hide that it has two versions.
  if is_repeat { return :refused("{id} is on an earlier line too") }

  // This comes before the turn, since an attempt that has been sent is out of turn.
  if is_unchanged and latest?.stage is not some(:undeliverable(_)) { return :skipped }

  if not books.is_in_turn(filing) { return :refused(why_out_of_turn(books, filing)) }

  // This is last, since a new id is the right advice only if the line is otherwise good.
  agency_id = filing.agency_id()
  if (books.owner_of(agency_id) is some(owner) and owner != id) or agency_ids.has(agency_id) {
    return :refused("{id} would have another return's id at the agency, so it needs a new id")
  }

  :taken(agency_id, latest is some(known) and known.stage.is_replaceable() and not is_unchanged)
}

fn why_out_of_turn(books: Ledger, filing: Return) -> Text {
  id = filing.id
  latest = books.entries.get(id) else return "{id} is new, so it begins at attempt 1"
  number = latest.filing.attempt
  if latest.stage is :rejected {
    "{id} has already been sent and rejected, so a new version has to be attempt {number + 1}"
  } else if filing.attempt == number {
    "{id} has already been sent, so it can't be changed"
  } else {
    "{id} is at attempt {number}, which hasn't been rejected"
  }
}
