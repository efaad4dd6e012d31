// Chooses the rejected returns that a person has asked to file again.
import json { Json }
import ./casualties { is_casualty }
import ./ledger { Entry, Ledger }
import ./options { RefileOptions }
import ./returns { Attempt, Feature, Id, Return }

// An inbox line. It has no `send_anyway`, since that was a decision about the last attempt.
pub data Line is Json {
  id: Id,
  attempt: Attempt,
  deadline: Moment,
  features: List<Feature>,
  document: Text,
}

// The next attempt of each chosen return, by deadline and then by arrival.
pub fn next_attempts(books: Ledger, wanted: RefileOptions) -> List<Line> {
  claim every _, entry in books.entries {
    if is_wanted(books, entry, wanted) { result.any(line => line.repeats(entry.filing)) }
  }

  claim every line in result {
    books.entries.get(line.id) is some(entry)
      and is_wanted(books, entry, wanted)
      and line.repeats(entry.filing)
  }

  claim every i in 1..result.size { result[i - 1].deadline <= result[i].deadline }

  var lines = List<Line>()
  for _, entry in books.entries {
    if not is_chosen(books, entry, wanted) { continue }
    last = entry.filing
    lines.push(Line {
      id: last.id,
      attempt: last.attempt + 1,
      deadline: last.deadline,
      features: last.features,
      document: last.document,
    })
  }

  lines.sort_by(line => line.deadline)
  lines
}

pub spec fn Line.repeats(self, last: Return) -> Bool {
  @id == last.id
    and @attempt == last.attempt + 1
    and @deadline == last.deadline
    and @features == last.features
    and @document == last.document
}

// The return is rejected, and meets each of the options that was given.
pub spec fn is_wanted(books: Ledger, entry: Entry, wanted: RefileOptions) -> Bool {
  entry.stage is :rejected
    and (if wanted.id is some(id) { entry.filing.id == id })
    and (if wanted.reason is some(start) { entry.reason.starts_with(start) })
    and (if wanted.hold is some(number) {
      books.holds.get(number - 1) is some(hold) and is_casualty(entry, hold)
    })
}

fn is_chosen(books: Ledger, entry: Entry, wanted: RefileOptions) -> Bool {
  claim result == is_wanted(books, entry, wanted)

  if entry.stage is not :rejected { return false }
  if wanted.id is some(id) and entry.filing.id != id { return false }
  if wanted.reason is some(start) and not entry.reason.starts_with(start) { return false }
  number = wanted.hold else return true
  is_casualty(entry, books.holds[number - 1])
}

pub fn as_file(lines: [Line]) -> Text { lines.map(line => "{json.encode(line)}\n").join("") }
