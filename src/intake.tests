import json
import ./ledger { Stage }
import ./samples { attempt, dispatch, filing, hear, ledger_with, reject }

test "a new version replaces a waiting return, and is refused once that has been sent" {
  var books = ledger_with([filing("sent"), filing("waiting")])
  dispatch(edit books, ["sent"])
  lines = [filing("sent", "new"), filing("waiting", "new")].map(one => json.encode(one))
  reason = "sent has already been sent, so it can't be changed"
  expect sort_lines(books, lines.join("\n")) == Intake {
    taken: [filing("waiting", "new")],
    replaced: ["waiting"],
    refused: [Refusal { line_number: 1, reason }],
  }

  expect sort_lines(books, json.encode(filing("sent"))) == Intake {}
}

test "an undeliverable return is taken again, changed or not" {
  var books = ledger_with([filing("same"), filing("mended")])
  dispatch(edit books, ["same", "mended"])
  for id in ["same", "mended"] { books.apply(:turned_away_alone(id, 413)) }
  taken: List<Return> = [filing("same"), filing("mended", "new")]
  expect sort_lines(books, taken.map(one => json.encode(one)).join("\n"))
    == Intake { taken, replaced: ["mended"] }
}

test "no line goes unnoticed, whatever it holds" (contents: List<u8>) {
  sorted = sort_lines(Ledger.new(), concat(["\n", contents]))
  lines = contents.split('\n').filter(line => not line.trim().is_empty())
  expect sorted.taken.size + sorted.refused.size == lines.size
}

type Name = sent | waiting | new
type Line = blank | nonsense | unchanged(Name) | changed(Name)

test "each line is taken, refused by its number, or known already" (lines: List<Line>) {
  var books = ledger_with([filing("sent"), filing("waiting")])
  dispatch(edit books, ["sent"])
  var contents = "", named = List<Name>(), taken = List<Return>(), refused = List<Int>()
  for index, line in lines {
    match line {
      :blank => {}
      :nonsense => {
        contents += "nonsense"
        refused.push(index + 1)
      }
      :unchanged(name) | :changed(name) => {
        version = filing(name.name, if line is :changed(_) { "other" } else { "" })
        contents += json.encode(version)
        if named.has(name) or line is :changed(:sent) {
          refused.push(index + 1)
        } else if name is :new or line is :changed(_) {
          taken.push(version)
        }

        named.push(name)
      }
    }

    contents += "\r\n"
  }

  sorted = sort_lines(books, contents)
  expect sorted.taken == taken and sorted.refused.map(one => one.line_number) == refused
}

fn sorted_from(books: Ledger, filings: [Return]) -> Intake {
  sort_lines(books, filings.map(one => json.encode(one)).join("\n"))
}

// Attempt 1 of "a" was rejected, and attempt 2 has reached this stage.
fn second_attempt_at(stage: Stage) -> Ledger {
  var books = Ledger.new()
  reject(edit books, filing("a"))
  books.apply(:received([attempt(2, "a")]))
  if stage is not :waiting | :undeliverable(:id_in_use) { dispatch(edit books, ["a"]) }
  match stage {
    :waiting | :unconfirmed => {}
    :awaiting => books.apply(:confirmed(["a"]))
    :accepted | :rejected => hear(edit books, "a~2", accepted: stage is :accepted)
    :undeliverable(:answered(status)) => books.apply(:turned_away_alone("a", status))
    :undeliverable(:id_in_use) => books.apply(:found_in_use(["a"]))
    :withdrawn(_) => panic("withdraw it from one of the other stages")
  }

  books
}

type Fate = taken | replaces | skipped | refused

// What README.md says becomes of a line about that return.
table fate_of(number: Int, is_changed: Bool, latest: Stage) -> Fate {
  1 | false | _                             => :skipped
  2 | false | :undeliverable(_)             => :taken
  2 | false | _                             => :skipped
  2 | true  | :waiting or :undeliverable(_) => :replaces
  3 | _     | :rejected                     => :taken
  _ | _     | _                             => :refused
}

test "a line for any attempt is taken, skipped or refused, by the stage of the latest" {
  stage = each(
    Stage.waiting,
    :unconfirmed,
    :awaiting,
    :accepted,
    :rejected,
    :undeliverable(:answered(413)),
    :undeliverable(:id_in_use),
  )
  (number, is_changed) = (each(1, 2, 3, 4, Int.max_value()), each(false, true))
  one = attempt(number, "a", if is_changed { "new" } else { "" })
  sorted = sorted_from(second_attempt_at(stage), [one])
  match fate_of(number, is_changed, stage) {
    :taken => expect sorted == Intake { taken: [one] }
    :replaces => expect sorted == Intake { taken: [one], replaced: ["a"] }
    :skipped => expect sorted == Intake {}
    :refused => expect sorted.taken.is_empty() and sorted.refused.size == 1
  }
}

test "a line that's out of turn is told why" {
  (stage, one, reason) = each(
    (Stage.waiting, attempt(2, "b"), "b is new, so it begins at attempt 1"),
    (Stage.awaiting, attempt(3, "a"), "a is at attempt 2, which hasn't been rejected"),
    (
      Stage.rejected,
      attempt(2, "a", "new"),
      "a has already been sent and rejected, so a new version has to be attempt 3",
    ),
  )
  expect sorted_from(second_attempt_at(stage), [one]).refused
    == [Refusal { line_number: 1, reason }]
}

test "a changed line for a return that's sent and not rejected isn't advised to use a new id" {
  books = second_attempt_at(each(Stage.unconfirmed, :awaiting, :accepted))
  expect sorted_from(books, [attempt(2, "a", "new")]).refused
    == [Refusal { line_number: 1, reason: "a has already been sent, so it can't be changed" }]
}

test "a file may repeat a return's past attempts beside its next, but has the next only once" {
  past: List<Return> = [filing("a"), filing("a"), attempt(2, "a")]
  next: List<Return> = [attempt(3, "a"), attempt(3, "a", "other"), attempt(4, "a")]
  sorted = sorted_from(second_attempt_at(:rejected), past + next)
  expect sorted.taken == [attempt(3, "a")] and sorted.refused.map(one => one.line_number) == [5, 6]
}

test "an id at the agency goes to the first return that's taken with it, in one file or two" {
  var books = second_attempt_at(:rejected)
  expect sorted_from(books, [filing("a~2")]).refused.size == 1

  (first, second) = each((attempt(3, "a"), filing("a~3")), (filing("a~3"), attempt(3, "a")))
  reason = "{second.id} would have another return's id at the agency, so it needs a new id"
  expected = Intake { taken: [first], refused: [Refusal { line_number: 2, reason }] }
  expect sorted_from(books, [first, second]) == expected

  books.apply(:received([first]))
  expect sorted_from(books, [first, second]) == Intake { ..expected, taken: [] }
  expect sorted_from(books, [filing("a~2"), filing("a~1"), filing("a~02")]).taken.size == 2
}

test "a line of refile's does nothing once its attempt is known, at any stage" {
  stage = each(
    Stage.waiting,
    :unconfirmed,
    :awaiting,
    :accepted,
    :rejected,
    :undeliverable(:answered(413)),
  )
  stale = json.encode(attempt(each(1, 2), "a", each("", "uncorrected")))
  expect sort_lines(second_attempt_at(stage), stale, is_refiled: true) == Intake {}
}

test "a line for a withdrawn return does nothing if it's unchanged or refile's, or else is refused" {
  var books = second_attempt_at(each(Stage.waiting, :undeliverable(:answered(413)), :rejected))
  books.apply(:withdrawn("a"))
  (number, is_changed) = (each(1, 2, 3, 4), each(false, true))
  one = attempt(number, "a", if is_changed { "new" } else { "" })
  expect sort_lines(books, json.encode(one), is_refiled: true) == Intake {}

  reason = "a has been withdrawn, so it can't be changed or filed again"
  refused: List<Refusal> = if number <= 2 and not is_changed {
    []
  } else {
    [Refusal { line_number: 1, reason }]
  }

  expect sorted_from(books, [one, attempt(2, "a"), filing("b")])
    == Intake { taken: [filing("b")], refused }
}

// A step in the life of one return. A draft's number picks which field is changed, and how.
type Draft = Int where 0 <= it <= 5
type Step = submit(Draft) | turn_away | reject

fn drafted(number: Int, draft: Draft) -> Return {
  var one = attempt(number, "a")
  match draft {
    0 => {}
    1 | 2 => one.document = "{draft}"
    3 => one.features = ["other"]
    4 => one.deadline += 1h
    else => one.send_anyway = true
  }

  one
}

test "whatever is submitted, what waits to go is the last of an attempt's lines to be new" (
  steps: List<Step>,
) {
  var books = Ledger.new(), number = 1, drafts = List<Draft>()
  for step in steps {
    match step {
      :submit(draft) => {
        is_older = drafts.has(draft) and drafts.last() != draft
        drafts.push_unique(draft)
        sorted = sorted_from(books, [drafted(number, draft)])
        books.apply(:received(sorted.taken))
        expect books.entries["a"].filing == drafted(number, drafts[drafts.size - 1])
        expect sorted.refused.map(one => one.reason)
          == List.filled(Int(is_older), "a can't go back to an earlier version")
        if not is_older { expect books.stage_of("a") == :waiting }
      }
      :turn_away => if books.stage_of("a") == :waiting {
        dispatch(edit books, ["a"])
        books.apply(:turned_away_alone("a", 413))
      }
      :reject => if books.stage_of("a") == :waiting {
        reject(edit books, drafted(number, drafts[drafts.size - 1]))
        (number, drafts) = (number + 1, [])
      }
    }
  }
}

test "a replaced version is refused as that wherever it is in its file, until the attempt is sent" {
  var books = ledger_with([filing("a", "first")])
  books.apply(:received([filing("a", "second")]))
  back = Refusal { line_number: 2, reason: "a can't go back to an earlier version" }
  expect sorted_from(books, [filing("a", "third"), filing("a", "first"), filing("b")])
    == Intake { taken: [filing("a", "third"), filing("b")], replaced: ["a"], refused: [back] }

  dispatch(edit books, ["a"])
  expect sorted_from(books, [filing("a", "first")]).refused
    == [Refusal { line_number: 1, reason: "a has already been sent, so it can't be changed" }]
}

test "a line that's refused for going back still counts as its file's line for that attempt" {
  var books = ledger_with([filing("a", "first")])
  books.apply(:received([filing("a", "second")]))
  sorted = sorted_from(books, [filing("a", "first"), filing("a", each("second", "third"))])
  expect sorted.taken.is_empty()
  expect sorted.refused.map(one => one.reason)
    == ["a can't go back to an earlier version", "a is on an earlier line too"]
}

test "a line that's refused leaves its id at the agency free for a later one" {
  sorted = sorted_from(second_attempt_at(:awaiting), [attempt(3, "a"), filing("a~3")])
  expect sorted.taken == [filing("a~3")] and sorted.refused.size == 1
}
