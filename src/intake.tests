import json
import ./samples { dispatch, filing, ledger_with }

test "a new version replaces a waiting return, and is refused once that has been sent" {
  var books = ledger_with([filing("sent"), filing("waiting")])
  dispatch(edit books, ["sent"])
  lines = [filing("sent", "new"), filing("waiting", "new")].map(one => json.encode(one))
  reason = "sent has already been sent, so a new version needs a new id"
  expect sort_lines(books, lines.join("\n")) == Intake {
    taken: [filing("waiting", "new")],
    replaced: ["waiting"],
    refused: [Refusal { line_number: 1, reason }],
  }

  expect sort_lines(books, json.encode(filing("sent"))) == Intake {}
}

test "an undeliverable return is taken again, changed or not" {
  var books = ledger_with([filing("same"), filing("mended")])
  dispatch(edit books, ["same", "mended"])
  for id in ["same", "mended"] { books.apply(:set_aside(id, 413)) }
  taken: List<Return> = [filing("same"), filing("mended", "new")]
  expect sort_lines(books, taken.map(one => json.encode(one)).join("\n"))
    == Intake { taken, replaced: ["mended"] }
}

test "no line goes unnoticed, whatever it holds" (contents: List<u8>) {
  sorted = sort_lines(Ledger.new(), concat(["\n", contents]))
  lines = contents.split('\n').filter(line => not line.trim().is_empty())
  expect sorted.taken.size + sorted.refused.size == lines.size
}

type Name = sent | waiting | new
type Line = blank | nonsense | unchanged(Name) | changed(Name)

test "each line is taken, refused by its number, or known already" (lines: List<Line>) {
  var books = ledger_with([filing("sent"), filing("waiting")])
  dispatch(edit books, ["sent"])
  var contents = "", named = List<Name>(), taken = List<Return>(), refused = List<Int>()
  for index, line in lines {
    match line {
      :blank => {}
      :nonsense => {
        contents += "nonsense"
        refused.push(index + 1)
      }
      :unchanged(name) | :changed(name) => {
        version = filing(name.name, if line is :changed(_) { "other" } else { "" })
        contents += json.encode(version)
        if named.has(name) or line is :changed(:sent) {
          refused.push(index + 1)
        } else if name is :new or line is :changed(_) {
          taken.push(version)
        }

        named.push(name)
      }
    }

    contents += "\r\n"
  }

  sorted = sort_lines(books, contents)
  expect sorted.taken == taken and sorted.refused.map(one => one.line_number) == refused
}
