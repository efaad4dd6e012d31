// The worker. One task owns the ledger and makes every decision.
import io
import tasks
import ./inbox { Inbox }
import ./intake { sort_lines }
import ./journal { Journal }
import ./ledger { Event, Ledger }
import ./wording { clock_time, printable, summary }

const scan_interval = 1s

type Worker { books: Ledger, journal: Journal, inbox: Inbox }

pub fn run(folder: Path) {
  io.make_private_folders(folder)
  (opened, books) = journal.open(folder)
  var worker = Worker { books, journal: opened, inbox: Inbox.open(folder) }
  say([summary(worker.books)])
  loop {
    for name in worker.inbox.scan() { worker.take_file(name) }
    if tasks.sleep(scan_interval) is not :woke { return }
  }
}

// The journal comes first, so the worker never acts on what a crash could make it forget.
fn Worker.record(edit self, take event: Event) {
  @journal.add(event)
  @books.apply(event)
}

fn Worker.take_file(edit self, name: Str) {
  contents = @inbox.read(name) else {
    say(["ATTENTION {name} is refused: it isn't a file that can be read"])
    return @inbox.put_away(name, :refused)
  }

  sorted = sort_lines(@books, contents)
  if not sorted.taken.is_empty() { @record(:received(sorted.taken)) }
  say(
    ["took {sorted.taken.size.with_noun("return", "returns")} from {name}"]
      + sorted.replaced.map(id => "{id} is replaced by its new version")
      + sorted.refused.map(
        line => "ATTENTION {name} line {line.line_number} is refused: {line.reason}"
      )
  )
  @inbox.put_away(name, if sorted.refused.is_empty() { :done } else { :refused })
}

fn say(lines: [Text]) {
  if lines.is_empty() { return }
  now = clock_time(Clock.now())
  io.write_stdout(printable(lines.map(line => "{now} {line}")))
}
