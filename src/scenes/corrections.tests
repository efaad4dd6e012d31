// Replacing a return that hasn't been sent.
import server/scenarios { Peers, checkpoint, run_command, start_command, wait, write_file }
import ../main { with_machine }
import ./fake_agency { FakeAgency }
import ./spelling { confirmed_all, dispatched, heard, line, received, saved, write_journal }
import ./steps { Name, alarms_in, corrected_since, listed_as, take_without_sending }

with scenarios, Peers = FakeAgency {}

test "a correction that waits beside the original is the version that's filed" {
  with_machine(() => {
    write_file("work/inbox/peak", line("a", "wrong"))
    wait(1m)
    write_file("work/inbox/fix", line("a", "right"))
    since = checkpoint()
    expect run_command("run work --until-done").exit_code == 0
    expect since.outgoing_calls("POST /returns").map(call => call.body.contains("right")) == [true]
  })
}

test "a correction that's submitted while the worker is stopped is read before it sends" {
  with_machine(() => {
    write_file("work/inbox/peak", line("first") + line("a", "wrong"))
    worker = start_command("run work --batch-size 1")
    wait(5s)
    worker.signal(:kill)
    expect listed_as(["queued"]) == ["a"]

    write_file("work/inbox/fix", line("a", "right"))
    wait(1m)
    since = checkpoint()
    expect run_command("run work --until-done").exit_code == 0
    expect since.outgoing_calls("POST /returns").map(call => call.body.contains("right")) == [true]
  })
}

type FileNames = List<u8> where 1 <= it.size <= 4

// Writes a version of return "a" to each file in turn, and returns the last one's feature.
fn write_versions(folder: Str, names: FileNames) -> Text {
  for number, name in names {
    write_file("work/{folder}/{name}", line("a", "version:{number}"))
    wait(1s)
  }

  "version:{names.size - 1}"
}

test "of the versions that wait together, the one written last is filed" (names: FileNames) {
  folder = each("inbox", "reading")  // A crash leaves files in reading/.
  with_machine(() => {
    latest = write_versions(folder, names)
    since = checkpoint()
    expect run_command("run work --until-done").exit_code == 0
    expect since.outgoing_calls("POST /returns").map(call => call.body.contains(latest)) == [true]
  })
}

type Drafts = List<(Name, u8)> where it.size <= 3  // with the hour that each is due

test "a worker's first batch is the most urgent of all that was submitted, as last written" (
  submitted: [Drafts; 3],
) {
  with_machine(() => {
    var latest = Map<Text, (u8, Text)>()
    for at, place in ["inbox/taken", "reading/half-taken", "inbox/new"] {
      var lines = Map<Text, Text>()
      for (name, hour) in submitted[at] {
        due = Moment.from_seconds(1_807_747_200) + 1h * Int(hour)
        lines[name.name] = line(name.name, place, "{due}")
        latest[name.name] = (hour, place)
      }

      write_file("work/{place}", lines.values().join(""))
      if at == 0 { take_without_sending() }
    }

    since = checkpoint()
    _ = start_command("run work --batch-size 1")
    wait(5s)
    expect Peers.filed.size == min(latest.size, 1)
    for id in copy Peers.filed {
      (hour, place) = latest[id]
      expect latest.all((_, other) => hour <= other.0)
      expect since.outgoing_calls("POST /returns")[0].body.contains(place)
    }
  })
}

test "submitting a file again doesn't undo a correction, even after a restart" {
  with_machine(() => {
    for (name, contents) in [("peak", line("R-1", "wrong")), ("fix", line("R-1", "mended"))] {
      write_file("work/inbox/{name}", contents)
      take_without_sending()
    }

    write_file("work/inbox/peak", line("R-1", "wrong") + line("R-2"))
    since = checkpoint()
    run = run_command("run work --until-done")
    expect corrected_since(since) == [true] and Peers.filed == ["R-1", "R-2"]
    expect alarms_in(run.stdout)
      == ["ATTENTION peak line 1 is refused: R-1 can't go back to an earlier version"]
  })
}

test "a return that an earlier release let go back to an old version stays as it was" {
  with_machine(() => {
    (first, second) = (saved("R-1", 2090, "old"), saved("R-1", 2090, "new"))
    write_journal(
      [first, second, first].map(one => received([one]))
        + [dispatched(["R-1"]), confirmed_all(["R-1"]), heard([("R-1", "E1 bad")])]
    )
    expect run_command("refile work --id R-1 --print").stdout
      == `{"id":"R-1","attempt":2,"deadline":"2090-04-15T23:59:59.000Z","features":["old"],`
        + `"document":"<r id=\"R-1\"/>"}`
        + "\n"
  })
}
