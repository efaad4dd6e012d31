// Taking files from the inbox.
import file_details
import io
import sim
import server/scenarios {
  HostProcess, Peers, read_file, run_command, start_command, wait, write_file,
}
import ../main { with_machine }
import ./fake_agency { FakeAgency }
import ./spelling { line }
import ./steps { Tenths, alarms_in, brisk, report_text, steady, submit_season }

with scenarios, Peers = FakeAgency {}

test "good lines are taken, and a file with a bad one is moved to refused/ and reported" {
  with_machine(() => {
    worker = start_command("run work")
    write_file("work/inbox/one", "\u{feff}" + line("a") + "\r\n" + line("b"))
    write_file("work/inbox/two", line("c") + "nonsense\n" + line("c", "other"))
    write_file("work/inbox/album/photo", "")
    wait(5s)
    expect report_text().starts_with("3 returns")
    expect read_file("work/done/one") is not none and read_file("work/refused/two") is not none
    expect worker.stdout().contains("ATTENTION two line 2 is refused")
    expect worker.stdout().contains("ATTENTION two line 3 is refused: c is on an earlier line too")
    expect worker.stdout().contains("ATTENTION album is refused")
  })
}

test "a line with no document is refused, and one with an empty document is filed" {
  with_machine(() => {
    write_file("work/inbox/peak", line("none").replace(`,"document":""`, "") + line("empty"))
    run = run_command("run work --until-done")
    expect Peers.filed == ["empty"]
    expect alarms_in(run.stdout).size == 1
    expect alarms_in(run.stdout)[0].starts_with("ATTENTION peak line 1 is refused")
    expect alarms_in(run.stdout)[0].contains("document")
  })
}

test "a file can be submitted again, and both copies are kept" {
  with_machine(() => {
    worker = start_command("run work")
    for _ in 0..2 {
      write_file("work/inbox/one", line("a"))
      wait(5s)
    }

    expect worker.stdout().contains("took 0 returns from one")
    expect read_file("work/done/one") == line("a") and read_file("work/done/one.2") == line("a")
  })
}

test "a read-only folder in the inbox is reported, and doesn't stop the worker" {
  with_machine(() => {
    write_file("work/inbox/album/photo", "")
    file_details.chmod("work/inbox/album", 0o555)
    submit_season(3)
    run = run_command("run work {brisk} --until-done")
    expect run.exit_code == 0 and Peers.filed.size == 3
    expect run.stdout.count("ATTENTION album") == 1
  })
}

test "whatever its kind and mode, a stray in the inbox is reported once and the rest are filed" {
  set_time_limit(120s)
  (inside, mode) = (each("", "/photo"), each(0..8) * 0o100)
  with_machine(() => {
    write_file("work/inbox/stray{inside}", "nonsense")
    file_details.chmod("work/inbox/stray", mode)
    submit_season(3)
    run = run_command("run work {brisk} --until-done")
    expect run.exit_code == 0 and Peers.filed.size == 3
    expect run.stdout.count("ATTENTION stray") == 1
  })
}

test "a file isn't taken while it's growing, or has a temporary name" {
  with_machine(() => {
    _ = start_command("run work")
    write_file("work/inbox/next.tmp", line("later"))
    var contents = ""
    for i in 0..10 {
      contents += line("r{i}")
      write_file("work/inbox/slow", contents)
      wait(500ms)
    }

    expect report_text().starts_with("0 returns")
    wait(3s)
    expect report_text().starts_with("10 returns")
  })
}

fn changed_warning(path: Str) -> Text {
  "ATTENTION {path} changed after it was read, so submit it again"
}

test "lines that are added to a file after it was read aren't lost in silence" {
  lines = List.filled_by(10, i => line("r{i}"))
  with_machine(() => {
    worker = start_command("run work {steady}")
    var file = io.open_to_write("work/inbox/slow")
    file.add(lines[..5].join(""))
    wait(3s)
    file.add(lines[5..].join(""))
    wait(2s)
    expect alarms_in(worker.stdout()) == [changed_warning("done/slow")]
    wait(10s)
    expect Peers.filed.size == 5

    io.rename("work/done/slow", "work/inbox/slow")
    wait(10s)
    expect Peers.filed.size == 10 and alarms_in(worker.stdout()).size == 1
  })
}

// Either all of the file's returns were taken, or a person was told once where to find it.
fn expect_taken_or_told(worker: HostProcess, count: Int) {
  warnings = alarms_in(worker.stdout()).filter(alarm => not alarm.contains(" is refused"))
  shelf = if read_file("work/refused/slow") is none { "done" } else { "refused" }
  if warnings.is_empty() {
    expect report_text().starts_with("{count} returns")
  } else {
    expect warnings == [changed_warning("{shelf}/slow")]
  }
}

type Pieces = List<(Length, Tenths)> where it.size <= 4  // each with the pause before it
type Length = Int where 0 <= it <= 200

test "however a file's writer pauses, its returns are all taken or a person is told" (
  pieces: Pieces,
) {
  with_machine(() => {
    worker = start_command("run work")
    var file = io.open_to_write("work/inbox/slow"), written = 0
    contents = List.filled_by(13, i => line("r{i}")).join("")
    for (length, pause) in pieces {
      wait(100ms * pause)
      file.add(contents[written..written + length])
      written += length
    }

    file.add(contents[written..])
    wait(3s)
    expect_taken_or_told(worker, 13)
  })
}

test "a line that's added at any point in a file's handling is taken, or a person is told" {
  set_time_limit(120s)
  operation = each(1..=70)
  with_machine(() => {
    write_file("work/inbox/slow", line("a"))
    file = io.open_to_write("work/inbox/slow")
    worker = start_command("run work")
    wait(500ms)
    (_, was_shelved) = sim.pause_at_file_operation(
      operation,
      1m,
      () => wait(10s),
      _ => {
        file.write_at(line("a").size, line("b"))
        read_file("work/done/slow") is not none
      },
    )

    if operation == 70 { expect was_shelved == true }  // So no operation was left out.
    wait(3s)
    expect_taken_or_told(worker, 2)
  })
}

test "a changed file is named once, as it was put away, and only within an hour of that" {
  set_time_limit(120s)
  with_machine(() => {
    write_file("work/refused/early", "")
    write_file("work/inbox/early", "nonsense")
    for name in ["last-moment", "late", "archived"] { write_file("work/inbox/{name}", line(name)) }
    worker = start_command("run work --poll-every 1h")
    wait(5s)
    io.remove("work/done/archived")
    for rewritten in ["NONSENSE", "more nonsense"] {
      write_file("work/refused/early.2", rewritten)
      wait(5s)
    }

    wait(59m + 45s + 900ms)  // They were put away a second after the start.
    write_file("work/done/last-moment", "")
    wait(5s)
    write_file("work/done/late", "")
    wait(5s)
    expect alarms_in(worker.stdout())[1..]
      == [changed_warning("refused/early.2"), changed_warning("done/last-moment")]
  })
}
