// These tests run the real main on a simulated machine.
import json
import server/scenarios { CommandResult, read_file, run_command, start_command, wait, write_file }

with scenarios

test "a report needs a folder that a worker has used" {
  scenarios.run(main, autostart: false, files: [("work/journal", "")], () => {
    expect run_command("report work").stdout.starts_with("0 returns: 0 queued")
    expect run_command("report typo")
      == CommandResult { exit_code: 1, stderr: "brake: \"typo/journal\": no such file or folder\n" }
    expect run_command("report").exit_code == 2
  })
}

fn line(id: Str, features: Str = "good", deadline: Str = "2027-04-15T00:00:00Z") -> Text {
  listed = json.encode(features.words().map(word => copy word))
  `{"id":` + json.quote(id) + `,"deadline":"` + deadline + `","features":` + listed + "}\n"
}

fn with_machine(scene: fn()) {
  scenarios.run(main, autostart: false, files: [("work/inbox/.keep", "")], scene)
}

fn report_text() -> Text { run_command("report work").stdout }

test "good lines are taken, and a file with a bad one is set aside and reported" {
  with_machine(() => {
    worker = start_command("run work")
    write_file("work/inbox/one", "\u{feff}" + line("a") + "\r\n" + line("b"))
    write_file("work/inbox/two", line("c") + "nonsense\n" + line("c", "other"))
    write_file("work/inbox/album/photo", "")
    wait(5s)
    expect report_text().starts_with("3 returns")
    expect read_file("work/done/one") is not none and read_file("work/refused/two") is not none
    expect worker.stdout().contains("ATTENTION two line 2 is refused")
    expect worker.stdout().contains("ATTENTION two line 3 is refused: c is on an earlier line too")
    expect worker.stdout().contains("ATTENTION album is refused")
  })
}

test "a file can be submitted again, and both copies are kept" {
  with_machine(() => {
    worker = start_command("run work")
    for _ in 0..2 {
      write_file("work/inbox/one", line("a"))
      wait(5s)
    }

    expect worker.stdout().contains("took 0 returns from one")
    expect read_file("work/done/one") == line("a") and read_file("work/done/one.2") == line("a")
  })
}

test "a file isn't taken while it's growing, or has a temporary name" {
  with_machine(() => {
    _ = start_command("run work")
    write_file("work/inbox/next.tmp", line("later"))
    var contents = ""
    for i in 0..10 {
      contents += line("r{i}")
      write_file("work/inbox/slow", contents)
      wait(500ms)
    }

    expect report_text().starts_with("0 returns")
    wait(3s)
    expect report_text().starts_with("10 returns")
  })
}

test "a second worker refuses to start" {
  with_machine(() => {
    _ = start_command("run work")
    wait(1s)
    second = run_command("run work")
    expect second.exit_code == 1 and second.stderr.contains("another worker is using this folder")
  })
}
