// A hold's casualties, and `brake refile`.
import file_details
import io
import server/scenarios {
  CommandResult, Peers, checkpoint, power_loss, read_file, run_command, set_peer_deadline,
  start_command, wait, write_file,
}
import ../ledger { Verdict }
import ../main { with_machine, without_settings }
import ./fake_agency { FakeAgency }
import ./seasons { with_form_x, write_lifted_season }
import ./spelling { line, saved }
import ./steps {
  Tenths, alarms_in, brisk, corrected_since, file_and_reject, inbox_names, listed_as, report_text,
  start_holding, take_without_sending,
}

with scenarios, Peers = FakeAgency {}

const lifted_report = """
  38 returns: 0 queued, 0 held, 0 being sent, 1 awaiting a verdict, 27 accepted, 10 rejected

  hold 1 on form:X: lifted at 2019-04-01T13:00:00Z
    matching returns: 6 of 6 rejected (100%)
    other returns: 1 of 25 rejected (4%)
    commonest reason: E42 bad schema
    trials: 3 accepted, 1 rejected, 0 awaiting a verdict (it takes 3 accepted in a row)

  """

const six_to_refile = "ATTENTION hold 1 has 6 rejected returns to refile, first B5 at"

test "the report warns of a lifted hold's casualties only if one is nearly due" {
  with_machine(() => {
    write_lifted_season(2019)
    expect run_command("report work") == CommandResult {
      exit_code: 3,
      stdout: "{lifted_report}\n{six_to_refile} 2019-04-15T23:59:59Z\n",
    }

    write_lifted_season(2079)
    expect run_command("report work") == CommandResult { stdout: lifted_report }
    expect run_command("report work --warn-before 500000h").exit_code == 3
  })
}

test "the worker warns of casualties at each start and at the lift, and refiles none unasked" {
  set_time_limit(120s)
  (margin, is_near) = each(("48h", false), ("2000h", true))
  with_machine(() => {
    start_holding().signal(:kill)
    warning: Text =
      "ATTENTION hold 1 has 10 rejected returns to refile, first r45 at 2027-04-14T23:15:00Z"
    expected: List<Text> = if is_near { [warning] } else { [] }
    Peers.faulty = ""
    far = "2028-04-15T00:00:00Z"
    write_file("work/inbox/more", ["x", "y", "z"].map(id => line(id, "bad", far)).join(""))
    lifting = run_command("run work {brisk} --warn-before {margin} --until-done")
    (before, some(after)) = lifting.stdout.cut_text(": lifted at") else panic("the trials pass")
    expect alarms_in(before) == expected and alarms_in(after) == expected

    restarted = run_command("run work --warn-before {margin} --until-done")
    expect alarms_in(restarted.stdout) == expected and Peers.filed.size == 53
  })
}

fn refiled_line(id: Str, year: Int, features: Str = with_form_x) -> Text {
  saved(id, year, features).second_attempt().line()
}

test "refile --print shows the chosen returns by deadline and arrival, and submits nothing" {
  with_machine(() => {
    write_lifted_season(2019)
    expect run_command("refile work --hold 1 --print") == CommandResult {
      stdout: refiled_line("B5", 2019)
        + refiled_line("B2", 2019)
        + refiled_line("B4", 2020)
        + refiled_line("B1", 2021)
        + refiled_line("T1", 2022)
        + refiled_line("B3", 2090),
    }

    plain = "form:1040"
    expect run_command("refile work --reason E42 --print") == CommandResult {
      stdout: refiled_line("B5", 2019)
        + refiled_line("B2", 2019)
        + refiled_line("L", 2019)
        + refiled_line("B4", 2020)
        + refiled_line("N", 2020, plain)
        + refiled_line("B1", 2021)
        + refiled_line("T1", 2022)
        + refiled_line("M", 2023, plain)
        + refiled_line("B3", 2090),
    }

    expect run_command("refile work --id G1 --print") == CommandResult {}
    expect inbox_names().is_empty()
  })
}

test "refile submits the rejected returns that meet all of its options, with no agency settings" {
  (options, count) = each(
    ("--id W", "0 returns"),
    ("--id nobody", "0 returns"),
    ("--hold 1 --id L", "0 returns"),
    ("--hold 1 --reason E07", "0 returns"),
    ("--reason schema", "0 returns"),
    ("--hold 1 --id B3", "1 return"),
    ("--hold 1", "6 returns"),
    ("--reason=", "10 returns"),
  )
  without_settings(() => {
    write_lifted_season(2019)
    (shown, printed) = (report_text(), run_command("refile work {options} --print").stdout)
    expect run_command("refile work {options}")
      == CommandResult { stdout: "submitted {count} again\n" }
    expect report_text() == shown
    if printed.is_empty() {
      expect not io.exists("work/inbox")
    } else {
      expect inbox_names().map(name => read_file("work/inbox/{name}") else "") == [printed]
    }
  })
}

test "refile exits with 2 if it isn't told which returns, or the hold doesn't exist" {
  options = each("", "--print", "--hold 2", "--hold 2 --print", "--hold 0", "--hold -1 --id B1")
  with_machine(() => {
    write_lifted_season(2019)
    run = run_command("refile work {options}")
    expect run.exit_code == 2 and run.stdout.is_empty() and run.stderr.contains("hold")
    expect inbox_names().is_empty()
  })
}

test "a running worker files a hold's casualties again, and its trials stay as they were" {
  with_machine(() => {
    write_lifted_season(2019)

    // The journal has read the feed this far.
    Peers.feed = List.filled(2, (Clock.now(), Verdict { id: "L", accepted: false }))
    worker = start_command("run work {brisk}")
    wait(5s)
    for _ in 0..2 {
      expect run_command("refile work --hold 1").stdout == "submitted 6 returns again\n"
    }

    wait(30s)
    expect Peers.filed == ["B5~2", "B2~2", "B4~2", "B1~2", "T1~2", "B3~2"] and Peers.repeats == 0
    expect not worker.stdout().contains("refused")
    expect run_command("report work") == CommandResult {
      stdout: lifted_report.replace("27 accepted, 10 rejected", "33 accepted, 4 rejected"),
    }
  })
}

test "refile doesn't replace a correction, whichever is written or taken first" {
  order = each("fix refile", "refile fix", "fix take refile", "fix crash refile")
  with_machine(() => {
    file_and_reject(["a"])
    for step in order.words() {
      match step {
        "fix" => write_file("work/inbox/fix", line("a", "mended", attempt: 2))
        "take" => take_without_sending()
        "crash" => io.rename("work/inbox/fix", "work/reading/fix")
        else => expect run_command("refile work --id a").exit_code == 0
      }

      wait(1s)
    }

    since = checkpoint()
    run = run_command("run work --until-done")
    expect corrected_since(since) == [true] and alarms_in(run.stdout).is_empty()
  })
}

test "a correction that's in the inbox before a refiled return is taken is the one that's filed" (
  pause: Tenths,
  writing: Tenths,
) {
  is_killed = each(false, true)
  with_machine(() => {
    file_and_reject(["a"])
    since = checkpoint()
    var worker = start_command("run work --batch-every 100ms")
    wait(2050ms)
    expect run_command("refile work --id a").exit_code == 0
    wait(100ms * pause)
    is_in_time = listed_as(["rejected"]) == ["a"]
    var file = io.open_to_write("work/inbox/fix")
    for tenth in 0..writing {
      if is_killed and tenth == writing / 2 {
        worker.signal(:kill)
        worker = start_command("run work --batch-every 100ms")
      }

      file.add("\n")
      wait(100ms)
    }

    file.add(line("a", "mended", attempt: 2))
    wait(5s)
    expect corrected_since(since) == [is_in_time] and Peers.filed == ["a", "a~2"]
    expect worker.stdout().contains("fix line {writing + 1} is refused") == not is_in_time
  })
}

test "neither a busy inbox nor a folder that's stuck there keeps refiled returns back" {
  with_machine(() => {
    file_and_reject(["a"])
    write_file("work/inbox/album/photo", "")
    file_details.chmod("work/inbox/album", 0o555)
    _ = start_command("run work --batch-every 100ms")
    expect run_command("refile work --id a").exit_code == 0
    for i in 0..10 {
      write_file("work/inbox/{i}", line("r{i}"))
      wait(400ms)
    }

    expect Peers.filed.has("a~2")
  })
}

test "--until-done files the refiled returns that a crash left half taken, beside other files" {
  folder = each("inbox", "reading")
  with_machine(() => {
    file_and_reject(["a"])
    expect run_command("refile work --id a").exit_code == 0
    for name in inbox_names() { io.rename("work/inbox/{name}", "work/reading/{name}") }
    write_file("work/{folder}/known", line("a", "bad"))
    expect run_command("run work --until-done").exit_code == 0 and listed_as(["accepted"]) == ["a"]
  })
}

test "whatever fails in refile, it submits all or none, and all if it says so" {
  set_time_limit(120s)
  with_machine(() => {
    file_and_reject(["a", "b"])
    run = simulate(() => run_command("refile work --reason E42"))
    power_loss()
    worker = run_command("run work {brisk} --until-done")
    expect worker.exit_code == 0 and alarms_in(worker.stdout).is_empty()
    refiled = Peers.filed[2..]
    expect refiled == ["a~2", "b~2"] or (refiled.is_empty() and run.exit_code != 0)
  })
}

test "whatever fails while a worker and two refiles run at once, a return is accepted once" {
  set_time_limit(120s)
  with_machine(() => {
    file_and_reject(["a"])
    set_peer_deadline("agency", 5s)
    expect run_command("refile work --id a").exit_code == 0
    command = "run work --batch-every 1s --poll-every 1s --until-done"
    simulate(() => {
      started =
        [command, "refile work --id a", "refile work --reason E"].map(one => start_command(one))
      for process in started { _ = process.wait_for_exit(10m) }
    })

    last = run_command(command)
    expect last.exit_code == 0 and alarms_in(last.stdout).is_empty()
    expect Peers.filed == ["a", "a~2"] and listed_as(["accepted"]) == ["a"]
  })
}
