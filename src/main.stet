// brake run FOLDER [OPTIONS]
// brake report FOLDER [OPTIONS]
// brake list FOLDER
// brake refile FOLDER OPTIONS
// brake withdraw FOLDER ID
import cli
import io
import system
import ./agency
import ./couriers
import ./inbox
import ./journal
import ./ledger
import ./listing
import ./options { Options, RefileOptions, ReportOptions }
import ./refiling
import ./report
import ./withdrawals
import ./wording { printable }
import ./worker

// Returns have one way to the agency, so the claims along it cover all that's sent.
claim never uses couriers.deliver except [worker.Worker.send_batch]
claim never uses network except [couriers.try_delivery, agency.Agency.verdicts_after]
claim never uses couriers.try_delivery except [couriers.deliver_batches]

// The ledger changes only by an event that's in the journal.
claim never uses ledger.Ledger.apply except [worker.Worker.record, journal.replay]
claim never uses journal.Journal.add except [worker.Worker.record]

// A submitted file is put away only by the code that saves its returns first.
claim never uses inbox.Inbox.put_away except [worker.Worker.take_file]

// Nothing is refiled or withdrawn unasked.
claim never uses inbox.submit_refiled except [refile]
claim never uses inbox.submit_withdrawal except [withdraw]
claim never uses inbox.submit except [inbox.submit_refiled, inbox.submit_withdrawal]

// Files tax returns, and holds back the ones that share what the rejected ones have in common.
type Command =
  | run(folder: cli.File, Options)           // file the returns that arrive in FOLDER/inbox
  | report(folder: cli.File, ReportOptions)  // show the returns and the holds
  | list(folder: cli.File)                   // print each return's state, as a line of JSON
  | refile(folder: cli.File, RefileOptions)  // submit the next attempt of rejected returns
  | withdraw(folder: cli.File, id: Text)     // ask that a return never be sent, or sent again

Command is cli.Cli

fn run_worker(folder: Path, chosen: Options) -> u8 {
  service = agency.from_env() catch e { return io.report(2, "brake: {e}") }
  worker.run(folder, service, chosen)
  0
}

// Exits with 3 if a return needs a person, so that a monitor can page someone.
fn print_report(folder: Path, chosen: ReportOptions) -> u8 {
  state = report.of(journal.read_ledger(folder), Clock.now(), chosen.warn_before)
  io.write_stdout(printable(state.lines))
  if state.needs_attention { 3 } else { 0 }
}

fn print_listing(folder: Path) -> u8 {
  io.write_stdout(listing.of(journal.read_ledger(folder)))
  0
}

// Only the worker writes the journal, so the returns go by way of its inbox.
fn refile(folder: Path, chosen: RefileOptions) -> u8 {
  claim if chosen.print { inbox.submit_refiled never called }

  // A power cut can't take back the rejections that the new attempts follow.
  claim before inbox.submit_refiled(_, _) { io.sync returned _ }

  books = journal.read_ledger(folder)
  if chosen.hold is some(number) and number > books.holds.size {
    return io.report(2, "brake: there's no hold {number}")
  }

  lines = refiling.next_attempts(books, chosen)
  if chosen.print {
    io.write_stdout(refiling.as_file(lines))
    return 0
  }

  if not lines.is_empty() {
    journal.sync(folder)
    inbox.submit_refiled(folder, refiling.as_file(lines))
  }

  io.write_stdout("submitted {lines.size.with_noun("return", "returns")} again\n")
  0
}

fn withdraw(folder: Path, id: Str) -> u8 {
  // It asks only for the return that was named, and only if its state allows that.
  claim before inbox.submit_withdrawal(_, contents) {
    last withdrawals.request_file(named) returned request
      and named == id
      and contents == request
      and last journal.read_ledger returned books
      and books.stage_of(id) is some(:waiting | :undeliverable(_) | :rejected)
  }

  // A power cut can't take back the state that it answers from.
  claim before withdrawals.ruling_on(_, _) { io.sync returned _ }

  books = journal.read_ledger(folder)
  journal.sync(folder)
  answer = match withdrawals.ruling_on(books, id) {
    :refused(message) => return io.report(2, "brake: {system.unquoted_line(message)}")
    :repeated => "{id} is already withdrawn"
    :allowed => {
      inbox.submit_withdrawal(folder, withdrawals.request_file(id))
      "asked to withdraw {id}"
    }
  }

  io.write_stdout(printable([answer]))
  0
}

fn main() -> u8 {
  command = cli.read<Command>("brake") catch e { return cli.report(e) }
  if options.repeated_in(Env.args().map(argument => argument.text())) is some(name) {
    return cli.report(cli.invalid("brake", "{system.unquoted_line(name)} was given twice"))
  }

  match command {
    :run(folder, chosen) => run_worker(folder.path(), chosen)
    :report(folder, chosen) => print_report(folder.path(), chosen)
    :list(folder) => print_listing(folder.path())
    :refile(folder, chosen) => refile(folder.path(), chosen)
    :withdraw(folder, id) => withdraw(folder.path(), id)
  } catch e {
    io.report(1, "brake: {e}")
  }
}
