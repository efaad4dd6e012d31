// brake run FOLDER [OPTIONS]
// brake report FOLDER [OPTIONS]
// brake list FOLDER
import cli
import io
import ./agency
import ./couriers
import ./inbox
import ./journal
import ./ledger
import ./listing
import ./options { Options, ReportOptions }
import ./report
import ./wording { printable }
import ./worker

// Returns have one way to the agency, so the claims along it cover all that's sent.
claim never uses couriers.deliver except [worker.Worker.send_batch]
claim never uses network except [couriers.try_delivery, agency.Agency.verdicts_after]
claim never uses couriers.try_delivery except [couriers.deliver_batches]

// The ledger changes only by an event that's in the journal.
claim never uses ledger.Ledger.apply except [worker.Worker.record, journal.replay]
claim never uses journal.Journal.add except [worker.Worker.record]

// A submitted file is put away only by the code that saves its returns first.
claim never uses inbox.Inbox.put_away except [worker.Worker.take_file]

// Files tax returns, and holds back the ones that share what the rejected ones have in common.
type Command =
  | run(folder: cli.File, Options)           // file the returns that arrive in FOLDER/inbox
  | report(folder: cli.File, ReportOptions)  // show the returns and the holds
  | list(folder: cli.File)                   // print each return's state, as a line of JSON

Command is cli.Cli

fn run_worker(folder: Path, chosen: Options) -> u8 {
  service = agency.from_env() catch e { return io.report(2, "brake: {e}") }
  worker.run(folder, service, chosen)
  0
}

// Exits with 3 if a return needs a person, so that a monitor can page someone.
fn print_report(folder: Path, chosen: ReportOptions) -> u8 {
  state = report.of(journal.read_ledger(folder), Clock.now(), chosen.warn_before)
  io.write_stdout(printable(state.lines))
  if state.needs_attention { 3 } else { 0 }
}

fn print_listing(folder: Path) -> u8 {
  io.write_stdout(listing.of(journal.read_ledger(folder)))
  0
}

fn main() -> u8 {
  command = cli.read<Command>("brake") catch e { return cli.report(e) }
  match command {
    :run(folder, chosen) => run_worker(folder.path(), chosen)
    :report(folder, chosen) => print_report(folder.path(), chosen)
    :list(folder) => print_listing(folder.path())
  } catch e {
    io.report(1, "brake: {e}")
  }
}
