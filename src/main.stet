// brake run FOLDER
// brake report FOLDER
import cli
import io
import ./journal
import ./report
import ./wording { printable }
import ./worker

// Files tax returns, and holds back the ones that share what the rejected ones have in common.
type Command =
  | run(folder: cli.File)     // file the returns that arrive in FOLDER/inbox
  | report(folder: cli.File)  // show the returns and the holds

Command is cli.Cli

fn run_worker(folder: Path) -> u8 {
  worker.run(folder)
  0
}

fn print_report(folder: Path) -> u8 {
  io.write_stdout(printable(report.lines(journal.read_ledger(folder))))
  0
}

fn main() -> u8 {
  command = cli.read<Command>("brake") catch e { return cli.report(e) }
  match command {
    :run(folder) => run_worker(folder.path())
    :report(folder) => print_report(folder.path())
  } catch e {
    io.report(1, "brake: {e}")
  }
}
