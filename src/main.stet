// brake run FOLDER [OPTIONS]
// brake report FOLDER
import cli
import io
import ./agency
import ./journal
import ./options { Options }
import ./report
import ./wording { printable }
import ./worker

// Files tax returns, and holds back the ones that share what the rejected ones have in common.
type Command =
  | run(folder: cli.File, Options)  // file the returns that arrive in FOLDER/inbox
  | report(folder: cli.File)        // show the returns and the holds

Command is cli.Cli

fn run_worker(folder: Path, chosen: Options) -> u8 {
  service = agency.from_env() catch e { return io.report(2, "brake: {e}") }
  worker.run(folder, service, chosen)
  0
}

fn print_report(folder: Path) -> u8 {
  io.write_stdout(printable(report.lines(journal.read_ledger(folder))))
  0
}

fn main() -> u8 {
  command = cli.read<Command>("brake") catch e { return cli.report(e) }
  match command {
    :run(folder, chosen) => run_worker(folder.path(), chosen)
    :report(folder) => print_report(folder.path())
  } catch e {
    io.report(1, "brake: {e}")
  }
}
