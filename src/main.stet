// brake report FOLDER
import cli
import io
import ./journal
import ./report
import ./wording { printable }

// Files tax returns, and holds back the ones that share what the rejected ones have in common.
type Command =
  | report(folder: cli.File)  // show the returns and the holds

Command is cli.Cli

fn print_report(folder: Path) -> u8 {
  io.write_stdout(printable(report.lines(journal.read_ledger(folder))))
  0
}

fn main() -> u8 {
  command = cli.read<Command>("brake") catch e { return cli.report(e) }
  match command {
    :report(folder) => print_report(folder.path())
  } catch e {
    io.report(1, "brake: {e}")
  }
}
