// The commands' options.
import cli
import ./deadlines { usual_margin }

pub type BatchSize = u32 where it >= 1
pub type Period = Duration where it > 0s, "has to be more than 0"

pub data Options {
  batch_size: BatchSize = 50,          // the most returns in a batch
  batch_every: Period = 1m,            // the time between batches
  poll_every: Period = 30s,            // how often to ask for verdicts
  trial_every: Period = 15m,           // the least time between a hold's trials
  window: Period = 24h,                // how long a verdict stays evidence for a new hold
  warn_before: Period = usual_margin,  // when to warn of a held return or a casualty
  until_done: Bool,                    // exit once no return is left to send or awaits a verdict
}

pub Options is cli.Cli

pub data ReportOptions {
  warn_before: Period = usual_margin,  // when to warn of a held return or a casualty
}

pub ReportOptions is cli.Cli

pub type HoldNumber = Int where it >= 1

pub data RefileOptions {
  hold: HoldNumber? = none,  // only this hold's casualties
  reason: Text? = none,      // only the returns whose reason begins with this
  id: Text? = none,          // only this return
  print: Bool,               // print the inbox lines, and submit nothing
}
  where hold is not none or reason is not none or id is not none,
    "--hold, --reason or --id is needed"

pub RefileOptions is cli.Cli {
  hold as "--hold N", reason as "--reason TEXT", id as "--id ID"
}

// The first option that's given twice. The library's `reject_repeats` would let a flag through. A
// value can't be mistaken for an option, since one that looks like that has to follow `=` or `--`.
pub fn repeated_in(arguments: [Text]) -> Text? {
  var seen = Set<Text>()
  for argument in arguments {
    if argument == "--" { break }
    (name, _) = argument.cut('=')
    if name.starts_with("--") and not seen.add(name) { return name }
  }

  none
}

expect repeated_in(["--id=a", "--print", "--id", "b"]) == "--id"
expect repeated_in(["w", "--reason=--id", "--id", "w", "--", "--id"]) is none
