// The command: reads its options, surveys the tree, and prints the report.
import cli
import io
import system
import ./scan
import ./text_report

// Measures how late files arrive in hourly folders, and lists the hours to reprocess.
data Options {
  root: cli.File,
  marker: MarkerName = "_SUCCESS",  // the file that says an hour is finished
  time: scan.TimeField = :changed,  // which time to go by; use modified on a copy of the tree
}

Options is cli.Cli { root as "ROOT", marker as "--marker NAME", time as "--time" }

type MarkerName = Text
  where not it.is_empty() and not it.has('/') and it != "." and it != "..",
    "has to be a file's name"

table Outcome   | exit_code: u8 {
  nothing_to_do | 0
  reprocess     | 1
  failed        | 2
  incomplete    | 3
}

fn outcome_of(tree: scan.Tree) -> Outcome {
  if not tree.problems.is_empty() { return :incomplete }
  is_stale = tree.sources.any((_, hours) => hours.any(hour => hour.verdict().needs_reprocessing))
  if is_stale { :reprocess } else { :nothing_to_do }
}

fn complain(message: Str) -> u8 {
  io.report(Outcome.failed.exit_code, "stragglers: {system.unquoted_line(message)}")
}

fn main() -> u8 {
  claim never uses files except [files.read]

  options = cli.read<Options>("stragglers") catch e { return cli.report(e) }
  convention = scan.Convention { marker: options.marker, time: options.time }
  tree = scan.read_tree(options.root.path(), convention) catch e { return complain(e.unquoted()) }
  for problem in tree.problems { _ = complain("{problem.path}: {problem.reason}") }
  if tree.sources.is_empty() {
    return complain("{options.root.text()} has no hourly folders, such as SOURCE/2027/01/08/05")
  }

  report = tree.sources.map((_, hours) => text_report.hours_table(hours)).join("\n")
  io.with_stdout(add => add(report)) catch e { return complain("the report is incomplete: {e}") }
  outcome_of(tree).exit_code
}
