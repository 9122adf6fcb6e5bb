// The command: reads its options, surveys the tree, and prints the results.
import cli
import io
import system
import ./checks
import ./hours { Second, is_earlier, is_stale, remains, timestamp_of }
import ./json_output
import ./reloads
import ./reports
import ./results { Results }
import ./scan/dir { ReportTree }
import ./scan/entries { Convention, TimeField }
import ./scan/root { Tree }
import ./scan/trees { Trees }
import ./survey
import ./text_output
import ./waits { Share, Wait }

// Measures how late files arrive in hourly folders, lists the hours to reprocess, and recommends
// how long to wait.
data Options {
  root: cli.File,
  share: Share = 99,                // the percentage of bytes that the wait should capture
  marker: MarkerName = "_SUCCESS",  // the file that says an hour is finished
  time: TimeField = :changed,       // which of a file's times is its arrival
  // how long an hour takes to get all its stragglers (default: learned, at least 24h)
  settle: WholeSeconds?,
  reload_after: WholeSeconds = 24h,  // how old the hours of a bulk reload are
  reload_hours: HourCount = 3,       // how many such hours make one
  reload_gap: WholeSeconds = 30m,    // the longest pause within one
  now: Moment?,                      // take this as the present, as for a snapshot
  since: Since?,                     // leave out the hours that start before this time
  reports: cli.File?,                // check the reports below this folder against their input
  // the reports with this name read this source (default: all)
  reads: List<NameAndSource>,
  // how long before its report's marker a job began (default: 0s)
  report_takes: WholeSeconds?,
  all_hours: Bool,  // list every hour and report, and not just those to reprocess
  json: Bool,       // print JSON, which lists all that --all-hours does
}
  where reports is not none or (reads.is_empty() and report_takes is none),
    "--reads and --report-takes need --reports"

Options is cli.Cli {
  root as "ROOT",
  share as "--share PERCENT",
  marker as "--marker NAME",
  time as "--time",
  reports as "--reports DIR",
  reads as "--reads NAME:SOURCE"
}

type WholeSeconds = Duration
  where Wait.of(it.seconds()) is not none and it == it.seconds() * 1s,
    "has to be whole seconds, from 0 to 12,000 years"

type Since = Moment where Second.of(it.seconds()) is not none, "has to be in the years 0 to 9999"

type HourCount = Int where it >= 1

type NameAndSource = Text where it.has(':'), "has to be NAME:SOURCE"

type MarkerName = Text
  where not it.is_empty() and not it.has('/') and it != "." and it != "..",
    "has to be a file's name"

table Outcome   | exit_code: u8 {
  nothing_to_do | 0
  work_to_redo  | 1
  failed        | 2
  incomplete    | 3
}

spec fn exit_code_for(
  tree: Tree,
  report_tree: ReportTree?,
  plan: checks.Plan,
  since: Second?,
) -> Int {
  if tree.remarks.problems.size > 0 { return 3 }
  if report_tree is some(found) {
    if found.remarks.problems.size > 0 { return 3 }
    return Int(any report in found.reports {
      reports.covers_remaining(report, since)
        and checks.verdict_for(report, tree, plan) is :late | :doubtful | :partial
    })
  }

  if any _, hours in tree.sources {
    any hour in hours { remains(hour.start, since) and is_stale(hour) }
  } {
    1
  } else {
    0
  }
}

fn outcome_of(results: Results) -> Outcome {
  if not results.problems.is_empty() { return :incomplete }
  has_work = match results.checks {
    some(checked) => checked.any(check => check.verdict.is_listed)
    none => results.sources.any(source => not source.to_reprocess().is_empty())
  }

  if has_work { :work_to_redo } else { :nothing_to_do }
}

fn Options.rules(self, now: Second) -> survey.Rules {
  // So without --since, the claims about what remains are about everything.
  claim (result.since is none) == (@since is none)

  survey.Rules {
    now,
    since: @since.map(moment => moment.seconds()),
    share: @share,
    settle: @settle.map(length => length.seconds()),
    reload: reloads.Pattern {
      after: @reload_after.seconds(),
      gap: @reload_gap.seconds(),
      min_hours: @reload_hours,
    },
  }
}

// Why the command can't do what was asked, which makes it exit with 2.
type Refusal { message: Text }

// Names each problem on standard error, even if it then refuses.
fn Options.run_survey(self) -> Results {
  if repeats_reports() { fail Refusal { message: "--reports can only be given once" } }

  // The clock is read first, so that no hour is taken to be older than it was when it was read.
  now = Second.of((@now else Clock.now()).seconds())
    else fail Refusal { message: "the time is outside the years 0 to 9999" }
  rules = @rules(now)
  trees = @read_trees()
  for problem in trees.problems() { _ = complain(problem.message()) }
  if @lack_of_hours(trees.root, rules.since) is some(refusal) { fail refusal }
  plan = @plan(trees)
  Results.of(trees, rules, plan)
}

// Returns none if there's something to show.
fn Options.lack_of_hours(self, tree: Tree, since: Second?) -> Refusal? {
  has_hour = tree.sources.any((_, hours) => hours.any(hour => not is_earlier(hour.start, since)))
  if has_hour or tree.has_linked_day { return none }
  var message = "{@root.text()} has no hourly folders, such as SOURCE/2027/01/08/05"
  if since is some(second) and not tree.sources.is_empty() {
    message.add(", since {timestamp_of(second)}")
  }

  Refusal { message }
}

// A misspelled name would otherwise leave a report checked against the wrong input.
fn Options.plan(self, trees: Trees) -> checks.Plan {
  claim if @reads.is_empty() { succeeds }

  var plan = checks.Plan { takes: (@report_takes else 0s).seconds() }
  var names = Set<Text>()
  for report in trees.dir?.reports else [] { names.add(report.name) }
  for pair in @reads {
    (name, some(source)) = pair.cut(':') else panic("a NameAndSource has a colon")
    if not names.has(name) {
      fail Refusal { message: "--reads {pair}: no report named {name} was found" }
    }

    if not trees.root.sources.has(source) {
      fail Refusal { message: "--reads {pair}: no source named {source} was found" }
    }

    plan.reads.get_or_insert(name, Set()).add(source)
  }

  plan
}

fn Options.read_trees(self) -> Trees {
  convention = Convention { marker: @marker, time: @time }
  report_tree = @read_reports(convention)
  tree = root.read_tree(@root.path(), convention) catch e { fail Refusal { message: e.unquoted() } }
  Trees { root: tree, dir: report_tree }
}

// Returns none without --reports.
fn Options.read_reports(self, convention: Convention) -> ReportTree? {
  claim (succeeds and result is none) == (@reports is none)

  folder = try @reports
  found = {
    if overlap(folder.path(), @root.path()) {
      fail Refusal {
        message: "{folder.text()} and {@root.text()} are one folder, or one is inside the other",
      }
    }

    dir.read_reports(folder.path(), folder.text(), convention)
  } catch io.Error(e) {
    fail Refusal { message: e.unquoted() }
  }

  if found.reports.is_empty() and found.remarks.problems.is_empty() {
    fail Refusal { message: "{folder.text()} has no reports, such as NAME/2027-01-08/{@marker}" }
  }

  found
}

// Only is_same_file sees through a folder that's mounted in two places.
fn overlap(one: Path, other: Path) -> Bool {
  io.is_same_file(one, other) or io.is_within(one, other) or io.is_within(other, one)
}

// cli.read keeps an option's last value, which would leave the first DIR unchecked. Only an operand
// after `--` can look like an option without being one.
fn repeats_reports() -> Bool {
  words = Env.args()
  end = words.find_where(word => word == "--") else words.size
  words[..end].count(word => word.cut('=').0 == "--reports") > 1
}

fn complain(message: Str) -> u8 {
  io.report(Outcome.failed.exit_code, "stragglers: {system.unquoted_line(message)}")
}

fn main() -> u8 {
  claim never uses files except [files.read]

  // The exit code says what was found in the trees if the output was written, and is 2 if not.
  claim every Options.read_reports(_, _) returned report_tree {
    every root.read_tree(_, _) returned tree {
      every Options.plan(_, _) returned plan {
        every Options.rules(_, _) returned rules {
          result
            == if io.with_stdout returned _ {
              exit_code_for(tree, report_tree, plan, rules.since)
            } else {
              2
            }
        }
      }
    }
  }

  // Once ROOT has been read, only a lack of remaining hours or a wrong --reads holds the output
  // back.
  claim every root.read_tree(_, _) returned tree {
    every Options.rules(_, _) returned rules {
      (Options.plan called)
        == (tree.has_linked_day or any _, hours in tree.sources {
          any hour in hours { remains(hour.start, rules.since) }
        })
    }
  }

  claim (io.with_stdout called) == (Options.plan returned _)

  claim after cli.read<Options>(_, _, _, _, _) returned _ {
    result == 2 or (root.read_tree returned _ and Options.plan returned _)
  }

  // The reports are read first, so that the survey sees all that came before their markers.
  claim before root.read_tree(_, _) { Options.read_reports returned _ }

  // The claims above don't hold just for want of rules.
  claim before root.read_tree(_, _) { Options.rules returned _ }

  options = cli.read<Options>("stragglers") catch e { return cli.report(e) }
  results = options.run_survey() catch e { return complain(e.message) }
  output = if options.json {
    json_output.render(results)
  } else {
    text_output.render(results, options.all_hours)
  }

  io.with_stdout(add => add(output)) catch e { return complain("the report is incomplete: {e}") }
  outcome_of(results).exit_code
}
