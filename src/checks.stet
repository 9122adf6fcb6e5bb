// Checks each report against the hours that it read.
import ./hours { File, Hour, Second, Split, is_in_order, nanos_since_1970 }
import ./reports { Report }
import ./scan/root { Tree, is_sorted }
import ./waits { Wait }

// What the user says of the reports: the sources that some of their names read, and how long their
// jobs take.
pub data Plan { reads: Map<Text, Set<Text>> = Map(), takes: Wait = 0 }

pub table Verdict | is_listed: Bool {
  late            | true  // A file came after the marker.
  doubtful        | true  // A file may have come while the job ran.
  partial         | true  // An hour is missing or unmarked.
  unknown         | false  // Some input was purged or couldn't be read, and the rest shows no fault.
  whole           | false
}

pub data Gap { source: Text, start: Second }

// `gaps` are in order of start and source.
pub data Check { report: Report, verdict: Verdict, bytes: Split, gaps: List<Gap> }

// A source that a report reads.
data InputSource { name: Str, hours: [Hour] }

spec fn reads(report: Report, source: Text, plan: Plan) -> Bool {
  not plan.reads.has(report.name) or plan.reads[report.name].has(source)
}

spec fn covers(report: Report, hour: Hour) -> Bool {
  report.start <= hour.start < report.start + report.hours * 3600
}

// The sources that it reads, each once.
spec fn names_read(report: Report, tree: Tree, plan: Plan) -> [Text] {
  claim every name: Text {
    result.has(name) == (tree.sources.has(name) and reads(report, name, plan))
  }

  chosen = plan.reads.get(report.name) else return tree.sources.keys()
  chosen.keys().filter(name => tree.sources.has(name))
}

spec fn hours_of(name: Text, tree: Tree) -> [Hour] { tree.sources.get(name) else [] }

// Every file of the hours that it covers, in one source.
spec fn input_from(report: Report, hours: [Hour]) -> [File] {
  claim every hour in hours {
    every file in reports.seen_in(hour) {
      if covers(report, hour) { result.has(file) }
    }
  }

  hours.filter(hour => covers(report, hour)).flat_map(hour => reports.seen_in(hour))
}

spec fn input_of(report: Report, tree: Tree, plan: Plan) -> [File] {
  names_read(report, tree, plan).flat_map(name => input_from(report, hours_of(name, tree)))
}

spec fn is_before_all(start: Int, hours: [Hour]) -> Bool {
  every hour in hours { start < hour.start }
}

spec fn is_gap(start: Int, hours: [Hour]) -> Bool {
  (not is_before_all(start, hours) and every hour in hours { hour.start != start })
    or any hour in hours {
      hour.start == start and hour.is_fully_read and hour.marker is none
    }
}

// Whether one of the `count` hours from `first` on begins at `start`.
spec fn is_among(start: Int, first: Int, count: Int) -> Bool {
  first <= start < first + count * 3600 and (start - first) % 3600 == 0
}

spec fn is_gap_of(report: Report, gap: Gap, tree: Tree, plan: Plan) -> Bool {
  tree.sources.get(gap.source) is some(hours)
    and reads(report, gap.source, plan)
    and is_among(gap.start, report.start, report.hours)
    and is_gap(gap.start, hours)
}

spec fn has_gap(report: Report, tree: Tree, plan: Plan) -> Bool {
  any source, hours in tree.sources {
    reads(report, source, plan)
      and any number in 0..report.hours { is_gap(report.start + number * 3600, hours) }
  }
}

spec fn is_partly_unseen(report: Report, tree: Tree, plan: Plan) -> Bool {
  tree.has_problem_outside_hours or any source, hours in tree.sources {
    reads(report, source, plan)
      and (is_before_all(report.start, hours)
        or any hour in hours { covers(report, hour) and not hour.is_fully_read })
  }
}

pub spec fn verdict_for(report: Report, tree: Tree, plan: Plan) -> Verdict {
  input = input_of(report, tree, plan)
  if any file in input { reports.is_late(file, report) } { return :late }
  if any file in input { not reports.is_on_time(file, report, plan.takes) } { return :doubtful }
  if has_gap(report, tree, plan) { return :partial }
  if is_partly_unseen(report, tree, plan) { :unknown } else { :whole }
}

// Looks up the sources that --reads names, since there can be thousands of others.
fn sources_of(report: Report, tree: Tree, plan: Plan) -> List<InputSource> {
  spec names = names_read(report, tree, plan)
  claim result.size == names.size
  claim every at, name in names {
    result[at].name == name and identical(result[at].hours, hours_of(name, tree))
  }

  chosen = plan.reads.get(report.name)
    else return tree.sources.map((name, hours) => InputSource { name, hours })
  var sources = List<InputSource>()
  spec var done = 0
  for name in chosen {
    invariant sources.size == chosen.keys()[..done].filter(each => tree.sources.has(each)).size

    spec done += 1
    if tree.sources.get(name) is some(hours) { sources.push(InputSource { name, hours }) }
  }

  sources
}

pub fn check(report: Report, tree: Tree, plan: Plan) -> Check {
  proved require is_sorted(tree)
  spec input = input_of(report, tree, plan)

  claim result.report == report and result.verdict == verdict_for(report, tree, plan)

  claim every gap: Gap { result.gaps.has(gap) == is_gap_of(report, gap, tree, plan) }

  // Every byte of the input is in exactly one of the three parts.
  claim result.bytes.on_time + result.bytes.late + result.bytes.undetermined
    == input.sum(file => file.size)
  claim result.bytes.on_time
    == input.sum(file => if reports.is_on_time(file, report, plan.takes) { file.size } else { 0 })
  claim result.bytes.late
    == input.sum(file => if reports.is_late(file, report) { file.size } else { 0 })

  // A report that may have missed a file is never passed over.
  claim every source, hours in tree.sources {
    every hour in hours {
      every file in hour.files {
        if reads(report, source, plan)
            and covers(report, hour)
            and not reports.is_on_time(file, report, plan.takes) {
          result.verdict.is_listed
        }
      }
    }
  }

  // Nor is one whose job began before one of its hours was there, even an hour with no files.
  claim every source, hours in tree.sources {
    every hour in hours {
      if reads(report, source, plan)
          and covers(report, hour)
          and hour.moved_at_for_reports is some(moved)
          and nanos_since_1970(moved)
            >= nanos_since_1970(report.marker) - plan.takes * 1_000_000_000 {
        result.verdict is :late | :doubtful
      }
    }
  }

  // Nobody is told that a report is whole while one of its hours is missing, unmarked or unread.
  claim every source, hours in tree.sources {
    every number in 0..report.hours {
      start = report.start + number * 3600
      if result.verdict is :whole and reads(report, source, plan) {
        (any hour in hours { hour.start == start }) and every hour in hours {
          if hour.start == start { hour.marker is not none and hour.is_fully_read }
        }
      }
    }
  }

  files = input_files(report, tree, plan)
  prove every source, hours in tree.sources {
    if reads(report, source, plan) {
      every file in input_from(report, hours) { input.has(file) }
    }
  } by {
    prove if reads(report, source, plan) { names_read(report, tree, plan).has(source) }
  }

  gaps = gaps_in(report, tree, plan)

  // This goes by files and not by bytes, since empty files count.
  verdict: Verdict = if files.any(file => report.timing(file, plan.takes) is :late) {
    :late
  } else if files.any(file => report.timing(file, plan.takes) is :undetermined) {
    :doubtful
  } else if not gaps.is_empty() {
    :partial
  } else if has_unseen_input(report, tree, plan) {
    :unknown
  } else {
    :whole
  }

  Check { report, verdict, bytes: report.split(files, plan.takes), gaps }
}

fn input_files(report: Report, tree: Tree, plan: Plan) -> List<File> {
  proved require is_sorted(tree)
  claim identical(result, input_of(report, tree, plan))

  var files = List<File>()
  for source in sources_of(report, tree, plan) {
    files += covered_by(report, source.hours).flat_map(hour => reports.files_in(hour))
  }

  files
}

fn gaps_in(report: Report, tree: Tree, plan: Plan) -> List<Gap> {
  proved require is_sorted(tree)
  claim result.is_empty() == not has_gap(report, tree, plan)
  claim every gap: Gap { result.has(gap) == is_gap_of(report, gap, tree, plan) }

  spec names = names_read(report, tree, plan)
  var gaps = List<Gap>()
  for at, source in sources_of(report, tree, plan) {
    invariant every gap: Gap {
      gaps.has(gap) == (names[..at].has(gap.source) and is_gap_of(report, gap, tree, plan))
    }

    invariant gaps.is_empty() == every name in names[..at] {
      every number in 0..report.hours {
        not is_gap(report.start + number * 3600, hours_of(name, tree))
      }
    }

    gaps += source_gaps(report, source.name, source.hours)
  }

  gaps.sort_by(gap => (gap.start, gap.source[..]))
  gaps
}

fn has_unseen_input(report: Report, tree: Tree, plan: Plan) -> Bool {
  proved require is_sorted(tree)
  claim result == is_partly_unseen(report, tree, plan)

  tree.has_problem_outside_hours
    or sources_of(report, tree, plan).any(
      source => is_purged(source.hours, report.start)
        or covered_by(report, source.hours).any(hour => not hour.is_fully_read)
    )
}

// The rest take one source's hours, in order of time.
fn covered_by(report: Report, hours: [Hour]) -> [Hour] {
  proved require is_in_order(hours)
  claim identical(result, hours.filter(hour => covers(report, hour)))

  between(hours, report.start, report.start + report.hours * 3600)
}

fn source_gaps(report: Report, source: Str, hours: [Hour]) -> List<Gap> {
  proved require is_in_order(hours)
  claim result.is_empty()
    == every number in 0..report.hours { not is_gap(report.start + number * 3600, hours) }
  claim every gap: Gap {
    result.has(gap)
      == (gap.source == source
        and is_among(gap.start, report.start, report.hours)
        and is_gap(gap.start, hours))
  }

  var gaps = List<Gap>()
  for number in 0..report.hours {
    start = report.start + number * 3600
    if has_gap_at(hours, start) { gaps.push(Gap { source, start }) }
  }

  gaps
}

fn has_gap_at(hours: [Hour], start: Int) -> Bool {
  proved require is_in_order(hours)
  claim result == is_gap(start, hours)

  folders = between(hours, start, start + 1)
  if folders.is_empty() { return not is_purged(hours, start) }
  folders.any(hour => hour.verdict() is :unmarked)
}

fn is_purged(hours: [Hour], start: Int) -> Bool {
  proved require is_in_order(hours)
  claim result == is_before_all(start, hours)

  earliest = hours.first() else return true
  start < earliest.start
}

// Searches by halves, since there can be a report for each hour of several years.
fn between(hours: [Hour], from: Int, until: Int) -> [Hour] {
  proved require is_in_order(hours)
  claim identical(result, hours.filter(hour => from <= hour.start < until))

  rest = hours[hours.partition_point(hour => hour.start < from)..]
  rest[..rest.partition_point(hour => hour.start < until)]
}
