import ./hours { Arrival, Stamp }

const daily = Report {
  folder: "d",
  name: "daily",
  start: 0,
  hours: 24,
  marker: Stamp { second: 90_000 },
}

// A marked hour with one byte, which came in good time.
fn hour(number: Int) -> Hour {
  Hour {
    folder: "{number}",
    start: number * 3600,
    marker: Stamp { second: 20 },
    files: [File { size: 1, arrival: Arrival.at(Stamp { second: 10 }) }],
  }
}

fn hours_from(first: Int, but: [Int] = []) -> List<Hour> {
  var hours = List<Hour>()
  for number in first..=24 {
    if not but.has(number) { hours.push(hour(number)) }
  }

  hours
}

fn tree_of(sources: [(Text, List<Hour>)]) -> Tree { Tree { sources: Map.of_pairs(sources) } }

test "a report's input is the hours that it covers, in the sources that it reads" {
  tree = tree_of([("tv", hours_from(-1)), ("web", hours_from(-1)), ("radio", hours_from(-1))])
  hourly = Report { ..daily, name: "hourly", start: 3600, hours: 1 }
  plan = Plan { reads: Map.of_pairs([("daily", Set<Text>.of(["tv", "radio"]))]) }
  expect [daily, hourly].map(report => check(report, tree, plan)) == [
    Check { report: daily, verdict: :whole, bytes: Split { on_time: 48 }, gaps: [] },
    Check { report: hourly, verdict: :whole, bytes: Split { on_time: 3 }, gaps: [] },
  ]
}

test "the verdict is the first that fits, and empty files count" {
  var hours = hours_from(0)
  expect check(daily, tree_of([("tv", hours)]), Plan {}).verdict == :whole
  hours[1].is_fully_read = false
  expect check(daily, tree_of([("tv", hours)]), Plan {}).verdict == :unknown
  hours[2].marker = none
  expect check(daily, tree_of([("tv", hours)]), Plan {}).verdict == :partial
  hours[3].files.push(File { size: 0, arrival: Arrival.at(daily.marker) })
  expect check(daily, tree_of([("tv", hours)]), Plan {}).verdict == :doubtful
  hours[4].files.push(File { size: 0, arrival: Arrival.at(Stamp { ..daily.marker, nanos: 1 }) })
  expect check(daily, tree_of([("tv", hours)]), Plan {}).verdict == :late
}

test "gaps are in order of start and source, and a purged hour isn't one" {
  tree = tree_of([("web", hours_from(2, but: [3, 23])), ("tv", hours_from(0, but: [5, 23, 24]))])
  expect check(daily, tree, Plan {}).gaps.map(gap => "{gap.source} {gap.start / 3600}")
    == ["web 3", "tv 5", "tv 23", "web 23"]
}

test "an hour with several folders is one gap if any of them is unmarked" {
  unmarked = Hour { ..hour(0), marker: none }
  found = check(daily, tree_of([("tv", [unmarked, unmarked] + hours_from(0))]), Plan {})
  expect found.gaps == [Gap { source: "tv", start: 0 }] and found.bytes == Split { on_time: 26 }
}

test "input that was purged or can't be read leaves a report unknown, and makes no gap" {
  unread = Hour { folder: "0", start: 0, is_fully_read: false }
  tree = each(
    tree_of([("tv", hours_from(1))]),
    tree_of([("tv", hours_from(0)), ("web", hours_from(24))]),
    tree_of([("tv", [unread] + hours_from(1))]),
    Tree { ..tree_of([("tv", hours_from(0))]), has_problem_outside_hours: true },
  )
  found = check(daily, tree, Plan {})
  expect found.verdict == :unknown and found.gaps.is_empty()
}
