// The whole command against the plain model, on generated trees and options.
import json
import time
import server/scenarios { CommandResult, run_command }
import ../main { deny, move_at, on_machine, put_at_nanos }
import ../model

with scenarios

// Generated trees use few times, so that ties, bursts and exact limits are common. Most count from
// their hour's end, and a reload's from 1970.
table When         | seconds: Int | nanos: Int = 0 | is_relative: Bool = true {
  reload           | 700_000      | 0              | false
  during           | -1           | 999_999_999
  reload_goes_on   | 701_800      | 5              | false
  at_end           | 0
  usual_marker     | 300
  just_after       | 300          | 1
  hour_late        | 3600
  day_late         | 86_400
  after_long_pause | 703_601      | 0              | false
}

fn When.nanos_for(self, end: Int) -> Int {
  @seconds * 1_000_000_000 + @nanos + if @is_relative { end } else { 0 }
}

type SmallSize = Int where 0 <= it <= 40
type WholePercent = Int where 1 <= it <= 100
data DrawnHour { marker: When?, first: (SmallSize, When), others: [(SmallSize, When)?; 2] }

// What else may be the matter with an hour. A batch is a subfolder with all but one of its files.
type Oddity = batch(moved: When?, touched: When?) | moved_in(When) | locked_file | locked_folder

table Length  | seconds: Int {
  zero        | 0
  half_hour   | 1800
  just_longer | 1801
  hour        | 3600
  three_days  | 259_200
}

type FewHours = Int where 1 <= it <= 4

// An option that's none is left off the command line.
data DrawnOptions {
  share: WholePercent,
  settle: Length? = none,
  reload_after: Length? = none,
  reload_gap: Length? = none,
  reload_hours: FewHours? = none,
  goes_by_modified: Bool = false,
}

// The survey runs at the start of hour 216, so hour 191 is exactly a day old.
const hour_numbers = [0, 1, 2, 3, 4, 100, 180, 191, 192, 215]

fn DrawnOptions.command_line(self, since: Int? = none) -> Text {
  var line = "data --now 1970-01-10T00:00:00Z --share {@share}"
  if @settle is some(length) { line.add(" --settle {length.seconds}s") }
  if @reload_after is some(length) { line.add(" --reload-after {length.seconds}s") }
  if @reload_gap is some(length) { line.add(" --reload-gap {length.seconds}s") }
  if @reload_hours is some(count) { line.add(" --reload-hours {count}") }
  if @goes_by_modified { line.add(" --time modified") }
  if since is some(second) {
    line.add(" --since {time.Timestamp.of(Moment.from_seconds(second))}")
  }

  line
}

fn DrawnOptions.settings(self, since: Int? = none) -> model.Settings {
  var settings = model.Settings {
    now: 216 * model.hour,
    percent: @share,
    since: since.map(second => second * model.second),
  }

  if @settle is some(length) { settings.settle = length.seconds * model.second }
  if @reload_after is some(length) { settings.reload_after = length.seconds * model.second }
  if @reload_gap is some(length) { settings.reload_gap = length.seconds * model.second }
  if @reload_hours is some(count) { settings.reload_hours = count }
  settings
}

type Change = move(from: Text, to: Text) | write(path: Text, size: Size)

// A folder's times depend on the order of its changes, so they're made in order of time.
fn make_changes(changes: [(Int, Change)]) {
  for (nanos, change) in changes.sorted_by(each => each.0) {
    match change {
      :write(path, size) => put_at_nanos(nanos, "data/{path}", size)
      :move(from, to) => move_at(nanos, "data/{from}", "data/{to}")
    }
  }
}

// Files that are written before the move wait in a hidden folder.
fn changes_for(batch: model.Batch, hour: Str) -> List<(Int, Change)> {
  staging = "_staging"
  var changes = List<(Int, Change)>()
  if batch.moved is some(moved) {
    changes.push((1, :write("{staging}/_begun", 0)))
    changes.push((moved, :move(staging, "{hour}/batch")))
  }

  var files = List<(Text, model.Item)>()
  for at, item in batch.files { files.push(("{at}", item)) }
  if batch.touched is some(time) { files.push(("_SUCCESS", model.Item { size: 0, time })) }
  for (name, item) in files {
    folder = if batch.moved is some(moved) and item.time < moved { staging } else { "{hour}/batch" }
    changes.push((item.time, :write("{folder}/{name}", item.size)))
  }

  changes
}

// The same changes, for an hour that's built in a hidden folder until it's moved in.
fn built_elsewhere(changes: [(Int, Change)], hour: Str, moved: Int) -> List<(Int, Change)> {
  staging = "{hour.cut_last('/').0}/_staging"
  var all: List<(Int, Change)> = [(moved, :move(staging, hour))]
  for (nanos, change) in changes {
    :write(path, size) = change else panic("it has no batch")
    all.push((nanos, :write(if nanos < moved { path.replace(hour, staging) } else { path }, size)))
  }

  all
}

// Puts an hour on the disk, and returns what the model is told of it.
fn write_hour(
  source: Str,
  number: Int,
  drawn: DrawnHour,
  oddity: Oddity?,
  options: DrawnOptions,
) -> model.Folder {
  name = "{source}/1970-01-{(number / 24 + 1).zero_pad(2)}T{(number % 24).zero_pad(2)}"
  end = (number + 1) * model.hour
  var items = (drawn.others.filter_map(other => other) + [drawn.first]).map(
    ((size, when)) => model.Item { size, time: when.nanos_for(end) }
  )
  var batch = model.Batch { files: [], moved: none, touched: none }
  if oddity is some(:batch(moved, touched)) {
    batch = model.Batch {
      files: items.split_off(1),
      moved: moved.map(when => when.nanos_for(end)),
      touched: touched.map(when => when.nanos_for(end)),
    }
  }

  marker = drawn.marker.map(when => when.nanos_for(end))
  var changes: List<(Int, Change)> = [(1, :write("{name}/_begun", 0))]
  changes += changes_for(batch, name)
  for at, item in items { changes.push((item.time, :write("{name}/{at}", item.size))) }
  if marker is some(marked) { changes.push((marked, :write("{name}/_SUCCESS", 0))) }
  if oddity is some(:locked_file) { changes.push((1, :write("{name}/locked", 1))) }
  if oddity is some(:moved_in(when)) {
    changes = built_elsewhere(changes, name, when.nanos_for(end))
  }

  make_changes(changes)

  var folder = model.Folder { name, end, marker, files: items, is_partly_read: false }
  if options.goes_by_modified { folder.files += batch.files } else { folder.add_batch(batch) }
  match oddity {
    some(:locked_file) => {
      deny("data/{name}/locked")
      model.Folder { ..folder, is_partly_read: true }
    }
    some(:locked_folder) => {
      deny("data/{name}")
      model.Folder { ..folder, marker: none, files: [], is_partly_read: true }
    }
    some(:moved_in(when)) => {
      if not options.goes_by_modified { folder.move_in(when.nanos_for(end)) }
      folder
    }
    some(:batch(_, _)) | none => folder
  }
}

// The lines of the text output that someone acts on, with single spaces.
fn advice_in(output: Str) -> List<Text> {
  output.lines().filter_map(line => match line.words().list() {
    ["Source", name] => "source {name}"
    ["Wait", wait, ..] => "wait {time.parse_duration(wait)?.seconds() else -1}"
    ["Warning:", _, _, _, _, "than", limit, ..] => "later than {limit}"
    [folder, ..] if folder.contains("/1970-") => line.words().list().join(" ")
    else => none
  })
}

fn advice_of(source: model.SourceAnswer, options: DrawnOptions) -> List<Text> {
  var lines: List<Text> = ["source {source.name}"]
  if source.recommended is some(row) { lines.push("wait {row.wait_seconds}") }
  if source.settles_too_soon {
    lines.push(if options.settle is none { "later than that," } else { "later than --settle," })
  }

  for hour in source.hours.filter(hour => source.reprocess.has(hour.folder)) {
    bytes = "{hour.bytes.on_time} {hour.bytes.late} {hour.bytes.undetermined}"
    lines.push("{hour.folder} {hour.standing.replace("_", " ")} {hour.verdict} {bytes}")
  }

  lines
}

fn expect_sources_as_modeled(
  options: DrawnOptions,
  sources: [(Text, List<model.Folder>)],
  since: Int? = none,
) {
  expected =
    sources.filter_map(((name, folders)) => model.answer(name, folders, options.settings(since)))
  is_incomplete = sources.any(((_, folders)) => folders.any(folder => folder.is_partly_read))
  if expected.is_empty() {
    refused = run_command(options.command_line(since))
    expect refused.exit_code == 2 and refused.stdout == ""
    return
  }

  is_stale = expected.any(source => not source.reprocess.is_empty())
  exit_code = if is_incomplete { 3 } else if is_stale { 1 } else { 0 }

  as_json = run_command("{options.command_line(since)} --json")
  expect json.decode<model.Answer>(as_json.stdout).sources == expected
  as_text = run_command(options.command_line(since))
  expect advice_in(as_text.stdout) == expected.flat_map(source => advice_of(source, options))
  expect as_json.exit_code == exit_code and as_text.exit_code == exit_code
}

test "matches a plain model" (drawn: [DrawnHour; 10], share: WholePercent) {
  options = DrawnOptions { share }
  on_machine(() => {
    var folders = List<model.Folder>()
    for at, number in hour_numbers {
      folders.push(write_hour("tv", number, drawn[at], none, options))
    }

    expect_sources_as_modeled(options, [("tv", folders)])
    for number in hour_numbers {
      expect_sources_as_modeled(options, [("tv", folders)], since: number * 3600)
    }
  })
}

type HourIndex = Int where 0 <= it < 10
data DrawnSource { hours: [DrawnHour; 10], oddities: [(HourIndex, Oddity)?; 4] }

test "matches it with two sources, odd hours and any options" (
  drawn: [DrawnSource; 2],
  options: DrawnOptions,
  last_earlier: HourIndex,
) {
  on_machine(() => {
    var sources = List<(Text, List<model.Folder>)>()
    for index, name in ["tv", "web/eu"] {
      oddities = Map.of_pairs(drawn[index].oddities.filter_map(each => each))
      var folders = List<model.Folder>()
      for at, number in hour_numbers {
        folders.push(write_hour(name, number, drawn[index].hours[at], oddities.get(at), options))
      }

      sources.push((name, folders))
    }

    expect_sources_as_modeled(options, sources)
    expect_sources_as_modeled(options, sources, since: hour_numbers[last_earlier] * 3600 + 1)
  })
}

// Generated reports cover the second day of 1970, or an hour at one of its ends. Each source begins
// about then, and its hours are punctual but for a few of those.
table Edge | number: Int {
  before   | 23
  first    | 24
  second   | 25
  last     | 47
  after    | 48
}

type OddHour = missing | drawn(DrawnHour, Oddity?) | punctual_but_moved(When)
data DrawnInput { earliest: Edge, odd_hours: [(Edge, OddHour)?; 3] }

// Two names of reports each have the day's, and one for each edge.
data DrawnName { day_marker: When, hour_markers: [When; 5], reads: [Bool; 2] }

fn write_input(source: Str, drawn: DrawnInput, options: DrawnOptions) -> List<model.Folder> {
  punctual = DrawnHour { marker: :usual_marker, first: (1, :during), others: [none, none] }
  odd_hours =
    Map.of_pairs(drawn.odd_hours.filter_map(each => each).map(((edge, odd)) => (edge.number, odd)))
  var folders = List<model.Folder>()
  for number in drawn.earliest.number..=49 {
    (hour, oddity): (DrawnHour, Oddity?) = match odd_hours.get(number) {
      none => (punctual, none)
      some(:drawn(odd, oddity)) => (odd, oddity)
      some(:punctual_but_moved(when)) => (punctual, Oddity.moved_in(when))
      some(:missing) => continue
    }

    folders.push(write_hour(source, number, hour, oddity, options))
  }

  // The hours weren't written in order of time, but a real folder's times only advance.
  put_at_nanos(216 * model.hour, "data/{source}/_ended")
  folders
}

// Returns them in order of start and folder.
fn write_reports(name: Str, drawn: DrawnName, reads: [Text]) -> List<model.Report> {
  var periods: List<(Text, Int, Int, When)> = [("19700102", 24, 24, drawn.day_marker)]
  for at, edge in Edge.all {
    folder = "1970010{edge.number / 24 + 1}/{edge.number % 24}"
    periods.push((folder, edge.number, 1, drawn.hour_markers[at]))
  }

  var reports = List<model.Report>()
  for (folder, first, hours, when) in periods.sorted_by(period => period.1) {
    marker = when.nanos_for((first + hours) * model.hour)
    put_at_nanos(marker, "out/{name}/{folder}/_SUCCESS")
    reports.push(model.Report {
      folder: "{name}/{folder}",
      start: first * model.hour,
      hours,
      marker,
      reads,
    })
  }

  reports
}

test "reports match a plain model, and change nothing that's said of a source" (
  inputs: [DrawnInput; 2],
  names: [DrawnName; 2],
  takes: Length,
  goes_by_modified: Bool,
  first_remaining: Edge,
) {
  options = DrawnOptions { share: 99, goes_by_modified }
  source_names: List<Text> = ["tv", "web/eu"]
  on_machine(() => {
    var sources = List<(Text, List<model.Folder>)>()
    for at, source in source_names {
      sources.push((source, write_input(source, inputs[at], options)))
    }

    var line = "{options.command_line()} --reports out --report-takes {takes.seconds}s"
    var reports = List<model.Report>()
    for at, name in ["ads", "billing"] {
      var reads = List<Text>()
      for index, source in source_names {
        if names[at].reads[index] { reads.push(source) }
      }

      for source in reads { line.add(" --reads {name}:{source}") }
      reports += write_reports(name, names[at], if reads.is_empty() { source_names } else { reads })
    }

    expected =
      reports.map(report => model.report_answer(report, takes.seconds * model.second, sources))
    listed = expected.filter(report => report.verdict is "late" | "doubtful" | "partial")
    is_incomplete = sources.any(((_, folders)) => folders.any(folder => folder.is_partly_read))
    exit_code = if is_incomplete { 3 } else if listed.is_empty() { 0 } else { 1 }

    as_json = run_command("{line} --json")
    expect json.decode<model.ReportsAnswer>(as_json.stdout).reports == expected
    expect json.parse(as_json.stdout).at("sources").json()
      == json.parse(run_command("{options.command_line()} --json").stdout).at("sources").json()

    as_text = run_command(line)
    (about_sources, some(block)) =
      as_text.stdout.cut_text("\nReports: ") else panic("it has the block")
    expect run_command(options.command_line()).stdout.starts_with(about_sources + "\nLeft out")
    expect block.lines()
        .filter(row => row.contains("/1970010"))
        .map(row => row.words().list()[..6].join(" "))
      == listed.map(report => {
        bytes = "{report.bytes.on_time} {report.bytes.late} {report.bytes.undetermined}"
        "{report.folder} {report.verdict} {bytes} {report.gaps.size}"
      })

    expect as_json.exit_code == exit_code and as_text.exit_code == exit_code

    // --since only takes reports away, and leaves the problems and what's left out.
    since = first_remaining.number * 3600
    remaining = reports
      .filter(report => options.settings(since).keeps(report.start + report.hours * model.hour))
      .map(report => model.report_answer(report, takes.seconds * model.second, sources))
    has_work = remaining.any(report => listed.has(report))
    later = run_command("{line} --json --since {time.Timestamp.of(Moment.from_seconds(since))}")
    expect json.decode<model.ReportsAnswer>(later.stdout).reports == remaining
    expect later.exit_code == if is_incomplete { 3 } else if has_work { 1 } else { 0 }
    expect later.stderr == as_json.stderr
    for key in ["left_out", "problems"] {
      expect json.parse(later.stdout).at(key).json() == json.parse(as_json.stdout).at(key).json()
    }

    expect json.parse(later.stdout).at("sources").json()
      == json.parse(run_command("{options.command_line(since)} --json").stdout).at("sources").json()

    // The first reports are of this hour, and no source begins before it.
    first = "1970-01-01T23:00:00Z"
    expect run_command("{line} --since {first}")
      == CommandResult { ..as_text, stdout: "Since {first}.\n\n" + as_text.stdout }
    with_first = run_command("{line} --json --since {first}")
    expect CommandResult {
      ..with_first,
      stdout: with_first.stdout.replace("\"since\":\"{first}\",", ""),
    } == as_json
  })
}
