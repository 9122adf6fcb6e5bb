// Trees that change while they're surveyed.
import io
import json
import sim
import server/scenarios { CommandResult, start_command }
import ../main {
  change_at, first_hour, first_report, move_at, nanos_at, on_machine, put, survey_with,
}
import ../model

with scenarios

// More than any of these surveys makes.
const most_operations = 130

// Makes the change just before one of the survey's file operations, and has the test run again for
// each of the others. Returns none if the survey ends sooner.
fn survey_during(options: Str, change: concurrent fn(io.Folder) fails io.Error) -> CommandResult? {
  operation = each(1..=most_operations)
  (result, changed) = sim.pause_at_file_operation(
    operation,
    1m,
    () => survey_with("--json {options}"),
    _ => change_at(nanos_at("01T02:00:00"), change),
  )

  if changed is none { return none }
  expect operation < most_operations  // So no operation was left out.
  result
}

fn survey_during_move(from: Str, to: Str, options: Str = "") -> CommandResult? {
  survey_during(options, here => here.rename(from, to, durable: false))
}

test "a late batch that's renamed during the survey doesn't leave its hour whole" {
  on_machine(() => {
    put("01T01:05:00", "data/2027010100/_SUCCESS")
    put("01T01:10:00", "data/2027010100/batch.tmp/a", 7)
    result = survey_during_move("data/2027010100/batch.tmp", "data/2027010100/batch") else return
    verdict = json.decode<model.Answer>(result.stdout).sources[0].hours[0].verdict
    if result.exit_code != 3 {
      expect verdict == "late" and result.exit_code == 1
      return
    }

    // The folder is named, or its file if it had just been listed. It may have been found under its
    // new name as well.
    expect ["batch.tmp", "batch.tmp/a"].any(
      gone => result.stderr == "stragglers: 2027010100/{gone}: it disappeared during the survey\n"
    )
    expect verdict is "unknown" | "late"
  })
}

test "whatever is renamed during the survey, every byte is measured or the output says not" {
  on_machine(() => {
    put("01T00:30:00", "data/tv/20270101/00/a", 1)
    put("01T00:30:00", "data/tv/20270101/00/eu/de/b", 2)
    put("01T01:05:00", "data/tv/20270101/00/_SUCCESS")
    put("01T01:05:00", "data/web/2027010100/c", 3)
    (from, to) = each(
      ("tv", "video"),
      ("tv/20270101", "tv/20270102"),
      ("tv/20270101/00", "tv/20270101/01"),
      ("tv/20270101/00/a", "tv/20270101/00/z"),
      ("tv/20270101/00/eu", "tv/20270101/00/europe"),
      ("tv/20270101/00/eu/de", "tv/20270101/00/eu/at"),
      ("tv/20270101/00/eu/de/b", "tv/20270101/00/eu/de/a"),
    )
    result = survey_during_move("data/{from}", "data/{to}") else return

    // Each hour has 3 bytes.
    hours = json.decode<model.Answer>(result.stdout).sources.flat_map(source => source.hours)
    measured = hours.filter(hour => hour.standing != "partly_read")
    expect measured.all(hour => hour.bytes.on_time + hour.bytes.late + hour.bytes.undetermined == 3)
    expect measured.size == 2 or result.exit_code == 3
  })
}

test "a hidden folder that goes away during the survey is no problem" {
  on_machine(() => {
    for folder in ["data", "data/2027010100"] { put("01T00:30:00", "{folder}/_temporary/a", 1) }
    hidden = each("data/_temporary", "data/2027010100/_temporary")
    result = survey_during_move(hidden, "data/_done") else return
    expect result.exit_code == 0
  })
}

// An hour of 7 bytes that came before its marker and its report's, and an older batch outside ROOT.
fn with_reported_hour(is_marked: Bool = true, scene: fn()) {
  on_machine(() => {
    put("01T00:10:00", "outside/batch/a", 1_000_000)
    for (path, size) in [("a", 1), ("eu/b", 2), ("eu/de/c", 4), ("incoming/_begun", 0)] {
      put("01T00:5{size}:00", "{first_hour}/{path}", size)
    }

    if is_marked { put("01T01:05:00", "{first_hour}/_SUCCESS") }
    put("01T01:10:00", first_report)
    scene()
  })
}

fn hour_and_report(result: CommandResult) -> (model.HourAnswer, model.ReportAnswer) {
  (
    json.decode<model.Answer>(result.stdout).sources[0].hours[0],
    json.decode<model.ReportsAnswer>(result.stdout).reports[0],
  )
}

test "a batch that's moved in during the survey is never on time" {
  with_reported_hour(scene: () => {
    result =
      survey_during_move("outside/batch", "{first_hour}/eu/batch", "--reports out") else return
    (hour, report) = hour_and_report(result)
    expect hour.bytes.on_time <= 7 and report.bytes.on_time <= 7
  })
}

test "a late file that's moved within its hour during the survey leaves nothing whole" {
  with_reported_hour(scene: () => {
    put("01T01:20:00", "{first_hour}/incoming/x", 100)
    result =
      survey_during_move("{first_hour}/incoming/x", "{first_hour}/x", "--reports out") else return
    (hour, report) = hour_and_report(result)
    expect hour.verdict == "late" and report.verdict == "late"
      or result.exit_code == 3 and hour.verdict == "unknown" and report.verdict == "unknown"
  })
}

test "a file that's added during the survey is no problem" {
  with_reported_hour(is_marked: each(false, true), () => {
    path = "{first_hour}/{each("x", "eu/x", ".x.tmp")}"
    result =
      survey_during("--reports out", here => here.save(path, "new", durable: false)) else return
    expect result.stderr == "" and result.exit_code != 3
  })
}

// A path that begins with a slash is in the hour.
fn place(path: Str) -> Text {
  if path.starts_with("/") { "{first_hour}{path}" } else { path }
}

// The survey has to be true of the tree before the move or after it, or else name a problem.
fn expect_true_despite_move(from: Str, to: Str, options: Str) {
  put("01T01:20:00", "{first_hour}/incoming/late/x", 100)
  put("01T01:21:00", "{first_hour}/y", 200)
  before = survey_with("--reports out --json {options}")
  result = survey_during_move(place(from), place(to), "--reports out {options}") else return
  if result.exit_code != 3 {
    expect result == before or result == survey_with("--reports out --json {options}")
    return
  }

  (hour, report) = hour_and_report(result)
  expect hour.standing == "partly_read" and report.verdict != "whole"
  if options.is_empty() { expect hour.bytes.on_time <= 7 and report.bytes.on_time <= 7 }
}

test "whatever moves into or within an hour, at any moment, the survey is true or says not" {
  from = each("outside/batch", "outside/batch/a", "/a", "/y", "/incoming/late", "/incoming/late/x")
  to = each("/new", "/eu/new", "/eu/de/new", "/incoming/new")
  with_reported_hour(scene: () => expect_true_despite_move(from, to, ""))
}

test "the same goes for an unmarked hour, by either time, and if the move replaces a file" {
  with_reported_hour(is_marked: each(false, true), () => {
    expect_true_despite_move("/incoming/late/x", each("/new", "/eu/b"), each("", "--time modified"))
  })
}

// Adds an empty file to the hour every 300us for as long as the survey runs, and makes the move
// along with one of them.
fn survey_busy_hour(move: (Text, Text)? = none, step_of_move: Int = 0) -> CommandResult {
  process = start_command("data --now 2027-01-08T00:30:00Z --reports out --json")
  var step = 0
  while process.wait_for_exit(300us) is none {
    put("01T02:00:00", "{first_hour}/new-{step}")
    if move is some((from, to)) and step == step_of_move {
      move_at(nanos_at("01T02:00:00"), place(from), place(to))
    }

    step += 1
  }

  expect step < most_steps
  CommandResult {
    exit_code: process.exit_code() else panic("it has ended"),
    stdout: process.stdout(),
    stderr: process.stderr(),
  }
}

const most_steps = 100

test "an hour that keeps changing is only a problem if it's marked" {
  is_marked = each(false, true)
  with_reported_hour(is_marked, () => {
    result = survey_busy_hour()
    problem = "stragglers: tv/2027/01/01/00: it kept changing during the survey\n"
    expect (result.exit_code, result.stderr) == if is_marked { (3, problem) } else { (1, "") }
  })
}

test "even then, no move makes a batch on time or hides a late file" {
  with_reported_hour(is_marked: each(false, true), () => {
    put("01T01:20:00", "{first_hour}/incoming/x", 100)
    move: (Text, Text) = each(("outside/batch", "/eu/batch"), ("/incoming/x", "/x"))
    result = survey_busy_hour(move, each(0..most_steps))
    (hour, report) = hour_and_report(result)
    expect hour.bytes.on_time <= 7 and report.bytes.on_time <= 7
    expect report.bytes.late % 1_000_000 == 100 or hour.standing == "partly_read"
  })
}

test "an hour that's moved to where the survey has been is found once, or named" {
  (from, to) = each(
    ("data/tv/later/2027010101", "data/tv/2027010101"),
    ("data/tv/later/2027010101", "data/tv/2027/01/01/01"),
    ("data/tv/later", "data/tv/2027/later"),
    (first_hour, "data/tv/2027/2027010100"),
  )
  with_reported_hour(scene: () => {
    put("01T01:15:00", "data/tv/later/2027010101/_SUCCESS")
    put("01T01:20:00", "data/tv/later/2027010101/x", 100)
    result = survey_during_move(from, to, "--reports out") else return
    hours = json.decode<model.Answer>(result.stdout).sources.flat_map(source => source.hours)
    expect hours.map(hour => (hour.bytes.on_time, hour.bytes.late)).sorted() == [(0, 100), (7, 0)]
      or result.exit_code == 3
  })
}
