// These tests run the real main on a simulated machine.
import file_details
import io
import json
import time
import server/scenarios { CommandResult, main_host, run_command }
import ./fake_disk { clock_before_write }
import ./model

// Runs the scene on a simulated machine that has the command.
pub fn on_machine(scene: fn()) { scenarios.run(main, autostart: false, scene) }

// Paths begin above both trees, which are data for ROOT and out for DIR. A time such as
// "08T00:30:00" is in January 2027.
pub fn nanos_at(at: Str) -> Int {
  moment = time.parse("2027-01-{at}Z") else panic("that's a time")
  moment.micros() * 1000
}

pub fn put_at_nanos(nanos: Int, path: Str, size: Size = 0) {
  main_host().edit_disk(disk => {
    disk.time = clock_before_write(nanos)
    disk.write_file(path, List.filled(size, u8(0)))
  })
}

pub fn put(at: Str, path: Str, size: Size = 0, nanos: Int = 0) {
  put_at_nanos(nanos_at(at) + nanos, path, size)
}

pub fn put_link(path: Str, target: Path) {
  here: Path = "."
  link = here.inside(path) else panic("it's inside")
  main_host().run_function(() => {
    if path.cut_last('/') is (folder, some(_)) {
      io.Folder.open_to_edit(here).make_folders(folder, durable: false)
    }

    file_details.make_symlink(target, link)
  })
}

pub fn deny(path: Str) { main_host().edit_disk(disk => disk.denied.push(path)) }

// The change shouldn't be durable. A sync would advance the simulated clock, which the fake disk
// adds to later files' times.
pub fn change_at(nanos: Int, change: fn(io.Folder) fails io.Error) {
  main_host().edit_disk(disk => disk.time = nanos)
  main_host().run_function(() => change(io.Folder.open_to_edit(".")))
}

pub fn move_at(nanos: Int, from: Str, to: Str) {
  change_at(nanos, here => here.rename(from, to, durable: false))
}

// Surveys a tree of these files and sizes, which were written in this order in 2027. Unless the
// options have their own --now, that's still in the future.
pub fn expect_output(files: [(Text, Int)], options: Str, expected: CommandResult) {
  on_machine(() => {
    for at, (path, size) in files { put("08T00:00:00", path, size, nanos: at) }
    expect run_command("data --now 2020-02-01T00:00:00Z {options}") == expected
  })
}

pub fn markers_in(folders: [Text]) -> List<(Text, Int)> {
  folders.map(folder => ("{folder}/_SUCCESS", 0))
}

// One source with a whole hour, a late one, a reload and a recent hour, and one that's just begun.
fn with_sample(scene: fn()) {
  on_machine(() => {
    put("01T00:30:00", "data/tv/2027-01-01T00/a", 1000)
    put("01T01:05:00", "data/tv/2027-01-01T00/_SUCCESS")
    put("01T01:30:00", "data/tv/2027-01-01T01/a", 900)
    put("01T02:05:00", "data/tv/2027-01-01T01/_SUCCESS")
    put("01T02:10:00", "data/tv/2027-01-01T01/b", 90)
    put("01T04:00:00", "data/tv/2027-01-01T01/c", 10)
    for n in 2..=4 {
      put("01T0{n + 1}:05:00", "data/tv/2027-01-01T0{n}/_SUCCESS")
      put("05T12:0{n}:00", "data/tv/2027-01-01T0{n}/a", 5000)
    }

    put("08T00:10:00", "data/tv/2027-01-08T00/a", 7000)
    put("08T00:20:00", "data/web/2027/01/08/00/a", 5)
    put("08T00:20:01", "data/web/2027/01/08/00/.a.crc", 1)
    scene()
  })
}

pub fn survey_with(options: Str) -> CommandResult {
  run_command("data --now 2027-01-08T00:30:00Z {options}")
}

test "the report on a small tree" with scenarios {
  expected = """
    Source tv
      Wait 10m1s after each hour ends to capture 99% of the bytes. That would have captured 99.5%.
      Hours: 2 counted, 1 recent, 3 reloaded. An hour counts from 1d after its end.

      Lateness in the counted hours:
        wait  bytes missed   captured
          0s           100   95.0000%  ############################
          1m           100   95.0000%  ############################
          5m           100   95.0000%  ############################
         15m            10   99.5000%  #############################
          1h            10   99.5000%  #############################
        2h1s             0  100.0000%  ##############################

      Bytes in all hours: 1,900 on time, 15,100 late, 7,000 undetermined.
      No marker in 1 hour.

      Bulk reloads, set apart:
        ran from              to                    hours   bytes  oldest            newest
        2027-01-05T12:02:00Z  2027-01-05T12:04:00Z      3  15,000  tv/2027-01-01T02  tv/2027-01-01T04

      Reprocess 4 hours:
        folder            standing  verdict  on time   late  undetermined
        tv/2027-01-01T01  counted   late         900    100             0
        tv/2027-01-01T02  reloaded  late           0  5,000             0
        tv/2027-01-01T03  reloaded  late           0  5,000             0
        tv/2027-01-01T04  reloaded  late           0  5,000             0

    Source web
      No wait is recommended, since no hour that counts has any bytes.
      Hours: 1 recent. An hour counts from 1d after its end.

      Bytes in all hours: 0 on time, 0 late, 5 undetermined.
      No marker in 1 hour.

      No hour was found to need reprocessing.

    Left out as hidden by a leading . or _: 1, such as web/2027/01/08/00/.a.crc

    """
  with_sample(() => {
    expect survey_with("") == CommandResult { exit_code: 1, stdout: expected }
  })
}

test "the same report as JSON" with scenarios {
  with_sample(() => {
    result = survey_with("--json")
    expect result.exit_code == 1
    document = json.parse(result.stdout)
    tv = document.at("sources").item(0)
    expect tv.at("recommended").json() == `{"wait_seconds":601,"captured_bytes":1990}`
    expect tv.at("counted_bytes").int() == 2000
    expect tv.at("profile").item(5).json() == `{"wait_seconds":7201,"captured_bytes":2000}`
    expect tv.at("reprocess").json() == json.encode([1, 2, 3, 4].map(n => "tv/2027-01-01T0{n}"))
    expect tv.at("reloads").item(0).at("last").text() == "2027-01-05T12:04:00Z"
    expect tv.at("hours").item(1).json()
      == `{"folder":"tv/2027-01-01T01","start":"2027-01-01T01:00:00Z","marker":"2027-01-01T02:05:00Z",`
        + `"standing":"counted","verdict":"late","bytes":{"on_time":900,"late":100,"undetermined":0},`
        + `"files":{"on_time":1,"late":2,"undetermined":0}}`
    expect document.at("sources").item(1).at("recommended").json() == "null"
    expect document.at("left_out").json()
      == `[{"reason":"hidden","count":1,"example":"web/2027/01/08/00/.a.crc"}]`
  })
}

test "each option has its effect" with scenarios {
  with_sample(() => {
    expect survey_with("--share 95").stdout.contains("Wait 0s ")
    expect survey_with("--share 99.51").stdout.contains("Wait 2h1s ")
    expect survey_with("--settle 30d").stdout.contains("Hours: 6 recent. An hour counts from 30d ")
    expect survey_with("--settle 2h").stdout.contains("Warning: some files came later")
    expect not survey_with("--settle 2h1s").stdout.contains("Warning")
    for option in ["--reload-hours 4", "--reload-gap 59s", "--reload-after 5d"] {
      expect survey_with(option).stdout.contains("Wait 4d9h2m1s ")
    }

    expect survey_with("--marker DONE").exit_code == 0
    expect survey_with("--all-hours").stdout.contains("tv/2027-01-08T00  recent    unmarked")
  })
}

test "without --now, an hour's age goes by the clock" with scenarios {
  // A test's clock starts just after 09:00 on 2027-03-01.
  on_machine(() => {
    for folder in ["2027-02-28T08", "2027-02-28T09"] { put("01T00:00:00", "data/{folder}/a", 1) }
    hours = json.decode<model.Answer>(run_command("data --json").stdout).sources[0].hours
    expect hours.map(hour => hour.standing) == ["counted", "recent"]
  })
}

test "a value out of range is refused" with scenarios {
  with_sample(() => {
    for option in [
      "--share 0", "--share 100.1", "--settle=-1s", "--settle 1.5s", "--settle 20000y",
      "--reload-hours 0", "--marker a/b",
    ] {
      result = survey_with(option)
      expect result.exit_code == 2 and result.stdout == ""
    }
  })
}

test "what can't be read is named, and the rest is still reported" with scenarios {
  with_sample(() => {
    deny("data/tv/2027-01-01T01")
    result = survey_with("")
    expect result.exit_code == 3
    expect result.stderr == "stragglers: tv/2027-01-01T01: access is denied\n"
    expect result.stdout.contains("Hours: 1 counted, 1 recent, 3 reloaded, 1 partly read.")
    expect result.stdout.ends_with("The survey is incomplete: 1 entry couldn't be measured.\n")
    expect not result.stdout.contains("No marker in 2 hours")  // Its marker just wasn't seen.
    expect json.parse(survey_with("--json").stdout).at("problems").json()
      == `[{"path":"tv/2027-01-01T01","reason":"access is denied"}]`
  })
}

test "with no slow hours, an hour counts from exactly a day after its end" with scenarios {
  stdout = """
    Source tv
      Wait 0s after each hour ends to capture 99% of the bytes. That would have captured 100%.
      Hours: 3 counted, 1 recent. An hour counts from 1d after its end.

      Lateness in the counted hours:
        wait  bytes missed   captured
          0s             0  100.0000%  ##############################

      Bytes in all hours: 0 on time, 0 late, 8 undetermined.
      No marker in 4 hours.

      No hour was found to need reprocessing.

    """
  files: List<(Text, Int)> = [
    ("data/tv/2020/01/07/05/empty", 0),
    ("data/tv/2020/01/07/06/empty", 0),
    ("data/tv/8000/01/01/23/a", 5),
    ("data/tv/8000/01/02/00/a", 3),
  ]
  expect_output(files, "--now 8000-01-03T00:00:00Z", CommandResult { exit_code: 0, stdout })
}

test "a root that's missing or has no hours is refused" with scenarios {
  on_machine(() => {
    put("01T00:00:00", "data/README")
    expect run_command("nowhere")
      == CommandResult { exit_code: 2, stderr: "stragglers: nowhere: no such file or folder\n" }
    expect run_command("data") == CommandResult {
      exit_code: 2,
      stderr: "stragglers: data has no hourly folders, such as SOURCE/2027/01/08/05\n",
    }
  })
}

// The tests from here on are of --reports.
fn day_of_tv() -> List<Text> {
  List.filled_by(24, hour => "data/tv/2020/01/07/{hour.zero_pad(2)}")
}

test "hidden and unmarked folders aren't reports, and one of purged hours is unknown"
    with scenarios {
  stdout = """
    Source tv
      No wait is recommended, since no hour that counts has any bytes.
      Hours: 24 counted. An hour counts from 1d after its end.

      Bytes in all hours: 0 on time, 0 late, 0 undetermined.

      No hour was found to need reprocessing.

    Reports: 1 unknown, 2 whole.

    """
  reports: List<Text> = [
    "out/daily/2020-01-07",
    "out/daily/2020-01-06",
    "out/hourly/2020/01/07/5",
    "out/daily/_temporary/2020-01-08",
  ]
  files = markers_in(day_of_tv() + reports) + [("out/daily/2020-01-08/part-0", 1)]
  expect_output(files, "--reports out", CommandResult { exit_code: 0, stdout })
}

test "--all-hours lists every report, with a day's beside its hours'" with scenarios {
  stdout = """
    Source tv
      No wait is recommended, since no hour that counts has any bytes.
      Hours: 3 counted, 1 recent. An hour counts from 1d after its end.

      Bytes in all hours: 0 on time, 0 late, 0 undetermined.
      No marker in 1 hour.

      No hour was found to need reprocessing.

      Every hour:
        folder            standing  verdict   on time  late  undetermined
        tv/2020/01/07/05  counted   whole           0     0             0
        tv/2020/01/07/06  counted   whole           0     0             0
        tv/2020/01/07/6   recent    unmarked        0     0             0
        tv/2020/01/07/07  counted   whole           0     0             0

    Reports: 2 doubtful, 1 partial, 1 unknown, 1 whole.
      folder         verdict   on time  late  undetermined  gaps  first gap
      2020-01-07     doubtful        0     0             0    17  tv 2020-01-07T06:00:00Z
      2020-01-07/04  unknown         0     0             0     0  -
      2020-01-07/05  whole           0     0             0     0  -
      2020-01-07/06  doubtful        0     0             0     1  tv 2020-01-07T06:00:00Z
      2020-01-07/08  partial         0     0             0     1  tv 2020-01-07T08:00:00Z

    Left out as outside every hour's folder: 1, such as notes.txt

    """
  files = markers_in(["data/tv/2020/01/07/05", "data/tv/2020/01/07/06", "data/tv/2020/01/07/07"])
    + [("data/tv/2020/01/07/6/empty", 0), ("data/notes.txt", 1)]
    + markers_in(["", "/04", "/05", "/06", "/08"].map(hour => "out/2020-01-07{hour}"))
  options = "--reports out --report-takes 1h --all-hours"
  expect_output(files, options, CommandResult { exit_code: 1, stdout })
}

test "--marker names the reports' markers too" with scenarios {
  stdout = """
    Source tv
      No wait is recommended, since no hour that counts has any bytes.
      Hours: 1 counted, 1 recent. An hour counts from 1d after its end.

      Bytes in all hours: 0 on time, 0 late, 5 undetermined.
      No marker in 1 hour.

      No hour was found to need reprocessing.

    Source web
      No wait is recommended, since no hour that counts has any bytes.
      Hours: 1 counted, 1 recent. An hour counts from 1d after its end.

      Bytes in all hours: 0 on time, 0 late, 3 undetermined.
      No marker in 1 hour.

      No hour was found to need reprocessing.

    Reports: 1 doubtful, 1 whole.
      folder                verdict   on time  late  undetermined  gaps  first gap
      hourly/2020-01-07T05  doubtful        0     0             8     2  tv 2020-01-07T05:00:00Z

    """
  files: List<(Text, Int)> = [
    ("data/tv/2020/01/07/05/a", 5),
    ("data/tv/2020/01/07/06/DONE", 0),
    ("data/web/2020010705/a", 3),
    ("data/web/2020010706/DONE", 0),
    ("out/hourly/2020-01-07T05/DONE", 0),
    ("out/hourly/2020-01-07T06/DONE", 0),
    ("out/hourly/2020-01-07T07/_SUCCESS", 0),
  ]
  options = "--reports out --report-takes 1h --marker DONE"
  expect_output(files, options, CommandResult { exit_code: 1, stdout })
}

pub fn expect_refusal(options: Str, reason: Str) {
  on_machine(() => {
    put("07T00:00:00", "data/tv/2020/01/07/05/_SUCCESS")
    put("08T00:00:00", "out/hourly/2020/01/07/05/_SUCCESS")
    put("08T00:00:00", "other/monthly/2020-01/_SUCCESS")
    put("08T00:00:00", "other/daily/2020-01-07/part-0", 1)
    put_link("alias", "data/tv")
    result = run_command("data --now 2020-02-01T00:00:00Z {options}")
    expect result.exit_code == 2 and result.stdout == ""
    expect result.stderr.contains(reason)
  })
}

test "a DIR that's missing or has no reports is refused" with scenarios {
  expect_refusal("--reports nowhere", "nowhere: no such file or folder")
  expect_refusal("--reports other", "other has no reports")
}

test "a DIR that overlaps ROOT is refused, however it's spelled" with scenarios {
  dir = each("data", "./data/", "out/../data/tv", "alias", ".", "out/..")
  expect_refusal("--reports {dir}", "{dir} and data are one folder, or one is inside the other")
}

test "a second --reports is refused" with scenarios {
  options =
    each("--reports a --reports b", "--reports=b --json --reports=a", "--reports b --reports b")
  on_machine(() => {
    for folder in ["data/tv/2020/01/07/05", "a/hourly/2020-01-07T06", "b/hourly/2020-01-07T05"] {
      put("08T00:00:00", "{folder}/_SUCCESS")
    }

    result = run_command("data --now 2020-02-01T00:00:00Z {options}")
    expect result.exit_code == 2 and result.stdout == ""
    expect result.stderr.contains("--reports")
  })
}

test "any other option that's repeated has its last value" with scenarios {
  with_sample(() => {
    expect survey_with("--share 50 --share 95") == survey_with("--share 95")
  })
}

test "--report-takes needs --reports, and whole seconds" with scenarios {
  for span in ["30m", "0s"] { expect_refusal("--report-takes {span}", "need --reports") }
  expect_refusal("--reports out --report-takes 1.5s", "has to be whole seconds")
  expect_refusal("--reports out --report-takes=-1s", "has to be a length of time")
}

test "--reads chooses a name's sources, and other names read them all" with scenarios {
  stdout = """
    Source tv
      No wait is recommended, since no hour that counts has any bytes.
      Hours: 24 counted. An hour counts from 1d after its end.

      Bytes in all hours: 0 on time, 0 late, 0 undetermined.

      No hour was found to need reprocessing.

    Source web
      No wait is recommended, since no hour that counts has any bytes.
      Hours: 22 counted. An hour counts from 1d after its end.

      Bytes in all hours: 0 on time, 0 late, 0 undetermined.

      No hour was found to need reprocessing.

    Reports: 2 partial, 1 whole.
      folder               verdict  on time  late  undetermined  gaps  first gap
      all/2020/01/07       partial        0     0             0     2  web 2020-01-07T07:00:00Z
      team=ads/2020-01-07  partial        0     0             0     2  web 2020-01-07T07:00:00Z

    """
  var folders = day_of_tv()
  for hour in 0..24 {
    if hour != 7 and hour != 9 { folders.push("data/web/dt=2020-01-07/hour={hour}") }
  }

  folders += ["out/all/2020/01/07", "out/billing/20200107", "out/team=ads/2020-01-07"]
  reads = "--reads billing:tv --reads team=ads:web --reads team=ads:web --reads team=ads:tv"
  expect_output(markers_in(folders), "--reports out {reads}", CommandResult {
    exit_code: 1,
    stdout,
  })
}

test "--reads is split at its first colon, and a duplicate adds no bytes" with scenarios {
  on_machine(() => {
    for (source, size) in [("tv:eu", 1), (".", 20), ("web", 300)] {
      hour = "data/{source}/2027010705".replace("/./", "/")
      put("07T05:50:00", "{hour}/a", size)
      put("07T06:05:00", "{hour}/_SUCCESS")
    }

    put("07T07:00:00", "out/2027010705/_SUCCESS")
    result = survey_with("--reports out --all-hours --reads .:tv:eu --reads .:. --reads .:tv:eu")
    expect result.stdout.words().list().join(" ").ends_with("2027010705 whole 21 0 0 0 -")
  })
}

test "--reads needs --reports, a colon, and names that were found" with scenarios {
  expect_refusal("--reads hourly:tv", "need --reports")
  expect_refusal("--reports out --reads hourly", "has to be NAME:SOURCE")
  expect_refusal("--reports out --reads hourly:radio", "no source named radio")
  expect_refusal("--reports out --reads hourly:tv --reads daily:tv", "no report named daily")
}

// A punctual day of tv, and its daily report.
pub fn with_daily_report(without_hour: Int? = none, scene: fn()) {
  on_machine(() => {
    for hour in 0..24 {
      if hour == without_hour { continue }
      folder = "data/tv/2027/01/07/{hour.zero_pad(2)}"
      put("07T{hour.zero_pad(2)}:50:00", "{folder}/a", 1000)
      marked = if hour == 23 { "08T00" } else { "07T{(hour + 1).zero_pad(2)}" }
      put("{marked}:05:00", "{folder}/_SUCCESS")
    }

    put("08T02:00:00", "out/daily/2027-01-07/_SUCCESS")
    scene()
  })
}

pub fn survey_day(options: Str) -> CommandResult {
  run_command("data --time modified --now 2027-01-10T00:00:00Z {options}")
}

test "JSON has the reports, but only with --reports" with scenarios {
  with_daily_report(without_hour: 7, () => {
    put("07T07:00:00", "out/2027010705/_SUCCESS", nanos: 5)
    expect json.parse(survey_day("--reports out --json").stdout).at("reports").json()
      == `[{"folder":"2027010705","name":".","start":"2027-01-07T05:00:00Z","hours":1,`
        + `"marker":"2027-01-07T07:00:00.000000005Z","verdict":"whole",`
        + `"bytes":{"on_time":1000,"late":0,"undetermined":0},"gaps":[]},`
        + `{"folder":"daily/2027-01-07","name":"daily","start":"2027-01-07T00:00:00Z","hours":24,`
        + `"marker":"2027-01-08T02:00:00Z","verdict":"partial",`
        + `"bytes":{"on_time":23000,"late":0,"undetermined":0},`
        + `"gaps":[{"source":"tv","start":"2027-01-07T07:00:00Z"}]}]`
    expect not survey_day("--json").stdout.contains("reports")
  })
}

pub const hour_five = "data/tv/2027/01/07/05"

// `row` is the daily report's verdict, its three counts of bytes, its gaps and its first gap.
pub fn expect_daily(row: Str, exit_code: u8, options: Str = "") {
  result = survey_day("--reports out --all-hours {options}")
  rows = result.stdout.lines().map(line => line.words().list().join(" "))
  expect rows.has("daily/2027-01-07 {row}") and result.exit_code == exit_code
}

test "a straggler that came before the report lists its hour, but not the report" with scenarios {
  with_daily_report(scene: () => {
    put("07T09:00:00", "{hour_five}/b", 50)
    expect_daily("whole 24,050 0 0 0 -", exit_code: 0)
    plain = survey_day("")
    expect plain.exit_code == 1 and plain.stdout.contains("tv/2027/01/07/05  counted   late")
    expect survey_day("--reports out").stdout == plain.stdout + "\nReports: 1 whole.\n"
  })
}

test "a report stays late when its hour is marked again, until it's made again" with scenarios {
  with_daily_report(scene: () => {
    put("08T03:00:00", "{hour_five}/b", 50)
    put("08T04:00:00", "{hour_five}/_SUCCESS")
    expect survey_day("").exit_code == 0
    expect_daily("late 24,000 50 0 0 -", exit_code: 1)
    put("08T05:00:00", "out/daily/2027-01-07/_SUCCESS")
    expect_daily("whole 24,050 0 0 0 -", exit_code: 0)
  })
}

test "a file that ties with the report's marker makes it doubtful" with scenarios {
  with_daily_report(scene: () => {
    put("08T02:00:00", "{hour_five}/b", 50)
    expect_daily("doubtful 24,000 0 50 0 -", exit_code: 1)
  })
}

test "a file that came while the job ran is undetermined" with scenarios {
  with_daily_report(scene: () => {
    put("08T01:30:00", "{hour_five}/b", 1, nanos: -1)
    put("08T01:30:00", "{hour_five}/c", 20)
    put("08T02:00:00", "{hour_five}/d", 300)
    put("08T02:00:00", "{hour_five}/e", 4000, nanos: 1)
    expect_daily("late 24,001 4,000 320 0 -", exit_code: 1, options: "--report-takes 30m")
  })
}

test "a missing hour makes a report partial" with scenarios {
  block = """

    Reports: 1 partial.
      folder            verdict  on time  late  undetermined  gaps  first gap
      daily/2027-01-07  partial   23,000     0             0     1  tv 2027-01-07T07:00:00Z

    """
  with_daily_report(without_hour: 7, () => {
    expect survey_day("--reports out")
      == CommandResult { exit_code: 1, stdout: survey_day("").stdout + block }
  })
}

test "one that's before its source's earliest makes it unknown" with scenarios {
  with_daily_report(without_hour: 0, () => expect_daily("unknown 23,000 0 0 0 -", exit_code: 0))
}

test "a DIR that has only a problem isn't refused" with scenarios {
  with_daily_report(scene: () => {
    deny("out/daily")
    as_text = survey_day("--reports out")
    expect as_text.exit_code == 3 and as_text.stdout.contains("\nReports: none.\n")
    document = json.parse(survey_day("--reports out --json").stdout)
    expect document.at("reports").json() == "[]"
    expect document.at("problems").json() == `[{"path":"out/daily","reason":"access is denied"}]`
  })
}

// The tests from here on are of marked folders that aren't reports.
test "marked folders that aren't reports are counted, after what else is left out" with scenarios {
  stdout = """
    Source tv
      No wait is recommended, since no hour that counts has any bytes.
      Hours: 1 counted. An hour counts from 1d after its end.

      Bytes in all hours: 0 on time, 0 late, 0 undetermined.

      No hour was found to need reprocessing.

    Reports: 1 whole.

    Left out as outside every hour's folder: 1, such as notes.txt
    Left out as marked folders that aren't reports: 2, such as out/byregion/2020-01-07/region=eu

    """
  folders: List<Text> = [
    "data/tv/2020/01/07/05",
    "out/hourly/2020-01-07T05",
    "out/monthly/2020-01",
    "out/byregion/2020-01-07/region=eu",
    "out/monthly/_temporary/0",
  ]
  files = markers_in(folders) + [("data/notes.txt", 1), ("out/monthly/2020-02/part-0", 0)]
  expect_output(files, "--reports {each("out", "out/")}", CommandResult { exit_code: 0, stdout })
}

test "their count ignores --since" with scenarios {
  stdout = """
    Since 2020-01-07T00:00:00Z.

    Source tv
      No wait is recommended, since no hour that counts has any bytes.
      Hours: 1 counted. An hour counts from 1d after its end.

      Bytes in all hours: 0 on time, 0 late, 0 undetermined.

      No hour was found to need reprocessing.

    Reports: 1 partial.
      folder                   verdict  on time  late  undetermined  gaps  first gap
      retention/dt=2020-01-07  partial        0     0             0    23  tv 2020-01-07T01:00:00Z

    Left out as marked folders that aren't reports: 2, such as out/retention/dt=2020-01-06/day=7

    """
  files = markers_in([
    "data/tv/2020/01/07/00",
    "out/retention/dt=2020-01-06",
    "out/retention/dt=2020-01-07",
    "out/retention/dt=2020-01-06/day=7",
    "out/retention/dt=2020-01-07/day=7",
  ])
  options = "--reports out --since 2020-01-07T00:00:00Z"
  expect_output(files, options, CommandResult { exit_code: 1, stdout })
}

// `/` sorts after `-`, and a marker after digits, so the walk isn't in order of name.
table Name | text: Str {
  plain    | "a"
  dashed   | "a-b"
  month    | "2027-01"
  day      | "2027-01-07"
  hour     | "05"
  region   | "region=eu"
  hidden   | "_temporary"
}

type DrawnFolder = List<Name> where it.size <= 3

test "each marked folder below DIR is a report or is counted, unless it's hidden" (
  drawn: [DrawnFolder; 6],
  has_other_marker: Bool,
) with scenarios {
  marker = if has_other_marker { "DONE" } else { "_SUCCESS" }
  var reports = Set<Text>.of(["2027010705"]), others = Set<Text>()
  on_machine(() => {
    for folder in ["data/tv/2027010705", "out/2027010705"] {
      put("08T00:00:00", "{folder}/{marker}")
    }

    for names in drawn {
      folder = names.map(name => "/{name.text}").join("")
      put("08T00:00:00", "out{folder}/{marker}")
      if names.is_empty() or names.has(:hidden) { continue }
      if names is [.., :day] | [.., :day, :hour] {
        reports.add(folder[1..])
      } else {
        others.add("out{folder}")
      }
    }

    output = survey_with("--reports out --json --marker {marker}").stdout
    checked = json.decode<model.ReportsAnswer>(output).reports
    expect checked.map(report => report.folder).sorted() == reports.keys().sorted()
    expect json.parse(output).at("left_out").json() == match others.keys().min() {
      some(first) =>
        "[\{\"reason\":\"not_reports\",\"count\":{others.size},\"example\":\"{first}\"}]"
      none => "[]"
    }
  })
}

// The tests from here on are of an hour that's built elsewhere, and renamed into place.
pub const first_hour = "data/tv/2027/01/01/00"
pub const first_report = "out/hourly/2027010100/_SUCCESS"
