// These tests run the real main on a simulated machine.
import file_details
import io
import json
import time
import server/scenarios { CommandResult, main_host, run_command }
import ./fake_disk { clock_before_write }
import ./model

// Runs the scene on a simulated machine that has the command.
pub fn on_machine(scene: fn()) { scenarios.run(main, autostart: false, scene) }

// Paths begin above both trees, which are data for ROOT and out for DIR. A time such as
// "08T00:30:00" is in January 2027.
pub fn nanos_at(at: Str) -> Int {
  moment = time.parse("2027-01-{at}Z") else panic("that's a time")
  moment.micros() * 1000
}

pub fn put_at_nanos(nanos: Int, path: Str, size: Size = 0) {
  main_host().edit_disk(disk => {
    disk.time = clock_before_write(nanos)
    disk.write_file(path, List.filled(size, u8(0)))
  })
}

pub fn put(at: Str, path: Str, size: Size = 0, nanos: Int = 0) {
  put_at_nanos(nanos_at(at) + nanos, path, size)
}

pub fn put_link(path: Str, target: Path) {
  here: Path = "."
  link = here.inside(path) else panic("it's inside")
  main_host().run_function(() => {
    if path.cut_last('/') is (folder, some(_)) {
      io.Folder.open_to_edit(here).make_folders(folder, durable: false)
    }

    file_details.make_symlink(target, link)
  })
}

pub fn deny(path: Str) { main_host().edit_disk(disk => disk.denied.push(path)) }

// The change shouldn't be durable. A sync would advance the simulated clock, which the fake disk
// adds to later files' times.
pub fn change_at(nanos: Int, change: fn(io.Folder) fails io.Error) {
  main_host().edit_disk(disk => disk.time = nanos)
  main_host().run_function(() => change(io.Folder.open_to_edit(".")))
}

pub fn move_at(nanos: Int, from: Str, to: Str) {
  change_at(nanos, here => here.rename(from, to, durable: false))
}

// Surveys a tree of these files and sizes, which were written in this order in 2027. Unless the
// options have their own --now, that's still in the future.
pub fn expect_output(files: [(Text, Int)], options: Str, expected: CommandResult) {
  on_machine(() => {
    for at, (path, size) in files { put("08T00:00:00", path, size, nanos: at) }
    expect run_command("data --now 2020-02-01T00:00:00Z {options}") == expected
  })
}

pub fn markers_in(folders: [Text]) -> List<(Text, Int)> {
  folders.map(folder => ("{folder}/_SUCCESS", 0))
}

// One source with a whole hour, a late one, a reload and a recent hour, and one that's just begun.
fn with_sample(scene: fn()) {
  on_machine(() => {
    put("01T00:30:00", "data/tv/2027-01-01T00/a", 1000)
    put("01T01:05:00", "data/tv/2027-01-01T00/_SUCCESS")
    put("01T01:30:00", "data/tv/2027-01-01T01/a", 900)
    put("01T02:05:00", "data/tv/2027-01-01T01/_SUCCESS")
    put("01T02:10:00", "data/tv/2027-01-01T01/b", 90)
    put("01T04:00:00", "data/tv/2027-01-01T01/c", 10)
    for n in 2..=4 {
      put("01T0{n + 1}:05:00", "data/tv/2027-01-01T0{n}/_SUCCESS")
      put("05T12:0{n}:00", "data/tv/2027-01-01T0{n}/a", 5000)
    }

    put("08T00:10:00", "data/tv/2027-01-08T00/a", 7000)
    put("08T00:20:00", "data/web/2027/01/08/00/a", 5)
    put("08T00:20:01", "data/web/2027/01/08/00/.a.crc", 1)
    scene()
  })
}

pub fn survey_with(options: Str) -> CommandResult {
  run_command("data --now 2027-01-08T00:30:00Z {options}")
}

test "the report on a small tree" with scenarios {
  expected = """
    Source tv
      Wait 10m1s after each hour ends to capture 99% of the bytes. That would have captured 99.5%.
      Hours: 2 counted, 1 recent, 3 reloaded. An hour counts from 1d after its end.

      Lateness in the counted hours:
        wait  bytes missed   captured
          0s           100   95.0000%  ############################
          1m           100   95.0000%  ############################
          5m           100   95.0000%  ############################
         15m            10   99.5000%  #############################
          1h            10   99.5000%  #############################
        2h1s             0  100.0000%  ##############################

      Bytes in all hours: 1,900 on time, 15,100 late, 7,000 undetermined.
      No marker in 1 hour.

      Bulk reloads, set apart:
        ran from              to                    hours   bytes  oldest            newest
        2027-01-05T12:02:00Z  2027-01-05T12:04:00Z      3  15,000  tv/2027-01-01T02  tv/2027-01-01T04

      Reprocess 4 hours:
        folder            standing  verdict  on time   late  undetermined
        tv/2027-01-01T01  counted   late         900    100             0
        tv/2027-01-01T02  reloaded  late           0  5,000             0
        tv/2027-01-01T03  reloaded  late           0  5,000             0
        tv/2027-01-01T04  reloaded  late           0  5,000             0

    Source web
      No wait is recommended, since no hour that counts has any bytes.
      Hours: 1 recent. An hour counts from 1d after its end.

      Bytes in all hours: 0 on time, 0 late, 5 undetermined.
      No marker in 1 hour.

      No hour was found to need reprocessing.

    Left out as hidden by a leading . or _: 1, such as web/2027/01/08/00/.a.crc

    """
  with_sample(() => {
    expect survey_with("") == CommandResult { exit_code: 1, stdout: expected }
  })
}

test "the same report as JSON" with scenarios {
  with_sample(() => {
    result = survey_with("--json")
    expect result.exit_code == 1
    document = json.parse(result.stdout)
    tv = document.at("sources").item(0)
    expect tv.at("recommended").json() == `{"wait_seconds":601,"captured_bytes":1990}`
    expect tv.at("counted_bytes").int() == 2000
    expect tv.at("profile").item(5).json() == `{"wait_seconds":7201,"captured_bytes":2000}`
    expect tv.at("reprocess").json() == json.encode([1, 2, 3, 4].map(n => "tv/2027-01-01T0{n}"))
    expect tv.at("reloads").item(0).at("last").text() == "2027-01-05T12:04:00Z"
    expect tv.at("hours").item(1).json()
      == `{"folder":"tv/2027-01-01T01","start":"2027-01-01T01:00:00Z","marker":"2027-01-01T02:05:00Z",`
        + `"standing":"counted","verdict":"late","bytes":{"on_time":900,"late":100,"undetermined":0},`
        + `"files":{"on_time":1,"late":2,"undetermined":0}}`
    expect document.at("sources").item(1).at("recommended").json() == "null"
    expect document.at("left_out").json()
      == `[{"reason":"hidden","count":1,"example":"web/2027/01/08/00/.a.crc"}]`
  })
}

test "each option has its effect" with scenarios {
  with_sample(() => {
    expect survey_with("--share 95").stdout.contains("Wait 0s ")
    expect survey_with("--share 99.51").stdout.contains("Wait 2h1s ")
    expect survey_with("--settle 30d").stdout.contains("Hours: 6 recent. An hour counts from 30d ")
    expect survey_with("--settle 2h").stdout.contains("Warning: some files came later")
    expect not survey_with("--settle 2h1s").stdout.contains("Warning")
    for option in ["--reload-hours 4", "--reload-gap 59s", "--reload-after 5d"] {
      expect survey_with(option).stdout.contains("Wait 4d9h2m1s ")
    }

    expect survey_with("--marker DONE").exit_code == 0
    expect survey_with("--all-hours").stdout.contains("tv/2027-01-08T00  recent    unmarked")
  })
}

test "without --now, an hour's age goes by the clock" with scenarios {
  // A test's clock starts just after 09:00 on 2027-03-01.
  on_machine(() => {
    for folder in ["2027-02-28T08", "2027-02-28T09"] { put("01T00:00:00", "data/{folder}/a", 1) }
    hours = json.decode<model.Answer>(run_command("data --json").stdout).sources[0].hours
    expect hours.map(hour => hour.standing) == ["counted", "recent"]
  })
}

test "a value out of range is refused" with scenarios {
  with_sample(() => {
    for option in [
      "--share 0", "--share 100.1", "--settle=-1s", "--settle 1.5s", "--settle 20000y",
      "--reload-hours 0", "--marker a/b",
    ] {
      result = survey_with(option)
      expect result.exit_code == 2 and result.stdout == ""
    }
  })
}

test "what can't be read is named, and the rest is still reported" with scenarios {
  with_sample(() => {
    deny("data/tv/2027-01-01T01")
    result = survey_with("")
    expect result.exit_code == 3
    expect result.stderr == "stragglers: tv/2027-01-01T01: access is denied\n"
    expect result.stdout.contains("Hours: 1 counted, 1 recent, 3 reloaded, 1 partly read.")
    expect result.stdout.ends_with("The survey is incomplete: 1 entry couldn't be measured.\n")
    expect not result.stdout.contains("No marker in 2 hours")  // Its marker just wasn't seen.
    expect json.parse(survey_with("--json").stdout).at("problems").json()
      == `[{"path":"tv/2027-01-01T01","reason":"access is denied"}]`
  })
}

test "with no slow hours, an hour counts from exactly a day after its end" with scenarios {
  stdout = """
    Source tv
      Wait 0s after each hour ends to capture 99% of the bytes. That would have captured 100%.
      Hours: 3 counted, 1 recent. An hour counts from 1d after its end.

      Lateness in the counted hours:
        wait  bytes missed   captured
          0s             0  100.0000%  ##############################

      Bytes in all hours: 0 on time, 0 late, 8 undetermined.
      No marker in 4 hours.

      No hour was found to need reprocessing.

    """
  files: List<(Text, Int)> = [
    ("data/tv/2020/01/07/05/empty", 0),
    ("data/tv/2020/01/07/06/empty", 0),
    ("data/tv/8000/01/01/23/a", 5),
    ("data/tv/8000/01/02/00/a", 3),
  ]
  expect_output(files, "--now 8000-01-03T00:00:00Z", CommandResult { exit_code: 0, stdout })
}

test "a root that's missing or has no hours is refused" with scenarios {
  on_machine(() => {
    put("01T00:00:00", "data/README")
    expect run_command("nowhere")
      == CommandResult { exit_code: 2, stderr: "stragglers: nowhere: no such file or folder\n" }
    expect run_command("data") == CommandResult {
      exit_code: 2,
      stderr: "stragglers: data has no hourly folders, such as SOURCE/2027/01/08/05\n",
    }
  })
}

pub fn expect_refusal(options: Str, reason: Str) {
  on_machine(() => {
    put("07T00:00:00", "data/tv/2020/01/07/05/_SUCCESS")
    put("08T00:00:00", "out/hourly/2020/01/07/05/_SUCCESS")
    put("08T00:00:00", "other/monthly/2020-01/_SUCCESS")
    put("08T00:00:00", "other/daily/2020-01-07/part-0", 1)
    put_link("alias", "data/tv")
    result = run_command("data --now 2020-02-01T00:00:00Z {options}")
    expect result.exit_code == 2 and result.stdout == ""
    expect result.stderr.contains(reason)
  })
}

test "a DIR that's missing or has no reports is refused" with scenarios {
  expect_refusal("--reports nowhere", "nowhere: no such file or folder")
  expect_refusal("--reports other", "other has no reports")
}

test "a DIR that overlaps ROOT is refused, however it's spelled" with scenarios {
  dir = each("data", "./data/", "out/../data/tv", "alias", ".", "out/..")
  expect_refusal("--reports {dir}", "{dir} and data are one folder, or one is inside the other")
}

test "a second --reports is refused" with scenarios {
  options =
    each("--reports a --reports b", "--reports=b --json --reports=a", "--reports b --reports b")
  on_machine(() => {
    for folder in ["data/tv/2020/01/07/05", "a/hourly/2020-01-07T06", "b/hourly/2020-01-07T05"] {
      put("08T00:00:00", "{folder}/_SUCCESS")
    }

    result = run_command("data --now 2020-02-01T00:00:00Z {options}")
    expect result.exit_code == 2 and result.stdout == ""
    expect result.stderr.contains("--reports")
  })
}

test "any other option that's repeated has its last value" with scenarios {
  with_sample(() => {
    expect survey_with("--share 50 --share 95") == survey_with("--share 95")
  })
}

test "--report-takes needs --reports, and whole seconds" with scenarios {
  for span in ["30m", "0s"] { expect_refusal("--report-takes {span}", "need --reports") }
  expect_refusal("--reports out --report-takes 1.5s", "has to be whole seconds")
  expect_refusal("--reports out --report-takes=-1s", "has to be a length of time")
}

test "--reads needs --reports, a colon, and names that were found" with scenarios {
  expect_refusal("--reads hourly:tv", "need --reports")
  expect_refusal("--reports out --reads hourly", "has to be NAME:SOURCE")
  expect_refusal("--reports out --reads hourly:radio", "no source named radio")
  expect_refusal("--reports out --reads hourly:tv --reads daily:tv", "no report named daily")
}

// A punctual day of tv, and its daily report.
pub fn with_daily_report(without_hour: Int? = none, scene: fn()) {
  on_machine(() => {
    for hour in 0..24 {
      if hour == without_hour { continue }
      folder = "data/tv/2027/01/07/{hour.zero_pad(2)}"
      put("07T{hour.zero_pad(2)}:50:00", "{folder}/a", 1000)
      marked = if hour == 23 { "08T00" } else { "07T{(hour + 1).zero_pad(2)}" }
      put("{marked}:05:00", "{folder}/_SUCCESS")
    }

    put("08T02:00:00", "out/daily/2027-01-07/_SUCCESS")
    scene()
  })
}

pub fn survey_day(options: Str) -> CommandResult {
  run_command("data --time modified --now 2027-01-10T00:00:00Z {options}")
}

pub const hour_five = "data/tv/2027/01/07/05"

// `row` is the daily report's verdict, its three counts of bytes, its gaps and its first gap.
pub fn expect_daily(row: Str, exit_code: u8, options: Str = "") {
  result = survey_day("--reports out --all-hours {options}")
  rows = result.stdout.lines().map(line => line.words().list().join(" "))
  expect rows.has("daily/2027-01-07 {row}") and result.exit_code == exit_code
}

// The tests from here on are of an hour that's built elsewhere, and renamed into place.
pub const first_hour = "data/tv/2027/01/01/00"
pub const first_report = "out/hourly/2027010100/_SUCCESS"
