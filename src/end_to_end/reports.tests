// Checking reports against their input, with --reports and --reads.
import json
import server/scenarios { CommandResult }
import ../main {
  deny, expect_daily, expect_output, hour_five, markers_in, on_machine, put, survey_day,
  survey_with, with_daily_report,
}

with scenarios

fn day_of_tv() -> List<Text> {
  List.filled_by(24, hour => "data/tv/2020/01/07/{hour.zero_pad(2)}")
}

test "hidden and unmarked folders aren't reports, and one of purged hours is unknown" {
  stdout = """
    Source tv
      No wait is recommended, since no hour that counts has any bytes.
      Hours: 24 counted. An hour counts from 1d after its end.

      Bytes in all hours: 0 on time, 0 late, 0 undetermined.

      No hour was found to need reprocessing.

    Reports: 1 unknown, 2 whole.

    """
  reports: List<Text> = [
    "out/daily/2020-01-07",
    "out/daily/2020-01-06",
    "out/hourly/2020/01/07/5",
    "out/daily/_temporary/2020-01-08",
  ]
  files = markers_in(day_of_tv() + reports) + [("out/daily/2020-01-08/part-0", 1)]
  expect_output(files, "--reports out", CommandResult { exit_code: 0, stdout })
}

test "--all-hours lists every report, with a day's beside its hours'" {
  stdout = """
    Source tv
      No wait is recommended, since no hour that counts has any bytes.
      Hours: 3 counted, 1 recent. An hour counts from 1d after its end.

      Bytes in all hours: 0 on time, 0 late, 0 undetermined.
      No marker in 1 hour.

      No hour was found to need reprocessing.

      Every hour:
        folder            standing  verdict   on time  late  undetermined
        tv/2020/01/07/05  counted   whole           0     0             0
        tv/2020/01/07/06  counted   whole           0     0             0
        tv/2020/01/07/6   recent    unmarked        0     0             0
        tv/2020/01/07/07  counted   whole           0     0             0

    Reports: 2 doubtful, 1 partial, 1 unknown, 1 whole.
      folder         verdict   on time  late  undetermined  gaps  first gap
      2020-01-07     doubtful        0     0             0    17  tv 2020-01-07T06:00:00Z
      2020-01-07/04  unknown         0     0             0     0  -
      2020-01-07/05  whole           0     0             0     0  -
      2020-01-07/06  doubtful        0     0             0     1  tv 2020-01-07T06:00:00Z
      2020-01-07/08  partial         0     0             0     1  tv 2020-01-07T08:00:00Z

    Left out as outside every hour's folder: 1, such as notes.txt

    """
  files = markers_in(["data/tv/2020/01/07/05", "data/tv/2020/01/07/06", "data/tv/2020/01/07/07"])
    + [("data/tv/2020/01/07/6/empty", 0), ("data/notes.txt", 1)]
    + markers_in(["", "/04", "/05", "/06", "/08"].map(hour => "out/2020-01-07{hour}"))
  options = "--reports out --report-takes 1h --all-hours"
  expect_output(files, options, CommandResult { exit_code: 1, stdout })
}

test "--marker names the reports' markers too" {
  stdout = """
    Source tv
      No wait is recommended, since no hour that counts has any bytes.
      Hours: 1 counted, 1 recent. An hour counts from 1d after its end.

      Bytes in all hours: 0 on time, 0 late, 5 undetermined.
      No marker in 1 hour.

      No hour was found to need reprocessing.

    Source web
      No wait is recommended, since no hour that counts has any bytes.
      Hours: 1 counted, 1 recent. An hour counts from 1d after its end.

      Bytes in all hours: 0 on time, 0 late, 3 undetermined.
      No marker in 1 hour.

      No hour was found to need reprocessing.

    Reports: 1 doubtful, 1 whole.
      folder                verdict   on time  late  undetermined  gaps  first gap
      hourly/2020-01-07T05  doubtful        0     0             8     2  tv 2020-01-07T05:00:00Z

    """
  files: List<(Text, Int)> = [
    ("data/tv/2020/01/07/05/a", 5),
    ("data/tv/2020/01/07/06/DONE", 0),
    ("data/web/2020010705/a", 3),
    ("data/web/2020010706/DONE", 0),
    ("out/hourly/2020-01-07T05/DONE", 0),
    ("out/hourly/2020-01-07T06/DONE", 0),
    ("out/hourly/2020-01-07T07/_SUCCESS", 0),
  ]
  options = "--reports out --report-takes 1h --marker DONE"
  expect_output(files, options, CommandResult { exit_code: 1, stdout })
}

test "--reads chooses a name's sources, and other names read them all" {
  stdout = """
    Source tv
      No wait is recommended, since no hour that counts has any bytes.
      Hours: 24 counted. An hour counts from 1d after its end.

      Bytes in all hours: 0 on time, 0 late, 0 undetermined.

      No hour was found to need reprocessing.

    Source web
      No wait is recommended, since no hour that counts has any bytes.
      Hours: 22 counted. An hour counts from 1d after its end.

      Bytes in all hours: 0 on time, 0 late, 0 undetermined.

      No hour was found to need reprocessing.

    Reports: 2 partial, 1 whole.
      folder               verdict  on time  late  undetermined  gaps  first gap
      all/2020/01/07       partial        0     0             0     2  web 2020-01-07T07:00:00Z
      team=ads/2020-01-07  partial        0     0             0     2  web 2020-01-07T07:00:00Z

    """
  var folders = day_of_tv()
  for hour in 0..24 {
    if hour != 7 and hour != 9 { folders.push("data/web/dt=2020-01-07/hour={hour}") }
  }

  folders += ["out/all/2020/01/07", "out/billing/20200107", "out/team=ads/2020-01-07"]
  reads = "--reads billing:tv --reads team=ads:web --reads team=ads:web --reads team=ads:tv"
  expect_output(markers_in(folders), "--reports out {reads}", CommandResult {
    exit_code: 1,
    stdout,
  })
}

test "--reads is split at its first colon, and a duplicate adds no bytes" {
  on_machine(() => {
    for (source, size) in [("tv:eu", 1), (".", 20), ("web", 300)] {
      hour = "data/{source}/2027010705".replace("/./", "/")
      put("07T05:50:00", "{hour}/a", size)
      put("07T06:05:00", "{hour}/_SUCCESS")
    }

    put("07T07:00:00", "out/2027010705/_SUCCESS")
    result = survey_with("--reports out --all-hours --reads .:tv:eu --reads .:. --reads .:tv:eu")
    expect result.stdout.words().list().join(" ").ends_with("2027010705 whole 21 0 0 0 -")
  })
}

test "JSON has the reports, but only with --reports" {
  with_daily_report(without_hour: 7, () => {
    put("07T07:00:00", "out/2027010705/_SUCCESS", nanos: 5)
    expect json.parse(survey_day("--reports out --json").stdout).at("reports").json()
      == `[{"folder":"2027010705","name":".","start":"2027-01-07T05:00:00Z","hours":1,`
        + `"marker":"2027-01-07T07:00:00.000000005Z","verdict":"whole",`
        + `"bytes":{"on_time":1000,"late":0,"undetermined":0},"gaps":[]},`
        + `{"folder":"daily/2027-01-07","name":"daily","start":"2027-01-07T00:00:00Z","hours":24,`
        + `"marker":"2027-01-08T02:00:00Z","verdict":"partial",`
        + `"bytes":{"on_time":23000,"late":0,"undetermined":0},`
        + `"gaps":[{"source":"tv","start":"2027-01-07T07:00:00Z"}]}]`
    expect not survey_day("--json").stdout.contains("reports")
  })
}

test "a straggler that came before the report lists its hour, but not the report" {
  with_daily_report(scene: () => {
    put("07T09:00:00", "{hour_five}/b", 50)
    expect_daily("whole 24,050 0 0 0 -", exit_code: 0)
    plain = survey_day("")
    expect plain.exit_code == 1 and plain.stdout.contains("tv/2027/01/07/05  counted   late")
    expect survey_day("--reports out").stdout == plain.stdout + "\nReports: 1 whole.\n"
  })
}

test "a report stays late when its hour is marked again, until it's made again" {
  with_daily_report(scene: () => {
    put("08T03:00:00", "{hour_five}/b", 50)
    put("08T04:00:00", "{hour_five}/_SUCCESS")
    expect survey_day("").exit_code == 0
    expect_daily("late 24,000 50 0 0 -", exit_code: 1)
    put("08T05:00:00", "out/daily/2027-01-07/_SUCCESS")
    expect_daily("whole 24,050 0 0 0 -", exit_code: 0)
  })
}

test "a file that ties with the report's marker makes it doubtful" {
  with_daily_report(scene: () => {
    put("08T02:00:00", "{hour_five}/b", 50)
    expect_daily("doubtful 24,000 0 50 0 -", exit_code: 1)
  })
}

test "a file that came while the job ran is undetermined" {
  with_daily_report(scene: () => {
    put("08T01:30:00", "{hour_five}/b", 1, nanos: -1)
    put("08T01:30:00", "{hour_five}/c", 20)
    put("08T02:00:00", "{hour_five}/d", 300)
    put("08T02:00:00", "{hour_five}/e", 4000, nanos: 1)
    expect_daily("late 24,001 4,000 320 0 -", exit_code: 1, options: "--report-takes 30m")
  })
}

test "a missing hour makes a report partial" {
  block = """

    Reports: 1 partial.
      folder            verdict  on time  late  undetermined  gaps  first gap
      daily/2027-01-07  partial   23,000     0             0     1  tv 2027-01-07T07:00:00Z

    """
  with_daily_report(without_hour: 7, () => {
    expect survey_day("--reports out")
      == CommandResult { exit_code: 1, stdout: survey_day("").stdout + block }
  })
}

test "one that's before its source's earliest makes it unknown" {
  with_daily_report(without_hour: 0, () => expect_daily("unknown 23,000 0 0 0 -", exit_code: 0))
}

test "a DIR that has only a problem isn't refused" {
  with_daily_report(scene: () => {
    deny("out/daily")
    as_text = survey_day("--reports out")
    expect as_text.exit_code == 3 and as_text.stdout.contains("\nReports: none.\n")
    document = json.parse(survey_day("--reports out --json").stdout)
    expect document.at("reports").json() == "[]"
    expect document.at("problems").json() == `[{"path":"out/daily","reason":"access is denied"}]`
  })
}

test "--reads may name . and a source with a colon, and leaves other reports alone" {
  stdout = """
    Source .
      No wait is recommended, since no hour that counts has any bytes.
      Hours: 1 recent. An hour counts from 1d after its end.

      Bytes in all hours: 0 on time, 0 late, 1 undetermined.
      No marker in 1 hour.

      No hour was found to need reprocessing.

    Source tv:eu
      No wait is recommended, since no hour that counts has any bytes.
      Hours: 1 recent. An hour counts from 1d after its end.

      Bytes in all hours: 0 on time, 0 late, 20 undetermined.
      No marker in 1 hour.

      No hour was found to need reprocessing.

    Source web
      No wait is recommended, since no hour that counts has any bytes.
      Hours: 1 recent. An hour counts from 1d after its end.

      Bytes in all hours: 0 on time, 0 late, 300 undetermined.
      No marker in 1 hour.

      No hour was found to need reprocessing.

    Reports: 2 doubtful.
      folder          verdict   on time  late  undetermined  gaps  first gap
      2020010705      doubtful        0     0            21     2  . 2020-01-07T05:00:00Z
      all/2020010705  doubtful        0     0           321     3  . 2020-01-07T05:00:00Z

    """
  files: List<(Text, Int)> = [
    ("data/2020010705/a", 1),
    ("data/tv:eu/2020010705/a", 20),
    ("data/web/2020010705/a", 300),
    ("out/2020010705/_SUCCESS", 0),
    ("out/all/2020010705/_SUCCESS", 0),
  ]
  options = "--reports out --reads .:tv:eu --reads .:. --report-takes 1h"
  expect_output(files, options, CommandResult { exit_code: 1, stdout })
}
