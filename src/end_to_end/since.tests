// The hours, reloads and reports that --since leaves out.
import json
import server/scenarios { CommandResult, run_command }
import ../main {
  expect_daily, expect_output, expect_refusal, hour_five, markers_in, nanos_at, on_machine, put,
  put_at_nanos, put_link, survey_day, survey_with, with_daily_report,
}
import ../model

with scenarios

test "earlier hours are left out, even late or unmarked ones" {
  stdout = """
    Since 2020-01-07T06:00:00Z.

    Source tv
      No wait is recommended, since no hour that counts has any bytes.
      Hours: 2 counted, 1 recent. An hour counts from 1d after its end.

      Bytes in all hours: 0 on time, 0 late, 2 undetermined.
      No marker in 1 hour.

      No hour was found to need reprocessing.

      Every hour:
        folder            standing  verdict   on time  late  undetermined
        tv/2020/01/07/06  counted   whole           0     0             0
        tv/2020/01/07/07  counted   whole           0     0             0
        tv/2020/01/07/08  recent    unmarked        0     0             2

    """
  files: List<(Text, Int)> = [
    ("data/tv/2020/01/07/04/_SUCCESS", 0),
    ("data/tv/2020/01/07/04/late", 5),
    ("data/tv/2020/01/07/05/a", 3),
    ("data/tv/2020/01/07/06/_SUCCESS", 0),
    ("data/tv/2020/01/07/07/_SUCCESS", 0),
    ("data/tv/2020/01/07/08/a", 2),
  ]
  options = "--since 2020-01-07T06:00:00Z --all-hours"
  expect_output(files, options, CommandResult { exit_code: 0, stdout })
}

test "a source with only earlier hours isn't shown, and TIME is shown in UTC" {
  stdout = """
    Since 2020-01-07T06:00:01Z.

    Source tv
      No wait is recommended, since no hour that counts has any bytes.
      Hours: 1 counted. An hour counts from 1d after its end.

      Bytes in all hours: 0 on time, 0 late, 0 undetermined.

      No hour was found to need reprocessing.

      Every hour:
        folder            standing  verdict  on time  late  undetermined
        tv/2020/01/07/07  counted   whole          0     0             0

    Source web
      No wait is recommended, since no hour that counts has any bytes.
      Hours: 1 counted. An hour counts from 1d after its end.

      Bytes in all hours: 0 on time, 0 late, 0 undetermined.

      No hour was found to need reprocessing.

      Every hour:
        folder                    standing  verdict  on time  late  undetermined
        web/dt=2020-01-07/hour=7  counted   whole          0     0             0

    Left out as hidden by a leading . or _: 1, such as tv/2020/01/07/06/.a.crc

    """
  files: List<(Text, Int)> = [
    ("data/radio/2020-01-06T23/_SUCCESS", 0),
    ("data/tv/2020/01/07/06/_SUCCESS", 0),
    ("data/tv/2020/01/07/06/.a.crc", 1),
    ("data/tv/2020/01/07/07/_SUCCESS", 0),
    ("data/web/dt=2020-01-07/hour=7/_SUCCESS", 0),
  ]
  options = "--since 2020-01-07T07:00:01+01:00 --all-hours"
  expect_output(files, options, CommandResult { exit_code: 0, stdout })
}

test "if no hour remains, it's as when ROOT has none" {
  stderr = "stragglers: data has no hourly folders, such as SOURCE/2027/01/08/05"
  options = "--since 2020-01-07T06:00:00Z"
  files = markers_in(["data/tv/2020/01/07/04", "data/tv/2020/01/07/05"])
  expect_output(files, options, CommandResult {
    exit_code: 2,
    stderr: "{stderr}, since 2020-01-07T06:00:00Z\n",
  })

  expect_output([("data/README", 0)], options, CommandResult { exit_code: 2, stderr: "{stderr}\n" })
}

test "so an earlier day that's a link still gives output" {
  with_daily_report(scene: () => {
    put_link("data/tv/2027/01/06", "07")
    expect survey_day("--since 2027-01-08T00:00:00Z") == CommandResult {
      exit_code: 3,
      stdout: "Since 2027-01-08T00:00:00Z.\n\nThe survey is incomplete: 1 entry couldn't be measured.\n",
      stderr: "stragglers: tv/2027/01/06: it's a link, which isn't followed\n",
    }
  })
}

test "--since has to be a time, in the years 0 to 9999" {
  since = each("yesterday", "2020-01-07", "0000-01-01T00:00:00+01:00", "9999-12-31T23:00:00-01:00")
  expect_refusal("--since {since}", "--since")
}

test "a fraction of a second is dropped from --since" {
  second = each("2020-01-07T06:00:00", "1969-12-31T23:00:00")
  on_machine(() => {
    put("07T00:00:00", "data/{second[..13]}/_SUCCESS")
    expect survey_with("--since {second}.999999999Z").stdout
      .starts_with("Since {second}Z.\n\nSource .\n")
  })
}

// Writes a file in the nth hour of 2027, `delay` after that hour's end.
fn put_in_month(number: Int, name: Str, size: Size, delay: Duration) {
  folder = "data/tv/2027/01/{(number / 24 + 1).zero_pad(2)}/{(number % 24).zero_pad(2)}"
  since_new_year = 1h * (number + 1) + delay
  put_at_nanos(nanos_at("01T00:00:00") + since_new_year.micros() * 1000, "{folder}/{name}", size)
}

// 30 days of tv, whose files missed their markers in the first 20.
fn with_month(scene: fn()) {
  on_machine(() => {
    for number in 0..720 {
      put_in_month(number, "_SUCCESS", 0, 5m)
      put_in_month(number, "a", 1000, if number < 480 { 40m } else { 1m })
    }

    scene()
  })
}

const since_day_21 = "--since 2027-01-21T00:00:00Z"

fn survey_month(options: Str) -> CommandResult {
  run_command("data --time modified --now 2027-01-31T00:00:00Z {options}")
}

fn tv_in_month(options: Str) -> model.SourceAnswer {
  json.decode<model.Answer>(survey_month("--json {options}").stdout).sources[0]
}

test "the wait, the totals and the exit code go by the hours that remain" {
  with_month(() => {
    all = survey_month("")
    expect all.exit_code == 1 and all.stdout.starts_with("Source tv\n  Wait 40m1s ")
    expect all.stdout.contains("Reprocess 480 hours:")
    expect not survey_month("--json").stdout.contains("since")

    rest = survey_month(since_day_21)
    expect rest.exit_code == 0
    expect rest.stdout.starts_with("Since 2027-01-21T00:00:00Z.\n\nSource tv\n  Wait 1m1s ")
    expect rest.stdout.contains("Hours: 216 counted, 24 recent.")
    expect rest.stdout.contains("240,000 on time, 0 late, 0 undetermined.")
    expect rest.stdout.ends_with("No hour was found to need reprocessing.\n")
    as_json = survey_month("--json {since_day_21}").stdout
    expect json.parse(as_json).at("since").text() == "2027-01-21T00:00:00Z"
    expect json.decode<model.Answer>(as_json).sources[0].hours.size == 240
  })
}

test "an hour remains if it starts at TIME, but not a second before" {
  with_month(() => {
    expect tv_in_month("--since 2027-01-20T23:00:00Z").reprocess == ["tv/2027/01/20/23"]
    expect survey_month("--since 2027-01-20T23:00:00Z").exit_code == 1
    expect tv_in_month("--since 2027-01-20T23:00:01Z").reprocess == []
    expect survey_month("--since 2027-01-20T23:00:01Z").exit_code == 0
  })
}

test "earlier slow hours don't lengthen the settling time" {
  with_month(() => {
    for number in 96..99 { put_in_month(number, "b", 1, 120h) }
    expect survey_month("").stdout.contains("An hour counts from 5d1s after")
    expect survey_month(since_day_21).stdout.contains("An hour counts from 1d after")
  })
}

test "a reload of earlier hours isn't shown" {
  with_month(() => {
    for hour in 0..24 {
      put("25T00:00:00", "data/tv/2027/01/05/{hour.zero_pad(2)}/a", 1000)
    }

    expect survey_month("").stdout.contains("Bulk reloads")
    expect not survey_month(since_day_21).stdout.contains("reload")
  })
}

test "what remains of a reload is still set apart" {
  with_month(() => {
    for hour in ["20/22", "20/23", "21/00"] { put("25T00:00:00", "data/tv/2027/01/{hour}/a", 9000) }
    tv = tv_in_month(since_day_21)
    expect tv.recommended?.wait_seconds == 61 and tv.counted_bytes == 215_000
    expect tv.reloads.map(reload => (reload.folders.join(" "), reload.bytes))
      == [("tv/2027/01/21/00", 9000)]
  })
}

test "a problem in an earlier hour is still a problem" {
  with_month(() => {
    put_link("data/tv/2027/01/05/00/link", "a")
    result = survey_month(since_day_21)
    expect result.exit_code == 3
    expect result.stderr == "stragglers: tv/2027/01/05/00/link: it isn't a regular file\n"
    expect result.stdout.contains("Hours: 216 counted, 24 recent.")
  })
}

test "a report of only earlier hours is left out" {
  stdout = """
    Since 2020-01-07T06:00:00Z.

    Source tv
      No wait is recommended, since no hour that counts has any bytes.
      Hours: 2 counted. An hour counts from 1d after its end.

      Bytes in all hours: 0 on time, 0 late, 0 undetermined.

      No hour was found to need reprocessing.

      Every hour:
        folder            standing  verdict  on time  late  undetermined
        tv/2020/01/07/06  counted   whole          0     0             0
        tv/2020/01/07/07  counted   whole          0     0             0

    Reports: 2 whole.
      folder                verdict  on time  late  undetermined  gaps  first gap
      hourly/2020-01-07T06  whole          0     0             0     0  -
      hourly/2020-01-07T07  whole          0     0             0     0  -

    """
  files: List<(Text, Int)> = [
    ("data/tv/2020/01/07/04/_SUCCESS", 0),
    ("out/hourly/2020-01-07T05/_SUCCESS", 0),
    ("out/daily/2020-01-06/_SUCCESS", 0),
    ("data/tv/2020/01/07/06/_SUCCESS", 0),
    ("data/tv/2020/01/07/07/_SUCCESS", 0),
    ("out/hourly/2020-01-07T06/_SUCCESS", 0),
    ("out/hourly/2020-01-07T07/_SUCCESS", 0),
  ]
  options = "--since 2020-01-07T06:00:00Z --reports out --all-hours"
  expect_output(files, options, CommandResult { exit_code: 0, stdout })
}

test "--reads still takes the name of reports that are left out" {
  stdout = """
    Since 2020-01-07T06:00:00Z.

    Source tv
      No wait is recommended, since no hour that counts has any bytes.
      Hours: 2 counted. An hour counts from 1d after its end.

      Bytes in all hours: 0 on time, 0 late, 0 undetermined.

      No hour was found to need reprocessing.

    Reports: 1 partial, 1 whole.
      folder                verdict  on time  late  undetermined  gaps  first gap
      hourly/2020-01-07T07  partial        0     0             0     1  tv 2020-01-07T07:00:00Z

    """
  files: List<(Text, Int)> = [
    ("data/tv/2020/01/07/05/_SUCCESS", 0),
    ("out/old/2020-01-07T05/_SUCCESS", 0),
    ("data/tv/2020/01/07/06/_SUCCESS", 0),
    ("data/tv/2020/01/07/08/_SUCCESS", 0),
    ("out/hourly/2020-01-07T06/_SUCCESS", 0),
    ("out/hourly/2020-01-07T07/_SUCCESS", 0),
  ]
  options = "--since 2020-01-07T06:00:00Z --reports out --reads old:tv"
  expect_output(files, options, CommandResult { exit_code: 1, stdout })
}

test "--since may leave no report" {
  stdout = """
    Since 2020-01-07T06:00:00Z.

    Source tv
      No wait is recommended, since no hour that counts has any bytes.
      Hours: 1 counted. An hour counts from 1d after its end.

      Bytes in all hours: 0 on time, 0 late, 0 undetermined.

      No hour was found to need reprocessing.

    Reports: none.

    """
  files: List<(Text, Int)> = [
    ("data/tv/2020/01/07/04/_SUCCESS", 0),
    ("out/hourly/2020-01-07T05/_SUCCESS", 0),
    ("data/tv/2020/01/07/06/_SUCCESS", 0),
  ]
  options = "--since 2020-01-07T06:00:00Z --reports out"
  expect_output(files, options, CommandResult { exit_code: 0, stdout })
}

test "an earlier report that's late doesn't cause exit 1" {
  with_month(() => {
    for day in [20, 21] {
      put("{day + 1}T00:10:00", "out/daily/2027-01-{day}/_SUCCESS")
    }

    all = survey_month("--reports out")
    expect all.exit_code == 1 and all.stdout.contains("\nReports: 1 late, 1 whole.\n")
    rest = survey_month("--reports out {since_day_21}")
    expect rest.exit_code == 0 and rest.stdout.ends_with("\nReports: 1 whole.\n")
  })
}

test "a day's report is checked against all its hours, for as long as one remains" {
  with_daily_report(scene: () => {
    put("08T01:05:00", "data/tv/2027/01/08/00/_SUCCESS")
    expect_daily("whole 24,000 0 0 0 -", exit_code: 0, options: "--since 2027-01-07T23:00:00Z")
    put("08T03:00:00", "{hour_five}/b", 50)
    expect_daily("late 24,000 50 0 0 -", exit_code: 1, options: "--since 2027-01-07T23:00:00Z")
    result = survey_day("--reports out --json --since 2027-01-07T23:00:01Z")
    expect result.exit_code == 0 and json.parse(result.stdout).at("reports").json() == "[]"
  })
}

test "a source that isn't shown is still read, and --reads takes its name" {
  reads = each("", "--reads daily:radio")
  with_daily_report(scene: () => {
    put("07T00:05:00", "data/radio/2027010623/_SUCCESS")
    result = survey_day("--reports out --since 2027-01-07T00:00:00Z {reads}")
    expect result.exit_code == 1 and not result.stdout.contains("Source radio")
    expect result.stdout.ends_with(" 24  radio 2027-01-07T00:00:00Z\n")
  })
}

test "JSON has the time, and only the hours that remain" {
  stdout = `{"now":"8000-01-03T00:00:00Z","since":"8000-01-01T22:00:00Z","share_percent":99.5000,`
    + `"sources":[{"name":"tv","recommended":{"wait_seconds":0,"captured_bytes":7},`
    + `"counted_bytes":7,"profile":[{"wait_seconds":0,"captured_bytes":7}],`
    + `"settle_seconds":86400,"settles_too_soon":false,"bytes":{"on_time":0,"late":0,`
    + `"undetermined":10},"reprocess":[],"reloads":[],"hours":[{"folder":"tv/8000/01/01/23",`
    + `"start":"8000-01-01T23:00:00Z","marker":null,"standing":"counted","verdict":"unmarked",`
    + `"bytes":{"on_time":0,"late":0,"undetermined":7},"files":{"on_time":0,"late":0,`
    + `"undetermined":2}},{"folder":"tv/8000/01/02/00","start":"8000-01-02T00:00:00Z",`
    + `"marker":null,"standing":"recent","verdict":"unmarked","bytes":{"on_time":0,"late":0,`
    + `"undetermined":3},"files":{"on_time":0,"late":0,"undetermined":1}}]},{"name":"web",`
    + `"recommended":null,"counted_bytes":0,"profile":[],"settle_seconds":86400,`
    + `"settles_too_soon":false,"bytes":{"on_time":0,"late":0,"undetermined":4},"reprocess":[],`
    + `"reloads":[],"hours":[{"folder":"web/8000-01-02T05","start":"8000-01-02T05:00:00Z",`
    + `"marker":null,"standing":"recent","verdict":"unmarked","bytes":{"on_time":0,"late":0,`
    + `"undetermined":4},"files":{"on_time":0,"late":0,"undetermined":1}}]}],`
    + `"left_out":[{"reason":"hidden","count":1,"example":"tv/8000/01/01/23/.a.crc"}],`
    + `"problems":[]}`
    + "\n"
  files: List<(Text, Int)> = [
    ("data/radio/8000010121/a", 1),
    ("data/tv/8000/01/01/23/a", 5),
    ("data/tv/8000/01/01/23/eu/b", 2),
    ("data/tv/8000/01/01/23/.a.crc", 1),
    ("data/tv/8000/01/02/00/a", 3),
    ("data/web/8000-01-02T05/a", 4),
  ]
  options = "--json --share 99.5 --since 8000-01-01T22:00:00Z --now 8000-01-03T00:00:00Z"
  expect_output(files, options, CommandResult { exit_code: 0, stdout })
}
