// The ways to spell an hour, with one digit or with partition keys.
import json
import time
import server/scenarios { CommandResult }
import ../main { expect_output, markers_in, on_machine, put, survey_with }
import ../model

with scenarios

test "a late file is listed in an hour whose folder has one digit" {
  on_machine(() => {
    for hour in [5, 9, 10] { put("07T11:05:00", "data/tv/2027/01/07/{hour}/_SUCCESS") }
    put("07T12:00:00", "data/tv/2027/01/07/5/a", 7)
    result = survey_with("--json")
    expect result.exit_code == 1
    [tv] = json.decode<model.Answer>(result.stdout).sources else panic("there's one source")
    expect tv.reprocess == ["tv/2027/01/07/5"]
    expect tv.hours.map(hour => hour.verdict) == ["late", "whole", "whole"]
  })
}

// How a number that's a folder's whole name is written.
data Style { is_padded: Bool, has_key: Bool }

fn Style.name(self, key: Str, number: Int) -> Text {
  digits = number.zero_pad(if @is_padded { 2 } else { 1 })
  if @has_key { "{key}={digits}" } else { digits }
}

test "an hour with a late file is listed, however it's spelled" (
  date: time.Date,
  hour: time.Hour,
  styles: [Style; 3],
) {
  month_name = styles[0].name("month", date.month)
  day_name = styles[1].name("day", date.day)
  hour_name = styles[2].name("hour", hour)
  compact = "{date}".replace("-", "")
  folders: List<Text> = [
    "a/{date.year.zero_pad(4)}/{month_name}/{day_name}/{hour_name}",
    "b/{date}/{hour_name}",
    "c/{compact}/{hour_name}",
    "d/{date}T{hour.zero_pad(2)}",
    "e/{date}-{hour.zero_pad(2)}",
    "f/{compact}{hour.zero_pad(2)}",
  ]
  on_machine(() => {
    for folder in folders {
      put("07T11:05:00", "data/{folder}/_SUCCESS")
      put("07T12:00:00", "data/{folder}/a", 7)
    }

    result = survey_with("--json")
    sources = json.decode<model.Answer>(result.stdout).sources
    expect sources.flat_map(source => source.reprocess) == folders and result.exit_code == 1
    start = time.Timestamp.of(date.start_of_day() + 1h * hour)
    expect result.stdout.count("\"start\":\"{start}\"") == folders.size
  })
}

test "one-digit hours are shown in order of time" {
  stdout = """
    Source tv
      No wait is recommended, since no hour that counts has any bytes.
      Hours: 2 counted, 1 recent. An hour counts from 1d after its end.

      Bytes in all hours: 0 on time, 0 late, 5 undetermined.
      No marker in 1 hour.

      No hour was found to need reprocessing.

      Every hour:
        folder            standing  verdict   on time  late  undetermined
        tv/2020/01/07/5   counted   whole           0     0             0
        tv/2020/01/07/9   recent    unmarked        0     0             5
        tv/2020/01/07/10  counted   whole           0     0             0

    """
  files: List<(Text, Int)> = [
    ("data/tv/2020/01/07/5/_SUCCESS", 0),
    ("data/tv/2020/01/07/9/a", 5),
    ("data/tv/2020/01/07/10/_SUCCESS", 0),
  ]
  expect_output(files, "--all-hours", CommandResult { exit_code: 0, stdout })
}

test "one-digit months and days are shown in order of time" {
  stdout = """
    Source tv
      No wait is recommended, since no hour that counts has any bytes.
      Hours: 2 counted, 1 recent. An hour counts from 1d after its end.

      Bytes in all hours: 0 on time, 0 late, 0 undetermined.

      No hour was found to need reprocessing.

      Every hour:
        folder            standing  verdict  on time  late  undetermined
        tv/2019/12/31/23  counted   whole          0     0             0
        tv/2020/1/1/0     counted   whole          0     0             0
        tv/2020/1/31/5    recent    whole          0     0             0

    """
  files: List<(Text, Int)> = [
    ("data/tv/2019/12/31/23/_SUCCESS", 0),
    ("data/tv/2020/1/1/0/_SUCCESS", 0),
    ("data/tv/2020/1/31/5/_SUCCESS", 0),
  ]
  expect_output(files, "--all-hours", CommandResult { exit_code: 0, stdout })
}

test "a one-digit hour may follow either kind of date" {
  stdout = """
    Source tv
      No wait is recommended, since no hour that counts has any bytes.
      Hours: 1 counted. An hour counts from 1d after its end.

      Bytes in all hours: 0 on time, 0 late, 0 undetermined.

      No hour was found to need reprocessing.

    Source web
      No wait is recommended, since no hour that counts has any bytes.
      Hours: 1 recent. An hour counts from 1d after its end.

      Bytes in all hours: 0 on time, 0 late, 3 undetermined.
      No marker in 1 hour.

      No hour was found to need reprocessing.

    """
  files: List<(Text, Int)> = [("data/tv/2020-01-07/5/_SUCCESS", 0), ("data/web/20200107/5/a", 3)]
  expect_output(files, "", CommandResult { exit_code: 0, stdout })
}

test "near misses aren't hours" {
  stderr = "stragglers: data has no hourly folders, such as SOURCE/2027/01/08/05\n"
  files: List<(Text, Int)> = [
    ("data/tv/2020-1-7/05/a", 1),
    ("data/tv/2020/01/07/005/a", 1),
    ("data/tv/2020/0/7/5/a", 1),
    ("data/tv/2020-01-07T5/a", 1),
  ]
  expect_output(files, "", CommandResult { exit_code: 2, stderr })
}

test "05 and 5 are surveyed separately" {
  stdout = """
    Source tv
      No wait is recommended, since no hour that counts has any bytes.
      Hours: 2 counted. An hour counts from 1d after its end.

      Bytes in all hours: 0 on time, 0 late, 0 undetermined.

      No hour was found to need reprocessing.

    """
  files: List<(Text, Int)> = [
    ("data/tv/2020/01/07/05/_SUCCESS", 0),
    ("data/tv/2020/01/07/5/_SUCCESS", 0),
  ]
  expect_output(files, "", CommandResult { exit_code: 0, stdout })
}

test "a report under day=7 isn't one of seven o'clock" {
  files = markers_in(["data/tv/2020/01/07/07", "out/retention/dt=2020-01-07/day=7"])
  expect_output(files, "--reports out", CommandResult {
    exit_code: 2,
    stderr: "stragglers: out has no reports, such as NAME/2027-01-08/_SUCCESS\n",
  })
}

test "a path with a key out of its place isn't an hour" {
  stderr = "stragglers: data has no hourly folders, such as SOURCE/2027/01/08/05\n"
  files: List<(Text, Int)> = [
    ("data/tv/dt=2020-01-07/day=07/hour=05/a", 1),
    ("data/web/year=2020/day=08/month=01/hour=05/a", 1),
    ("data/radio/month=2020-01-01/05/a", 1),
    ("data/app/hour=2020-01-07/5/a", 1),
    ("data/ads/year=2020010705/a", 1),
  ]
  expect_output(files, "", CommandResult { exit_code: 2, stderr })
}

test "a key may give its part alone or within a longer spelling" {
  stdout = """
    Source tv
      No wait is recommended, since no hour that counts has any bytes.
      Hours: 6 counted. An hour counts from 1d after its end.

      Bytes in all hours: 0 on time, 0 late, 0 undetermined.

      No hour was found to need reprocessing.

      Every hour:
        folder                                 standing  verdict  on time  late  undetermined
        tv/year=2020/month=1/day=7/hr=5        counted   whole          0     0             0
        tv/year=2020/month=01/date=07/hour=06  counted   whole          0     0             0
        tv/day=2020-01-07/hour=7               counted   whole          0     0             0
        tv/dt=2020010708                       counted   whole          0     0             0
        tv/hour=2020-01-07-09                  counted   whole          0     0             0
        tv/ds=20200107/10                      counted   whole          0     0             0

    Left out as outside every hour's folder: 1, such as tv/dt=2020-01-07/month=11/a

    """
  hours: List<Text> = [
    "data/tv/year=2020/month=1/day=7/hr=5",
    "data/tv/year=2020/month=01/date=07/hour=06",
    "data/tv/day=2020-01-07/hour=7",
    "data/tv/dt=2020010708",
    "data/tv/hour=2020-01-07-09",
    "data/tv/ds=20200107/10",
  ]
  files = markers_in(hours) + [("data/tv/dt=2020-01-07/month=11/a", 1)]
  expect_output(files, "--all-hours", CommandResult { exit_code: 0, stdout })
}
