// A survey without --reports: its text, its JSON and its options.
import json
import server/scenarios { CommandResult, run_command }
import ../main { deny, expect_output, on_machine, put, survey_with, with_sample }
import ../model

with scenarios

test "the output for a small tree" {
  expected = """
    Source tv
      Wait 10m1s after each hour ends to capture 99% of the bytes. That would have captured 99.5%.
      Hours: 2 counted, 1 recent, 3 reloaded. An hour counts from 1d after its end.

      Lateness in the counted hours:
        wait  bytes missed   captured
          0s           100   95.0000%  ############################
          1m           100   95.0000%  ############################
          5m           100   95.0000%  ############################
         15m            10   99.5000%  #############################
          1h            10   99.5000%  #############################
        2h1s             0  100.0000%  ##############################

      Bytes in all hours: 1,900 on time, 15,100 late, 7,000 undetermined.
      No marker in 1 hour.

      Bulk reloads, set apart:
        ran from              to                    hours   bytes  oldest            newest
        2027-01-05T12:02:00Z  2027-01-05T12:04:00Z      3  15,000  tv/2027-01-01T02  tv/2027-01-01T04

      Reprocess 4 hours:
        folder            standing  verdict  on time   late  undetermined
        tv/2027-01-01T01  counted   late         900    100             0
        tv/2027-01-01T02  reloaded  late           0  5,000             0
        tv/2027-01-01T03  reloaded  late           0  5,000             0
        tv/2027-01-01T04  reloaded  late           0  5,000             0

    Source web
      No wait is recommended, since no hour that counts has any bytes.
      Hours: 1 recent. An hour counts from 1d after its end.

      Bytes in all hours: 0 on time, 0 late, 5 undetermined.
      No marker in 1 hour.

      No hour was found to need reprocessing.

    Left out as hidden by a leading . or _: 1, such as web/2027/01/08/00/.a.crc

    """
  with_sample(() => {
    expect survey_with("") == CommandResult { exit_code: 1, stdout: expected }
  })
}

test "the same output as JSON" {
  with_sample(() => {
    result = survey_with("--json")
    expect result.exit_code == 1
    document = json.parse(result.stdout)
    tv = document.at("sources").item(0)
    expect tv.at("recommended").json() == `{"wait_seconds":601,"captured_bytes":1990}`
    expect tv.at("counted_bytes").int() == 2000
    expect tv.at("profile").item(5).json() == `{"wait_seconds":7201,"captured_bytes":2000}`
    expect tv.at("reprocess").json() == json.encode([1, 2, 3, 4].map(n => "tv/2027-01-01T0{n}"))
    expect tv.at("reloads").item(0).at("last").text() == "2027-01-05T12:04:00Z"
    expect tv.at("hours").item(1).json()
      == `{"folder":"tv/2027-01-01T01","start":"2027-01-01T01:00:00Z","marker":"2027-01-01T02:05:00Z",`
        + `"standing":"counted","verdict":"late","bytes":{"on_time":900,"late":100,"undetermined":0},`
        + `"files":{"on_time":1,"late":2,"undetermined":0}}`
    expect document.at("sources").item(1).at("recommended").json() == "null"
    expect document.at("left_out").json()
      == `[{"reason":"hidden","count":1,"example":"web/2027/01/08/00/.a.crc"}]`
  })
}

test "each option has its effect" {
  with_sample(() => {
    expect survey_with("--share 95").stdout.contains("Wait 0s ")
    expect survey_with("--share 99.51").stdout.contains("Wait 2h1s ")
    expect survey_with("--settle 30d").stdout.contains("Hours: 6 recent. An hour counts from 30d ")
    expect survey_with("--settle 2h").stdout.contains("Warning: some files came later")
    expect not survey_with("--settle 2h1s").stdout.contains("Warning")
    for option in ["--reload-hours 4", "--reload-gap 59s", "--reload-after 5d"] {
      expect survey_with(option).stdout.contains("Wait 4d9h2m1s ")
    }

    expect survey_with("--marker DONE").exit_code == 0
    expect survey_with("--all-hours").stdout.contains("tv/2027-01-08T00  recent    unmarked")
  })
}

test "without --now, an hour's age goes by the clock" {
  // A test's clock starts just after 09:00 on 2027-03-01.
  on_machine(() => {
    for folder in ["2027-02-28T08", "2027-02-28T09"] { put("01T00:00:00", "data/{folder}/a", 1) }
    hours = json.decode<model.Answer>(run_command("data --json").stdout).sources[0].hours
    expect hours.map(hour => hour.standing) == ["counted", "recent"]
  })
}

test "any other option that's repeated has its last value" {
  with_sample(() => {
    expect survey_with("--share 50 --share 95") == survey_with("--share 95")
  })
}

test "with no slow hours, an hour counts from exactly a day after its end" {
  stdout = """
    Source tv
      Wait 0s after each hour ends to capture 99% of the bytes. That would have captured 100%.
      Hours: 3 counted, 1 recent. An hour counts from 1d after its end.

      Lateness in the counted hours:
        wait  bytes missed   captured
          0s             0  100.0000%  ##############################

      Bytes in all hours: 0 on time, 0 late, 8 undetermined.
      No marker in 4 hours.

      No hour was found to need reprocessing.

    """
  files: List<(Text, Int)> = [
    ("data/tv/2020/01/07/05/empty", 0),
    ("data/tv/2020/01/07/06/empty", 0),
    ("data/tv/8000/01/01/23/a", 5),
    ("data/tv/8000/01/02/00/a", 3),
  ]
  expect_output(files, "--now 8000-01-03T00:00:00Z", CommandResult { exit_code: 0, stdout })
}

test "what can't be read is named, and the rest is still shown" {
  with_sample(() => {
    deny("data/tv/2027-01-01T01")
    result = survey_with("")
    expect result.exit_code == 3
    expect result.stderr == "stragglers: tv/2027-01-01T01: access is denied\n"
    expect result.stdout.contains("Hours: 1 counted, 1 recent, 3 reloaded, 1 partly read.")
    expect result.stdout.ends_with("The survey is incomplete: 1 entry couldn't be measured.\n")
    expect not result.stdout.contains("No marker in 2 hours")  // Its marker just wasn't seen.
    expect json.parse(survey_with("--json").stdout).at("problems").json()
      == `[{"path":"tv/2027-01-01T01","reason":"access is denied"}]`
  })
}

test "the last --settle decides which hours count" {
  stdout = """
    Source .
      Wait 0s after each hour ends to capture 75% of the bytes. That would have captured 100%.
      Hours: 2 counted, 1 recent. An hour counts from 1h30m after its end.

      Lateness in the counted hours:
        wait  bytes missed   captured
          0s             0  100.0000%  ##############################

      Bytes in all hours: 0 on time, 0 late, 10 undetermined.
      No marker in 3 hours.

      No hour was found to need reprocessing.

      Every hour:
        folder         standing  verdict   on time  late  undetermined
        8000-01-01-22  counted   unmarked        0     0             2
        8000-01-01-23  counted   unmarked        0     0             5
        8000-01-02-00  recent    unmarked        0     0             3

    """
  files: List<(Text, Int)> = [
    ("data/8000-01-01-22/a", 2),
    ("data/8000-01-01-23/a", 5),
    ("data/8000-01-02-00/a", 3),
  ]
  options = "--settle 30d --settle 90m --share 75 --all-hours --now 8000-01-02T01:30:00Z"
  expect_output(files, options, CommandResult { exit_code: 0, stdout })
}
