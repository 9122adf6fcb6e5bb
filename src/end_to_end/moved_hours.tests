// The reports of an hour that's built elsewhere, and renamed into place.
import json
import server/scenarios
import ../main { change_at, first_hour, first_report, nanos_at, on_machine, put, survey_with }
import ../model

with scenarios

fn move_hour_in(at: Str, to: Str = first_hour) {
  change_at(nanos_at(at), here => {
    here.make_folders(to.cut_last('/').0, durable: false)
    here.rename("built", to, durable: false)
  })
}

fn add_next_hour(at: Str) {
  change_at(nanos_at(at), here => here.make_folders("data/tv/2027/01/01/01", durable: false))
}

fn with_hour_in(folder: Str, scene: fn()) {
  on_machine(() => {
    put("01T00:50:00", "{folder}/a", 1000)
    put("01T01:05:00", "{folder}/_SUCCESS")
    scene()
  })
}

// `row` is the report's verdict and its three counts of bytes.
fn expect_hourly(row: Str, exit_code: u8, options: Str = "") {
  result = survey_with("--reports out --json {options}")
  [report] = json.decode<model.ReportsAnswer>(result.stdout).reports else panic("there's one")
  bytes = report.bytes
  expect "{report.verdict} {bytes.on_time} {bytes.late} {bytes.undetermined}" == row
  expect result.exit_code == exit_code
}

test "a report that ran before its hour was moved in is late, until it's made again" {
  with_hour_in("built", () => {
    put("01T01:10:00", first_report)
    move_hour_in("01T01:20:00")
    expect_hourly("late 0 1000 0", exit_code: 1)
    expect_hourly("whole 1000 0 0", exit_code: 0, options: "--time modified")

    about_tv = survey_with("--all-hours")
    expect about_tv == survey_with("--all-hours --time modified")
    expect about_tv.stdout.contains("Wait 0s ") and about_tv.stdout.contains("counted   whole")
    expect survey_with("--all-hours --reports out").stdout.starts_with(about_tv.stdout)

    add_next_hour("01T02:20:00")
    expect_hourly("late 0 1000 0", exit_code: 1)
    put("01T02:30:00", first_report)
    expect_hourly("whole 1000 0 0", exit_code: 0)
  })
}

test "an hour that was moved in before the report's marker only counts if the job had begun" {
  with_hour_in("built", () => {
    move_hour_in("01T03:00:00")
    put("01T03:10:00", first_report)
    expect_hourly("whole 1000 0 0", exit_code: 0)
    expect_hourly("doubtful 0 0 1000", exit_code: 1, options: "--report-takes 1h")
  })
}

test "an hour that's moved in late counts even if it has no files, or is at the top of ROOT" {
  on_machine(() => {
    put("01T01:05:00", "built/_SUCCESS")
    put("01T01:10:00", first_report)
    move_hour_in("01T01:20:00", to: each(first_hour, "data/2027010100"))
    expect_hourly("late 0 0 0", exit_code: 1)
  })
}

test "marking an hour again isn't taken for a move" {
  with_hour_in(first_hour, () => {
    put("01T01:10:00", first_report)
    change_at(nanos_at("01T01:20:00"), here => here.remove("{first_hour}/_SUCCESS", durable: false))
    put("01T01:30:00", "{first_hour}/_SUCCESS")
    add_next_hour("01T02:20:00")
    expect_hourly("whole 1000 0 0", exit_code: 0)
  })
}

test "nor is a straggler" {
  with_hour_in(first_hour, () => {
    put("01T01:10:00", first_report)
    put("01T01:20:00", "{first_hour}/b", 5)
    add_next_hour("01T02:20:00")
    expect_hourly("late 1000 5 0", exit_code: 1)
  })
}
