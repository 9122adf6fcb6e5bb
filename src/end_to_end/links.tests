// Links in either tree, which are never followed.
import json
import server/scenarios { CommandResult }
import ../main {
  expect_daily, hour_five, on_machine, put, put_link, survey_day, survey_with, with_daily_report,
}
import ../model

with scenarios

test "a day that's a link is a problem" {
  on_machine(() => {
    put("01T00:00:00", "archive/05/a", 6)
    put("07T06:05:00", "data/tv/2027/01/07/05/_SUCCESS")
    for path in ["tv/2027/01/06", "web/dt=2027-01-06", "tv/latest"] {
      put_link("data/{path}", "/here/archive")
    }

    result = survey_with("--json")
    expect result.exit_code == 3
    reason = "it's a link, which isn't followed"
    days = ["tv/2027/01/06", "web/dt=2027-01-06"]
    expect result.stderr == days.map(day => "stragglers: {day}: {reason}\n").join("")
    document = json.parse(result.stdout)
    expect document.at("problems").json()
      == "[" + days.map(day => "\{\"path\":\"{day}\",\"reason\":\"{reason}\"}").join(",") + "]"
    expect document.at("left_out").json() == `[{"reason":"link","count":1,"example":"tv/latest"}]`
    [tv] = json.decode<model.Answer>(result.stdout).sources else panic("there's one source")
    expect tv.name == "tv" and tv.hours.map(hour => hour.verdict) == ["whole"]
  })
}

test "a link in place of an hour or its day is named, and one further up is left out" {
  source = each("tv", "tv/eu")
  spelling = each(
    "2027/01/06/05",
    "2027/1/6/5",
    "2027-01-06/05",
    "20270106/5",
    "dt=2027-01-06/hr=05",
    "year=2027/month=1/day=6/hour=5",
    "2027-01-06T05",
  )
  names = "{source}/{spelling}".split('/').list()
  depth = each(1..=names.size)
  link = names[..depth].join("/")
  is_hour = depth == names.size
  is_day = depth == names.size - 1 and spelling.has('/')
  has_other_hour = each(true, false)
  on_machine(() => {
    put("01T00:00:00", "archive/05/a", 6)
    if has_other_hour { put("07T06:05:00", "data/web/2027010705/_SUCCESS") }
    put_link("data/{link}", "/here/archive")
    result = survey_with("--json")
    if is_hour or is_day {
      expect result.exit_code == 3
      expect result.stderr == "stragglers: {link}: it's a link, which isn't followed\n"
      document = json.parse(result.stdout)
      expect document.at("problems").item(0).at("path").text() == link
      expect document.at("left_out").json() == "[]"
      expect json.decode<model.Answer>(result.stdout).sources.size
        == Int(has_other_hour) + Int(is_hour)
    } else if has_other_hour {
      expect result.exit_code == 0 and result.stderr == ""
      expect json.parse(result.stdout).at("left_out").item(0).at("example").text() == link
    } else {
      expect result.exit_code == 2 and result.stdout == ""
    }
  })
}

test "a link under ROOT makes a report unknown, unless it's in an hour that isn't covered" {
  (link, verdict) = each(
    ("{hour_five}/link", "unknown"),
    ("data/tv/2027/01/09", "unknown"),
    ("data/tv/2027010800", "whole"),
  )
  with_daily_report(scene: () => {
    put_link(link, "a")
    expect_daily("{verdict} 24,000 0 0 0 -", exit_code: 3)
  })
}

test "a link under DIR is a problem, and leaves the other reports as they were" {
  with_daily_report(scene: () => {
    for name in ["2027-01-06", "latest"] { put_link("out/daily/{name}", "2027-01-07") }
    expect survey_day("--reports out") == CommandResult {
      exit_code: 3,
      stdout: survey_day("").stdout
        + "\nReports: 1 whole.\n\nThe survey is incomplete: 1 entry couldn't be measured.\n",
      stderr: "stragglers: out/daily/2027-01-06: it's a link, which isn't followed\n",
    }
  })
}
