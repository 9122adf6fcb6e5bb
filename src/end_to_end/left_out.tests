// What's counted as left out of either tree.
import json
import server/scenarios { CommandResult }
import ../main { expect_output, markers_in, on_machine, put, survey_with }
import ../model

with scenarios

test "marked folders that aren't reports are counted, after what else is left out" {
  stdout = """
    Source tv
      No wait is recommended, since no hour that counts has any bytes.
      Hours: 1 counted. An hour counts from 1d after its end.

      Bytes in all hours: 0 on time, 0 late, 0 undetermined.

      No hour was found to need reprocessing.

    Reports: 1 whole.

    Left out as outside every hour's folder: 1, such as notes.txt
    Left out as marked folders that aren't reports: 2, such as out/byregion/2020-01-07/region=eu

    """
  folders: List<Text> = [
    "data/tv/2020/01/07/05",
    "out/hourly/2020-01-07T05",
    "out/monthly/2020-01",
    "out/byregion/2020-01-07/region=eu",
    "out/monthly/_temporary/0",
  ]
  files = markers_in(folders) + [("data/notes.txt", 1), ("out/monthly/2020-02/part-0", 0)]
  expect_output(files, "--reports {each("out", "out/")}", CommandResult { exit_code: 0, stdout })
}

test "their count ignores --since" {
  stdout = """
    Since 2020-01-07T00:00:00Z.

    Source tv
      No wait is recommended, since no hour that counts has any bytes.
      Hours: 1 counted. An hour counts from 1d after its end.

      Bytes in all hours: 0 on time, 0 late, 0 undetermined.

      No hour was found to need reprocessing.

    Reports: 1 partial.
      folder                   verdict  on time  late  undetermined  gaps  first gap
      retention/dt=2020-01-07  partial        0     0             0    23  tv 2020-01-07T01:00:00Z

    Left out as marked folders that aren't reports: 2, such as out/retention/dt=2020-01-06/day=7

    """
  files = markers_in([
    "data/tv/2020/01/07/00",
    "out/retention/dt=2020-01-06",
    "out/retention/dt=2020-01-07",
    "out/retention/dt=2020-01-06/day=7",
    "out/retention/dt=2020-01-07/day=7",
  ])
  options = "--reports out --since 2020-01-07T00:00:00Z"
  expect_output(files, options, CommandResult { exit_code: 1, stdout })
}

// `/` sorts after `-`, and a marker after digits, so the walk isn't in order of name.
table Name | text: Str {
  plain    | "a"
  dashed   | "a-b"
  month    | "2027-01"
  day      | "2027-01-07"
  hour     | "05"
  region   | "region=eu"
  hidden   | "_temporary"
}

type DrawnFolder = List<Name> where it.size <= 3

test "each marked folder below DIR is a report or is counted, unless it's hidden" (
  drawn: [DrawnFolder; 6],
  has_other_marker: Bool,
) {
  marker = if has_other_marker { "DONE" } else { "_SUCCESS" }
  var reports = Set<Text>.of(["2027010705"]), others = Set<Text>()
  on_machine(() => {
    for folder in ["data/tv/2027010705", "out/2027010705"] {
      put("08T00:00:00", "{folder}/{marker}")
    }

    for names in drawn {
      folder = names.map(name => "/{name.text}").join("")
      put("08T00:00:00", "out{folder}/{marker}")
      if names.is_empty() or names.has(:hidden) { continue }
      if names is [.., :day] | [.., :day, :hour] {
        reports.add(folder[1..])
      } else {
        others.add("out{folder}")
      }
    }

    output = survey_with("--reports out --json --marker {marker}").stdout
    checked = json.decode<model.ReportsAnswer>(output).reports
    expect checked.map(report => report.folder).sorted() == reports.keys().sorted()
    expect json.parse(output).at("left_out").json() == match others.keys().min() {
      some(first) =>
        "[\{\"reason\":\"not_reports\",\"count\":{others.size},\"example\":\"{first}\"}]"
      none => "[]"
    }
  })
}

test "what a source that's named like an hour leaves out is counted once" {
  stdout = """
    Source 4821031507
      No wait is recommended, since no hour that counts has any bytes.
      Hours: 1 counted. An hour counts from 1d after its end.

      Bytes in all hours: 0 on time, 0 late, 0 undetermined.

      No hour was found to need reprocessing.

      Every hour:
        folder                    standing  verdict  on time  late  undetermined
        4821031507/2020/01/07/05  counted   whole          0     0             0

    Source tv
      No wait is recommended, since no hour that counts has any bytes.
      Hours: 1 recent. An hour counts from 1d after its end.

      Bytes in all hours: 0 on time, 0 late, 2 undetermined.
      No marker in 1 hour.

      No hour was found to need reprocessing.

      Every hour:
        folder         standing  verdict   on time  late  undetermined
        tv/2020010705  recent    unmarked        0     0             2

    Left out as hidden by a leading . or _: 2, such as 4821031507/.lock
    Left out as outside every hour's folder: 1, such as 4821031507/notes.txt

    """
  files: List<(Text, Int)> = [
    ("data/4821031507/2020/01/07/05/_SUCCESS", 0),
    ("data/4821031507/.lock", 1),
    ("data/4821031507/notes.txt", 3),
    ("data/4821031507/2020/01/07/05/_logs/a", 1),
    ("data/tv/2020010705/2020010706/a", 2),
  ]
  expect_output(files, "--all-hours", CommandResult { exit_code: 0, stdout })
}

test "each kind is counted across hours and sources, in the order that they're found" {
  stdout = """
    Source tv
      No wait is recommended, since no hour that counts has any bytes.
      Hours: 2 counted. An hour counts from 1d after its end.

      Bytes in all hours: 0 on time, 0 late, 0 undetermined.

      No hour was found to need reprocessing.

    Left out as outside every hour's folder: 2, such as README
    Left out as hidden by a leading . or _: 3, such as tv/2020/01/07/05/._SUCCESS.crc

    """
  files: List<(Text, Int)> = [
    ("data/README", 1),
    ("data/tv/2020/01/07/05/_SUCCESS", 0),
    ("data/tv/2020/01/07/06/_SUCCESS", 0),
    ("data/tv/2020/01/07/05/._SUCCESS.crc", 1),
    ("data/tv/2020/01/07/06/_temporary/0/a", 1),
    ("data/tv/2020/01/07/06/_temporary/0/b", 1),
    ("data/tv/2020/01/07/list.txt", 1),
    ("data/web/.snapshot/2020010705/a", 1),
  ]
  expect_output(files, "", CommandResult { exit_code: 0, stdout })
}

test "a report's marked subfolder is counted, but not a marker at the top of DIR" {
  stdout = """
    Source tv
      No wait is recommended, since no hour that counts has any bytes.
      Hours: 1 counted. An hour counts from 1d after its end.

      Bytes in all hours: 0 on time, 0 late, 0 undetermined.

      No hour was found to need reprocessing.

      Every hour:
        folder            standing  verdict  on time  late  undetermined
        tv/2020/01/07/05  counted   whole          0     0             0

    Reports: 1 whole.
      folder      verdict  on time  late  undetermined  gaps  first gap
      2020010705  whole          0     0             0     0  -

    Left out as marked folders that aren't reports: 2, such as out/2020010705-old

    """
  files: List<(Text, Int)> = [
    ("data/tv/2020/01/07/05/_SUCCESS", 0),
    ("out/_SUCCESS", 0),
    ("out/2020010705/_SUCCESS", 0),
    ("out/2020010705/eu/_SUCCESS", 0),
    ("out/2020010705-old/_SUCCESS", 0),
    ("out/_old/2020010704/_SUCCESS", 0),
  ]
  expect_output(files, "--reports out/ --all-hours", CommandResult { exit_code: 0, stdout })
}
