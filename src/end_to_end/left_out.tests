// What's counted as left out of either tree.
import json
import server/scenarios { CommandResult }
import ../main { expect_output, markers_in, on_machine, put, survey_with }
import ../model

with scenarios

test "marked folders that aren't reports are counted, after what else is left out" {
  stdout = """
    Source tv
      No wait is recommended, since no hour that counts has any bytes.
      Hours: 1 counted. An hour counts from 1d after its end.

      Bytes in all hours: 0 on time, 0 late, 0 undetermined.

      No hour was found to need reprocessing.

    Reports: 1 whole.

    Left out as outside every hour's folder: 1, such as notes.txt
    Left out as marked folders that aren't reports: 2, such as out/byregion/2020-01-07/region=eu

    """
  folders: List<Text> = [
    "data/tv/2020/01/07/05",
    "out/hourly/2020-01-07T05",
    "out/monthly/2020-01",
    "out/byregion/2020-01-07/region=eu",
    "out/monthly/_temporary/0",
  ]
  files = markers_in(folders) + [("data/notes.txt", 1), ("out/monthly/2020-02/part-0", 0)]
  expect_output(files, "--reports {each("out", "out/")}", CommandResult { exit_code: 0, stdout })
}

test "their count ignores --since" {
  stdout = """
    Since 2020-01-07T00:00:00Z.

    Source tv
      No wait is recommended, since no hour that counts has any bytes.
      Hours: 1 counted. An hour counts from 1d after its end.

      Bytes in all hours: 0 on time, 0 late, 0 undetermined.

      No hour was found to need reprocessing.

    Reports: 1 partial.
      folder                   verdict  on time  late  undetermined  gaps  first gap
      retention/dt=2020-01-07  partial        0     0             0    23  tv 2020-01-07T01:00:00Z

    Left out as marked folders that aren't reports: 2, such as out/retention/dt=2020-01-06/day=7

    """
  files = markers_in([
    "data/tv/2020/01/07/00",
    "out/retention/dt=2020-01-06",
    "out/retention/dt=2020-01-07",
    "out/retention/dt=2020-01-06/day=7",
    "out/retention/dt=2020-01-07/day=7",
  ])
  options = "--reports out --since 2020-01-07T00:00:00Z"
  expect_output(files, options, CommandResult { exit_code: 1, stdout })
}

// `/` sorts after `-`, and a marker after digits, so the walk isn't in order of name.
table Name | text: Str {
  plain    | "a"
  dashed   | "a-b"
  month    | "2027-01"
  day      | "2027-01-07"
  hour     | "05"
  region   | "region=eu"
  hidden   | "_temporary"
}

type DrawnFolder = List<Name> where it.size <= 3

test "each marked folder below DIR is a report or is counted, unless it's hidden" (
  drawn: [DrawnFolder; 6],
  has_other_marker: Bool,
) {
  marker = if has_other_marker { "DONE" } else { "_SUCCESS" }
  var reports = Set<Text>.of(["2027010705"]), others = Set<Text>()
  on_machine(() => {
    for folder in ["data/tv/2027010705", "out/2027010705"] {
      put("08T00:00:00", "{folder}/{marker}")
    }

    for names in drawn {
      folder = names.map(name => "/{name.text}").join("")
      put("08T00:00:00", "out{folder}/{marker}")
      if names.is_empty() or names.has(:hidden) { continue }
      if names is [.., :day] | [.., :day, :hour] {
        reports.add(folder[1..])
      } else {
        others.add("out{folder}")
      }
    }

    output = survey_with("--reports out --json --marker {marker}").stdout
    checked = json.decode<model.ReportsAnswer>(output).reports
    expect checked.map(report => report.folder).sorted() == reports.keys().sorted()
    expect json.parse(output).at("left_out").json() == match others.keys().min() {
      some(first) =>
        "[\{\"reason\":\"not_reports\",\"count\":{others.size},\"example\":\"{first}\"}]"
      none => "[]"
    }
  })
}
