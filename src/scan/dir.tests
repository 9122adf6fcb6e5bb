import file_details
import system { FakeDisk, FileTime }
import unix { FileControl, FileInfo }
import ../hours { Stamp }
import ./entries { TimeField }
import ./helpers { backdate_at, messages_in, path_of, usual, write_at }
import ./remarks { Problem }

with Fs, Disk, FileInfo, FileControl = FakeDisk.new()

fn reports_in_data(convention: Convention = usual) -> ReportTree {
  read_reports("data", "out", convention)
}

test "a report is any marked folder that spells an hour or a day, even inside another" {
  for at, folder in ["tv/1970/1/2", "tv/1970/1/2/3", "tv/1970/1/2/3/eu/19700103", "1970010104"] {
    write_at(10 + at, "{folder}/_SUCCESS", 0)
    write_at(50, "{folder}/part-0", 1)
  }

  for path in ["_SUCCESS", "tv/1970/1/_SUCCESS", "tv/1970/1/3/a", "_old/19700101/_SUCCESS"] {
    write_at(10, path, 0)
  }

  tree = reports_in_data()
  expect tree.remarks.problems.is_empty()
  expect tree.reports.map(
    report => "{report.folder} {report.name} {report.start / 3600} {report.hours} {report.marker.second}"
  )
    == [
      "1970010104 . 4 1 13",
      "tv/1970/1/2 tv 24 24 10",
      "tv/1970/1/2/3 tv 27 1 11",
      "tv/1970/1/2/3/eu/19700103 tv/1970/1/2/3/eu 48 24 12",
    ]
}

test "reports are in order of name, start and folder" {
  folders: List<Text> = [
    "a/19700101",
    "a/19700101/0",
    "a/19700101/9",
    "a/19700101/10",
    "a/1970-01-02",
    "a-b/19700101",
    "a/b/19700101",
  ]
  for folder in folders { write_at(10, "{folder}/_SUCCESS", 0) }
  expect reports_in_data().reports.map(report => report.folder) == folders
}

test "a report's marker has the name and the time that are asked for, and may be of any kind" {
  write_at(10, "19700101/_SUCCESS", 0)
  write_at(10, each("19700102/DONE", "19700102/DONE/a"), 0)
  backdate_at(50, "19700102/DONE")
  (time, second) = each((TimeField.changed, 50), (TimeField.modified, 1))
  [report] =
    reports_in_data(Convention { marker: "DONE", time }).reports else panic("there's one report")
  expect report.folder == "19700102" and report.marker == Stamp { second }
}

test "among reports, a link is a problem only if it's named as an hour or a day" {
  write_at(10, "19700101/a", 0)
  for path in ["19700101/_SUCCESS", "19700101/05", "19700101/b", "19700102", "latest"] {
    file_details.make_symlink("a", path_of("data/{path}"))
  }

  tree = read_reports("data", each("out", "out/"), usual)
  expect tree.reports.map(report => report.folder) == ["19700101"]
  expect messages_in(tree.remarks)
    == ["19700101/05", "19700102"].map(path => "out/{path}: it's a link, which isn't followed")
}

test "a report's marker that can't be measured is a problem, but its other files aren't measured" {
  time = FileTime.from_seconds(253_402_300_800)
  for path in ["19700101/_SUCCESS", "19700101/a"] {
    write_at(10, path, 1)
    file_details.set_times(path_of("data/{path}"), time, time)
  }

  problem = Problem { path: "out/19700101/_SUCCESS", cause: :time_out_of_range }
  expect reports_in_data(Convention { ..usual, time: :modified })
    == ReportTree { remarks: Remarks { problems: [problem] } }
}

test "whichever call fails, no report is lost without a problem" {
  for folder in ["a/19700101", "a/19700101/05", "b/1970010100"] {
    write_at(10, "{folder}/_SUCCESS", 0)
  }

  complete = reports_in_data().reports
  var faults_reported = 0
  for calls_before_fault in 0..1000 {
    Fs.failing_calls = [calls_before_fault]
    tree = reports_in_data() catch _ { continue }
    if not Fs.failing_calls.is_empty() { break }
    expect tree.reports.all(report => complete.has(report))
    expect tree.remarks.problems.is_empty() == (tree.reports == complete)
    faults_reported += tree.remarks.problems.size
  }

  expect not Fs.failing_calls.is_empty() and faults_reported >= 10
}
