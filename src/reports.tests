const report = Report {
  folder: "daily/19700101",
  name: "daily",
  start: 0,
  hours: 24,
  marker: Stamp { second: 90_000, nanos: 500 },
}

fn file(size: Size, second: Second, nanos: hours.Nanos) -> File {
  File { size, arrival: Arrival.at(Stamp { second, nanos }) }
}

// An early file, whose subfolder may have been moved in as late as `by`.
fn movable(by: Stamp) -> File {
  File { size: 1, arrival: Arrival { earliest: Stamp { second: 10 }, latest: by } }
}

test "a file is undetermined from the job's start to its marker, to the nanosecond" {
  files = [
    file(1, 89_000, 499),
    file(20, 89_000, 500),
    file(300, 90_000, 500),
    file(4000, 90_000, 501),
  ]
  expect report.split(files, 1000) == Split { on_time: 1, late: 4000, undetermined: 320 }
  expect report.split(files, 0) == Split { on_time: 21, late: 4000, undetermined: 300 }
}

test "so is an earlier file that may have been moved in when or after the job began" {
  (second, nanos, timing) = each(
    (89_000, 499, Timing.on_time),
    (89_000, 500, Timing.undetermined),
    (99_000, 0, Timing.undetermined),
  )
  expect report.timing(movable(by: Stamp { second, nanos }), 1000) == timing
}

test "a doubt about the hour's own marker isn't held against the report" {
  doubted = File { ..movable(by: Stamp { second: 5000 }), may_have_missed_hour_marker: true }
  expect report.timing(doubted, 0) == :on_time
}

test "a job may have begun before the year 0" {
  expect report.timing(file(1, -62_167_219_200, 0), 400_000_000_000) == :undetermined
}
