// The reports that --reports checks, and how a file stands against one. A job is the run that made
// a report, and ended by writing its marker.
import ./hours {
  Arrival, File, Hour, Second, Split, Stamp, Timing, is_earlier, nanos_since_1970, remains,
}
import ./waits { Wait }

pub type HoursCovered = Int where it == 1 or it == 24

pub data Report { folder: Text, name: Text, start: Second, hours: HoursCovered, marker: Stamp }

// However its subfolders were moved, the file was in its hour before the job began.
pub spec fn is_on_time(file: File, report: Report, takes: Int) -> Bool {
  nanos_since_1970(file.arrival.latest) < nanos_since_1970(report.marker) - takes * 1_000_000_000
}

pub spec fn is_late(file: File, report: Report) -> Bool {
  nanos_since_1970(file.arrival.earliest) > nanos_since_1970(report.marker)
}

spec fn later_of(one: Stamp, other: Stamp) -> Stamp {
  if nanos_since_1970(one) < nanos_since_1970(other) { other } else { one }
}

pub spec fn seen_in(hour: Hour) -> [File] {
  moved = hour.moved_at_for_reports else return hour.files
  hour.files.map(file => File {
    ..file,
    arrival: Arrival {
      earliest: later_of(file.arrival.earliest, moved),
      latest: later_of(file.arrival.latest, moved),
    },
  }) + [File { size: 0, arrival: Arrival { earliest: moved, latest: moved } }]
}

pub spec fn remaining_of(reports: [Report], since: Second?) -> [Report] {
  reports.filter(report => covers_remaining(report, since))
}

pub spec fn covers_remaining(report: Report, since: Second?) -> Bool {
  any number in 0..report.hours { remains(report.start + number * 3600, since) }
}

pub fn Report.covers_only_earlier(self, since: Second?) -> Bool {
  claim result == not covers_remaining(self, since)

  is_earlier(@start + (@hours - 1) * 3600, since)
}

// An hour's files, as a report sees them: none came before its folder was moved in. The move counts
// as an empty file, since a report can also miss an hour that has none.
pub fn files_in(hour: Hour) -> List<File> {
  claim identical(result, seen_in(hour))

  moved = hour.moved_at_for_reports else return hour.files
  hour.files.map(file => File { ..file, arrival: file.arrival.no_earlier_than(moved) })
    + [File { size: 0, arrival: Arrival.at(moved) }]
}

// The job began `takes` seconds before the report's marker.
pub fn Report.timing(self, file: File, takes: Wait) -> Timing {
  claim (result is :on_time) == is_on_time(file, self, takes)
  claim (result is :late) == is_late(file, self)

  if file.arrival.earliest > @marker { return :late }

  // This isn't a Stamp, since a long job may have begun before the year 0.
  began = (@marker.second - takes, @marker.nanos)
  latest = file.arrival.latest
  if (Int(latest.second), latest.nanos) < began { :on_time } else { :undetermined }
}

pub fn Report.split(self, files: [File], takes: Wait) -> Split {
  claim result.on_time + result.late + result.undetermined == files.sum(file => file.size)
  claim result.on_time
    == files.sum(file => if is_on_time(file, self, takes) { file.size } else { 0 })
  claim result.late == files.sum(file => if is_late(file, self) { file.size } else { 0 })

  var split = Split {}
  for file in files {
    match @timing(file, takes) {
      :on_time => split.on_time += file.size
      :late => split.late += file.size
      :undetermined => split.undetermined += file.size
    }
  }

  split
}
