// One hour's folder, and how its files stand against its marker.
import time { Timestamp }

// Seconds since 1970, in the years 0 to 9999.
pub type Second = Int where first_second <= it <= last_second
pub const first_second = -62_167_219_200
pub const last_second = 253_402_300_799
pub type Nanos = Int where 0 <= it < 1_000_000_000
pub type ByteCount = Int where it >= 0

// A file's time. It keeps the nanoseconds, since rounding would make ties that never happened.
pub data Stamp { second: Second, nanos: Nanos = 0 }
Stamp is Ordered

// The form in which times are printed.
pub fn Stamp.timestamp(self) -> Timestamp {
  Timestamp.from_stand_in((@second, @nanos)) else panic("a Stamp has a Timestamp's range")
}

pub fn timestamp_of(second: Second) -> Timestamp { Stamp { second }.timestamp() }

// A file came into its hour at some time from `earliest` to `latest`. They only differ if a
// subfolder that holds it may have been moved in.
pub data Arrival { earliest: Stamp, latest: Stamp } where earliest <= latest

pub fn Arrival.at(stamp: Stamp) -> Arrival { Arrival { earliest: stamp, latest: stamp } }

pub fn Arrival.no_earlier_than(self, stamp: Stamp) -> Arrival {
  Arrival { earliest: max(@earliest, stamp), latest: max(@latest, stamp) }
}

// `may_have_missed_hour_marker` is set by moves.with_doubts. A report has a marker of its own, so
// it goes by `arrival` alone.
pub data File { size: ByteCount, arrival: Arrival, may_have_missed_hour_marker: Bool = false }

// `moved_at_for_reports` is exactly when the folder itself was moved into place, if its times date
// that. The hour's own verdict and the wait ignore it.
pub data Hour {
  folder: Text,
  start: Second,
  moved_at_for_reports: Stamp? = none,
  marker: Stamp? = none,
  files: List<File> = [],
  is_fully_read: Bool = true,
}

pub type Timing = on_time | late | undetermined

pub data Split { on_time: ByteCount = 0, late: ByteCount = 0, undetermined: ByteCount = 0 }

pub table Verdict | needs_reprocessing: Bool {
  whole           | false  // Every file came before the marker.
  late            | true   // A file came after it.
  tied            | true   // None came after it, but one has the marker's very time.
  doubtful        | true   // No file is known to have missed it, but a subfolder may have.
  unmarked        | false  // There's no marker to judge the files by, though a report may exist.
  unknown         | false  // Part of the folder couldn't be read, and the rest shows no fault.
}

pub spec fn nanos_since_1970(stamp: Stamp) -> Int { stamp.second * 1_000_000_000 + stamp.nanos }

pub spec fn is_on_time(file: File, marker: Stamp?) -> Bool {
  marker is some(marked)
    and nanos_since_1970(file.arrival.earliest) < nanos_since_1970(marked)
    and not file.may_have_missed_hour_marker
}

spec fn is_late(file: File, marker: Stamp?) -> Bool {
  marker is some(marked) and nanos_since_1970(file.arrival.earliest) > nanos_since_1970(marked)
}

pub spec fn is_stale(hour: Hour) -> Bool {
  hour.marker is not none and any file in hour.files { not is_on_time(file, hour.marker) }
}

pub spec fn is_in_order(hours: [Hour]) -> Bool {
  every later in 0..hours.size {
    every at in 0..later { hours[at].start <= hours[later].start }
  }
}

pub spec fn on_time_bytes(hour: Hour) -> Int {
  hour.files.sum(file => if is_on_time(file, hour.marker) { file.size } else { 0 })
}

pub spec fn late_bytes(hour: Hour) -> Int {
  hour.files.sum(file => if is_late(file, hour.marker) { file.size } else { 0 })
}

// Whether --since leaves in the hour that begins at `start`.
pub spec fn remains(start: Int, since: Second?) -> Bool {
  if since is some(time) { time <= start } else { true }
}

pub spec fn remaining_of(hours: [Hour], since: Second?) -> [Hour] {
  hours.filter(hour => remains(hour.start, since))
}

pub fn is_earlier(start: Int, since: Second?) -> Bool {
  claim result == not remains(start, since)

  since is some(time) and start < time
}

pub fn File.timing(self, marker: Stamp?) -> Timing {
  claim (result is :on_time) == is_on_time(self, marker)
  claim (result is :late) == is_late(self, marker)
  claim if marker == @arrival.earliest { result is :undetermined }

  marked = marker else return :undetermined
  if @arrival.earliest < marked and not @may_have_missed_hour_marker { return :on_time }
  if @arrival.earliest > marked { :late } else { :undetermined }
}

pub fn Hour.bytes(self) -> ByteCount { @files.sum(file => file.size) }

pub fn Hour.split(self) -> Split {
  // Every byte is in exactly one of the three parts.
  claim result.on_time + result.late + result.undetermined == @files.sum(file => file.size)
  claim result.on_time == on_time_bytes(self) and result.late == late_bytes(self)

  var split = Split {}
  for file in @files {
    match file.timing(@marker) {
      :on_time => split.on_time += file.size
      :late => split.late += file.size
      :undetermined => split.undetermined += file.size
    }
  }

  split
}

pub fn Hour.count(self, timing: Timing) -> Int {
  @files.count(file => file.timing(@marker) == timing)
}

// This goes by files and not by bytes, since a file that was emptied changes the input too.
pub fn Hour.verdict(self) -> Verdict {
  claim result.needs_reprocessing == is_stale(self)

  // Nobody is told that an hour was whole unless all of it was seen to come before the marker.
  claim (result is :whole)
    == (@is_fully_read
      and @marker is not none
      and every file in @files { is_on_time(file, @marker) })

  if @count(:late) > 0 { return :late }
  if @files.any(file => @marker == file.arrival.earliest) { return :tied }
  if @marker is not none and @count(:undetermined) > 0 { return :doubtful }
  if not @is_fully_read { return :unknown }
  if @marker is none { :unmarked } else { :whole }
}
