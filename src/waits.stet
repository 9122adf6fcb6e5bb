// How long after its hour's end a job has to wait for the bytes. Waits are in whole seconds.
import ./hours { ByteCount, File, Hour }

pub type Wait = Int where 0 <= it <= 400_000_000_000  // More than the 10,000 years of `Second`.

pub type Percent = Decimal(4)
pub type Share = Percent where 0 < it <= 100, "has to be above 0, and at most 100"

const units_in_whole = 1_000_000  // 100%, in a Percent's last place.

pub fn end_of(hour: Hour) -> Int { hour.start + 3600 }

// The shortest wait that captures the file. A job that starts at the file's very time may miss it,
// just as with a marker, so a file that comes exactly 60 s after its hour needs 61 s.
pub fn wait_for(file: File, hour: Hour) -> Wait {
  claim every wait: Wait { is_captured(file, hour, wait) == (wait >= result) }

  max(file.arrival.earliest.second + 1 - end_of(hour), 0)
}

pub fn longest_wait(hour: Hour) -> Wait {
  claim every file in hour.files { is_captured(file, hour, result) }
  claim result == 0 or any file in hour.files { not is_captured(file, hour, result - 1) }

  var longest: Wait = 0
  for file in hour.files { longest = max(longest, wait_for(file, hour)) }
  longest
}

pub spec fn is_captured(file: File, hour: Hour, wait: Int) -> Bool {
  file.arrival.earliest.second * 1_000_000_000 + file.arrival.earliest.nanos
    < (hour.start + 3600 + wait) * 1_000_000_000
}

spec fn hour_captured(hour: Hour, wait: Int) -> Int {
  hour.files.sum(file => if is_captured(file, hour, wait) { file.size } else { 0 })
}

pub spec fn all_captured(hours: [Hour], wait: Int) -> Int {
  hours.sum(hour => hour_captured(hour, wait))
}

pub spec fn all_bytes(hours: [Hour]) -> Int { hours.sum(hour => hour.files.sum(file => file.size)) }

pub spec fn captures_share(hours: [Hour], wait: Int, share: Share) -> Bool {
  all_captured(hours, wait) * 1_000_000 >= all_bytes(hours) * share.units
}

pub fn total_bytes(hours: [Hour]) -> ByteCount {
  claim result == all_bytes(hours)

  hours.sum(hour => hour.bytes())
}

pub fn captured_bytes(hours: [Hour], wait: Wait) -> ByteCount {
  claim result == all_captured(hours, wait)

  var bytes = 0
  for hour in hours {
    for file in hour.files {
      if wait_for(file, hour) <= wait { bytes += file.size }
    }
  }

  bytes
}

// Returns none if the hours hold no bytes, since then there's nothing to go by.
pub fn shortest_wait(hours: [Hour], share: Share) -> Wait? {
  claim (result is none) == (all_bytes(hours) == 0)
  claim if result is some(wait) { captures_share(hours, wait, share) }
  claim if result is some(wait) {
    every shorter in 0..wait { not captures_share(hours, shorter, share) }
  }

  total = total_bytes(hours)
  if total == 0 { return none }
  needed = i128(total) * share.units

  var low: Wait = 0, high: Wait = 0
  for at, hour in hours {
    invariant every done in hours[..at] {
      every file in done.files { is_captured(file, done, high) }
    }

    high = max(high, longest_wait(hour))
  }

  prove all_captured(hours, high) == all_bytes(hours)
  while low < high {
    // `high` is long enough, and anything below `low` is too short.
    invariant low <= high and captures_share(hours, high, share)
    invariant low == 0 or not captures_share(hours, low - 1, share)

    middle = (low + high) / 2
    if i128(captured_bytes(hours, middle)) * units_in_whole >= needed {
      high = middle
    } else {
      low = middle + 1
    }
  }

  high
}
