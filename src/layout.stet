// Recognizes an hour's folder by its path.
import time

// `source` is the path above the names that spell the hour, or "." if there's none.
pub data Place { source: Text, start: Moment }

// The ways to spell an hour, in UTC. Y, M, D and H stand for digits.
const patterns: List<Text> = [
  "YYYY/MM/DD/HH",
  "YYYY-MM-DD/HH",
  "YYYYMMDD/HH",
  "YYYY-MM-DDTHH",
  "YYYY-MM-DD-HH",
  "YYYYMMDDHH",
]

// Whether a partition's key may name this part of a pattern. So neither region=05 nor day=05 is
// taken for five o'clock.
fn fits(key: Str, part: Str) -> Bool {
  match key {
    "year" => part == "YYYY"
    "month" => part == "MM"
    "day" | "date" | "dt" | "ds" => part.contains("DD")
    "hour" | "hr" => part.contains("HH")
    else => false
  }
}

// Returns none if `path`, which is relative to the top of the survey, doesn't end in an hour.
pub fn place_of(path: Str) -> Place? {
  names = path.split('/').list()
  for pattern in patterns {
    parts = pattern.split('/').list()
    source_depth = names.size - parts.size
    if source_depth < 0 { continue }
    spelling =
      List.filled_by(parts.size, at => value_of(names[source_depth + at], parts[at])).join("/")
    start = read_hour(spelling, pattern) else continue
    source = if source_depth == 0 { "." } else { names[..source_depth].join("/") }
    return Place { source, start }
  }

  none
}

// Returns the day's first hour, if `path` ends in a day that an hour's folder could follow.
pub fn day_of(path: Str) -> Place? { place_of("{path}/00") }

pub fn is_day(path: Str) -> Bool { day_of(path) is not none }

// Turns 5, or a partition's name such as hour=5, into 05, and leaves other names alone.
fn value_of(name: Str, part: Str) -> Text {
  value = if name.cut('=') is (key, some(keyed)) and fits(key, part) { keyed } else { name }
  if value.size == 1 { "0{value}" } else { value }
}

fn read_hour(spelling: Str, pattern: Str) -> Moment? {
  if spelling.size != pattern.size { return none }
  var year = 0, month = 0, day = 0, hour = 0
  for at, expected in pattern.bytes {
    found = spelling[at]
    match expected {
      'Y' => year = year * 10 + try found.to_digit(10)
      'M' => month = month * 10 + try found.to_digit(10)
      'D' => day = day * 10 + try found.to_digit(10)
      'H' => hour = hour * 10 + try found.to_digit(10)
      else => if found != expected { return none }
    }
  }

  date = try time.Date.of(year, month, day)
  date.at(try time.TimeOfDay.of(hour, 0, 0))
}
