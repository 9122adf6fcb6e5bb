import time

fn place(source: Str, start: Str) -> Place {
  Place { source, start: time.parse(start) else panic("that's a time") }
}

test "each spelling names the same hour" {
  spelling = each(
    "2027/01/08/05",
    "2027-01-08/05",
    "20270108/05",
    "2027-01-08T05",
    "2027-01-08-05",
    "2027010805",
    "2027/1/8/5",
    "2027-01-08/5",
    "20270108/5",
    "dt=2027-01-08/hr=05",
    "year=2027/month=1/day=8/hour=5",
  )
  expect place_of(spelling) == place(".", "2027-01-08T05:00:00Z")
  expect place_of("tv/eu/{spelling}") == place("tv/eu", "2027-01-08T05:00:00Z")
}

test "a source's one-digit names are left as they are" {
  expect place_of("1/2/2027/1/8/5") == place("1/2", "2027-01-08T05:00:00Z")
}

test "other paths aren't hours" {
  path = each(
    "",
    "tv",
    "tv/2027/01/08",
    "tv/2027-01-08",
    "tv/2027-01-08T24",
    "tv/2027-02-29T00",
    "tv/2027-13-01T00",
    "tv/2027-01-08T05.old",
    "tv/2027-01-08T+5",
    "tv/2027-01-08T5",
    "tv/2027-01-08-5",
    "tv/2027-1-7/05",
    "tv/2027/01/07/005",
    "tv/2027/01/07/x",
    "tv/2027/0/7/5",
    "tv/7/1/7/5",
    "tv/2027-01-08T05/parts",
    "tv/dt=2027-01-08/region=05",
    "tv/dt=2027-01-08/hour=",
  )
  expect place_of(path) == none
}

// The keys that may name each part of 05:00 on 2027-01-08.
fn keys_for(value: Str) -> List<Text> {
  day: List<Text> = ["day", "date", "dt", "ds"]
  hour: List<Text> = ["hour", "hr"]
  match value {
    "2027" => ["year"]
    "01" | "1" => ["month"]
    "08" | "8" | "2027-01-08" | "20270108" => day
    "05" | "5" => hour
    else => day + hour
  }
}

test "with any key on any name, a path is its hour or day if the keys fit, and otherwise none" {
  values = each(
    "2027/01/08/05",
    "2027/1/8/5",
    "2027-01-08/05",
    "20270108/5",
    "2027-01-08T05",
    "2027-01-08-05",
    "2027010805",
  )
    .split('/')
    .list()
  var paths: List<(Text, Bool)> = [("tv", true)]
  for value in values {
    var longer = List<(Text, Bool)>()
    for (path, fits) in paths {
      if value is "05" | "5" {
        expect day_of(path) == if fits { place("tv", "2027-01-08T00:00:00Z") } else { none }
      }

      longer.push(("{path}/{value}", fits))
      for key in ["year", "month", "day", "date", "dt", "ds", "hour", "hr", "region", ""] {
        longer.push(("{path}/{key}={value}", fits and keys_for(value).has(key)))
      }
    }

    paths = longer
  }

  for (path, fits) in paths {
    expect place_of(path) == if fits { place("tv", "2027-01-08T05:00:00Z") } else { none }
  }
}

test "any hour reads back from its path" (date: time.Date, hour: time.Hour) {
  expect place_of("web/{date}/{hour.zero_pad(2)}")
    == Place { source: "web", start: date.start_of_day() + 1h * hour }
}

test is_day {
  "2027/01/06"                 => true
  "tv/2027/1/6"                => true
  "tv/2027-01-06"              => true
  "tv/20270106"                => true
  "tv/dt=2027-01-06"           => true
  "tv/year=2027/month=1/day=6" => true
  "tv/2027/01"                 => false
  "tv/2027/02/29"              => false
  "tv/2027-1-6"                => false
  "tv/2027-01-06.old"          => false
  "tv/region=2027-01-06"       => false
  "tv/2027-01-06T05"           => false
  "tv/latest"                  => false
}
