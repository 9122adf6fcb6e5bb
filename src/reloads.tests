import ./hours { Arrival, File, Stamp }

const pattern = Pattern { after: 86_400, gap: 1800, min_hours: 3 }
const week = 604_800

// The nth hour of 1970, with `kept` bytes that came during it and `added` bytes at `second`.
fn hour(n: Int, kept: Int, added: Int, second: Int) -> Hour {
  Hour {
    folder: "{n}",
    start: n * 3600,
    files: [
      File { size: kept, arrival: Arrival.at(Stamp { second: n * 3600 + 10 }) },
      File { size: added, arrival: Arrival.at(Stamp { second }) },
    ],
  }
}

fn rewritten(n: Int, second: Int) -> Hour { hour(n, 0, 100, second) }

fn found(hours: [Hour]) -> List<Text> {
  find(hours, pattern).map(reload => reload.folders.join(" "))
}

test "old hours that are rewritten one after another are a reload" {
  expect find([rewritten(0, week + 3600), rewritten(1, week), rewritten(2, week + 1800)], pattern)
    == [
      Reload {
        first: Moment.from_seconds(week),
        last: Moment.from_seconds(week + 3600),
        folders: ["0", "1", "2"],
        bytes: 300,
      },
    ]
}

test "too few hours, or too long a pause, isn't one" {
  expect found([]) == []
  expect found([rewritten(0, week), rewritten(1, week)]) == []
  expect found([rewritten(0, week), rewritten(1, week), rewritten(2, week + 1801)]) == []
}

test "it has to bring over a quarter of each hour, unlike a device that comes back online" {
  expect found([0, 1, 2].map(n => hour(n, 75, 25, week))) == []
  expect found([0, 1, 2].map(n => hour(n, 75, 26, week))) == ["0 1 2"]
}

test "catching up after an outage isn't one, unless three hours are a day old" {
  day_after_third = 3 * 3600 + 86_400
  expect found([0, 1, 2, 3, 4].map(n => rewritten(n, day_after_third - 1))) == []
  expect found([0, 1, 2, 3, 4].map(n => rewritten(n, day_after_third))) == ["0 1 2 3 4"]
}

test "a reload takes in the newer hours that it wrote, but not the one that was filling" {
  expect found([0, 1, 2, 160, 167].map(n => rewritten(n, week + 60))) == ["0 1 2 160"]
}

test "two reloads are kept apart" {
  expect found([0, 1, 2, 3, 4, 5].map(n => rewritten(n, week * (2 - n % 2)))) == ["1 3 5", "0 2 4"]
}

test "earlier hours make a reload one, but only the rest are given" {
  hours = [0, 1, 2, 3].map(n => rewritten(n, week + n * 1800))
  expect find(hours, pattern, since: 3601) == [
    Reload {
      first: Moment.from_seconds(week + 3600),
      last: Moment.from_seconds(week + 5400),
      folders: ["2", "3"],
      bytes: 200,
    },
  ]
  expect find(hours, pattern, since: 0) == find(hours, pattern)
  expect find(hours, pattern, since: 3 * 3600 + 1) == []
}

test "a reload isn't split by the time that it spent on earlier hours" {
  hours = [rewritten(0, week + 1800), rewritten(1, week), rewritten(2, week + 3600)]
  expect find(hours, pattern, since: 3600).map(reload => reload.folders) == [["1", "2"]]
}
