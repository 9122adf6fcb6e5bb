import ./hours { Arrival, File, Stamp }

const day = 86_400

const rules = Rules {
  now: 10 * day,
  share: 95,
  settle: none,
  reload: reloads.Pattern { after: day, gap: 1800, min_hours: 3 },
}

// An hour that ended `age` seconds ago. Each pair is a file's size, and its time after that end.
fn hour(age: Int, files: [(Int, Int)]) -> Hour {
  end = rules.now - age
  Hour {
    folder: "{age}",
    start: end - 3600,
    files: files.map(((size, delay)) => File {
      size,
      arrival: Arrival.at(Stamp { second: end + delay }),
    }),
  }
}

fn standings(hours: [Hour], chosen: Rules) -> List<Standing> {
  basis = examine(hours, chosen).basis
  hours.map(each => basis.standing(each))
}

fn wait(hours: [Hour], chosen: Rules) -> Wait? { examine(hours, chosen).profile?.recommended.wait }

test "the profile runs up to the wait that captures everything" {
  expect examine([hour(day, [(90, -1), (6, 59), (4, 400)])], rules).profile == Profile {
    bytes: 100,
    recommended: Step { wait: 60, bytes: 96 },
    steps: [
      Step { wait: 0, bytes: 90 },
      Step { wait: 60, bytes: 96 },
      Step { wait: 300, bytes: 96 },
      Step { wait: 401, bytes: 100 },
    ],
  }
}

test "an hour counts from a day after its end" {
  hours: List<Hour> = [
    hour(day, [(1, 99)]),
    hour(day - 1, [(1000, -1)]),
    hour(-day, [(1000, -2 * day)]),
  ]
  expect standings(hours, rules) == [:counted, :recent, :recent]
  expect wait(hours, rules) == 100
  expect wait(hours[1..], rules) == none
}

// Three hours that end a day apart, and have the same files. It takes three to delay settling.
fn three_hours(youngest: Int, files: [(Int, Int)]) -> List<Hour> {
  List.filled_by(3, days => hour(youngest + days * day, files))
}

test "a source with slower stragglers takes longer to settle, unless the user says how long" {
  hours = three_hours(5 * day, [(90, -1), (10, 3 * day)]) + [hour(3 * day, [(600, -1)])]
  expect standings(hours, rules) == [:counted, :counted, :counted, :recent]
  expect wait(hours, rules) == 3 * day + 1
  expect standings(hours, Rules { ..rules, settle: day }).all(standing => standing is :counted)
  expect wait(hours, Rules { ..rules, settle: day }) == 0

  // Two such hours aren't enough.
  expect examine(hours[1..], rules).basis.settle == day
}

test "hours with a file from the future, or that were partly read, don't hold the others back" {
  hours = three_hours(5 * day, [(1, 9000 * day)])
    + three_hours(4 * day, [(9, -1), (1, 3 * day)])
      .map(each => Hour { ..each, is_fully_read: false })
    + [hour(day, [(1, 9)])]
  expect standings(hours, rules)
    == [:recent, :recent, :recent, :partly_read, :partly_read, :partly_read, :counted]
  expect wait(hours, rules) == 10
}

test "a reload neither lengthens the wait nor delays settling" {
  hours = [0, 3600, 7200].map(n => hour(8 * day + n, [(500, 7 * day + n), (1, 700)]))
    + [hour(day, [(1, 9)])]
  expect standings(hours, rules) == [:reloaded, :reloaded, :reloaded, :counted]
  expect wait(hours, rules) == 10
}

test "nor does an hour of it that has only an empty file" {
  hours = [(500, 0), (0, 3600), (500, 7200), (500, 10_800)].map(((size, n)) => hour(8 * day + n, [
    (size, 7 * day + n),
  ])) + [hour(day, [(1, 9)])]
  expect wait(hours, rules) == 10
  expect standings(hours, rules) == [:reloaded, :reloaded, :reloaded, :reloaded, :counted]
}

// One hour of a reload: the pause before it, and the sizes of the files that replace the old ones.
type Pause = Int where 0 <= it <= 1800
type Sizes = List<u8> where 1 <= it.size <= 3
type Rewrites = List<(Pause, Sizes)> where 3 <= it.size <= 12

test "a reload changes nothing that's learned from the other hours, whatever it writes" (
  rewrites: Rewrites,
) {
  others: List<Hour> = [hour(3 * day, [(90, -1), (10, 600)]), hour(day, [(100, 5)])]
  var reloaded = List<Hour>(), ago = day
  for at, (pause, sizes) in rewrites {
    ago -= pause
    age = 9 * day - at * 3600
    reloaded.push(hour(age, sizes.map(size => (Int(size), age - ago))))
  }

  found = examine(reloaded + others, rules)
  without = examine(others, rules)
  expect found.profile == without.profile and found.basis.settle == without.basis.settle
  expect found.basis.reloads.map(reload => reload.folders) == [reloaded.map(each => each.folder)]
}

test "an hour that's too young to count can still complete a reload" {
  slow = three_hours(9 * day, [(90, -1), (10, 5 * day)])
  rewritten = [8 * day, 7 * day, 2 * day].map(age => hour(age, [(500, age - 60)]))
  expect standings(slow + rewritten, rules)
    == [:counted, :counted, :counted, :reloaded, :reloaded, :reloaded]
  expect examine(slow + rewritten, rules).basis.settle == 5 * day + 1
  expect wait(slow + rewritten, rules) == 5 * day + 1
  expect wait(slow + rewritten[..2], rules) == 8 * day - 59
}

test "one very late file doesn't make a month of hours recent" {
  usual = [(950_000, -600), (50_000, 599)]
  var hours: List<Hour> = [hour(30 * day, usual + [(20_000, 30 * day - 1800)])]
  for age in reverse 1..720 { hours.push(hour(age * 3600, usual)) }
  expect wait(hours, Rules { ..rules, share: 99 }) == 600
  expect standings(hours, rules).count(standing => standing is :counted) == 697
}

// Files of any size that came to one of the hours, at any time up to now.
type Age = Int where 0 <= it < 60
type SecondsAgo = Int where 1 <= it <= 60 * day
data Stragglers { age_in_days: Age, files: List<(u32, SecondsAgo)> }

test "whatever comes late to two hours, every hour that's a day old still counts" (
  slow: [Stragglers; 2],
) {
  var hours = List.filled_by(60, days => hour(days * day, [(95, -600), (5, -1)]))
  for each in slow {
    for (size, ago) in each.files {
      hours[each.age_in_days].files.push(File {
        size,
        arrival: Arrival.at(Stamp { second: rules.now - ago }),
      })
    }
  }

  expect standings(hours, rules) == [Standing.recent] + List.filled(59, Standing.counted)
}

test "earlier hours shape neither the wait nor the settling time" {
  hours = three_hours(5 * day, [(90, -1), (10, 3 * day)]) + [hour(2 * day, [(1, 9)])]
  chosen = Rules { ..rules, since: hours[3].start }
  expect standings(hours, rules) == [:counted, :counted, :counted, :recent]
  expect standings(hours, chosen) == [:earlier, :earlier, :earlier, :counted]
  expect wait(hours, chosen) == 10
  expect wait(hours, Rules { ..rules, since: hours[3].start + 1 }) == none
}

test "the last hour of a reload doesn't count when the others are earlier" {
  hours =
    [8 * day, 7 * day, 6 * day].map(age => hour(age, [(500, age - 60)])) + [hour(day, [(1, 9)])]
  chosen = Rules { ..rules, since: hours[2].start }
  expect standings(hours, chosen) == [:earlier, :earlier, :reloaded, :counted]
  expect wait(hours, chosen) == 10
}
