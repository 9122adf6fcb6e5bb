import file_details
import file_trees
import system { FakeDisk, FileTime }
import unix { FileControl, FileInfo }
import ../hours { File, Second, Split, Stamp }
import ./helpers { backdate_at, file, messages_in, path_of, usual, write_at }
import ./remarks { LeftOut }

with Fs, Disk, FileInfo, FileControl = FakeDisk.new()

fn only_hour(tree: Tree) -> Hour {
  [[hour]] = tree.sources.values() else panic("there should be one hour")
  hour
}

// A file whose subfolder, and the folder that holds it, were both still changing at second `by`.
fn movable(size: ByteCount, second: Second, by: Second) -> File {
  File { ..file(size, second), moved_by: Stamp { second: by } }
}

test "an hour has the files below it, and only the marker at its top" {
  write_at(10, "tv/1970/01/01/02/a", 1)
  write_at(20, "tv/1970/01/01/02/eu/b", 2)
  write_at(30, "tv/1970/01/01/02/_SUCCESS", 9)
  write_at(40, "tv/1970/01/01/02/eu/_SUCCESS", 9)
  expect only_hour(read_tree("data", usual)) == Hour {
    folder: "tv/1970/01/01/02",
    start: 7200,
    marker: Stamp { second: 30 },
    files: [file(1, 10), movable(2, 20, by: 30)],
  }
}

test "a marker of another name isn't input" {
  write_at(10, "1970010100/DONE", 9)
  write_at(20, "1970010100/_SUCCESS", 9)
  expect only_hour(read_tree("data", Convention { ..usual, marker: "DONE" }))
    == Hour { folder: "1970010100", start: 0, marker: Stamp { second: 10 } }
}

test "hours are grouped by source, in order of time" {
  for folder in ["tv/dt=1970-01-01/hr=10", "tv/dt=1970-01-01/hr=9", "web/eu/1970010100"] {
    write_at(10, "{folder}/a", 1)
  }

  expect read_tree("data", usual).sources
      .map((name, hours) => "{name} {hours.map(hour => hour.start / 3600)}")
    == ["tv [9, 10]", "web/eu [0]"]
}

test "a source whose name looks like an hour keeps its hours" {
  write_at(10, "4821031507/1970/01/01/00/_SUCCESS", 0)
  write_at(20, "4821031507/1970/01/01/00/a", 7)
  tree = read_tree("data", usual)
  expect tree.sources.keys() == ["4821031507"]
  expect only_hour(tree).verdict() == :late
}

test "a source's name makes no difference to what's found in it" {
  source = each(
    "4821031507",
    "2027-01-08T05/web",
    "web/20270108/05",
    "web/20270108/5",
    "year=2027/month=1/day=8/hour=5",
    "2027/01/08/05/4821031507",
  )
  marker = each("_SUCCESS", "DONE")
  paths = [
    "1970010100/a",
    "1970010100/{marker}",
    "1970010100/1970010102/b",
    "1970010100/1970010102/{marker}",
    "1970010101/1970010102/c",
    "1970010101/eu/{marker}",
    "README",
  ]
  folders = ["odd/{source}", "plain/tv"]
  for folder in folders {
    for at, path in paths { write_at(10 + at, "{folder}/{path}", at) }
  }

  for folder in folders {
    file_details.make_symlink("c", path_of("data/{folder}/1970010101/link"))
  }

  convention = Convention { ..usual, marker }
  plain = read_tree("data/plain", convention)
  expect "{read_tree("data/odd", convention)}".replace(source, "tv") == "{plain}"

  // These subfolders that are named like hours stay in their own.
  expect plain.sources.map((name, hours) => "{name} {hours.size}") == ["tv 2"]
}

test "the change time counts, unless the modification time is asked for" {
  write_at(10, "1970010100/a", 1)
  Fs.time = 50_000_000_000
  file_details.set_times("data/1970010100/a", FileTime.from_seconds(5), FileTime.from_seconds(5))
  expect only_hour(read_tree("data", usual)).files == [file(1, 50)]
  expect only_hour(read_tree("data", Convention { ..usual, time: :modified })).files == [file(1, 5)]
}

test "files arrive no earlier than the folder that was moved in with them" {
  write_at(10, "staging/batch/deep/a", 1)
  write_at(20, "1970010100/eu/b", 2)
  write_at(30, "1970010100/eu/c", 3)
  Fs.time = 50_000_000_000
  io.rename("data/staging/batch", "data/1970010100/batch")
  write_at(60, "1970010100/batch/deep/d", 4)
  expect only_hour(read_tree("data", usual)).files
    == [file(1, 50), file(4, 60), movable(2, 20, by: 30), file(3, 30)]
}

test "a batch that's moved in late isn't on time again once something in it changes" {
  write_at(10, "staging/batch/a", 7)
  write_at(20, "1970010100/eu/b", 5)
  write_at(30, "1970010100/_SUCCESS", 0)
  Fs.time = 50_000_000_000
  io.rename("data/staging/batch", "data/1970010100/batch")
  expect only_hour(read_tree("data", usual)).split() == Split { on_time: 5, late: 7 }

  write_at(60, "1970010100/batch/_SUCCESS", 0)
  touched = only_hour(read_tree("data", usual))
  expect touched.split() == Split { on_time: 5, undetermined: 7 }
  expect touched.verdict() == :doubtful

  write_at(70, "1970010100/batch/c", 1)
  expect only_hour(read_tree("data", usual)).split()
    == Split { on_time: 5, late: 1, undetermined: 7 }

  write_at(80, "1970010100/_SUCCESS", 0)
  expect only_hour(read_tree("data", usual)).verdict() == :whole
}

test "the same goes for a batch that's moved in several folders down" {
  write_at(10, "staging/batch/a", 7)
  write_at(20, "1970010100/eu/de/b", 5)
  write_at(30, "1970010100/_SUCCESS", 0)
  Fs.time = 50_000_000_000
  io.rename("data/staging/batch", "data/1970010100/eu/de/batch")
  write_at(60, "1970010100/eu/de/batch/_SUCCESS", 0)
  expect only_hour(read_tree("data", usual)).split() == Split { on_time: 5, undetermined: 7 }
}

test "a straggler in a subfolder leaves the files beside it on time" {
  write_at(10, "1970010100/eu/a", 5)
  write_at(30, "1970010100/_SUCCESS", 0)
  write_at(40, "1970010100/eu/b", 2)
  expect only_hour(read_tree("data", usual)).split() == Split { on_time: 5, late: 2 }
}

test "a straggler that's copied in with its folder's times doesn't make the files beside it late" {
  write_at(10, "1970010100/eu/a", 5)
  write_at(30, "1970010100/_SUCCESS", 0)
  write_at(40, "1970010100/eu/b", 2)
  backdate_at(41, "1970010100/eu")
  expect only_hour(read_tree("data", usual)).files == [movable(5, 10, by: 30), file(2, 40)]

  // Once the hour's folder has changed too, eu may have been moved in, but nothing shows that it
  // was.
  backdate_at(42, "1970010100")
  expect only_hour(read_tree("data", usual)).split() == Split { late: 2, undetermined: 5 }
}

test "an hour's own move is dated, whatever times it was given, until its entries change" {
  write_at(10, "_built/a", 1)
  odd = FileTime.from_seconds(each(1, -62_167_219_201, 253_402_300_800))
  file_details.set_times("data/_built", odd, odd)
  Fs.time = 50_000_000_000
  io.rename("data/_built", "data/1970010100")
  expect only_hour(read_tree("data", usual))
    == Hour { folder: "1970010100", start: 0, moved_in: Stamp { second: 50 }, files: [file(1, 10)] }

  write_at(60, "1970010100/_SUCCESS", 0)
  expect only_hour(read_tree("data", usual)).moved_in == none
}

test "setting an hour's times isn't taken for a move, while the folder above it is as it was" {
  write_at(10, "1970010100/a", 1)
  backdate_at(50, "1970010100")
  expect only_hour(read_tree("data", usual)).moved_in == none
}

test "what isn't input is counted as left out" {
  for path in ["1970010100/.a.crc", "1970010100/_temporary/a", ".snapshot/1970010100/a", "README"] {
    write_at(10, path, 1)
  }

  file_details.make_symlink("1970010100", "data/latest")
  tree = read_tree("data", usual)
  expect only_hour(tree).files.is_empty() and tree.remarks.problems.is_empty()
  expect tree.remarks.left_out.get(:hidden) == LeftOut { count: 3, example: ".snapshot" }
  expect tree.remarks.left_out.get(:outside_hours) == LeftOut { count: 1, example: "README" }
  expect tree.remarks.left_out.get(:link) == LeftOut { count: 1, example: "latest" }
}

test "a link where input could be is a problem" {
  write_at(10, "1970010100/a", 1)

  // At a standstill, the fake disk would set the folder's two times apart.
  Fs.time = 20_000_000_000
  file_details.make_symlink("a", "data/1970010100/b")
  file_details.make_symlink("1970010100", "data/1970010101")
  tree = read_tree("data", usual)
  expect tree.remarks.problems.map(problem => problem.path) == ["1970010100/b", "1970010101"]
  expect tree.sources.get(".") == [
    Hour { folder: "1970010100", start: 0, files: [file(1, 10)], is_fully_read: false },
    Hour { folder: "1970010101", start: 3600, is_fully_read: false },
  ]
}

test "a day's link is named once, even in a source that's named like an hour" {
  write_at(10, "4821031507/19700101/00/_SUCCESS", 0)
  file_details.make_symlink("19700101", "data/4821031507/19700102")
  tree = read_tree("data", usual)
  expect messages_in(tree.remarks) == ["4821031507/19700102: it's a link, which isn't followed"]
  expect only_hour(tree).verdict() == :whole and tree.remarks.left_out.is_empty()
  expect tree.has_problem_outside_hours
}

test "a folder that can't be read leaves its hour partly read" {
  write_at(10, "1970010100/eu/a", 1)
  denied = each("1970010100", "1970010100/eu")
  file_details.set_metadata(io.Folder.open_to_edit("data"), denied, mode: 0)
  tree = read_tree("data", usual)
  expect messages_in(tree.remarks) == ["{denied}: access is denied"]
  expect not only_hour(tree).is_fully_read and not tree.has_problem_outside_hours
}

test "whichever call fails, an hour that was read only in part says so" {
  for path in ["tv/1970010100/a", "tv/1970010100/eu/deep/b", "tv/1970010101/a"] {
    write_at(10, path, 1)
  }

  for number in 0..2 { write_at(20, "tv/197001010{number}/_SUCCESS", 0) }
  complete = read_tree("data", usual).sources["tv"]

  var faults_reported = 0
  for calls_before_fault in 0..1000 {
    Fs.failing_calls = [calls_before_fault]
    tree = read_tree("data", usual) catch _ { continue }
    if not Fs.failing_calls.is_empty() { break }  // The scan ended before it came to the fault.
    found = tree.sources.get("tv") else []
    expect found.all(hour => complete.has(hour) or not hour.is_fully_read)
    expect tree.remarks.problems.is_empty() == (found == complete)
    expect found.size == complete.size or tree.has_problem_outside_hours
    faults_reported += tree.remarks.problems.size
  }

  expect not Fs.failing_calls.is_empty() and faults_reported >= 10
}

test "a time outside the years 0 to 9999 leaves its hour partly read" {
  for name in ["a", "_SUCCESS"] { write_at(10, "1970010100/{name}", 1) }
  odd = each("1970010100/a", "1970010100/_SUCCESS")
  time = FileTime.from_seconds(each(-62_167_219_201, 253_402_300_800))
  file_details.set_times(path_of("data/{odd}"), time, time)
  tree = read_tree("data", Convention { ..usual, time: :modified })
  expect messages_in(tree.remarks) == ["{odd}: its time is outside the years 0 to 9999"]
  expect only_hour(tree).verdict() == :unknown
}

test "a file that disappears once it's listed isn't measured" {
  write_at(10, "a", 1)
  file_trees.walk_in(io.Folder.open_to_read("data"), entry => {
    io.remove("data/a")
    expect metadata_of(entry) fails Cause.disappeared
    :skip
  })
}

// Generated histories of one hour, checked against when each file really came into it.
table Spot | folder: Str {
  top      | "data/1970010100"
  batch    | "data/1970010100/batch"
  deep     | "data/1970010100/batch/deep"
  other    | "data/1970010100/other"
}

type Event =
  | mark
  | write(Spot)
  | write_hidden(Spot)
  | move_file_in(Spot)
  | move_folder_in(Spot)
  | backdate_folder(Spot)
  | chmod_folder(Spot)

type History = List<Event> where it.size <= 12

// A file's size is its number, so that it can be told from the others.
data Truth { size: Size, second: Second, is_at_top: Bool }

// Returns the file that the event brought into the hour, if any.
fn carry_out(event: Event, number: Size, second: Second) -> Truth? {
  Fs.time = second * 1_000_000_000
  match event {
    :mark => Fs.write_file("{Spot.top.folder}/_SUCCESS", [])
    :write_hidden(spot) => Fs.write_file("{spot.folder}/_{number}", [])
    :backdate_folder(spot) => if Fs.is_folder(spot.folder) {
      file_details.set_times(
        path_of(spot.folder),
        FileTime.from_seconds(1),
        FileTime.from_seconds(1),
      )
    }
    :chmod_folder(spot) => if Fs.is_folder(spot.folder) {
      file_details.chmod(path_of(spot.folder), 0o750)
    }
    :write(spot) => {
      Fs.write_file("{spot.folder}/{number}", List.filled(number, u8(0)))
      return Truth { size: number, second, is_at_top: spot is :top }
    }
    :move_file_in(spot) => {
      io.make_folders(path_of(spot.folder))
      io.rename("staging/{number}/inner/a", path_of("{spot.folder}/{number}"))
      return Truth { size: number, second, is_at_top: spot is :top }
    }
    :move_folder_in(spot) => {
      // It takes the spot's own name if that's free, so that later events can change it.
      target = if Fs.is_folder(spot.folder) { "{spot.folder}/{number}" } else { spot.folder }
      io.make_folders(path_of(target.cut_last('/').0))
      io.rename("staging/{number}", path_of(target))
      return Truth { size: number, second, is_at_top: false }
    }
  }

  none
}

// Makes the empty hour, and something for each event to move into it.
fn prepare_for(events: [Event]) {
  Fs.time = 0
  io.make_folders(path_of(Spot.top.folder))
  for number in 0..events.size {
    Fs.write_file("staging/{number}/inner/a", List.filled(number, u8(0)))
  }
}

test "a file that came after the marker is never on time, whatever happens next" (
  before: History,
  after: History,
) {
  events = before + [:mark] + after
  prepare_for(events)
  var truths = List<Truth>(), marked: Int? = none
  for number, event in events {
    second = 10 + number
    if carry_out(event, number, second) is some(truth) { truths.push(truth) }
    if event is :mark { marked = second }
    hour = only_hour(read_tree("data", usual))
    expect hour.files.map(file => file.size).sorted() == truths.map(truth => truth.size)
    marker_second = marked else continue
    for truth in truths {
      found = hour.files.first_where(file => file.size == truth.size) else panic("it was found")
      timing = found.timing(hour.marker)
      if truth.second > marker_second {
        expect timing != :on_time and hour.verdict().needs_reprocessing
      }

      if truth.is_at_top {
        expect timing == if truth.second > marker_second { :late } else { :on_time }
      }
    }

    // Nothing that came before the marker is held against the hour.
    if event is :mark { expect hour.verdict() == :whole }
  }
}

test "setting a folder's times or mode dates no file later than before" (events: History) {
  prepare_for(events)
  var earlier = List<File>()
  for number, event in events {
    _ = carry_out(event, number, 10 + number)
    files = only_hour(read_tree("data", usual)).files
    if event is :backdate_folder(_) | :chmod_folder(_) {
      for at, file in files { expect file.arrived <= earlier[at].arrived }
    }

    earlier = files
  }
}
