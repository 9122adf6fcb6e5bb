import file_trees
import system { FakeDisk }
import unix { FileControl, FileInfo }
import ../hours { Arrival, Second, Split }
import ./helpers { backdate_at, file, messages_in, only_hour, path_of, usual, write_at }
import ./root { read_tree }

with Fs, Disk, FileInfo, FileControl = FakeDisk.new()

// A file whose subfolder, and the folder that holds it, were both still changing at second `by`.
fn movable(size: ByteCount, second: Second, by: Second) -> File {
  File { size, arrival: Arrival { earliest: Stamp { second }, latest: Stamp { second: by } } }
}

test "an hour has the files below it, and only the marker at its top" {
  write_at(10, "tv/1970/01/01/02/a", 1)
  write_at(20, "tv/1970/01/01/02/eu/b", 2)
  write_at(30, "tv/1970/01/01/02/_SUCCESS", 9)
  write_at(40, "tv/1970/01/01/02/eu/_SUCCESS", 9)
  expect only_hour(read_tree("data", usual)) == Hour {
    folder: "tv/1970/01/01/02",
    start: 7200,
    marker: Stamp { second: 30 },
    files: [file(1, 10), movable(2, 20, by: 30)],
  }
}

test "a marker of another name isn't input" {
  write_at(10, "1970010100/DONE", 9)
  write_at(20, "1970010100/_SUCCESS", 9)
  expect only_hour(read_tree("data", Convention { ..usual, marker: "DONE" }))
    == Hour { folder: "1970010100", start: 0, marker: Stamp { second: 10 } }
}

test "the change time counts, unless the modification time is asked for" {
  write_at(10, "1970010100/a", 1)
  Fs.time = 50_000_000_000
  file_details.set_times("data/1970010100/a", FileTime.from_seconds(5), FileTime.from_seconds(5))
  expect only_hour(read_tree("data", usual)).files == [file(1, 50)]
  expect only_hour(read_tree("data", Convention { ..usual, time: :modified })).files == [file(1, 5)]
}

test "files arrive no earlier than the folder that was moved in with them" {
  write_at(10, "staging/batch/deep/a", 1)
  write_at(20, "1970010100/eu/b", 2)
  write_at(30, "1970010100/eu/c", 3)
  Fs.time = 50_000_000_000
  io.rename("data/staging/batch", "data/1970010100/batch")
  write_at(60, "1970010100/batch/deep/d", 4)
  expect only_hour(read_tree("data", usual)).files
    == [file(1, 50), file(4, 60), movable(2, 20, by: 30), file(3, 30)]
}

test "a batch that's moved in late isn't on time again once something in it changes" {
  write_at(10, "staging/batch/a", 7)
  write_at(20, "1970010100/eu/b", 5)
  write_at(30, "1970010100/_SUCCESS", 0)
  Fs.time = 50_000_000_000
  io.rename("data/staging/batch", "data/1970010100/batch")
  expect only_hour(read_tree("data", usual)).split() == Split { on_time: 5, late: 7 }

  write_at(60, "1970010100/batch/_SUCCESS", 0)
  touched = only_hour(read_tree("data", usual))
  expect touched.split() == Split { on_time: 5, undetermined: 7 }
  expect touched.verdict() == :doubtful

  write_at(70, "1970010100/batch/c", 1)
  expect only_hour(read_tree("data", usual)).split()
    == Split { on_time: 5, late: 1, undetermined: 7 }

  write_at(80, "1970010100/_SUCCESS", 0)
  expect only_hour(read_tree("data", usual)).verdict() == :whole
}

test "the same goes for a batch that's moved in several folders down" {
  write_at(10, "staging/batch/a", 7)
  write_at(20, "1970010100/eu/de/b", 5)
  write_at(30, "1970010100/_SUCCESS", 0)
  Fs.time = 50_000_000_000
  io.rename("data/staging/batch", "data/1970010100/eu/de/batch")
  write_at(60, "1970010100/eu/de/batch/_SUCCESS", 0)
  expect only_hour(read_tree("data", usual)).split() == Split { on_time: 5, undetermined: 7 }
}

test "a straggler in a subfolder leaves the files beside it on time" {
  write_at(10, "1970010100/eu/a", 5)
  write_at(30, "1970010100/_SUCCESS", 0)
  write_at(40, "1970010100/eu/b", 2)
  expect only_hour(read_tree("data", usual)).split() == Split { on_time: 5, late: 2 }
}

test "a straggler that's copied in with its folder's times doesn't make the files beside it late" {
  write_at(10, "1970010100/eu/a", 5)
  write_at(30, "1970010100/_SUCCESS", 0)
  write_at(40, "1970010100/eu/b", 2)
  backdate_at(41, "1970010100/eu")
  expect only_hour(read_tree("data", usual)).files == [movable(5, 10, by: 30), file(2, 40)]

  // Once the hour's folder has changed too, eu may have been moved in, but nothing shows that it
  // was.
  backdate_at(42, "1970010100")
  expect only_hour(read_tree("data", usual)).split() == Split { late: 2, undetermined: 5 }
}

test "an hour's own move is dated, whatever times it was given, until its entries change" {
  write_at(10, "_built/a", 1)
  odd = FileTime.from_seconds(each(1, -62_167_219_201, 253_402_300_800))
  file_details.set_times("data/_built", odd, odd)
  Fs.time = 50_000_000_000
  io.rename("data/_built", "data/1970010100")
  expect only_hour(read_tree("data", usual)) == Hour {
    folder: "1970010100",
    start: 0,
    moved_at_for_reports: Stamp { second: 50 },
    files: [file(1, 10)],
  }

  write_at(60, "1970010100/_SUCCESS", 0)
  expect only_hour(read_tree("data", usual)).moved_at_for_reports == none
}

test "setting an hour's times isn't taken for a move, while the folder above it is as it was" {
  write_at(10, "1970010100/a", 1)
  backdate_at(50, "1970010100")
  expect only_hour(read_tree("data", usual)).moved_at_for_reports == none
}

test "a time outside the years 0 to 9999 leaves its hour partly read" {
  for name in ["a", "_SUCCESS"] { write_at(10, "1970010100/{name}", 1) }
  odd = each("1970010100/a", "1970010100/_SUCCESS")
  time = FileTime.from_seconds(each(-62_167_219_201, 253_402_300_800))
  file_details.set_times(path_of("data/{odd}"), time, time)
  tree = read_tree("data", Convention { ..usual, time: :modified })
  expect messages_in(tree.remarks) == ["{odd}: its time is outside the years 0 to 9999"]
  expect only_hour(tree).verdict() == :unknown
}

test "a file that disappears once it's listed isn't measured" {
  write_at(10, "a", 1)
  file_trees.walk_in(io.Folder.open_to_read("data"), entry => {
    io.remove("data/a")
    expect metadata_of(entry) fails Cause.disappeared
    :skip
  })
}

test "a file that takes the total past 8 EiB isn't measured" {
  write_at(10, "a", 2)
  metadata = file_details.metadata("data/a", follow: false) else panic("it was just written")
  var reading = Reading { hour: Hour { folder: ".", start: 0 }, total_bytes: Int.max_value() - 3 }
  expect reading.measure(metadata, :changed, []) == file(2, 10)
  expect reading.measure(metadata, :changed, []) fails Cause.total_too_large
  expect Cause.total_too_large.description() == "it takes the total past 8 EiB"
}

// Generated histories of one hour, checked against when each file really came into it.
table Spot | folder: Str {
  top      | "data/1970010100"
  batch    | "data/1970010100/batch"
  deep     | "data/1970010100/batch/deep"
  other    | "data/1970010100/other"
}

type Event =
  | mark
  | write(Spot)
  | write_hidden(Spot)
  | move_file_in(Spot)
  | move_folder_in(Spot)
  | backdate_folder(Spot)
  | chmod_folder(Spot)

type History = List<Event> where it.size <= 12

// A file's size is its number, so that it can be told from the others.
data Truth { size: Size, second: Second, is_at_top: Bool }

// Returns the file that the event brought into the hour, if any.
fn carry_out(event: Event, number: Size, second: Second) -> Truth? {
  Fs.time = second * 1_000_000_000
  match event {
    :mark => Fs.write_file("{Spot.top.folder}/_SUCCESS", [])
    :write_hidden(spot) => Fs.write_file("{spot.folder}/_{number}", [])
    :backdate_folder(spot) => if Fs.is_folder(spot.folder) {
      file_details.set_times(
        path_of(spot.folder),
        FileTime.from_seconds(1),
        FileTime.from_seconds(1),
      )
    }
    :chmod_folder(spot) => if Fs.is_folder(spot.folder) {
      file_details.chmod(path_of(spot.folder), 0o750)
    }
    :write(spot) => {
      Fs.write_file("{spot.folder}/{number}", List.filled(number, u8(0)))
      return Truth { size: number, second, is_at_top: spot is :top }
    }
    :move_file_in(spot) => {
      io.make_folders(path_of(spot.folder))
      io.rename("staging/{number}/inner/a", path_of("{spot.folder}/{number}"))
      return Truth { size: number, second, is_at_top: spot is :top }
    }
    :move_folder_in(spot) => {
      // It takes the spot's own name if that's free, so that later events can change it.
      target = if Fs.is_folder(spot.folder) { "{spot.folder}/{number}" } else { spot.folder }
      io.make_folders(path_of(target.cut_last('/').0))
      io.rename("staging/{number}", path_of(target))
      return Truth { size: number, second, is_at_top: false }
    }
  }

  none
}

// Makes the empty hour, and something for each event to move into it.
fn prepare_for(events: [Event]) {
  Fs.time = 0
  io.make_folders(path_of(Spot.top.folder))
  for number in 0..events.size {
    Fs.write_file("staging/{number}/inner/a", List.filled(number, u8(0)))
  }
}

test "a file that came after the marker is never on time, whatever happens next" (
  before: History,
  after: History,
) {
  events = before + [:mark] + after
  prepare_for(events)
  var truths = List<Truth>(), marked: Int? = none
  for number, event in events {
    second = 10 + number
    if carry_out(event, number, second) is some(truth) { truths.push(truth) }
    if event is :mark { marked = second }
    hour = only_hour(read_tree("data", usual))
    expect hour.files.map(file => file.size).sorted() == truths.map(truth => truth.size)
    marker_second = marked else continue
    for truth in truths {
      found = hour.files.first_where(file => file.size == truth.size) else panic("it was found")
      timing = found.timing(hour.marker)
      if truth.second > marker_second {
        expect timing != :on_time and hour.verdict().needs_reprocessing
      }

      if truth.is_at_top {
        expect timing == if truth.second > marker_second { :late } else { :on_time }
      }
    }

    // Nothing that came before the marker is held against the hour.
    if event is :mark { expect hour.verdict() == :whole }
  }
}

test "setting a folder's times or mode dates no file later than before" (events: History) {
  prepare_for(events)
  var earlier = List<File>()
  for number, event in events {
    _ = carry_out(event, number, 10 + number)
    files = only_hour(read_tree("data", usual)).files
    if event is :backdate_folder(_) | :chmod_folder(_) {
      for at, file in files { expect file.arrival.earliest <= earlier[at].arrival.earliest }
    }

    earlier = files
  }
}
