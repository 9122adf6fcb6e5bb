import file_details
import system { FakeDisk }
import unix { FileControl, FileInfo }
import ./hours { Split }

with Fs, Disk, FileInfo, FileControl = FakeDisk.new()

const usual = Convention { marker: "_SUCCESS", time: :changed }

fn write_at(second: Int, path: Str, size: Size) {
  Fs.time = second * 1_000_000_000 - 1  // The fake disk adds a nanosecond for each write.
  Fs.write_file("data/{path}", List.filled(size, u8(0)))
}

fn only_hour(tree: Tree) -> Hour {
  [[hour]] = tree.sources.values() else panic("there should be one hour")
  hour
}

fn file(size: ByteCount, second: Second) -> File { File { size, arrived: Stamp { second } } }

test "an hour has the files below it, and only the marker at its top" {
  write_at(10, "tv/1970/01/01/02/a", 1)
  write_at(20, "tv/1970/01/01/02/eu/b", 2)
  write_at(30, "tv/1970/01/01/02/_SUCCESS", 9)
  write_at(40, "tv/1970/01/01/02/eu/_SUCCESS", 9)
  expect only_hour(read_tree("data", usual)) == Hour {
    folder: "tv/1970/01/01/02",
    start: 7200,
    marker: Stamp { second: 30 },
    files: [file(1, 10), file(2, 20)],
  }
}

test "hours are grouped by source, in order of time" {
  for folder in ["tv/dt=1970-01-01/hr=10", "tv/dt=1970-01-01/hr=9", "web/eu/1970010100"] {
    write_at(10, "{folder}/a", 1)
  }

  expect read_tree("data", usual).sources
      .map((name, hours) => "{name} {hours.map(hour => hour.start / 3600)}")
    == ["tv [9, 10]", "web/eu [0]"]
}

test "the change time counts, unless the modification time is asked for" {
  write_at(10, "1970010100/a", 1)
  Fs.time = 50_000_000_000
  file_details.set_times("data/1970010100/a", FileTime.from_seconds(5), FileTime.from_seconds(5))
  expect only_hour(read_tree("data", usual)).files == [file(1, 50)]
  expect only_hour(read_tree("data", Convention { ..usual, time: :modified })).files == [file(1, 5)]
}

test "files arrive no earlier than the folder that was moved in with them" {
  write_at(10, "staging/batch/deep/a", 1)
  write_at(20, "1970010100/eu/b", 2)
  write_at(30, "1970010100/eu/c", 3)
  Fs.time = 50_000_000_000
  io.rename("data/staging/batch", "data/1970010100/batch")
  write_at(60, "1970010100/batch/deep/d", 4)
  expect only_hour(read_tree("data", usual)).files
    == [file(1, 50), file(4, 60), file(2, 20), file(3, 30)]
}

test "a batch that's moved in late isn't on time again once something in it changes" {
  write_at(10, "staging/batch/a", 7)
  write_at(20, "1970010100/eu/b", 5)
  write_at(30, "1970010100/_SUCCESS", 0)
  Fs.time = 50_000_000_000
  io.rename("data/staging/batch", "data/1970010100/batch")
  expect only_hour(read_tree("data", usual)).split() == Split { on_time: 5, late: 7 }

  write_at(60, "1970010100/batch/_SUCCESS", 0)
  touched = only_hour(read_tree("data", usual))
  expect touched.split() == Split { on_time: 5, undetermined: 7 }
  expect touched.verdict() == :doubtful

  write_at(70, "1970010100/batch/c", 1)
  expect only_hour(read_tree("data", usual)).split()
    == Split { on_time: 5, late: 1, undetermined: 7 }

  write_at(80, "1970010100/_SUCCESS", 0)
  expect only_hour(read_tree("data", usual)).verdict() == :whole
}

test "a straggler in a subfolder leaves the files beside it on time" {
  write_at(10, "1970010100/eu/a", 5)
  write_at(30, "1970010100/_SUCCESS", 0)
  write_at(40, "1970010100/eu/b", 2)
  expect only_hour(read_tree("data", usual)).split() == Split { on_time: 5, late: 2 }
}

test "what isn't input is counted as left out" {
  for path in ["1970010100/.a.crc", "1970010100/_temporary/a", ".snapshot/1970010100/a", "README"] {
    write_at(10, path, 1)
  }

  file_details.make_symlink("1970010100", "data/latest")
  tree = read_tree("data", usual)
  expect only_hour(tree).files.is_empty() and tree.problems.is_empty()
  expect tree.left_out.get(:hidden) == LeftOut { count: 3, example: ".snapshot" }
  expect tree.left_out.get(:outside_hours) == LeftOut { count: 1, example: "README" }
  expect tree.left_out.get(:link) == LeftOut { count: 1, example: "latest" }
}

test "a link where input could be is a problem" {
  write_at(10, "1970010100/a", 1)
  file_details.make_symlink("a", "data/1970010100/b")
  file_details.make_symlink("1970010100", "data/1970010101")
  tree = read_tree("data", usual)
  expect tree.problems.map(problem => problem.path) == ["1970010100/b", "1970010101"]
  expect tree.sources.get(".") == [
    Hour { folder: "1970010100", start: 0, files: [file(1, 10)], is_fully_read: false },
    Hour { folder: "1970010101", start: 3600, is_fully_read: false },
  ]
}

test "a folder that can't be read leaves its hour partly read" {
  write_at(10, "1970010100/eu/a", 1)
  denied = each("1970010100", "1970010100/eu")
  file_details.set_metadata(io.Folder.open_to_edit("data"), denied, mode: 0)
  tree = read_tree("data", usual)
  expect tree.problems == [Problem { path: denied, reason: "access is denied" }]
  expect not only_hour(tree).is_fully_read
}
