import file_details
import system { FakeDisk }
import unix { FileControl, FileInfo }
import ./helpers { file, messages_in, only_hour, path_of, usual, write_at }
import ./remarks { LeftOut }

with Fs, Disk, FileInfo, FileControl = FakeDisk.new()

test "hours are grouped by source, in order of time" {
  for folder in ["tv/dt=1970-01-01/hr=10", "tv/dt=1970-01-01/hr=9", "web/eu/1970010100"] {
    write_at(10, "{folder}/a", 1)
  }

  expect read_tree("data", usual).sources
      .map((name, hours) => "{name} {hours.map(hour => hour.start / 3600)}")
    == ["tv [9, 10]", "web/eu [0]"]
}

test "a source whose name looks like an hour keeps its hours" {
  write_at(10, "4821031507/1970/01/01/00/_SUCCESS", 0)
  write_at(20, "4821031507/1970/01/01/00/a", 7)
  tree = read_tree("data", usual)
  expect tree.sources.keys() == ["4821031507"]
  expect only_hour(tree).verdict() == :late
}

test "a source's name makes no difference to what's found in it" {
  source = each(
    "4821031507",
    "2027-01-08T05/web",
    "web/20270108/05",
    "web/20270108/5",
    "year=2027/month=1/day=8/hour=5",
    "2027/01/08/05/4821031507",
  )
  marker = each("_SUCCESS", "DONE")
  paths = [
    "1970010100/a",
    "1970010100/{marker}",
    "1970010100/1970010102/b",
    "1970010100/1970010102/{marker}",
    "1970010101/1970010102/c",
    "1970010101/eu/{marker}",
    "README",
  ]
  folders = ["odd/{source}", "plain/tv"]
  for folder in folders {
    for at, path in paths { write_at(10 + at, "{folder}/{path}", at) }
  }

  for folder in folders {
    file_details.make_symlink("c", path_of("data/{folder}/1970010101/link"))
  }

  convention = Convention { ..usual, marker }
  plain = read_tree("data/plain", convention)
  expect "{read_tree("data/odd", convention)}".replace(source, "tv") == "{plain}"

  // These subfolders that are named like hours stay in their own.
  expect plain.sources.map((name, hours) => "{name} {hours.size}") == ["tv 2"]
}

test "what isn't input is counted as left out" {
  for path in ["1970010100/.a.crc", "1970010100/_temporary/a", ".snapshot/1970010100/a", "README"] {
    write_at(10, path, 1)
  }

  file_details.make_symlink("1970010100", "data/latest")
  tree = read_tree("data", usual)
  expect only_hour(tree).files.is_empty() and tree.remarks.problems.is_empty()
  expect tree.remarks.left_out.get(:hidden) == LeftOut { count: 3, example: ".snapshot" }
  expect tree.remarks.left_out.get(:outside_hours) == LeftOut { count: 1, example: "README" }
  expect tree.remarks.left_out.get(:link) == LeftOut { count: 1, example: "latest" }
}

test "a link where input could be is a problem" {
  write_at(10, "1970010100/a", 1)

  // At a standstill, the fake disk would set the folder's two times apart.
  Fs.time = 20_000_000_000
  file_details.make_symlink("a", "data/1970010100/b")
  file_details.make_symlink("1970010100", "data/1970010101")
  tree = read_tree("data", usual)
  expect tree.remarks.problems.map(problem => problem.path) == ["1970010100/b", "1970010101"]
  expect tree.sources.get(".") == [
    Hour { folder: "1970010100", start: 0, files: [file(1, 10)], is_fully_read: false },
    Hour { folder: "1970010101", start: 3600, is_fully_read: false },
  ]
}

test "a day's link is named once, even in a source that's named like an hour" {
  write_at(10, "4821031507/19700101/00/_SUCCESS", 0)
  file_details.make_symlink("19700101", "data/4821031507/19700102")
  tree = read_tree("data", usual)
  expect messages_in(tree.remarks) == ["4821031507/19700102: it's a link, which isn't followed"]
  expect only_hour(tree).verdict() == :whole and tree.remarks.left_out.is_empty()
  expect tree.has_problem_outside_hours
}

test "a folder that can't be read leaves its hour partly read" {
  write_at(10, "1970010100/eu/a", 1)
  denied = each("1970010100", "1970010100/eu")
  file_details.set_metadata(io.Folder.open_to_edit("data"), denied, mode: 0)
  tree = read_tree("data", usual)
  expect messages_in(tree.remarks) == ["{denied}: access is denied"]
  expect not only_hour(tree).is_fully_read and not tree.has_problem_outside_hours
}

test "whichever call fails, an hour that was read only in part says so" {
  for path in ["tv/1970010100/a", "tv/1970010100/eu/deep/b", "tv/1970010101/a"] {
    write_at(10, path, 1)
  }

  for number in 0..2 { write_at(20, "tv/197001010{number}/_SUCCESS", 0) }
  complete = read_tree("data", usual).sources["tv"]

  var faults_reported = 0
  for calls_before_fault in 0..1000 {
    Fs.failing_calls = [calls_before_fault]
    tree = read_tree("data", usual) catch _ { continue }
    if not Fs.failing_calls.is_empty() { break }  // The scan ended before it came to the fault.
    found = tree.sources.get("tv") else []
    expect found.all(hour => complete.has(hour) or not hour.is_fully_read)
    expect tree.remarks.problems.is_empty() == (found == complete)
    expect found.size == complete.size or tree.has_problem_outside_hours
    faults_reported += tree.remarks.problems.size
  }

  expect not Fs.failing_calls.is_empty() and faults_reported >= 10
}
