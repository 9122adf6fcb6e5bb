const marked = Stamp { second: 4000, nanos: 500 }

fn file(size: ByteCount, second: Second, nanos: Nanos) -> File {
  File { size, arrival: Arrival.at(Stamp { second, nanos }) }
}

fn hour(files: List<File>) -> Hour { Hour { folder: "h", start: 0, marker: marked, files } }

test "a nanosecond decides, and a tie is undetermined" {
  files: List<File> = [
    file(1, 4000, 499),
    file(20, 4000, 500),
    file(300, 4000, 501),
    file(4000, 3999, 999),
  ]
  expect hour(files).split() == Split { on_time: 4001, late: 300, undetermined: 20 }
}

test "with no marker, every byte is undetermined and nothing needs reprocessing" {
  unmarked = Hour { ..hour([file(7, 1, 0), file(8, 9000, 0)]), marker: none }
  expect unmarked.split() == Split { undetermined: 15 }
  expect unmarked.verdict() == :unmarked
}

test "the worst file decides the verdict, even if it's empty" {
  expect hour([]).verdict() == :whole
  expect hour([file(5, 4000, 499)]).verdict() == :whole
  expect hour([file(5, 4000, 499), file(0, 4000, 500)]).verdict() == :tied
  expect hour([file(0, 4001, 0), file(5, 4000, 500)]).verdict() == :late
}

test "an hour that was partly read can be late, but not whole" {
  expect Hour { ..hour([file(5, 1, 0)]), is_fully_read: false }.verdict() == :unknown
  expect Hour { ..hour([file(5, 5000, 0)]), is_fully_read: false }.verdict() == :late
}
