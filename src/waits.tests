import ./hours { Arrival, Stamp }

// Each pair is a file's size, and its time in seconds after the hour's end.
fn hour(start: Int, files: [(Int, Int)]) -> Hour {
  Hour {
    folder: "h",
    start,
    files: files.map(((size, delay)) => File {
      size,
      arrival: Arrival.at(Stamp { second: start + 3600 + delay }),
    }),
  }
}

test "the wait goes by bytes, across hours, in any order" {
  hours: List<Hour> = [hour(7200, [(1, 9000), (90, -5)]), hour(0, [(9, 60)])]
  expect shortest_wait(hours, 90) == 0
  expect shortest_wait(hours, 90.0001) == 61
  expect shortest_wait(hours, 99) == 61
  expect shortest_wait(hours, 100) == 9001
}

test "a file at the hour's very end isn't captured without a wait" {
  expect shortest_wait([hour(0, [(1, 0)])], 100) == 1
  expect shortest_wait([hour(0, [(1, -1)])], 100) == 0
}

test "empty files are nothing to wait for" {
  expect shortest_wait([], 99) == none
  expect shortest_wait([hour(0, [(0, 50)])], 99) == none
  expect shortest_wait([hour(0, [(0, 50), (1, 7)])], 100) == 8
}

test "one byte in 8 EiB and the widest span of time are both exact" {
  hours: List<Hour> = [hour(-62_167_219_200, [(Int.max_value() - 1, 0), (1, 315_569_516_399)])]
  expect shortest_wait(hours, 99.9999) == 1
  expect shortest_wait(hours, 100) == 315_569_516_400
}
