const marked = Stamp { second: 100, nanos: 995_000_000 }
const early = Stamp { second: 10 }

fn file(earliest: Stamp, latest: Stamp) -> File {
  File { size: 1, arrival: Arrival { earliest, latest } }
}

fn timing_if_moved_by(latest: Stamp, others: List<File>) -> hours.Timing {
  with_doubts([file(early, latest)] + others, marked)[0].timing(marked)
}

test "a change after the marker raises doubt, but not the marker's own" {
  expect timing_if_moved_by(marked, []) == :on_time
  expect timing_if_moved_by(Stamp { second: 100, nanos: 995_000_001 }, []) == :undetermined
}

test "in an hour that's late or tied anyway, the marker's own tick raises no doubt" {
  came = each(marked, Stamp { second: 200 })
  straggler = file(came, came)
  expect timing_if_moved_by(Stamp { second: 101, nanos: 5_000_000 }, [straggler]) == :on_time
  expect timing_if_moved_by(Stamp { second: 101, nanos: 5_000_001 }, [straggler]) == :undetermined
}

test "a file keeps the latest time that it can have come, with or without a marker" {
  later = Stamp { second: 50 }
  files = [early, later].map(latest => file(early, latest))
  marker: Stamp? = each(none, marked)
  expect with_doubts(files, marker).map(each => each.arrival.latest) == [early, later]
}
