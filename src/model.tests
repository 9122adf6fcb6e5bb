// A slow, plain model of the survey with its default options, written from README.md. It calls
// nothing of the program's. Times are nanoseconds since 1970.
import json { Json }

const second = 1_000_000_000
const hour = 3600 * second
const day = 24 * hour

pub data Folder { name: Text, end: Int, marker: Int?, files: List<Item> }
pub data Item { size: Int, time: Int }

// The parts of the JSON report that the model works out.
pub data Answer is Json { sources: List<SourceAnswer> }

pub data SourceAnswer {
  recommended: WaitAnswer?,
  settle_seconds: Int,
  reprocess: List<Text>,
  hours: List<HourAnswer>,
}

pub data WaitAnswer { wait_seconds: Int, captured_bytes: Int }
pub data HourAnswer { standing: Text, bytes: BytesAnswer }
pub data BytesAnswer { on_time: Int, late: Int, undetermined: Int }

fn bytes_where(folder: Folder, test: fn(Int) -> Bool) -> Int {
  folder.files.filter(item => test(item.time)).sum(item => item.size)
}

fn captured(folders: [Folder], wait: Int) -> Int {
  folders.sum(folder => bytes_where(folder, time => time < folder.end + wait * second))
}

// No wait at all, and the first whole second after each file.
fn possible_waits(folders: [Folder]) -> List<Int> {
  after_files = folders.flat_map(
    folder => folder.files.map(item => (item.time - folder.end).floor_div(second) + 1)
  )
  (after_files.filter(wait => wait > 0) + [0]).sorted()
}

fn best_wait(folders: [Folder], percent: Int) -> Int? {
  total = folders.sum(folder => bytes_where(folder, _ => true))
  if total == 0 { return none }
  possible_waits(folders).filter(wait => captured(folders, wait) * 100 >= total * percent).min()
}

// The time when three quarters of the bytes were in, if that was an hour or more after the end.
fn bulk_time(folder: Folder) -> Int? {
  wait = try best_wait([folder], 75)
  if wait > 3600 { folder.end + (wait - 1) * second } else { none }
}

fn is_reloaded(folder: Folder, all: [Folder]) -> Bool {
  var times: List<Int> = [bulk_time(folder) else return false]
  var burst = List<Folder>()
  for _ in all {
    burst = all.filter(
      other => bulk_time(other) is some(time) and times.any(near => (time - near).abs() <= hour / 2)
    )
    times = burst.filter_map(member => bulk_time(member))
  }

  burst.count(member => bulk_time(member) is some(time) and time - member.end >= day) >= 3
}

fn divide(folder: Folder) -> BytesAnswer {
  BytesAnswer {
    on_time: bytes_where(folder, time => folder.marker is some(marked) and time < marked),
    late: bytes_where(folder, time => folder.marker is some(marked) and time > marked),
    undetermined: bytes_where(folder, time => folder.marker is none or folder.marker == time),
  }
}

pub fn answer(folders: [Folder], now: Int, percent: Int) -> SourceAnswer {
  aged =
    folders.filter(folder => now - folder.end >= day and folder.files.all(item => item.time < now))
  reloaded = aged.filter(folder => is_reloaded(folder, aged))
  ordinary = aged.filter(folder => not reloaded.has(folder))
  settle = (possible_waits(ordinary) + [day / second]).max() else panic("it isn't empty")
  counted = ordinary.filter(folder => now - folder.end >= settle * second)
  stale = folders.filter(
    folder => folder.marker is some(marked) and folder.files.any(item => item.time >= marked)
  )
  SourceAnswer {
    recommended: best_wait(counted, percent)
      .map(wait => WaitAnswer { wait_seconds: wait, captured_bytes: captured(counted, wait) }),
    settle_seconds: settle,
    reprocess: stale.map(folder => folder.name),
    hours: folders.map(folder => HourAnswer {
      standing: if reloaded.has(folder) {
        "reloaded"
      } else if counted.has(folder) {
        "counted"
      } else {
        "recent"
      },
      bytes: divide(folder),
    }),
  }
}
