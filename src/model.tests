// A slow, plain model of the survey, written from README.md. It calls nothing of the program's.
// Times and spans are in nanoseconds, and times count from 1970.
import json { Json }
import time { Timestamp }

pub const second = 1_000_000_000
pub const hour = 3600 * second
pub const day = 24 * hour

pub data Settings {
  now: Int,
  percent: Int,
  settle: Int? = none,
  reload_after: Int = day,
  reload_gap: Int = hour / 2,
  reload_hours: Int = 3,
  since: Int? = none,
}

// `files` are those that can be measured. `moved` is when the folder itself was moved in, if that
// can be seen.
pub data Folder {
  name: Text,
  end: Int,
  marker: Int?,
  files: List<Item>,
  is_partly_read: Bool,
  moved: Int? = none,
}

// `folders_changed` is when its subfolder and its hour's folder last changed, if that matters.
pub data Item {
  size: Int,
  time: Int,
  is_in_doubt: Bool = false,
  folders_changed: (Int, Int)? = none,
}

// A subfolder: when its files were written, when it was moved in, unless it was made in place, and
// when a hidden file was added to it.
pub data Batch { files: List<Item>, moved: Int?, touched: Int? }

// The parts of the JSON output that the model works out.
pub data Answer is Json { sources: List<SourceAnswer> }

pub data SourceAnswer {
  name: Text,
  recommended: WaitAnswer?,
  counted_bytes: Int,
  profile: List<WaitAnswer>,
  settle_seconds: Int,
  settles_too_soon: Bool,
  bytes: SplitAnswer,
  reprocess: List<Text>,
  reloads: List<ReloadAnswer>,
  hours: List<HourAnswer>,
}

pub data WaitAnswer { wait_seconds: Int, captured_bytes: Int }
pub data ReloadAnswer { first: Timestamp, last: Timestamp, bytes: Int, folders: List<Text> }
pub data SplitAnswer { on_time: Int, late: Int, undetermined: Int }

pub data HourAnswer {
  folder: Text,
  standing: Text,
  verdict: Text,
  bytes: SplitAnswer,
  files: SplitAnswer,
}

// Adds a subfolder's files to an hour, as far as change times can date them.
pub fn Folder.add_batch(edit self, batch: Batch) {
  writes = batch.files.map(item => item.time) + [batch.touched].filter_map(time => time)
  joined = batch.moved else writes.min() else return
  batch_changed = latest(writes + [joined])
  hour_changed = latest(@files.map(item => item.time) + [@marker else 0, joined])
  is_move_visible = writes.all(time => time < joined)
  dated =
    batch.files.map(item => Item { ..item, time: if is_move_visible { joined } else { item.time } })

  marked = @marker else Int.max_value() - second
  is_listed = (@files + dated).any(item => item.time >= marked)
  since = if is_listed { marked + second / 100 } else { marked }
  have_both_changed = batch_changed > since and hour_changed > since
  @files += dated.map(item => Item {
    ..item,
    is_in_doubt: have_both_changed and item.time < marked,
    folders_changed: (batch_changed, hour_changed),
  })
}

// Any write from then on wipes out the date of a move.
pub fn Folder.move_in(edit self, moved: Int) {
  if latest(@files.map(item => item.time) + [@marker else 0]) < moved { @moved = moved }
}

fn latest(times: [Int]) -> Int { times.max() else panic("it isn't empty") }

fn all_bytes(folders: [Folder]) -> Int {
  folders.sum(folder => folder.files.sum(item => item.size))
}

fn captured(folders: [Folder], wait: Int) -> Int {
  folders.sum(
    folder => folder.files
      .filter(item => item.time < folder.end + wait * second)
      .sum(item => item.size)
  )
}

// No wait at all, and the first whole second after each file.
fn possible_waits(folders: [Folder]) -> List<Int> {
  after_files = folders.flat_map(
    folder => folder.files.map(item => (item.time - folder.end).floor_div(second) + 1)
  )
  (after_files.filter(wait => wait > 0) + [0]).sorted()
}

fn best_wait(folders: [Folder], percent: Int) -> Int? {
  total = all_bytes(folders)
  if total == 0 { return none }
  possible_waits(folders).filter(wait => captured(folders, wait) * 100 >= total * percent).min()
}

fn row(folders: [Folder], wait: Int) -> WaitAnswer {
  WaitAnswer { wait_seconds: wait, captured_bytes: captured(folders, wait) }
}

fn profile(folders: [Folder]) -> List<WaitAnswer> {
  for_all = best_wait(folders, 100) else return []
  minutes = [0, 1, 5, 15, 60, 180, 360, 720, 1440, 4320, 10_080, 43_200]
  rows = minutes.map(count => row(folders, count * 60))
  rows.filter(each => each.captured_bytes < all_bytes(folders)) + [row(folders, for_all)]
}

// The time when three quarters of the bytes were in, or with none the last file, if that was an
// hour or more after the end.
fn bulk_time(folder: Folder, settings: Settings) -> Int? {
  delay = ((best_wait([folder], 75) else latest(possible_waits([folder]))) - 1) * second
  if delay >= hour or delay >= settings.reload_after { folder.end + delay } else { none }
}

// Whether --since leaves in the hour that ends then.
pub fn Settings.keeps(self, end: Int) -> Bool {
  if @since is some(since) { end - hour >= since } else { true }
}

fn reload_with(folder: Folder, all: [Folder], settings: Settings) -> ReloadAnswer? {
  var times: List<Int> = [try bulk_time(folder, settings)]
  var burst = List<Folder>()
  for _ in all {
    burst = all.filter(
      other => bulk_time(other, settings) is some(time)
        and times.any(near => (time - near).abs() <= settings.reload_gap)
    )
    times = burst.filter_map(member => bulk_time(member, settings))
  }

  old_hours = burst.count(
    member => bulk_time(member, settings) is some(time)
      and time - member.end >= settings.reload_after
  )
  if old_hours < settings.reload_hours { return none }
  burst.retain(member => settings.keeps(member.end))
  times = burst.filter_map(member => bulk_time(member, settings))
  ReloadAnswer {
    first: Timestamp.of(Moment.from_seconds(try times.min() / second)),
    last: Timestamp.of(Moment.from_seconds(try times.max() / second)),
    bytes: all_bytes(burst),
    folders: burst.map(member => member.name),
  }
}

fn is_on_time(item: Item, folder: Folder) -> Bool {
  folder.marker is some(marked) and item.time < marked and not item.is_in_doubt
}

fn is_late(item: Item, folder: Folder) -> Bool {
  folder.marker is some(marked) and item.time > marked
}

// Adds up some measure of the files, by how they stand against their markers.
fn divide(folders: [Folder], measure: fn(Item) -> Int) -> SplitAnswer {
  var split = SplitAnswer { on_time: 0, late: 0, undetermined: 0 }
  for folder in folders {
    for item in folder.files {
      if is_on_time(item, folder) {
        split.on_time += measure(item)
      } else if is_late(item, folder) {
        split.late += measure(item)
      } else {
        split.undetermined += measure(item)
      }
    }
  }

  split
}

fn verdict(folder: Folder) -> Text {
  if folder.files.any(item => is_late(item, folder)) { return "late" }
  if folder.files.any(item => folder.marker == item.time) { return "tied" }
  if folder.files.any(item => item.is_in_doubt) { return "doubtful" }
  if folder.is_partly_read { return "unknown" }
  if folder.marker is none { "unmarked" } else { "whole" }
}

// Takes one source's folders, in order of time. Returns none if the source isn't shown.
pub fn answer(name: Str, all: [Folder], settings: Settings) -> SourceAnswer? {
  folders = all.filter(folder => settings.keeps(folder.end))
  if folders.is_empty() { return none }
  aged = all.filter(
    folder => not folder.is_partly_read
      and settings.now - folder.end >= (settings.settle else day)
      and folder.files.all(item => item.time < settings.now)
  )
  var reloads = aged.filter_map(folder => reload_with(folder, aged, settings))
  reloads.sort_by(reload => reload.first)
  reloads.dedup()
  reloaded = reloads.flat_map(reload => reload.folders)
  ordinary = aged.filter(folder => folders.has(folder) and not reloaded.has(folder.name))
  slowest_first = ordinary.map(folder => latest(possible_waits([folder]))).sorted().reversed()
  learned = max(slowest_first.get(2) else 0, day / second)
  settle = settings.settle else (learned * second)
  counted = ordinary.filter(folder => settings.now - folder.end >= settle)
  stale = folders.filter(
    folder => folder.marker is not none and folder.files.any(item => not is_on_time(item, folder))
  )
  SourceAnswer {
    name,
    recommended: best_wait(counted, settings.percent).map(wait => row(counted, wait)),
    counted_bytes: all_bytes(counted),
    profile: profile(counted),
    settle_seconds: settle / second,
    settles_too_soon: captured(counted, settle / second) < all_bytes(counted),
    bytes: divide(folders, item => item.size),
    reprocess: stale.map(folder => folder.name),
    reloads,
    hours: folders.map(folder => HourAnswer {
      folder: folder.name,
      standing: if folder.is_partly_read {
        "partly_read"
      } else if reloaded.has(folder.name) {
        "reloaded"
      } else if counted.has(folder) {
        "counted"
      } else {
        "recent"
      },
      verdict: verdict(folder),
      bytes: divide([folder], item => item.size),
      files: divide([folder], _ => 1),
    }),
  }
}

// A marked folder below --reports, with the sources that it reads.
pub data Report { folder: Text, start: Int, hours: Int, marker: Int, reads: List<Text> }

pub data ReportsAnswer is Json { reports: List<ReportAnswer> }
pub data ReportAnswer { folder: Text, verdict: Text, bytes: SplitAnswer, gaps: List<GapAnswer> }
pub data GapAnswer { source: Text, start: Timestamp }

// Takes the sources in order of name.
pub fn report_answer(report: Report, takes: Int, sources: [(Text, List<Folder>)]) -> ReportAnswer {
  var input = List<Folder>(), gaps = List<GapAnswer>(), is_any_purged = false
  for number in 0..report.hours {
    start = report.start + number * hour
    for (source, folders) in sources {
      if not report.reads.has(source) { continue }
      found = folders.filter(folder => folder.end == start + hour)
      input += found
      if folders.all(folder => folder.end > start + hour) {
        is_any_purged = true
      } else if found.is_empty() or found.any(folder => verdict(folder) == "unmarked") {
        gaps.push(GapAnswer { source, start: Timestamp.of(Moment.from_seconds(start / second)) })
      }
    }
  }

  began = report.marker - takes
  var late = List<Int>(), on_time = List<Int>(), undetermined = List<Int>()
  moves = input.filter_map(folder => folder.moved)
  items = input.flat_map(folder => folder.files.map(item => Item {
    ..item,
    time: max(item.time, folder.moved else item.time),
  }))

  for item in items {
    may_have_moved =
      item.folders_changed is some((own, parent)) and own >= began and parent >= began
    if item.time > report.marker {
      late.push(item.size)
    } else if item.time < began and not may_have_moved {
      on_time.push(item.size)
    } else {
      undetermined.push(item.size)
    }
  }

  fitting = [
    ("late", late.size > 0 or moves.any(moved => moved > report.marker)),
    ("doubtful", undetermined.size > 0 or moves.any(moved => moved >= began)),
    ("partial", gaps.size > 0),
    ("unknown", is_any_purged or input.any(folder => folder.is_partly_read)),
  ]
  ReportAnswer {
    folder: report.folder,
    verdict: fitting.first_where(each => each.1)?.0 else "whole",
    bytes: SplitAnswer {
      on_time: on_time.sum(),
      late: late.sum(),
      undetermined: undetermined.sum(),
    },
    gaps,
  }
}
