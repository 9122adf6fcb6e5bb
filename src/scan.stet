// Reads a tree's hours, or its reports, from the file system. It lists folders and asks for
// metadata, but opens no file and follows no link.
import file_details
import file_trees
import io
import system { FileTime }
import unix { Metadata }
import ./hours { ByteCount, File, Hour, Second, Stamp, first_second, is_in_order, last_second }
import ./jobs { HoursCovered, Job }
import ./layout
import ./moves { Arrival, FolderTimes, Subfolder }
import ./walk { Miss }
import ./watch { Watch }

// Which of a file's times stands for its arrival.
pub type TimeField = changed | modified

pub data Convention { marker: Text, time: TimeField }

fn Convention.marks_an_hour(self, path: Str) -> Bool {
  path.cut_last('/') is (folder, some(name))
    and name == @marker
    and layout.place_of(folder) is not none
}

// Why an entry is no part of any hour's input, or a marked folder goes unchecked.
pub table Omission | description: Str {
  hidden           | "as hidden by a leading . or _"
  outside_hours    | "as outside every hour's folder"
  link             | "as links"
  not_reports      | "as marked folders that aren't reports"
}

pub data LeftOut { count: Int, example: Text }

// Something that may be input, but couldn't be measured.
pub data Problem { path: Text, reason: Text }

pub data Tree {
  sources: Map<Text, List<Hour>> = Map(),
  left_out: Map<Omission, LeftOut> = Map(),
  problems: List<Problem> = [],
  // A day that's a link may hide hours, so there's a report to make even if none was found.
  has_linked_day: Bool = false,
  // Such a problem may hide any source's hours.
  has_problem_outside_hours: Bool = false,
  // Sparse files can claim any size. Since this total fits in an Int, every other sum does.
  bytes: ByteCount = 0,
}

pub spec fn is_sorted(tree: Tree) -> Bool {
  every _, hours in tree.sources { is_in_order(hours) }
}

spec fn has_no_empty_source(tree: Tree) -> Bool {
  every _, hours in tree.sources { hours.size > 0 }
}

// What's below the folder that --reports names.
pub data JobTree {
  jobs: List<Job> = [],
  left_out: Map<Omission, LeftOut> = Map(),
  problems: List<Problem> = [],
}

type Unmeasurable { reason: Text }

const unfollowed = "it's a link, which isn't followed"

// Fails only if `root` itself can't be read. Each source's hours come back in order of time.
pub fn read_tree(root: Path, convention: Convention) -> Tree {
  claim if succeeds { is_sorted(result) }
  claim if succeeds { has_no_empty_source(result) }

  top = io.Folder.open_to_read(root)
  var tree = Tree {}, watch = Watch.new(file_details.metadata_of(top)), surveyed = List<FolderId>()
  misses = walk.below(top, (entry, kind, path, holder) => {
    // A source is only added along with an hour.
    invariant has_no_empty_source(tree)

    match (kind, layout.place_of(path)) {
      _ if is_hidden(entry.name) => tree.leave_out(path, :hidden)
      (:folder, place) => {
        metadata = metadata_of(entry) catch e {
          tree.add_unread_folder(path, e.reason)
          return :skip
        }

        if not tree.add_hour(top, holder, path, place, convention) {
          watch.add(path, metadata)
          return :enter
        }

        surveyed.push(id_of(metadata))
      }
      (:link, some(_)) => tree.add_unread_folder(path, unfollowed)
      (:link, none) if layout.is_day(path) => {
        tree.add_unread_folder(path, unfollowed)
        tree.has_linked_day = true
      }
      (:link, none) => tree.leave_out(path, :link)
      else => tree.leave_out(path, :outside_hours)
    }

    :skip
  })

  for miss in misses {
    if may_be_input(miss) { tree.add_unread_folder(miss.path, describe(miss.reason)) }
  }

  if watch.has_changed(top) { tree.add_missed_hours(top, Set.of(surveyed), convention) }
  for _, edit hours in tree.sources { hours.sort_by(hour => hour.start) }
  tree
}

// It stays the same when the folder is moved.
data FolderId { device: Int, inode: Int }

fn id_of(folder: Metadata) -> FolderId { FolderId { device: folder.device, inode: folder.inode } }

// Walks the tree once more, for hours that were moved to where the first walk had been already.
// That one has accounted for all else, including what can't be read.
fn Tree.add_missed_hours(
  edit self,
  top: io.Folder,
  surveyed: Set<FolderId>,
  convention: Convention,
) {
  claim if has_no_empty_source(old self) { has_no_empty_source(self) }

  var reported = Set<Text>()
  for _, hours in @sources { reported.extend(hours.map(hour => hour.folder)) }
  _ = walk.below(top, (entry, kind, path, holder) => {
    invariant if has_no_empty_source(old self) { has_no_empty_source(self) }

    if kind is not :folder or is_hidden(entry.name) or reported.has(path) { return :skip }
    metadata = metadata_of(entry) catch _ { return :skip }
    if surveyed.has(id_of(metadata)) { return :skip }
    if @add_hour(top, holder, path, layout.place_of(path), convention) { :skip } else { :enter }
  })
}

// Fails only if `dir` itself can't be read. The jobs come back by name, start and folder. Problems
// and what's left out are named with `dir_name` in front, to tell them from ROOT's.
pub fn read_jobs(dir: Path, dir_name: Str, convention: Convention) -> JobTree {
  prefix = dir_name.trim_suffix("/")
  var tree = JobTree {}
  misses = walk.below(io.Folder.open_to_read(dir), (entry, kind, path, _) => {
    if path.cut_last('/') is (folder, some(name)) and name == convention.marker {
      if period_of(folder) is some((place, hours)) {
        marker = convention.time.of(metadata_of(entry)) catch e {
          tree.problems.push(Problem { path: "{prefix}/{path}", reason: e.reason })
          return :skip
        }

        tree.jobs.push(Job {
          folder,
          name: place.source,
          start: place.start.seconds(),
          hours,
          marker,
        })

        return :skip
      }

      tree.leave_out("{prefix}/{folder}")
    }

    match kind {
      _ if is_hidden(entry.name) => {}
      :folder => return :enter  // Even a report's own folder may hold others.
      :link if period_of(path) is not none => {
        tree.problems.push(Problem { path: "{prefix}/{path}", reason: unfollowed })
      }
      else => {}
    }

    :skip
  })

  for miss in misses {
    if may_be_input(miss) {
      tree.problems.push(Problem { path: "{prefix}/{miss.path}", reason: describe(miss.reason) })
    }
  }

  tree.jobs.sort_by(job => (job.name[..], job.start, job.folder[..]))
  tree
}

// The example is the first by name, which the walk may not come to first.
fn JobTree.leave_out(edit self, folder: Str) {
  edit left_out = @left_out.get_or_insert(:not_reports, LeftOut { count: 0, example: folder })
  left_out.count += 1
  if folder < left_out.example { left_out.example = folder }
}

// The first hour that a report in this folder would cover, and how many it would.
fn period_of(folder: Str) -> (layout.Place, HoursCovered)? {
  if layout.place_of(folder) is some(hour) { return (hour, 1) }
  (try layout.day_of(folder), 24)
}

// Hadoop and Spark don't read these, such as ._SUCCESS.crc and _temporary.
fn is_hidden(name: [u8]) -> Bool { name.starts_with(".") or name.starts_with("_") }

// Writers rename and remove their hidden files all the time.
fn may_be_input(miss: Miss) -> Bool {
  miss.reason is not :missing or not is_hidden(miss.path.cut_last('/').1 else miss.path)
}

fn describe(reason: system.FsError) -> Text {
  if reason is :missing { "it disappeared during the survey" } else { "{reason}" }
}

fn Tree.leave_out(edit self, path: Str, omission: Omission) {
  @left_out.get_or_insert(omission, LeftOut { count: 0, example: path }).count += 1
}

fn Tree.add_problem(edit self, path: Str, reason: Str) { @problems.push(Problem { path, reason }) }

// If it's an hour's folder, the hour is still reported, with nothing known about it.
fn Tree.add_unread_folder(edit self, folder: Str, reason: Str) {
  @add_problem(folder, reason)
  place = layout.place_of(folder) else {
    @has_problem_outside_hours = true
    return
  }

  hour = Hour { folder, start: place.start.seconds(), is_fully_read: false }
  @sources.get_or_insert(place.source, []).push(hour)
}

// One pass over an hour's folder.
data Reading {
  hour: Hour,
  tally: Tree,  // It has the problems, what's left out and the bytes, but no sources.
  inodes: List<Int> = [],
  has_marker: Bool = false,
  holds_marked_hour: Bool = false,
  // A folder changed meanwhile, so a file may have been moved to one that was listed already.
  is_outdated: Bool = false,
}

// Whether the folder is only named like an hour, as a source's id can be.
fn Reading.is_of_source(self) -> Bool { @holds_marked_hour and not @has_marker }

// Enough for a file to be written under a hidden name and renamed, without a problem.
const most_readings = 3

// Returns false, and changes nothing, if the folder isn't an hour's.
fn Tree.add_hour(
  edit self,
  top: io.Folder,
  holder: io.Folder,
  folder: Str,
  named: layout.Place?,
  convention: Convention,
) -> Bool {
  place = named else return false
  blank = Reading {
    hour: Hour { folder, start: place.start.seconds() },
    tally: Tree { bytes: @bytes },
  }

  var reading = copy blank, earlier_inodes = Set<Int>()
  for number in 1..=most_readings {
    reading.read(top, holder, convention) catch e {
      reading.tally.add_problem(folder, describe(e.reason))
    }

    if reading.is_of_source() { return false }
    if not reading.is_outdated or number == most_readings { break }
    earlier_inodes.extend(reading.inodes)
    reading = copy blank
  }

  // An unmarked hour is expected to keep changing, so there it takes a file that has gone missing.
  if reading.is_outdated
      and (reading.has_marker or not Set.of(reading.inodes).has_all(earlier_inodes)) {
    reading.tally.add_problem(folder, "it kept changing during the survey")
  }

  @problems += reading.tally.problems
  @bytes = reading.tally.bytes
  for omission, found in reading.tally.left_out {
    @left_out.get_or_insert(omission, LeftOut { ..found, count: 0 }).count += found.count
  }

  reading.hour.is_fully_read = reading.tally.problems.is_empty()
  @sources.get_or_insert(place.source, []).push(take reading.hour)
  true
}

// `holder` is the folder that the hour's is in. Fails only if the hour's own can't be read.
fn Reading.read(edit self, top: io.Folder, holder: io.Folder, convention: Convention) {
  opened = top.subfolder(@hour.folder)
  own = file_details.metadata_of(opened)
  if convention.time is :changed { @hour.moved_in = date_of_move(own, holder) }
  var watch = Watch.new(own), arrivals = List<Arrival>(), above = List<Subfolder>()
  misses = walk.below(opened, (entry, kind, below, parent) => {
    path = "{@hour.folder}/{below}"
    if below == convention.marker { @has_marker = true }
    if convention.marks_an_hour(below) { @holds_marked_hour = true }

    // The walk is depth first, so this leaves the entry's folders.
    above.truncate(below.count("/"))
    {
      match kind {
        _ if below == convention.marker => @hour.marker = convention.time.of(metadata_of(entry))
        _ if is_hidden(entry.name) => @tally.leave_out(path, :hidden)
        :folder => {
          metadata = metadata_of(entry)
          if convention.time is :changed { above.push(subfolder_of(metadata, parent)) }
          watch.add(below, metadata)
          return :enter
        }
        else => {
          metadata = metadata_of(entry)
          arrivals.push(Arrival.of(@tally.measure(metadata, convention.time), above))
          @inodes.push(metadata.inode)
        }
      }
    } catch e {
      @tally.add_problem(path, e.reason)
    }

    :skip
  })

  for miss in misses {
    if may_be_input(miss) {
      @tally.add_problem("{@hour.folder}/{miss.path}", describe(miss.reason))
    }
  }

  @hour.files = moves.files_of(arrivals, @hour.marker)

  // What has disappeared is named already, and another reading would forget it.
  @is_outdated = not @tally.problems.any(problem => problem.reason == describe(:missing))
    and watch.has_changed(opened)
}

// The parent's times are read now, since the subfolder may have been moved in after it was opened.
fn subfolder_of(own: Metadata, parent: io.Folder) -> Subfolder {
  metadata = file_details.metadata_of(parent) catch e {
    fail Unmeasurable { reason: describe(e.reason) }
  }

  Subfolder { own: times_of(own), parent: times_of(metadata) }
}

// When an hour's own folder was moved in, if its last change is taken for that.
fn date_of_move(hour: Metadata, holder: io.Folder) -> Stamp? {
  own = nearest_times(hour)
  if own.changed == own.modified { return none }
  parent = nearest_times(file_details.metadata_of(holder))
  if Subfolder { own, parent }.was_just_moved() { own.changed } else { none }
}

// Only reports go by these, so a time outside the years 0 to 9999 mustn't leave an hour partly
// read. The nearest time in those years compares with others in the same way.
fn nearest_times(folder: Metadata) -> FolderTimes {
  FolderTimes { changed: nearest_stamp(folder.changed), modified: nearest_stamp(folder.modified) }
}

fn nearest_stamp(time: FileTime) -> Stamp {
  Stamp { second: time.seconds.clamp(first_second, last_second), nanos: time.subsecond_nanos }
}

fn times_of(folder: Metadata) -> FolderTimes {
  FolderTimes { changed: TimeField.changed.of(folder), modified: TimeField.modified.of(folder) }
}

fn Tree.measure(edit self, metadata: Metadata, time: TimeField) -> File {
  if metadata.kind is not :file { fail Unmeasurable { reason: "it isn't a regular file" } }
  arrived = time.of(metadata)
  size = ByteCount.of(metadata.size) else fail Unmeasurable { reason: "its size is negative" }
  @bytes = @bytes.checked_add(size)
    else fail Unmeasurable { reason: "it takes the total past 8 EiB" }
  File { size, arrived }
}

fn metadata_of(entry: file_trees.WalkEntry) -> Metadata {
  found = file_trees.metadata_of(entry) catch e { fail Unmeasurable { reason: describe(e.reason) } }
  found else fail Unmeasurable { reason: describe(:missing) }
}

fn TimeField.of(self, metadata: Metadata) -> Stamp {
  time: FileTime = match self {
    :changed => metadata.changed
    :modified => metadata.modified
  }

  second = Second.of(time.seconds)
    else fail Unmeasurable { reason: "its time is outside the years 0 to 9999" }
  Stamp { second, nanos: time.subsecond_nanos }
}
