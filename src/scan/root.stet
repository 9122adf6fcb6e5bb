// Walks ROOT, to find each source's hours.
import file_details
import io
import system { FileTime }
import unix { Metadata }
import ../hours { ByteCount, File, Hour, Second, Stamp, first_second, is_in_order, last_second }
import ../layout
import ../moves { Arrival, FolderTimes, Subfolder }
import ./entries { Convention, TimeField, metadata_of }
import ./remarks { Cause, Remarks, is_hidden, problems_among }
import ./walk
import ./watch { Watch }

pub data Tree {
  sources: Map<Text, List<Hour>> = Map(),
  remarks: Remarks = Remarks {},
  // A day that's a link may hide hours, so there's a report to make even if none was found.
  has_linked_day: Bool = false,
  // Such a problem may hide any source's hours.
  has_problem_outside_hours: Bool = false,
  // Sparse files can claim any size. Since this total fits in an Int, every other sum does.
  bytes: ByteCount = 0,
}

pub spec fn is_sorted(tree: Tree) -> Bool {
  every _, hours in tree.sources { is_in_order(hours) }
}

spec fn has_no_empty_source(tree: Tree) -> Bool {
  every _, hours in tree.sources { hours.size > 0 }
}

// Fails only if `root` itself can't be read. Each source's hours come back in order of time.
pub fn read_tree(root: Path, convention: Convention) -> Tree {
  claim if succeeds { is_sorted(result) }
  claim if succeeds { has_no_empty_source(result) }

  top = io.Folder.open_to_read(root)
  var tree = Tree {}, watch = Watch.new(file_details.metadata_of(top)), surveyed = List<FolderId>()
  misses = walk.below(top, (entry, kind, path, holder) => {
    // A source is only added along with an hour.
    invariant has_no_empty_source(tree)

    match (kind, layout.place_of(path)) {
      _ if is_hidden(entry.name) => tree.remarks.leave_out(path, :hidden)
      (:folder, place) => {
        metadata = metadata_of(entry) catch e {
          tree.add_unread_folder(path, e)
          return :skip
        }

        if not tree.add_hour(top, holder, path, place, convention) {
          watch.add(path, metadata)
          return :enter
        }

        surveyed.push(id_of(metadata))
      }
      (:link, some(_)) => tree.add_unread_folder(path, :link)
      (:link, none) if layout.is_day(path) => {
        tree.add_unread_folder(path, :link)
        tree.has_linked_day = true
      }
      (:link, none) => tree.remarks.leave_out(path, :link)
      else => tree.remarks.leave_out(path, :outside_hours)
    }

    :skip
  })

  for problem in problems_among(misses) { tree.add_unread_folder(problem.path, problem.cause) }
  if watch.has_changed(top) { tree.add_missed_hours(top, Set.of(surveyed), convention) }
  for _, edit hours in tree.sources { hours.sort_by(hour => hour.start) }
  tree
}

// It stays the same when the folder is moved.
data FolderId { device: Int, inode: Int }

fn id_of(folder: Metadata) -> FolderId { FolderId { device: folder.device, inode: folder.inode } }

// Walks the tree once more, for hours that were moved to where the first walk had been already.
// That one has accounted for all else, including what can't be read.
fn Tree.add_missed_hours(
  edit self,
  top: io.Folder,
  surveyed: Set<FolderId>,
  convention: Convention,
) {
  claim if has_no_empty_source(old self) { has_no_empty_source(self) }

  var reported = Set<Text>()
  for _, hours in @sources { reported.extend(hours.map(hour => hour.folder)) }
  _ = walk.below(top, (entry, kind, path, holder) => {
    invariant if has_no_empty_source(old self) { has_no_empty_source(self) }

    if kind is not :folder or is_hidden(entry.name) or reported.has(path) { return :skip }
    metadata = metadata_of(entry) catch _ { return :skip }
    if surveyed.has(id_of(metadata)) { return :skip }
    if @add_hour(top, holder, path, layout.place_of(path), convention) { :skip } else { :enter }
  })
}

// If it's an hour's folder, the hour is still reported, with nothing known about it.
fn Tree.add_unread_folder(edit self, folder: Str, cause: Cause) {
  @remarks.add_problem(folder, cause)
  place = layout.place_of(folder) else {
    @has_problem_outside_hours = true
    return
  }

  hour = Hour { folder, start: place.start.seconds(), is_fully_read: false }
  @sources.get_or_insert(place.source, []).push(hour)
}

// One pass over an hour's folder.
data Reading {
  hour: Hour,
  total_bytes: ByteCount,  // Those of the hours that were read earlier are included.
  remarks: Remarks = Remarks {},
  inodes: List<Int> = [],
  has_marker: Bool = false,
  holds_marked_hour: Bool = false,
  // A folder changed meanwhile, so a file may have been moved to one that was listed already.
  is_outdated: Bool = false,
}

// Whether the folder is only named like an hour, as a source's id can be.
fn Reading.is_of_source(self) -> Bool { @holds_marked_hour and not @has_marker }

// Enough for a file to be written under a hidden name and renamed, without a problem.
const most_readings = 3

// Returns false, and changes nothing, if the folder isn't an hour's.
fn Tree.add_hour(
  edit self,
  top: io.Folder,
  holder: io.Folder,
  folder: Str,
  named: layout.Place?,
  convention: Convention,
) -> Bool {
  place = named else return false
  blank = Reading { hour: Hour { folder, start: place.start.seconds() }, total_bytes: @bytes }

  var reading = copy blank, earlier_inodes = Set<Int>()
  for number in 1..=most_readings {
    reading.read(top, holder, convention) catch e {
      reading.remarks.add_problem(folder, Cause.of(e.reason))
    }

    if reading.is_of_source() { return false }
    if not reading.is_outdated or number == most_readings { break }
    earlier_inodes.extend(reading.inodes)
    reading = copy blank
  }

  // An unmarked hour is expected to keep changing, so there it takes a file that has gone missing.
  if reading.is_outdated
      and (reading.has_marker or not Set.of(reading.inodes).has_all(earlier_inodes)) {
    reading.remarks.add_problem(folder, :kept_changing)
  }

  @remarks.add_all(reading.remarks)
  @bytes = reading.total_bytes
  reading.hour.is_fully_read = reading.remarks.problems.is_empty()
  @sources.get_or_insert(place.source, []).push(take reading.hour)
  true
}

// `holder` is the folder that the hour's is in. Fails only if the hour's own can't be read.
fn Reading.read(edit self, top: io.Folder, holder: io.Folder, convention: Convention) {
  opened = top.subfolder(@hour.folder)
  own = file_details.metadata_of(opened)
  if convention.time is :changed { @hour.moved_in = date_of_move(own, holder) }
  var watch = Watch.new(own), arrivals = List<Arrival>(), above = List<Subfolder>()
  misses = walk.below(opened, (entry, kind, below, parent) => {
    path = "{@hour.folder}/{below}"
    if below == convention.marker { @has_marker = true }
    if convention.marks_an_hour(below) { @holds_marked_hour = true }

    // The walk is depth first, so this leaves the entry's folders.
    above.truncate(below.count("/"))
    {
      match kind {
        _ if below == convention.marker => @hour.marker = convention.time.of(metadata_of(entry))
        _ if is_hidden(entry.name) => @remarks.leave_out(path, :hidden)
        :folder => {
          metadata = metadata_of(entry)
          if convention.time is :changed { above.push(subfolder_of(metadata, parent)) }
          watch.add(below, metadata)
          return :enter
        }
        else => {
          metadata = metadata_of(entry)
          arrivals.push(Arrival.of(@measure(metadata, convention.time), above))
          @inodes.push(metadata.inode)
        }
      }
    } catch e {
      @remarks.add_problem(path, e)
    }

    :skip
  })

  @remarks.problems += problems_among(misses, "{@hour.folder}/")
  @hour.files = moves.files_of(arrivals, @hour.marker)

  // What has disappeared is named already, and another reading would forget it.
  @is_outdated = not @remarks.problems.any(problem => problem.cause is :disappeared)
    and watch.has_changed(opened)
}

// The parent's times are read now, since the subfolder may have been moved in after it was opened.
fn subfolder_of(own: Metadata, parent: io.Folder) -> Subfolder {
  metadata = file_details.metadata_of(parent) catch e { fail Cause.of(e.reason) }
  Subfolder { own: times_of(own), parent: times_of(metadata) }
}

// When an hour's own folder was moved in, if its last change is taken for that.
fn date_of_move(hour: Metadata, holder: io.Folder) -> Stamp? {
  own = nearest_times(hour)
  if own.changed == own.modified { return none }
  parent = nearest_times(file_details.metadata_of(holder))
  if Subfolder { own, parent }.was_just_moved() { own.changed } else { none }
}

// Only reports go by these, so a time outside the years 0 to 9999 mustn't leave an hour partly
// read. The nearest time in those years compares with others in the same way.
fn nearest_times(folder: Metadata) -> FolderTimes {
  FolderTimes { changed: nearest_stamp(folder.changed), modified: nearest_stamp(folder.modified) }
}

fn nearest_stamp(time: FileTime) -> Stamp {
  Stamp { second: time.seconds.clamp(first_second, last_second), nanos: time.subsecond_nanos }
}

fn times_of(folder: Metadata) -> FolderTimes {
  FolderTimes { changed: TimeField.changed.of(folder), modified: TimeField.modified.of(folder) }
}

fn Reading.measure(edit self, metadata: Metadata, time: TimeField) -> File {
  if metadata.kind is not :file { fail Cause.not_regular_file }
  arrived = time.of(metadata)
  size = ByteCount.of(metadata.size) else fail Cause.negative_size
  @total_bytes = @total_bytes.checked_add(size) else fail Cause.total_too_large
  File { size, arrived }
}
