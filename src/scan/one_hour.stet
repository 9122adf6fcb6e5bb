// Reads one hour's folder, and reads it again if it changed meanwhile.
import file_details
import io
import system { FileTime }
import unix { Metadata }
import ../hours { ByteCount, File, Hour, Stamp, first_second, last_second }
import ../layout
import ../moves { FolderTimes, Subfolder }
import ./entries { Convention, TimeField, metadata_of }
import ./remarks { Cause, Remarks, is_hidden, problems_among }
import ./walk
import ./watch { Watch }

// `total_bytes` includes those of the hours that were found before it.
pub data FoundHour { source: Text, hour: Hour, remarks: Remarks, total_bytes: ByteCount }

// One pass over an hour's folder.
data Reading {
  hour: Hour,
  total_bytes: ByteCount,
  remarks: Remarks = Remarks {},
  inodes: List<Int> = [],
  has_marker: Bool = false,
  holds_marked_hour: Bool = false,
  // A folder changed meanwhile, so a file may have been moved to one that was listed already.
  is_outdated: Bool = false,
}

// Whether the folder is only named like an hour, as a source's id can be.
fn Reading.is_of_source(self) -> Bool { @holds_marked_hour and not @has_marker }

fn Reading.names_a_disappearance(self) -> Bool {
  @remarks.problems.any(problem => problem.cause is :disappeared)
}

// Enough for a file to be written under a hidden name and renamed, without a problem.
const most_readings = 3

// Returns none if the folder isn't an hour's. `folder` is its path below `top`, and `holder` is the
// folder that it's in.
pub fn find(
  top: io.Folder,
  holder: io.Folder,
  folder: Str,
  bytes_so_far: ByteCount,
  convention: Convention,
) -> FoundHour? {
  place = try layout.place_of(folder)
  blank = Reading { hour: Hour { folder, start: place.start.seconds() }, total_bytes: bytes_so_far }
  var reading = read_until_steady(blank, top, holder, convention)
  if reading.is_of_source() { return none }
  reading.hour.is_fully_read = reading.remarks.problems.is_empty()
  Reading { hour, remarks, total_bytes, .. } = take reading
  FoundHour { source: place.source, hour, remarks, total_bytes }
}

// Returns the last reading, which has a problem if the folder never held still for long enough.
fn read_until_steady(
  blank: Reading,
  top: io.Folder,
  holder: io.Folder,
  convention: Convention,
) -> Reading {
  var reading = copy blank, earlier_inodes = Set<Int>()
  for number in 1..=most_readings {
    reading.read(top, holder, convention) catch e {
      reading.remarks.add_problem(blank.hour.folder, Cause.of(e.reason))
    }

    if not reading.is_outdated or reading.is_of_source() { return reading }
    if number < most_readings {
      earlier_inodes.extend(reading.inodes)
      reading = copy blank
    }
  }

  // An unmarked hour is expected to keep changing, so there it takes a file that has gone missing.
  if reading.has_marker or not Set.of(reading.inodes).has_all(earlier_inodes) {
    reading.remarks.add_problem(blank.hour.folder, :kept_changing)
  }

  reading
}

// Fails only if the hour's own folder can't be read.
fn Reading.read(edit self, top: io.Folder, holder: io.Folder, convention: Convention) {
  opened = top.subfolder(@hour.folder)
  own = file_details.metadata_of(opened)
  if convention.time is :changed { @hour.moved_at_for_reports = date_of_move(own, holder) }
  var watch = Watch.new(own), files = List<File>(), above = List<Subfolder>()
  misses = walk.below(opened, (entry, kind, below, parent) => {
    path = "{@hour.folder}/{below}"
    if below == convention.marker { @has_marker = true }
    if convention.marks_an_hour(below) { @holds_marked_hour = true }

    // The walk is depth first, so this leaves the entry's folders.
    above.truncate(below.count("/"))
    {
      match kind {
        _ if below == convention.marker => @hour.marker = convention.time.of(metadata_of(entry))
        _ if is_hidden(entry.name) => @remarks.leave_out(path, :hidden)
        :folder => {
          metadata = metadata_of(entry)
          if convention.time is :changed { above.push(subfolder_of(metadata, parent)) }
          watch.add(below, metadata)
          return :enter
        }
        else => {
          metadata = metadata_of(entry)
          files.push(@measure(metadata, convention.time, above))
          @inodes.push(metadata.inode)
        }
      }
    } catch e {
      @remarks.add_problem(path, e)
    }

    :skip
  })

  @remarks.problems += problems_among(misses, "{@hour.folder}/")
  @hour.files = moves.with_doubts(files, @hour.marker)

  // What has disappeared is named already, and another reading would forget it.
  @is_outdated = not @names_a_disappearance() and watch.has_changed(opened)
}

// The parent's times are read now, since the subfolder may have been moved in after it was opened.
fn subfolder_of(own: Metadata, parent: io.Folder) -> Subfolder {
  metadata = file_details.metadata_of(parent) catch e { fail Cause.of(e.reason) }
  Subfolder { own: times_of(own), parent: times_of(metadata) }
}

// When an hour's own folder was moved in, if its last change is taken for that.
fn date_of_move(hour: Metadata, holder: io.Folder) -> Stamp? {
  own = nearest_times(hour)
  if own.changed == own.modified { return none }
  parent = nearest_times(file_details.metadata_of(holder))
  if Subfolder { own, parent }.was_just_moved() { own.changed } else { none }
}

// Only reports go by these, so a time outside the years 0 to 9999 mustn't leave an hour partly
// read. The nearest time in those years compares with others in the same way.
fn nearest_times(folder: Metadata) -> FolderTimes {
  FolderTimes { changed: nearest_stamp(folder.changed), modified: nearest_stamp(folder.modified) }
}

fn nearest_stamp(time: FileTime) -> Stamp {
  Stamp { second: time.seconds.clamp(first_second, last_second), nanos: time.subsecond_nanos }
}

fn times_of(folder: Metadata) -> FolderTimes {
  FolderTimes { changed: TimeField.changed.of(folder), modified: TimeField.modified.of(folder) }
}

fn Reading.measure(edit self, metadata: Metadata, time: TimeField, above: [Subfolder]) -> File {
  if metadata.kind is not :file { fail Cause.not_regular_file }
  arrival = moves.arrival_of(time.of(metadata), above)
  size = ByteCount.of(metadata.size) else fail Cause.negative_size
  @total_bytes = @total_bytes.checked_add(size) else fail Cause.total_too_large
  File { size, arrival }
}
