// Works out when an hour's files came, allowing for the subfolders that were moved in with them.
// Renaming a folder leaves its files' times alone, so a late batch would otherwise look on time.
import ./hours { Arrival, File, Stamp, is_on_time, nanos_since_1970 }

// Adding or removing an entry sets both of a folder's times. Renaming the folder sets only
// `changed`, as a chmod does, and setting its times leaves them apart too.
pub data FolderTimes { changed: Stamp, modified: Stamp }

// Moving a subfolder in sets its change time and its parent's, and later changes only advance them.
// So once another change has hidden the date of the move, those two still bound it.
pub data Subfolder { own: FolderTimes, parent: FolderTimes }

// The longest tick of Linux's clock for files. The kernel may stamp the files and folders that one
// call changes this far apart.
const tick_nanos = 10_000_000

// Its last change wasn't to its entries, and its parent's entries changed then or later.
spec fn shows_move(folder: Subfolder) -> Bool {
  moved = nanos_since_1970(folder.own.changed)
  folder.own.changed != folder.own.modified
    and moved <= nanos_since_1970(folder.parent.modified) + 10_000_000
    and moved <= nanos_since_1970(folder.parent.changed) + 10_000_000
}

// Whether its last change is taken for a move, which its change time then dates.
pub fn Subfolder.was_just_moved(self) -> Bool {
  claim result == shows_move(self)

  entries_changed = min(@parent.modified, @parent.changed)
  @own.changed != @own.modified and nanos_between(entries_changed, @own.changed) <= tick_nanos
}

// `dated` is the file's own time, and `above` is the subfolders between the hour's folder and it.
pub fn arrival_of(dated: Stamp, above: [Subfolder]) -> Arrival {
  claim dated <= result.earliest <= result.latest

  // It covers every time at which one of those folders can have been moved in.
  claim every folder in above {
    (folder.own.changed <= result.latest or folder.parent.changed <= result.latest)
      and (not shows_move(folder) or folder.own.changed <= result.earliest)
  }

  // And it's no later than the evidence.
  claim result.earliest == dated
    or any folder in above { shows_move(folder) and folder.own.changed == result.earliest }
  claim result.latest == result.earliest or any folder in above {
    result.latest <= folder.own.changed and result.latest <= folder.parent.changed
  }

  // A move changes the folder that it's into, so no file is dated long after that last changed.
  claim result.earliest == dated or any folder in above {
    nanos_since_1970(result.earliest) <= nanos_since_1970(folder.parent.changed) + 10_000_000
  }

  var earliest = dated, latest = dated
  for folder in above {
    if folder.was_just_moved() { earliest = max(earliest, folder.own.changed) }
    latest = max(latest, min(folder.own.changed, folder.parent.changed))
  }

  Arrival { earliest, latest: max(earliest, latest) }
}

// Returns one hour's files, with a doubt on those that may have missed its marker.
pub fn with_doubts(files: [File], marker: Stamp?) -> List<File> {
  // A report has a marker of its own, so the times are kept whatever the hour's marker says.
  claim result.size == files.size
  claim every at, file in files {
    result[at].size == file.size and result[at].arrival == file.arrival
  }

  // If anything may have come after the marker, some file isn't on time, so the hour is listed.
  claim if marker is some(marked) and any file in files { file.arrival.latest > marked } {
    any file in result { not is_on_time(file, marker) }
  }

  // A file that may have missed it by over 10 ms is never on time.
  claim every at, file in files {
    if marker is some(marked)
        and nanos_since_1970(file.arrival.latest) > nanos_since_1970(marked) + 10_000_000 {
      not is_on_time(result[at], marker)
    }
  }

  // No file is doubted without cause.
  claim every at, file in files {
    if result[at].may_have_missed_hour_marker {
      marker is some(marked) and file.arrival.earliest < marked < file.arrival.latest
    }
  }

  // Creating the marker changes the hour's folder too, so a change at its very time is no sign of a
  // move. Where the hour is listed anyway, nor is one within a tick, or a straggler could put the
  // rest of its subfolder in doubt.
  is_listed = marker is some(marked) and files.any(file => file.arrival.earliest >= marked)
  allowance = if is_listed { tick_nanos } else { 0 }
  files.map(file => File {
    ..file,
    may_have_missed_hour_marker: marker is some(marked)
      and file.arrival.earliest < marked
      and nanos_between(marked, file.arrival.latest) > allowance,
  })
}

fn nanos_between(from: Stamp, to: Stamp) -> i128 {
  i128(to.second - from.second) * 1_000_000_000 + (to.nanos - from.nanos)
}
