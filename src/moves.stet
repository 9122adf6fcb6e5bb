// Works out when an hour's files came, allowing for the subfolders that were moved in with them.
// Renaming a folder leaves its files' times alone, so a late batch would otherwise look on time.
import ./hours { ByteCount, File, Stamp, is_on_time, nanos_since_1970 }

// Adding or removing an entry sets both of a folder's times. Renaming the folder sets only
// `changed`, as a chmod does, and setting its times leaves them apart too.
pub data FolderTimes { changed: Stamp, modified: Stamp }

// Moving a subfolder in sets its change time and its parent's, and later changes only advance them.
// So once another change has hidden the date of the move, those two still bound it.
pub data Subfolder { own: FolderTimes, parent: FolderTimes }

// A file that came into its hour at some time from `earliest` to `latest`.
pub data Arrival { size: ByteCount, earliest: Stamp, latest: Stamp }

// The longest tick of Linux's clock for files. The kernel may stamp the files and folders that one
// call changes this far apart.
const tick_nanos = 10_000_000

// Its last change wasn't to its entries, and its parent's entries changed then or later.
spec fn shows_move(folder: Subfolder) -> Bool {
  moved = nanos_since_1970(folder.own.changed)
  folder.own.changed != folder.own.modified
    and moved <= nanos_since_1970(folder.parent.modified) + 10_000_000
    and moved <= nanos_since_1970(folder.parent.changed) + 10_000_000
}

// Whether its last change is taken for a move, which its change time then dates.
pub fn Subfolder.was_just_moved(self) -> Bool {
  claim result == shows_move(self)

  entries_changed = min(@parent.modified, @parent.changed)
  @own.changed != @own.modified and nanos_between(entries_changed, @own.changed) <= tick_nanos
}

// `above` is the subfolders between the hour's folder and the file.
pub fn Arrival.of(file: File, above: [Subfolder]) -> Arrival {
  claim result.size == file.size and file.arrived <= result.earliest <= result.latest

  // It covers every time at which one of those folders can have been moved in.
  claim every folder in above {
    (folder.own.changed <= result.latest or folder.parent.changed <= result.latest)
      and (not shows_move(folder) or folder.own.changed <= result.earliest)
  }

  // And it's no later than the evidence.
  claim result.earliest == file.arrived
    or any folder in above { shows_move(folder) and folder.own.changed == result.earliest }
  claim result.latest == result.earliest or any folder in above {
    result.latest <= folder.own.changed and result.latest <= folder.parent.changed
  }

  // A move changes the folder that it's into, so no file is dated long after that last changed.
  claim result.earliest == file.arrived or any folder in above {
    nanos_since_1970(result.earliest) <= nanos_since_1970(folder.parent.changed) + 10_000_000
  }

  var earliest = file.arrived, latest = file.arrived
  for folder in above {
    if folder.was_just_moved() { earliest = max(earliest, folder.own.changed) }
    latest = max(latest, min(folder.own.changed, folder.parent.changed))
  }

  Arrival { size: file.size, earliest, latest: max(earliest, latest) }
}

// Returns one hour's files, with those marked that may have missed the marker.
pub fn files_of(arrivals: [Arrival], marker: Stamp?) -> List<File> {
  claim result.size == arrivals.size
  claim every at, arrival in arrivals {
    result[at].size == arrival.size and result[at].arrived == arrival.earliest
  }

  // A report has a marker of its own, so the latest time is kept whatever the hour's marker says.
  claim every at, arrival in arrivals {
    (result[at].moved_by else result[at].arrived) == max(arrival.earliest, arrival.latest)
  }

  // If anything may have come after the marker, some file isn't on time, so the hour is listed.
  claim if marker is some(marked) and any arrival in arrivals { arrival.latest > marked } {
    any file in result { not is_on_time(file, marker) }
  }

  // A file that may have missed it by over 10 ms is never on time.
  claim every at, arrival in arrivals {
    if marker is some(marked)
        and nanos_since_1970(arrival.latest) > nanos_since_1970(marked) + 10_000_000 {
      not is_on_time(result[at], marker)
    }
  }

  // No file is doubted without cause.
  claim every at, arrival in arrivals {
    if result[at].may_be_late {
      marker is some(marked) and arrival.earliest < marked < arrival.latest
    }
  }

  // Creating the marker changes the hour's folder too, so a change at its very time is no sign of a
  // move. Where the hour is listed anyway, nor is one within a tick, or a straggler could put the
  // rest of its subfolder in doubt.
  is_listed = marker is some(marked) and arrivals.any(arrival => arrival.earliest >= marked)
  allowance = if is_listed { tick_nanos } else { 0 }
  arrivals.map(arrival => File {
    size: arrival.size,
    arrived: arrival.earliest,
    moved_by: if arrival.latest > arrival.earliest { arrival.latest } else { none },
    may_be_late: marker is some(marked)
      and arrival.earliest < marked
      and nanos_between(marked, arrival.latest) > allowance,
  })
}

fn nanos_between(from: Stamp, to: Stamp) -> i128 {
  i128(to.second - from.second) * 1_000_000_000 + (to.nanos - from.nanos)
}
