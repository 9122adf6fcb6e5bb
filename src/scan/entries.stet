// Reads an entry's metadata and its time. Here and in the rest of this folder, no file is opened
// and no link is followed.
import file_trees
import system { FileTime }
import unix { Metadata }
import ../hours { Second, Stamp }
import ../layout
import ./remarks { Cause }

// Which of a file's times stands for its arrival.
pub type TimeField = changed | modified

pub data Convention { marker: Text, time: TimeField }

pub fn Convention.marks_an_hour(self, path: Str) -> Bool {
  path.cut_last('/') is (folder, some(name))
    and name == @marker
    and layout.place_of(folder) is not none
}

pub fn metadata_of(entry: file_trees.WalkEntry) -> Metadata {
  found = file_trees.metadata_of(entry) catch e { fail Cause.of(e.reason) }
  found else fail Cause.disappeared
}

pub fn TimeField.of(self, metadata: Metadata) -> Stamp {
  time: FileTime = match self {
    :changed => metadata.changed
    :modified => metadata.modified
  }

  second = Second.of(time.seconds) else fail Cause.time_out_of_range
  Stamp { second, nanos: time.subsecond_nanos }
}
