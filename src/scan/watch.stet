// Tells whether the folders that a walk listed have changed since. If none has, the walk saw them
// as they all were at one moment, and nothing was moved behind its back.
import file_details
import io
import system { FileTime }
import unix { Metadata }

// `depth` is how many folders are between it and the top.
data WatchedFolder { name: Text, depth: Size, changed: FileTime }

pub type Watch { top_changed: FileTime, subfolders: List<WatchedFolder> = [] }

// Each folder's metadata has to be from before it's listed.
pub fn Watch.new(top: Metadata) -> Watch { Watch { top_changed: top.changed } }

// Takes the folders below the top, depth first.
pub fn Watch.add(edit self, path: Str, folder: Metadata) {
  name = path.cut_last('/').1 else path
  @subfolders.push(WatchedFolder { name, depth: path.count("/"), changed: folder.changed })
}

// A folder that can't be looked at again counts as changed.
pub fn Watch.has_changed(self, top: io.Folder) -> Bool {
  {
    if file_details.metadata_of(top).changed != @top_changed { return true }
    var above = List<io.Folder>()
    for at, folder in @subfolders {
      above.truncate(folder.depth)
      if above.size < folder.depth {
        parent = (above.last() else top).subfolder(@subfolders[at - 1].name)
        above.push(parent)
      }

      found = file_details.metadata_in(above.last() else top, folder.name)
      if found?.changed != folder.changed { return true }
    }

    false
  } catch io.Error(_) {
    true
  }
}
