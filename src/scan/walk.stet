// Walks a tree that others may be changing, and accounts for all that it didn't get to see.
import file_trees { WalkAction, WalkEntry }
import io
import system { FileKind, FsError }

// An entry that couldn't be read, or with the reason :missing, that was gone by its turn.
pub data Miss { path: Text, reason: FsError }

// Calls `visit` with each entry, its kind, its path below `top` and the folder that holds it, depth
// first. Fails only if `top` itself can't be read.
pub fn below(
  top: io.Folder,
  visit: fn(WalkEntry, FileKind, Str, io.Folder) -> WalkAction,
) -> List<Miss> {
  // The library's walk says nothing of a folder that's renamed or removed before its turn. So each
  // folder is listed beforehand, and its entries are ticked off.
  var awaited = Set.of(top.list_names()), misses = List<Miss>()

  // These stay open, since finding each folder from the top is very slow past PATH_MAX.
  var above = List<io.Folder>()
  file_trees.walk_in(top, entry => {
    path = system.decode_file_name(entry.relative_path)
    _ = awaited.swap_remove(path)
    if entry.event is :failed(reason) { misses.push(Miss { path, reason }) }
    :found(kind) = entry.event else return :skip
    above.truncate(path.count("/"))
    action = visit(entry, kind, path, above.last() else top)
    if action is :enter {
      {
        folder = (above.last() else top).subfolder(system.decode_file_name(entry.name))
        for child in folder.list_names() { awaited.add("{path}/{child}") }
        above.push(folder)
      } catch e {
        misses.push(Miss { path, reason: e.reason })
        return :skip
      }
    }

    action
  })

  misses + awaited.keys().sorted().map(path => Miss { path, reason: :missing })
}
