// Walks ROOT, to find each source's hours.
import file_details
import io
import unix { Metadata }
import ../hours { ByteCount, Hour, is_in_order }
import ../layout
import ./entries { Convention, metadata_of }
import ./one_hour { FoundHour }
import ./remarks { Cause, Remarks, is_hidden, problems_among }
import ./walk
import ./watch { Watch }

pub data Tree {
  sources: Map<Text, List<Hour>> = Map(),
  remarks: Remarks = Remarks {},
  // A day that's a link may hide hours, so there are results to show even if none was found.
  has_linked_day: Bool = false,
  // Such a problem may hide any source's hours.
  has_problem_outside_hours: Bool = false,
  // Sparse files can claim any size. Since this total fits in an Int, every other sum does.
  bytes: ByteCount = 0,
}

pub spec fn is_sorted(tree: Tree) -> Bool {
  every _, hours in tree.sources { is_in_order(hours) }
}

spec fn has_no_empty_source(tree: Tree) -> Bool {
  every _, hours in tree.sources { hours.size > 0 }
}

// Fails only if `root` itself can't be read. Each source's hours come back in order of time.
pub fn read_tree(root: Path, convention: Convention) -> Tree {
  claim if succeeds { is_sorted(result) }
  claim if succeeds { has_no_empty_source(result) }

  top = io.Folder.open_to_read(root)
  var tree = Tree {}, watch = Watch.new(file_details.metadata_of(top)), surveyed = List<FolderId>()
  misses = walk.below(top, (entry, kind, path, holder) => {
    // A source is only added along with an hour.
    invariant has_no_empty_source(tree)

    match kind {
      _ if is_hidden(entry.name) => tree.remarks.leave_out(path, :hidden)
      :folder => {
        metadata = metadata_of(entry) catch e {
          tree.add_unread_folder(path, e)
          return :skip
        }

        found = one_hour.find(top, holder, path, tree.bytes, convention) else {
          watch.add(path, metadata)
          return :enter
        }

        tree.add_hour(found)
        surveyed.push(id_of(metadata))
      }
      :link if layout.place_of(path) is not none => tree.add_unread_folder(path, :link)
      :link if layout.is_day(path) => {
        tree.add_unread_folder(path, :link)
        tree.has_linked_day = true
      }
      :link => tree.remarks.leave_out(path, :link)
      else => tree.remarks.leave_out(path, :outside_hours)
    }

    :skip
  })

  for problem in problems_among(misses) { tree.add_unread_folder(problem.path, problem.cause) }
  if watch.has_changed(top) { tree.add_missed_hours(top, Set.of(surveyed), convention) }
  for _, edit hours in tree.sources { hours.sort_by(hour => hour.start) }
  tree
}

// It stays the same when the folder is moved.
data FolderId { device: Int, inode: Int }

fn id_of(folder: Metadata) -> FolderId { FolderId { device: folder.device, inode: folder.inode } }

// Walks the tree once more, for hours that were moved to where the first walk had been already.
// That one has accounted for all else, including what can't be read.
fn Tree.add_missed_hours(
  edit self,
  top: io.Folder,
  surveyed: Set<FolderId>,
  convention: Convention,
) {
  claim if has_no_empty_source(old self) { has_no_empty_source(self) }

  var known = Set<Text>()
  for _, hours in @sources { known.extend(hours.map(hour => hour.folder)) }
  _ = walk.below(top, (entry, kind, path, holder) => {
    invariant if has_no_empty_source(old self) { has_no_empty_source(self) }

    if kind is not :folder or is_hidden(entry.name) or known.has(path) { return :skip }
    metadata = metadata_of(entry) catch _ { return :skip }
    if surveyed.has(id_of(metadata)) { return :skip }
    found = one_hour.find(top, holder, path, @bytes, convention) else return :enter
    @add_hour(found)
    :skip
  })
}

fn Tree.add_hour(edit self, take found: FoundHour) {
  @remarks.add_all(found.remarks)
  @bytes = found.total_bytes
  @sources.get_or_insert(found.source, []).push(take found.hour)
}

// If it's an hour's folder, the hour is still shown, with nothing known about it.
fn Tree.add_unread_folder(edit self, folder: Str, cause: Cause) {
  @remarks.add_problem(folder, cause)
  place = layout.place_of(folder) else {
    @has_problem_outside_hours = true
    return
  }

  hour = Hour { folder, start: place.start.seconds(), is_fully_read: false }
  @sources.get_or_insert(place.source, []).push(hour)
}
