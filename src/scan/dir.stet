// Walks DIR, the folder that --reports names, to find the reports.
import io
import ../reports { HoursCovered, Report }
import ../layout
import ./entries { Convention, metadata_of }
import ./remarks { Remarks, is_hidden, problems_among }
import ./walk

pub data ReportTree { reports: List<Report> = [], remarks: Remarks = Remarks {} }

// Fails only if `dir` itself can't be read. The reports come back by name, start and folder.
// Problems and what's left out are named with `dir_name` in front, to tell them from ROOT's.
pub fn read_reports(dir: Path, dir_name: Str, convention: Convention) -> ReportTree {
  prefix = dir_name.trim_suffix("/") + "/"
  var tree = ReportTree {}
  misses = walk.below(io.Folder.open_to_read(dir), (entry, kind, path, _) => {
    if path.cut_last('/') is (folder, some(name)) and name == convention.marker {
      if period_of(folder) is some((place, hours)) {
        marker = convention.time.of(metadata_of(entry)) catch e {
          tree.remarks.add_problem(prefix + path, e)
          return :skip
        }

        tree.reports.push(Report {
          folder,
          name: place.source,
          start: place.start.seconds(),
          hours,
          marker,
        })

        return :skip
      }

      tree.remarks.leave_out(prefix + folder, :not_reports)
    }

    match kind {
      _ if is_hidden(entry.name) => {}
      :folder => return :enter  // Even a report's own folder may hold others.
      :link if period_of(path) is not none => tree.remarks.add_problem(prefix + path, :link)
      else => {}
    }

    :skip
  })

  tree.remarks.problems += problems_among(misses, prefix)
  tree.reports.sort_by(report => (report.name[..], report.start, report.folder[..]))
  tree
}

// The first hour that a report in this folder would cover, and how many it would.
fn period_of(folder: Str) -> (layout.Place, HoursCovered)? {
  if layout.place_of(folder) is some(hour) { return (hour, 1) }
  (try layout.day_of(folder), 24)
}
