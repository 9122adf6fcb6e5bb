// All that the scan hands over.
import ./dir { ReportTree }
import ./remarks { LeftOut, Omission, Problem }
import ./root { Tree }

// `dir` is none without --reports. Its problems and what's left out of it follow ROOT's.
pub data Trees { root: Tree, dir: ReportTree? }

pub fn Trees.problems(self) -> List<Problem> {
  @root.remarks.problems + (@dir?.remarks.problems else [])
}

pub fn Trees.left_out(self) -> List<MapEntry<Omission, LeftOut>> {
  @root.remarks.left_out.entry_list() + (@dir?.remarks.left_out.entry_list() else [])
}
