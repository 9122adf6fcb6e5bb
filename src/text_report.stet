// The report that people read.
import unicode
import ./hours { Hour }

pub fn hours_table(hours: [Hour]) -> Text {
  var rows: List<List<Text>> = [["folder", "verdict", "on time", "late", "undetermined"]]
  for hour in hours {
    split = hour.split()
    rows.push([
      hour.folder,
      hour.verdict().name,
      split.on_time.with_commas(),
      split.late.with_commas(),
      split.undetermined.with_commas(),
    ])
  }

  unicode.format_table(rows, [:left, :left, :right, :right, :right])
}
