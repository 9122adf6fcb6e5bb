# Notes

## Open questions
1. Which should give way in an unmarked hour that never stops changing: rule 15, or "adding files to
   an unmarked hour is no problem"? A file that's moved again during each reading leaves the same
   traces as files being added. Today there's no problem unless some reading saw it. Such an hour
   isn't `whole`, and its reports are `partial` at best. Likewise, an hour's folder that's moved
   during both walks of ROOT looks like hours being added, and can be missed.

## Rules that must always hold
1. Each hour's bytes divide exactly into on time, late and undetermined.
2. A file whose time ties with the marker is never taken to be on time.
3. An hour with a file that came after its marker, or tied with it, is always listed for
   reprocessing, in every spelling that the survey knows, unless it starts before `--since`. An hour
   that couldn't be read in full is never called whole.
4. Hours too recent to have received their stragglers never shape the recommendation. Taking away
   any hour that the report calls recent changes neither the wait, the profile nor the settling time.
5. The recommended wait would have captured the chosen share of the bytes, and no shorter one would.
6. Bulk reloads are shown apart, and their hours' bytes never count toward the recommendation. An
   hour is only in one if over a quarter of its bytes were rewritten, or all its files are empty.
   A reload whose hours all start before `--since` isn't shown.
7. The survey never writes to the trees that it looks at.
8. A learned settling time is the shortest, from 24 hours up, that captures every file of all but
   two of the counted hours.
9. A report is `whole` only if every hour it covers, in every source it reads, is there, marked and
   fully read, and every file came before its job began.
10. A report's input bytes divide exactly into on time, late and undetermined, and one with a file
    that isn't on time is always listed, unless all the hours that it covers start before `--since`.
11. `--reports` changes nothing that's said about a source.
12. No hour that starts before `--since` has its bytes count toward its source's wait or totals.
13. If `--since` is at or before the start of every hour and report, only the text's opening lines
    and JSON's `since` differ.
14. A report is never `whole` if change times date its hour's move after its job began.
15. A move during the survey never makes a late file look on time, or silently hides one that stayed
    in its hour.

## Other rules
- Names that begin with `.` or `_` aren't input, as in Hadoop, apart from the marker. They, and
  whatever is outside every hour's folder, are counted in the report as left out.
- What's left out, such as data outside every hour, doesn't change the exit code.
- An hour is judged by its own marker, even with `--reports`, and a report by the report's. Write a
  marker again after reprocessing, and that hour or report leaves its list.
- Files in an hour's subfolders belong to that hour. A subfolder's last change is taken for a move if
  it left the folder's two times apart, and neither of its parent's is over 10 ms earlier. Its
  files then count as arriving no earlier than that. The hour's own folder is dated in the same way,
  but only for reports. With `--time modified`, moves are ignored and no hour is `doubtful`.
- No link below ROOT is followed. A link or a special file inside an hour, or a link named as an
  hour, makes that hour partly read. The marker may be any kind of entry.
- A link named as a day is a problem whatever it points to. It adds no hour or source, and isn't
  counted as left out.
- An entry also can't be measured if its time is outside the years 0 to 9999, or it takes the tree's
  total past 8 EiB. Nor can a file or a folder that's renamed or removed between being listed and
  being read, though that's no problem if it's hidden.
- A late or tied file lists its hour for reprocessing even if it's empty, and even if the hour is
  recent or reloaded.
- An hour's verdict is `whole`, `late`, `tied`, `doubtful`, `unmarked`, or `unknown` if it's partly
  read and shows no fault. An hour with no marker isn't listed, but its bytes count toward the wait.
- An hour with a file dated at or after the survey's start, to the second, is recent at any age.
- An hour that a reload rewrote is `reloaded`, and not recent, even if it's younger than the learned
  settling time, and it may complete that reload.
- Hours younger than 24 hours, or than `--settle` if it's given, never take part in a reload. So a
  reload's older hours count while too few of them are that old.
- With `--reload-after` under an hour, that's also the delay at which an hour can join a burst.
- An empty file can lengthen a learned settling time, but never raises the warning about it.
- Two folders that spell the same hour are surveyed separately. An hour with no folder is only
  reported as a report's gap.
- Paths under ROOT are shown relative to it, and percentages are rounded down. In JSON, a byte of a
  name that isn't UTF-8 appears as the character U+10FE00 plus that byte.
- A report's folder may hold other reports, so a subfolder of it that can't be read is a problem.
- A link or a special file inside a report's folder is no problem, unless it's a link that's named as
  an hour or a day.
- A report's marker that can't be measured is a problem, and its folder is counted neither as a report
  nor as left out. If DIR has only problems, the block reads "Reports: none."
- A marked subfolder of a report is counted as left out too, but a marker at the top of DIR isn't.
- An hour is one gap however many unmarked folders spell it, and even if a marked one does too. A
  partly read folder makes no gap, but the hours behind a day that's a link or can't be read do.
- `--reads` takes names exactly as they're shown, so `tv` doesn't stand for `tv/eu`.
- DIR's problems follow ROOT's, on standard error and in JSON, and the closing remark counts both.
- DIR is read before ROOT, so a report that's made during the survey waits for the next run.
- A reload that straddles `--since` is shown with the times, folders and bytes of its remaining hours.
- A source that `--since` hides is still read by the reports that remain, and can be their gap.
- If `--since` leaves no hour, the refusal is the one for a ROOT with none, and also names TIME.
