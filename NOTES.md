# Notes

## Rules that must always hold
1. Each hour's bytes, and each report's input bytes, divide exactly into on time, late and
   undetermined. A file whose time ties with the marker is never taken to be on time.
2. An hour with a file that came after its marker, or tied with it, is always listed for
   reprocessing, in every spelling that the survey knows, unless it starts before `--since`. A report
   with a file that isn't on time is always listed, unless all its hours start before `--since`.
3. An hour that couldn't be read in full is never called `whole`.
4. A report is `whole` only if every hour it covers, in every source it reads, is there, marked and
   fully read, and every file came before its job began. It's never `whole` if change times date the
   move of one of those hours after its job began.
5. The recommended wait would have captured the chosen share of the bytes, and no shorter one would.
6. Hours too recent to have received their stragglers never shape the recommendation. Taking away
   any hour that's shown as recent changes neither the wait, the profile nor the settling time.
7. A learned settling time is the shortest, from 24 hours up, that captures every file of all but
   two of the counted hours.
8. Bulk reloads are shown apart, and their hours' bytes never count toward the recommendation. An
   hour is only in one if over a quarter of its bytes were rewritten, or all its files are empty.
9. No hour that starts before `--since` has its bytes count toward its source's wait or totals, and a
   reload of only such hours isn't shown. If `--since` is at or before the start of every hour and
   report, only the text's opening lines and JSON's `since` differ.
10. `--reports` changes nothing that's said about a source.
11. The survey never writes to the trees that it looks at.
12. A move during the survey never makes a late file look on time, or silently hides one that stayed
    in its hour. Adding files to an unmarked hour is no problem, and some moves can't be told from
    additions or can't be seen at all. So this rule gives way in three cases, which README.md gives
    as limits:
    - A file in an unmarked hour is moved again during each of the three readings.
    - An hour's folder is moved during both walks of ROOT.
    - A folder changes a second time within one tick of a coarse file system clock.

## Other rules
What's read:
- What's left out never changes the exit code.
- Files in an hour's subfolders belong to that hour. An hour's marker may be any kind of entry.
- A folder's last change is taken for a move if it left the folder's two times apart, and neither of
  its parent's is over 10 ms earlier. With `--time modified`, no hour is `doubtful`.
- A special file inside an hour is a problem, and so is an entry whose time is outside the years 0 to
  9999, or that takes the tree's total past 8 EiB.
- A link that's named as an hour makes that hour partly read. One that's named as a day is a problem
  whatever it points to, adds no hour or source, and isn't counted as left out.
- Two folders that spell the same hour are surveyed separately. An hour with no folder is only shown
  as a report's gap.

Hours:
- An hour with no marker can still be counted, so that its bytes shape the wait.
- A late or tied file lists its hour for reprocessing even if it's empty, and even if the hour is
  recent or reloaded. Write a marker again after reprocessing, and that hour or report leaves its list.
- A file is from the future if it's dated at or after the survey's start, to the second.
- Hours that are too young to be searched for reloads don't help to make one. So a reload's older
  hours count while too few of its hours are old enough.
- With `--reload-after` under an hour, that's also the delay at which an hour can join a burst.
- An empty file can lengthen a learned settling time, but never raises the warning about it.

Reports:
- DIR is read before ROOT, so a report that's made during the survey waits for the next run.
- A report's folder may hold other reports, so a subfolder of it that can't be read is a problem. A
  marked subfolder that isn't a report is counted as left out, but a marker at the top of DIR isn't.
- A report's marker that can't be measured is a problem, and its folder is counted neither as a report
  nor as left out.
- An hour is one gap however many unmarked folders spell it, and even if a marked one does too. A
  partly read folder makes no gap, but the hours behind a day that's a link or can't be read do.
- `--reads` takes names exactly as they're shown, so `tv` doesn't stand for `tv/eu`.

Output:
- Paths under ROOT are shown relative to it, and percentages are rounded down. In JSON, a byte of a
  name that isn't UTF-8 appears as the character U+10FE00 plus that byte.
- DIR's problems follow ROOT's, on standard error and in JSON, and the closing remark counts both. If
  DIR has only problems, the block of reports reads "Reports: none."
- A reload that straddles `--since` is shown with the times and bytes of its remaining hours. If
  `--since` leaves none of ROOT's hours, the refusal names TIME.
