# Notes

## Open questions
None.

## Rules that must always hold
1. Each hour's bytes divide exactly into on time, late and undetermined.
2. A file whose time ties with the marker is never taken to be on time.
3. An hour with a file that came after its marker, or tied with it, is always listed for
   reprocessing, in every spelling that the survey knows. An hour that couldn't be read in full is
   never called whole.
4. Hours too recent to have received their stragglers never shape the recommendation. Taking away
   any hour that the report calls recent changes neither the wait, the profile nor the settling time.
5. The recommended wait would have captured the chosen share of the bytes, and no shorter one would.
6. Bulk reloads are shown apart, and their hours' bytes never count toward the recommendation. An
   hour is only in one if over a quarter of its bytes were rewritten, or all its files are empty.
7. The survey never writes to the tree that it looks at.
8. A learned settling time is the shortest, from 24 hours up, that captures every file of all but
   two of the counted hours.

## Other rules
- Names that begin with `.` or `_` aren't input, as in Hadoop, apart from the marker. They, and
  whatever is outside every hour's folder, are counted in the report as left out.
- What's left out, such as data outside every hour, doesn't change the exit code.
- The marker's time stands for the report's, since the survey doesn't see downstream jobs. Write the
  marker again after reprocessing, and the hour leaves the list.
- Files in an hour's subfolders belong to that hour. A subfolder's last change is taken for a move if
  it left the folder's two times apart, and neither of its parent's is over 10 ms earlier. Its
  files then count as arriving no earlier than that. This doesn't apply to the hour's own folder.
  With `--time modified`, moves are ignored and no hour is `doubtful`.
- No link below ROOT is followed. A link or a special file inside an hour, or a link named as an
  hour, makes that hour partly read. The marker may be any kind of entry.
- A link named as a day is a problem whatever it points to. It adds no hour or source, and isn't
  counted as left out.
- An entry also can't be measured if its time is outside the years 0 to 9999, or it takes the tree's
  total past 8 EiB. Nor can a file or a folder that's renamed or removed between being listed and
  being read, though that's no problem if it's hidden.
- The survey isn't a snapshot. What's put in a folder after that was listed waits for the next run.
- A late or tied file lists its hour for reprocessing even if it's empty, and even if the hour is
  recent or reloaded.
- An hour's verdict is `whole`, `late`, `tied`, `doubtful`, `unmarked`, or `unknown` if it's partly
  read and shows no fault. An hour with no marker isn't listed, but its bytes count toward the wait.
- An hour with a file dated at or after the survey's start, to the second, is recent at any age.
- An hour that a reload rewrote is `reloaded`, and not recent, even if it's younger than the learned
  settling time, and it may complete that reload.
- Hours younger than 24 hours, or than `--settle` if it's given, never take part in a reload. So a
  reload's older hours count while too few of them are that old.
- With `--reload-after` under an hour, that's also the delay at which an hour can join a burst.
- An empty file can lengthen a learned settling time, but never raises the warning about it.
- Two folders that spell the same hour are surveyed separately. An hour with no folder isn't reported.
- The partition keys are year, month, day, date, dt, ds, hour and hr.
- Paths are shown relative to ROOT, and percentages are rounded down. In JSON, a byte of a name that
  isn't UTF-8 appears as the character U+10FE00 plus that byte.
