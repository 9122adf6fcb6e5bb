# Notes

## Open questions
- **Is an hour reloaded if a reload rewrote a quarter of it or less?** It isn't, so that a device
  that comes back online isn't a reload. But those bytes then pass for stragglers, against rule 6.
  The alternative is to set apart any old hour with a file from a reload's time.
- **Are whole hours published by renaming their folders?** That rename is ignored, so the wait is
  too short by the time that the files sat in staging. Dating it as for a subfolder would also take
  a chmod of the hour, or a reorganized tree, for the arrival of all its files.
- **May a young hour complete a reload?** Rules 4 and 6 pull apart here. The settling time is learned
  after reloads are set apart, so an hour that's over a day old, but younger than that time, can be
  the third hour of one. It's then called `reloaded`, and takes the other two out of the
  recommendation with it. Otherwise their rewritten bytes would pass for stragglers. `--settle`
  decides it the other way: while only one or two of a reload's hours are that old, they count.
- **What is a source?** The spec doesn't say. Here it's the path above an hour's folder, so
  `tv/eu/2027/01/08/05` belongs to `tv/eu`. Sources that share one hour's folder aren't told apart.
  A source that's named like an hour is still taken for one if it has a marker of its own, or none
  of its hours has. An unmarked hour with a marked batch that's named like an hour is taken for a
  source.
- **Should data outside every hour change the exit code?** It doesn't, and is only counted at the
  report's end.
- **When was a report made?** The survey doesn't see downstream jobs, so it takes the marker's time
  for the report's. Write the marker again after reprocessing, and the hour leaves the list.
- **Which time zone names the folders?** UTC is assumed.
- **What makes a reload deliberate?** A file system doesn't record intent, so it's a guess from the
  pattern of times. Catching up after a very long outage looks the same.
- **Can change times be trusted on these trees?** A chmod, a chown or a new hard link also sets one.
  On a data file that makes it look late. On a marker it looks like reprocessing, and hides the
  stragglers before it. A file that's removed after the marker leaves nothing to see.
- **Should an hour be listed when a subfolder only may have been late?** It is, as `doubtful`, since
  rule 3 says always. A batch that's moved in late and then touched leaves the same times as one that
  was there all along and then touched, if the hour's folder has changed since the marker too. So a
  harmless `eu/_SUCCESS` can list such an hour. A change at the marker's very time is taken to be
  the marker's own, and README.md says what that misses. The alternative is to list every hour whose
  subfolder changed at all after the marker, even by a chmod or a reader's `eu/_PROCESSED`.

## Rules that must always hold
1. Each hour's bytes divide exactly into on time, late and undetermined.
2. A file whose time ties with the marker is never taken to be on time.
3. An hour with a file that came after its marker, or tied with it, is always listed for
   reprocessing, in every spelling that the survey knows. An hour that couldn't be read in full is
   never called whole.
4. Hours too recent to have received their stragglers never shape the recommendation. Taking away
   any hour that the report calls recent changes neither the wait, the profile nor the settling time.
5. The recommended wait would have captured the chosen share of the bytes, and no shorter one would.
6. Bulk reloads are shown apart, and their bytes never count toward the recommendation.
7. The survey never writes to the tree that it looks at.
8. A learned settling time is the shortest, from 24 hours up, that captures every file of all but
   two of the counted hours.

## Other rules
- Names that begin with `.` or `_` aren't input, as in Hadoop, apart from the marker. They, and
  whatever is outside every hour's folder, are counted in the report as left out.
- Files in an hour's subfolders belong to that hour. A subfolder's last change is taken for a move if
  it left the folder's two times apart, and neither of its parent's is over 10 ms earlier. Its
  files then count as arriving no earlier than that. This doesn't apply to the hour's own folder.
  With `--time modified`, moves are ignored and no hour is `doubtful`.
- No link below ROOT is followed. A link or a special file inside an hour, or a link named as an
  hour, makes that hour partly read. The marker may be any kind of entry.
- A link named as a day is a problem whatever it points to. It adds no hour or source, and isn't
  counted as left out.
- An entry also can't be measured if its time is outside the years 0 to 9999, or it takes the tree's
  total past 8 EiB. Nor can a file or a folder that's renamed or removed between being listed and
  being read, though that's no problem if it's hidden.
- The survey isn't a snapshot. What's put in a folder after that was listed waits for the next run.
- A late or tied file lists its hour for reprocessing even if it's empty, and even if the hour is
  recent or reloaded.
- An hour's verdict is `whole`, `late`, `tied`, `doubtful`, `unmarked`, or `unknown` if it's partly
  read and shows no fault. An hour with no marker isn't listed, but its bytes count toward the wait.
- An hour with a file dated at or after the survey's start, to the second, is recent at any age.
- Reloads are only looked for among hours that are 24 hours old, or as old as `--settle`. With
  `--reload-after` under an hour, that's also the delay at which an hour can join a burst.
- An empty file can lengthen a learned settling time, but never raises the warning about it.
- Two folders that spell the same hour are surveyed separately. An hour with no folder isn't reported.
- The partition keys are year, month, day, date, dt, ds, hour and hr.
- Paths are shown relative to ROOT, and percentages are rounded down. In JSON, a byte of a name that
  isn't UTF-8 appears as the character U+10FE00 plus that byte.
