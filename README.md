# stragglers

Many systems put their data in one folder per hour, and write a *marker* file, usually `_SUCCESS`, to
say that the hour is finished. Files that still come afterward are *stragglers*, and whatever has
already read the hour has missed them.

This Linux program surveys a tree of such folders. It lists the hours that need reprocessing, shows
how late their files arrive, and recommends how long to wait after each hour. It can also find the
reports that were made before their input was whole. It reads only names, sizes and times.

## A first run
Build the program with `stet release -o out/stragglers`. Then run `out/stragglers ROOT`, where ROOT
is the top of your tree. The survey finds each folder whose path ends in an hour, such as
`tv/2025/03/01/09`. The path above the hour, `tv`, is its *source*, and each source has its own results.

A file is normally dated by its *change time*, which Linux sets when the file is written or moved.
That can't be set by hand, so this example goes by modification times instead.

```sh
hour=tmp/data/tv/2025/03/01/09
mkdir -p $hour
truncate -s 9500 $hour/a && touch -d 2025-03-01T09:40Z $hour/a
truncate -s 450 $hour/b && touch -d 2025-03-01T10:12Z $hour/b
truncate -s 50 $hour/c && touch -d 2025-03-01T10:50Z $hour/c
touch -d 2025-03-01T10:05Z $hour/_SUCCESS
out/stragglers tmp/data --time modified
```
```
Source tv
  Wait 12m1s after each hour ends to capture 99% of the bytes. That would have captured 99.5%.
  Hours: 1 counted. An hour counts from 1d after its end.

  Lateness in the counted hours:
     wait  bytes missed   captured
       0s           500   95.0000%  ############################
       1m           500   95.0000%  ############################
       5m           500   95.0000%  ############################
      15m            50   99.5000%  #############################
    50m1s             0  100.0000%  ##############################

  Bytes in all hours: 9,500 on time, 500 late, 0 undetermined.

  Reprocess 1 hour:
    folder            standing  verdict  on time  late  undetermined
    tv/2025/03/01/09  counted   late       9,500   500             0
```

The *wait* is in whole seconds from an hour's end, and *captures* the files that came strictly before
then. The survey recommends the shortest that would have captured 99% of the bytes. The table of
other waits is the source's lateness *profile*.

A file is *on time* if it came before its hour's marker, and *late* if it came after. It's
*undetermined* if their times tie to the nanosecond, there's no marker, or its subfolder may have
been moved in after the marker. An hour's *verdict* is the first of these that fits, and the first
three list it for reprocessing.
- It's `late` if a file is late.
- It's `tied` if a file has the marker's very time.
- It's `doubtful` if a subfolder may have missed the marker.
- It's `unknown` if it has a *problem*, which is an entry that couldn't be measured.
- It's `unmarked` if it has no marker, and otherwise it's `whole`.

The wait and the profile go by just the `counted` hours. An hour's *standing* is the first of these
that fits, and is `counted` if none does.
- A `partly read` hour has a problem.
- A `reloaded` hour was written in a *bulk reload*, which rewrites several old hours in a row.
- A `recent` hour has a file from the future, or is younger than the *settling time*, which is how
  long its source's hours take to get their stragglers.

Names that begin with `.` or `_` are *hidden*, apart from the marker, and aren't input. The output
ends with a count of what was *left out*, such as those names and whatever is outside every hour.

## Checking reports
A *report* is a marked folder that was made from one hour or one day of data, and its *job* is the
run that made it. `--reports DIR` checks each report below DIR against its input. This adds three
reports to the example, and says that each job took 20 minutes.

```sh
mkdir -p tmp/made/daily/2025-03-01 tmp/made/hourly/2025-03-01T09 tmp/made/billing/2025-03-01T09
touch -d 2025-03-02T02:00Z tmp/made/daily/2025-03-01/_SUCCESS
touch -d 2025-03-01T10:30Z tmp/made/hourly/2025-03-01T09/_SUCCESS
touch -d 2025-03-01T12:00Z tmp/made/billing/2025-03-01T09/_SUCCESS
out/stragglers tmp/data --time modified --reports tmp/made --report-takes 20m
```
It prints the same about `tv`, and then this:
```
Reports: 1 late, 1 partial, 1 whole.
  folder                verdict  on time  late  undetermined  gaps  first gap
  daily/2025-03-01      partial   10,000     0             0    14  tv 2025-03-01T10:00:00Z
  hourly/2025-03-01T09  late       9,500    50           450     0  -
```

Here a file is late if it came after the report's marker, on time if it came strictly before the job
began, and otherwise undetermined. Empty files count. A report's verdict is the first of these that
fits, and the table lists the first three kinds.
- It's `late` if a file is late.
- It's `doubtful` if a file is undetermined.
- It's `partial` if it has a *gap*, which is one of its hours that a source lacks or hasn't marked.
- It's `unknown` if some input couldn't be read, or one of its hours is older than any that a source
  still has. Otherwise it's `whole`.

## Options and exit codes
| Option | Default | Meaning |
|-|-|-|
| `--share PERCENT` | 99 | The share of the bytes that the wait should capture |
| `--marker NAME` | `_SUCCESS` | The marker at the top of an hour's folder, or a report's |
| `--time changed\|modified` | `changed` | Which time dates a file. Use `modified` on a copy of a tree |
| `--settle TIME` | learned | The settling time, such as `3d` |
| `--reload-after TIME` | `24h` | How old the hours of a bulk reload are |
| `--reload-hours N` | 3 | How many such hours make one |
| `--reload-gap TIME` | `30m` | The longest pause within one |
| `--now TIME` | the clock | The present, such as `2027-01-08T00:00:00Z`, for a snapshot |
| `--since TIME` | | Leave out the *earlier* hours, which start before TIME. It's written as for `--now` |
| `--reports DIR` | | Check the reports below DIR |
| `--reads NAME:SOURCE` | every source | The reports named NAME, such as `daily`, read SOURCE. It's split at the first colon, and may be repeated |
| `--report-takes TIME` | `0s` | How long before its report's marker a job began |
| `--all-hours` | | List every hour and report |
| `--json` | | Print JSON, with every hour and report. Each source's `reprocess` has the folders to reprocess |

| Exit code | Meaning |
|-|-|
| 0 | There's no work to redo. |
| 1 | An hour needs reprocessing. With `--reports`, it means instead that a report is `late`, `doubtful` or `partial`. |
| 2 | The program couldn't run, or found no hours. |
| 3 | It printed its results, but either tree has a problem, which it names on standard error. |

That's all that a first run needs. The rest says [what's proved](#whats-proved-and-whats-only-tested),
gives [the rules in detail](#the-rules-in-detail), and lists [the limits](#limits).

## What's proved, and what's only tested
The *scan* is the part that reads the trees, and it's only tested. These rules are proved for
whatever files and times it hands over, and with `--since`, for the hours and reports that remain.
The limits say where those times can hide late data or give a poor wait.
- **Bytes.** Each hour's bytes, and each source's, divide exactly into on time, late and
  undetermined. A tie is never on time.
- **Reprocessing.** An hour is listed exactly when it has a marker and a file that isn't on time.
  It's called whole only if it was read in full and every file is on time.
- **Subfolders.** An hour is listed if its subfolders' times show that a file may have been moved in
  after the marker. If that may have been over 10 ms after, the file itself isn't on time. A file is
  only put in doubt, or dated by a move, if those times allow it. This doesn't cover a move of the
  hour's own folder, or `--time modified`.
- **The wait** captures the share of the counted hours' bytes, and no shorter one does. There's one
  whenever those hours hold any bytes. The bytes given for it, and for each row of the profile, are
  just those that would have been captured. The rows end at the first wait that captures them all.
- **Counted hours** are exactly those that aren't recent, reloaded or partly read, and none is
  younger than the settling time. Unless `--settle` gives it, that's the shortest time, from 24 hours
  up, that captures every file of all but two of them.
- **Recent hours.** Taking away a recent or partly read hour changes neither the wait, the profile
  nor the settling time. That isn't so for a young reloaded hour, which may complete its reload.
- **Reloads** are sought among the hours that were read in full, have no file from the future, and
  are as old as `--settle`, or 24 hours without it. None is missed there. Each that's shown meets
  the definition below, and has just its own hours and their bytes. None of those hours is counted.
  Without `--since`, no reload is split in two.
- **Reports** have the verdicts and gaps that this page defines, and their input bytes divide exactly.
  One is whole only if each of its hours, in each source that it reads, is there, marked and fully
  read, and every file came before its job began. It's late or doubtful if a file isn't on time, or
  if the scan dated the move of one of its hours after its job began. `--reports` changes no source's
  results.
- **`--since`** keeps just the hours from TIME on, and just the reports that cover such an hour, each
  checked against all its input. No earlier hour's bytes count toward a wait or a source's totals,
  though such hours can complete a reload, and so change the wait. A TIME at or before a source's
  first hour changes neither its wait, its profile, its settling time nor which hours count.
- **Gathering the results** for printing loses no problem, source, hour or report.
- **The exit code** is 2 if ROOT couldn't be read or the output couldn't be written. Once the output
  is written, it's 3 if there's a problem, and otherwise 1 or 0 as the table says.

The compiler also checks that the program never writes a file. The proofs don't rule out a crash. The
ranges of options, sizes and times are checked as they're read.

The rest is only tested.
- **The scan of ROOT** recognizes hours and days, reads times, finds the subfolders above a file,
  dates an hour's own move, and notices links and problems. It's tested on generated spellings and
  histories, and with a fault or a move at each call to the file system. So it's only tested that a
  move during the survey neither makes a late file look on time nor hides one.
- **The scan of DIR** is tested on examples, on generated trees and with a fault at each call. Tests
  also cover whether a problem lies outside every hour, the order of reports and gaps, and that no gap
  is given twice.
- **Options, refusals and printing** are tested, and the whole command is compared with a plain model
  on generated trees and options. That includes which waits get a row, the warning about the settling
  time, and which verdict an hour gets if it isn't whole. With `--since`, it includes how the rest of
  a reload is shown, and that an early TIME leaves the rest of the output as it was.
- **Scripts** run the built program on this page's example, real change times, an hour that never
  stops changing, very late files, a large tree and the reports of 8,000 sources.

## The rules in detail
### Hours and sources
An hour's path ends in `2027/01/08/05`, `2027-01-08/05`, `20270108/05`, `2027-01-08T05`,
`2027-01-08-05` or `2027010805`, in UTC. A month, day or hour that's a folder's whole name may have
one digit, as in `2027/1/8/5`, but not `2027-1-8/05`. A *day* is a path that an hour's folder could
follow. A source may have several names, as `tv/eu` does. A folder that's named like an hour is part
of a source if it has no marker, and holds an hour that has one.

Names with keys, such as `dt=2027-01-08/hour=5`, work if each key fits its place. `year=` must give
just the year, and `month=` just the month. `hour=` and `hr=` must give the hour, and `day=`, `date=`,
`dt=` and `ds=` the day, alone or within a longer spelling. So `dt=2027-01-08/day=7` is neither an
hour nor a day.

No link below ROOT is followed. One that's inside an hour, or is named as an hour or a day, is a
problem. A day's link gives results and exit 3 even if no hour was found. Any other link, such as
`tv/latest` or a month's, is only counted as left out.

### Moved folders
Moving a subfolder in leaves its files' times alone, so they're dated by the folder's change time. A
later change in it, such as `touch batch/_SUCCESS`, wipes out that date. So if a subfolder and the
folder that holds it have both changed since the marker, its files that would be on time are
undetermined. For a report, that's so if both changed when or after the job began.

For reports only, a move of an hour's own folder is dated in the same way, and its files came no
earlier. The move counts as an empty file, so a report can be late for an hour that has none. No other
change of that folder raises a doubt. `--time modified` ignores all moves.

### Changes during the survey
If any of an hour's folders changes while it's read, the hour is read again, up to three times in
all. If it changes every time, that's a problem. An unmarked hour is expected to keep changing, so
there it's only a problem if a file that was found earlier has gone. In any hour, an entry that goes
between being listed and being read is a problem, unless it's hidden. If a folder above the hours
changes, ROOT is walked once more, for hours that weren't seen.

### Reloads and the settling time
Take the moment when three quarters of each hour's bytes were in, or its last file if all are empty.
Such moments form a *burst* if they're an hour or more after their hours' ends, and at most 30 minutes
apart. A burst is a reload if at least 3 of its hours were a day old by then.

To learn a source's settling time, take the longest wait that each hour's files needed. Leave out the
hours that are under a day old, reloaded or partly read, or have a file from the future. The settling
time is the third longest of those waits, counting equal ones separately, and is at least 24 hours.
The one or two slower hours still count, with all their bytes. If counted bytes came later than the
settling time, the output warns that the wait may be too short, and JSON's `settles_too_soon` is true.

### Reports
A report is any marked folder below DIR whose path ends in an hour or a day. It covers that hour or
the day's 24, and its name is the path above, or `.`. Only its marker is measured, and hidden names
are passed over. A link that's named as an hour or a day is a problem, but no other link or special
file is. DIR's problems are named with DIR in front.

Other marked folders, such as `monthly/2027-01`, aren't checked. The last "Left out" line counts them
and names the first by name, and JSON's `left_out` has them as `not_reports`. The count ignores
`--since`, and changes no verdict, refusal or exit code.

A report's input is every folder of its hours in the sources that it reads, whatever their standing.
An hour before a source's earliest is taken to have been purged, so it makes the report `unknown`,
and isn't a gap. A partly read input hour makes it `unknown` too, as does a problem under ROOT that
lies outside every hour. Reports are listed by name, start and folder. JSON's `reports` has each one's
`folder`, `name`, `start`, `hours`, `marker`, `verdict`, `bytes` and `gaps`.

The program refuses, with exit 2, a DIR that can't be read, has neither a report nor a problem, or is
ROOT, inside it or around it. It also refuses a second `--reports`, a `--reads` that names a report or
a source that wasn't found, and `--reads` or `--report-takes` without `--reports`.

### Earlier hours
`--since` drops any fraction of a second from TIME. Earlier hours are left out of their source's
counts, bytes, lists, wait, profile and learned settling time, and don't cause exit 1. A source or a
report with only earlier hours isn't shown, and if no hour remains, it's as when ROOT has none. The
text begins with a line such as "Since 2027-01-07T06:00:00Z.", and JSON gains `since`.

Earlier hours are still read, so the problems, what's left out and the names that `--reads` accepts
stay the same. Reloads are sought among all hours, though only their remaining hours are shown. A
report that remains is checked as without `--since`. So a day's report can be `late` for an earlier
hour, and a source that isn't shown can be a gap.

## Limits
### Late data can go unseen
- A chmod, a chown or a new hard link also sets a change time. On a marker, that looks like
  reprocessing, and hides the stragglers before it. So `chmod -R` on DIR makes every report look new.
- A marker from the future hides its hour's stragglers, and nothing remarks on it.
- A file that's removed after the marker leaves nothing to see, so its hour or report can be whole.
- A change at the marker's very time raises no doubt, since creating the marker changes the hour's
  folder too. So a subfolder that's moved in at that tick of the clock, and changed afterward, looks
  on time, and its hour may be called whole. In an hour that's late or tied anyway, it also looks on
  time if it came in the 10 ms after the marker.
- A later change in an hour's folder, such as writing its marker, wipes out the date of that folder's
  move. The move of a day, or of any folder above it, is never dated. Either way, a report that ran
  before the move may be called whole.
- The hours behind a link that's only left out aren't surveyed, and don't change the exit code. No
  report reads a source that's behind one.
- A source whose folder is empty, as when its disk isn't mounted, isn't missed. A report that reads
  every source can be whole without it, though naming it in `--reads` gets a refusal.
- Every job is taken to be as long as `--report-takes`. If that's too short, a file that came while
  the job ran passes for on time.

### A move during the survey can be missed
- What's put in an hour after it was read waits for the next run, even if it comes from another hour.
- An hour whose folder is moved may be shown in its old place, or in both. If it's moved again during
  the second walk, it can be missed.
- In an unmarked hour, a file that's moved again during each of the three readings can be missed. The
  hour's reports are then `partial` at best.
- Where the file system's clock is coarse, a folder's second change within one tick goes unnoticed.

### An alarm can be false
- A chmod, a chown or a new hard link makes a data file look late.
- A harmless `eu/_SUCCESS` can put an hour or a report in doubt, as it leaves the same times as a late
  move.
- A chmod of a folder, or setting its times as `rsync -a` does, passes for a move once an entry is
  added to the folder above. A subfolder's files then look later than they were. For an hour's own
  folder, adding the next hour can make its reports look late.
- A source that has ended is a gap in every later report that reads it, even if `--since` hides it.
  A new source makes the earlier reports `unknown`. `--reads` narrows both.
- A day's report that straddles `--since` can hold the exit code at 1 for an earlier hour. A TIME at
  midnight avoids that.
- Purging old files but not their hours' folders makes their reports `partial`, and so does one stray
  hour from long before. An unreadable `lost+found` at the top of ROOT gives exit 3, and turns every
  `whole` report `unknown`.

### The wait can be wrong
- The wait and the search for reloads go by the earliest time that a file can have come. So the wait
  may be too short where a move's date was wiped out, or an hour's own folder was moved in.
- A reload is a guess from the pattern of times. Catching up after a very long outage looks the same.
- A rewrite of a quarter of an hour's bytes or less passes for stragglers. Three such hours lengthen
  the settling time, as any three slow hours do.
- One or two slow hours still lengthen the wait if the share can't be met without their late bytes.
- A device with a wrong clock can stretch the wait. Three tiny files that it puts in hours of 1970
  make the settling time and the wait 57 years, and every real hour recent. `--since` mends that. So
  does `--settle`, if the share can be met without their bytes.
- The stretch that `--since` leaves may not yet show its slowest stragglers, so it may need `--settle`.
- A reload of earlier hours can take in a remaining hour whose bytes came at the same time. That hour
  is shown as a reload by itself, with no sign of why, and the wait may be shorter for it.

### A path can be misread
- Sources that share one hour's folder aren't told apart.
- Names that repeat the date are part of the source. So `tv/year=2027/month=01/dt=2027-01-01/hr=00`
  makes each month a source with its own wait, and leaves reports `partial` or `unknown`.
- A source that's named like an hour is taken for one if it has a marker of its own, or none of its
  hours has. An unmarked hour with a marked subfolder that's named like an hour is taken for a source.
- Days are UTC, so a report of a local day is checked against the wrong hours.
- Only its path says what a report covers. `weekly/2027-01-01` is checked against that one day, and
  `daily/2027-01-01/2027010203`, which is named for when it ran, against that one hour. Either can be
  called whole though it missed data.
- A folder that's mounted in two places is only known for one if it's all of both DIR and ROOT.

### Large trees take time and memory
With a warm cache, 1.3 million files in 52,560 folders took about 3 seconds and 114 MB, or 127 MB with
18,249 reports. 4,000 sources of 72 hours, each with its own hourly reports and `--reads`, took 7
seconds, or twice their survey. `--since` saves little. Gaps take memory, so 2,000 short-lived sources
with a year of reports took 2 GB, and printed 1 GB of JSON.
