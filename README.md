# stragglers

Surveys a tree of hourly data folders on Linux. For each source it shows how late files arrive,
lists the hours that were marked finished too early, and recommends the shortest wait that would
have captured a share of the bytes. With `--reports`, it also says which of the reports that were
made from those hours missed data. It reads only names, sizes and times.

Build it with `stet release -o out/stragglers`, and run `out/stragglers ROOT`.

## An example
Change times can't be set by hand, so this makes a small tree and goes by modification times.

```sh
hour=demo/tv/2025/03/01/09
mkdir -p $hour
truncate -s 9500 $hour/a && touch -d 2025-03-01T09:40Z $hour/a
truncate -s 450 $hour/b && touch -d 2025-03-01T10:12Z $hour/b
truncate -s 50 $hour/c && touch -d 2025-03-01T10:50Z $hour/c
touch -d 2025-03-01T10:05Z $hour/_SUCCESS
out/stragglers demo --time modified
```
```
Source tv
  Wait 12m1s after each hour ends to capture 99% of the bytes. That would have captured 99.5%.
  Hours: 1 counted. An hour counts from 1d after its end.

  Lateness in the counted hours:
     wait  bytes missed   captured
       0s           500   95.0000%  ############################
       1m           500   95.0000%  ############################
       5m           500   95.0000%  ############################
      15m            50   99.5000%  #############################
    50m1s             0  100.0000%  ##############################

  Bytes in all hours: 9,500 on time, 500 late, 0 undetermined.

  Reprocess 1 hour:
    folder            standing  verdict  on time  late  undetermined
    tv/2025/03/01/09  counted   late       9,500   500             0
```

To check three reports that were made from that hour:

```sh
mkdir -p made/daily/2025-03-01 made/hourly/2025-03-01T09 made/billing/2025-03-01T09
touch -d 2025-03-02T02:00Z made/daily/2025-03-01/_SUCCESS
touch -d 2025-03-01T10:30Z made/hourly/2025-03-01T09/_SUCCESS
touch -d 2025-03-01T12:00Z made/billing/2025-03-01T09/_SUCCESS
out/stragglers demo --time modified --reports made --reads billing:tv --report-takes 20m
```
It prints the same about `tv`, and then:
```
Reports: 1 late, 1 partial, 1 whole.
  folder                verdict  on time  late  undetermined  gaps  first gap
  daily/2025-03-01      partial   10,000     0             0    14  tv 2025-03-01T10:00:00Z
  hourly/2025-03-01T09  late       9,500    50           450     0  -
```

## Options
| Option | Default | Meaning |
|-|-|-|
| `--share PERCENT` | 99 | The share of the bytes that the wait should capture |
| `--marker NAME` | `_SUCCESS` | The file at the top of an hour's folder, or a report's, that says it's finished |
| `--time changed\|modified` | `changed` | Which time is a file's arrival. Use `modified` on a copy of a tree |
| `--settle TIME` | learned | How long an hour takes to get all its stragglers, such as `3d` |
| `--reload-after TIME`, `--reload-hours N`, `--reload-gap TIME` | `24h`, 3, `30m` | What makes a bulk reload |
| `--now TIME` | the clock | The present, such as `2027-01-08T00:00:00Z`, for a snapshot |
| `--since TIME` | | Leave out the hours that start before TIME, which is written as for `--now` |
| `--reports DIR` | | Check the reports below DIR against their input |
| `--reads NAME:SOURCE` | every source | The reports with that name read that source. It's split at the first colon, and may be repeated |
| `--report-takes TIME` | `0s` | How long before its report's marker a job began |
| `--all-hours` | | List every hour and report, and not just those to reprocess |
| `--json` | | Print JSON, with every hour and report that `--all-hours` would list. Each source's `reprocess` lists its stale folders |

It exits with 0 if no hour needs reprocessing, 1 if some do, 2 if it couldn't run or found no hours,
and 3 if it made a report but couldn't measure some entries, which it names on standard error.
A day that's a link gives a report and 3, even if no hour was found.

With `--reports`, 1 means that a report is `late`, `doubtful` or `partial`, and hours to reprocess
don't cause it. A problem in either tree gives 3. It refuses with 2 if DIR can't be read, has neither
a report nor a problem, or is ROOT, inside it or around it, or if `--reads` names a report or a source
that wasn't found. `--reads` and `--report-takes` are refused without `--reports`. A second
`--reports` is refused too.

## How it decides
**Hours and sources.** An hour's path ends in `2027/01/08/05`, `2027-01-08/05`, `20270108/05`,
`2027-01-08T05`, `2027-01-08-05` or `2027010805`, in UTC. Partition names such as
`dt=2027-01-08/hour=5` work too, if each key fits its place. `year=` must give just the year, and
`month=` just the month. `hour=` and `hr=` must give the hour, and `day=`, `date=`, `dt=` and `ds=`
the day, alone or within a longer spelling. So `dt=2027-01-08/day=7` is neither an hour nor a day.

A month, day or hour that's a folder's whole name may have one digit, as in `2027/1/8/5` or
`2027-01-08/5`, but not `2027-1-8/05`. The path above the hour's names is the source, so
`tv/eu/2027/01/08/05` belongs to `tv/eu`. A folder that's named like an hour is part of a source's
path if it has no marker, and holds an hour that has one. There are limits:
- Sources that share one hour's folder aren't told apart.
- Names that repeat the date are part of the source. So `tv/year=2027/month=01/dt=2027-01-01/hr=00`
  makes each month a source with its own wait, and leaves reports `partial` or `unknown`.
- A source whose folder is empty, as when its disk isn't mounted, isn't missed, and a report that
  reads every source can be `whole` without it. Naming it in `--reads` gets a refusal.
- A source that's named like an hour is taken for one if it has a marker of its own, or none of its
  hours has. An unmarked hour with a marked batch that's named like an hour is taken for a source.

**Links** below ROOT aren't followed. One that's inside an hour, or is named as an hour or as a day
that an hour's folder could follow, is a problem, with exit 3. Any other, such as `tv/latest` or a
month's, a year's or a source's, is only counted as left out. The hours behind it go unsurveyed, and
don't change the exit code.

**Bytes.** A file is on time if it came before the marker, and late if it came after. It's
undetermined if their times tie to the nanosecond, or there's no marker. An hour with a late or tied
file is listed for reprocessing. There are limits:
- A chmod, a chown or a new hard link also sets a change time. That makes a data file look late. On
  a marker it looks like reprocessing, and hides the stragglers before it.
- A file that's removed after the marker leaves nothing to see.
- A marker from the future hides its hour's stragglers, and nothing remarks on it.

**Subfolders.** Moving a folder in leaves its files' times alone, so they're dated by the folder's
change time. A later change in that folder, such as `touch batch/_SUCCESS`, wipes out that date. So
if a subfolder and the folder that holds it have both changed since the marker, its earlier files
are undetermined, and the hour is listed, as `doubtful` if no file is late or tied. There are limits:
- A harmless `eu/_SUCCESS` can make an hour `doubtful`, as it leaves the same times as a late move.
- The wait and the search for reloads go by the earliest time that a file can have come. Where the
  date of a move was wiped out, the wait may be too short. The same goes for an hour whose own
  folder was moved in, since that move is only dated for reports.
- A chmod of a subfolder, or setting its times as `rsync -a` does, passes for a move once an entry
  is added to the folder above it. Its files then look later than they were.
- Creating the marker changes the hour's folder too, so a change at its very time raises no doubt.
  A batch that's moved in at that same tick of the clock, and changed afterward, looks on time, and
  its hour may be called whole. In an hour that's late or tied anyway, such a batch's bytes also
  look on time if it came in the 10 ms after the marker.

**Changes during the survey.** If any of an hour's folders changes while the hour is read, it's read
again, up to three times in all. If it changes every time, that's a problem, and the hour is partly
read. An unmarked hour is expected to keep changing, so there it's only a problem if a file that was
found earlier has gone. In any hour, an entry that goes between being listed and being read is a
problem, unless it's hidden. If a folder above the hours changes, ROOT is walked once more, for hours
that weren't seen. There are limits:
- What's put in an hour after it was read waits for the next run, even if it comes from another hour.
- An hour whose folder is moved may be shown in its old place, or in both. If it's moved again during
  the second walk, it can be missed.
- In an unmarked hour, a file that's moved again during each of the three readings can be missed. The
  hour's reports are then `partial` at best.
- A folder's changes are told by its change time. Where the file system's clock is coarse, a second
  change within one tick goes unnoticed.

**The wait** is in whole seconds from the hour's end, and captures the files that came strictly
before then. It and the lateness profile go by the *counted* hours, which are all but these:
- *Recent* hours are younger than the settling time, below. An hour with a file from the future is
  recent too.
- *Reloaded* hours were written in a bulk reload. Take the moment when three quarters of an hour's
  bytes were in, or its last file if all are empty. Such moments form a burst if they're an hour or
  more after their hours' ends, and at most 30 minutes apart. A burst is a reload if at least 3 of
  its hours were a day old by then.
- *Partly read* hours have an entry that couldn't be measured.

**The settling time** is learned for each source, unless `--settle` gives it. Take the longest wait
that each hour's files needed, leaving out hours that are under a day old, reloaded or partly read,
or have a file from the future. The settling time is the third longest of those waits, with equal
ones counted separately, and is at least 24 hours. The one or two slower hours still count, with all
their bytes. If counted bytes came later than the settling time, the report warns that the wait may
be too short, and `settles_too_soon` is true in JSON. There are limits:
- A reload is a guess from the pattern of times. Catching up after a very long outage looks the same.
- A rewrite of a quarter of an hour's bytes or less passes for stragglers. Three such hours lengthen
  the settling time, as any three slow hours do.
- One or two slow hours still lengthen the wait if the share can't be met without their late bytes.
- A device with a wrong clock can stretch the wait. Three tiny files that it puts in hours of 1970
  make the settling time and the wait 57 years, and every real hour recent. `--since` mends that. So
  does `--settle`, if the share can be met without their bytes.

**A report** is any folder below DIR that has a marker, and whose path ends in an hour, or in a day
that an hour's folder could follow. It covers that hour or the day's 24, and its name is the path
above, or `.`. Only its marker is measured. Hidden names are passed over. A link that's named as an
hour or a day is a problem, but no other link or special file is. DIR's problems are named with DIR
in front.

Any other marked folder below DIR, such as `monthly/2027-01`, isn't checked. Those are counted in the
last "Left out" line, which names the first by name, and in JSON's `left_out` as `not_reports`. The
count ignores `--since`, and changes no verdict, refusal or exit code.

Its input is every folder of the hours that it covers, in the sources that it reads, whatever their
standing. A file is late if it came after the report's marker, and on time if it came strictly before
the job began. Otherwise it's undetermined. So is an earlier file whose subfolder, and the folder
holding that, both changed when or after the job began, except with `--time modified`.

For reports only, a move of an hour's own folder is dated as a subfolder's is, and its files came no
earlier than that. The move itself counts as an empty file, so a report can be late for an hour that
has none. No other change of that folder raises a doubt, and `--time modified` ignores the move.

A *gap* is a covered hour that has no folder in one of those sources, or has an `unmarked` one. An
hour before a source's earliest is taken to have been purged, and isn't a gap. The verdict is the
first that fits, and empty files count:
- `late`: a file is late.
- `doubtful`: a file is undetermined.
- `partial`: there's a gap.
- `unknown`: an input hour is partly read, a covered hour is before the earliest of a source that's
  read, or a problem under ROOT lies outside every hour.
- `whole`.

The table lists the first three kinds, by name, start and folder. JSON's `reports` has each report's
`folder`, `name`, `start`, `hours`, `marker`, `verdict`, `bytes` and `gaps`. There are limits:
- Days are UTC, so a report of a local day is checked against the wrong hours.
- Only its path says what a report covers. `weekly/2027-01-01` is checked against that one day, and
  `daily/2027-01-01/2027010203`, which is named for when it ran, against that one hour. Either can be
  called whole though it missed data.
- The user supplies a job's length, and it's the same for every report. If it's too short, a file
  that came while the job ran passes for on time.
- The limits on change times and subfolders apply here too. So `chmod -R` on DIR makes every report
  look as if it was just made, and a file that's removed after a report leaves it whole. A chmod or an
  `rsync -a` of an hour's folder passes for a move once the next hour is added, and can make its
  reports look late.
- A later change in an hour's folder, such as writing its marker there, wipes out the date of its
  move. A day's move isn't dated, nor that of any folder above it. In either case, a report that ran
  before the move may be called whole.
- A source that has ended is a gap in every later report that reads it, and one that's new makes the
  earlier ones `unknown`. `--reads` narrows that. A source behind a link isn't read at all.
- Those gaps take memory. 2,000 short-lived sources with a year of reports took 2 GB, and printed 1 GB
  of JSON.
- Housekeeping can keep the exit code from 0. A purge that leaves the hours' folders makes their
  reports `partial`, and so does one stray hour from long before. An unreadable `lost+found` at the
  top of ROOT gives exit 3, and turns every `whole` report `unknown`.
- A folder that's mounted in two places is only known for one if it's all of both DIR and ROOT.

**With `--since TIME`,** an hour that starts before TIME is *earlier*. Any fraction of a second is
dropped. Earlier hours are left out of their source's counts, bytes and lists, and don't cause exit 1.
The wait, the profile and the learned settling time go by the hours that remain, and a source with
none isn't shown. If no hour remains, it's as when ROOT has none. A report is left out if it covers
only earlier hours. The text begins with a line such as "Since 2027-01-07T06:00:00Z.", and JSON gains
`since`. Earlier hours are still read, and matter in three ways:
- Problems, and what's counted as left out, are as without `--since`. So are the names that `--reads`
  accepts.
- Reloads are looked for among all hours, so what remains of one is still set apart. Only its
  remaining hours are shown.
- A report that remains is checked as without `--since`. So a day's report that straddles TIME can be
  `late` for an earlier hour, and a source that isn't shown can be a gap.

There are limits:
- A short stretch may not yet show its slowest stragglers, so `--settle` may be needed.
- A reload of earlier hours can take in a remaining hour whose bytes came at the same time. That hour
  is shown as a reload by itself, with no sign of why, and the wait may be shorter for it.
- Earlier hours can still hold the exit code at 1, by way of a report that remains. `--reads` leaves
  out a source that has ended, and a TIME at midnight leaves no day's report straddling it.

## What's proved, and what's tested
The rules below are proved for whatever the scan hands over. The *scan* is the part that reads the
trees, and it's only tested, as are reading the options and printing. So "on time" and "whole" go by
the files and times that it saw. The limits above say where those can hide late data, as after a
chmod of a marker, or give a poor wait.

With `--since`, the rules are about the hours and reports that remain.
- **Bytes.** Each hour's bytes, and each source's, divide exactly into on time, late and
  undetermined, as defined above. A tie is never on time.
- **Reprocessing.** An hour is on the list exactly when it has a marker, and a file that isn't on
  time. It's called whole only if it was read in full and every file is on time.
- **Subfolders.** An hour is listed if its subfolders' times show that a file may have been moved in
  after the marker. If that may have been over 10 ms after, the file itself isn't on time. A file is
  only put in doubt, or dated by a move, if those times allow it. This doesn't cover a move of the
  hour's own folder, or `--time modified`.
- **The wait** captures the share of the counted hours' bytes, and no shorter one does. There's one
  whenever those hours hold any bytes. The bytes given for it, and for each row of the profile, are
  just those that would have been captured. The rows end at the first wait that captures them all.
- **Which hours count.** An hour counts exactly when it isn't recent, reloaded or partly read. None
  counts that's younger than the settling time. Unless `--settle` gives it, that's the shortest time,
  from 24 hours up, that captures every file of all but two of the counted hours.
- **Recent hours.** Taking away any hour that the report calls recent changes neither the wait, the
  profile nor the settling time. The same goes for a partly read hour, but not for a young hour
  that's called reloaded, since that one may be what makes its burst a reload.
- **Reloads** are looked for among the hours that were read in full, have no file from the future,
  and are as old as `--settle`, or 24 hours without it. None is missed there. Each one that's reported
  meets the definition above, and has just its own hours and their bytes. None of those hours is
  counted. Without `--since`, no reload is split in two.
- **Reports.** Each has the verdict and the gaps that are defined above, and its input bytes divide
  exactly into on time, late and undetermined. It's whole only if every hour that it covers, in every
  source that it reads, is there, marked and fully read, and every file came before its job began.
  One with a file that isn't on time is late or doubtful, and so is one whose job began before the
  date that the scan gave to the move of one of its hours. Each source's hours and findings are the
  same with or without `--reports`.
- **`--since`.** A source keeps just its hours that start at TIME or later, and no earlier hour's
  bytes count toward its wait or totals. Earlier hours can still change the wait, since they can make
  a burst a reload, which sets its later hours apart too. Just the reports that cover an hour from
  TIME on are kept, and each is checked against all its input. A TIME at or before a source's first
  hour changes neither its wait, its profile, its settling time nor which hours count.
- **Gathering the results** for printing loses no problem, source, hour or report.
- **The exit code** is 2 if ROOT couldn't be read or the output couldn't be written. Once the output
  is written, it's 3 if there's a problem. Otherwise it's 1 if there's work to redo, and 0 if not.
  Work to redo is an hour to reprocess, or with `--reports`, a late, doubtful or partial report.

The compiler also checks that the program never writes a file. The proofs are about calls that
return, so they don't rule out a panic. The ranges of options, sizes and times are checked at run
time, as they're read.

The rest is only tested:
- **The scan:** recognizing hours and days in each spelling, reading their times, telling which
  subfolders are above a file, dating an hour's own move, and noticing links and what can't be read.
  It's checked on generated spellings, on generated histories of writes and moves, against when each
  file really came, and with a fault, a rename or a move at each call to the file system in turn. So
  it's only tested that a move during the survey neither makes a late file look on time nor hides
  one.
- **Finding the reports,** the other marked folders and the problems under DIR, on examples, on
  generated trees and with a fault at each call. So are telling whether a problem lies outside every
  hour, what `--reads` and `--report-takes` are taken to mean, the refusals (such as exit 2 if DIR
  can't be read), the order of reports and gaps, and that no gap is given twice.
- **With `--since`:** reading TIME, the times that are shown for what remains of a reload, that it's
  shown in one row, and that an early TIME leaves the rest of the output exactly as it was.
- **Options and printing,** including that the output shows all of the results, which waits get a
  row, the warning about the settling time, and which verdict an hour gets if it isn't whole. The
  whole command is compared with a plain model on generated trees, with two sources, subfolders,
  partly read hours, reports and drawn options.

Scripts run the built program on real change times, an hour that never stops changing, a month with
very late files, a large tree and the reports of 8,000 sources. By hand, 1.3 million files in 52,560
folders took 3.1 seconds and 114 MB with a warm cache, and 3.3 seconds and 125 MB with 18,249
reports. 4,000 sources of 72 hours, each with its own hourly reports and `--reads`, took 7 seconds,
or twice their survey. `--since` saves little, as earlier hours are still read.
