# Reviews
Bugs 1 to 3 below have been fixed. So have an hour's folder that's moved in after its report, marked
folders that go unchecked without a word, a second `--reports`, and a late file that's moved during
the survey. The owner has kept the other behaviors, and README.md gives them as limits.

## 2027-01-09, at 08e8d87
Two bugs, both narrow, and neither in `--since`.

**Tried, with no fault.** 1,500 random trees against a separate model written from README.md, with
mixed spellings, ties, reloads, reports, `--since`, `--settle` and `--reads`. Times with offsets,
fractions and the years 0 and 9999, and the edges of the other options. Names with control characters,
colons and bytes that aren't UTF-8. ROOT and DIR as links, pipes and inside each other. A full or
closed output. Ten years of hours, and an hour with 60,000 subfolders and as many links, each in
about a second. Not tried: unreadable folders (the review ran as root) and mounts.

### Bug 1: a partition named `day=` or `month=` is read as the hour
Each case uses `--time modified`.
- **Input:** ROOT has `tv/2027/01/01/0` to `23`, each marked 5 minutes after its end. Hour 20 has a
  5-byte file from 2027-01-02T05:00Z. DIR has `retention/dt=2027-01-01/day=7/_SUCCESS`, from
  2027-01-02T02:00Z. Run with `--reports DIR`.
  **Right:** that path ends in neither an hour nor a day, so DIR has no report, and the exit code is 2.
  **Got:** a report of the one hour 07:00, called `whole`, and exit 0, though its day has a late file.
- **Input:** `tv/dt=2027-01-01/day=01/hour=05` has a marker from 06:05 and a 5-byte file from 07:00.
  **Right:** either it's the hour 05:00, `late`, with a wait of 1h1s, or it isn't a known spelling
  and the tree is refused. `day=01` isn't one o'clock.
  **Got:** an `unmarked` hour at 01:00, a wait of 5h1s, nothing to reprocess, and exit 0.
- Likewise, `tv/year=2027/day=08/month=01/hour=05` is dated 1 August, and not 8 January.

### Bug 2: a batch that's moved in during the survey is counted as on time
- **Input:** by change times, make `staging/batch/x` of 1,000,000 bytes, then 1,000 one-byte files in
  `ROOT/tv/2027/01/01/00/eu`, then that hour's marker, then `DIR/h/2027010100/_SUCCESS`, pausing 50 ms
  before each marker and after the last. Run `ROOT --reports DIR --json`. As soon as it opens `eu`
  (wait for inotify's `IN_OPEN`), rename `staging/batch` to `eu/batch`.
- **Right:** the batch came after both markers. Either its bytes are late, or by NOTES.md they wait
  for the next run, and 1,000 bytes are on time. NOTES.md's rule 9 rules out a `whole` report with
  them in its input.
- **Got:** 1,001,000 bytes on time and 0 late, the hour and the report `whole`, and exit 0. It
  happened in all 4 tries, 3 of them with 20,000 files. The move has to hit a short window, and the
  next run says `late`.

### For the owner to decide
These follow README.md or NOTES.md, but could hurt. Each was seen.
1. **A reload of only earlier hours can shorten the wait under `--since`.** Take 48 hours from
   2027-01-01, with 1,000 bytes each that came after 1 minute, but after 2 hours in hour 10. With
   `--since 2027-01-01T00:00:00Z`, the wait is 2h1s. Add three hours of March 2026 that were rewritten
   at 2027-01-01T13:10Z, and it's 1m1s. Hour 10 is shown as a "bulk reload" of one hour, with no sign
   of why. The ticket says that the wait goes by the hours that remain. This is the other side of
   NOTES.md's first open question.
2. **Earlier hours can still hold the exit code at 1 under `--since`.** A source that ended last year
   isn't shown, but makes every new report `partial`. And a day's report that straddles TIME is `late`
   for an earlier hour, which is the second open question.
3. **Exit 0 and `whole`, though a report missed data:** after `chmod -R` on DIR (or for an hour, a
   chmod of its marker); when a source with a late file is a link, which gets only a "Left out"
   line; and when an hour's own folder is moved in after the report, which the ticket accepts for now.
   A file that's removed after the report leaves it `whole` too.
4. **`tv/year=2027/month=01/dt=2027-01-01/hr=00` makes each month a source,** with a wait of its own.
   Over two months, the first's reports are `unknown`, and the second's `partial`, with no data missing.
5. **Many short-lived sources make `--reports` large,** as each is a gap in every later report. 2,000
   sources of 4 hours each, with a year of hourly and daily reports, took 2 GB and 3 seconds. With
   `--json` it took 3 GB, and printed 1 GB.

## 2027-01-09, at 5c44efb
The same code, looked at where the review above didn't. One bug, of speed, that needs thousands of
sources. The two above are still open.

**Tried, with no fault.** Folders with the modes 000, 444 and 111 at each level of ROOT and DIR, with
the modes enforced, and above them. Running out of open files. 2,000 random histories of writes,
moves, swaps, `cp -a`, chmods and markers, on real change times on both ext4 and tmpfs, against when
each file really came: no late byte was on time, for an hour or a report. During a survey: a rename
in place, a day taken away, an hour swapped, a subfolder turned into a link, and a marker removed or
rewritten. `..` after a link, names of 255 bytes, a nonblocking output, a full or closed standard
error, and another time zone. Not tried: mounts and network file systems.

### Bug 3: minutes to check reports that each read one of many sources
- **Input:** ROOT has the sources `c0` to `c6999`, as for one per customer or channel. Each has 72
  hours, with a marker and one file in each. DIR has a report `cN/2027/01/DD/HH` for each of those
  hours. Run the release build with `--time modified --reports DIR`, and `--reads cN:cN` for each N.
- **Right:** seconds. Each report's input is one folder with one file, and the survey without
  `--reports` takes 6.5 seconds. Every report is `whole` and has no gap, so this isn't item 5 above.
- **Got:** the right answer after 120 seconds, and 133 in a second try. The time grows nearly as the
  square of the sources: 4 seconds for 1,000, 12 for 2,000 and 40 for 4,000.

### For the owner to decide
These follow README.md or NOTES.md, or neither rules them out, but could hurt. Each was seen. All but
the third use `--time modified`.
1. **Three bytes from a device with a wrong clock can make the wait 57 years.** Take the ticket's 720
   hours, with every file 1 minute after its hour's end. The wait is 1m1s. Add a one-byte file to each
   of `tv/1970/01/01/00`, `01` and `02`, from January 4, 5 and 6 of 2027. The settling time becomes
   57 years, all 720 real hours are `recent`, and the wait is 20823d21h1s, from those three bytes.
   The only warning is that it "may be too short". One such folder also turns a report of purged hours
   from `unknown` to `partial`, with exit 1. `--since` mends the wait.
2. **A report can be called `whole`, with exit 0, for the wrong period, or go unchecked without a
   word.** In each case a file of the report's real input came after its marker.
   - `weekly/2027-01-01` is checked against that one day, and misses a late file of January 5.
   - `d/2027-01-01/2027010203`, a day's report in a folder named for when it ran, is checked as the
     hour 03:00 of January 2.
   - `monthly/2027-01/_SUCCESS` and `byregion/2027-01-05/region=eu/_SUCCESS` aren't reports. If DIR has
     any other, nothing says that these markers were passed over.
   - `--reports A --reports B` checks only B, though A has a `late` report.
3. **A late file that's moved within its hour during the survey is lost, with no problem named.** An
   hour has 5,000 files in `eu`, and `incoming/x` from after its marker and its report's. When the
   survey opens `eu`, rename `incoming/x` to `x`. In all 3 tries, the hour and the report were `whole`,
   with exit 0, and the next run said `late`. NOTES.md lets a file that's put in a listed folder wait
   for the next run, but this one was in the hour all along, and rule 3 says that it's always listed.
4. **A source whose folder is empty isn't missed.** With an empty `web` beside `tv`, as when its disk
   isn't mounted, a report that reads every source is `whole`, with exit 0, and `web` is never named.
   Naming it in `--reads` would get a refusal.
5. **A marker from the future hides its hour's stragglers.** With one dated 2037, a file that came
   over two days after the hour is on time, and the exit code is 0. Nothing remarks on the marker.
6. **Ordinary housekeeping can keep the exit code from 0.** A purge that removes files and leaves their
   folders makes those hours' reports `partial`. An unreadable `lost+found` at the top of ROOT, as a
   disk of its own has for any user but root, gives exit 3 and turns every `whole` report `unknown`.
