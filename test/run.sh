#!/bin/sh
# Tries the built program, $PROGRAM, on the kernel's own change times. It runs in an empty folder.
set -eu

# Runs a command, saves what it prints in the files out and err, and checks its exit code.
expect_exit() {
  expected_code=$1
  shift
  code=0
  "$@" > out 2> err || code=$?
  if [ "$code" != "$expected_code" ]; then
    echo "$*: expected exit code $expected_code, but got $code: $(cat err)"
    exit 1
  fi
}

# Checks that a row of the output ends in this pattern, once its spaces are squeezed.
expect_row() {
  tr -s ' ' < out | grep -q -- "$1\$" || { echo "expected '$1', but got: $(cat out)"; exit 1; }
}

# Lets the clock that stamps files move on.
tick() { sleep 0.05; }

survey() { "$PROGRAM" data --all-hours; }

# An hour's row ends in its verdict, and its bytes on time, late and undetermined.
hour=data/tv/2024/05/01/09
mkdir -p $hour batch
printf 1234567 > batch/d
printf 12345 > $hour/a
tick
printf ok > $hour/_SUCCESS
expect_exit 0 survey
expect_row '05/01/09 .* whole 5 0 0'

# A report that can't be written isn't taken for an all-clear.
expect_exit 2 sh -c '"$PROGRAM" data > /dev/full'

# A hard link shares the marker's inode, so their times tie exactly.
ln $hour/_SUCCESS $hour/b
expect_exit 1 survey
expect_row '05/01/09 .* tied 5 0 2'

# A straggler can bring an old modification time with it, but not an old change time.
tick
printf 123 > $hour/c
touch -d 2024-05-01T09:30:00Z $hour/c
expect_exit 1 survey
expect_row '05/01/09 .* late 5 3 2'

# After reprocessing, a new marker takes the hour off the list.
tick
rm $hour/_SUCCESS
tick
touch $hour/_SUCCESS
expect_exit 0 survey
expect_row '05/01/09 .* whole 10 0 0'

# Moving a folder in doesn't change the times of its files, but they're late all the same.
tick
mv batch $hour/
expect_exit 1 survey
expect_row '05/01/09 .* late 10 7 0'

# A later change in that folder hides when it was moved, but its files still aren't on time.
tick
touch $hour/batch/_SUCCESS
expect_exit 1 survey
expect_row '05/01/09 .* doubtful 10 0 7'

# Creating a marker changes the hour's folder too, but a straggler doesn't make that look like a move.
rm $hour/_SUCCESS
tick
touch $hour/_SUCCESS
tick
printf 1 > $hour/batch/e
expect_exit 1 survey
expect_row '05/01/09 .* late 17 1 0'

# Nor does one that's copied in along with its folder's times.
mkdir batch
printf 12 > batch/f
tick
cp -a batch $hour/
expect_exit 1 survey
expect_row '05/01/09 .* late 17 3 0'
rm -r $hour/batch

# A named pipe is reported, and never opened.
mkfifo $hour/pipe
expect_exit 3 survey
expect_row '05/01/09 .* unknown 10 0 0'
rm $hour/pipe

# A tree whose paths are far longer than PATH_MAX is read in full, and in seconds.
mkdir -p $hour/deep/$(printf '%0100d/' $(seq 800))
expect_exit 0 timeout 20 "$PROGRAM" data --all-hours
expect_row '05/01/09 .* whole 10 0 0'
rm -r $hour/deep

# An hour's folder may have one digit.
short=data/tv/2027/01/07/5
mkdir -p $short
touch $short/_SUCCESS
tick
printf 123 > $short/a
expect_exit 1 survey
expect_row 'tv/2027/01/07/5 .* late 0 3 0'
rm -r $short

# A day that's a link is named, and isn't followed.
mkdir -p archive/05
ln -s "$PWD/archive" data/tv/2027/01/06
expect_exit 3 survey
[ "$(cat err)" = "stragglers: tv/2027/01/06: it's a link, which isn't followed" ]
[ "$(grep -c 2027/01/06 out)" = 0 ]

# From here on, reports are checked against a tree of their own.
check_reports() { "$PROGRAM" input --all-hours --reports "${1:-made}"; }

# A batch is moved in after the report's marker, and a later change hides when.
hour=input/tv/2027/01/07/05
report=made/hourly/2027/01/07/05
mkdir -p $hour $report staging/batch
printf 1234567 > staging/batch/a
for step in "touch $hour/_SUCCESS" "touch $report/_SUCCESS" "mv staging/batch $hour/"; do
  tick
  $step
done
expect_exit 1 check_reports
expect_row 'hourly/2027/01/07/05 late 0 7 0 0 -'
tick
touch $hour/batch/_SUCCESS
expect_exit 1 check_reports
expect_row 'hourly/2027/01/07/05 doubtful 0 0 7 0 -'

# A report that's made after all that is whole, though its hour is still in doubt.
tick
touch $report/_SUCCESS
expect_exit 0 check_reports
expect_row 'hourly/2027/01/07/05 whole 7 0 0 0 -'
expect_row 'tv/2027/01/07/05 .* doubtful 0 0 7'

# An hour that's built elsewhere is moved in after its report, and the next hour follows it.
mkdir built made/hourly/2027/01/07/06
printf 123 > built/a
for step in "touch built/_SUCCESS" "touch made/hourly/2027/01/07/06/_SUCCESS" "mv built input/tv/2027/01/07/06"; do
  tick
  $step
done
expect_exit 1 check_reports
expect_row 'hourly/2027/01/07/06 late 0 3 0 0 -'
expect_row 'tv/2027/01/07/06 .* whole 3 0 0'
tick
mkdir input/tv/2027/01/07/07
expect_exit 1 check_reports
touch made/hourly/2027/01/07/06/_SUCCESS
expect_exit 0 check_reports
expect_row 'hourly/2027/01/07/06 whole 3 0 0 0 -'

# DIR may be reached by a link, but no spelling lets it overlap ROOT.
ln -s made to_made
expect_exit 0 check_reports to_made
expect_exit 0 check_reports input/../made
ln -s input/tv to_tv
ln -s . here
for dir in input "$PWD/input/" made/../input/tv to_tv to_tv/2027 to_tv/.. here here/input /; do
  expect_exit 2 check_reports "$dir"
  [ ! -s out ]
  grep -q 'one is inside the other' err
done
