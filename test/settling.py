#!/usr/bin/env python3
"""Surveys a month of punctual hours, of which a few old ones also got very late files."""
import json
import shutil
import time

from helpers import HOUR, output_of, write

DAY = 24 * HOUR
NOW = 1_799_366_400  # 2027-01-08
JUST_NOW = NOW - 1800
WARNING = "Warning: some files came later than that, so this wait may be too short."


def end_of(number):
    """Hour 0 is the oldest of 720."""
    return NOW - (720 - number) * HOUR


def write_in_hour(number, name, size, second):
    folder = time.strftime("data/tv/%Y/%m/%d/%H", time.gmtime(end_of(number) - HOUR))
    write(f"{folder}/{name}", size, second)


def straggler(number, days):
    return (number, f"after-{days}", 20_000, end_of(number) + days * DAY)


def survey(*options):
    return output_of("--now", "2027-01-08T00:00:00Z", *options, exit_code=1)


def check(late_writes, tally, settle, counted_bytes):
    for number in range(720):
        write_in_hour(number, "most", 950_000, end_of(number) - 600)
        write_in_hour(number, "rest", 50_000, end_of(number) + 599)
        write_in_hour(number, "_SUCCESS", 0, end_of(number) + 900)
    for each in late_writes:
        write_in_hour(*each)

    lines = [line.strip() for line in survey().splitlines()[1:4]]
    assert lines[0].startswith("Wait 10m after"), lines
    assert lines[1:] == [f"Hours: {tally}. An hour counts from {settle} after its end.", WARNING], lines
    [source] = json.loads(survey("--json"))["sources"]
    assert source["settles_too_soon"] is True
    assert source["counted_bytes"] == counted_bytes, source["counted_bytes"]
    shutil.rmtree("data")


# One or two slow hours don't set the settling time, but all their bytes count. A third sets it.
USUAL = "697 counted, 23 recent"
check([(0, "late", 20_000, JUST_NOW)], USUAL, "1d", 697_020_000)
check([straggler(0, 20), straggler(1, 10)], USUAL, "1d", 697_040_000)
check([straggler(0, 20), straggler(1, 10), straggler(2, 5)], "600 counted, 120 recent", "5d1s", 600_060_000)

# It goes by hours, and not by files.
check([straggler(0, 20), straggler(0, 10), straggler(0, 5)], USUAL, "1d", 697_060_000)

# A reload rewrites 20 hours, and just 5% of the oldest.
rewrites = [(number, "most", 950_000, JUST_NOW) for number in range(1, 21)]
rewrites += [(number, "rest", 50_000, JUST_NOW) for number in range(0, 21)]
check(rewrites, "677 counted, 23 recent, 20 reloaded", "1d", 677_000_000)
