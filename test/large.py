#!/usr/bin/env python3
"""Surveys a real tree of sparse files, and checks the answers that were built into it.

It goes by modification times, since change times can't be set. The argument is the number of days.
"""
import json
import sys
import time

from helpers import HOUR, output_of, write

DAYS = int(sys.argv[1]) if len(sys.argv) > 1 else 30
NOW = 1_767_225_600  # 2026-01-01
FIRST = NOW - DAYS * 24 * HOUR
RELOADED = range(48, 96)
GIB = 1 << 30
# The last name isn't UTF-8, and would clear a terminal.
SOURCES = [b"tv", b"web/eu", b"odd\xff\x1b[2J"]


def build(source):
    """Each hour has 25 files, of which one is 20 minutes late and one 3 hours."""
    for number in range(DAYS * 24):
        start = FIRST + number * HOUR
        end = start + HOUR
        folder = b"data/" + source + time.strftime("/%Y/%m/%d/%H", time.gmtime(start)).encode()
        write(folder + b"/_SUCCESS", 0, end + 300)
        times = [start + 60 * minute for minute in range(23)] + [end + 1200, end + 3 * HOUR]
        if number in RELOADED:
            times = [NOW - 12 * HOUR + 60 * number] * 25
        for index, second in enumerate(times):
            if second < NOW:
                write(folder + b"/part-%d" % index, GIB, second)


def survey(*options):
    return output_of("--now", "2026-01-01T00:00:00Z", *options, exit_code=1)


for name in SOURCES:
    build(name)

report = json.loads(survey("--json", "--share", "96"))
assert len(report["sources"]) == len(SOURCES)
counted = DAYS * 24 - 24 - len(RELOADED)
for found in report["sources"]:
    assert found["recommended"] == {"wait_seconds": 1201, "captured_bytes": counted * 24 * GIB}
    assert found["counted_bytes"] == counted * 25 * GIB
    assert [len(reload["folders"]) for reload in found["reloads"]] == [len(RELOADED)]
    assert len(found["reprocess"]) == DAYS * 24 - 1
    assert found["bytes"]["on_time"] == (DAYS * 24 - len(RELOADED)) * 23 * GIB

text = survey("--all-hours")
assert text.count("Wait 3h1s after") == len(SOURCES)
assert "\x1b" not in text

# Each hour has a report that missed its last file, and each day but the last has one that didn't.
ODD = SOURCES[-1]
for number in range(DAYS * 24):
    start = FIRST + number * HOUR
    markers = {b"hourly" + time.strftime("/%Y/%m/%d/%H", time.gmtime(start)).encode(): start + 2 * HOUR}
    if number % 24 == 0 and number < (DAYS - 1) * 24:
        markers[ODD + time.strftime("/%Y-%m-%d", time.gmtime(start)).encode()] = start + 28 * HOUR
    for folder, second in markers.items():
        write(b"out/" + folder + b"/_SUCCESS", 0, second)

checked = json.loads(survey("--json", "--share", "96", "--reports", "out", "--reads", ODD + b":" + ODD))
hourly, daily = checked["reports"][:DAYS * 24], checked["reports"][DAYS * 24:]
assert checked["sources"] == report["sources"]
assert hourly[0]["bytes"] == {"on_time": 3 * 24 * GIB, "late": 3 * GIB, "undetermined": 0}
assert [found["verdict"] for found in hourly] == ["late"] * (DAYS * 24 - 4) + ["whole"] * 4
assert daily[0]["bytes"] == {"on_time": 24 * 25 * GIB, "late": 0, "undetermined": 0}
assert [found["verdict"] for found in daily] == ["whole"] * 2 + ["late"] * 2 + ["whole"] * (DAYS - 5)
assert "\x1b" not in survey("--all-hours", "--reports", "out")

# --since leaves the last hour of the reload, which is too few to make one, and of its day's report.
since = time.strftime("%Y-%m-%dT%H:%M:%SZ", time.gmtime(FIRST + RELOADED[-1] * HOUR))
later = json.loads(survey("--json", "--share", "96", "--reports", "out", "--reads", ODD + b":" + ODD, "--since", since))
assert later["since"] == since
assert later["reports"] == hourly[RELOADED[-1]:] + daily[RELOADED[-1] // 24:]
counted = DAYS * 24 - 24 - RELOADED.stop
for found, whole in zip(later["sources"], report["sources"], strict=True):
    assert found["hours"] == whole["hours"][RELOADED[-1]:]
    assert found["recommended"] == {"wait_seconds": 1201, "captured_bytes": counted * 24 * GIB}
    assert [reload["bytes"] for reload in found["reloads"]] == [25 * GIB]
