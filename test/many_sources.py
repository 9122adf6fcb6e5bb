#!/usr/bin/env python3
"""Checks the reports of many sources, which should cost about as much as surveying them.

The arguments are the number of sources, and of hours in each.
"""
import json
import resource
import sys
import time

from helpers import HOUR, output_of, write

SOURCES, HOURS = map(int, sys.argv[1:] or (8000, 2))
FIRST = 1_767_225_600  # 2026-01-01
NAMES = [f"c{number}" for number in range(SOURCES)]
# DIR is no larger than ROOT, so this is ample for work that grows in step with the sources.
MOST_SURVEYS = 6


def timed(*options):
    """Returns the processor's time, which a busy machine changes little, and the output."""
    before = sum(resource.getrusage(resource.RUSAGE_CHILDREN)[:2])
    output = output_of("--json", *options, exit_code=0)
    return sum(resource.getrusage(resource.RUSAGE_CHILDREN)[:2]) - before, json.loads(output)


def expect_quick(folder, reads, count, size):
    """DIR has `count` reports, and each should be whole, with `size` bytes."""
    seconds, output = timed("--reports", folder, *(f"--reads={name}:{source}" for name, source in reads))
    found = [(report["verdict"], report["bytes"]["on_time"]) for report in output["reports"]]
    assert found == [("whole", size)] * count
    assert seconds <= MOST_SURVEYS * survey, f"{folder} took {seconds:.1f}s, and the survey {survey:.1f}s"


for start in range(FIRST, FIRST + HOURS * HOUR, HOUR):
    hour = time.strftime("%Y%m%d%H", time.gmtime(start))
    for name in NAMES:
        write(f"data/{name}/{hour}/a", 1, start)
        write(f"data/{name}/{hour}/_SUCCESS", 0, start + HOUR)
        write(f"each/{name}/{hour}/_SUCCESS", 0, start + 2 * HOUR)
    write(f"one/all/{hour}/_SUCCESS", 0, start + 2 * HOUR)

survey, _ = timed()

# However names and sources are paired, a report should only cost as much as what it reads.
own = list(zip(NAMES, NAMES))
expect_quick("one", [], HOURS, SOURCES)
expect_quick("one", [("all", source) for source in NAMES], HOURS, SOURCES)
expect_quick("each", [(name, NAMES[0]) for name in NAMES], SOURCES * HOURS, 1)
expect_quick("each", own + list(zip(NAMES, NAMES[1:] + NAMES[:1])), SOURCES * HOURS, 2)
expect_quick("each", own, SOURCES * HOURS, 1)
