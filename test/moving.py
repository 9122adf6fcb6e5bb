#!/usr/bin/env python3
"""Surveys a real hour many times, while another process keeps changing it."""
import itertools
import json
import multiprocessing
import os
import shutil
import time

from helpers import run, write

FOLDER = "data/tv/2027/01/01/00"
FILES = 500
SURVEYS = 100


def tick():
    time.sleep(0.05)


def build(is_marked):
    """The hour's files are all on time, and an older batch waits outside."""
    for folder in ["data", "out", "outside"]:
        shutil.rmtree(folder, ignore_errors=True)
    write("outside/batch/a", 1_000_000)
    for number in range(FILES):
        write(f"{FOLDER}/eu/{number}", 1)
    os.mkdir(f"{FOLDER}/incoming")
    tick()
    if is_marked:
        write(f"{FOLDER}/_SUCCESS", 0)
    tick()
    write("out/hourly/2027010100/_SUCCESS", 0)
    tick()


def surveys_during(change):
    """Yields the exit code, the hour and its report, while `change` is called over and over."""
    def keep_changing():
        deadline = time.monotonic() + 60
        for number in itertools.takewhile(lambda _: time.monotonic() < deadline, itertools.count()):
            change(number)
            time.sleep(0.0002)

    changer = multiprocessing.get_context("fork").Process(target=keep_changing)
    changer.start()
    try:
        results = [run("--reports", "out", "--json") for _ in range(SURVEYS)]
    finally:
        changer.terminate()
        changer.join()
    assert changer.exitcode != 1
    for result in results:
        output = json.loads(result.stdout)
        yield result.returncode, output["sources"][0]["hours"][0], output["reports"][0]


def to_and_fro(one, other):
    return lambda number: os.rename(one, other) if number % 2 == 0 else os.rename(other, one)


def add_file(number):
    folder = FOLDER + ["", "/eu", "/incoming"][number % 3]
    write(f"{folder}/.{number}.tmp", 1)
    os.rename(f"{folder}/.{number}.tmp", f"{folder}/new-{number}")


for marked in [True, False]:
    build(marked)
    for code, hour, report in surveys_during(to_and_fro("outside/batch", f"{FOLDER}/eu/batch")):
        assert max(hour["bytes"]["on_time"], report["bytes"]["on_time"]) <= FILES, (hour, report)

build(is_marked=True)
write(f"{FOLDER}/incoming/x", 100)
for code, hour, report in surveys_during(to_and_fro(f"{FOLDER}/incoming/x", f"{FOLDER}/x")):
    is_found = hour["bytes"]["late"] == report["bytes"]["late"] == 100
    assert (code == 1 and is_found) or (code, hour["standing"]) == (3, "partly_read"), (hour, report)
    assert "whole" not in (hour["verdict"], report["verdict"]), (hour, report)

build(is_marked=False)
for code, hour, report in surveys_during(add_file):
    # Once eu and the hour's folder have both changed, the earlier files in eu are in doubt.
    earlier = report["bytes"]["on_time"] + report["bytes"]["undetermined"]
    assert (code, hour["verdict"], earlier) == (1, "unmarked", FILES), (code, hour, report)
