#!/usr/bin/env python3
"""Runs README.md's example, and expects the output that it shows."""
import os
import pathlib
import re
import subprocess

readme = (pathlib.Path(__file__).parent.parent / "README.md").read_text()
survey, about_tv, check, about_reports = re.findall(r"^```\w*\n(.*?)^```$", readme, re.M | re.S)

os.mkdir("out")
os.symlink(os.environ["PROGRAM"], "out/stragglers")
for commands, expected in [(survey, about_tv), (check, about_tv + "\n" + about_reports)]:
    result = subprocess.run(["sh", "-ec", commands], capture_output=True, text=True, check=False)
    assert (result.returncode, result.stdout, result.stderr) == (1, expected, ""), result
