#!/usr/bin/env python3
"""Checks that none of many seeds seems to hang, at the sizes where rivals are hardest to rule out,
and that the slowest seed and the longest searches for a level that are known come to their end.

It goes by the clock, so run it alone. It takes several minutes.
From the project's top: PROGRAM=out/hotel slow/speeds.py
"""
import os
import pathlib
import sys
from concurrent.futures import ThreadPoolExecutor

sys.path.insert(0, str(pathlib.Path(__file__).parent.parent / "test"))
from club import PATIENCE, command, run_and_check_timing, try_each

PUZZLES = [(*size, seed) for size in [(10, 2), (9, 2), (10, 3)] for seed in range(20_000)]


def check_speed(*puzzle):
    run_and_check_timing(command(*puzzle), seconds=PATIENCE)


with ThreadPoolExecutor(os.cpu_count()) as pool:
    list(pool.map(lambda puzzle: try_each([puzzle], check_speed), PUZZLES))

found = run_and_check_timing(command(10, 2, 1041) + " --level easy", seconds=120)
assert found.endswith(command(10, 2, 2688) + " --level easy\n")

assert run_and_check_timing(command(10, 2, 136338), seconds=300).endswith(command(10, 2, 136338) + "\n")
assert run_and_check_timing(command(10, 2, 136300) + " --level easy", seconds=300).endswith(" --level easy\n")
