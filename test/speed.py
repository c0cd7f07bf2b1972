#!/usr/bin/env python3
"""Checks that a seed whose rivals are unusually hard to rule out doesn't seem to hang."""
from club import PATIENCE, command, run_and_check_timing, try_each


def check_processor_time(*puzzle):
    """The scripts here run side by side, so this counts only the program's own time. slow/speeds.py
    times this seed on the clock."""
    run_and_check_timing(command(*puzzle), seconds=300, cpu_seconds=PATIENCE)


try_each([(10, 2, 7018)], check_processor_time)
