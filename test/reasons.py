#!/usr/bin/env python3
"""Checks each printed solution, word for word, against the slow model in pencil.py."""
import pencil
from club import SAMPLES, SIZES, command, printed_answer, printed_diaries, run_and_check_timing, try_each

# The model is quick on small hotels, so more of those are tried.
SMALL = [(rooms, pictures, seed) for rooms, pictures in SIZES if rooms <= 6 for seed in range(3, 40)]


def check(*puzzle):
    plain = run_and_check_timing(command(*puzzle) + " --answer")
    _, solution = pencil.solve(printed_diaries(plain), printed_answer(plain))
    assert run_and_check_timing(command(*puzzle) + " --answer --solution") == f"{plain}\n{solution}"


try_each(SAMPLES + SMALL, check)
