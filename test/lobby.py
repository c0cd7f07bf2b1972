#!/usr/bin/env python3
"""Checks that --lobby changes only the pictures and the command, for every picture at every size."""
import re

from club import PICTURES, SIZES, command, printed_answer, run_and_check_timing, try_each


def single_spaced(text):
    """A diary's later lines and the answer's columns are lined up by the pictures' names."""
    return re.sub(" +", " ", text)


def check(*puzzle):
    usual = run_and_check_timing(command(*puzzle) + " --answer --solution")
    old = printed_answer(usual)[0][1]
    for chosen in PICTURES:
        line = command(*puzzle, f"--lobby {chosen}")
        trade = {old: chosen, chosen: old}
        expected = re.sub(r"\w+", lambda word: trade.get(word[0], word[0]), usual)
        expected = expected.replace(command(*puzzle), line)
        printed = run_and_check_timing(f"{line} --answer --solution")
        assert single_spaced(printed) == single_spaced(expected), chosen


try_each([(*size, seed) for size in SIZES for seed in range(1, 6)], check)
