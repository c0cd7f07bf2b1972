#!/usr/bin/env python3
"""Checks that every size has every level, since --level would otherwise search for ever.

The slow model in pencil.py judges the level, and the command on each page has to make it again.
"""
import pathlib
import shutil

import paper
import pencil
from club import PICTURES, SIZES, command, printed_answer, printed_diaries, run_and_check_timing, try_each
from sight import take_header_and_footer


def make_in_empty_folder(line):
    """Returns what's printed, and the contents of each file that's saved."""
    shutil.rmtree("levels", ignore_errors=True)
    text = run_and_check_timing(f"{line} --answer --solution --out levels", seconds=120)
    return text, {path: path.read_text() for path in pathlib.Path("levels").iterdir()}


def check(*puzzle):
    for level in "easy", "medium", "hard":
        text, files = make_in_empty_folder(f"{command(*puzzle)} --level {level}")
        puzzle_text = text.split("\nSolution (")[0]
        assert pencil.solve(printed_diaries(puzzle_text), printed_answer(puzzle_text))[0] == level

        [imprint] = {take_header_and_footer(paper.read(path).marks)[1] for path in files}
        assert imprint.endswith(f" --level {level}") and imprint in text.splitlines()
        assert make_in_empty_folder(imprint) == (text, files)


try_each([(*size, 0) for size in SIZES] + [(5, 3, 0, f"--lobby {picture}") for picture in PICTURES], check)
