#!/usr/bin/env python3
"""Checks that every size has every level, since --level would otherwise search for ever.

The slow model in pencil.py judges the level, and the command on each page has to make it again.
"""
import pathlib
import shutil

import paper
import pencil
from club import PICTURES, SIZES, command, printed_answer, printed_diaries, run, try_each
from sight import take_header_and_footer


def save(line):
    """Returns what's printed, and each file that's saved in an empty folder."""
    shutil.rmtree("levels", ignore_errors=True)
    text = run(f"{line} --answer --solution --out levels", seconds=120)
    return text, {path: path.read_text() for path in pathlib.Path("levels").iterdir()}


def check(*puzzle):
    for level in "easy", "medium", "hard":
        text, files = save(f"{command(*puzzle)} --level {level}")
        puzzle_text = text.split("\nSolution (")[0]
        assert pencil.solve(printed_diaries(puzzle_text), printed_answer(puzzle_text))[0] == level

        [imprint] = {take_header_and_footer(paper.read(path).marks)[1] for path in files}
        assert imprint.endswith(f" --level {level}") and imprint in text.splitlines()
        assert save(imprint) == (text, files)


try_each([(*size, 0) for size in SIZES] + [(5, 3, 0, f"--lobby {picture}") for picture in PICTURES], check)
