#!/usr/bin/env python3
"""Checks that seeds of every size still give the puzzles that they always have.

Clubs keep sheets, and print their keys later. So if this fails, mend the program, and leave
expected/seeds.txt as it is. Only the diaries and the answer count, and not the words around them.
"""
import hashlib
import json
import pathlib

from club import SIZES, command, printed_answer, printed_diaries, run_and_check_timing

# Small seeds, the largest that's chosen at random, and those that a narrower type would change.
SEEDS = [*range(46), 65_536, 999_999, 2**31, 2**32 - 1]


def digest(rooms, pictures):
    texts = (run_and_check_timing(command(rooms, pictures, seed) + " --answer") for seed in SEEDS)
    puzzles = [(printed_diaries(text), printed_answer(text)) for text in texts]
    return hashlib.sha256(json.dumps(puzzles).encode()).hexdigest()[:16]


stored = (pathlib.Path(__file__).parent / "expected/seeds.txt").read_text().splitlines()
made = [f"{rooms} rooms, {pictures} pictures: {digest(rooms, pictures)}" for rooms, pictures in SIZES]
changed = [line for line in made if line not in stored]
assert made == stored, "these sizes have other puzzles than before:\n" + "\n".join(changed)
