#!/usr/bin/env python3
"""Checks that no step's number in the key is under 4 points, nor any other words but the doors' letters.

Those may be smaller. paper.py reads a door as one icon, so its letter isn't among the texts.
"""
import paper
from club import SAMPLES, SIZES, save, try_each
from paper import POINT, only

# The largest maps are shrunk the most, so more of those are tried.
LARGE = [(rooms, pictures, seed) for rooms, pictures in SIZES if rooms >= 9 for seed in range(3, 30)]


def check(*puzzle):
    for path in save(*puzzle)[2]:
        for text in only(paper.read(path).marks, "text"):
            points = paper.font_size(text) / POINT
            assert points >= 4, f"{text.value} prints at {points:.1f} points"


try_each(LARGE + SAMPLES, check)
