#!/usr/bin/env python3
"""Checks that all of each sheet and key is on its page, and that nothing covers a clue."""
from itertools import combinations

import paper
from club import SAMPLES, save, try_each
from paper import Box, only


def check_margins(page):
    margin = 2 * page.box.width / 210  # 2 mm
    left, top, right, bottom = page.box
    printable = Box(left + margin, top + margin, right - margin, bottom - margin)
    for mark in page.marks:
        assert printable.holds(mark.box), f"off the page: {mark}"


def check_apart(marks):
    for one, other in combinations(marks, 2):
        assert not one.box.overlaps(other.box), f"{other} covers {one}"


def check_rooms(marks):
    """A room is filled in, so it would hide a picture or a name that was painted before it."""
    for at, room in enumerate(marks):
        if room.kind == "room":
            for earlier in only(marks[:at], "room", "picture", "text"):
                assert not room.box.overlaps(earlier.box), f"{room} covers {earlier}"


def check_sheet(page):
    check_margins(page)
    check_rooms(page.marks)
    check_apart(only(page.marks, "picture", "door", "text"))
    check_apart(only(page.marks, "picture", "door", "rule"))


def check_key(page):
    check_margins(page)
    check_rooms(page.marks)
    check_apart(only(page.marks, "panel"))


def check(*puzzle):
    _, sheet, key = save(*puzzle)
    check_sheet(paper.read(sheet))
    check_key(paper.read(key))


try_each(SAMPLES, check)
