#!/usr/bin/env python3
"""Checks that the step numbers in the key can be read."""
import re

import paper
from club import save, try_each
from paper import POINT, only


def check(*puzzle):
    for path in save(*puzzle)[2]:
        for text in only(paper.read(path).marks, "text"):
            points = paper.font_size(text) / POINT
            if re.fullmatch(r"[\d,]+", text.value):
                assert points >= 4, f"{text.value} prints at {points:.1f} points"


try_each([(9, 3, 908065), (10, 2, 133)], check)
