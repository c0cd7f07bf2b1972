#!/usr/bin/env python3
"""Checks that a seed whose rivals are unusually hard to rule out doesn't seem to hang."""
from club import check_speed, try_each

try_each([(10, 2, 7018)], check_speed)
