#!/usr/bin/env python3
"""Checks that a slow seed and a slow search each say once that they're still working, and go on.

Both take over half a minute, so they're stopped early. slow/speeds.py runs them to their end.
"""
import select
import subprocess
import time

from club import STILL_WORKING, arguments, command, try_each


def check(*puzzle):
    start = time.monotonic()
    with subprocess.Popen(arguments(command(*puzzle)), stdout=subprocess.PIPE, stderr=subprocess.PIPE,
                          text=True) as process:
        try:
            assert select.select([process.stderr], [], [], 8)[0], "it said nothing for 8 seconds"
            assert time.monotonic() - start >= 5, "it spoke too soon"
            time.sleep(6)
            assert process.poll() is None, "it didn't go on"
        finally:
            process.kill()
        assert process.communicate() == ("", STILL_WORKING)


try_each([(10, 2, 136338), (10, 2, 136300, "--level easy")], check)
