#!/usr/bin/env python3
"""Prints saved pages from Chromium without changing any setting, and measures what comes out."""
import math
import os
import pathlib
import re
import shutil
import subprocess
import sys
import zlib

from club import save, try_each
from paper import numbers

# A PDF is measured in points.
MM = 72 / 25.4


def print_to_pdf(path):
    pdf = pathlib.Path(path).with_suffix(".pdf").absolute()
    subprocess.run(
        ["chromium", "--headless", "--no-sandbox", "--user-data-dir=browser", f"--print-to-pdf={pdf}",
         pathlib.Path(path).absolute().as_uri()], check=True, capture_output=True, timeout=120)
    return pdf.read_bytes()


def paper_sizes(pdf):
    """Returns each sheet's width and height, to the nearest millimeter."""
    return [[round(side / MM) for side in numbers(box.decode())[2:]]
            for box in re.findall(rb"/MediaBox \[(.*?)\]", pdf)]


def printed_width(pdf):
    """The page's white background is painted first. Each `cm` before it scales it, and `re` draws it."""
    streams = re.findall(rb"/FlateDecode\s*/Length \d+>> stream\n(.*?)\nendstream", pdf, re.S)
    start = zlib.decompress(streams[0]).split(b"\nf\n")[0].decode().splitlines()
    scale = math.prod(numbers(line)[0] for line in start if line.endswith(" cm"))
    return scale * numbers(start[-1])[2] / MM


def check(*puzzle):
    _, *kinds = save(*puzzle)
    for pages in kinds:
        pdf = print_to_pdf(pages[0])
        assert paper_sizes(pdf) == [[210, 297]], f"{pages[0]} prints on {paper_sizes(pdf)}"
        assert 210 <= printed_width(pdf) < 210.5, f"{pages[0]} prints {printed_width(pdf)} mm wide"


if not shutil.which("chromium"):
    pathlib.Path(os.environ["SKIP_FILE"]).write_text("Chromium isn't installed")
    sys.exit()

# The second one's sheet has frames that are only just 9 mm wide.
try_each([(5, 3, 1), (10, 2, 54)], check)
