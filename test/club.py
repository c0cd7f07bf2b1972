"""Runs the built program, and reads what it prints. The scripts in this folder share it."""
import glob
import os
import re
import subprocess
import time

# Every number of rooms and of pictures that the program takes.
SIZES = [(rooms, pictures) for rooms in range(3, 11) for pictures in range(2, min(rooms, 7))]

PICTURES = ["sun", "moon", "tree", "fish", "boat", "bell"]

# The puzzles that most scripts try. Each is its rooms, pictures, seed and any options.
SAMPLES = [
    *((*size, seed) for size in SIZES for seed in (1, 2)),

    # The extremes of a thousand seeds at each size.
    (10, 2, 926),  # the most diaries
    (10, 2, 244),  # the longest diary
    (10, 2, 740),  # the longest sheet
    (10, 3, 703), (4, 2, 27),  # the most steps through one door

    (10, 2, 6124),  # more guests than there are names for
    (10, 6, 342821),  # eight ways into one room
    (10, 2, 146),  # pages that were once far too small

    # Some step numbers don't fit on their arrows, and go in notes.
    (9, 3, 908065), (10, 2, 133), (9, 6, 26), (10, 2, 6), (10, 4, 48),

    # Without --lobby, this has the moon in its lobby, and the sun and the tree in other rooms.
    *((5, 3, 1, f"--lobby {picture}") for picture in PICTURES),

    (10, 6, 1, "--lobby bell"),  # all six pictures
    (10, 4, 4294967207, "--lobby moon --level medium"),  # as long a command as any
]

# The tests of speed allow each of their puzzles this many seconds.
PATIENCE = 45

STILL_WORKING = "hotel: still working; a large hotel with few pictures can take minutes\n"


def command(rooms, pictures, seed, *options):
    return " ".join([f"hotel --rooms {rooms} --pictures {pictures} --seed {seed}", *options])


def arguments(line):
    return [os.environ["PROGRAM"], *line.split()[1:]]


def check_notice(line, stderr, seconds_taken):
    """Whatever the command, it says once that it's still working if it's slow, and never if it's quick."""
    notices = stderr.count(STILL_WORKING)
    assert notices <= (1 if seconds_taken >= 5 else 0), f"it said {notices} times that it was still working"

    # A busy disk can hold up a save, after the puzzle is found.
    assert notices or seconds_taken < 8 or "--out" in line, f"it said nothing for {seconds_taken:.0f} seconds"


def run_and_check_timing(line, seconds=None, cpu_seconds=None):
    """Returns what's printed. The run has to succeed, keep to any limits, and pass `check_notice`."""
    limit = ["sh", "-c", f'ulimit -t {cpu_seconds} && exec "$@"', "sh"] if cpu_seconds else []
    start = time.monotonic()
    result = subprocess.run(limit + arguments(line), check=True, capture_output=True, text=True, timeout=seconds)
    check_notice(line, result.stderr, time.monotonic() - start)
    return result.stdout


def printed_diaries(text):
    """Returns each guest's name, with the pictures and doors in that diary."""
    [block] = (block for block in text.split("\n\n") if "->" in block)
    entries = (re.findall(r"Guest \d+|\w+", entry) for entry in re.split(r"\n(?! )", block))
    return [(name, diary) for name, *diary in entries]


def printed_answer(text):
    """Returns each room's name and picture, and the names of the rooms behind its two doors."""
    table = text.split("\nAnswer\n\n")[1].split("\n\n")[0]
    return [row.split() for row in table.splitlines()[1:]]


def pages(stem):
    """Returns the paths of a sheet's, a key's or a solution's pages, in order."""
    count = len(glob.glob(f"{stem}*"))
    return [f"{stem}.svg"] + [f"{stem}-{number}.svg" for number in range(2, count + 1)]


def save(rooms, pictures, seed, *options):
    """Returns what's printed with the answer and the solution, and the paths of the sheet's pages,
    the key's and the solution's."""
    text = run_and_check_timing(command(rooms, pictures, seed, *options) + " --answer --solution --out club")
    lobby_picture = re.findall(r"--lobby (\w+)", " ".join(options))
    name = "-".join([f"club/hotel-{rooms}-{pictures}-{seed}", *lobby_picture])
    return text, pages(f"{name}-sheet"), pages(f"{name}-key"), pages(f"{name}-solution")


def try_each(puzzles, check):
    """Calls `check` with each puzzle's rooms, pictures, seed and any options, and names one that fails."""
    for puzzle in puzzles:
        try:
            check(*puzzle)
        except Exception as failure:
            raise AssertionError(command(*puzzle)) from failure
