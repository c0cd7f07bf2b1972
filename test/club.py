"""Runs the built program, and reads what it prints. The scripts in this folder share it."""
import glob
import os
import re
import subprocess
import time

# Every number of rooms and of pictures that the program takes.
SIZES = [(rooms, pictures) for rooms in range(3, 11) for pictures in range(2, min(rooms, 7))]

# Two puzzles of each size. Then, of a thousand seeds at each size, those with the most diaries, the
# longest diary, the longest sheet, and the most steps through one door. The next two have more
# guests than there are names for, and eight ways into one room. The last was once far too small.
SAMPLES = [(*size, seed) for size in SIZES for seed in (1, 2)] + [
    (10, 2, 926), (10, 2, 244), (10, 2, 740), (10, 3, 703), (4, 2, 27), (10, 2, 6124),
    (10, 6, 342821), (10, 2, 146)]

# In these, some step numbers don't fit on their arrows, and go in notes.
SAMPLES += [(9, 3, 908065), (10, 2, 133), (9, 6, 26), (10, 2, 6), (10, 4, 48)]

PICTURES = ["sun", "moon", "tree", "fish", "boat", "bell"]

# One puzzle with each picture in its lobby: it had the moon there, and the sun and the tree in other
# rooms. The next has all six pictures, and the last has as long a command as any.
SAMPLES += [(5, 3, 1, f"--lobby {picture}") for picture in PICTURES] + [
    (10, 6, 1, "--lobby bell"), (10, 4, 4294967207, "--lobby moon --level medium")]

STILL_WORKING = "hotel: still working; a large hotel with few pictures can take minutes\n"


def command(rooms, pictures, seed, *options):
    return " ".join([f"hotel --rooms {rooms} --pictures {pictures} --seed {seed}", *options])


def arguments(line):
    return [os.environ["PROGRAM"], *line.split()[1:]]


def run(line, seconds=None, cpu_seconds=None):
    """Returns what's printed. Whatever the command, it says that it's still working only if it's slow."""
    limit = ["sh", "-c", f'ulimit -t {cpu_seconds} && exec "$@"', "sh"] if cpu_seconds else []
    start = time.monotonic()
    result = subprocess.run(limit + arguments(line), check=True, capture_output=True, text=True, timeout=seconds)
    taken, notices = time.monotonic() - start, result.stderr.count(STILL_WORKING)
    assert notices <= (1 if taken >= 5 else 0), f"it said {notices} times that it was still working"

    # A busy disk can hold up a save, after the puzzle is found.
    assert notices or taken < 8 or "--out" in line, f"it said nothing for {taken:.0f} seconds"
    return result.stdout


def check_speed(*puzzle):
    """Nobody should have to wait over 45 seconds for one of these puzzles. The scripts run side by
    side, so that counts only the program's own time."""
    run(command(*puzzle), seconds=300, cpu_seconds=45)


def printed_diaries(text):
    """Returns each guest's name, with the pictures and doors in that diary."""
    [block] = (block for block in text.split("\n\n") if "->" in block)
    entries = (re.findall(r"Guest \d+|\w+", entry) for entry in re.split(r"\n(?! )", block))
    return [(name, diary) for name, *diary in entries]


def printed_answer(text):
    """Returns each room's name and picture, and the names of the rooms behind its two doors."""
    table = text.split("\nAnswer\n\n")[1].split("\n\n")[0]
    return [row.split() for row in table.splitlines()[1:]]


def pages(stem):
    """Returns the paths of a sheet's, a key's or a solution's pages, in order."""
    count = len(glob.glob(f"{stem}*"))
    return [f"{stem}.svg"] + [f"{stem}-{number}.svg" for number in range(2, count + 1)]


def save(rooms, pictures, seed, *options):
    """Returns what's printed with the answer and the solution, and the paths of the sheet's pages,
    the key's and the solution's."""
    text = run(command(rooms, pictures, seed, *options) + " --answer --solution --out club")
    lobby = re.findall(r"--lobby (\w+)", " ".join(options))
    name = "-".join([f"club/hotel-{rooms}-{pictures}-{seed}", *lobby])
    return text, pages(f"{name}-sheet"), pages(f"{name}-key"), pages(f"{name}-solution")


def try_each(puzzles, check):
    """Calls `check` with each puzzle's rooms, pictures, seed and any options, and names one that fails."""
    for puzzle in puzzles:
        try:
            check(*puzzle)
        except Exception as failure:
            raise AssertionError(command(*puzzle)) from failure
