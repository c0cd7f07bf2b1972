"""Runs the built program, and reads what it prints. The scripts in this folder share it."""
import os
import re
import subprocess

# Every number of rooms and of pictures that the program takes.
SIZES = [(rooms, pictures) for rooms in range(3, 11) for pictures in range(2, min(rooms, 7))]


def command(rooms, pictures, seed):
    return f"hotel --rooms {rooms} --pictures {pictures} --seed {seed}"


def run(line):
    arguments = [os.environ["PROGRAM"], *line.split()[1:]]
    return subprocess.run(arguments, check=True, capture_output=True, text=True).stdout


def printed_diaries(text):
    """Returns each guest's name, with the pictures and doors in that diary."""
    [block] = (block for block in text.split("\n\n") if "->" in block)
    entries = (re.findall(r"\w+", entry) for entry in re.split(r"\n(?! )", block))
    return [(name, diary) for name, *diary in entries]


def printed_answer(text):
    """Returns each room's name and picture, and the names of the rooms behind its two doors."""
    table = text.split("\nAnswer\n\n")[1].split("\n\n")[0]
    return [row.split() for row in table.splitlines()[1:]]
