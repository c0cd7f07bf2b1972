#!/usr/bin/env python3
"""Plays the built program's puzzles as a club member would, from the SVG files alone.

It solves each sheet with a solver of its own, and compares that with the arrows in the key.
"""
import math
import re
import xml.etree.ElementTree as ET

import paper
from club import SAMPLES, command, printed_answer, printed_diaries, save, try_each
from sight import (are_same_places, relative, room_at, room_name, take, take_diaries, take_near,
                   take_rooms, words_of)

SVG = "{http://www.w3.org/2000/svg}"
DOORS = {"#cf3430": "red", "#2260b8": "blue"}


def icons(element):
    classes = (each.get("class", "").split() for each in element.iter())
    return [words[1] for words in classes if len(words) == 2]


def diaries_in(page):
    return [icons(each) for each in page.iter() if each.get("class") == "diary"]


def solutions(diaries, limit, pictures, doors):
    """Yields each map of at most `limit` rooms, with just the doors that the diaries use."""
    waiting = {}
    for diary in diaries:
        here = 0
        for door, picture in zip(diary[1::2], diary[2::2]):
            if (here, door) not in doors:
                waiting.setdefault((here, door), []).append(picture)
                break
            here = doors[here, door]
            if pictures[here] != picture:
                return
    if not waiting:
        yield pictures, doors
    elif all(len(set(seen)) == 1 for seen in waiting.values()):
        door = max(waiting, key=lambda door: len(waiting[door]))
        picture = waiting[door][0]
        for room, hung in enumerate((pictures + [picture])[:limit]):
            if hung == picture:
                more = pictures + [picture] * (room == len(pictures))
                yield from solutions(diaries, limit, more, {**doors, door: room})


def renumbered(diaries, pictures, doors):
    """Numbers the rooms as the sheet says to, in the order that the diaries first enter them."""
    names = {0: 0}
    for diary in diaries:
        here = 0
        for door in diary[1::2]:
            here = doors[here, door]
            names.setdefault(here, len(names))
    return ([pictures[room] for room in names],
            {(names[room], door): names[to] for (room, door), to in doors.items()})


def points(text):
    numbers = [float(each) for each in re.findall(r"-?[\d.]+", text)]
    return list(zip(numbers[::2], numbers[1::2]))


def placed(drawing, kind):
    groups = [each for each in drawing if len(each) and each[0].get("class") == kind]
    return [(points(each.get("transform"))[0], each[0]) for each in groups]


def on_curve(curve, t):
    weights = [(1 - t) ** 3, 3 * t * (1 - t) ** 2, 3 * t * t * (1 - t), t**3]
    return [sum(w * point[axis] for w, point in zip(weights, curve)) for axis in (0, 1)]


def read_map(drawing):
    """Returns the pictures, where the colored arrows lead, and the step numbers that lie on them."""
    rooms = placed(drawing, "room")
    names = [room.find(f".//{SVG}text").text for _, room in rooms]
    assert names == ["Lobby"] + [str(100 + room) for room in range(1, len(rooms))]

    def nearest(point):
        return min(range(len(rooms)), key=lambda room: math.dist(point, rooms[room][0]))

    doors, curves, steps = {}, {}, {}
    for line, head in zip(drawing, drawing[1:]):
        if line.get("stroke") in DOORS:
            curve = points(line.get("d"))
            door = nearest(curve[0]), DOORS[line.get("stroke")]
            doors[door], curves[door] = nearest(points(head.get("d"))[0]), curve
    for place, badge in placed(drawing, "steps"):
        door = min(curves, key=lambda door: min(
            math.dist(place, on_curve(curves[door], t / 100)) for t in range(101)))
        for step in badge.find(f".//{SVG}text").text.split(","):
            steps[int(step)] = door
    return [icons(room)[0] for _, room in rooms], doors, steps


# Where the doors were on the first blank map that had this many rooms.
BLANK_DOORS = {}


def take_blank_map(marks):
    """Returns the rooms of a map that gives nothing away, even by where its doors are."""
    rooms, pictures = take_rooms(marks)
    assert set(pictures) == {"blank"} and len({room.value for room in rooms}) == 1
    doors = take(marks, lambda mark: mark.kind == "door" and mark.box.top > rooms[0].box.top)
    doors.sort(key=lambda door: (room_at(door.box.center, rooms), door.value))
    assert [(room_at(door.box.center, rooms), door.value) for door in doors] == [
        (room, door) for room in range(len(rooms)) for door in ("blue", "red")]
    places = relative(doors, rooms)
    assert are_same_places(places, BLANK_DOORS.setdefault(len(rooms), places))
    return rooms


def read_sheet(path):
    """Returns the blank map's rooms, each guest's name and diary, and the rest of the words."""
    marks = paper.read(path).marks
    rooms = take_blank_map(marks)
    guests = []
    for icons, captions in take_diaries(marks):
        assert captions == ["Lobby"] + [""] * (len(icons) // 2), captions
        first = icons[0].box
        [name] = take(marks, lambda mark: mark.kind == "text" and mark.box.right < first.left
                      and first.top < mark.box.center[1] < first.bottom)
        guests.append((name.value, [icon.value for icon in icons]))
        for picture in icons[2::2]:
            [_line] = take_near(marks, "rule", picture.box.center[0], picture.box.bottom, first.width)

    # All that's left is words, and the line beside the subtitle.
    assert [mark.kind for mark in marks if mark.kind != "text"] == ["rule"], marks
    return rooms, guests, words_of(marks)


def play(rooms, pictures, seed):
    options = command(rooms, pictures, seed)
    text, sheet_path, key_path = save(rooms, pictures, seed)
    blank_rooms, guests, words = read_sheet(sheet_path)
    assert len(blank_rooms) == rooms and guests == printed_diaries(text)
    assert len({name for name, _ in guests}) == len(guests)
    title, instructions, _, _, tip, *_ = (" ".join(block.split()) for block in text.split("\n\n"))
    assert f" just {rooms} rooms" in instructions
    assert words == f"{title} A puzzle in {rooms} rooms {instructions} {tip} {options}", words

    key = ET.parse(key_path).getroot()
    diaries = [diary for _, diary in guests]
    assert diaries == diaries_in(key), options
    assert len({diary[0] for diary in diaries}) == 1, options
    [solution] = solutions(diaries, rooms, [diaries[0][0]], {})
    hung, doors = renumbered(diaries, *solution)
    assert len(hung) == rooms and len(doors) == 2 * rooms, options
    assert printed_answer(text) == [
        [room_name(room), picture, room_name(doors[room, "red"]), room_name(doors[room, "blue"])]
        for room, picture in enumerate(hung)]

    real, *traces = (each for each in key.iter() if placed(each, "room"))
    assert read_map(real) == (hung, doors, {}), options
    assert len(traces) == len(diaries), options
    for diary, trace in zip(diaries, traces):
        here, steps = 0, {}
        for step, door in enumerate(diary[1::2], 1):
            steps[step] = here, door
            here = doors[here, door]
        taken = {door: doors[door] for door in steps.values()}
        assert read_map(trace) == (hung, taken, steps), options

        [strip] = [each for each in key.iter() if each.get("class") == "diary" and icons(each) == diary]
        captions = [text.text for text in strip.iter(f"{SVG}text") if len(text.text) >= 3]
        assert captions == ["Lobby"] + [
            str(100 + doors[door]) if doors[door] else "Lobby" for door in steps.values()], options


try_each(SAMPLES, play)
