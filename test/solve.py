#!/usr/bin/env python3
"""Plays the built program's puzzles as a club member would, from what the SVG files show.

It solves each sheet with a solver of its own, and compares that with the printed answer and
the arrows in the key. It also reads the solution's pages.
"""
import math
import re
from itertools import pairwise

import paper
from club import SAMPLES, command, printed_answer, printed_diaries, save, try_each
from paper import GRAY, only
from sight import (are_same_places, lines_of, relative, room_at, room_name, take, take_diaries,
                   take_header_and_footer, take_near, take_rooms, words_of)

DOORS = {"#cf3430": "red", "#2260b8": "blue"}
YELLOW = "#ffeb99"


def solutions(diaries, limit, pictures, doors):
    """Yields each map of at most `limit` rooms, with just the doors that the diaries use."""
    waiting = {}
    for diary in diaries:
        here = 0
        for door, picture in zip(diary[1::2], diary[2::2]):
            if (here, door) not in doors:
                waiting.setdefault((here, door), []).append(picture)
                break
            here = doors[here, door]
            if pictures[here] != picture:
                return
    if not waiting:
        yield pictures, doors
    elif all(len(set(seen)) == 1 for seen in waiting.values()):
        door = max(waiting, key=lambda door: len(waiting[door]))
        picture = waiting[door][0]
        for room, hung in enumerate((pictures + [picture])[:limit]):
            if hung == picture:
                more = pictures + [picture] * (room == len(pictures))
                yield from solutions(diaries, limit, more, {**doors, door: room})


def renumbered(diaries, pictures, doors):
    """Numbers the rooms as the sheet says to, in the order that the diaries first enter them."""
    names = {0: 0}
    for diary in diaries:
        here = 0
        for door in diary[1::2]:
            here = doors[here, door]
            names.setdefault(here, len(names))
    return ([pictures[room] for room in names],
            {(names[room], door): names[to] for (room, door), to in doors.items()})


def read_bodies(paths, subtitle, imprint):
    """Returns the marks on each page, without the words that every page has to have."""
    bodies = [paper.read(path).marks for path in paths]
    for number, marks in enumerate(bodies, 1):
        numbering = f" Page {number} of {len(paths)}" if len(paths) > 1 else ""
        assert take_header_and_footer(marks) == (f"Map the Endless Hotel {subtitle}{numbering}", imprint)
        assert marks, f"page {number} is blank"
    return bodies


# Where the doors were on the first blank map that had this many rooms.
BLANK_DOORS = {}


def take_blank_map(marks):
    """Returns the rooms of a map that gives nothing away, even by where its doors are."""
    rooms, pictures = take_rooms(marks)
    assert set(pictures) == {"blank"} and len({room.value for room in rooms}) == 1
    doors = take(marks, lambda mark: mark.kind == "door" and mark.box.top > rooms[0].box.top)
    doors.sort(key=lambda door: (room_at(door.box.center, rooms), door.value))
    assert [(room_at(door.box.center, rooms), door.value) for door in doors] == [
        (room, door) for room in range(len(rooms)) for door in ("blue", "red")]
    places = relative(doors, rooms)
    assert are_same_places(places, BLANK_DOORS.setdefault(len(rooms), places))
    return rooms


def take_guests(marks):
    """Returns the name and the diary of each guest on one page of the sheet."""
    guests = []
    for icons, captions in take_diaries(marks):
        assert captions == ["Lobby"] + [""] * (len(icons) // 2), captions
        first = icons[0].box
        [name] = take(marks, lambda mark: mark.kind == "text" and mark.box.right < first.left
                      and first.top < mark.box.center[1] < first.bottom)
        guests.append((name.value, [icon.value for icon in icons]))
        for picture in icons[2::2]:
            [_line] = take_near(marks, "rule", picture.box.center[0], picture.box.bottom, first.width)
    return guests


def check_sheet_order(pages):
    """The instructions come before the first diary, and the blank map between the last and the tip."""
    order = ""
    for marks in pages:
        for mark in sorted(marks, key=lambda mark: mark.box.top):
            if mark.kind == "text" and mark.value.count(" ") > 1:
                order += "w"
            elif mark.kind == "picture" and mark.value != "blank":
                order += "d"
            elif mark.kind == "room":
                order += "m"
        order += "/"
    assert re.fullmatch("w+d[d/]*m+w/", order), order


def read_sheet(pages):
    """Returns the blank map's rooms, each guest's name and diary, and the rest of the words."""
    check_sheet_order(pages)
    rooms = take_blank_map(pages[-1])
    guests = [guest for marks in pages for guest in take_guests(marks)]
    left = [mark for marks in pages for mark in marks]
    assert only(left, "text") == left, left
    return rooms, guests, " ".join(words_of(marks) for marks in pages if marks)


def take_arrows(marks, rooms):
    """Returns the arrows that have doors, by the room and the door that each starts from."""
    arrows = {}
    for arrow in take(marks, lambda mark: mark.kind == "arrow" and mark.value in DOORS):
        [door] = take_near(marks, "door", *arrow.points[0], rooms[0].box.width / 12)
        start = room_at(arrow.points[0], rooms), door.value
        assert door.value == DOORS[arrow.value] and start not in arrows, arrow
        arrows[start] = arrow
    return arrows


def take_head(marks, arrow, rooms):
    """Returns the room that the arrow points at."""
    def base(head):
        return [(one + other) / 2 for one, other in zip(*head.points[1:])]

    [head] = take(marks, lambda mark: mark.kind == "head" and mark.value == arrow.value
                  and math.dist(base(mark), arrow.points[-1]) < 0.5)
    return room_at(head.points[0], rooms)


def take_notes(marks, rooms):
    """Returns each step that's in a note, with the door that the note names."""
    names, steps = [room_name(room) for room in range(len(rooms))], []
    for note in take(marks, lambda mark: mark.kind == "note"):
        words = words_of(take(marks, lambda mark: note.box.holds(mark.box) and mark.kind == "text"))
        name, door, plural, numbers = re.fullmatch(r"(\w+)'s (\w+) door step(s?) ([\d, ]+)", words).groups()
        assert DOORS[note.value] == door and bool(plural) == ("," in numbers), words
        steps += [(int(number), (names.index(name), door)) for number in numbers.split(",")]
    return steps


def take_map(marks, blank_rooms):
    """Returns all that one of the key's maps shows. A door is a room's number and a color."""
    steps = take_notes(marks, blank_rooms)
    badges = [(badge, words_of(take_near(marks, "text", *badge.box.center, badge.box.height / 4)))
              for badge in take(marks, lambda mark: mark.kind == "badge")]
    rooms, pictures = take_rooms(marks)
    assert are_same_places(relative(rooms, rooms), relative(blank_rooms, blank_rooms))
    arrows = take_arrows(marks, rooms)

    for badge, numbers in badges:
        door = min(arrows, key=lambda door: min(
            math.dist(badge.box.center, point) for point in arrows[door].points))
        assert badge.value == arrows[door].value, badge
        steps += [(int(number), door) for number in numbers.split(",")]

    gray = take(marks, lambda mark: mark.kind == "arrow" and mark.value == GRAY)
    yellow = take(marks, lambda mark: mark.kind == "arrow" and mark.value == YELLOW)
    door_along = {tuple(arrow.points): door for door, arrow in arrows.items()}
    return {
        "pictures": list(pictures),
        "doors": {door: take_head(marks, arrow, rooms) for door, arrow in arrows.items()},
        "gray arrows": sorted(
            (room_at(arrow.points[0], rooms), take_head(marks, arrow, rooms)) for arrow in gray),
        "yellow doors": {door_along[tuple(arrow.points)] for arrow in yellow},
        "yellow rooms": {number for number, room in enumerate(rooms) if room.value == YELLOW},
        "steps": sorted(steps),
    }


def check_trace(marks, blank_rooms, hung, doors, name, diary):
    route, steps = [0], []
    for number, door in enumerate(diary[1::2], 1):
        steps.append((number, (route[-1], door)))
        route.append(doors[route[-1], door])
    taken = {door for _, door in steps}
    assert take_map(marks, blank_rooms) == {
        "pictures": hung,
        "doors": {door: doors[door] for door in taken},
        "gray arrows": sorted((door[0], to) for door, to in doors.items() if door not in taken),
        "yellow doors": taken,
        "yellow rooms": set(route),
        "steps": steps,
    }, name

    [(icons, captions)] = take_diaries(marks)
    assert [icon.value for icon in icons] == diary, name
    assert captions == [room_name(room) for room in route], name
    assert [mark.value for mark in marks] == [f"{name}'s walk"], marks


def take_panels(marks):
    """Returns the marks inside each border on one page of the key, which has no others."""
    borders = [panel for row in lines_of(take(marks, lambda mark: mark.kind == "panel")) for panel in row]
    panels = [take(marks, lambda mark: border.box.holds(mark.box)) for border in borders]
    assert not marks, marks
    return panels


def check_key(pages, blank_rooms, hung, doors, guests):
    real, *traces = [panel for marks in pages for panel in take_panels(marks)]
    assert take_map(real, blank_rooms) == {
        "pictures": hung, "doors": doors,
        "gray arrows": [], "yellow doors": set(), "yellow rooms": set(), "steps": [],
    }
    assert only(real, "text") == real and words_of(real).startswith("The real map"), real
    for trace, (name, diary) in zip(traces, guests, strict=True):
        check_trace(trace, blank_rooms, hung, doors, name, diary)


def check_solution(pages, printed):
    """The pages have the printed lines, in order. Each move is bold, and has its reasons below it."""
    rows = [[text for [text] in lines_of(marks)] for marks in pages]
    lines = [line for line in printed.splitlines() if line]
    texts = [text for page in rows for text in page]
    assert [text.value for text in texts] == [line.strip() for line in lines]
    assert [text.is_bold for text in texts] == ["->" in line for line in lines]
    assert all(page[0].is_bold for page in rows[1:]), "a move is split between pages"

    unread = iter(lines)
    for page in rows:
        indents = sorted((len(line) - len(line.lstrip()), text.box.left) for text, line in zip(page, unread))
        for (indent, left), (deeper, right) in pairwise(indents):
            assert (indent < deeper) == (left < right), "a line has lost its indent"


def play(rooms, pictures, seed, *options):
    printed, sheet, key, solution_pages = save(rooms, pictures, seed, *options)
    text, printed_solution = re.split(r"\n(?=Solution \()", printed)
    imprint = command(rooms, pictures, seed, *options)

    # The sheet sets the same puzzle as the printed text.
    blank_rooms, guests, words = read_sheet(read_bodies(sheet, f"A puzzle in {rooms} rooms", imprint))
    assert len(blank_rooms) == rooms and guests == printed_diaries(text)
    assert len({name for name, _ in guests}) == len(guests)
    _, instructions, _, _, tip, *_ = (" ".join(block.split()) for block in text.split("\n\n"))
    assert f" just {rooms} rooms" in instructions
    assert words == f"{instructions} The lines under the pictures are for room numbers. {tip}", words

    # It has one solution, which uses every room and every door.
    diaries = [diary for _, diary in guests]
    assert len({diary[0] for diary in diaries}) == 1
    [solution] = solutions(diaries, rooms, [diaries[0][0]], {})
    hung, doors = renumbered(diaries, *solution)
    assert len(hung) == rooms and len(doors) == 2 * rooms

    # The printed answer and the key both show that solution.
    assert printed_answer(text) == [
        [room_name(room), picture, room_name(doors[room, "red"]), room_name(doors[room, "blue"])]
        for room, picture in enumerate(hung)]
    check_key(read_bodies(key, "The key", imprint), blank_rooms, hung, doors, guests)
    check_solution(read_bodies(solution_pages, "The solution", imprint), printed_solution)


try_each(SAMPLES, play)
