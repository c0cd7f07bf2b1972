#!/usr/bin/env python3
"""Checks that all of each sheet, key and solution is on its page and large enough, that nothing
covers a clue, and that no paper is wasted."""
import math
import re
from itertools import combinations, pairwise, takewhile

import paper
from club import SAMPLES, save, try_each
from paper import MM, POINT, Box, only
from sight import lines_of, take_header_and_footer

# The room on a page between the header and the footer.
BODY_HEIGHT = 253.5 * MM


def check_margins(page):
    """Many printers can't reach the last quarter of an inch, which is 6.35 mm."""
    margin = 6.35 * MM
    left, top, right, bottom = page.box
    printable = Box(left + margin, top + margin, right - margin, bottom - margin)
    for mark in page.marks:
        assert printable.holds(mark.box), f"too near the paper's edge: {mark}"


def check_apart(marks):
    for one, other in combinations(marks, 2):
        assert not one.box.overlaps(other.box), f"{other} covers {one}"


def check_rooms(marks):
    """A room is filled in, so it would hide a picture or a name that was painted before it."""
    for at, room in enumerate(marks):
        if room.kind == "room":
            for earlier in only(marks[:at], "room", "picture", "text"):
                assert not room.box.overlaps(earlier.box), f"{room} covers {earlier}"


def check_sheet(page):
    check_margins(page)
    check_rooms(page.marks)
    check_apart(only(page.marks, "picture", "door", "text"))
    check_apart(only(page.marks, "picture", "door", "rule"))


def body_of(page):
    marks = list(page.marks)
    take_header_and_footer(marks)
    return marks


def height_of(marks):
    return max(mark.box.bottom for mark in marks) - min(mark.box.top for mark in marks)


def check_sheet_sizes(marks):
    """Frames can be drawn in. Lines and writing are the size that they'd be beside a 40-unit frame."""
    for frame in only(marks, "picture"):
        assert frame.box.width >= 9 * MM, f"too small: {frame}"
        for line in only(marks, "rule"):
            assert round(40 * line.box.width / frame.box.width) == 34, line
    for text in only(marks, "text"):
        assert round(40 * paper.font_size(text) / frame.box.width) >= 10, text


def first_thing(marks):
    """Returns the first diary on a later page of the sheet, or else the blank map with its tip."""
    left = min(frame.box.left for frame in only(marks, "picture"))
    starts = [frame for frame in only(marks, "picture") if frame.value != "blank" and frame.box.left == left]
    tops = sorted(mark.box.top for mark in starts + only(marks, "room"))
    return [mark for mark in marks if mark.box.bottom < tops[1]] if starts and tops[1:] else marks


def check_sheet_is_full(marks, next_marks):
    """Even with 9 mm frames, the next thing wouldn't fit with 9 mm of white space around it."""
    def least_height(some):
        return height_of(some) * 9 * MM / only(some, "picture")[0].box.width

    assert least_height(marks) + least_height(first_thing(next_marks)) + 9 * MM > BODY_HEIGHT


def letter_of(door):
    x, y = door.box.center
    half = door.box.width / 4
    return door._replace(box=Box(x - half, y - half, x + half, y + half))


def room_names(marks):
    return [text for text in only(marks, "text") if re.fullmatch(r"Lobby|10\d", text.value)]


def check_names_are_clear(marks):
    """A large name stays in its room, and no door on the wall reaches it or the picture above it."""
    for room in only(marks, "room"):
        [name] = (name.box for name in room_names(marks) if room.box.holds(name.box))
        [picture] = (picture.box for picture in only(marks, "picture") if room.box.holds(picture.box))
        assert not any(door.box.overlaps(picture) for door in only(marks, "door")), picture
        for corner in (name.left, name.bottom), (name.right, name.bottom):
            assert math.dist(corner, room.box.center) < room.box.width / 2, name
            for door in only(marks, "door"):
                radius = door.box.width / 2  # Its top is round.
                assert math.dist(corner, (door.box.center[0], door.box.top + radius)) > radius, door


def check_panel(panel, marks):
    for mark in marks:
        assert panel.box.holds(mark.box), f"across a border: {mark}"
    check_apart(only(marks, "picture", "text"))
    check_names_are_clear(marks)

    # Doors and arrowheads share a round wall, where their corners can touch.
    for door in only(marks, "door"):
        for other in only(marks, "picture", "door", "text", "head"):
            assert other is door or not other.box.overlaps(letter_of(door).box), f"{other} covers {door}"

    # A badge holds its own numbers. It may hide part of a gray arrow, which the guest didn't take.
    heads = [head for head in only(marks, "head") if head.value != paper.GRAY]
    for badge in only(marks, "badge"):
        under = [mark for mark in only(marks, "picture", "door", "text", "badge") + heads
                 if mark is not badge and mark.box.overlaps(badge.box)]
        assert [mark.kind for mark in under] == ["text"], f"{badge} covers {under}"

    # A note holds its own words, and covers nothing else but perhaps an arrow's line.
    for note in only(marks, "note"):
        [heading, *numbers] = (mark for mark in only(marks, "room", "picture", "door", "head", "badge", "note", "text")
                               if mark is not note and mark.box.overlaps(note.box))
        assert all(mark.kind == "text" and note.box.holds(mark.box) for mark in [heading, *numbers]), note
        assert heading.value.endswith(" door") and paper.font_size(heading) >= 6 * POINT, heading


def check_key(page):
    check_margins(page)
    check_rooms(page.marks)
    panels = only(page.marks, "panel")
    check_apart(panels)
    check_apart([mark for mark in only(page.marks, "text") if not any(
        panel.box.holds(mark.box) for panel in panels)] + panels)
    for panel in panels:
        check_panel(panel, [mark for mark in page.marks if mark.box.overlaps(panel.box)])


def size_to_spare(marks):
    """How many times larger the key's names and frames are than 6 points and 4 mm, at the least."""
    return min(*(paper.font_size(name) / (6 * POINT) for name in room_names(marks)),
               *(frame.box.width / (4 * MM) for frame in only(marks, "picture")))


def check_real_map_size(marks):
    """From seven rooms up, the map that's marked from has frames of 8 mm."""
    border = lines_of(only(marks, "panel"))[0][0].box
    for frame in only(marks, "picture"):
        assert not border.holds(frame.box) or frame.box.width >= 8 * MM, f"too small: {frame}"


def check_key_is_full(marks, next_marks):
    """The next page's first walk wouldn't fit beside this page's last row, or 6 mm below it."""
    def scale(some):
        """A heading is drawn at its page's scale."""
        return paper.font_size(min(only(some, "text"), key=lambda text: text.box.top))

    last_row = [panel.box for panel in lines_of(only(marks, "panel"))[-1]]
    walk = lines_of(only(next_marks, "panel"))[0][0].box
    height = walk.height * scale(marks) / scale(next_marks)
    is_half_empty = sum(panel.width for panel in last_row) < 105 * MM
    extra = height - last_row[0].height if is_half_empty else 6 * MM + height
    assert height_of(marks) + extra > BODY_HEIGHT


def check_solution(page):
    check_margins(page)
    check_apart(only(page.marks, "text"))
    for text in only(page.marks, "text"):
        assert paper.font_size(text) >= 9 * POINT, f"too small: {text}"


def check_solution_is_full(marks, next_marks):
    """Even at 9 points, the next move wouldn't fit with 6 mm of white space around it."""
    def least_height(some):
        return height_of(some) * 9 * POINT / paper.font_size(some[-1])

    next_move = next_marks[:1] + list(takewhile(lambda text: not text.is_bold, next_marks[1:]))
    assert least_height(marks) + least_height(next_move) + 6 * MM > BODY_HEIGHT


def check(rooms, *rest):
    sheet, key, solution = ([paper.read(path) for path in paths] for paths in save(rooms, *rest)[1:])
    for page in sheet:
        check_sheet(page)
        check_sheet_sizes(body_of(page))
    for page, following in pairwise(sheet):
        check_sheet_is_full(body_of(page), body_of(following))
    for page in key:
        check_key(page)
        assert size_to_spare(page.marks) >= 1, "a name or a frame is too small"
    if rooms >= 7:
        check_real_map_size(key[0].marks)
    for page, following in pairwise(key):
        check_key_is_full(body_of(page), body_of(following))
    for page in solution:
        check_solution(page)
    for page, following in pairwise(solution):
        check_solution_is_full(body_of(page), body_of(following))


# In these, step numbers once hid an arrowhead, a door or other numbers, or crossed a border.
CROWDED = [(8, 4, 30), (9, 2, 5), (10, 2, 30), (7, 3, 35), (5, 2, 2)]

# In these, a door once touched the lobby's name.
CRAMPED = [(10, 4, 4), (10, 6, 7)]

try_each(SAMPLES + CROWDED + CRAMPED, check)
