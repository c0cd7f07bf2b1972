"""Makes sense of a page's marks as a club member would, by where they are."""
import math

from paper import only


def lines_of(marks):
    """Groups the marks that are level with each other, from the top down and left to right."""
    lines = []
    for mark in sorted(marks, key=lambda mark: mark.box.center[1]):
        if not lines or mark.box.center[1] > lines[-1][0].box.bottom:
            lines.append([])
        lines[-1].append(mark)
    return [sorted(line, key=lambda mark: mark.box.center[0]) for line in lines]


def words_of(marks):
    return " ".join(mark.value for line in lines_of(only(marks, "text")) for mark in line)


def take(marks, is_wanted):
    """Removes these marks once they're read, so that whatever is left over can be noticed."""
    taken = [mark for mark in marks if is_wanted(mark)]
    marks[:] = [mark for mark in marks if not is_wanted(mark)]
    return taken


def take_near(marks, kind, x, y, distance):
    return take(marks, lambda mark: mark.kind == kind and math.dist(mark.box.center, (x, y)) < distance)


def take_header_and_footer(marks):
    """Returns the words down to the line beside the subtitle, and then those of the last line."""
    rule = min(only(marks, "rule"), key=lambda mark: mark.box.top)
    last = max(marks, key=lambda mark: mark.box.bottom)
    header = take(marks, lambda mark: mark.box.top <= rule.box.top)
    assert [mark for mark in header if mark.kind != "text"] == [rule], header
    marks.remove(last)
    return words_of(header), words_of([last])


def take_rooms(marks):
    """Returns each room's circle and picture, in the order of the rooms' names."""
    rooms = {}
    for room in take(marks, lambda mark: mark.kind == "room"):
        [picture] = take_near(marks, "picture", *room.box.center, room.box.width / 2)
        [name] = take_near(marks, "text", *room.box.center, room.box.width / 2)
        assert name.value not in rooms, name
        rooms[name.value] = room, picture.value
    return zip(*(rooms[room_name(room)] for room in range(len(rooms))))


def room_name(room):
    return str(100 + room) if room else "Lobby"


def room_at(point, rooms):
    """Returns the number of the room on whose wall this point is."""
    [number] = (number for number, room in enumerate(rooms)
                if 0.49 < math.dist(point, room.box.center) / room.box.width < 0.6)
    return number


def relative(marks, rooms):
    """Where the marks are, measured from the lobby in rooms' widths."""
    (left, top), width = rooms[0].box.center, rooms[0].box.width
    return [((mark.box.center[0] - left) / width, (mark.box.center[1] - top) / width) for mark in marks]


def are_same_places(one, other):
    return all(math.dist(*pair) < 0.01 for pair in zip(one, other, strict=True))


def take_diaries(marks):
    """Returns each diary's icons, and what's written below each of its pictures."""
    diaries = []
    for line in lines_of(take(marks, lambda mark: mark.kind in ("picture", "door"))):
        # A line that starts with a door carries on from the one above.
        if line[0].kind == "picture":
            diaries.append(([], []))
        icons, captions = diaries[-1]
        for icon in line:
            assert icon.kind == ("picture", "door")[len(icons) % 2], icon
            icons.append(icon)
            x, width = icon.box.center[0], icon.box.width
            if icon.kind == "door":
                number = words_of(take_near(marks, "text", x, icon.box.top, width / 2))
                assert number == str(len(icons) // 2), f"{icon} is numbered {number}"
            else:
                captions.append(words_of(take_near(marks, "text", x, icon.box.bottom, width / 2)))
    return diaries
