"""A slow model of how the club solves a puzzle, written from the rules in NOTES.md.

A drawing is a pair: each drawn room's picture, and the room behind each drawn door. A diary is a
list of pictures with a door between each two, so step n is at 2n - 1 and 2n.
"""
from collections import namedtuple

LEGEND = """\
Ada#3 is Ada's third step. Two steps disagree if they must enter the same room,
but show different pictures. For a dead end, pencil in the choice and the forced
moves listed: no choice is then left for that step. A given move is a hint."""

# `rest` is what's left of the diary, starting with the door that the guest waits at.
Wait = namedtuple("Wait", "guest step room rest")


def step_name(wait, ahead=0):
    return f"{wait.guest}#{wait.step + ahead}"


def follow(guests, drawing):
    """Returns the guests who wait, and the steps at which others first see a wrong picture."""
    pictures, doors = drawing
    waits, wrong = [], []
    for guest, diary in guests:
        here = "Lobby"
        for step in range(1, len(diary) // 2 + 1):
            door, picture = diary[2 * step - 1:2 * step + 1]
            if (here, door) not in doors:
                waits.append(Wait(guest, step, here, diary[2 * step - 1:]))
                break
            here = doors[here, door]
            if pictures[here] != picture:
                wrong.append(f"{guest}#{step}")
                break
    return waits, wrong


def choices(drawing, wait):
    rooms = [room for room, picture in drawing[0].items() if picture == wait.rest[1]]
    return sorted(rooms, key=lambda room: (room != "Lobby", room)) + ["new"]


def draw(drawing, wait, room):
    pictures, doors = drawing
    if room == "new":
        room = f"pencilled {len(pictures)}"
    return {**pictures, room: wait.rest[1]}, {**doors, (wait.room, wait.rest[0]): room}


def clash(room_count, guests, drawing):
    undrawn = {picture for _, diary in guests for picture in diary[::2]} - set(drawing[0].values())
    if len(drawing[0]) + len(undrawn) > room_count:
        return "too many rooms"
    waits, wrong = follow(guests, drawing)
    if wrong:
        return f"{wrong[0]} sees the wrong picture"
    for one in waits:
        for other in waits:
            differences = [at for at, (a, b) in enumerate(zip(one.rest, other.rest)) if a != b]
            if one.room == other.room and differences and differences[0] % 2 == 1:
                ahead = differences[0] // 2
                return f"{step_name(one, ahead)} and {step_name(other, ahead)} disagree"
    return None


def options(room_count, guests, drawing, objection):
    """Returns each waiting guest, with any objection to each of that guest's choices."""
    return [(wait, {choice: objection(room_count, guests, draw(drawing, wait, choice))
                    for choice in choices(drawing, wait)}) for wait in follow(guests, drawing)[0]]


def left(reasons):
    return [choice for choice, reason in reasons.items() if reason is None]


def dead_end(room_count, guests, drawing):
    moves = []
    while True:
        waiting = options(room_count, guests, drawing, clash)
        stuck = [wait for wait, reasons in waiting if not left(reasons)]
        if stuck:
            return f"dead end at {step_name(stuck[0])}" + (f" after {', '.join(moves)}" if moves else "")
        forced = [(wait, *left(reasons)) for wait, reasons in waiting if len(left(reasons)) == 1]
        if not forced:
            return None
        moves.append(step_name(forced[0][0]))
        drawing = draw(drawing, *forced[0])


def clash_or_dead_end(*puzzle):
    return clash(*puzzle) or dead_end(*puzzle)


def next_move(room_count, guests, drawing):
    """Returns the kind of move, its guest, and the objections. It isn't told the answer."""
    for kind, objection in ("forced", clash), ("what-if", clash_or_dead_end):
        for wait, reasons in options(room_count, guests, drawing, objection):
            if len(left(reasons)) == 1:
                return kind, wait, reasons
    return "given", follow(guests, drawing)[0][0], {}


def wrapped(line):
    if len(line) <= 80:
        return [line]
    space = line.rindex(" ", 0, 81)
    return [line[:space]] + wrapped("    " + line[space + 1:])


def solve(guests, answer):
    """Returns the level, and all that --solution prints. Both arguments are as club.py reads them."""
    key = {(room, door): to for room, _, *behind in answer for door, to in zip(("red", "blue"), behind)}
    drawing, lines, kinds = ({"Lobby": guests[0][1][0]}, {}), [], set()
    while len(drawing[1]) < len(key):
        kind, wait, reasons = next_move(len(answer), guests, drawing)
        to = key[wait.room, wait.rest[0]]
        is_new = to not in drawing[0]
        assert kind == "given" or left(reasons) == ["new" if is_new else to], "the key has another door"
        lines.append(f"{step_name(wait)}: {wait.room} -{wait.rest[0]}-> {to}{' (new)' * is_new}, {kind}")
        lines += [f"  not {choice}: {reason}" for choice, reason in reasons.items() if reason]
        drawing = draw(drawing, wait, to)
        kinds.add(kind)
    level = "hard" if "given" in kinds else "medium" if "what-if" in kinds else "easy"
    moves = "".join(f"{row}\n" for line in lines for row in wrapped(line))
    return level, f"Solution ({level})\n\n{LEGEND}\n\n{moves}"
