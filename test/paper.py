"""Reads an SVG page as it looks on paper: which shapes are where. It ignores class names."""
import math
import pathlib
import re
import xml.etree.ElementTree as ET
from collections import namedtuple

# Anything else, such as a style or an opacity, could change the look in a way that isn't read here.
ON_GROUPS = {"class", "transform", "font-family", "font-style", "font-weight"}
ON_SHAPES = {"class", "x", "y", "width", "height", "rx", "cx", "cy", "r", "d", "fill", "stroke",
             "stroke-width", "stroke-linecap", "stroke-linejoin", "font-size", "text-anchor"}

# The reader's font isn't known, so a letter is taken to be this many ems wide on average.
LETTER_WIDTH = 0.52

GRAY = "#b9b2a6"

# Every page is measured in the same units, with this many to a millimeter.
MM = 848 / 210
POINT = 25.4 / 72 * MM

Shape = namedtuple("Shape", "tag look words x y scale is_bold")


class Box(namedtuple("Box", "left top right bottom")):
    @property
    def center(self):
        return (self.left + self.right) / 2, (self.top + self.bottom) / 2

    @property
    def width(self):
        return self.right - self.left

    @property
    def height(self):
        return self.bottom - self.top

    def holds(self, other):
        return (self.left <= other.left and other.right <= self.right
                and self.top <= other.top and other.bottom <= self.bottom)

    def overlaps(self, other):
        return (self.left < other.right and other.left < self.right
                and self.top < other.bottom and other.top < self.bottom)


# `kind` is picture, door, text, room, panel, badge, note, arrow, head or rule. `value` is an icon's
# name, a text's words, or else a color. An arrow's points run along it, and a head's first is its tip.
Mark = namedtuple("Mark", "kind value box points is_bold")
Page = namedtuple("Page", "box marks")


def numbers(text):
    return [float(each) for each in re.findall(r"-?[\d.]+", text)]


def shapes_in(group, x=0, y=0, scale=1, is_bold=False):
    """Yields the shapes in the order that they're painted, each with its origin on the page."""
    for element in group:
        tag = element.tag.split("}")[1]
        if tag == "g":
            assert set(element.attrib) <= ON_GROUPS, element.attrib
            transform = element.get("transform", "translate(0 0) scale(1)")
            assert re.fullmatch(r"translate\(\S+ \S+\) scale\([\d.]+\)", transform), transform
            right, down, times = numbers(transform)
            weight = element.get("font-weight", "bold" if is_bold else "normal")
            yield from shapes_in(element, x + scale * right, y + scale * down, scale * times, weight == "bold")
        elif tag != "title":
            assert set(element.attrib) <= ON_SHAPES and len(element) == 0, element.attrib
            look = {name: value for name, value in element.attrib.items() if name != "class"}
            yield Shape(tag, look, element.text, x, y, scale, is_bold)


def drawing(shapes):
    """What these shapes look like together, wherever they are and however large."""
    _, _, _, x, y, scale, _ = shapes[0]
    return [(each.tag, each.look, each.words, round((each.x - x) / scale, 1),
             round((each.y - y) / scale, 1), round(each.scale / scale, 2)) for each in shapes]


def stored_icons():
    root = ET.parse(pathlib.Path(__file__).parent / "expected/icons.svg").getroot()
    entries = (list(shapes_in(entry)) for entry in root)
    return {caption.words: drawing(shapes) for *shapes, caption in entries}


ICONS = stored_icons()


def mark(kind, value, shape, points):
    placed = [(shape.x + shape.scale * x, shape.y + shape.scale * y) for x, y in points]
    xs, ys = zip(*placed)
    return Mark(kind, value, Box(min(xs), min(ys), max(xs), max(ys)), placed, shape.is_bold)


def icon_mark(name, shape):
    if name in ("red", "blue"):
        return mark("door", name, shape, [(-9, -14), (9, 13)])
    return mark("picture", name, shape, [(-20, -20), (20, 20)])


def path_mark(shape):
    look = shape.look
    values = numbers(look["d"])
    points = list(zip(values[::2], values[1::2]))
    match re.sub(r"[^A-Za-z]", "", look["d"]):
        case "MC" if look["fill"] == "none" and float(look["stroke-width"]) >= 1:
            return mark("arrow", look["stroke"], shape, [on_curve(points, t / 40) for t in range(41)])
        case "MLz":
            return mark("head", look["fill"], shape, points)
        case "Mh" | "Mhmh":
            x, y, *lengths = values
            return mark("rule", look["stroke"], shape, [(x, y), (x + sum(lengths), y)])
    raise AssertionError(f"this is no part of an icon in expected/icons.svg: {shape}")


def on_curve(curve, t):
    weights = [(1 - t) ** 3, 3 * t * (1 - t) ** 2, 3 * t * t * (1 - t), t**3]
    return [sum(w * point[axis] for w, point in zip(weights, curve)) for axis in (0, 1)]


def plain_mark(shape):
    look = shape.look
    x, y = (float(look.get(axis, look.get("c" + axis, 0))) for axis in "xy")
    match shape.tag:
        case "text":
            assert sum(bytes.fromhex(six_digits(look["fill"]))) < 3 * 128, f"too pale: {shape}"
            size = float(look["font-size"])
            width = LETTER_WIDTH * size * len(shape.words)
            x -= {"start": 0, "middle": width / 2, "end": width}[look["text-anchor"]]
            return mark("text", shape.words, shape, [(x, y - 0.7 * size), (x + width, y + 0.2 * size)])
        case "circle":
            r = float(look["r"])
            return mark("room", look["fill"], shape, [(x - r, y - r), (x + r, y + r)])
        case "rect":
            corners = [(x, y), (x + float(look["width"]), y + float(look["height"]))]
            has_round_ends = 2 * float(look["rx"]) == float(look["height"])
            kind = "panel" if look["fill"] == "none" else "badge" if has_round_ends else "note"
            return mark(kind, look["stroke"], shape, corners)
        case "path":
            return path_mark(shape)
    raise AssertionError(f"an unknown shape: {shape}")


def font_size(text):
    """A text's box reaches 0.7 ems above its baseline, and 0.2 below."""
    return text.box.height / 0.9


def six_digits(color):
    return color[1:] if len(color) == 7 else "".join(2 * digit for digit in color[1:])


def take_page_setup(root):
    """Returns what the page asks a browser to print it on. Its style may say nothing else."""
    styles = root.findall("{*}style")
    for style in styles:
        root.remove(style)
    rule = re.fullmatch(r"@page *\{([^{}]*)\}", "".join(style.text for style in styles))
    return dict(re.findall(r"([\w-]+): *([^;]*[^; ])", rule[1])) if rule else {}


def read(path):
    root = ET.parse(path).getroot()
    assert take_page_setup(root) == {"size": "A4", "margin": "0"}, "a browser would shrink it or split it"
    assert set(root.attrib) == {"width", "height", "viewBox", "font-family"}, root.attrib
    left, top, width, height = numbers(root.get("viewBox"))
    assert (root.get("width"), root.get("height")) == ("210mm", "297mm"), "it isn't A4"
    assert math.isclose(width, 210 * MM), "it's measured in other units"
    assert math.isclose(height / width, 297 / 210, rel_tol=0.001), "it doesn't fill its page"

    background, *shapes = shapes_in(root)
    assert background.look == {"width": "100%", "height": "100%", "fill": "#fff"}
    marks, at = [], 0
    while at < len(shapes):
        # A blank frame is the start of every picture, and comes after them in ICONS.
        name = next((name for name, icon in ICONS.items()
                     if icon[0][1] == shapes[at].look and drawing(shapes[at:at + len(icon)]) == icon), None)
        marks.append(icon_mark(name, shapes[at]) if name else plain_mark(shapes[at]))
        at += len(ICONS[name]) if name else 1
    return Page(Box(left, top, left + width, top + height), marks)


def only(marks, *kinds):
    return [each for each in marks if each.kind in kinds]
