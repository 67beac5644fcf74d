"""Reads a page as a player does: from the shapes that are drawn on it, and where they are.

It knows nothing of the game. referee.py decides whether what it reads is right.
"""
import re
import xml.etree.ElementTree as xml
from typing import NamedTuple

SVG = "{http://www.w3.org/2000/svg}"
LETTER_WIDTH = 8  # Near enough to say where a line of writing ends.


class Writing(NamedTuple):
    """One line of handwriting, whose middle is at (x, y)."""

    text: str
    ink: str
    x: float
    y: float


class Shape(NamedTuple):
    """Any other mark. `style` is its classes, such as "pencil firm"."""

    style: str
    points: list


class Stone(NamedTuple):
    letter: str
    height: int
    y: float


def numbers(text):
    return [float(number) for number in re.findall(r"-?\d+(?:\.\d+)?", text)]


def the_one(items):
    [item] = items
    return item


def middle(points):
    xs, ys = zip(*points)
    return (min(xs) + max(xs)) / 2, (min(ys) + max(ys)) / 2


def encloses(outline, x, y):
    """Whether a ray from the point crosses the outline more often one way than the other."""
    winding = 0
    for (x1, y1), (x2, y2) in zip(outline, outline[1:] + outline[:1]):
        if (y1 <= y) != (y2 <= y) and x < x1 + (x2 - x1) * (y - y1) / (y2 - y1):
            winding += 1 if y2 > y1 else -1
    return winding != 0


def read_writing(group, glyphs):
    """A player sees the letters and a screen reader sees the label, so the two have to agree."""
    text = group.get("aria-label")
    assert "".join(glyphs[use.get("href")] for use in group) == text.replace(" ", ""), text
    offsets = [numbers(use.get("transform"))[0] for use in group]
    assert offsets == sorted(set(offsets)), text
    left, baseline, scale, _ = numbers(group.get("transform"))
    x = left + scale * (offsets[-1] + LETTER_WIDTH) / 2
    return Writing(text, group.get("class").split()[0], x, baseline - 7 * scale)


def read_shape(element):
    if element.tag == SVG + "circle":
        path = f"{element.get('cx')} {element.get('cy')}"
    elif element.tag == SVG + "g":
        path = element.get("transform")
    else:
        # Curves are read by their ends, and small flourishes by where they start.
        path = re.sub(r"Q\S+ \S+|A(\S+ ){5}|[a-z].*", " ", element.get("d"))
    found = numbers(path)
    return Shape(element.get("class"), list(zip(found[::2], found[1::2])))


class Page:
    def __init__(self, svg):
        root = xml.fromstring(svg)
        defined = root.findall(f"{SVG}defs/{SVG}path")
        assert len({path.get("d") for path in defined}) == len(defined), "two letters look alike"
        glyphs = {"#" + path.get("id"): chr(int(path.get("id")[1:])) for path in defined}

        self.writing, self.shapes = [], []
        for element in root.iter():
            if "hand" in element.get("class", "").split():
                self.writing.append(read_writing(element, glyphs))
            elif element.get("class"):
                self.shapes.append(read_shape(element))

        _, _, width, height = numbers(root.get("viewBox"))
        places = [(line.x, line.y) for line in self.writing]
        places += [point for shape in self.shapes for point in shape.points]
        assert all(0 < x < width and 0 < y < height for x, y in places), "a mark is off the sheet"

    def written(self, pattern):
        """Matches the one line that fits the pattern."""
        return the_one(filter(None, (re.fullmatch(pattern, line.text) for line in self.writing)))

    def outlines(self, style):
        return [shape.points for shape in self.shapes if shape.style == style]

    def picture(self):
        """Returns the stones that are drawn in the cloud, and the updraft below it."""
        cloud, *balls = [points for points in self.outlines("ink firm") if len(points) > 2]
        inside = [line for line in self.writing if encloses(cloud, line.x, line.y)]
        assert len(inside) == 2 * len(balls), inside
        stones = []
        for ball in balls:
            x, y = middle(ball)
            number = the_one(line for line in inside if encloses(ball, line.x, line.y))
            above = the_one(line for line in inside if abs(line.x - x) < 8 and 24 < y - line.y < 48)
            stones.append(Stone(above.text, int(number.text), number.y))
        return sorted(stones), int(self.written(r"updraft (\d+)")[1])
