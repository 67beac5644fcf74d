"""Reads a page as a player does: from the shapes that are drawn on it, and where they are.

It knows nothing of the game, and fails only on what it can't read. referee.py and graph_checks.py
decide whether what it reads is right.
"""
import functools
import itertools
import math
import re
import xml.etree.ElementTree as xml
from typing import NamedTuple

SVG = "{http://www.w3.org/2000/svg}"
MARGIN = 192  # Remarks are to the left of this.
COLUMNS = 30  # The moves in one strip of a graph, if its columns are narrow.
LETTER_WIDTH = 8  # Near enough to say where a line of writing ends.

# How far a dot, a snowflake and a splash reach from their one point: left, up, right and down.
SMALL_MARKS = {"firm": (-2, -2, 2, 2), "freeze": (-8, -9, 8, 9), "landing": (0, -6, 5, 5)}

ARROW = (-5, -47, 8, 1)  # The same, for an arrow of the updraft and its foot.


class Box(NamedTuple):
    left: float
    top: float
    right: float
    bottom: float

    def overlaps(self, other):
        is_level = self.top < other.bottom and other.top < self.bottom
        return is_level and self.left < other.right and other.left < self.right

    def holds(self, other):
        is_level = self.top <= other.top and other.bottom <= self.bottom
        return is_level and self.left <= other.left and other.right <= self.right

    def distance(self, x, y):
        across, down = max(self.left - x, 0, x - self.right), max(self.top - y, 0, y - self.bottom)
        return math.hypot(across, down)


class Writing(NamedTuple):
    """One line of handwriting, whose middle is at (x, y), and whose strokes are within `box`."""

    text: str
    ink: str
    x: float
    y: float
    box: Box


class Shape(NamedTuple):
    """Any other mark. `style` is its classes, such as "pencil firm"."""

    style: str
    points: list


class Patch(NamedTuple):
    """Clean paper, which hides whatever is under it of the writing and shapes that came before."""

    box: Box
    writing_before: list
    shapes_before: list


class Stone(NamedTuple):
    letter: str
    height: int
    y: float


def numbers(text):
    return [float(number) for number in re.findall(r"-?\d+(?:\.\d+)?", text)]


def the_one(items):
    [item] = items
    return item


def across(line):
    return line.x


def upward(line):
    return -line.y


def box_around(points):
    xs, ys = zip(*points)
    return Box(min(xs), min(ys), max(xs), max(ys))


def middle(points):
    box = box_around(points)
    return (box.left + box.right) / 2, (box.top + box.bottom) / 2


def along(controls, share):
    """The point that's some share of the way along a line or a Bezier curve."""
    while len(controls) > 1:
        pairs = zip(controls, controls[1:])
        controls = [(x + (u - x) * share, y + (v - y) * share) for (x, y), (u, v) in pairs]
    return controls[0]


@functools.cache
def glyph_box(strokes, skew):
    points = []
    for command, operands in re.findall(r"([MLQC])([^MLQC]+)", strokes):
        found = numbers(operands)
        controls = points[-1:] * (command != "M") + list(zip(found[::2], found[1::2]))
        points += [along(controls, step / 8) for step in range(9)]
    return box_around([(x + y * math.tan(math.radians(skew)), y) for x, y in points])


def encloses(outline, x, y):
    """Whether a ray from the point crosses the outline more often one way than the other."""
    winding = 0
    for (x1, y1), (x2, y2) in zip(outline, outline[1:] + outline[:1]):
        if (y1 <= y) != (y2 <= y) and x < x1 + (x2 - x1) * (y - y1) / (y2 - y1):
            winding += 1 if y2 > y1 else -1
    return winding != 0


def read_writing(group, glyphs, strokes):
    """A player sees the letters and a screen reader sees the label, so the two have to agree."""
    text = group.get("aria-label")
    assert "".join(glyphs[use.get("href")] for use in group) == text.replace(" ", ""), text
    places = [numbers(use.get("transform")) for use in group]
    offsets = [offset for offset, _, _ in places]
    assert offsets == sorted(set(offsets)), text
    left, baseline, scale, skew = numbers(group.get("transform"))
    corners = []
    for use, (offset, lift, _) in zip(group, places):
        box = glyph_box(strokes[use.get("href")], skew)
        for x, y in (box.left, box.top), (box.right, box.bottom):
            corners.append((left + scale * (offset + x), baseline + scale * (lift + y)))
    x = left + scale * (offsets[-1] + LETTER_WIDTH) / 2
    ink = group.get("class").split()[0]
    return Writing(text, ink, x, baseline - 7 * scale, box_around(corners))


def touched(shape, writing):
    """The lines of writing that any of a shape's ink is on."""
    if len(shape.points) == 1:
        [(x, y)] = shape.points
        left, top, right, bottom = SMALL_MARKS[shape.style.split()[1]]
        mark = Box(x + left, y + top, x + right, y + bottom)
        return [line for line in writing if line.box.overlaps(mark)]

    found = []
    for ends in zip(shape.points, shape.points[1:]):
        reach, steps = widened(box_around(ends)), math.ceil(math.dist(*ends))
        for line in writing:
            if line.box.overlaps(reach):
                points = (along(ends, step / steps) for step in range(steps + 1))
                if any(line.box.overlaps(widened(Box(x, y, x, y))) for x, y in points):
                    found.append(line)
    return found


def widened(box):
    """Allows for the width of the pen."""
    return Box(box.left - 1, box.top - 1, box.right + 1, box.bottom + 1)


def read_patch(ellipse):
    x, y, wide, tall = (float(ellipse.get(name)) for name in ("cx", "cy", "rx", "ry"))
    return Box(x - wide, y - tall, x + wide, y + tall)


def read_shape(element):
    if element.tag == SVG + "circle":
        path = f"{element.get('cx')} {element.get('cy')}"
    elif element.tag == SVG + "g":
        path = element.get("transform")
    else:
        # Curves are read by their ends, and small flourishes by where they start.
        path = re.sub(r"Q\S+ \S+|A(\S+ ){5}|[a-z].*", " ", element.get("d"))
    found = numbers(path)
    return Shape(element.get("class"), list(zip(found[::2], found[1::2])))


class Strip:
    """One row of a graph. Its columns are counted from its axis, and its scale is on its ticks."""

    def __init__(self, page, ceiling):
        (self.axis, self.ceiling), (self.far_edge, _) = ceiling
        rules = page.outlines("ink light")
        levels = [line[0][1] for line in rules if line[-1][0] == self.far_edge]
        self.ground = min(y for y in levels if y > self.ceiling)
        self.top, self.bottom = self.ceiling - 20, self.ground + 56
        self.shapes = [shape for shape in page.shapes if self.holds(*middle(shape.points))]
        self.writing = [line for line in page.writing if self.holds(line.x, line.y)]
        self.writing.sort(key=across)
        self.printed = [line for line in self.writing if line.ink == "ink"]
        self.handwritten = [line for line in self.writing if line.ink != "ink"]
        self.ink = the_one({line.ink for line in self.handwritten})
        self.read_scale(rules)
        self.read_rows()
        self.read_labels()

    def read_scale(self, rules):
        ticks = [y for (x, y), *_ in rules if x > self.far_edge and self.holds(x, y)]
        self.ticks = sorted(ticks, reverse=True)
        self.scale_edge = max(x for (x, y), *_ in rules if y == self.ground)
        self.doubling = self.ticks[0] - self.ticks[1]
        self.total_label = the_one(line for line in self.printed if "the total, " in line.text)
        self.total = int(self.total_label.text[11:])

    def read_rows(self):
        """Columns are as wide as the first two entries of the bottom row are apart."""
        narrow = (self.far_edge - self.axis) / COLUMNS
        bottom_row = [line.x for line in self.handwritten if line.y > self.bottom - 12]
        self.spread = round((bottom_row[1] - self.axis) / narrow) if bottom_row[1:] else 1
        self.column_width = self.spread * narrow
        rows = [self.row(title) for title in ("no.", "move", "updraft")]
        self.entries = [line for row in rows for line in row]
        self.numbers, self.moves, self.updrafts = [
            [(self.column(line), line.text) for line in row] for row in rows
        ]

    def read_labels(self):
        self.plotted = [line for line in self.handwritten if line.y < self.ground]
        self.names = sorted((line for line in self.plotted if line.x < self.axis), key=upward)
        labels = [line for line in self.plotted if line.x > self.axis]
        self.letters = sorted((line for line in labels if line.text.isupper()), key=upward)
        self.labels = [line for line in labels if not line.text.isupper()]
        self.captions = [line for line in self.labels if not line.text.isdigit()]

    def holds(self, x, y):
        return x > MARGIN and self.top <= y <= self.bottom

    def is_clear(self, box):
        """Whether a part of the plot has no writing and no marks."""
        if not Box(self.axis, self.top, self.scale_edge, self.ground).holds(box):
            return False
        blank = [Writing("", self.ink, box.left, box.top, box)]
        is_written_on = any(line.box.overlaps(box) for line in self.writing)
        return not is_written_on and not any(touched(shape, blank) for shape in self.shapes)

    def is_solid(self, shape):
        ink, kind = shape.style.split()
        return ink == self.ink and kind != "dotted"

    def row(self, title):
        """The entries that are level with a row's title."""
        level = the_one(line for line in self.printed if line.text == title).y
        return [line for line in self.handwritten if abs(line.y - level) < 4]

    def column(self, line):
        """The column that's nearest to a line of writing."""
        return round((line.x - self.axis) / self.column_width)

    def x(self, column):
        return self.axis + column * self.column_width

    def y(self, height):
        return self.ground - round(self.doubling * math.log2(height))

    def crossed_by(self, kind):
        shapes = [shape for shape in self.shapes if shape.style == f"{self.ink} {kind}"]
        return [line for shape in shapes for line in touched(shape, self.writing)]

    def marks(self, kind):
        style = f"{self.ink} {kind}"
        return sorted(shape.points for shape in self.shapes if shape.style == style)


class Page:
    def __init__(self, svg):
        root = xml.fromstring(svg)
        defined = root.findall(f"{SVG}defs/{SVG}path")
        assert len({path.get("d") for path in defined}) == len(defined), "two letters look alike"
        glyphs = {"#" + path.get("id"): chr(int(path.get("id")[1:])) for path in defined}
        strokes = {"#" + path.get("id"): path.get("d") for path in defined}

        # The margin's double rule is the first path that's drawn, and its lines are a pixel wide.
        rule = re.fullmatch(r"M\d+ 0V\d+M(\d+) 0V\d+", root.find(SVG + "path").get("d"))
        self.rule_edge = int(rule[1]) + 0.5

        self.writing, self.shapes, self.patches = [], [], []
        for element in root.iter():
            if "hand" in element.get("class", "").split():
                self.writing.append(read_writing(element, glyphs, strokes))
            elif element.tag == SVG + "ellipse":
                self.patches.append(Patch(read_patch(element), self.writing[:], self.shapes[:]))
            elif element.get("class"):
                self.shapes.append(read_shape(element))

        _, _, self.width, self.height = numbers(root.get("viewBox"))

    def written(self, pattern):
        """Matches the one line that fits the pattern."""
        return the_one(filter(None, (re.fullmatch(pattern, line.text) for line in self.writing)))

    def line(self, text):
        return the_one(line for line in self.writing if line.text == text)

    def outside(self, strips, ink):
        """The lines in one ink that are neither in a strip nor in the margin."""
        lines = [line for line in self.writing if line.x > MARGIN and line.ink == ink]
        return [line.text for line in lines if not any(s.holds(line.x, line.y) for s in strips)]

    def margin(self, ink):
        return " ".join(line.text for line in self.writing if line.x < MARGIN and line.ink == ink)

    def below_patch(self, line):
        """The shapes that were drawn before the patch that a line is written on, if it has one."""
        below = [patch.shapes_before for patch in self.patches if patch.box.holds(line.box)]
        return max(below, key=len, default=[])

    def marks(self, ink):
        """All the writing and all the shapes in one ink."""
        writing = [line for line in self.writing if line.ink == ink]
        return writing, [shape for shape in self.shapes if shape.style.split()[0] == ink]

    def outlines(self, style):
        return [shape.points for shape in self.shapes if shape.style == style]

    def strips(self):
        """Returns the strips of all the graphs, from the top of the page."""
        return [Strip(self, ceiling) for ceiling in sorted(self.outlines("ink dashed"))]

    def picture(self):
        """Returns the stones that are drawn in the cloud, and the updraft below it."""
        cloud, *balls = [points for points in self.outlines("ink firm") if len(points) > 2]
        inside = [line for line in self.writing if encloses(cloud, line.x, line.y)]
        assert len(inside) == 2 * len(balls), inside
        stones = []
        for ball in balls:
            x, y = middle(ball)
            number = the_one(line for line in inside if encloses(ball, line.x, line.y))
            above = the_one(line for line in inside if abs(line.x - x) < 8 and 24 < y - line.y < 48)
            stones.append(Stone(above.text, int(number.text), number.y))
        return sorted(stones), int(self.written(r"updraft (\d+)")[1])

    def arrows(self):
        """Returns a box around each of the updraft's arrows, and the space below the cloud."""
        outlines = self.outlines("ink firm")
        cloud = next(points for points in outlines if len(points) > 2)
        _, ground = [box_around(points) for points in outlines if len(points) == 2]
        left, top, right, bottom = ARROW
        feet = [points[0] for points in outlines if len(points) == 1]
        arrows = [Box(x + left, y + top, x + right, y + bottom) for x, y in feet]
        return arrows, ground._replace(top=box_around(cloud).bottom)
