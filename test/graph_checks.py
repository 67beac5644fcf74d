"""Checks the strips of a graph, as notebook.py reads them, against a game of model.py."""
import itertools
import math

from model import LETTERS, aloft
from notebook import COLUMNS, Box, encloses, middle, the_one, touched, widened

WIDE_COLUMNS = 15  # A graph of no more moves than this has columns twice as wide.


def checked_strips(page):
    """Returns a page's strips, once they've passed the checks that hold whatever the game."""
    strips = page.strips()
    assert all(upper.bottom < lower.top for upper, lower in zip(strips, strips[1:]))
    for strip in strips:
        check_scale(strip)
        check_rows(strip)
        check_clear_writing(page, strip)

    # Apart from the rule under a title, pencil and red are drawn only in a strip of their own.
    for shape in page.shapes:
        ink, kind = shape.style.split()
        if ink != "ink" and kind != "light":
            assert any(strip.ink == ink and shape in strip.shapes for strip in strips), shape
    return strips


def check_scale(strip):
    """The ticks are at each power of two, and the total is by its line, at its own height."""
    scale = [line for line in strip.printed if line.x > strip.far_edge]
    for power, y in enumerate(strip.ticks):
        label = the_one(line for line in scale if abs(line.y - y) < 4)
        assert label.text == str(2**power) and y == strip.y(2**power), label
    assert strip.ceiling == strip.y(strip.total), strip.total
    above_line = widened(Box(strip.axis, strip.top, strip.far_edge, strip.ceiling))
    assert above_line.holds(strip.total_label.box), strip.total_label
    assert len(strip.printed) == len(strip.ticks) + 4, "there's more than scale, total and titles"


def check_rows(strip):
    """All the writing below the ground is in a row, and under a column."""
    assert len(strip.plotted) + len(strip.entries) == len(strip.handwritten)
    for line in strip.entries:
        assert abs(line.x - strip.x(strip.column(line))) < 3, line


def check_clear_writing(page, strip):
    # A label's patch may hide part of a ring, but never a zigzag or a dot.
    for shape in filter(strip.is_solid, strip.shapes):
        for label in touched(shape, strip.plotted):
            is_hidden = "stall" in shape.style and shape in page.below_patch(label)
            assert is_hidden, ("a label is crossed", label, shape)

    # Some writing has to be on clear paper, with no mark of any kind or ink on it.
    for shape in strip.shapes:
        struck = touched(shape, [*strip.captions, *strip.names, strip.total_label])
        assert not struck, ("writing is struck through", struck, shape)
    assert all(name.box.left > page.rule_edge + 1 for name in strip.names), strip.names


def check_names(strip, state):
    """Each stone is named beside the start of its line, or just above if the place is taken."""
    stones = sorted(aloft(state).items(), key=lambda stone: stone[1])
    expected = [f"{letter} {height}" for letter, height in stones]
    assert [name.text for name in strip.names] == expected
    for below, (name, (_, height)) in enumerate(zip(strip.names, stones)):
        assert -3 < strip.y(height) - name.y < 3 + 14 * below, name


def check_letters(strip, column, stones):
    """Each stone's letter is by its dot, and a higher stone's is higher on the page."""
    assert sorted(letter.text for letter in strip.letters) == sorted(stones)
    assert [stones[letter.text] for letter in strip.letters] == sorted(stones.values())
    for letter in strip.letters:
        dot = (strip.x(column), strip.y(stones[letter.text]))
        assert letter.box.distance(*dot) < 20, letter


def check_leaders(strip, first, last):
    """A name or a letter that's by another stone's dot has a light line to its own."""
    leaders = strip.marks("light")
    for labels, column, state in (strip.names, 0, first), (strip.letters, len(strip.moves), last):
        dots = {stone: (strip.x(column), strip.y(height)) for stone, height in aloft(state).items()}
        for label in labels:
            dot, level = dots[label.text[0]], (label.box.top + label.box.bottom) / 2
            nearer_by = abs(level - dot[1]) - min(abs(level - y) for _, y in dots.values())
            own = [line for line in leaders if label.box.distance(*line[0]) < 5 and line[1] == dot]
            # The hand's tremor decides a close call, which may have a leader.
            assert len(own) == (nearer_by > 4) or 2 < nearer_by <= 4, (label, nearer_by, own)
            leaders = [line for line in leaders if line not in own]
    assert not leaders, ("a leader joins no label to its dot", leaders)
    assert not strip.crossed_by("light")


def check_lines(strip, states, moves, is_last):
    """Compares every line, dot and label in a strip with the part of the game that it shows."""
    firm = [[(strip.x(0), strip.y(height))] for height in aloft(states[0]).values()]
    dotted, freezes, landings, labels = [], [], [], []
    for column, move in enumerate(moves, 1):
        reached = states[column][0][LETTERS.index(move[0])]
        end = (strip.x(column), strip.y(reached))
        for letter, height in aloft(states[column - 1]).items():
            start = (strip.x(column - 1), strip.y(height))
            if letter in move:
                firm.append([start, end])
                continue
            dotted.append([start, (strip.x(column), strip.y(height))])
            if is_last and column == len(moves):
                firm.append(dotted[-1][1:])
        (freezes if "+" in move else firm).append([end])
        if reached == 1:
            landings.append(end)
        else:
            labels.append((str(reached), end))

    assert strip.marks("firm") == sorted(firm)
    assert strip.marks("dotted") == sorted(dotted)
    assert strip.marks("freeze") == freezes
    splashes = strip.marks("landing")
    assert len(splashes) == len(landings)
    assert all(math.dist(splash, end) < 8 for [splash], end in zip(splashes, landings))
    written = [label for label in strip.labels if label.text.isdigit()]
    assert [label.text for label in written] == [text for text, _ in labels]
    for label, (_, end) in zip(written, labels):
        assert math.dist((label.x, label.y), end) < 20, label


def has_room_below(strip, x, bottom, caption):
    """Whether a caption would fit anywhere below a ring, with some clear paper around it."""
    reach = (caption.box.right - caption.box.left) / 2 + 8
    places = itertools.product(range(-40, 41, 4), range(8, 19, 2))
    centers = [(x + across, bottom + down) for across, down in places]
    return any(strip.is_clear(Box(u - reach, v - 12, u + reach, v + 12)) for u, v in centers)


def check_rings(strip, rings):
    """Each ring is centered on its column, closely around its stones, with its caption by it."""
    drawn = sorted(strip.marks("stall"), key=middle)
    captions = strip.captions
    assert len(drawn) == len(rings), rings
    assert sorted(label.text for label in captions) == sorted(text for text, _ in rings.values())
    for outline, (column, (text, heights)) in zip(drawn, sorted(rings.items())):
        x, ys = strip.x(column), [strip.y(height) for height in heights]
        top, bottom = min(y for _, y in outline), max(y for _, y in outline)
        assert abs(middle(outline)[0] - x) < 3, rings
        assert all(encloses(outline, x, y) for y in ys), rings
        assert min(ys) - top < 36 and bottom - max(ys) < 36, rings
        alike = [label for label in captions if label.text == text]
        assert min(label.box.distance(*point) for label in alike for point in outline) < 24, rings
        is_below = any(abs(label.x - x) < 48 and 0 < label.y - bottom < 24 for label in alike)
        assert is_below or not has_room_below(strip, x, bottom, alike[0]), rings


def check_graph(strips, game, moves_before=0):
    assert len(strips) == max(math.ceil(len(game.moves) / COLUMNS), 1)
    rings = game.rings()
    for number, strip in enumerate(strips):
        first = number * COLUMNS
        moves = game.moves[first : first + COLUMNS]
        states = game.states[first : first + COLUMNS + 1]
        assert strip.total == sum(filter(None, game.start[0])) + game.start[1]
        assert not moves or strip.spread == (2 if len(game.moves) <= WIDE_COLUMNS else 1)
        assert strip.moves == list(enumerate(moves, 1))
        assert strip.numbers == [(at, str(moves_before + first + at)) for at, _ in strip.moves]
        assert strip.updrafts == list(enumerate(str(state[1]) for state in states))
        check_names(strip, states[0])
        is_last = strip is strips[-1]
        check_lines(strip, states, moves, is_last)
        check_letters(strip, len(moves), aloft(game.end) if is_last and moves else {})
        check_leaders(strip, states[0], states[-1])

        # A turn that two strips share is circled in the first.
        turns = [turn for turn in rings if turn <= first + COLUMNS]
        check_rings(strip, {turn - first: rings.pop(turn) for turn in turns})
