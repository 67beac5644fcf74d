#!/usr/bin/env python3
"""Checks the built program, $PROGRAM, against a second version of the game written from SPEC.md.

It reads each puzzle and route off the page itself, as a player would.
"""
import functools
import itertools
import math
import os
import random
import re
import subprocess
from concurrent.futures import ProcessPoolExecutor

from model import (
    LETTERS, Game, Storm, aloft, can_be_won, fewest_moves, is_stalled, is_won, legal_moves,
    longest_game, parse, peak, states_of, typed_game, way_home,
)
from notebook import COLUMNS, MARGIN, Box, Page, encloses, middle
from wording import (
    ASIDES, METHOD, dealt_notes, first_line, hint_lines, pencil_remark, refusal, report, verdict,
)

WIDE_COLUMNS = 15  # A graph of no more moves than this has columns twice as wide.
SEEDS = [*range(30), -(2**63), 2**63 - 1]

# Each run deals its storm again, so the ones that are played many times are quick to deal.
MUCH_PLAYED = {2, 4, 5, 7, 9, 10, 11, 12, 13, 17, 20, 21, 23, 25, 26, 27, 28}

# Games that chance seldom finds. The last move may be one that's refused.
RARE_GAMES = [
    # Two labels want the same place.
    (22, "ACADDDDB A+C"),
    # A height wants a place that's just below the total, on the scale, or on the total.
    (42, "CBCCCBCBBCCCC A+C BBBBBBBBBBBBA"),
    (230, "ABAABABABABAAABAAAAAABAABBA B+C BB"),
    (393, "CBBCBCBBBBBBBCCCCCCCCCCCCACC A+C"),
    # Two captions want the same place.
    (64, "A A+C B"),
    # It stalls in a third strip.
    (236, "ABBBCCCACAABAACCCCCCCAABBCACCCCCCAAACC A+C AABBAAAAAAAAAAAAAAAAAA"),
    # It stalls at move 30, and the freeze rescues it.
    (258, "DBDAAABADBDBBBBAACCBBACBCBCBDD C+D CCCCCC"),
    # It stalls with four stones aloft.
    (343, "DADD A+D"),
    # The 13 wants a place to the left of the 26 before it, and the caption one off the strip.
    (42, "BBCCBCCCBCCBCBCCCBBBBAABBBBBB"),
    # Three letters want the same place, at the far edge.
    (155, "DACCCDADCDDADCAB"),
    # Its way home takes 44 moves.
    (6, "B B+D B AA BBB CCC"),
]


@functools.lru_cache(4)
def run(storm, *arguments):
    """Returns the exit code, the page if there is one, and the lines that went to the terminal."""
    command = [os.environ["PROGRAM"], *map(str, [*storm.arguments(), *arguments])]
    done = subprocess.run(command, capture_output=True)
    page = Page(done.stdout) if done.stdout else None
    return done.returncode, page, done.stderr.decode().splitlines()


def situations(game):
    """Names what's special about a game, so that the rare cases can be sought out and counted."""
    found = {f"ends {place(len(game.moves))}"}
    for turn, (caption, heights) in game.rings().items():
        kind = "unpaid climb" if caption != "stalled" else "stall"
        kind = "rescued stall" if turn < len(game.moves) else kind
        found |= {f"{kind} {place(turn)}", f"ring around {len(heights)}"}
    if game.refused:
        kind = "climb" if game.refused in aloft(game.end) else "move"
        found.add(f"refused {kind}" + " in a stall" * is_stalled(game.end))
    if fatal := game.fatal_move():
        found.add("lost by a freeze" if "+" in game.moves[fatal - 1] else "lost by a step")
        found.add({1: "lost at once", len(game.moves): "just lost"}.get(fatal, "lost earlier"))
    elif is_won(game.end):
        found.add("won in " + {0: "the fewest"}.get(game.extra_moves(), "more"))
    elif game.moves:
        found.add("winnable" + " in a stall" * is_stalled(game.end))
    if not is_won(game.end):
        home = game.states[game.kept()]
        found.add(f"home {place(fewest_moves(home))}")
        found.add("home " + ("with ice" if home[2] else "without ice"))
        found |= {"home from a stall"} if is_stalled(home) else set()
    if game.moves and not game.refused and legal_moves(game.end) and not is_stalled(game.end):
        ice = "with ice" if game.end[2] else "without ice"
        found.add(f"doomed {ice}" if fatal else f"alive {ice}")
    return found


def place(turn):
    if turn in (WIDE_COLUMNS, WIDE_COLUMNS + 1):
        return f"at move {turn}"
    if turn % COLUMNS == 0:
        return "where strips meet" if turn else "at the start"
    return f"in strip {turn // COLUMNS + 1}"


def random_moves(state, rng):
    """Plays until no move is left, and puts off the freeze for a while so that games get long."""
    moves, patience = [], rng.randrange(40)
    while choices := legal_moves(state):
        steps = [move for move in choices if "+" not in move]
        moves.append(rng.choice(steps if steps and len(moves) < patience else list(choices)))
        state = choices[moves[-1]]
    return moves


def varied_games(start, rng):
    """Tries many games, whole and cut short, and yields those that meet a new situation."""
    met = set()
    for _ in range(40):
        moves = random_moves(start, rng)
        for length, state in enumerate(states_of(start, moves)):
            is_edge = length in (0, WIDE_COLUMNS, WIDE_COLUMNS + 1, COLUMNS, len(moves))
            if not is_edge and rng.random() > 0.2:
                continue
            legal = legal_moves(state)
            illegal = [move for move in [*LETTERS, "A+B"] if move not in legal]
            for refused in [None, *illegal]:
                game = Game(start, moves[:length], refused)
                if not situations(game) <= met:
                    met |= situations(game)
                    yield game


def read_puzzle(page):
    """Returns the state that the picture shows, which the line of totals has to agree with."""
    stones, updraft = page.picture()
    assert "".join(stone.letter for stone in stones) == LETTERS[: len(stones)], stones
    assert all(a.y <= b.y for a in stones for b in stones if a.height > b.height), stones
    heights = tuple(stone.height for stone in stones)
    sum_line = f"{' + '.join(map(str, heights))} + updraft {updraft} = {sum(heights) + updraft}"
    assert page.written(r"(.*), now and after every move\.")[1] == sum_line
    return heights, updraft, True


def check_names(strip, state):
    """Each stone is named beside the start of its line, or just above if the place is taken."""
    stones = sorted(aloft(state).items(), key=lambda stone: stone[1])
    expected = [f"{letter} {height}" for letter, height in stones]
    assert [name.text for name in strip.names] == expected
    for below, (name, (_, height)) in enumerate(zip(strip.names, stones)):
        assert -3 < strip.y(height) - name.y < 3 + 14 * below, name


def check_letters(strip, column, stones):
    """Each stone's letter is by its dot, and a higher stone's is higher on the page."""
    assert sorted(letter.text for letter in strip.letters) == sorted(stones)
    assert [stones[letter.text] for letter in strip.letters] == sorted(stones.values())
    for letter in strip.letters:
        dot = (strip.x(column), strip.y(stones[letter.text]))
        assert letter.box.distance(*dot) < 20, letter


def check_leaders(strip, first, last):
    """A name or a letter that's by another stone's dot has a light line to its own."""
    leaders = strip.marks("light")
    for labels, column, state in (strip.names, 0, first), (strip.letters, len(strip.moves), last):
        dots = {stone: (strip.x(column), strip.y(height)) for stone, height in aloft(state).items()}
        for label in labels:
            dot, level = dots[label.text[0]], (label.box.top + label.box.bottom) / 2
            nearer_by = abs(level - dot[1]) - min(abs(level - y) for _, y in dots.values())
            own = [line for line in leaders if label.box.distance(*line[0]) < 5 and line[1] == dot]
            # The hand's tremor decides a close call, which may have a leader.
            assert len(own) == (nearer_by > 4) or 2 < nearer_by <= 4, (label, nearer_by, own)
            leaders = [line for line in leaders if line not in own]
    assert not leaders, ("a leader joins no label to its dot", leaders)
    assert not strip.crossed_by("light")


def check_lines(strip, states, moves, is_last):
    """Compares every line, dot and label in a strip with the part of the game that it shows."""
    firm = [[(strip.x(0), strip.y(height))] for height in aloft(states[0]).values()]
    dotted, freezes, landings, labels = [], [], [], []
    for column, move in enumerate(moves, 1):
        reached = states[column][0][LETTERS.index(move[0])]
        end = (strip.x(column), strip.y(reached))
        for letter, height in aloft(states[column - 1]).items():
            start = (strip.x(column - 1), strip.y(height))
            if letter in move:
                firm.append([start, end])
                continue
            dotted.append([start, (strip.x(column), strip.y(height))])
            if is_last and column == len(moves):
                firm.append(dotted[-1][1:])
        (freezes if "+" in move else firm).append([end])
        if reached == 1:
            landings.append(end)
        else:
            labels.append((str(reached), end))

    assert strip.marks("firm") == sorted(firm)
    assert strip.marks("dotted") == sorted(dotted)
    assert strip.marks("freeze") == freezes
    splashes = strip.marks("landing")
    assert len(splashes) == len(landings)
    assert all(math.dist(splash, end) < 8 for [splash], end in zip(splashes, landings))
    written = [label for label in strip.labels if label.text.isdigit()]
    assert [label.text for label in written] == [text for text, _ in labels]
    for label, (_, end) in zip(written, labels):
        assert math.dist((label.x, label.y), end) < 20, label


def has_room_below(strip, x, bottom, caption):
    """Whether a caption would fit anywhere below a ring, with some clear paper around it."""
    reach = (caption.box.right - caption.box.left) / 2 + 8
    places = itertools.product(range(-40, 41, 4), range(8, 19, 2))
    centers = [(x + across, bottom + down) for across, down in places]
    return any(strip.is_clear(Box(u - reach, v - 12, u + reach, v + 12)) for u, v in centers)


def check_rings(strip, rings):
    """Each ring is centered on its column, closely around its stones, with its caption by it."""
    drawn = sorted(strip.marks("stall"), key=middle)
    captions = strip.captions
    assert len(drawn) == len(rings), rings
    assert sorted(label.text for label in captions) == sorted(text for text, _ in rings.values())
    for outline, (column, (text, heights)) in zip(drawn, sorted(rings.items())):
        x, ys = strip.x(column), [strip.y(height) for height in heights]
        top, bottom = min(y for _, y in outline), max(y for _, y in outline)
        assert abs(middle(outline)[0] - x) < 3, rings
        assert all(encloses(outline, x, y) for y in ys), rings
        assert min(ys) - top < 36 and bottom - max(ys) < 36, rings
        alike = [label for label in captions if label.text == text]
        assert min(label.box.distance(*point) for label in alike for point in outline) < 24, rings
        is_below = any(abs(label.x - x) < 48 and 0 < label.y - bottom < 24 for label in alike)
        assert is_below or not has_room_below(strip, x, bottom, alike[0]), rings


def check_graph(strips, game, moves_before=0):
    assert len(strips) == max(math.ceil(len(game.moves) / COLUMNS), 1)
    rings = game.rings()
    for number, strip in enumerate(strips):
        first = number * COLUMNS
        moves = game.moves[first : first + COLUMNS]
        states = game.states[first : first + COLUMNS + 1]
        assert strip.total == sum(filter(None, game.start[0])) + game.start[1]
        assert not moves or strip.spread == (2 if len(game.moves) <= WIDE_COLUMNS else 1)
        assert strip.moves == list(enumerate(moves, 1))
        assert strip.numbers == [(at, str(moves_before + first + at)) for at, _ in strip.moves]
        assert strip.updrafts == list(enumerate(str(state[1]) for state in states))
        check_names(strip, states[0])
        is_last = strip is strips[-1]
        check_lines(strip, states, moves, is_last)
        check_letters(strip, len(moves), aloft(game.end) if is_last and moves else {})
        check_leaders(strip, states[0], states[-1])

        # A turn that two strips share is circled in the first.
        turns = [turn for turn in rings if turn <= first + COLUMNS]
        check_rings(strip, {turn - first: rings.pop(turn) for turn in turns})


def inked_words(page, strips):
    return page.margin("ink"), page.outside(strips, "ink")


def check_game(storm, game, inked):
    """Accounts for every word on the page and in the terminal, so that none can be a hint."""
    code, page, terminal = run(storm, *game.typed)
    assert code == (1 if game.refused else 0)
    assert read_puzzle(page) == game.start
    strips = page.strips()
    assert all(strip.ink == "pencil" for strip in strips)
    check_graph(strips, game)

    expected = [re.escape(report(game))] if game.moves else []
    expected += [refusal(game)] if game.refused else []
    title, *below = page.outside(strips, "pencil")
    assert title == "Observations" and re.fullmatch(" ".join(expected), " ".join(below))
    assert terminal[0] == first_line(storm)
    assert " ".join(terminal[1:]) == " ".join(below)
    assert page.margin("pencil") == pencil_remark(game)
    assert inked_words(page, strips) == inked
    assert all(line.ink != "red" for line in page.writing)
    assert all("red" not in shape.style for shape in page.shapes)


def check_hinted_game(storm, game, level, *options):
    """A hint adds what its level gives, in red, and leaves the rest of the page as it was."""
    plain_code, plain, plain_terminal = run(storm, *game.typed, *options)
    code, page, terminal = run(storm, *game.typed, *options, "--hint", level)
    lines = hint_lines(game)[:level]
    solution = [line for line in plain_terminal if line.startswith("Shortest win")]
    assert code == plain_code
    assert terminal == plain_terminal[: len(plain_terminal) - len(solution)] + lines + solution

    strips, plain_strips = page.strips(), plain.strips()
    red = [strip for strip in strips if strip.ink == "red"]
    assert strips[len(strips) - len(red) :] == red
    if solution:
        best = Game(game.start, way_home(game.start))
        first = len(red) - math.ceil(len(best.moves) / COLUMNS)
        check_graph(red[first:], best)
        del red[first:]
    if len(lines) == 4:
        start = game.states[game.kept()]
        check_graph(red, Game(start, way_home(start)), moves_before=game.kept())
        lines.append("The way home")
    else:
        assert not red
        assert len(page.marks("red")[1]) == len(plain.marks("red")[1])

    red_words = lines + plain.outside(plain_strips, "red")
    assert " ".join(page.outside(strips, "red")) == " ".join(red_words)
    assert page.margin("red") == plain.margin("red")
    assert inked_words(page, strips) == inked_words(plain, plain_strips)
    assert page.marks("pencil") == plain.marks("pencil")
    penciled = [line.y for line in page.writing if line.ink == "pencil" and line.x > MARGIN]
    assert all(line.y > max(penciled, default=0) for line in page.writing if line.ink == "red")


def check_solved_game(storm, game, route):
    """With --solve, the player's graph is above the solver's, and the margin judges the game."""
    code, page, _ = run(storm, *game.typed, "--solve")
    assert code == (1 if game.refused else 0)
    assert page.margin("red") == verdict(game)
    strips = page.strips()
    penciled = [strip for strip in strips if strip.ink == "pencil"]
    red = strips[len(penciled) :]
    assert all(strip.ink == "red" for strip in red)
    check_graph(red, Game(game.start, route))
    if game.typed:
        check_graph(penciled, game)
    else:
        assert not penciled


def check_storm_remark(page, start):
    remark = page.margin("ink")
    pattern = r"Alone, (.) would soar to (\S+)\. (.*?\.) (.*)"
    letter, highest, reason, aside = re.fullmatch(pattern, remark).groups()
    assert aside in ASIDES, aside
    heights, total = aloft(start), sum(start[0]) + start[1]
    assert highest == f"{max(map(peak, heights.values())):,}" == f"{peak(heights[letter]):,}"
    if peak(heights[letter]) > total:
        assert reason == f"The whole cloud holds {total}."
    else:
        assert reason == "The others will not spare enough for every climb."


def check_blue_ink(page, strips, storm):
    """Accounts for the rest of the words that are there with or without --solve."""
    _, updraft, _ = start = storm.start()
    stones = [f"{height} {letter}" for letter, height in aloft(start).items()]
    heading = " ".join([f"The Hailstone Notebook Storm no. {storm.seed}", *dealt_notes(storm)])
    *lines, totals = page.outside(strips, "ink")
    assert " ".join(lines) == " ".join([heading, *stones, f"updraft {updraft}", METHOD]), lines
    assert totals.endswith(", now and after every move."), totals
    for note in dealt_notes(storm):
        number, below = page.line(f"Storm no. {storm.seed}").box, page.line(note).box
        assert 0 < below.top - number.bottom < 24 and abs(below.right - number.right) < 8, note


def check_arrows(page, updraft):
    """There's one for each 4 of updraft, between the cloud and the ground, and touching nothing."""
    arrows, space = page.arrows()
    assert len(arrows) == math.ceil(updraft / 4), arrows
    assert all(space.holds(arrow) for arrow in arrows), arrows
    assert not any(one.overlaps(other) for one, other in itertools.combinations(arrows, 2)), arrows
    assert not any(arrow.overlaps(line.box) for arrow in arrows for line in page.writing), arrows


def check_puzzle(storm):
    """Returns the storm's first state, the solver's route, and the words that no move changes."""
    code, page, _ = run(storm, "--solve")
    assert code == 0
    heights, updraft, _ = start = read_puzzle(page)
    assert start == storm.start()
    assert not can_be_won((heights, updraft, False))
    check_storm_remark(page, start)
    check_arrows(page, updraft)

    strips = page.strips()
    red_words = " ".join(page.outside(strips, "red"))
    route = parse(re.fullmatch(r"The solver's route Shortest win, \d+ moves: (.*)", red_words)[1])
    assert route == way_home(start)
    states = states_of(start, route)
    assert len(route) == fewest_moves(start) and is_won(states[-1])
    if start == storm.dealt():
        assert 12 <= len(route) <= 30
        assert any(aloft(state).get(move, 0) % 2 for state, move in zip(states, route)), "no climb"
        assert not any(can_be_won(then) for move, then in legal_moves(start).items() if "+" in move)

    assert all(strip.ink == "red" for strip in strips)
    check_graph(strips, Game(start, route))
    check_blue_ink(page, strips, storm)
    return start, route, inked_words(page, strips)


def check_storm(storm):
    """Returns the situations that its games met."""
    typed, met, seed = [], set(), storm.seed
    rare_games = RARE_GAMES if storm.updraft is None else []
    try:
        start, route, inked = check_puzzle(storm)
        rng = random.Random(seed)
        whole_games = [route, longest_game(start), random_moves(start, rng)]
        games = [Game(start, moves) for moves in whole_games]
        if seed in MUCH_PLAYED:
            games += varied_games(start, rng)
        games += [typed_game(start, moves) for rare, moves in rare_games if rare == seed]
        for game in games:
            typed = game.typed
            check_game(storm, game, inked)
            if seed in MUCH_PLAYED:
                check_solved_game(storm, game, route)
                check_hinted_game(storm, game, rng.randint(1, 3), *rng.choice([[], ["--solve"]]))
            if seed in MUCH_PLAYED or seed in dict(rare_games):
                check_hinted_game(storm, game, 4, *rng.choice([[], ["--solve"]]))
            met |= situations(game)
    except Exception as error:
        raise AssertionError(f"in {storm}, with the moves '{' '.join(typed)}'") from error
    fewest_moves.cache_clear()
    longest_game.cache_clear()
    return met


# Some game has to meet each of these, or the checks above would pass without having been tried.
SITUATIONS = {
    *(
        f"{what} {where}"
        for what in ("ends", "stall", "unpaid climb")
        for where in ("in strip 1", "at move 15", "at move 16", "where strips meet", "in strip 2")
    ),
    *(f"ring around {stones}" for stones in (1, 2, 3, 4)),
    *("ends at the start", "unpaid climb at the start", "stall in strip 3"),
    *("rescued stall in strip 1", "rescued stall where strips meet"),
    *("refused move", "refused climb in a stall"),
    *("lost by a freeze", "lost by a step", "lost at once", "just lost", "lost earlier"),
    *("winnable", "winnable in a stall", "won in the fewest", "won in more"),
    *("home at move 15", "home at move 16", "home in strip 2"),
    *("home with ice", "home without ice", "home from a stall"),
    *("doomed with ice", "doomed without ice", "alive with ice", "alive without ice"),
}

if __name__ == "__main__":
    storms = [Storm(seed) for seed in {*SEEDS, *dict(RARE_GAMES)}]
    with ProcessPoolExecutor(4) as pool:
        met = set().union(*pool.map(check_storm, storms))
    assert SITUATIONS <= met, f"no game had {SITUATIONS - met}"
