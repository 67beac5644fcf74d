#!/usr/bin/env python3
"""Checks the built program, $PROGRAM, against a second version of the game written from SPEC.md.

It reads each puzzle and route off the page itself, as a player would.
"""
import functools
import itertools
import math
import os
import random
import re
import subprocess
from concurrent.futures import ProcessPoolExecutor

from graph_checks import WIDE_COLUMNS, check_graph
from model import (
    LETTERS, Game, Storm, aloft, can_be_won, fewest_moves, is_stalled, is_won, legal_moves,
    longest_game, parse, peak, states_of, typed_game, way_home,
)
from notebook import COLUMNS, MARGIN, Page
from wording import (
    ASIDES, METHOD, dealt_notes, first_line, hint_lines, pencil_remark, refusal, report, verdict,
)

SEEDS = [*range(30), -(2**63), 2**63 - 1]

# Each run deals its storm again, so the ones that are played many times are quick to deal.
MUCH_PLAYED = {2, 4, 5, 7, 9, 10, 11, 12, 13, 17, 20, 21, 23, 25, 26, 27, 28}

# Games that chance seldom finds. The last move may be one that's refused.
RARE_GAMES = [
    # Two labels want the same place.
    (22, "ACADDDDB A+C"),
    # A height wants a place that's just below the total, on the scale, or on the total.
    (42, "CBCCCBCBBCCCC A+C BBBBBBBBBBBBA"),
    (230, "ABAABABABABAAABAAAAAABAABBA B+C BB"),
    (393, "CBBCBCBBBBBBBCCCCCCCCCCCCACC A+C"),
    # Two captions want the same place.
    (64, "A A+C B"),
    # It stalls in a third strip.
    (236, "ABBBCCCACAABAACCCCCCCAABBCACCCCCCAAACC A+C AABBAAAAAAAAAAAAAAAAAA"),
    # It stalls at move 30, and the freeze rescues it.
    (258, "DBDAAABADBDBBBBAACCBBACBCBCBDD C+D CCCCCC"),
    # It stalls with four stones aloft.
    (343, "DADD A+D"),
    # The 13 wants a place to the left of the 26 before it, and the caption one off the strip.
    (42, "BBCCBCCCBCCBCBCCCBBBBAABBBBBB"),
    # Three letters want the same place, at the far edge.
    (155, "DACCCDADCDDADCAB"),
    # Its way home takes 44 moves.
    (6, "B B+D B AA BBB CCC"),
]


@functools.lru_cache(4)
def run(storm, *arguments):
    """Returns the exit code, the page if there is one, and the lines that went to the terminal."""
    command = [os.environ["PROGRAM"], *map(str, [*storm.arguments(), *arguments])]
    done = subprocess.run(command, capture_output=True)
    page = Page(done.stdout) if done.stdout else None
    return done.returncode, page, done.stderr.decode().splitlines()


def situations(game):
    """Names what's special about a game, so that the rare cases can be sought out and counted."""
    found = {f"ends {place(len(game.moves))}"}
    for turn, (caption, heights) in game.rings().items():
        kind = "unpaid climb" if caption != "stalled" else "stall"
        kind = "rescued stall" if turn < len(game.moves) else kind
        found |= {f"{kind} {place(turn)}", f"ring around {len(heights)}"}
    if game.refused:
        kind = "climb" if game.refused in aloft(game.end) else "move"
        found.add(f"refused {kind}" + " in a stall" * is_stalled(game.end))
    if fatal := game.fatal_move():
        found.add("lost by a freeze" if "+" in game.moves[fatal - 1] else "lost by a step")
        found.add({1: "lost at once", len(game.moves): "just lost"}.get(fatal, "lost earlier"))
    elif is_won(game.end):
        found.add("won in " + {0: "the fewest"}.get(game.extra_moves(), "more"))
    elif game.moves:
        found.add("winnable" + " in a stall" * is_stalled(game.end))
    if not is_won(game.end):
        home = game.states[game.kept()]
        found.add(f"home {place(fewest_moves(home))}")
        found.add("home " + ("with ice" if home[2] else "without ice"))
        found |= {"home from a stall"} if is_stalled(home) else set()
    if game.moves and not game.refused and legal_moves(game.end) and not is_stalled(game.end):
        ice = "with ice" if game.end[2] else "without ice"
        found.add(f"doomed {ice}" if fatal else f"alive {ice}")
    return found


def place(turn):
    if turn in (WIDE_COLUMNS, WIDE_COLUMNS + 1):
        return f"at move {turn}"
    if turn % COLUMNS == 0:
        return "where strips meet" if turn else "at the start"
    return f"in strip {turn // COLUMNS + 1}"


def random_moves(state, rng):
    """Plays until no move is left, and puts off the freeze for a while so that games get long."""
    moves, patience = [], rng.randrange(40)
    while choices := legal_moves(state):
        steps = [move for move in choices if "+" not in move]
        moves.append(rng.choice(steps if steps and len(moves) < patience else list(choices)))
        state = choices[moves[-1]]
    return moves


def varied_games(start, rng):
    """Tries many games, whole and cut short, and yields those that meet a new situation."""
    met = set()
    for _ in range(40):
        moves = random_moves(start, rng)
        for length, state in enumerate(states_of(start, moves)):
            is_edge = length in (0, WIDE_COLUMNS, WIDE_COLUMNS + 1, COLUMNS, len(moves))
            if not is_edge and rng.random() > 0.2:
                continue
            legal = legal_moves(state)
            illegal = [move for move in [*LETTERS, "A+B"] if move not in legal]
            for refused in [None, *illegal]:
                game = Game(start, moves[:length], refused)
                if not situations(game) <= met:
                    met |= situations(game)
                    yield game


def read_puzzle(page):
    """Returns the state that the picture shows, which the line of totals has to agree with."""
    stones, updraft = page.picture()
    assert "".join(stone.letter for stone in stones) == LETTERS[: len(stones)], stones
    assert all(a.y <= b.y for a in stones for b in stones if a.height > b.height), stones
    heights = tuple(stone.height for stone in stones)
    sum_line = f"{' + '.join(map(str, heights))} + updraft {updraft} = {sum(heights) + updraft}"
    assert page.written(r"(.*), now and after every move\.")[1] == sum_line
    return heights, updraft, True


def inked_words(page, strips):
    return page.margin("ink"), page.outside(strips, "ink")


def check_game(storm, game, inked):
    """Accounts for every word on the page and in the terminal, so that none can be a hint."""
    code, page, terminal = run(storm, *game.typed)
    assert code == (1 if game.refused else 0)
    assert read_puzzle(page) == game.start
    strips = page.strips()
    assert all(strip.ink == "pencil" for strip in strips)
    check_graph(strips, game)

    expected = [re.escape(report(game))] if game.moves else []
    expected += [refusal(game)] if game.refused else []
    title, *below = page.outside(strips, "pencil")
    assert title == "Observations" and re.fullmatch(" ".join(expected), " ".join(below))
    assert terminal[0] == first_line(storm)
    assert " ".join(terminal[1:]) == " ".join(below)
    assert page.margin("pencil") == pencil_remark(game)
    assert inked_words(page, strips) == inked
    assert all(line.ink != "red" for line in page.writing)
    assert all("red" not in shape.style for shape in page.shapes)


def check_hinted_game(storm, game, level, *options):
    """A hint adds what its level gives, in red, and leaves the rest of the page as it was."""
    plain_code, plain, plain_terminal = run(storm, *game.typed, *options)
    code, page, terminal = run(storm, *game.typed, *options, "--hint", level)
    lines = hint_lines(game)[:level]
    solution = [line for line in plain_terminal if line.startswith("Shortest win")]
    assert code == plain_code
    assert terminal == plain_terminal[: len(plain_terminal) - len(solution)] + lines + solution

    strips, plain_strips = page.strips(), plain.strips()
    red = [strip for strip in strips if strip.ink == "red"]
    assert strips[len(strips) - len(red) :] == red
    if solution:
        best = Game(game.start, way_home(game.start))
        first = len(red) - math.ceil(len(best.moves) / COLUMNS)
        check_graph(red[first:], best)
        del red[first:]
    if len(lines) == 4:
        start = game.states[game.kept()]
        check_graph(red, Game(start, way_home(start)), moves_before=game.kept())
        lines.append("The way home")
    else:
        assert not red
        assert len(page.marks("red")[1]) == len(plain.marks("red")[1])

    red_words = lines + plain.outside(plain_strips, "red")
    assert " ".join(page.outside(strips, "red")) == " ".join(red_words)
    assert page.margin("red") == plain.margin("red")
    assert inked_words(page, strips) == inked_words(plain, plain_strips)
    assert page.marks("pencil") == plain.marks("pencil")
    penciled = [line.y for line in page.writing if line.ink == "pencil" and line.x > MARGIN]
    assert all(line.y > max(penciled, default=0) for line in page.writing if line.ink == "red")


def check_solved_game(storm, game, route):
    """With --solve, the player's graph is above the solver's, and the margin judges the game."""
    code, page, _ = run(storm, *game.typed, "--solve")
    assert code == (1 if game.refused else 0)
    assert page.margin("red") == verdict(game)
    strips = page.strips()
    penciled = [strip for strip in strips if strip.ink == "pencil"]
    red = strips[len(penciled) :]
    assert all(strip.ink == "red" for strip in red)
    check_graph(red, Game(game.start, route))
    if game.typed:
        check_graph(penciled, game)
    else:
        assert not penciled


def check_storm_remark(page, start):
    remark = page.margin("ink")
    pattern = r"Alone, (.) would soar to (\S+)\. (.*?\.) (.*)"
    letter, highest, reason, aside = re.fullmatch(pattern, remark).groups()
    assert aside in ASIDES, aside
    heights, total = aloft(start), sum(start[0]) + start[1]
    assert highest == f"{max(map(peak, heights.values())):,}" == f"{peak(heights[letter]):,}"
    if peak(heights[letter]) > total:
        assert reason == f"The whole cloud holds {total}."
    else:
        assert reason == "The others will not spare enough for every climb."


def check_blue_ink(page, strips, storm):
    """Accounts for the rest of the words that are there with or without --solve."""
    _, updraft, _ = start = storm.start()
    stones = [f"{height} {letter}" for letter, height in aloft(start).items()]
    heading = " ".join([f"The Hailstone Notebook Storm no. {storm.seed}", *dealt_notes(storm)])
    *lines, totals = page.outside(strips, "ink")
    assert " ".join(lines) == " ".join([heading, *stones, f"updraft {updraft}", METHOD]), lines
    assert totals.endswith(", now and after every move."), totals
    for note in dealt_notes(storm):
        number, below = page.line(f"Storm no. {storm.seed}").box, page.line(note).box
        assert 0 < below.top - number.bottom < 24 and abs(below.right - number.right) < 8, note


def check_arrows(page, updraft):
    """There's one for each 4 of updraft, between the cloud and the ground, and touching nothing."""
    arrows, space = page.arrows()
    assert len(arrows) == math.ceil(updraft / 4), arrows
    assert all(space.holds(arrow) for arrow in arrows), arrows
    assert not any(one.overlaps(other) for one, other in itertools.combinations(arrows, 2)), arrows
    assert not any(arrow.overlaps(line.box) for arrow in arrows for line in page.writing), arrows


def check_puzzle(storm):
    """Returns the storm's first state, the solver's route, and the words that no move changes."""
    code, page, _ = run(storm, "--solve")
    assert code == 0
    heights, updraft, _ = start = read_puzzle(page)
    assert start == storm.start()
    assert not can_be_won((heights, updraft, False))
    check_storm_remark(page, start)
    check_arrows(page, updraft)

    strips = page.strips()
    red_words = " ".join(page.outside(strips, "red"))
    route = parse(re.fullmatch(r"The solver's route Shortest win, \d+ moves: (.*)", red_words)[1])
    assert route == way_home(start)
    states = states_of(start, route)
    assert len(route) == fewest_moves(start) and is_won(states[-1])
    if start == storm.dealt():
        assert 12 <= len(route) <= 30
        assert any(aloft(state).get(move, 0) % 2 for state, move in zip(states, route)), "no climb"
        assert not any(can_be_won(then) for move, then in legal_moves(start).items() if "+" in move)

    assert all(strip.ink == "red" for strip in strips)
    check_graph(strips, Game(start, route))
    check_blue_ink(page, strips, storm)
    return start, route, inked_words(page, strips)


def check_storm(storm):
    """Returns the situations that its games met."""
    typed, met, seed = [], set(), storm.seed
    rare_games = RARE_GAMES if storm.updraft is None else []
    try:
        start, route, inked = check_puzzle(storm)
        rng = random.Random(seed)
        whole_games = [route, longest_game(start), random_moves(start, rng)]
        games = [Game(start, moves) for moves in whole_games]
        if seed in MUCH_PLAYED:
            games += varied_games(start, rng)
        games += [typed_game(start, moves) for rare, moves in rare_games if rare == seed]
        for game in games:
            typed = game.typed
            check_game(storm, game, inked)
            if seed in MUCH_PLAYED:
                check_solved_game(storm, game, route)
                check_hinted_game(storm, game, rng.randint(1, 3), *rng.choice([[], ["--solve"]]))
            if seed in MUCH_PLAYED or seed in dict(rare_games):
                check_hinted_game(storm, game, 4, *rng.choice([[], ["--solve"]]))
            met |= situations(game)
    except Exception as error:
        raise AssertionError(f"in {storm}, with the moves '{' '.join(typed)}'") from error
    fewest_moves.cache_clear()
    longest_game.cache_clear()
    return met


# Some game has to meet each of these, or the checks above would pass without having been tried.
SITUATIONS = {
    *(
        f"{what} {where}"
        for what in ("ends", "stall", "unpaid climb")
        for where in ("in strip 1", "at move 15", "at move 16", "where strips meet", "in strip 2")
    ),
    *(f"ring around {stones}" for stones in (1, 2, 3, 4)),
    *("ends at the start", "unpaid climb at the start", "stall in strip 3"),
    *("rescued stall in strip 1", "rescued stall where strips meet"),
    *("refused move", "refused climb in a stall"),
    *("lost by a freeze", "lost by a step", "lost at once", "just lost", "lost earlier"),
    *("winnable", "winnable in a stall", "won in the fewest", "won in more"),
    *("home at move 15", "home at move 16", "home in strip 2"),
    *("home with ice", "home without ice", "home from a stall"),
    *("doomed with ice", "doomed without ice", "alive with ice", "alive without ice"),
}

if __name__ == "__main__":
    storms = [Storm(seed) for seed in {*SEEDS, *dict(RARE_GAMES)}]
    with ProcessPoolExecutor(4) as pool:
        met = set().union(*pool.map(check_storm, storms))
    assert SITUATIONS <= met, f"no game had {SITUATIONS - met}"
