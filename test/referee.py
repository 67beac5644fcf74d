"""Runs the built program, $PROGRAM, and judges its pages and what it says in the terminal.

It reads each puzzle and route off the page itself, as a player would, by notebook.py. It compares
them with the game in model.py and the words in wording.py, and leaves graphs to graph_checks.py.
"""
import functools
import itertools
import math
import os
import random
import re
import subprocess

from games import MUCH_PLAYED, found_games, hand_picked, situations
from graph_checks import check_graph, checked_strips
from model import (
    LETTERS, Game, aloft, can_be_won, fewest_moves, is_won, legal_moves, longest_game, parse, peak,
    states_of, way_home,
)
from notebook import COLUMNS, MARGIN, Page
from wording import (
    ASIDES, METHOD, dealt_notes, first_line, hint_lines, pencil_remark, refusal, report, verdict,
)


@functools.lru_cache(4)
def run(storm, *arguments):
    """Returns the exit code, the page if there is one, and the lines that went to the terminal."""
    command = [os.environ["PROGRAM"], *map(str, [*storm.arguments(), *arguments])]
    done = subprocess.run(command, capture_output=True)
    page = Page(done.stdout) if done.stdout else None
    if page:
        check_sheet(page)
    return done.returncode, page, done.stderr.decode().splitlines()


def check_sheet(page):
    """On any page, everything is on the sheet, and no writing is written over or rubbed out."""
    places = [(line.x, line.y) for line in page.writing]
    places += [point for shape in page.shapes for point in shape.points]
    assert all(0 < x < page.width and 0 < y < page.height for x, y in places), "it's off the sheet"
    assert all(line.box.right < page.width for line in page.writing), "a line runs off the sheet"
    for one, other in itertools.combinations(page.writing, 2):
        assert not one.box.overlaps(other.box), ("writing is written over", one, other)
    for patch in page.patches:
        hidden = [line for line in patch.writing_before if line.box.overlaps(patch.box)]
        assert not hidden, ("writing is rubbed out", hidden)


def read_puzzle(page):
    """Returns the state that the picture shows, which the line of totals has to agree with."""
    stones, updraft = page.picture()
    assert "".join(stone.letter for stone in stones) == LETTERS[: len(stones)], stones
    assert all(a.y <= b.y for a in stones for b in stones if a.height > b.height), stones
    heights = tuple(stone.height for stone in stones)
    sum_line = f"{' + '.join(map(str, heights))} + updraft {updraft} = {sum(heights) + updraft}"
    assert page.written(r"(.*), now and after every move\.")[1] == sum_line
    return heights, updraft, True


def inked_words(page, strips):
    return page.margin("ink"), page.outside(strips, "ink")


def check_game(storm, game, inked):
    """Accounts for every word on the page and in the terminal, so that none can be a hint."""
    code, page, terminal = run(storm, *game.typed)
    assert code == (1 if game.refused else 0)
    assert read_puzzle(page) == game.start
    strips = checked_strips(page)
    assert all(strip.ink == "pencil" for strip in strips)
    check_graph(strips, game)

    expected = [re.escape(report(game))] if game.moves else []
    expected += [refusal(game)] if game.refused else []
    title, *below = page.outside(strips, "pencil")
    assert title == "Observations" and re.fullmatch(" ".join(expected), " ".join(below))
    assert terminal[0] == first_line(storm)
    assert " ".join(terminal[1:]) == " ".join(below)
    assert page.margin("pencil") == pencil_remark(game)
    assert inked_words(page, strips) == inked
    assert all(line.ink != "red" for line in page.writing)
    assert all("red" not in shape.style for shape in page.shapes)


def check_hinted_game(storm, game, level, *options):
    """A hint adds what its level gives, in red, and leaves the rest of the page as it was."""
    plain_code, plain, plain_terminal = run(storm, *game.typed, *options)
    code, page, terminal = run(storm, *game.typed, *options, "--hint", level)
    lines = hint_lines(game)[:level]
    solution = [line for line in plain_terminal if line.startswith("Shortest win")]
    assert code == plain_code
    assert terminal == plain_terminal[: len(plain_terminal) - len(solution)] + lines + solution

    strips, plain_strips = checked_strips(page), checked_strips(plain)
    red = [strip for strip in strips if strip.ink == "red"]
    assert strips[len(strips) - len(red) :] == red
    if solution:
        best = Game(game.start, way_home(game.start))
        first = len(red) - math.ceil(len(best.moves) / COLUMNS)
        check_graph(red[first:], best)
        del red[first:]
    if len(lines) == 4:
        start = game.states[game.kept()]
        check_graph(red, Game(start, way_home(start)), moves_before=game.kept())
        lines.append("The way home")
    else:
        assert not red
        assert len(page.marks("red")[1]) == len(plain.marks("red")[1])

    red_words = lines + plain.outside(plain_strips, "red")
    assert " ".join(page.outside(strips, "red")) == " ".join(red_words)
    assert page.margin("red") == plain.margin("red")
    assert inked_words(page, strips) == inked_words(plain, plain_strips)
    assert page.marks("pencil") == plain.marks("pencil")
    penciled = [line.y for line in page.writing if line.ink == "pencil" and line.x > MARGIN]
    assert all(line.y > max(penciled, default=0) for line in page.writing if line.ink == "red")


def check_solved_game(storm, game, route):
    """With --solve, the player's graph is above the solver's, and the margin judges the game."""
    code, page, _ = run(storm, *game.typed, "--solve")
    assert code == (1 if game.refused else 0)
    assert page.margin("red") == verdict(game)
    strips = checked_strips(page)
    penciled = [strip for strip in strips if strip.ink == "pencil"]
    red = strips[len(penciled) :]
    assert all(strip.ink == "red" for strip in red)
    check_graph(red, Game(game.start, route))
    if game.typed:
        check_graph(penciled, game)
    else:
        assert not penciled


def check_storm_remark(page, start):
    remark = page.margin("ink")
    pattern = r"Alone, (.) would soar to (\S+)\. (.*?\.) (.*)"
    letter, highest, reason, aside = re.fullmatch(pattern, remark).groups()
    assert aside in ASIDES, aside
    heights, total = aloft(start), sum(start[0]) + start[1]
    assert highest == f"{max(map(peak, heights.values())):,}" == f"{peak(heights[letter]):,}"
    if peak(heights[letter]) > total:
        assert reason == f"The whole cloud holds {total}."
    else:
        assert reason == "The others will not spare enough for every climb."


def check_blue_ink(page, strips, storm):
    """Accounts for the rest of the words that are there with or without --solve."""
    _, updraft, _ = start = storm.start()
    stones = [f"{height} {letter}" for letter, height in aloft(start).items()]
    heading = " ".join([f"The Hailstone Notebook Storm no. {storm.seed}", *dealt_notes(storm)])
    *lines, totals = page.outside(strips, "ink")
    assert " ".join(lines) == " ".join([heading, *stones, f"updraft {updraft}", METHOD]), lines
    assert totals.endswith(", now and after every move."), totals
    for note in dealt_notes(storm):
        number, below = page.line(f"Storm no. {storm.seed}").box, page.line(note).box
        assert 0 < below.top - number.bottom < 24 and abs(below.right - number.right) < 8, note


def check_arrows(page, updraft):
    """There's one for each 4 of updraft, between the cloud and the ground, and touching nothing."""
    arrows, space = page.arrows()
    assert len(arrows) == math.ceil(updraft / 4), arrows
    assert all(space.holds(arrow) for arrow in arrows), arrows
    assert not any(one.overlaps(other) for one, other in itertools.combinations(arrows, 2)), arrows
    assert not any(arrow.overlaps(line.box) for arrow in arrows for line in page.writing), arrows


def check_puzzle(storm):
    """Returns the solver's route, and the words that no move changes."""
    code, page, _ = run(storm, "--solve")
    assert code == 0
    heights, updraft, _ = start = read_puzzle(page)
    assert start == storm.start()
    assert not can_be_won((heights, updraft, False))
    check_storm_remark(page, start)
    check_arrows(page, updraft)

    strips = checked_strips(page)
    red_words = " ".join(page.outside(strips, "red"))
    route = parse(re.fullmatch(r"The solver's route Shortest win, \d+ moves: (.*)", red_words)[1])
    assert route == way_home(start)
    states = states_of(start, route)
    assert len(route) == fewest_moves(start) and is_won(states[-1])
    if start == storm.dealt():
        assert 12 <= len(route) <= 30
        assert any(aloft(state).get(move, 0) % 2 for state, move in zip(states, route)), "no climb"
        assert not any(can_be_won(then) for move, then in legal_moves(start).items() if "+" in move)

    assert all(strip.ink == "red" for strip in strips)
    check_graph(strips, Game(start, route))
    check_blue_ink(page, strips, storm)
    return route, inked_words(page, strips)


def check_storm(storm):
    """Checks a storm and its games. Returns the situations that they met."""
    typed, met = [], set()
    is_much_played, picked = storm.seed in MUCH_PLAYED, hand_picked(storm)
    try:
        route, inked = check_puzzle(storm)
        rng = random.Random(storm.seed)
        for game in found_games(storm, rng) + picked:
            typed = game.typed
            check_game(storm, game, inked)
            if is_much_played:
                check_solved_game(storm, game, route)
                check_hinted_game(storm, game, rng.randint(1, 3), *rng.choice([[], ["--solve"]]))
            if game in picked:
                check_hinted_game(storm, game, 4)
                check_hinted_game(storm, game, 4, "--solve")
            elif is_much_played or picked:
                check_hinted_game(storm, game, 4, *rng.choice([[], ["--solve"]]))
            met |= situations(game)
    except Exception as error:
        raise AssertionError(f"in {storm}, with the moves '{' '.join(typed)}'") from error
    fewest_moves.cache_clear()
    longest_game.cache_clear()
    return met
