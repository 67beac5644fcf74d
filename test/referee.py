#!/usr/bin/env python3
"""Checks the built program, $PROGRAM, against a second version of the game written from SPEC.md.

It reads each puzzle and route off the page itself, as a player would.
"""
import functools
import math
import os
import random
import re
import subprocess
from concurrent.futures import ProcessPoolExecutor

from notebook import COLUMNS, Page

LETTERS = "ABCD"


def run(*arguments):
    """Returns the exit code and the page."""
    done = subprocess.run([os.environ["PROGRAM"], *map(str, arguments)], capture_output=True)
    return done.returncode, Page(done.stdout)


def legal_moves(state):
    """Maps each legal move to the state after it. A stone that's frozen away is None."""
    heights, updraft, may_freeze = state
    in_play = [stone for stone, height in enumerate(heights) if height not in (None, 1)]
    moves = {}
    for one in in_play:
        stepped = list(heights)
        stepped[one] = 3 * heights[one] + 1 if heights[one] % 2 else heights[one] // 2
        left = updraft + heights[one] - stepped[one]
        if left >= 0:
            moves[LETTERS[one]] = (tuple(stepped), left, may_freeze)
        for other in in_play:
            if may_freeze and one < other:
                frozen = list(heights)
                frozen[one], frozen[other] = heights[one] + heights[other], None
                moves[f"{LETTERS[one]}+{LETTERS[other]}"] = (tuple(frozen), updraft, False)
    return moves


def states_of(start, moves):
    states = [start]
    for move in moves:
        states.append(legal_moves(states[-1])[move])
    return states


def aloft(state):
    """Maps the letter of each stone that's in play to its height."""
    return {letter: height for letter, height in zip(LETTERS, state[0]) if height not in (None, 1)}


def is_won(state):
    return all(height in (None, 1) for height in state[0])


def is_stalled(state):
    return not is_won(state) and all("+" in move for move in legal_moves(state))


@functools.cache
def fewest_moves(state):
    if is_won(state):
        return 0
    return 1 + min(map(fewest_moves, legal_moves(state).values()), default=float("inf"))


@functools.cache
def longest_game(state):
    games = ((move,) + longest_game(after) for move, after in legal_moves(state).items())
    return max(games, key=len, default=())


def random_game(state, rng):
    moves = []
    while choices := legal_moves(state):
        moves.append(rng.choice(sorted(choices)))
        state = choices[moves[-1]]
    return moves


def read_puzzle(page):
    """Returns the state that the picture shows, which the line of totals has to agree with."""
    stones, updraft = page.picture()
    assert "".join(stone.letter for stone in stones) == LETTERS[: len(stones)], stones
    assert all(a.y <= b.y for a in stones for b in stones if a.height > b.height), stones
    heights = tuple(stone.height for stone in stones)
    sum_line = f"{' + '.join(map(str, heights))} + updraft {updraft} = {sum(heights) + updraft}"
    assert page.written(r"(.*), now and after every move\.")[1] == sum_line
    return heights, updraft, True


def check_names(strip, state):
    """Each stone is named beside the start of its line, or just above if the place is taken."""
    stones = sorted(aloft(state).items(), key=lambda stone: stone[1])
    expected = [f"{letter} {height}" for letter, height in stones]
    assert [name.text for name in strip.names] == expected
    for below, (name, (_, height)) in enumerate(zip(strip.names, stones)):
        assert -3 < strip.y(height) - name.y < 3 + 14 * below, name


def check_lines(strip, states, moves, is_last):
    """Compares every line, dot and label in a strip with the part of the game that it shows."""
    firm = [[(strip.x(0), strip.y(height))] for height in aloft(states[0]).values()]
    dotted, freezes, landings, labels = [], [], [], []
    for column, move in enumerate(moves, 1):
        reached = states[column][0][LETTERS.index(move[0])]
        end = (strip.x(column), strip.y(reached))
        for letter, height in aloft(states[column - 1]).items():
            start = (strip.x(column - 1), strip.y(height))
            if letter in move:
                firm.append([start, end])
                continue
            dotted.append([start, (strip.x(column), strip.y(height))])
            if is_last and column == len(moves):
                firm.append(dotted[-1][1:])
        (freezes if "+" in move else firm).append([end])
        if reached == 1:
            landings.append(end)
        else:
            labels.append((str(reached), end))

    assert strip.marks("firm") == sorted(firm)
    assert strip.marks("dotted") == sorted(dotted)
    assert strip.marks("freeze") == freezes
    splashes = strip.marks("landing")
    assert len(splashes) == len(landings)
    assert all(math.dist(splash, end) < 8 for [splash], end in zip(splashes, landings))
    written = [label for label in strip.labels if label.text.isdigit()]
    assert [label.text for label in written] == [text for text, _ in labels]
    assert all(math.dist((at.x, at.y), end) < 20 for at, (_, end) in zip(written, labels)), written


def check_graph(strips, start, moves):
    states = states_of(start, moves)
    assert len(strips) == max(math.ceil(len(moves) / COLUMNS), 1)
    for number, strip in enumerate(strips):
        first = number * COLUMNS
        shown_moves = moves[first : first + COLUMNS]
        shown_states = states[first : first + COLUMNS + 1]
        assert strip.total == sum(start[0]) + start[1]
        assert strip.moves == list(enumerate(shown_moves, 1))
        assert strip.updrafts == list(enumerate(str(state[1]) for state in shown_states))
        check_names(strip, shown_states[0])
        check_lines(strip, shown_states, shown_moves, is_last=strip is strips[-1])
    assert sum(len(strip.marks("stall")) for strip in strips) == sum(map(is_stalled, states))


def check_game(seed, start, moves):
    """Plays a game that goes on until no move is left."""
    code, page = run(seed, *moves)
    assert code == 0
    assert read_puzzle(page) == start
    ending = "All landed in" if is_won(states_of(start, moves)[-1]) else "Stalled for good after"
    page.written(rf"{ending} {len(moves)} moves?\b.*")
    strips = page.strips()
    assert all(strip.ink == "pencil" for strip in strips)
    check_graph(strips, start, moves)


def check_deal(seed):
    """Returns the storm's first state and the solver's route."""
    code, page = run(seed, "--solve")
    assert code == 0
    heights, updraft, _ = start = read_puzzle(page)
    assert fewest_moves((heights, updraft, False)) == float("inf")

    route = re.findall(r"\w\+\w|\w", page.written(r"Shortest win, \d+ moves: (.*)")[1])
    assert len(route) == fewest_moves(start) and is_won(states_of(start, route)[-1])
    strips = page.strips()
    assert all(strip.ink == "red" for strip in strips)
    check_graph(strips, start, route)
    return start, route


def situations(moves):
    """Names what's special about a game, so that we know that the rare cases were tried."""
    return {f"strip {math.ceil(len(moves) / COLUMNS)}"}


def check_storm(seed):
    """Returns the situations that its games met."""
    moves, met = [], set()
    try:
        start, route = check_deal(seed)
        for moves in [route, longest_game(start), random_game(start, random.Random(seed))]:
            check_game(seed, start, moves)
            met |= situations(moves)
    except Exception as error:
        raise AssertionError(f"in storm {seed}, with the moves '{' '.join(moves)}'") from error
    fewest_moves.cache_clear()
    longest_game.cache_clear()
    return met


if __name__ == "__main__":
    with ProcessPoolExecutor(4) as pool:
        met = set().union(*pool.map(check_storm, [*range(30), -(2**63), 2**63 - 1]))
    missed = {"strip 1", "strip 2", "strip 3"} - met
    assert not missed, f"no game had {missed}"
