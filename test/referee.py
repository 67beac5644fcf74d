#!/usr/bin/env python3
"""Checks the built program, $PROGRAM, against a second version of the game written from SPEC.md.

It reads each puzzle and route off the page itself, as a player would.
"""
import functools
import os
import random
import re
import subprocess

from notebook import Page

LETTERS = "ABCD"


def run(*arguments):
    """Returns the exit code and the page."""
    done = subprocess.run([os.environ["PROGRAM"], *map(str, arguments)], capture_output=True)
    return done.returncode, Page(done.stdout)


def legal_moves(state):
    """Maps each legal move to the state after it. A stone that's frozen away is None."""
    heights, updraft, may_freeze = state
    aloft = [stone for stone, height in enumerate(heights) if height not in (None, 1)]
    moves = {}
    for one in aloft:
        stepped = list(heights)
        stepped[one] = 3 * heights[one] + 1 if heights[one] % 2 else heights[one] // 2
        left = updraft + heights[one] - stepped[one]
        if left >= 0:
            moves[LETTERS[one]] = (tuple(stepped), left, may_freeze)
        for other in aloft:
            if may_freeze and one < other:
                frozen = list(heights)
                frozen[one], frozen[other] = heights[one] + heights[other], None
                moves[f"{LETTERS[one]}+{LETTERS[other]}"] = (tuple(frozen), updraft, False)
    return moves


def is_won(state):
    return all(height in (None, 1) for height in state[0])


def is_stalled(state):
    return not is_won(state) and all("+" in move for move in legal_moves(state))


@functools.cache
def fewest_moves(state):
    if is_won(state):
        return 0
    return 1 + min(map(fewest_moves, legal_moves(state).values()), default=float("inf"))


@functools.cache
def longest_game(state):
    games = ((move,) + longest_game(after) for move, after in legal_moves(state).items())
    return max(games, key=len, default=())


def random_game(state, rng):
    moves = []
    while choices := legal_moves(state):
        moves.append(rng.choice(sorted(choices)))
        state = choices[moves[-1]]
    return moves


def read_puzzle(page):
    """Returns the state that the picture shows, which the line of totals has to agree with."""
    stones, updraft = page.picture()
    assert "".join(stone.letter for stone in stones) == LETTERS[: len(stones)], stones
    assert all(a.y <= b.y for a in stones for b in stones if a.height > b.height), stones
    heights = tuple(stone.height for stone in stones)
    sum_line = f"{' + '.join(map(str, heights))} + updraft {updraft} = {sum(heights) + updraft}"
    assert page.written(r"(.*), now and after every move\.")[1] == sum_line
    return heights, updraft, True


def check_game(seed, start, moves):
    """Plays a game that goes on until no move is left, and returns whether it was won."""
    states = [start]
    for move in moves:
        states.append(legal_moves(states[-1])[move])
    code, page = run(seed, *moves)
    assert code == 0, (seed, moves)
    assert read_puzzle(page) == start, (seed, moves)
    ending = "All landed in" if is_won(states[-1]) else "Stalled for good after"
    page.written(rf"{ending} {len(moves)} moves?\b.*")
    lines = sum(2 if "+" in move else 1 for move in moves)
    assert sum(len(points) == 2 for points in page.outlines("pencil firm")) == lines, (seed, moves)
    assert not page.outlines("red firm"), (seed, moves)
    assert len(page.outlines("pencil stall")) == sum(map(is_stalled, states)), (seed, moves)
    return is_won(states[-1])


def check_storm(seed):
    code, page = run(seed, "--solve")
    assert code == 0, seed
    heights, updraft, _ = start = read_puzzle(page)
    assert fewest_moves((heights, updraft, False)) == float("inf"), seed

    route = re.findall(r"\w\+\w|\w", page.written(r"Shortest win, \d+ moves: (.*)")[1])
    assert len(route) == fewest_moves(start), seed
    assert check_game(seed, start, route), seed
    check_game(seed, start, longest_game(start))
    check_game(seed, start, random_game(start, random.Random(seed)))
    fewest_moves.cache_clear()
    longest_game.cache_clear()


if __name__ == "__main__":
    for seed in [*range(30), -(2**63), 2**63 - 1]:
        check_storm(seed)
