"""A second version of the game, with its own solver, written from SPEC.md and not from the program.

A state is the stones' heights, the updraft, and whether the freeze is still in hand.
"""
import functools
import math
import re
from pathlib import Path
from typing import NamedTuple

LETTERS = "ABCD"

# What each seed dealt when it was first published, which no later change may alter.
DEALS = Path(__file__).with_name("deals.txt").read_text().splitlines()


class Storm(NamedTuple):
    """A seed, and the updraft that the player chose, if any."""

    seed: int
    updraft: int | None = None

    def arguments(self):
        return [self.seed] if self.updraft is None else [self.seed, "--updraft", self.updraft]

    def dealt(self):
        [line] = [line for line in DEALS if line.startswith(f"Storm {self.seed}:")]
        *heights, updraft = map(int, re.findall(r"\d+", line.split(":")[1]))
        return tuple(heights), updraft, True

    def start(self):
        heights, updraft, _ = self.dealt()
        return heights, updraft if self.updraft is None else self.updraft, True


def parse(moves):
    return re.findall(r"\w\+\w|\w", moves)


def legal_moves(state):
    """Maps each legal move to the state after it. A stone that's frozen away is None."""
    heights, updraft, may_freeze = state
    in_play = [stone for stone, height in enumerate(heights) if height not in (None, 1)]
    moves = {}
    for one in in_play:
        stepped = list(heights)
        stepped[one] = 3 * heights[one] + 1 if heights[one] % 2 else heights[one] // 2
        left = updraft + heights[one] - stepped[one]
        if left >= 0:
            moves[LETTERS[one]] = (tuple(stepped), left, may_freeze)
        for other in in_play:
            if may_freeze and one < other:
                frozen = list(heights)
                frozen[one], frozen[other] = heights[one] + heights[other], None
                moves[f"{LETTERS[one]}+{LETTERS[other]}"] = (tuple(frozen), updraft, False)
    return moves


def states_of(start, moves):
    states = [start]
    for move in moves:
        states.append(legal_moves(states[-1])[move])
    return states


def aloft(state):
    """Maps the letter of each stone that's in play to its height."""
    return {letter: height for letter, height in zip(LETTERS, state[0]) if height not in (None, 1)}


def is_won(state):
    return all(height in (None, 1) for height in state[0])


def is_stalled(state):
    return not is_won(state) and all("+" in move for move in legal_moves(state))


def peak(height):
    """The highest that a stone would go if the updraft never ran out."""
    return 1 if height == 1 else max(height, peak(3 * height + 1 if height % 2 else height // 2))


@functools.cache
def fewest_moves(state):
    if is_won(state):
        return 0
    return 1 + min(map(fewest_moves, legal_moves(state).values()), default=math.inf)


def can_be_won(state):
    return fewest_moves(state) < math.inf


def way_home(state):
    """The first of the shortest wins. They're compared move by move, in the order A, A+B, A+C, A+D,
    B, B+C, B+D, C, C+D, D, which is how moves sort as strings.
    """
    if is_won(state):
        return []
    choices = legal_moves(state)
    move = min(choices, key=lambda move: (fewest_moves(choices[move]), move))
    return [move, *way_home(choices[move])]


@functools.cache
def longest_game(state):
    games = ((move,) + longest_game(after) for move, after in legal_moves(state).items())
    return max(games, key=len, default=())


class Game:
    """Some legal moves, and then perhaps one that has to be refused."""

    def __init__(self, start, moves, refused=None):
        self.states, self.moves, self.refused = states_of(start, moves), list(moves), refused
        self.start, self.end = start, self.states[-1]
        self.typed = self.moves + [refused] * bool(refused)

    def rings(self):
        """Maps each turn that should be circled to its caption and the heights in the ring."""
        rings = {}
        if height := aloft(self.end).get(self.refused):
            rings[len(self.moves)] = (f"{self.refused} needs {3 * height + 1 - height}", [height])
        for turn, state in enumerate(self.states):
            if is_stalled(state):
                rings[turn] = ("stalled", list(aloft(state).values()))
        return rings

    def fatal_move(self):
        """The number of the first move after which no win was left, or None."""
        return next((turn for turn, state in enumerate(self.states) if not can_be_won(state)), None)

    def kept(self):
        """How many of the moves come before a hint's start."""
        return self.fatal_move() - 1 if self.fatal_move() else len(self.moves)

    def extra_moves(self):
        return len(self.moves) - fewest_moves(self.start)


def typed_game(start, typed):
    """The last move may be one that's refused."""
    *moves, last = parse(typed)
    is_legal = last in legal_moves(states_of(start, moves)[-1])
    return Game(start, [*moves, last]) if is_legal else Game(start, moves, last)
