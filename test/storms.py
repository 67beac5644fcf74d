#!/usr/bin/env python3
"""Has the referee check the built program, $PROGRAM, on many storms and many games of each."""
from concurrent.futures import ProcessPoolExecutor

from games import RARE_GAMES
from model import Storm
from referee import check_storm

SEEDS = [*range(30), -(2**63), 2**63 - 1]

# Some game has to meet each of these, or the referee's checks could pass without being tried.
SITUATIONS = {
    *(
        f"{what} {where}"
        for what in ("ends", "stall", "unpaid climb")
        for where in ("in strip 1", "at move 15", "at move 16", "where strips meet", "in strip 2")
    ),
    *(f"ring around {stones}" for stones in (1, 2, 3, 4)),
    *("ends at the start", "unpaid climb at the start", "stall in strip 3"),
    *("rescued stall in strip 1", "rescued stall where strips meet"),
    *("refused move", "refused climb in a stall"),
    *("lost by a freeze", "lost by a step", "lost at once", "just lost", "lost earlier"),
    *("winnable", "winnable in a stall", "won in the fewest", "won in more"),
    *("home at move 15", "home at move 16", "home in strip 2"),
    *("home with ice", "home without ice", "home from a stall"),
    *("doomed with ice", "doomed without ice", "alive with ice", "alive without ice"),
}

if __name__ == "__main__":
    storms = [Storm(seed) for seed in {*SEEDS, *dict(RARE_GAMES)}]
    with ProcessPoolExecutor(4) as pool:
        met = set().union(*pool.map(check_storm, storms))
    assert SITUATIONS <= met, f"no game had {SITUATIONS - met}"
