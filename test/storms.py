#!/usr/bin/env python3
"""Has the referee check the built program, $PROGRAM, on many storms and many games of each."""
from concurrent.futures import ProcessPoolExecutor

from games import HAND_PICKED, SITUATIONS
from model import Storm
from referee import check_storm

SEEDS = [*range(30), -(2**63), 2**63 - 1]

if __name__ == "__main__":
    storms = {*map(Storm, SEEDS), *(storm for storm, _ in HAND_PICKED)}
    with ProcessPoolExecutor(4) as pool:
        met = set().union(*pool.map(check_storm, storms))
    assert SITUATIONS <= met, f"no game had {SITUATIONS - met}"
