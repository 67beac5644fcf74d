#!/usr/bin/env python3
"""Has the referee check the built program, $PROGRAM, on storms whose updraft the player chose."""
from concurrent.futures import ProcessPoolExecutor

from model import Storm, can_be_won
from referee import check_puzzle, check_storm, run

# Games are played on these.
PLAYED = [
    Storm(9, 21),
    Storm(11, 1),  # This is the dealt one.
    Storm(12, 40),
    Storm(5, 20),  # A win can open with the freeze.
    Storm(30, 9),  # It can't be won with any less.
    Storm(28, 0),  # Its shortest win takes 32 moves.
    Storm(1152, 0),  # Its shortest win takes 52 moves.
    Storm(1469, 40),  # Its shortest win takes 10 moves, and opens with the freeze.
    Storm(-(2**63), 20),  # Its number is the longest.
]

# These are tried with every updraft.
SEEDS = [5, 12, 30]


def check_updraft(storm):
    """An updraft is refused just when it wouldn't make a puzzle. Returns the flaw, if any."""
    heights, updraft, _ = start = storm.start()
    if can_be_won(start) and not can_be_won((heights, updraft, False)):
        check_puzzle(storm)
        return None

    flaw = "doesn't need its freeze" if can_be_won(start) else "can't be won"
    code, page, [line] = run(storm)
    assert code == 2 and page is None and f"storm {storm.seed} {flaw}" in line, storm
    return flaw


if __name__ == "__main__":
    storms = [Storm(seed, updraft) for seed in SEEDS for updraft in range(41)]
    with ProcessPoolExecutor(4) as pool:
        list(pool.map(check_storm, PLAYED))
        flaws = set(pool.map(check_updraft, storms))
    assert flaws == {None, "can't be won", "doesn't need its freeze"}, flaws
