#!/usr/bin/env python3
"""Has the referee check the built program, $PROGRAM, on games whose labels are crowded."""
from concurrent.futures import ProcessPoolExecutor

from model import Storm, typed_game
from referee import check_game, check_hinted_game, check_puzzle

GAMES = [
    # A dotted or a dashed line is where the caption would go.
    (Storm(1147), "CC B"),
    (Storm(7096), "BBBB C"),
    (Storm(12, 40), "AAA B"),
    (Storm(591), "C A"),
    # A name or a letter is beside another stone's dot.
    (Storm(319), "A B C"),
    (Storm(316), "A D"),
    (Storm(371056), "D A"),
    # Another stone is as near to the caption as the one that can't climb.
    (Storm(9), "CA"),
    (Storm(178), "C AA B"),
    # A stall's caption wants the place below the next ring.
    (Storm(40), "A CC AA CCC AA CCCC A+B C"),
    # A ring and a snowflake are where the total would go.
    (Storm(37), "AA BB A BBBBB A BB B+C"),
    (Storm(8324, 40), "CADADDDDCCCCCDBCCDDCBCAAACCBC A+B"),
    # The way home starts in a tall stall.
    (Storm(227), "C"),
]


def check(storm, typed):
    """Looks at the solver's graph, the player's and the way home."""
    try:
        start, _, inked = check_puzzle(storm)
        game = typed_game(start, typed)
        check_game(storm, game, inked)
        check_hinted_game(storm, game, 4)
    except Exception as error:
        raise AssertionError(f"in {storm}, with the moves '{typed}'") from error


if __name__ == "__main__":
    with ProcessPoolExecutor(4) as pool:
        list(pool.map(check, *zip(*GAMES)))
