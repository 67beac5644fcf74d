"""Chooses the games that the referee plays."""
from graph_checks import WIDE_COLUMNS
from model import (
    LETTERS, Game, Storm, aloft, fewest_moves, is_stalled, is_won, legal_moves, longest_game,
    states_of, typed_game, way_home,
)
from notebook import COLUMNS

# Each run deals its storm again, so the ones that are played many times are quick to deal.
MUCH_PLAYED = {2, 4, 5, 7, 9, 10, 11, 12, 13, 17, 20, 21, 23, 25, 26, 27, 28}

# Games that chance seldom finds. The last move may be one that's refused.
HAND_PICKED = [
    # Two labels want the same place.
    (Storm(22), "ACADDDDB A+C"),
    # A height wants a place that's just below the total, on the scale, or on the total.
    (Storm(42), "CBCCCBCBBCCCC A+C BBBBBBBBBBBBA"),
    (Storm(230), "ABAABABABABAAABAAAAAABAABBA B+C BB"),
    (Storm(393), "CBBCBCBBBBBBBCCCCCCCCCCCCACC A+C"),
    # Two captions want the same place.
    (Storm(64), "A A+C B"),
    # It stalls in a third strip.
    (Storm(236), "ABBBCCCACAABAACCCCCCCAABBCACCCCCCAAACC A+C AABBAAAAAAAAAAAAAAAAAA"),
    # It stalls at move 30, and the freeze rescues it.
    (Storm(258), "DBDAAABADBDBBBBAACCBBACBCBCBDD C+D CCCCCC"),
    # It stalls with four stones aloft.
    (Storm(343), "DADD A+D"),
    # The 13 wants a place to the left of the 26 before it, and the caption one off the strip.
    (Storm(42), "BBCCBCCCBCCBCBCCCBBBBAABBBBBB"),
    # Three letters want the same place, at the far edge.
    (Storm(155), "DACCCDADCDDADCAB"),
    # Its way home takes 44 moves.
    (Storm(6), "B B+D B AA BBB CCC"),
    # A dotted or a dashed line is where the caption would go.
    (Storm(1147), "CC B"),
    (Storm(7096), "BBBB C"),
    (Storm(12, 40), "AAA B"),
    (Storm(591), "C A"),
    # A name or a letter is beside another stone's dot.
    (Storm(319), "A B C"),
    (Storm(316), "A D"),
    (Storm(371056), "D A"),
    # Another stone is as near to the caption as the one that can't climb.
    (Storm(9), "CA"),
    (Storm(178), "C AA B"),
    # A stall's caption wants the place below the next ring.
    (Storm(40), "A CC AA CCC AA CCCC A+B C"),
    # A ring and a snowflake are where the total would go.
    (Storm(37), "AA BB A BBBBB A BB B+C"),
    (Storm(8324, 40), "CADADDDDCCCCCDBCCDDCBCAAACCBC A+B"),
    # The way home starts in a tall stall.
    (Storm(227), "C"),
]


def situations(game):
    """Names what's special about a game, so that the rare cases can be sought out and counted."""
    found = {f"ends {place(len(game.moves))}"}
    for turn, (caption, heights) in game.rings().items():
        kind = "unpaid climb" if caption != "stalled" else "stall"
        kind = "rescued stall" if turn < len(game.moves) else kind
        found |= {f"{kind} {place(turn)}", f"ring around {len(heights)}"}
    if game.refused:
        kind = "climb" if game.refused in aloft(game.end) else "move"
        found.add(f"refused {kind}" + " in a stall" * is_stalled(game.end))
    if fatal := game.fatal_move():
        found.add("lost by a freeze" if "+" in game.moves[fatal - 1] else "lost by a step")
        found.add({1: "lost at once", len(game.moves): "just lost"}.get(fatal, "lost earlier"))
    elif is_won(game.end):
        found.add("won in " + {0: "the fewest"}.get(game.extra_moves(), "more"))
    elif game.moves:
        found.add("winnable" + " in a stall" * is_stalled(game.end))
    if not is_won(game.end):
        home = game.states[game.kept()]
        found.add(f"home {place(fewest_moves(home))}")
        found.add("home " + ("with ice" if home[2] else "without ice"))
        found |= {"home from a stall"} if is_stalled(home) else set()
    if game.moves and not game.refused and legal_moves(game.end) and not is_stalled(game.end):
        ice = "with ice" if game.end[2] else "without ice"
        found.add(f"doomed {ice}" if fatal else f"alive {ice}")
    return found


def place(turn):
    if turn in (WIDE_COLUMNS, WIDE_COLUMNS + 1):
        return f"at move {turn}"
    if turn % COLUMNS == 0:
        return "where strips meet" if turn else "at the start"
    return f"in strip {turn // COLUMNS + 1}"


def random_moves(state, rng):
    """Plays until no move is left, and puts off the freeze for a while so that games get long."""
    moves, patience = [], rng.randrange(40)
    while choices := legal_moves(state):
        steps = [move for move in choices if "+" not in move]
        moves.append(rng.choice(steps if steps and len(moves) < patience else list(choices)))
        state = choices[moves[-1]]
    return moves


def varied_games(start, rng):
    """Tries many games, whole and cut short, and yields those that meet a new situation."""
    met = set()
    for _ in range(40):
        moves = random_moves(start, rng)
        for length, state in enumerate(states_of(start, moves)):
            is_edge = length in (0, WIDE_COLUMNS, WIDE_COLUMNS + 1, COLUMNS, len(moves))
            if not is_edge and rng.random() > 0.2:
                continue
            legal = legal_moves(state)
            illegal = [move for move in [*LETTERS, "A+B"] if move not in legal]
            for refused in [None, *illegal]:
                game = Game(start, moves[:length], refused)
                if not situations(game) <= met:
                    met |= situations(game)
                    yield game


# Some game has to meet each of these, or the referee's checks could pass without being tried.
SITUATIONS = {
    *(
        f"{what} {where}"
        for what in ("ends", "stall", "unpaid climb")
        for where in ("in strip 1", "at move 15", "at move 16", "where strips meet", "in strip 2")
    ),
    *(f"ring around {stones}" for stones in (1, 2, 3, 4)),
    *("ends at the start", "unpaid climb at the start", "stall in strip 3"),
    *("rescued stall in strip 1", "rescued stall where strips meet"),
    *("refused move", "refused climb in a stall"),
    *("lost by a freeze", "lost by a step", "lost at once", "just lost", "lost earlier"),
    *("winnable", "winnable in a stall", "won in the fewest", "won in more"),
    *("home at move 15", "home at move 16", "home in strip 2"),
    *("home with ice", "home without ice", "home from a stall"),
    *("doomed with ice", "doomed without ice", "alive with ice", "alive without ice"),
}


def hand_picked(storm):
    return [typed_game(storm.start(), typed) for picked, typed in HAND_PICKED if picked == storm]


def found_games(storm, rng):
    """The shortest win, the longest game, a random one, and more if the storm is much played."""
    start = storm.start()
    whole_games = [way_home(start), longest_game(start), random_moves(start, rng)]
    games = [Game(start, moves) for moves in whole_games]
    if storm.seed in MUCH_PLAYED:
        games += varied_games(start, rng)
    return games
