"""The words that the page and the terminal should have, spelled out apart from the program's."""
import itertools
import re

from model import LETTERS, Game, aloft, fewest_moves, is_stalled, is_won, legal_moves, way_home

# The blue ink that says nothing about a storm. It's spelled out so that no hint can pass as it.
METHOD = (
    "Method 1. Pick a stone. If it is even, it falls to half its height and gives the difference "
    "to the updraft. 2. If it is odd, it rises to triple plus one, if the updraft can pay. "
    "3. A stone lands at 1. Land them all. 4. Once only, freeze two stones that are aloft into "
    "one, adding their heights. This storm needs it. 5. Write A to move stone A, and A+C to "
    "freeze A and C. The pair keeps the earlier letter."
)

ASIDES = {
    "Barometer falling. Tea likewise.",
    "Must stop keeping specimens in my coat pocket.",
    "Does every stone come down in the end? Ask Collatz.",
    "Umbrella lost in the line of duty.",
    "The greenhouse has been warned.",
    "Cut one open: rings, like an onion. One for each climb.",
    "Assistant ate specimen E. In a drink.",
    "Thunder at ten past four. Dog resigned.",
    "The sky keeps better books than the bursar.",
    "Pea, marble, walnut, egg. Why are all our units lunch?",
    "Kite returned without comment.",
    "Ink froze twice. Only one freeze is allowed.",
}


def count_moves(count):
    return f"{count} move" + "s" * (count != 1)


def spelled(moves):
    """A run of steps by one stone is one word."""
    return " ".join("".join(run) for _, run in itertools.groupby(moves))


def position(state):
    heights, updraft, _ = state
    stones = [f"{letter} {'landed' if h == 1 else h}, " for letter, h in zip(LETTERS, heights) if h]
    return f"{''.join(stones)}updraft {updraft}."


def dealt_notes(storm):
    """What has to be said if a storm doesn't start as it was dealt."""
    return [f"dealt with updraft {storm.dealt()[1]}"] * (storm.start() != storm.dealt())


def first_line(storm):
    title = " ".join([f"Storm {storm.seed}", *(f"({note})" for note in dealt_notes(storm))])
    return f"{title}: {position(storm.start())}"


def report(game):
    """How the game stands, in the words that go below its graph."""
    count = count_moves(len(game.moves))
    if is_won(game.end):
        return f"All landed in {count}."
    if not legal_moves(game.end):
        return f"Stalled for good after {count}: {position(game.end)}"
    if is_stalled(game.end):
        return f"Stalled after {count}: {position(game.end)} Only the freeze is left."
    return f"After {count}: {position(game.end)}"


def refusal(game):
    """Gives a pattern for the line about the refused move."""
    why = "there is no stone .|. has landed|. is frozen into another stone|the freeze is spent"
    if height := aloft(game.end).get(game.refused):
        why = f"the climb costs {3 * height + 1 - height}, and the updraft has {game.end[1]}"
    return rf"Move {len(game.typed)} \({re.escape(game.refused)}\) is refused: ({why})\."


def pencil_remark(game):
    """It depends only on what the player can see, and never on whether a win is left."""
    if game.refused:
        is_unpaid = game.refused in aloft(game.end)
        return "The updraft gives no credit." if is_unpaid else "Not even weather may do that."
    if not game.moves:
        return "Pencil sharpened. Each fall is three squares down."
    if is_won(game.end):
        return "All down! Sweep the yard."
    if not legal_moves(game.end):
        return "Still up there, for all I know. Rub out and try again."
    if is_stalled(game.end):
        return "Dead calm. It is the freeze or nothing."
    may_freeze = game.end[2]
    return "Freeze still in hand. Patience." if may_freeze else "No more ice. Arithmetic from here."


def hint_lines(game):
    """All the lines of a hint, of which each level gives one more."""
    if is_won(game.end):
        count, fewest = count_moves(len(game.moves)), fewest_moves(game.start)
        return [f"Hint: you won in {count}, and the shortest win takes {fewest}."]

    kept = game.kept()
    start = game.states[kept]
    home = Game(start, way_home(start))
    count = count_moves(len(home.moves))
    first = f"Hint: it can be won from here in {count}."
    if fatal := game.fatal_move():
        advice = f"Keep {spelled(game.moves[:kept])}" if kept else "Start again"
        first = f"Hint: move {fatal} lost it. {advice}, and it can be won from there in {count}."
    freeze = "The freeze is spent."
    if not any("+" in move for move in game.moves[:kept]):
        [(state, move)] = [turn for turn in zip(home.states, home.moves) if "+" in turn[1]]
        freeze = "Freeze {} to {}.".format(*(f"{s} at {aloft(state)[s]}" for s in move.split("+")))
    return [first, f"Next: {home.moves[0]}.", freeze, f"Way home: {spelled(home.moves)}"]


def verdict(game):
    if not game.moves:
        return "There is no shorter way. I have looked."
    if fatal := game.fatal_move():
        return f"Your move {fatal} is where it was lost."
    if not is_won(game.end):
        return "Your storm can still be won from where it stands."
    if extra := game.extra_moves():
        return f"Yours took {count_moves(extra)} more. The scenic route."
    return "Yours is as short as mine. Publish!"
