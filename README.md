# The Hailstone Notebook

This is a solitaire of numbered hailstones that share one updraft, and you play it from the command
line. Give the program a seed, and it deals a storm and writes it up as a page of laboratory notes,
in SVG. Add your moves, and it pencils their zigzags on the page. If you get stuck, it can give you
a hint or show you a shortest win, in red.

## The game
A few stones hang in a cloud, each at its own height. On each turn, you pick one. An even stone
falls to half its height, and gives the difference to the updraft. An odd stone rises to triple plus
one, if the updraft can pay for the climb. A stone lands at 1, and you win by landing them all.

Once in a game, you may instead freeze two stones that are aloft into one, adding their heights.
That counts as a move, and no storm can be won without it. If stones are aloft and none can fall or
rise, the cloud has stalled, and only an unspent freeze may still rescue it.

## Playing a storm
Run `stet build` to make the program, as tmp/main. Then deal a storm by giving it a seed, which can
be any signed 64-bit integer.

    $ tmp/main 11 --out page.svg
    Storm 11: A 8, B 17, C 28, updraft 1.

Open page.svg in a browser, and reload it as you go. The program remembers nothing between runs, so
give it all of your moves each time. A letter moves that stone. Here A falls three times and lands,
and then C falls twice.

    $ tmp/main 11 AAA CC --out page.svg
    Storm 11: A 8, B 17, C 28, updraft 1.
    After 5 moves: A landed, B 17, C 7, updraft 29.

B's climb would cost 35, which is more than the updraft has. But 17 and 7 make 24, so this is a good
time for the freeze. `B+C` freezes those two, and the pair goes on under the earlier letter.

    $ tmp/main 11 AAA CC B+C --out page.svg
    Storm 11: A 8, B 17, C 28, updraft 1.
    After 6 moves: A landed, B 24, updraft 29.

From 24, B takes ten more moves to land, and that wins the game.

    $ tmp/main 11 AAA CC B+C BBBBBBBBBB --out page.svg
    Storm 11: A 8, B 17, C 28, updraft 1.
    All landed in 16 moves.

Capitals, spaces and commas make no difference to your moves. The lines above go to standard error,
so you can play in the terminal alone. Without `--out`, the page goes to standard output.

If a move is refused, the page shows the game up to that move and says why, and the program exits
with 1. If the command line can't be read, or an option's value is missing or can't be used, it says
why, writes no page and exits with 2. It exits with 3 if the page can't be written.

### Getting help
`--hint LEVEL` helps from where you stand or, if your game is lost, from just before the move that
lost it. Each of its four levels adds a line, in the terminal and on the page. Level 1 says how many
moves it takes to win from there, and level 2 gives the next move. Level 3 says which two stones to
freeze and at what heights, or that the freeze is spent. Level 4 gives the whole way home, and draws
it as a graph.

    $ tmp/main 11 A B+C AA --hint 4 --out page.svg
    Storm 11: A 8, B 17, C 28, updraft 1.
    Stalled for good after 4 moves: A landed, B 45, updraft 8.
    Hint: move 2 lost it. Keep A, and it can be won from there in 15 moves.
    Next: A.
    Freeze B at 17 to C at 7.
    Way home: AA CC B+C BBBBBBBBBB

`--solve` shows a shortest win from the storm's start, whatever you have played. The margin then
says whether your game can still be won, which move lost it, or how much longer your win was.

### Choosing the updraft
`--updraft N` starts the seed's stones with an updraft of N, a whole number from 0 to 40, and
everything else goes by that. If it isn't the dealt one, the page and the terminal say so.

    $ tmp/main 9 CA --updraft 21 --out page.svg
    Storm 9 (dealt with updraft 5): A 17, B 37, C 28, updraft 21.
    After 2 moves: A 52, B 37, C 14, updraft 0.

The storm has to stay a puzzle. So an updraft is refused if it's too weak for any win (8 or less in
storm 30), or so strong that the freeze isn't needed (7 or more in storm 11).

### Reading a crowded graph
Where stones are close together, a label may not be right by its mark.
- A stone's name or letter can be off the level of its dot, but they stay in order of height. A
  light line joins one to its own dot if it would otherwise mislead.
- A ring can take in a neighboring stone, and its caption can be beside it or beyond another line.
  So go by the caption's letter, as in "A needs 35".
- A height can be on any side of its dot, but heights read from left to right in the order of the
  moves. A height or a letter can hide a little of a ring, or of a dotted or dashed line.
- Rarely, there's no clear paper close by. In 3 of 7,311 random games, a height or a caption was
  about two squares from its mark.

## What's proved
The game keeps to its rules (src/rules.stet, src/game.stet).
- A move is accepted exactly when the rules allow it, and does what they say. A landed stone stays
  down, and there's only one freeze. The reason for refusing a move is true.
- The heights plus the updraft always make the same total, and the updraft is never negative.
- Moves are played in order, and play stops early only at an illegal one.
- A game counts as won when no stone is aloft, as stalled when only the freeze is left, and as
  stalled for good when no move is left.

Every storm is a fair puzzle (src/puzzle.stet, src/main.stet).
- You play the seed's own stones, and start with exactly the updraft that you chose, or else the
  dealt one.
- Every storm that you're given can be won, and only by using the freeze.
- If you're told that an updraft leaves no way to win, or no need to freeze, that's true.
- A dealt storm is within the limits that NOTES.md gives for its stones, its updraft and the length
  of its shortest win.
- With the dealt updraft, no win begins with the freeze, and at least one shortest win has a climb.
  Neither need hold with another updraft.

The solver is right (src/solver.stet, src/verdict.stet, src/page.stet).
- Its route wins your storm, by the rules that you play by, and no route wins in fewer moves.
- Its verdict on your game, in the margin, is right. If it says that you can still win, you can. If
  it blames a move, you could have won just before that move, and never since. If you won, it counts
  your extra moves exactly.

Hints are true, and hold only what you asked for (src/hint.stet, src/page.stet, src/main.stet).
- A hint starts at the last turn from which your game could be won. You can win from there in the
  number of moves that it gives, and in no fewer.
- The way home is such a win. The next move and the freeze, at any level, come from it.
- If you play a hint's next move from its start, the next hint counts one move fewer, until you win.
- If you've won, a hint has the right length for the shortest win.
- You get a hint only with `--hint`, and then just one, at the level that you asked for. It holds
  the next move only from level 2, the freeze from level 3, and the way home at level 4.
- Without `--solve`, the solver is used only to deal the storm, to check your updraft and to work
  out that hint. That the page and the terminal give nothing else away is only tested.

The proofs cover what the program works out. They don't cover reading your command line, or putting
the answers into words and pictures. Nor do they say that the program finishes, or never crashes.

## What's only tested
- Dealing and solving finish. Most storms are dealt in a few milliseconds, and the slowest take
  about 3 seconds.
- A seed keeps its puzzle. test/deals.txt pins 54 of them.
- The moves that are played are the ones that you typed, and they're written back correctly.
- `--updraft` takes 0 to 40, and choosing the dealt one changes nothing.
- A hint or the solver's route appears whenever you ask for it. Among equally short ways home, a
  hint takes the first.
- With the dealt updraft, the shortest win that the solver shows has a climb.
- The words and the drawing are true to the game, and the labels are clear of each other. For this,
  a referee with its own version of the game reads the built program's pages, as a player would.

No test judges how a page looks, such as whether a letter's strokes resemble that letter.

## Working on it
SPEC.md is the owner's brief, and NOTES.md has the finer rules. A change has to pass
`stet prove --thorough`, and then `stet test --thorough --scripts`.

The command is in src/main.stet, and src/page.stet lays out the page. src/graph.stet puts a graph
together from the layers in src/graph/. Each module's tests are beside it.

The referee is test/referee.py, which the scripts test/storms.py and test/updrafts.py run. To have
it check a game that once went wrong, add the game to `HAND_PICKED` in test/games.py. If the storm
is new, add its first line to test/deals.txt too.
