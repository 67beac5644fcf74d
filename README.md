# The Hailstone Notebook

A solitaire of numbered hailstones that share one updraft. Give it a seed, and it writes up a storm
as a page of laboratory notes, in SVG. Add your moves, and it pencils their zigzags. Ask the solver,
and a shortest win appears in red.

## The game
On each turn, pick a stone. An even one falls to half its height, and gives the difference to the
updraft. An odd one rises to triple plus one, if the updraft can pay. A stone lands at 1, and you
have to land them all. Once in a game, you may instead freeze two stones that are aloft into one,
adding their heights.

## Playing
`stet build` makes the program, as tmp/main. Open page.svg in a browser, and reload it as you go.

    tmp/main 11 --out page.svg                     # deal storm 11: A 8, B 17, C 28, updraft 1
    tmp/main 11 AAA CC --out page.svg              # move A three times, and then C twice
    tmp/main 11 AAA CCCCCC --out page.svg          # this stalls, and the stall is circled
    tmp/main 11 A B+C AA --solve --out page.svg    # freeze B to C, lose, and learn where

The seed is any 64-bit integer. A letter moves that stone, and `B+C` freezes two, which go on under
the earlier letter. Capitals, spaces and commas make no difference. Without `--out`, the page is
printed. How the game stands goes to standard error, so you can play in the terminal too.

It exits with 1 if a move was refused (the page then shows the game up to that move, and why), with
2 if the command line can't be read, and with 3 if the page can't be written.

## What's proved
- A move is accepted exactly when the rules allow it, and does what they say. A landed stone stays
  down, and there's only one freeze. (src/rules.stet)
- The heights plus the updraft make the same total after every move, and the updraft is never
  negative. (src/rules.stet, src/game.stet)
- The solver's route wins when it's played by those same rules, and no route wins in fewer moves.
  (src/solver.stet)
- Every puzzle that's dealt can be won, and every way to win it uses the freeze. (src/puzzle.stet)
- The record of a game has your moves in order, and stops early only at an illegal one. It counts as
  won only when no stone is aloft, and as lost only when no move is left. (src/game.stet)

## What's only tested
- That dealing and solving finish, and that a seed keeps its puzzle. Of 3,000 seeds, half took under
  5 ms, and the slowest took about a second.
- Reading and writing moves, and everything on the page: that it shows the puzzle that was dealt and
  the game that was recorded, circles the stalls, and shows the solver's route only if you ask.

test/referee.py reads puzzles and routes off the built program's pages, and checks them against a
second version of the game.
