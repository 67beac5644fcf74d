# The Hailstone Notebook

A solitaire of numbered hailstones that share one updraft. Give it a seed, and it writes up a storm
as a page of laboratory notes, in SVG. Add your moves, and it pencils their zigzags. Ask for a hint,
or ask the solver for a shortest win, and it appears in red.

## The game
On each turn, pick a stone. An even one falls to half its height, and gives the difference to the
updraft. An odd one rises to triple plus one, if the updraft can pay. A stone lands at 1, and you
have to land them all. Once in a game, you may instead freeze two stones that are aloft into one,
adding their heights.

## Playing
`stet build` makes the program, as tmp/main. Open page.svg in a browser, and reload it as you go.

    tmp/main 11 --out page.svg                     # deal storm 11: A 8, B 17, C 28, updraft 1
    tmp/main 11 AAA CC --out page.svg              # move A three times, and then C twice
    tmp/main 11 AAA CCCCCC --out page.svg          # this stalls, and the stall is circled
    tmp/main 11 AAA CCCCCC --hint 2 --out page.svg # can it still be won, and what's the next move?
    tmp/main 11 A B+C AA --solve --out page.svg    # freeze B to C, lose, and learn where
    tmp/main 9 CA --updraft 21 --out page.svg      # play storm 9 with more wind than it was dealt

The seed is any signed 64-bit integer. A letter moves that stone, and `B+C` freezes two, which go on
under the earlier letter. Capitals, spaces and commas make no difference. Without `--out`, the page
is printed. How the game stands goes to standard error, so you can play in the terminal too.

`--hint LEVEL` helps from where you stand or, if your game is lost, from just before the move that
lost it. Each level adds a line, in the terminal and on the page:

1. whether it can be won, and in how many moves
2. the next move
3. which two stones to freeze, and at what heights
4. the whole way home, which is also drawn as a graph

`--updraft N` starts the seed's stones with an updraft of N, from 0 to 40, and everything else goes
by that. If it isn't the dealt one, the page and the terminal's first line say so:

    Storm 9 (dealt with updraft 5): A 17, B 37, C 28, updraft 21.

The storm has to stay a puzzle. So an updraft is refused if it's too weak for any win (8 or less in
storm 30), or so strong that the freeze isn't needed (7 or more in storm 11).

It exits with 1 if a move was refused (the page then shows the game up to that move, and why), with
2 if the command line can't be read or the updraft can't be used, and with 3 if the page can't be
written.

## Crowded labels
No line or mark runs through a caption, a stone's name or the total, and an unpaid climb's caption
names its stone, as in "A needs 35". But crowding can still do these things to a label:
- A name or an end letter can be off the level of its dot, though they stay in order of height. If
  it's nearer another stone's level than its own, by more than 4 pixels, a light line joins it to
  its own dot (`319 A B C`). Otherwise go by the order. Stones at the same height share one dot.
- A caption can be beside or above its ring, or beyond another stone's line, and can be written
  smaller. The ring itself may take in a neighbor, so go by the caption's letter.
- The total can be further to the left along its dashed line.
- A height can be on any side of its dot, and has no line to it. Heights still read from left to
  right in the order of the moves.
- A height or an end letter can hide a little of a ring, or of a dotted or dashed line.
- Rarely, there's no clear paper close by. Of 7,311 random games, two had a height 20 pixels or more
  from its dot, and one had a caption 28 pixels from its ring. A square of the paper is 12.

## What's proved
The game (src/rules.stet, src/game.stet):
- A move is accepted exactly when the rules allow it, and does what they say. A landed stone stays
  down, and there's only one freeze. The reason for refusing a move is true.
- The heights plus the updraft always make the same total, and the updraft is never negative.
- Moves are played in order, and play stops early only at an illegal one.
- A game counts as won when no stone is aloft, as stalled when only the freeze is left, and as
  stalled for good when no move is left.

The storm (src/puzzle.stet, src/main.stet):
- You play the seed's own stones, and start with exactly the updraft that you chose, or else the
  dealt one.
- Every storm that you're given can be won, and only by using the freeze.
- If you're told that an updraft leaves no way to win, or no need to freeze, that's true.
- A storm is dealt with three or four stones at different heights from 3 to 60, and an updraft of at
  most 20.
- With the dealt updraft, no win begins with the freeze, and the shortest wins take 12 to 30 moves.
  At least one of them has a climb. None of this need hold with another updraft.

The solver (src/solver.stet, src/verdict.stet, src/page.stet):
- Its route wins your storm, by the rules that you play by, and no route wins in fewer moves.
- Its verdict on your game, in the margin, is right. If it says that you can still win, you can. If
  it blames a move, you could have won just before that move, and never since. If you won, it counts
  your extra moves exactly.

Hints (src/hint.stet, src/page.stet, src/main.stet):
- A hint starts at the last turn from which your game could be won. You can win from there in the
  number of moves that it gives, and in no fewer.
- The way home is such a win. The next move and the freeze, at any level, come from it.
- If you play a hint's next move from its start, the next hint counts one move fewer, until you win.
- If you've won, a hint has the right length for the shortest win.
- You get a hint only with `--hint`, and then just one, at the level that you asked for. It holds the
  next move only from level 2, the freeze from level 3, and the way home at level 4.
- Without `--solve`, the solver is used only to deal the storm, to check your updraft and to work out
  that hint. That the page and the terminal give nothing else away is only tested.

The proofs cover what the program works out. They don't cover reading your command line, or putting
the answers into words and pictures. Nor do they say that the program finishes, or never crashes.

## What's only tested
- That dealing and solving finish. Of 20,000 seeds, half took under 5 ms, and the slowest took a
  second and a half.
- That a seed keeps its puzzle. test/deals.txt pins 54 of them.
- That among equally short ways home, a hint takes the first.
- Reading and writing moves, and that the moves that are played are the ones you typed.
- That `--updraft` takes 0 to 40, and that choosing the dealt one changes nothing.
- That a hint or the solver's route appears whenever you ask for it.
- That with the dealt updraft, the shortest win that the solver shows has a climb.
- All of the wording and the drawing.

test/referee.py has a second version of the game, with its own solver. It reads the built program's
pages as a player would, by test/notebook.py, and checks:
- each stone's letter and height in the picture of the cloud, and the updraft and its arrows
- every line, dot, name and height in every strip of a graph, the width of its columns, and the rows
  of numbers, moves and updraft
- that heights read from left to right, and that each aloft stone has its letter where a game ends
- that a name or a letter that's by another stone's dot has a line to its own, which crosses no
  writing, and that one that's level with its dot has none
- that each ring is at the right turn and around the right stones, with its caption below it unless
  that place is taken
- the report, and the remarks on the storm, on your game and on whether it could be won
- each level's lines, and the way home, and that a hint adds nothing else to the page or the terminal
- that with neither `--hint` nor `--solve` there's no red, and no word in any ink beyond those that
  it expects
- that no writing is written over or rubbed out, and that no zigzag, dot or ring runs through a
  stone's letter or a height
- that no line or mark touches a caption, a name or the total, that the total is by its line, and
  that names are to the right of the margin's rule

It fails unless its games met the rare cases, such as a stall where two strips meet.
test/updrafts.py has it check storms with a chosen updraft, and the note on what was dealt. It also
tries every updraft on three storms, and works out for itself which of them must be refused.
test/labels.py has it check games whose labels are crowded.

No test judges how a page looks, such as whether a letter's strokes resemble that letter.
