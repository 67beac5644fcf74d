# Notes

## Rules that must always hold
1. A stone moves only as the rules say: an even one halves, an odd one goes to triple plus one if the
   updraft can pay, a landed one stays put, and I get one freeze. No legal move is refused.
2. All the heights, landed stones included, plus the updraft always make the same total, and the
   updraft is never in debt.
3. Every puzzle that I'm offered can be won.
4. No puzzle that I'm offered can be won without its freeze.
5. The solver's route wins if I play it myself, and I can't win in fewer moves.
6. The page shows the game that I played. The solver's route and the margin's verdict need
   `--solve`. A hint gives away no more than its level, on the page or in the terminal. With neither
   `--hint` nor `--solve`, nothing is given away.
7. A seed always gives the same puzzle.
8. When the margin or a hint says that I can still win, I can. When it names the move that lost my
   game, I could have won before that move, and not after it.
9. A hint is true. If I go to its start and keep playing its next move, I win in exactly the number
   of moves that it gave, and nothing wins from there in fewer.
10. With `--updraft N`, I play the seed's own stones, and start with exactly N.
11. Apart from the paper's squares, no line or mark runs through a caption, a stone's name or the
    total.
12. I can tell which stone each name, end letter and unpaid climb belongs to.

## Other rules
### The game
- A landed stone can't be frozen. It is out of play, though its height of 1 stays in the total.
- The freeze is a move. It takes a turn, and counts as one in the length of a route.
- A cloud is stalled when some stone is aloft, and none can fall or rise. An unspent freeze may still
  rescue it.
- A storm is dealt with three or four stones, at different heights from 3 to 60, and an updraft of 0
  to 20.
- As it's dealt, its shortest win takes 12 to 30 moves, and the solver's route has a climb. Freezing
  on the first move never wins. None of that need hold with a chosen updraft.
- The solver's route is from the storm's start, whatever the player has done.
- Only with `--solve` does the margin say whether the player's game can still be won, which move lost
  it, or how much longer it was than the shortest.

### A chosen updraft
- `--updraft` takes a whole number from 0 to 40. The moves, the total, the picture, the graphs, the
  remarks, the hints and the solver all go by it.
- One that's missing or can't be used exits with 2, says why, and writes no page. That includes one
  with which the storm can't be won, or can be won without its freeze.
- When it differs from the dealt one, the terminal's first line has "(dealt with updraft 5)" after
  the storm's number, and the page has those words in blue, below the number. When it's the same,
  the option changes nothing.

### Hints
- `--hint` takes a level from 1 to 4. A missing or other level exits with 2, and writes no page.
- A hint starts from where the player stands, if that can be won, and otherwise from just before the
  move that lost. After a refused move, it's for the moves accepted before it, and the exit code is
  still 1.
- The way home is a shortest win from the hint's start. Among equals it's the first, comparing move
  by move in the order A, A+B, A+C, A+D, B, B+C, B+D, C, C+D, D.
- Level N gives the first N of four lines: the hint's start and how many moves win from there, the
  next move, the freeze or that it's spent, and the whole way home. A won game gets one line at any
  level, with its length and the shortest win's, and no way home.
- A hint writes a freeze with its earlier letter first. The player's graph and a refusal have it as
  it was typed.
- The lines come after the game's report and before any "Shortest win". On the page they're in red,
  below the player's game, and wrapped. Level 4 then draws "The way home", also in red.

### Graphs
- Graphs have a log scale, and go on in a new strip after every 30 moves. A graph of at most 15 moves
  has columns twice as wide.
- The player's graph comes first, then the way home, then the solver's. With no moves, the player's
  is blank, or left out if the solver's is shown.
- Every graph numbers its moves. The way home's numbers go on from the moves that are kept.
- Where the player's graph ends, each aloft stone has its letter by its dot. Crowded letters are
  stacked in the order of their heights. With no moves, the names at the start do that job.
- Crowded names are stacked in order too. If the middle of a name or an end letter is nearer the
  level of another aloft stone's dot than its own, by more than 4 pixels, a leader joins it to its
  own dot. That's a short, light line in the graph's ink, which crosses no writing. A label that's
  within half a pixel of needing one has one too, as the handwriting shakes by that much. No other
  label does. A stack with a leader stands further from its dots, so that the line shows.
- Every stall is circled, and so is a climb that the player asked for and the updraft couldn't pay.
  A stall's caption is "stalled", and a climb's has its stone and its cost, as in "A needs 35".
- A turn has at most one ring. A climb that's refused in a stall gets just the stall's, and a turn
  that two strips share is circled in the first.
- A ring may take in more than its stones. The one for an unpaid climb also encloses any stone at
  nearly the same height (storm 9, `CA`), and one at the far edge of a strip can cross the scale.
- Names are wholly to the right of the margin's rule, and to the left of any ring. A ring at the
  start of a strip is drawn narrower, if that's needed to leave them room.
- "The total" is written just above its dashed line, at the far end unless a mark or other writing is
  there. Then it moves left along the line, to the first clear place.
- Heights read from left to right in the order of the moves.
- A caption is below its ring, unless that place is taken, even by a dotted or dashed line. Then it's
  on the clear paper that's nearest to the ring's stones. If there's none by the ring at its full
  size, it's written smaller, down to the size of a height.
- No writing is written over. A height, a letter or a caption that would touch other writing or a
  zigzag moves to a clear place nearby. A height or a letter may hide a little of a ring, or of a
  dotted or dashed line.
- The handwriting is drawn with strokes, so a page needs no fonts. Each line's words are in its
  `aria-label`.
