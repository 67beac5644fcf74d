# Notes

## Rules that must always hold
1. A stone moves only as the rules say: an even one halves, an odd one goes to triple plus one if
   the updraft can pay, a landed one stays put, and I get one freeze. No legal move is refused.
2. All the heights, landed stones included, plus the updraft always make the same total, and the
   updraft is never in debt.
3. Every puzzle that I'm offered can be won.
4. No puzzle that I'm offered can be won without its freeze.
5. The solver's route wins if I play it myself, and I can't win in fewer moves.
6. The page shows the game that I played. The solver's route and the margin's verdict need
   `--solve`. A hint gives away no more than its level, on the page or in the terminal. With neither
   `--hint` nor `--solve`, nothing is given away.
7. A seed always gives the same puzzle.
8. When the margin or a hint says that I can still win, I can. When it names the move that lost my
   game, I could have won before that move, and not after it.
9. A hint is true. If I go to its start and keep playing its next move, I win in exactly the number
   of moves that it gave, and nothing wins from there in fewer.
10. With `--updraft N`, I play the seed's own stones, and start with exactly N.
11. Apart from the paper's squares, no line or mark runs through a caption, a stone's name or the
    total.
12. I can tell which stone each name, end letter and unpaid climb belongs to.

## Other rules
### The deal
- A storm is dealt with three or four stones, at different heights from 3 to 60, and an updraft of 0
  to 20. Its shortest win takes 12 to 30 moves, though with a chosen updraft it may take any number.
- If another updraft is chosen, the page has "dealt with updraft 5" in blue, below the storm's
  number.

### Hints
- After a refused move, a hint is for the moves accepted before it, and the exit code is still 1.
- Among equally short ways home, a hint takes the first, comparing move by move in the order A, A+B,
  A+C, A+D, B, B+C, B+D, C, C+D, D.
- A won game gets one line at any level, with its length and the shortest win's, and no way home.
- A hint writes a freeze with its earlier letter first. The player's graph and a refusal have it as
  it was typed.
- A hint's lines come after the game's report and before any "Shortest win". On the page they're
  wrapped, below the player's game. Level 4's graph follows them, with the title "The way home".

### Graphs
- Graphs have a log scale, and go on in a new strip after every 30 moves. A graph of at most 15
  moves has columns twice as wide.
- The player's graph comes first, then the way home, then the solver's. With no moves, the player's
  is blank, or left out if the solver's is shown.
- Every graph numbers its moves. The way home's numbers go on from the moves that are kept.
- Each aloft stone is named where a strip begins, and has its letter by its dot where a game of at
  least one move ends. Stones at the same height share one dot.
- If the middle of a name or an end letter is nearer another aloft stone's level than its own, by
  more than 4 pixels, a leader joins it to its own dot. A label that's within half a pixel of that
  has one too, as the handwriting shakes by that much, and no other does. A leader is a light line
  in the graph's ink, which crosses no writing. A stack that has one stands further from its dots.
- Every stall is circled, with the caption "stalled". So is a climb that the player asked for and
  the updraft couldn't pay, with its stone and its cost. A turn has at most one ring: a climb that's
  refused in a stall gets just the stall's, and a turn that two strips share is circled in the
  first. A ring at a strip's far edge can cross the scale.
- Names are wholly to the right of the margin's rule, and to the left of any ring. A ring at the
  start of a strip is drawn narrower, if that's needed to leave them room.
- No writing is written over, and no zigzag runs through any. A label whose place is taken moves:
  - A height goes to a clear place near its dot.
  - A caption goes from below its ring to the clear paper that's nearest to the ring's stones.
    Before it goes far from them, it's written smaller, down to the size of a height.
  - "The total" is just above its dashed line, and goes left from the far end to the first clear
    place.
- The handwriting is drawn with strokes, so a page needs no fonts. Each line's words are in its
  `aria-label`.
