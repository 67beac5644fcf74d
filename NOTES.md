# Notes

## Open questions
SPEC.md leaves these open. Each has the answer that the program gives today.
- **Can a landed stone be frozen?** No. It is out of play, though its height of 1 stays in the total.
- **Is the freeze a move?** Yes. It takes a turn, and counts as one move in the length of a route.
- **What is a stall?** Some stone is aloft, and none can fall or rise. An unspent freeze may still
  rescue the cloud. Every stall is circled, and so is a climb that the player asked for and the
  updraft couldn't pay.
- **Where does the solver start?** From the puzzle as it was dealt, whatever the player has done.
- **May a ring take in more than its stones?** Yes. The ring for an unpaid climb also encloses any
  stone at nearly the same height (storm 9, `CA`), and one at the far edge of a strip can cross the
  scale or "the total". A smaller ring would be more exact, but harder to spot.

## Rules that must always hold
1. A stone moves only as the rules say: an even one halves, an odd one goes to triple plus one if the
   updraft can pay, a landed one stays put, and I get one freeze. No legal move is refused.
2. All the heights, landed stones included, plus the updraft always make the same total, and the
   updraft is never in debt.
3. Every puzzle that I'm offered can be won.
4. No puzzle that I'm offered can be won without its freeze.
5. The solver's route wins if I play it myself, and I can't win in fewer moves.
6. The page shows the game that I played, and gives the solver's route away only when I ask.
7. A seed always gives the same puzzle.
8. When the margin says that I can still win, I can. When it names the move that lost my game, I
   could have won before that move, and not after it.

## Other rules
- A storm has three or four stones, at different heights from 3 to 60, and an updraft of 0 to 20.
- Its shortest win takes 12 to 30 moves, and the solver's route has a climb. Freezing on the first
  move never wins.
- Graphs have a log scale, and go on in a new strip after every 30 moves. The solver's is below the
  player's. With no moves, the player's is blank, or left out if the solver's is shown.
- A turn has at most one ring. A climb that's refused in a stall gets just the stall's, and a turn
  that two strips share is circled in the first.
- No writing is written over. A height or a caption that would touch other writing or a zigzag moves
  to the nearest clear place. A height may hide a little of a ring, or of a dotted or dashed line.
- Only with `--solve` does the margin say whether the player's game can still be won, which move lost
  it, or how much longer it was than the shortest.
- The handwriting is drawn with strokes, so a page needs no fonts. Each line's words are in its
  `aria-label`.
