# Reviews

## 2027-01-06, of 757009a
I found one small bug, in the drawing, and none in the rules, the solver, the hints or `--updraft`.

### Bug: a caption is written on another stone's line
- **Input:** `tmp/main 1147 CC B --out page.svg`. B is at 49 and can't pay for its climb, and A
  waits at 24. Others are `7096 BBBB C`, and `12 AAA B --updraft 40`.
- **Right answer:** "needs 99" is on clear paper by B's ring, where there's plenty. NOTES.md says
  that no writing is written over, and lets only a height or a letter cover a dotted line.
- **What it did:** It wrote the caption along A's dotted line, which shows through the words. They
  end at A's dot and letter, so the graph reads "needs 99 • A", though A is even and needs nothing.
  The ring and the report below the graph are right. A dotted line touched a caption in 29 of 1,997
  random games that end in an unpaid climb. The referee doesn't look for this.

### For the owner to decide
These are gaps that NOTES.md or README.md already names. I saw each one.
- Some updrafts from 0 to 40 are refused, though the ticket gives that whole range. `11 --updraft 7`
  and `30 --updraft 8` exit with 2 and write no page, as did 306 of my 2,413 random picks, which
  favored 0 and 40. So a player can't always try more wind, or less. It's the open question in
  NOTES.md.
- The ring for an unpaid climb can take in a stone that's free to move. In `9 CA` it's around both A
  and C, and "needs 35" is nearer to C.
- A ring at a strip's far edge can cross "the total", as in `37 AA BB A BBBBB A BB B+C`, where the
  freeze's snowflake touches those words too. In
  `8324 CADADDDDCCCCCDBCCDDCBCAAACCBC A+B --updraft 40`, it makes the total hard to read.

### What I tried
- Seeds 0 to 9,999 all dealt. The slowest, 446, took 3.2 s here, where README.md's slowest is 1.5 s.
  Long games on the 200 biggest of those storms, with `--updraft 40 --hint 4 --solve`, took under 3
  s.
- I had the referee check 2,413 random picks of a seed and an updraft, with about 6,300 games, their
  hints and some verdicts. It objected only to six games where a height is 20 pixels or more from
  its dot, which is as often as README.md says. I also looked at ten pages in a browser.
- 500 random games gave the same bytes and exit code before `--updraft` was added, after it, and
  with the dealt updraft chosen.
- Odd, missing and repeated options, the seed's limits, broken moves, text that isn't ASCII, and a
  move after a win.
- Saving through a link, to a folder, and from eight runs at once, and printing to a full disk. A
  save that's cut short, or a refused updraft, leaves the last page as it was.

## 2027-01-06, of 845f70a
I found no new bug. The code hasn't changed since the review above, so its findings still stand.

### For the owner to decide
README.md says that no test judges whether it's plain which stone a crowded label belongs to. I
tried that, and a label can point to the wrong stone. In each case the rows and the report below the
graph are right, and NOTES.md doesn't rule out what's drawn.
- A name at a graph's start can be level with another stone's line. In `319 A B C`, "C 43" is right
  beside A's dot, and "A 54" is beside nothing, so the first fall reads as C's, from 43 to 27. In 61
  of seeds 0 to 2,999, a name is level with another stone's dot, 10 pixels or more from its own.
- So can a letter at a game's end. In `371056 D A`, the C is at the end of D's line, and the D is
  beside nothing. The letters are in order of height, as NOTES.md says. A letter was clearly nearer
  to another stone's dot in 4 of about 12,000 random games.
- A caption can have another stone between it and its ring. In `178 C AA B`, B's "needs 119" is
  written just above A's 88, so it reads as A's, though A is even and needs nothing.

### What I tried
- Typing the program's advice back in. For 500 random 64-bit seeds, some with a chosen updraft, I
  played a random game in mixed case, spacing and freeze order. Every report and hint matched the
  referee's. The kept moves and the way home always won in the number given, and the solver's route
  always won.
- About 12,000 random games, on small, six-digit and 64-bit seeds, measuring how far each name,
  letter, height and caption is from its mark, and what crosses the blue writing. None panicked.
  Only "the total" was crossed, as in the review above. Storms that took over 0.3 s to deal weren't
  played. The slowest of 1,954 deals took 2.8 s.
- The cloud's outline against the stones and the writing, and the margin's "would soar to", on seeds
  0 to 2,999. The outline touches no writing. It just touches a stone in storms 258 and 2525, which
  does no harm.
- Moves split by options, a freeze split across arguments, `A+B+C`, `A+A`, control characters, and
  seeds such as `-5`, `011` and `0x10`.
- Saving to a named pipe, to /dev/stdout, through a dangling or a looping link, over a private or a
  hard-linked file, and under a 255-byte name, and running with standard output or error closed.
