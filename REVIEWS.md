# Reviews

## 2027-01-06, of 757009a
I found one small bug, in the drawing, and none in the rules, the solver, the hints or `--updraft`.

### Bug: a caption is written on another stone's line
- **Input:** `tmp/main 1147 CC B --out page.svg`. B is at 49 and can't pay for its climb, and A
  waits at 24. Others are `7096 BBBB C`, and `12 AAA B --updraft 40`.
- **Right answer:** "needs 99" is on clear paper by B's ring, where there's plenty. NOTES.md says
  that no writing is written over, and lets only a height or a letter cover a dotted line.
- **What it did:** It wrote the caption along A's dotted line, which shows through the words. They
  end at A's dot and letter, so the graph reads "needs 99 • A", though A is even and needs nothing.
  The ring and the report below the graph are right. A dotted line touched a caption in 29 of 1,997
  random games that end in an unpaid climb. The referee doesn't look for this.

### For the owner to decide
These are gaps that NOTES.md or README.md already names. I saw each one.
- Some updrafts from 0 to 40 are refused, though the ticket gives that whole range. `11 --updraft 7`
  and `30 --updraft 8` exit with 2 and write no page, as did 306 of my 2,413 random picks, which
  favored 0 and 40. So a player can't always try more wind, or less. It's the open question in
  NOTES.md.
- The ring for an unpaid climb can take in a stone that's free to move. In `9 CA` it's around both A
  and C, and "needs 35" is nearer to C.
- A ring at a strip's far edge can cross "the total", as in `37 AA BB A BBBBB A BB B+C`, where the
  freeze's snowflake touches those words too. In
  `8324 CADADDDDCCCCCDBCCDDCBCAAACCBC A+B --updraft 40`, it makes the total hard to read.

### What I tried
- Seeds 0 to 9,999 all dealt. The slowest, 446, took 3.2 s here, where README.md's slowest is 1.5 s.
  Long games on the 200 biggest of those storms, with `--updraft 40 --hint 4 --solve`, took under 3
  s.
- I had the referee check 2,413 random picks of a seed and an updraft, with about 6,300 games, their
  hints and some verdicts. It objected only to six games where a height is 20 pixels or more from
  its dot, which is as often as README.md says. I also looked at ten pages in a browser.
- 500 random games gave the same bytes and exit code before `--updraft` was added, after it, and
  with the dealt updraft chosen.
- Odd, missing and repeated options, the seed's limits, broken moves, text that isn't ASCII, and a
  move after a win.
- Saving through a link, to a folder, and from eight runs at once, and printing to a full disk. A
  save that's cut short, or a refused updraft, leaves the last page as it was.
