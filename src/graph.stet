// Plots a game as zigzags, in strips. Each layer of a strip is drawn by a module in graph/.
import markup
import ./game { Game }
import ./graph/captions
import ./graph/heights
import ./graph/ledger
import ./graph/rings
import ./graph/scale
import ./graph/stacks
import ./graph/strip { Strip, turns_across }
import ./graph/zigzags
import ./paper
import ./pen { Ink }
import ./room { Room }

// Draws the graph below `top`, and moves that down past it. Its moves are numbered on from
// `moves_before`.
pub fn draw(game: Game, ink: Ink, edit top: Int, moves_before: Size = 0) -> Html {
  var strips = List<Html>()
  for first in 0..max(game.moves.size, 1) by turns_across {
    strip = Strip(game, first, top, ink)
    strips.push(draw_strip(strip, game, moves_before))
    top = strip.ground + 7 * paper.square
  }

  "{strips}"
}

// Marks claim their room in one order, and are painted in another. To stay by its stone, a height
// or a letter may hide a little of a ring, or of a dotted or dashed line. So it claims its room
// before those, and is painted after them.
fn draw_strip(strip: Strip, game: Game, moves_before: Size) -> Html {
  start = game.clouds[strip.first]
  var circled = rings.in_strip(strip, game)
  names_limit = rings.make_way_for_names(edit circled, stacks.widest_name(start))

  // This is the order of claiming. A label that looks for room keeps clear of all that's above it
  // here. The total can go anywhere along its line, so it chooses last.
  var room = Room(strip.plot_area())
  names = stacks.names(strip, start, names_limit, edit room)
  solid_lines = zigzags.solid(strip, game, edit room)
  letters = stacks.end_letters(strip, game, edit room)
  numbers = heights.labels(strip, game, edit room)
  dashed_line = scale.total_line(strip, edit room)
  dotted_lines = zigzags.dotted(strip, game, edit room)
  ring_outlines = rings.outlines(circled, strip.ink, edit room)
  ring_captions = captions.write(circled, strip.ink, edit room)
  total = scale.total_label(strip, edit room)

  // This is the order of painting. Each layer covers those that come before it.
  layers = [
    scale.axes(strip),
    names,
    dashed_line,
    dotted_lines,
    solid_lines,
    ring_outlines,
    letters,
    numbers,
    ring_captions,
    total,
    ledger.rows(strip, game, moves_before),
  ]

  "{layers}"
}
