// The stones' paths across a strip: solid where a stone moves, and dotted where it waits.
import markup
import ../game { Game }
import ../room { Room }
import ./marks { dot, snowflake, splash, stroke }
import ./strip { Strip }

// The heights of the stones that hung still during a move.
fn waiting_heights(game: Game, turn: Size) -> List<Size> {
  var heights = List<Size>()
  for stone, height in game.clouds[turn].heights {
    if height > 1 and game.clouds[turn + 1].heights[stone] == height { heights.push(height) }
  }

  heights
}

// A dotted line for each stone that hung still during a move.
pub fn dotted(strip: Strip, game: Game, edit room: Room) -> Html {
  var marks = List<Html>()
  for turn in strip.first..strip.last {
    for height in waiting_heights(game, turn) {
      (from, to) = (strip.point(turn, height), strip.point(turn + 1, height))
      marks.push(stroke(from, to, strip.ink, :dotted, edit room))
    }
  }

  "{marks}"
}

// The line of each move, and the dots and other marks at the lines' ends.
pub fn solid(strip: Strip, game: Game, edit room: Room) -> Html {
  var marks = List<Html>()
  if strip.has_last_move(game) { marks.push(waiting_dots(strip, game, edit room)) }
  for turn in strip.first..strip.last { marks.push(zigzag(strip, game, turn, edit room)) }
  "{marks}"
}

// A dot where the game ends, for each stone that hung still during the last move.
fn waiting_dots(strip: Strip, game: Game, edit room: Room) -> Html {
  var marks = List<Html>()
  for height in waiting_heights(game, game.moves.size - 1) {
    marks.push(dot(strip.point(game.moves.size, height), strip.ink, edit room))
  }

  "{marks}"
}

// The line of the stone that moved, or the two lines that meet in a freeze.
fn zigzag(strip: Strip, game: Game, turn: Size, edit room: Room) -> Html {
  after = game.clouds[turn + 1]
  reached = height_reached(game, turn)
  to = strip.point(turn + 1, reached)
  var marks = List<Html>()
  for stone, height in game.clouds[turn].heights {
    if after.heights[stone] == height { continue }
    marks.push(stroke(strip.point(turn, height), to, strip.ink, :firm, edit room))
  }

  is_freeze = game.moves[turn] is :freeze(_, _)
  marks.push(
    if is_freeze { snowflake(to, strip.ink, edit room) } else { dot(to, strip.ink, edit room) }
  )
  if reached == 1 { marks.push(splash(to, strip.ink, edit room)) }
  "{marks}"
}

// The new height of the stone that a move changed.
pub fn height_reached(game: Game, turn: Size) -> Size {
  moved = match game.moves[turn] {
    :step(stone) => stone
    :freeze(one, other) => min(one, other)
  }

  game.clouds[turn + 1].heights[moved]
}
