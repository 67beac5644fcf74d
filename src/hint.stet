// Hints from where the player stands. A hint holds only what its level gives away, so whatever puts
// it into words or draws it has nothing more to tell.
import ./game { Game }
import ./rules { Move, Stone }
import ./solver
import ./verdict

pub type Level = Int where 1 <= it <= 4

pub type Hint = won(shortest: Size) | directions(Directions)

// They start after the player's first `kept` moves. Each level above the first adds a field.
pub data Directions { kept: Size, moves_left: Size, next: Move?, freeze: Freeze?, way_home: Game? }

pub type Freeze = spent | ahead(StoneAt, StoneAt)

// A stone, and its height when it's frozen.
pub data StoneAt { stone: Stone, height: Size }

pub fn give(played: Game, level: Level) -> Hint {
  if played.end().is_won() {
    shortest = solver.solve(played.start()) else panic("a game that was won can be won")
    return :won(shortest.size)
  }

  chance = verdict.last_chance(played)
  way_home = game.play(played.clouds[chance.turn], chance.route)
  :directions(Directions {
    kept: chance.turn,
    moves_left: way_home.moves.size,
    next: if level >= 2 { way_home.moves[0] } else { none },
    freeze: if level >= 3 { freeze_in(way_home) } else { none },
    way_home: if level >= 4 { way_home } else { none },
  })
}

fn freeze_in(way_home: Game) -> Freeze {
  if way_home.start().is_freeze_spent { return :spent }
  for turn, move in way_home.moves {
    :freeze(one, other) = move else continue
    heights = way_home.clouds[turn].heights
    return :ahead(
      StoneAt { stone: one, height: heights[one] },
      StoneAt { stone: other, height: heights[other] },
    )
  }

  panic("a storm can't be won without its freeze")
}
