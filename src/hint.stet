// Hints from where the player stands. A hint holds only what its level gives away, so whatever puts
// it into words or draws it has nothing more to tell.
part proofs/hint

import ./game { Game }
import ./rules { Cloud, Move, Stone }
import ./solver
import ./verdict

pub type Level = Int where 1 <= it <= 4

pub type Hint = won(shortest: Size) | directions(Directions)

// They start after the player's first `kept` moves. Each level above the first adds a field.
pub data Directions { kept: Size, moves_left: Size, next: Move?, freeze: Freeze?, way_home: Game? }

pub type Freeze = spent | ahead(StoneAt, StoneAt)

// A stone, and its height when it's frozen.
pub data StoneAt { stone: Stone, height: Size }

pub spec fn Hint.is_true_of(self, played: Game) -> Bool {
  match self {
    :won(shortest) => played.end().is_won() and played.start().is_won_in(shortest)
    :directions(given) => not played.end().is_won()
      and given.kept <= played.moves.size
      and (every cloud in played.clouds[given.kept + 1..] { not cloud.can_be_won() })
      and given.are_true_from(played.clouds[given.kept])
  }
}

spec fn Directions.are_true_from(self, start: Cloud) -> Bool {
  start.is_won_in(@moves_left)
    and (if @next is some(move) {
      start.after(move) is some(then) and then.is_won_in(@moves_left - 1)
    })
    and (if @freeze is some(freeze) { (freeze is :spent) == start.is_freeze_spent })
    and if @way_home is some(way) {
      way.start() == start
        and way.is_shortest_win()
        and way.moves.size == @moves_left
        and @next == way.moves.first()
        and @freeze is some(freeze)
        and freeze.is_that_of(way)
    }
}

spec fn Freeze.is_that_of(self, way: Game) -> Bool {
  match self {
    :spent => way.start().is_freeze_spent
    :ahead(one, other) => not way.start().is_freeze_spent and any turn, move in way.moves {
      move == :freeze(one.stone, other.stone)
        and way.clouds[turn].heights.get(one.stone) == one.height
        and way.clouds[turn].heights.get(other.stone) == other.height
    }
  }
}

pub fn give(played: Game, level: Level) -> Hint {
  claim result.is_true_of(played)
  claim if result is :directions(given) {
    (given.next is not none) == (level >= 2)
      and (given.freeze is not none) == (level >= 3)
      and (given.way_home is not none) == (level == 4)
  }

  if played.end().is_won() {
    shortest = solver.solve(played.start()) else panic("a game that was won can be won")
    return :won(shortest.size)
  }

  chance = verdict.last_chance(played)
  way_home = game.play(played.clouds[chance.turn], chance.route)
  proof first_move_gains_one(played.clouds[chance.turn], chance.route)
  :directions(Directions {
    kept: chance.turn,
    moves_left: way_home.moves.size,
    next: if level >= 2 { way_home.moves[0] } else { none },
    freeze: if level >= 3 { freeze_in(way_home) } else { none },
    way_home: if level >= 4 { way_home } else { none },
  })
}

fn freeze_in(way_home: Game) -> Freeze {
  claim result.is_that_of(way_home)

  if way_home.start().is_freeze_spent { return :spent }
  for turn, move in way_home.moves {
    :freeze(one, other) = move else continue
    heights = way_home.clouds[turn].heights
    return :ahead(
      StoneAt { stone: one, height: heights[one] },
      StoneAt { stone: other, height: heights[other] },
    )
  }

  panic("a storm can't be won without its freeze")
}

// A lower level tells part of the same way home that level 4 shows.
pub proof fn levels_agree(played: Game, level: Level) {
  claim if give(played, level) is :directions(part_of) and give(played, 4) is :directions(whole) {
    part_of.kept == whole.kept
      and part_of.moves_left == whole.moves_left
      and (part_of.next is none or part_of.next == whole.next)
      and (part_of.freeze is none or part_of.freeze == whole.freeze)
  }
}

// A player who follows true hints is never sent back or around in circles. Once the next move is
// made from a hint's start, the next hint counts one move fewer, and the last move wins.
pub proof fn following_counts_down(played: Game, given: Directions, then: Game, next_hint: Hint) {
  require Hint.directions(given).is_true_of(played), next_hint.is_true_of(then)
  require given.next is some(move) and played.clouds[given.kept].after(move) == then.end()
  claim match next_hint {
    :won(_) => given.moves_left == 1
    :directions(later) =>
      later.kept == then.moves.size and 1 <= later.moves_left == given.moves_left - 1
  }

  counts_from_the_end(next_hint, then, given.moves_left - 1)
}
