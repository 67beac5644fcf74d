// Deals a puzzle from a seed, by drawing clouds until one is fair and worth playing.
part proofs/puzzle

import random
import ./game { Game }
import ./rules { Cloud, Move }
import ./solver

// Changing any of these changes the puzzle that a seed gives.
const lowest_start = 3
const highest_start = 60
const strongest_updraft = 20
const fewest_moves = 12
const most_moves = 30

// The solution is private, so that `solved` is the only way to learn anything of it.
pub type Puzzle { pub readonly start: Cloud, solution: List<Move> }
  claim @start.has_shortest_win(@solution)
  claim @start.needs_freeze()

// Why a cloud isn't a puzzle.
pub table Flaw    | message: LogLine {
  cannot_be_won   | "can't be won, so choose a stronger one"
  needs_no_freeze | "doesn't need its freeze, so choose a weaker one"
}

// Whether a flaw is true of this cloud.
spec fn Flaw.is_true_of(self, cloud: Cloud) -> Bool {
  match self {
    :cannot_be_won => not cloud.can_be_won()
    :needs_no_freeze => not cloud.needs_freeze()
  }
}

pub fn Puzzle.of(take start: Cloud) -> Puzzle {
  claim if succeeds { result.start == old start }
  claim if fails Flaw(flaw) { flaw.is_true_of(old start) }

  if solver.can_win_without_freeze(start) { fail Flaw.needs_no_freeze }
  solution = solver.solve(start) else fail Flaw.cannot_be_won
  Puzzle { start, solution }
}

// What a player may choose, which is more than is ever dealt.
pub type Updraft = Int where 0 <= it <= 40

// The same stones with another updraft. It has to be a puzzle still, but needn't be worth dealing.
pub fn Puzzle.with_updraft(self, updraft: Updraft) -> Puzzle {
  claim if succeeds { result.start == Cloud(@start.heights, updraft) }

  // No updraft is refused that would have made a puzzle.
  claim if fails Flaw(flaw) { flaw.is_true_of(Cloud(@start.heights, updraft)) }

  Puzzle.of(Cloud(copy @start.heights, updraft))
}

pub fn Puzzle.solved(self) -> Game {
  claim result.start() == @start and result.is_shortest_win()

  game.play(@start, @solution)
}

// Good clouds are common, so this takes few draws. That it ends is only tested.
pub fn deal(seed: Int) -> Puzzle uses nothing {
  // These numbers are the ones in NOTES.md, so that a change to a constant above is noticed.
  claim is_within_bounds(result.start)
  claim 12 <= result.solution.size <= 30
  claim climbs(result.start, result.solution)

  // No win begins with the freeze.
  claim every route: List<Move> {
    if result.start.is_won_by(route) { route.first() is some(:step(_)) }
  }

  var rng = random.new(seed)
  stones: Size = 3 + rng.below(2)
  loop {
    puzzle = Puzzle.of(draw_cloud(edit rng, stones)) catch _ { continue }
    if puzzle.is_worth_playing() { return puzzle }
  }
}

spec fn is_within_bounds(cloud: Cloud) -> Bool {
  3 <= cloud.heights.size <= 4
    and cloud.updraft <= 20
    and not cloud.is_freeze_spent
    and every stone, height in cloud.heights {
      3 <= height <= 60 and not cloud.heights[..stone].has(height)
    }
}

// Whether some move of the route is a step by a stone whose height is odd.
spec fn climbs(start: Cloud, route: [Move]) -> Bool {
  any turn, move in route {
    move is :step(stone)
      and start.after_route(route[..turn]) is some(cloud)
      and cloud.is_aloft(stone)
      and cloud.heights[stone] % 2 == 1
  }
}

fn draw_cloud(edit rng: random.Rng, stones: Size) -> Cloud {
  require 3 <= stones <= 4
  claim is_within_bounds(result)

  var heights = List<Size>()
  while heights.size < stones {
    _ = heights.push_unique(lowest_start + rng.below(highest_start - lowest_start + 1))
  }

  Cloud(heights, rng.below(strongest_updraft + 1))
}

// A good puzzle fits across the page, has a climb in its solution, and makes the player work for
// the freeze.
fn Puzzle.is_worth_playing(self) -> Bool {
  fewest_moves <= @solution.size <= most_moves and @has_climb() and not @can_open_with_freeze()
}

fn Puzzle.has_climb(self) -> Bool {
  claim if result { climbs(@start, @solution) }

  var cloud = copy @start
  for turn, move in @solution {
    invariant @start.after_route(@solution[..turn]) == cloud

    next = cloud.after(move) else panic("a solution's moves are legal")
    if next.updraft < cloud.updraft { return true }
    cloud = next
  }

  false
}

fn Puzzle.can_open_with_freeze(self) -> Bool {
  claim if not result {
    every route: List<Move> {
      if @start.is_won_by(route) { route.first() is not some(:freeze(_, _)) }
    }
  }

  for one in 0..@start.heights.size {
    for other in 0..one {
      invariant every low in 0..other { is_dead_end(@start, :freeze(one, low)) }

      if @start.after(:freeze(one, other)) is some(frozen) and solver.solve(frozen) is not none {
        return true
      }
    }
  }

  prove every route: List<Move> {
    if route.first() is some(:freeze(_, _)) { not @start.is_won_by(route) }
  } by {
    opening_loses(@start, route)
  }

  false
}
