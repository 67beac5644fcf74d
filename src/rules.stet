// The rules of the game. The player and the solver both move by `Cloud.after`, and nothing else can
// change a cloud.

// A stone is named by its place in the cloud's list of heights.
pub type Stone = Size

// A step is a fall or a climb, whichever the stone's height calls for.
pub type Move = step(Stone) | freeze(Stone, Stone)

pub type Refusal =
  | no_such_stone(Stone)
  | landed(Stone)
  | frozen_away(Stone)
  | weak_updraft(Stone)
  | same_stone
  | freeze_spent

// A height of 1 is a stone that has landed. A height of 0 is the place that a stone left when it
// was frozen into another, which is kept so that the other stones keep their names.
pub type Cloud {
  pub readonly heights: List<Size>,
  pub readonly updraft: Size,
  pub readonly is_freeze_spent: Bool,
  pub readonly total: Size,
}
  claim @heights.sum() + @updraft == @total

  // No stone goes missing, except the one that the freeze joins to another.
  claim @heights.count(height => height == 0) == if @is_freeze_spent { 1 } else { 0 }

pub fn Cloud.new(take heights: List<Size>, updraft: Size) -> Cloud {
  require heights.all(height => height >= 1)
  claim result.heights == old heights and result.updraft == updraft and not result.is_freeze_spent

  total = heights.sum() + updraft
  Cloud { heights, updraft, is_freeze_spent: false, total }
}

pub fn Cloud.is_aloft(self, stone: Stone) -> Bool { stone < @heights.size and @heights[stone] > 1 }

pub fn Cloud.is_won(self) -> Bool {
  claim result == every height in @heights { height <= 1 }

  @heights.all(height => height <= 1)
}

// Whether stones are aloft and none can take a step. An unspent freeze may still rescue the cloud.
pub fn Cloud.is_stalled(self) -> Bool {
  claim result == (not @is_won() and every stone in 0..@heights.size { not @allows(:step(stone)) })

  not @is_won() and @heights.all(height => height <= 1 or not can_step(height, @updraft))
}

// What the updraft pays to lift an odd stone.
pub fn climb_cost(height: Size) -> Int {
  claim height + result == 3 * height + 1

  2 * height + 1
}

fn can_step(height: Size, updraft: Size) -> Bool {
  height % 2 == 0 or climb_cost(height) <= updraft
}

// Which moves are legal, in the spec's words.
pub spec fn Cloud.allows(self, move: Move) -> Bool {
  match move {
    :step(stone) => {
      if stone >= @heights.size { return false }
      height = @heights[stone]
      height > 1 and (height % 2 == 0 or (3 * height + 1) - height <= @updraft)
    }
    :freeze(one, other) => not @is_freeze_spent
      and one != other
      and one < @heights.size
      and @heights[one] > 1
      and other < @heights.size
      and @heights[other] > 1
  }
}

// Whether a reason is true of this cloud and this move.
pub spec fn Cloud.bears_out(self, move: Move, reason: Refusal) -> Bool {
  match reason {
    :no_such_stone(stone) => involves(move, stone) and stone >= @heights.size
    :landed(stone) => involves(move, stone) and @heights.get(stone) == 1
    :frozen_away(stone) => involves(move, stone) and @heights.get(stone) == 0
    :weak_updraft(stone) => move == :step(stone) and @is_aloft(stone) and not @allows(move)
    :same_stone => move is :freeze(one, other) and one == other
    :freeze_spent => move is :freeze(_, _) and @is_freeze_spent
  }
}

spec fn involves(move: Move, stone: Stone) -> Bool {
  match move {
    :step(stepped) => stone == stepped
    :freeze(one, other) => stone == one or stone == other
  }
}

// Returns none if the move is legal.
pub fn Cloud.refusal(self, move: Move) -> Refusal? {
  claim (result is none) == @allows(move)
  claim if result is some(reason) { @bears_out(move, reason) }

  match move {
    :step(stone) => {
      if @why_not_aloft(stone) is some(reason) { return reason }
      if can_step(@heights[stone], @updraft) { none } else { :weak_updraft(stone) }
    }
    :freeze(one, other) => {
      if @is_freeze_spent { return :freeze_spent }
      if one == other { return :same_stone }
      @why_not_aloft(one) else @why_not_aloft(other)
    }
  }
}

fn Cloud.why_not_aloft(self, stone: Stone) -> Refusal? {
  match @heights.get(stone) {
    none => :no_such_stone(stone)
    some(0) => :frozen_away(stone)
    some(1) => :landed(stone)
    some(_) => none
  }
}

// Returns the cloud after a move, or none if the move is refused.
pub fn Cloud.after(self, move: Move) -> Cloud? {
  claim never panics
  claim terminates
  claim (result is not none) == @allows(move)
  claim if result is some(next) {
    next.total == @total and next.heights.sum() + next.updraft == @heights.sum() + @updraft
  }

  claim if result is some(next) and move is :step(stone) {
    height = @heights[stone]
    next.heights
        == @heights.with_item_at(stone, if height % 2 == 0 { height / 2 } else { 3 * height + 1 })
      and next.is_freeze_spent == @is_freeze_spent
  }

  claim if result is some(next) and move is :freeze(one, other) {
    joined = @heights[one] + @heights[other]
    next.heights == @heights.with_item_at(min(one, other), joined).with_item_at(max(one, other), 0)
      and next.is_freeze_spent
  }

  // A stone that has landed stays on the ground.
  claim if result is some(next) {
    every stone, height in @heights {
      if height == 1 { next.heights[stone] == 1 }
    }
  }

  if @refusal(move) is not none { return none }
  var heights = copy @heights
  match move {
    :step(stone) => {
      height = heights[stone]
      change = if height % 2 == 0 { -(height / 2) } else { climb_cost(height) }
      heights[stone] = height + change
      Cloud {
        heights,
        updraft: @updraft - change,
        is_freeze_spent: @is_freeze_spent,
        total: @total,
      }
    }
    :freeze(one, other) => {
      joined = heights[one] + heights[other]
      heights[max(one, other)] = 0
      heights[min(one, other)] = joined
      Cloud { heights, updraft: @updraft, is_freeze_spent: true, total: @total }
    }
  }
}

// Where a list of moves ends, or none if one of them is refused.
pub spec fn Cloud.after_route(self, route: [Move]) -> Cloud? {
  claim if result is some(end) { end.heights.size == @heights.size and end.total == @total }

  last = route.last() else return self
  before = try @after_route(route[..route.size - 1])
  before.after(last)
}

pub spec fn Cloud.is_won_by(self, route: [Move]) -> Bool {
  @after_route(route) is some(end) and end.is_won()
}

pub spec fn Cloud.can_be_won(self) -> Bool {
  any route: List<Move> { @is_won_by(route) }
}

// Whether every way to win uses the freeze.
pub spec fn Cloud.needs_freeze(self) -> Bool {
  every route: List<Move> {
    if @is_won_by(route) {
      any move in route { move is :freeze(_, _) }
    }
  }
}

// Whether this route wins, and none wins in fewer moves.
pub spec fn Cloud.has_shortest_win(self, best: [Move]) -> Bool {
  @is_won_by(best) and every route: List<Move> {
    if @is_won_by(route) { route.size >= best.size }
  }
}

// Whether a shortest win takes this many moves.
pub spec fn Cloud.is_won_in(self, fewest: Int) -> Bool {
  any best: List<Move> { @has_shortest_win(best) and best.size == fewest }
}

// A route can be read from its first move, as well as from its last.
pub proof fn first_move_then_rest(start: Cloud, route: [Move]) {
  require route.size > 0
  claim start.after_route(route)
    == if start.after(route[0]) is some(next) { next.after_route(route[1..]) } else { none }

  if route.size > 1 { first_move_then_rest(start, route[..route.size - 1]) }
}
