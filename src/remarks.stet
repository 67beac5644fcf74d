// What the note-taker scribbles in the margin. Only `on_solution` may draw on the solver.
import random
import ./game { Game }
import ./notation { letter }
import ./rules { Cloud }
import ./verdict

const asides = [
  "Barometer falling. Tea likewise.",
  "Must stop keeping specimens in my coat pocket.",
  "Does every stone come down in the end? Ask Collatz.",
  "Umbrella lost in the line of duty.",
  "The greenhouse has been warned.",
  "Cut one open: rings, like an onion. One for each climb.",
  "Assistant ate specimen E. In a drink.",
  "Thunder at ten past four. Dog resigned.",
  "The sky keeps better books than the bursar.",
  "Pea, marble, walnut, egg. Why are all our units lunch?",
  "Kite returned without comment.",
  "Ink froze twice. Only one freeze is allowed.",
]

pub fn aside(seed: Int) -> Str {
  var rng = random.stream(seed, 2)
  asides[rng.below(asides.size)]
}

// The highest that a stone would get with an updraft that never ran out.
fn peak(start: Int) -> Int {
  var height = start, highest = start
  while height > 1 {
    height = if height % 2 == 0 { height / 2 } else { 3 * height + 1 }
    highest = max(highest, height)
  }

  highest
}

// Says why the storm needs its freeze.
pub fn on_storm(start: Cloud) -> Text {
  stone = start.heights.find_max_by(height => peak(height)) else panic("a puzzle has stones")
  highest = peak(start.heights[stone])
  soaring = "Alone, {letter(stone)} would soar to {highest.with_commas()}."
  if highest > start.total {
    "{soaring} The whole cloud holds {start.total}."
  } else {
    "{soaring} The others will not spare enough for every climb."
  }
}

pub fn on_game(played: Game) -> Str {
  if played.refused is some(refused) {
    is_unpaid = refused.reason is :weak_updraft(_)
    return if is_unpaid { "The updraft gives no credit." } else { "Not even weather may do that." }
  }

  if played.moves.is_empty() { return "Pencil sharpened. Each fall is three squares down." }
  match played.outcome() {
    :won => "All down! Sweep the yard."
    :stalled => "Dead calm. It is the freeze or nothing."
    :lost => "Still up there, for all I know. Rub out and try again."
    :aloft => if played.end().is_freeze_spent {
      "No more ice. Arithmetic from here."
    } else {
      "Freeze still in hand. Patience."
    }
  }
}

// Compares the player's game with the solver's.
pub fn on_solution(played: Game, solved: Game) -> Text {
  proved require solved.start() == played.start() and solved.is_shortest_win()

  if played.moves.is_empty() { return "There is no shorter way. I have looked." }
  match verdict.judge(played, solved) {
    :lost_at(number) => "Your move {number} is where it was lost."
    :still_winnable => "Your storm can still be won from where it stands."
    :won(0) => "Yours is as short as mine. Publish!"
    :won(extra) => "Yours took {extra.with_noun("move", "moves")} more. The scenic route."
  }
}
