// The plain statements about a game, which the page and the terminal share.
import ./game { Game }
import ./hint { Directions, Freeze, Hint, StoneAt }
import ./notation { letter }
import ./rules { Cloud, Move, climb_cost }

// Such as "A 27, B landed, updraft 4".
pub fn position(cloud: Cloud) -> Text {
  var text = ""
  for stone, height in cloud.heights {
    if height == 1 { text.add("{letter(stone)} landed, ") }
    if height > 1 { text.add("{letter(stone)} {height}, ") }
  }

  "{text}updraft {cloud.updraft}"
}

// The terminal's first line.
pub fn storm(seed: Int, start: Cloud, dealt_updraft: Size) -> Text {
  aside = if as_dealt(start, dealt_updraft) is some(note) { " ({note})" } else { "" }
  "Storm {seed}{aside}: {position(start)}."
}

// Marks a storm that doesn't start with the updraft that it was dealt.
pub fn as_dealt(start: Cloud, dealt_updraft: Size) -> Text? {
  if start.updraft == dealt_updraft { none } else { "dealt with updraft {dealt_updraft}" }
}

fn move_count(count: Size) -> Text { count.with_noun("move", "moves") }

// How the game stands, if a move was made, and then why one was refused, if it was.
pub fn report(game: Game) -> List<Text> {
  var lines = List<Text>()
  if not game.moves.is_empty() { lines.push(outcome(game)) }
  if refusal(game) is some(line) { lines.push(line) }
  lines
}

fn outcome(game: Game) -> Text {
  count = move_count(game.moves.size)
  now = position(game.end())
  match game.outcome() {
    :won => "All landed in {count}."
    :aloft => "After {count}: {now}."
    :stalled => "Stalled after {count}: {now}. Only the freeze is left."
    :lost => "Stalled for good after {count}: {now}."
  }
}

// Says why the game's record ends early, if it does.
fn refusal(game: Game) -> Text? {
  refused = try game.refused
  cloud = game.end()
  why = match refused.reason {
    :no_such_stone(stone) => "there is no stone {letter(stone)}"
    :landed(stone) => "{letter(stone)} has landed"
    :frozen_away(stone) => "{letter(stone)} is frozen into another stone"
    :weak_updraft(stone) => {
      "the climb costs {climb_cost(cloud.heights[stone])}, and the updraft has {cloud.updraft}"
    }
    :same_stone => "a freeze takes two different stones"
    :freeze_spent => "the freeze is spent"
  }

  "Move {game.moves.size + 1} ({notation.write_move(refused.move)}) is refused: {why}."
}

pub fn solution(route: [Move]) -> Text {
  "Shortest win, {move_count(route.size)}: {notation.write(route)}"
}

// A line for each thing that the hint holds.
pub fn hint_lines(played: Game, given: Hint) -> List<Text> {
  match given {
    :won(shortest) => [
      "Hint: you won in {move_count(played.moves.size)}, and the shortest win takes {shortest}.",
    ]
    :directions(directions) => {
      var lines: List<Text> = [starting_point(played, directions)]
      if directions.next is some(move) { lines.push("Next: {notation.write_move(move)}.") }
      if directions.freeze is some(freeze) { lines.push(freeze_line(freeze)) }
      if directions.way_home is some(way) { lines.push("Way home: {notation.write(way.moves)}") }
      lines
    }
  }
}

fn starting_point(played: Game, directions: Directions) -> Text {
  count = move_count(directions.moves_left)
  if directions.kept == played.moves.size { return "Hint: it can be won from here in {count}." }

  kept = played.moves[..directions.kept].map(move => notation.in_letter_order(move))
  advice = if kept.is_empty() { "Start again" } else { "Keep {notation.write(kept)}" }
  "Hint: move {kept.size + 1} lost it. {advice}, and it can be won from there in {count}."
}

fn freeze_line(freeze: Freeze) -> Text {
  match freeze {
    :spent => "The freeze is spent."
    :ahead(one, other) => "Freeze {stone_at(one)} to {stone_at(other)}."
  }
}

fn stone_at(at: StoneAt) -> Text { "{letter(at.stone)} at {at.height}" }
