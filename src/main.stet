// hailstone SEED [MOVES...] [--updraft N] [--hint LEVEL] [--solve] [--out FILE]
import cli
import io
import ./game
import ./hint
import ./notation
import ./page
import ./puzzle
import ./solver
import ./verdict
import ./words

// Deals a storm of hailstones, plays your moves, and writes it up as an SVG page.
data Options {
  seed: Int,  // which storm to deal
  moves: List<Text>,  // A moves stone A, and A+C freezes A and C together
  updraft: puzzle.Updraft?,  // start with this updraft, in place of the dealt one
  hint: hint.Level?,  // 1 says if you can win, 2 adds the next move, 3 the freeze, 4 the way home
  solve: Bool,  // add a shortest win, in red
  out: cli.File?,  // save the page here, in place of printing it
}

Options is cli.Cli {
  seed as "SEED",
  moves as "MOVES",
  updraft as "--updraft N",
  hint as "--hint LEVEL",
  solve as "-s --solve",
  out as "-o --out"
}

// Nothing is given away unasked. Apart from making the puzzle, with its dealt or its chosen
// updraft, there are three ways to learn what the solver knows, whatever the ink and wherever the
// words would go. Two need --solve, and the third is a hint of just the level that was asked for.
claim never uses solver.search except [
  puzzle.deal,
  puzzle.Puzzle.with_updraft,
  verdict.judge,
  hint.give,
]

claim before puzzle.Puzzle.with_updraft(_, updraft) {
  any cli.read<Options>(_, _, _, _, _) returned options { options.updraft == updraft }
}

claim before puzzle.Puzzle.solved(_) {
  any cli.read<Options>(_, _, _, _, _) returned options { options.solve }
}

claim before verdict.judge(_, _) {
  any cli.read<Options>(_, _, _, _, _) returned options { options.solve }
}

claim before hint.give(_, level) {
  any cli.read<Options>(_, _, _, _, _) returned options { options.hint == level }
}

// The page shows the seed's own stones, with the chosen updraft or else the dealt one.
claim before page.draw(notes) {
  start = notes.played.start()
  any cli.read<Options>(_, _, _, _, _) returned options {
    any puzzle.deal(seed) returned dealt {
      seed == options.seed
        and start.heights == dealt.start.heights
        and start.updraft == (options.updraft else dealt.start.updraft)
        and not start.is_freeze_spent
        and notes.dealt_updraft == dealt.start.updraft
    }
  }
}

// Whatever the options, nobody is handed a storm that's hopeless, or that needs no freeze.
claim before page.draw(notes) {
  notes.played.start().can_be_won() and notes.played.start().needs_freeze()
}

fn main() -> u8 {
  claim puzzle.Puzzle.with_updraft.calls.size <= 1

  // Hints from one turn after another would add up to the way home.
  claim hint.give.calls.size <= 1

  options = cli.read<Options>("hailstone") catch e { return cli.report(e) }
  moves = notation.parse(options.moves.join(" ")) catch e {
    return match e {
      :not_a_move(symbol) => io.report(2, "hailstone: {symbol} isn't a move, such as A or A+C")
      :stray_plus => io.report(2, "hailstone: a + goes between two letters, as in A+C")
    }
  }

  var storm = puzzle.deal(options.seed)
  dealt_updraft = storm.start.updraft
  if options.updraft is some(updraft) {
    storm = storm.with_updraft(updraft) catch flaw {
      return io.report(2, "hailstone: with updraft {updraft}, storm {options.seed} {flaw.message}")
    }
  }

  played = game.play(storm.start, moves)
  hinted = if options.hint is some(level) { hint.give(played, level) } else { none }
  solved = if options.solve { storm.solved() } else { none }
  svg = page.draw(page.Notes { seed: options.seed, dealt_updraft, played, hinted, solved }).xml()
  io.save_or_print(options.out?.path(), add => add(svg)) catch e {
    return io.report(3, "hailstone: the page wasn't written: {e}")
  }

  io.print_error(words.storm(options.seed, storm.start, dealt_updraft))
  for line in words.report(played) { io.print_error(line) }
  if hinted is some(given) {
    for line in words.hint_lines(played, given) { io.print_error(line) }
  }

  if solved is some(best) { io.print_error(words.solution(best.moves)) }

  if played.refused is none { 0 } else { 1 }
}
