// Lays out a storm as a page of laboratory notes.
import markup
import ./game { Game }
import ./graph
import ./hint { Hint }
import ./paper
import ./pen { Point }
import ./remarks
import ./rules { Cloud }
import ./sketch
import ./words

// `solved` is the solver's game. It and the hint are none unless the player asked for them.
pub data Notes { seed: Int, dealt_updraft: Size, played: Game, hinted: Hint?, solved: Game? }

const method = [
  "Pick a stone. If it is even, it falls to half its height and gives the difference to the updraft.",
  "If it is odd, it rises to triple plus one, if the updraft can pay.",
  "A stone lands at 1. Land them all.",
  "Once only, freeze two stones that are aloft into one, adding their heights. This storm needs it.",
  "Write A to move stone A, and A+C to freeze A and C. The pair keeps the earlier letter.",
]

pub fn draw(notes: Notes) -> Html {
  // The solver's route is a shortest win of the player's own storm.
  proved require if notes.solved is some(solved) {
    solved.start() == notes.played.start() and solved.is_shortest_win()
  }

  // The hint is true of the game that's drawn above it.
  proved require if notes.hinted is some(given) { given.is_true_of(notes.played) }

  start = notes.played.start()
  var marks: List<Html> = [
    heading(notes.seed, words.as_dealt(start, notes.dealt_updraft)),
    sketch.draw(start, notes.seed),
    method_column(),
    totals(start),
    margin_note(remarks.on_storm(start), 160, :ink),
    margin_note(remarks.aside(notes.seed), 348, :ink),
  ]

  var top = 492

  // With no moves, the player's graph is left blank to fill in, or gives way to the solver's.
  report = words.report(notes.played)
  if not report.is_empty() or notes.solved is none {
    marks.push(margin_note(remarks.on_game(notes.played), top + 96, :pencil))
    marks.push(section("Observations", notes.played, report, :pencil, edit top))
  }

  if notes.hinted is some(given) {
    top += paper.square
    marks.push(paragraphs(words.hint_lines(notes.played, given), :red, edit top))
    if given is :directions(directions) and directions.way_home is some(way) {
      marks.push(section("The way home", way, [], :red, edit top, moves_before: directions.kept))
    }
  }

  if notes.solved is some(solved) {
    marks.push(margin_note(remarks.on_solution(notes.played, solved), top + 96, :red))
    marks.push(
      section("The solver's route", solved, [words.solution(solved.moves)], :red, edit top)
    )
  }

  paper.sheet("The Hailstone Notebook: storm {notes.seed}", top + 24, marks)
}

// A graph with a title above it and some lines below. Moves `top` down past them.
fn section(
  title: Str,
  game: Game,
  lines: [Text],
  ink: pen.Ink,
  edit top: Int,
  moves_before: Size = 0,
) -> Html {
  name = subheading(title, Point { x: paper.left, y: top + 24 }, ink)
  top += 36
  plot = graph.draw(game, ink, edit top, moves_before)
  "{name}{plot}{paragraphs(lines, ink, edit top)}"
}

// Wraps each line to the width of the page. Moves `top` down past them.
fn paragraphs(lines: [Text], ink: pen.Ink, edit top: Int) -> Html {
  var marks = List<Html>(), at = Point { x: paper.left, y: top + 4 }
  for line in lines {
    marks.push(pen.paragraph(line, edit at, 18, paper.right - paper.left, ink))
  }

  top = at.y.round_up(paper.square)
  "{marks}"
}

// A remark that's written at a slant, as there's no room for it.
fn margin_note(text: Str, y: Int, ink: pen.Ink) -> Html {
  var at = Point { x: 54, y }, tremor = pen.tremor_at(at)
  slant = -tremor.between(2, 6)
  "<g transform='rotate({slant} 114 {y})'>{pen.paragraph(text, edit at, 15, 124, ink)}</g>\n"
}

fn heading(seed: Int, as_dealt: Text?) -> Html {
  title = pen.write("The Hailstone Notebook", Point { x: paper.left, y: 70 }, 36, :ink)
  number = pen.write("Storm no. {seed}", Point { x: paper.right, y: 72 }, 16, :ink, :right)
  rule = pen.line(Point { x: paper.left, y: 85 }, Point { x: paper.right, y: 83 }, :ink)
  var marks: List<Html> = [title, number, rule]
  if as_dealt is some(note) {
    marks.push(pen.write(note, Point { x: paper.right, y: 104 }, 16, :ink, :right))
  }

  "{marks}"
}

fn subheading(text: Str, at: Point, ink: pen.Ink) -> Html {
  length = pen.pixels(pen.width(text, 20))
  rule = pen.line(Point { ..at, y: at.y + 7 }, Point { x: at.x + length, y: at.y + 6 }, ink, :light)
  "{pen.write(text, at, 20, ink)}{rule}"
}

fn method_column() -> Html {
  var marks: List<Html> = [subheading("Method", Point { x: 672, y: 132 }, :ink)]
  var at = Point { x: 696, y: 166 }
  for index, rule in method {
    marks.push(pen.write("{index + 1}.", Point { ..at, x: 672 }, 16, :ink))
    marks.push(pen.paragraph(rule, edit at, 16, paper.right - 696, :ink))
    at.y += 10
  }

  "{marks}"
}

fn totals(cloud: Cloud) -> Html {
  heights = cloud.heights.map(height => "{height}").join(" + ")
  sum = "{heights} + updraft {cloud.updraft} = {cloud.total}, now and after every move."
  pen.write(sum, Point { x: paper.left, y: 468 }, 18, :ink)
}
