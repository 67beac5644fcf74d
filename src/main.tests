// These tests run the real main on a simulated machine.
import server/scenarios { read_file, run_command }

fn with_tool(scene: fn()) { scenarios.run(main, autostart: false, scene) }

const storm_11_line = "Storm 11: A 8, B 17, C 28, updraft 1."

// Checks a command's exit code, and every line that it reports. With --out, it prints nothing else.
fn expect_lines(arguments: Str, exit_code: Int, lines: [Str]) {
  result = run_command(arguments)
  expect result.exit_code == exit_code and result.stderr == "{lines.join("\n")}\n"
  if arguments.contains("--out") { expect result.stdout == "" }
}

test "a seed deals a storm, and the solver's route wins it" with scenarios {
  with_tool(() => {
    expect_lines("11", 0, [storm_11_line])
    expect_lines("11 --solve", 0, [storm_11_line, "Shortest win, 16 moves: AAA CC B+C BBBBBBBBBB"])
    expect_lines("11 AAA CC B+C BBBBBBBBBB", 0, [storm_11_line, "All landed in 16 moves."])
    expect run_command("-3").stderr.starts_with("Storm -3: ")
  })
}

test "an unfinished game is reported as it stands" with scenarios {
  with_tool(() => {
    expect_lines("11 a", 0, [storm_11_line, "After 1 move: A 4, B 17, C 28, updraft 5."])
    expect_lines("11 aaa ccc", 0, [
      storm_11_line,
      "After 6 moves: A landed, B 17, C 22, updraft 14.",
    ])
    expect_lines("11 aaa cccccc", 0, [
      storm_11_line,
      "Stalled after 9 moves: A landed, B 17, C 17, updraft 19. Only the freeze is left.",
    ])
    expect_lines("11 b+c aaa", 0, [
      storm_11_line,
      "Stalled for good after 4 moves: A landed, B 45, updraft 8.",
    ])
  })
}

test "a refused move is explained, and exits with 1" with scenarios {
  with_tool(() => {
    expect_lines("11 z a", 1, [storm_11_line, "Move 1 (Z) is refused: there is no stone Z."])
    for (moves, reason) in [
      ("b", "Move 1 (B) is refused: the climb costs 35, and the updraft has 1."),
      ("z", "Move 1 (Z) is refused: there is no stone Z."),
      ("aaaa c", "Move 4 (A) is refused: A has landed."),
      ("a+c c", "Move 2 (C) is refused: C is frozen into another stone."),
      ("a+a", "Move 1 (A+A) is refused: a freeze takes two different stones."),
      ("a+c a+b", "Move 2 (A+B) is refused: the freeze is spent."),
    ] {
      result = run_command("11 {moves}")
      expect result.exit_code == 1 and result.stderr.ends_with("\n{reason}\n")
    }
  })
}

test "a command line that can't be read exits with 2" with scenarios {
  with_tool(() => {
    result = run_command(each("", "storm", "11 a+", "11 27", "99999999999999999999"))
    expect result.exit_code == 2 and result.stdout == "" and not result.stderr.contains("Storm")
  })
}

test "the page is printed, or saved with --out" with scenarios {
  with_tool(() => {
    printed = run_command("11").stdout
    expect printed.starts_with("<svg ") and printed.ends_with("</svg>\n")
    expect printed.contains("8 + 17 + 28 + updraft 1 = 54")
    expect run_command("11 --out page.svg").stdout == "" and read_file("page.svg") == printed
  })
}

test "a page that can't be saved exits with 3" with scenarios {
  with_tool(() => {
    result = run_command("11 --out missing/page.svg")
    expect result.exit_code == 3 and result.stderr.starts_with("hailstone: the page wasn't written")
    expect result.stdout == "" and read_file("missing/page.svg") is none
  })
}

test "the solver's route is in red, and only when it's asked for" with scenarios {
  with_tool(() => {
    moves = each("", "aa", "b")
    unasked = run_command("11 {moves}").stdout
    expect not unasked.contains("class='red") and not unasked.contains("Shortest")

    asked = run_command("11 {moves} --solve").stdout

    // It has 16 moves, and a freeze has two lines.
    expect asked.count("<path class='red firm'") == 17
    expect asked.contains("Shortest win, 16 moves: AAA CC B+C BBBBBBBBBB")
    expect asked.count("<path class='pencil firm'") == if moves == "aa" { 2 } else { 0 }
    expect asked.contains("is refused") == (moves == "b")
  })
}

test "with no moves, a hint starts from the deal" with scenarios {
  with_tool(() => {
    expect_lines("11 --hint 1 --out page.svg", 0, [
      storm_11_line,
      "Hint: it can be won from here in 16 moves.",
    ])
  })
}

test "a hint starts from a stall that the freeze can rescue" with scenarios {
  with_tool(() => {
    expect_lines("11 AAA CCCCCC --hint 3 --out page.svg", 0, [
      storm_11_line,
      "Stalled after 9 moves: A landed, B 17, C 17, updraft 19. Only the freeze is left.",
      "Hint: it can be won from here in 14 moves.",
      "Next: B+C.",
      "Freeze B at 17 to C at 17.",
    ])
  })
}

test "a hint for a lost game comes before the solver's route, which is still from the deal"
    with scenarios {
  with_tool(() => {
    expect_lines("11 A B+C AA --hint 4 --solve --out page.svg", 0, [
      storm_11_line,
      "Stalled for good after 4 moves: A landed, B 45, updraft 8.",
      "Hint: move 2 lost it. Keep A, and it can be won from there in 15 moves.",
      "Next: A.",
      "Freeze B at 17 to C at 7.",
      "Way home: AA CC B+C BBBBBBBBBB",
      "Shortest win, 16 moves: AAA CC B+C BBBBBBBBBB",
    ])
  })
}

test "a game that was lost at once is started again" with scenarios {
  with_tool(() => {
    expect_lines("11 B+C --hint 2 --out page.svg", 0, [
      storm_11_line,
      "After 1 move: A 8, B 45, updraft 1.",
      "Hint: move 1 lost it. Start again, and it can be won from there in 16 moves.",
      "Next: A.",
    ])
  })
}

test "a hint writes a kept freeze with its earlier letter first" with scenarios {
  with_tool(() => {
    expect_lines("6 B d+b B AA BBB CCC --hint 4 --out page.svg", 0, [
      "Storm 6: A 11, B 5, C 7, D 60, updraft 12.",
      "After 11 moves: A 17, B 29, C 34, updraft 15.",
      "Hint: move 11 lost it. Keep B B+D B AA BBB CC, and it can be won from there in 44 moves.",
      "Next: A.",
      "The freeze is spent.",
      "Way home: AAAAAAAAAAAA CCCCCCCCC BBBBBBBBBBBBBBBBBB CCCCC",
    ])
  })
}

test "after a refusal, the hint is for the moves that were accepted" with scenarios {
  with_tool(() => {
    expect_lines("9 CA --hint 4 --out page.svg", 1, [
      "Storm 9: A 17, B 37, C 28, updraft 5.",
      "After 1 move: A 17, B 37, C 14, updraft 19.",
      "Move 2 (A) is refused: the climb costs 35, and the updraft has 19.",
      "Hint: it can be won from here in 27 moves.",
      "Next: C.",
      "Freeze B at 37 to C at 11.",
      "Way home: CCC B+C B AAAAAAAAAAAA BBBBBBBBBB",
    ])
  })
}

test "a won game gets one line at any level" with scenarios {
  with_tool(() => {
    expect_lines("258 DBDAAABADBDBBBBAACCBBACBCBCBDD C+D CCCCCC --hint 4 --out page.svg", 0, [
      "Storm 258: A 3, B 17, C 25, D 60, updraft 5.",
      "All landed in 37 moves.",
      "Hint: you won in 37 moves, and the shortest win takes 30.",
    ])
  })
}

test "a hint says 1 move for one" with scenarios {
  with_tool(() => {
    expect_lines("11 AAA CC C+B BBBBBBBBB --hint 4", 0, [
      storm_11_line,
      "After 15 moves: A landed, B 2, updraft 51.",
      "Hint: it can be won from here in 1 move.",
      "Next: B.",
      "The freeze is spent.",
      "Way home: B",
    ])
  })
}

test "a missing or other level exits with 2, and writes no page" with scenarios {
  with_tool(() => {
    level = each("", "0", "5", "-1", "two", "1.5", "A", "--solve")
    result = run_command("11 {each("", "--out page.svg")} --hint {level}")
    expect result.exit_code == 2 and result.stdout == "" and not result.stderr.contains("Storm")
    expect read_file("page.svg") is none
  })
}

test "a hint is on the page in red, and only level 4 draws the way home" with scenarios {
  with_tool(() => {
    level = each(1..=4)
    svg = run_command("11 AAA CC --hint {level}").stdout
    for index, words in [
      "Hint: it can",
      "Next: B+C.",
      "Freeze B at 17 to C at 7.",
      "Way home: B+C",
    ] {
      expect svg.contains("class='red hand' role='img' aria-label='{words}") == (index < level)
    }

    // It has 11 moves, and a freeze has two lines.
    expect svg.contains("aria-label='The way home'") == (level == 4)
    expect svg.count("<path class='red firm'") == if level == 4 { 12 } else { 0 }
  })
}

test "a chosen updraft pays for a climb, or falls just short" with scenarios {
  with_tool(() => {
    expect_lines("9 CA --updraft 21 --out page.svg", 0, [
      "Storm 9 (dealt with updraft 5): A 17, B 37, C 28, updraft 21.",
      "After 2 moves: A 52, B 37, C 14, updraft 0.",
    ])
    expect_lines("9 CA --updraft 20 --out page.svg", 1, [
      "Storm 9 (dealt with updraft 5): A 17, B 37, C 28, updraft 20.",
      "After 1 move: A 17, B 37, C 14, updraft 34.",
      "Move 2 (A) is refused: the climb costs 35, and the updraft has 34.",
    ])
  })
}

test "the solver goes by the chosen updraft, past the limits of a deal" with scenarios {
  with_tool(() => {
    expect_lines("28 --updraft 0 --solve --out page.svg", 0, [
      "Storm 28 (dealt with updraft 18): A 20, B 31, C 40, updraft 0.",
      "Shortest win, 32 moves: AAAAAAA CCC B+C BBBBBBBBBBBBBBBBBBBBB",
    ])
    expect_lines("12 --updraft 40 --solve --out page.svg", 0, [
      "Storm 12 (dealt with updraft 15): A 8, B 37, C 20, updraft 40.",
      "Shortest win, 14 moves: AAA CC B+C BBBBBBBB",
    ])
  })
}

test "a hint goes by the chosen updraft, with which a win may open with the freeze" with scenarios {
  with_tool(() => {
    expect_lines("2 --updraft 10 --hint 4 --out page.svg", 0, [
      "Storm 2 (dealt with updraft 14): A 45, B 13, C 46, updraft 10.",
      "Hint: it can be won from here in 25 moves.",
      "Next: C.",
      "Freeze A at 45 to C at 23.",
      "Way home: C A+C AAAAAAAAAAAAAA BBBBBBBBB",
    ])
    expect_lines("5 A+B --updraft 20 --hint 2 --out page.svg", 0, [
      "Storm 5 (dealt with updraft 7): A 48, B 32, C 49, updraft 20.",
      "After 1 move: A 80, C 49, updraft 20.",
      "Hint: it can be won from here in 33 moves.",
      "Next: A.",
    ])
  })
}

test "the page goes by the chosen updraft, and says in blue what was dealt" with scenarios {
  with_tool(() => {
    svg = run_command("9 CA --updraft 21").stdout
    for words in [
      "dealt with updraft 5",
      "updraft 21",
      "17 + 37 + 28 + updraft 21 = 103, now and after every move.",
      "the total, 103",
    ] {
      expect svg.count("class='ink hand' role='img' aria-label='{words}'") == 1
    }

    expect not run_command("9 CA").stdout.contains("dealt with")
  })
}

test "choosing the dealt updraft changes nothing" with scenarios {
  with_tool(() => {
    expect_lines("11 AAA CC --updraft 1 --hint 1 --out page.svg", 0, [
      storm_11_line,
      "After 5 moves: A landed, B 17, C 7, updraft 29.",
      "Hint: it can be won from here in 11 moves.",
    ])

    command = "11 {each("", "B", "A B+C AA --hint 4 --solve")}"
    expect run_command("{command} --updraft 1") == run_command(command)
  })
}

test "a missing updraft, or one that isn't 0 to 40, exits with 2 and writes no page"
    with scenarios {
  with_tool(() => {
    updraft = each("", "-1", "41", "lots", "1.5", "A", "--solve", "99999999999999999999")
    result = run_command("12 {each("", "--out page.svg")} --updraft {updraft}")
    expect result.exit_code == 2 and result.stdout == "" and read_file("page.svg") is none
    expect result.stderr.starts_with("hailstone: --updraft ") and result.stderr.lines().size == 1
  })
}

test "no updraft offers a storm that can't be won, or that needs no freeze" with scenarios {
  with_tool(() => {
    rest = each("", "A", "--solve", "--hint 4")
    expect_lines("30 --updraft 8 {rest} --out page.svg", 2, [
      "hailstone: with updraft 8, storm 30 can't be won, so choose a stronger one",
    ])
    expect_lines("11 --updraft 7 {rest} --out page.svg", 2, [
      "hailstone: with updraft 7, storm 11 doesn't need its freeze, so choose a weaker one",
    ])
    expect read_file("page.svg") is none
  })
}

test "--help lists --updraft, with its range" with scenarios {
  with_tool(() => {
    lines = run_command("--help").stdout.lines()
    expect lines.any(line => line.contains("--updraft N") and line.ends_with("(0 to 40)"))
  })
}

test "a move after a win is refused, and commas make no difference" with scenarios {
  with_tool(() => {
    expect_lines("11 a,a,a cc c+b bbbbbbbbbb a --out page.svg", 1, [
      storm_11_line,
      "All landed in 16 moves.",
      "Move 17 (A) is refused: A has landed.",
    ])
  })
}

test "a stone that's frozen into another is left out of the report, and can't move" with scenarios {
  with_tool(() => {
    expect_lines("11 A+C C --out page.svg", 1, [
      storm_11_line,
      "After 1 move: A 36, B 17, updraft 1.",
      "Move 2 (C) is refused: C is frozen into another stone.",
    ])
  })
}

test "a climb that's refused in a stall is reported between the stall and the hint" with scenarios {
  with_tool(() => {
    expect_lines("11 AAA CCCCCC B --hint 2 --out page.svg", 1, [
      storm_11_line,
      "Stalled after 9 moves: A landed, B 17, C 17, updraft 19. Only the freeze is left.",
      "Move 10 (B) is refused: the climb costs 35, and the updraft has 19.",
      "Hint: it can be won from here in 14 moves.",
      "Next: B+C.",
    ])
  })
}

test "the lowest seed is dealt and solved" with scenarios {
  with_tool(() => {
    expect_lines("-9223372036854775808 --solve --out page.svg", 0, [
      "Storm -9223372036854775808: A 17, B 16, C 45, D 38, updraft 0.",
      "Shortest win, 24 moves: BBBB D C+D C AAAAAAAAAAAA CCCCC",
    ])
  })
}

test "a freeze of three stones exits with 2, and writes no page" with scenarios {
  with_tool(() => {
    expect_lines("11 A+B+C --out page.svg", 2, [
      "hailstone: a + goes between two letters, as in A+C",
    ])
    expect read_file("page.svg") is none
  })
}
