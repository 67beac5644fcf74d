test "every letter and digit has a glyph" {
  expect "abcdefghijklmnopqrstuvwxyzABCDEFGHIJKLMNOPQRSTUVWXYZ0123456789".char_list()
    .all(symbol => glyphs.has(symbol))
}

test "wrapping keeps every word, and each line fits" {
  text = "An odd stone rises to triple plus one, if the updraft can pay."
  max_width = each(80, 150, 333, 2000)
  lines = wrap(text, 16, max_width)
  expect lines.join(" ") == text
  expect lines.all(line => width(line, 16) <= F64(max_width))
  expect (lines.size == 1) == (max_width == 2000)
}

test "a line of writing has a shape for each letter, and its words as a label" {
  svg = write("A to B", Point { x: 5, y: 9 }, 20, :pencil).into_text()
  expect svg.count("<use ") == 4 and svg.contains("aria-label='A to B'")
}
