import interlinear { Cell, Layout, Line, Row, Stack, Style, words }
import ./page { Page }

test "a line takes as many words as fit, and its last gap doesn't count" {
  page = Page("one two three four")
  expect page.draw(13) == "one two three\n\nfour"
  expect page.draw(12) == "one two\n\nthree four"
}

test "a layout gives each cell's place in the caller's units" {
  layout = Stack([30, 25, 40], Style { gap: 6, height: 18 }).wrap(70, line_gap: 10)
  first = Row {
    tier: words,
    y: 0,
    height: 18,
    cells: [
      Cell { index: 0, x: 0, width: 30, column_width: 30 },
      Cell { index: 1, x: 36, width: 25, column_width: 25 },
    ],
  }

  second = Row { ..first, y: 28, cells: [Cell { index: 2, x: 0, width: 40, column_width: 40 }] }
  expect layout == Layout {
    lines: [
      Line { y: 0, height: 18, width: 61, rows: [first] },
      Line { y: 28, height: 18, width: 40, rows: [second] },
    ],
    width: 61,
    height: 46,
  }
}

test "a word that can't fit sticks out on a line of its own, and the layout says so" {
  page = Page("a tremendous b")
  expect page.draw(4) == "a\n\ntremendous\n\nb"
  expect page.stack.wrap(4).width == 10
  expect page.draw(0) == "a\n\ntremendous\n\nb"
}

test "no words make no lines" { expect Stack([]).wrap(10) == Layout {} }

test "words with no width and no gap are still placed" {
  layout = Stack([0, 0], Style { gap: 0 }).wrap(10)
  expect layout.lines[0].rows[0].cells.map(cell => cell.x) == [0, 1]
}
