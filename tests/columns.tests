import interlinear { Problem, Span, Stack, Style, Tier, words }
import ./page { Page }

fn cats() -> Page {
  var page = Page("los gatos duermen", gap: 2)
  parts = page.subdivide(words, "lo -s | gat -o -s | duerm -en")
  _ = page.annotate(parts, "the PL cat M PL sleep 3PL")
  page
}

test "a column is as wide as the widest thing in it, and words keep their own gap" {
  expect cats().draw(40) == """
    los     gatos      duermen
    lo  -s  gat -o -s  duerm -en
    the PL  cat M  PL  sleep 3PL
    """

  rows = cats().stack.wrap(40).lines[0].rows
  expect rows[0].cells.map(cell => cell.column_width) == [6, 9, 9]
  expect rows[1].cells.map(cell => cell.column_width) == [3, 2, 3, 2, 2, 5, 3]
}

test "a word moves to the next line with all its tiers when any of them doesn't fit" {
  expect cats().draw(27) == """
    los     gatos
    lo  -s  gat -o -s
    the PL  cat M  PL

    duermen
    duerm -en
    sleep 3PL
    """
}

test "parts are packed to the left under a wider word" {
  var page = Page("through it")
  _ = page.subdivide(words, "th r u | i t", gap: 0)
  expect page.draw(40) == "through it\nthru    it"
}

test "a part of width 0 takes a unit, even in a tier with no gap" {
  var stack = Stack([2])
  _ = stack.subdivide(words, [[1, 0, 1]], Style { gap: 0 })
  layout = stack.wrap(20)
  expect layout.lines[0].rows[1].cells.map(cell => cell.x) == [0, 1, 2]
  expect layout.width == 3
}

test "two tiers may divide the same words differently" {
  var page = Page("teachers sing")
  _ = page.subdivide(words, "teach er s | sing")
  _ = page.subdivide(words, "tea chers | sing")
  expect page.draw(40) == """
    teachers   sing
    teach er s sing
    tea chers  sing
    """
}

test "a tier that's empty on a line is dropped, and the rows below it move up" {
  var page = Page("cats and dogs")
  _ = page.subdivide(words, "cat s | | dog s")
  _ = page.annotate(words, "N CONJ N")
  expect page.draw(6) == "cats\ncat s\nN\n\nand\nCONJ\n\ndogs\ndog s\nN"
}

test "each row has its tier's height" {
  var stack = Stack([5, 5], Style { height: 20 })
  _ = stack.subdivide(words, [[2, 2], []], Style { height: 12 })
  _ = stack.annotate(words, [1, 1], Style { height: 9 })
  layout = stack.wrap(5, line_gap: 4)
  expect layout.lines.map(line => line.rows.map(row => row.y)) == [[0, 20, 32], [45, 65]]
  expect layout.height == 74
}

test "a tier that doesn't match its parent is refused, and changes nothing" {
  var stack = Stack([3, 4])
  before = stack.wrap(10)
  expect stack.annotate(words, [1]) fails :wrong_count(expected: 2, given: 1)
  expect stack.subdivide(words, [[1], [1], [1]]) fails :wrong_count(expected: 2, given: 3)
  expect stack.annotate(Tier { index: 1 }, []) fails :unknown_tier(Tier { index: 1 })
  expect stack.wrap(10) == before
  expect stack.annotate(words, [1, 1]) == Tier { index: 1 }
}

test "the largest lengths add up exactly" {
  most = 0xffff_ffff
  style = Style { gap: most, height: most }
  var stack = Stack([most, most], style)
  parts = stack.subdivide(words, [[most, most], [most]], style)
  _ = stack.span(parts, [Span { from: 0, to: 3, width: most }], style)
  layout = stack.wrap(most, line_gap: most)
  expect layout.lines.map(line => line.rows.size) == [3, 1, 2]
  expect layout.lines[0].rows[0].cells[0].column_width == 3 * most
  expect (layout.width, layout.height) == (most, 8 * most)
}

fn message(problem: Problem) -> Text { "{problem}" }

test message {
  :unknown_tier(Tier { index: 4 })    => "the stack has no tier 4"
  :repeated_tier(words)               => "tier 0 is listed twice"
  :flowing_parent(Tier { index: 2 })  => "tier 2 flows, so no other can line up with it"
  :wrong_count(expected: 3, given: 2) => "expected an entry for each of 3 cells, and got 2"
  :bad_range(1)                       => "entry 1 covers no cells, or some that aren't there"
  :out_of_order(1)                    => "entry 1 starts before the one before it ends"
}
