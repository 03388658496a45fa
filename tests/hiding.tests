import interlinear { Layout, Stack, Tier, words }
import ./page { Page }

test "hidden tiers take no room, and still line up the tiers that explain them" {
  var page = Page("gatos duermen", gap: 2)
  parts = page.subdivide(words, "gat -os | duerm -en")
  glosses = page.annotate(parts, "cat MASC.PL nap 3PL")
  expect page.draw_showing([words, parts], 40) == "gatos    duermen\ngat -os  duerm -en"
  expect page.draw_showing([words, glosses], 40) == "gatos        duermen\ncat MASC.PL  nap 3PL"
  expect page.draw_showing([parts], 40) == "gat -os  duerm -en"
  expect page.draw_showing([words], 40) == "gatos  duermen"
  expect page.stack.wrap_showing([], 40) == Layout {}
}

test "rows come in the order they're asked for" {
  var page = Page("ni hao")
  tones = page.annotate(words, "3rd 3rd")
  expect page.draw_showing([tones, words], 40) == "3rd 3rd\nni  hao"
}

// If the span's excess were shared out after the glosses had been counted, as a web page's table
// does, hiding them would take b's column from 1 to 5.
test "hiding a tier doesn't move a span's width into another column" {
  var page = Page("a b")
  glosses = page.annotate(words, "wide-one x")
  phrase = page.span(words, [(0, 2, "0123456789")])
  expect word_columns(page.stack.wrap(40)) == [8, 5]
  expect word_columns(page.stack.wrap_showing([words, phrase], 40)) == [4, 5]
  expect word_columns(page.stack.wrap_showing([words, glosses], 40)) == [8, 1]
}

fn word_columns(layout: Layout) -> List<Int> {
  layout.lines[0].rows[0].cells.map(cell => cell.column_width)
}

test "two tokenizers line up by a hidden tier of letters" {
  var page = Page("unreadable")
  letters = page.subdivide(words, "u n r e a d a b l e", gap: 0)
  one = page.span(letters, [(0, 2, "un"), (2, 6, "read"), (6, 10, "able")])
  other = page.span(letters, [(0, 3, "unr"), (3, 6, "ead"), (6, 10, "able")])
  expect page.draw_showing([one, other], 40) == "un read  able\nunr  ead able"
}

test "over letters with no gap, a token's gap and its word's add up" {
  var page = Page("ab cd")
  letters = page.subdivide(words, "a b | c d", gap: 0)
  tokens = page.span(letters, [(0, 2, "ab"), (2, 4, "cd")])
  expect page.draw_showing([words, tokens], 40) == "ab  cd\nab  cd"
}

test "a line with nothing shown on it is left out" {
  var page = Page("a b c d e f")
  notes = page.span(words, [(0, 1, "x"), (5, 6, "y")])
  expect page.draw_showing([notes], 1) == "x\n\ny"
}

test "a tier that's unknown or listed twice is refused" {
  stack = Stack([1])
  expect stack.wrap_showing([Tier { index: 1 }], 9) fails :unknown_tier(Tier { index: 1 })
  expect stack.wrap_showing([words, words], 9) fails :repeated_tier(words)
}

test "hiding the parts moves a tag on a suffix to its word's start" {
  var page = Page("evlerde")
  parts = page.subdivide(words, "evler -de")
  tag = page.span(parts, [(1, 2, "LOC")])
  expect page.draw(30) == "evlerde\nevler -de\n      LOC"
  expect page.draw_showing([words, tag], 30) == "evlerde\nLOC"
}

test "hidden words keep their gaps under a translation that's shown alone" {
  var page = Page("a b c d e f g h", gap: 2)
  translation = page.flow([(0, 3, "x"), (3, 8, "yy zz")])
  expect page.draw_showing([translation], 10) == "x     yy\n\nzz"
}
