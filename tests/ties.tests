import interlinear { Paragraph, Tie, words }
import ./page { Page, paragraph }

test "a tie moves down whole, but only if it then fits after the next line's indent" {
  var page = Page("Il dit « oui » .").tied([(2, 6)])
  page.stack.set_paragraphs([paragraph(0, 0, 6, 0)])
  expect page.draw(15) == "Il dit\n\n      « oui » ."

  page.stack.set_paragraphs([paragraph(0, 0, 7, 0)])
  expect page.draw(15) == "Il dit « oui »\n\n       ."
}

test "an oversized word gives its last part to its tie, and no other word is split" {
  var page = Page("evlerinizden ?").tied([(0, 2)])
  _ = page.subdivide(words, "house -PL -your -from | Q")
  expect page.draw(12) == """
    evlerinizden
    house -PL

    -your

          ?
    -from Q
    """

  expect page.draw(21) == """
    evlerinizden
    house -PL -your -from

    ?
    Q
    """
}

test "an oversized word gives its last part to its tie, even if it would have stayed whole" {
  var page = Page("evlerinizden mi?")
  _ = page.subdivide(words, "house -PL -from | ask")
  _ = page.span(words, [(0, 1, "out.of.the.houses")])
  expect page.draw(16) == "evlerinizden\nhouse -PL -from\nout.of.the.houses\n\nmi?\nask"
  expect page.stack.wrap(16).width == 17

  page.stack.set_ties([Tie { from: 0, to: 2 }])
  expect page.draw(16) == """
    evlerinizden
    house -PL
    out.of.the.houses

            mi?
    -from   ask
    """

  expect page.stack.wrap(16).width == 17
}

test "a line that begins with a word's last part has no earlier place to end" {
  var page = Page("ev ?").tied([(0, 2)])
  _ = page.subdivide(words, "house -PLURAL | Q")
  expect page.draw(8) == "ev\nhouse\n\n-PLURAL\n\n?\nQ"
}

test "a translation that outlasts its words parts a tie, even where the room runs out too" {
  var page = Page("Na gut .").tied([(1, 3)])
  _ = page.flow([(0, 2, "Very well then")])
  expect page.draw(20) == "Na gut\nVery well then\n\n."
  expect page.draw(7) == "Na gut\nVery\nwell\nthen\n\n."
  expect page.draw_showing([words], 7) == "Na\n\ngut ."
}

test "a passage that has to move down parts a tie" {
  var page = Page("a b c d").tied([(1, 4)])
  _ = page.flow([(2, 4, "one two")])
  expect page.draw(9) == "a b\n\nc d\none two"
}

test "a tie moves down if a passage's first cell wouldn't fit" {
  var page = Page("aaa b c").tied([(1, 3)])
  _ = page.flow([(2, 3, "three")])
  expect page.draw(8) == "aaa\n\nb c\n  three"
}

test "a tie can cost a line, and still be parted by a passage's later cells" {
  var page = Page("aaaaa bb cc")
  _ = page.flow([(2, 3, "xx yyyyy")])
  expect page.draw(8) == "aaaaa bb\n\ncc\nxx yyyyy"

  page.stack.set_ties([Tie { from: 1, to: 3 }])
  expect page.draw(8) == "aaaaa\n\nbb\n\ncc\nxx yyyyy"
}

test "a paragraph cuts a tie in two, and each half is kept together" {
  var page = Page("aaa b c dddd e f").tied([(1, 5)])
  page.stack.set_paragraphs([Paragraph { first_word: 3 }])
  expect page.draw(6) == "aaa\n\nb c\n\ndddd e\n\nf"
  expect page.draw(20) == "aaa b c\n\ndddd e f"
}

test "a tie holds when its words are hidden" {
  var page = Page("a b c").tied([(1, 3)])
  notes = page.annotate(words, "one two six")
  expect page.draw_showing([notes], 8) == "one\n\ntwo six"
}

test "a tie that would leave a first line empty is measured at the first indent" {
  var page = Page("a b c").tied([(1, 3)])
  notes = page.span(words, [(1, 2, "two"), (2, 3, "six")])
  page.stack.set_paragraphs([paragraph(0, 1, 4, 0)])
  expect page.draw_showing([notes], 8) == " two six"

  page.stack.set_paragraphs([paragraph(0, 2, 0, 0)])
  expect page.draw_showing([notes], 8) == "   two\n\nsix"

  // A translation's cell before the tie is enough to make that line the first.
  translation = page.flow([(0, 3, "x")])
  expect page.draw_showing([notes, translation], 8) == "  x\n\ntwo six"
}

test "ties that touch may be parted, and giving ties again replaces them" {
  var page = Page("a b c d").tied([(2, 4)])
  expect page.draw(5) == "a b\n\nc d"
  expect page.stack.set_ties([Tie { from: 0, to: 1 }, Tie { from: 0, to: 1 }]) fails :out_of_order(
    1
  )
  expect page.draw(5) == "a b\n\nc d"

  page.stack.set_ties([Tie { from: 1, to: 3 }, Tie { from: 3, to: 4 }])
  expect page.draw(5) == "a b c\n\nd"
}
