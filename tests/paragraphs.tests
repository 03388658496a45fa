import interlinear { Layout, Length, Paragraph, Stack, Style, Tie, words }
import ./page { Page, paragraph }

// Each line's y, indent and paragraph, and whether it's that paragraph's first.
fn heads(layout: Layout) -> List<(Int, Length, Size?, Bool)> {
  layout.lines.map(line => (line.y, line.indent, line.paragraph, line.is_first))
}

test "each paragraph begins a line, with its own indents and space" {
  var page = Page("Hola. Los gatos negros duermen.")
  _ = page.flow([(0, 1, "Hi."), (1, 5, "The black cats are all asleep.")])
  page.stack.set_paragraphs([paragraph(0, 4, 4, 5), paragraph(1, 4, 6, 2)])
  expect page.draw(20) == """
        Hola.
        Hi.



        Los gatos negros
        The black cats

          duermen.
          are all
          asleep.
    """

  layout = page.stack.wrap(20)
  expect (layout.width, layout.height) == (20, 11)
  expect layout.lines.map(line => line.width) == [9, 20, 14]
  expect heads(layout) == [(0, 4, 0, true), (5, 4, 1, true), (8, 6, 1, false)]
}

test "a passage carries on into a paragraph, and words before the first have none" {
  var page = Page("Verde viento. Verdes ramas.")
  _ = page.flow([(0, 4, "Green is the wind, green the boughs.")])
  page.stack.set_paragraphs([paragraph(2, 2, 4, 0)])
  expect page.draw(22) == """
    Verde viento.
    Green is the wind,

      Verdes ramas.
      green the boughs.
    """

  expect heads(page.stack.wrap(22)) == [(0, 0, none, false), (3, 2, 0, true)]
}

test "a span that crosses into a paragraph stays with its first word" {
  var page = Page("aa bb cc")
  _ = page.span(words, [(0, 2, "idiom")])
  page.stack.set_paragraphs([Paragraph { first_word: 1 }])
  expect page.draw(20) == "aa\nidiom\n\nbb cc"
}

fn houses(sentence: Str, parts: Str, only: Paragraph) -> Page {
  var page = Page(sentence)
  _ = page.subdivide(words, parts)
  page.stack.set_paragraphs([only])
  page
}

test "a word that fits where it falls stays whole, though a later line couldn't hold it" {
  page = houses("o evlerinizden", "o | ev -ler -iniz -den", paragraph(0, 0, 4, 0))
  expect page.draw(20) == "o evlerinizden\no ev -ler -iniz -den"
  expect page.draw(19) == """
    o
    o

        evlerinizden
        ev -ler -iniz

        -den
    """
}

test "a word that's too wide for a first line is split, and the rest goes by the later indent" {
  page = houses("ev", "ev -ler -iniz -den", paragraph(0, 12, 0, 0))
  expect page.draw(18) == "            ev\n            ev\n\n-ler -iniz -den"
}

test "a word that moves down to a wider line stays whole there" {
  page = houses("o ev", "o | ev -ler -iniz -den", paragraph(0, 12, 0, 0))
  expect page.draw(18) == "            o\n            o\n\nev\nev -ler -iniz -den"
}

test "a passage that moves down to a narrower line is wrapped again" {
  var page = Page("a bbb ccc ddd")
  _ = page.flow([(1, 4, "one two three four")])
  page.stack.set_paragraphs([paragraph(0, 0, 6, 0)])
  expect page.draw(13) == """
    a

          bbb ccc
          one two

          ddd
          three
          four
    """
}

test "a translation's cell sticks out of an indented line, though the next could hold it" {
  var page = Page("aaaaa bbb ccccc")
  _ = page.flow([(0, 3, "xxx yyyyyyyyyy zz")])
  page.stack.set_paragraphs([paragraph(0, 0, 0, 0), paragraph(1, 6, 0, 0)])
  expect page.draw(12) == """
    aaaaa
    xxx

          bbb
          yyyyyyyyyy

    ccccc
    zz
    """

  expect page.stack.wrap(12).width == 16
}

test "a paragraph that shows nothing takes no room" {
  var page = Page("a b c")
  translation = page.flow([(0, 1, "x"), (2, 3, "z")])
  page.stack.set_paragraphs([paragraph(0, 2, 2, 1), paragraph(1, 3, 3, 4), paragraph(2, 4, 4, 1)])
  expect page.draw_showing([translation], 20) == "  x\n\n\n    z"
  expect heads(page.stack.wrap_showing([translation], 20)) == [(0, 2, 0, true), (3, 4, 2, true)]
}

test "a paragraph's first line is the first that shows anything" {
  var page = Page("a b c d e f g")
  notes = page.span(words, [(0, 1, "w"), (5, 6, "yy"), (6, 7, "z")])
  page.stack.set_paragraphs([paragraph(1, 2, 1, 3)])
  expect heads(page.stack.wrap_showing([notes], 4))
    == [(0, 0, none, false), (5, 2, 0, true), (7, 1, 0, false)]
}

test "an indent may exceed the width, and each list is replaced unless it's refused" {
  var page = Page("ab cd")
  both = Tie { from: 0, to: 2 }
  page.stack.set_ties([both])
  page.stack.set_paragraphs([paragraph(0, 5, 5, 0)])
  before = page.stack.wrap(3)
  expect page.draw(3) == "     ab\n\n     cd" and before.width == 7

  at_1 = Paragraph { first_word: 1 }
  expect page.stack.set_paragraphs([Paragraph { first_word: 2 }]) fails :bad_range(0)
  expect page.stack.set_paragraphs([at_1, Paragraph { first_word: 1 << 56 }]) fails :bad_range(1)
  expect page.stack.set_paragraphs([at_1, at_1]) fails :out_of_order(1)
  expect page.stack.set_paragraphs([at_1, Paragraph { first_word: 0 }]) fails :out_of_order(1)
  expect page.stack.set_ties([Tie { from: 1, to: 1 }]) fails :bad_range(0)
  expect page.stack.set_ties([Tie { from: 1, to: 3 }]) fails :bad_range(0)
  expect page.stack.set_ties([both, Tie { from: 1, to: 2 }]) fails :out_of_order(1)
  expect page.stack.wrap(3) == before

  page.stack.set_paragraphs([])
  expect page.draw(3) == "ab\n\ncd" and page.stack.wrap(3).width == 2
}

test "the largest indents and spaces add up exactly" {
  most = 0xffff_ffff
  var stack = Stack([most, most], Style { gap: most, height: most })
  stack.set_paragraphs([paragraph(0, most, most, most), paragraph(1, most, most, most)])
  layout = stack.wrap(each(0, most), line_gap: most)
  expect (layout.width, layout.height) == (2 * most, 4 * most)
}
