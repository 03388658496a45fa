// When a word moves down to join its paragraph's last, and when it stays.
import interlinear { Length, Paragraph, words }
import ./page { Page, paragraph }

fn example(sentence: Str, first_indent: Length = 0, later_indent: Length = 0) -> Page {
  var page = Page(sentence)
  page.stack.set_paragraphs([paragraph(0, first_indent, later_indent, asks: true)])
  page
}

test "a word moves down to join the last, and its passage carries on" {
  var page = example("Los gatos negros duermen.", 2, 4)
  _ = page.flow([(0, 4, "The black cats are asleep.")])
  expect page.draw(20) == """
      Los gatos
      The black cats are

        negros duermen.
        asleep.
    """

  layout = page.stack.wrap(20)
  expect (layout.width, layout.height) == (20, 5)

  page.stack.set_paragraphs([paragraph(0, 2, 4)])
  expect page.draw(20) == "  Los gatos negros\n  The black cats are\n\n    duermen.\n    asleep."
}

test "a moved word and the last have to fit after the next line's indent" {
  expect example("Los gatos negros duermen.", 2, 5).draw(20)
    == "  Los gatos\n\n     negros duermen."

  page = example("Los gatos negros duermen.", 2, 6)
  expect page.draw(20) == "  Los gatos negros\n\n      duermen."
  expect page.stack.wrap(20).width == 18
}

test "a word stays if the line above a lone last word wouldn't keep two" {
  expect example("Los gatos duermen.").draw(16) == "Los gatos\n\nduermen."
  expect example("aaaaa bb cc d").draw(5) == "aaaaa\n\nbb cc\n\nd"
}

test "only a paragraph that asks avoids a lone last word" {
  var page = Page("uno dos tres cuatro uno dos tres cuatro")
  page.stack.set_paragraphs([paragraph(0, asks: true), paragraph(4)])
  expect page.draw(12) == "uno dos\n\ntres cuatro\n\nuno dos tres\n\ncuatro"

  // Words before the first paragraph can't ask, and one word has none to join it.
  page.stack.set_paragraphs([paragraph(4, asks: true), paragraph(7, asks: true)])
  expect page.draw(12) == "uno dos tres\n\ncuatro\n\nuno dos tres\n\ncuatro"
}

test "moving a word down changes no earlier line" {
  expect example("a b c d e f g").draw(5) == "a b c\n\nd e\n\nf g"
}

test "a hidden word can join a lone last word, and takes its parts along" {
  var page = example("o da eve geldi")
  parts = page.subdivide(words, "he | too | house -to | come -PAST")
  expect page.draw_showing([parts], 20) == "he too\n\nhouse -to come -PAST"
  expect page.draw_showing([parts], 19) == "he too house -to\n\ncome -PAST"
}

test "a split word that began earlier isn't one of the two that a line has to keep" {
  var page = example("evlerinizden o da geldi")
  _ = page.subdivide(words, "house -PL -your -from | he | too | came")
  expect page.draw(16) == """
    evlerinizden
    house -PL -your

          o  da
    -from he too

    geldi
    came
    """
}

test "a span's cell stays with its first word when a later one moves down" {
  var page = example("a b c dd")
  _ = page.span(words, [(1, 3, "bc")])
  expect page.draw(6) == "a b\n  bc\n\nc dd"
}

test "a word stays if its own passage's first cell wouldn't fit, even though the last word would" {
  var page = example("a b c d", 0, 5)
  _ = page.flow([(0, 3, "ww xx y")])
  _ = page.flow([(2, 4, "long")])
  expect page.draw(8) == "a b c\nww xx y\n    long\n\n     d"
}

test "two words that would leave a first line empty are measured at the first indent" {
  var page = example("a b c d", 1, 4)
  notes = page.span(words, [(2, 3, "two"), (3, 4, "six")])
  expect page.draw_showing([notes], 8) == " two six"

  page.stack.set_paragraphs([paragraph(0, 2, 0, asks: true)])
  expect page.draw_showing([notes], 8) == "    two\n\nsix"
}

test "a word stays if its passage would outlast it on the next line, and part the two" {
  var page = example("aa bb cc dd")
  fitting = page.flow([(0, 3, "one four so")])
  outlasting = page.flow([(0, 3, "one four six")])
  expect page.draw_showing([words, fitting], 8) == "aa bb\none four\n\ncc dd\nso"
  expect page.draw_showing([words, outlasting], 8) == "aa bb cc\none four\nsix\n\ndd"
}

test "a word joins one that a translation sent down, if that then finishes in time" {
  var page = example("a b c d")
  _ = page.flow([(0, 3, "one two six")])
  expect page.draw(20) == "a b\none two six\n\nc d"
}

test "a word stays if the last word's passage would have to move down again" {
  var page = example("aa bb cc dd")
  _ = page.flow([(3, 4, "one four")])
  expect page.draw(11) == "aa bb\n\ncc dd\n   one four"
  expect page.draw(10) == "aa bb cc\n\ndd\none four"
}

test "a word stays with the one that it's tied to" {
  expect example("a b c d e").tied([(2, 4)]).draw(7) == "a b\n\nc d e"
  expect example("a b c d e").tied([(1, 3)]).draw(7) == "a b c\n\nd e"

  // This tie is whole where it is, though a later line couldn't hold it.
  expect example("a b c d e", 0, 4).tied([(1, 4)]).draw(7) == "a b c d\n\n    e"
}

test "a tie that moves down with the last word is company enough" {
  expect example("a b c d e").tied([(2, 5)]).draw(7) == "a b\n\nc d e"
}

test "a tie that's too long for a line doesn't hold a word back" {
  expect example("a b c d").tied([(0, 4)]).draw(5) == "a b\n\nc d"
  expect example("a b c d e f g").tied([(0, 6)]).draw(5) == "a b c\n\nd e\n\nf g"
  expect example("a b c d e", 0, 2).tied([(1, 5)]).draw(7) == "a b c\n\n  d e"

  // A tie that begins its paragraph can only begin the first line.
  expect example("a b c d", 2, 0).tied([(0, 4)]).draw(7) == "  a b\n\nc d"
  expect example("a b c d eee", 6, 0).tied([(0, 4)]).draw(7) == "      a\n\nb c\n\nd eee"
}

test "a tie with nothing shown before it in its paragraph is measured at the first indent" {
  var page = example("a b c d", 2, 0).tied([(1, 4)])
  notes = page.span(words, [(1, 2, "bb"), (2, 3, "cc"), (3, 4, "dd")])
  expect page.draw_showing([notes], 9) == "   bb\n\ncc dd"

  // A passage that carries on into the paragraph isn't before its first word.
  var carried = Page("z a b c d").tied([(1, 5)])
  _ = carried.flow([(0, 5, "zzzzzzz y")])
  carried.stack.set_paragraphs([paragraph(1, 2, 0, asks: true)])
  expect carried.draw(7) == "z\nzzzzzzz\n\n  a b\n  y\n\nc d"
}

test "a tie that would fit is parted only where a translation needs it" {
  var page = example("a b c d").tied([(0, 4)])
  _ = page.flow([(0, 3, "one two six")])
  expect page.draw(20) == "a b c\none two six\n\nd"

  var longer = example("a b c d eeeeee").tied([(0, 4)])
  _ = longer.flow([(0, 1, "one")])
  expect longer.draw(8) == "a\none\n\nb c d\n\neeeeee"
}

test "a tie that ends the paragraph counts as its last word" {
  expect example("Los gatos negros duermen .").tied([(3, 5)]).draw(20)
    == "Los gatos\n\nnegros duermen ."
}

test "the two words that a line keeps when it gives one up may be tied" {
  expect example("Sí , ellos duermen .").tied([(0, 2), (3, 5)]).draw(16)
    == "Sí ,\n\nellos duermen ."
}

test "a tie that ends the line above moves down whole" {
  expect example("a b c d eee").tied([(2, 4)]).draw(8) == "a b\n\nc d eee"
}

test "one tie joins another, if both fit after the indent" {
  ties: List<(Size, Size)> = [(2, 4), (4, 6)]
  expect example("Los gatos negros , duermen .", 0, 2).tied(ties).draw(20)
    == "Los gatos\n\n  negros , duermen ."
  expect example("Los gatos negros , duermen .", 0, 3).tied(ties).draw(20)
    == "Los gatos negros ,\n\n   duermen ."
}

test "a tie stays if the line above would keep only one word" {
  expect example("Los gatos , duermen .").tied([(1, 3), (3, 5)]).draw(18)
    == "Los gatos ,\n\nduermen ."
}

test "a tie stays if its passage would outlast it on the next line, and part it from the last word" {
  var page = example("aa bb c d e").tied([(2, 4)])
  fitting = page.flow([(0, 4, "one four six")])
  outlasting = page.flow([(0, 4, "one four five")])
  expect page.draw_showing([words, fitting], 9) == "aa bb\none four\n\nc d e\nsix"
  expect page.draw_showing([words, outlasting], 9) == "aa bb c d\none four\nfive\n\ne"
}

test "a moved word and the tie that it joins have to fit whole" {
  expect example("a b c dd e f", 0, 2).tied([(3, 6)]).draw(10) == "a b\n\n  c dd e f"
  expect example("a b c dd e f", 0, 3).tied([(3, 6)]).draw(10) == "a b c\n\n   dd e f"
}

test "a paragraph's start cuts the tie that counts as the last word" {
  var page = Page("a b c d . e f").tied([(3, 7)])
  page.stack.set_paragraphs([paragraph(0, asks: true), paragraph(5, asks: true)])
  expect page.draw(7) == "a b\n\nc d .\n\ne f"
}

test "a word stays if a translation would part the tie that it joined" {
  var page = example("a b c dddd .").tied([(3, 5)])
  _ = page.flow([(3, 4, "long one")])
  expect page.draw(9) == "a b c\n\ndddd\nlong one\n\n."
}

test "a word joins a tie that a translation would part only if it stayed" {
  var page = example("aa bb cc dd .").tied([(3, 5)])
  _ = page.flow([(0, 4, "one four six")])
  expect page.draw(8) == "aa bb\none four\n\ncc dd .\nsix"
}

test "a last word that's parted from its tie anyway is joined by one word" {
  expect example("a b c dd e f g").tied([(3, 7)]).draw(6) == "a b c\n\ndd e\n\nf g"
}

// The passage starts at the first paragraph's last word, and runs on to the word `to`.
fn verse(to: Size, later: [Paragraph]) -> Page {
  var page = Page("aa bb cc dd e f g h")
  _ = page.flow([(3, to, "one four x")])
  page.stack.set_paragraphs([paragraph(0, asks: true)] + later)
  page
}

test "a word stays if its move would leave more of a shown passage for the next paragraph" {
  page = verse(8, [paragraph(4)])
  expect page.draw(8) == "aa bb cc\n\ndd\none four\n\ne f g h\nx"
  expect page.draw_showing([words], 8) == "aa bb\n\ncc dd\n\ne f g h"
}

test "a word stays if its move would change the next paragraph's breaks, even if that one asks" {
  page = verse(5, [each(paragraph(4), paragraph(4, asks: true))])
  expect page.draw(8) == "aa bb cc\n\ndd\none four\n\ne f g h\nx"
}

test "a word stays if its move would change which of the next paragraph's lines is its first" {
  var page = Page("a b c d e f g h i")
  notes = page.span(words, [(8, 9, "n")])
  translation = page.flow([(4, 9, "x y")])
  page.stack.set_paragraphs([paragraph(0, asks: true), paragraph(5, 1, 0)])
  expect page.draw_showing([notes, translation], 3) == "x y\n\n n"
}

test "a word stays if its move would give the next paragraph a line of just the translation" {
  var page = Page("a b c d e f g")
  translation = page.flow([(5, 7, "xx y")])
  page.stack.set_paragraphs([paragraph(0, asks: true), paragraph(6)])
  expect page.draw_showing([translation], 4) == "xx y"
}

test "a word stays if its move would change a paragraph after the next" {
  page = verse(6, [paragraph(4, 4, 0), paragraph(5)])
  expect page.draw(8) == "aa bb cc\n\ndd\none four\n\n    e\n    x\n\nf g h"

  var longer = Page("aa bb cc dd e f g h")
  _ = longer.flow([(3, 6, "one four seven x")])
  longer.stack.set_paragraphs([paragraph(0, asks: true), paragraph(4, asks: true), paragraph(5)])
  expect longer.draw(8) == "aa bb cc\n\ndd\none four\n\ne\nseven x\n\nf g h"
}

test "a word stays if the next paragraph would pass a change on to a later one" {
  var page = Page("aa bb cc dd e f g h i")
  _ = page.flow([(3, 5, "one four x"), (6, 8, "two to")])
  last = each(paragraph(7), paragraph(7, asks: true))
  page.stack.set_paragraphs([paragraph(0, asks: true), paragraph(4, asks: true), last])
  expect page.draw(8) == "aa bb cc\n\ndd\none four\n\ne f g\nx   two\n\nh\nto\n\ni"
}

// A move in any paragraph but the last would make the next one's first word end a line, and so on.
fn dominoes(last: Paragraph) -> Page {
  var page = Page("a bb cc dd ".repeat(4))
  _ = page.flow([(3, 5, "on four x"), (7, 9, "on four x"), (11, 13, "on four x")])
  page.stack.set_paragraphs([
    paragraph(0, asks: true),
    paragraph(4, asks: true),
    paragraph(8, asks: true),
    last,
  ])
  page
}

fn words_by_line(page: Page) -> List<Size> {
  page.stack.wrap(8).lines.map(line => line.rows[0].cells.size)
}

test "of a chain of paragraphs that passages link, only the last can move a word" {
  expect words_by_line(dominoes(paragraph(12))) == [3, 1, 3, 1, 3, 1, 3, 1]
  expect words_by_line(dominoes(paragraph(12, asks: true))) == [3, 1, 3, 1, 3, 1, 2, 2]
}

test "a word stays unless each shown translation would have the same cells left" {
  var page = Page("aa bb cc dd aa bb cc dd e f g h")
  _ = page.flow([(3, 12, "one four four four four four")])
  _ = page.flow([(7, 9, "one four x")])
  page.stack.set_paragraphs([paragraph(0, asks: true), paragraph(4, asks: true), paragraph(8)])
  expect words_by_line(page) == [3, 1, 3, 1, 4]
}

test "no cell is left for a later paragraph's line that's too narrow for it" {
  page = verse(8, [paragraph(4, 5, 0)])
  expect page.draw(8) == "aa bb cc\n\ndd\none four\n\n     e f\n     x\n\ng h"
  expect page.stack.wrap(8).width == 8
}

test "a word stays if its move would give the next paragraph a lone last word" {
  var page = Page("a bb cc dd eee ff")
  _ = page.flow([(3, 5, "xx yyyy z")])
  page.stack.set_paragraphs([paragraph(0, asks: true), paragraph(4, asks: true)])
  expect page.draw(8) == "a bb cc\n\ndd\nxx yyyy\n\neee ff\nz"
}

test "a passage that goes on into the next paragraph allows a move, if the same cells are left" {
  var page = Page("uno dos tres cuatro cinco seis")
  _ = page.flow([(0, 6, "one two three four five six")])
  page.stack.set_paragraphs([paragraph(0, asks: true), paragraph(4, asks: true)])
  expect page.draw(12) == "uno dos\none two\n\ntres cuatro\nthree four\n\ncinco seis\nfive six"
}

test "a word stays if a cell would stick out of the next paragraph" {
  var page = Page("aa bb cc dd ee")
  _ = page.flow([(3, 5, "xx yyyyy")])
  later = paragraph(4, 4, 4)
  page.stack.set_paragraphs([paragraph(0, asks: true), later])
  expect page.draw(8) == "aa bb cc\n\ndd\nxx yyyyy\n\n    ee"

  layout = page.stack.wrap(8)
  expect (layout.width, layout.height) == (8, 6)
}

// At width 20, a move takes the second translation's long cell down to the later indent.
fn overhang(later_indent: Length) -> Page {
  var page = example("aa bb cc dd", 0, later_indent)
  _ = page.flow([(0, 3, "pppp qqqqq")])
  _ = page.flow([(2, 4, "x yyyyyyyyyyy")])
  page
}

test "a word stays if a cell would stick out of its own paragraph" {
  expect overhang(10).draw(20) == """
    aa bb cc
    pppp qqqqq
          x yyyyyyyyyyy

              dd
    """

  expect overhang(10).stack.wrap(20).width == 19
}

test "a word moves if a translation's cell just fits the later indent that it's taken to" {
  expect overhang(9).draw(20) == """
    aa bb
    pppp qqqqq

             cc dd
             x
             yyyyyyyyyyy
    """

  expect overhang(9).stack.wrap(20).width == 20
}

test "a cell that sticks out either way doesn't stop a move, but excuses no other cell" {
  (later_indent, words_kept) = each((9, 2), (10, 3))
  var page = overhang(later_indent)
  _ = page.flow([(2, 4, "z " + "z".repeat(21))])
  expect page.stack.wrap(20).lines[0].rows[0].cells.size == words_kept
}
