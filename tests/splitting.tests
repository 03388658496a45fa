import interlinear { Tier, words }
import ./page { Page }

const parts = Tier { index: 1 }

fn houses() -> Page {
  var page = Page("o evlerimizden geldi")
  _ = page.subdivide(words, "o | ev -ler -imiz -den | gel -di")
  _ = page.annotate(parts, "she house PLURAL our from come PAST")
  page
}

test "a word that fits on a line of its own is never split" {
  expect houses().draw(23) == """
    o
    o
    she

    evlerimizden
    ev    -ler   -imiz -den
    house PLURAL our   from

    geldi
    gel  -di
    come PAST
    """
}

test "an oversized word begins a line, and is split between its parts" {
  expect houses().draw(14) == """
    o
    o
    she

    evlerimizden
    ev    -ler
    house PLURAL

    -imiz -den
    our   from

    geldi
    gel  -di
    come PAST
    """
}

test "the next word may follow the end of a split one" {
  expect houses().draw(18).ends_with("     geldi\n-den gel  -di\nfrom come PAST")
}

test "a note on the whole word stays with its first part" {
  var page = Page("abc")
  _ = page.subdivide(words, "aaa bbb ccc")
  _ = page.annotate(words, "NOUN")
  expect page.draw(7) == "abc\naaa bbb\nNOUN\n\nccc"
}

test "a span over some of the parts holds them together, unless it's hidden" {
  var page = Page("abc")
  _ = page.subdivide(words, "aaa bbb ccc")
  _ = page.span(parts, [(1, 3, "X")])
  expect page.draw(7) == "abc\naaa\n\nbbb ccc\nX"
  expect page.draw_showing([words, parts], 7) == "abc\naaa bbb\n\nccc"
}

test "a span that comes in from the word before holds its parts together" {
  var page = Page("z abc")
  _ = page.subdivide(words, "y z | aaa bbb ccc")
  _ = page.span(parts, [(1, 4, "X")])
  expect page.draw(4) == "z\ny z\n  X\n\nabc\naaa bbb\n\nccc"
}

test "two tokenizers are split only where both end a token" {
  var page = Page("unreadable")
  letters = page.subdivide(words, "u n r e a d a b l e", gap: 0)
  one = page.span(letters, [(0, 2, "un"), (2, 6, "read"), (6, 8, "ab"), (8, 10, "le")])
  other = page.span(letters, [(0, 3, "unr"), (3, 6, "ead"), (6, 10, "able")])
  expect page.draw_showing([one, other], 11) == "un read\nunr  ead\n\nab le\nable"
}

test "separate subdivisions share no boundary, even where they happen to be level" {
  var page = Page("abcd")
  _ = page.subdivide(words, "aaa bbb")
  _ = page.subdivide(words, "ccc ddd")
  expect page.draw(5) == "abcd\naaa bbb\nccc ddd"
  expect page.stack.wrap(5).width == 7
  expect page.draw_showing([words, parts], 5) == "abcd\naaa\n\nbbb"
}

test "a third tier gives separate subdivisions no shared boundary, wherever it's shown" {
  var page = Page("abcd")
  _ = page.subdivide(words, "aaa bbb")
  other = page.subdivide(words, "ccc ddd")
  notes = page.annotate(parts, "x y")
  expect page.draw_showing([parts, other, notes], 5) == "aaa bbb\nccc ddd\nx   y"
  expect page.draw_showing([other, parts, notes], 5) == "ccc ddd\naaa bbb\nx   y"
  expect page.draw_showing([parts, notes, other], 5) == "aaa bbb\nx   y\nccc ddd"
}

// Draws two words, beneath the given parts of a hidden span over both.
fn beneath_a_span(word_parts: Str, span_parts: Str) -> Text {
  var page = Page("a z")
  _ = page.subdivide(words, word_parts)
  idiom = page.span(words, [(0, 2, "idiom")])
  pieces = page.subdivide(idiom, span_parts)
  page.draw_showing([pieces, parts], 5)
}

test "a span's part doesn't cover a word just by ending level with it" {
  expect beneath_a_span("aaa bbb | zzz", "1234567 8") == "1234567\naaa bbb\n\n8\nzzz"
  expect beneath_a_span("aaa bbb | zzz", "12345678 9") == "12345678\naaa\n\nbbb\n\n 9\nzzz"
}

test "a span's part doesn't cover a word just by starting level with it" {
  expect beneath_a_span("aaa | yyy zzz", "123 4") == "123\naaa\n\n4\nyyy zzz"
  expect beneath_a_span("aaa | yyy zzz", "12 3") == "12 3\naaa\n\nyyy\n\nzzz"
}

test "a boundary is shared even if a hidden, empty part comes first in its piece" {
  var page = Page("ab")
  _ = page.subdivide(words, "aaa bbb")
  sounds = page.subdivide(parts, "a | b b")
  stress = page.span(sounds, [(2, 3, "!")])
  expect page.draw_showing([words, parts, stress], 4) == "ab\naaa\n\nbbb\n!"
}

test "a part isn't split by a finer tier" {
  var page = Page("ab")
  _ = page.subdivide(words, "a b")
  _ = page.subdivide(parts, "11 22 33 | 44")
  expect page.draw(5) == "ab\na\n11 22 33\n\nb\n44"
}

test "parts still wrap beneath a word whose own cell sticks out" {
  var page = Page("aaabbbcccddd")
  _ = page.subdivide(words, "aaa bbb ccc ddd")
  expect page.draw(7) == "aaabbbcccddd\naaa bbb\n\nccc ddd"
  expect page.draw_showing([parts], 7) == "aaa bbb\n\nccc ddd"
}

test "a note on a hidden part holds another subdivision together, however narrow it is" {
  var page = Page("abc")
  _ = page.subdivide(words, "aaa bbb ccc")
  hidden = page.subdivide(words, "x y")
  short = page.span(hidden, [(0, 1, "NEG")])
  expect page.draw_showing([parts, short], 3) == "aaa bbb ccc\nNEG"

  long = page.span(hidden, [(0, 1, "NEGA")])
  expect page.draw_showing([parts, long], 3) == "aaa bbb ccc\nNEGA"
}

// Nothing says where the morphemes fall among the letters, so any split might be inside a token.
test "tokens that leave a word's last letter out still share no boundary with its morphemes" {
  var page = Page("unreadable.")
  _ = page.subdivide(words, "un read able .")
  glosses = page.annotate(parts, "NEGATIVE.PREFIX read ABILITY STOP")
  letters = page.subdivide(words, "u n r e a d a b l e .", gap: 0)
  tokens = page.span(letters, [(0, 6, "unread"), (6, 10, "able")])
  expect page.draw_showing([parts, glosses, tokens], 18) == """
    un              read able    .
    NEGATIVE.PREFIX read ABILITY STOP
    unread able
    """
}

test "morphemes that span the same letters as the tokens do share their boundaries" {
  var page = Page("unreadable.")
  letters = page.subdivide(words, "u n r e a d a b l e .", gap: 0)
  morphemes = page.span(letters, [(0, 2, "un"), (2, 6, "read"), (6, 10, "able"), (10, 11, ".")])
  tokens = page.span(letters, [(0, 6, "unread"), (6, 10, "able")])
  expect page.draw_showing([morphemes, tokens], 4) == "un read\nunread\n\nable\nable\n\n."
}

test "glosses that annotate the parts let a word be split" {
  var page = Page("evlerinizden")
  _ = page.subdivide(words, "ev -ler -iniz -den")
  _ = page.annotate(parts, "house PLURAL your from")
  expect page.draw(16) == """
    evlerinizden
    ev    -ler
    house PLURAL

    -iniz -den
    your  from
    """

  expect page.stack.wrap(16).width == 12
}

test "glosses that subdivide a word a second time keep it from being split" {
  var page = Page("evlerinizden")
  _ = page.subdivide(words, "ev -ler -iniz -den")
  _ = page.subdivide(words, "house PLURAL your from")
  expect page.draw(16) == """
    evlerinizden
    ev -ler -iniz -den
    house PLURAL your from
    """

  expect page.stack.wrap(16).width == 22
}

test "a span's part sticks out if it shares no boundary with the parts of the word above it" {
  var page = Page("aaaaaaaaaa bbbbbb")
  _ = page.subdivide(words, "ccccc ddddd | eeeeee")
  span = page.span(words, [(0, 2, "sss")])
  span_parts = page.subdivide(span, "xxxxxxxx yyyyyyyy")
  expect page.draw(14) == """
    aaaaaaaaaa
    ccccc ddddd
    sss
    xxxxxxxx yyyyyyyy

    bbbbbb
    eeeeee
    """

  expect page.stack.wrap(14).width == 17
  expect page.draw_showing([words, span, span_parts], 14) == """
    aaaaaaaaaa
    sss
    xxxxxxxx

      bbbbbb
    yyyyyyyy
    """

  expect page.stack.wrap_showing([words, span, span_parts], 14).width == 10
}
