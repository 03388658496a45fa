import interlinear { Tier, words }
import ./page { Page }

const parts = Tier { index: 1 }

fn houses() -> Page {
  var page = Page("o evlerimizden geldi")
  _ = page.subdivide(words, "o | ev -ler -imiz -den | gel -di")
  _ = page.annotate(parts, "she house PLURAL our from come PAST")
  page
}

test "a word that fits on a line of its own is never split" {
  expect houses().draw(23) == """
    o
    o
    she

    evlerimizden
    ev    -ler   -imiz -den
    house PLURAL our   from

    geldi
    gel  -di
    come PAST
    """
}

test "an oversized word begins a line, and is split between its parts" {
  expect houses().draw(14) == """
    o
    o
    she

    evlerimizden
    ev    -ler
    house PLURAL

    -imiz -den
    our   from

    geldi
    gel  -di
    come PAST
    """
}

test "the next word may follow the end of a split one" {
  expect houses().draw(18).ends_with("     geldi\n-den gel  -di\nfrom come PAST")
}

test "a note on the whole word stays with its first part" {
  var page = Page("abc")
  _ = page.subdivide(words, "aaa bbb ccc")
  _ = page.annotate(words, "NOUN")
  expect page.draw(7) == "abc\naaa bbb\nNOUN\n\nccc"
}

test "a span over some of the parts holds them together, unless it's hidden" {
  var page = Page("abc")
  _ = page.subdivide(words, "aaa bbb ccc")
  _ = page.span(parts, [(1, 3, "X")])
  expect page.draw(7) == "abc\naaa\n\nbbb ccc\nX"
  expect page.draw_showing([words, parts], 7) == "abc\naaa bbb\n\nccc"
}

test "so does a span that comes in from the word before" {
  var page = Page("z abc")
  _ = page.subdivide(words, "y z | aaa bbb ccc")
  _ = page.span(parts, [(1, 4, "X")])
  expect page.draw(4) == "z\ny z\n  X\n\nabc\naaa bbb\n\nccc"
}

test "two tokenizers are split only where both end a token" {
  var page = Page("unreadable")
  letters = page.subdivide(words, "u n r e a d a b l e", gap: 0)
  one = page.span(letters, [(0, 2, "un"), (2, 6, "read"), (6, 8, "ab"), (8, 10, "le")])
  other = page.span(letters, [(0, 3, "unr"), (3, 6, "ead"), (6, 10, "able")])
  expect page.draw_showing([one, other], 11) == "un read\nunr  ead\n\nab le\nable"
}

test "separate subdivisions share no boundary, even where they happen to be level" {
  var page = Page("abcd")
  _ = page.subdivide(words, "aaa bbb")
  _ = page.subdivide(words, "ccc ddd")
  expect page.draw(5) == "abcd\naaa bbb\nccc ddd"
  expect page.stack.wrap(5).width == 7
  expect page.draw_showing([words, parts], 5) == "abcd\naaa\n\nbbb"
}

test "a boundary is shared even if a hidden, empty part comes first in its piece" {
  var page = Page("ab")
  _ = page.subdivide(words, "aaa bbb")
  sounds = page.subdivide(parts, "a | b b")
  stress = page.span(sounds, [(2, 3, "!")])
  expect page.draw_showing([words, parts, stress], 4) == "ab\naaa\n\nbbb\n!"
}

test "a part isn't split by a finer tier" {
  var page = Page("ab")
  _ = page.subdivide(words, "a b")
  _ = page.subdivide(parts, "11 22 33 | 44")
  expect page.draw(5) == "ab\na\n11 22 33\n\nb\n44"
}

test "parts still wrap beneath a word whose own cell sticks out" {
  var page = Page("aaabbbcccddd")
  _ = page.subdivide(words, "aaa bbb ccc ddd")
  expect page.draw(7) == "aaabbbcccddd\naaa bbb\n\nccc ddd"
  expect page.draw_showing([parts], 7) == "aaa bbb\n\nccc ddd"
}
