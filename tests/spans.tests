import interlinear { Span, Stack, Tier, words }
import ./page { Page }

test "a span that fits over its words widens nothing" {
  var page = Page("he kicked the bucket today")
  _ = page.span(words, [(1, 4, "died unexpectedly"), (4, 5, "now")])
  expect page.draw(40) == """
    he kicked the bucket today
       died unexpectedly now
    """
}

test "a wider span spreads its words evenly, by just what it needs" {
  var page = Page("a b c d")
  _ = page.span(words, [(0, 3, "0123456789"), (3, 4, "x")])
  expect page.draw(40) == """
    a  b   c   d
    0123456789 x
    """
}

test "a span stays with its first word when a line breaks inside it" {
  var page = Page("he kicked the bucket")
  _ = page.span(words, [(1, 4, "died")])
  expect page.draw(10) == "he kicked\n   died\n\nthe bucket"
}

test "a word moves down if the span that starts at it wouldn't fit" {
  var page = Page("he kicked the bucket")
  _ = page.span(words, [(1, 4, "died unexpectedly")])
  expect page.draw(18) == "he\n\nkicked the bucket\ndied unexpectedly"
}

test "spans may cover other spans, cross each other and cross words" {
  var page = Page("les amis rient")
  sounds = page.subdivide(words, "l e z | a m i | r i")
  syllables = page.span(sounds, [(0, 2, "le"), (2, 4, "za"), (4, 6, "mi"), (6, 8, "ri")])
  _ = page.span(syllables, [(1, 3, "foot")])
  _ = page.span(words, [(0, 2, "NP"), (2, 3, "VP")])
  expect page.draw(40) == """
    les   amis  rient
    l e z a m i r i
    le  za  mi  ri
        foot
    NP          VP
    """
}

test "a span may be subdivided" {
  var page = Page("a b c")
  idiom = page.span(words, [(0, 2, "idiom")])
  _ = page.subdivide(idiom, "one two three")
  expect page.draw(40) == """
    a      b      c
    idiom
    one two three
    """
}

fn add_spans(ranges: [(Size, Size)]) -> Tier {
  var stack = Stack([1, 1, 1])
  stack.span(words, ranges.map(((from, to)) => Span { from, to, width: 1 }))
}

test "spans that are empty, out of range, unsorted or overlapping are refused" {
  expect add_spans([]) succeeds
  expect add_spans([(0, 2), (2, 3)]) succeeds
  expect add_spans([(1, 1)]) fails :bad_range(0)
  expect add_spans([(2, 1)]) fails :bad_range(0)
  expect add_spans([(0, 1), (2, 4)]) fails :bad_range(1)
  expect add_spans([(2, 3), (0, 1)]) fails :out_of_order(1)
  expect add_spans([(0, 2), (1, 3)]) fails :out_of_order(1)
}
