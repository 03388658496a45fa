import interlinear { Passage, Stack, words }
import ./page { Page }

test "a translation flows beneath each line until it's used up" {
  var page = Page("los gatos negros duermen todo el dia")
  _ = page.flow([(0, 7, "Black cats nap all day.")])
  expect page.draw(16) == """
    los gatos negros
    Black cats nap

    duermen todo el
    all day.

    dia
    """
}

test "each passage starts level with its first word" {
  var page = Page("Buenos dias. Como esta usted?")
  _ = page.flow([(0, 2, "Morning."), (2, 5, "How are you?")])
  expect page.draw(22) == """
    Buenos dias. Como esta
    Morning.     How are

    usted?
    you?
    """
}

test "a passage that outlasts its words ends the line, and takes more rows" {
  var page = Page("Itadakimasu. Hai.")
  _ = page.flow([(0, 1, "I humbly receive this meal."), (1, 2, "Yes.")])
  expect page.draw(20) == """
    Itadakimasu.
    I humbly receive
    this meal.

    Hai.
    Yes.
    """
}

test "a passage never runs under a word that it doesn't translate" {
  var page = Page("aaa bbb")
  _ = page.flow([(0, 1, "x y z")])
  expect page.draw(40) == "aaa\nx y z\n\nbbb"

  var snug = Page("aaa bbb")
  _ = snug.flow([(0, 1, "x y")])
  expect snug.draw(40) == "aaa bbb\nx y"
}

test "a word moves down if its passage's first cell wouldn't fit" {
  var page = Page("aaaa b c d e f")
  _ = page.flow([(1, 6, "longest")])
  expect page.draw(10) == "aaaa\n\nb c d e f\nlongest"
}

test "a translation flows beneath the parts of a split word" {
  var page = Page("ev")
  _ = page.subdivide(words, "house -PLURAL -our -from")
  _ = page.flow([(0, 1, "out of our own houses")])
  expect page.draw(13) == "ev\nhouse -PLURAL\nout of our\n\n-our -from\nown houses"
}

test "two translations flow apart, and either may be shown alone" {
  var page = Page("ja nein")
  english = page.flow([(0, 2, "yes or else no")])
  _ = page.flow([(0, 1, "si"), (1, 2, "no")])
  expect page.draw(9) == "ja nein\nyes or\nelse no\nsi no"
  expect page.draw_showing([english], 9) == "yes or\nelse no"
}

test "bad passages are refused, and so is lining a tier up with a translation" {
  var stack = Stack([1, 1])
  one = Passage { from: 0, to: 2, widths: [4] }
  expect stack.flow([Passage { ..one, to: 3 }]) fails :bad_range(0)
  expect stack.flow([one, one]) fails :out_of_order(1)
  translation = stack.flow([one])
  expect stack.annotate(translation, [1]) fails :flowing_parent(translation)
  expect stack.span(translation, []) fails :flowing_parent(translation)
}

test "a translation keeps its own gap before the next word, and not the words'" {
  var page = Page("aaa bbb", gap: 3)
  _ = page.flow([(0, 1, "xx yy"), (1, 2, "zz")])
  expect page.draw(40) == "aaa   bbb\nxx yy zz"
}
