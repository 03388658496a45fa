// When a passage may start part way along a line, and when its first word moves down instead.
import interlinear { words }
import ./page { Page }

fn grace() -> Page {
  var page = Page("Hai. Itadakimasu.")
  _ = page.flow([(0, 1, "Yes."), (1, 2, "I humbly receive this meal.")])
  page
}

test "a passage that needs a second row starts a new line" {
  expect grace().draw(24) == """
    Hai.
    Yes.

    Itadakimasu.
    I humbly receive this
    meal.
    """
}

test "a passage that just fits its row stays where it is" {
  expect grace().draw(32) == """
    Hai. Itadakimasu.
    Yes. I humbly receive this meal.
    """
}

test "a passage that just misses moves down, and may then need only one row" {
  expect grace().draw(31) == """
    Hai.
    Yes.

    Itadakimasu.
    I humbly receive this meal.
    """
}

test "a passage moves down past a word that has no translation" {
  var page = Page("Hai. Itadakimasu.")
  _ = page.flow([(1, 2, "I humbly receive this meal.")])
  expect page.draw(24) == """
    Hai.

    Itadakimasu.
    I humbly receive this
    meal.
    """
}

test "a hidden translation moves nothing" {
  expect grace().draw_showing([words], 24) == "Hai. Itadakimasu."
}

test "a passage whose words go on to the next line stays where it is" {
  var page = Page("Hola. Los gatos negros duermen.")
  _ = page.flow([(0, 1, "Hi."), (1, 5, "The black cats are all asleep.")])
  expect page.draw(22) == """
    Hola. Los gatos negros
    Hi.   The black cats

    duermen.
    are all asleep.
    """
}

test "of several passages that would end a line, the latest one does" {
  var page = Page("Ja. Na gut.")
  _ = page.flow([(0, 1, "Yes"), (1, 3, "Oh, very well then.")])
  _ = page.flow([(2, 3, "de acuerdo, vale")])
  expect page.draw(20) == """
    Ja. Na
    Yes Oh, very well

    gut.
    then.
    de acuerdo, vale
    """
}

test "a passage moves down past the end of a split word" {
  var page = Page("evlerimizden geldi.")
  _ = page.subdivide(words, "house -PLURAL -our -from | come -PAST")
  _ = page.flow([(0, 1, "from our houses"), (1, 2, "she has come back")])
  expect page.draw(22) == """
    evlerimizden
    house -PLURAL -our
    from our houses

    -from

    geldi.
    come -PAST
    she has come back
    """
}
