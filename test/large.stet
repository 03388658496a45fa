// Wraps a book's worth of words, and one word with as many parts. Work that grew with the square of
// either would take hours.
import interlinear { Layout, Length, Paragraph, Passage, Span, Stack, Style, Tie, words }

const count = 500_000

data WrongCount { name: Text, placed: Int }

fn book() -> Stack {
  var stack = Stack(List.filled_by(count, word => Length(3 + word % 7)), Style { gap: 2 })
  parts = stack.subdivide(words, List.filled(count, [2, 3, 2]))
  _ = stack.annotate(parts, List.filled_by(3 * count, part => Length(1 + part % 5)))
  _ = stack.span(words, List.filled_by(count / 4, at => Span {
    from: 4 * at,
    to: 4 * at + 3,
    width: 40,
  }))

  _ = stack.flow([Passage { from: 0, to: count, widths: List.filled(count, 5) }])
  stack
}

// At width 80, the long passages keep ending lines early.
fn dialogue() -> Stack {
  var stack = Stack(List.filled(count, 6))
  for size in [2, 5] {
    _ = stack.flow(List.filled_by(count / size, at => {
      Passage {
        from: size * at,
        to: size * (at + 1),
        widths: List.filled(if at % 4 == 3 { 17 } else { 1 }, 4),
      }
    }))
  }

  stack
}

fn one_word() -> Stack {
  var stack = Stack([1])
  letters = stack.subdivide(words, [List.filled(count, 1)], Style { gap: 0 })
  for size in [2, 5] {
    _ = stack.span(letters, List.filled_by(count / size, at => {
      Span { from: size * at, to: size * (at + 1), width: size }
    }))
  }

  stack
}

// Gives a stack of `count` words a paragraph and a tie of the given sizes, over and over.
fn set(take stack: Stack, paragraph_size: Size, tie_size: Size) -> Stack {
  stack.set_paragraphs(List.filled_by(count / paragraph_size, at => {
    Paragraph { first_word: paragraph_size * at, first_indent: 4, later_indent: 8, space: 1 }
  }))

  stack.set_ties(List.filled_by(count / tie_size, at => {
    Tie { from: tie_size * at, to: tie_size * (at + 1) }
  }))

  stack
}

// Gives a stack of `count` words paragraphs of one size. All but the last avoid a lone last word.
fn asking(take stack: Stack, size: Size) -> Stack {
  stack.set_paragraphs(List.filled_by(count / size, at => {
    Paragraph { first_word: size * at, avoids_lone_last_word: at < count / size - 1 }
  }))

  stack
}

// At width 8, a move in any paragraph would change the breaks of every later one, up to the last.
fn dominoes() -> Stack {
  var stack = Stack(List.filled_by(count, word => if word % 4 == 0 { 1 } else { 2 }))
  _ = stack.flow(List.filled_by(count / 4 - 1, at => {
    Passage { from: 4 * at + 3, to: 4 * at + 5, widths: [2, 4, 1] }
  }))

  asking(stack, 4)
}

fn check(name: Str, stack: Stack, width: Length, cells: Int) {
  started = Clock.monotonic()
  layout = stack.wrap(width)
  Console.print(
    "{name} at width {width}: {layout.lines.size} lines in {Clock.monotonic() - started}"
  )
  placed = cell_count(layout)
  if placed != cells { fail WrongCount { name, placed } }
}

fn cell_count(layout: Layout) -> Int {
  layout.lines.sum(line => line.rows.sum(row => row.cells.size))
}

fn main() {
  (many, spoken, one) = (book(), dialogue(), one_word())
  (verse, tied) = (set(many, 10, 3), set(spoken, count, count))
  examples = asking(many, 5)
  for width in [0, 80, 0xffff_ffff] {
    check("a book", many, width, 8 * count + count / 4)
    check("a dialogue", spoken, width, count + 5 * (count / 2 + count / 5))
    check("one word", one, width, 1 + count + count / 2 + count / 5)
    check("a book in verse", verse, width, 8 * count + count / 4)
    check("a dialogue in one tie", tied, width, count + 5 * (count / 2 + count / 5))
    check("a book of examples", examples, width, 8 * count + count / 4)
  }

  check("a book of tied examples", asking(set(many, 6, 2), 6), 80, 8 * count + count / 4)
  check("dominoes", dominoes(), 8, count + 3 * (count / 4 - 1))
}
