// Tries the rules for lone last words, by wrapping random stacks before and after their paragraphs
// ask to avoid one. These tests know nothing of how a move is chosen.
import interlinear { Layout, Length, Line, Paragraph, Row, Stack, Tie, Tier, words }
import random
import ./samples { Sample, most_of }

// The paragraphs in `askers` ask only in `after`. The others ask, or don't, alike in both layouts.
data Change {
  sample: Sample,
  shown: List<Tier>,
  width: Length,
  askers: List<Size>,
  before: Layout,
  after: Layout,
}

// Returns the changes that asking makes to some random stacks.
fn changes(seed: u64) -> List<Change> {
  var rng = random.new(seed), found = List<Change>()
  for _ in 0..600 {
    width = rng.below(30)
    sample = Sample.asking(edit rng, width)
    tiers = sample.stack.tiers()
    shown = if rng.below(2) == 0 { tiers } else { most_of(edit rng, tiers) }
    after = sample.stack.wrap_showing(shown, width)
    for askers in each_and_all_askers(sample) {
      var stack = copy sample.stack, paragraphs = copy sample.paragraphs
      for asker in askers { paragraphs[asker].avoids_lone_last_word = false }
      stack.set_paragraphs(paragraphs)
      before = stack.wrap_showing(shown, width)
      if before != after {
        found.push(Change { sample, shown, width, askers, before, after })
      }
    }
  }

  found
}

// Returns each paragraph that asks by itself, and then all of them together.
fn each_and_all_askers(sample: Sample) -> List<List<Size>> {
  numbers = List.filled_by(sample.paragraphs.size, number => Size(number))
  all = numbers.filter(number => sample.paragraphs[number].avoids_lone_last_word)
  var choices: List<List<Size>> = all.map(number => [number])
  if all.size > 1 { choices.push(all) }
  choices
}

test "avoiding a lone last word changes nothing above the line that gives a word up" (seed: u64) {
  for change in changes(seed).filter(change => change.shown.has(words)) {
    sample = change.sample
    (was, now) = (sample.word_lines(change.before), sample.word_lines(change.after))
    moved = List.filled_by(was.size, word => word).first_where(word => was[word] != now[word])
      else panic("the layout changed, and no word moved")
    line = was[moved]
    expect change.after.lines[..line] == change.before.lines[..line]
    expect now.count(other => other == line) >= 2

    // One word or one tie moves, and shares a line with just its paragraph's last word or tie.
    paragraph = change.before.lines[line].paragraph else panic("a word moved in no paragraph")
    expect change.askers.has(paragraph)
    (lone, last) = (was.count(other => other <= line), sample.last_word(paragraph))
    expect lone == last or lone == sample.tie_ending_at(last + 1)?.from
    expect moved + 1 == lone or moved == sample.tie_ending_at(lone)?.from
    expect now.count(other => other <= line) == moved
    expect now.count(other => other <= line + 1) == last + 1

    // It wasn't taken from a tie that was whole.
    for tie in sample.cut_ties().filter(tie => tie.from < moved < tie.to) {
      expect was[tie.from] != was[tie.to - 1]
    }
  }
}

// Returns the lines that aren't in any of `paragraphs`, each as if it were at the top of the page.
fn lines_outside(layout: Layout, paragraphs: [Size]) -> List<Line> {
  layout.lines
    .filter(line => paragraphs.all(paragraph => line.paragraph != paragraph))
    .map(line => {
      Line { ..line, y: 0, rows: line.rows.map(row => Row { ..row, y: row.y - line.y }) }
    })
}

test "a paragraph's asking changes no other's lines, except how far down they are" (seed: u64) {
  for change in changes(seed) {
    expect lines_outside(change.after, change.askers) == lines_outside(change.before, change.askers)
  }
}

// Returns the tier and the index of each cell that ends past `width`.
fn sticking_out(layout: Layout, width: Length) -> List<(Tier, Size)> {
  layout.lines.flat_map(line => line.rows).flat_map(row => {
    row.cells.filter(cell => cell.x + cell.width > width).map(cell => (row.tier, cell.index))
  })
}

test "asking never makes a cell stick out that would have fit" (seed: u64) {
  for change in changes(seed) {
    before = sticking_out(change.before, change.width)
    expect sticking_out(change.after, change.width).filter(cell => not before.has(cell)) == []
  }
}

// Wraps one paragraph that asks. Each of its words is given in pieces, which are tied together.
// Returns the line and the x of each word's first piece.
fn word_places(given: [List<Length>], later_indent: Length, width: Length) -> List<(Int, Int)> {
  var stack = Stack(given.flat_map(pieces => pieces)), ties = List<Tie>()
  for pieces in given {
    from = ties.last()?.to else 0
    ties.push(Tie { from, to: from + pieces.size })
  }

  stack.set_ties(ties)
  stack.set_paragraphs([Paragraph { first_word: 0, later_indent, avoids_lone_last_word: true }])
  var places = List<(Int, Int)>()
  for number, line in stack.wrap(width).lines {
    places.extend(line.rows[0].cells.map(cell => (number, cell.x)))
  }

  ties.map(tie => places[tie.from])
}

// No word is too wide for a line, since a tie would then be parted.
test "the last two words are joined alike, whether each is given whole or as a tie" (seed: u64) {
  var rng = random.new(seed)
  for _ in 0..50 {
    count = 1 + rng.below(9)
    given = List.filled_by(count, word => {
      pieces = if word >= count - 2 { 1 + rng.below(3) } else { 1 }
      List.filled_by(pieces, _ => Length(1 + rng.below(3)))
    })

    whole: List<List<Length>> = given.map(pieces => [Length(pieces.sum() + pieces.size - 1)])
    later_indent = rng.below(5)
    width = later_indent + 11 + rng.below(10)
    expect word_places(given, later_indent, width) == word_places(whole, later_indent, width)
  }
}
