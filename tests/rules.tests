// Tries the rules in NOTES.md on random stacks. Those for lone last words are in asking.tests.
import interlinear { Layout, Length, Paragraph, Tier, words }
import random
import ./samples { Sample, Seen, Shape, most_of, word_size }
import ./unwrapped { Unwrapped }

data Trial { sample: Sample, shown: List<Tier>, width: Length, layout: Layout }

// A `set` stack has paragraphs and ties. So does `prose`, whose paragraphs avoid lone last words.
type Kind = plain | set | prose

const trials_of_each_kind = 10

fn trials(seed: u64, shape: Shape) -> List<Trial> {
  var rng = random.new(seed), all = List<Trial>()
  for kind in Kind.all {
    for _ in 0..trials_of_each_kind { all.push(Trial(edit rng, kind, shape)) }
  }

  all
}

fn Trial.new(edit rng: random.Rng, kind: Kind, shape: Shape) -> Trial {
  var sample = if kind == :prose { Sample.prose(edit rng) } else { Sample(edit rng, shape) }
  shown = most_of(edit rng, sample.stack.tiers())
  width = rng.below(if shape == :knot { 12 } else { 50 })
  if kind != :plain {
    sample.set_paragraphs(edit rng, width)
    sample.set_ties(edit rng)
  }

  if kind == :prose { sample.avoid_lone_words(edit rng) }
  Trial { sample, shown, width, layout: sample.stack.wrap_showing(shown, width, line_gap: 2) }
}

fn Trial.indent_of(self, seen: Seen) -> Int { @layout.lines[seen.line].indent }

test "cells that start at the same piece are level, and on the same line" (
  seed: u64,
  shape: Shape,
) {
  for trial in trials(seed, shape) {
    var places = Map<Int, (Int, Int)>()
    for seen in trial.sample.seen(trial.layout) {
      expect places.get_or_insert(seen.cell.start, (seen.line, seen.x)) == (seen.line, seen.x)
    }
  }
}

test "each shown tier reads in order with nothing lost, and no other appears" (
  seed: u64,
  shape: Shape,
) {
  for trial in trials(seed, shape) {
    for index, tier in trial.sample.tiers {
      rows = trial.layout.lines.flat_map(line => line.rows).filter(row => row.tier.index == index)
      given = if trial.shown.has(Tier { index }) { tier.cells } else { [] }
      expect rows.flat_map(row => row.cells).map(cell => (Int(cell.index), cell.width))
        == List.filled_by(given.size, at => (at, given[at].width))
    }
  }
}

test "cells keep their gaps, and rows are stacked in order with none empty" (
  seed: u64,
  shape: Shape,
) {
  for trial in trials(seed, shape) {
    var y = 0
    for at, line in trial.layout.lines {
      if at > 0 and line.is_first and line.paragraph is some(paragraph) {
        y += trial.sample.paragraphs[paragraph].space
      }

      expect line.y == y and not line.rows.is_empty()
      expect line.rows.map(row => trial.shown.find(row.tier) else -1).is_sorted()
      for row in line.rows {
        style = trial.sample.tiers[row.tier.index].style
        expect row.y == y and row.height == style.height and not row.cells.is_empty()
        y += row.height
        var x = Int(line.indent)
        for cell in row.cells {
          expect cell.x >= x and cell.column_width >= cell.width
          x = cell.x + cell.column_width + style.gap
        }
      }

      expect line.height == y - line.y
      expect line.width
        == line.rows.flat_map(row => row.cells).map(cell => cell.x + cell.width).max()
      y += 2
    }

    expect trial.layout.height == max(0, y - 2)
    expect trial.layout.width == (trial.layout.lines.map(line => line.width).max() else 0)
  }
}

test "hiding a tier widens no column, and moves no two words apart" (seed: u64, shape: Shape) {
  for trial in trials(seed, shape) {
    before = trial.sample.seen(trial.layout)
    for hidden in trial.shown {
      fewer = trial.shown.filter(tier => tier != hidden)
      after = trial.sample.seen(trial.sample.stack.wrap_showing(fewer, trial.width))
      for tier in fewer {
        (was, now) =
          (before.filter(seen => seen.tier == tier), after.filter(seen => seen.tier == tier))
        for at in 0..was.size {
          expect now[at].column_width <= was[at].column_width
          if tier == words
              and at > 0
              and was[at].line == was[at - 1].line
              and now[at].line == now[at - 1].line {
            expect now[at].x - now[at - 1].x <= was[at].x - was[at - 1].x
          }
        }
      }
    }
  }
}

// The sample knows where each part really lies in its word, which the stack is never told.
test "a split word's later line has nothing that starts inside a cell of an earlier one" (
  seed: u64,
) {
  var rng = random.new(seed)
  shape = each(Shape.all)
  for _ in 0..30 {
    sample = Sample(edit rng, shape)
    layout = sample.stack.wrap_showing(most_of(edit rng, sample.aligned()), rng.below(4))
    parts = sample.seen(layout).filter(seen => {
      (start, end) = sample.places_in(words, seen.tier, seen.cell)
      end - start == word_size and seen.cell.end - seen.cell.start < word_size
    })

    for part in parts {
      expect parts.all(later => later.line <= part.line or part.cell.end <= later.cell.start)
    }
  }
}

test "only a line's first word can stick out" (seed: u64) {
  for trial in trials(seed, :chain) {
    all = trial.sample.seen(trial.layout)
    aligned = all.filter(seen => not trial.sample.tiers[seen.tier.index].flows)
    for wide in all.filter(seen => seen.x + seen.cell.width > trial.width) {
      if trial.sample.tiers[wide.tier.index].flows {
        expect wide.x == trial.indent_of(wide)
      } else {
        word = wide.cell.start / word_size
        expect aligned.all(seen => seen.line != wide.line or seen.cell.start / word_size >= word)
      }
    }
  }
}

// A span's parts don't belong to any one word, so this asks where each word would be in the line.
test "nothing sticks out after a word's start, even a hidden word's" (seed: u64, shape: Shape) {
  for trial in trials(seed, shape) {
    unwrapped = Unwrapped(trial.sample, trial.shown)
    starts = unwrapped.columns.filter(column => column.tier == words).map(word => word.x)
    for wide in trial.sample.seen(trial.layout) {
      if wide.x + wide.cell.width <= trial.width { continue }
      expect trial.layout.width >= wide.x + wide.cell.width
      if trial.sample.tiers[wide.tier.index].flows {
        expect wide.x == trial.indent_of(wide)
      } else {
        x = unwrapped.xs[wide.cell.start]
        expect not starts.any(start => x - wide.x + trial.indent_of(wide) < start <= x)
      }
    }
  }
}

test "a translation stays beneath its own words" (seed: u64) {
  for trial in trials(seed, :chain) {
    all = trial.sample.seen(trial.layout)
    for flowing in all.filter(seen => trial.sample.tiers[seen.tier.index].flows) {
      for word in all.filter(seen => seen.tier == words) {
        if word.cell.start >= flowing.cell.end {
          expect (flowing.line, flowing.x + flowing.cell.width) <= (word.line, word.x)
        } else if word.cell.start <= flowing.cell.start {
          expect flowing.line >= word.line
        }
      }
    }
  }
}

// Words may be hidden or split, so in a chain this looks at every cell that has a column. A tangle
// may have parts of a span, whose places don't say which word they belong to.
test "no cell of a translation is above or below text that its passage doesn't translate" (
  seed: u64,
  shape: Shape,
) {
  for trial in trials(seed, shape) {
    all = trial.sample.seen(trial.layout)
    checked = if shape == :chain { trial.sample.aligned() } else { [words] }
    for flowing in all.filter(seen => trial.sample.tiers[seen.tier.index].flows) {
      for other in all.filter(seen => seen.line == flowing.line and checked.has(seen.tier)) {
        if other.cell.end <= flowing.cell.start / word_size * word_size {
          expect other.x + other.column_width <= flowing.x
        } else if other.cell.start >= flowing.cell.end {
          expect flowing.x + flowing.cell.width <= other.x
        }
      }
    }
  }
}

test "a paragraph's first word begins its first line" (seed: u64, shape: Shape) {
  for trial in trials(seed, shape) {
    all = trial.sample.seen(trial.layout)
    for number, paragraph in trial.sample.paragraphs {
      for seen in all.filter(seen => seen.cell.start == paragraph.first_word * word_size) {
        line = trial.layout.lines[seen.line]
        expect (seen.x, line.paragraph, line.is_first) == (paragraph.first_indent, number, true)
      }
    }
  }
}

test "paragraphs and ties change no column's width" (seed: u64, shape: Shape) {
  for trial in trials(seed, shape) {
    var plain = copy trial.sample.stack
    plain.set_paragraphs([])
    plain.set_ties([])
    expect column_widths(trial.sample, trial.layout)
      == column_widths(trial.sample, plain.wrap_showing(trial.shown, trial.width))
  }
}

fn column_widths(sample: Sample, layout: Layout) -> Map<(Tier, Size), Int> {
  Map.of(sample.seen(layout), seen => ((seen.tier, seen.index), seen.column_width))
}

// This makes each tie begin a line, with a paragraph of its own, and looks at whether it fits
// there.
test "tied words that would fit on a line that they began are together, with no translation" (
  seed: u64,
  shape: Shape,
) {
  for trial in trials(seed, shape).filter(trial => trial.shown.has(words)) {
    sample = trial.sample
    aligned = trial.shown.filter(tier => not sample.tiers[tier.index].flows)
    lines = sample.word_lines(sample.stack.wrap_showing(aligned, trial.width))
    for tie in sample.cut_ties().filter(tie => lines[tie.from] != lines[tie.to - 1]) {
      own = sample.paragraphs.last_where(paragraph => paragraph.first_word <= tie.from)
      indent = if own?.first_word == tie.from { own?.first_indent } else { own?.later_indent }
      var alone = copy sample.stack
      alone.set_ties([])
      alone.set_paragraphs([Paragraph { first_word: tie.from, first_indent: indent else 0 }])
      layout = alone.wrap_showing(aligned, trial.width)
      (first, last) = (sample.word_lines(layout)[tie.from], sample.word_lines(layout)[tie.to - 1])

      // If they're on one line, something sticks out of it.
      expect first != last or layout.lines[first].width > trial.width
    }
  }
}
