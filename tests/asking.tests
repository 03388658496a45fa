// Tries the rules for lone last words, by wrapping random stacks before and after one paragraph
// asks to avoid one. These tests know nothing of how a move is chosen.
import interlinear { Layout, Length, Line, Row, Tier }
import random
import ./samples { Sample, most_of }

// The other paragraphs ask, or don't, alike in both layouts.
data Change {
  sample: Sample,
  shown: List<Tier>,
  width: Length,
  paragraph: Size,
  before: Layout,
  after: Layout,
}

// Returns the changes that asking makes to some random stacks.
fn changes(seed: u64) -> List<Change> {
  var rng = random.new(seed), found = List<Change>()
  for _ in 0..600 {
    width = rng.below(30)
    var sample = Sample.asking(edit rng, width)
    tiers = sample.stack.tiers()
    shown = if rng.below(2) == 0 { tiers } else { most_of(edit rng, tiers) }
    after = sample.stack.wrap_showing(shown, width)
    for paragraph in 0..sample.paragraphs.size {
      var stack = copy sample.stack, paragraphs = copy sample.paragraphs
      paragraphs[paragraph].avoids_lone_last_word = false
      stack.set_paragraphs(paragraphs)
      before = stack.wrap_showing(shown, width)
      if before != after {
        found.push(Change { sample, shown, width, paragraph, before, after })
      }
    }
  }

  found
}

// Returns all the lines that aren't in a paragraph, each as if it were at the top of the page.
fn lines_outside(layout: Layout, paragraph: Size) -> List<Line> {
  layout.lines.filter(line => line.paragraph != paragraph).map(line => {
    Line { ..line, y: 0, rows: line.rows.map(row => Row { ..row, y: row.y - line.y }) }
  })
}

test "one paragraph's asking changes no other's lines, except how far down they are" (seed: u64) {
  for change in changes(seed) {
    expect lines_outside(change.after, change.paragraph)
      == lines_outside(change.before, change.paragraph)
  }
}

// Returns the tier and the index of each cell that ends past `width`.
fn sticking_out(layout: Layout, width: Length) -> List<(Tier, Size)> {
  layout.lines.flat_map(line => line.rows).flat_map(row => {
    row.cells.filter(cell => cell.x + cell.width > width).map(cell => (row.tier, cell.index))
  })
}

test "asking never makes a cell stick out that would have fit" (seed: u64) {
  for change in changes(seed) {
    before = sticking_out(change.before, change.width)
    expect sticking_out(change.after, change.width).filter(cell => not before.has(cell)) == []
  }
}
