// Makes random stacks, and keeps its own account of what each cell explains.
import interlinear { Layout, Length, Paragraph, Passage, Span, Stack, Style, Tie, Tier, words }
import random

// Each word owns this many places on a scale that has nothing to do with widths. A cell explains
// the places start..end. Parts divide their piece's places at random, so two separate subdivisions
// have no place in common.
pub const word_size = 1 << 50

pub data SampleCell { width: Length, start: Int, end: Int }

pub data SampleTier {
  style: Style,
  cells: List<SampleCell>,
  parent: Tier = words,
  flows: Bool = false,
}

pub data Sample {
  stack: Stack,
  tiers: List<SampleTier>,
  shape: Shape,
  paragraphs: List<Paragraph> = [],
  ties: List<Tie> = [],
}

// In a `chain`, only the finest parts so far are subdivided, so the order of places is the order of
// reading. In a `tangle`, anything may be. A `knot` is a tangle of few words and narrow cells,
// where boundaries that have nothing to do with each other are often level. A `fork` is a tangle
// that begins by dividing its words in two ways, and spanning some of the second's parts.
pub type Shape = chain | tangle | knot | fork

pub fn Sample.new(edit rng: random.Rng, shape: Shape) -> Sample {
  style = any_style(edit rng)
  count = if shape == :knot { 1 + rng.below(3) } else { rng.below(9) }
  var sample = Sample.of_words(List.filled_by(count, _ => any_width(edit rng, shape)), style, shape)
  var finest = words
  if shape == :fork {
    _ = sample.subdivide(edit rng, words)
    second = sample.subdivide(edit rng, words)
    sample.span(edit rng, second)
  }

  for _ in 0..if shape == :knot { 6 } else { rng.below(6) } {
    parent = rng.choice(sample.aligned()) else words
    match rng.below(6) {
      0 | 1 => finest = sample.subdivide(edit rng, if shape == :chain { finest } else { parent })
      2 => sample.annotate(edit rng, parent)
      3 | 4 => sample.span(edit rng, parent)
      else => sample.flow(edit rng)
    }
  }

  sample
}

// Returns a chain with few tiers and many narrow words, so that several fit in a line.
pub fn Sample.prose(edit rng: random.Rng) -> Sample {
  var sample = Sample.of_narrow_words(edit rng, most_words: 19, widest: 4)
  if rng.below(4) == 0 { _ = sample.subdivide(edit rng, words) }
  if rng.below(2) == 0 { sample.span(edit rng, words) }
  for _ in 0..rng.below(3) { sample.flow(edit rng) }
  sample
}

// Returns a stack in which a word may well move down at `width`, to join a lone last one.
pub fn Sample.asking(edit rng: random.Rng, width: Length) -> Sample {
  is_prose = rng.below(2) == 0
  var sample = if is_prose { Sample.prose(edit rng) } else { Sample.hanging(edit rng, width) }
  if is_prose {
    sample.set_paragraphs(edit rng, width)
    sample.avoid_lone_words(edit rng)
  }

  if rng.below(2) == 0 { sample.set_ties(edit rng) }
  sample
}

// Returns one short paragraph that avoids a lone last word. It has a deep hanging indent, and
// translations whose short passages often end a line early.
pub fn Sample.hanging(edit rng: random.Rng, width: Length) -> Sample {
  var sample = Sample.of_narrow_words(edit rng, most_words: 5, widest: 2)
  for _ in 0..2 + rng.below(2) { sample.flow(edit rng, most_cells: 3) }
  later_indent = max(0, width - 4 - rng.below(8))
  sample.paragraphs = [Paragraph { first_word: 0, later_indent, avoids_lone_last_word: true }]
  sample.stack.set_paragraphs(sample.paragraphs)
  sample
}

// Returns at least four words, which is the fewest that can give one up, and no other tier.
fn Sample.of_narrow_words(edit rng: random.Rng, most_words: Size, widest: Length) -> Sample {
  style = any_style(edit rng)
  widths = List.filled_by(4 + rng.below(most_words - 3), _ => Length(rng.below(widest + 1)))
  Sample.of_words(widths, style, :chain)
}

fn Sample.of_words(widths: [Length], style: Style, shape: Shape) -> Sample {
  cells = List.filled_by(widths.size, word => {
    SampleCell { width: widths[word], start: word * word_size, end: (word + 1) * word_size }
  })

  Sample { stack: Stack(widths, style), tiers: [SampleTier { style, cells }], shape }
}

pub fn Sample.aligned(self) -> List<Tier> {
  @stack.tiers().filter(tier => not @tiers[tier.index].flows)
}

// Returns the places of the cells of `ancestor` that a tier's cell explains some of.
pub fn Sample.places_in(self, ancestor: Tier, tier: Tier, cell: SampleCell) -> (Int, Int) {
  if tier == ancestor { return (cell.start, cell.end) }
  parent = @tiers[tier.index].parent
  pieces = @tiers[parent.index].cells.filter(piece => {
    piece.start < cell.end and cell.start < piece.end
  })

  @places_in(ancestor, parent, SampleCell { ..pieces[0], end: pieces[pieces.size - 1].end })
}

// Returns most of the tiers, in any order.
pub fn most_of(edit rng: random.Rng, tiers: [Tier]) -> List<Tier> {
  var chosen = tiers.filter(_ => rng.below(4) > 0)
  rng.shuffle(edit chosen)
  chosen
}

// A cell of a layout, beside what the sample knows of it.
pub data Seen { tier: Tier, index: Size, line: Int, x: Int, column_width: Int, cell: SampleCell }

pub fn Sample.seen(self, layout: Layout) -> List<Seen> {
  var seen = List<Seen>()
  for number, line in layout.lines {
    for row in line.rows {
      for placed in row.cells {
        seen.push(Seen {
          tier: row.tier,
          index: placed.index,
          line: number,
          x: placed.x,
          column_width: placed.column_width,
          cell: @tiers[row.tier.index].cells[placed.index],
        })
      }
    }
  }

  seen
}

// Returns the line that each word is on, in a layout that shows the words.
pub fn Sample.word_lines(self, layout: Layout) -> List<Int> {
  @seen(layout).filter(seen => seen.tier == words).map(seen => seen.line)
}

fn Sample.subdivide(edit self, edit rng: random.Rng, parent: Tier) -> Tier {
  var cells = List<SampleCell>(), parts = List<List<Length>>()
  for piece in @tiers[parent.index].cells {
    widths = List.filled_by(
      rng.below(if @shape == :knot { 4 } else { 5 }),
      _ => any_width(edit rng, @shape),
    )
    step = (piece.end - piece.start) / max(1, widths.size)
    var start = piece.start
    for at, width in widths {
      end = if at == widths.size - 1 { piece.end } else { start + step - rng.below(step / 8) }
      cells.push(SampleCell { width, start, end })
      start = end
    }

    parts.push(widths)
  }

  style = any_style(edit rng)
  @tiers.push(SampleTier { style, cells, parent })
  @stack.subdivide(parent, parts, style)
}

fn Sample.annotate(edit self, edit rng: random.Rng, parent: Tier) {
  cells = @tiers[parent.index].cells.map(piece => SampleCell {
    ..piece,
    width: any_width(edit rng, @shape),
  })

  style = any_style(edit rng)
  _ = @stack.annotate(parent, cells.map(cell => cell.width), style)
  @tiers.push(SampleTier { style, cells, parent })
}

fn Sample.span(edit self, edit rng: random.Rng, parent: Tier) {
  pieces = @tiers[parent.index].cells
  spans = any_ranges(edit rng, pieces.size).map(((from, to)) => {
    Span { from, to, width: any_width(edit rng, @shape) * (1 + rng.below(3)) }
  })

  cells = spans.map(span => {
    SampleCell { width: span.width, start: pieces[span.from].start, end: pieces[span.to - 1].end }
  })

  style = any_style(edit rng)
  _ = @stack.span(parent, spans, style)
  @tiers.push(SampleTier { style, cells, parent })
}

// A passage's later cells start just after its first, so that they're level with nothing.
pub fn Sample.flow(edit self, edit rng: random.Rng, most_cells: Size = 8) {
  var passages = List<Passage>(), cells = List<SampleCell>()
  for (from, to) in any_ranges(edit rng, @tiers[0].cells.size) {
    widths = List.filled_by(rng.below(most_cells + 1), _ => any_width(edit rng, @shape))
    for at, width in widths {
      start = from * word_size + if at == 0 { 0 } else { 1 + cells.size + 1000 * @tiers.size }
      cells.push(SampleCell { width, start, end: to * word_size })
    }

    passages.push(Passage { from, to, widths })
  }

  style = any_style(edit rng)
  _ = @stack.flow(passages, style)
  @tiers.push(SampleTier { style, cells, flows: true })
}

// Begins a paragraph at some of the words. A few of the indents exceed the width.
pub fn Sample.set_paragraphs(edit self, edit rng: random.Rng, width: Length) {
  @paragraphs = []
  for first_word in 0..@tiers[0].cells.size {
    if rng.below(if first_word == 0 { 2 } else { 5 }) > 0 { continue }
    most = if rng.below(4) == 0 { width + 3 } else { width / 2 + 1 }
    @paragraphs.push(Paragraph {
      first_word,
      first_indent: rng.below(most),
      later_indent: rng.below(most),
      space: rng.below(3),
    })
  }

  @stack.set_paragraphs(@paragraphs)
}

// Has most of the paragraphs avoid a lone last word.
pub fn Sample.avoid_lone_words(edit self, edit rng: random.Rng) {
  for edit paragraph in @paragraphs { paragraph.avoids_lone_last_word = rng.below(3) > 0 }
  @stack.set_paragraphs(@paragraphs)
}

pub fn Sample.last_word(self, paragraph: Int) -> Size {
  (@paragraphs.get(paragraph + 1)?.first_word else @tiers[0].cells.size) - 1
}

pub fn Sample.set_ties(edit self, edit rng: random.Rng) {
  @ties = any_ranges(edit rng, @tiers[0].cells.size).map(((from, to)) => Tie { from, to })
  @stack.set_ties(@ties)
}

// Returns the ties, with each cut in two wherever a paragraph starts.
pub fn Sample.cut_ties(self) -> List<Tie> {
  var cut = List<Tie>()
  for tie in @ties {
    var from = tie.from
    for paragraph in @paragraphs.filter(each => tie.from < each.first_word < tie.to) {
      cut.push(Tie { from, to: paragraph.first_word })
      from = paragraph.first_word
    }

    cut.push(Tie { from, to: tie.to })
  }

  cut
}

// Returns the tie of several words that ends before the word `to`, once paragraphs have cut it.
pub fn Sample.tie_ending_at(self, to: Int) -> Tie? {
  @cut_ties().first_where(tie => tie.from + 1 < tie.to == to)
}

fn any_ranges(edit rng: random.Rng, count: Size) -> List<(Size, Size)> {
  var ranges = List<(Size, Size)>(), from = 0
  while from < count {
    to = min(count, from + 1 + rng.below(4))
    if rng.below(4) > 0 { ranges.push((from, to)) }
    from = to
  }

  ranges
}

fn any_width(edit rng: random.Rng, shape: Shape) -> Length {
  if shape == :knot { return rng.below(2) }
  rng.below(if rng.below(8) == 0 { 20 } else { 6 })
}

fn any_style(edit rng: random.Rng) -> Style { Style { gap: rng.below(3), height: rng.below(3) } }
