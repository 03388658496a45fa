// Compares layouts with a slow model. It starts from the model of the columns on one endless line,
// and works out the rest from what each cell explains.
import interlinear { Layout, Tie, Tier, words }
import random
import ./samples { Sample, Shape, most_of, word_size }
import ./unwrapped { Column, Unwrapped }

// Returns the shown cells where a word may be split, in a chain. This goes by places alone, and no
// width can affect it.
fn shared_in_chain(all: [Column], word: Column) -> List<Column> {
  dividing =
    all.filter(other => other.cell.start > word.cell.start or other.cell.end < word.cell.end)
  all.filter(first => {
    word.cell.start < first.cell.start < word.cell.end
      and not dividing.any(other => other.cell.start < first.cell.start < other.cell.end)
  })
}

// Does the same in any stack. The stack isn't told where the parts of separate subdivisions lie, so
// this goes only by an order that it can know.
fn shared_in_tangle(
  sample: Sample,
  all: [Column],
  word: Column,
  xs: Map<Int, Int>,
) -> List<Column> {
  end = xs[word.cell.end]
  dividing = all.filter(other => {
    has_start = other.x < word.x or other.cell.start == word.cell.start
    has_end = xs[other.cell.end] > end or other.cell.end == word.cell.end
    xs[other.cell.end] > word.x and not (has_start and has_end)
  })

  starting_in(all, word.x, end).filter(first => {
    rest = starting_in(all, first.x, end)
    dividing.all(other => other.x >= first.x or rest.all(later => is_before(sample, other, later)))
  })
}

// Whether, in some tier that both descend from, all that one explains is before all that the other
// does.
fn is_before(sample: Sample, one: Column, other: Column) -> Bool {
  others = lineage(sample, other.tier)
  lineage(sample, one.tier).any(tier => {
    others.has(tier)
      and sample.places_in(tier, one.tier, one.cell).1
        <= sample.places_in(tier, other.tier, other.cell).0
  })
}

fn lineage(sample: Sample, tier: Tier) -> List<Tier> {
  if tier == words { [words] } else { lineage(sample, sample.tiers[tier.index].parent) + [tier] }
}

fn starting_in(all: [Column], left: Int, right: Int) -> List<Column> {
  all.filter(column => left <= column.x < right)
}

// A word, or a part of one, that may begin a line. `reach` is how far the cells go that have to be
// on its line.
data Piece { x: Int, reach: Int, word: Size, begins_word: Bool }

// A passage whose words take up start..end of the endless line. `cells` are those that haven't been
// placed yet.
data ModelPassage { tier: Tier, gap: Int, start: Int, end: Int, cells: List<ModelCell> }
data ModelCell { index: Size, width: Int }

// Where a cell is drawn. `row` counts its tier's rows in that line.
data Spot { line: Int, row: Int, x: Int }

// By tier and index.
type Spots = Map<(Tier, Size), Spot>

data Drawing { spots: Spots, heads: List<Head> }

fn reach_of(cells: [Column]) -> Int {
  cells.map(column => column.x + column.cell.width).max() else 0
}

fn passages_of(sample: Sample, shown: [Tier], xs: Map<Int, Int>) -> List<ModelPassage> {
  var passages = List<ModelPassage>()
  for tier in shown.filter(tier => sample.tiers[tier.index].flows) {
    given = sample.tiers[tier.index]
    for index, cell in given.cells {
      if cell.start % word_size == 0 {
        (start, end) = (xs[cell.start], xs[cell.end])
        passages.push(ModelPassage { tier, gap: given.style.gap, start, end, cells: [] })
      }

      passages[passages.size - 1].cells.push(ModelCell { index, width: cell.width })
    }
  }

  passages
}

fn whole_words(unwrapped: Unwrapped, all: [Column], passages: [ModelPassage]) -> List<Piece> {
  unwrapped.columns.filter(column => column.tier == words).map(word => {
    // Even a hidden word with nothing in it has to start within the width.
    var reach = max(word.x, reach_of(starting_in(all, word.x, unwrapped.xs[word.cell.end])))
    for passage in passages.filter(passage => passage.start == word.x) {
      reach = max(reach, word.x + passage.cells[0].width)
    }

    Piece { x: word.x, reach, word: word.index, begins_word: true }
  })
}

fn later_parts(sample: Sample, unwrapped: Unwrapped, all: [Column], index: Size) -> List<Piece> {
  word = unwrapped.columns[index]
  end = unwrapped.xs[word.cell.end]
  shared = if sample.shape == :chain {
    shared_in_chain(all, word)
  } else {
    shared_in_tangle(sample, all, word, unwrapped.xs)
  }

  // A word stays with the first part that's level with it, even if empty hidden ones come before.
  var starts = shared.map(first => first.x).filter(x => x > word.x).sorted()
  starts.dedup()
  List.filled_by(starts.size, at => {
    reach = reach_of(starting_in(all, starts[at], starts.get(at + 1) else end))
    Piece { x: starts[at], reach, word: index, begins_word: false }
  })
}

fn paragraph_of(sample: Sample, piece: Piece) -> Int? {
  sample.paragraphs.find_last_where(paragraph => paragraph.first_word <= piece.word)
}

// What a line says of itself.
data Head { paragraph: Int?, is_first: Bool, indent: Int }

// Returns the head of a line that `first` begins, below the lines that have shown something.
fn head_of(sample: Sample, first: Piece, above: [Head]) -> Head {
  paragraph = paragraph_of(sample, first)
    else return Head { paragraph: none, is_first: false, indent: 0 }

  given = sample.paragraphs[paragraph]
  is_first = above.all(head => head.paragraph != paragraph)
  Head {
    paragraph,
    is_first,
    indent: if is_first { given.first_indent } else { given.later_indent },
  }
}

// Returns where `count` more cells would end, with their gaps, in the line that `first` begins.
fn ModelPassage.after(self, count: Int, first: Piece) -> Int {
  max(@start, first.x) + @cells[..count].sum(cell => max(1, cell.width + @gap))
}

fn ModelPassage.fits_in_a_row(self, first: Piece, width: Int) -> Bool {
  @after(@cells.size - 1, first) + @cells[@cells.size - 1].width - first.x <= width
}

// Whether a passage's words end at `x`, and it doesn't, in the line that `first` begins.
fn is_outlasted(passages: [ModelPassage], first: Piece, x: Int) -> Bool {
  passages.any(passage => passage.end == x and passage.after(passage.cells.size, first) > x)
}

// Returns where a line would end without ties, given the pieces from its first on, and whether
// that's just for want of room. `width` leaves out its indent.
fn line_end(sample: Sample, pieces: [Piece], passages: [ModelPassage], width: Int) -> (Int, Bool) {
  first = pieces[0]
  forced = pieces[1..].first_where(piece => {
    paragraph_of(sample, piece) != paragraph_of(sample, first)
      or is_outlasted(passages, first, piece.x)
  })

  full = pieces[1..].first_where(piece => piece.reach - first.x > width)
  var end = min(forced?.x else Int.max_value(), full?.x else Int.max_value())

  // No passage may start part way along and outlast both its row and its words.
  loop {
    barred = passages.filter(passage => {
      first.x < passage.start and passage.end <= end and not passage.fits_in_a_row(first, width)
    })

    end = barred.map(passage => passage.start).max()
      else return (end, full?.x == end and forced?.x != end)
  }
}

// Returns the last place before `end` that isn't between two words of the tie that `end` is in, and
// how far all from there to the tie's end reaches.
fn rest_of_tie(sample: Sample, pieces: [Piece], end: Int) -> Piece? {
  stop = try pieces.first_where(piece => piece.x == end)
  tie = try sample.cut_ties().first_where(tie => is_inside(tie, stop))
  place = try pieces[1..].last_where(piece => piece.x < end and not is_inside(tie, piece))
  rest = pieces.filter(piece => piece.x >= place.x and piece.word < tie.to)
  Piece { ..place, reach: try rest.map(piece => piece.reach).max() }
}

fn is_inside(tie: Tie, piece: Piece) -> Bool {
  piece.begins_word and tie.from < piece.word < tie.to
}

// A line that takes up start..end of the endless line. It may show nothing. `cells_left` has how
// many of each passage's cells are left after it.
data ModelLine { head: Head, start: Int, end: Int, cells_left: List<Size> }

// What the model wraps: a sample on its endless line, with the `columns` and `passages` that are
// shown, and all its `words` whole.
data Source {
  sample: Sample,
  unwrapped: Unwrapped,
  columns: List<Column>,
  passages: List<ModelPassage>,
  words: List<Piece>,
  width: Int,
}

fn Source.new(sample: Sample, shown: [Tier], width: Int) -> Source {
  unwrapped = Unwrapped(sample, shown)
  columns = unwrapped.columns.filter(column => shown.has(column.tier))
  passages = passages_of(sample, shown, unwrapped.xs)
  whole = whole_words(unwrapped, columns, passages)
  Source { sample, unwrapped, columns, passages, words: whole, width }
}

// The lines so far, and what's left for later ones. A line has to begin at each of `breaks`.
data Wrapping {
  source: Source,
  breaks: List<Int>,
  pieces: List<Piece>,
  passages: List<ModelPassage>,
  drawing: Drawing = Drawing { spots: Spots(), heads: [] },
  lines: List<ModelLine> = [],
}

// Follows README.md's "How it wraps", with no regard for lone last words.
fn wrapped(source: Source, breaks: [Int]) -> Wrapping {
  var wrapping = Wrapping { source, breaks, pieces: source.words, passages: source.passages }
  while wrapping.pieces.first() is some(first) {
    head = head_of(source.sample, first, wrapping.drawing.heads)
    wrapping.split_an_oversized_word(head)
    wrapping.add_line(head, wrapping.choose_a_break(head))
  }

  wrapping
}

// A word that begins a line is oversized if it's too wide for that line.
fn Wrapping.split_an_oversized_word(edit self, head: Head) {
  first = @pieces[0]
  if first.begins_word and head.indent + first.reach - first.x > @source.width {
    parts = later_parts(@source.sample, @source.unwrapped, @source.columns, first.word)
    @pieces = [first] + parts + @pieces[1..]
  }
}

fn Wrapping.choose_a_break(self, head: Head) -> Int {
  (untied, is_full) = line_end(@source.sample, @pieces, @passages, @source.width - head.indent)
  end = if is_full { @break_for_a_tie(head, untied) else untied } else { untied }
  @breaks.filter(x => @pieces[0].x < x < end).min() else end
}

// A line that runs out of room inside a tie, at `end`, ends earlier if all from there to the tie's
// end then fits on the next line.
fn Wrapping.break_for_a_tie(self, head: Head, end: Int) -> Int? {
  rest = try rest_of_tie(@source.sample, @pieces, end)
  above = if @shows_anything_before(rest.x) { @drawing.heads + [head] } else { @drawing.heads }
  next = head_of(@source.sample, rest, above)
  if next.indent + rest.reach - rest.x <= @source.width { rest.x } else { none }
}

fn Wrapping.shows_anything_before(self, x: Int) -> Bool {
  not starting_in(@source.columns, @pieces[0].x, x).is_empty()
    or @passages.any(passage => passage.start < x and not passage.cells.is_empty())
}

// A line that shows nothing is left out of the drawing.
fn Wrapping.add_line(edit self, head: Head, end: Int) {
  (start, placed) = (@pieces[0].x, @drawing.spots.size)
  @place_columns(head.indent, start, end)
  @flow_passages(head.indent, start, end)
  if @drawing.spots.size > placed { @drawing.heads.push(head) }

  cells_left = @passages.map(passage => Size(passage.cells.size))
  @lines.push(ModelLine { head, start, end, cells_left })
  @pieces.retain(piece => piece.x >= end)
}

// A cell with a column is on the line that it starts in, and the indent stands in for the left
// edge.
fn Wrapping.place_columns(edit self, indent: Int, start: Int, end: Int) {
  line = @drawing.heads.size
  for column in starting_in(@source.columns, start, end) {
    x = indent + column.x - start
    @drawing.spots[(column.tier, column.index)] = Spot { line, row: 0, x }
  }
}

// A passage starts level with its first word, and then wraps by itself. It takes more rows only if
// its words end on this line.
fn Wrapping.flow_passages(edit self, indent: Int, start: Int, end: Int) {
  line = @drawing.heads.size
  for edit passage in @passages {
    if passage.start >= end { continue }
    var row = 0, x = indent + max(0, passage.start - start)
    while passage.cells.first() is some(cell) {
      if x > indent and x + cell.width > @source.width {
        if passage.end > end { break }
        row += 1
        x = indent
      }

      @drawing.spots[(passage.tier, cell.index)] = Spot { line, row, x }
      x += max(1, cell.width + passage.gap)
      _ = passage.cells.remove(0)
    }
  }
}

// Returns the tier and the index of each cell that sticks out.
fn Wrapping.sticking_out(self) -> List<(Tier, Size)> {
  @drawing.spots.keys().filter(((tier, index)) => {
    cell = @source.sample.tiers[tier.index].cells[index]
    @drawing.spots[(tier, index)].x + cell.width > @source.width
  })
}

// Follows README.md's "A lone last word". It wraps the whole stack again for each move that it
// finds, and keeps those that are allowed.
fn model(sample: Sample, shown: [Tier], width: Int) -> Drawing {
  source = Source(sample, shown, width)
  var wrapping = wrapped(source, [])
  for (paragraph, lone) in lone_words(sample) {
    move = wrapping.find_move(paragraph, lone) else continue
    moved = wrapping.with_break_before(move.first)
    if move.is_allowed(wrapping, moved) { wrapping = moved }
  }

  wrapping.drawing
}

// The words from `first` on would leave the line `above`, to join their paragraph's last.
data Move { paragraph: Int, above: ModelLine, first: Piece }

// If `lone` begins a line, what moves is the word before it, or a tie that's whole at the end of
// the line above.
fn Wrapping.find_move(self, paragraph: Int, lone: Size) -> Move? {
  whole = @source.words
  above =
    try @lines.first_where(line => line.head.paragraph == paragraph and line.end == whole[lone].x)
  if @source.sample.tie_ending_at(lone) is some(tie) and above.start <= whole[tie.from].x {
    return Move { paragraph, above, first: whole[tie.from] }
  }

  Move { paragraph, above, first: whole[lone - 1] }
}

// These are README.md's five conditions, in its order.
fn Move.is_allowed(self, before: Wrapping, after: Wrapping) -> Bool {
  @leaves_two_words(before.source)
    and @fits_on_the_next_line(after)
    and not @parts_a_tie_that_fits(before)
    and after.cells_left_by(@paragraph) == before.cells_left_by(@paragraph)
    and after.sticking_out().all(cell => before.sticking_out().has(cell))
}

fn Move.leaves_two_words(self, source: Source) -> Bool {
  source.words.count(word => @above.start <= word.x < @first.x) >= 2
}

// What moves and what it joins are all whole on one line.
fn Move.fits_on_the_next_line(self, after: Wrapping) -> Bool {
  source = after.source
  (below, last) = (after.line_at(@first.x), source.sample.last_word(@paragraph))
  below.end > source.words[last].x and source.would_fit(@first.word, last + 1, below.head)
}

// Whether the first word would leave the one before it, in a tie that isn't too long for a line.
fn Move.parts_a_tie_that_fits(self, before: Wrapping) -> Bool {
  (source, sample) = (before.source, before.source.sample)
  tie = sample.cut_ties().first_where(tie => is_inside(tie, @first)) else return false
  tied = source.words[tie.from]

  // A tie that starts part way along an earlier line is measured in a line like this one.
  line = if tied.x < @above.start and tie.from > sample.paragraphs[@paragraph].first_word {
    @above
  } else {
    before.with_break_before(tied).line_at(tied.x)
  }

  source.would_fit(tie.from, tie.to, line.head)
}

// Returns each word that would be lone if it began a line, after the number of its paragraph, which
// asks to avoid that. A tie that has the last word counts as it, and is given by its first.
fn lone_words(sample: Sample) -> List<(Int, Size)> {
  var found = List<(Int, Size)>()
  for number, paragraph in sample.paragraphs {
    if not paragraph.avoids_lone_last_word { continue }
    last = sample.last_word(number)
    if sample.tie_ending_at(last + 1) is some(tie) { found.push((number, tie.from)) }
    found.push((number, last))
  }

  found
}

fn Wrapping.with_break_before(self, word: Piece) -> Wrapping {
  wrapped(@source, @breaks + [word.x])
}

fn Wrapping.line_at(self, start: Int) -> ModelLine {
  @lines.first_where(line => line.start == start) else panic("a line was made to begin there")
}

// Whether the words from..to would fit on a line that they began, and that had this head.
fn Source.would_fit(self, from: Int, to: Int, head: Head) -> Bool {
  @words[from..to].all(word => head.indent + word.reach - @words[from].x <= @width)
}

fn Wrapping.cells_left_by(self, paragraph: Int) -> List<Size> {
  last = @lines.last_where(line => line.head.paragraph == paragraph)
    else panic("every paragraph has a line")
  last.cells_left
}

fn drawing_of(layout: Layout) -> Drawing {
  var spots = Spots()
  for number, line in layout.lines {
    for at, row in line.rows {
      earlier = line.rows[..at].count(other => other.tier == row.tier)
      for cell in row.cells {
        spots[(row.tier, cell.index)] = Spot { line: number, row: earlier, x: cell.x }
      }
    }
  }

  heads = layout.lines.map(line => {
    Head { paragraph: line.paragraph, is_first: line.is_first, indent: line.indent }
  })

  Drawing { spots, heads }
}

test "lines break just where the model's do" (seed: u64) {
  var rng = random.new(seed)
  shape = each(Shape.all)
  for _ in 0..10 {
    var sample = Sample(edit rng, shape)

    // Passages only compete to end a line where there are several translations.
    for _ in 0..rng.below(3) { sample.flow(edit rng) }
    shown = most_of(edit rng, sample.stack.tiers())
    width = rng.below(if shape == :knot { 8 } else { 40 })
    for tiers in [shown.filter(tier => not sample.tiers[tier.index].flows), shown] {
      expect drawing_of(sample.stack.wrap_showing(tiers, width)) == model(sample, tiers, width)
    }
  }
}

test "lines break where the model's do, with paragraphs, ties or both" (seed: u64) {
  var rng = random.new(seed)
  shape = each(Shape.all)
  (has_paragraphs, has_ties) = each((true, false), (false, true), (true, true))
  for _ in 0..10 {
    var sample = Sample(edit rng, shape)
    for _ in 0..rng.below(3) { sample.flow(edit rng) }
    width = rng.below(if shape == :knot { 8 } else { 60 })
    if has_paragraphs { sample.set_paragraphs(edit rng, width) }
    if has_ties { sample.set_ties(edit rng) }

    // With few tiers shown, some lines show nothing.
    shown = most_of(edit rng, sample.stack.tiers())
    for tiers in [shown.first_items(1), shown.filter(tier => sample.aligned().has(tier)), shown] {
      expect drawing_of(sample.stack.wrap_showing(tiers, width)) == model(sample, tiers, width)
    }
  }
}

test "lines break where the model's do, in paragraphs that avoid lone last words" (
  seed: u64,
  shape: Shape,
) {
  var rng = random.new(seed)
  for round in 0..40 {
    var sample = if round < 5 { Sample(edit rng, shape) } else { Sample.prose(edit rng) }
    width = rng.below(if round < 5 { 60 } else { 30 })
    sample.set_paragraphs(edit rng, width)
    sample.avoid_lone_words(edit rng)
    if rng.below(2) == 0 { sample.set_ties(edit rng) }

    shown = most_of(edit rng, sample.stack.tiers())
    for tiers in [shown.first_items(1), shown] {
      expect drawing_of(sample.stack.wrap_showing(tiers, width)) == model(sample, tiers, width)
    }
  }
}

test "lines break where the model's do, where a deep hanging indent may push a cell out" (
  seed: u64,
) {
  var rng = random.new(seed)
  for _ in 0..200 {
    width = rng.below(30)
    var sample = Sample.hanging(edit rng, width)
    if rng.below(2) == 0 { sample.set_ties(edit rng) }
    expect drawing_of(sample.stack.wrap(width)) == model(sample, sample.stack.tiers(), width)
  }
}

// No two pieces fit in a width of 0, so every boundary that's shared begins a line.
test "a knot or a fork is split just where the model's is" (seed: u64) {
  var rng = random.new(seed)
  shape = each(Shape.knot, Shape.fork)
  for _ in 0..20 {
    sample = Sample(edit rng, shape)
    for _ in 0..3 {
      shown = most_of(edit rng, sample.aligned())
      expect drawing_of(sample.stack.wrap_showing(shown, 0)) == model(sample, shown, 0)
    }
  }
}

test "a translation's row ends only when its next cell won't fit" (seed: u64) {
  var rng = random.new(seed)
  for _ in 0..10 {
    sample = Sample(edit rng, :tangle)
    width = rng.below(40)
    for row in sample.stack.wrap(width).lines.flat_map(line => line.rows) {
      tier = sample.tiers[row.tier.index]
      last = row.cells[row.cells.size - 1]
      next = tier.cells.get(last.index + 1) else continue
      if tier.flows and next.start % word_size != 0 {
        expect last.x + max(1, last.width + tier.style.gap) + next.width > width
      }
    }
  }
}
