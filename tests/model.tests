// Compares layouts with a slow model. It reads the columns' unwrapped positions from a layout
// that's wide enough for one line, and works out the rest from what each cell explains.
import interlinear { Layout, Tier, words }
import random
import ./samples { Sample, Seen, most_of, word_size }

// Whether a cell explains some of a word but not all of it, and has pieces on both sides of
// `place`.
fn is_cut(seen: Seen, word: Seen, place: Int) -> Bool {
  covers_word = seen.cell.start <= word.cell.start and seen.cell.end >= word.cell.end
  seen.cell.start < place < seen.cell.end and not covers_word
}

fn starting_in(all: [Seen], start: Int, end: Int) -> List<Seen> {
  all.filter(seen => start <= seen.cell.start < end)
}

// A word, or a part of one, that may begin a line. `reach` is how far the cells go that have to be
// on its line.
data Piece { place: Int, x: Int, reach: Int }

// A passage that translates the places start..end. `x` is where its first word is, and
// `cells` are those that haven't been placed yet.
data ModelPassage { tier: Tier, gap: Int, start: Int, end: Int, x: Int, cells: List<ModelCell> }
data ModelCell { index: Size, width: Int }

// Where a cell is drawn. `row` counts its tier's rows in that line.
data Spot { line: Int, row: Int, x: Int }

// By tier and index.
type Spots = Map<(Tier, Size), Spot>

fn reach_of(cells: [Seen]) -> Int { cells.map(seen => seen.x + seen.cell.width).max() else 0 }

fn passages_of(sample: Sample, shown: [Tier], all: [Seen]) -> List<ModelPassage> {
  var passages = List<ModelPassage>()
  for tier in shown.filter(tier => sample.tiers[tier.index].flows) {
    given = sample.tiers[tier.index]
    for index, cell in given.cells {
      if all.first_where(seen => seen.tier == words and seen.cell.start == cell.start)
          is some(word) {
        gap = given.style.gap
        passages.push(ModelPassage {
          tier,
          gap,
          start: cell.start,
          end: cell.end,
          x: word.x,
          cells: [],
        })
      }

      passages[passages.size - 1].cells.push(ModelCell { index, width: cell.width })
    }
  }

  passages
}

fn pieces_of(all: [Seen], passages: [ModelPassage], width: Int) -> List<Piece> {
  var pieces = List<Piece>()
  for word in all.filter(seen => seen.tier == words) {
    cells = starting_in(all, word.cell.start, word.cell.end)
    var reach = reach_of(cells)
    for passage in passages.filter(passage => passage.start == word.cell.start) {
      reach = max(reach, word.x + passage.cells[0].width)
    }

    pieces.push(Piece { place: word.cell.start, x: word.x, reach })
    if reach - word.x <= width { continue }

    // A word stays with the first part that's level with it, even if empty hidden ones come before.
    var shared = cells
      .filter(seen => seen.x > word.x)
      .filter(seen => not all.any(other => is_cut(other, word, seen.cell.start)))
      .sorted_by(seen => seen.cell.start)

    shared.dedup_by(seen => seen.cell.start)
    for at, first in shared {
      end = shared.get(at + 1)?.cell.start else word.cell.end
      part = starting_in(all, first.cell.start, end)
      pieces.push(Piece { place: first.cell.start, x: first.x, reach: reach_of(part) })
    }
  }

  pieces
}

// Returns where `count` more cells would end, with their gaps, in the line that `first` begins.
fn ModelPassage.after(self, count: Int, first: Piece) -> Int {
  max(@x, first.x) + @cells[..count].sum(cell => max(1, cell.width + @gap))
}

fn ModelPassage.fits_in_a_row(self, first: Piece, width: Int) -> Bool {
  @after(@cells.size - 1, first) + @cells[@cells.size - 1].width - first.x <= width
}

// Returns the place where a line ends, given the pieces from its first on.
fn line_end(pieces: [Piece], passages: [ModelPassage], width: Int) -> Int {
  first = pieces[0]
  stop = pieces[1..].first_where(piece => {
    piece.reach - first.x > width or passages.any(passage => {
      passage.end == piece.place and passage.after(passage.cells.size, first) > piece.x
    })
  })

  // No passage may start part way along and outlast both its row and its words.
  var end = stop?.place else Int.max_value()
  loop {
    barred = passages.filter(passage => {
      first.place < passage.start and passage.end <= end and not passage.fits_in_a_row(first, width)
    })

    end = barred.map(passage => passage.start).max() else return end
  }
}

fn model(sample: Sample, shown: [Tier], width: Int) -> Spots {
  aligned = shown.filter(tier => not sample.tiers[tier.index].flows)
  all = sample.seen(sample.stack.wrap_showing(aligned, 1_000_000))
  var passages = passages_of(sample, shown, all)
  var pieces = pieces_of(all, passages, width), spots = Spots(), line = 0
  while pieces.first() is some(first) {
    end = line_end(pieces, passages, width)
    for seen in starting_in(all, first.place, end) {
      spots[(seen.tier, seen.index)] = Spot { line, row: 0, x: seen.x - first.x }
    }

    for edit passage in passages {
      if passage.start >= end { continue }
      var row = 0, x = max(0, passage.x - first.x)
      while passage.cells.first() is some(cell) {
        if x > 0 and x + cell.width > width {
          if passage.end > end { break }
          row += 1
          x = 0
        }

        spots[(passage.tier, cell.index)] = Spot { line, row, x }
        x += max(1, cell.width + passage.gap)
        _ = passage.cells.remove(0)
      }
    }

    pieces.retain(piece => piece.place >= end)
    line += 1
  }

  spots
}

fn spots_in(layout: Layout) -> Spots {
  var spots = Spots()
  for number, line in layout.lines {
    for at, row in line.rows {
      earlier = line.rows[..at].count(other => other.tier == row.tier)
      for cell in row.cells {
        spots[(row.tier, cell.index)] = Spot { line: number, row: earlier, x: cell.x }
      }
    }
  }

  spots
}

test "lines break just where the model's do" (seed: u64) {
  var rng = random.new(seed)
  for _ in 0..10 {
    var sample = Sample(edit rng, :chain)

    // Passages only compete to end a line where there are several translations.
    for _ in 0..rng.below(3) { sample.flow(edit rng) }
    var shown = most_of(edit rng, sample.stack.tiers())
    _ = shown.push_unique(words)
    width = rng.below(40)
    for tiers in [shown.filter(tier => not sample.tiers[tier.index].flows), shown] {
      expect spots_in(sample.stack.wrap_showing(tiers, width)) == model(sample, tiers, width)
    }
  }
}

test "a translation's row ends only when its next cell won't fit" (seed: u64) {
  var rng = random.new(seed)
  for _ in 0..10 {
    sample = Sample(edit rng, :tangle)
    width = rng.below(40)
    for row in sample.stack.wrap(width).lines.flat_map(line => line.rows) {
      tier = sample.tiers[row.tier.index]
      last = row.cells[row.cells.size - 1]
      next = tier.cells.get(last.index + 1) else continue
      if tier.flows and next.start % word_size != 0 {
        expect last.x + max(1, last.width + tier.style.gap) + next.width > width
      }
    }
  }
}
