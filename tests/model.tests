// Compares the line breaks with a slow model. It reads the unwrapped positions from a layout that's
// wide enough for one line, and works out the rest from what each cell explains.
import interlinear { words }
import random
import ./samples { Sample, Seen, most_of, word_size }

// Whether a cell explains some of a word but not all of it, and has pieces on both sides of
// `place`.
fn is_cut(seen: Seen, word: Seen, place: Int) -> Bool {
  covers_word = seen.cell.start <= word.cell.start and seen.cell.end >= word.cell.end
  seen.cell.start < place < seen.cell.end and not covers_word
}

fn starting_in(all: [Seen], start: Int, end: Int) -> List<Seen> {
  all.filter(seen => start <= seen.cell.start < end)
}

fn fit(cells: [Seen], line_start: Seen, width: Int) -> Bool {
  cells.all(seen => seen.x + seen.cell.width - line_start.x <= width)
}

// Returns a cell from the start of each line.
fn line_starts(all: [Seen], width: Int) -> List<Seen> {
  var starts = List<Seen>()
  for word in all.filter(seen => seen.tier == words) {
    cells = starting_in(all, word.cell.start, word.cell.end)
    if starts.is_empty() or not fit(cells, starts[starts.size - 1], width) { starts.push(word) }
    if fit(cells, word, width) { continue }

    // A word stays with the first part that's level with it, even if empty hidden ones come before.
    var shared = cells
      .filter(seen => seen.x > word.x)
      .filter(seen => not all.any(other => is_cut(other, word, seen.cell.start)))
      .sorted_by(seen => seen.cell.start)

    shared.dedup_by(seen => seen.cell.start)
    for at, first in shared {
      end = shared.get(at + 1)?.cell.start else word.cell.end
      part = starting_in(all, first.cell.start, end)
      if not fit(part, starts[starts.size - 1], width) { starts.push(first) }
    }
  }

  starts
}

test "lines break just where the model's do" (seed: u64) {
  var rng = random.new(seed)
  for _ in 0..10 {
    sample = Sample(edit rng, :chain)
    var shown = most_of(edit rng, sample.aligned())
    _ = shown.push_unique(words)
    unwrapped = sample.seen(sample.stack.wrap_showing(shown, 1_000_000))
    width = rng.below(40)
    starts = line_starts(unwrapped, width)
    for seen in sample.seen(sample.stack.wrap_showing(shown, width)) {
      same = unwrapped.first_where(other => (other.tier, other.index) == (seen.tier, seen.index))
        else panic("a cell is missing from the unwrapped layout")

      line = starts.count(start => start.cell.start <= seen.cell.start) - 1
      expect (seen.line, seen.x) == (line, same.x - starts[line].x)
    }
  }
}

test "a translation's row ends only when its next cell won't fit" (seed: u64) {
  var rng = random.new(seed)
  for _ in 0..10 {
    sample = Sample(edit rng, :tangle)
    width = rng.below(40)
    for row in sample.stack.wrap(width).lines.flat_map(line => line.rows) {
      tier = sample.tiers[row.tier.index]
      last = row.cells[row.cells.size - 1]
      next = tier.cells.get(last.index + 1) else continue
      if tier.flows and next.start % word_size != 0 {
        expect last.x + max(1, last.width + tier.style.gap) + next.width > width
      }
    }
  }
}
