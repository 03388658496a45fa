// A slow model of the columns. It lays a sample out on one endless line, from the sample's own
// account of what each cell explains.
import interlinear { Tier }
import random
import ./samples { Sample, SampleCell, Shape, most_of, word_size }

// A cell's column, which may be hidden. `size` includes the gap after it.
pub data Column { tier: Tier, index: Size, x: Int, size: Int, cell: SampleCell }

// `columns` has those of hidden tiers too, and `xs` has the x of each place where one starts or
// ends.
pub data Unwrapped { columns: List<Column>, xs: Map<Int, Int> }

pub fn Unwrapped.new(sample: Sample, shown: [Tier]) -> Unwrapped {
  sizes = column_sizes(sample, shown)
  var columns = List<Column>(), xs = Map<Int, Int>()
  xs[sample.tiers[0].cells.size * word_size] = sizes[0].sum()
  for tier in sample.aligned() {
    given = sample.tiers[tier.index]
    for index, cell in given.cells {
      piece = columns.first_where(piece => {
        tier.index > 0 and piece.tier == given.parent and overlap(piece.cell, cell)
      })

      // A cell follows any others that have the same first piece.
      start = piece?.cell.start else 0
      var x = piece?.x else 0
      for earlier in columns.filter(other => other.tier == tier and other.cell.start >= start) {
        x += earlier.size
      }

      columns.push(Column { tier, index, x, size: sizes[tier.index][index], cell })
      xs[cell.start] = x
    }
  }

  Unwrapped { columns, xs }
}

fn overlap(a: SampleCell, b: SampleCell) -> Bool { a.start < b.end and b.start < a.end }

fn column_sizes(sample: Sample, shown: [Tier]) -> List<List<Int>> {
  var sizes = List<List<Int>>()
  for index, given in sample.tiers {
    least = if index == 0 { max(1, given.style.gap) } else { 0 }
    is_shown = shown.has(Tier { index })
    sizes.push(given.cells.map(cell => if is_shown { room(cell, given.style.gap) } else { least }))
  }

  for tier in sample.aligned()[1..].reversed() {
    given = sample.tiers[tier.index]
    parent = sample.tiers[given.parent.index]
    for cell in given.cells {
      pieces = overlapping(parent.cells, cell)
      taken =
        overlapping(given.cells, parent.cells[pieces[0]]).sum(sibling => sizes[tier.index][sibling])
      if taken == 0 { continue }

      need = taken + max(0, parent.style.gap - given.style.gap)
      own = pieces.map(piece => room(parent.cells[piece], parent.style.gap))
      for at, share in shares(need, own) {
        edit size = sizes[given.parent.index][pieces[at]]
        size = max(size, share)
      }
    }
  }

  sizes
}

fn room(cell: SampleCell, gap: Int) -> Int { max(1, cell.width + gap) }

fn overlapping(cells: [SampleCell], other: SampleCell) -> List<Int> {
  List.filled_by(cells.size, at => at).filter(at => overlap(cells[at], other))
}

// Deals out a need one unit at a time: from the left until each piece has its own room, and then in
// turns from the right. No piece is left with nothing.
fn shares(need: Int, own: [Int]) -> List<Int> {
  var dealt = List.filled(own.size, 0), turn = own.size - 1
  for _ in 0..need {
    if List.filled_by(own.size, at => at).first_where(at => dealt[at] < own[at]) is some(short) {
      dealt[short] += 1
    } else {
      dealt[turn] += 1
      turn = (turn - 1).floor_mod(own.size)
    }
  }

  dealt.map(share => max(1, share))
}

test "columns are just as wide as the model's, and start where they do" (seed: u64, shape: Shape) {
  var rng = random.new(seed)
  for _ in 0..10 {
    sample = Sample(edit rng, shape)
    shown = most_of(edit rng, sample.aligned())
    columns = Unwrapped(sample, shown).columns
    seen = sample.seen(sample.stack.wrap_showing(shown, 1_000_000))
    for tier in shown {
      gap = sample.tiers[tier.index].style.gap
      expect seen.filter(cell => cell.tier == tier).map(cell => (cell.x, cell.column_width))
        == columns
          .filter(column => column.tier == tier)
          .map(column => (column.x, column.size - gap))
    }
  }
}
