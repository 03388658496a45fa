// Finds the places where the strip may be cut.

part block_rules

import ./breaking_rules {
  ends_by, flows, is_oversized, is_unbroken, may_break, width_of, with_columns,
}
import ./layout { Tier }
import ./reading_rules { is_laid_out, is_ready }
import ./splits { shared_boundaries }
import ./splitting_rules { is_shared }
import ./strip { Strip }
import ./track { Group, Length, Track }

// A length of the strip that's never cut. It runs from `start` to the next block. `reach` is the
// farthest right edge of the cells that start in it.
pub data Block { start: Int, reach: Int }

// Returns the strip's blocks in order. Each is a word, or some parts of one that's too wide.
pub fn find_blocks(tracks: [Track], shown: [Tier], strip: Strip, width: Length) -> List<Block> {
  proved require is_ready(strip, tracks, shown)
  claim covers(result, tracks, shown, strip, strip.starts[0].size)
  claim are_unbreakable(result, tracks, shown, strip, width, strip.starts[0].size)

  aligned = shown.filter(tier => not tracks[tier.index].flows)
  prove aligned == with_columns(tracks, shown)
  var whole_words = measured(tracks, aligned, strip, strip.starts[0], strip.end)
  for done, tier in shown {
    invariant measure_words(whole_words, tracks, shown, strip)

    track = tracks[tier.index]
    if not track.flows { continue }

    // Only a passage's first cell has to be on the same line as its first word.
    for passage in track.groups {
      invariant measure_words(whole_words, tracks, shown, strip)
      invariant every other in shown[..done] {
        not tracks[other.index].flows or every earlier in tracks[other.index].groups {
          holds_first_cell(whole_words[earlier.from], tracks[other.index], earlier)
        }
      }

      edit whole = whole_words[passage.from]
      whole.reach = max(whole.reach, whole.start + track.widths[passage.first])
    }
  }

  var blocks = List<Block>()
  for word, whole in whole_words {
    invariant covers(blocks, tracks, shown, strip, word)

    prove (whole.reach - whole.start > width) == is_oversized(tracks, shown, strip, width, word)
    spec before = blocks

    // A split word's first block keeps the reach of the whole word, and so begins a line.
    blocks.push(whole)
    if whole.reach - whole.start > width {
      boundaries = shared_boundaries(tracks, aligned, strip, word)
      blocks.append(measured(tracks, aligned, strip, boundaries, strip.word_edge(word + 1)))
    }

    proof a_word_is_divided(blocks[before.size..], tracks, shown, strip, width, word)
  }

  blocks
}

// The blocks run in order over the first `count` words, and each of those words begins one.
pub spec fn covers(
  blocks: [Block],
  tracks: [Track],
  shown: [Tier],
  strip: Strip,
  count: Int,
) -> Bool {
  start_of(blocks, 0, strip.edge(count)) == strip.edge(0) and every at, block in blocks {
    next = start_of(blocks, at + 1, strip.edge(count))
    is_whole(block, next, tracks, shown, strip)
  }
}

pub spec fn start_of(blocks: [Block], at: Int, end: Int) -> Int { blocks.get(at)?.start else end }

// No word starts inside the block, and it reaches past the first cell of any passage that it
// begins.
pub spec fn is_whole(
  block: Block,
  next: Int,
  tracks: [Track],
  shown: [Tier],
  strip: Strip,
) -> Bool {
  0 <= block.start < next <= strip.end
    and block.start <= block.reach
    and (every x in strip.starts[0] { not (block.start < x < next) })
    and every tier in shown {
      track = tracks[tier.index]
      not track.flows or every passage in track.groups {
        strip.edge(passage.from) != block.start or holds_first_cell(block, track, passage)
      }
    }
}

spec fn holds_first_cell(block: Block, track: Track, passage: Group) -> Bool {
  block.reach >= block.start + track.widths[passage.first]
}

spec fn start_at(blocks: [Block], starts: [Int]) -> Bool {
  blocks.size == starts.size
    and every at, block in blocks { starts[at] == block.start <= block.reach }
}

// Returns a block for each of `starts`, which are in order. The last one runs to `end`.
fn measured(tracks: [Track], shown: [Tier], strip: Strip, starts: [Int], end: Int) -> List<Block> {
  proved require is_laid_out(strip, tracks) and every tier in shown { tier.index < tracks.size }
  proved require every at, x in starts {
    x < end and every earlier in 0..at { starts[earlier] < x }
  }

  claim start_at(result, starts) and hold_their_cells(result, end, tracks, shown, strip)
  claim every at, block in result {
    is_snug(block, start_of(result, at + 1, end), tracks, shown, strip)
  }

  var blocks = starts.map(start => Block { start, reach: start })
  if blocks.is_empty() { return blocks }

  for done, tier in shown {
    (from, to) = strip.cells_between(tier.index, starts[0], end)
    var at = 0
    for cell in from..to {
      invariant start_at(blocks, starts)
        and hold_their_cells(blocks, end, tracks, shown[..done], strip)
      invariant every each, block in blocks {
        is_snug(block, start_of(blocks, each + 1, end), tracks, shown, strip)
      }

      invariant 0 <= at < starts.size
        and (cell >= to or starts[at] <= strip.starts[tier.index][cell])
      invariant every each, block in blocks {
        every earlier in 0..cell {
          left = strip.starts[tier.index][earlier]
          not (block.start <= left < start_of(blocks, each + 1, end))
            or left + tracks[tier.index].widths[earlier] <= block.reach
        }
      }

      x = strip.starts[tier.index][cell]
      while at + 1 < starts.size and starts[at + 1] <= x { at += 1 }
      blocks[at].reach = max(blocks[at].reach, x + tracks[tier.index].widths[cell])
    }
  }

  blocks
}
