// Finds the places where the strip may be cut.

part rules/block_rules

import ./job { Job }
import ./layout { Tier }
import ./rules/breaking_rules { can_hold, ends_by, flows, is_oversized, may_break, width_of }
import ./rules/reading_rules { is_laid_out }
import ./splits { shared_boundaries }
import ./strip { Strip }
import ./track { Group, Track }

// A word, or a part of one. It runs from `start` to the next block. `reach` is the farthest right
// edge of the cells that start in it.
pub data Block { start: Int, reach: Int }

// Returns a block for each word.
pub fn whole_words(job: Job) -> List<Block> {
  claim start_at(result, job.strip.starts[0]) and are_words(result, job)

  column_tiers = job.shown.filter(tier => not job.tracks[tier.index].flows)
  var words = measured(job.tracks, column_tiers, job.strip, job.strip.starts[0], job.strip.end)
  for tier in job.shown {
    invariant measure_words(words, job)

    track = job.tracks[tier.index]
    if not track.flows { continue }

    // Only a passage's first cell has to be on the same line as its first word.
    for passage in track.groups {
      edit whole = words[passage.from]
      whole.reach = max(whole.reach, whole.start + track.widths[passage.first])
    }
  }

  words
}

// Splits a word at the boundaries that its tiers share, and returns the block that each one begins.
pub fn later_parts(job: Job, word: Int) -> List<Block> {
  proved require 0 <= word < job.strip.starts[0].size
  claim are_parts(result, job, word)

  column_tiers = job.shown.filter(tier => not job.tracks[tier.index].flows)
  boundaries = shared_boundaries(job.tracks, column_tiers, job.strip, word)
  measured(job.tracks, column_tiers, job.strip, boundaries, job.strip.word_edge(word + 1))
}

pub spec fn block_start(blocks: [Block], at: Int, end: Int) -> Int {
  blocks.get(at)?.start else end
}

spec fn holds_first_cell(block: Block, track: Track, passage: Group) -> Bool {
  block.reach >= block.start + track.widths[passage.first]
}

spec fn start_at(blocks: [Block], starts: [Int]) -> Bool {
  blocks.size == starts.size
    and every at, block in blocks { starts[at] == block.start <= block.reach }
}

// Returns a block for each of `starts`, which are in order. The last one runs to `end`.
fn measured(
  tracks: [Track],
  column_tiers: [Tier],
  strip: Strip,
  starts: [Int],
  end: Int,
) -> List<Block> {
  proved require is_laid_out(strip, tracks)
    and every tier in column_tiers { tier.index < tracks.size }
  proved require every at, x in starts {
    x < end and every earlier in 0..at { starts[earlier] < x }
  }

  claim start_at(result, starts) and hold_their_cells(result, end, tracks, column_tiers, strip)
  claim every at, block in result {
    is_snug(block, block_start(result, at + 1, end), tracks, column_tiers, strip)
  }

  var blocks = starts.map(start => Block { start, reach: start })
  if blocks.is_empty() { return blocks }

  for done, tier in column_tiers {
    (from, to) = strip.cells_between(tier.index, starts[0], end)
    var at = 0
    for cell in from..to {
      invariant start_at(blocks, starts)
        and hold_their_cells(blocks, end, tracks, column_tiers[..done], strip)
      invariant every each, block in blocks {
        is_snug(block, block_start(blocks, each + 1, end), tracks, column_tiers, strip)
      }

      invariant 0 <= at < starts.size
        and (cell >= to or starts[at] <= strip.starts[tier.index][cell])
      invariant every each, block in blocks {
        every earlier in 0..cell {
          left = strip.starts[tier.index][earlier]
          not (block.start <= left < block_start(blocks, each + 1, end))
            or left + tracks[tier.index].widths[earlier] <= block.reach
        }
      }

      x = strip.starts[tier.index][cell]
      while at + 1 < starts.size and starts[at + 1] <= x { at += 1 }
      blocks[at].reach = max(blocks[at].reach, x + tracks[tier.index].widths[cell])
    }
  }

  blocks
}
