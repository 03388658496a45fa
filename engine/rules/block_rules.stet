// Says that blocks begin just where a line may break. This is only for proofs.

part of blocks

// There's a block for each word, which reaches just as far as its cells and its passages' first do.
pub spec fn are_words(blocks: [Block], job: Job) -> Bool {
  opaque

  start_at(blocks, job.strip.starts[0]) and measure_words(blocks, job) and every tier in job.shown {
    not job.tracks[tier.index].flows or every passage in job.tracks[tier.index].groups {
      holds_first_cell(blocks[passage.from], job.tracks[tier.index], passage)
    }
  }
}

// The blocks hold their cells, and begin at just the places inside a word where a line may break.
pub spec fn are_parts(blocks: [Block], job: Job, word: Int) -> Bool {
  opaque

  (left, right) = (job.strip.edge(word), job.strip.edge(word + 1))
  (every at, block in blocks {
    left < block.start < right and every earlier in 0..at { blocks[earlier].start < block.start }
  })
    and hold_their_cells(blocks, right, job.tracks, job.column_tiers(), job.strip)
    and every x in left + 1..right {
      may_break(job, x) == any block in blocks { block.start == x }
    }
}

// No cell of `tiers` goes past its block's reach.
spec fn hold_their_cells(
  blocks: [Block],
  end: Int,
  tracks: [Track],
  tiers: [Tier],
  strip: Strip,
) -> Bool {
  every at, block in blocks {
    ends_by(tracks, tiers, strip, block.start, block_start(blocks, at + 1, end), block.reach)
  }
}

// The block reaches no further than it has to, for the cells of `tiers` that start before `next`.
spec fn is_snug(block: Block, next: Int, tracks: [Track], tiers: [Tier], strip: Strip) -> Bool {
  block.reach == block.start
    or not ends_by(tracks, tiers, strip, block.start, next, block.reach - 1)
}

// Each word's block holds its cells, and reaches no further than they or a passage's first cell do.
spec fn measure_words(blocks: [Block], job: Job) -> Bool {
  column_tiers = job.column_tiers()
  every word, block in blocks {
    ends_by(job.tracks, column_tiers, job.strip, block.start, job.strip.edge(word + 1), block.reach)
      and (is_snug(block, job.strip.edge(word + 1), job.tracks, column_tiers, job.strip)
        or any tier in job.shown {
          flows(job.tracks, tier) and any passage in job.tracks[tier.index].groups {
            passage.from == word
              and block.reach == block.start + width_of(job.tracks, tier, passage.first)
          }
        })
  }
}

pub proof fn a_word_is_measured(blocks: [Block], job: Job, word: Int, room: Int) {
  require are_words(blocks, job)
  require 0 <= word < blocks.size, room >= 0

  spec (block, left, right) = (blocks[word], job.strip.edge(word), job.strip.edge(word + 1))
  claim left <= block.reach
  claim (block.reach - left > room) == is_oversized(job, room, word)
  claim ends_by(job.tracks, job.column_tiers(), job.strip, left, right, block.reach)
  claim every tier in job.shown {
    not job.tracks[tier.index].flows or every passage in job.tracks[tier.index].groups {
      passage.from != word or left + job.tracks[tier.index].widths[passage.first] <= block.reach
    }
  }
}

// A line can hold some of a split word, if each part but the one that begins the line fits.
pub proof fn parts_are_held(parts: [Block], job: Job, word: Int, room: Int, left: Int, right: Int) {
  require are_parts(parts, job, word)
  require job.strip.edge(word) <= left < right <= job.strip.edge(word + 1)
  require every part in parts { not (left < part.start < right) or part.reach <= left + room }
  claim can_hold(job, room, left, right)
  decreases right - left

  if parts.find_last_where(part => left < part.start < right) is some(at) {
    parts_are_held(parts, job, word, room, left, parts[at].start)
  }
}
