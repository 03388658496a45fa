// Says that blocks begin just where a line may break. This is only for proofs.

part of blocks

// Each block of the first `count` words is unbreakable.
pub spec fn are_unbreakable(
  blocks: [Block],
  tracks: [Track],
  shown: [Tier],
  strip: Strip,
  width: Int,
  count: Int,
) -> Bool {
  every at, block in blocks {
    is_unbreakable(block, start_of(blocks, at + 1, strip.edge(count)), tracks, shown, strip, width)
  }
}

// A line may break before the block and nowhere inside it, and its cells all end by its reach.
pub spec fn is_unbreakable(
  block: Block,
  next: Int,
  tracks: [Track],
  shown: [Tier],
  strip: Strip,
  width: Int,
) -> Bool {
  opaque

  may_break(tracks, shown, strip, width, block.start)
    and is_unbroken(tracks, shown, strip, width, block.start, next - 1)
    and ends_by(tracks, with_columns(tracks, shown), strip, block.start, next, block.reach)
}

// No cell of `tiers` goes past its block's reach.
spec fn hold_their_cells(
  blocks: [Block],
  end: Int,
  tracks: [Track],
  tiers: [Tier],
  strip: Strip,
) -> Bool {
  every at, block in blocks {
    ends_by(tracks, tiers, strip, block.start, start_of(blocks, at + 1, end), block.reach)
  }
}

// The block reaches no further than it has to, for the cells of `tiers` that start before `next`.
spec fn is_snug(block: Block, next: Int, tracks: [Track], tiers: [Tier], strip: Strip) -> Bool {
  block.reach == block.start
    or not ends_by(tracks, tiers, strip, block.start, next, block.reach - 1)
}

// Each word's block holds its cells, and reaches no further than they or a passage's first cell do.
spec fn measure_words(blocks: [Block], tracks: [Track], shown: [Tier], strip: Strip) -> Bool {
  aligned = with_columns(tracks, shown)
  every word, block in blocks {
    ends_by(tracks, aligned, strip, block.start, strip.edge(word + 1), block.reach)
      and (is_snug(block, strip.edge(word + 1), tracks, aligned, strip) or any tier in shown {
        flows(tracks, tier) and any passage in tracks[tier.index].groups {
          passage.from == word
            and block.reach == block.start + width_of(tracks, tier, passage.first)
        }
      })
  }
}

// Inside a word, a line may break only if that word allows it.
proof fn breaks_in_a_word(tracks: [Track], shown: [Tier], strip: Strip, width: Int, word: Int) {
  require is_ready(strip, tracks, shown), 0 <= word < strip.starts[0].size
  claim may_break(tracks, shown, strip, width, strip.edge(word))
  claim every x in strip.edge(word) + 1..strip.edge(word + 1) {
    may_break(tracks, shown, strip, width, x)
      == (is_oversized(tracks, shown, strip, width, word)
        and is_shared(tracks, with_columns(tracks, shown), strip, word, x))
  }
}

// A word's blocks are unbreakable, if they begin at just the places where it may be split.
proof fn a_word_is_divided(
  own: [Block],
  tracks: [Track],
  shown: [Tier],
  strip: Strip,
  width: Int,
  word: Int,
) {
  spec (left, right) = (strip.edge(word), strip.edge(word + 1))

  require is_ready(strip, tracks, shown), 0 <= word < strip.starts[0].size
  require own.size > 0, own[0].start == left
  require every at, block in own { left <= block.start < start_of(own, at + 1, right) <= right }
  require hold_their_cells(own, right, tracks, with_columns(tracks, shown), strip)
  require every x in left + 1..right {
    (any block in own { block.start == x })
      == (is_oversized(tracks, shown, strip, width, word)
        and is_shared(tracks, with_columns(tracks, shown), strip, word, x))
  }

  claim are_unbreakable(own, tracks, shown, strip, width, word + 1)

  breaks_in_a_word(tracks, shown, strip, width, word)
  prove every at, block in own {
    every earlier in 0..at { own[earlier].start < block.start }
  }
}
