// Says how extents stand for the cells that divide a word. This is only for proofs.

part of splits

// The extents are those of the cells that divide a word, among a tier's first `count`.
spec fn are_dividing(
  extents: [Extent],
  tracks: [Track],
  strip: Strip,
  tier: Int,
  word: Int,
  count: Int,
) -> Bool {
  (every extent in extents {
    any cell in 0..count {
      rules.divides(tracks, strip, tier, cell, word)
        and is_extent(extent, tracks, strip, tier, cell)
    }
  })
    and every cell in 0..count {
      not rules.divides(tracks, strip, tier, cell, word)
        or any extent in extents { is_extent(extent, tracks, strip, tier, cell) }
    }
}

spec fn is_extent(extent: Extent, tracks: [Track], strip: Strip, tier: Int, cell: Int) -> Bool {
  extent.left == rules.left_of(strip, tier, cell)
    and extent.right == rules.right_of(tracks, strip, tier, cell)
    and extent.maker == rules.maker(tracks, strip, tier, cell)
}

// The extents are those of the cells that divide a word, in all of `tiers`.
spec fn are_all_dividing(
  extents: [Extent],
  tracks: [Track],
  tiers: [Tier],
  strip: Strip,
  word: Int,
) -> Bool {
  (every extent in extents {
    any tier in tiers {
      any cell in 0..rules.count_of(tracks, tier) {
        rules.divides(tracks, strip, tier.index, cell, word)
          and is_extent(extent, tracks, strip, tier.index, cell)
      }
    }
  })
    and every tier in tiers {
      every cell in 0..rules.count_of(tracks, tier) {
        not rules.divides(tracks, strip, tier.index, cell, word)
          or any extent in extents { is_extent(extent, tracks, strip, tier.index, cell) }
      }
    }
}

// Some extents start at `x`, all with the same maker, and none is cut there.
spec fn is_clear(extents: [Extent], x: Int) -> Bool {
  (any extent in extents { extent.left == x }) and every extent in extents {
    not (extent.left < x < extent.right) and every other in extents {
      extent.left != x or other.left != x or extent.maker == other.maker
    }
  }
}

proof fn clear_is_shared(
  extents: [Extent],
  tracks: [Track],
  tiers: [Tier],
  strip: Strip,
  word: Int,
  x: Int,
) {
  require is_laid_out(strip, tracks), is_cell(tracks, 0, word)
  require every tier in tiers { tier.index < tracks.size }
  require are_all_dividing(extents, tracks, tiers, strip, word)
  claim (strip.edge(word) < x and is_clear(extents, x))
    == rules.is_shared(tracks, tiers, strip, word, x)

  if strip.edge(word) < x < strip.edge(word + 1) {
    prove every tier in tiers {
      every cell in 0..rules.count_of(tracks, tier) {
        rules.left_of(strip, tier.index, cell) != x
          or rules.divides(tracks, strip, tier.index, cell, word)
      }
    } by {
      rules.divides_where_it_starts(tracks, strip, tier.index, cell, word)
    }
  }
}

spec fn is_sorted(extents: [Extent]) -> Bool {
  every at, extent in extents {
    every earlier in 0..at { extents[earlier].left <= extent.left }
  }
}

// Whether `x` is left of the level `at`. Everything is left of the one after the last.
spec fn is_before(x: Int, levels: [[Extent]], at: Int) -> Bool {
  first = levels.get(at)?.first() else return true
  x < first.left
}

// The level has just the extents that start at `x`.
spec fn is_level_at(level: [Extent], extents: [Extent], x: Int) -> Bool {
  (every extent in level { extent.left == x and extents.has(extent) })
    and every extent in extents { extent.left != x or level.has(extent) }
}

// Each run of level extents starts to the right of the one before, and every extent is in one.
proof fn levels_rise(extents: [Extent]) {
  require is_sorted(extents)

  spec levels = extents.chunks_by(extent => extent.left)
  claim every level in levels {
    level.size > 0 and is_level_at(level, extents, level[0].left)
  }

  claim every at in 1..levels.size { levels[at - 1][0].left < levels[at][0].left }
  claim every extent in extents {
    not is_before(extent.left, levels, 0) and every at, level in levels {
      extent.left <= level[0].left or not is_before(extent.left, levels, at + 1)
    }
  }

  claim levels.size == 0 or (extents.size > 0 and levels[0][0] == extents[0])

  decreases extents.size

  if extents.size > 0 { levels_rise(extents[levels[0].size..]) }
}
