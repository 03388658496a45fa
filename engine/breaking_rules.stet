// Says where a line may break, and what may stick out of it. This is only for proofs.

import ./layout { Tier }
import ./splitting_rules { count_of, is_shared, left_of }
import ./strip { Strip }
import ./track { Track }

// A line may break between any two words, and inside one that's too wide for a line of its own at
// a boundary that its shown tiers share.
pub spec fn may_break(tracks: [Track], shown: [Tier], strip: Strip, width: Int, x: Int) -> Bool {
  opaque

  x == strip.end or any word in 0..count_of(tracks, Tier { index: 0 }) {
    x == strip.edge(word)
      or (is_oversized(tracks, shown, strip, width, word)
        and is_shared(tracks, with_columns(tracks, shown), strip, word, x))
  }
}

// Whether something that has to start in a word would stick out of a line that the word began.
pub spec fn is_oversized(
  tracks: [Track],
  shown: [Tier],
  strip: Strip,
  width: Int,
  word: Int,
) -> Bool {
  (left, right) = (strip.edge(word), strip.edge(word + 1))
  not ends_by(tracks, with_columns(tracks, shown), strip, left, right, left + width)
    or any tier in shown {
      flows(tracks, tier) and any passage in tracks[tier.index].groups {
        passage.from == word and width_of(tracks, tier, passage.first) > width
      }
    }
}

// No cell of `tiers` that starts in left..right goes past `limit`.
pub spec fn ends_by(
  tracks: [Track],
  tiers: [Tier],
  strip: Strip,
  left: Int,
  right: Int,
  limit: Int,
) -> Bool {
  every tier in tiers {
    every cell in 0..count_of(tracks, tier) {
      x = left_of(strip, tier.index, cell)
      not (left <= x < right) or x + width_of(tracks, tier, cell) <= limit
    }
  }
}

// No line may break after `left`, up to and including `x`.
pub spec fn is_unbroken(
  tracks: [Track],
  shown: [Tier],
  strip: Strip,
  width: Int,
  left: Int,
  x: Int,
) -> Bool {
  every place in left + 1..=x { not may_break(tracks, shown, strip, width, place) }
}

pub spec fn with_columns(tracks: [Track], shown: [Tier]) -> [Tier] {
  shown.filter(tier => not flows(tracks, tier))
}

pub spec fn flows(tracks: [Track], tier: Tier) -> Bool { tracks.get(tier.index)?.flows else false }

pub spec fn width_of(tracks: [Track], tier: Tier, cell: Int) -> Int {
  tracks.get(tier.index)?.widths.get(cell) else 0
}
