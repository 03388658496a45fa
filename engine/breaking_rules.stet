// Says where a line may break, and what may stick out of it. This is only for proofs.

import ./layout { Cell, Row, Tier }
import ./reading_rules { is_cut, is_ready }
import ./splitting_rules { count_of, is_shared, left_of }
import ./strip { Strip }
import ./track { Track }

// A line is a length of the strip between two places where it may break. Its rows have just the
// cells that start in that length, and nothing sticks out that another break could have kept in.
pub spec fn is_well_broken(
  rows: [Row],
  tracks: [Track],
  shown: [Tier],
  strip: Strip,
  width: Int,
) -> Bool {
  opaque

  any left in 0..strip.end {
    any right in left + 1..=strip.end { breaks_at(rows, tracks, shown, strip, width, left, right) }
  }
}

pub spec fn breaks_at(
  rows: [Row],
  tracks: [Track],
  shown: [Tier],
  strip: Strip,
  width: Int,
  left: Int,
  right: Int,
) -> Bool {
  is_cut(rows, tracks, shown, strip, left, right, shown.size)
    and may_break(tracks, shown, strip, left)
    and may_break(tracks, shown, strip, right)
    and splits_only_oversized(tracks, shown, strip, width, left, right)
    and every row in rows {
      if flows(tracks, row.tier) {
        wrap_within(row.cells, width)
      } else {
        every cell in row.cells {
          cell.x + cell.width <= width or is_unbroken(tracks, shown, strip, left, left + cell.x)
        }
      }
    }
}

// A translation's cell only sticks out if it begins its row.
pub spec fn wrap_within(cells: [Cell], width: Int) -> Bool {
  every cell in cells { cell.x == 0 or cell.x + cell.width <= width }
}

// A line may break between any two words, and inside one at a boundary that its shown tiers share.
pub spec fn may_break(tracks: [Track], shown: [Tier], strip: Strip, x: Int) -> Bool {
  opaque

  x == strip.end or any word in 0..count_of(tracks, Tier { index: 0 }) {
    x == strip.edge(word) or is_shared(tracks, with_columns(tracks, shown), strip, word, x)
  }
}

// A line begins inside a word only if that's oversized. It ends inside one only if that's its first
// word, and is oversized too.
pub spec fn splits_only_oversized(
  tracks: [Track],
  shown: [Tier],
  strip: Strip,
  width: Int,
  left: Int,
  right: Int,
) -> Bool {
  opaque

  every word in 0..count_of(tracks, Tier { index: 0 }) {
    (start, end) = (strip.edge(word), strip.edge(word + 1))
    (not (start < left < end) or is_oversized(tracks, shown, strip, width, word))
      and (not (left <= start < right < end)
        or (start == left and is_oversized(tracks, shown, strip, width, word)))
  }
}

// Whether something that has to start in a word would stick out of a line that the word began.
pub spec fn is_oversized(
  tracks: [Track],
  shown: [Tier],
  strip: Strip,
  width: Int,
  word: Int,
) -> Bool {
  (left, right) = (strip.edge(word), strip.edge(word + 1))
  not ends_by(tracks, with_columns(tracks, shown), strip, left, right, left + width)
    or any tier in shown {
      flows(tracks, tier) and any passage in tracks[tier.index].groups {
        passage.from == word and width_of(tracks, tier, passage.first) > width
      }
    }
}

// No cell of `tiers` that starts in left..right goes past `limit`.
pub spec fn ends_by(
  tracks: [Track],
  tiers: [Tier],
  strip: Strip,
  left: Int,
  right: Int,
  limit: Int,
) -> Bool {
  every tier in tiers {
    every cell in 0..count_of(tracks, tier) {
      x = left_of(strip, tier.index, cell)
      not (left <= x < right) or x + width_of(tracks, tier, cell) <= limit
    }
  }
}

// No line may break after `left`, up to and including `x`.
pub spec fn is_unbroken(tracks: [Track], shown: [Tier], strip: Strip, left: Int, x: Int) -> Bool {
  every place in left + 1..=x { not may_break(tracks, shown, strip, place) }
}

pub spec fn with_columns(tracks: [Track], shown: [Tier]) -> [Tier] {
  shown.filter(tier => not flows(tracks, tier))
}

pub spec fn flows(tracks: [Track], tier: Tier) -> Bool { tracks.get(tier.index)?.flows else false }

pub spec fn width_of(tracks: [Track], tier: Tier, cell: Int) -> Int {
  tracks.get(tier.index)?.widths.get(cell) else 0
}

// In a line that's cut from left..right, no cell with a column sticks out after a place to break.
pub spec fn can_hold(
  tracks: [Track],
  shown: [Tier],
  strip: Strip,
  width: Int,
  left: Int,
  right: Int,
) -> Bool {
  opaque

  every tier in with_columns(tracks, shown) {
    every cell in 0..count_of(tracks, tier) {
      x = left_of(strip, tier.index, cell)
      not (left <= x < right)
        or x + width_of(tracks, tier, cell) <= left + width
        or is_unbroken(tracks, shown, strip, left, x)
    }
  }
}

pub proof fn a_cut_is_well_broken(
  rows: [Row],
  tracks: [Track],
  shown: [Tier],
  strip: Strip,
  width: Int,
  left: Int,
  right: Int,
) {
  require is_ready(strip, tracks, shown), 0 <= left < right <= strip.end
  require is_cut(rows, tracks, shown, strip, left, right, shown.size)
  require may_break(tracks, shown, strip, left), may_break(tracks, shown, strip, right)
  require splits_only_oversized(tracks, shown, strip, width, left, right)
  require can_hold(tracks, shown, strip, width, left, right)
  require every row in rows { not flows(tracks, row.tier) or wrap_within(row.cells, width) }
  claim is_well_broken(rows, tracks, shown, strip, width)

  prove breaks_at(rows, tracks, shown, strip, width, left, right)
}

// A line can hold any part of what another can.
pub proof fn less_is_held(
  tracks: [Track],
  shown: [Tier],
  strip: Strip,
  width: Int,
  left: Int,
  middle: Int,
  right: Int,
) {
  require left <= middle <= right, can_hold(tracks, shown, strip, width, left, right)
  claim can_hold(tracks, shown, strip, width, left, middle)
  claim can_hold(tracks, shown, strip, width, middle, right)
}

pub proof fn words_may_break(tracks: [Track], shown: [Tier], strip: Strip) {
  require is_ready(strip, tracks, shown)
  claim strip.edge(0) == 0 and may_break(tracks, shown, strip, strip.end)
  claim every word in 0..=strip.starts[0].size { may_break(tracks, shown, strip, strip.edge(word)) }
}
