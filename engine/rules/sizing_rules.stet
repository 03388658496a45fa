// Says what it is for columns to be wide enough. This is only for proofs, and is never compiled.

import ../track { Group, Track }

// Every shown cell fits its column, and every piece holds its share of each group that explains it.
pub spec fn is_enough(tracks: [Track], in_columns: [Bool], sizes: [List<Int>]) -> Bool {
  holds_own_cells(tracks, in_columns, sizes)
    and every tier in 1..tracks.size { holds_tier(tracks, sizes, tier) }
}

pub spec fn holds_own_cells(tracks: [Track], in_columns: [Bool], sizes: [List<Int>]) -> Bool {
  sizes.size == tracks.size and every tier, track in tracks {
    sizes[tier].size == track.widths.size and every cell, size in sizes[tier] {
      size >= 0
        and (tier > 0 or size >= max(1, track.style.gap))
        and (not in_columns[tier] or size >= max(1, track.widths[cell] + track.style.gap))
    }
  }
}

pub spec fn holds_tier(tracks: [Track], sizes: [List<Int>], tier: Int) -> Bool {
  track = tracks[tier]
  holds_groups(sizes[track.parent], tracks[track.parent], track, sizes[tier], track.groups.size)
}

// Whether a parent's columns have room for the first `count` of a tier's groups.
pub spec fn holds_groups(
  sizes: [Int],
  parent: Track,
  track: Track,
  cell_sizes: [Int],
  count: Int,
) -> Bool {
  every at in 0..count {
    holds_group(
      sizes,
      parent,
      track.groups[at],
      need_of(track, parent, track.groups[at], cell_sizes),
    )
  }
}

pub spec fn holds_group(sizes: [Int], parent: Track, group: Group, need: Int) -> Bool {
  every piece in group.from..group.to { sizes[piece] >= share_of(parent, group, need, piece) }
}

pub spec fn need_of(track: Track, parent: Track, group: Group, sizes: [Int]) -> Int {
  cells = total(sizes, group.first, group.end)
  if cells <= 0 { 0 } else { cells + max(0, parent.style.gap - track.style.gap) }
}

pub spec fn share_of(parent: Track, group: Group, need: Int, piece: Int) -> Int {
  if need <= 0 or group.to <= group.from { return 0 }
  excess = max(0, need - own_room(parent, group.from, group.to))
  max(1, min(own_advance(parent, piece), need - own_room(parent, group.from, piece)))
    + (excess + piece - group.from) / (group.to - group.from)
}

pub spec fn own_advance(track: Track, cell: Int) -> Int {
  max(1, (track.widths.get(cell) else 0) + track.style.gap)
}

pub spec fn own_room(track: Track, from: Int, to: Int) -> Int {
  decreases max(0, to - from)
  claim result >= 0

  if to <= from { 0 } else { own_room(track, from, to - 1) + own_advance(track, to - 1) }
}

pub spec fn total(sizes: [Int], from: Int, to: Int) -> Int {
  decreases max(0, to - from)

  if to <= from { 0 } else { total(sizes, from, to - 1) + (sizes.get(to - 1) else 0) }
}

pub spec fn is_no_wider(sizes: [Int], other: [Int]) -> Bool {
  sizes.size == other.size and every cell, size in sizes { size <= other[cell] }
}

pub spec fn is_nowhere_wider(sizes: [List<Int>], other: [List<Int>]) -> Bool {
  sizes.size == other.size and every tier in 0..sizes.size { is_no_wider(sizes[tier], other[tier]) }
}

pub proof fn total_grows(sizes: [Int], other: [Int], from: Int, to: Int) {
  require is_no_wider(sizes, other)
  claim total(sizes, from, to) <= total(other, from, to)
}

pub proof fn share_grows(parent: Track, group: Group, need: Int, more: Int, piece: Int) {
  require need <= more, group.from <= piece < group.to
  claim share_of(parent, group, need, piece) <= share_of(parent, group, more, piece)
}

// Columns that hold a tier's cells also hold narrower ones.
pub proof fn narrower_cells_fit(
  sizes: [Int],
  parent: Track,
  track: Track,
  narrow: [Int],
  wide: [Int],
) {
  require track.is_grouped(sizes.size), is_no_wider(narrow, wide)
  require holds_groups(sizes, parent, track, wide, track.groups.size)
  claim holds_groups(sizes, parent, track, narrow, track.groups.size)

  prove every at in 0..track.groups.size {
    holds_group(sizes, parent, track.groups[at], need_of(track, parent, track.groups[at], narrow))
  } by {
    group = track.groups[at]

    // Narrower cells need no more room, and a smaller need gives no piece a larger share.
    total_grows(narrow, wide, group.first, group.end)
    (less, more) = (need_of(track, parent, group, narrow), need_of(track, parent, group, wide))
    prove every piece in group.from..group.to {
      sizes[piece] >= share_of(parent, group, less, piece)
    } by {
      share_grows(parent, group, less, more, piece)
    }
  }
}
