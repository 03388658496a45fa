// Says which cells are known to come before which, in any two tiers. This is only for proofs.

import ../track { Track, is_sound }
import ./explaining_rules { group_at, has_a_group, is_cell, origin, terminus }

// Whether one cell is known to end by the time that another starts. It goes by what they explain in
// the finest tier that both descend from, so no width can affect it.
pub spec fn comes_before(tracks: [Track], tier: Int, cell: Int, other: Int, later: Int) -> Bool {
  decreases max(0, tier) + max(0, other)

  if tier == other { return cell < later }
  if tier > other {
    group = group_at(tracks, tier, cell) else return false
    comes_before(tracks, tracks[tier].parent, group.to - 1, other, later)
  } else {
    group = group_at(tracks, other, later) else return false
    comes_before(tracks, tier, cell, tracks[other].parent, group.from)
  }
}

// If one cell comes before another, so do those before it, and before those after the other.
pub proof fn others_keep_their_order(
  tracks: [Track],
  tier: Int,
  earlier: Int,
  cell: Int,
  other: Int,
  next: Int,
  later: Int,
) {
  require is_sound(tracks), is_cell(tracks, tier, cell), is_cell(tracks, other, later)
  require 0 <= earlier <= cell, 0 <= next <= later
  claim if comes_before(tracks, tier, cell, other, next) {
    comes_before(tracks, tier, earlier, other, later)
  }

  decreases tier + other

  groups_rise(tracks, tier, earlier, cell)
  if tier > other
      and group_at(tracks, tier, earlier) is some(low)
      and group_at(tracks, tier, cell) is some(high) {
    others_keep_their_order(
      tracks,
      tracks[tier].parent,
      low.to - 1,
      high.to - 1,
      other,
      next,
      later,
    )
  }

  if tier < other
      and group_at(tracks, other, next) is some(low)
      and group_at(tracks, other, later) is some(high) {
    others_keep_their_order(tracks, tier, earlier, cell, tracks[other].parent, low.from, high.from)
  }
}

// Two cells are in the order of the piece that one ends with and the piece that the other starts
// at.
pub proof fn is_ordered_as_its_ends(tracks: [Track], tier: Int, cell: Int, other: Int, later: Int) {
  require is_sound(tracks), is_cell(tracks, tier, cell), is_cell(tracks, other, later)

  spec (last, first) = (terminus(tracks, tier, cell), origin(tracks, other, later))
  claim comes_before(tracks, tier, cell, other, later)
    == comes_before(tracks, last.tier, last.cell, first.tier, first.cell)

  decreases tier + other

  if group_at(tracks, tier, cell) is some(group) and cell + 1 == group.end {
    ends_with_its_piece(tracks, tier, cell, other, later)
    is_ordered_as_its_ends(tracks, tracks[tier].parent, group.to - 1, other, later)
  } else if group_at(tracks, other, later) is some(group) and later == group.first {
    starts_with_its_piece(tracks, tier, cell, other, later)
    is_ordered_as_its_ends(tracks, tier, cell, tracks[other].parent, group.from)
  }
}

proof fn ends_with_its_piece(tracks: [Track], tier: Int, cell: Int, other: Int, later: Int) {
  require is_sound(tracks), is_cell(tracks, tier, cell), is_cell(tracks, other, later)
  claim if group_at(tracks, tier, cell) is some(group) and cell + 1 == group.end {
    comes_before(tracks, tier, cell, other, later)
      == comes_before(tracks, tracks[tier].parent, group.to - 1, other, later)
  }

  decreases other

  if tier == other {
    groups_rise(tracks, tier, min(cell, later), max(cell, later))
  } else if tier < other and group_at(tracks, other, later) is some(group) {
    ends_with_its_piece(tracks, tier, cell, tracks[other].parent, group.from)
  }
}

proof fn starts_with_its_piece(tracks: [Track], tier: Int, cell: Int, other: Int, later: Int) {
  require is_sound(tracks), is_cell(tracks, tier, cell), is_cell(tracks, other, later)
  claim if group_at(tracks, other, later) is some(group) and later == group.first {
    comes_before(tracks, tier, cell, other, later)
      == comes_before(tracks, tier, cell, tracks[other].parent, group.from)
  }

  decreases tier

  if tier == other {
    groups_rise(tracks, tier, min(cell, later), max(cell, later))
  } else if tier > other and group_at(tracks, tier, cell) is some(group) {
    starts_with_its_piece(tracks, tracks[tier].parent, group.to - 1, other, later)
  }
}

// A later cell is in the same group, or in one that explains later pieces.
proof fn groups_rise(tracks: [Track], tier: Int, cell: Int, later: Int) {
  require is_sound(tracks), is_cell(tracks, tier, later), 0 <= cell <= later
  claim tier == 0
    or (group_at(tracks, tier, cell) is some(low)
      and group_at(tracks, tier, later) is some(high)
      and low.from < low.to
      and high.from < high.to <= tracks[tracks[tier].parent].widths.size
      and (low == high or (low.end <= high.first and low.to <= high.from)))

  has_a_group(tracks, tier, cell)
  has_a_group(tracks, tier, later)
}
