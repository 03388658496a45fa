// Sizes the nested columns. Each cell heads a column, which holds it and the columns that explain
// it.

import ./rules/sizing_rules {
  holds_groups, holds_own_cells, holds_tier, is_enough, is_no_wider, is_nowhere_wider,
  narrower_cells_fit, need_of, own_room, share_of,
}
import ./track { Group, Track, is_sound }

// Returns the size of every column, with the gap after it, by tier and then by cell. A column with
// nothing shown in it has size 0, unless it's a word's.
pub fn column_sizes(tracks: [Track], in_columns: [Bool]) -> List<List<Int>> {
  proved require is_sound(tracks) and in_columns.size == tracks.size

  // The columns are wide enough, and no others that are could be narrower anywhere.
  claim is_enough(tracks, in_columns, result)
  claim every other: List<List<Int>> {
    if is_enough(tracks, in_columns, other) { is_nowhere_wider(result, other) }
  }

  var sizes = List.filled_by(tracks.size, tier => {
    List.filled_by(
      tracks[tier].widths.size,
      cell => own_size(tracks[tier], tier, cell, in_columns[tier]),
    )
  })

  // Children come later than their parents, so a tier's sizes are final when it's reached.
  for tier in reverse 1..tracks.size {
    invariant holds_own_cells(tracks, in_columns, sizes)
    invariant every later in tier..tracks.size { holds_tier(tracks, sizes, later) }
    invariant every other: List<List<Int>> {
      if is_enough(tracks, in_columns, other) { is_nowhere_wider(sizes, other) }
    }

    parent = tracks[tier].parent
    prove every other: List<List<Int>> {
      if is_enough(tracks, in_columns, other) {
        holds_groups(
          other[parent],
          tracks[parent],
          tracks[tier],
          sizes[tier],
          tracks[tier].groups.size,
        )
      }
    } by {
      if is_enough(tracks, in_columns, other) {
        narrower_cells_fit(other[parent], tracks[parent], tracks[tier], sizes[tier], other[tier])
      }
    }

    make_room(edit sizes[parent], tracks[parent], tracks[tier], sizes[tier])
  }

  sizes
}

// A hidden word keeps its gap, so that every word starts at a place of its own.
fn own_size(track: Track, tier: Int, cell: Int, in_columns: Bool) -> Int {
  if in_columns { track.advance(cell) } else if tier == 0 { max(1, track.style.gap) } else { 0 }
}

// Widens a parent's columns to hold one of the tiers that explain it.
fn make_room(edit sizes: [Int], parent: Track, track: Track, cell_sizes: [Int]) {
  proved require track.is_grouped(sizes.size) and sizes.size == parent.widths.size
  proved require cell_sizes.size == track.widths.size
  proved require every size in sizes { size >= 0 }

  claim is_no_wider(old sizes, sizes)
  claim holds_groups(sizes, parent, track, cell_sizes, track.groups.size)
  claim every other: List<Int> {
    if is_no_wider(old sizes, other)
        and holds_groups(other, parent, track, cell_sizes, track.groups.size) {
      is_no_wider(sizes, other)
    }
  }

  for at, group in track.groups {
    invariant is_no_wider(old sizes, sizes)
    invariant holds_groups(sizes, parent, track, cell_sizes, at)

    need = room_needed(track, parent, group, cell_sizes)
    if need > 0 { spread(edit sizes, parent, group, need) }
  }
}

// The room that a group takes in its parent tier, whose gap may be the wider one.
fn room_needed(track: Track, parent: Track, group: Group, sizes: [Int]) -> Int {
  proved require group.first <= group.end <= sizes.size
  claim result == need_of(track, parent, group, sizes)

  total = sizes[group.first..group.end].sum()
  if total <= 0 { 0 } else { total + max(0, parent.style.gap - track.style.gap) }
}

// Widens a group's pieces until they hold what it needs. Each is asked for up to its own width, and
// for an even part of any excess.
//
// A piece's share never depends on how wide other tiers have made the columns. Sharing out only
// what's still missing would be tighter, but hiding a tier could then widen a column.
fn spread(edit sizes: [Int], parent: Track, group: Group, need: Int) {
  proved require need > 0
    and group.from < group.to <= sizes.size
    and sizes.size == parent.widths.size
  claim sizes.size == old sizes.size
  claim every piece, size in sizes {
    size
      == if group.from <= piece < group.to {
        max((old sizes)[piece], share_of(parent, group, need, piece))
      } else {
        (old sizes)[piece]
      }
  }

  var own_total = 0
  for piece in group.from..group.to {
    invariant own_total == own_room(parent, group.from, piece)

    own_total += parent.advance(piece)
  }

  count = group.to - group.from
  excess = max(0, need - own_total)
  var own_before = 0
  for piece in group.from..group.to {
    invariant own_before == own_room(parent, group.from, piece)
    invariant every other, size in sizes {
      size
        == if group.from <= other < piece {
          max((old sizes)[other], share_of(parent, group, need, other))
        } else {
          (old sizes)[other]
        }
    }

    // These add up to the excess exactly, and none of them shrinks as it grows.
    extra = (excess + piece - group.from) / count

    // A piece always gets some room, so that the group's two ends are where they seem to be.
    share = max(1, min(parent.advance(piece), need - own_before)) + extra
    sizes[piece] = max(sizes[piece], share)
    own_before += parent.advance(piece)
  }
}
