// Sizes the nested columns. Each cell heads a column, which holds it and the columns that explain
// it.

import ./track { Group, Track }

// Returns the size of every column, with the gap after it, by tier and then by cell. A column with
// nothing shown in it has size 0, unless it's a word's.
pub fn column_sizes(tracks: [Track], is_shown: [Bool]) -> List<List<Int>> {
  var sizes = List.filled_by(tracks.size, tier => {
    List.filled_by(
      tracks[tier].widths.size,
      cell => own_size(tracks[tier], tier, cell, is_shown[tier]),
    )
  })

  // Children come later than their parents, so a tier's sizes are final when it's reached.
  for tier in reverse 1..tracks.size {
    track = tracks[tier]
    parent = tracks[track.parent]
    for group in track.groups {
      need = room_needed(track, parent, group, sizes[tier])
      if need > 0 { spread(edit sizes[track.parent], parent, group, need) }
    }
  }

  sizes
}

// A hidden word keeps its gap, so that every word starts at a place of its own.
fn own_size(track: Track, tier: Int, cell: Int, is_shown: Bool) -> Int {
  if is_shown { track.advance(cell) } else if tier == 0 { max(1, track.style.gap) } else { 0 }
}

// The room that a group takes in its parent tier, whose gap may be the wider one.
fn room_needed(track: Track, parent: Track, group: Group, sizes: [Int]) -> Int {
  total = sizes[group.first..group.end].sum()
  if total == 0 { 0 } else { total + max(0, parent.style.gap - track.style.gap) }
}

// Widens a group's pieces until they hold what it needs. Each is asked for up to its own width, and
// for an even part of any excess.
//
// A piece's share never depends on how wide other tiers have made the columns. Sharing out only
// what's still missing would be tighter, but hiding a tier could then widen a column.
fn spread(edit sizes: [Int], parent: Track, group: Group, need: Int) {
  var own_total = 0
  for piece in group.from..group.to { own_total += parent.advance(piece) }

  count = group.to - group.from
  excess = max(0, need - own_total)
  var own_before = 0
  for piece in group.from..group.to {
    // These add up to the excess exactly, and none of them shrinks as it grows.
    extra = (excess + piece - group.from) / count

    // A piece always gets some room, so that the group's two ends are where they seem to be.
    share = max(1, min(parent.advance(piece), need - own_before)) + extra
    sizes[piece] = max(sizes[piece], share)
    own_before += parent.advance(piece)
  }
}
