// Sizes the nested columns. Each cell heads a column, which holds it and the columns that explain
// it.

import ./track { Group, Track }

// Returns the size of every column, with the gap after it, by tier and then by cell.
pub fn column_sizes(tracks: [Track]) -> List<List<Int>> {
  var sizes = tracks.map(track => List.filled_by(track.widths.size, cell => track.advance(cell)))

  // Children come later than their parents, so a tier's sizes are final when it's reached.
  for tier in reverse 1..tracks.size {
    track = tracks[tier]
    parent = tracks[track.parent]
    for group in track.groups {
      need = room_needed(track, parent, group, sizes[tier])
      spread(edit sizes[track.parent], parent, group, need)
    }
  }

  sizes
}

// The room that a group takes in its parent tier, whose gap may be the wider one.
fn room_needed(track: Track, parent: Track, group: Group, sizes: [Int]) -> Int {
  sizes[group.first..group.end].sum() + max(0, parent.style.gap - track.style.gap)
}

// Widens a group's pieces until they hold what it needs. A piece's share depends on the pieces' own
// widths, and never on how wide other tiers have made their columns. Sharing out only what's still
// missing would be tighter, but then taking one tier away could push a column of another wider.
fn spread(edit sizes: [Int], parent: Track, group: Group, need: Int) {
  var own_total = 0
  for piece in group.from..group.to { own_total += parent.advance(piece) }

  count = group.to - group.from
  excess = max(0, need - own_total)
  for piece in group.from..group.to {
    // These add up to the excess exactly, and none of them shrinks as it grows.
    extra = (excess + piece - group.from) / count
    sizes[piece] = max(sizes[piece], parent.advance(piece) + extra)
  }
}
