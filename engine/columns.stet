// Sizes the nested columns. Each cell heads a column, which holds it and the columns that explain
// it.

import ./track { Group, Track }

// Returns the size of every column, with the gap after it, by tier and then by cell.
pub fn column_sizes(tracks: [Track]) -> List<List<Int>> {
  var sizes = tracks.map(track => List.filled_by(track.widths.size, cell => track.advance(cell)))

  // Children come later than their parents, so a tier's sizes are final when it's reached.
  for tier in reverse 1..tracks.size {
    track = tracks[tier]
    for group in track.groups {
      need = room_needed(track, tracks[track.parent], group, sizes[tier])
      sizes[track.parent][group.piece] = max(sizes[track.parent][group.piece], need)
    }
  }

  sizes
}

// The room that a group takes in its parent tier, whose gap may be the wider one.
fn room_needed(track: Track, parent: Track, group: Group, sizes: [Int]) -> Int {
  sizes[group.first..group.end].sum() + max(0, parent.style.gap - track.style.gap)
}
