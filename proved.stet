// Laws about more than one call. This file is only here for its proofs, and can't be imported.

import ./engine/columns { column_sizes }
import ./engine/sizing_rules { is_enough }
import ./engine/track { Track, is_sound }

// Hiding any tiers never makes any column wider.
pub proof fn hiding_never_widens(tracks: [Track], before: [Bool], after: [Bool]) {
  require is_sound(tracks), before.size == tracks.size, after.size == tracks.size
  require every tier in 0..tracks.size { before[tier] or not after[tier] }

  claim every tier, track in tracks {
    every cell in 0..track.widths.size {
      column_sizes(tracks, after)[tier][cell] <= column_sizes(tracks, before)[tier][cell]
    }
  }

  prove is_enough(tracks, after, column_sizes(tracks, before))
}
