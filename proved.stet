// Laws about more than one call. This file is only here for its proofs, and can't be imported.

import ./engine/columns { column_sizes }
import ./engine/layout { Layout, Tier }
import ./engine/lines { has_columns, wrap }
import ./engine/reading_rules { is_choice }
import ./engine/sizing_rules { is_enough, is_nowhere_wider }
import ./engine/track { Length, Track, is_sound }

// Hiding any tiers never makes any column wider, whatever the two layouts' widths.
pub fn wrap_then_hide(
  tracks: [Track],
  shown: [Tier],
  fewer: [Tier],
  width: Length,
  new_width: Length,
  line_gap: Length,
) -> (Layout, Layout) {
  proved require is_sound(tracks) and is_choice(shown, tracks) and is_choice(fewer, tracks)
  proved require every tier in fewer { shown.has(tier) }
  claim has_no_wider_column(result.1, result.0, tracks)

  // These are the sizes that the two layouts are cut from.
  (columns, fewer_columns) = (has_columns(tracks, shown), has_columns(tracks, fewer))
  (before, after) = (column_sizes(tracks, columns), column_sizes(tracks, fewer_columns))
  prove is_enough(tracks, fewer_columns, before)
  prove is_nowhere_wider(after, before)

  (wrap(tracks, shown, width, line_gap), wrap(tracks, fewer, new_width, line_gap))
}

spec fn has_no_wider_column(after: Layout, before: Layout, tracks: [Track]) -> Bool {
  every line in after.lines {
    every row in line.rows {
      every old_line in before.lines {
        every old_row in old_line.rows {
          row.tier != old_row.tier or tracks[row.tier.index].flows or every cell in row.cells {
            every old_cell in old_row.cells {
              cell.index != old_cell.index or cell.column_width <= old_cell.column_width
            }
          }
        }
      }
    }
  }
}
