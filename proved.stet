// Laws that follow from the claims on `wrap`. This file is only here for its proofs, and can't be
// imported.

import ./engine/columns { column_sizes }
import ./engine/layout { Layout, Tier }
import ./engine/lines { shown_in_columns, wrap }
import ./engine/paragraphs { Paragraph }
import ./engine/rules/harm_rules {
  good_breaks_begin_paragraphs, good_breaks_do_no_harm, keeps_parts_whole,
  only_first_words_stick_out, paragraphs_begin_lines,
}
import ./engine/rules/paragraph_rules { paragraphs_are_in_order }
import ./engine/rules/reading_rules { is_choice }
import ./engine/rules/sizing_rules { is_enough, is_nowhere_wider }
import ./engine/rules/tie_rules { ties_are_in_order }
import ./engine/strip { Strip }
import ./engine/ties { Tie }
import ./engine/track { Length, Track, is_sound }

// Hiding any tiers never makes any column wider, whatever the two layouts' widths.
pub fn wrap_then_hide(
  tracks: [Track],
  paragraphs: [Paragraph],
  ties: [Tie],
  shown: [Tier],
  fewer: [Tier],
  width: Length,
  new_width: Length,
  line_gap: Length,
) -> (Layout, Layout) {
  proved require is_sound(tracks) and is_choice(shown, tracks) and is_choice(fewer, tracks)
  proved require paragraphs_are_in_order(paragraphs, tracks[0].widths.size)
  proved require ties_are_in_order(ties, tracks[0].widths.size)
  proved require every tier in fewer { shown.has(tier) }
  claim has_no_wider_column(result.1, result.0)

  // These are the sizes that the two layouts are cut from.
  (columns, fewer_columns) = (shown_in_columns(tracks, shown), shown_in_columns(tracks, fewer))
  (before, after) = (column_sizes(tracks, columns), column_sizes(tracks, fewer_columns))
  prove is_enough(tracks, fewer_columns, before)
  prove is_nowhere_wider(after, before)

  (
    wrap(tracks, paragraphs, ties, shown, width, line_gap),
    wrap(tracks, paragraphs, ties, fewer, new_width, line_gap),
  )
}

// Paragraphs and ties change no column's width.
pub fn wrap_with_and_without(
  tracks: [Track],
  paragraphs: [Paragraph],
  ties: [Tie],
  shown: [Tier],
  width: Length,
  line_gap: Length,
) -> (Layout, Layout) {
  proved require is_sound(tracks) and is_choice(shown, tracks)
  proved require paragraphs_are_in_order(paragraphs, tracks[0].widths.size)
  proved require ties_are_in_order(ties, tracks[0].widths.size)
  claim has_no_wider_column(result.0, result.1) and has_no_wider_column(result.1, result.0)

  (
    wrap(tracks, paragraphs, ties, shown, width, line_gap),
    wrap(tracks, [], [], shown, width, line_gap),
  )
}

spec fn has_no_wider_column(after: Layout, before: Layout) -> Bool {
  every line in after.lines {
    every row in line.rows {
      every old_line in before.lines {
        every old_row in old_line.rows {
          row.tier != old_row.tier or every cell in row.cells {
            every old_cell in old_row.cells {
              cell.index != old_cell.index or cell.column_width <= old_cell.column_width
            }
          }
        }
      }
    }
  }
}

// No line ends inside a shown part, and only a line's first word can stick out. Each paragraph's
// first word begins a line, and no cell is left of its line's indent.
pub fn wrap_does_no_harm(
  tracks: [Track],
  paragraphs: [Paragraph],
  ties: [Tie],
  shown: [Tier],
  width: Length,
  line_gap: Length,
) -> Layout {
  proved require is_sound(tracks) and is_choice(shown, tracks)
  proved require paragraphs_are_in_order(paragraphs, tracks[0].widths.size)
  proved require ties_are_in_order(ties, tracks[0].widths.size)
  claim every line in result.lines {
    keeps_parts_whole(line.rows, tracks, shown) and only_first_words_stick_out(line, width)
  }

  claim every line in result.lines { paragraphs_begin_lines(line, tracks, paragraphs) }

  strip = Strip(tracks, shown_in_columns(tracks, shown))
  layout = wrap(tracks, paragraphs, ties, shown, width, line_gap)
  prove every line in layout.lines {
    keeps_parts_whole(line.rows, tracks, shown) and only_first_words_stick_out(line, width)
  } by {
    good_breaks_do_no_harm(line, tracks, paragraphs, ties, shown, strip, width)
  }

  prove every line in layout.lines { paragraphs_begin_lines(line, tracks, paragraphs) } by {
    good_breaks_begin_paragraphs(line, tracks, paragraphs, ties, shown, strip, width)
  }

  layout
}
