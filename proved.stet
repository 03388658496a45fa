// Laws that follow from the claims on `wrap`. This file is only here for its proofs, and can't be
// imported.

import ./engine/columns { column_sizes }
import ./engine/job { Job, shown_in_columns }
import ./engine/layout { Layout, Tier }
import ./engine/lines { wrap }
import ./engine/rules/harm_rules {
  good_breaks_begin_paragraphs, good_breaks_do_no_harm, keeps_parts_whole,
  only_first_words_stick_out, paragraphs_begin_lines,
}
import ./engine/rules/reading_rules { has_sizes, is_choice }
import ./engine/rules/sizing_rules { is_enough, is_nowhere_wider }
import ./engine/track { Length }

// Hiding any tiers never makes any column wider, whatever the two layouts' widths.
pub fn wrap_then_hide(job: Job, fewer: [Tier], new_width: Length) -> (Layout, Layout) {
  proved require is_choice(fewer, job.tracks) and every tier in fewer { job.shown.has(tier) }
  claim has_no_wider_column(result.1, result.0)

  hiding = Job(job.tracks, job.paragraphs, job.ties, fewer, new_width, job.line_gap)

  // The columns as they were are wide enough for fewer tiers, whose own are the narrowest that are.
  sizes = column_sizes(job.tracks, shown_in_columns(job.tracks, job.shown))
  prove is_enough(job.tracks, shown_in_columns(job.tracks, fewer), sizes)
  prove is_nowhere_wider(hiding.strip.sizes, sizes)

  (before, after) = (wrap(job), wrap(hiding))
  proof widths_follow_sizes(after, hiding, before, job)
  (before, after)
}

// Paragraphs and ties change no column's width.
pub fn wrap_with_and_without(job: Job) -> (Layout, Layout) {
  claim has_no_wider_column(result.0, result.1) and has_no_wider_column(result.1, result.0)

  (wrap(job), wrap(Job(job.tracks, [], [], job.shown, job.width, job.line_gap)))
}

spec fn has_no_wider_column(after: Layout, before: Layout) -> Bool {
  every line in after.lines {
    every row in line.rows {
      every old_line in before.lines {
        every old_row in old_line.rows {
          row.tier != old_row.tier or every cell in row.cells {
            every old_cell in old_row.cells {
              cell.index != old_cell.index or cell.column_width <= old_cell.column_width
            }
          }
        }
      }
    }
  }
}

spec fn reports_its_sizes(layout: Layout, job: Job) -> Bool {
  every line in layout.lines {
    (every row in line.rows { job.shown.has(row.tier) })
      and has_sizes(line.rows, job.tracks, job.strip.sizes)
  }
}

proof fn widths_follow_sizes(after: Layout, narrow: Job, before: Layout, wide: Job) {
  require identical(narrow.tracks, wide.tracks)
  require is_nowhere_wider(narrow.strip.sizes, wide.strip.sizes)
  require reports_its_sizes(after, narrow), reports_its_sizes(before, wide)
  claim has_no_wider_column(after, before)
}

// No line ends inside a shown part, and only a line's first word can stick out. Each paragraph's
// first word begins a line, and no cell is left of its line's indent.
pub fn wrap_does_no_harm(job: Job) -> Layout {
  claim every line in result.lines {
    keeps_parts_whole(line.rows, job.tracks, job.shown)
      and only_first_words_stick_out(line, job.width)
  }

  claim every line in result.lines { paragraphs_begin_lines(line, job.tracks, job.paragraphs) }

  layout = wrap(job)
  prove every line in layout.lines {
    keeps_parts_whole(line.rows, job.tracks, job.shown)
      and only_first_words_stick_out(line, job.width)
  } by {
    good_breaks_do_no_harm(line, job)
  }

  prove every line in layout.lines { paragraphs_begin_lines(line, job.tracks, job.paragraphs) } by {
    good_breaks_begin_paragraphs(line, job)
  }

  layout
}
