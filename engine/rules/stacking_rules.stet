// Says how rows and lines are stacked, and what their sizes report. This is only for proofs.

import ../job { Job }
import ../layout { Cell, Layout, Line, Tier }
import ../track { Track }
import ./paragraph_rules { indent_of, space_of }
import ./reading_rules { keep_their_gaps }

// Lines follow each other from the top, and none is empty. Each has its paragraph's indent, and
// just the line gap above it, with the paragraph's space if it's the first. The layout ends where
// its last line does, and is as wide as its widest.
pub spec fn is_stacked(layout: Layout, job: Job) -> Bool {
  lines = layout.lines
  (every at, line in lines {
    gap = job.line_gap + space_of(job.paragraphs, line.paragraph, line.is_first)
    line.y == (if at == 0 { 0 } else { lines[at - 1].y + lines[at - 1].height + gap })
      and line.is_first
        == (line.paragraph is not none and line.paragraph != lines.get(at - 1)?.paragraph)
      and line.indent == indent_of(job.paragraphs, line.paragraph, line.is_first)
      and line.width <= layout.width
      and line.rows.size > 0
      and holds_its_rows(line, job.tracks, job.shown)
  })
    and layout.height == (if lines.last() is some(last) { last.y + last.height } else { 0 })
    and (layout.width == 0 or any line in lines { line.width == layout.width })
}

// Rows follow each other in the order of `shown`, each as high as its tier, with no room between
// them. The line ends where its last row does, and where its rightmost cell does.
pub spec fn holds_its_rows(line: Line, tracks: [Track], shown: [Tier]) -> Bool {
  rows = line.rows
  (every at, row in rows {
    row.y == (if at == 0 { line.y } else { rows[at - 1].y + rows[at - 1].height })
      and tracks.get(row.tier.index)?.style.height == row.height
      and (at == 0 or rank(shown, rows[at - 1].tier) <= rank(shown, row.tier))
      and every cell in row.cells { cell.x + cell.width <= line.width }
  })
    and line.y + line.height
      == (if rows.last() is some(last) { last.y + last.height } else { line.y })
    and (line.width == 0 or any row in rows { row_end(row.cells) == line.width })
}

pub spec fn rank(shown: [Tier], tier: Tier) -> Int { shown.find(tier) else shown.size }

spec fn row_end(cells: [Cell]) -> Int {
  last = cells.last() else return 0
  last.x + last.width
}

pub proof fn the_last_cell_ends_last(cells: [Cell], track: Track) {
  require keep_their_gaps(cells, track)
  claim every cell in cells { cell.x + cell.width <= row_end(cells) }
  decreases cells.size

  if cells.size > 0 { the_last_cell_ends_last(cells[..cells.size - 1], track) }
}
