// What wrapping returns. Positions are measured from the top left corner of the whole layout.

import ./track { Length }

// Names one of a stack's tiers. They're numbered in the order they were added, from 0 for the
// words.
pub data Tier { index: Size }

pub data Cell {
  index: Size,  // Which of its tier's cells this is.
  x: Int,
  width: Length,  // The width that was given.
  // The width of the whole column that the cell heads, which holds it and all that explains it.
  column_width: Int,
}

// One tier's cells on one line. A row is never empty. A flowing tier may have several in a line.
pub data Row { tier: Tier, y: Int, height: Length, cells: List<Cell> }

// A line's width is where its rightmost cell ends.
pub data Line { y: Int, height: Int, width: Int, rows: List<Row> }

// The width is that of the widest line. It's more than was asked for only if a cell sticks out.
pub data Layout { lines: List<Line> = [], width: Int = 0, height: Int = 0 }

// Adds a line below the others, and sets the y of each of its rows.
pub fn add_line(edit layout: Layout, take rows: List<Row>, line_gap: Length) {
  if rows.is_empty() { return }

  top = if layout.lines.is_empty() { 0 } else { layout.height + line_gap }
  var y = top, width = 0
  for edit row in rows {
    row.y = y
    y += row.height
    for cell in row.cells { width = max(width, cell.x + cell.width) }
  }

  layout.lines.push(Line { y: top, height: y - top, width, rows })
  layout.width = max(layout.width, width)
  layout.height = y
}
