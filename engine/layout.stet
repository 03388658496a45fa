// What wrapping returns. Positions are measured from the top left corner of the whole layout.

import ./paragraphs { Margin }
import ./track { Length }

// Names one of a stack's tiers. They're numbered in the order they were added, from 0 for the
// words.
pub data Tier { index: Size }

pub data Cell {
  index: Size,  // Which of its tier's cells this is.
  x: Int,
  width: Length,  // The width that was given.
  // The width of the whole column that the cell heads, which holds it and all that explains it.
  column_width: Int,
}

// One tier's cells on one line. A row is never empty. A flowing tier may have several in a line.
pub data Row { tier: Tier, y: Int, height: Length, cells: List<Cell> }

pub data Line {
  y: Int,
  height: Int,
  width: Int,  // Where its rightmost cell ends, so it includes the indent.
  rows: List<Row>,
  indent: Length = 0,       // No cell is left of this. Each cell's x already includes it.
  paragraph: Size? = none,  // Which of the stack's paragraphs it's in, if any.
  is_first: Bool = false,   // Whether it's that paragraph's first line.
}

// The width is that of the widest line. It's more than was asked for only if a cell sticks out.
pub data Layout { lines: List<Line> = [], width: Int = 0, height: Int = 0 }

// Returns an empty line that would go below the layout's others.
pub fn next_line(layout: Layout, margin: Margin, line_gap: Length) -> Line {
  y = if layout.lines.is_empty() { 0 } else { layout.height + line_gap + margin.space }
  Line {
    y,
    height: 0,
    width: 0,
    rows: [],
    indent: margin.indent,
    paragraph: margin.paragraph,
    is_first: margin.is_first,
  }
}

// Adds a row below the line's others, unless it's empty.
pub fn add_row(edit line: Line, tier: Tier, height: Length, take cells: List<Cell>) {
  last = cells.last() else return
  line.width = max(line.width, last.x + last.width)
  line.rows.push(Row { tier, y: line.y + line.height, height, cells })
  line.height += height
}

// Adds what `next_line` began, unless it's still empty.
pub fn add_line(edit layout: Layout, take line: Line) {
  if line.rows.is_empty() { return }
  layout.width = max(layout.width, line.width)
  layout.height = line.y + line.height
  layout.lines.push(line)
}
