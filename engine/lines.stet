// Cuts the strip into lines.

import ./blocks { find_blocks }
import ./layout { Cell, Layout, Row, Tier, add_line }
import ./strip { Strip }
import ./track { Length, Track }

// Fills each line with as many blocks as fit, and always with at least one.
pub fn wrap(tracks: [Track], shown: [Tier], width: Length, line_gap: Length) -> Layout {
  var is_shown = List.filled(tracks.size, false)
  for tier in shown { is_shown[tier.index] = true }

  strip = Strip(tracks, is_shown)
  var layout = Layout {}, left = 0
  for block in find_blocks(tracks, shown, strip, width) {
    if block.start > left and block.reach - left > width {
      add_line(edit layout, rows_between(tracks, shown, strip, left, block.start), line_gap)
      left = block.start
    }
  }

  add_line(edit layout, rows_between(tracks, shown, strip, left, strip.end()), line_gap)
  layout
}

// Returns the rows of the line that's cut from left..right of the strip.
fn rows_between(tracks: [Track], shown: [Tier], strip: Strip, left: Int, right: Int) -> List<Row> {
  var rows = List<Row>()
  for tier in shown {
    track = tracks[tier.index]
    cells = cells_between(track, strip, tier.index, left, right)
    if cells.is_empty() { continue }
    rows.push(Row { tier, y: 0, height: track.style.height, cells })
  }

  rows
}

fn cells_between(track: Track, strip: Strip, tier: Int, left: Int, right: Int) -> List<Cell> {
  (from, to) = strip.cells_between(tier, left, right)
  List.filled_by(to - from, offset => {
    index = from + offset
    Cell {
      index,
      x: strip.starts[tier][index] - left,
      width: track.widths[index],
      column_width: strip.sizes[tier][index] - track.style.gap,
    }
  })
}
