// Cuts the strip into lines.

import ./blocks { Block, find_blocks }
import ./flow { Flow }
import ./layout { Cell, Layout, Tier, add_line, add_row, next_line }
import ./strip { Strip }
import ./track { Length, Track, is_sound }

// Fills each line with as many blocks as fit, and always with at least one.
pub fn wrap(tracks: [Track], shown: [Tier], width: Length, line_gap: Length) -> Layout {
  proved require is_sound(tracks)

  var has_columns = List.filled(tracks.size, false)
  for tier in shown { has_columns[tier.index] = not tracks[tier.index].flows }

  strip = Strip(tracks, has_columns)
  var cutter = Cutter { tracks, shown, strip, width, flows: List.filled(tracks.size, Flow()) }
  var layout = Layout {}
  for block in find_blocks(tracks, shown, strip, width) {
    if cutter.must_break_before(block) { cutter.cut(edit layout, block.start, line_gap) }
  }

  cutter.cut(edit layout, strip.end, line_gap)
  layout
}

type Cutter {
  tracks: [Track],
  shown: [Tier],
  strip: read Strip,
  width: Length,
  flows: List<Flow>,  // By tier. Only those of the flowing tiers are used.
  left: Int = 0,      // Where the line that's being filled starts in the strip.
}

fn Cutter.must_break_before(self, block: Block) -> Bool {
  if block.start == @left { return false }
  block.reach - @left > @width or @shown.any(tier => {
    track = @tracks[tier.index]
    track.flows and @flows[tier.index].would_overrun(track, @strip, @left, block.start)
  })
}

// Ends the line at `right`, and adds it to the layout.
fn Cutter.cut(edit self, edit layout: Layout, right: Int, line_gap: Length) {
  var line = next_line(layout, line_gap)
  for tier in @shown {
    track = @tracks[tier.index]
    height = track.style.height
    if track.flows {
      for cells in take @flows[tier.index].next_rows(track, @strip, @left, right, @width) {
        add_row(edit line, tier, height, cells)
      }
    } else {
      add_row(edit line, tier, height, cells_between(track, @strip, tier.index, @left, right))
    }
  }

  add_line(edit layout, line)
  @left = right
}

fn cells_between(track: Track, strip: Strip, tier: Int, left: Int, right: Int) -> List<Cell> {
  (from, to) = strip.cells_between(tier, left, right)
  List.filled_by(to - from, offset => {
    index = from + offset
    Cell {
      index,
      x: strip.starts[tier][index] - left,
      width: track.widths[index],
      column_width: strip.sizes[tier][index] - track.style.gap,
    }
  })
}
