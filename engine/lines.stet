// Cuts the strip into lines.

part cutting_rules

import ./blocks { Block, find_blocks, is_unbreakable, is_whole, start_of }
import ./breaking_rules
import ./columns { column_sizes }
import ./flow { Flow }
import ./flow_rules
import ./layout { Cell, Layout, Tier, add_line, add_row, next_line }
import ./placing_rules { count_before, is_spaced }
import ./reading_rules as rules
import ./stacking_rules { holds_its_rows, is_stacked, rank, the_last_cell_ends_last }
import ./strip { Strip }
import ./track { Length, Track, is_sound }

// Fills each line with as many blocks as fit, and always with at least one. If a passage then makes
// the line end early, the blocks that it gives up begin the next line, where they still fit.
pub fn wrap(tracks: [Track], shown: [Tier], width: Length, line_gap: Length) -> Layout {
  proved require is_sound(tracks) and rules.is_choice(shown, tracks)

  claim terminates
  claim rules.reads_in_order(result.lines, tracks, shown)
  claim every line in result.lines { rules.is_well_set(line.rows, tracks, shown) }
  claim is_stacked(result, tracks, shown, line_gap)
  claim every line in result.lines {
    breaking_rules.is_well_broken(
      line.rows,
      tracks,
      shown,
      Strip(tracks, has_columns(tracks, shown)),
      width,
    )
  }

  claim every line in result.lines {
    rules.has_sizes(line.rows, tracks, column_sizes(tracks, has_columns(tracks, shown)))
  }

  strip = Strip(tracks, has_columns(tracks, shown))
  prove rules.is_ready(strip, tracks, shown)
  var cutter = Cutter { tracks, shown, strip, width, flows: List.filled(tracks.size, Flow()) }
  var layout = Layout {}
  blocks = find_blocks(tracks, shown, strip, width)
  proof nothing_is_cut_yet(cutter)
  prove start_of(blocks, 0, strip.end) == strip.edge(0)
  for at, block in blocks {
    invariant cutter.has_made(layout) and cutter.can_fill(start_of(blocks, at, strip.end))
    invariant cutter.has_broken(layout) and cutter.can_hold(start_of(blocks, at, strip.end))
    invariant is_stacked(layout, tracks, shown, line_gap)

    spec next = start_of(blocks, at + 1, strip.end)
    prove is_whole(block, next, tracks, shown, strip)
    prove is_unbreakable(block, next, tracks, shown, strip, width) and cutter.may_break(block.start)
    while cutter.must_break_before(block) {
      invariant cutter.has_made(layout) and cutter.can_fill(block.start)
      invariant cutter.has_broken(layout) and cutter.can_hold(block.start)
      invariant is_stacked(layout, tracks, shown, line_gap)
      decreases block.start - cutter.left

      cutter.end_line(edit layout, block.start, line_gap)
    }

    prove cutter.can_fill(next)
    proof a_block_is_held(cutter, block, next)
  }

  while cutter.left < strip.end {
    invariant cutter.has_made(layout) and cutter.can_fill(strip.end)
    invariant cutter.has_broken(layout) and cutter.can_hold(strip.end)
    invariant is_stacked(layout, tracks, shown, line_gap)
    decreases strip.end - cutter.left

    cutter.end_line(edit layout, strip.end, line_gap)
  }

  proof nothing_is_left(cutter, layout)
  layout
}

// Returns whether each tier is one that's shown in columns.
pub fn has_columns(tracks: [Track], shown: [Tier]) -> List<Bool> {
  claim result.size == tracks.size
  claim every index, track in tracks {
    result[index] == (not track.flows and any tier in shown { tier.index == index })
  }

  var flags = List.filled(tracks.size, false)
  for tier in shown { flags[tier.index] = not tracks[tier.index].flows }
  flags
}

type Cutter {
  tracks: [Track],
  shown: [Tier],
  strip: read Strip,
  width: Length,
  flows: List<Flow>,  // By tier. Only those of the flowing tiers are used.
  left: Int = 0,      // Where the line that's being filled starts in the strip.
}

fn Cutter.must_break_before(self, block: Block) -> Bool {
  proved require @is_ready() and @can_fill(block.start)
  claim not result or @left < block.start
  claim result or block.start == @left or block.reach - @left <= @width
  claim every next: Int {
    if not result and is_whole(block, next, @tracks, @shown, @strip) { @can_fill(next) }
  }

  if block.start == @left { return false }
  block.reach - @left > @width or @shown.any(tier => {
    track = @tracks[tier.index]
    track.flows and @flows[tier.index].would_overrun(track, @strip, @left, block.start)
  })
}

// Ends a line that's been filled up to `filled`. Whatever it gives up begins the next one.
fn Cutter.end_line(edit self, edit layout: Layout, filled: Int, line_gap: Length) {
  proved require @has_made(layout) and @left < filled and @can_fill(filled)
  proved require @has_broken(layout) and @may_break(filled) and @can_hold(filled)
  proved require is_stacked(layout, @tracks, @shown, line_gap)

  claim @has_made(layout) and old @left < @left and @can_fill(filled)
  claim @has_broken(layout) and @can_hold(filled)
  claim is_stacked(layout, @tracks, @shown, line_gap)

  right = @line_end(filled)
  proof breaking_rules.less_is_held(@tracks, @shown, @strip, @width, @left, right, filled)
  @cut(edit layout, right, line_gap)
}

// Returns where a line that's been filled up to `right` has to end. That's before the latest
// passage that would be stranded. Any others then have words on the next line, and go on there.
fn Cutter.line_end(self, right: Int) -> Int {
  proved require @is_ready() and @left < right and @can_fill(right)
  proved require @may_break(right)
  claim result <= right and @can_end(result) and @may_break(result)

  proof breaking_rules.words_may_break(@tracks, @shown, @strip, @width)
  var latest: Int? = none
  for done, tier in @shown {
    invariant if latest is some(start) {
      @left < start < right and @may_break(start)
    } else {
      @lets_end(@shown[..done], right)
    }

    track = @tracks[tier.index]
    if not track.flows { continue }
    if @flows[tier.index].stranded_start(track, @strip, @left, right, @width) is some(start) {
      latest = max(start, latest else start)
    }
  }

  // Without this step, the proof takes a long search.
  proof a_line_can_end_early(self, latest else right, right)
  latest else right
}

// Ends the line at `right`, and adds it to the layout.
fn Cutter.cut(edit self, edit layout: Layout, right: Int, line_gap: Length) {
  proved require @has_made(layout) and @can_end(right)
  proved require is_stacked(layout, @tracks, @shown, line_gap)
  proved require @has_broken(layout) and @may_break(right) and @can_hold(right)
  claim @has_made(layout) and @has_broken(layout) and @left == right
  claim is_stacked(layout, @tracks, @shown, line_gap)
  claim every next: Int {
    if right <= next and (old self).can_fill(next) { @can_fill(next) }
  }

  var line = next_line(layout, line_gap)
  spec top = line.y
  for at, tier in @shown {
    invariant line.y == top and holds_its_rows(line, @tracks, @shown)
    invariant every row in line.rows { rank(@shown, row.tier) < at }
    invariant every row in line.rows {
      not breaking_rules.flows(@tracks, row.tier) or breaking_rules.wrap_within(row.cells, @width)
    }

    invariant rules.is_cut(line.rows, @tracks, @shown, @strip, @left, right, at)
    invariant rules.has_indexes(line.rows, @tracks, @shown, @strip, @left, right, at)
    invariant flow_rules.have_flowed(
      line.rows,
      @tracks,
      @shown,
      @strip,
      old @flows,
      @flows,
      @left,
      right,
      @width,
      at,
    )

    track = @tracks[tier.index]
    height = track.style.height
    prove rank(@shown, tier) == at
    if track.flows {
      rows = @flows[tier.index].next_rows(track, @strip, @left, right, @width)
      spec (before, flowed) = (line.rows, rows)
      for done, cells in take rows {
        invariant every other in @shown {
          rules.indexes_in_rows(line.rows, other)
            == rules.indexes_in_rows(before, other)
              + if other == tier { flow_rules.indexes_in(flowed[..done]) } else { [] }
        }

        invariant rules.is_cut(line.rows, @tracks, @shown, @strip, @left, right, at)
        invariant rules.has_indexes(line.rows, @tracks, @shown, @strip, @left, right, at)
        invariant line.y == top and holds_its_rows(line, @tracks, @shown)
        invariant every row in line.rows { rank(@shown, row.tier) <= at }
        invariant every row in line.rows {
          not breaking_rules.flows(@tracks, row.tier)
            or breaking_rules.wrap_within(row.cells, @width)
        }

        proof the_last_cell_ends_last(cells, track)
        add_row(edit line, tier, height, cells)
      }
    } else {
      cells = cells_between(track, @strip, tier.index, @left, right)
      proof the_last_cell_ends_last(cells, track)
      add_row(edit line, tier, height, cells)
    }
  }

  proof flow_rules.passages_have_begun(
    line.rows,
    @tracks,
    @shown,
    @strip,
    old @flows,
    @flows,
    @left,
    right,
    @width,
  )
  proof rules.a_cut_is_well_set(line.rows, @tracks, @shown, @strip, @left, right)
  proof breaking_rules.a_cut_is_well_broken(
    line.rows, @tracks, @shown, @strip, @width, @left, right,
  )
  add_line(edit layout, line)
  @left = right
  proof the_rest_still_fits(old self, self)
}

fn cells_between(track: Track, strip: Strip, tier: Int, left: Int, right: Int) -> List<Cell> {
  proved require 0 <= tier < strip.starts.size and strip.sizes.size == strip.starts.size
  proved require strip.starts[tier].size == track.widths.size
  proved require is_spaced(strip.starts[tier], strip.sizes[tier], strip.end)

  spec first = count_before(strip.starts[tier], left)
  spec end = count_before(strip.starts[tier], right)
  claim rules.is_run(result, track, strip, tier, left, right)
  claim first <= end and rules.indexes_of(result) == range_list(first, end)
  claim every cell, x in strip.starts[tier] {
    if left <= x < right {
      0 <= cell - first < result.size and result[cell - first].index == cell
    }
  }

  (from, to) = strip.cells_between(tier, left, right)
  List.filled_by(to - from, offset => {
    index = from + offset
    Cell {
      index,
      x: strip.starts[tier][index] - left,
      width: track.widths[index],
      column_width: strip.sizes[tier][index] - track.style.gap,
    }
  })
}
