// Places a line's cells in rows, once it's known where the line ends.

part of lines

// Ends the line at `right`, and adds it to the layout.
fn Cutter.cut(edit self, edit layout: Layout, right: Int) {
  proved require @has_made(layout) and @has_broken(layout) and is_stacked(layout, @job)
  proved require @follows(layout.lines.last()?.paragraph)
  proved require @can_end(right) and @is_good_break(right)
  proved require @can_hold(right) and @keeps_ties(right)
  claim @has_made(layout) and @has_broken(layout) and is_stacked(layout, @job)
  claim @has_flowed(old self, right, @job.shown.size) and @left == right
  claim layout.lines.last()?.paragraph
    == if (old self).shows(@job.shown.size, right) {
      @margin.paragraph
    } else {
      (old layout).lines.last()?.paragraph
    }

  var line = next_line(layout, @margin, @job.line_gap)
  @fill(edit line, right)
  proof a_full_line_keeps_the_rules(old self, line, @flows, right)
  add_line(edit layout, line)
  @left = right
}

// Gives an empty line the rows of each shown tier, up to `right`.
fn Cutter.fill(edit self, edit line: Line, right: Int) {
  proved require @flows_are_ready() and @can_end(right)
  proved require line.rows.is_empty() and line.height == 0 and line.width == 0
  claim @has_flowed(old self, right, @job.shown.size) and has_same_head(line, old line)
  claim (old self).has_placed(line, @flows, right, @job.shown.size)

  for at, tier in @job.shown {
    invariant @has_flowed(old self, right, at) and has_same_head(line, old line)
    invariant (old self).has_placed(line, @flows, right, at)

    track = @job.tracks[tier.index]
    prove rank(@job.shown, tier) == at
    if track.flows {
      rows = @flow(tier, right)
      add_translation(edit line, @job, tier, rows)
    } else {
      cells = cells_between(track, @job.strip, tier.index, @left, right, @margin.indent)
      proof the_last_cell_ends_last(cells, track)
      add_row(edit line, tier, track.style.height, cells)
    }
  }
}

// Moves a translation on over the line that ends at `right`, and returns its rows there. It's
// inline so that its callers can be proved from what `next_rows` claims.
inline fn Cutter.flow(edit self, tier: Tier, right: Int) -> List<List<Cell>> {
  (track, room) = (@job.tracks[tier.index], @room())
  @flows[tier.index].next_rows(track, @job.strip, @left, right, @margin.indent, room)
}

// Adds a translation's rows below the line's others.
fn add_translation(edit line: Line, job: Job, tier: Tier, take rows: List<List<Cell>>) {
  proved require job.shown.has(tier) and holds_its_rows(line, job.tracks, job.shown)
  proved require every row in line.rows { rank(job.shown, row.tier) <= rank(job.shown, tier) }
  proved require every cells in rows { keep_their_gaps(cells, job.tracks[tier.index]) }
  claim has_added_rows(line, old line, job, tier, old rows)

  track = job.tracks[tier.index]
  for done, cells in take rows {
    invariant has_added_rows(line, old line, job, tier, (old rows)[..done])

    proof the_last_cell_ends_last(cells, track)
    add_row(edit line, tier, track.style.height, cells)
  }
}

// Returns the cells of a tier with columns that start in left..right.
fn cells_between(
  track: Track,
  strip: Strip,
  tier: Int,
  left: Int,
  right: Int,
  indent: Length,
) -> List<Cell> {
  proved require 0 <= tier < strip.starts.size and strip.sizes.size == strip.starts.size
  proved require strip.starts[tier].size == track.widths.size
  proved require is_spaced(strip.starts[tier], strip.sizes[tier], strip.end)

  spec first = count_before(strip.starts[tier], left)
  spec end = count_before(strip.starts[tier], right)
  claim is_run(result, track, strip, tier, left, right, indent)
  claim first <= end and indexes_of(result) == range_list(first, end)
  claim every cell, x in strip.starts[tier] {
    if left <= x < right {
      0 <= cell - first < result.size and result[cell - first].index == cell
    }
  }

  (from, to) = strip.cells_between(tier, left, right)
  List.filled_by(to - from, offset => {
    index = from + offset
    Cell {
      index,
      x: indent + strip.starts[tier][index] - left,
      width: track.widths[index],
      column_width: strip.sizes[tier][index] - track.style.gap,
    }
  })
}
