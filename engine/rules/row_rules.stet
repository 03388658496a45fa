// Says what a line holds as its rows are added. This is only for proofs.

part of lines

// The line has the rows of just the first `count` shown tiers, up to `right`, and its translations
// have got as far as `flows`.
spec fn Cutter.has_placed(self, line: Line, flows: [Flow], right: Int, count: Int) -> Bool {
  (rows, indent, room) = (line.rows, @margin.indent, @room())
  (rows.size > 0) == @shows(count, right)
    and holds_its_rows(line, @job.tracks, @job.shown)
    and (every row in rows { rank(@job.shown, row.tier) < count })
    and (every row in rows {
      not breaking_rules.flows(@job.tracks, row.tier) or wrap_within(row.cells, indent, room)
    })
    and is_cut(rows, @job, @left, right, indent, count)
    and has_indexes(rows, @job, @left, right, count)
    and flow_rules.hold_the_translations(rows, @job, @flows, flows, @left, right, room, count)
}

// The two lines are at the same place in the layout and in their paragraph.
spec fn has_same_head(line: Line, other: Line) -> Bool {
  line.y == other.y
    and line.indent == other.indent
    and line.paragraph == other.paragraph
    and line.is_first == other.is_first
}

// The line is `before`, with a row of `tier` stacked below for each of `added` that isn't empty.
spec fn has_added_rows(
  line: Line,
  before: Line,
  job: Job,
  tier: Tier,
  added: [List<Cell>],
) -> Bool {
  (rows, indexes) = (line.rows, flow_rules.indexes_in(added))
  has_same_head(line, before)
    and holds_its_rows(line, job.tracks, job.shown)
    and rows.size >= before.rows.size
    and (rows.size > before.rows.size) == (indexes.size > 0)
    and (every at, row in before.rows { rows[at] == row })
    and (every at, row in rows {
      at < before.rows.size or (row.tier == tier and row.cells.size > 0 and added.has(row.cells))
    })
    and every other in job.shown {
      indexes_in_rows(rows, other)
        == indexes_in_rows(before.rows, other) + if other == tier { indexes } else { [] }
    }
}

proof fn a_full_line_keeps_the_rules(cutter: Cutter, line: Line, flows: [Flow], right: Int) {
  spec (job, left, indent) = (cutter.job, cutter.left, cutter.margin.indent)
  spec room = cutter.room()

  require cutter.flows_are_ready(), cutter.has_placed(line, flows, right, job.shown.size)
  require 0 <= left < right, cutter.may_break(left), cutter.is_good_break(right)
  require cutter.can_hold(right), cutter.keeps_ties(right)
  require line.indent == indent, line.paragraph == cutter.margin.paragraph

  claim is_well_set(line.rows, job.tracks, job.shown)
  claim has_sizes(line.rows, job.tracks, job.strip.sizes)
  claim is_well_broken(line, job)

  flow_rules.passages_have_begun(line.rows, job, cutter.flows, flows, left, right, indent, room)
  a_cut_is_well_set(line.rows, job, left, right, indent)
  a_cut_is_well_broken(line, job, left, right)
}
