// Cuts the strip into lines.

part rules/cutting_rules, rules/lone_word_rules, lone_words

import ./blocks {
  Block, a_word_is_measured, are_parts, are_words, later_parts, parts_are_held, whole_words,
}
import ./columns { column_sizes }
import ./flow { Flow }
import ./layout { Cell, Layout, Tier, add_line, add_row, next_line }
import ./paragraphs { Margin, Paragraph, room_after }
import ./rules/breaking_rules
import ./rules/flow_rules
import ./rules/paragraph_rules {
  a_word_has_one_paragraph, is_margin, least_room, paragraph_start, paragraphs_are_in_order,
}
import ./rules/placing_rules { count_before, is_spaced }
import ./rules/reading_rules {
  a_cut_is_well_set, has_indexes, has_sizes, indexes_in_lines, indexes_in_rows, indexes_of,
  is_choice, is_cut, is_ready, is_run, is_well_set, reads_in_order,
}
import ./rules/stacking_rules { holds_its_rows, is_stacked, rank, the_last_cell_ends_last }
import ./rules/tie_rules { is_blank, keeps_ties, meets_a_passage, ties_are_in_order, would_fit }
import ./strip { Strip }
import ./ties { Tie, tie_across }
import ./track { Length, Track, is_sound }

// Fills each line with as many words as fit, and always with at least one, or a part of it. If a
// passage, a tie or a lone last word then makes the line end early, the next one is filled afresh
// from there.
pub fn wrap(
  tracks: [Track],
  paragraphs: [Paragraph],
  ties: [Tie],
  shown: [Tier],
  width: Length,
  line_gap: Length,
) -> Layout {
  proved require is_sound(tracks) and is_choice(shown, tracks)
  proved require paragraphs_are_in_order(paragraphs, tracks[0].widths.size)
  proved require ties_are_in_order(ties, tracks[0].widths.size)

  claim terminates
  claim reads_in_order(result.lines, tracks, shown)
  claim every line in result.lines { is_well_set(line.rows, tracks, shown) }
  claim is_stacked(result, tracks, paragraphs, shown, line_gap)
  claim every line in result.lines {
    breaking_rules.is_well_broken(
      line,
      tracks,
      paragraphs,
      ties,
      shown,
      Strip(tracks, shown_in_columns(tracks, shown)),
      width,
    )
  }

  claim every line in result.lines {
    has_sizes(line.rows, tracks, column_sizes(tracks, shown_in_columns(tracks, shown)))
  }

  strip = Strip(tracks, shown_in_columns(tracks, shown))
  prove is_ready(strip, tracks, shown)
  words = whole_words(tracks, shown, strip)
  var cutter = Cutter {
    tracks,
    paragraphs,
    ties,
    shown,
    strip,
    words,
    width,
    flows: List.filled(tracks.size, Flow()),
  }

  var layout = Layout {}
  proof nothing_is_cut_yet(cutter)
  while cutter.left < strip.end {
    invariant cutter.has_made(layout) and cutter.has_broken(layout)
    invariant cutter.has_inputs() and cutter.can_begin(cutter.left)
    invariant is_stacked(layout, tracks, paragraphs, shown, line_gap)
    decreases strip.end - cutter.left

    cutter.begin_line(layout.lines.last()?.paragraph)
    usual = cutter.line_end()
    right = cutter.lone_word_break(usual) else usual
    proof a_place_is_a_good_break(cutter, right)
    cutter.cut(edit layout, right, line_gap)
  }

  proof nothing_is_left(cutter, layout)
  layout
}

// Returns whether each tier is one that's shown in columns.
pub fn shown_in_columns(tracks: [Track], shown: [Tier]) -> List<Bool> {
  claim result.size == tracks.size
  claim every index, track in tracks {
    result[index] == (not track.flows and any tier in shown { tier.index == index })
  }

  var flags = List.filled(tracks.size, false)
  for tier in shown { flags[tier.index] = not tracks[tier.index].flows }
  flags
}

type Cutter {
  tracks: [Track],
  paragraphs: [Paragraph],
  ties: [Tie],
  shown: [Tier],
  strip: read Strip,
  words: [Block],
  width: Length,
  flows: List<Flow>,        // By tier. Only those of the flowing tiers are used.
  left: Int = 0,            // Where the line that's being filled starts in the strip.
  word: Size = 0,           // The word that it starts in.
  parts: List<Block> = [],  // All but the first of that word's parts, if it's split.
  margin: Margin = Margin { end: 0 },
}

// Finds the line's first word and its margin. A word that begins the line is split if it's too
// wide. `above` is the paragraph of the last line that showed anything.
fn Cutter.begin_line(edit self, above: Size?) {
  proved require @has_inputs() and @can_begin(@left) and @left < @strip.end
  claim @has_begun() and @follows(above)

  while @strip.word_edge(@word + 1) <= @left {
    decreases @words.size - @word

    @word += 1
  }

  @margin = Margin(@paragraphs, @words.size, @word, above)
  proof a_word_has_one_paragraph(@paragraphs, @words.size, @word, old @margin, @margin)
  proof a_word_is_measured(@words, @tracks, @shown, @strip, @word, @room())
  whole = @words[@word]
  if whole.start == @left {
    @parts = if @fits(whole) { [] } else { later_parts(@tracks, @shown, @strip, @word) }
  }
}

fn Cutter.room(self) -> Length { room_after(@margin.indent, @width) }

fn Cutter.fits(self, block: Block) -> Bool { block.reach - @left <= @room() }

// Returns where the line ends, unless that would leave a lone last word.
fn Cutter.line_end(self) -> Int {
  proved require @is_ready() and @has_inputs() and @has_begun()
  claim @is_place(result) and @can_end(result) and @can_hold(result) and @keeps_ties(result)

  ahead = @parts[@parts.partition_point(part => part.start <= @left)..]
  if ahead.first_where(part => not @fits(part)) is some(part) {
    proof the_first_word_is_held(self, part.start)
    return part.start
  }

  var next = @word + 1
  proof the_first_word_is_held(self, @strip.edge(next))
  while next < @margin.end and @fits(@words[next]) and not @would_overrun(@words[next].start) {
    // The words so far fit, and no translation runs under one that it doesn't translate.
    invariant @can_fill(@strip.edge(next)) and @can_hold(@strip.edge(next))
    decreases @margin.end - next

    proof a_word_is_added(self, next)
    next += 1
  }

  filled = @strip.word_edge(next)
  right = @stranded_start(filled) else @tie_break(next) else filled
  proof a_line_can_end_early(self, right, filled)
  right
}

// Returns an earlier place to end a line that would end before the word `next`, if it has run out
// of room inside a tie, and all from that place to the tie's end would fit on the next line.
fn Cutter.tie_break(self, next: Size) -> Int? {
  proved require @is_ready() and @has_inputs() and @has_begun() and @word < next <= @margin.end
  proved require next == @margin.end
    or not @fits(@words[next])
    or @meets_a_passage(@strip.edge(next))
  claim if result is some(x) { @is_place(x) and x < @strip.edge(next) }
  claim @keeps_ties(result else @strip.edge(next))

  tie = try tie_across(@ties, next)
  if next == @margin.end or @would_overrun(@words[next].start) { return none }

  // Only the line's first word can have been split.
  proof a_word_overflows(self, max(tie.from, @word), min(tie.to, @margin.end), next, @room())
  first = if tie.from > @word { @words[tie.from] } else { try @parts.last() }
  if first.start <= @left { return none }

  indent = if @shows_anything(first.start) { @margin.later_indent } else { @margin.indent }
  room = room_after(indent, @width)

  // All before `next` fits this line and `next` doesn't, so only the rest can reach too far.
  rest = @words[next..min(tie.to, @margin.end)]
  proof a_split_keeps_ties(self, first.start)
  prove every word in next..min(tie.to, @margin.end) {
    @words[word].reach - @strip.edge(tie.from) <= room
      or not would_fit(@tracks, @shown, @strip, room, tie.from, min(tie.to, @margin.end))
  } by {
    a_word_overflows(self, tie.from, min(tie.to, @margin.end), word, room)
  }

  if rest.all(word => word.reach - first.start <= room) { first.start } else { none }
}

// Whether the line would have any cells if it ended at `right`.
fn Cutter.shows_anything(self, right: Int) -> Bool {
  proved require @is_ready()
  claim result or is_blank(@tracks, @shown, @strip, @left, right)
  claim result == @shows(@shown.size, right)

  @shown.any(tier => {
    track = @tracks[tier.index]
    if track.flows {
      return @flows[tier.index].has_cells_before(track, @strip, right)
    }

    (from, to) = @strip.cells_between(tier.index, @left, right)
    from < to
  })
}

// Whether a passage would outlast its words if the line went on to the word at `next`.
fn Cutter.would_overrun(self, next: Int) -> Bool {
  proved require @is_ready()
  claim if result { @meets_a_passage(next) } else { @lets_pass(next) }

  @shown.any(tier => {
    track = @tracks[tier.index]
    track.flows and @flows[tier.index].would_overrun(track, @strip, @left, next)
  })
}

// Returns the start of the latest passage that would be stranded if the line ended at `right`. The
// line has to end there instead. Any others then have words on the next line, and go on there.
fn Cutter.stranded_start(self, right: Int) -> Int? {
  proved require @is_ready()
  claim if result is some(start) {
    @meets_a_passage(start)
      and @left < start < right
      and any word in 0..@strip.starts[0].size { start == @strip.edge(word) }
  } else {
    @lets_end(@shown, right)
  }

  var latest: Int? = none
  for done, tier in @shown {
    invariant if latest is some(start) {
      @meets_a_passage(start)
        and @left < start < right
        and any word in 0..@strip.starts[0].size { start == @strip.edge(word) }
    } else {
      @lets_end(@shown[..done], right)
    }

    track = @tracks[tier.index]
    if not track.flows { continue }
    if @flows[tier.index].stranded_start(track, @strip, @left, right, @room()) is some(start) {
      latest = max(start, latest else start)
    }
  }

  latest
}

// Ends the line at `right`, and adds it to the layout.
fn Cutter.cut(edit self, edit layout: Layout, right: Int, line_gap: Length) {
  proved require @has_made(layout) and @can_end(right)
  proved require is_stacked(layout, @tracks, @paragraphs, @shown, line_gap)
  proved require @has_broken(layout) and @is_good_break(right) and @can_hold(right)
  proved require @follows(layout.lines.last()?.paragraph) and @keeps_ties(right)
  claim @has_made(layout) and @has_broken(layout) and @left == right
  claim @has_flowed(old self, right, @shown.size)
  claim layout.lines.last()?.paragraph
    == if (old self).shows(@shown.size, right) {
      @margin.paragraph
    } else {
      (old layout).lines.last()?.paragraph
    }

  claim is_stacked(layout, @tracks, @paragraphs, @shown, line_gap)

  var line = next_line(layout, @margin, line_gap)
  (indent, room) = (@margin.indent, @room())
  spec top = line.y
  for at, tier in @shown {
    invariant @has_flowed(old self, right, at)
    invariant (line.rows.size > 0) == (old self).shows(at, right)
    invariant line.y == top and holds_its_rows(line, @tracks, @shown)
    invariant every row in line.rows { rank(@shown, row.tier) < at }
    invariant every row in line.rows {
      not breaking_rules.flows(@tracks, row.tier)
        or breaking_rules.wrap_within(row.cells, indent, room)
    }

    invariant is_cut(line.rows, @tracks, @shown, @strip, @left, right, indent, at)
    invariant has_indexes(line.rows, @tracks, @shown, @strip, @left, right, at)
    invariant flow_rules.hold_the_translations(
      line.rows,
      @tracks,
      @shown,
      @strip,
      old @flows,
      @flows,
      @left,
      right,
      room,
      at,
    )

    track = @tracks[tier.index]
    height = track.style.height
    prove rank(@shown, tier) == at
    if track.flows {
      rows = @flows[tier.index].next_rows(track, @strip, @left, right, indent, room)
      spec (before, flowed) = (line.rows, rows)
      for done, cells in take rows {
        invariant (line.rows.size > 0)
          == (before.size > 0 or flow_rules.indexes_in(flowed[..done]).size > 0)
        invariant every other in @shown {
          indexes_in_rows(line.rows, other)
            == indexes_in_rows(before, other)
              + if other == tier { flow_rules.indexes_in(flowed[..done]) } else { [] }
        }

        invariant is_cut(line.rows, @tracks, @shown, @strip, @left, right, indent, at)
        invariant has_indexes(line.rows, @tracks, @shown, @strip, @left, right, at)
        invariant line.y == top and holds_its_rows(line, @tracks, @shown)
        invariant every row in line.rows { rank(@shown, row.tier) <= at }
        invariant every row in line.rows {
          not breaking_rules.flows(@tracks, row.tier)
            or breaking_rules.wrap_within(row.cells, indent, room)
        }

        proof the_last_cell_ends_last(cells, track)
        add_row(edit line, tier, height, cells)
      }
    } else {
      cells = cells_between(track, @strip, tier.index, @left, right, indent)
      proof the_last_cell_ends_last(cells, track)
      add_row(edit line, tier, height, cells)
    }
  }

  proof flow_rules.passages_have_begun(
    line.rows,
    @tracks,
    @shown,
    @strip,
    old @flows,
    @flows,
    @left,
    right,
    indent,
    room,
  )
  proof a_cut_is_well_set(line.rows, @tracks, @shown, @strip, @left, right, indent)
  proof breaking_rules.a_cut_is_well_broken(
    line, @tracks, @paragraphs, @ties, @shown, @strip, @width, @left, right,
  )
  add_line(edit layout, line)
  @left = right
}

fn cells_between(
  track: Track,
  strip: Strip,
  tier: Int,
  left: Int,
  right: Int,
  indent: Length,
) -> List<Cell> {
  proved require 0 <= tier < strip.starts.size and strip.sizes.size == strip.starts.size
  proved require strip.starts[tier].size == track.widths.size
  proved require is_spaced(strip.starts[tier], strip.sizes[tier], strip.end)

  spec first = count_before(strip.starts[tier], left)
  spec end = count_before(strip.starts[tier], right)
  claim is_run(result, track, strip, tier, left, right, indent)
  claim first <= end and indexes_of(result) == range_list(first, end)
  claim every cell, x in strip.starts[tier] {
    if left <= x < right {
      0 <= cell - first < result.size and result[cell - first].index == cell
    }
  }

  (from, to) = strip.cells_between(tier, left, right)
  List.filled_by(to - from, offset => {
    index = from + offset
    Cell {
      index,
      x: indent + strip.starts[tier][index] - left,
      width: track.widths[index],
      column_width: strip.sizes[tier][index] - track.style.gap,
    }
  })
}
