// Cuts the strip into lines.

part lone_words, rows, tied_words, rules/cutting_rules, rules/lone_word_rules, rules/row_rules

import ./blocks {
  Block, a_word_is_measured, are_parts, are_words, later_parts, parts_are_held, whole_words,
}
import ./flow { Flow }
import ./job { Job }
import ./layout { Cell, Layout, Line, Tier, add_line, add_row, next_line }
import ./paragraphs { Margin, room_after }
import ./rules/breaking_rules { a_cut_is_well_broken, is_well_broken, wrap_within }
import ./rules/flow_rules
import ./rules/paragraph_rules { a_word_has_one_paragraph, is_margin, least_room }
import ./rules/placing_rules { count_before, is_spaced }
import ./rules/reading_rules {
  a_cut_is_well_set, has_indexes, has_sizes, indexes_in_lines, indexes_in_rows, indexes_of, is_cut,
  is_run, is_well_set, keep_their_gaps, reads_in_order,
}
import ./rules/stacking_rules { holds_its_rows, is_stacked, rank, the_last_cell_ends_last }
import ./rules/tie_rules { in_paragraph, is_blank, keeps_ties, meets_a_passage, would_fit }
import ./strip { Strip }
import ./ties { Tie, tie_across }
import ./track { Length, Track }

// Fills each line with as many words as fit, and always with at least one, or a part of it. If a
// passage, a tie or a lone last word then makes the line end early, the next one is filled afresh
// from there.
pub fn wrap(job: Job) -> Layout {
  claim terminates
  claim reads_in_order(result.lines, job.tracks, job.shown)
  claim every line in result.lines { is_well_set(line.rows, job.tracks, job.shown) }
  claim is_stacked(result, job)
  claim every line in result.lines { is_well_broken(line, job) }
  claim every line in result.lines { has_sizes(line.rows, job.tracks, job.strip.sizes) }

  words = whole_words(job)
  var cutter = Cutter { job, words, flows: List.filled(job.tracks.size, Flow()) }
  var layout = Layout {}
  proof nothing_is_cut_yet(cutter)
  while cutter.left < job.strip.end {
    invariant cutter.has_made(layout) and cutter.has_broken(layout)
    invariant cutter.has_words() and cutter.can_begin(cutter.left)
    invariant is_stacked(layout, job)
    decreases job.strip.end - cutter.left

    cutter.begin_line(layout.lines.last()?.paragraph)
    usual = cutter.line_end()
    right = cutter.lone_word_break(usual) else usual
    proof a_place_is_a_good_break(cutter, right)
    cutter.cut(edit layout, right)
  }

  proof nothing_is_left(cutter, layout)
  layout
}

type Cutter {
  job: read Job,
  words: [Block],
  flows: List<Flow>,        // By tier. Only those of the flowing tiers are used.
  left: Int = 0,            // Where the line that's being filled starts in the strip.
  word: Size = 0,           // The word that it starts in.
  parts: List<Block> = [],  // All but the first of that word's parts, if it's split.
  margin: Margin = Margin { end: 0 },
}

// Finds the line's first word and its margin. A word that begins the line is split if it's too
// wide. `above` is the paragraph of the last line that showed anything.
fn Cutter.begin_line(edit self, above: Size?) {
  proved require @has_words() and @can_begin(@left) and @left < @job.strip.end
  claim @has_begun() and @follows(above)

  while @job.strip.word_edge(@word + 1) <= @left {
    decreases @words.size - @word

    @word += 1
  }

  @margin = Margin(@job.paragraphs, @words.size, @word, above)
  proof a_word_has_one_paragraph(@job.paragraphs, @words.size, @word, old @margin, @margin)
  proof a_word_is_measured(@words, @job, @word, @room())
  whole = @words[@word]
  if whole.start == @left {
    @parts = if @fits(whole) { [] } else { later_parts(@job, @word) }
  }
}

fn Cutter.room(self) -> Length { room_after(@margin.indent, @job.width) }

fn Cutter.fits(self, block: Block) -> Bool { block.reach - @left <= @room() }

// Returns where the line ends, unless that would leave a lone last word.
fn Cutter.line_end(self) -> Int {
  proved require @is_in_a_line()
  claim @is_place(result) and @can_end(result) and @can_hold(result) and @keeps_ties(result)

  ahead = @parts[@parts.partition_point(part => part.start <= @left)..]
  if ahead.first_where(part => not @fits(part)) is some(part) {
    proof the_first_word_is_held(self, part.start)
    return part.start
  }

  var next = @word + 1
  proof the_first_word_is_held(self, @job.strip.edge(next))
  while next < @margin.end and @fits(@words[next]) and not @would_overrun(@words[next].start) {
    // The words so far fit, and no translation runs under one that it doesn't translate.
    invariant @can_fill(@job.strip.edge(next)) and @can_hold(@job.strip.edge(next))
    decreases @margin.end - next

    proof a_word_is_added(self, next)
    next += 1
  }

  filled = @job.strip.word_edge(next)
  right = @stranded_start(filled) else @tie_break(next) else filled
  proof a_line_can_end_early(self, right, filled)
  right
}

// Whether the next line would still be the paragraph's first, if this one ended at `right`. A first
// line is the first that shows anything.
fn Cutter.next_is_first(self, right: Int) -> Bool {
  proved require @flows_are_ready()

  @margin.is_first and not @shows_anything(right)
}

// Returns the room of the paragraph's next line, if this one ended at `right`.
fn Cutter.next_room(self, right: Int) -> Length {
  proved require @flows_are_ready()

  indent = if @next_is_first(right) { @margin.first_indent } else { @margin.later_indent }
  room_after(indent, @job.width)
}

// Whether the line would have any cells if it ended at `right`.
fn Cutter.shows_anything(self, right: Int) -> Bool {
  proved require @flows_are_ready()
  claim result or is_blank(@job, @left, right)
  claim result == @shows(@job.shown.size, right)

  @job.shown.any(tier => {
    track = @job.tracks[tier.index]
    if track.flows {
      return @flows[tier.index].has_cells_before(track, @job.strip, right)
    }

    (from, to) = @job.strip.cells_between(tier.index, @left, right)
    from < to
  })
}

// Whether a passage would outlast its words if the line went on to the word at `next`.
fn Cutter.would_overrun(self, next: Int) -> Bool {
  proved require @flows_are_ready()
  claim if result { @meets_a_passage(next) } else { @lets_pass(next) }

  @job.shown.any(tier => {
    track = @job.tracks[tier.index]
    track.flows and @flows[tier.index].would_overrun(track, @job.strip, @left, next)
  })
}

// Returns the start of the latest passage that would be stranded if the line ended at `right`. The
// line has to end there instead. Any others then have words on the next line, and go on there.
fn Cutter.stranded_start(self, right: Int) -> Int? {
  proved require @flows_are_ready()
  claim if result is some(start) {
    @meets_a_passage(start)
      and @left < start < right
      and any word in 0..@job.strip.starts[0].size { start == @job.strip.edge(word) }
  } else {
    @lets_end(right)
  }

  var latest: Int? = none
  for tier in @job.shown {
    track = @job.tracks[tier.index]
    if not track.flows { continue }
    if @flows[tier.index].stranded_start(track, @job.strip, @left, right, @room()) is some(start) {
      latest = max(start, latest else start)
    }
  }

  latest
}
