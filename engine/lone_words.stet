// Moves a word or a tie down to join a paragraph's last. A translation can undo that, or be harmed
// by it, so the move is first tried on a copy of the cutter. No trial goes on into the next
// paragraph.

part of lines

// What comes of ending a paragraph in one way.
data Ending {
  flows: List<Flow>,                // How far the translations have got by then.
  sticking_out: Set<(Tier, Size)>,  // Their cells that pass the margin in its last lines.
}

// Returns where to end the line sooner, if ending it at `right` would leave a lone last word that
// its paragraph asks to avoid, and the word or the tie before can join it. It's inline so that
// `move_and_go_on` can be proved from what it tries.
inline fn Cutter.lone_word_break(self, right: Int) -> Int? {
  proved require @is_ready() and @has_words() and @has_begun()
  proved require @is_place(right) and @can_end(right) and @can_hold(right)
  claim if result is some(x) { @gives_up_a_word_or_tie(right, x) }
  claim if result is some(x) {
    @is_place(x) and @can_end(x) and @can_hold(x) and @keeps_ties(x)
  }

  if not @avoids_lone_last_word() { return none }
  first = @first_to_move(try @lone_word_at(right))

  // The line has to keep two words that start in it.
  if first < 2 or @words[first - 2].start < @left { return none }
  if @is_held_by_a_tie(first) { return none }

  joining = @words[first]
  proof a_line_can_end_early(self, joining.start, right)
  moved = @after_line(joining.start)
  if not moved.fits(joining) or moved.line_end() != @job.strip.word_edge(@margin.end) {
    return none
  }

  // Later paragraphs depend on this one only through the cells that it leaves them. The words fit,
  // so only a translation's cell could be made to stick out.
  (after, before) = (@ending(joining.start), @ending(right))
  if after.flows != before.flows { return none }
  if not before.sticking_out.has_all(after.sticking_out) { return none }
  joining.start
}

fn Cutter.avoids_lone_last_word(self) -> Bool {
  @margin.paragraph is some(paragraph) and @job.paragraphs[paragraph].avoids_lone_last_word
}

// Returns the word that starts at `right`, if it's the paragraph's last, or begins the last's tie.
fn Cutter.lone_word_at(self, right: Int) -> Size? {
  proved require @has_words() and @has_begun() and @left < right
  claim if result is some(lone) {
    @word < lone < @margin.end
      and right == @job.strip.edge(lone)
      and @counts_as_one(lone, @margin.end)
  }

  last = @margin.end - 1
  if right == @words[last].start { return last }
  tie = try @tie_across(last)
  if right == @words[tie.from].start { tie.from } else { none }
}

// Returns the first word to move down to `lone`. That's the one before it, or the first of a tie
// that's whole at the line's end.
fn Cutter.first_to_move(self, lone: Size) -> Size {
  proved require @has_words() and @has_begun() and @word < lone < @margin.end
  claim result < lone and @counts_as_one(result, lone)

  word = lone - 1
  tie = @tie_across(word) else return word
  if tie.to == lone and @words[tie.from].start >= @left { tie.from } else { word }
}

// Returns how the paragraph would end, if the line ended at `right` and no later word moved down.
fn Cutter.ending(self, right: Int) -> Ending {
  proved require @is_ready() and @has_words() and @has_begun()
  proved require @is_place(right) and @can_end(right)

  end = @job.strip.word_edge(@margin.end)
  var cutter = copy self
  var sticking_out = Set.of(cutter.skip_line(right))
  while cutter.left < end {
    decreases end - cutter.left

    sticking_out.extend(cutter.skip_line(cutter.line_end()))
  }

  Ending { flows: cutter.flows, sticking_out }
}

// Returns a copy that has skipped to the next line, which begins at `right`.
fn Cutter.after_line(self, right: Int) -> Cutter {
  proved require @is_ready() and @has_words() and @has_begun()
  proved require @is_place(right) and @can_end(right)
  claim result.is_under_way() and result.left == right

  var cutter = copy self
  _ = cutter.skip_line(right)
  cutter
}

// Ends the line at `right` without placing its cells, and begins the next if there is one.
// Returns the tier and the index of each translation's cell that would stick out of it.
fn Cutter.skip_line(edit self, right: Int) -> List<(Tier, Size)> {
  proved require @is_ready() and @has_words() and @has_begun()
  proved require @is_place(right) and @can_end(right)
  claim @is_under_way() and @left == right
  claim @has_flowed(old self, right, @job.shown.size)
  claim if right < @job.strip.end {
    @follows(
      if old @margin.is_first and not (old self).shows(@job.shown.size, right) {
        none
      } else {
        old @margin.paragraph
      }
    )
  }

  proof a_place_is_a_good_break(self, right)
  above = if @next_is_first(right) { none } else { @margin.paragraph }
  var sticking_out = List<(Tier, Size)>()
  for done, tier in @job.shown {
    invariant @has_flowed(old self, right, done)
    invariant every at, other in @job.shown {
      (track, flow) = (@job.tracks[other.index], @flows[other.index])
      not track.flows or at >= done or flow_rules.is_at(flow, track, @job.strip, right)
    }

    if not @job.tracks[tier.index].flows { continue }
    for cells in @flow(tier, right) {
      for cell in cells {
        if cell.x + cell.width > @job.width { sticking_out.push((tier, cell.index)) }
      }
    }
  }

  @left = right
  if right < @job.strip.end { @begin_line(above) }
  sticking_out
}
