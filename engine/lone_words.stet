// Moves a word or a tie down to join a paragraph's last. A translation can undo that, or be harmed
// by it, so the move is first tried on a copy of the cutter. No trial goes on into the next
// paragraph.

part of lines

// One way to end a paragraph. Its cutter skips lines, and doesn't place their cells.
data Trial {
  cutter: Cutter,
  sticking_out: Set<(Tier, Size)>,  // The translations' cells that pass the margin in those lines.
}

// Returns where to end the line sooner, if ending it at `right` would leave a lone last word that
// its paragraph asks to avoid, and the word or the tie before can join it. It's inline so that
// `move_and_go_on` can be proved from what it tries.
inline fn Cutter.lone_word_break(self, right: Int) -> Int? {
  proved require @is_in_a_line()
  proved require @is_place(right) and @can_end(right) and @can_hold(right)
  claim if result is some(x) { @gives_up_a_word_or_tie(right, x) }
  claim if result is some(x) {
    @is_place(x) and @can_end(x) and @can_hold(x) and @keeps_ties(x)
  }

  if not @avoids_lone_last_word() { return none }
  first = @first_to_move(try @lone_word_at(right))

  // The line has to keep two words that start in it.
  if first < 2 or @words[first - 2].start < @left { return none }
  if @is_held_by_a_tie(first) { return none }

  joining = @words[first]
  proof a_line_can_end_early(self, joining.start, right)
  var moved = @trial(joining.start)
  if not moved.cutter.fits(joining) or moved.cutter.line_end() != @paragraph_edge() { return none }

  var unmoved = @trial(right)
  moved.finish()
  unmoved.finish()

  // Later paragraphs depend on this one only through the cells that it leaves them. The words fit,
  // so only a translation's cell could be made to stick out.
  if moved.cutter.flows != unmoved.cutter.flows { return none }
  if not unmoved.sticking_out.has_all(moved.sticking_out) { return none }
  joining.start
}

fn Cutter.avoids_lone_last_word(self) -> Bool {
  @margin.paragraph is some(paragraph) and @job.paragraphs[paragraph].avoids_lone_last_word
}

// Returns the word that starts at `right`, if it's the paragraph's last, or begins the last's tie.
fn Cutter.lone_word_at(self, right: Int) -> Size? {
  proved require @has_words() and @has_begun() and @left < right
  claim if result is some(lone) {
    @word < lone < @margin.end
      and right == @job.strip.edge(lone)
      and @counts_as_one(lone, @margin.end)
  }

  last = @margin.end - 1
  if right == @words[last].start { return last }
  tie = try @tie_across(last)
  if right == @words[tie.from].start { tie.from } else { none }
}

// Returns the first word to move down to `lone`. That's the one before it, or the first of a tie
// that's whole at the line's end.
fn Cutter.first_to_move(self, lone: Size) -> Size {
  proved require @has_words() and @has_begun() and @word < lone < @margin.end
  claim result < lone and @counts_as_one(result, lone)

  word = lone - 1
  tie = @tie_across(word) else return word
  if tie.to == lone and @words[tie.from].start >= @left { tie.from } else { word }
}

// Returns where the line's paragraph ends in the strip.
fn Cutter.paragraph_edge(self) -> Int { @job.strip.word_edge(@margin.end) }

// Returns a trial that has ended the line at `right`, and begun the paragraph's next.
fn Cutter.trial(self, right: Int) -> Trial {
  proved require @can_skip_to(right)
  claim result.cutter.is_in_a_line() and result.cutter.left == right

  var trial = Trial { cutter: copy self, sticking_out: Set() }
  trial.skip_line(right)
  trial
}

// Skips the rest of the paragraph, with no later word moved down.
fn Trial.finish(edit self) {
  proved require @cutter.is_in_a_line()

  var right = @cutter.line_end()
  while right < @cutter.paragraph_edge() {
    decreases @cutter.job.strip.end - @cutter.left

    @skip_line(right)
    right = @cutter.line_end()
  }

  @flow_to(right)
}

// Ends the line at `right`, and begins the paragraph's next.
fn Trial.skip_line(edit self, right: Int) {
  spec before = old @cutter

  proved require before.can_skip_to(right)
  claim @cutter.is_in_a_line() and @cutter.left == right
  claim @cutter.has_flowed(before, right, before.job.shown.size)
  claim @cutter.follows(
    if before.margin.is_first and not before.shows(before.job.shown.size, right) {
      none
    } else {
      before.margin.paragraph
    }
  )

  above = if @cutter.next_is_first(right) { none } else { @cutter.margin.paragraph }
  @flow_to(right)
  @cutter.begin_line(above)
}

// Moves the translations on to `right`, and notes each of their cells that sticks out.
fn Trial.flow_to(edit self, right: Int) {
  proved require @cutter.flows_are_ready() and @cutter.can_end(right)
  claim @cutter.has_flowed(old @cutter, right, @cutter.job.shown.size)
  claim @cutter.left == right and @cutter.flows_are_ready()

  for done, tier in @cutter.job.shown {
    invariant @cutter.has_flowed(old @cutter, right, done)

    if not @cutter.job.tracks[tier.index].flows { continue }
    for cells in @cutter.flow(tier, right) {
      for cell in cells {
        if cell.x + cell.width > @cutter.job.width { @sticking_out.add((tier, cell.index)) }
      }
    }
  }

  @cutter.left = right
}
