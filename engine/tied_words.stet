// Keeps tied words together, if they'd fit on a line that they began.

part of lines

fn Cutter.tie_across(self, word: Size) -> Tie? { tie_across(@job.ties, @margin, word) }

// Returns an earlier place to end a line that would end before the word `next`, if it has run out
// of room inside a tie, and all from that place to the tie's end would fit on the next line.
fn Cutter.tie_break(self, next: Size) -> Int? {
  proved require @is_in_a_line() and @word < next <= @margin.end
  proved require next == @margin.end
    or not @fits(@words[next])
    or @meets_a_passage(@job.strip.edge(next))
  claim if result is some(x) { @is_place(x) and x < @job.strip.edge(next) }
  claim @keeps_ties(result else @job.strip.edge(next))

  tie = try @tie_across(next)
  if @would_overrun(@words[next].start) { return none }

  // Only the line's first word can have been split.
  proof a_word_overflows(self, max(tie.from, @word), tie.to, next, @room())
  first = if tie.from > @word { @words[tie.from] } else { try @parts.last() }
  if first.start <= @left { return none }

  // All before `next` fits this line and `next` doesn't, so only the rest can reach too far.
  proof a_split_keeps_ties(self, first.start)
  if @rest_fits(tie, next, first.start, @next_room(first.start)) { first.start } else { none }
}

// Whether `word` has to stay with the one before it, because their tie would fit on a line that it
// began.
fn Cutter.is_held_by_a_tie(self, word: Size) -> Bool {
  proved require @is_in_a_line() and word < @margin.end
  claim result or @keeps_ties(@job.strip.edge(word))

  tie = @tie_across(word) else return false
  @rest_fits(tie, tie.from, @words[tie.from].start, @room_for(tie))
}

// Returns the room of a line that a tie began.
fn Cutter.room_for(self, tie: Tie) -> Length {
  proved require @flows_are_ready()

  start = @words[tie.from].start

  // It would move down from this line to the next.
  if start > @left { return @next_room(start) }

  // It began the paragraph on an earlier line, so it could only ever begin the first.
  if start < @left and tie.from == @margin.start {
    return room_after(@margin.first_indent, @job.width)
  }

  // It begins this line, or would have moved down from an earlier one to a line like this.
  @room()
}

// Whether a tie's words from `word` on would fit in a line that began at `start`, and had `room`.
fn Cutter.rest_fits(self, tie: Tie, word: Size, start: Int, room: Length) -> Bool {
  proved require @has_words() and tie.from <= word and tie.to <= @words.size
  claim result or start != @job.strip.edge(tie.from) or not would_fit(@job, room, tie.from, tie.to)

  @words[word..tie.to].all(tied => tied.reach - start <= room)
}
