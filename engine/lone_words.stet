// Moves a word down to join a paragraph's last. A translation can undo that, so the move is first
// tried on a copy of the cutter.

part of lines

// A paragraph's first word, and how far the translations have got by then. That settles all later
// lines, if no more words move.
data Opening { word: Size, flows: List<Flow> }

// Whether each opening that's been tried would disturb a paragraph that doesn't ask. Without these,
// every move could have to follow the same change to the end of the stack.
type Verdicts = Map<Opening, Bool>

// Returns where to end the line one word sooner, if ending it at `right` would leave a lone last
// word that its paragraph asks to avoid, and the word before can join it. It's inline so that
// `move_and_go_on` can be proved from what it tries.
inline fn Cutter.lone_word_break(self, right: Int, edit known: Verdicts) -> Int? {
  proved require @is_ready() and @has_inputs() and @has_begun()
  proved require @is_place(right) and @can_end(right) and @can_hold(right)
  claim if result is some(x) { @gives_up_a_word(right, x) }
  claim if result is some(x) {
    @is_place(x) and @can_end(x) and @can_hold(x) and @keeps_ties(x)
  }

  paragraph = try @asking_paragraph()
  last = @margin.end - 1
  if right != @words[last].start { return none }

  // The line has to keep two words that start in it.
  if last < 3 or @words[last - 3].start < @left { return none }
  if @is_held_by_a_tie(paragraph, last - 1) { return none }

  joining = @words[last - 1]
  proof a_line_can_end_early(self, joining.start, right)
  moved = @after_line(joining.start)
  if not moved.fits(joining) or moved.line_end() != @strip.word_edge(@margin.end) { return none }
  if disturbs_later_paragraphs(moved, @after_line(right), edit known) { return none }
  joining.start
}

// Returns the line's paragraph, if it asks to avoid a lone last word.
fn Cutter.asking_paragraph(self) -> Paragraph? {
  paragraph = @paragraphs[try @margin.paragraph]
  if paragraph.avoids_lone_last_word { paragraph } else { none }
}

// Whether the line's last word is tied to the one before it, and their tie is whole in the line or
// would fit on one that it began.
fn Cutter.is_held_by_a_tie(self, paragraph: Paragraph, word: Size) -> Bool {
  proved require @is_ready() and @has_inputs() and @has_begun() and @word < word < @margin.end
  proved require @paragraphs.get(@margin.paragraph else -1) == paragraph
  claim result or @keeps_ties(@strip.edge(word))

  tie = tie_across(@ties, word) else return false
  (from, to) = (max(tie.from, paragraph.first_word), min(tie.to, @margin.end))
  start = @words[from].start
  if start >= @left and to == word + 1 { return true }

  indent = if start < @left and from == paragraph.first_word {
    paragraph.first_indent
  } else if start > @left and @shows_anything(start) {
    @margin.later_indent
  } else {
    @margin.indent
  }

  room = room_after(indent, @width)
  prove every tied in from..to {
    @words[tied].reach - start <= room or not would_fit(@tracks, @shown, @strip, room, from, to)
  } by {
    a_word_overflows(self, from, to, tied, room)
  }

  @words[from..to].all(tied => tied.reach - start <= room)
}

// Whether a move would change the lines of a paragraph that doesn't ask for one. It can, since a
// passage that starts at one of the two words may have more cells left for later paragraphs. The
// cutters have begun the line after the move, and the line after none.
fn disturbs_later_paragraphs(
  take moved: Cutter,
  take stayed: Cutter,
  edit known: Verdicts,
) -> Bool {
  proved require moved.is_under_way() and stayed.is_under_way()

  _ = moved.skip_paragraph()
  _ = stayed.skip_paragraph()
  var tried = List<Opening>(), disturbs = false
  while not disturbs and moved.left < moved.strip.end and moved.flows != stayed.flows {
    decreases moved.strip.end - moved.left

    opening = Opening { word: moved.word, flows: moved.flows }
    if known.get(opening) is some(verdict) {
      disturbs = verdict
      break
    }

    tried.push(opening)
    asks = moved.asking_paragraph() is not none
    disturbs = moved.skip_paragraph() != stayed.skip_paragraph() and not asks
  }

  for opening in tried { known[opening] = disturbs }
  disturbs
}

// Skips the rest of the paragraph, moving no word down. Returns each line's indent and end.
fn Cutter.skip_paragraph(edit self) -> List<(Length, Int)> {
  proved require @is_under_way()
  claim @is_under_way() and (@left > old @left or @left >= @strip.end)

  end = @strip.word_edge(@margin.end)
  var skipped = List<(Length, Int)>()
  while @left < end {
    invariant @is_under_way() and @left >= old @left
    decreases end - @left

    right = @line_end()
    skipped.push((@margin.indent, right))
    @skip_line(right)
  }

  skipped
}

// Returns a copy that has skipped to the next line, which begins at `right`.
fn Cutter.after_line(self, right: Int) -> Cutter {
  proved require @is_ready() and @has_inputs() and @has_begun()
  proved require @is_place(right) and @can_end(right)
  claim result.is_under_way() and result.left == right

  var cutter = copy self
  cutter.skip_line(right)
  cutter
}

// Ends the line at `right` without placing its cells, and begins the next if there is one.
fn Cutter.skip_line(edit self, right: Int) {
  proved require @is_ready() and @has_inputs() and @has_begun()
  proved require @is_place(right) and @can_end(right)
  claim @is_under_way() and @left == right
  claim @has_flowed(old self, right, @shown.size)
  claim if right < @strip.end {
    @follows(
      if old @margin.is_first and not (old self).shows(@shown.size, right) {
        none
      } else {
        old @margin.paragraph
      }
    )
  }

  proof a_place_is_a_good_break(self, right)
  above = if @margin.is_first and not @shows_anything(right) { none } else { @margin.paragraph }
  (indent, room) = (@margin.indent, @room())
  for done, tier in @shown {
    invariant @has_flowed(old self, right, done)
    invariant every at, other in @shown {
      (track, flow) = (@tracks[other.index], @flows[other.index])
      not track.flows or at >= done or flow_rules.is_at(flow, track, @strip, right)
    }

    track = @tracks[tier.index]
    if not track.flows { continue }
    @flows[tier.index] = @flows[tier.index].after(track, @strip, @left, right, indent, room)
  }

  @left = right
  if right < @strip.end { @begin_line(above) }
}
