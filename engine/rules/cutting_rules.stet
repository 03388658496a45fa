// Says what holds between one cut and the next. This is only for proofs.

part of lines

// Each shown translation has got as far as the line's start.
spec fn Cutter.flows_are_ready(self) -> Bool {
  @flows.size == @job.tracks.size and every tier in @job.shown {
    track = @job.tracks[tier.index]
    not track.flows
      or (flow_rules.can_flow(track, @job.strip)
        and flow_rules.is_at(@flows[tier.index], track, @job.strip, @left))
  }
}

// The cutter has a block for each of the job's words.
spec fn Cutter.has_words(self) -> Bool {
  @words.size == @job.strip.starts[0].size
    and (every word, block in @words { block.start == @job.strip.edge(word) })
    and are_words(@words, @job)
}

// The next line can begin at `x`, which is between words, or in the one that's been split.
spec fn Cutter.can_begin(self, x: Int) -> Bool {
  @word <= @words.size
    and @job.strip.edge(@word) <= x
    and ((any word in 0..=@words.size { x == @job.strip.edge(word) })
      or (x < @job.strip.edge(@word + 1) and @is_in_word() and @is_split()))
}

spec fn Cutter.is_in_word(self) -> Bool { is_margin(@margin, @job.paragraphs, @words.size, @word) }

spec fn Cutter.is_split(self) -> Bool {
  are_parts(@parts, @job, @word) and @is_oversized(@least_room())
}

spec fn Cutter.is_oversized(self, room: Int) -> Bool {
  breaking_rules.is_oversized(@job, room, @word)
}

spec fn Cutter.least_room(self) -> Int {
  least_room(@job.paragraphs, @margin.paragraph, @job.width)
}

// The line has its first word and its margin. That word is split just if it has to be.
spec fn Cutter.has_begun(self) -> Bool {
  @is_in_word()
    and @job.strip.edge(@word) <= @left < @job.strip.edge(@word + 1)
    and if @left == @job.strip.edge(@word) and not @is_oversized(@room()) {
      @parts.is_empty()
    } else {
      @is_split()
    }
}

// The cutter is ready to choose where its line ends.
spec fn Cutter.is_in_a_line(self) -> Bool { @flows_are_ready() and @has_words() and @has_begun() }

// The margin is the one for a line that's below one of the paragraph `above`.
spec fn Cutter.follows(self, above: Size?) -> Bool {
  @is_in_word()
    and @margin.is_first == (@margin.paragraph is not none and @margin.paragraph != above)
}

// The line may end before a later part of its first word, or after any word of its paragraph.
spec fn Cutter.is_place(self, x: Int) -> Bool {
  @left < x
    and ((any part in @parts { x == part.start })
      or any word in @word + 1..=@margin.end { x == @job.strip.edge(word) })
}

spec fn Cutter.is_good_break(self, right: Int) -> Bool {
  @may_break(right)
    and breaking_rules.lies_in(@job, @margin.paragraph, @left, right)
    and breaking_rules.splits_only_oversized(@job, @room(), @least_room(), @left, right)
}

spec fn Cutter.keeps_ties(self, right: Int) -> Bool {
  keeps_ties(@job, @margin.paragraph, @room(), @left, right)
}

spec fn Cutter.meets_a_passage(self, x: Int) -> Bool { meets_a_passage(@job, x) }

// Each passage whose words end at `next` has finished by then.
spec fn Cutter.lets_pass(self, next: Int) -> Bool {
  every tier in @job.shown {
    track = @job.tracks[tier.index]
    not track.flows or every passage in track.groups {
      @job.strip.edge(passage.to) != next
        or flow_rules.run_end(@flows[tier.index], track, @job.strip, @left, passage) <= next
    }
  }
}

// Every translation lets the current line run up to `right`.
spec fn Cutter.can_fill(self, right: Int) -> Bool {
  @left <= right and every tier in @job.shown {
    track = @job.tracks[tier.index]
    not track.flows
      or flow_rules.can_fill(@flows[tier.index], track, @job.strip, @left, right, @room())
  }
}

// Every translation lets the current line end at `right`.
spec fn Cutter.can_end(self, right: Int) -> Bool {
  @left < right and @can_fill(right) and @lets_end(right)
}

spec fn Cutter.lets_end(self, right: Int) -> Bool {
  every tier in @job.shown {
    track = @job.tracks[tier.index]
    not track.flows
      or flow_rules.can_end(@flows[tier.index], track, @job.strip, @left, right, @room())
  }
}

// Just the first `count` shown tiers have flowed on from `before`, over a line that ends at
// `right`.
spec fn Cutter.has_flowed(self, before: Cutter, right: Int, count: Int) -> Bool {
  @flows.size == before.flows.size and every index, flow in before.flows {
    track = before.job.tracks[index]
    @flows[index]
      == if track.flows and rank(before.job.shown, Tier { index }) < count {
        flow.after(track, before.job.strip, before.left, right, before.margin.indent, before.room())
      } else {
        flow
      }
  }
}

// One of the first `count` shown tiers would have cells in a line that ended at `right`.
spec fn Cutter.shows(self, count: Int, right: Int) -> Bool {
  any at in 0..count {
    index = @job.shown[at].index
    if @job.tracks[index].flows {
      @job.tracks[index].groups.get(@flows[index].passage) is some(passage)
        and @job.strip.edge(passage.from) < right
    } else {
      count_before(@job.strip.starts[index], @left) < count_before(@job.strip.starts[index], right)
    }
  }
}

// The layout has all that starts before the current line, and keeps the rules.
spec fn Cutter.has_made(self, layout: Layout) -> Bool {
  @flows_are_ready()
    and (every line in layout.lines {
      is_well_set(line.rows, @job.tracks, @job.shown)
        and has_sizes(line.rows, @job.tracks, @job.strip.sizes)
    })
    and every tier in @job.shown {
      (track, flow) = (@job.tracks[tier.index], @flows[tier.index])
      placed = if track.flows {
        Int(flow.cell)
      } else {
        count_before(@job.strip.starts[tier.index], @left)
      }

      indexes_in_lines(layout.lines, tier) == range_list(0, placed)
    }
}

// Each line so far is well broken, and the current one begins where a line may.
spec fn Cutter.has_broken(self, layout: Layout) -> Bool {
  @left >= 0 and @may_break(@left) and every line in layout.lines { is_well_broken(line, @job) }
}

spec fn Cutter.may_break(self, x: Int) -> Bool {
  x <= @job.strip.end and breaking_rules.may_break(@job, x)
}

spec fn Cutter.can_hold(self, right: Int) -> Bool {
  breaking_rules.can_hold(@job, @room(), @left, right)
}

proof fn nothing_is_cut_yet(cutter: Cutter) {
  spec (tracks, shown, strip) = (cutter.job.tracks, cutter.job.shown, cutter.job.strip)

  require cutter.left == 0, cutter.flows.size == tracks.size
  require strip.end >= 0
  require every flow in cutter.flows { flow.passage == 0 and flow.cell == 0 }

  claim cutter.flows_are_ready() and strip.edge(0) == 0
  claim every tier in shown { count_before(strip.starts[tier.index], 0) == 0 }
  claim cutter.may_break(0)

  prove every tier in shown {
    not tracks[tier.index].flows or flow_rules.can_flow(tracks[tier.index], strip)
  } by {
    if tracks[tier.index].flows {
      flow_rules.grouping_orders_passages(tracks[tier.index], strip)
    }
  }
}

// A passage whose words end before `right` has finished in its row.
proof fn a_line_can_end_early(cutter: Cutter, end: Int, right: Int) {
  require cutter.flows_are_ready(), cutter.can_fill(right)
  require cutter.can_hold(right)
  claim if cutter.left < end < right { cutter.can_end(end) and cutter.can_hold(end) }
}

// A line can end anywhere in its first word, if the parts that it has added all fit.
proof fn the_first_word_is_held(cutter: Cutter, right: Int) {
  spec strip = cutter.job.strip
  spec (word, left, room) = (cutter.word, cutter.left, cutter.room())

  require cutter.is_in_a_line()
  require left < right <= strip.edge(word + 1)
  require every part in cutter.parts {
    not (left < part.start < right) or part.reach <= left + room
  }

  claim cutter.can_end(right) and cutter.can_hold(right)

  if cutter.is_split() {
    parts_are_held(cutter.parts, cutter.job, word, room, left, right)
  }
}

proof fn a_word_is_added(cutter: Cutter, word: Int) {
  spec strip = cutter.job.strip

  require cutter.flows_are_ready(), cutter.has_words(), 0 <= word < cutter.words.size
  require cutter.can_fill(strip.edge(word)), cutter.can_hold(strip.edge(word))
  require cutter.lets_pass(strip.edge(word)),
    cutter.words[word].reach <= cutter.left + cutter.room()

  claim cutter.can_fill(strip.edge(word + 1)) and cutter.can_hold(strip.edge(word + 1))
}

// Words don't fit a line that they begin if one of them reaches past its room.
proof fn a_word_overflows(cutter: Cutter, from: Int, to: Int, word: Int, room: Int) {
  require cutter.has_words(), 0 <= from <= word < to <= cutter.words.size

  claim if cutter.words[word].reach - cutter.job.strip.edge(from) > room {
    not would_fit(cutter.job, room, from, to)
  }
}

// A tie that starts with an oversized word wouldn't fit anyway.
proof fn a_split_keeps_ties(cutter: Cutter, right: Int) {
  require cutter.has_words(), cutter.has_begun()
  claim if any part in cutter.parts { right == part.start } { cutter.keeps_ties(right) }
}

proof fn a_place_is_a_good_break(cutter: Cutter, right: Int) {
  require cutter.has_words(), cutter.has_begun(), cutter.is_place(right)
  claim cutter.is_good_break(right) and cutter.can_begin(right)
}

proof fn nothing_is_left(cutter: Cutter, layout: Layout) {
  require cutter.has_made(layout), cutter.left >= cutter.job.strip.end
  claim reads_in_order(layout.lines, cutter.job.tracks, cutter.job.shown)
}
