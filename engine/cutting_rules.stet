// Says what holds between one cut and the next. This is only for proofs.

part of lines

spec fn Cutter.is_ready(self) -> Bool {
  rules.is_ready(@strip, @tracks, @shown) and @flows.size == @tracks.size and every tier in @shown {
    track = @tracks[tier.index]
    not track.flows
      or (flow_rules.can_flow(track, @strip)
        and flow_rules.is_at(@flows[tier.index], track, @strip, @left))
  }
}

// Every translation lets the current line run up to `right`.
spec fn Cutter.can_fill(self, right: Int) -> Bool {
  @left <= right and every tier in @shown {
    track = @tracks[tier.index]
    not track.flows or flow_rules.can_fill(@flows[tier.index], track, @strip, @left, right, @room())
  }
}

// Every translation lets the current line end at `right`.
spec fn Cutter.can_end(self, right: Int) -> Bool {
  @left < right and @can_fill(right) and @lets_end(@shown, right)
}

spec fn Cutter.lets_end(self, tiers: [Tier], right: Int) -> Bool {
  every tier in tiers {
    track = @tracks[tier.index]
    not track.flows or flow_rules.can_end(@flows[tier.index], track, @strip, @left, right, @room())
  }
}

// The layout has all that starts before the current line, and keeps the rules.
spec fn Cutter.has_made(self, layout: Layout) -> Bool {
  @is_ready()
    and (every line in layout.lines {
      rules.is_well_set(line.rows, @tracks, @shown)
        and rules.has_sizes(line.rows, @tracks, @strip.sizes)
    })
    and every tier in @shown {
      (track, flow) = (@tracks[tier.index], @flows[tier.index])
      placed = if track.flows {
        Int(flow.cell)
      } else {
        count_before(@strip.starts[tier.index], @left)
      }

      rules.indexes_in_lines(layout.lines, tier) == range_list(0, placed)
    }
}

// Each line so far is well broken, and the current one begins where a line may.
spec fn Cutter.has_broken(self, layout: Layout) -> Bool {
  @left >= 0 and @may_break(@left) and every line in layout.lines {
    breaking_rules.is_well_broken(line, @tracks, @paragraphs, @shown, @strip, @width)
  }
}

spec fn Cutter.may_break(self, x: Int) -> Bool {
  x <= @strip.end and breaking_rules.may_break(@tracks, @shown, @strip, x)
}

spec fn Cutter.can_hold(self, right: Int) -> Bool {
  breaking_rules.can_hold(@tracks, @shown, @strip, @room(), @left, right)
}

proof fn nothing_is_cut_yet(cutter: Cutter) {
  spec (tracks, shown, strip) = (cutter.tracks, cutter.shown, cutter.strip)

  require rules.is_ready(strip, tracks, shown), cutter.left == 0, cutter.flows.size == tracks.size
  require strip.end >= 0
  require every flow in cutter.flows { flow.passage == 0 and flow.cell == 0 }

  claim cutter.is_ready() and cutter.can_fill(strip.edge(0))
  claim every tier in shown { count_before(strip.starts[tier.index], 0) == 0 }
  claim cutter.may_break(0) and cutter.may_break(strip.end) and cutter.can_hold(strip.edge(0))

  prove every tier in shown {
    not tracks[tier.index].flows or flow_rules.can_flow(tracks[tier.index], strip)
  } by {
    if tracks[tier.index].flows { flow_rules.passages_are_in_order(tracks[tier.index], strip) }
  }
}

// A passage whose words end before `right` has finished in its row.
proof fn a_line_can_end_early(cutter: Cutter, end: Int, right: Int) {
  require cutter.is_ready(), cutter.can_fill(right)
  claim if cutter.left < end < right { cutter.can_end(end) }
}

proof fn nothing_is_left(cutter: Cutter, layout: Layout) {
  spec (tracks, shown, strip) = (cutter.tracks, cutter.shown, cutter.strip)

  require cutter.has_made(layout), cutter.left >= strip.end

  claim rules.reads_in_order(layout.lines, tracks, shown)
}
