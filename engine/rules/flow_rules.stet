// Says how a free translation keeps its rules as lines are cut. This is only for proofs.

import ../flow { Flow }
import ../job { Job }
import ../layout { Cell, Row, Tier }
import ../strip { Strip }
import ../track { Group, Track }
import ./reading_rules { begins_passages, has_cell, indexes_in_rows, indexes_of, is_cut }
import ./sizing_rules { own_advance, own_room }

// The words start in order, and the tier's passages are over some of them.
pub spec fn can_flow(track: Track, strip: Strip) -> Bool {
  strip.has_ordered_words()
    and track.is_grouped(strip.starts[0].size)
    and passages_are_in_order(track, strip)
}

pub spec fn passages_are_in_order(track: Track, strip: Strip) -> Bool {
  every at, passage in track.groups {
    0 <= strip.edge(passage.from) < strip.edge(passage.to) <= strip.end and every earlier in 0..at {
      track.groups[earlier].end <= passage.first
        and strip.edge(track.groups[earlier].to) <= strip.edge(passage.from)
    }
  }
}

// The flow has got as far as `left`, and no further.
pub spec fn is_at(flow: Flow, track: Track, strip: Strip, left: Int) -> Bool {
  is_in_passage(flow, track, strip, left) and has_passed(flow, track, strip, left)
}

// The passages that the flow has finished all start before `x`.
pub spec fn has_passed(flow: Flow, track: Track, strip: Strip, x: Int) -> Bool {
  finished = track.groups.get(flow.passage - 1) else return true
  strip.edge(finished.from) < x
}

// The flow's next cell is in its current passage, whose words aren't over by `left`. That passage
// has begun just if its first word has.
pub spec fn is_in_passage(flow: Flow, track: Track, strip: Strip, left: Int) -> Bool {
  flow.passage <= track.groups.size
    and if track.groups.get(flow.passage) is some(passage) {
      passage.first <= flow.cell < passage.end
        and left < strip.edge(passage.to)
        and (flow.cell > passage.first) == (strip.edge(passage.from) < left)
    } else {
      flow.cell == track.widths.size
    }
}

// Where the rest of a passage would end, with its last gap, in one row of a line that starts at
// `left`.
pub spec fn run_end(flow: Flow, track: Track, strip: Strip, left: Int, passage: Group) -> Int {
  max(left, strip.edge(passage.from)) + own_room(track, max(flow.cell, passage.first), passage.end)
}

// A line may run from `left` up to `right`: each passage that starts in it has room for its first
// cell, and each that has a word after it in the line ends before that word.
pub spec fn can_fill(
  flow: Flow,
  track: Track,
  strip: Strip,
  left: Int,
  right: Int,
  room: Int,
) -> Bool {
  every at in flow.passage..track.groups.size {
    passage = track.groups[at]
    (start, end) = (strip.edge(passage.from), strip.edge(passage.to))
    (not (left < start < right) or start + (track.widths.get(passage.first) else 0) <= left + room)
      and (end >= right or run_end(flow, track, strip, left, passage) <= end <= left + room)
  }
}

// A passage that starts part way along the line and ends with it finishes in its row.
pub spec fn can_end(
  flow: Flow,
  track: Track,
  strip: Strip,
  left: Int,
  right: Int,
  room: Int,
) -> Bool {
  every at in flow.passage..track.groups.size {
    passage = track.groups[at]
    (start, last) = (strip.edge(passage.from), passage.end - 1)
    start <= left
      or strip.edge(passage.to) != right
      or start + own_room(track, passage.first, last) + (track.widths.get(last) else 0)
        <= left + room
  }
}

// A passage was only left unfinished by the line left..right if it didn't fit.
pub spec fn has_filled(
  was: Flow,
  flow: Flow,
  track: Track,
  strip: Strip,
  left: Int,
  right: Int,
  room: Int,
) -> Bool {
  was.passage <= flow.passage
    and was.cell <= flow.cell
    and if track.groups.get(flow.passage) is some(passage) {
      strip.edge(passage.from) >= right or run_end(was, track, strip, left, passage) > left + room
    } else {
      true
    }
}

pub proof fn grouping_orders_passages(track: Track, strip: Strip) {
  require strip.has_ordered_words(), track.is_grouped(strip.starts[0].size)
  claim passages_are_in_order(track, strip)
}

pub proof fn room_grows(track: Track, from: Int, cell: Int, to: Int) {
  require from <= cell
  claim if cell < to {
    own_room(track, from, cell) + own_advance(track, cell) <= own_room(track, from, to)
  }

  decreases max(0, to - cell)

  if cell + 1 < to { room_grows(track, from, cell, to - 1) }
}

// The first x at which a row has room for another cell.
pub spec fn free_from(cells: [Cell], track: Track) -> Int {
  last = cells.last() else return 0
  last.x + last.width + track.style.gap
}

pub spec fn indexes_in(rows: [List<Cell>]) -> [Int] {
  last = rows.last() else return []
  indexes_in(rows[..rows.size - 1]) + indexes_of(last)
}

// The first `count` shown tiers have flowed up to `right`, into `rows`, and the rest haven't moved.
pub spec fn hold_the_translations(
  rows: [Row],
  job: Job,
  before: [Flow],
  flows: [Flow],
  left: Int,
  right: Int,
  room: Int,
  count: Int,
) -> Bool {
  flows.size == before.size and every at, tier in job.shown {
    (track, was, flow) = (job.tracks[tier.index], before[tier.index], flows[tier.index])
    is_up_to_date = was.cell <= flow.cell
      and indexes_in_rows(rows, tier) == range_list(was.cell, flow.cell)
      and if at < count {
        is_at(flow, track, job.strip, right)
          and has_filled(was, flow, track, job.strip, left, right, room)
      } else {
        flow == was
      }

    not track.flows or is_up_to_date
  }
}

// A line that has had all its tiers' rows begins each passage whose first word it has.
pub proof fn passages_have_begun(
  rows: [Row],
  job: Job,
  before: [Flow],
  flows: [Flow],
  left: Int,
  right: Int,
  indent: Int,
  room: Int,
) {
  require before.size == job.tracks.size
  require is_cut(rows, job, left, right, indent, job.shown.size)
  require hold_the_translations(rows, job, before, flows, left, right, room, job.shown.size)
  require every tier in job.shown {
    track = job.tracks[tier.index]
    not track.flows
      or (can_flow(track, job.strip) and is_at(before[tier.index], track, job.strip, left))
  }

  claim begins_passages(rows, job, left, right, indent)

  prove every tier in job.shown {
    every passage in job.tracks[tier.index].groups {
      start = job.strip.edge(passage.from)
      not job.tracks[tier.index].flows
        or not (left <= start < right)
        or has_cell(rows, tier, passage.first, indent + start - left)
    }
  } by {
    if job.tracks[tier.index].flows and left <= job.strip.edge(passage.from) < right {
      // The passage hadn't begun by `left`, and has by `right`.
      begins_with_its_word(before[tier.index], job.tracks[tier.index], job.strip, left, passage)
      begins_with_its_word(flows[tier.index], job.tracks[tier.index], job.strip, right, passage)
      prove indexes_in_rows(rows, tier)[passage.first - before[tier.index].cell] == passage.first
      has_its_indexes(rows, tier, passage.first)
    }
  }
}

proof fn begins_with_its_word(flow: Flow, track: Track, strip: Strip, left: Int, passage: Group) {
  require can_flow(track, strip), is_at(flow, track, strip, left), track.groups.has(passage)
  claim (passage.first < flow.cell) == (strip.edge(passage.from) < left)
}

proof fn has_its_indexes(rows: [Row], tier: Tier, index: Int) {
  claim if indexes_in_rows(rows, tier).has(index) {
    any row in rows {
      row.tier == tier and any cell in row.cells { cell.index == index }
    }
  }

  decreases rows.size

  if rows.size > 0 { has_its_indexes(rows[..rows.size - 1], tier, index) }
}
