// Says how a free translation keeps its rules as lines are cut. This is only for proofs.

import ./flow { Flow }
import ./layout { Cell, Row, Tier }
import ./reading_rules { indexes_in_rows, indexes_of }
import ./strip { Strip }
import ./track { Track }

// The words start in order, and the tier's passages are over some of them.
pub spec fn can_flow(track: Track, strip: Strip) -> Bool {
  strip.has_ordered_words() and track.is_grouped(strip.starts[0].size)
}

// The flow's next cell is in its current passage, whose words aren't over by `left`.
pub spec fn is_at(flow: Flow, track: Track, strip: Strip, left: Int) -> Bool {
  flow.passage <= track.groups.size
    and if track.groups.get(flow.passage) is some(passage) {
      passage.first <= flow.cell < passage.end and left < strip.edge(passage.to)
    } else {
      flow.cell == track.widths.size
    }
}

pub spec fn indexes_in(rows: [List<Cell>]) -> [Int] {
  last = rows.last() else return []
  indexes_in(rows[..rows.size - 1]) + indexes_of(last)
}

// The first `count` shown tiers have flowed up to `right`, into `rows`, and the rest haven't moved.
pub spec fn have_flowed(
  rows: [Row],
  tracks: [Track],
  shown: [Tier],
  strip: Strip,
  before: [Flow],
  flows: [Flow],
  right: Int,
  count: Int,
) -> Bool {
  flows.size == before.size and every at, tier in shown {
    (track, was, flow) = (tracks[tier.index], before[tier.index], flows[tier.index])
    has_flowed = was.cell <= flow.cell
      and indexes_in_rows(rows, tier) == range_list(was.cell, flow.cell)
      and if at < count { is_at(flow, track, strip, right) } else { flow == was }
    not track.flows or has_flowed
  }
}
