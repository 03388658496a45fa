// Says where a line may break, and what may stick out of it. This is only for proofs.

import ../layout { Cell, Line, Tier }
import ../paragraphs { Paragraph }
import ../strip { Strip }
import ../ties { Tie }
import ../track { Track }
import ./paragraph_rules { least_room, paragraph_end, paragraph_start }
import ./reading_rules { is_cut, is_ready }
import ./splitting_rules { count_of, is_shared, left_of }
import ./tie_rules { keeps_ties }

// A line is a length of its paragraph between two places where it may break. Its rows have just the
// cells that start in that length, and nothing sticks out that another break could have kept in.
// It parts a tie only where it has to.
pub spec fn is_well_broken(
  line: Line,
  tracks: [Track],
  paragraphs: [Paragraph],
  ties: [Tie],
  shown: [Tier],
  strip: Strip,
  width: Int,
) -> Bool {
  opaque

  any left in 0..strip.end {
    any right in left + 1..=strip.end {
      breaks_at(line, tracks, paragraphs, ties, shown, strip, width, left, right)
    }
  }
}

pub spec fn breaks_at(
  line: Line,
  tracks: [Track],
  paragraphs: [Paragraph],
  ties: [Tie],
  shown: [Tier],
  strip: Strip,
  width: Int,
  left: Int,
  right: Int,
) -> Bool {
  room = max(0, width - line.indent)
  least = least_room(paragraphs, line.paragraph, width)
  is_cut(line.rows, tracks, shown, strip, left, right, line.indent, shown.size)
    and lies_in(paragraphs, line.paragraph, tracks, strip, left, right)
    and may_break(tracks, shown, strip, left)
    and may_break(tracks, shown, strip, right)
    and splits_only_oversized(tracks, shown, strip, room, least, left, right)
    and keeps_ties(tracks, paragraphs, ties, shown, strip, width, line.paragraph, room, left, right)
    and every row in line.rows {
      if flows(tracks, row.tier) {
        wrap_within(row.cells, line.indent, room)
      } else {
        every cell in row.cells {
          cell.x + cell.width <= width
            or is_unbroken(tracks, shown, strip, left, left + cell.x - line.indent)
        }
      }
    }
}

// All of left..right is in one paragraph, or is before the first.
pub spec fn lies_in(
  paragraphs: [Paragraph],
  paragraph: Size?,
  tracks: [Track],
  strip: Strip,
  left: Int,
  right: Int,
) -> Bool {
  (paragraph else -1) < paragraphs.size
    and strip.edge(paragraph_start(paragraphs, paragraph)) <= left
    and right
      <= strip.edge(paragraph_end(paragraphs, paragraph, count_of(tracks, Tier { index: 0 })))
}

// A translation's cell only sticks out if it begins its row.
pub spec fn wrap_within(cells: [Cell], indent: Int, room: Int) -> Bool {
  every cell in cells { cell.x == indent or cell.x + cell.width <= indent + room }
}

// A line may break between any two words, and inside one at a boundary that its shown tiers share.
pub spec fn may_break(tracks: [Track], shown: [Tier], strip: Strip, x: Int) -> Bool {
  opaque

  x == strip.end or any word in 0..count_of(tracks, Tier { index: 0 }) {
    x == strip.edge(word) or is_shared(tracks, with_columns(tracks, shown), strip, word, x)
  }
}

// A line ends inside a word only if it begins inside it too, or the word begins the line and is too
// wide for its `room`. It begins inside one only if that's too wide for the `least` room that a
// line of its paragraph has.
pub spec fn splits_only_oversized(
  tracks: [Track],
  shown: [Tier],
  strip: Strip,
  room: Int,
  least: Int,
  left: Int,
  right: Int,
) -> Bool {
  opaque

  every word in 0..count_of(tracks, Tier { index: 0 }) {
    (start, end) = (strip.edge(word), strip.edge(word + 1))
    (not (start < left < end) or is_oversized(tracks, shown, strip, least, word))
      and (not (left <= start < right < end)
        or (start == left and is_oversized(tracks, shown, strip, room, word)))
  }
}

// Whether something that has to start in a word would stick out of a line that the word began,
// with `room` after its indent.
pub spec fn is_oversized(
  tracks: [Track],
  shown: [Tier],
  strip: Strip,
  room: Int,
  word: Int,
) -> Bool {
  (left, right) = (strip.edge(word), strip.edge(word + 1))
  not ends_by(tracks, with_columns(tracks, shown), strip, left, right, left + room)
    or any tier in shown {
      flows(tracks, tier) and any passage in tracks[tier.index].groups {
        passage.from == word and width_of(tracks, tier, passage.first) > room
      }
    }
}

// No cell of `tiers` that starts in left..right goes past `limit`.
pub spec fn ends_by(
  tracks: [Track],
  tiers: [Tier],
  strip: Strip,
  left: Int,
  right: Int,
  limit: Int,
) -> Bool {
  every tier in tiers {
    every cell in 0..count_of(tracks, tier) {
      x = left_of(strip, tier.index, cell)
      not (left <= x < right) or x + width_of(tracks, tier, cell) <= limit
    }
  }
}

// No line may break after `left`, up to and including `x`.
pub spec fn is_unbroken(tracks: [Track], shown: [Tier], strip: Strip, left: Int, x: Int) -> Bool {
  every place in left + 1..=x { not may_break(tracks, shown, strip, place) }
}

pub spec fn with_columns(tracks: [Track], shown: [Tier]) -> [Tier] {
  shown.filter(tier => not flows(tracks, tier))
}

pub spec fn flows(tracks: [Track], tier: Tier) -> Bool { tracks.get(tier.index)?.flows else false }

pub spec fn width_of(tracks: [Track], tier: Tier, cell: Int) -> Int {
  tracks.get(tier.index)?.widths.get(cell) else 0
}

// In a line that's cut from left..right, no cell with a column sticks out after a place to break.
pub spec fn can_hold(
  tracks: [Track],
  shown: [Tier],
  strip: Strip,
  room: Int,
  left: Int,
  right: Int,
) -> Bool {
  opaque

  every tier in with_columns(tracks, shown) {
    every cell in 0..count_of(tracks, tier) {
      x = left_of(strip, tier.index, cell)
      not (left <= x < right)
        or x + width_of(tracks, tier, cell) <= left + room
        or is_unbroken(tracks, shown, strip, left, x)
    }
  }
}

pub proof fn a_cut_is_well_broken(
  line: Line,
  tracks: [Track],
  paragraphs: [Paragraph],
  ties: [Tie],
  shown: [Tier],
  strip: Strip,
  width: Int,
  left: Int,
  right: Int,
) {
  spec room = max(0, width - line.indent)
  spec least = least_room(paragraphs, line.paragraph, width)

  require is_ready(strip, tracks, shown), 0 <= left < right <= strip.end
  require is_cut(line.rows, tracks, shown, strip, left, right, line.indent, shown.size)
  require lies_in(paragraphs, line.paragraph, tracks, strip, left, right)
  require may_break(tracks, shown, strip, left), may_break(tracks, shown, strip, right)
  require splits_only_oversized(tracks, shown, strip, room, least, left, right)
  require keeps_ties(
    tracks, paragraphs, ties, shown, strip, width, line.paragraph, room, left, right,
  )
  require can_hold(tracks, shown, strip, room, left, right)
  require every row in line.rows {
    not flows(tracks, row.tier) or wrap_within(row.cells, line.indent, room)
  }

  claim is_well_broken(line, tracks, paragraphs, ties, shown, strip, width)

  prove breaks_at(line, tracks, paragraphs, ties, shown, strip, width, left, right)
}
