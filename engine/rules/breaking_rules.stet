// Says where a line may break, and what may stick out of it. This is only for proofs.

import ../job { Job }
import ../layout { Cell, Line, Tier }
import ../strip { Strip }
import ../track { Track }
import ./paragraph_rules { least_room, paragraph_end, paragraph_start }
import ./reading_rules { is_cut }
import ./splitting_rules { count_of, is_shared, left_of }
import ./tie_rules { keeps_ties }

// A line is a length of its paragraph between two places where it may break. Its rows have just the
// cells that start in that length, and nothing sticks out that another break could have kept in.
// It parts a tie only where it has to.
pub spec fn is_well_broken(line: Line, job: Job) -> Bool {
  opaque

  any left in 0..job.strip.end {
    any right in left + 1..=job.strip.end { breaks_at(line, job, left, right) }
  }
}

pub spec fn breaks_at(line: Line, job: Job, left: Int, right: Int) -> Bool {
  room = max(0, job.width - line.indent)
  least = least_room(job.paragraphs, line.paragraph, job.width)
  is_cut(line.rows, job, left, right, line.indent, job.shown.size)
    and lies_in(job, line.paragraph, left, right)
    and may_break(job, left)
    and may_break(job, right)
    and splits_only_oversized(job, room, least, left, right)
    and keeps_ties(job, line.paragraph, room, left, right)
    and every row in line.rows {
      if flows(job.tracks, row.tier) {
        wrap_within(row.cells, line.indent, room)
      } else {
        every cell in row.cells {
          cell.x + cell.width <= job.width or is_unbroken(job, left, left + cell.x - line.indent)
        }
      }
    }
}

// All of left..right is in one paragraph, or is before the first.
pub spec fn lies_in(job: Job, paragraph: Size?, left: Int, right: Int) -> Bool {
  (paragraph else -1) < job.paragraphs.size
    and job.strip.edge(paragraph_start(job.paragraphs, paragraph)) <= left
    and right <= job.strip.edge(paragraph_end(job.paragraphs, paragraph, job.word_count()))
}

// A translation's cell only sticks out if it begins its row.
pub spec fn wrap_within(cells: [Cell], indent: Int, room: Int) -> Bool {
  every cell in cells { cell.x == indent or cell.x + cell.width <= indent + room }
}

// A line may break between any two words, and inside one at a boundary that its shown tiers share.
pub spec fn may_break(job: Job, x: Int) -> Bool {
  opaque

  x == job.strip.end or any word in 0..job.word_count() {
    x == job.strip.edge(word) or is_shared(job.tracks, job.column_tiers(), job.strip, word, x)
  }
}

// A line ends inside a word only if it begins inside it too, or the word begins the line and is too
// wide for its `room`. It begins inside one only if that's too wide for the `least` room that a
// line of its paragraph has.
pub spec fn splits_only_oversized(job: Job, room: Int, least: Int, left: Int, right: Int) -> Bool {
  opaque

  every word in 0..job.word_count() {
    (start, end) = (job.strip.edge(word), job.strip.edge(word + 1))
    (not (start < left < end) or is_oversized(job, least, word))
      and (not (left <= start < right < end) or (start == left and is_oversized(job, room, word)))
  }
}

// Whether something that has to start in a word would stick out of a line that the word began,
// with `room` after its indent.
pub spec fn is_oversized(job: Job, room: Int, word: Int) -> Bool {
  (left, right) = (job.strip.edge(word), job.strip.edge(word + 1))
  not ends_by(job.tracks, job.column_tiers(), job.strip, left, right, left + room)
    or any tier in job.shown {
      flows(job.tracks, tier) and any passage in job.tracks[tier.index].groups {
        passage.from == word and width_of(job.tracks, tier, passage.first) > room
      }
    }
}

// No cell of `tiers` that starts in left..right goes past `limit`.
pub spec fn ends_by(
  tracks: [Track],
  tiers: [Tier],
  strip: Strip,
  left: Int,
  right: Int,
  limit: Int,
) -> Bool {
  every tier in tiers {
    every cell in 0..count_of(tracks, tier) {
      x = left_of(strip, tier.index, cell)
      not (left <= x < right) or x + width_of(tracks, tier, cell) <= limit
    }
  }
}

// No line may break after `left`, up to and including `x`.
pub spec fn is_unbroken(job: Job, left: Int, x: Int) -> Bool {
  every place in left + 1..=x { not may_break(job, place) }
}

pub spec fn flows(tracks: [Track], tier: Tier) -> Bool { tracks.get(tier.index)?.flows else false }

pub spec fn width_of(tracks: [Track], tier: Tier, cell: Int) -> Int {
  tracks.get(tier.index)?.widths.get(cell) else 0
}

// In a line that's cut from left..right, no cell with a column sticks out after a place to break.
pub spec fn can_hold(job: Job, room: Int, left: Int, right: Int) -> Bool {
  opaque

  every tier in job.column_tiers() {
    every cell in 0..count_of(job.tracks, tier) {
      x = left_of(job.strip, tier.index, cell)
      not (left <= x < right)
        or x + width_of(job.tracks, tier, cell) <= left + room
        or is_unbroken(job, left, x)
    }
  }
}

pub proof fn a_cut_is_well_broken(line: Line, job: Job, left: Int, right: Int) {
  spec room = max(0, job.width - line.indent)
  spec least = least_room(job.paragraphs, line.paragraph, job.width)

  require 0 <= left < right <= job.strip.end
  require is_cut(line.rows, job, left, right, line.indent, job.shown.size)
  require lies_in(job, line.paragraph, left, right)
  require may_break(job, left), may_break(job, right)
  require splits_only_oversized(job, room, least, left, right)
  require keeps_ties(job, line.paragraph, room, left, right)
  require can_hold(job, room, left, right)
  require every row in line.rows {
    not flows(job.tracks, row.tier) or wrap_within(row.cells, line.indent, room)
  }

  claim is_well_broken(line, job)

  // A cell with a column is where the strip has it, so `can_hold` covers it.
  prove every row in line.rows {
    flows(job.tracks, row.tier)
      or (job.column_tiers().has(row.tier) and every cell in row.cells {
        left + cell.x - line.indent == left_of(job.strip, row.tier.index, cell.index)
      })
  }

  prove breaks_at(line, job, left, right)
}
