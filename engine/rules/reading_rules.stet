// Says what a reader can rely on in a layout. This is only for proofs.

import ../job { Job }
import ../layout { Cell, Line, Row, Tier }
import ../strip { Strip }
import ../track { Group, Track, is_sound }
import ./explaining_rules {
  first_word, is_cell, last_word, origin, origin_of_a_passage, starts_at_its_origin,
  stays_in_its_words,
}
import ./placing_rules { count_before, is_placed, is_tight }

// Each shown tier reads in its original order, with no cell lost or repeated.
pub spec fn reads_in_order(lines: [Line], tracks: [Track], shown: [Tier]) -> Bool {
  every tier in shown {
    indexes_in_lines(lines, tier) == range_list(0, tracks[tier.index].widths.size)
  }
}

pub spec fn indexes_in_lines(lines: [Line], tier: Tier) -> [Int] {
  last = lines.last() else return []
  indexes_in_lines(lines[..lines.size - 1], tier) + indexes_in_rows(last.rows, tier)
}

pub spec fn indexes_in_rows(rows: [Row], tier: Tier) -> [Int] {
  last = rows.last() else return []
  before = indexes_in_rows(rows[..rows.size - 1], tier)
  if last.tier == tier { before + indexes_of(last.cells) } else { before }
}

pub spec fn indexes_of(cells: [Cell]) -> [Int] { cells.map(cell => Int(cell.index)) }

// A line has only rows that are shown and not empty, and their cells are apart and level.
pub spec fn is_well_set(rows: [Row], tracks: [Track], shown: [Tier]) -> Bool {
  every row in rows {
    track = tracks[row.tier.index]
    shown.has(row.tier)
      and row.cells.size > 0
      and cells_line_up(row, rows, tracks, shown)
      and keep_their_gaps(row.cells, track)
      and (not track.flows or keeps_to_its_words(row, rows, tracks))
  }
}

// No cell of a translation is above or below the column of a word that its passage doesn't
// translate, or of a cell that explains only such words. Nor is it left of where its passage
// starts, as it would be under a split word's end.
pub spec fn keeps_to_its_words(row: Row, rows: [Row], tracks: [Track]) -> Bool {
  track = tracks[row.tier.index]
  every cell in row.cells {
    track.widths.get(cell.index) == cell.width and every passage in track.groups {
      not (passage.first <= cell.index < passage.end) or every other in rows {
        every near in other.cells {
          (tracks[other.tier.index].flows
              or is_translated(tracks, other.tier.index, near.index, passage)
              or are_clear(cell, near))
            and (other.tier != row.tier or near.index != passage.first or near.x <= cell.x)
        }
      }
    }
  }
}

spec fn is_translated(tracks: [Track], tier: Int, cell: Int, passage: Group) -> Bool {
  first_word(tracks, tier, cell) < passage.to and passage.from <= last_word(tracks, tier, cell)
}

spec fn are_clear(cell: Cell, near: Cell) -> Bool {
  cell.x + cell.width <= near.x or near.x + max(near.width, near.column_width) <= cell.x
}

// The cells have the widths that they were given, and at least their tier's gap between them.
pub spec fn keep_their_gaps(cells: [Cell], track: Track) -> Bool {
  every at, cell in cells {
    track.widths.get(cell.index) == cell.width
      and cell.x
        >= if at == 0 { 0 } else { cells[at - 1].x + cells[at - 1].width + track.style.gap }
  }
}

// Shown cells that start at the same piece are in the same line, at the same x. One of them may be
// that piece, or it may be hidden.
pub spec fn cells_line_up(row: Row, rows: [Row], tracks: [Track], shown: [Tier]) -> Bool {
  every cell in row.cells {
    every other in shown {
      every index in 0..tracks[other.index].widths.size {
        origin(tracks, row.tier.index, cell.index) != origin(tracks, other.index, index)
          or has_cell(rows, other, index, cell.x)
      }
    }
  }
}

pub spec fn has_cell(rows: [Row], tier: Tier, index: Int, x: Int) -> Bool {
  any row in rows {
    row.tier == tier and any cell in row.cells { cell.index == index and cell.x == x }
  }
}

// Each cell reports the width of its column in `sizes`. A translation's has none, and reports its
// own.
pub spec fn has_sizes(rows: [Row], tracks: [Track], sizes: [List<Int>]) -> Bool {
  every row in rows {
    track = tracks[row.tier.index]
    every cell in row.cells {
      cell.index < track.widths.size
        and cell.column_width
          == if track.flows {
            Int(track.widths[cell.index])
          } else {
            sizes[row.tier.index][cell.index] - track.style.gap
          }
    }
  }
}

// The rest is how lines that are cut from a strip come to keep those rules.

pub spec fn is_choice(shown: [Tier], tracks: [Track]) -> Bool {
  every at, tier in shown {
    tier.index < tracks.size and every earlier in 0..at { shown[earlier] != tier }
  }
}

pub spec fn is_laid_out(strip: Strip, tracks: [Track]) -> Bool {
  is_sound(tracks)
    and strip.sizes.size == tracks.size
    and strip.starts.size == tracks.size
    and strip.has_ordered_words()
    and is_placed(tracks, strip.sizes, strip.starts, strip.end)
    and is_tight(tracks, strip.sizes, strip.starts, strip.end)
}

pub spec fn is_ready(strip: Strip, tracks: [Track], shown: [Tier]) -> Bool {
  is_laid_out(strip, tracks) and is_choice(shown, tracks) and every tier in shown {
    track = tracks[tier.index]
    track.flows or every cell, width in track.widths {
      strip.sizes[tier.index][cell] >= max(1, width + track.style.gap)
    }
  }
}

// The cells are consecutive ones of a tier, and are where the strip has them, once `left` is moved
// to `indent`.
pub spec fn is_run(
  cells: [Cell],
  track: Track,
  strip: Strip,
  tier: Int,
  left: Int,
  right: Int,
  indent: Int,
) -> Bool {
  every at, cell in cells {
    cell.index == cells[0].index + at
      and cell.index < track.widths.size
      and left <= strip.starts[tier][cell.index] < right
      and cell.x == indent + strip.starts[tier][cell.index] - left
      and cell.width == track.widths[cell.index]
      and cell.column_width == strip.sizes[tier][cell.index] - track.style.gap
  }
}

// The cells of a translation are within their passages' lengths of the strip, once `left` is moved
// to `indent`. They may go further only if no other word follows in the line.
pub spec fn is_flowed(
  cells: [Cell],
  track: Track,
  strip: Strip,
  left: Int,
  right: Int,
  indent: Int,
) -> Bool {
  every cell in cells {
    cell.x >= indent
      and track.widths.get(cell.index) == cell.width
      and cell.column_width == cell.width
      and every passage in track.groups {
        not (passage.first <= cell.index < passage.end)
          or is_within(cell, passage, strip, left, right, indent)
      }
  }
}

pub spec fn is_within(
  cell: Cell,
  passage: Group,
  strip: Strip,
  left: Int,
  right: Int,
  indent: Int,
) -> Bool {
  (start, end) = (strip.edge(passage.from), strip.edge(passage.to))
  x = left + cell.x - indent
  start <= x
    and (cell.index != passage.first or x == start < right)
    and (end >= right or x + cell.width <= end)
}

// The rows hold only what starts in left..right, and all of that for the first `count` shown tiers.
pub spec fn is_cut(rows: [Row], job: Job, left: Int, right: Int, indent: Int, count: Int) -> Bool {
  (every row in rows {
    track = job.tracks[row.tier.index]
    job.shown.has(row.tier)
      and row.cells.size > 0
      and if track.flows {
        is_flowed(row.cells, track, job.strip, left, right, indent)
          and keep_their_gaps(row.cells, track)
      } else {
        is_run(row.cells, track, job.strip, row.tier.index, left, right, indent)
      }
  })
    and every at in 0..count {
      job.tracks[job.shown[at].index].flows
        or every cell, x in job.strip.starts[job.shown[at].index] {
          not (left <= x < right) or has_cell(rows, job.shown[at], cell, indent + x - left)
        }
    }
}

// The first `count` shown tiers have their cells from left..right in order, and the rest have none.
pub spec fn has_indexes(rows: [Row], job: Job, left: Int, right: Int, count: Int) -> Bool {
  every at, tier in job.shown {
    first = count_before(job.strip.starts[tier.index], left)
    end = if at < count { count_before(job.strip.starts[tier.index], right) } else { first }
    job.tracks[tier.index].flows
      or (first <= end and indexes_in_rows(rows, tier) == range_list(first, end))
  }
}

// The rows have the first cell of each shown passage whose first word is in left..right.
pub spec fn begins_passages(rows: [Row], job: Job, left: Int, right: Int, indent: Int) -> Bool {
  every tier in job.shown {
    not job.tracks[tier.index].flows or every passage in job.tracks[tier.index].groups {
      start = job.strip.edge(passage.from)
      not (left <= start < right) or has_cell(rows, tier, passage.first, indent + start - left)
    }
  }
}

pub proof fn a_cut_is_well_set(rows: [Row], job: Job, left: Int, right: Int, indent: Int) {
  require is_cut(rows, job, left, right, indent, job.shown.size)
  require begins_passages(rows, job, left, right, indent), indent >= 0
  claim is_well_set(rows, job.tracks, job.shown) and has_sizes(rows, job.tracks, job.strip.sizes)

  prove every row in rows {
    not job.tracks[row.tier.index].flows or keeps_to_its_words(row, rows, job.tracks)
  } by {
    prove every other in rows {
      job.tracks[other.tier.index].flows or every near in other.cells {
        every passage in job.tracks[row.tier.index].groups {
          not job.tracks[row.tier.index].flows
            or is_translated(job.tracks, other.tier.index, near.index, passage)
            or job.strip.edge(passage.to) <= left + near.x - indent < right
            or left + near.x - indent + max(near.width, near.column_width)
              <= job.strip.edge(passage.from)
        }
      }
    } by {
      if not job.tracks[other.tier.index].flows {
        prove every near in other.cells {
          (first, last) = (
            first_word(job.tracks, other.tier.index, near.index),
            last_word(job.tracks, other.tier.index, near.index),
          )
          0 <= first < job.tracks[0].widths.size
            and 0 <= last < job.tracks[0].widths.size
            and job.strip.starts[0][first] <= left + near.x - indent < right
            and left + near.x - indent + max(near.width, near.column_width)
              <= job.strip.edge(last + 1)
        } by {
          stays_in_its_words(job.tracks, job.strip, other.tier.index, near.index)
        }
      }
    }
  }

  prove every row in rows { cells_line_up(row, rows, job.tracks, job.shown) } by {
    prove every cell in row.cells {
      every other in job.shown {
        every index in 0..job.tracks[other.index].widths.size {
          origin(job.tracks, row.tier.index, cell.index) != origin(job.tracks, other.index, index)
            or has_cell(rows, other, index, cell.x)
        }
      }
    } by {
      if origin(job.tracks, row.tier.index, cell.index) == origin(job.tracks, other.index, index) {
        both_are_level(rows, job, left, right, indent, row, cell, other, index)
      }
    }
  }
}

proof fn both_are_level(
  rows: [Row],
  job: Job,
  left: Int,
  right: Int,
  indent: Int,
  row: Row,
  cell: Cell,
  other: Tier,
  index: Int,
) {
  require is_cut(rows, job, left, right, indent, job.shown.size)
  require begins_passages(rows, job, left, right, indent)
  require rows.has(row),
    row.cells.has(cell),
    job.shown.has(other),
    is_cell(job.tracks, other.index, index)
  require origin(job.tracks, row.tier.index, cell.index) == origin(job.tracks, other.index, index)
  claim has_cell(rows, other, index, cell.x)

  starts_at_its_origin(job.tracks, job.strip, row.tier.index, cell.index)
  starts_at_its_origin(job.tracks, job.strip, other.index, index)
  if row.tier != other or cell.index != index {
    // Nothing else starts at a passage's later cell, so any passage's cell here is its first.
    origin_of_a_passage(job.tracks, job.strip, row.tier.index, cell.index)
    origin_of_a_passage(job.tracks, job.strip, other.index, index)
  }
}
