// Says what a reader can rely on in a layout. This is only for proofs.

import ./layout { Cell, Line, Row, Tier }
import ./placing_rules { count_before, is_placed, is_tight }
import ./strip { Strip }
import ./track { Group, Track, is_sound }

// Each shown tier reads in its original order, with no cell lost or repeated.
pub spec fn reads_in_order(lines: [Line], tracks: [Track], shown: [Tier]) -> Bool {
  every tier in shown {
    indexes_in_lines(lines, tier) == range_list(0, tracks[tier.index].widths.size)
  }
}

pub spec fn indexes_in_lines(lines: [Line], tier: Tier) -> [Int] {
  last = lines.last() else return []
  indexes_in_lines(lines[..lines.size - 1], tier) + indexes_in_rows(last.rows, tier)
}

pub spec fn indexes_in_rows(rows: [Row], tier: Tier) -> [Int] {
  last = rows.last() else return []
  before = indexes_in_rows(rows[..rows.size - 1], tier)
  if last.tier == tier { before + indexes_of(last.cells) } else { before }
}

pub spec fn indexes_of(cells: [Cell]) -> [Int] { cells.map(cell => Int(cell.index)) }

// A line has only rows that are shown and not empty, and their cells are apart and level.
pub spec fn is_well_set(rows: [Row], tracks: [Track], shown: [Tier]) -> Bool {
  every row in rows {
    track = tracks[row.tier.index]
    shown.has(row.tier)
      and row.cells.size > 0
      and is_level(row, rows, tracks, shown)
      and are_apart(row.cells, track)
      and (not track.flows or keeps_to_its_words(row, rows, track))
  }
}

// No cell of a translation is above or below the column of a word that its passage doesn't
// translate. Nor is it left of where its passage starts, as it would be under a split word's end.
pub spec fn keeps_to_its_words(row: Row, rows: [Row], track: Track) -> Bool {
  every cell in row.cells {
    track.widths.get(cell.index) == cell.width and every passage in track.groups {
      not (passage.first <= cell.index < passage.end) or every other in rows {
        every near in other.cells {
          (other.tier.index != 0
              or passage.from <= near.index < passage.to
              or are_clear(cell, near))
            and (other.tier != row.tier or near.index != passage.first or near.x <= cell.x)
        }
      }
    }
  }
}

spec fn are_clear(cell: Cell, word: Cell) -> Bool {
  cell.x + cell.width <= word.x or word.x + max(word.width, word.column_width) <= cell.x
}

// The cells have the widths that they were given, and at least their tier's gap between them.
pub spec fn are_apart(cells: [Cell], track: Track) -> Bool {
  every at, cell in cells {
    track.widths.get(cell.index) == cell.width
      and cell.x
        >= if at == 0 { 0 } else { cells[at - 1].x + cells[at - 1].width + track.style.gap }
  }
}

// Wherever a cell starts at a shown piece, that piece is in the same line, at the same x.
pub spec fn is_level(row: Row, rows: [Row], tracks: [Track], shown: [Tier]) -> Bool {
  every cell in row.cells {
    every other in shown {
      every piece in 0..tracks[other.index].widths.size {
        tracks[other.index].flows
          or not starts_at(tracks, row.tier.index, cell.index, other.index, piece)
          or has_cell(rows, other, piece, cell.x)
      }
    }
  }
}

// Whether a cell is a piece, or is the first to explain one that starts at it. The tiers in between
// may be hidden.
pub spec fn starts_at(tracks: [Track], tier: Int, cell: Int, other: Int, piece: Int) -> Bool {
  decreases max(0, tier)

  if tier == other { return cell == piece }
  track = tracks.get(tier) else return false
  group = track.groups.first_where(group => group.first == cell) else return false
  track.parent < tier and starts_at(tracks, track.parent, group.from, other, piece)
}

pub spec fn has_cell(rows: [Row], tier: Tier, index: Int, x: Int) -> Bool {
  any row in rows {
    row.tier == tier and any cell in row.cells { cell.index == index and cell.x == x }
  }
}

// Each cell reports the width of its column in `sizes`.
pub spec fn has_sizes(rows: [Row], tracks: [Track], sizes: [List<Int>]) -> Bool {
  every row in rows {
    track = tracks[row.tier.index]
    track.flows or every cell in row.cells {
      cell.index < track.widths.size
        and cell.column_width == sizes[row.tier.index][cell.index] - track.style.gap
    }
  }
}

// The rest is how lines that are cut from a strip come to keep those rules.

pub spec fn is_choice(shown: [Tier], tracks: [Track]) -> Bool {
  every at, tier in shown {
    tier.index < tracks.size and every earlier in 0..at { shown[earlier] != tier }
  }
}

pub spec fn is_laid_out(strip: Strip, tracks: [Track]) -> Bool {
  is_sound(tracks)
    and strip.sizes.size == tracks.size
    and strip.starts.size == tracks.size
    and strip.has_ordered_words()
    and is_placed(tracks, strip.sizes, strip.starts, strip.end)
    and is_tight(tracks, strip.sizes, strip.starts, strip.end)
}

pub spec fn is_ready(strip: Strip, tracks: [Track], shown: [Tier]) -> Bool {
  is_laid_out(strip, tracks) and is_choice(shown, tracks) and every tier in shown {
    track = tracks[tier.index]
    track.flows or every cell, width in track.widths {
      strip.sizes[tier.index][cell] >= max(1, width + track.style.gap)
    }
  }
}

// The cells are consecutive ones of a tier, and are where the strip has them, less `left`.
pub spec fn is_run(
  cells: [Cell],
  track: Track,
  strip: Strip,
  tier: Int,
  left: Int,
  right: Int,
) -> Bool {
  every at, cell in cells {
    cell.index == cells[0].index + at
      and cell.index < track.widths.size
      and left <= strip.starts[tier][cell.index] < right
      and cell.x == strip.starts[tier][cell.index] - left
      and cell.width == track.widths[cell.index]
      and cell.column_width == strip.sizes[tier][cell.index] - track.style.gap
  }
}

// The cells of a translation are within their passages' lengths of the strip, less `left`. They may
// go further only if no other word follows in the line.
pub spec fn is_flowed(cells: [Cell], track: Track, strip: Strip, left: Int, right: Int) -> Bool {
  every cell in cells {
    cell.x >= 0 and track.widths.get(cell.index) == cell.width and every passage in track.groups {
      not (passage.first <= cell.index < passage.end)
        or is_within(cell, passage, strip, left, right)
    }
  }
}

pub spec fn is_within(cell: Cell, passage: Group, strip: Strip, left: Int, right: Int) -> Bool {
  (start, end) = (strip.edge(passage.from), strip.edge(passage.to))
  start <= left + cell.x
    and (cell.index != passage.first or left + cell.x == start < right)
    and (end >= right or left + cell.x + cell.width <= end)
}

// The rows hold only what starts in left..right, and all of that for the first `count` shown tiers.
pub spec fn is_cut(
  rows: [Row],
  tracks: [Track],
  shown: [Tier],
  strip: Strip,
  left: Int,
  right: Int,
  count: Int,
) -> Bool {
  (every row in rows {
    track = tracks[row.tier.index]
    shown.has(row.tier)
      and row.cells.size > 0
      and if track.flows {
        is_flowed(row.cells, track, strip, left, right) and are_apart(row.cells, track)
      } else {
        is_run(row.cells, track, strip, row.tier.index, left, right)
      }
  })
    and every at in 0..count {
      tracks[shown[at].index].flows or every cell, x in strip.starts[shown[at].index] {
        not (left <= x < right) or has_cell(rows, shown[at], cell, x - left)
      }
    }
}

// The first `count` shown tiers have their cells from left..right in order, and the rest have none.
pub spec fn has_indexes(
  rows: [Row],
  tracks: [Track],
  shown: [Tier],
  strip: Strip,
  left: Int,
  right: Int,
  count: Int,
) -> Bool {
  every at, tier in shown {
    first = count_before(strip.starts[tier.index], left)
    end = if at < count { count_before(strip.starts[tier.index], right) } else { first }
    tracks[tier.index].flows
      or (first <= end and indexes_in_rows(rows, tier) == range_list(first, end))
  }
}

pub proof fn a_cut_is_well_set(
  rows: [Row],
  tracks: [Track],
  shown: [Tier],
  strip: Strip,
  left: Int,
  right: Int,
) {
  require is_ready(strip, tracks, shown),
    is_cut(rows, tracks, shown, strip, left, right, shown.size)
  claim is_well_set(rows, tracks, shown) and has_sizes(rows, tracks, strip.sizes)

  prove every row in rows {
    not tracks[row.tier.index].flows or keeps_to_its_words(row, rows, tracks[row.tier.index])
  }

  prove every row in rows {
    not tracks[row.tier.index].flows or is_level(row, rows, tracks, shown)
  }

  prove every row in rows {
    tracks[row.tier.index].flows or is_level(row, rows, tracks, shown)
  } by {
    if not tracks[row.tier.index].flows {
      prove every cell in row.cells {
        every other in shown {
          every piece in 0..tracks[other.index].widths.size {
            not starts_at(tracks, row.tier.index, cell.index, other.index, piece)
              or strip.starts[other.index][piece] == strip.starts[row.tier.index][cell.index]
          }
        }
      } by {
        same_start(tracks, strip, row.tier.index, cell.index, other.index, piece)
      }
    }
  }
}

proof fn same_start(tracks: [Track], strip: Strip, tier: Int, cell: Int, other: Int, piece: Int) {
  require is_sound(tracks), strip.sizes.size == tracks.size, strip.starts.size == tracks.size
  require is_placed(tracks, strip.sizes, strip.starts, strip.end)
  require 0 <= tier < tracks.size, 0 <= cell < tracks[tier].widths.size
  require 0 <= other < tracks.size, 0 <= piece < tracks[other].widths.size
  claim if starts_at(tracks, tier, cell, other, piece) {
    strip.starts[other][piece] == strip.starts[tier][cell]
  }

  decreases tier

  if tier > 0 and tracks[tier].groups.first_where(group => group.first == cell) is some(group) {
    same_start(tracks, strip, tracks[tier].parent, group.from, other, piece)
  }
}
