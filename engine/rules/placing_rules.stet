// Says what it is for cells to be well placed in the strip. This is only for proofs.

import ../track { Group, Track }
import ./sizing_rules { holds_group, holds_groups, need_of, own_room, total }

// In each tier that has starts so far, the columns are apart, and level with what they explain.
pub spec fn is_placed(tracks: [Track], sizes: [List<Int>], starts: [List<Int>], end: Int) -> Bool {
  every tier in 0..starts.size {
    track = tracks[tier]
    starts[tier].size == track.widths.size
      and is_spaced(starts[tier], sizes[tier], end)
      and (tier == 0
        or groups_are_level(starts[tier], starts[track.parent], track, track.groups.size))
  }
}

// The columns lie within 0..end, in order, and don't overlap.
pub spec fn is_spaced(starts: [Int], sizes: [Int], end: Int) -> Bool {
  starts.size <= sizes.size
    and (every cell, x in starts { 0 <= x <= x + sizes[cell] <= end })
    and every cell, x in starts {
      every earlier in 0..cell { starts[earlier] + sizes[earlier] <= x }
    }
}

// Each of a tier's first `count` groups starts where its first piece does.
pub spec fn groups_are_level(starts: [Int], piece_starts: [Int], track: Track, count: Int) -> Bool {
  every at in 0..count {
    group = track.groups[at]
    group.first < starts.size and piece_starts.get(group.from) == starts[group.first]
  }
}

// In each tier that has starts so far, the columns are packed to the left, and inside their
// pieces'. Given the sizes, that leaves only one place for each.
pub spec fn is_tight(tracks: [Track], sizes: [List<Int>], starts: [List<Int>], end: Int) -> Bool {
  opaque

  starts.size > 0 and is_end_to_end(starts[0], sizes[0], end) and every tier in 1..starts.size {
    track = tracks[tier]
    is_packed(starts[tier], starts[track.parent], track, sizes[tier], track.groups.size)
      and is_nested(starts[tier], sizes[tier], starts[track.parent], sizes[track.parent], track)
  }
}

pub spec fn is_end_to_end(starts: [Int], sizes: [Int], end: Int) -> Bool {
  end == total(sizes, 0, starts.size) and every cell, x in starts { x == total(sizes, 0, cell) }
}

// Each cell of the first `count` groups starts where the one before it in its group ends.
pub spec fn is_packed(
  starts: [Int],
  piece_starts: [Int],
  track: Track,
  sizes: [Int],
  count: Int,
) -> Bool {
  every at in 0..count {
    group = track.groups[at]
    group.end <= starts.size and every cell in group.first..group.end {
      starts[cell] == piece_starts[group.from] + total(sizes, group.first, cell)
    }
  }
}

// No cell's column goes past its last piece's.
pub spec fn is_nested(
  starts: [Int],
  sizes: [Int],
  piece_starts: [Int],
  piece_sizes: [Int],
  track: Track,
) -> Bool {
  every group in track.groups {
    every cell in group.first..group.end {
      starts[cell] + sizes[cell] <= piece_starts[group.to - 1] + piece_sizes[group.to - 1]
    }
  }
}

// Each group's cells together are no longer than its pieces.
pub spec fn fits_its_pieces(starts: [Int], sizes: [Int], track: Track, cell_sizes: [Int]) -> Bool {
  every group in track.groups {
    starts[group.from] + total(cell_sizes, group.first, group.end)
      <= starts[group.to - 1] + sizes[group.to - 1]
  }
}

pub proof fn packed_cells_nest(
  starts: [Int],
  sizes: [Int],
  piece_starts: [Int],
  piece_sizes: [Int],
  track: Track,
  end: Int,
) {
  require track.is_grouped(piece_starts.size), piece_sizes.size == piece_starts.size
  require starts.size == track.widths.size, is_spaced(starts, sizes, end)
  require is_packed(starts, piece_starts, track, sizes, track.groups.size)
  require fits_its_pieces(piece_starts, piece_sizes, track, sizes)
  claim is_nested(starts, sizes, piece_starts, piece_sizes, track)
}

pub spec fn count_before(starts: [Int], x: Int) -> Int { starts.count(start => start < x) }

// Each group ends before the next one starts.
pub spec fn has_room(piece_starts: [Int], track: Track, sizes: [Int], end: Int) -> Bool {
  every at, group in track.groups {
    x = piece_starts[group.from]
    x >= 0
      and x + total(sizes, group.first, group.end) <= group_start(piece_starts, track, at + 1, end)
  }
}

pub spec fn group_start(piece_starts: [Int], track: Track, at: Int, end: Int) -> Int {
  if at < track.groups.size { piece_starts[track.groups[at].from] } else { end }
}

pub proof fn groups_fit(
  starts: [Int],
  sizes: [Int],
  parent: Track,
  track: Track,
  cell_sizes: [Int],
  end: Int,
) {
  require starts.size == sizes.size, track.is_grouped(sizes.size), is_spaced(starts, sizes, end)
  require holds_groups(sizes, parent, track, cell_sizes, track.groups.size)
  claim has_room(starts, track, cell_sizes, end)
    and fits_its_pieces(starts, sizes, track, cell_sizes)

  prove every at in 0..track.groups.size {
    group = track.groups[at]
    starts[group.from] + total(cell_sizes, group.first, group.end)
      <= starts[group.to - 1] + sizes[group.to - 1]
  } by {
    group = track.groups[at]
    need = need_of(track, parent, group, cell_sizes)
    pieces_stretch(starts, sizes, end, group.from, group.to)
    if need > 0 {
      shares_add_up(sizes, parent, group, need, group.to)
      extras_add_up(
        max(0, need - own_room(parent, group.from, group.to)),
        group.to - group.from,
        group.to - group.from,
      )
    }
  }
}

// A run of columns is at least as long as their sizes together.
proof fn pieces_stretch(starts: [Int], sizes: [Int], end: Int, from: Int, to: Int) {
  require is_spaced(starts, sizes, end), 0 <= from < to <= starts.size
  claim 0 <= total(sizes, from, to) <= starts[to - 1] + sizes[to - 1] - starts[from]
  decreases to - from

  if from + 1 < to { pieces_stretch(starts, sizes, end, from, to - 1) }
}

proof fn shares_add_up(sizes: [Int], parent: Track, group: Group, need: Int, piece: Int) {
  require need > 0, group.from <= piece <= group.to <= sizes.size, group.from < group.to
  require holds_group(sizes, parent, group, need)
  claim total(sizes, group.from, piece)
    >= min(need, own_room(parent, group.from, piece)) + extras(
      max(0, need - own_room(parent, group.from, group.to)),
      group.to - group.from,
      piece - group.from,
    )
  decreases piece - group.from

  if piece > group.from { shares_add_up(sizes, parent, group, need, piece - 1) }
}

// The parts of an excess that the first `taken` of `count` pieces get.
spec fn extras(excess: Int, count: Int, taken: Int) -> Int {
  decreases max(0, taken)

  if taken <= 0 or count <= 0 {
    0
  } else {
    extras(excess, count, taken - 1) + (excess + taken - 1) / count
  }
}

// Every piece gets the quotient, and the last few get one more each for the remainder.
proof fn extras_add_up(excess: Int, count: Int, taken: Int) {
  require excess >= 0, count > 0, 0 <= taken <= count
  claim extras(excess, count, taken)
    == taken * (excess / count) + max(0, taken - count + excess % count)
  decreases taken

  if taken > 0 { extras_add_up(excess, count, taken - 1) }
}
