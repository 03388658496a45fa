// Lays every tier out on one endless line, the strip. Wrapping only cuts the strip into lengths, so
// what's level here stays level.

import ./columns { column_sizes }
import ./rules/placing_rules {
  count_before, group_start, groups_are_level, groups_fit, has_room, is_end_to_end, is_packed,
  is_placed, is_spaced, is_tight, packed_cells_nest,
}
import ./rules/sizing_rules { total }
import ./track { Track, is_sound }

// Both lists are indexed by tier, and then by cell. A column's size includes the gap after it.
pub data Strip { sizes: List<List<Int>>, starts: List<List<Int>>, end: Int }

// `in_columns` says which tiers are shown in columns, which a translation never is.
pub fn Strip.new(tracks: [Track], in_columns: [Bool]) -> Strip {
  proved require is_sound(tracks) and in_columns.size == tracks.size

  claim result.sizes == column_sizes(tracks, in_columns)
  claim result.starts.size == tracks.size and result.has_ordered_words()
  claim is_placed(tracks, result.sizes, result.starts, result.end)
  claim is_tight(tracks, result.sizes, result.starts, result.end)

  sizes = column_sizes(tracks, in_columns)
  (word_starts, end) = end_to_end(sizes[0])
  var starts: List<List<Int>> = [word_starts]
  for tier in 1..tracks.size {
    invariant starts.size == tier and is_placed(tracks, sizes, starts, end)
    invariant is_tight(tracks, sizes, starts, end)

    track = tracks[tier]
    proof groups_fit(
      starts[track.parent],
      sizes[track.parent],
      tracks[track.parent],
      track,
      sizes[tier],
      end,
    )
    starts.push(beneath(starts[track.parent], track, sizes[tier], proof_only(end)))
    proof packed_cells_nest(
      starts[tier],
      sizes[tier],
      starts[track.parent],
      sizes[track.parent],
      track,
      end,
    )
  }

  Strip { sizes, starts, end }
}

// Returns where a word starts, or for the index after the last word, where the strip ends.
pub fn Strip.word_edge(self, word: Int) -> Int {
  claim result == @edge(word)

  if word == @starts[0].size { @end } else { @starts[0][word] }
}

pub spec fn Strip.edge(self, word: Int) -> Int { @starts.first()?.get(word) else @end }

// Each word starts at a place of its own.
pub spec fn Strip.has_ordered_words(self) -> Bool {
  @starts.size > 0 and every word, x in @starts[0] {
    0 <= x < @end and every earlier in 0..word { @starts[0][earlier] < x }
  }
}

// Returns how many of a tier's cells start before `x`.
pub fn Strip.cells_before(self, tier: Int, x: Int) -> Int {
  claim 0 <= tier < @starts.size and 0 <= result <= @starts[tier].size
  claim if tier < @sizes.size and is_spaced(@starts[tier], @sizes[tier], @end) {
    result == count_before(@starts[tier], x)
      and every cell, start in @starts[tier] { (cell < result) == (start < x) }
  }

  @starts[tier].partition_point(start => start < x)
}

// Returns the range of a tier's cells that start in left..right.
pub fn Strip.cells_between(self, tier: Int, left: Int, right: Int) -> (Int, Int) {
  (@cells_before(tier, left), @cells_before(tier, right))
}

// Returns where each column starts, and where the last one ends.
fn end_to_end(sizes: [Int]) -> (List<Int>, Int) {
  proved require every size in sizes { size >= 0 }
  claim result.0.size == sizes.size and is_spaced(result.0, sizes, result.1)
  claim is_end_to_end(result.0, sizes, result.1)

  var starts = List<Int>(), x = 0
  for size in sizes {
    starts.push(x)
    x += size
  }

  (starts, x)
}

// Starts each group level with its first piece, and packs its cells to the left.
fn beneath(piece_starts: [Int], track: Track, sizes: [Int], end: ProofOnly<Int>) -> List<Int> {
  proved require track.is_grouped(piece_starts.size) and sizes.size == track.widths.size
  proved require every size in sizes { size >= 0 }
  proved require has_room(piece_starts, track, sizes, end)

  claim result.size == sizes.size and is_spaced(result, sizes, end)
  claim groups_are_level(result, piece_starts, track, track.groups.size)
  claim is_packed(result, piece_starts, track, sizes, track.groups.size)

  var starts = List<Int>()
  for at, group in track.groups {
    invariant starts.size == track.cells_before(at)
    invariant is_spaced(starts, sizes, group_start(piece_starts, track, at, end))
    invariant is_packed(starts, piece_starts, track, sizes, at)

    var x = piece_starts[group.from]
    for cell in group.first..group.end {
      invariant starts.size == cell and x >= 0 and is_spaced(starts, sizes, x)
      invariant x == piece_starts[group.from] + total(sizes, group.first, cell)

      // The group's cells so far are packed to the left.
      invariant every earlier in group.first..cell {
        starts[earlier] == piece_starts[group.from] + total(sizes, group.first, earlier)
      }

      starts.push(x)
      x += sizes[cell]
    }
  }

  starts
}
