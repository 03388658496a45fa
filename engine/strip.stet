// Lays every tier out on one endless line, the strip. Wrapping only cuts the strip into lengths, so
// what's level here stays level.

import ./columns { column_sizes }
import ./track { Group, Track, is_sound }

// Both lists are indexed by tier, and then by cell. A column's size includes the gap after it.
pub data Strip { sizes: List<List<Int>>, starts: List<List<Int>> }

pub fn Strip.new(tracks: [Track], is_shown: [Bool]) -> Strip {
  proved require is_sound(tracks) and is_shown.size == tracks.size

  sizes = column_sizes(tracks, is_shown)
  var starts = List<List<Int>>()
  for tier, track in tracks {
    starts.push(
      if tier == 0 {
        end_to_end(sizes[0])
      } else {
        beneath(starts[track.parent], track.groups, sizes[tier])
      }
    )
  }

  Strip { sizes, starts }
}

// Returns where a word starts, or for the index after the last word, where the strip ends.
pub fn Strip.word_edge(self, word: Int) -> Int {
  if word == 0 { 0 } else { @starts[0][word - 1] + @sizes[0][word - 1] }
}

pub fn Strip.end(self) -> Int { @word_edge(@starts[0].size) }

// Returns the range of a tier's cells that start in left..right.
pub fn Strip.cells_between(self, tier: Int, left: Int, right: Int) -> (Int, Int) {
  starts = @starts[tier]
  (starts.partition_point(x => x < left), starts.partition_point(x => x < right))
}

fn end_to_end(sizes: [Int]) -> List<Int> {
  var starts = List<Int>(), x = 0
  for size in sizes {
    starts.push(x)
    x += size
  }

  starts
}

// Starts each group level with its first piece, and packs its cells to the left.
fn beneath(piece_starts: [Int], groups: [Group], sizes: [Int]) -> List<Int> {
  var starts = List<Int>()
  for group in groups {
    var x = piece_starts[group.from]
    for cell in group.first..group.end {
      starts.push(x)
      x += sizes[cell]
    }
  }

  starts
}
