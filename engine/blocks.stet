// Finds the places where the strip may be cut.

import ./layout { Tier }
import ./splits { shared_boundaries }
import ./strip { Strip }
import ./track { Length, Track }

// A length of the strip that's never cut. It runs from `start` to the next block. `reach` is the
// farthest right edge of the cells that start in it.
pub data Block { start: Int, reach: Int }

// Returns the strip's blocks in order. Each is a word, or some parts of one that's too wide.
pub fn find_blocks(tracks: [Track], shown: [Tier], strip: Strip, width: Length) -> List<Block> {
  aligned = shown.filter(tier => not tracks[tier.index].flows)
  var whole_words = measured(tracks, aligned, strip, strip.starts[0], strip.end)
  for tier in shown {
    track = tracks[tier.index]
    if not track.flows { continue }

    // Only a passage's first cell has to be on the same line as its first word.
    for passage in track.groups {
      edit whole = whole_words[passage.from]
      whole.reach = max(whole.reach, whole.start + track.widths[passage.first])
    }
  }

  var blocks = List<Block>()
  for word, whole in whole_words {
    // A split word's first block keeps the reach of the whole word, and so begins a line.
    blocks.push(whole)
    if whole.reach - whole.start > width {
      boundaries = shared_boundaries(tracks, aligned, strip, word)
      blocks.append(measured(tracks, aligned, strip, boundaries, strip.word_edge(word + 1)))
    }
  }

  blocks
}

// Returns a block for each of `starts`, which are in order. The last one runs to `end`.
fn measured(tracks: [Track], shown: [Tier], strip: Strip, starts: [Int], end: Int) -> List<Block> {
  var blocks = starts.map(start => Block { start, reach: start })
  if blocks.is_empty() { return blocks }

  for tier in shown {
    (from, to) = strip.cells_between(tier.index, starts[0], end)
    var at = 0
    for cell in from..to {
      x = strip.starts[tier.index][cell]
      while at + 1 < starts.size and starts[at + 1] <= x { at += 1 }
      blocks[at].reach = max(blocks[at].reach, x + tracks[tier.index].widths[cell])
    }
  }

  blocks
}
