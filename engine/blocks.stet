// Finds the places where the strip may be cut.

import ./layout { Tier }
import ./strip { Strip }
import ./track { Length, Track }

// A length of the strip that's never cut. It runs from `start` to the next block. `reach` is the
// farthest right edge of the cells that start in it.
pub data Block { start: Int, reach: Int }

// Returns the strip's blocks in order.
pub fn find_blocks(tracks: [Track], shown: [Tier], strip: Strip) -> List<Block> {
  var blocks = strip.starts[0].map(start => Block { start, reach: start })
  for tier in shown {
    stretch(edit blocks, strip.starts[tier.index], tracks[tier.index].widths)
  }

  blocks
}

// Extends each block's reach over the cells that start in it. No cell starts before the first.
fn stretch(edit blocks: [Block], starts: [Int], widths: [Length]) {
  var at = 0
  for cell, start in starts {
    while at + 1 < blocks.size and blocks[at + 1].start <= start { at += 1 }
    blocks[at].reach = max(blocks[at].reach, start + widths[cell])
  }
}
