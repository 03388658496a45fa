// Finds the places where the strip may be cut.

import ./strip { Strip }
import ./track { Track }

// A length of the strip that's never cut. It runs from `start` to the next block. `reach` is the
// farthest right edge of the cells that start in it.
pub data Block { start: Int, reach: Int }

// Returns the strip's blocks in order.
pub fn find_blocks(tracks: [Track], strip: Strip) -> List<Block> {
  List.filled_by(tracks[0].widths.size, word => {
    start = strip.starts[0][word]
    Block { start, reach: start + tracks[0].widths[word] }
  })
}
