// Finds the boundaries inside a word that all its shown tiers share.

import ./layout { Tier }
import ./reading_rules { is_laid_out }
import ./strip { Strip }
import ./track { Track }

// A boundary, named by the cell that starts there: a word, or a part that isn't its piece's first.
data Edge { tier: Int, cell: Int }

// The length of the strip that a shown cell explains. Cells with the same `left` but different
// makers are level only because their widths happen to add up.
data Extent { left: Int, right: Int, maker: Int }

// Returns, in order, the places inside a word where a shown cell starts and no tier would be cut in
// the middle of a cell. Cells that cover the whole word don't count, as the word's own doesn't.
pub fn shared_boundaries(tracks: [Track], shown: [Tier], strip: Strip, word: Int) -> List<Int> {
  proved require is_laid_out(strip, tracks)
  claim every at, x in result {
    strip.edge(word) < x < strip.edge(word + 1) and (at == 0 or result[at - 1] < x)
  }

  var extents = shown.flat_map(tier => dividing_cells(tracks, strip, tier.index, word))
  extents.sort_by_int(extent => extent.left)
  spec levels = extents.chunks_by(extent => extent.left)
  proof levels_rise(extents, strip.edge(word + 1))

  var boundaries = List<Int>(), covered_to = 0
  for at, level in extents.chunks_by(extent => extent.left) {
    invariant every x in boundaries { at > 0 and x <= levels[at - 1][0].left }

    left = level[0].left
    is_shared = covered_to <= left and level.all(extent => extent.maker == level[0].maker)
    if is_shared and left > strip.word_edge(word) { boundaries.push(left) }
    for extent in level { covered_to = max(covered_to, extent.right) }
  }

  boundaries
}

// Each run of level extents starts to the right of the one before.
proof fn levels_rise(extents: [Extent], end: Int) {
  require every extent in extents { extent.left < end }
  require every at in 1..extents.size { extents[at - 1].left <= extents[at].left }

  spec levels = extents.chunks_by(extent => extent.left)
  claim every level in levels { level.size > 0 and level[0].left < end }
  claim every at in 1..levels.size { levels[at - 1][0].left < levels[at][0].left }
  claim levels.size == 0 or (extents.size > 0 and levels[0][0] == extents[0])

  decreases extents.size

  if extents.size > 0 { levels_rise(extents[levels[0].size..], end) }
}

// Returns a tier's cells that explain some of a word but not all of it.
fn dividing_cells(tracks: [Track], strip: Strip, tier: Int, word: Int) -> List<Extent> {
  proved require is_laid_out(strip, tracks)
  claim every extent in result { extent.left < strip.edge(word + 1) }

  (word_left, word_right) = (strip.word_edge(word), strip.word_edge(word + 1))
  (from, to) = strip.cells_between(tier, word_left, word_right)
  var extents = List<Extent>()

  // The cell before those that start in the word may be a span that ends in it.
  for cell in max(0, from - 1)..to {
    (opening, closing) = (left_edge(tracks, tier, cell), right_edge(tracks, tier, cell))
    (left, right) = (strip.starts[tier][cell], position(strip, closing))
    has_start = left < word_left or opening.tier == 0
    has_end = right > word_right or closing.tier == 0
    if right > word_left and not (has_start and has_end) {
      extents.push(Extent { left, right, maker: maker_of(tracks, strip, opening) })
    }
  }

  extents
}

// Returns the coarsest tier that has a boundary at an edge. That's the edge's own tier, unless the
// parts before it are hidden and empty, so that it falls where their piece starts.
fn maker_of(tracks: [Track], strip: Strip, start: Edge) -> Int {
  var edge = start
  while edge.tier > 0 {
    track = tracks[edge.tier]
    outer = left_edge(tracks, track.parent, track.group_of(edge.cell).from)
    if position(strip, outer) < position(strip, edge) { break }
    edge = outer
  }

  edge.tier
}

fn left_edge(tracks: [Track], tier: Int, cell: Int) -> Edge {
  var edge = Edge { tier, cell }
  while edge.tier > 0 {
    track = tracks[edge.tier]
    group = track.group_of(edge.cell)
    if edge.cell > group.first { break }
    edge = Edge { tier: track.parent, cell: group.from }
  }

  edge
}

// A group's last cell ends where its last piece does, and any other where the next cell starts.
fn right_edge(tracks: [Track], tier: Int, cell: Int) -> Edge {
  var edge = Edge { tier, cell: cell + 1 }
  while edge.tier > 0 {
    track = tracks[edge.tier]
    group = track.group_of(edge.cell - 1)
    if edge.cell < group.end { break }
    edge = Edge { tier: track.parent, cell: group.to }
  }

  edge
}

fn position(strip: Strip, edge: Edge) -> Int {
  if edge.tier == 0 { strip.word_edge(edge.cell) } else { strip.starts[edge.tier][edge.cell] }
}
