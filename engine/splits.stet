// Finds the boundaries inside a word that all its shown tiers share.

part extent_rules

import ./explaining_rules { ends_a_word, has_a_group, is_cell, origin, starts_at_its_origin }
import ./layout { Tier }
import ./reading_rules { is_laid_out }
import ./splitting_rules as rules
import ./strip { Strip }
import ./track { Track, is_sound }

// A boundary, named by the cell that starts there: a word, or a part that isn't its piece's first.
data Edge { tier: Int, cell: Int }

// The length of the strip that a shown cell explains. Cells with the same `left` but different
// makers are level only because their widths happen to add up.
data Extent { left: Int, right: Int, maker: Int }

// Returns, in order, the places inside a word where a shown cell starts and no tier would be cut in
// the middle of a cell. Cells that cover the whole word don't count, as the word's own doesn't.
pub fn shared_boundaries(tracks: [Track], shown: [Tier], strip: Strip, word: Int) -> List<Int> {
  proved require is_laid_out(strip, tracks) and is_cell(tracks, 0, word)
  proved require every tier in shown { tier.index < tracks.size }
  claim every at, x in result {
    strip.edge(word) < x < strip.edge(word + 1) and (at == 0 or result[at - 1] < x)
  }

  claim every x: Int {
    result.has(x) == rules.is_shared(tracks, shown, strip, word, x)
  }

  var extents = shown.flat_map(tier => dividing_cells(tracks, strip, tier.index, word))
  prove are_all_dividing(extents, tracks, shown, strip, word)
  extents.sort_by_int(extent => extent.left)
  prove are_all_dividing(extents, tracks, shown, strip, word)
  prove every x: Int {
    (strip.edge(word) < x and is_clear(extents, x))
      == rules.is_shared(tracks, shown, strip, word, x)
  } by {
    clear_is_shared(extents, tracks, shown, strip, word, x)
  }

  clear_starts(extents, strip.word_edge(word))
}

// Returns, in order, the places past `after` where extents of one maker start and none is cut.
fn clear_starts(extents: [Extent], after: Int) -> List<Int> {
  proved require after >= 0 and is_sorted(extents)
  claim every at in 1..result.size { result[at - 1] < result[at] }
  claim every x: Int { result.has(x) == (after < x and is_clear(extents, x)) }

  spec levels = extents.chunks_by(extent => extent.left)
  proof levels_rise(extents)

  var boundaries = List<Int>(), covered_to = 0
  for at, level in extents.chunks_by(extent => extent.left) {
    invariant every next in 1..boundaries.size { boundaries[next - 1] < boundaries[next] }
    invariant every x in boundaries { is_before(x, levels, at) }
    invariant every x: Int {
      boundaries.has(x) == (after < x and is_before(x, levels, at) and is_clear(extents, x))
    }

    invariant every extent in extents {
      not is_before(extent.left, levels, at) or extent.right <= covered_to
    }

    invariant covered_to == 0 or any extent in extents {
      is_before(extent.left, levels, at) and extent.right == covered_to
    }

    left = level[0].left
    prove is_level_at(level, extents, left)
    prove every extent in extents {
      is_before(extent.left, levels, at + 1) == (extent.left <= left)
    }

    is_shared = covered_to <= left and level.all(extent => extent.maker == level[0].maker)
    prove left <= after or is_shared == is_clear(extents, left)
    if is_shared and left > after { boundaries.push(left) }
    spec before = covered_to
    for done, extent in level {
      invariant before <= covered_to
        and every earlier in level[..done] { earlier.right <= covered_to }
      invariant covered_to == before or any earlier in level { earlier.right == covered_to }

      covered_to = max(covered_to, extent.right)
    }
  }

  boundaries
}

// Returns a tier's cells that explain some of a word but not all of it.
fn dividing_cells(tracks: [Track], strip: Strip, tier: Int, word: Int) -> List<Extent> {
  proved require is_laid_out(strip, tracks) and 0 <= tier < tracks.size and is_cell(tracks, 0, word)
  claim are_dividing(result, tracks, strip, tier, word, tracks[tier].widths.size)

  (word_left, word_right) = (strip.word_edge(word), strip.word_edge(word + 1))
  (from, to) = strip.cells_between(tier, word_left, word_right)
  var extents = List<Extent>()
  prove every cell in 0..from - 1 { not rules.divides(tracks, strip, tier, cell, word) } by {
    rules.ends_before_the_next(tracks, strip, tier, cell)
  }

  // The cell before those that start in the word may be a span that ends in it.
  for cell in max(0, from - 1)..to {
    invariant are_dividing(extents, tracks, strip, tier, word, cell)

    proof rules.has_its_origins_maker(tracks, strip, tier, cell)
    (opening, closing) = (left_edge(tracks, tier, cell), right_edge(tracks, tier, cell))
    (left, right) = (strip.starts[tier][cell], position(strip, closing))
    has_start = left < word_left or opening.tier == 0
    has_end = right > word_right or closing.tier == 0
    if right > word_left and not (has_start and has_end) {
      extents.push(Extent { left, right, maker: maker_of(tracks, strip, opening) })
    }
  }

  extents
}

// Returns the coarsest tier that has a boundary at an edge. That's the edge's own tier, unless the
// parts before it are hidden and empty, so that it falls where their piece starts.
fn maker_of(tracks: [Track], strip: Strip, start: Edge) -> Int {
  proved require is_laid_out(strip, tracks) and is_cell(tracks, start.tier, start.cell)
  claim result == rules.maker(tracks, strip, start.tier, start.cell)

  var edge = start
  while edge.tier > 0 {
    invariant rules.maker(tracks, strip, edge.tier, edge.cell)
      == rules.maker(tracks, strip, start.tier, start.cell)

    proof has_a_group(tracks, edge.tier, edge.cell)
    track = tracks[edge.tier]
    piece = track.group_of(edge.cell).from
    outer = left_edge(tracks, track.parent, piece)
    proof starts_at_its_origin(tracks, strip, track.parent, piece)
    proof rules.has_its_origins_maker(tracks, strip, track.parent, piece)
    if position(strip, outer) < position(strip, edge) { break }
    edge = outer
  }

  edge.tier
}

fn left_edge(tracks: [Track], tier: Int, cell: Int) -> Edge {
  proved require is_sound(tracks) and is_cell(tracks, tier, cell)
  claim result.tier == origin(tracks, tier, cell).tier
    and result.cell == origin(tracks, tier, cell).cell
  claim is_cell(tracks, result.tier, result.cell)

  var edge = Edge { tier, cell }
  while edge.tier > 0 {
    invariant origin(tracks, edge.tier, edge.cell) == origin(tracks, tier, cell)

    proof has_a_group(tracks, edge.tier, edge.cell)
    track = tracks[edge.tier]
    group = track.group_of(edge.cell)
    if edge.cell > group.first { break }
    edge = Edge { tier: track.parent, cell: group.from }
  }

  edge
}

// A group's last cell ends where its last piece does, and any other where the next cell starts.
fn right_edge(tracks: [Track], tier: Int, cell: Int) -> Edge {
  proved require is_sound(tracks) and is_cell(tracks, tier, cell)
  claim (result.tier == 0) == ends_a_word(tracks, tier, cell)
  claim every strip: Strip {
    rules.right_of(tracks, strip, tier, cell)
      == if result.tier == 0 {
        strip.edge(result.cell)
      } else {
        rules.left_of(strip, result.tier, result.cell)
      }
  }

  var edge = Edge { tier, cell: cell + 1 }
  while edge.tier > 0 {
    invariant ends_a_word(tracks, edge.tier, edge.cell - 1) == ends_a_word(tracks, tier, cell)
    invariant every strip: Strip {
      rules.right_of(tracks, strip, edge.tier, edge.cell - 1)
        == rules.right_of(tracks, strip, tier, cell)
    }

    proof has_a_group(tracks, edge.tier, edge.cell - 1)
    track = tracks[edge.tier]
    group = track.group_of(edge.cell - 1)
    if edge.cell < group.end { break }
    edge = Edge { tier: track.parent, cell: group.to }
  }

  edge
}

fn position(strip: Strip, edge: Edge) -> Int {
  if edge.tier == 0 { strip.word_edge(edge.cell) } else { strip.starts[edge.tier][edge.cell] }
}
