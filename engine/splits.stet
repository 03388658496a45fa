// Finds the boundaries inside a word that all its shown tiers share.

part rules/edge_rules

import ./layout { Tier }
import ./rules/explaining_rules { ends_a_word, has_a_group, is_cell, origin, terminus }
import ./rules/ordering_rules { comes_before, is_ordered_as_its_ends, others_keep_their_order }
import ./rules/placing_rules { count_before }
import ./rules/reading_rules { is_laid_out }
import ./rules/splitting_rules {
  count_of, divides, divides_where_it_starts, ends_before_the_next, is_shared, left_of, right_of,
}
import ./strip { Strip }
import ./track { Track, is_sound }

// A boundary, named by the cell that starts there: a word, or a part that isn't its piece's first.
data Edge { tier: Int, cell: Int }

// Returns, in order, the places inside a word where a shown cell starts and no tier would be cut in
// the middle of a cell. Cells that cover the whole word don't count, as the word's own doesn't.
// `column_tiers` are the shown tiers, less the translations.
pub fn shared_boundaries(
  tracks: [Track],
  column_tiers: [Tier],
  strip: Strip,
  word: Int,
) -> List<Int> {
  proved require is_laid_out(strip, tracks) and is_cell(tracks, 0, word)
  proved require every tier in column_tiers { tier.index < tracks.size }
  claim every at, x in result {
    strip.edge(word) < x < strip.edge(word + 1) and (at == 0 or result[at - 1] < x)
  }

  claim every x: Int {
    result.has(x) == is_shared(tracks, column_tiers, strip, word, x)
  }

  starts =
    starts_between(tracks, column_tiers, strip, strip.word_edge(word), strip.word_edge(word + 1))
  prove every x: Int {
    (starts.has(x) and is_clear_nearby(tracks, column_tiers, strip, word, x))
      == is_shared(tracks, column_tiers, strip, word, x)
  } by {
    the_nearest_cells_decide(tracks, column_tiers, strip, word, x)
  }

  starts.filter(x => is_clear(tracks, column_tiers, strip, word, x))
}

// Returns, in order, the places strictly between `left` and `right` where a shown cell starts.
fn starts_between(
  tracks: [Track],
  column_tiers: [Tier],
  strip: Strip,
  left: Int,
  right: Int,
) -> List<Int> {
  proved require is_laid_out(strip, tracks)
    and every tier in column_tiers { tier.index < tracks.size }
  claim every at, x in result {
    every earlier in 0..at { result[earlier] < x }
  }

  claim every x: Int {
    result.has(x) == (left < x < right and starts_a_cell(tracks, column_tiers, strip, x))
  }

  var starts = List<Int>()
  for done, tier in column_tiers {
    invariant every x: Int {
      starts.has(x) == (left < x < right and starts_a_cell(tracks, column_tiers[..done], strip, x))
    }

    (from, to) = strip.cells_between(tier.index, left + 1, right)
    starts.extend(strip.starts[tier.index][from..to])
  }

  starts.sort_by_int(x => x)
  starts.dedup()
  starts
}

// Whether all that divides a word before `x` is known to end by the time that the rest starts. Each
// tier is in order, so it's enough to compare the cells that are nearest to `x`.
fn is_clear(tracks: [Track], column_tiers: [Tier], strip: Strip, word: Int, x: Int) -> Bool {
  proved require is_laid_out(strip, tracks) and is_cell(tracks, 0, word)
  proved require every tier in column_tiers { tier.index < tracks.size }
  proved require x < strip.edge(word + 1)
  claim result == is_clear_nearby(tracks, column_tiers, strip, word, x)

  var openings = List<Edge>()
  for tier in column_tiers {
    if opening_from(tracks, strip, tier.index, word, x) is some(opening) { openings.push(opening) }
  }

  for tier in column_tiers {
    closing = closing_before(tracks, strip, tier.index, word, x) else continue
    proof edges_stand_for_cells(closing, openings, tracks, tier.index, column_tiers, strip, word, x)
    if position(strip, closing) > x { return false }
    if not openings.all(opening => is_no_later(tracks, closing, opening)) { return false }
  }

  true
}

// Returns where a tier's first cell from `x` on starts, if that's in the word.
fn opening_from(tracks: [Track], strip: Strip, tier: Int, word: Int, x: Int) -> Edge? {
  proved require is_laid_out(strip, tracks) and 0 <= tier < tracks.size and is_cell(tracks, 0, word)

  spec next = first_from(strip, tier, x)
  claim (result is not none) == starts_within(tracks, strip, tier, next, word)
  claim if result is some(edge) { opens(edge, tracks, tier, next) }

  cell = strip.cells_before(tier, x)
  left = try strip.starts[tier].get(cell)
  if left < strip.word_edge(word + 1) { left_edge(tracks, tier, cell) } else { none }
}

// Returns where the last of a tier's cells to start before `x` ends, if it explains some of the
// word but not all of it. It may be a span that comes in from an earlier word.
fn closing_before(tracks: [Track], strip: Strip, tier: Int, word: Int, x: Int) -> Edge? {
  proved require is_laid_out(strip, tracks) and 0 <= tier < tracks.size and is_cell(tracks, 0, word)
  proved require x < strip.edge(word + 1)

  spec last = first_from(strip, tier, x) - 1
  claim (result is not none) == (last >= 0 and divides(tracks, strip, tier, last, word))
  claim if result is some(edge) {
    closes(edge, tracks, tier, last)
      and position(strip, edge) == right_of(tracks, strip, tier, last)
  }

  cell = strip.cells_before(tier, x) - 1
  left = try strip.starts[tier].get(cell)
  (word_left, word_right) = (strip.word_edge(word), strip.word_edge(word + 1))
  closing = right_edge(tracks, tier, cell)
  right = position(strip, closing)
  has_start = left < word_left or left_edge(tracks, tier, cell).tier == 0
  has_end = right > word_right or closing.tier == 0
  if right > word_left and not (has_start and has_end) { closing } else { none }
}

// Whether one edge is known to be no later than another. Separate subdivisions of a piece have no
// order, so until both are in one tier, each moves outward to the edge of its piece.
fn is_no_later(tracks: [Track], closing: Edge, opening: Edge) -> Bool {
  proved require is_sound(tracks)
  proved require is_cell(tracks, closing.tier, closing.cell - 1)
    and is_cell(tracks, opening.tier, opening.cell)
  claim result == comes_before(tracks, closing.tier, closing.cell - 1, opening.tier, opening.cell)

  var early = closing, late = opening
  while early.tier != late.tier {
    invariant is_cell(tracks, early.tier, early.cell - 1) and is_cell(tracks, late.tier, late.cell)
    invariant comes_before(tracks, early.tier, early.cell - 1, late.tier, late.cell)
      == comes_before(tracks, closing.tier, closing.cell - 1, opening.tier, opening.cell)
    decreases early.tier + late.tier

    proof has_a_group(tracks, early.tier, early.cell - 1)
    if early.tier > late.tier {
      track = tracks[early.tier]
      early = Edge { tier: track.parent, cell: track.group_of(early.cell - 1).to }
    } else {
      track = tracks[late.tier]
      late = Edge { tier: track.parent, cell: track.group_of(late.cell).from }
    }
  }

  early.cell <= late.cell
}

fn left_edge(tracks: [Track], tier: Int, cell: Int) -> Edge {
  proved require is_sound(tracks) and is_cell(tracks, tier, cell)
  claim opens(result, tracks, tier, cell)

  var edge = Edge { tier, cell }
  while edge.tier > 0 {
    invariant origin(tracks, edge.tier, edge.cell) == origin(tracks, tier, cell)

    proof has_a_group(tracks, edge.tier, edge.cell)
    track = tracks[edge.tier]
    group = track.group_of(edge.cell)
    if edge.cell > group.first { break }
    edge = Edge { tier: track.parent, cell: group.from }
  }

  edge
}

// A group's last cell ends where its last piece does, and any other where the next cell starts.
fn right_edge(tracks: [Track], tier: Int, cell: Int) -> Edge {
  proved require is_sound(tracks) and is_cell(tracks, tier, cell)
  claim closes(result, tracks, tier, cell) and (result.tier == 0) == ends_a_word(tracks, tier, cell)
  claim every strip: Strip {
    right_of(tracks, strip, tier, cell)
      == if result.tier == 0 {
        strip.edge(result.cell)
      } else {
        left_of(strip, result.tier, result.cell)
      }
  }

  var edge = Edge { tier, cell: cell + 1 }
  while edge.tier > 0 {
    invariant terminus(tracks, edge.tier, edge.cell - 1) == terminus(tracks, tier, cell)
    invariant ends_a_word(tracks, edge.tier, edge.cell - 1) == ends_a_word(tracks, tier, cell)
    invariant every strip: Strip {
      right_of(tracks, strip, edge.tier, edge.cell - 1) == right_of(tracks, strip, tier, cell)
    }

    proof has_a_group(tracks, edge.tier, edge.cell - 1)
    track = tracks[edge.tier]
    group = track.group_of(edge.cell - 1)
    if edge.cell < group.end { break }
    edge = Edge { tier: track.parent, cell: group.to }
  }

  edge
}

fn position(strip: Strip, edge: Edge) -> Int {
  if edge.tier == 0 { strip.word_edge(edge.cell) } else { strip.starts[edge.tier][edge.cell] }
}
