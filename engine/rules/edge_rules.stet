// Says why the cells that are nearest to a place decide whether it's shared. This is only for
// proofs.

part of splits

// The edge is where a cell's origin starts.
spec fn opens(edge: Edge, tracks: [Track], tier: Int, cell: Int) -> Bool {
  piece = origin(tracks, tier, cell)
  edge.tier == piece.tier and edge.cell == piece.cell and is_cell(tracks, piece.tier, piece.cell)
}

// The edge is where a cell's terminus ends.
spec fn closes(edge: Edge, tracks: [Track], tier: Int, cell: Int) -> Bool {
  piece = terminus(tracks, tier, cell)
  edge.tier == piece.tier
    and edge.cell == piece.cell + 1
    and is_cell(tracks, piece.tier, piece.cell)
}

spec fn starts_a_cell(tracks: [Track], tiers: [Tier], strip: Strip, x: Int) -> Bool {
  any tier in tiers {
    any cell in 0..count_of(tracks, tier) { left_of(strip, tier.index, cell) == x }
  }
}

// Returns a tier's first cell that doesn't start before `x`, or its size if it has none.
spec fn first_from(strip: Strip, tier: Int, x: Int) -> Int {
  starts = strip.starts.get(tier) else return 0
  count_before(starts, x)
}

spec fn starts_within(tracks: [Track], strip: Strip, tier: Int, cell: Int, word: Int) -> Bool {
  is_cell(tracks, tier, cell) and left_of(strip, tier, cell) < strip.edge(word + 1)
}

// The edges are where the first cells of `tiers` start, from `x` to the end of the word.
spec fn are_openings(
  edges: [Edge],
  tracks: [Track],
  tiers: [Tier],
  strip: Strip,
  word: Int,
  x: Int,
) -> Bool {
  (every edge in edges {
    any tier in tiers {
      next = first_from(strip, tier.index, x)
      starts_within(tracks, strip, tier.index, next, word) and opens(edge, tracks, tier.index, next)
    }
  })
    and every tier in tiers {
      next = first_from(strip, tier.index, x)
      not starts_within(tracks, strip, tier.index, next, word)
        or any edge in edges { opens(edge, tracks, tier.index, next) }
    }
}

// What `is_shared` asks of every cell holds of each tier's nearest, on either side of `x`.
spec fn is_clear_nearby(tracks: [Track], tiers: [Tier], strip: Strip, word: Int, x: Int) -> Bool {
  every tier in tiers {
    cell = first_from(strip, tier.index, x) - 1
    not (cell >= 0 and divides(tracks, strip, tier.index, cell, word))
      or (right_of(tracks, strip, tier.index, cell) <= x
        and precedes_the_next(tracks, tier.index, cell, tiers, strip, word, x))
  }
}

spec fn precedes_the_next(
  tracks: [Track],
  tier: Int,
  cell: Int,
  others: [Tier],
  strip: Strip,
  word: Int,
  x: Int,
) -> Bool {
  every other in others {
    next = first_from(strip, other.index, x)
    not starts_within(tracks, strip, other.index, next, word)
      or comes_before(tracks, tier, cell, other.index, next)
  }
}

proof fn edges_stand_for_cells(
  closing: Edge,
  openings: [Edge],
  tracks: [Track],
  tier: Int,
  others: [Tier],
  strip: Strip,
  word: Int,
  x: Int,
) {
  spec cell = first_from(strip, tier, x) - 1

  require is_sound(tracks), is_cell(tracks, tier, cell), closes(closing, tracks, tier, cell)
  require are_openings(openings, tracks, others, strip, word, x)

  claim every opening in openings { is_cell(tracks, opening.tier, opening.cell) }
  claim precedes_the_next(tracks, tier, cell, others, strip, word, x) == every opening in openings {
    comes_before(tracks, closing.tier, closing.cell - 1, opening.tier, opening.cell)
  }

  prove every other in others {
    next = first_from(strip, other.index, x)
    first = origin(tracks, other.index, next)
    not is_cell(tracks, other.index, next)
      or comes_before(tracks, tier, cell, other.index, next)
        == comes_before(tracks, closing.tier, closing.cell - 1, first.tier, first.cell)
  } by {
    next = first_from(strip, other.index, x)
    if is_cell(tracks, other.index, next) {
      is_ordered_as_its_ends(tracks, tier, cell, other.index, next)
    }
  }
}

proof fn the_nearest_cells_decide(tracks: [Track], tiers: [Tier], strip: Strip, word: Int, x: Int) {
  require is_laid_out(strip, tracks), is_cell(tracks, 0, word)
  require every tier in tiers { tier.index < tracks.size }
  claim is_shared(tracks, tiers, strip, word, x)
    == (strip.edge(word) < x < strip.edge(word + 1)
      and starts_a_cell(tracks, tiers, strip, x)
      and is_clear_nearby(tracks, tiers, strip, word, x))

  prove every tier in tiers {
    next = first_from(strip, tier.index, x)
    0 <= next <= count_of(tracks, tier) and every cell in 0..count_of(tracks, tier) {
      (cell < next) == (left_of(strip, tier.index, cell) < x)
    }
  } by {
    cells_fall_either_side(tracks, strip, tier.index, x)
  }

  if x < strip.edge(word + 1) and is_clear_nearby(tracks, tiers, strip, word, x) {
    prove every tier in tiers {
      every cell in 0..first_from(strip, tier.index, x) {
        not divides(tracks, strip, tier.index, cell, word)
          or (right_of(tracks, strip, tier.index, cell) <= x and every other in tiers {
            every later in first_from(strip, other.index, x)..count_of(tracks, other) {
              left_of(strip, other.index, later) >= strip.edge(word + 1)
                or comes_before(tracks, tier.index, cell, other.index, later)
            }
          })
      }
    } by {
      if divides(tracks, strip, tier.index, cell, word) {
        last = first_from(strip, tier.index, x) - 1
        ends_before_the_next(tracks, strip, tier.index, cell)
        divides_where_it_starts(tracks, strip, tier.index, last, word)
        prove divides(tracks, strip, tier.index, last, word)
        prove every other in tiers {
          every later in first_from(strip, other.index, x)..count_of(tracks, other) {
            left_of(strip, other.index, later) >= strip.edge(word + 1)
              or comes_before(tracks, tier.index, cell, other.index, later)
          }
        } by {
          next = first_from(strip, other.index, x)
          others_keep_their_order(tracks, tier.index, cell, last, other.index, next, later)
        }
      }
    }
  }
}

proof fn cells_fall_either_side(tracks: [Track], strip: Strip, tier: Int, x: Int) {
  require is_laid_out(strip, tracks), 0 <= tier < tracks.size

  spec next = first_from(strip, tier, x)
  claim 0 <= next <= strip.starts[tier].size
  claim every cell, start in strip.starts[tier] { (cell < next) == (start < x) }
}
