// Says which boundaries inside a word its tiers share. This is only for proofs.

import ../layout { Tier }
import ../strip { Strip }
import ../track { Track }
import ./explaining_rules {
  ends_a_word, group_at, is_cell, origin, sits_in_its_group, starts_at_its_origin,
}
import ./ordering_rules { comes_before }
import ./reading_rules { is_laid_out }

// Whether `tiers` share a boundary at `x`, inside a word. Some of their cells start there. Any that
// starts earlier and divides the word ends by then, and comes before all the rest of the word.
pub spec fn is_shared(tracks: [Track], tiers: [Tier], strip: Strip, word: Int, x: Int) -> Bool {
  opaque

  strip.edge(word) < x < strip.edge(word + 1)
    and (any tier in tiers {
      any cell in 0..count_of(tracks, tier) { left_of(strip, tier.index, cell) == x }
    })
    and every tier in tiers {
      every cell in 0..count_of(tracks, tier) {
        not (left_of(strip, tier.index, cell) < x
            and divides(tracks, strip, tier.index, cell, word))
          or (right_of(tracks, strip, tier.index, cell) <= x and every other in tiers {
            every later in 0..count_of(tracks, other) {
              not (x <= left_of(strip, other.index, later) < strip.edge(word + 1))
                or comes_before(tracks, tier.index, cell, other.index, later)
            }
          })
      }
    }
}

pub spec fn count_of(tracks: [Track], tier: Tier) -> Int {
  tracks.get(tier.index)?.widths.size else 0
}

// What a cell explains takes up left_of..right_of in the strip.
pub spec fn left_of(strip: Strip, tier: Int, cell: Int) -> Int {
  strip.starts.get(tier)?.get(cell) else 0
}

pub spec fn right_of(tracks: [Track], strip: Strip, tier: Int, cell: Int) -> Int {
  decreases max(0, tier)

  group = group_at(tracks, tier, cell) else return strip.edge(cell + 1)
  if cell + 1 < group.end { return left_of(strip, tier, cell + 1) }
  right_of(tracks, strip, tracks[tier].parent, group.to - 1)
}

// Whether a cell that overlaps a word explains all of it. It has to go past each of the word's ends
// or share it, since a span's part may be level with one by chance.
pub spec fn covers_word(tracks: [Track], strip: Strip, tier: Int, cell: Int, word: Int) -> Bool {
  (left_of(strip, tier, cell) < strip.edge(word) or origin(tracks, tier, cell).tier == 0)
    and (right_of(tracks, strip, tier, cell) > strip.edge(word + 1)
      or ends_a_word(tracks, tier, cell))
}

// Whether a cell explains some of a word, but not all of it.
pub spec fn divides(tracks: [Track], strip: Strip, tier: Int, cell: Int, word: Int) -> Bool {
  left_of(strip, tier, cell) < strip.edge(word + 1)
    and right_of(tracks, strip, tier, cell) > strip.edge(word)
    and not covers_word(tracks, strip, tier, cell, word)
}

// What a cell explains holds its column, and ends before any later cell of its tier starts.
pub proof fn ends_before_the_next(tracks: [Track], strip: Strip, tier: Int, cell: Int) {
  require is_laid_out(strip, tracks), is_cell(tracks, tier, cell)

  spec right = right_of(tracks, strip, tier, cell)
  claim strip.starts[tier][cell] + strip.sizes[tier][cell] <= right
  claim every later in cell + 1..tracks[tier].widths.size { right <= strip.starts[tier][later] }

  decreases tier

  sits_in_its_group(tracks, strip, tier, cell)
  if group_at(tracks, tier, cell) is some(group) {
    ends_before_the_next(tracks, strip, tracks[tier].parent, group.to - 1)
  }
}

// A cell that starts inside a word can't cover it.
pub proof fn divides_where_it_starts(
  tracks: [Track],
  strip: Strip,
  tier: Int,
  cell: Int,
  word: Int,
) {
  require is_laid_out(strip, tracks), is_cell(tracks, tier, cell), is_cell(tracks, 0, word)
  claim if strip.edge(word) < left_of(strip, tier, cell) < strip.edge(word + 1) {
    divides(tracks, strip, tier, cell, word)
  }

  starts_at_its_origin(tracks, strip, tier, cell)
  ends_before_the_next(tracks, strip, tier, cell)
}
