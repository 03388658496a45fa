// Says what each cell explains, through any number of tiers. This is only for proofs.

import ../strip { Strip }
import ../track { Group, Track, is_sound }
import ./reading_rules { is_laid_out }

// A cell of any tier, which may be hidden.
pub spec data Piece { tier: Int, cell: Int }

pub spec fn is_cell(tracks: [Track], tier: Int, cell: Int) -> Bool {
  0 <= tier < tracks.size and 0 <= cell < tracks[tier].widths.size
}

// Returns the group that a cell is in. A word has none.
pub spec fn group_at(tracks: [Track], tier: Int, cell: Int) -> Group? {
  opaque

  claim if result is some(group) {
    0 < tier < tracks.size
      and tracks[tier].parent < tier
      and group.first <= cell < group.end
      and tracks[tier].groups.has(group)
  }

  track = try tracks.get(tier)
  if track.parent >= tier { return none }
  track.groups.first_where(group => group.first <= cell < group.end)
}

// Returns the coarsest piece that a cell starts at. That's the cell itself, unless it's the first
// to explain another.
pub spec fn origin(tracks: [Track], tier: Int, cell: Int) -> Piece {
  decreases max(0, tier)

  if group_at(tracks, tier, cell) is some(group) and cell == group.first {
    origin(tracks, tracks[tier].parent, group.from)
  } else {
    Piece { tier, cell }
  }
}

// Returns the coarsest piece that a cell ends with. That's the cell itself, unless it's the last to
// explain another.
pub spec fn terminus(tracks: [Track], tier: Int, cell: Int) -> Piece {
  decreases max(0, tier)

  if group_at(tracks, tier, cell) is some(group) and cell + 1 == group.end {
    terminus(tracks, tracks[tier].parent, group.to - 1)
  } else {
    Piece { tier, cell }
  }
}

// Whether a cell is a word, or the last to explain one that ends a word.
pub spec fn ends_a_word(tracks: [Track], tier: Int, cell: Int) -> Bool {
  decreases max(0, tier)

  group = group_at(tracks, tier, cell) else return true
  cell + 1 == group.end and ends_a_word(tracks, tracks[tier].parent, group.to - 1)
}

// A cell explains some of the words first_word..=last_word, and no others. The parts of a span each
// count as explaining all that the span does.
pub spec fn first_word(tracks: [Track], tier: Int, cell: Int) -> Int {
  decreases max(0, tier)

  group = group_at(tracks, tier, cell) else return cell
  first_word(tracks, tracks[tier].parent, group.from)
}

pub spec fn last_word(tracks: [Track], tier: Int, cell: Int) -> Int {
  decreases max(0, tier)

  group = group_at(tracks, tier, cell) else return cell
  last_word(tracks, tracks[tier].parent, group.to - 1)
}

// Every cell but a word is in a group, which explains cells of the parent tier.
pub proof fn has_a_group(tracks: [Track], tier: Int, cell: Int) {
  require is_sound(tracks), is_cell(tracks, tier, cell)
  claim (group_at(tracks, tier, cell) is none) == (tier == 0)
  claim if group_at(tracks, tier, cell) is some(group) {
    group.from < group.to <= tracks[tracks[tier].parent].widths.size
      and group.end <= tracks[tier].widths.size
      and tracks[tier].has_ordered_groups()
  }
}

// What the strip says of one cell: it's inside its pieces, and level with them if it's their first.
pub proof fn sits_in_its_group(tracks: [Track], strip: Strip, tier: Int, cell: Int) {
  require is_laid_out(strip, tracks), is_cell(tracks, tier, cell)
  claim (group_at(tracks, tier, cell) is none) == (tier == 0)
  claim if group_at(tracks, tier, cell) is some(group) {
    parent = tracks[tier].parent
    group.from < group.to <= tracks[parent].widths.size
      and group.end <= tracks[tier].widths.size
      and strip.starts[parent][group.from] <= strip.starts[tier][cell]
      and (cell > group.first or strip.starts[parent][group.from] == strip.starts[tier][cell])
      and strip.starts[tier][cell] + strip.sizes[tier][cell]
        <= strip.starts[parent][group.to - 1] + strip.sizes[parent][group.to - 1]
  }

  has_a_group(tracks, tier, cell)
}

pub proof fn starts_at_its_origin(tracks: [Track], strip: Strip, tier: Int, cell: Int) {
  require is_laid_out(strip, tracks), is_cell(tracks, tier, cell)

  spec piece = origin(tracks, tier, cell)
  claim is_cell(tracks, piece.tier, piece.cell)
    and strip.starts[piece.tier][piece.cell] == strip.starts[tier][cell]

  decreases tier

  if group_at(tracks, tier, cell) is some(group) {
    starts_at_its_origin(tracks, strip, tracks[tier].parent, group.from)
  }
}

// A passage's first cell starts at a word, and any other only at itself. No cell with a column
// starts at one of a passage's.
pub proof fn origin_of_a_passage(tracks: [Track], strip: Strip, tier: Int, cell: Int) {
  require is_laid_out(strip, tracks), is_cell(tracks, tier, cell)

  spec piece = origin(tracks, tier, cell)
  claim is_cell(tracks, piece.tier, piece.cell)
  claim if tracks[piece.tier].flows {
    piece == Piece { tier, cell }
  } else {
    not tracks[tier].flows or any passage in tracks[tier].groups {
      passage.first == cell < passage.end and strip.edge(passage.from) == strip.starts[tier][cell]
    }
  }

  decreases tier

  if group_at(tracks, tier, cell) is some(group) {
    origin_of_a_passage(tracks, strip, tracks[tier].parent, group.from)
  }
}

pub proof fn stays_in_its_words(tracks: [Track], strip: Strip, tier: Int, cell: Int) {
  require is_laid_out(strip, tracks), is_cell(tracks, tier, cell)

  spec (first, last) = (first_word(tracks, tier, cell), last_word(tracks, tier, cell))
  claim is_cell(tracks, 0, first) and strip.starts[0][first] <= strip.starts[tier][cell]
  claim is_cell(tracks, 0, last)
    and strip.starts[tier][cell] + strip.sizes[tier][cell] <= strip.edge(last + 1)

  decreases tier

  sits_in_its_group(tracks, strip, tier, cell)
  if group_at(tracks, tier, cell) is some(group) {
    stays_in_its_words(tracks, strip, tracks[tier].parent, group.from)
    stays_in_its_words(tracks, strip, tracks[tier].parent, group.to - 1)
  }
}
