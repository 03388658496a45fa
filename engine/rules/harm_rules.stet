// Says what a bad break would do to a reader, and shows that none does it. These rules speak only
// of the tiers and the layout, so a mistake in `may_break` can't be in them too. This is only for
// proofs.

import ../job { Job }
import ../layout { Line, Row, Tier }
import ../paragraphs { Paragraph }
import ../strip { Strip }
import ../track { Track }
import ./breaking_rules { breaks_at, is_well_broken, may_break }
import ./explaining_rules {
  Piece, ends_a_word, first_word, group_at, is_cell, last_word, origin, origin_of_a_passage,
  starts_at_its_origin, stays_in_its_words,
}
import ./paragraph_rules { first_words_rise }
import ./reading_rules { is_laid_out }
import ./splitting_rules { covers_word, ends_before_the_next, right_of }

// A cell that sticks out has no word starting between the indent and itself.
pub spec fn only_first_words_stick_out(line: Line, width: Int) -> Bool {
  every row in line.rows {
    every cell in row.cells {
      cell.x + cell.width <= width or every other in line.rows {
        other.tier.index != 0 or every word in other.cells { not (line.indent < word.x <= cell.x) }
      }
    }
  }
}

// No cell is left of the line's indent. One that starts at a paragraph's first word is at the
// indent, in a line of that paragraph.
pub spec fn paragraphs_begin_lines(line: Line, tracks: [Track], paragraphs: [Paragraph]) -> Bool {
  every row in line.rows {
    every cell in row.cells {
      piece = origin(tracks, row.tier.index, cell.index)
      cell.x >= line.indent and every at, paragraph in paragraphs {
        piece != Piece { tier: 0, cell: paragraph.first_word }
          or (cell.x == line.indent and (line.paragraph else -1) == at)
      }
    }
  }
}

// A cell that's less than a word has all of its own shown parts and notes on its line.
pub spec fn keeps_parts_whole(rows: [Row], tracks: [Track], shown: [Tier]) -> Bool {
  every row in rows {
    every part in row.cells {
      not is_less_than_a_word(tracks, row.tier.index, part.index) or every other in shown {
        every cell in 0..tracks[other.index].widths.size {
          not belongs_to(tracks, other.index, cell, row.tier.index, part.index)
            or is_in(rows, other, cell)
        }
      }
    }
  }
}

spec fn is_less_than_a_word(tracks: [Track], tier: Int, cell: Int) -> Bool {
  not tracks[tier].flows
    and first_word(tracks, tier, cell) == last_word(tracks, tier, cell)
    and not (origin(tracks, tier, cell).tier == 0 and ends_a_word(tracks, tier, cell))
}

// Whether a cell is a piece, or explains that piece alone. The tiers in between may be hidden.
spec fn belongs_to(tracks: [Track], tier: Int, cell: Int, other: Int, piece: Int) -> Bool {
  decreases max(0, tier)

  if tier == other { return cell == piece }
  group = group_at(tracks, tier, cell) else return false
  group.to == group.from + 1 and belongs_to(tracks, tracks[tier].parent, group.from, other, piece)
}

spec fn is_in(rows: [Row], tier: Tier, index: Int) -> Bool {
  any row in rows {
    row.tier == tier and any cell in row.cells { cell.index == index }
  }
}

pub proof fn good_breaks_do_no_harm(line: Line, job: Job) {
  require is_well_broken(line, job)
  require every row in line.rows { job.shown.has(row.tier) }
  claim only_first_words_stick_out(line, job.width)
    and keeps_parts_whole(line.rows, job.tracks, job.shown)

  prove every left in 0..job.strip.end {
    every right in left + 1..=job.strip.end {
      not breaks_at(line, job, left, right)
        or (only_first_words_stick_out(line, job.width)
          and keeps_parts_whole(line.rows, job.tracks, job.shown))
    }
  } by {
    if breaks_at(line, job, left, right) {
      later_words_fit(line, job, left, right)
      parts_stay_whole(line, job, left, right)
    }
  }
}

pub proof fn good_breaks_begin_paragraphs(line: Line, job: Job) {
  require is_well_broken(line, job)
  claim paragraphs_begin_lines(line, job.tracks, job.paragraphs)

  first_words_rise(job.paragraphs, job.tracks[0].widths.size)
  prove every left in 0..job.strip.end {
    every right in left + 1..=job.strip.end {
      not breaks_at(line, job, left, right)
        or paragraphs_begin_lines(line, job.tracks, job.paragraphs)
    }
  } by {
    if breaks_at(line, job, left, right) {
      prove every row in line.rows {
        every cell in row.cells {
          piece = origin(job.tracks, row.tier.index, cell.index)
          x = left + cell.x - line.indent
          left <= x and (piece.tier != 0 or x == job.strip.edge(piece.cell) < right)
        }
      } by {
        starts_at_its_origin(job.tracks, job.strip, row.tier.index, cell.index)
        origin_of_a_passage(job.tracks, job.strip, row.tier.index, cell.index)
      }
    }
  }
}

proof fn later_words_fit(line: Line, job: Job, left: Int, right: Int) {
  require breaks_at(line, job, left, right)
  claim only_first_words_stick_out(line, job.width)

  prove every row in line.rows {
    row.tier.index != 0 or every word in row.cells {
      left + word.x - line.indent == job.strip.edge(word.index)
        and may_break(job, left + word.x - line.indent)
    }
  }
}

proof fn parts_stay_whole(line: Line, job: Job, left: Int, right: Int) {
  require breaks_at(line, job, left, right)
  claim keeps_parts_whole(line.rows, job.tracks, job.shown)

  prove every row in line.rows {
    every part in row.cells {
      every other in job.shown {
        every cell in 0..job.tracks[other.index].widths.size {
          not is_less_than_a_word(job.tracks, row.tier.index, part.index)
            or not belongs_to(job.tracks, other.index, cell, row.tier.index, part.index)
            or is_in(line.rows, other, cell)
        }
      }
    }
  } by {
    if is_less_than_a_word(job.tracks, row.tier.index, part.index)
        and belongs_to(job.tracks, other.index, cell, row.tier.index, part.index) {
      is_never_cut(job, row.tier, part.index, right)
      lies_in_its_piece(job.tracks, job.strip, other.index, cell, row.tier.index, part.index)
    }
  }
}

// No line may break inside the column of a shown cell that's less than a word.
proof fn is_never_cut(job: Job, tier: Tier, cell: Int, x: Int) {
  require job.shown.has(tier), is_cell(job.tracks, tier.index, cell)
  require is_less_than_a_word(job.tracks, tier.index, cell), may_break(job, x)

  spec start = job.strip.starts[tier.index][cell]
  claim not (start < x < start + job.strip.sizes[tier.index][cell])

  stays_in_its_words(job.tracks, job.strip, tier.index, cell)
  ends_before_the_next(job.tracks, job.strip, tier.index, cell)
  ends_in_its_words(job.tracks, job.strip, tier.index, cell)
  prove not covers_word(
    job.tracks,
    job.strip,
    tier.index,
    cell,
    first_word(job.tracks, tier.index, cell),
  )
}

proof fn ends_in_its_words(tracks: [Track], strip: Strip, tier: Int, cell: Int) {
  require is_laid_out(strip, tracks), is_cell(tracks, tier, cell)
  claim right_of(tracks, strip, tier, cell) <= strip.edge(last_word(tracks, tier, cell) + 1)
  decreases tier

  if group_at(tracks, tier, cell) is some(group) {
    ends_in_its_words(tracks, strip, tracks[tier].parent, group.to - 1)
    ends_before_the_next(tracks, strip, tracks[tier].parent, group.to - 1)
  }
}

proof fn lies_in_its_piece(
  tracks: [Track],
  strip: Strip,
  tier: Int,
  cell: Int,
  other: Int,
  piece: Int,
) {
  require is_laid_out(strip, tracks), is_cell(tracks, tier, cell), is_cell(tracks, other, piece)
  require belongs_to(tracks, tier, cell, other, piece)
  claim strip.starts[other][piece] <= strip.starts[tier][cell]
  claim strip.starts[tier][cell] + strip.sizes[tier][cell]
    <= strip.starts[other][piece] + strip.sizes[other][piece]
  decreases tier

  if tier != other and group_at(tracks, tier, cell) is some(group) {
    lies_in_its_piece(tracks, strip, tracks[tier].parent, group.from, other, piece)
  }
}
