// Holds all that one call of `wrap` works from.

import ./columns { column_sizes }
import ./layout { Tier }
import ./paragraphs { Paragraph }
import ./rules/breaking_rules { flows }
import ./rules/paragraph_rules { paragraphs_are_in_order }
import ./rules/reading_rules { is_choice, is_ready }
import ./rules/tie_rules { ties_are_in_order }
import ./strip { Strip }
import ./ties { Tie }
import ./track { Length, Track, is_sound }

// A stack, the tiers of it to show and the page to set them on. None of it changes during the call.
pub type Job {
  pub readonly tracks: [Track],
  pub readonly paragraphs: [Paragraph],
  pub readonly ties: [Tie],
  pub readonly shown: [Tier],  // From top to bottom.
  pub readonly width: Length,
  pub readonly line_gap: Length,
  pub readonly strip: Strip,
}
  claim is_ready(@strip, @tracks, @shown)
  claim if shown_in_columns(@tracks, @shown) returns in_columns {
    @strip.sizes == column_sizes(@tracks, in_columns)
  }
  claim paragraphs_are_in_order(@paragraphs, @tracks[0].widths.size)
  claim ties_are_in_order(@ties, @tracks[0].widths.size)

pub fn Job.new(
  tracks: [Track],
  paragraphs: [Paragraph],
  ties: [Tie],
  shown: [Tier],
  width: Length,
  line_gap: Length,
) -> Job {
  proved require is_sound(tracks) and is_choice(shown, tracks)
  proved require paragraphs_are_in_order(paragraphs, tracks[0].widths.size)
  proved require ties_are_in_order(ties, tracks[0].widths.size)

  claim identical(result.tracks, tracks) and result.paragraphs == paragraphs and result.ties == ties
  claim result.shown == shown and result.width == width and result.line_gap == line_gap

  strip = Strip(tracks, shown_in_columns(tracks, shown))
  Job { tracks, paragraphs, ties, shown, width, line_gap, strip }
}

pub spec fn Job.word_count(self) -> Int { @tracks[0].widths.size }

// The shown tiers, less the translations.
pub spec fn Job.column_tiers(self) -> [Tier] { @shown.filter(tier => not flows(@tracks, tier)) }

// Returns whether each tier is one that's shown in columns.
pub fn shown_in_columns(tracks: [Track], shown: [Tier]) -> List<Bool> {
  claim result.size == tracks.size
  claim every index, track in tracks {
    result[index] == (not track.flows and any tier in shown { tier.index == index })
  }

  var flags = List.filled(tracks.size, false)
  for tier in shown { flags[tier.index] = not tracks[tier.index].flows }
  flags
}
