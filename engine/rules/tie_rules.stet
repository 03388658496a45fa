// Says when a line may part tied words. This is only for proofs.

import ../layout { Tier }
import ../paragraphs { Paragraph }
import ../strip { Strip }
import ../ties { Tie }
import ../track { Track }
import ./breaking_rules { flows, is_oversized, with_columns }
import ./paragraph_rules { paragraph_end, paragraph_start, room_in }
import ./splitting_rules { count_of, left_of }

// Each tie has some of the words, and starts no sooner than the previous one ends.
pub spec fn ties_are_in_order(ties: [Tie], word_count: Int) -> Bool {
  every at, tie in ties {
    tie.from < tie.to <= word_count and (at == 0 or ties[at - 1].to <= tie.from)
  }
}

// Take a tie's words in one paragraph. If they start in the line left..right and don't end in it,
// then it ends at one end of a shown passage, or they wouldn't fit on a line that they began.
pub spec fn keeps_ties(
  tracks: [Track],
  paragraphs: [Paragraph],
  ties: [Tie],
  shown: [Tier],
  strip: Strip,
  width: Int,
  paragraph: Size?,
  room: Int,
  left: Int,
  right: Int,
) -> Bool {
  opaque

  later_room = room_in(paragraphs, paragraph, false, width)
  meets_a_passage(tracks, shown, strip, right) or every tie in ties {
    from = max(tie.from, paragraph_start(paragraphs, paragraph))
    to = min(tie.to, paragraph_end(paragraphs, paragraph, count_of(tracks, Tier { index: 0 })))
    start = strip.edge(from)

    // They'd begin a line like this one if nothing came before them, and otherwise a later one.
    not (from < to and left <= start < right < strip.edge(to))
      or (is_blank(tracks, shown, strip, left, start)
        and not would_fit(tracks, shown, strip, room, from, to))
      or (left < start and not would_fit(tracks, shown, strip, later_room, from, to))
  }
}

// Some shown passage's words start or end at `x`.
pub spec fn meets_a_passage(tracks: [Track], shown: [Tier], strip: Strip, x: Int) -> Bool {
  any tier in shown {
    flows(tracks, tier) and any passage in tracks[tier.index].groups {
      x == strip.edge(passage.from) or x == strip.edge(passage.to)
    }
  }
}

// No shown cell with a column starts in left..right.
pub spec fn is_blank(tracks: [Track], shown: [Tier], strip: Strip, left: Int, right: Int) -> Bool {
  every tier in with_columns(tracks, shown) {
    every cell in 0..count_of(tracks, tier) {
      not (left <= left_of(strip, tier.index, cell) < right)
    }
  }
}

// Each of the words from..to would fit where it fell, in a line that they began.
pub spec fn would_fit(
  tracks: [Track],
  shown: [Tier],
  strip: Strip,
  room: Int,
  from: Int,
  to: Int,
) -> Bool {
  opaque

  every word in from..to {
    rest = room - (strip.edge(word) - strip.edge(from))
    rest >= 0 and not is_oversized(tracks, shown, strip, rest, word)
  }
}

pub spec fn ties_are_disjoint(ties: [Tie]) -> Bool {
  every at, tie in ties {
    tie.from < tie.to and every earlier in 0..at { ties[earlier].to <= tie.from }
  }
}
