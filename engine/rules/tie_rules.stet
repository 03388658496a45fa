// Says when a line may part tied words. This is only for proofs.

import ../job { Job }
import ../paragraphs { Margin }
import ../ties { Tie }
import ./breaking_rules { flows, is_oversized }
import ./paragraph_rules { paragraph_end, paragraph_start, room_in }
import ./splitting_rules { count_of, left_of }

// Each tie has some of the words, and starts no sooner than the previous one ends.
pub spec fn ties_are_in_order(ties: [Tie], word_count: Int) -> Bool {
  every at, tie in ties {
    tie.from < tie.to <= word_count and (at == 0 or ties[at - 1].to <= tie.from)
  }
}

// Take a tie's words in one paragraph. If they start in the line left..right and don't end in it,
// then it ends at one end of a shown passage, or they wouldn't fit on a line that they began.
pub spec fn keeps_ties(job: Job, paragraph: Size?, room: Int, left: Int, right: Int) -> Bool {
  opaque

  later_room = room_in(job.paragraphs, paragraph, false, job.width)
  meets_a_passage(job, right) or every tie in job.ties {
    from = max(tie.from, paragraph_start(job.paragraphs, paragraph))
    to = min(tie.to, paragraph_end(job.paragraphs, paragraph, job.word_count()))

    start = job.strip.edge(from)

    // They'd begin a line like this one if nothing came before them, and otherwise a later one.
    not (from < to and left <= start < right < job.strip.edge(to))
      or (is_blank(job, left, start) and not would_fit(job, room, from, to))
      or (left < start and not would_fit(job, later_room, from, to))
  }
}

// Some shown passage's words start or end at `x`.
pub spec fn meets_a_passage(job: Job, x: Int) -> Bool {
  any tier in job.shown {
    flows(job.tracks, tier) and any passage in job.tracks[tier.index].groups {
      x == job.strip.edge(passage.from) or x == job.strip.edge(passage.to)
    }
  }
}

// No shown cell with a column starts in left..right.
pub spec fn is_blank(job: Job, left: Int, right: Int) -> Bool {
  every tier in job.column_tiers() {
    every cell in 0..count_of(job.tracks, tier) {
      not (left <= left_of(job.strip, tier.index, cell) < right)
    }
  }
}

// Each of the words from..to would fit where it fell, in a line that they began.
pub spec fn would_fit(job: Job, room: Int, from: Int, to: Int) -> Bool {
  opaque

  every word in from..to {
    rest = room - (job.strip.edge(word) - job.strip.edge(from))
    rest >= 0 and not is_oversized(job, rest, word)
  }
}

// The words of a tie that are in the margin's paragraph. There may be none.
pub spec fn in_paragraph(tie: Tie, margin: Margin) -> Tie {
  Tie { from: max(tie.from, margin.start), to: min(tie.to, margin.end) }
}

pub spec fn ties_are_disjoint(ties: [Tie]) -> Bool {
  every at, tie in ties {
    tie.from < tie.to and every earlier in 0..at { ties[earlier].to <= tie.from }
  }
}
