// Finds the tie that a line would part.

import ./paragraphs { Margin }
import ./rules/tie_rules { in_paragraph, ties_are_disjoint }

// Keeps the words from..to on one line. `to` isn't included.
pub data Tie { from: Size, to: Size }

// Returns the tie that has both `word` and the word before it, if there is one. A paragraph's start
// cuts a tie in two, so this is just the part that's in the margin's paragraph.
pub fn tie_across(ties: [Tie], margin: Margin, word: Size) -> Tie? {
  proved require ties_are_disjoint(ties)
  claim if result is some(cut) {
    cut.from < word < cut.to and any tie in ties { cut == in_paragraph(tie, margin) }
  }

  claim every tie in ties {
    cut = in_paragraph(tie, margin)
    not (cut.from < word < cut.to) or result == cut
  }

  whole = try ties.get(ties.partition_point(tie => tie.to <= word))
  cut = Tie { from: max(whole.from, margin.start), to: min(whole.to, margin.end) }
  if cut.from < word < cut.to { cut } else { none }
}
