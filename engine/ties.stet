// Finds the tie that a line would part.

import ./rules/tie_rules { ties_are_disjoint }

// Keeps the words from..to on one line. `to` isn't included.
pub data Tie { from: Size, to: Size }

// Returns the tie that has both `word` and the word before it, if there is one.
pub fn tie_across(ties: [Tie], word: Size) -> Tie? {
  proved require ties_are_disjoint(ties)
  claim if result is some(tie) { ties.has(tie) and tie.from < word < tie.to }
  claim every tie in ties { not (tie.from < word < tie.to) or result == tie }

  tie = try ties.get(ties.partition_point(tie => tie.to <= word))
  if tie.from < word { tie } else { none }
}
