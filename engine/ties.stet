// Finds the tie that a line would part.

// Keeps the words from..to on one line. `to` isn't included.
pub data Tie { from: Size, to: Size }

// Returns the tie that has both `word` and the word before it, if there is one.
pub fn tie_across(ties: [Tie], word: Size) -> Tie? {
  claim if result is some(tie) { ties.has(tie) and tie.from < word < tie.to }

  tie = try ties.get(ties.partition_point(tie => tie.to <= word))
  if tie.from < word { tie } else { none }
}

// Each tie has some of the words, and starts no sooner than the previous one ends.
pub spec fn are_runs_of(ties: [Tie], word_count: Int) -> Bool {
  every at, tie in ties {
    tie.from < tie.to <= word_count and (at == 0 or ties[at - 1].to <= tie.from)
  }
}
