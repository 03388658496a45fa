# Reading the engine
interlinear.stet checks what a caller gives it, and then calls `wrap` in lines.stet. That lays every
tier out on one endless line, the *strip*, and cuts the strip into lines.

## The code that runs
It's all in this folder. Read it in this order, and at first skip every `claim`, `invariant`,
`proved require`, `prove`, `proof` and `spec`, since none of those run.

| File | What it does |
|-|-|
| track.stet | Holds one tier, and which cells of its parent each of its cells explains. |
| layout.stet | Holds what wrapping returns, and stacks its rows and lines. |
| columns.stet | Sizes the nested columns. |
| strip.stet | Places the columns on the strip. |
| job.stet | Holds all that one call of `wrap` works from, including the strip. |
| blocks.stet | Measures the words, and the parts of one that's split. |
| **lines.stet** | Chooses where each line ends. This has the main loop. |
| rows.stet | Places a line's cells in rows, once its end is chosen. |
| paragraphs.stet | Finds a line's paragraph and indent. |
| ties.stet | Finds the tie that a break would part. |
| tied_words.stet | Decides when a tie moves a break, or holds a word back. |
| flow.stet | Runs a translation beneath the lines. |
| splits.stet | Finds the boundaries inside a word that its tiers share. |
| lone_words.stet | Moves a word or a tie down to join a paragraph's last. |

## The rules
The files in rules/ are only for proofs. Start from the claims in interlinear.stet and the laws in
proved.stet, and look up their terms in these files, which say what a caller can rely on:

| File | What it says |
|-|-|
| recording_rules.stet | Which tiers a stack accepts, and what it keeps of them. |
| reading_rules.stet | That cells are in order, level and apart. |
| stacking_rules.stet | How rows and lines are stacked. |
| breaking_rules.stet | Where a line may break, and what may stick out. |
| tie_rules.stet | When a line may part tied words. |
| harm_rules.stet | What a bad break would do to a reader. |
| lone_word_rules.stet | What comes of moving words down. |

Those use terms from explaining_rules.stet, ordering_rules.stet, splitting_rules.stet and
paragraph_rules.stet. You only need each of the rest when you change the code that it's about:

| Code | Its rules |
|-|-|
| columns.stet | sizing_rules.stet |
| strip.stet | placing_rules.stet |
| blocks.stet | block_rules.stet |
| lines.stet | cutting_rules.stet |
| rows.stet | row_rules.stet |
| flow.stet | flow_rules.stet |
| splits.stet | edge_rules.stet |
