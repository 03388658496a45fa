// Checks that avoiding lone last words takes time in step with the text. Each stack is timed beside
// the same one with no paragraph asking, so the machine's speed doesn't matter.
import interlinear { Length, Paragraph, Passage, Stack }
import random

// Asking takes up to about three times as long. Work that grew with the square of these texts would
// take hundreds of times as long.
const most_slowdown = 20

data TooSlow { name: Text, asked: Duration, unasked: Duration }
data Changed { name: Text }

// What's repeated to make a verse. A passage may run on into the next stanza.
data Stanza { words: List<Length>, paragraphs: List<Size>, passages: List<Passage> }

// `long` is what each stanza adds to a second translation, which has one passage for all the words.
fn verse(stanza: Stanza, long: [Length], repeats: Size) -> Stack {
  size = stanza.words.size
  var stack = Stack(List.filled(repeats, stanza.words).flat_map(words => words))
  var passages = List<Passage>(), cells = List<Length>()
  for at in 0..repeats {
    for passage in stanza.passages {
      to = min(size * at + passage.to, size * repeats)
      passages.push(Passage { ..passage, from: size * at + passage.from, to })
    }

    cells.extend(long)
  }

  _ = stack.flow(passages)
  _ = stack.flow([Passage { from: 0, to: size * repeats, widths: cells }])
  stack
}

// Gives a verse its paragraphs, of which the first `asking` ask.
fn set(take stack: Stack, stanza: Stanza, repeats: Size, asking: Int) -> Stack {
  each = stanza.paragraphs.size
  stack.set_paragraphs(List.filled_by(each * repeats, at => Paragraph {
    first_word: at / each * stanza.words.size + stanza.paragraphs[at % each],
    avoids_lone_last_word: at < asking,
  }))

  stack
}

fn time_to_wrap(stack: Stack, width: Length) -> Duration {
  started = Clock.monotonic()
  _ = stack.wrap(width)
  Clock.monotonic() - started
}

// A busy machine may hold up any one run, so only five slow ones in a row count.
fn check_time(name: Str, asking: Stack, plain: Stack, width: Length) {
  for tries in 1..=5 {
    (asked, unasked) = (time_to_wrap(asking, width), time_to_wrap(plain, width))
    if asked <= unasked * most_slowdown { return }
    if tries == 5 { fail TooSlow { name, asked, unasked } }
  }
}

// At width 8, each move would leave both translations with other cells for the next paragraph.
fn check_crossing_passages(repeats: Size) {
  stanza = Stanza {
    words: [1, 2, 2, 2, 3, 2],
    paragraphs: [0, 4],
    passages: [Passage { from: 3, to: 5, widths: [2, 4, 1] }],
  }

  plain = set(verse(stanza, List.filled(8, 3), repeats), stanza, repeats, 0)
  for count in [2 * repeats, 2 * repeats - 1] {
    name = "{repeats} stanzas, with {count} paragraphs asking"
    asking = set(copy plain, stanza, repeats, count)
    check_time(name, asking, plain, 8)
    if asking.wrap(8) != plain.wrap(8) { fail Changed { name } }
  }
}

// Returns a few paragraphs of narrow words, most with a passage that runs on past their end.
fn any_stanza(edit rng: random.Rng) -> Stanza {
  var stanza = Stanza { words: [], paragraphs: [], passages: [] }
  for _ in 0..=rng.below(2) {
    stanza.paragraphs.push(stanza.words.size)
    stanza.words.extend(any_widths(edit rng, 3 + rng.below(4)))
    if rng.below(4) == 0 { continue }
    stanza.passages.push(Passage {
      from: stanza.words.size - 1 - rng.below(2),
      to: stanza.words.size + 1,
      widths: any_widths(edit rng, 2 + rng.below(4)),
    })
  }

  stanza
}

fn any_widths(edit rng: random.Rng, count: Size) -> List<Length> {
  List.filled_by(count, _ => Length(1 + rng.below(4)))
}

fn check_random_verse(seed: u64) {
  var rng = random.new(seed)
  (stanza, repeats) = (any_stanza(edit rng), 1_000)
  long = any_widths(edit rng, rng.below(20))
  plain = set(verse(stanza, long, repeats), stanza, repeats, 0)
  asking = set(plain, stanza, repeats, stanza.paragraphs.size * repeats - rng.below(2))
  check_time("the verse of seed {seed}", asking, plain, 6 + rng.below(10))
}

fn main() {
  for seed in 0..500 { check_random_verse(u64(seed)) }
  for repeats in [1_000, 4_000, 40_000] { check_crossing_passages(repeats) }
}
