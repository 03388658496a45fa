// Prints a Turkish lesson in the terminal. It takes a width, and then the names of tiers to hide.
import interlinear { Layout, Length, Passage, Span, Stack, Style, words }
import unicode

// In the order that `lesson` adds them.
const tier_names: List<Text> = ["words", "parts", "glosses", "idioms", "translation"]

const sentences = "Kedimiz evlerinizden geldi. Etekleri zil çalıyor. Çekoslovakyalılaştıramadık."
const parts = "kedi -miz | ev -ler -iniz -den | gel -di | etek -ler -i | zil | çal -ıyor | Çekoslovakya -lı -laş -tır -ama -dık"
const glosses = "cat our house PL your from come PAST skirt PL her bell ring PROG Czechoslovakia from become CAUS unable PAST.1PL"
const idiom = "= be overjoyed"

const translations: List<Text> = [
  "‘Our cat came from your houses.’",
  "‘She is over the moon.’",
  "‘We were not able to turn them into people from Czechoslovakia.’",
]

// The package only sees widths, so the texts are kept beside it, by tier and then by cell.
data Lesson { stack: Stack, texts: List<List<Text>> }

fn lesson() -> Lesson {
  var stack = Stack(widths(sentences), Style { gap: 3 })
  morphemes = stack.subdivide(words, parts.split('|').map(word => widths(word)))
  _ = stack.annotate(morphemes, widths(glosses))
  _ = stack.span(words, [Span { from: 3, to: 6, width: unicode.display_width(idiom) }])
  _ = stack.flow([
    Passage { from: 0, to: 3, widths: widths(translations[0]) },
    Passage { from: 3, to: 6, widths: widths(translations[1]) },
    Passage { from: 6, to: 7, widths: widths(translations[2]) },
  ])

  Lesson {
    stack,
    texts: [
      cells(sentences),
      cells(parts.replace("|", "")),
      cells(glosses),
      [idiom],
      cells(translations.join(" ")),
    ],
  }
}

fn cells(text: Str) -> List<Text> { text.words().map(word => "{word}") }

fn widths(text: Str) -> List<Length> {
  text.words().map(word => Length(unicode.display_width(word)))
}

fn print(layout: Layout, texts: [List<Text>]) {
  for number, line in layout.lines {
    if number > 0 { Console.print("") }
    for row in line.rows {
      var printed = "", x = 0
      for cell in row.cells {
        printed += " ".repeat(cell.x - x) + texts[row.tier.index][cell.index]
        x = cell.x + cell.width
      }

      Console.print(printed)
    }
  }
}

fn main() -> u8 {
  args = Env.args().map(arg => "{arg}")
  width = Length.of((args.first() else "72").to_int() else -1) else return usage()
  hidden = args[min(1, args.size)..]
  if not hidden.all(name => tier_names.has(name)) { return usage() }

  text = lesson()
  shown = text.stack.tiers().filter(tier => not hidden.has(tier_names[tier.index]))
  layout = text.stack.wrap_showing(shown, width)
  print(layout, text.texts)
  if layout.width > width {
    Log.line("something is too wide to split, and needs {layout.width} columns")
  }

  0
}

fn usage() -> u8 {
  Log.line("give a width, and then any of words, parts, glosses, idioms and translation to hide")
  2
}
