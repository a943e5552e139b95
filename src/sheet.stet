// The proof sheet, which sets each clue beside its answer.
import ./answer_key { index_by_entry }
import ./clue_words
import ./crossword { Clue, Crossword, Entry }
import ./grid { Answer, Direction }
import ./links { entries_of, resolve }

const max_answer_chars = 100

// A clue, or an answer that has none of its own.
data Item {
  parts: List<Entry>,  // The answers that it stands beside. It's listed under the first.
  words: Text,
  cited: List<Entry> = [],  // The answers that are shown under it.
} where parts.size > 0

pub fn lines(crossword: Crossword, answers: [Answer]) -> List<Text> {
  // No item is lost on the way to the sheet.
  claim every item in items_of(crossword.clues, index_by_entry(answers)) {
    result.has(item.line(answer_texts(index_by_entry(answers), crossword)))
  }

  by_entry = index_by_entry(answers)
  texts = answer_texts(by_entry, crossword)
  items = items_of(crossword.clues, by_entry).sorted_by(item => item.parts[0].number)
  section(:across, items, texts) + section(:down, items, texts)
}

fn section(direction: Direction, items: [Item], texts: Map<Entry, Text>) -> List<Text> {
  claim every item in items {
    if item.parts[0].direction == direction { result.has(item.line(texts)) }
  }

  var listed = List<Text>()
  for item in items {
    if item.parts[0].direction != direction { continue }
    if listed.is_empty() { listed.push("{direction.title}:") }
    listed.push(item.line(texts))
    for entry in item.cited {
      if texts.get(entry) is some(text) { listed.push("    {entry}: {text}") }
    }
  }

  listed
}

fn Item.line(self, texts: Map<Entry, Text>) -> Text {
  spelled = @parts.map(part => copy (texts.get(part) else "(not in the grid)"))
  "  {@parts[0].number} {spelled.join(" ")}: {@words}"
}

// The clues in the file's order, and then the answers that have none of their own.
fn items_of(clues: [Clue], by_entry: Map<Entry, Answer>) -> List<Item> {
  // Each clue comes just once, beside its own answer.
  claim result.size >= clues.size
  claim every index, clue in clues {
    result[index] == item_of(clue, by_entry) and result[index].parts[0] == clue.entry
  }

  claim every item in result[clues.size..] { not clues.any(clue => clue.entry == item.parts[0]) }

  // No answer is left out.
  claim every entry, _ in by_entry { result.any(item => item.parts[0] == entry) }

  var items = clues.map(clue => item_of(clue, by_entry))
  var continued_from = Map<Entry, Entry>()
  for item in items {
    for part in item.parts[1..] {
      if not continued_from.has(part) { continued_from[part] = item.parts[0] }
    }
  }

  clued = Set.of(clues.map(clue => clue.entry))
  for entry, _ in by_entry {
    if clued.has(entry) { continue }
    words: Text = if continued_from.get(entry) is some(first) {
      "(see {first})"
    } else {
      "(no clue)"
    }

    items.push(Item { parts: [entry], words })
  }

  items
}

fn item_of(clue: Clue, by_entry: Map<Entry, Answer>) -> Item {
  words = clue.words()
  mentioned = clue_words.mentions(words).filter_map(mention => mention.entry())
  referenced = clue.references.map(link => resolve(link, clue, by_entry))
  Item {
    parts: entries_of(clue, by_entry),
    words: if clue.is_blank() { "(blank)" } else { words },
    cited: Set.of(mentioned + referenced).keys(),
  }
}

// Each answer is written out just once, since clues may name a long one any number of times.
fn answer_texts(by_entry: Map<Entry, Answer>, crossword: Crossword) -> Map<Entry, Text> {
  claim every entry: Entry { result.has(entry) == by_entry.has(entry) }
  claim every entry, answer in by_entry { result[entry] == answer_text(answer, crossword) }

  var texts = Map<Entry, Text>()
  for entry, answer in by_entry { texts[entry] = answer_text(answer, crossword) }
  texts
}

// An answer as the sheet shows it, with each square's whole value.
fn answer_text(answer: Answer, crossword: Crossword) -> Text {
  var text = ""
  for at in answer.squares() {
    values = if crossword.solution_at(at) is some(square) {
      square.values(answer.direction)
    } else {
      []
    }

    match values {
      [] => text.add("?")
      [value] => text.add(value)
      else => text.add("[{values.join("/")}]")
    }
  }

  start = text.first_chars(max_answer_chars)
  if start.size == text.size { text } else { "{start}…" }
}
