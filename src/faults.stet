// What's wrong with a puzzle, in the editor's words.
import json
import unicode
import ./grid { Position }

// `at` is none if the fault has no square.
pub data Fault { at: Position? = none, message: Text }

pub fn Fault.line(self) -> Text {
  if @at is some(at) { "{at}: {@message}" } else { @message }
}

// Those with no square come first, and then the rest in reading order.
pub fn in_reading_order(faults: [Fault]) -> List<Fault> {
  faults.sorted_by(fault => if fault.at is some(at) { (at.row, at.column) } else { (-1, -1) })
}

const max_excerpt_graphemes = 40

// One grapheme may have any number of accents, and an excerpt may be repeated for every clue.
const max_excerpt_bytes = 400

// Enough of a value from the file to recognize it by in a message.
pub fn excerpt(text: Str) -> Text {
  claim result.size <= max_excerpt_bytes + "…".size

  start = unicode.first_graphemes(text.first_bytes(max_excerpt_bytes), max_excerpt_graphemes)
  if start.size == text.size { text } else { "{start}…" }
}

pub fn quoted(text: Str) -> Text { json.quote(excerpt(text)) }

expect quoted("A") == `"A"`
expect excerpt("é".repeat(40)) == "é".repeat(40)
expect excerpt("é".repeat(41)) == "é".repeat(40) + "…"
expect excerpt("e" + "\u{301}".repeat(1000)) == "e" + "\u{301}".repeat(199) + "…"
