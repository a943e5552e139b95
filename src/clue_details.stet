// Compares what a clue says of its answer, by `answer`, `enumeration` and `cells`, with the grid.
import unicode
import ./crossword { Clue, Crossword, Entry }
import ./faults { quoted }
import ./grid { Answer }

// `parts` are the answers that the clue is for, in order. `origin` is what the file's `cells` call
// the first row and column.
pub fn problems(clue: Clue, parts: [Answer], crossword: Crossword, origin: Int) -> List<Text> {
  var found = List<Text>()
  if clue.cells is some(cells)
      and cells != coordinates(parts, origin)
      and cells != coordinates(parts[..1], origin) {
    found.push("the clue for {clue.entry} lists cells that aren't its answer's")
  }

  if clue.answer is none and clue.enumeration is none { return found }

  // A square with no solution has a fault of its own.
  squares = values_along(parts, crossword) else return found
  spelled = squares.map(values => values[0]).join("")
  if clue.answer is some(answer) and not can_spell(squares, answer) {
    found.push(
      "the clue for {clue.entry} gives the answer {quoted(answer)}, but the grid has {quoted(spelled)}"
    )
  }

  // Where a square holds several letters, setters count either the squares or the letters.
  if clue.enumeration is some(enumeration) {
    total = enumeration.lengths.sum(length => i128(length))
    if total != squares.size and total != unicode.grapheme_count(spelled) {
      found.push(
        "the clue for {clue.entry} is enumerated {quoted(enumeration.text)}, but has {squares.size} squares"
      )
    }
  }

  found
}

// Some programs count `cells` from 0 and some from 1, so this goes by most of the file's clues.
pub fn origin_of(clues: [Clue], answers: Map<Entry, Answer>) -> Int {
  var lead_of_zero = 0
  for clue in clues {
    if clue.cells is some(cells)
        and cells.first() is some(first)
        and answers.get(clue.entry) is some(answer) {
      if first == (answer.start.column, answer.start.row) { lead_of_zero += 1 }
      if first == (answer.start.column + 1, answer.start.row + 1) { lead_of_zero -= 1 }
    }
  }

  if lead_of_zero > 0 { 0 } else { 1 }
}

fn coordinates(parts: [Answer], origin: Int) -> List<(Int, Int)> {
  parts.flat_map(part => part.squares().map(at => (at.column + origin, at.row + origin)))
}

// The values that each square accepts, or none if a square has no solution.
fn values_along(parts: [Answer], crossword: Crossword) -> List<List<Text>>? {
  var squares = List<List<Text>>()
  for part in parts {
    for at in part.squares() {
      values = (try crossword.solution_at(at)).values(part.direction)
      if values.is_empty() { return none }
      squares.push(copy values)
    }
  }

  squares
}

// Whether some choice of one value from each square spells the answer.
fn can_spell(squares: [List<Text>], answer: Str) -> Bool {
  wanted = letters_of(answer)
  var ends = Set.of([0])  // How much of `wanted` the squares so far can spell.
  for values in squares {
    var next = Set<Int>()
    for value in values {
      letters = letters_of(value)
      for end in ends {
        if wanted.bytes[end..].starts_with(letters) { next.add(end + letters.size) }
      }
    }

    ends = next
  }

  ends.has(wanted.size)
}

// A grid drops an answer's case, spaces and punctuation, and usually its accents.
fn letters_of(text: Str) -> Text {
  var letters = ""
  for c in unicode.nfd(unicode.fold_full(text)).chars {
    category = unicode.category(c).label
    if not c.is_space() and not category.starts_with("P") and category != "Mn" {
      letters.push_char(c)
    }
  }

  letters
}

expect letters_of("Café-au lait, l’Été & ♥") == "cafeaulaitlete♥"
expect can_spell([["A", "AB"], ["BC", "C"], ["D"]], "abcd")
expect ["A", "ABC", "BA", ""].all(answer => not can_spell([["A"], ["B"]], answer))
