// Compares what a clue says of its answer, by `answer`, `enumeration` and `cells`, with the grid.
import text_search
import unicode
import ./crossword { Clue, Crossword, Entry }
import ./faults { quoted }
import ./grid { Answer }
import ./visible

// What the solution grid has along one answer.
data Spelling {
  choices: List<List<Text>>,  // The letters of each value that each square accepts.
  text: Text,  // Each square's first value.
  fixed_count: Size,  // How many letters are in the squares whose values all have as many.
  varying_counts: List<Set<Size>>,  // How many each of the other squares may have.
}

type Origin = Int where 0 <= it <= 1

// Each answer is spelled out just once, since clues may name a long one any number of times.
pub type Checker {
  origin: Origin,                    // What the file's `cells` call the first row and column.
  spellings: Map<Answer, Spelling>,  // It lacks the answers that have a square with no solution.
}

pub fn Checker.new(crossword: Crossword, answers: Map<Entry, Answer>) -> Checker {
  var spellings = Map<Answer, Spelling>()
  for _, answer in answers {
    if spelling_of(answer, crossword) is some(spelling) { spellings[answer] = spelling }
  }

  Checker { origin: origin_of(crossword.clues, answers), spellings }
}

pub spec fn has_details(clue: Clue) -> Bool {
  clue.answer is not none or clue.enumeration is not none or clue.cells is not none
}

// `parts` are the answers that the clue is for, in order.
pub fn Checker.problems(self, clue: Clue, parts: [Answer]) -> List<Text> {
  require parts.size > 0
  claim has_details(clue) or result.is_empty()

  var found = List<Text>()
  if clue.cells is some(cells)
      and not @are_cells_of(parts, cells)
      and not @are_cells_of(parts[..1], cells) {
    found.push("the clue for {clue.entry} lists cells that aren't its answer's")
  }

  // A square with no solution has a fault of its own.
  if not parts.all(part => @spellings.has(part)) { return found }
  if clue.answer is some(answer) and not @can_spell(parts, answer) {
    spelled = parts.map(part => quoted(@spellings[part].text)).join(" and ")
    found.push(
      "the clue for {clue.entry} gives the answer {quoted(answer)}, but the grid has {spelled}"
    )
  }

  // Where a square holds several letters, setters count either the squares or the letters.
  if clue.enumeration is some(enumeration) {
    total = enumeration.lengths.sum(length => i128(length))
    squares = square_count(parts)
    if total != squares and not @can_count(parts, total) {
      found.push(
        "the clue for {clue.entry} is enumerated {quoted(enumeration.text)}, but has {squares} squares"
      )
    }
  }

  found
}

fn square_count(parts: [Answer]) -> i128 { parts.sum(part => i128(part.length)) }

// Some programs count `cells` from 0 and some from 1, so this goes by most of the file's clues.
fn origin_of(clues: [Clue], answers: Map<Entry, Answer>) -> Origin {
  var lead_of_zero = 0
  for clue in clues {
    if clue.cells is some(cells)
        and cells.first() is some(first)
        and answers.get(clue.entry) is some(answer) {
      if first == (answer.start.column, answer.start.row) { lead_of_zero += 1 }
      if first == (answer.start.column + 1, answer.start.row + 1) { lead_of_zero -= 1 }
    }
  }

  if lead_of_zero > 0 { 0 } else { 1 }
}

fn Checker.are_cells_of(self, parts: [Answer], cells: [(Int, Int)]) -> Bool {
  cells.size == square_count(parts)
    and cells
      == parts.flat_map(part => part.squares().map(at => (at.column + @origin, at.row + @origin)))
}

fn spelling_of(answer: Answer, crossword: Crossword) -> Spelling? {
  var choices = List<List<Text>>(), text = "", fixed = "", varying_counts = List<Set<Size>>()
  for at in answer.squares() {
    values = (try crossword.solution_at(at)).values(answer.direction)
    first = try values.first()
    text.add(first)
    choices.push(values.map(value => letters_of(value)))
    counts = Set.of(values.map(value => letter_count(value)))
    if counts.size == 1 { fixed.add(first) } else { varying_counts.push(counts) }
  }

  Spelling { choices, text, fixed_count: letter_count(fixed), varying_counts }
}

// Whether some choice of one value from each square has this many letters.
fn Checker.can_count(self, parts: [Answer], total: i128) -> Bool {
  require parts.all(part => @spellings.has(part))

  var left = Set.of([Size.of(total) else return false])
  for part in parts {
    left = left_after([@spellings[part].fixed_count], left)
    for counts in @spellings[part].varying_counts { left = left_after(counts.keys(), left) }
  }

  left.has(0)
}

// How many letters may be left after taking away one of `counts`.
fn left_after(counts: [Size], left: Set<Size>) -> Set<Size> {
  Set.of(counts.flat_map(count => left.filter_map(letters => Size.of(letters - count))))
}

// Whether some choice of one value from each square spells the answer.
fn Checker.can_spell(self, parts: [Answer], answer: Str) -> Bool {
  require parts.all(part => @spellings.has(part))

  wanted = letters_of(answer)
  var ends = Set.of([0])
  for part in parts {
    for choices in @spellings[part].choices {
      ends = ends_after(choices, wanted, ends)
      if ends.is_empty() { return false }
    }
  }

  ends.has(wanted.size)
}

// How much of `wanted` can be spelled after one more square, given how much could be before it.
fn ends_after(choices: [Text], wanted: [u8], ends: Set<Int>) -> Set<Int> {
  require ends.all(end => 0 <= end <= wanted.size)
  claim result.all(end => 0 <= end <= wanted.size)

  var next = Set<Int>()
  for letters in choices {
    for end in ends {
      if wanted[end..].starts_with(letters) { next.add(end + letters.size) }
    }
  }

  next
}

// A letter such as ß counts as one, though it's compared as two.
fn letter_count(text: Str) -> Size {
  unicode.graphemes(text).filter(grapheme => not letters_of(grapheme).is_empty()).size
}

// A grid drops an answer's case, spaces and punctuation, and usually its accents.
fn letters_of(text: Str) -> Text {
  var letters = ""
  for c in unicode.nfd(text_search.fold(unicode.fold_full(text))).chars {
    is_accent = c is '\u{300}'..='\u{36f}'  // Folding leaves a few, as on й and ἀ.
    is_punctuation = unicode.category(c).label.starts_with("P")
    if not (is_accent or is_punctuation or visible.shows_nothing(c)) { letters.push_char(c) }
  }

  letters
}

expect letters_of("Café-au lait, l’Été & ♥") == "cafeaulaitlete♥"
