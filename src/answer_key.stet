// The grid's answers, with all that a clue is checked against. Below, `parts` are the answers that
// one clue is for, in order.
import ./crossword { Clue, Crossword, Entry }
import ./faults { quoted }
import ./grid { Answer }
import ./spelling { Spelling, letters_of }

type Origin = Int where 0 <= it <= 1

// Each answer is spelled out just once, since clues may name a long one any number of times.
pub type AnswerKey {
  pub readonly by_entry: Map<Entry, Answer>,
  origin: Origin,                    // What the file's `cells` call the first row and column.
  spellings: Map<Answer, Spelling>,  // It lacks the answers that have a square with no solution.
}

pub fn AnswerKey.new(crossword: Crossword, answers: [Answer]) -> AnswerKey {
  by_entry = index_by_entry(answers)
  var spellings = Map<Answer, Spelling>()
  for _, answer in by_entry {
    if Spelling.of(answer, crossword) is some(found) { spellings[answer] = found }
  }

  origin = origin_of(crossword.clues, by_entry)
  AnswerKey { by_entry, origin, spellings }
}

pub fn index_by_entry(answers: [Answer]) -> Map<Entry, Answer> {
  claim every entry: Entry {
    result.has(entry) == any answer in answers {
      answer.number == entry.number and answer.direction == entry.direction
    }
  }

  Map.of(answers, answer => (Entry { number: answer.number, direction: answer.direction }, answer))
}

// Some programs count `cells` from 0 and some from 1, so this goes by most of the file's clues.
fn origin_of(clues: [Clue], by_entry: Map<Entry, Answer>) -> Origin {
  var lead_of_zero = 0
  for clue in clues {
    if clue.cells is some(cells)
        and cells.first() is some(first)
        and by_entry.get(clue.entry) is some(answer) {
      if first == (answer.start.column, answer.start.row) { lead_of_zero += 1 }
      if first == (answer.start.column + 1, answer.start.row + 1) { lead_of_zero -= 1 }
    }
  }

  if lead_of_zero > 0 { 0 } else { 1 }
}

// Whether these lengths add up to the squares of `parts`, or to the letters of one of their
// spellings. There's no telling if a square has no solution.
pub spec fn AnswerKey.allows(self, parts: [Answer], lengths: [Int]) -> Bool {
  not (every part in parts { @spellings.has(part) })
    or lengths.sum() == parts.sum(part => part.length)
    or (i128.of(lengths.sum()) is some(total) and @can_count(parts, total))
}

pub fn square_count(parts: [Answer]) -> i128 { parts.sum(part => i128(part.length)) }

pub fn AnswerKey.are_cells_of(self, parts: [Answer], cells: [(Int, Int)]) -> Bool {
  cells.size == square_count(parts)
    and cells
      == parts.flat_map(part => part.squares().map(at => (at.column + @origin, at.row + @origin)))
}

// Whether every square of these answers has a solution.
pub fn AnswerKey.is_solved(self, parts: [Answer]) -> Bool {
  parts.all(part => @spellings.has(part))
}

// How many letters their longest spelling has over their shortest, if that's within the limit.
pub fn AnswerKey.leeway(self, parts: [Answer]) -> i128 {
  require @is_solved(parts)

  parts.sum(part => i128(@spellings[part].leeway))
}

// The answers as a fault quotes them, such as `"CAT" and "WOE"`.
pub fn AnswerKey.describe(self, parts: [Answer]) -> Text {
  require @is_solved(parts)

  parts.map(part => quoted(@spellings[part].text)).join(" and ")
}

// Whether some choice of one value from each square has this many letters.
pub fn AnswerKey.can_count(self, parts: [Answer], total: i128) -> Bool {
  require @is_solved(parts)

  var left = Set.of([Size.of(total) else return false])
  for part in parts { left = @spellings[part].letters_left(left) }
  left.has(0)
}

// Whether some choice of one value from each square spells the answer.
pub fn AnswerKey.can_spell(self, parts: [Answer], answer: Str) -> Bool {
  require @is_solved(parts)

  wanted = letters_of(answer)
  var ends = Set.of([0])
  for part in parts {
    ends = @spellings[part].ends_in(wanted, ends)
    if ends.is_empty() { return false }
  }

  ends.has(wanted.size)
}
