// Compares what a clue says of its answer with the grid: its `answer`, `enumeration` and `cells`,
// and the length that proofreading finds at the end of its words.
import unicode
import ./clue_words
import ./crossword { Clue, Crossword, Entry, Enumeration }
import ./faults { quoted }
import ./grid { Answer }
import ./spelling { Spelling, letters_of, max_leeway }

type Origin = Int where 0 <= it <= 1

// Each answer is spelled out just once, since clues may name a long one any number of times.
pub type Checker {
  origin: Origin,                    // What the file's `cells` call the first row and column.
  spellings: Map<Answer, Spelling>,  // It lacks the answers that have a square with no solution.
}

pub fn Checker.new(crossword: Crossword, answers: Map<Entry, Answer>) -> Checker {
  var spellings = Map<Answer, Spelling>()
  for _, answer in answers {
    if Spelling.of(answer, crossword) is some(found) { spellings[answer] = found }
  }

  Checker { origin: origin_of(crossword.clues, answers), spellings }
}

pub spec fn has_details(clue: Clue) -> Bool {
  clue.answer is not none or clue.enumeration is not none or clue.cells is not none
}

// Whether these lengths add up to the squares of `parts`, or to the letters of one of their
// spellings. There's no telling if a square has no solution.
pub spec fn Checker.allows(self, parts: [Answer], lengths: [Int]) -> Bool {
  not (every part in parts { @spellings.has(part) })
    or lengths.sum() == parts.sum(part => part.length)
    or (i128.of(lengths.sum()) is some(total) and @can_count(parts, total))
}

// `parts` are the answers that the clue is for, in order.
pub fn Checker.problems(self, clue: Clue, parts: [Answer]) -> List<Text> {
  require parts.size > 0
  claim has_details(clue) or result.is_empty()

  var found = List<Text>()
  if clue.cells is some(cells)
      and not @are_cells_of(parts, cells)
      and not @are_cells_of(parts[..1], cells) {
    found.push("the clue for {clue.entry} lists cells that aren't its answer's")
  }

  found + @letter_problems(clue, parts)
}

// Compares a clue's `answer` and `enumeration` with the solution.
fn Checker.letter_problems(self, clue: Clue, parts: [Answer]) -> List<Text> {
  if clue.answer is none and clue.enumeration is none { return [] }
  if not @is_solved(parts) { return [] }  // A square with no solution has a fault of its own.
  if @leeway_problem(clue, parts) is some(problem) { return [problem] }

  var found = List<Text>()
  wrong_answer = @answer_problem(clue, parts)
  if wrong_answer is some(problem) { found.push(problem) }

  enumeration = clue.enumeration else return found
  if @sum_problem(clue, enumeration, parts) is some(problem) { return found + [problem] }
  if wrong_answer is none and breaks_problem(clue, enumeration) is some(problem) {
    found.push(problem)
  }

  found
}

// A length gets the fault that the same `enumeration` would.
pub fn Checker.length_problem(self, clue: Clue, length: Enumeration, parts: [Answer]) -> Text? {
  claim if result is none { @allows(parts, length.lengths) }

  if not @is_solved(parts) { return none }
  if @leeway_problem(clue, parts) is some(problem) { return problem }
  if @sum_problem(clue, length, parts) is some(problem) { return problem }

  wrong_breaks = try breaks_problem(clue, length)
  if @can_spell(parts, try clue.answer) { wrong_breaks } else { none }
}

// This has to come before the other checks, which would take too long if it finds anything.
fn Checker.leeway_problem(self, clue: Clue, parts: [Answer]) -> Text? {
  require @is_solved(parts)

  if @leeway(parts) <= max_leeway { return none }
  "the clue for {clue.entry} can't be checked, since its answer's length varies by over {max_leeway} letters"
}

fn Checker.answer_problem(self, clue: Clue, parts: [Answer]) -> Text? {
  require @is_solved(parts)

  given = try clue.answer
  if @can_spell(parts, given) { return none }
  "the clue for {clue.entry} gives the answer {quoted(given)}, but the grid has {@describe(parts)}"
}

// Where a square holds several letters, setters count either the squares or the letters.
fn Checker.sum_problem(self, clue: Clue, given: Enumeration, parts: [Answer]) -> Text? {
  require @is_solved(parts)

  total = total_of(given.lengths)
  squares = square_count(parts)
  if total == squares or @can_count(parts, total) { return none }
  "the clue for {clue.entry} is enumerated {quoted(given.text)}, but has {squares} squares"
}

// This is only a fault if the clue's `answer` and these numbers each fit the grid.
fn breaks_problem(clue: Clue, given: Enumeration) -> Text? {
  words = try clue.answer
  if not breaks_differ(words, given.lengths) { return none }
  "the clue for {clue.entry} is enumerated {quoted(given.text)}, but gives the answer {quoted(words)}"
}

// Whether these lengths share out an answer's characters among its words, but wrongly. Any others,
// such as "8" for ICE CREAM or a count of a rebus's squares, aren't guessed at.
fn breaks_differ(answer: Str, lengths: [Int]) -> Bool {
  counts = word_lengths(answer)
  counts.size == lengths.size and total_of(counts) == total_of(lengths) and counts != lengths
}

// Words are counted as they're compared with the grid, so here ß is two characters.
fn word_lengths(answer: Str) -> List<Int> {
  words = unicode.split_where(answer, c => c.is_space() or clue_words.is_hyphen(c))
  words.map(word => unicode.grapheme_count(letters_of(word))).filter(count => count > 0)
}

fn total_of(lengths: [Int]) -> i128 { lengths.sum(length => i128(length)) }

fn square_count(parts: [Answer]) -> i128 { parts.sum(part => i128(part.length)) }

// Some programs count `cells` from 0 and some from 1, so this goes by most of the file's clues.
fn origin_of(clues: [Clue], answers: Map<Entry, Answer>) -> Origin {
  var lead_of_zero = 0
  for clue in clues {
    if clue.cells is some(cells)
        and cells.first() is some(first)
        and answers.get(clue.entry) is some(answer) {
      if first == (answer.start.column, answer.start.row) { lead_of_zero += 1 }
      if first == (answer.start.column + 1, answer.start.row + 1) { lead_of_zero -= 1 }
    }
  }

  if lead_of_zero > 0 { 0 } else { 1 }
}

fn Checker.are_cells_of(self, parts: [Answer], cells: [(Int, Int)]) -> Bool {
  cells.size == square_count(parts)
    and cells
      == parts.flat_map(part => part.squares().map(at => (at.column + @origin, at.row + @origin)))
}

// Whether every square of these answers has a solution.
fn Checker.is_solved(self, parts: [Answer]) -> Bool { parts.all(part => @spellings.has(part)) }

// How many letters their longest spelling has over their shortest, if that's within the limit.
fn Checker.leeway(self, parts: [Answer]) -> i128 {
  require @is_solved(parts)

  parts.sum(part => i128(@spellings[part].leeway))
}

// The answers as a fault quotes them, such as `"CAT" and "WOE"`.
fn Checker.describe(self, parts: [Answer]) -> Text {
  require @is_solved(parts)

  parts.map(part => quoted(@spellings[part].text)).join(" and ")
}

// Whether some choice of one value from each square has this many letters.
fn Checker.can_count(self, parts: [Answer], total: i128) -> Bool {
  require @is_solved(parts)

  var left = Set.of([Size.of(total) else return false])
  for part in parts { left = @spellings[part].letters_left(left) }
  left.has(0)
}

// Whether some choice of one value from each square spells the answer.
fn Checker.can_spell(self, parts: [Answer], answer: Str) -> Bool {
  require @is_solved(parts)

  wanted = letters_of(answer)
  var ends = Set.of([0])
  for part in parts {
    ends = @spellings[part].ends_in(wanted, ends)
    if ends.is_empty() { return false }
  }

  ends.has(wanted.size)
}
