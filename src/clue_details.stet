// Compares what a clue says of its answer with the grid: its `answer`, `enumeration` and `cells`,
// and the length that proofreading finds at the end of its words.
import unicode
import ./answer_key { AnswerKey, square_count }
import ./clue_words
import ./crossword { Clue, Enumeration }
import ./faults { quoted }
import ./grid { Answer }
import ./spelling { letters_of, max_leeway }

pub spec fn has_details(clue: Clue) -> Bool {
  clue.answer is not none or clue.enumeration is not none or clue.cells is not none
}

// `parts` are the answers that the clue is for, in order.
pub fn problems(clue: Clue, parts: [Answer], key: AnswerKey) -> List<Text> {
  require parts.size > 0
  claim has_details(clue) or result.is_empty()

  var found = List<Text>()
  if clue.cells is some(cells)
      and not key.are_cells_of(parts, cells)
      and not key.are_cells_of(parts[..1], cells) {
    found.push("the clue for {clue.entry} lists cells that aren't its answer's")
  }

  found + letter_problems(clue, parts, key)
}

// Compares a clue's `answer` and `enumeration` with the solution.
fn letter_problems(clue: Clue, parts: [Answer], key: AnswerKey) -> List<Text> {
  claim if result.is_empty() and clue.enumeration is some(given) {
    key.allows(parts, given.lengths)
  }

  if clue.answer is none and clue.enumeration is none { return [] }
  if not key.is_solved(parts) { return [] }  // A square with no solution has a fault of its own.
  if leeway_problem(clue, parts, key) is some(problem) { return [problem] }

  var found = List<Text>()
  wrong_answer = answer_problem(clue, parts, key)
  if wrong_answer is some(problem) { found.push(problem) }

  enumeration = clue.enumeration else return found
  if sum_problem(clue, enumeration, parts, key) is some(problem) { return found + [problem] }
  if wrong_answer is none and breaks_problem(clue, enumeration) is some(problem) {
    found.push(problem)
  }

  found
}

// A length gets the fault that the same `enumeration` would.
pub fn length_problem(clue: Clue, length: Enumeration, parts: [Answer], key: AnswerKey) -> Text? {
  claim if result is none { key.allows(parts, length.lengths) }

  if not key.is_solved(parts) { return none }
  if leeway_problem(clue, parts, key) is some(problem) { return problem }
  if sum_problem(clue, length, parts, key) is some(problem) { return problem }

  wrong_breaks = try breaks_problem(clue, length)
  if key.can_spell(parts, try clue.answer) { wrong_breaks } else { none }
}

// This has to come before the other checks, which would take too long if it finds anything.
fn leeway_problem(clue: Clue, parts: [Answer], key: AnswerKey) -> Text? {
  require key.is_solved(parts)

  if key.leeway(parts) <= max_leeway { return none }
  "the clue for {clue.entry} can't be checked, since its answer's length varies by over {max_leeway} letters"
}

fn answer_problem(clue: Clue, parts: [Answer], key: AnswerKey) -> Text? {
  require key.is_solved(parts)

  given = try clue.answer
  if key.can_spell(parts, given) { return none }
  "the clue for {clue.entry} gives the answer {quoted(given)}, but the grid has {key.describe(parts)}"
}

// Where a square holds several letters, setters count either the squares or the letters.
fn sum_problem(clue: Clue, given: Enumeration, parts: [Answer], key: AnswerKey) -> Text? {
  require key.is_solved(parts)

  total = total_of(given.lengths)
  squares = square_count(parts)
  if total == squares or key.can_count(parts, total) { return none }
  "the clue for {clue.entry} is enumerated {quoted(given.text)}, but has {squares} squares"
}

// This is only a fault if the clue's `answer` and these numbers each fit the grid.
fn breaks_problem(clue: Clue, given: Enumeration) -> Text? {
  words = try clue.answer
  if not breaks_differ(words, given.lengths) { return none }
  "the clue for {clue.entry} is enumerated {quoted(given.text)}, but gives the answer {quoted(words)}"
}

// Whether these lengths share out an answer's characters among its words, but wrongly. Any others,
// such as "8" for ICE CREAM or a count of a rebus's squares, aren't guessed at.
fn breaks_differ(answer: Str, lengths: [Int]) -> Bool {
  counts = word_lengths(answer)
  counts.size == lengths.size and total_of(counts) == total_of(lengths) and counts != lengths
}

// Words are counted as they're compared with the grid, so here ß is two characters.
fn word_lengths(answer: Str) -> List<Int> {
  words = unicode.split_where(answer, c => c.is_space() or clue_words.is_hyphen(c))
  words.map(word => unicode.grapheme_count(letters_of(word))).filter(count => count > 0)
}

fn total_of(lengths: [Int]) -> i128 { lengths.sum(length => i128(length)) }
