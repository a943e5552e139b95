// Compares what a clue says of its answer, by `answer`, `enumeration` and `cells`, with the grid.
import text_search
import unicode
import ./clue_words
import ./crossword { Clue, Crossword, Entry, Enumeration }
import ./faults { quoted }
import ./grid { Answer }
import ./visible

// The work of trying every choice of values grows with how far their lengths can differ. This is
// the most, in letters, between the shortest and the longest spelling of a clue's answer.
const max_leeway = 100

// Any leeway that's over the limit counts as one over.
type Leeway = Int where 0 <= it <= max_leeway + 1

// The letters that one square may have, or that a run of squares with no alternatives has.
data Choices { letters: Set<List<u8>>, sizes: Set<Size> }

// What the solution grid has along one answer.
data Spelling {
  choices: List<Choices>,
  text: Text,                       // Each square's first value.
  fixed_count: Size,                // The letters in the squares whose values all have as many.
  varying_counts: List<Set<Size>>,  // How many letters each of the other squares may have.
  leeway: Leeway,
}

type Origin = Int where 0 <= it <= 1

// Each answer is spelled out just once, since clues may name a long one any number of times.
pub type Checker {
  origin: Origin,                    // What the file's `cells` call the first row and column.
  spellings: Map<Answer, Spelling>,  // It lacks the answers that have a square with no solution.
}

pub fn Checker.new(crossword: Crossword, answers: Map<Entry, Answer>) -> Checker {
  var spellings = Map<Answer, Spelling>()
  for _, answer in answers {
    if spelling_of(answer, crossword) is some(spelling) { spellings[answer] = spelling }
  }

  Checker { origin: origin_of(crossword.clues, answers), spellings }
}

pub spec fn has_details(clue: Clue) -> Bool {
  clue.answer is not none or clue.enumeration is not none or clue.cells is not none
}

// Whether these lengths add up to the squares of `parts`, or to the letters of one of their
// spellings. There's no telling if a square has no solution.
pub spec fn Checker.allows(self, parts: [Answer], lengths: [Int]) -> Bool {
  not (every part in parts { @spellings.has(part) })
    or lengths.sum() == parts.sum(part => part.length)
    or (i128.of(lengths.sum()) is some(total) and @can_count(parts, total))
}

// `parts` are the answers that the clue is for, in order.
pub fn Checker.problems(self, clue: Clue, parts: [Answer]) -> List<Text> {
  require parts.size > 0
  claim has_details(clue) or result.is_empty()

  var found = List<Text>()
  if clue.cells is some(cells)
      and not @are_cells_of(parts, cells)
      and not @are_cells_of(parts[..1], cells) {
    found.push("the clue for {clue.entry} lists cells that aren't its answer's")
  }

  found + @letter_problems(clue.entry, parts, clue.answer, clue.enumeration)
}

// Compares what the clue for `entry` says of its letters with the solution.
pub fn Checker.letter_problems(
  self,
  entry: Entry,
  parts: [Answer],
  answer: Text?,
  enumeration: Enumeration?,
) -> List<Text> {
  claim if result.is_empty() and enumeration is some(given) { @allows(parts, given.lengths) }

  if answer is none and enumeration is none { return [] }

  // A square with no solution has a fault of its own.
  if not parts.all(part => @spellings.has(part)) { return [] }
  if parts.sum(part => i128(@spellings[part].leeway)) > max_leeway {
    return [
      "the clue for {entry} can't be checked, since its answer's length varies by over {max_leeway} letters",
    ]
  }

  var found = List<Text>()
  answer_fits = answer is some(given) and @can_spell(parts, given)
  if answer is some(given) and not answer_fits {
    spelled = parts.map(part => quoted(@spellings[part].text)).join(" and ")
    found.push("the clue for {entry} gives the answer {quoted(given)}, but the grid has {spelled}")
  }

  // Where a square holds several letters, setters count either the squares or the letters.
  if enumeration is some(given) {
    total = total_of(given.lengths)
    squares = square_count(parts)
    if total != squares and not @can_count(parts, total) {
      found.push(
        "the clue for {entry} is enumerated {quoted(given.text)}, but has {squares} squares"
      )
    } else if answer_fits and answer is some(words) and breaks_differ(words, given.lengths) {
      found.push(
        "the clue for {entry} is enumerated {quoted(given.text)}, but gives the answer {quoted(words)}"
      )
    }
  }

  found
}

// Whether these lengths share out an answer's characters among its words, but wrongly. Any others,
// such as "8" for ICE CREAM or a count of a rebus's squares, aren't guessed at.
fn breaks_differ(answer: Str, lengths: [Int]) -> Bool {
  counts = word_lengths(answer)
  counts.size == lengths.size and total_of(counts) == total_of(lengths) and counts != lengths
}

// Words are counted as they're compared with the grid, so here ß is two characters.
fn word_lengths(answer: Str) -> List<Int> {
  words = unicode.split_where(answer, c => c.is_space() or clue_words.is_hyphen(c))
  words.map(word => unicode.grapheme_count(letters_of(word))).filter(count => count > 0)
}

fn total_of(lengths: [Int]) -> i128 { lengths.sum(length => i128(length)) }

fn square_count(parts: [Answer]) -> i128 { parts.sum(part => i128(part.length)) }

// Some programs count `cells` from 0 and some from 1, so this goes by most of the file's clues.
fn origin_of(clues: [Clue], answers: Map<Entry, Answer>) -> Origin {
  var lead_of_zero = 0
  for clue in clues {
    if clue.cells is some(cells)
        and cells.first() is some(first)
        and answers.get(clue.entry) is some(answer) {
      if first == (answer.start.column, answer.start.row) { lead_of_zero += 1 }
      if first == (answer.start.column + 1, answer.start.row + 1) { lead_of_zero -= 1 }
    }
  }

  if lead_of_zero > 0 { 0 } else { 1 }
}

fn Checker.are_cells_of(self, parts: [Answer], cells: [(Int, Int)]) -> Bool {
  cells.size == square_count(parts)
    and cells
      == parts.flat_map(part => part.squares().map(at => (at.column + @origin, at.row + @origin)))
}

fn spelling_of(answer: Answer, crossword: Crossword) -> Spelling? {
  var choices = List<Choices>(), run = "", text = "", fixed = ""
  var varying_counts = List<Set<Size>>(), leeway: Leeway = 0
  for at in answer.squares() {
    values = (try crossword.solution_at(at)).values(answer.direction)
    first = try values.first()
    text.add(first)

    letters = values.map(value => letters_of(value))
    if letters.all(other => other == letters[0]) {
      run.add(letters[0])
    } else {
      choices += [choices_of([replace(edit run, "")]), choices_of(letters)]
    }

    counts = values.map(value => letter_count(value))
    if spread(counts) == 0 { fixed.add(first) } else { varying_counts.push(Set.of(counts)) }

    widest = max(spread(counts), spread(letters.map(other => other.char_count())))
    leeway = (leeway + widest).clamp(0, max_leeway + 1)
  }

  choices.push(choices_of([run]))
  Spelling { choices, text, fixed_count: letter_count(fixed), varying_counts, leeway }
}

fn choices_of(letters: [Text]) -> Choices {
  Choices {
    letters: Set.of(letters.map(text => copy text.bytes)),
    sizes: Set.of(letters.map(text => text.size)),
  }
}

fn spread(counts: [Size]) -> Int { (counts.max() else 0) - (counts.min() else 0) }

// Whether some choice of one value from each square has this many letters.
fn Checker.can_count(self, parts: [Answer], total: i128) -> Bool {
  require parts.all(part => @spellings.has(part))

  var left = Set.of([Size.of(total) else return false])
  for part in parts {
    left = left_after([@spellings[part].fixed_count], left)
    for counts in @spellings[part].varying_counts { left = left_after(counts.keys(), left) }
  }

  left.has(0)
}

// How many letters may be left after taking away one of `counts`.
fn left_after(counts: [Size], left: Set<Size>) -> Set<Size> {
  Set.of(counts.flat_map(count => left.filter_map(letters => Size.of(letters - count))))
}

// Whether some choice of one value from each square spells the answer.
fn Checker.can_spell(self, parts: [Answer], answer: Str) -> Bool {
  require parts.all(part => @spellings.has(part))

  wanted = letters_of(answer)
  var ends = Set.of([0])
  for part in parts {
    for choices in @spellings[part].choices {
      ends = ends_after(choices, wanted, ends)
      if ends.is_empty() { return false }
    }
  }

  ends.has(wanted.size)
}

// How much of `wanted` can be spelled after one more square, given how much could be before it.
fn ends_after(choices: Choices, wanted: [u8], ends: Set<Int>) -> Set<Int> {
  require ends.all(end => 0 <= end <= wanted.size)
  claim result.all(end => 0 <= end <= wanted.size)

  var next = Set<Int>()
  for size in choices.sizes {
    for end in ends {
      if size <= wanted.size - end and choices.letters.has(wanted[end..end + size]) {
        next.add(end + size)
      }
    }
  }

  next
}

// A letter such as ß counts as one, though it's compared as two.
fn letter_count(text: Str) -> Size {
  unicode.graphemes(text).filter(grapheme => not letters_of(grapheme).is_empty()).size
}

// A grid drops an answer's case, spaces and punctuation, and usually its accents.
fn letters_of(text: Str) -> Text {
  var letters = ""
  for c in unicode.nfd(text_search.fold(unicode.fold_full(text))).chars {
    is_accent = c is '\u{300}'..='\u{36f}'  // Folding leaves a few, as on й and ἀ.
    is_punctuation = unicode.category(c).label.starts_with("P")
    if not (is_accent or is_punctuation or visible.shows_nothing(c)) { letters.push_char(c) }
  }

  letters
}

expect letters_of("Café-au lait, l’Été & ♥") == "cafeaulaitlete♥"
