// The ways that the solution grid spells an answer, since a square may have alternatives.
import text_search
import unicode
import ./crossword { Crossword }
import ./grid { Answer }
import ./visible

// The work of trying every choice of values grows with how far their lengths can differ. This is
// the most, in letters, between the shortest and the longest spelling of a clue's answer.
pub const max_leeway = 100

// Any leeway that's over the limit counts as one over.
pub type Leeway = Int where 0 <= it <= max_leeway + 1

// The letters that one square may have, or that a run of squares with no alternatives has.
data Choices { letters: Set<List<u8>>, sizes: Set<Size> }

// What the solution grid has along one answer.
pub type Spelling {
  pub readonly text: Text,  // Each square's first value.
  pub readonly leeway: Leeway,
  choices: List<Choices>,
  fixed_count: Size,                // The letters in the squares whose values all have as many.
  varying_counts: List<Set<Size>>,  // How many letters each of the other squares may have.
}

// Returns none if one of the answer's squares has no solution.
pub fn Spelling.of(answer: Answer, crossword: Crossword) -> Spelling? {
  var letters = LettersSoFar {}, counts = CountsSoFar {}
  var text = "", leeway: Leeway = 0
  for at in answer.squares() {
    values = (try crossword.solution_at(at)).values(answer.direction)
    text.add(try values.first())
    widest = max(letters.add_square(values), counts.add_square(values))
    leeway = (leeway + widest).clamp(0, max_leeway + 1)
  }

  letters.end_run()
  Spelling {
    text,
    leeway,
    choices: letters.choices,
    fixed_count: letter_count(counts.fixed),
    varying_counts: counts.varying,
  }
}

// `run` has the latest squares with no alternatives, which will be matched in one step.
data LettersSoFar { choices: List<Choices> = [], run: Text = "" }

// Returns how far the square's values differ in length, as they're compared.
fn LettersSoFar.add_square(edit self, values: [Text]) -> Int {
  require values.size > 0

  letters = values.map(value => letters_of(value))
  if letters.all(other => other == letters[0]) {
    @run.add(letters[0])
    return 0
  }

  @end_run()
  @choices.push(choices_of(letters))
  spread(letters.map(other => other.char_count()))
}

fn LettersSoFar.end_run(edit self) { @choices.push(choices_of([replace(edit @run, "")])) }

// `fixed` has the squares whose values all have as many letters. They're counted as one text, since
// a vowel sign may have a square of its own.
data CountsSoFar { fixed: Text = "", varying: List<Set<Size>> = [] }

// Returns how far the square's values differ in length, as they're counted.
fn CountsSoFar.add_square(edit self, values: [Text]) -> Int {
  require values.size > 0

  counts = values.map(value => letter_count(value))
  difference = spread(counts)
  if difference == 0 { @fixed.add(values[0]) } else { @varying.push(Set.of(counts)) }
  difference
}

fn choices_of(letters: [Text]) -> Choices {
  Choices {
    letters: Set.of(letters.map(text => copy text.bytes)),
    sizes: Set.of(letters.map(text => text.size)),
  }
}

fn spread(counts: [Size]) -> Int { (counts.max() else 0) - (counts.min() else 0) }

// How many letters may be left after taking this answer's from one of `totals`.
pub fn Spelling.letters_left(self, totals: Set<Size>) -> Set<Size> {
  var left = left_after([@fixed_count], totals)
  for counts in @varying_counts { left = left_after(counts.keys(), left) }
  left
}

// How many letters may be left after taking away one of `counts`.
fn left_after(counts: [Size], left: Set<Size>) -> Set<Size> {
  Set.of(counts.flat_map(count => left.filter_map(letters => Size.of(letters - count))))
}

// Where in `wanted` this answer can end, if it begins at one of `starts`.
pub fn Spelling.ends_in(self, wanted: [u8], take starts: Set<Int>) -> Set<Int> {
  require starts.all(start => 0 <= start <= wanted.size)
  claim result.all(end => 0 <= end <= wanted.size)

  var ends = starts
  for choices in @choices {
    ends = ends_after(choices, wanted, ends)
    if ends.is_empty() { break }
  }

  ends
}

// How much of `wanted` can be spelled after one more square, given how much could be before it.
fn ends_after(choices: Choices, wanted: [u8], ends: Set<Int>) -> Set<Int> {
  require ends.all(end => 0 <= end <= wanted.size)
  claim result.all(end => 0 <= end <= wanted.size)

  var next = Set<Int>()
  for size in choices.sizes {
    for end in ends {
      if size <= wanted.size - end and choices.letters.has(wanted[end..end + size]) {
        next.add(end + size)
      }
    }
  }

  next
}

// A letter such as ß counts as one, though it's compared as two.
fn letter_count(text: Str) -> Size {
  unicode.graphemes(text).filter(grapheme => not letters_of(grapheme).is_empty()).size
}

// A grid drops an answer's case, spaces and punctuation, and usually its accents.
pub fn letters_of(text: Str) -> Text {
  var letters = ""
  for c in unicode.nfd(text_search.fold(unicode.fold_full(text))).chars {
    is_accent = c is '\u{300}'..='\u{36f}'  // Folding leaves a few, as on й and ἀ.
    is_punctuation = unicode.category(c).label.starts_with("P")
    if not (is_accent or is_punctuation or visible.shows_nothing(c)) { letters.push_char(c) }
  }

  letters
}

expect letters_of("Café-au lait, l’Été & ♥") == "cafeaulaitlete♥"
