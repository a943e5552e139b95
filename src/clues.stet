// Compares a file's clues with the answers in its grid.
import ./clue_details
import ./crossword { Clue, Crossword, Entry, Link }
import ./faults { Fault }
import ./grid { Answer, Position }

pub fn clue_faults(crossword: Crossword, answers: [Answer]) -> List<Fault> {
  by_entry = Map.of(answers, answer => (entry_of(answer), answer))
  squares = squares_by_number(crossword, answers)
  details = clue_details.Checker(crossword, by_entry)
  var faults = unclued_answers(crossword.clues, by_entry)
  for clue in crossword.clues {
    at: Position? = squares.get(clue.entry.number)
    for message in clue_problems(clue, by_entry, details) { faults.push(Fault { at, message }) }
  }

  faults
}

fn entry_of(answer: Answer) -> Entry {
  Entry { number: answer.number, direction: answer.direction }
}

// A link with no direction runs the clue's own way if there's such an answer, unless that's the
// very answer that the clue begins with.
fn resolve(link: Link, clue: Clue, answers: Map<Entry, Answer>) -> Entry {
  if link.direction is some(direction) { return Entry { number: link.number, direction } }
  along = Entry { number: link.number, direction: clue.entry.direction }
  crossing = Entry { number: link.number, direction: clue.entry.direction.other() }
  if answers.has(crossing) and (along == clue.entry or not answers.has(along)) {
    crossing
  } else {
    along
  }
}

// An answer needs exactly one clue of its own, but can do without if another clue continues in it.
fn unclued_answers(clues: [Clue], answers: Map<Entry, Answer>) -> List<Fault> {
  var counts = Map<Entry, Int>(), continued = Set<Entry>()
  for clue in clues {
    counts.increment(clue.entry)
    for link in clue.continued { continued.add(resolve(link, clue, answers)) }
  }

  var faults = List<Fault>()
  for entry, answer in answers {
    count = counts.get(entry) else 0
    if count > 1 {
      faults.push(Fault { at: answer.start, message: "{entry} has {count} clues" })
    } else if count == 0 and not continued.has(entry) {
      faults.push(Fault { at: answer.start, message: "{entry} has no clue" })
    }
  }

  faults
}

fn clue_problems(
  clue: Clue,
  answers: Map<Entry, Answer>,
  details: clue_details.Checker,
) -> List<Text> {
  entries = [clue.entry] + clue.continued.map(link => resolve(link, clue, answers))
  var problems = List<Text>(), parts = List<Answer>()
  for entry in entries {
    if answers.get(entry) is some(answer) {
      parts.push(answer)
    } else {
      problems.push("{clue.place} is for {entry}, which isn't in the grid")
    }
  }

  if parts.size == entries.size { problems += details.problems(clue, parts) }

  for link in clue.references {
    entry = resolve(link, clue, answers)
    if not answers.has(entry) {
      problems.push("the clue for {clue.entry} refers to {entry}, which isn't in the grid")
    }
  }

  if clue.is_blank { problems.push("the clue for {clue.entry} is blank") }
  problems
}

// Where to report a clue: the square that should have its number, or else the one that does.
fn squares_by_number(crossword: Crossword, answers: [Answer]) -> Map<Int, Position> {
  var squares = Map<Int, Position>()
  for row, cells in crossword.cells {
    for column, cell in cells {
      if cell.label is some(label) and label.parse_digits(10) is some(number) {
        squares[number] = Position { row, column }
      }
    }
  }

  for answer in answers { squares[answer.number] = answer.start }
  squares
}
