// Compares a file's clues with the answers in its grid.
import ./clue_details
import ./crossword { Clue, Crossword, Entry, Link }
import ./faults { Fault }
import ./grid { Answer, Position }

spec fn is_named_by(clue: Clue, entry: Entry) -> Bool {
  clue.entry == entry or any link in clue.continued {
    link.number == entry.number and (link.direction is none or link.direction == entry.direction)
  }
}

spec fn has_clue(clues: [Clue], entry: Entry) -> Bool {
  any clue in clues { is_named_by(clue, entry) }
}

// Every answer has a clue, and every clue begins with an answer.
pub spec fn are_matched(clues: [Clue], answers: [Answer]) -> Bool {
  (every answer in answers {
    has_clue(clues, Entry { number: answer.number, direction: answer.direction })
  })
    and every clue in clues {
      any answer in answers {
        answer.number == clue.entry.number and answer.direction == clue.entry.direction
      }
    }
}

pub fn clue_faults(crossword: Crossword, answers: [Answer]) -> List<Fault> {
  claim if result.is_empty() { are_matched(crossword.clues, answers) }

  by_entry = Map.of(answers, answer => (entry_of(answer), answer))
  squares = squares_by_number(crossword, answers)
  details = clue_details.Checker(crossword, by_entry)
  var faults = unclued_answers(crossword.clues, by_entry)
  for index, clue in crossword.clues {
    invariant if faults.is_empty() {
      every done in crossword.clues[..index] { by_entry.has(done.entry) }
    }

    at: Position? = squares.get(clue.entry.number)
    faults += clue_problems(clue, by_entry, details).map(message => Fault { at, message })
  }

  faults
}

fn entry_of(answer: Answer) -> Entry {
  Entry { number: answer.number, direction: answer.direction }
}

// A link with no direction runs the clue's own way, unless its only answer runs the other way.
fn resolve(link: Link, clue: Clue, answers: Map<Entry, Answer>) -> Entry {
  if link.direction is some(direction) { return Entry { number: link.number, direction } }
  along = Entry { number: link.number, direction: clue.entry.direction }
  crossing = Entry { number: link.number, direction: clue.entry.direction.other() }
  if answers.has(crossing) and not answers.has(along) { crossing } else { along }
}

// A clue that continues in its own number, as in "1/1", is for both answers from that square.
fn continuation(link: Link, clue: Clue, answers: Map<Entry, Answer>) -> Entry {
  if link.direction is none and link.number == clue.entry.number {
    Entry { number: link.number, direction: clue.entry.direction.other() }
  } else {
    resolve(link, clue, answers)
  }
}

// An answer needs exactly one clue of its own, but can do without if another clue continues in it.
fn unclued_answers(clues: [Clue], answers: Map<Entry, Answer>) -> List<Fault> {
  claim if result.is_empty() {
    every entry, _ in answers { has_clue(clues, entry) }
  }

  var counts = Map<Entry, Int>(), continued = Set<Entry>()
  for clue in clues {
    invariant every entry, _ in counts { has_clue(clues, entry) }
    invariant every entry in continued { has_clue(clues, entry) }

    counts.increment(clue.entry)
    for link in clue.continued { continued.add(continuation(link, clue, answers)) }
  }

  var faults = List<Fault>()
  for entry, answer in answers {
    count = counts.get(entry) else 0
    if count > 1 {
      faults.push(Fault { at: answer.start, message: "{entry} has {count} clues" })
    } else if count == 0 and not continued.has(entry) {
      faults.push(Fault { at: answer.start, message: "{entry} has no clue" })
    }
  }

  faults
}

fn clue_problems(
  clue: Clue,
  answers: Map<Entry, Answer>,
  details: clue_details.Checker,
) -> List<Text> {
  claim if result.is_empty() { answers.has(clue.entry) }

  entries = [clue.entry] + clue.continued.map(link => continuation(link, clue, answers))
  var problems = List<Text>(), parts = List<Answer>()
  for entry in entries {
    if answers.get(entry) is some(answer) {
      parts.push(answer)
    } else {
      problems.push("{clue.place} is for {entry}, which isn't in the grid")
    }
  }

  if parts.size == entries.size { problems += details.problems(clue, parts) }

  for link in clue.references {
    entry = resolve(link, clue, answers)
    if not answers.has(entry) {
      problems.push("the clue for {clue.entry} refers to {entry}, which isn't in the grid")
    }
  }

  if clue.is_blank { problems.push("the clue for {clue.entry} is blank") }
  problems
}

// Where to report a clue: the square that should have its number, or else the one that does.
fn squares_by_number(crossword: Crossword, answers: [Answer]) -> Map<Int, Position> {
  var squares = Map<Int, Position>()
  for row, cells in crossword.cells {
    for column, cell in cells {
      if cell.label is some(label) and label.parse_digits(10) is some(number) {
        squares[number] = Position { row, column }
      }
    }
  }

  for answer in answers { squares[answer.number] = answer.start }
  squares
}
