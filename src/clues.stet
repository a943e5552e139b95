// Compares a file's clues with the answers in its grid.
import ./crossword { Clue, Crossword, Entry }
import ./faults { Fault }
import ./grid { Answer, Position }

pub fn clue_faults(crossword: Crossword, answers: [Answer]) -> List<Fault> {
  unclued_answers(crossword.clues, answers) + stray_clues(crossword, answers)
}

fn entry_of(answer: Answer) -> Entry {
  Entry { number: answer.number, direction: answer.direction }
}

// Reports each answer that doesn't have exactly one clue.
fn unclued_answers(clues: [Clue], answers: [Answer]) -> List<Fault> {
  var counts = Map<Entry, Int>()
  for clue in clues { counts.increment(clue.entry) }

  var faults = List<Fault>()
  for answer in answers {
    count = counts.get(entry_of(answer)) else 0
    if count == 0 {
      faults.push(Fault { at: answer.start, message: "{answer.name()} has no clue" })
    }

    if count > 1 {
      faults.push(Fault { at: answer.start, message: "{answer.name()} has {count} clues" })
    }
  }

  faults
}

fn stray_clues(crossword: Crossword, answers: [Answer]) -> List<Fault> {
  by_entry = Map.of(answers, answer => (entry_of(answer), answer))
  squares = squares_by_number(crossword, answers)
  var faults = List<Fault>()
  for clue in crossword.clues {
    at: Position? = squares.get(clue.entry.number)
    if not by_entry.has(clue.entry) {
      faults.push(Fault {
        at,
        message: "{clue.place} is for {clue.entry}, which isn't in the grid",
      })
    } else if clue.is_blank {
      faults.push(Fault { at, message: "the clue for {clue.entry} is blank" })
    }
  }

  faults
}

// Where to report a clue: the square that should have its number, or else the one that does.
fn squares_by_number(crossword: Crossword, answers: [Answer]) -> Map<Int, Position> {
  var squares = Map<Int, Position>()
  for row, cells in crossword.cells {
    for column, cell in cells {
      if cell.label is some(label) and label.parse_digits(10) is some(number) {
        squares[number] = Position { row, column }
      }
    }
  }

  for answer in answers { squares[answer.number] = answer.start }
  squares
}
