// Gathers what matching and proofreading find in a file's clues, and puts each fault at its square.
import ./answer_key { AnswerKey, index_by_entry }
import ./clue_details
import ./crossword { Clue, Crossword }
import ./faults { Fault }
import ./grid { Answer, Position }
import ./matching { are_matched, clue_problems, unclued_answers }
import ./proofread { are_well_worded, wording_problems }

// A fault that's found without proofreading.
pub spec fn is_plain_fault(fault: Fault, crossword: Crossword, answers: [Answer]) -> Bool {
  key = AnswerKey(crossword, answers)
  squares = squares_by_number(crossword, answers)
  unclued_answers(crossword.clues, key.by_entry).has(fault) or any clue in crossword.clues {
    fault.at == squares.get(clue.entry.number)
      and fault.topic == :other
      and clue_problems(clue, key).has(fault.message)
  }
}

pub fn clue_faults(crossword: Crossword, answers: [Answer], should_proofread: Bool) -> List<Fault> {
  claim if result.is_empty() { are_matched(crossword.clues, index_by_entry(answers)) }
  claim if result.is_empty() and should_proofread { are_well_worded(crossword, answers) }

  // Apart from what clues say of their answers' letters and squares, nothing else is a fault.
  claim if not should_proofread
      and are_matched(crossword.clues, index_by_entry(answers))
      and crossword.clues.all(clue => not clue_details.has_details(clue)) {
    result.is_empty()
  }

  // Proofreading only adds to the faults.
  claim every fault: Fault {
    if is_plain_fault(fault, crossword, answers) {
      result.has(fault)
    } else {
      should_proofread or not result.has(fault)
    }
  }

  key = AnswerKey(crossword, answers)
  squares = squares_by_number(crossword, answers)
  unclued_answers(crossword.clues, key.by_entry) + crossword.clues.flat_map(clue => {
    faults_of(clue, squares.get(clue.entry.number), key, should_proofread)
  })
}

fn faults_of(clue: Clue, at: Position?, key: AnswerKey, should_proofread: Bool) -> List<Fault> {
  claim result.is_empty()
    == (clue_problems(clue, key).is_empty()
      and (not should_proofread or wording_problems(clue, key).is_empty()))
  claim every fault: Fault {
    result.has(fault)
      == (fault.at == at
        and fault.topic == :other
        and (clue_problems(clue, key).has(fault.message)
          or (should_proofread and wording_problems(clue, key).has(fault.message))))
  }

  var problems = clue_problems(clue, key)
  if should_proofread { add_new(edit problems, wording_problems(clue, key)) }

  problems.map(message => Fault { at, message })
}

// Adds each of `more` that isn't there yet.
fn add_new(edit problems: List<Text>, more: [Text]) {
  claim every problem: Text {
    problems.has(problem) == ((old problems).has(problem) or more.has(problem))
  }

  var seen = Set.of(problems)
  for problem in more {
    if seen.add(problem) { problems.push(problem) }
  }
}

// Where to report a clue: the square that should have its number, or else the one that does.
fn squares_by_number(crossword: Crossword, answers: [Answer]) -> Map<Int, Position> {
  var squares = Map<Int, Position>()
  for row, cells in crossword.cells {
    for column, cell in cells {
      if cell.label is some(label) and label.parse_digits(10) is some(number) {
        squares[number] = Position { row, column }
      }
    }
  }

  for answer in answers { squares[answer.number] = answer.start }
  squares
}
