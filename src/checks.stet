// Compares what a file says of its squares with what its grid implies.
import unicode
import ./crossword { Cell, Crossword, Solution }
import ./faults { Fault, excerpt, quoted }
import ./grid { Answer, Direction, Grid, Position, connects_from, is_read_before, lies_in_answer }

spec fn has_size<T: Exact>(rows: [List<T>], width: Int, height: Int) -> Bool {
  rows.size == height and every row in rows { row.size == width }
}

pub spec fn matches_dimensions(crossword: Crossword) -> Bool {
  has_size(crossword.cells, crossword.width, crossword.height)
    and if crossword.solution is some(rows) {
      has_size(rows, crossword.width, crossword.height)
    } else {
      true
    }
}

pub fn size_faults(crossword: Crossword) -> List<Fault> {
  claim result.is_empty() == matches_dimensions(crossword)

  in_puzzle = grid_size_faults("puzzle", crossword.cells, crossword.width, crossword.height)
  solution = crossword.solution else return in_puzzle
  in_puzzle + grid_size_faults("solution", solution, crossword.width, crossword.height)
}

fn grid_size_faults<T>(name: Str, rows: [List<T>], width: Int, height: Int) -> List<Fault> {
  claim result.is_empty() == has_size(rows, width, height)

  var faults = List<Fault>()
  if rows.size != height {
    faults.push(Fault {
      message: "the {name} has {rows.size.with_noun("row", "rows")}, but the height is {height}",
    })
  }

  for index, row in rows {
    if row.size != width {
      squares = row.size.with_noun("square", "squares")
      faults.push(Fault {
        message: "row {index + 1} of the {name} has {squares}, but the width is {width}",
      })
    }
  }

  faults
}

pub spec fn is_in_puzzle(crossword: Crossword, at: Position) -> Bool {
  0 <= at.row < crossword.cells.size and 0 <= at.column < crossword.cells[at.row].size
}

pub spec fn is_misnumbered(
  crossword: Crossword,
  numbers: Map<Position, Int>,
  at: Position,
) -> Bool {
  is_in_puzzle(crossword, at) and match crossword.cells[at.row][at.column].label {
    none => numbers.has(at)
    some(label) => not numbers.has(at) or label.parse_digits(10) != numbers[at]
  }
}

pub spec fn reports(faults: [Fault], at: Position) -> Bool {
  any fault in faults { fault.at == at }
}

// `numbers` has the number of each square that should have one.
pub fn number_faults(crossword: Crossword, numbers: Map<Position, Int>) -> List<Fault> {
  claim every at: Position {
    reports(result, at) == is_misnumbered(crossword, numbers, at)
  }

  claim every fault in result { fault.at is not none and fault.topic == :misnumbering }

  var faults = List<Fault>()
  for row, cells in crossword.cells {
    for column, cell in cells {
      invariant every at: Position {
        reports(faults, at)
          == (is_read_before(at, Position { row, column })
            and is_misnumbered(crossword, numbers, at))
      }

      at = Position { row, column }
      if number_problem(cell.label, numbers.get(at)) is some(message) {
        faults.push(Fault { at, message, topic: :misnumbering })
      }
    }
  }

  faults
}

fn number_problem(label: Text?, number: Int?) -> Text? {
  match (label, number) {
    (none, none) => none
    (none, some(wanted)) => "has no number, but should be {wanted}"
    (some(given), none) => "{describe_label(given)}, but no answer begins here"
    (some(given), some(wanted)) => if given.parse_digits(10) == wanted {
      none
    } else {
      "{describe_label(given)}, but should be {wanted}"
    }
  }
}

fn describe_label(label: Str) -> Text {
  if label.bytes.all(c => c.is_digit()) {
    "is numbered {excerpt(label)}"
  } else {
    "is labeled {quoted(label)}"
  }
}

// The solution grid has this square of the puzzle, as the same kind, with a value just if it's
// playable. It then has one for each answer that runs through it, and accepts any that's given.
pub spec fn is_solved(crossword: Crossword, grid: Grid, at: Position) -> Bool {
  rows = crossword.solution else return false
  if not (is_in_puzzle(crossword, at) and at.row < rows.size and at.column < rows[at.row].size) {
    return false
  }

  solution = rows[at.row][at.column]
  cell = crossword.cells[at.row][at.column]
  if cell.kind != :playable {
    return solution.kind == cell.kind and solution.across.size + solution.down.size == 0
  }

  solution.kind == :playable
    and solution.across.size + solution.down.size > 0
    and (solution.across.size > 0 or not lies_in_answer(grid, at, :across))
    and (solution.down.size > 0 or not lies_in_answer(grid, at, :down))
    and if cell.given is some(given) {
      accepts(solution.across + solution.down, given)
    } else {
      true
    }
}

spec fn accepts(values: [Text], given: Str) -> Bool {
  any value in values { unicode.name_key(value) == unicode.name_key(given) }
}

pub spec fn is_unsolved(crossword: Crossword, grid: Grid, at: Position) -> Bool {
  is_in_puzzle(crossword, at) and not is_solved(crossword, grid, at)
}

// The square is playable in the puzzle, but a block or a void in the solution.
pub spec fn is_misplaced_gap(crossword: Crossword, at: Position) -> Bool {
  rows = crossword.solution else return false
  is_in_puzzle(crossword, at)
    and crossword.cells[at.row][at.column].kind == :playable
    and at.row < rows.size
    and at.column < rows[at.row].size
    and rows[at.row][at.column].kind != :playable
}

// The fault is at this square, and its words say that it's a misplaced gap.
pub spec fn is_worded_as_gap(fault: Fault, at: Position) -> Bool {
  fault.at == at
    and (fault.message == "is playable in the puzzle, but a block in the solution"
      or fault.message == "is playable in the puzzle, but a void in the solution")
}

// One of the faults reports a misplaced gap here, with the topic that keeps it on the list.
pub spec fn has_unfoldable_gap_fault(faults: [Fault], at: Position) -> Bool {
  any fault in faults {
    is_worded_as_gap(fault, at) and fault.topic == :misplaced_gap
  }
}

spec fn has_letter(crossword: Crossword, answer: Answer, offset: Int) -> Bool {
  rows = crossword.solution else return false
  start = answer.start
  match answer.direction {
    :across => rows.get(start.row) is some(row)
      and row.get(start.column + offset) is some(square)
      and square.across.size > 0
    :down => rows.get(start.row + offset) is some(row)
      and row.get(start.column) is some(square)
      and square.down.size > 0
  }
}

// The harm that `is_solved` is there to prevent: an answer that lacks one of its letters.
pub proof fn no_letter_is_missing(crossword: Crossword, grid: Grid, answer: Answer, offset: Int) {
  require grid == crossword.grid(), grid.answers().has(answer), 0 <= offset < answer.length
  require every at: Position { not is_unsolved(crossword, grid, at) }
  claim has_letter(crossword, answer, offset)

  // Each square of an answer connects to the next, or if it's the last, to the one before.
  prove connects_from(grid, answer.start, answer.direction, min(offset, answer.length - 2))
}

// A square that's only in the solution grid is left to `size_faults`.
pub fn solution_faults(crossword: Crossword, grid: Grid) -> List<Fault> {
  claim if crossword.solution is none {
    not result.is_empty()
  } else {
    (every at: Position { reports(result, at) == is_unsolved(crossword, grid, at) })
      and every fault in result { fault.at is not none }
  }

  claim every at: Position {
    if is_misplaced_gap(crossword, at) { has_unfoldable_gap_fault(result, at) }
  }

  if crossword.solution is none { return [Fault { message: "the file has no solution grid" }] }
  var faults = List<Fault>()
  for row, cells in crossword.cells {
    for column, cell in cells {
      invariant every at: Position {
        reports(faults, at)
          == (is_read_before(at, Position { row, column }) and is_unsolved(crossword, grid, at))
      }

      invariant every at: Position {
        if is_read_before(at, Position { row, column }) and is_misplaced_gap(crossword, at) {
          has_unfoldable_gap_fault(faults, at)
        }
      }

      at = Position { row, column }
      if solution_fault(cell, crossword.solution_at(at), grid, at) is some(fault) {
        faults.push(fault)
      }
    }
  }

  faults
}

fn solution_fault(cell: Cell, found: read Solution?, grid: Grid, at: Position) -> Fault? {
  require at.row >= 0, at.column >= 0

  solution = found else {
    message = "is {cell.kind.phrase} in the puzzle, but missing from the solution"
    return Fault { at, message }
  }

  if solution.kind != cell.kind {
    return Fault {
      at,
      message: "is {cell.kind.phrase} in the puzzle, but {solution.kind.phrase} in the solution",
      topic: if cell.kind == :playable { :misplaced_gap } else { :other },
    }
  }

  Fault { at, message: try value_problem(cell, solution, grid, at) }
}

// What's wrong with the values of a square that's of the same kind in both grids.
fn value_problem(cell: Cell, solution: Solution, grid: Grid, at: Position) -> Text? {
  require at.row >= 0, at.column >= 0

  values = solution.across + solution.down
  if cell.kind != :playable {
    return "is {cell.kind.phrase}, but has the solution {quoted(try values.first())}"
  }

  if values.is_empty() { return "has no solution" }
  for direction in Direction.all {
    if solution.values(direction).is_empty() and grid.is_in_answer(at, direction) {
      return "has no solution for its {direction.name} answer"
    }
  }

  given_problem(try cell.given, values)
}

fn given_problem(given: Str, values: [Text]) -> Text? {
  require values.size > 0

  key = unicode.name_key(given)
  if values.any(value => unicode.name_key(value) == key) { return none }
  "is given as {quoted(given)}, but its solution is {quoted(values[0])}"
}
