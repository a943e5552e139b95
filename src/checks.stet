// Compares what a file says of its squares with what its grid implies.
import unicode
import ./crossword { Cell, Crossword, Solution }
import ./faults { Fault, excerpt, quoted }
import ./grid { Direction, Grid, Position }

pub fn size_faults(crossword: Crossword) -> List<Fault> {
  in_puzzle = grid_size_faults("puzzle", crossword.cells, crossword.width, crossword.height)
  solution = crossword.solution else return in_puzzle
  in_puzzle + grid_size_faults("solution", solution, crossword.width, crossword.height)
}

fn grid_size_faults<T>(name: Str, rows: [List<T>], width: Int, height: Int) -> List<Fault> {
  var faults = List<Fault>()
  if rows.size != height {
    faults.push(Fault {
      message: "the {name} has {rows.size.with_noun("row", "rows")}, but the height is {height}",
    })
  }

  for index, row in rows {
    if row.size != width {
      squares = row.size.with_noun("square", "squares")
      faults.push(Fault {
        message: "row {index + 1} of the {name} has {squares}, but the width is {width}",
      })
    }
  }

  faults
}

// `numbers` has the number of each square that should have one.
pub fn number_faults(crossword: Crossword, numbers: Map<Position, Int>) -> List<Fault> {
  var faults = List<Fault>()
  for row, cells in crossword.cells {
    for column, cell in cells {
      at = Position { row, column }
      if number_problem(cell.label, numbers.get(at)) is some(message) {
        faults.push(Fault { at, message })
      }
    }
  }

  faults
}

fn number_problem(label: Text?, number: Int?) -> Text? {
  match (label, number) {
    (none, none) => none
    (none, some(wanted)) => "has no number, but should be {wanted}"
    (some(given), none) => "{describe_label(given)}, but no answer begins here"
    (some(given), some(wanted)) => if given.parse_digits(10) == wanted {
      none
    } else {
      "{describe_label(given)}, but should be {wanted}"
    }
  }
}

fn describe_label(label: Str) -> Text {
  if label.bytes.all(c => c.is_digit()) {
    "is numbered {excerpt(label)}"
  } else {
    "is labeled {quoted(label)}"
  }
}

// A square that's only in the solution grid is left to `size_faults`.
pub fn solution_faults(crossword: Crossword, grid: Grid) -> List<Fault> {
  if crossword.solution is none { return [Fault { message: "the file has no solution grid" }] }
  var faults = List<Fault>()
  for row, cells in crossword.cells {
    for column, cell in cells {
      at = Position { row, column }
      if solution_problem(cell, crossword.solution_at(at), grid, at) is some(message) {
        faults.push(Fault { at, message })
      }
    }
  }

  faults
}

fn solution_problem(cell: Cell, found: read Solution?, grid: Grid, at: Position) -> Text? {
  solution = found else return "is {cell.kind.phrase} in the puzzle, but missing from the solution"
  if solution.kind != cell.kind {
    return "is {cell.kind.phrase} in the puzzle, but {solution.kind.phrase} in the solution"
  }

  if cell.kind != :playable { return none }
  if solution.across.is_empty() and solution.down.is_empty() { return "has no solution" }
  for direction in Direction.all {
    if solution.values(direction).is_empty() and grid.is_in_answer(at, direction) {
      return "has no solution for its {direction.name} answer"
    }
  }

  given_problem(try cell.given, solution.across + solution.down)
}

fn given_problem(given: Str, values: [Text]) -> Text? {
  key = unicode.name_key(given)
  if values.any(value => unicode.name_key(value) == key) { return none }
  "is given as {quoted(given)}, but its solution is {quoted(values[0])}"
}
