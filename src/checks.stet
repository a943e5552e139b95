// Compares what a file says of its squares with what its grid implies.
import ./crossword { Crossword }
import ./faults { Fault, excerpt, quoted }
import ./grid { Position }

pub fn size_faults(crossword: Crossword) -> List<Fault> {
  grid_size_faults("puzzle", crossword.cells, crossword.width, crossword.height)
}

fn grid_size_faults<T>(name: Str, rows: [List<T>], width: Int, height: Int) -> List<Fault> {
  var faults = List<Fault>()
  if rows.size != height {
    faults.push(Fault {
      message: "the {name} has {rows.size.with_noun("row", "rows")}, but the height is {height}",
    })
  }

  for index, row in rows {
    if row.size != width {
      squares = row.size.with_noun("square", "squares")
      faults.push(Fault {
        message: "row {index + 1} of the {name} has {squares}, but the width is {width}",
      })
    }
  }

  faults
}

// `numbers` has the number of each square that should have one.
pub fn number_faults(crossword: Crossword, numbers: Map<Position, Int>) -> List<Fault> {
  var faults = List<Fault>()
  for row, cells in crossword.cells {
    for column, cell in cells {
      at = Position { row, column }
      if number_problem(cell.label, numbers.get(at)) is some(message) {
        faults.push(Fault { at, message })
      }
    }
  }

  faults
}

fn number_problem(label: Text?, number: Int?) -> Text? {
  match (label, number) {
    (none, none) => none
    (none, some(wanted)) => "has no number, but should be {wanted}"
    (some(given), none) => "{describe_label(given)}, but no answer begins here"
    (some(given), some(wanted)) => if given.parse_digits(10) == wanted {
      none
    } else {
      "{describe_label(given)}, but should be {wanted}"
    }
  }
}

fn describe_label(label: Str) -> Text {
  if label.bytes.all(c => c.is_digit()) {
    "is numbered {excerpt(label)}"
  } else {
    "is labeled {quoted(label)}"
  }
}
