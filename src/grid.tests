import ./model

// Builds a grid from a picture, in which # is a block, a space is a void, and T, R, B or L is a
// playable square with a bar on that side.
fn grid_of(rows: [Str]) -> Grid {
  Grid {
    rows: rows.map(row => row.bytes.map(c => Square {
      kind: match c {
        '#' => :block
        ' ' => :void
        else => :playable
      },
      bars: Sides { top: c == 'T', right: c == 'R', bottom: c == 'B', left: c == 'L' },
    })),
  }
}

fn answers_in(rows: [Str]) -> Text {
  grid_of(rows)
    .answers()
    .map(answer => "{answer.number} {answer.direction.title} ({answer.length})")
    .join(", ")
}

test "answers stop at the edge, a block or a void" {
  expect answers_in(["..#", "...", " .."])
    == "1 Across (2), 1 Down (2), 2 Down (3), 3 Across (3), 4 Down (2), 5 Across (2)"
}

test "a bar separates both neighbors, whichever one declares it" {
  expect answers_in([each(".R..", "..L.", ".RL.")]) == "1 Across (2), 2 Across (2)"
  expect answers_in([".", "B", ".", "."]) == "1 Down (2), 2 Down (2)"
  expect answers_in([".", ".", "T", "."]) == "1 Down (2), 2 Down (2)"
}

test "a bar on the edge changes nothing" { expect answers_in(["LTBR"]) == "1 Across (4)" }

test "a single square isn't an answer" {
  expect answers_in([".#R.."]) == "1 Across (2)"
  expect answers_in([each(".", "#", " ", "")]) == ""
  expect answers_in([]) == ""
}

test "what's missing from a short row is a void" {
  expect answers_in(["..", ".", ".."]) == "1 Across (2), 1 Down (3), 2 Across (2)"
}

test "the answers are those of the plain model" (sketch: model.Sketch) {
  grid = Grid {
    rows: sketch.squares[..sketch.height].map(row => row[..sketch.width].map(square => Square {
      kind: match square.kind {
        :block => :block
        :void => :void
        else => :playable
      },
      bars: Sides {
        top: square.declares(:top),
        right: square.declares(:right),
        bottom: square.declares(:bottom),
        left: square.declares(:left),
      },
    })),
  }

  found = grid.answers().map(answer => model.Word {
    number: answer.number,
    is_across: answer.direction == :across,
    squares: answer.squares().map(at => (at.row, at.column)),
  })

  expect found == sketch.words()
}
