// Whole reports with many faults that are alike, which are said once unless they never fold.
import server/scenarios
import ../helpers { file_of, ring_file, row_file }
import ../main { faulty, run_check, run_proofread }

const ring_clues =
  `{"Across": [[1, "Pet"], [3, "Grief"]], "Down": [[1, "Dairy animal"], [2, "Digit"]]}`

test "a fault that's repeated is said once, and every square is still marked" with scenarios {
  solution = `[["?", "?", "?"], ["?", "#", "?"], ["?", "?", "?"]]`
  expect run_check(ring_file(ring_clues, solution)) == faulty("""
    8 faults:
      row 1, column 1: has no solution (and 7 more like it)

        1   2   3
      ┌───┬───┬───┐
      │1! │!  │2! │
    1 │ ? │ ? │ ? │
      ├───┼───┼───┤
      │!  │███│!  │
    2 │ ? │███│ ? │
      ├───┼───┼───┤
      │3! │!  │!  │
    3 │ ? │ ? │ ? │
      └───┴───┴───┘
    ? no solution   ! fault
    """)
}

test "five alike faults are listed one by one" with scenarios {
  solution = `[["C", "A", "T"], ["?", "#", "?"], ["?", "?", "?"]]`
  expect run_check(ring_file(ring_clues, solution)) == faulty("""
    5 faults:
      row 2, column 1: has no solution
      row 2, column 3: has no solution
      row 3, column 1: has no solution
      row 3, column 2: has no solution
      row 3, column 3: has no solution

        1   2   3
      ┌───┬───┬───┐
      │1  │   │2  │
    1 │ C │ A │ T │
      ├───┼───┼───┤
      │!  │███│!  │
    2 │ ? │███│ ? │
      ├───┼───┼───┤
      │3! │!  │!  │
    3 │ ? │ ? │ ? │
      └───┴───┴───┘
    ? no solution   ! fault
    """)
}

test "six alike faults are said in the first one's place, among the others" with scenarios {
  members = """
    "puzzle": [[1, 0, 2], [0, "#", 0], [4, 0, 0]],
    "solution": [["C", "?", "T"], ["?", "#", "?"], ["?", "?", "?"]],
    "clues": \{"Across": [[1, ""], [3, "Grief"]],
      "Down": [[1, "Dairy animal"]]}
    """
  expect run_check(file_of(3, 3, members)) == faulty("""
    9 faults:
      row 1, column 1: the clue for 1 Across is blank
      row 1, column 2: has no solution (and 5 more like it)
      row 1, column 3: 2 Down has no clue
      row 3, column 1: is numbered 4, but should be 3

        1   2   3
      ┌───┬───┬───┐
      │1! │!  │2! │
    1 │ C │ ? │ T │
      ├───┼───┼───┤
      │!  │███│!  │
    2 │ ? │███│ ? │
      ├───┼───┼───┤
      │3! │!  │!  │
    3 │ ? │ ? │ ? │
      └───┴───┴───┘
    ? no solution   ! fault
    """)
}

test "faults that only begin with the same words aren't alike" with scenarios {
  solution = """
    [[\{"Across": "C"}, "?", \{"Across": "T"}], ["?", "#", "?"], [\{"Across": "W"}, "?", "E"]]
    """
  expect run_check(ring_file(ring_clues, solution)) == faulty("""
    7 faults:
      row 1, column 1: has no solution for its down answer
      row 1, column 2: has no solution
      row 1, column 3: has no solution for its down answer
      row 2, column 1: has no solution
      row 2, column 3: has no solution
      row 3, column 1: has no solution for its down answer
      row 3, column 2: has no solution

        1   2   3
      ┌───┬───┬───┐
      │1! │!  │2! │
    1 │C→ │ ? │T→ │
      ├───┼───┼───┤
      │!  │███│!  │
    2 │ ? │███│ ? │
      ├───┼───┼───┤
      │3! │!  │   │
    3 │W→ │ ? │ E │
      └───┴───┴───┘
    ? no solution   ! fault
    """)
}

test "a repeated fault is said once with --proofread too" with scenarios {
  clues = """
    \{"Across": [[1, "Pet (3)"], [3, "See 9-Down (3)"]],
     "Down": [[1, "Dairy animal (3)"], [2, "Digit (3)"]]}
    """
  solution = `[["C", "?", "?"], ["O", "#", "?"], ["?", "?", "?"]]`
  expect run_proofread(ring_file(clues, solution)) == faulty("""
    7 faults:
      row 1, column 2: has no solution (and 5 more like it)
      row 3, column 1: the clue for 3 Across refers to 9 Down, which isn't in the grid

        1   2   3
      ┌───┬───┬───┐
      │1  │!  │2! │
    1 │ C │ ? │ ? │
      ├───┼───┼───┤
      │   │███│!  │
    2 │ O │███│ ? │
      ├───┼───┼───┤
      │3! │!  │!  │
    3 │ ? │ ? │ ? │
      └───┴───┴───┘
    ? no solution   ! fault

    Across:
      1 C??: Pet (3)
      3 ???: See 9-Down (3)
    Down:
      1 CO?: Dairy animal (3)
      2 ???: Digit (3)
    """)
}

test "the grids' other disagreements are said once, and each set is counted by itself"
    with scenarios {
  cells = `"#", null, "#", `.repeat(6) + "\"#\", 1, 0, 0, 0, 0, 0"
  values = `"A", "A", null, `.repeat(6) + "null"
  members = """
    "puzzle": [[{cells}]], "solution": [[{values}]], "clues": \{"Across": [[1, "Pet"]]}
    """
  expect run_check(file_of(25, 1, members)).stdout.cut_text("\n\n").0 == """
    26 faults:
      row 1 of the solution has 19 squares, but the width is 25
      row 1, column 1: is a block in the puzzle, but playable in the solution (and 5 more like it)
      row 1, column 2: is a void in the puzzle, but playable in the solution (and 5 more like it)
      row 1, column 3: is a block in the puzzle, but a void in the solution (and 6 more like it)
      row 1, column 20: is playable in the puzzle, but missing from the solution (and 5 more like it)
    """
}

test "six needless numbers are listed one by one" with scenarios {
  members = """
    "puzzle": [[1, 9, 9, 9, 9, 9, 9]], "solution": [["K", "I", "T", "T", "E", "N", "S"]],
    "clues": \{"Across": [[1, "Pets"]]}
    """
  expect run_check(file_of(7, 1, members)) == faulty("""
    6 faults:
      row 1, column 2: is numbered 9, but no answer begins here
      row 1, column 3: is numbered 9, but no answer begins here
      row 1, column 4: is numbered 9, but no answer begins here
      row 1, column 5: is numbered 9, but no answer begins here
      row 1, column 6: is numbered 9, but no answer begins here
      row 1, column 7: is numbered 9, but no answer begins here

        1   2   3   4   5   6   7
      ┌───┬───┬───┬───┬───┬───┬───┐
      │1  │!  │!  │!  │!  │!  │!  │
    1 │ K │ I │ T │ T │ E │ N │ S │
      └───┴───┴───┴───┴───┴───┴───┘
    ! fault
    """)
}

test "every misnumbered square is listed, however many are alike" with scenarios {
  members = """
    "puzzle": [[1, 9, 9, 9, 9, 9, 9]], "solution": [["?", "?", "?", "?", "?", "?", "?"]],
    "clues": \{"Across": [[1, "Pet"]]}
    """
  expect run_check(file_of(7, 1, members)).stdout.cut_text("\n\n").0 == """
    13 faults:
      row 1, column 1: has no solution (and 6 more like it)
      row 1, column 2: is numbered 9, but no answer begins here
      row 1, column 3: is numbered 9, but no answer begins here
      row 1, column 4: is numbered 9, but no answer begins here
      row 1, column 5: is numbered 9, but no answer begins here
      row 1, column 6: is numbered 9, but no answer begins here
      row 1, column 7: is numbered 9, but no answer begins here
    """
}

test "every block that's only in the solution is listed, however many there are" with scenarios {
  members = """
    "puzzle": [[1, 0, 2, 0, 3], [0, "#", 0, "#", 0], [4, 0, 0, 0, 0]],
    "solution": [["#", "?", "#", "?", "#"], ["?", "#", "?", "#", "?"], ["#", "?", "#", "#", "?"]],
    "clues": \{"Across": [[1, "Top"], [4, "Bottom"]],
      "Down": [[1, "Left"], [2, "Middle"], [3, "Right"]]}
    """
  expect run_check(file_of(5, 3, members)) == faulty("""
    13 faults:
      row 1, column 1: is playable in the puzzle, but a block in the solution
      row 1, column 2: has no solution (and 6 more like it)
      row 1, column 3: is playable in the puzzle, but a block in the solution
      row 1, column 5: is playable in the puzzle, but a block in the solution
      row 3, column 1: is playable in the puzzle, but a block in the solution
      row 3, column 3: is playable in the puzzle, but a block in the solution
      row 3, column 4: is playable in the puzzle, but a block in the solution

        1   2   3   4   5
      ┌───┬───┬───┬───┬───┐
      │1! │!  │2! │!  │3! │
    1 │ ? │ ? │ ? │ ? │ ? │
      ├───┼───┼───┼───┼───┤
      │!  │███│!  │███│!  │
    2 │ ? │███│ ? │███│ ? │
      ├───┼───┼───┼───┼───┤
      │4! │!  │!  │!  │!  │
    3 │ ? │ ? │ ? │ ? │ ? │
      └───┴───┴───┴───┴───┘
    ? no solution   ! fault
    """)
}

test "every void that's only in the solution is listed, however many there are" with scenarios {
  squares = (`null "" `.repeat(6) + `"A"`).split(' ').map(square => copy square)
  expect run_check(row_file(squares)) == faulty("""
    12 faults:
      row 1, column 1: is playable in the puzzle, but a void in the solution
      row 1, column 2: has no solution (and 5 more like it)
      row 1, column 3: is playable in the puzzle, but a void in the solution
      row 1, column 5: is playable in the puzzle, but a void in the solution
      row 1, column 7: is playable in the puzzle, but a void in the solution
      row 1, column 9: is playable in the puzzle, but a void in the solution
      row 1, column 11: is playable in the puzzle, but a void in the solution

        1   2   3   4   5   6   7   8   9  10  11  12  13
      ┌───┬───┬───┬───┬───┬───┬───┬───┬───┬───┬───┬───┬───┐
      │1! │!  │!  │!  │!  │!  │!  │!  │!  │!  │!  │!  │   │
    1 │ ? │ ? │ ? │ ? │ ? │ ? │ ? │ ? │ ? │ ? │ ? │ ? │ A │
      └───┴───┴───┴───┴───┴───┴───┴───┴───┴───┴───┴───┴───┘
    ? no solution   ! fault
    """)
}
