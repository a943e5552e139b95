// Whole reports on a clue's `answer`, `enumeration` and `cells`.
import server/scenarios
import ../helpers { file_of, ring_drawing, ring_file, row_file }
import ../main { faulty, run_check, run_proofread }

test "each wrong detail is a fault, and proofreading repeats none" with scenarios {
  members = """
    "puzzle": [[1, \{"cell": 0, "value": "X"}, 0]], "solution": [["C", "A", "T"]],
    "clues": \{"Across": [\{"number": 1, "clue": "Pet (4)", "answer": "COT", "enumeration": "2,3",
      "cells": [[1, 1], [1, 2], [1, 3]]}]}
    """
  expect run_proofread(file_of(3, 1, members)) == faulty("""
    5 faults:
      row 1, column 1: the clue for 1 Across lists cells that aren't its answer's
      row 1, column 1: the clue for 1 Across gives the answer "COT", but the grid has "CAT"
      row 1, column 1: the clue for 1 Across is enumerated "2,3", but has 3 squares
      row 1, column 1: the clue for 1 Across is enumerated "4", but has 3 squares
      row 1, column 2: is given as "X", but its solution is "A"

        1   2   3
      ┌───┬───┬───┐
      │1! │*! │   │
    1 │ C │ A │ T │
      └───┴───┴───┘
    * see below   ! fault
    * row 1, column 2: given "X"

    Across:
      1 CAT: Pet (4)
    """)
}

test "an enumeration is checked if a word processor typed it" with scenarios {
  clues = """
    \{"Across": [
      \{"number": 1, "clue": "Pet", "enumeration": "3–4"},
      \{"number": 3, "clue": "Grief", "enumeration": "1’5"}],
     "Down": [
      \{"number": 1, "clue": "Dairy animal", "enumeration": "1\u{2011}2"},
      \{"number": 2, "clue": "Digit", "enumeration": "1,\u{a0}2"}]}
    """
  expect run_check(ring_file(clues)) == faulty("""
    2 faults:
      row 1, column 1: the clue for 1 Across is enumerated "3–4", but has 3 squares
      row 3, column 1: the clue for 3 Across is enumerated "1’5", but has 3 squares

    {ring_drawing(faulty: [1, 3])}
    """)
}

test "an enumeration and a length have to break where the answer's words do" with scenarios {
  members = """
    "puzzle": [[1, 0, 0, 0, 0, 0, 0, 0]], "solution": [["I", "C", "E", "C", "R", "E", "A", "M"]],
    "clues": \{"Across": [
      \{"number": 1, "clue": "Treat (5,3)", "answer": "ICE CREAM", "enumeration": "4,4"}]}
    """
  expect run_proofread(file_of(8, 1, members)) == faulty("""
    2 faults:
      row 1, column 1: the clue for 1 Across is enumerated "4,4", but gives the answer "ICE CREAM"
      row 1, column 1: the clue for 1 Across is enumerated "5,3", but gives the answer "ICE CREAM"

        1   2   3   4   5   6   7   8
      ┌───┬───┬───┬───┬───┬───┬───┬───┐
      │1! │   │   │   │   │   │   │   │
    1 │ I │ C │ E │ C │ R │ E │ A │ M │
      └───┴───┴───┴───┴───┴───┴───┴───┘
    ! fault

    Across:
      1 ICECREAM: Treat (5,3)
    """)
}

test "word breaks are only checked if there's a number for each word" with scenarios {
  blocks = `["#", "#", "#", "#", "#", "#", "#", "#"]`
  members = """
    "puzzle": [
      [1, 0, 0, 0, 0, 0, 0, 0], {blocks}, [2, 0, 0, 0, 0, 0, 0, 0], {blocks},
      [3, 0, 0, 0, 0, 0, 0, 0], {blocks}, [4, 0, 0, 0, 0, 0, 0, 0]],
    "solution": [
      ["I", "C", "E", "C", "R", "E", "A", "M"], {blocks},
      ["I", "C", "E", "C", "R", "E", "A", "M"], {blocks},
      ["C", "A", "T", "S", "E", "Y", "E", "S"], {blocks},
      ["O", "N", "E", "S", "I", "D", "E", "D"]],
    "clues": \{"Across": [
      \{"number": 1, "clue": "A clue (7,1)", "answer": "ICE CREAM", "enumeration": "8"},
      \{"number": 2, "clue": "A clue (7,1)", "answer": "ICECREAM", "enumeration": "4,4"},
      \{"number": 3, "clue": "A clue (7,1)", "answer": "CAT'S EYES", "enumeration": "4-4"},
      \{"number": 4, "clue": "A clue (7,1)", "answer": "ONE-SIDED", "enumeration": "5-3"}]}
    """
  expect run_check(file_of(8, 7, members)) == faulty("""
    1 fault:
      row 7, column 1: the clue for 4 Across is enumerated "5-3", but gives the answer "ONE-SIDED"

        1   2   3   4   5   6   7   8
      ┌───┬───┬───┬───┬───┬───┬───┬───┐
      │1  │   │   │   │   │   │   │   │
    1 │ I │ C │ E │ C │ R │ E │ A │ M │
      ├───┼───┼───┼───┼───┼───┼───┼───┤
      │███│███│███│███│███│███│███│███│
    2 │███│███│███│███│███│███│███│███│
      ├───┼───┼───┼───┼───┼───┼───┼───┤
      │2  │   │   │   │   │   │   │   │
    3 │ I │ C │ E │ C │ R │ E │ A │ M │
      ├───┼───┼───┼───┼───┼───┼───┼───┤
      │███│███│███│███│███│███│███│███│
    4 │███│███│███│███│███│███│███│███│
      ├───┼───┼───┼───┼───┼───┼───┼───┤
      │3  │   │   │   │   │   │   │   │
    5 │ C │ A │ T │ S │ E │ Y │ E │ S │
      ├───┼───┼───┼───┼───┼───┼───┼───┤
      │███│███│███│███│███│███│███│███│
    6 │███│███│███│███│███│███│███│███│
      ├───┼───┼───┼───┼───┼───┼───┼───┤
      │4! │   │   │   │   │   │   │   │
    7 │ O │ N │ E │ S │ I │ D │ E │ D │
      └───┴───┴───┴───┴───┴───┴───┴───┘
    ! fault
    """)
}

test "an answer or an enumeration isn't HTML" with scenarios {
  clue = `{"number": 1, "clue": "Scan", "answer": "X&ndash;RAY", "enumeration": "1&ndash;3"}`
  expect run_check(row_file([`"X"`, `"R"`, `"A"`, `"Y"`], clue)) == faulty("""
    1 fault:
      row 1, column 1: the clue for 1 Across gives the answer "X&ndash;RAY", but the grid has "XRAY"

    Not checked: the enumeration in clue 1 in the Across list.

        1   2   3   4
      ┌───┬───┬───┬───┐
      │1! │   │   │   │
    1 │ X │ R │ A │ Y │
      └───┴───┴───┴───┘
    ! fault
    """)
}
