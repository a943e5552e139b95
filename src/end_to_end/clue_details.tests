// Whole reports on a clue's `answer`, `enumeration` and `cells`.
import server/scenarios
import ../helpers { file_of, ring_drawing, ring_file }
import ../main { faulty, run_check, run_proofread }

test "an enumeration is checked if a word processor typed it" with scenarios {
  clues = """
    \{"Across": [
      \{"number": 1, "clue": "Pet", "enumeration": "3–4"},
      \{"number": 3, "clue": "Grief", "enumeration": "1’5"}],
     "Down": [
      \{"number": 1, "clue": "Dairy animal", "enumeration": "1\u{2011}2"},
      \{"number": 2, "clue": "Digit", "enumeration": "1,\u{a0}2"}]}
    """
  expect run_check(ring_file(clues)) == faulty("""
    2 faults:
      row 1, column 1: the clue for 1 Across is enumerated "3–4", but has 3 squares
      row 3, column 1: the clue for 3 Across is enumerated "1’5", but has 3 squares

    {ring_drawing(faulty: [1, 3])}
    """)
}

test "an enumeration and a length have to break where the answer's words do" with scenarios {
  members = """
    "puzzle": [[1, 0, 0, 0, 0, 0, 0, 0]], "solution": [["I", "C", "E", "C", "R", "E", "A", "M"]],
    "clues": \{"Across": [
      \{"number": 1, "clue": "Treat (5,3)", "answer": "ICE CREAM", "enumeration": "4,4"}]}
    """
  expect run_proofread(file_of(8, 1, members)) == faulty("""
    2 faults:
      row 1, column 1: the clue for 1 Across is enumerated "4,4", but gives the answer "ICE CREAM"
      row 1, column 1: the clue for 1 Across is enumerated "5,3", but gives the answer "ICE CREAM"

        1   2   3   4   5   6   7   8
      ┌───┬───┬───┬───┬───┬───┬───┬───┐
      │1! │   │   │   │   │   │   │   │
    1 │ I │ C │ E │ C │ R │ E │ A │ M │
      └───┴───┴───┴───┴───┴───┴───┴───┘
    ! fault

    Across:
      1 ICECREAM: Treat (5,3)
    """)
}

test "word breaks are only checked if there's a number for each word" with scenarios {
  blocks = `["#", "#", "#", "#", "#", "#", "#", "#"]`
  members = """
    "puzzle": [
      [1, 0, 0, 0, 0, 0, 0, 0], {blocks}, [2, 0, 0, 0, 0, 0, 0, 0], {blocks},
      [3, 0, 0, 0, 0, 0, 0, 0], {blocks}, [4, 0, 0, 0, 0, 0, 0, 0]],
    "solution": [
      ["I", "C", "E", "C", "R", "E", "A", "M"], {blocks},
      ["I", "C", "E", "C", "R", "E", "A", "M"], {blocks},
      ["C", "A", "T", "S", "E", "Y", "E", "S"], {blocks},
      ["O", "N", "E", "S", "I", "D", "E", "D"]],
    "clues": \{"Across": [
      \{"number": 1, "clue": "A clue (7,1)", "answer": "ICE CREAM", "enumeration": "8"},
      \{"number": 2, "clue": "A clue (7,1)", "answer": "ICECREAM", "enumeration": "4,4"},
      \{"number": 3, "clue": "A clue (7,1)", "answer": "CAT'S EYES", "enumeration": "4-4"},
      \{"number": 4, "clue": "A clue (7,1)", "answer": "ONE-SIDED", "enumeration": "5-3"}]}
    """
  expect run_check(file_of(8, 7, members)) == faulty("""
    1 fault:
      row 7, column 1: the clue for 4 Across is enumerated "5-3", but gives the answer "ONE-SIDED"

        1   2   3   4   5   6   7   8
      ┌───┬───┬───┬───┬───┬───┬───┬───┐
      │1  │   │   │   │   │   │   │   │
    1 │ I │ C │ E │ C │ R │ E │ A │ M │
      ├───┼───┼───┼───┼───┼───┼───┼───┤
      │███│███│███│███│███│███│███│███│
    2 │███│███│███│███│███│███│███│███│
      ├───┼───┼───┼───┼───┼───┼───┼───┤
      │2  │   │   │   │   │   │   │   │
    3 │ I │ C │ E │ C │ R │ E │ A │ M │
      ├───┼───┼───┼───┼───┼───┼───┼───┤
      │███│███│███│███│███│███│███│███│
    4 │███│███│███│███│███│███│███│███│
      ├───┼───┼───┼───┼───┼───┼───┼───┤
      │3  │   │   │   │   │   │   │   │
    5 │ C │ A │ T │ S │ E │ Y │ E │ S │
      ├───┼───┼───┼───┼───┼───┼───┼───┤
      │███│███│███│███│███│███│███│███│
    6 │███│███│███│███│███│███│███│███│
      ├───┼───┼───┼───┼───┼───┼───┼───┤
      │4! │   │   │   │   │   │   │   │
    7 │ O │ N │ E │ S │ I │ D │ E │ D │
      └───┴───┴───┴───┴───┴───┴───┴───┘
    ! fault
    """)
}
