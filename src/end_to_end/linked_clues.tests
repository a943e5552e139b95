// Whole reports on clues that are for several answers.
import server/scenarios
import ../helpers { file_of }
import ../main { faulty, run_proofread, sound }

test "a linked clue's length is that of all its answers" with scenarios {
  members = """
    "puzzle": [[1, \{"cell": 0, "style": \{"barred": "R"}}, 2, 0, 0]],
    "solution": [["A", "M", "T", "O", "O"]],
    "clues": \{"Across": [
      \{"number": 1, "clue": "Retort (2)",
       "continued": [\{"number": 2, "direction": "Across"}]},
      [2, "See 1 across"]]}
    """
  expect run_proofread(file_of(5, 1, members)) == faulty("""
    1 fault:
      row 1, column 1: the clue for 1 Across is enumerated "2", but has 5 squares

        1   2   3   4   5
      ┌───┬───┰───┬───┬───┐
      │1! │   ┃2  │   │   │
    1 │ A │ M ┃ T │ O │ O │
      └───┴───┸───┴───┴───┘
    ! fault

    Across:
      1 AM TOO: Retort (2)
      2 TOO: See 1 across
        1 Across: AM
    """)
}

test "a clue that returns to its first number isn't the clue for the other answer" with scenarios {
  members = """
    "puzzle": [[1, 0, 0, "#", 2, 0, 0, 0], [0, "#", "#", "#", "#", "#", "#", "#"]],
    "solution": [["N", "E", "W", "#", "Y", "O", "R", "K"],
      ["O", "#", "#", "#", "#", "#", "#", "#"]],
    "clues": \{"Across": [\{"numbers": [1, 2, 1, 2], "clue": "Sinatra song"}]}
    """
  expect run_proofread(file_of(8, 2, members)) == faulty("""
    1 fault:
      row 1, column 1: 1 Down has no clue

        1   2   3   4   5   6   7   8
      ┌───┬───┬───┬───┬───┬───┬───┬───┐
      │1! │   │   │███│2  │   │   │   │
    1 │ N │ E │ W │███│ Y │ O │ R │ K │
      ├───┼───┼───┼───┼───┼───┼───┼───┤
      │   │███│███│███│███│███│███│███│
    2 │ O │███│███│███│███│███│███│███│
      └───┴───┴───┴───┴───┴───┴───┴───┘
    ! fault

    Across:
      1 NEW YORK NEW YORK: Sinatra song
      2 YORK: (see 1 Across)
    Down:
      1 NO: (no clue)
    """)
}

test "a clue may return to its first number where only one answer begins" with scenarios {
  members = """
    "puzzle": [[1, 0, 0, "#", 2, 0, 0, 0]], "solution": [["N", "E", "W", "#", "Y", "O", "R", "K"]],
    "clues": \{"Across": [
      \{"number": "1/2/1/2", "clue": "Sinatra song (3,4,3,4)", "answer": "NEW YORK, NEW YORK"}]}
    """
  expect run_proofread(file_of(8, 1, members)) == sound("""
    No faults.

        1   2   3   4   5   6   7   8
      ┌───┬───┬───┬───┬───┬───┬───┬───┐
      │1  │   │   │███│2  │   │   │   │
    1 │ N │ E │ W │███│ Y │ O │ R │ K │
      └───┴───┴───┴───┴───┴───┴───┴───┘

    Across:
      1 NEW YORK NEW YORK: Sinatra song (3,4,3,4)
      2 YORK: (see 1 Across)
    """)
}
