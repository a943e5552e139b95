// Whole reports on unfinished puzzles: placeholders in the solution, and blank clues.
import server/scenarios
import ../helpers { file_of, row_file }
import ../main { faulty, run_check, run_proofread, sound }

test "a half-filled grid doesn't pass" with scenarios {
  expect run_check(row_file([`"C"`, `"?"`, `"?"`])) == faulty("""
    2 faults:
      row 1, column 2: has no solution
      row 1, column 3: has no solution

        1   2   3
      ┌───┬───┬───┐
      │1  │!  │!  │
    1 │ C │ ? │ ? │
      └───┴───┴───┘
    ? no solution   ! fault
    """)
}

test "a question mark is a value if the charset has it" with scenarios {
  expect run_check(row_file([`"C"`, `"?"`, `"T"`], more: `, "charset": "ACT?"`)) == sound("""
    No faults.

    Not checked: "charset".

        1   2   3
      ┌───┬───┬───┐
      │1  │*  │   │
    1 │ C │ ? │ T │
      └───┴───┴───┘
    * see below
    * row 1, column 2: solution "?"
    """)
}

test "a question mark is empty in a list or an object, and with a space beside it" with scenarios {
  squares: List<Text> = [
    `["C", "?"]`,
    `{"value": " ?", "style": {"shapebg": "circle"}}`,
    `{"Across": "?"}`,
  ]
  expect run_check(row_file(squares, more: `, "charset": "ACT"`)) == faulty("""
    2 faults:
      row 1, column 2: has no solution
      row 1, column 3: has no solution

    Not checked: "charset".

        1   2   3
      ┌───┬───┬───┐
      │1  │!  │!  │
    1 │ C │(?)│ ? │
      └───┴───┴───┘
    ( ) circled   ? no solution   ! fault
    """)
}

test "no other placeholder is guessed at" with scenarios {
  expect run_check(row_file([`"-"`, `"."`, `"??"`, `"A?"`, `"0.0"`])) == sound("""
    No faults.

        1   2   3   4   5
      ┌───┬───┬───┬───┬───┐
      │1  │   │*  │*  │   │
    1 │ - │ . │?? │A? │0.0│
      └───┴───┴───┴───┴───┘
    * see below
    * row 1, column 3: solution "??"
    * row 1, column 4: solution "A?"
    """)
}

test "a slightly miswritten mark isn't a letter" with scenarios {
  expect run_check(row_file([`"C"`, `" 0"`, `0.0`, `"T"`, `"# "`])) == faulty("""
    3 faults:
      row 1, column 2: has no solution
      row 1, column 3: has no solution
      row 1, column 5: is playable in the puzzle, but a block in the solution

        1   2   3   4   5
      ┌───┬───┬───┬───┬───┐
      │1  │!  │!  │   │!  │
    1 │ C │ ? │ ? │ T │ ? │
      └───┴───┴───┴───┴───┘
    ? no solution   ! fault
    """)
}

test "a miswritten block is a block in the solution, but a label in the puzzle" with scenarios {
  members = """
    "puzzle": [[1, 0, "# "]], "solution": [["H", "I", "# "]], "clues": \{"Across": [[1, "Hello"]]}
    """
  expect run_check(file_of(3, 1, members)) == faulty("""
    2 faults:
      row 1, column 3: is labeled "# ", but no answer begins here
      row 1, column 3: is playable in the puzzle, but a block in the solution

        1   2   3
      ┌───┬───┬───┐
      │1  │   │!  │
    1 │ H │ I │ ? │
      └───┴───┴───┘
    ? no solution   ! fault
    """)
}

fn two_by_two(across: Str, down: Str) -> Text {
  file_of(2, 2, """
    "puzzle": [[1, 2], [3, 0]], "solution": [["A", "T"], ["N", "O"]],
    "clues": \{"Across": {across}, "Down": {down}}
    """)
}

test "a clue whose HTML shows nothing is blank" with scenarios {
  across = `[[1, "&nbsp;"], [3, "<i></i>"]]`
  down = `[[1, "<B> &#160;</B><br/>"], {"number": 2, "clue": "&#x200B;&shy;"}]`
  expect run_check(two_by_two(across, down)) == faulty("""
    4 faults:
      row 1, column 1: the clue for 1 Across is blank
      row 1, column 1: the clue for 1 Down is blank
      row 1, column 2: the clue for 2 Down is blank
      row 2, column 1: the clue for 3 Across is blank

        1   2
      ┌───┬───┐
      │1! │2! │
    1 │ A │ T │
      ├───┼───┤
      │3! │   │
    2 │ N │ O │
      └───┴───┘
    ! fault
    """)
}

test "a clue that's an image, or only looks like a tag, isn't blank" with scenarios {
  across = `[[1, "<3"], [3, "&#60;i&#62;"]]`
  down = `[[1, "<IMG src=\"an.png\">"], {"number": 2, "clue": "<i"}]`
  expect run_check(two_by_two(across, down)) == sound("""
    No faults.

        1   2
      ┌───┬───┐
      │1  │2  │
    1 │ A │ T │
      ├───┼───┤
      │3  │   │
    2 │ N │ O │
      └───┴───┘
    """)
}

test "a clue whose text shows nothing is its image, if it has one" with scenarios {
  across = `[{"number": "1/1", "clue": "&shy;<i></i>", "image": "a.png"}, [3, "Nay"]]`
  down = `[{"number": 2, "clue": "&nbsp;", "image": " "}]`
  expect run_proofread(two_by_two(across, down)) == faulty("""
    1 fault:
      row 1, column 2: the clue for 2 Down is blank

        1   2
      ┌───┬───┐
      │1  │2! │
    1 │ A │ T │
      ├───┼───┤
      │3  │   │
    2 │ N │ O │
      └───┴───┘
    ! fault

    Across:
      1 AT AN: [image]
      3 NO: Nay
    Down:
      1 AN: (see 1 Across)
      2 TO: (blank)
    """)
}
