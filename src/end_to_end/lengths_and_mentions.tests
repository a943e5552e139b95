// Whole reports on the lengths and mentions that --proofread finds in a clue's words.
import server/scenarios
import ../helpers { ring_drawing, ring_file }
import ../main { faulty, run_check, run_proofread, sound }

test "a wrong length or mention is a fault, and so is a bare length" with scenarios {
  clues = """
    \{"Across": [[1, "Pet (7)"], [3, "See 19-Down, and 19-Down again"]],
     "Down": [[1, "Dairy animal"], [2, "<b>(3)</b>"]]}
    """
  expect run_proofread(ring_file(clues)) == faulty("""
    3 faults:
      row 1, column 1: the clue for 1 Across is enumerated "7", but has 3 squares
      row 1, column 3: the clue for 2 Down has only a length
      row 3, column 1: the clue for 3 Across refers to 19 Down, which isn't in the grid

    {ring_drawing(faulty: [1, 2, 3])}

    Across:
      1 CAT: Pet (7)
      3 WOE: See 19-Down, and 19-Down again
    Down:
      1 COW: Dairy animal
      2 TOE: (3)
    """)
}

test "without --proofread, a clue's words aren't checked" with scenarios {
  clues = """
    \{"Across": [[1, "Pet (7)"], [3, "See 19-Down, and 19-Down again"]],
     "Down": [[1, "Dairy animal"], [2, "<b>(3)</b>"]]}
    """
  expect run_check(ring_file(clues)) == sound("""
    No faults.

    {ring_drawing()}
    """)
}

test "a length may count squares or letters, and the sheet shows whole values" with scenarios {
  clues = """
    \{"Across": [[1, "By its letters (5)"], [3, "Unfinished (9)"]],
     "Down": [[1, "By its squares (3)"], [2, "By neither (2,2)"]]}
    """
  solution = `[[{"Across": "C", "Down": "N"}, ["A", "U"], "TER"], ["O", "#", "S"], ["W", "?", "E"]]`
  expect run_proofread(ring_file(clues, solution)) == faulty("""
    2 faults:
      row 1, column 3: the clue for 2 Down is enumerated "2,2", but has 3 squares
      row 3, column 2: has no solution

        1    2   3
      ┌────┬───┬───┐
      │1   │   │2! │
    1 │C→N↓│A/U│TER│
      ├────┼───┼───┤
      │    │███│   │
    2 │ O  │███│ S │
      ├────┼───┼───┤
      │3   │!  │   │
    3 │ W  │ ? │ E │
      └────┴───┴───┘
    ? no solution   ! fault

    Across:
      1 C[A/U]TER: By its letters (5)
      3 W?E: Unfinished (9)
    Down:
      1 NOW: By its squares (3)
      2 TERSE: By neither (2,2)
    """)
}

test "mentions may share a direction, and other forms aren't guessed at" with scenarios {
  clues = """
    \{"Across": [
      [1, "Hit of the year (1975)"],
      \{"number": 3, "clue": "After 8&nbsp;DOWN (1-2)",
       "references": [\{"number": 8, "direction": "Down"}]}],
     "Down": [
      [1, "Theme of 3-, 2- and 1‑Across"],
      [2, "See 19, 19d, B9 Down or 9 downs (7, 2 words)"]]}
    """
  expect run_proofread(ring_file(clues)) == faulty("""
    2 faults:
      row 1, column 1: the clue for 1 Down refers to 2 Across, which isn't in the grid
      row 3, column 1: the clue for 3 Across refers to 8 Down, which isn't in the grid

    {ring_drawing(faulty: [1, 3])}

    Across:
      1 CAT: Hit of the year (1975)
      3 WOE: After 8 DOWN (1-2)
    Down:
      1 COW: Theme of 3-, 2- and 1‑Across
        3 Across: WOE
        1 Across: CAT
      2 TOE: See 19, 19d, B9 Down or 9 downs (7, 2 words)
    """)
}

test "a dash or a quotation mark that's written as HTML is read" with scenarios {
  clues = """
    \{"Across": [[1, "See 9&ndash;Down"], [3, "Grief (1&rsquo;5)"]],
     "Down": [
      [1, "&ldquo;Moo&rdquo; sayer&mdash;not 1&ndash;Across (1&ndash;2)"],
      [2, "Caf&eacute; digit, 9&amp;ndash;Down"]]}
    """
  expect run_proofread(ring_file(clues)) == faulty("""
    2 faults:
      row 1, column 1: the clue for 1 Across refers to 9 Down, which isn't in the grid
      row 3, column 1: the clue for 3 Across is enumerated "1’5", but has 3 squares

    {ring_drawing(faulty: [1, 3])}

    Across:
      1 CAT: See 9–Down
      3 WOE: Grief (1’5)
    Down:
      1 COW: “Moo” sayer—not 1–Across (1–2)
        1 Across: CAT
      2 TOE: Caf&eacute; digit, 9&ndash;Down
    """)
}
