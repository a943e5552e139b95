// Helpers that write small ipuz files and check them. Their text arguments are pieces of JSON.
import ./report

// A version 2 crossword with these members.
pub fn file_of(width: Int, height: Int, members: Str) -> Text {
  `{"version": "http://ipuz.org/v2", "kind": ["http://ipuz.org/crossword#1"], `
    + "\"dimensions\": \{\"width\": {width}, \"height\": {height}}, {members}}"
}

// A single Across answer, with a solution for each square. `more` is any further members of the
// file, each after a comma.
pub fn row_file(squares: [Text], clue: Str = `[1, "Pet"]`, more: Str = "") -> Text {
  file_of(squares.size, 1, """
    "puzzle": [[1{", 0".repeat(squares.size - 1)}]], "solution": [[{squares.join(", ")}]],
    "clues": \{"Across": [{clue}]}{more}
    """)
}

pub const ring_solution = `[["C", "A", "T"], ["O", "#", "O"], ["W", "O", "E"]]`

// The ring is a 3 by 3 grid with a block in its middle.
//
//   C A T    1 Across is CAT, and 3 Across is WOE.
//   O # O    1 Down is COW, and 2 Down is TOE.
//   W O E
pub fn ring_file(clues: Str, solution: Str = ring_solution) -> Text {
  file_of(3, 3, """
    "puzzle": [[1, 0, 2], [0, "#", 0], [3, 0, 0]], "solution": {solution}, "clues": {clues}
    """)
}

// The ring with this clue for 1 Across, and sound ones for the other answers.
pub fn ring_with_first(clue: Str, solution: Str = ring_solution) -> Text {
  clues = """
    \{"Across": [{clue}, [3, "Sorrow"]], "Down": [[1, "Moo"], [2, "Digit"]]}
    """
  ring_file(clues, solution)
}

// How the ring is drawn with its own solution, if the squares with these numbers have faults.
pub fn ring_drawing(faulty: [Int] = []) -> Text {
  var drawing = """
        1   2   3
      ┌───┬───┬───┐
      │1  │   │2  │
    1 │ C │ A │ T │
      ├───┼───┼───┤
      │   │███│   │
    2 │ O │███│ O │
      ├───┼───┼───┤
      │3  │   │   │
    3 │ W │ O │ E │
      └───┴───┴───┘
    """
  for number in faulty { drawing = drawing.replace("│{number} ", "│{number}!") }
  if faulty.is_empty() { drawing } else { "{drawing}\n! fault" }
}

// Each fault's line, with its position.
pub fn faults_in(file: Str) -> List<Text> { report.check(file).faults.map(fault => fault.line()) }

// Each fault's words, without its position, when the file is proofread.
pub fn proofread_messages(file: Str) -> List<Text> {
  report.check(file, should_proofread: true).faults.map(fault => fault.message)
}
