import ./ipuz
import ./helpers { file_of }

fn crossword_of(width: Int, height: Int, members: Str) -> Crossword {
  ipuz.read(file_of(width, height, members)).crossword
}

fn lines(faults: [Fault]) -> List<Text> { faults.map(fault => fault.line()) }

test "the rows have to match the dimensions" {
  expect size_faults(crossword_of(2, 1, `"puzzle": [[1, 0]]`)) == []
  expect lines(size_faults(crossword_of(2, 3, `"puzzle": [[1], [0, 0, 0]]`))) == [
    "the puzzle has 2 rows, but the height is 3",
    "row 1 of the puzzle has 1 square, but the width is 2",
    "row 2 of the puzzle has 3 squares, but the width is 2",
  ]
}

fn number_faults_in(puzzle: Str) -> List<Text> {
  crossword = crossword_of(1, 1, "\"puzzle\": {puzzle}")
  lines(number_faults(crossword, crossword.grid().numbers()))
}

test "numbers may be written as numbers, strings or objects" {
  expect number_faults_in(`[[1, "2"], [{"cell": 3}, {}]]`) == []
}

test "a number that's wrong, missing or needless is reported by position" {
  expect number_faults_in(`[[1, 3], [0, {"cell": 4}]]`) == [
    "row 1, column 2: is numbered 3, but should be 2",
    "row 2, column 1: has no number, but should be 3",
    "row 2, column 2: is numbered 4, but no answer begins here",
  ]
}

test "a label that isn't a plain number is a fault" {
  expect number_faults_in(`[["1a", -1, "#", 1.0, 99999999999999999999]]`) == [
    `row 1, column 1: is labeled "1a", but should be 1`,
    `row 1, column 2: is labeled "-1", but no answer begins here`,
    `row 1, column 4: is labeled "1.0", but should be 2`,
    `row 1, column 5: is numbered 99999999999999999999, but no answer begins here`,
  ]
}

test "a square that stands alone has no number" {
  expect number_faults_in(`[[1, "#", 1, 0, null, 0]]`)
    == ["row 1, column 1: is numbered 1, but no answer begins here"]
}

test "a bar begins a new answer, whichever neighbor declares it" {
  expect number_faults_in(`[[1, {"style": {"barred": "R"}}, 2, 0]]`) == []
  expect number_faults_in(`[[1, 0, {"cell": 2, "style": {"barred": "L"}}, 0]]`) == []
  expect number_faults_in(`[[1], [{"style": {"barred": "B"}}], [0], [0]]`)
    == ["row 3, column 1: has no number, but should be 2"]
}

fn solution_faults_in(puzzle: Str, solution: Str) -> List<Text> {
  crossword = crossword_of(1, 1, "\"puzzle\": {puzzle}, \"solution\": {solution}")
  lines(solution_faults(crossword, crossword.grid()))
}

test "the solution has to be there, and to match the dimensions" {
  expect solution_faults_in(`[[1, 0]]`, `null`) == ["the file has no solution grid"]
  expect solution_faults_in(`[[1, 0, "#"]]`, `[["A"]]`) == [
    "row 1, column 2: is playable in the puzzle, but missing from the solution",
    "row 1, column 3: is a block in the puzzle, but missing from the solution",
  ]
  expect lines(size_faults(crossword_of(1, 1, `"puzzle": [[0]], "solution": [["A", "#"]]`)))
    == ["row 1 of the solution has 2 squares, but the width is 1"]
}

test "every playable square needs a solution" {
  filled = each(`"A"`, `"HEART"`, `7`, `["A", "B"]`, `{"value": "A"}`, `{"Across": "A"}`)
  expect solution_faults_in(`[[1, 0]]`, "[[\"A\", {filled}]]") == []
}

test "an empty square isn't a solution, however it's written" {
  blank = each(`0`, `"0"`, `""`, `" "`, `"\u00a0"`, `"\u200b"`, `[]`, `[0]`, `{}`, `{"value": 0}`)
  expect solution_faults_in(`[[1, 0]]`, "[[\"A\", {blank}]]")
    == ["row 1, column 2: has no solution"]
}

test "a control character isn't a solution" {
  expect solution_faults_in(`[[1, 0]]`, `[["A", "\u0000"]]`) == ["row 1, column 2: has no solution"]
}

test "a solution for one direction doesn't do for the other" {
  expect solution_faults_in(`[[1, 0]]`, `[["A", {"Down": "B"}]]`)
    == ["row 1, column 2: has no solution for its across answer"]
  expect solution_faults_in(`[[1], [0]]`, `[["A"], [{"Across": "B"}]]`)
    == ["row 2, column 1: has no solution for its down answer"]
}

test "blocks and voids have to line up" {
  kinds = [(`0`, `"A"`, "playable"), (`"#"`, `"#"`, "a block"), (`null`, `null`, "a void")]
  (cell, _, in_puzzle) = kinds[each(0..3)]
  (_, value, in_solution) = kinds[each(0..3)]
  found = solution_faults_in(
    each("[[{cell}]]", "[[\{\"cell\": {cell}}]]"),
    each("[[{value}]]", "[[\{\"value\": {value}}]]"),
  )
  if in_puzzle == in_solution {
    expect found == []
  } else {
    expect found
      == ["row 1, column 1: is {in_puzzle} in the puzzle, but {in_solution} in the solution"]
  }
}

test "a block in the solution can't also hold a letter" {
  expect solution_faults_in(`[["#"]]`, `[[{"value": "#", "Across": "Q"}]]`)
    == [`row 1, column 1: is a block, but has the solution "Q"`]
}

test "a given value has to be a solution" {
  expect solution_faults_in(`[[{"value": "é"}, {"value": "B"}]]`, `[["É", ["A", "B"]]]`) == []
  expect solution_faults_in(`[[{"value": 0}, {"value": " "}]]`, `[["A", "B"]]`) == []
  expect solution_faults_in(`[[{"value": "B"}]]`, `[["A"]]`)
    == [`row 1, column 1: is given as "B", but its solution is "A"`]
}

test "a bar in the solution grid splits an answer too" {
  crossword = crossword_of(
    4,
    1,
    `"puzzle": [[1, 0, 2, 0]], "solution": [["A", {"value": "B", "style": {"barred": "R"}}, "C", "D"]]`,
  )
  expect number_faults(crossword, crossword.grid().numbers()) == []
}
