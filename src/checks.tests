import ./ipuz
import ./samples { file_of }

fn crossword_of(width: Int, height: Int, members: Str) -> Crossword {
  ipuz.read(file_of(width, height, members)).crossword
}

fn lines(faults: [Fault]) -> List<Text> { faults.map(fault => fault.line()) }

test "the rows have to match the dimensions" {
  expect size_faults(crossword_of(2, 1, `"puzzle": [[1, 0]]`)) == []
  expect lines(size_faults(crossword_of(2, 3, `"puzzle": [[1], [0, 0, 0]]`))) == [
    "the puzzle has 2 rows, but the height is 3",
    "row 1 of the puzzle has 1 square, but the width is 2",
    "row 2 of the puzzle has 3 squares, but the width is 2",
  ]
}

fn number_faults_in(puzzle: Str) -> List<Text> {
  crossword = crossword_of(1, 1, "\"puzzle\": {puzzle}")
  lines(number_faults(crossword, crossword.grid().numbers()))
}

test "numbers may be written as numbers, strings or objects" {
  expect number_faults_in(`[[1, "2"], [{"cell": 3}, {}]]`) == []
}

test "a number that's wrong, missing or needless is reported by position" {
  expect number_faults_in(`[[1, 3], [0, {"cell": 4}]]`) == [
    "row 1, column 2: is numbered 3, but should be 2",
    "row 2, column 1: has no number, but should be 3",
    "row 2, column 2: is numbered 4, but no answer begins here",
  ]
}

test "a label that isn't a plain number is a fault" {
  expect number_faults_in(`[["1a", -1, "#", 1.0, 99999999999999999999]]`) == [
    `row 1, column 1: is labeled "1a", but should be 1`,
    `row 1, column 2: is labeled "-1", but no answer begins here`,
    `row 1, column 4: is labeled "1.0", but should be 2`,
    `row 1, column 5: is numbered 99999999999999999999, but no answer begins here`,
  ]
}

test "a square that stands alone has no number" {
  expect number_faults_in(`[[1, "#", 1, 0, null, 0]]`)
    == ["row 1, column 1: is numbered 1, but no answer begins here"]
}

test "a bar begins a new answer, whichever neighbor declares it" {
  expect number_faults_in(`[[1, {"style": {"barred": "R"}}, 2, 0]]`) == []
  expect number_faults_in(`[[1, 0, {"cell": 2, "style": {"barred": "L"}}, 0]]`) == []
  expect number_faults_in(`[[1], [{"style": {"barred": "B"}}], [0], [0]]`)
    == ["row 3, column 1: has no number, but should be 2"]
}
