// Writes what an unfinished file may hold in every place that it could go, and checks the verdict.
import json
import ./report
import ./samples { faults_in, file_of }

// The ways to write a square's only value, which goes in place of the ~.
const places: List<Text> = [
  `~`,
  `[~]`,
  `[~, ~]`,
  `{"value": ~}`,
  `{"value": [~]}`,
  `{"Across": ~, "Down": ~}`,
  `{"value": "A", "Across": ~}`,
  `{"value": "A", "Down": [~]}`,
]

// The top left square is in both an across and a down answer. `members` ends with a comma.
fn file_with_square(members: Str, square: Str) -> Text {
  file_of(2, 2, """
    {members} "puzzle": [[1, 2], [3, ""]], "solution": [[{square}, "B"], ["C", "D"]],
    "clues": \{"Across": [[1, "a"], [3, "b"]], "Down": [[1, "c"], [2, "d"]]}
    """)
}

// Each has the file's members, and every character that then isn't a solution.
const conventions: List<(Text, Text)> = [
  ("", " #0?"),
  (`"charset": "ABCD",`, " #0?"),
  (`"charset": "AB?#0 CD",`, " #0"),
  (`"charset": ["?"],`, " #0?"),
  (`"charset": {"?": "?"},`, " #0?"),
  (`"block": "*", "empty": ".",`, " *.?"),
  (`"block": "?", "charset": "?",`, " ?0"),
  (`"empty": "?", "charset": "?",`, " #?"),
]

test "a square passes just if its character is no mark, and no question mark that's undeclared" {
  (members, refused) = conventions[each(0..conventions.size)]
  place = places[each(0..places.size)]
  for code in 32..127 {
    character = "{Char(u8(code))}"
    file = file_with_square(members, place.replace("~", json.quote(character)))
    expect faults_in(file).is_empty() == not refused.contains(character)
  }
}

// What's printed for a square that has this value, alone or beside others.
fn reports_with(members: Str, value: Str) -> List<Text> {
  beside: List<Text> = [
    `["A", ~]`,
    `{"value": ~, "Across": "A", "Down": "A"}`,
    `{"value": "#", "Across": ~}`,
  ]

  (places + beside).map(place => {
    report.check(file_with_square(members, place.replace("~", value))).text()
  })
}

test "an undeclared question mark gets the same report as an empty text" {
  members = each("", `"charset": "ABCD",`, `"block": "*", "empty": ".",`)
  expect reports_with(members, `"?"`) == reports_with(members, `""`)
}

test "a question mark is still a block if that's the file's mark" {
  expect faults_in(file_with_square(each(`"block": "?",`, `"block": "?", "charset": "?",`), `"?"`))
    == ["row 1, column 1: is playable in the puzzle, but a block in the solution"]
}

test "a question mark in the puzzle grid is a label or a given value" {
  members = `"puzzle": [[{"cell": "?", "value": "?"}]], "solution": [["A"]]`
  expect faults_in(file_of(1, 1, members)) == [
    `row 1, column 1: is labeled "?", but no answer begins here`,
    `row 1, column 1: is given as "?", but its solution is "A"`,
  ]
}
