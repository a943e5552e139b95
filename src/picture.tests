import ./ipuz
import ./helpers { file_of }

fn picture_of(members: Str, faulty: [Position] = []) -> Text {
  crossword = ipuz.read(file_of(1, 1, members)).crossword
  lines(crossword, crossword.grid(), Set.of(faulty)).join("\n")
}

test "squares show the right numbers, their solutions and their faults" {
  members = `"puzzle": [[9, 2], ["#", 0]], "solution": [["A", {"value": "T"}], ["#", 0]]`
  expect picture_of(members, [Position { row: 0, column: 0 }]) == """
        1   2
      ┌───┬───┐
      │1! │2  │
    1 │ A │ T │
      ├───┼───┤
      │███│   │
    2 │███│ ? │
      └───┴───┘
    ? no solution   ! fault
    """
}

test "styles from both grids are drawn, and what can't be drawn is listed" {
  members = """
    "styles": \{"gold": \{"color": "FFD700"}},
    "puzzle": [[\{"style": \{"shapebg": "circle"}}, \{"value": "B", "style": \{"shapebg": "star"}},
      \{"style": "gold"}]],
    "solution": [[\{"value": "A", "style": \{"highlight": true}}, "B", \{"value": "C", "style": "gold"}]]
    """
  expect picture_of(members) == """
        1   2   3
      ┌───┬───┬───┐
      │1░░│*  │*░░│
    1 │(A)│ B │░C░│
      └───┴───┴───┘
    ( ) circled   ░ highlighted or colored   * see below
    * row 1, column 2: given "B", shapebg "star"
    * row 1, column 3: style "gold"
    * style "gold": color "FFD700"
    """
}

test "a block and a void keep their styles" {
  members = """
    "puzzle": [[\{"cell": "#", "style": \{"highlight": true, "barred": "R"}},
      \{"cell": null, "style": \{"shapebg": "circle"}}]]
    """
  expect picture_of(members) == """
        1   2
      ┌───┒
      │*██┃
    1 │███┃( )
      └───┚
    ( ) circled   * see below
    * row 1, column 1: shaded
    """
}

test "a square shows all of its values, here or below" {
  members = """
    "puzzle": [[1, 0, 0, 0, 0]],
    "solution": [["HEART", ["A", "B"], \{"Across": "C", "Down": "D"}, "SUPERCALIFRAGILISTIC", "A\\u001b"]]
    """
  expect picture_of(members) == """
         1    2   3      4      5
      ┌─────┬───┬────┬────────┬───┐
      │1    │   │    │*       │*  │
    1 │HEART│A/B│C→D↓│SUPERCA…│A� │
      └─────┴───┴────┴────────┴───┘
    * see below
    * row 1, column 4: solution "SUPERCALIFRAGILISTIC"
    * row 1, column 5: solution "A\\u001b"
    """
}

test "a highlight shows on circled square 100 of a 21 by 21 grid" {
  // The bars leave five across answers in each row and none down, so 100 is in row 20.
  wall = `{"style": {"barred": "B"}}`
  var rows =
    List.filled(21, List.filled_by(21, column => if column % 4 == 3 { `"#"` } else { wall }))
  rows[19][16] = `{"style": {"barred": "B", "shapebg": "circle", "highlight": true}}`
  puzzle = rows.map(row => "[{row.join(", ")}]").join(", ")
  picture = picture_of("\"puzzle\": [{puzzle}]")
  expect picture.contains("│100░│")
  expect picture.contains("│(?)░│")
}

test "a value on a block or a void is listed below" {
  members = `"puzzle": [["#", null]], "solution": [[{"value": "#", "Across": "Q"}, {"value": "Z"}]]`
  expect picture_of(members) == """
        1   2
      ┌───┐
      │*██│*
    1 │███│
      └───┘
    * see below
    * row 1, column 1: solution "Q"→
    * row 1, column 2: solution "Z"
    """
}

test "a value that both directions override is listed below" {
  members = `"puzzle": [[0]], "solution": [[{"value": "Z", "Across": "B", "Down": "C"}]]`
  expect picture_of(members).ends_with(`* row 1, column 1: overridden value "Z"`)
}

test "a solution that lies outside the puzzle is listed below, with its style" {
  style = `{"shapebg": "circle", "color": "FF0000", "barred": "LT"}`
  members = "\"puzzle\": [[\"#\"]], \"solution\": [[\"#\", \{\"value\": \"Z\", \"style\": {style}}], [\"#\"]]"
  expect picture_of(members) == """
        1
      ┌───┐
      │███│
    1 │███│
      └───┘
    * row 1, column 2 (outside the puzzle): solution "Z", circled, shaded, barred "TL", color "FF0000"
    """
}

test "a value that looks like a circle, alternatives or no solution is listed below" {
  members = """
    "charset": "?", "puzzle": [[0, 0, 0, 0, 0]],
    "solution": [["(A)", "A/B", "?", ["A/B", "C"], "A "]]
    """
  expect picture_of(members).lines()[5..] == [
    "* see below",
    `* row 1, column 1: solution "(A)"`,
    `* row 1, column 2: solution "A/B"`,
    `* row 1, column 3: solution "?"`,
    `* row 1, column 4: solution "A/B"/"C"`,
    `* row 1, column 5: solution "A "`,
  ]
}
