import unicode
import ./helpers { file_of }

fn reading_of(members: Str) -> Reading { read(file_of(1, 1, members)) }
fn cell_of(cell: Str) -> Cell { reading_of("\"puzzle\": [[{cell}]]").crossword.cells[0][0] }

fn refusal_of(file: Str) -> Text {
  _ = read(file) catch refusal { return refusal.reason }
  "not refused"
}

const tiny = file_of(1, 1, `"puzzle": [[0]]`)

test "a cell means the same whether it's plain or an object" {
  (written, cell) = each(
    (`null`, Cell { kind: :void }),
    (`"#"`, Cell { kind: :block }),
    (`0`, Cell { kind: :playable }),
    (`"0"`, Cell { kind: :playable }),
    (`""`, Cell { kind: :playable }),
    (`7`, Cell { kind: :playable, label: "7" }),
    (`"7"`, Cell { kind: :playable, label: "7" }),
  )
  expect cell_of(written) == cell
  expect cell_of("\{\"cell\": {written}}") == cell
}

expect cell_of(`{}`) == Cell { kind: :playable }

test "a file may choose its own marks" {
  cells = reading_of(`"block": "*", "empty": ":", "puzzle": [["*", ":", "#"]]`).crossword.cells
  expect cells[0]
    == [Cell { kind: :block }, Cell { kind: :playable }, Cell { kind: :playable, label: "#" }]
}

test "its own marks hold in the solution too" {
  reading = reading_of(`"block": "*", "empty": ":", "puzzle": [], "solution": [["*", ":", "#"]]`)
  expect reading.faults == []
  expect reading.crossword.solution == [
    [
      Solution { kind: :block },
      Solution { kind: :playable },
      Solution { kind: :playable, across: ["#"], down: ["#"] },
    ],
  ]
}

test "a cell that can't be read is a fault, and counts as playable" {
  reading = reading_of(`"puzzle": [[0, true], [{"cell": [1]}]]`)
  expect reading.faults.map(fault => fault.line()) == [
    "row 1, column 2: can't read true as a puzzle cell",
    "row 2, column 1: can't read [1] as a puzzle cell",
  ]
  expect reading.crossword.cells[0][1].kind == :playable
}

test "the JSON may have a wrapper or a byte-order mark" {
  expect read(each("ipuz({tiny})", " ipuz({tiny});\n", "\u{feff}{tiny}", "\u{feff}ipuz({tiny})"))
    == read(tiny)
}

test "a dimension may be written as a string" {
  expect read(tiny.replace(`"width": 1`, `"width": "1"`)) == read(tiny)
  expect refusal_of(tiny.replace(`"width": 1`, each(`"width": "0"`, `"width": "one"`)))
    == `"dimensions.width": must be a whole number, 1 or more`
}

test "every number that's read means the same in a string" {
  pieces = file_of(1, 1, """
    "block": ~, "puzzle": [[~, \{"cell": ~, "value": ~}]],
    "solution": [[~, [~], \{"value": ~, "Across": ~}]],
    "clues": \{"Down": [[~, ~], \{"number": ~, "numbers": [~], "answer": ~, "enumeration": ~,
      "cells": [[~, ~]], "continued": [\{"number": ~}], "references": [\{"number": ~}]}]}
    """)
    .replace(`": 1`, `": ~`)
    .split('~')
    .map(piece => copy piece)
  quoted_at = each(1..pieces.size)
  var plain = copy pieces[0], with_string = copy pieces[0]
  for index in 1..pieces.size {
    plain.add("{index}{pieces[index]}")
    with_string.add("{if index == quoted_at { "\"{index}\"" } else { "{index}" }}{pieces[index]}")
  }

  expect read(plain).faults == []
  expect read(with_string) == read(plain)
}

test "any variety of crossword is read" {
  kind = each("crossword", "crossword#2", "crossword/crypticcrossword#1")
  expect refusal_of(tiny.replace("crossword#1", kind)) == "not refused"
}

test "other versions and kinds are refused" {
  expect refusal_of(tiny.replace("v2", "v1"))
    == `the version is "http://ipuz.org/v1", and not "http://ipuz.org/v2"`
  kind = each("sudoku#1", "crosswordish#1")
  expect refusal_of(tiny.replace("crossword#1", kind))
    == "the kind is \"http://ipuz.org/{kind}\", and only crosswords can be checked"
}

test "a file whose outline is wrong is refused" {
  expect refusal_of("\{\n  ?") == "must be JSON, but has a syntax error at line 2, column 3"
  expect refusal_of("ipuz(?)") == "must be JSON, but has a syntax error at byte 5"
  expect refusal_of("[]") == "must be an object"
  expect refusal_of(file_of(0, 1, `"puzzle": []`))
    == `"dimensions.width": must be a whole number, 1 or more`
  expect refusal_of(file_of(1, 1, `"title": "No grid"`)) == `"puzzle": is needed`
  expect refusal_of(file_of(1, 1, `"puzzle": [0]`)) == `"puzzle[0]": must be a list`
  expect refusal_of(file_of(1, 1, `"puzzle": [[0]], "puzzle": [[1]]`))
    == "has a duplicate key in an object"
  expect refusal_of(file_of(1, 1, `"block": [], "puzzle": [[0]]`))
    == `"block": must be a string or a number`
  expect refusal_of(file_of(1, 1, `"block": 0, "puzzle": [[0]]`)) == `block and empty are both "0"`
}

test "a cell keeps its number and all of its style" {
  cell = cell_of(
    `{"cell": 4, "style": {"barred": "LT", "shapebg": "circle", "color": "FF0000", "mark": {"TR": "a"}}}`
  )
  expect cell.label == "4"
  expect cell.style == Style {
    bars: Sides { top: true, left: true },
    is_circled: true,
    is_shaded: true,
    details: [`color "FF0000"`, `mark {"TR":"a"}`],
  }

  expect cell_of(`{"style": {"highlight": true}}`).style == Style { is_shaded: true }
  expect cell_of(`{"style": {"highlight": false, "color": null}}`).style == Style {}
  expect cell_of(`{"style": {"shapebg": "star"}}`).style == Style { details: [`shapebg "star"`] }
}

test "a cell may name its style" {
  crossword = reading_of("""
    "styles": \{"wall": \{"barred": "R"}, "gold": \{"color": "FFD700", "shapebg": "circle"}},
    "puzzle": [[\{"style": "wall"}, \{"style": "gold"}]]
    """).crossword
  expect crossword.cells[0].map(cell => cell.style) == [
    Style { bars: Sides { right: true } },
    Style { is_circled: true, is_shaded: true, details: [`style "gold"`] },
  ]
  expect crossword.named_styles["gold"].details == [`color "FFD700"`]
}

test "a named style shades a square only if it has a highlight or a color" {
  (style, is_shaded) = each(
    (`{"highlight": true}`, true),
    (`{"color": "FF0000", "highlight": false}`, true),
    (`{"shapebg": "star"}`, false),
  )
  reading = reading_of("\"styles\": \{\"a\": {style}}, \"puzzle\": [[\{\"style\": \"a\"}]]")
  expect reading.crossword.cells[0][0].style.is_shaded == is_shaded
}

test "a style that's undefined or can't be read is a fault" {
  reading = reading_of("""
    "styles": \{"odd": 5},
    "puzzle": [[\{"style": "wall"}, \{"style": \{"barred": "left"}}, \{"style": []}]]
    """)
  expect reading.faults.map(fault => fault.line()) == [
    `style "odd": can't read 5 as a style`,
    `row 1, column 1: has the style "wall", which isn't defined`,
    `row 1, column 2: can't read "left" as bars, which are any of T, R, B and L`,
    `row 1, column 3: can't read [] as a style`,
  ]
}

test "a solution keeps its values and style" {
  reading = reading_of("""
    "empty": ".", "puzzle": [],
    "solution": [[0, \{"value": ["A", "B"], "Down": "C", "style": \{"highlight": true}}]]
    """)
  expect reading.crossword.solution == [
    [
      Solution { kind: :playable, across: ["0"], down: ["0"] },
      Solution {
        kind: :playable,
        across: ["A", "B"],
        down: ["C"],
        style: Style { is_shaded: true },
      },
    ],
  ]
}

test "a value that can't be read is a fault" {
  reading = reading_of(`"puzzle": [[{"value": []}]], "solution": [[true, ["A", "#"]]]`)
  expect reading.faults.map(fault => fault.line()) == [
    `row 1, column 1: can't read [] as a given value`,
    `row 1, column 1: can't read true as a solution`,
    `row 1, column 2: can't read "#" as a solution`,
  ]
}

// The proofs begin with what's been read, so these look for anything that's lost on the way there.

type Scalar = null | block | zero | quoted_zero | blank | number | letter | truth

table written(value: Scalar) -> Str {
  :null        => "null"
  :block       => `"#"`
  :zero        => "0"
  :quoted_zero => `"0"`
  :blank       => `" "`
  :number      => "7"
  :letter      => `"A"`
  :truth       => "true"
}

fn squares_of(marks: Str, cell: Str, solution: Str) -> Reading {
  reading_of("{marks}\"puzzle\": [[{cell}]], \"solution\": [[{solution}]]")
}

test "a square is read the same in an object, whatever it holds and whatever the marks are" {
  marks = each("", `"block": "A", "empty": 7, `)
  value = each(written(each(Scalar.all)), "[{written(each(Scalar.all))}, \"B\"]")
  expect squares_of(marks, "\{\"cell\": {value}}", "\{\"value\": {value}}")
    == squares_of(marks, value, value)
}

fn reading_with_text(text: Str) -> Reading {
  value = json.quote(text)
  reading_of("""
    "puzzle": [[{value}, \{"cell": {value}, "value": {value}}]],
    "solution": [[{value}, [{value}], \{"value": {value}, "Down": {value}}]],
    "clues": \{"Across": [[1, {value}],
      \{"number": 2, "image": {value}, "answer": {value}, "enumeration": {value}}]}
    """)
}

fn characters_in(property: Str) -> List<Char> {
  ranges = unicode.property_ranges(property) else panic("Unicode has this property")
  var characters = List<Char>()
  for range in ranges.chunks(2) {
    for code in range[0]..=range[1] {
      characters.push(Char.of(u32(code)) else panic("no surrogate"))
    }
  }

  characters
}

test "text with nothing visible in it is empty, wherever it is" {
  property = each("Control", "Format", "White_Space", "Default_Ignorable_Code_Point")
  text = characters_in(property).map(c => "{c}").join("")
  expect reading_with_text(text) == reading_with_text("")

  // One character that shows is enough.
  value = text + each("A", "-", "♥", "\u{e34}", "\u{e000}") + text
  expect reading_with_text(value).crossword.solution_at(Position { row: 0, column: 0 })?.across
    == [value]
}

test "a clue is kept or is a fault, whatever JSON it is" (sample: json.Sample) {
  value = sample.tree().root().json()
  for clue in [
    value,
    "[{value}, \"a\"]",
    "\{\"number\": {value}}",
    "\{\"numbers\": {value}}",
    "\{\"numbers\": [1, {value}]}",
  ] {
    reading = reading_of("\"puzzle\": [], \"clues\": \{\"Down\": [{clue}, [2, \"b\"]]}")
    expect reading.crossword.clues.last()?.entry == Entry { number: 2, direction: :down }
    expect reading.crossword.clues.size == 2 or not reading.faults.is_empty()
  }
}

type Small = Int where 1 <= it <= 4

fn links_text(links: [(Small, Direction?)]) -> Text {
  objects = links.map(((number, direction)) => if direction is some(way) {
    "\{\"number\": {number}, \"direction\": \"{way.title}\"}"
  } else {
    "\{\"number\": {number}}"
  })

  "[{objects.join(", ")}]"
}

test "a linked clue keeps every number that it names, and gains none" (
  entry: (Small, Direction),
  joined: List<Small>,
  listed: List<Small>,
  continued: List<(Small, Direction?)>,
  references: List<(Small, Direction?)>,
) {
  (first, direction) = entry
  reading = reading_of("""
    "puzzle": [], "clues": \{"{direction.title}": [\{
      "number": "{first}{joined.map(number => "/{number}").join("")}", "numbers": {listed},
      "continued": {links_text(continued)}, "references": {links_text(references)}, "clue": "a"}]}
    """)
  expect reading.faults == []
  clue = reading.crossword.clues[0]
  expect clue.entry == Entry { number: first, direction }
  expect clue.references == references.map(link => Link { number: link.0, direction: link.1 })

  // `numbers` may repeat the first number, and `continued` may say which way any other runs.
  links = continued.map(link => Link { number: link.0, direction: link.1 })
  var expected = Set.of(links)
  for number in joined + listed {
    in_list = listed.count(other => other == number) - if number == first { 1 } else { 0 }
    times = max(joined.count(other => other == number), in_list)
    if times > links.count(link => link.number == number) { expected.add(Link { number }) }
  }

  expect Set.of(clue.continued) == expected
}

type Field = number | numbers | continued
data Part { number: Small, direction: Direction, named_in: List<Field> }

test "a linked clue has its parts in order, if one field names them all and others name some" (
  first: Small,
  parts: List<Part>,
  complete: Field,
) {
  [joined, listed, continued] = Field.all.map(field => {
    parts.filter(part => field == complete or part.named_in.has(field))
  }) else panic("there are three fields")

  links = continued.map(part => (part.number, some(part.direction)))
  clue = reading_of("""
    "puzzle": [], "clues": \{"Across": [\{
      "number": "{first}{joined.map(part => "/{part.number}").join("")}",
      "numbers": {[first] + listed.map(part => part.number)}, "continued": {links_text(links)}}]}
    """).crossword.clues[0]
  expect clue.entry.number == first
  expect clue.continued.map(link => link.number) == parts.map(part => Int(part.number))
  for part in continued {
    expect clue.continued.has(Link { number: part.number, direction: part.direction })
  }
}
