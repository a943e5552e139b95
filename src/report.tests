// Writes whole files from generated grids, and compares the report with the plain model's view.
import json
import ./model { Sketch, bar_letters }
import ./helpers { file_of }

// How one square is written. A plain square is written as an object anyway if it has a bar.
type Form = plain | object | named_style | style_in_solution

type Mistake =
  | wrong_number
  | no_number
  | no_solution
  | block_in_solution
  | void_in_solution
  | no_clue
  | second_clue

type Index = Int where 0 <= it < 5
data Slip { row: Index, column: Index, mistake: Mistake }
data Draft { sketch: Sketch, forms: [[Form; 5]; 5], slips: List<Slip> }

fn Draft.mistake_at(self, row: Int, column: Int) -> Mistake? {
  @slips.first_where(slip => slip.row == row and slip.column == column)?.mistake
}

fn number_at(words: [model.Word], row: Int, column: Int) -> Int {
  words.first_where(word => word.squares[0] == (row, column))?.number else 0
}

fn Draft.puzzle_cell(self, words: [model.Word], row: Int, column: Int) -> Text {
  square = @sketch.squares[row][column]
  number = number_at(words, row, column)
  cell: Text = match (square.kind, @mistake_at(row, column)) {
    (:block, _) => `"#"`
    (:void, _) => "null"
    (_, some(:wrong_number)) => "{number + 1}"
    (_, some(:no_number)) => "0"
    else => "{number}"
  }

  bars = bar_letters(square.bar)
  match @forms[row][column] {
    :plain if bars.is_empty() => cell
    :style_in_solution => cell
    :named_style => "\{\"cell\": {cell}, \"style\": \"bar{bars}\"}"
    :plain | :object => "\{\"cell\": {cell}, \"style\": \{\"barred\": \"{bars}\"}}"
  }
}

fn Draft.solution_cell(self, row: Int, column: Int) -> Text {
  square = @sketch.squares[row][column]
  value = match (@mistake_at(row, column), square.kind) {
    (some(:no_solution), _) => "0"
    (some(:block_in_solution), _) => `"#"`
    (some(:void_in_solution), _) => "null"
    (_, :block) => `"#"`
    (_, :void) => "null"
    else => `"A"`
  }

  if @forms[row][column] != :style_in_solution { return value }
  "\{\"value\": {value}, \"style\": \"bar{bar_letters(square.bar)}\"}"
}

fn Draft.clue_list(self, words: [model.Word], is_across: Bool) -> Text {
  var clues = List<Text>()
  for word in words.filter(word => word.is_across == is_across) {
    mistake = @mistake_at(word.squares[0].0, word.squares[0].1)
    if mistake != :no_clue { clues.push("[{word.number}, \"One\"]") }
    if mistake == :second_clue { clues.push("[{word.number}, \"Two\"]") }
  }

  "[{clues.join(", ")}]"
}

fn Draft.file(self) -> Text {
  words = @sketch.words()
  styles = ["", "T", "R", "B", "L", "LBRT"].map(bars => "\"bar{bars}\": \{\"barred\": \"{bars}\"}")
  file_of(@sketch.width, @sketch.height, """
    "styles": \{{styles.join(", ")}},
    "puzzle": {@sketch.rows((row, column) => @puzzle_cell(words, row, column))},
    "solution": {@sketch.rows((row, column) => @solution_cell(row, column))},
    "clues": \{"Across": {@clue_list(words, true)}, "Down": {@clue_list(words, false)}}
    """)
}

// How many faults a mistake causes on a square, where `starts` answers begin.
fn fault_count(mistake: Mistake, square: model.Square, starts: Int) -> Int {
  match mistake {
    :wrong_number => if square.is_white() { 1 } else { 0 }
    :no_number => min(starts, 1)
    :no_solution => 1
    :block_in_solution => if square.kind == :block { 0 } else { 1 }
    :void_in_solution => if square.kind == :void { 0 } else { 1 }
    :no_clue | :second_clue => starts
  }
}

test "a sound file has no faults, however its cells are written" (
  sketch: Sketch,
  forms: [[Form; 5]; 5],
) {
  expect check(Draft { sketch, forms, slips: [] }.file()).faults == []
}

test "each mistake is reported at its square, and nothing else is" (draft: Draft) {
  words = draft.sketch.words()
  var expected = List<Text>()
  for row in 0..draft.sketch.height {
    for column in 0..draft.sketch.width {
      mistake = draft.mistake_at(row, column) else continue
      starts = words.count(word => word.squares[0] == (row, column))
      for _ in 0..fault_count(mistake, draft.sketch.squares[row][column], starts) {
        expected.push("row {row + 1}, column {column + 1}")
      }
    }
  }

  checked = check(draft.file())
  expect checked.faults.map(fault => copy fault.line().cut(':').0) == expected

  // What's printed is a count, the list of faults, a blank line and the picture.
  text = checked.text()
  printed = text.lines().map(line => copy line)
  listed = model.said_once(checked.faults.map(fault => fault.line()))
  expect printed[1..=listed.size] == listed.map(line => "  {line}")
  expect printed[listed.size + 2..] == checked.picture
}

test "the drawing marks just the squares that have a fault, whichever check found it" {
  checked = check(file_of(5, 1, """
    "puzzle": [[1, 9, 0, true, 0]], "solution": [["A", "B", 0, "D", "E"]]
    """))
  expect checked.picture[2] == "  │1! │!  │!  │!  │   │"
}

fn Sketch.square_at(self, row: Int, column: Int) -> model.Square {
  if 0 <= row < @height and 0 <= column < @width { return @squares[row][column] }
  model.Square { kind: :void, bar: :no_bar }
}

test "the drawing shows each square's number, kind and bars" (
  sketch: Sketch,
  forms: [[Form; 5]; 5],
) {
  picture = check(Draft { sketch, forms, slips: [] }.file()).picture
  lines = picture.map(line => (line + " ".repeat(30)).char_list())
  words = sketch.words()
  for row in 0..=sketch.height {
    for column in 0..=sketch.width {
      square = sketch.square_at(row, column)
      above = sketch.square_at(row - 1, column)
      before = sketch.square_at(row, column - 1)
      (y, x) = (1 + 3 * row, 2 + 4 * column)  // The square's top left corner.
      expect lines[y][x + 2]
        == if square.declares(:top) or above.declares(:bottom) {
          '━'
        } else if square.kind == :void and above.kind == :void {
          ' '
        } else {
          '─'
        }

      if row == sketch.height { continue }
      expect lines[y + 2][x]
        == if square.declares(:left) or before.declares(:right) {
          '┃'
        } else if square.kind == :void and before.kind == :void {
          ' '
        } else {
          '│'
        }

      expect lines[y + 2][x + 2] == match square.kind {
        :block => '█'
        :void => ' '
        else => 'A'
      }

      heading = lines[y + 1][x + 1..x + 4].map(c => "{c}").join("")
      expect (heading.trim().to_int() else 0) == number_at(words, row, column)
    }
  }
}

test "no text in a file reaches the terminal as a control character" (more: Text) {
  text = json.quote("\u{1b}[2J\n\u{9b}\u{202e}{more}")
  file = file_of(2, 1, """
    "styles": \{{text}: \{{text}: {text}}},
    "puzzle": [[\{"cell": {text}, "value": {text}, "style": {text}}, \{"style": \{"barred": {text}}}]],
    "solution": [["A", {text}]],
    "clues": \{{text}: [], "Across": [[{text}, "a"], \{"number": 1, "answer": {text}}]}
    """)
  checked = check(file)
  printed = checked.text()
  expect printed.char_list().all(c => c == '\n' or not c.is_unsafe_to_print())
  expect printed.lines().size == checked.faults.size + checked.picture.size + 4
}

test "a given value on a block or a void is listed, and passes" {
  kind = each(`"#"`, "null")
  checked = check(file_of(1, 1, """
    "puzzle": [[\{"cell": {kind}, "value": "G"}]], "solution": [[{kind}]]
    """))
  expect checked.faults == []
  expect checked.picture.last() == `* row 1, column 1: given "G"`
}
