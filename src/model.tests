// A slow and plain version of the spec's numbering and its list of faults, for tests to compare
// with. It calls none of the program's code: it cuts each row and column into runs, and then sorts
// their first squares.

pub type Kind = white | also_white | white_again | block | void  // Most squares are white.
pub type Bar = no_bar | still_no_bar | top | right | bottom | left | all_round
pub data Square { kind: Kind, bar: Bar }

pub type Side = Int where 1 <= it <= 5
pub data Sketch { width: Side, height: Side, squares: [[Square; 5]; 5] }

// Each square is a row and a column, counted from 0.
pub data Word { number: Int, is_across: Bool, squares: List<(Int, Int)> }

pub fn Square.is_white(self) -> Bool { @kind is not :block | :void }
pub fn Square.declares(self, side: Bar) -> Bool { @bar == side or @bar == :all_round }

fn Sketch.runs(self, is_across: Bool) -> List<List<(Int, Int)>> {
  (lines, length) = if is_across { (@height, @width) } else { (@width, @height) }
  var runs = List<List<(Int, Int)>>()
  for line in 0..lines {
    var run = List<(Int, Int)>()
    for offset in 0..length {
      (row, column) = if is_across { (line, offset) } else { (offset, line) }
      square = @squares[row][column]
      if not square.is_white() or square.declares(if is_across { :left } else { :top }) {
        runs.push(replace(edit run, []))
      }

      if square.is_white() { run.push((row, column)) }
      if square.declares(if is_across { :right } else { :bottom }) {
        runs.push(replace(edit run, []))
      }
    }

    runs.push(run)
  }

  runs.filter(run => run.size >= 2)
}

pub fn Sketch.words(self) -> List<Word> {
  starts = Set.of((@runs(true) + @runs(false)).map(run => run[0])).keys().sorted()
  var words = List<Word>()
  for index, start in starts {
    for is_across in [true, false] {
      for run in @runs(is_across) {
        if run[0] == start {
          words.push(Word { number: index + 1, is_across, squares: run })
        }
      }
    }
  }

  words
}

pub table bar_letters(bar: Bar) -> Str {
  :no_bar or :still_no_bar => ""
  :top                     => "T"
  :right                   => "R"
  :bottom                  => "B"
  :left                    => "L"
  :all_round               => "LBRT"
}

// A grid of this shape, in JSON.
pub fn Sketch.rows(self, cell: fn(Int, Int) -> Text) -> Text {
  rows = List.filled_by(@height, row => List.filled_by(@width, column => cell(row, column)))
  "[{rows.map(row => "[{row.join(", ")}]").join(", ")}]"
}

// The words after a fault's position, if it has one and isn't of a kind that's always listed.
fn repeatable_words(line: Str) -> Str? {
  (position, some(words)) = line.cut_text(": ") else return none
  if not (position.starts_with("row ") and position.contains(", column ")) { return none }
  always_listed = [
    "is numbered",
    "is labeled",
    "has no number",
    "is playable in the puzzle, but a block in the solution",
    "is playable in the puzzle, but a void in the solution",
  ]
  if always_listed.any(start => words.starts_with(start)) { none } else { words }
}

// The list that's printed, given a line for each fault. Every line is compared with every other.
pub fn said_once(lines: [Text]) -> List<Text> {
  var listed = List<Text>()
  for index, line in lines {
    words = repeatable_words(line)
    alike = lines.count(other => words is not none and repeatable_words(other) == words)
    if alike <= 5 {
      listed.push(line)
    } else if not lines[..index].any(earlier => repeatable_words(earlier) == words) {
      listed.push("{line} (and {(alike - 1).with_commas()} more like it)")
    }
  }

  listed
}
