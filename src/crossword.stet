// A crossword as its file gives it, right or wrong.
import ./clue_html
import ./grid { Direction, Grid, Kind, Position, Sides, Square }
import ./style { Style }

// A square of the puzzle grid.
pub data Cell {
  kind: Kind,
  label: Text? = none,  // The number that the file gives it, which may be any text.
  given: Text? = none,  // What's filled in for the solver from the start.
  style: Style = Style {},
}

// A square of the solution grid. It may accept several values, and other ones in each direction.
pub data Solution {
  kind: Kind,
  across: List<Text> = [],
  down: List<Text> = [],
  overridden: List<Text> = [],  // Its general values, if both directions have their own.
  style: Style = Style {},
}

// How a clue names an answer, which may not exist.
pub data Entry { number: Int, direction: Direction }

Entry is Shown {
  fn text(self) -> Text { "{@number} {@direction.title}" }
}

// Another answer that a clue names. A file doesn't always say which way it runs.
pub data Link { number: Int, direction: Direction? = none }

// The lengths of an answer's words, as in "3,4-2".
pub data Enumeration { text: Text, lengths: List<Int> }

pub data Clue {
  place: Text,  // Where it is in the file, such as "clue 2 in the Across list".
  entry: Entry,
  continued: List<Link>,   // The further answers that it's the clue for.
  references: List<Link>,  // The answers that it refers to, without being their clue.
  html: Text?,             // Its text, unless that shows nothing.
  has_image: Bool,
  answer: Text?,
  enumeration: Enumeration?,
  cells: List<(Int, Int)>?,  // Each is a column and a row.
}

pub data Crossword {
  width: Int,
  height: Int,
  cells: List<List<Cell>>,
  solution: List<List<Solution>>?,
  clues: List<Clue>,
  named_styles: Map<Text, Style>,
}

// A blank clue shows the solver nothing.
pub fn Clue.is_blank(self) -> Bool { @html is none and not @has_image }

pub fn Clue.words(self) -> Text { clue_html.words(@html else "", @has_image) }

pub fn Solution.values(self, direction: Direction) -> [Text] {
  match direction {
    :across => @across
    :down => @down
  }
}

pub fn Crossword.has_cell(self, at: Position) -> Bool {
  0 <= at.row < @cells.size and 0 <= at.column < @cells[at.row].size
}

pub fn Crossword.solution_at(self, at: Position) -> read Solution? {
  rows = try @solution
  (try rows.get(at.row)).get(at.column)
}

// A square of the puzzle has the styles that both grids give it.
pub fn Crossword.style_at(self, at: Position) -> Style {
  require @has_cell(at)

  style = @cells[at.row][at.column].style
  if @solution_at(at) is some(solution) { style.combined_with(solution.style) } else { style }
}

// The bars that the solution grid declares on a square, which it may not have.
spec fn bars_in_solution(crossword: Crossword, row: Int, column: Int) -> Sides {
  if crossword.solution is some(rows) and 0 <= row < rows.size and 0 <= column < rows[row].size {
    rows[row][column].style.bars
  } else {
    Sides {}
  }
}

// A square is of its cell's kind, and has just the bars that either grid declares on it.
spec fn is_square_of(square: Square, cell: Cell, solution_bars: Sides) -> Bool {
  square.kind == cell.kind
    and square.bars.top == (cell.style.bars.top or solution_bars.top)
    and square.bars.right == (cell.style.bars.right or solution_bars.right)
    and square.bars.bottom == (cell.style.bars.bottom or solution_bars.bottom)
    and square.bars.left == (cell.style.bars.left or solution_bars.left)
}

pub fn Crossword.grid(self) -> Grid {
  claim result.rows.size == @cells.size
  claim every row, cells in @cells {
    result.rows[row].size == cells.size and every column, cell in cells {
      is_square_of(result.rows[row][column], cell, bars_in_solution(self, row, column))
    }
  }

  Grid {
    rows: List.filled_by(@cells.size, row => List.filled_by(@cells[row].size, column => Square {
      kind: @cells[row][column].kind,
      bars: @style_at(Position { row, column }).bars,
    })),
  }
}
