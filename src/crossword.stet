// A crossword as its file gives it, right or wrong.
import ./grid { Direction, Grid, Kind, Position, Square }
import ./style { Style }

// A square of the puzzle grid.
pub data Cell {
  kind: Kind,
  label: Text? = none,  // The number that the file gives it, which may be any text.
  given: Text? = none,  // What's filled in for the solver from the start.
  style: Style = Style {},
}

// A square of the solution grid. It may accept several values, and other ones in each direction.
pub data Solution {
  kind: Kind,
  across: List<Text> = [],
  down: List<Text> = [],
  style: Style = Style {},
}

// How a clue names an answer, which may not exist.
pub data Entry { number: Int, direction: Direction }

Entry is Shown {
  fn text(self) -> Text { "{@number} {@direction.title}" }
}

// Another answer that a clue names. A file doesn't always say which way it runs.
pub data Link { number: Int, direction: Direction? = none }

// The lengths of an answer's words, as in "3,4-2".
pub data Enumeration { text: Text, lengths: List<Int> }

pub data Clue {
  place: Text,  // Where it is in the file, such as "clue 2 in the Across list".
  entry: Entry,
  continued: List<Link>,   // The further answers that it's the clue for.
  references: List<Link>,  // The answers that it only mentions.
  is_blank: Bool,
  answer: Text?,
  enumeration: Enumeration?,
  cells: List<(Int, Int)>?,  // Each is a column and a row.
}

pub data Crossword {
  width: Int,
  height: Int,
  cells: List<List<Cell>>,
  solution: List<List<Solution>>?,
  clues: List<Clue>,
  named_styles: Map<Text, Style>,
}

pub fn Solution.values(self, direction: Direction) -> [Text] {
  match direction {
    :across => @across
    :down => @down
  }
}

pub fn Crossword.solution_at(self, at: Position) -> read Solution? {
  rows = try @solution
  (try rows.get(at.row)).get(at.column)
}

// A square of the puzzle has the styles that both grids give it.
pub fn Crossword.style_at(self, at: Position) -> Style {
  style = @cells[at.row][at.column].style
  if @solution_at(at) is some(solution) { style.combined_with(solution.style) } else { style }
}

pub fn Crossword.grid(self) -> Grid {
  Grid {
    rows: List.filled_by(@cells.size, row => List.filled_by(@cells[row].size, column => Square {
      kind: @cells[row][column].kind,
      bars: @style_at(Position { row, column }).bars,
    })),
  }
}
