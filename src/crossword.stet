// A crossword as its file gives it, right or wrong.
import ./grid { Grid, Kind, Square }

// A square of the puzzle grid. `label` is the number that the file gives it, which may be any text.
pub data Cell { kind: Kind, label: Text? = none }

pub data Crossword { width: Int, height: Int, cells: List<List<Cell>> }

pub fn Crossword.grid(self) -> Grid {
  Grid { rows: @cells.map(row => row.map(cell => Square { kind: cell.kind })) }
}
