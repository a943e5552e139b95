// A crossword as its file gives it, right or wrong.
import ./grid { Grid, Kind, Square }
import ./style { Style }

// A square of the puzzle grid. `label` is the number that the file gives it, which may be any text.
pub data Cell { kind: Kind, label: Text? = none, style: Style = Style {} }

pub data Crossword {
  width: Int,
  height: Int,
  cells: List<List<Cell>>,
  named_styles: Map<Text, Style>,
}

pub fn Crossword.grid(self) -> Grid {
  Grid {
    rows: @cells.map(row => row.map(cell => Square { kind: cell.kind, bars: cell.style.bars })),
  }
}
