// Draws a grid with box-drawing characters. What each square shows is decided elsewhere.
import unicode
import ./grid { Direction, Grid, Position }

// A square is two lines high. `fill` takes up the room that's left on both.
pub data Face { heading: Text = "", center: Text = "", fill: Char = ' ' }

const min_width = 3

table Stroke | horizontal: Str | vertical: Str {
  gap        | " "             | " "
  thin       | "─"             | "│"
  thick      | "━"             | "┃"
}

// Indexed by the strokes that go up, right, down and left, as the digits of a number in base 3.
const junctions: List<Char> = (
  " ╴╸╷┐┑╻┒┓╶─╾┌┬┭┎┰┱╺╼━┍┮┯┏┲┳" + "╵┘┙│┤┥╽┧┪└┴┵├┼┽┟╁╅┕┶┷┝┾┿┢╆╈" + "╹┚┛╿┦┩┃┨┫┖┸┹┞╀╃┠╂╉┗┺┻┡╄╇┣╊╋"
).char_list()

fn junction(up: Stroke, right: Stroke, down: Stroke, left: Stroke) -> Char {
  junctions[((Int(up) * 3 + Int(right)) * 3 + Int(down)) * 3 + Int(left)]
}

// The line between a square and the one before it.
fn stroke_before(grid: Grid, at: Position, direction: Direction) -> Stroke {
  require at.along(direction) >= 0

  before = at.step(direction, -1)
  if grid.has_bar_after(before, direction) { return :thick }
  if grid.square(before).kind == :void and grid.square(at).kind == :void { :gap } else { :thin }
}

// `faces` has the same shape as the grid. The rows and columns are numbered in the margins.
pub fn draw(grid: Grid, faces: [List<Face>]) -> List<Text> {
  widths = column_widths(faces)
  if widths.is_empty() { return [] }
  digits = "{faces.size}".size
  margin = " ".repeat(digits + 1)

  var ruler = copy margin
  for column, width in widths { ruler.add(" {unicode.center("{column + 1}", width)}") }
  var lines: List<Text> = [ruler]
  for row, row_faces in faces {
    above = if row == 0 { 0 } else { faces[row - 1].size }
    lines.push(margin + border_above(grid, row, widths[..max(above, row_faces.size)]))
    lines.push(
      margin + line_of(grid, row, row_faces.size, column => {
        unicode.pad_end(row_faces[column].heading, widths[column], row_faces[column].fill)
      })
    )
    lines.push(
      "{"{row + 1}".pad_start(digits)} " + line_of(grid, row, row_faces.size, column => {
        unicode.center(row_faces[column].center, widths[column], row_faces[column].fill)
      })
    )
  }

  lines.push(margin + border_above(grid, faces.size, widths[..faces[faces.size - 1].size]))
  for edit line in lines { line.truncate(line.trim_end().size) }
  lines
}

// Both lines of a face fit, and at least one leaves room for its fill.
spec fn has_room(face: Face, width: Int) -> Bool {
  heading = unicode.display_width(face.heading)
  center = unicode.display_width(face.center)
  heading <= width and center <= width and (face.fill == ' ' or heading < width or center < width)
}

// The same for a whole row, if no column is narrower than `least`.
spec fn row_has_room(row: [Face], widths: [Int], least: Int) -> Bool {
  row.size <= widths.size
    and every column, face in row { has_room(face, max(widths[column], least)) }
}

// Headings widen every column alike, to keep the grid even. A long center widens only its own, and
// so does a fill that would otherwise be hidden.
fn column_widths(faces: [List<Face>]) -> List<Int> {
  claim every row in faces { row_has_room(row, result, 0) }

  var widths = List<Int>(), shared = min_width
  for index, row in faces {
    widths.grow_to(row.size, 0)
    for column, face in row {
      invariant every done in faces[..index] { row_has_room(done, widths, shared) }

      heading = unicode.display_width(face.heading)
      center = unicode.display_width(face.center)
      with_fill = if face.fill == ' ' { 0 } else { min(heading, center) + 1 }
      shared = max(shared, heading)
      widths[column] = max(widths[column], max(center, with_fill))
    }
  }

  least = max(shared, "{widths.size}".size)
  widths.map(width => max(width, least))
}

fn border_above(grid: Grid, row: Size, widths: [Int]) -> Text {
  var line = ""
  for column in 0..=widths.size {
    at = Position { row, column }
    top = stroke_before(grid, at, :down)
    line.push_char(
      junction(
        stroke_before(grid, at.step(:down, -1), :across),
        top,
        stroke_before(grid, at, :across),
        stroke_before(grid, at.step(:across, -1), :down),
      )
    )
    if column < widths.size { line.add(top.horizontal.repeat(widths[column])) }
  }

  line
}

fn line_of(grid: Grid, row: Size, columns: Size, inside: fn(Int) -> Text) -> Text {
  var line = ""
  for column in 0..=columns {
    line.add(stroke_before(grid, Position { row, column }, :across).vertical)
    if column < columns { line.add(inside(column)) }
  }

  line
}
