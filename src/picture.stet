// Decides what each square of the drawing shows, and lists below it what wouldn't fit.
import json
import printf
import unicode
import ./crossword { Crossword, Solution }
import ./drawing { Face }
import ./grid { Grid, Position }

const max_value_width = 8
const no_solution = Solution { kind: :void }

// What the drawing itself may put on a value's line.
const special_chars: List<Char> = "()/→↓?░█│┃".char_list()

table Mark | legend: Str {
  circled  | "( ) circled"
  shaded   | "░ highlighted or colored"
  unsolved | "? no solution"
  detailed | "* see below"
  faulty   | "! fault"
}

type Picture { used: Set<Mark> = Set(), details: List<Text> = [] }

// The numbers that are drawn are the right ones, whatever the file says.
pub fn lines(crossword: Crossword, grid: Grid, faulty: Set<Position>) -> List<Text> {
  numbers = grid.numbers()
  var picture = Picture {}, faces = List<List<Face>>()
  for row, cells in crossword.cells {
    var row_faces = List<Face>()
    for column in 0..cells.size {
      at = Position { row, column }
      row_faces.push(picture.face(crossword, at, numbers.get(at), faulty.has(at)))
    }

    faces.push(row_faces)
  }

  var result = drawing.draw(grid, faces)
  legend = Mark.all.filter(mark => picture.used.has(mark)).map(mark => mark.legend)
  if not legend.is_empty() { result.push(legend.join("   ")) }
  for detail in picture.details + outside_puzzle(crossword) { result.push("* {detail}") }
  for name, style in crossword.named_styles {
    if not style.details.is_empty() {
      result.push("* style {json.quote(name)}: {style.details.join(", ")}")
    }
  }

  result
}

fn Picture.face(
  edit self,
  crossword: Crossword,
  at: Position,
  number: Int?,
  is_faulty: Bool,
) -> Face {
  require crossword.has_cell(at)

  cell = crossword.cells[at.row][at.column]
  style = crossword.style_at(at)
  var face = Face {}, details = List<Text>()
  if cell.given is some(given) { details.push("given {json.quote(given)}") }
  if cell.kind == :block { face.fill = '█' }
  solution = crossword.solution_at(at) else no_solution
  drawn = value_text(solution, value => copy value)
  if cell.kind == :playable and drawn.is_empty() {
    face.center = "?"
    @used.add(:unsolved)
  } else if cell.kind == :playable {
    face.center = unicode.truncate(printf.replace_control_chars(drawn), max_value_width)
  }

  if face.center != drawn or (solution.across + solution.down).any(value => is_misleading(value)) {
    details += value_details(solution)
  }

  details += overridden_details(solution)

  if style.is_circled {
    face.center = "({unicode.pad_end(face.center, 1)})"
    @used.add(:circled)
  }

  if style.is_shaded and cell.kind == :block {
    details.push("shaded")
  } else if style.is_shaded {
    face.fill = '░'
    @used.add(:shaded)
  }

  details.extend(style.details)
  if number is some(n) { face.heading = "{n}" }
  if not details.is_empty() {
    face.heading.add("*")
    @used.add(:detailed)
    @details.push("{at}: {details.join(", ")}")
  }

  if is_faulty {
    face.heading.add("!")
    @used.add(:faulty)
  }

  face
}

// A solution grid that's larger than the puzzle has cells with no square to be drawn in.
fn outside_puzzle(crossword: Crossword) -> List<Text> {
  var listed = List<Text>()
  rows = crossword.solution else return listed
  for row, solutions in rows {
    for column, solution in solutions {
      at = Position { row, column }
      if crossword.has_cell(at) { continue }
      details = value_details(solution) + overridden_details(solution) + solution.style.in_words()
      if not details.is_empty() {
        listed.push("{at} (outside the puzzle): {details.join(", ")}")
      }
    }
  }

  listed
}

// Whether a value could be taken for the drawing's own marks, or for its padding.
fn is_misleading(value: Str) -> Bool {
  unicode.trim(value) != value or value.char_list().any(c => special_chars.has(c))
}

fn value_details(solution: Solution) -> List<Text> {
  text = value_text(solution, value => json.quote(value))
  if text.is_empty() { [] } else { ["solution {text}"] }
}

fn overridden_details(solution: Solution) -> List<Text> {
  solution.overridden.map(value => "overridden value {json.quote(value)}")
}

// Such as A, or A/B for alternatives, or A→B↓ if the two directions differ. It's empty if there's
// no value.
fn value_text(solution: Solution, write: fn(Str) -> Text) -> Text {
  across = solution.across.map(value => write(value)).join("/")
  down = solution.down.map(value => write(value)).join("/")
  if solution.across == solution.down { return across }
  (if across.is_empty() { "" } else { "{across}→" })
    + (if down.is_empty() { "" } else { "{down}↓" })
}
