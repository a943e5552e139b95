// Writes squares with every kind of value and style, and reads each one back out of the drawing.
import unicode
import ./grid { Position }
import ./ipuz
import ./model
import ./picture
import ./helpers { file_of }

// `members` go in the solution's object. `drawn` is what a playable square shows, and `in_full` is
// what's listed below if the square doesn't show it all.
table Value | members: Str                | drawn: Str | in_full: Str {
  missing   | `"value": 0`                | "?"        | ""
  letter    | `"value": "A"`              | "A"        | `"A"`
  three     | `"value": "ONE"`            | "ONE"      | `"ONE"`
  eight     | `"value": "FOURTEEN"`       | "FOURTEEN" | `"FOURTEEN"`
  nine      | `"value": "SEVENTEEN"`      | "SEVENTE…" | `"SEVENTEEN"`
  wide      | `"value": "日本"`           | "日本"     | `"日本"`
  too_wide  | `"value": "日本語の本"`     | "日本語…"  | `"日本語の本"`
  accented  | `"value": "E\u0301"`        | "E\u{301}" | "\"E\u{301}\""
  control   | `"value": "A\u001b"`        | "A�"       | `"A\u001b"`
  either    | `"value": ["A", "B"]`       | "A/B"      | `"A"/"B"`
  two_ways  | `"value": "A", "Down": "B"` | "A→B↓"     | `"A"→"B"↓`
  across    | `"Across": "A"`             | "A→"       | `"A"→`
  down      | `"Down": "B"`               | "B↓"       | `"B"↓`
}

data Paint { is_circled: Bool, is_highlighted: Bool, extra: Extra }

type Extra = nothing | still_nothing | color | named_color | mark

data Look {
  kind: model.Kind,
  value: Value,
  is_given: Bool,
  is_faulty: Bool,
  in_puzzle: Paint,
  in_solution: Paint,
}

// How many answers come before the squares under test, so that their numbers have up to 3 digits.
table Lead | answers: Int {
  short    | 0
  medium   | 9
  long     | 99
}

fn Paint.name(self) -> Text { "{@is_circled}-{@is_highlighted}" }

fn Paint.object(self) -> Text {
  shape = if @is_circled { `"circle"` } else { "null" }
  extra = match @extra {
    :nothing | :still_nothing => ""
    :color | :named_color => `, "color": "FF0000"`
    :mark => `, "mark": {"TL": "x"}`
  }

  "\{\"shapebg\": {shape}, \"highlight\": {@is_highlighted}{extra}}"
}

fn Paint.style(self) -> Text {
  if @extra == :named_color { "\"{@name()}\"" } else { @object() }
}

fn Paint.is_shaded(self) -> Bool { @is_highlighted or @extra is :color | :named_color }

fn Paint.notes(self) -> List<Text> {
  match @extra {
    :nothing | :still_nothing => []
    :color => [`color "FF0000"`]
    :named_color => ["style \"{@name()}\""]
    :mark => [`mark {"TL":"x"}`]
  }
}

fn Look.puzzle_cell(self) -> Text {
  cell = match @kind {
    :block => `"#"`
    :void => "null"
    else => "0"
  }

  given = if @is_given { `"G"` } else { "0" }
  "\{\"cell\": {cell}, \"value\": {given}, \"style\": {@in_puzzle.style()}}"
}

fn Look.solution_cell(self) -> Text { "\{{@value.members}, \"style\": {@in_solution.style()}}" }

fn Look.is_shaded(self) -> Bool { @in_puzzle.is_shaded() or @in_solution.is_shaded() }
fn Look.is_circled(self) -> Bool { @in_puzzle.is_circled or @in_solution.is_circled }
fn Look.is_white(self) -> Bool { @kind is not :block | :void }

fn Look.center(self) -> Text {
  if not @is_white() {
    return if @is_circled() { "( )" } else { "" }
  }

  if @is_circled() { "({@value.drawn})" } else { @value.drawn }
}

// What has to be listed below the drawing for this square.
fn Look.notes(self) -> List<Text> {
  var notes = List<Text>()
  if @is_given { notes.push(`given "G"`) }
  if @value != :missing and (not @is_white() or @value.drawn != @value.in_full.replace(`"`, "")) {
    notes.push("solution {@value.in_full}")
  }

  if @kind == :block and @is_shaded() { notes.push("shaded") }
  for note in @in_puzzle.notes() + @in_solution.notes() { notes.push_unique(note) }
  notes
}

fn named_paints() -> List<Paint> {
  [false, true].flat_map(is_circled => [false, true].map(is_highlighted => {
    Paint { is_circled, is_highlighted, extra: :named_color }
  }))
}

// The squares under test have a row of blocks below them, which shows how wide each column is.
fn looks_file(lead: Lead, looks: [[Look; 3]]) -> Text {
  wall = `{"style": {"barred": "B"}}`
  puzzle = List.filled(lead.answers, "[{wall}, {wall}, {wall}]")
    + looks.map(row => "[{row.map(look => look.puzzle_cell()).join(", ")}]")
  solution = List.filled(lead.answers, `["A", "A", "A"]`).map(row => copy row)
    + looks.map(row => "[{row.map(look => look.solution_cell()).join(", ")}]")
  styles = named_paints().map(paint => "\"{paint.name()}\": {paint.object()}")
  file_of(3, puzzle.size + 1, """
    "styles": \{{styles.join(", ")}},
    "puzzle": [{puzzle.join(", ")}, ["#", "#", "#"]],
    "solution": [{solution.join(", ")}, ["#", "#", "#"]]
    """)
}

// What a terminal shows in these columns of a line.
fn on_screen(line: Str, start: Int, width: Int) -> Text {
  var shown = "", column = 0
  for grapheme in unicode.graphemes(line) {
    if start <= column < start + width { shown.add(grapheme) }
    column += unicode.display_width(grapheme)
  }

  shown
}

fn without_fill(text: Str) -> Text { copy text.replace("░", " ").replace("█", " ").trim() }

fn expect_shown(lead: Lead, looks: [[Look; 3]]) {
  crossword = ipuz.read(looks_file(lead, looks)).crossword
  numbers = crossword.grid().numbers()
  var faulty = Set<Position>()
  for index, row in looks {
    for column, look in row {
      if look.is_faulty { faulty.add(Position { row: lead.answers + index, column }) }
    }
  }

  lines = picture.lines(crossword, crossword.grid(), faulty)
  height = lead.answers + looks.size + 1
  widths = lines[3 * height].split_text("│").map(part => part.char_count())
  var listed = List<Text>()
  for index, row in looks {
    var start = widths[0] + 1
    for column, look in row {
      at = Position { row: lead.answers + index, column }
      (above, below) = (lines[3 * at.row + 2], lines[3 * at.row + 3])
      width = widths[column + 1]
      (heading, center) = (on_screen(above, start, width), on_screen(below, start, width))
      number: Text = if numbers.get(at) is some(n) { "{n}" } else { "" }
      star = if look.notes().is_empty() { "" } else { "*" }
      expect without_fill(heading) == "{number}{star}{if look.is_faulty { "!" } else { "" }}"
      expect without_fill(center) == look.center()
      expect (heading + center).contains("█") == (look.kind == :block)
      expect (heading + center).contains("░") == (look.kind != :block and look.is_shaded())
      if look.kind != :void {
        expect [above, below].all(line => on_screen(line, start + width, 1) == "│")
      }

      if not look.notes().is_empty() { listed.push("* {at}: {look.notes().join(", ")}") }
      start += width + 1
    }
  }

  listed += named_paints().map(paint => "* style \"{paint.name()}\": color \"FF0000\"")
  legend = legend_for(looks.flat_map(row => copy row[..]))
  expect lines[3 * height + 2..] == if legend.is_empty() { listed } else { [legend] + listed }
}

fn legend_for(looks: [Look]) -> Text {
  marks = [
    ("( ) circled", looks.any(look => look.is_circled())),
    ("░ highlighted or colored", looks.any(look => look.is_shaded() and look.kind != :block)),
    ("? no solution", looks.any(look => look.is_white() and look.value == :missing)),
    ("* see below", looks.any(look => not look.notes().is_empty())),
    ("! fault", looks.any(look => look.is_faulty)),
  ]

  marks.filter(mark => mark.1).map(mark => mark.0).join("   ")
}

test "every square's value and style can be read back" (lead: Lead, looks: [[Look; 3]; 2]) {
  expect_shown(lead, looks)
}

const no_paint = Paint { is_circled: false, is_highlighted: false, extra: :nothing }

const plain = Look {
  kind: :white,
  value: :letter,
  is_given: false,
  is_faulty: false,
  in_puzzle: no_paint,
  in_solution: no_paint,
}

// A generated square usually has a neighbor that widens its column, so these have plain ones.
test "a square that sets its column's width shows all of itself" {
  look = Look {
    kind: each(model.Kind.white, :block, :void),
    value: each(Value.letter, :three, :wide, :nine),
    is_given: each(false, true),
    is_faulty: each(false, true),
    in_puzzle: Paint { ..no_paint, is_circled: each(false, true) },
    in_solution: Paint { ..no_paint, is_highlighted: true },
  }

  expect_shown(each(Lead.all), [[look, plain, plain]])
}

// Which members a solution's object has. Each gets a text that's nowhere else in the file.
data Members { has_value: Bool, has_across: Bool, has_down: Bool, has_style: Bool }

type Few<T> = List<T> where it.size <= 3

test "all that a solution's cell holds is printed, whatever shapes the two grids have" (
  puzzle: Few<Few<model.Kind>>,
  solution: Few<Few<Members>>,
) {
  var texts = List<Text>(), rows = List<Text>()
  for row, cells in solution {
    var objects = List<Text>()
    for column, cell in cells {
      var members = List<Text>()
      for (name, is_there) in [
        ("value", cell.has_value),
        ("Across", cell.has_across),
        ("Down", cell.has_down),
        ("style", cell.has_style),
      ] {
        if not is_there { continue }
        text = "{name}{row}{column}"
        texts.push(text)
        value = if name == "style" { "\{\"label\": \"{text}\"}" } else { "\"{text}\"" }
        members.push("\"{name}\": {value}")
      }

      objects.push("\{{members.join(", ")}}")
    }

    rows.push("[{objects.join(", ")}]")
  }

  cells = puzzle.map(row => "[{row.map(kind => Look { ..plain, kind }.puzzle_cell()).join(", ")}]")
  printed = picture_with("[{cells.join(", ")}]", "[{rows.join(", ")}]")
  for text in texts { expect printed.contains(text) }
}

fn picture_with(puzzle: Str, solution: Str) -> Text {
  members = "\"charset\": \"?\", \"puzzle\": {puzzle}, \"solution\": {solution}"
  crossword = ipuz.read(file_of(1, 1, members)).crossword
  picture.lines(crossword, crossword.grid(), Set()).join("\n")
}

fn inside_of(picture_line: Str) -> Text { copy picture_line.split_text("│").list()[1].trim() }

// This takes the marks from the drawing itself, so it covers any that are added later.
test "a value that imitates how another square is drawn is listed in full" {
  look = Look {
    ..plain,
    value: each(Value.missing, :letter, :either, :two_ways, :across, :down),
    in_solution: Paint {
      ..no_paint,
      is_circled: each(false, true),
      is_highlighted: each(false, true),
    },
  }

  drawn = inside_of(picture_with("[[0]]", "[[{look.solution_cell()}]]").lines()[3])
  imitation = picture_with("[[0]]", "[[\"{drawn}\"]]")
  expect imitation.ends_with("solution \"{drawn}\"") == (look != plain)
}
