// Proofreads generated grids and clues, and compares the report with a plain model of the rules.
import ./model { Sketch, Word }
import ./report
import ./helpers { file_of }

type Number = Int where 1 <= it <= 6
data Name { number: Number, is_across: Bool }

data Written {
  name: Name,
  continued: (Name?, Name?),
  mentions: [Name; 2],
  reference: Name,
  length: Number?,
}

fn heading(is_across: Bool) -> Str {
  if is_across { "Across" } else { "Down" }
}

fn Name.title(self) -> Text { "{@number} {heading(@is_across)}" }

fn Name.json(self) -> Text {
  "\{\"number\": {@number}, \"direction\": \"{heading(@is_across)}\"}"
}

fn Name.word_in(self, words: [Word]) -> Word? {
  try words.first_where(word => word.number == @number and word.is_across == @is_across)
}

// Each square has a letter of its own.
fn letter_at(row: Int, column: Int) -> Text { "{Char(u8(65 + 5 * row + column))}" }

fn Name.spelled(self, words: [Word]) -> Text {
  word = @word_in(words) else return "(not in the grid)"
  word.squares.map(((row, column)) => letter_at(row, column)).join("")
}

fn Written.parts(self) -> List<Name> {
  [@name] + [@continued.0, @continued.1].filter_map(part => part)
}

fn Written.text(self) -> Text {
  "Not {@mentions[0].title()} but {@mentions[1].title()}"
    + (@length.map(length => " ({length})") else "")
}

fn Written.json(self) -> Text {
  continued = @parts()[1..].map(part => part.json()).join(", ")
  """
    \{"number": {@name.number}, "clue": "{@text()}", "continued": [{continued}],
     "references": [{@reference.json()}]}
    """
}

fn clues_in(clues: [Written], is_across: Bool) -> List<Written> {
  clues.filter(clue => clue.name.is_across == is_across)
}

// The Down list comes first. The puzzle has no numbers, which adds faults to be kept.
fn sketch_file(sketch: Sketch, clues: [Written]) -> Text {
  puzzle = sketch.rows((row, column) => {
    square = sketch.squares[row][column]
    cell = if square.is_white() { "0" } else { `"#"` }
    "\{\"cell\": {cell}, \"style\": \{\"barred\": \"{model.bar_letters(square.bar)}\"}}"
  })

  solution = sketch.rows((row, column) => "\"{letter_at(row, column)}\"")
  lists = [false, true].map(is_across => {
    "\"{heading(is_across)}\": [{clues_in(clues, is_across).map(clue => clue.json()).join(", ")}]"
  })

  file_of(sketch.width, sketch.height, """
    "puzzle": {puzzle}, "solution": {solution}, "clues": \{{lists.join(", ")}}
    """)
}

fn lines_for(number: Int, is_across: Bool, clues: [Written], words: [Word]) -> List<Text> {
  var expected = List<Text>()
  for clue in clues_in(clues, is_across).filter(clue => clue.name.number == number) {
    spelled = clue.parts().map(part => part.spelled(words)).join(" ")
    expected.push("  {number} {spelled}: {clue.text()}")
    var cited = List<Name>()
    for name in [clue.mentions[0], clue.mentions[1], clue.reference] {
      if name.word_in(words) is not none { cited.push_unique(name) }
    }

    expected += cited.map(name => "    {name.title()}: {name.spelled(words)}")
  }

  word = words.first_where(word => word.number == number and word.is_across == is_across)
  if expected.is_empty() and word is some(unclued) {
    spelled = unclued.squares.map(((row, column)) => letter_at(row, column)).join("")
    first = (clues_in(clues, false) + clues_in(clues, true))
      .filter(clue => {
        clue.parts()[1..].any(part => part.number == number and part.is_across == is_across)
      })
      .map(clue => "see {clue.name.title()}")
    expected.push("  {number} {spelled}: ({first.first() else "no clue"})")
  }

  expected
}

test "the sheet is what the plain model gives" (sketch: Sketch, clues: List<Written>) {
  words = sketch.words()
  var expected = List<Text>()
  for is_across in [true, false] {
    var listed = List<Text>()
    for number in 1..=25 { listed += lines_for(number, is_across, clues, words) }
    if not listed.is_empty() { expected += ["{heading(is_across)}:"] + listed }
  }

  expect report.check(sketch_file(sketch, clues), should_proofread: true).sheet == expected
}

test "proofreading adds just the wrong lengths and mentions" (
  sketch: Sketch,
  clues: List<Written>,
) {
  words = sketch.words()
  file = sketch_file(sketch, clues)
  var expected = report.check(file).faults.map(fault => fault.message)
  for clue in clues {
    subject = "the clue for {clue.name.title()}"
    found = clue.parts().filter_map(part => part.word_in(words))
    squares = found.sum(word => word.squares.size)
    if clue.length is some(length) and found.size == clue.parts().size and length != squares {
      expected.push("{subject} is enumerated \"{length}\", but has {squares} squares")
    }

    for name in Set.of(clue.mentions) {
      if name.word_in(words) is none and name != clue.reference {
        expected.push("{subject} refers to {name.title()}, which isn't in the grid")
      }
    }
  }

  faults = report.check(file, should_proofread: true).faults
  expect faults.map(fault => fault.message).sorted() == expected.sorted()
}
