// Runs every check on a file, and words the result.
import printf
import ./checks
import ./clues
import ./crossword { Crossword }
import ./faults { Fault }
import ./grid { Grid, Position }
import ./ipuz
import ./picture

pub data Report { faults: List<Fault>, unchecked: List<Text>, picture: List<Text> }

pub fn check(source: [u8]) -> Report fails ipuz.Refusal {
  reading = ipuz.read(source)
  crossword = reading.crossword
  grid = crossword.grid()
  found = reading.faults + disagreements(crossword, grid)
  faulty = Set.of(found.filter_map(fault => fault.at))
  Report {
    faults: faults.in_reading_order(found),
    unchecked: reading.unchecked,
    picture: picture.lines(crossword, grid, faulty),
  }
}

fn disagreements(crossword: Crossword, grid: Grid) -> List<Fault> {
  // No check's findings are lost on the way to the verdict.
  claim if result.is_empty() { checks.matches_dimensions(crossword) }
  claim if result.is_empty() {
    clues.are_matched(crossword.clues, clues.index_by_entry(grid.answers()))
  }

  claim if result.is_empty() {
    every at: Position { not checks.is_misnumbered(crossword, grid.numbers(), at) }
  }

  claim if result.is_empty() {
    every at: Position {
      if checks.is_in_puzzle(crossword, at) { checks.is_solved(crossword, grid, at) }
    }
  }

  checks.size_faults(crossword)
    + checks.number_faults(crossword, grid.numbers())
    + checks.solution_faults(crossword, grid)
    + clues.clue_faults(crossword, grid.answers())
}

// Much of this comes from the file, so control characters are replaced in all of it.
pub fn Report.text(self) -> Text {
  var text = ""
  for section in [@fault_lines(), @unchecked_lines(), @picture] {
    if not text.is_empty() and not section.is_empty() { text.add("\n") }
    for line in section { text.add("{printf.replace_control_chars(line)}\n") }
  }

  text
}

fn Report.fault_lines(self) -> List<Text> {
  if @faults.is_empty() { return ["No faults."] }
  ["{@faults.size.with_noun("fault", "faults")}:"] + @faults.map(fault => "  {fault.line()}")
}

fn Report.unchecked_lines(self) -> List<Text> {
  if @unchecked.is_empty() { [] } else { ["Not checked: {@unchecked.join(", ")}."] }
}
