// Runs every check on a file, and words the result.
import printf
import ./answer_key { index_by_entry }
import ./checks
import ./clue_details
import ./clues
import ./crossword { Crossword, Entry }
import ./faults { Fault }
import ./grid { Answer, Grid, Position }
import ./ipuz
import ./matching
import ./picture
import ./proofread
import ./sheet

pub data Report {
  faults: List<Fault>,
  unchecked: List<Text>,
  picture: List<Text>,
  sheet: List<Text>,
}

// The rules that a crossword has to keep, given the numbers and answers that its grid implies.
spec fn is_sound(
  crossword: Crossword,
  grid: Grid,
  numbers: Map<Position, Int>,
  answers: Map<Entry, Answer>,
) -> Bool {
  checks.matches_dimensions(crossword)
    and crossword.solution is not none
    and (every at: Position { not checks.is_misnumbered(crossword, numbers, at) })
    and (every at: Position { not checks.is_unsolved(crossword, grid, at) })
    and matching.are_matched(crossword.clues, answers)
}

// A disagreement with the grid that's found without proofreading.
spec fn is_plain_fault(fault: Fault, crossword: Crossword, grid: Grid) -> Bool {
  checks.size_faults(crossword).has(fault)
    or checks.number_faults(crossword, grid.numbers()).has(fault)
    or checks.solution_faults(crossword, grid).has(fault)
    or clues.is_plain_fault(fault, crossword, grid.answers())
}

pub fn check(source: [u8], should_proofread: Bool = false) -> Report fails ipuz.Refusal {
  // Every file that can be read is checked against its own grid, and no fault is lost or added.
  claim if ipuz.read(source) returns read {
    found_in_grid = disagreements(read.crossword, read.crossword.grid(), should_proofread)
    succeeds and is_permutation(result.faults, read.faults + found_in_grid)
  } else {
    fails
  }

  // Proofreading only adds to the faults.
  claim if succeeds and ipuz.read(source) returns read {
    every fault: Fault {
      if read.faults.has(fault) or is_plain_fault(fault, read.crossword, read.crossword.grid()) {
        result.faults.has(fault)
      } else {
        should_proofread or not result.faults.has(fault)
      }
    }
  }

  // A file only passes if it's sound.
  claim if succeeds and result.faults.is_empty() and ipuz.read(source) returns read {
    own = read.crossword.grid()
    read.faults.is_empty()
      and is_sound(read.crossword, own, own.numbers(), index_by_entry(own.answers()))
  }

  // A file only passes proofreading if its clues' lengths fit and their mentions are in the grid.
  claim if should_proofread
      and succeeds
      and result.faults.is_empty()
      and ipuz.read(source) returns read {
    proofread.are_well_worded(read.crossword, read.crossword.grid().answers())
  }

  // A sound file passes, if its clues give no answer, enumeration or cells, which could be wrong.
  claim if not should_proofread and ipuz.read(source) returns read {
    own = read.crossword.grid()
    if read.faults.is_empty()
        and is_sound(read.crossword, own, own.numbers(), index_by_entry(own.answers()))
        and read.crossword.clues.all(clue => not clue_details.has_details(clue)) {
      succeeds and result.faults.is_empty()
    }
  }

  // A wrong number or solution is reported at its square, whatever else is wrong.
  claim if succeeds and ipuz.read(source) returns read {
    own = read.crossword.grid()
    every at: Position {
      if checks.is_misnumbered(read.crossword, own.numbers(), at)
          or (read.crossword.solution is not none and checks.is_unsolved(read.crossword, own, at)) {
        checks.reports(result.faults, at)
      }
    }
  }

  // A wrong number's fault is marked as one, so that it's never left off the list.
  claim if succeeds and ipuz.read(source) returns read {
    every at: Position {
      if checks.is_misnumbered(read.crossword, read.crossword.grid().numbers(), at) {
        any fault in result.faults { fault.at == at and fault.topic == :misnumbering }
      }
    }
  }

  // So is a misplaced gap's.
  claim if succeeds and ipuz.read(source) returns read {
    every at: Position {
      if checks.is_misplaced_gap(read.crossword, at) {
        checks.has_unfoldable_gap_fault(result.faults, at)
      }
    }
  }

  reading = ipuz.read(source)
  crossword = reading.crossword
  grid = crossword.grid()
  found = reading.faults + disagreements(crossword, grid, should_proofread)
  faulty = Set.of(found.filter_map(fault => fault.at))
  Report {
    faults: faults.in_reading_order(found),
    unchecked: reading.unchecked,
    picture: picture.lines(crossword, grid, faulty),
    sheet: if should_proofread { sheet.lines(crossword, grid.answers()) } else { [] },
  }
}

// A file has every fault with the option that it has without.
pub proof fn proofreading_keeps_faults(source: [u8]) {
  claim if ipuz.read(source) returns _
      and check(source, false) returns plain
      and check(source, true) returns proofread {
    every fault in plain.faults { proofread.faults.has(fault) }
  }
}

// However many faults are alike, a misnumbered square is on the list by its position.
pub proof fn misnumbered_squares_are_listed(source: [u8], should_proofread: Bool, at: Position) {
  claim if ipuz.read(source) returns read
      and check(source, should_proofread) returns checked
      and checks.is_misnumbered(read.crossword, read.crossword.grid().numbers(), at) {
    any listed in faults.fold_repeats(checked.faults) {
      listed.fault.at == at and listed.fault.topic == :misnumbering
    }
  }
}

// So is a playable square that's a block or a void in the solution.
pub proof fn misplaced_gaps_are_listed(source: [u8], should_proofread: Bool, at: Position) {
  claim if ipuz.read(source) returns read
      and check(source, should_proofread) returns checked
      and checks.is_misplaced_gap(read.crossword, at) {
    any listed in faults.fold_repeats(checked.faults) { checks.is_worded_as_gap(listed.fault, at) }
  }
}

fn disagreements(crossword: Crossword, grid: Grid, should_proofread: Bool) -> List<Fault> {
  // No check's findings are lost on the way to the verdict.
  claim every fault in checks.size_faults(crossword) { result.has(fault) }
  claim every fault in checks.number_faults(crossword, grid.numbers()) { result.has(fault) }
  claim every fault in checks.solution_faults(crossword, grid) { result.has(fault) }
  claim every fault in clues.clue_faults(crossword, grid.answers(), should_proofread) {
    result.has(fault)
  }

  claim if result.is_empty() {
    is_sound(crossword, grid, grid.numbers(), index_by_entry(grid.answers()))
  }

  claim if result.is_empty() and should_proofread {
    proofread.are_well_worded(crossword, grid.answers())
  }

  // Proofreading only adds to the faults.
  claim every fault: Fault {
    if is_plain_fault(fault, crossword, grid) {
      result.has(fault)
    } else {
      should_proofread or not result.has(fault)
    }
  }

  claim if not should_proofread
      and is_sound(crossword, grid, grid.numbers(), index_by_entry(grid.answers()))
      and crossword.clues.all(clue => not clue_details.has_details(clue)) {
    result.is_empty()
  }

  claim every at: Position {
    if checks.is_misnumbered(crossword, grid.numbers(), at)
        or (crossword.solution is not none and checks.is_unsolved(crossword, grid, at)) {
      checks.reports(result, at)
    }
  }

  claim every at: Position {
    if checks.is_misnumbered(crossword, grid.numbers(), at) {
      any fault in result { fault.at == at and fault.topic == :misnumbering }
    }
  }

  claim every at: Position {
    if checks.is_misplaced_gap(crossword, at) { checks.has_unfoldable_gap_fault(result, at) }
  }

  checks.size_faults(crossword)
    + checks.number_faults(crossword, grid.numbers())
    + checks.solution_faults(crossword, grid)
    + clues.clue_faults(crossword, grid.answers(), should_proofread)
}

spec fn is_safe_to_print(text: Str) -> Bool {
  every c in text.chars { c == '\n' or not c.is_unsafe_to_print() }
}

// Much of this comes from the file, so control characters are replaced in all of it.
pub fn Report.text(self) -> Text {
  claim is_safe_to_print(result)

  var text = ""
  for section in [@fault_lines(), @unchecked_lines(), @picture, @sheet] {
    invariant is_safe_to_print(text)

    if not text.is_empty() and not section.is_empty() { add_line(edit text, "") }
    for line in section { add_line(edit text, line) }
  }

  text
}

fn add_line(edit text: Text, line: Str) {
  claim if is_safe_to_print(old text) { is_safe_to_print(text) }

  text.add(printf.replace_control_chars(line))
  text.add("\n")
}

fn Report.fault_lines(self) -> List<Text> {
  if @faults.is_empty() { return ["No faults."] }
  ["{@faults.size.with_noun("fault", "faults")}:"]
    + faults.fold_repeats(@faults).map(listed => "  {listed.line()}")
}

fn Report.unchecked_lines(self) -> List<Text> {
  if @unchecked.is_empty() { [] } else { ["Not checked: {@unchecked.join(", ")}."] }
}
