// Runs every check on a file, and words the result.
part report_claims

import printf
import ./answer_key { index_by_entry }
import ./checks
import ./clue_details
import ./clues
import ./crossword { Crossword }
import ./faults { Fault }
import ./grid { Grid, Position }
import ./ipuz
import ./matching
import ./picture
import ./proofread
import ./sheet

pub data Report {
  faults: List<Fault>,
  unchecked: List<Text>,
  picture: List<Text>,
  sheet: List<Text>,
}

pub fn check(source: [u8], should_proofread: Bool = false) -> Report fails ipuz.Refusal {
  // Every file that can be read is checked against its own grid, and no fault is lost or added.
  claim if ipuz.read(source) returns read {
    found_in_grid = disagreements(read.crossword, read.crossword.grid(), should_proofread)
    succeeds and is_permutation(result.faults, read.faults + found_in_grid)
  } else {
    fails
  }

  // What `disagreements` claims still holds once the faults from reading are added.
  claim if succeeds and ipuz.read(source) returns read {
    own = read.crossword.grid()
    is_right_verdict(result.faults, read.faults, read.crossword, own, should_proofread)
      and has_plain_faults(result.faults, read.faults, read.crossword, own, should_proofread)
      and reports_unsolved_squares(result.faults, read.crossword, own)
  }

  claim if succeeds and ipuz.read(source) returns read {
    keeps_misnumberings_listed(result.faults, read.crossword, read.crossword.grid().numbers())
      and keeps_gaps_listed(result.faults, read.crossword)
  }

  reading = ipuz.read(source)
  crossword = reading.crossword
  grid = crossword.grid()
  found = reading.faults + disagreements(crossword, grid, should_proofread)
  faulty = Set.of(found.filter_map(fault => fault.at))
  Report {
    faults: faults.in_reading_order(found),
    unchecked: reading.unchecked,
    picture: picture.lines(crossword, grid, faulty),
    sheet: if should_proofread { sheet.lines(crossword, grid.answers()) } else { [] },
  }
}

fn disagreements(crossword: Crossword, grid: Grid, should_proofread: Bool) -> List<Fault> {
  // No check's findings are lost on the way to the verdict.
  claim every fault in checks.size_faults(crossword) { result.has(fault) }
  claim every fault in checks.number_faults(crossword, grid.numbers()) { result.has(fault) }
  claim every fault in checks.solution_faults(crossword, grid) { result.has(fault) }
  claim every fault in clues.clue_faults(crossword, grid.answers(), should_proofread) {
    result.has(fault)
  }

  claim is_right_verdict(result, [], crossword, grid, should_proofread)
  claim has_plain_faults(result, [], crossword, grid, should_proofread)
  claim reports_unsolved_squares(result, crossword, grid)
  claim keeps_misnumberings_listed(result, crossword, grid.numbers())
  claim keeps_gaps_listed(result, crossword)

  checks.size_faults(crossword)
    + checks.number_faults(crossword, grid.numbers())
    + checks.solution_faults(crossword, grid)
    + clues.clue_faults(crossword, grid.answers(), should_proofread)
}

spec fn is_safe_to_print(text: Str) -> Bool {
  every c in text.chars { c == '\n' or not c.is_unsafe_to_print() }
}

// Much of this comes from the file, so control characters are replaced in all of it.
pub fn Report.text(self) -> Text {
  claim is_safe_to_print(result)

  var text = ""
  for section in [@fault_lines(), @unchecked_lines(), @picture, @sheet] {
    invariant is_safe_to_print(text)

    if not text.is_empty() and not section.is_empty() { add_line(edit text, "") }
    for line in section { add_line(edit text, line) }
  }

  text
}

fn add_line(edit text: Text, line: Str) {
  claim if is_safe_to_print(old text) { is_safe_to_print(text) }

  text.add(printf.replace_control_chars(line))
  text.add("\n")
}

fn Report.fault_lines(self) -> List<Text> {
  if @faults.is_empty() { return ["No faults."] }
  ["{@faults.size.with_noun("fault", "faults")}:"]
    + faults.fold_repeats(@faults).map(listed => "  {listed.line()}")
}

fn Report.unchecked_lines(self) -> List<Text> {
  if @unchecked.is_empty() { [] } else { ["Not checked: {@unchecked.join(", ")}."] }
}
