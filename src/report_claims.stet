// The terms that `check` and `disagreements` use in their claims, and what follows from those.
// `found` is a whole list of faults, and `in_reading` are the ones that came from reading the file.
part of report

// The rules that a crossword has to keep, given the numbers and answers that its grid implies.
spec fn is_sound(crossword: Crossword, grid: Grid) -> Bool {
  checks.matches_dimensions(crossword)
    and crossword.solution is not none
    and (every at: Position { not checks.is_misnumbered(crossword, grid.numbers(), at) })
    and (every at: Position { not checks.is_unsolved(crossword, grid, at) })
    and matching.are_matched(crossword.clues, index_by_entry(grid.answers()))
}

// A crossword only passes if it's sound. It only passes proofreading if its clues' lengths fit and
// their mentions are in the grid.
spec fn may_pass(crossword: Crossword, grid: Grid, should_proofread: Bool) -> Bool {
  is_sound(crossword, grid)
    and (not should_proofread or proofread.are_well_worded(crossword, grid.answers()))
}

// A sound crossword passes without proofreading, if its clues give no answer, enumeration or cells,
// which could be wrong.
spec fn must_pass(crossword: Crossword, grid: Grid, should_proofread: Bool) -> Bool {
  not should_proofread
    and is_sound(crossword, grid)
    and crossword.clues.all(clue => not clue_details.has_details(clue))
}

spec fn is_right_verdict(
  found: [Fault],
  in_reading: [Fault],
  crossword: Crossword,
  grid: Grid,
  should_proofread: Bool,
) -> Bool {
  if found.is_empty() {
    in_reading.is_empty() and may_pass(crossword, grid, should_proofread)
  } else {
    not (in_reading.is_empty() and must_pass(crossword, grid, should_proofread))
  }
}

// A disagreement with the grid that's found without proofreading.
spec fn is_plain_fault(fault: Fault, crossword: Crossword, grid: Grid) -> Bool {
  checks.size_faults(crossword).has(fault)
    or checks.number_faults(crossword, grid.numbers()).has(fault)
    or checks.solution_faults(crossword, grid).has(fault)
    or clues.is_plain_fault(fault, crossword, grid.answers())
}

// Every plain fault is found, and only proofreading finds any other.
spec fn has_plain_faults(
  found: [Fault],
  in_reading: [Fault],
  crossword: Crossword,
  grid: Grid,
  should_proofread: Bool,
) -> Bool {
  every fault: Fault {
    if in_reading.has(fault) or is_plain_fault(fault, crossword, grid) {
      found.has(fault)
    } else {
      should_proofread or not found.has(fault)
    }
  }
}

// A wrong solution is reported at its square, whatever else is wrong.
spec fn reports_unsolved_squares(found: [Fault], crossword: Crossword, grid: Grid) -> Bool {
  crossword.solution is none or every at: Position {
    if checks.is_unsolved(crossword, grid, at) { checks.reports(found, at) }
  }
}

// Each wrong number has a fault at its square, with the topic that keeps it on the list.
spec fn keeps_misnumberings_listed(
  found: [Fault],
  crossword: Crossword,
  numbers: Map<Position, Int>,
) -> Bool {
  every at: Position {
    if checks.is_misnumbered(crossword, numbers, at) {
      any fault in found { fault.at == at and fault.topic == :misnumbering }
    }
  }
}

// Each misplaced gap has a fault at its square, with the topic that keeps it on the list.
spec fn keeps_gaps_listed(found: [Fault], crossword: Crossword) -> Bool {
  every at: Position {
    if checks.is_misplaced_gap(crossword, at) { checks.has_unfoldable_gap_fault(found, at) }
  }
}

// A file has every fault when it's proofread that it has when it isn't.
pub proof fn proofreading_keeps_faults(source: [u8]) {
  claim if ipuz.read(source) returns _
      and check(source, false) returns plain
      and check(source, true) returns fuller {
    every fault in plain.faults { fuller.faults.has(fault) }
  }
}

// However many faults are alike, a misnumbered square is on the list by its position.
pub proof fn misnumbered_squares_are_listed(source: [u8], should_proofread: Bool, at: Position) {
  claim if ipuz.read(source) returns read
      and check(source, should_proofread) returns checked
      and checks.is_misnumbered(read.crossword, read.crossword.grid().numbers(), at) {
    any listed in faults.fold_repeats(checked.faults) {
      listed.fault.at == at and listed.fault.topic == :misnumbering
    }
  }
}

// However many faults are alike, a playable square that's a block or a void in the solution is on
// the list by its position.
pub proof fn misplaced_gaps_are_listed(source: [u8], should_proofread: Bool, at: Position) {
  claim if ipuz.read(source) returns read
      and check(source, should_proofread) returns checked
      and checks.is_misplaced_gap(read.crossword, at) {
    any listed in faults.fold_repeats(checked.faults) { checks.is_worded_as_gap(listed.fault, at) }
  }
}
