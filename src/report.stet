// Runs every check on a file, and words the result.
import printf
import ./checks
import ./faults { Fault }
import ./ipuz

pub data Report { faults: List<Fault> }

pub fn check(source: [u8]) -> Report fails ipuz.Refusal {
  reading = ipuz.read(source)
  crossword = reading.crossword
  grid = crossword.grid()
  found = checks.size_faults(crossword)
    + reading.faults
    + checks.number_faults(crossword, grid.numbers())
    + checks.solution_faults(crossword, grid)
  Report { faults: faults.in_reading_order(found) }
}

pub fn Report.text(self) -> Text {
  var text = ""
  for line in @fault_lines() { text.add("{printf.replace_control_chars(line)}\n") }
  text
}

fn Report.fault_lines(self) -> List<Text> {
  if @faults.is_empty() { return ["No faults."] }
  ["{@faults.size.with_noun("fault", "faults")}:"] + @faults.map(fault => "  {fault.line()}")
}
