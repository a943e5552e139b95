// ipuzcheck [--proofread] FILE
//
// Exits with 0 if the crossword has no faults, 1 if it has some, 2 if it can't be checked, and 3 if
// the report can't be written.
must not panic  // This covers all that main calls, so no file can crash it.

import cli
import io
import system
import ./report

// Checks an ipuz version 2 crossword, lists its faults and draws its grid.
data Options {
  file: cli.FileOrDash,  // the crossword, or - for standard input
  proofread: Bool,       // check the clues' words too, and end with a proof sheet
}

Options is cli.Cli { file as "FILE" }

fn stop(exit_code: u8, message: Str) -> u8 {
  io.report(exit_code, "ipuzcheck: {system.unquoted_line(message)}")
}

fn main() -> u8 {
  // All of the input is checked.
  claim before report.check(checked_bytes, _) {
    last io.Reader.read_all returned read and read == checked_bytes
  }

  // Once the options are read, 0 and 1 are the verdicts of a report that was printed in full.
  claim if result <= 1 and cli.report never called {
    any report.check(_, _) returned verdict {
      (result == 0) == verdict.faults.is_empty() and io.printed() == verdict.text().bytes
    }
  }

  // A crossword that could be checked gets its verdict, unless the report can't be written.
  claim result <= 1 or not report.check returned _ or io.with_stdout failed _

  options = cli.read<Options>("ipuzcheck") catch e { return cli.report(e) }
  source = io.reader_or_stdin(options.file.path()).read_all() catch e { return stop(2, "{e}") }
  checked = report.check(source, options.proofread) catch refusal {
    name = if options.file.file() is some(file) { file.text() } else { "standard input" }
    return stop(2, "{name}: {refusal.reason}")
  }

  io.with_stdout(add => add(checked.text())) catch e {
    return stop(3, "the report is incomplete: {e}")
  }

  if checked.faults.is_empty() { 0 } else { 1 }
}
