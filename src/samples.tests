// Helpers that write small ipuz files and check them.
import ./report

// A version 2 crossword with these members.
pub fn file_of(width: Int, height: Int, members: Str) -> Text {
  `{"version": "http://ipuz.org/v2", "kind": ["http://ipuz.org/crossword#1"], `
    + "\"dimensions\": \{\"width\": {width}, \"height\": {height}}, {members}}"
}

pub fn faults_in(file: Str) -> List<Text> { report.check(file).faults.map(fault => fault.line()) }
