import ./model

fn lines_of(faults: [Fault]) -> List<Text> { fold_repeats(faults).map(listed => listed.line()) }

// A fault at each square of a row, with these words.
fn along_a_row(messages: [Text]) -> List<Fault> {
  List.filled_by(messages.size, column => {
    Fault { at: Position { row: 0, column }, message: messages[column] }
  })
}

// There are few of these, so that sets of six are common.
type Wording = unsolved | unsolved_down | misnumbered | unsolved_with_no_square
type Column = Int where 0 <= it < 3
type Copies = Int where 1 <= it <= 4

fn Wording.fault(self, column: Column) -> Fault {
  at = Position { row: 0, column }
  match self {
    :unsolved => Fault { at, message: "has no solution" }
    :unsolved_down => Fault { at, message: "has no solution for its down answer" }
    :misnumbered => Fault { at, message: "is numbered 9", topic: :misnumbering }
    :unsolved_with_no_square => Fault { message: "has no solution" }
  }
}

test "the list is the plain model's" (runs: List<(Wording, Column, Copies)>) {
  faults = runs.flat_map(((wording, column, copies)) => List.filled(copies, wording.fault(column)))
  expect lines_of(faults) == model.said_once(faults.map(fault => fault.line()))
}

test "a fault with no square is always listed, and isn't counted with any that has one" {
  loose = List.filled(6, Fault { message: "odd" })
  expect lines_of(loose + along_a_row(["odd"]))
    == List.filled(6, copy "odd") + ["row 1, column 1: odd"]
}

test "alike faults may be at one square, and their count has commas" {
  expect lines_of(List.filled(1200, Wording.unsolved.fault(0)))
    == ["row 1, column 1: has no solution (and 1,199 more like it)"]
}

test "words are compared as they're printed" {
  hidden = ["a\u{7f}", "a\u{9b}", "a\u{9c}", "a\u{202d}", "a\u{202e}", "a�"].map(text => copy text)
  expect fold_repeats(along_a_row(hidden)).map(listed => listed.others) == [5]
  expect fold_repeats(along_a_row(["a", "a", "a", "a", "a", "A", "a "])).size == 7
}
