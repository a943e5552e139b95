// Reads the ipuz format. A cell that makes no sense is a fault, and reading goes on past it. A file
// whose outline is wrong fails with a Refusal.
part ipuz_clues, ipuz_solution, ipuz_styles

import decimal { Unbounded }
import json { Node }
import unicode
import ./clue_html
import ./clue_words
import ./crossword { Cell, Clue, Crossword, Entry, Enumeration, Link, Solution }
import ./faults { Fault, excerpt, quoted }
import ./grid { Direction, Position, Sides }
import ./style { Style }
import ./visible { is_invisible, trim_invisible }

const version_2 = "http://ipuz.org/v2"
const crossword_kind = "http://ipuz.org/crossword"

// Fields that could disagree with the grid, unlike an author's name or a date.
const unchecked_fields: List<Text> = [
  "saved", "zones", "answer", "answers", "enumeration", "enumerations", "misses", "charset",
  "checksum",
]

pub data Refusal { reason: Text }

// `unchecked` names the parts of the file that this program doesn't look at.
pub data Reading { crossword: Crossword, faults: List<Fault>, unchecked: List<Text> }

// `block` and `empty` are the marks that this file uses for such squares.
type Reader {
  block: Text,
  empty: Text,
  block_number: Unbounded?,  // A mark's value as a number, if it is one.
  empty_number: Unbounded?,
  is_question_mark_declared: Bool,
  styles: Map<Text, Style> = Map(),
  faults: List<Fault> = [],
  unchecked: List<Text> = [],
}

pub fn read(source: [u8]) -> Reading fails Refusal {
  {
    document = json.parse_with(without_wrapper(source), json.Options {})
    read_document(document.root())
  } catch json.Error(e) {
    fail Refusal { reason: "{e}" }
  }
}

// A file may wrap its JSON in `ipuz(…)`. That's blanked out, so that an error's position stays
// true.
fn without_wrapper(source: [u8]) -> List<u8> {
  var plain = copy source
  trimmed = (source.strip_prefix("\u{feff}") else source).trim()
  if trimmed.starts_with("ipuz(") and (trimmed.ends_with(")") or trimmed.ends_with(");")) {
    opening = source.find_bytes("ipuz(") else panic("the wrapper was just seen")
    closing = source.find_last(')') else panic("the wrapper was just seen")
    for at in opening..opening + "ipuz(".size { plain[at] = ' ' }
    plain.truncate(closing)
  }

  plain
}

fn read_document(root: Node) -> Reading {
  require_crossword(root)
  width = read_dimension(root.at("dimensions").at("width"))
  height = read_dimension(root.at("dimensions").at("height"))

  (block, empty) = (read_mark(root.at("block"), "#"), read_mark(root.at("empty"), "0"))
  var reader = Reader {
    block,
    empty,
    block_number: Unbounded.read(block),
    empty_number: Unbounded.read(empty),
    is_question_mark_declared: root.at("charset").as_text() is some(charset) and charset.has('?'),
  }

  if reader.block == reader.empty {
    fail Refusal { reason: "block and empty are both {quoted(reader.block)}" }
  }

  reader.read_named_styles(root.at("styles"))
  cells = read_rows(root.at("puzzle"), (node, at) => reader.read_cell(node, at))
  solution = if root.at("solution").has_value() {
    some(read_rows(root.at("solution"), (node, at) => reader.read_solution(node, at)))
  } else {
    none
  }

  clues = reader.read_clues(root.at("clues"))
  for name in unchecked_fields {
    if root.at(name).has_value() { reader.unchecked.push(quoted(name)) }
  }

  Reading {
    crossword: Crossword { width, height, cells, solution, clues, named_styles: reader.styles },
    faults: reader.faults,
    unchecked: reader.unchecked,
  }
}

fn require_crossword(root: Node) {
  version = root.at("version").text()
  if version != version_2 {
    fail Refusal { reason: "the version is {quoted(version)}, and not {quoted(version_2)}" }
  }

  kinds = root.at("kind").list(1, f: kind => kind.text())
  if not kinds.any(kind => is_crossword(kind)) {
    fail Refusal { reason: "the kind is {quoted(kinds[0])}, and only crosswords can be checked" }
  }
}

// A kind may go on to name a variety and a version, as in …/crossword/crypticcrossword#1.
fn is_crossword(kind: Str) -> Bool {
  rest = kind.strip_prefix(crossword_kind) else return false
  rest.is_empty() or rest.starts_with("#") or rest.starts_with("/")
}

fn read_dimension(node: Node) -> Int {
  if whole_number(node) is some(size) and size >= 1 { size } else { node.int(min: 1) }
}

fn read_mark(node: Node, standard: Str) -> Text {
  if not node.has_value() { return standard }
  scalar(node) else fail node.error("must be a string or a number")
}

// The text of a string or a number. Files write 1 and "1" alike, so the two aren't told apart.
fn scalar(node: Node) -> Text? {
  match node.value() {
    :text(text) | :number(text) => text
    else => none
  }
}

fn read_rows<T>(grid: Node, read_square: fn(Node, Position) -> T) -> List<List<T>> {
  var rows = List<List<T>>()
  for row in grid.items() {
    var squares = List<T>()
    for node in row.items() {
      squares.push(read_square(node, Position { row: rows.size, column: squares.size }))
    }

    rows.push(squares)
  }

  rows
}

fn Reader.is_empty_mark(self, text: Str) -> Bool { text == @empty or is_invisible(text) }

fn Reader.cannot_read(edit self, at: Position?, what: Str, node: Node) {
  @faults.push(Fault { at, message: "can't read {excerpt(node.json())} as {what}" })
}

fn Reader.read_cell(edit self, node: Node, at: Position) -> Cell {
  if node.value() is not :object(_) { return @read_plain_cell(node, at) }
  plain = @read_plain_cell(node.at("cell"), at)
  given = @read_given(node.at("value"), at)
  Cell { ..plain, given, style: @read_style(node.at("style"), at) }
}

fn Reader.read_given(edit self, node: Node, at: Position) -> Text? {
  if not node.has_value() { return none }
  value = scalar(node) else {
    @cannot_read(at, "a given value", node)
    return none
  }

  if @is_empty_mark(value) { none } else { value }
}

// A mark has to be exact here, on purpose. A miswritten one such as "# " becomes a label, which is
// reported. The solution grid's `meaning_of_text` is looser, since there it would pass as a letter.
fn Reader.read_plain_cell(edit self, node: Node, at: Position) -> Cell {
  match node.value() {
    :missing => Cell { kind: :playable }
    :null => Cell { kind: :void }
    :text(text) | :number(text) => if text == @block {
      Cell { kind: :block }
    } else if @is_empty_mark(text) {
      Cell { kind: :playable }
    } else {
      Cell { kind: :playable, label: text }
    }
    else => {
      @cannot_read(at, "a puzzle cell", node)
      Cell { kind: :playable }
    }
  }
}
