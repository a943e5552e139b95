// Writes what an unfinished file may hold in every place that it could go, and checks the verdict.
import json
import ./clue_html
import ./crossword { Cell, Solution }
import ./grid { Kind, Position }
import ./ipuz
import ./report
import ./helpers { faults_in, file_of, row_file }
import ./visible

// The ways to write a square's only value, which goes in place of the ~.
const places: List<Text> = [
  `~`,
  `[~]`,
  `[~, ~]`,
  `{"value": ~}`,
  `{"value": [~]}`,
  `{"Across": ~, "Down": ~}`,
  `{"value": "A", "Across": ~}`,
  `{"value": "A", "Down": [~]}`,
]

// The top left square is in both an across and a down answer. `members` ends with a comma.
fn file_with_square(members: Str, square: Str) -> Text {
  file_of(2, 2, """
    {members} "puzzle": [[1, 2], [3, ""]], "solution": [[{square}, "B"], ["C", "D"]],
    "clues": \{"Across": [[1, "a"], [3, "b"]], "Down": [[1, "c"], [2, "d"]]}
    """)
}

// Each has the file's members, and every character that then isn't a solution.
const conventions: List<(Text, Text)> = [
  ("", " #0?"),
  (`"charset": "ABCD",`, " #0?"),
  (`"charset": "AB?#0 CD",`, " #0"),
  (`"charset": ["?"],`, " #0?"),
  (`"charset": {"?": "?"},`, " #0?"),
  (`"block": "*", "empty": ".",`, " *.?"),
  (`"block": "?", "charset": "?",`, " ?0"),
  (`"empty": "?", "charset": "?",`, " #?"),
]

test "a square passes just if its character is no mark, and no question mark that's undeclared" {
  (members, refused) = conventions[each(0..conventions.size)]
  place = places[each(0..places.size)]
  for code in 32..127 {
    character = "{Char(u8(code))}"
    file = file_with_square(members, place.replace("~", json.quote(character)))
    expect faults_in(file).is_empty() == not refused.contains(character)
  }
}

// What's printed for a square that has this value, alone or beside others.
fn reports_with(members: Str, value: Str) -> List<Text> {
  beside: List<Text> = [
    `["A", ~]`,
    `{"value": ~, "Across": "A", "Down": "A"}`,
    `{"value": "#", "Across": ~}`,
  ]

  (places + beside).map(place => {
    report.check(file_with_square(members, place.replace("~", value))).text()
  })
}

test "an undeclared question mark gets the same report as an empty text" {
  members = each("", `"charset": "ABCD",`, `"block": "*", "empty": ".",`)
  expect reports_with(members, `"?"`) == reports_with(members, `""`)
}

test "a question mark is still a block if that's the file's mark" {
  expect faults_in(file_with_square(each(`"block": "?",`, `"block": "?", "charset": "?",`), `"?"`))
    == ["row 1, column 1: is playable in the puzzle, but a block in the solution"]
}

test "a question mark in the puzzle grid is a label or a given value" {
  members = `"puzzle": [[{"cell": "?", "value": "?"}]], "solution": [["A"]]`
  expect faults_in(file_of(1, 1, members)) == [
    `row 1, column 1: is labeled "?", but no answer begins here`,
    `row 1, column 1: is given as "?", but its solution is "A"`,
  ]
}

table Unseen  | character: Str {
  space       | " "
  line_break  | "\n"
  nul         | "\u{0}"
  no_break    | "\u{a0}"
  zero_width  | "\u{200b}"
  selector    | "\u{fe0f}"
  ideographic | "\u{3000}"
}

fn padded(before: [Unseen], text: Str, after: [Unseen]) -> Text {
  before.map(unseen => unseen.character).join("")
    + text
    + after.map(unseen => unseen.character).join("")
}

fn solution_of(members: Str, square: Str) -> Solution {
  crossword = ipuz.read(file_with_square(members, square)).crossword
  crossword.solution_at(Position { row: 0, column: 0 }) else panic("the file has this square")
}

test "a mark means the same with anything invisible at its ends" (
  before: List<Unseen>,
  after: List<Unseen>,
) {
  for (members, refused) in conventions {
    for mark in (refused + "?").char_list() {
      (exact, miswritten) = (json.quote("{mark}"), json.quote(padded(before, "{mark}", after)))
      for place in places {
        expect solution_of(members, place.replace("~", miswritten))
          == solution_of(members, place.replace("~", exact))
      }
    }
  }
}

test "any other value keeps what's at its ends" (before: List<Unseen>, after: List<Unseen>) {
  for text in ["A", "-", "??", "? ?", "##", "00", "0.0"] {
    value = padded(before, text, after)
    expect solution_of("", json.quote(value)).across == [value]
  }
}

test "a miswritten block among alternatives is a fault, as the exact mark is" {
  mark = each(`"#"`, `"# "`)
  expect faults_in(file_with_square("", "[\"A\", {mark}]"))
    == ["row 1, column 1: can't read {mark} as a solution"]
}

test "a mark that has spaces of its own is still that mark" {
  (block, empty) = each((`"# "`, `"#"`), (`"#"`, `"# "`), (`" "`, `""`), (`""`, `" "`))
  members = "\"block\": {block}, \"empty\": {empty},"
  expect solution_of(members, block) == Solution { kind: :block }
  expect solution_of(members, empty) == Solution { kind: :playable }
}

// The numbers on a line are equal, and differ from all the others, though some only just.
const equal_numbers: List<List<Text>> = [
  ["0", "0.0", "-0", "-0.00", "0e5", "0E-99999999999999999999"],
  ["1e-400", "0.1e-399"],
  ["10", "10.0", "1e1", "1E+01", "100e-1"],
  ["-10", "-1.0e1"],
  ["10.00000000000000000001"],
]

test "a JSON number is a mark just if it equals the mark in value, and a text if it's the same" {
  (name, other, kind) = each(("block", "empty", Kind.block), ("empty", "block", Kind.playable))
  equals = equal_numbers[each(0..equal_numbers.size)]
  mark = equals[each(0..equals.size)]
  members = "\"{name}\": {each(copy mark, json.quote(mark))}, \"{other}\": \"*\","
  for number in equal_numbers.join([]) {
    as_value = Solution { kind: :playable, across: [number], down: [number] }
    expect solution_of(members, number)
      == if equals.has(number) { Solution { kind } } else { as_value }
    expect solution_of(members, json.quote(number))
      == if number == mark { Solution { kind } } else { as_value }
  }
}

test "a zero gets the same report as an empty text, however it's written" {
  expect reports_with("", each("0.0", "-0", "0e1")) == reports_with("", `""`)
}

test "a miswritten mark in the puzzle grid is a label or a given value" {
  (written, text) = each((`"# "`, "# "), (`" 0"`, " 0"), ("0.0", "0.0"))
  file = file_of(1, 1, "\"puzzle\": [[\{\"cell\": {written}, \"value\": {written}}]]")
  expect ipuz.read(file).crossword.cells == [[Cell { kind: :playable, label: text, given: text }]]
}

fn faults_with_clue(clue: Str) -> List<Text> { faults_in(row_file([`"H"`, `"I"`], clue)) }

// Whether a clue with this text is called blank, which is the same in a pair and in an object.
fn is_called_blank(html: Str) -> Bool {
  found = faults_with_clue("[1, {json.quote(html)}]")
  expect faults_with_clue("\{\"number\": 1, \"clue\": {json.quote(html)}}") == found
  expect found == [] or found == ["row 1, column 1: the clue for 1 Across is blank"]
  expect clue_html.words(html, has_image: false).is_empty() == not found.is_empty()
  not found.is_empty()
}

// Pieces of HTML that show nothing.
const hidden: List<Text> = [
  " ",
  "\n",
  "\u{200b}",
  "<i>",
  "</i>",
  "<B>",
  "<br/>",
  "<span title=\"é <img &amp;\"\n>",
  "<imgx>",
  "<img-x>",
  "<im>",
  "<a img>",
  "</img>",
  "&nbsp;",
  "&ensp;",
  "&emsp;",
  "&thinsp;",
  "&shy;",
  "&zwnj;",
  "&zwj;",
  "&#160;",
  "&#xA0;",
  "&#Xa0;",
  "&#0;",
  "&#xE0001;",
  "&#0000000000000000000000032;",
]

// Pieces that show something, whichever of those are beside them.
const shown: List<Text> = [
  "A",
  "é",
  "?",
  ">",
  ";",
  "<",
  "<3",
  "<>",
  "</>",
  "< i>",
  "</ i>",
  "<//i>",
  "<é>",
  "<!-- -->",
  "<img>",
  "<IMG src=\"a.png\">",
  "<iMg/>",
  "<img\nsrc=a>",
  "&",
  "&;",
  "&amp;",
  "&lt;i&gt;",
  "&#60;i&#62;",
  "&#38;nbsp;",
  "&nbsp",
  "&NBSP;",
  "& nbsp;",
  "&nb<i>sp;",
  "&hairsp;",
  "&#65;",
  "&#x41;",
  "&#160",
  "&#;",
  "&#x;",
  "&#A0;",
  "&#+32;",
  "&#xx20;",
  "&#xD800;",
  "&#x110000;",
  "&#4294967328;",
  "&#99999999999999999999;",
]

fn hidden_html(picks: [u8]) -> Text { picks.map(pick => hidden[pick % hidden.size]).join("") }

test "a clue is blank just if none of its pieces shows" (before: List<u8>, after: List<u8>) {
  (start, end) = (hidden_html(before), hidden_html(after))
  for piece in hidden { expect is_called_blank(start + piece + end) }
  for piece in shown { expect not is_called_blank(start + piece + end) }

  // A tag that's never closed shows as it's written.
  for piece in ["<i", "</i", "<br/", "<i &nbsp;"] { expect not is_called_blank(start + piece) }
}

test "a reference shows just if the character that it names does" {
  first = each(0, 0x2000)
  for code in first..first + 0x100 {
    is_blank = visible.shows_nothing(Char.of(u32(code)) else panic("no surrogate"))
    expect is_called_blank("&#{code};") == is_blank
    expect is_called_blank("&#x{code.hex(1)};") == is_blank
  }
}

test "a clue with an image needs no text, and only its text is HTML" {
  expect faults_with_clue(`{"number": 1, "clue": "&nbsp;", "image": "hi.png"}`) == []
  expect faults_with_clue(`{"number": 1, "image": "<i>"}`) == []
  expect faults_with_clue(`{"number": 1, "clue": "&nbsp;", "image": " "}`)
    == ["row 1, column 1: the clue for 1 Across is blank"]
  expect faults_with_clue(`{"number": 1, "clue": "a", "answer": "<i>"}`)
    == [`row 1, column 1: the clue for 1 Across gives the answer "<i>", but the grid has "HI"`]
}
