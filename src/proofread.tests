// Checks whole files with the option to proofread them.
import json
import ./clue_html
import ./clue_words
import ./report
import ./helpers {
  faults_in, file_of, proofread_messages, ring_file, ring_solution, ring_with_first,
}

// A file whose clues are sound, except perhaps for the one with these members, for 1 Across.
fn file_with_first(members: Str, solution: Str = ring_solution) -> Text {
  ring_with_first("\{\"number\": 1, {members}}", solution)
}

fn messages_for(text: Str) -> List<Text> {
  proofread_messages(file_with_first("\"clue\": {json.quote(text)}"))
}

test "a length has to fit, but only if the clues are proofread" {
  expect messages_for(each("Pet (3)", "Pet (1-2)", "Pet (1975)", "Pet (7, 2 words)")) == []
  expect messages_for(each("Pet (7)", "Pet <i>&#40;7)</i>&nbsp;"))
    == [`the clue for 1 Across is enumerated "7", but has 3 squares`]
  expect faults_in(file_with_first(`"clue": "Pet (7)"`)) == []
}

test "a length gets just the faults that an enumeration does" {
  first_row = each(
    `"C", "A", "T"`,
    `"C", ["A", "OA"], "TER"`,
    `"C", "?", "T"`,
    "\"C\", \"A\", [\"T\", \"{"T".repeat(102)}\"]",
  )
  solution = ring_solution.replace(`"C", "A", "T"`, first_row)
  numbers = each(`[1]`, `[1, 3]`, `[1, 1]`, `[1, 9]`)
  for length in ["0", "3", "4", "5", "3, 3", "3-4'2", "99"] {
    as_length = "\"numbers\": {numbers}, \"clue\": \"Pet ({length})\""
    as_field = "\"numbers\": {numbers}, \"clue\": \"Pet\", \"enumeration\": \"{length}\""
    as_both = "{as_length}, \"enumeration\": \"{length}\""
    expected = report.check(file_with_first(as_field, solution)).faults.map(fault => fault.message)
    expect proofread_messages(file_with_first(as_length, solution)) == expected
    expect proofread_messages(file_with_first(as_both, solution)) == expected
  }
}

fn file_enumerated(enumeration: Str) -> Text {
  file_with_first("\"clue\": \"Pet\", \"enumeration\": {json.quote(enumeration)}")
}

test "whatever may come between a length's numbers is as good in an enumeration" {
  separators = List.filled_by(0x10000, code => Char.of(u32(code))).filter_map(c => c).filter(c => {
    words = clue_html.words("(1{c}2)", has_image: false)
    clue_words.split_length(words) is some((_, length)) and length.lengths == [1, 2]
  })

  // A comma, 4 hyphens, 2 apostrophes and Unicode's 25 kinds of white space.
  expect separators.size == 32
  for c in separators {
    right = report.check(file_enumerated("1{c}2"))
    expect right.faults == [] and right.unchecked == []
    expect proofread_messages(file_enumerated("1{c}5"))
      == ["the clue for 1 Across is enumerated {json.quote("1{c}5")}, but has 3 squares"]
  }
}

test "an enumeration with any other character outside ASCII is named as not checked" {
  checked = report.check(file_enumerated(each("1—5", "1‘5", "1\u{ad}5", "1,٥", "7, 2 слова", "–")))
  expect checked.faults == []
  expect checked.unchecked == ["the enumeration in clue 1 in the Across list"]
}

test "a length is checked even if the clue has an enumeration" {
  wrong = `the clue for 1 Across is enumerated "7", but has 3 squares`
  expect proofread_messages(file_with_first(`"clue": "Pet (7)", "enumeration": 3`)) == [wrong]
  expect proofread_messages(file_with_first(`"clue": "Pet (7)", "enumeration": 8`))
    == [wrong.replace("7", "8"), wrong]
}

test "a clue has to be more than a length" {
  bare = "the clue for 1 Across has only a length"
  expect messages_for(each("(3)", " <b>(1, 2)</b>", "&shy;(3)")) == [bare]
  expect messages_for("(7)") == [`the clue for 1 Across is enumerated "7", but has 3 squares`, bare]
  expect proofread_messages(file_with_first(`"clue": "(3)", "numbers": [1, 9]`))
    == ["clue 1 in the Across list is for 9 Across, which isn't in the grid", bare]
  expect messages_for(each("<img>(3)", "(1975)", "(3) (3)")) == []
  expect proofread_messages(file_with_first(`"clue": "(3)", "image": "cat.png"`)) == []
}

test "two clues may have the same fault" {
  found = proofread_messages(file_with_first(`"clue": "(3)"}, {"number": 1, "clue": "(3)"`))
  expect found.count(message => message == "the clue for 1 Across has only a length") == 2
}

fn missing(name: Str) -> Text {
  "the clue for 1 Across refers to {name}, which isn't in the grid"
}

test "a mention has to be in the grid, but only if the clues are proofread" {
  expect messages_for("Like 1-Across, 3 across and 1- or 2-<b>Down</b>") == []
  expect messages_for("See 19-, 2- and 3&nbsp;DOWN") == [missing("19 Down"), missing("3 Down")]
  expect messages_for("See 9223372036854775808-Down") == [missing("9223372036854775808 Down")]
  expect faults_in(file_with_first(`"clue": "See 19-Down"`)) == []
}

test "a mention adds no fault that its clue has, and takes none away" {
  expect messages_for("See 9-Down, 09 down and 9-Across")
    == [missing("9 Down"), missing("9 Across")]
  link = each(`{"number": 9}`, `{"number": 9, "direction": "Across"}`)
  expect proofread_messages(
    file_with_first("\"clue\": \"9-Across\", \"references\": [{link}, {link}]")
  ) == [missing("9 Across"), missing("9 Across")]
}

test "a mention doesn't link clues" {
  clues = `{"Across": [[1, "With 3-Across, pet sorrow (3,3)"]], "Down": [[1, "a"], [2, "b"]]}`
  expect proofread_messages(ring_file(clues))
    == [`the clue for 1 Across is enumerated "3,3", but has 3 squares`, "3 Across has no clue"]
}

fn report_for(text: Str) -> Text {
  report.check(file_with_first("\"clue\": {json.quote(text)}"), should_proofread: true).text()
}

test "the report is the same however a dash, a quotation mark or a space is written" {
  (name, c) = each(
    ("hyphen", '\u{2010}'),
    ("ndash", '\u{2013}'),
    ("mdash", '\u{2014}'),
    ("apos", '\u{27}'),
    ("lsquo", '\u{2018}'),
    ("rsquo", '\u{2019}'),
    ("ldquo", '\u{201c}'),
    ("rdquo", '\u{201d}'),
    ("nbsp", '\u{a0}'),
    ("ensp", '\u{2002}'),
    ("emsp", '\u{2003}'),
    ("thinsp", '\u{2009}'),
  )
  for text in ["~", "9~Down", "2~Down", "9~, 1~ or 2-Down", "a~9 Down~s", "a (3~4)", "(1~2)"] {
    typed = report_for(text.replace("~", "{c}"))
    for reference in ["&{name};", "&#{Int(c)};", "&#x{Int(c).hex(4)};"] {
      expect report_for(text.replace("~", reference)) == typed
    }
  }
}

fn sheet_of(file: Str) -> List<Text> { report.check(file, should_proofread: true).sheet }

test "the sheet ends the report, and a heading with no lines is left out" {
  down = file_of(1, 2, `"puzzle": [[1], [0]], "solution": [["H"], ["I"]]`)
  expect report.check(down, should_proofread: true).text()
    == report.check(down).text() + "\nDown:\n  1 HI: (no clue)\n"
  block = file_of(1, 1, `"puzzle": [["#"]], "solution": [["#"]]`)
  expect report.check(block, should_proofread: true).text() == report.check(block).text()
}

test "an answer with no clue points to the file's first clue that continues in it" {
  expect sheet_of(ring_file("""
    \{"Down": [["9/3/8", "a"], ["2/3", "b"], ["x", "c"]], "Diagonal": [[1, "d"]],
     "Across": [["1/1/3", "e"]]}
    """))
    == [
      "Across:",
      "  1 CAT COW WOE: e",
      "  3 WOE: (see 9 Down)",
      "Down:",
      "  1 COW: (see 1 Across)",
      "  2 TOE WOE: b",
      "  9 (not in the grid) WOE (not in the grid): a",
    ]
}

test "under a clue, each answer that it mentions or refers to comes once" {
  references = `[{"number": 9}, {"number": 1}, {"number": 2}, {"number": 1}]`
  text = "2-, 9- and 1-Down, 3 Across, 2 down"
  expect sheet_of(file_with_first("\"clue\": \"{text}\", \"references\": {references}"))[1..7] == [
    "  1 CAT: {text}",
    "    2 Down: TOE",
    "    1 Down: COW",
    "    3 Across: WOE",
    "    1 Across: CAT",
    "  3 WOE: Sorrow",
  ]
}

test "a square with no value for an answer's direction is a question mark" {
  solution = each("null", "[]", `[["#", {"Down": "A"}, null]]`, `[[[], "?"]]`)
  expect sheet_of(file_with_first(`"clue": "Pet"`, solution))[1] == "  1 ???: Pet"
}

test "an answer of over 100 characters is cut, wherever it's shown" {
  (count, end) = each((94, "[A/O]T"), (95, "[A/O]…"), (97, "[A/…"))
  start = "É".repeat(count)
  solution = ring_solution.replace(`"C", "A"`, "\{\"Across\": \"{start}\"}, [\"A\", \"O\"]")
  expect sheet_of(file_with_first(`"numbers": [1, 3], "clue": "1-Across"`, solution))[1..3]
    == ["  1 {start}{end} WOE: 1-Across", "    1 Across: {start}{end}"]
}

test "neither a clue nor an answer puts a control character or a line on the sheet" {
  solution = ring_solution.replace(`"A"`, `"\nA\u001b"`)
  file = file_with_first(`"clue": "a&#27;\u009b&#x202E;&#10;b"`, solution)
  expect report.check(file, should_proofread: true).text().contains("\n  1 C�A�T: a��� b\n")
}
