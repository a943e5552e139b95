import ./report
import ./helpers { faults_in, file_of, ring_file, ring_with_first, row_file }

fn faults_with(clues: Str) -> List<Text> { faults_in(ring_file(clues)) }

fn faults_with_first(clue: Str) -> List<Text> { faults_in(ring_with_first(clue)) }

test "a clue may be a list or an object" {
  clue = each(
    `[1, "Pet"]`,
    `["1", "Pet"]`,
    `{"number": 1, "clue": "Pet"}`,
    `{"number": 1, "image": "cat.png"}`,
  )
  expect faults_with_first(clue) == []
}

test "a list may have a heading, and its clues may come in any order" {
  expect faults_with(
    `{"Down:Vertical": [[2, "a"], [1, "b"]], "Across": [[1, "c"]], "Across:More": [[3, "d"]]}`
  ) == []
}

test "every answer needs a clue" {
  expect faults_with(each(`null`, `{}`, `{"Diagonal": [[1, "a"]]}`)) == [
    "row 1, column 1: 1 Across has no clue",
    "row 1, column 1: 1 Down has no clue",
    "row 1, column 3: 2 Down has no clue",
    "row 3, column 1: 3 Across has no clue",
  ]
}

test "an answer can't have two clues, or a blank one" {
  expect faults_with_first(`[1, "Pet"], [1, "Lion"]`) == ["row 1, column 1: 1 Across has 2 clues"]
  expect faults_with_first(each(`[1, " "]`, `[1, "\u200b\u00ad"]`, `[1, null]`, `{"number": 1}`))
    == ["row 1, column 1: the clue for 1 Across is blank"]
}

test "every clue needs an answer" {
  expect faults_with_first(`[1, "Pet"], [2, "Wrong way"], [9, "Nowhere"]`) == [
    "clue 3 in the Across list is for 9 Across, which isn't in the grid",
    "row 1, column 3: clue 2 in the Across list is for 2 Across, which isn't in the grid",
  ]
}

test "a clue that follows a wrong number is reported at that square" {
  members = `"puzzle": [[7, 0]], "solution": [["H", "I"]], "clues": {"Across": [[7, "Hello"]]}`
  expect faults_in(file_of(2, 1, members)) == [
    "row 1, column 1: is numbered 7, but should be 1",
    "row 1, column 1: 1 Across has no clue",
    "row 1, column 1: clue 1 in the Across list is for 7 Across, which isn't in the grid",
  ]
}

test "a clue is reported where its number belongs, and not where the file has it" {
  members = """
    "puzzle": [[0, 1]], "solution": [["H", "I"]], "clues": \{"Across": [[1, " "]]}
    """
  expect faults_in(file_of(2, 1, members)) == [
    "row 1, column 1: has no number, but should be 1",
    "row 1, column 1: the clue for 1 Across is blank",
    "row 1, column 2: is numbered 1, but no answer begins here",
  ]
}

test "a clue that can't be read is a fault" {
  expect faults_with_first(`[1, "Pet"], [1, "Pet", 3]`)
    == [`can't read [1,"Pet",3] as clue 2 in the Across list`]
  expect faults_with_first(`[1, "Pet"], "Loose", {"clue": "Loose"}, [1], ["A", "Lettered"]`) == [
    `clue 2 in the Across list has no number`,
    `clue 3 in the Across list has no number`,
    `can't read [1] as clue 4 in the Across list`,
    `can't read "A" as a number in clue 5 in the Across list`,
  ]
}

test "one clue may be for several answers" {
  // 2 isn't an across answer, so it's taken for 2 Down.
  clue = each(
    `["1/2", "a"]`,
    `["1, 2", "a"]`,
    `["1 & 2", "a"]`,
    `{"numbers": [1, "2"], "clue": "a"}`,
    `{"number": 1, "numbers": [1, 2], "clue": "a"}`,
    `{"number": 1, "continued": [{"direction": "Down", "number": 2}], "clue": "a"}`,
    `{"number": "1/2", "continued": [{"direction": "Down", "number": 2}], "clue": "a"}`,
  )
  down = each(`[[1, "c"]]`, `[[1, "c"], [2, "See 1 Across"]]`)
  expect faults_with("\{\"Across\": [{clue}, [3, \"b\"]], \"Down\": {down}}") == []
}

test "a clue may be for both answers that begin on a square" {
  expect faults_with(`{"Across": [["1/1", "a"], [3, "b"]], "Down": [[2, "c"]]}`) == []
}

test "a further number is the clue for only one of its two answers" {
  expect faults_with(`{"Across": [["3/1", "a"]], "Down": [[2, "b"]]}`)
    == ["row 1, column 1: 1 Down has no clue"]
  expect faults_with(`{"Across": [[3, "a"]], "Down": [["2/1", "b"]]}`)
    == ["row 1, column 1: 1 Across has no clue"]
}

test "a clue for both answers from a square needs both to exist" {
  expect faults_with(`{"Across": [[1, "a"], ["3/3", "b"]], "Down": [[1, "c"], ["2/2", "d"]]}`) == [
    "row 1, column 3: clue 2 in the Down list is for 2 Across, which isn't in the grid",
    "row 3, column 1: clue 2 in the Across list is for 3 Down, which isn't in the grid",
  ]
}

// In the ring, both answers begin at 1, only a Down one at 2 and only an Across one at 3.
table answer_named(number: Int, heading: Str) -> Str {
  1 | "Across" => "CAT"
  1 | _        => "COW"
  2 | _        => "TOE"
  _ | _        => "WOE"
}

test "a linked clue is for just the answers that it names, and the others have no clue" {
  (first, heading, other) =
    each((1, "Across", "Down"), (1, "Down", "Across"), (2, "Down", ""), (3, "Across", ""))

  // "2/2" and "3/3" are faults, as the last test shows.
  second = each([1, 2, 3].filter(number => first == 1 or number != first))
  numbers = [first, second, each(1..=3), each(1..=3)]
  var named = numbers.map(number => copy answer_named(number, heading))
  if second == first { named[1] = answer_named(first, other) }

  links = numbers[1..].map(number => "\{\"number\": {number}}").join(", ")
  for members in [
    "\"numbers\": {numbers}",
    "\"number\": \"{numbers.map(number => "{number}").join("/")}\"",
    "\"number\": {first}, \"numbers\": {numbers}",
    "\"number\": {first}, \"continued\": [{links}]",
  ] {
    file = ring_file("\{\"{heading}\": [\{{members}, \"clue\": \"a\"}]}")
    checked = report.check(file, should_proofread: true)
    expect checked.sheet.has("  {first} {named.join(" ")}: a")
    expect checked.faults.map(fault => fault.message)
      == [(1, "Across"), (1, "Down"), (2, "Down"), (3, "Across")]
        .filter(((number, way)) => not named.has(answer_named(number, way)))
        .map(((number, way)) => "{number} {way} has no clue")
  }
}

test "a reference with no direction may be to either answer, or the clue's own" {
  clue = `{"number": 3, "references": [{"number": 1}, {"number": 2}, {"number": 3}], "clue": "b"}`
  expect faults_with("\{\"Across\": [[1, \"a\"], {clue}], \"Down\": [[1, \"c\"], [2, \"d\"]]}")
    == []
}

test "a reference isn't a clue" {
  clue = `{"number": 1, "references": [{"direction": "Across", "number": 3}], "clue": "a"}`
  expect faults_with("\{\"Across\": [{clue}], \"Down\": [[1, \"b\"], [2, \"c\"]]}")
    == ["row 3, column 1: 3 Across has no clue"]
}

test "every answer that a clue names has to exist" {
  expect faults_with_first(`["1/9", "a"]`)
    == ["row 1, column 1: clue 1 in the Across list is for 9 Across, which isn't in the grid"]
  link = `[{"direction": "Down", "number": 3}]`
  expect faults_with_first(
    "\{\"number\": 1, \"clue\": \"a\", \"continued\": {link}, \"references\": {link}}"
  )
    == [
      "row 1, column 1: clue 1 in the Across list is for 3 Down, which isn't in the grid",
      "row 1, column 1: the clue for 1 Across refers to 3 Down, which isn't in the grid",
    ]
}

test "a link that can't be read is a fault" {
  link = `{"number":3,"direction":"Diagonal"}`
  expect faults_with_first("\{\"number\": 1, \"clue\": \"a\", \"continued\": [{link}]}")
    == ["can't read {link} as an Across or Down answer in clue 1 in the Across list"]
  expect faults_with_first(
    `{"number": 1, "clue": "a", "continued": [3], "references": 3}, {"numbers": [true]}`
  )
    == [
      "can't read 3 as an Across or Down answer in clue 1 in the Across list",
      "can't read 3 as a list in clue 1 in the Across list",
      "can't read true as a number in clue 2 in the Across list",
    ]
}

fn faults_with_details(members: Str) -> List<Text> {
  faults_with_first("\{\"number\": 1, \"clue\": \"a\", {members}}")
}

test "a clue's answer, enumeration and cells may agree with the grid" {
  members = each(
    `"answer": "c-a t!", "enumeration": "(1-1,1)", "cells": [[1, 1], [2, 1], [3, 1]]`,
    `"answer": "", "enumeration": 3, "cells": [[0, 0], [1, 0], [2, 0]]`,
    `"numbers": [1, 3], "answer": "Cat woe", "enumeration": "3,3", "cells": [[1, 1], [2, 1], [3, 1]]`,
    `"numbers": [1, 2], "cells": [[1, 1], [2, 1], [3, 1], [3, 1], [3, 2], [3, 3]]`,
  )
  expect faults_with_details(members) == []
}

test "each of them is a fault if it doesn't" {
  expect faults_with_details(
    `"answer": "COT", "enumeration": "2,2", "cells": [[1, 1], [1, 2], [1, 3]]`
  )
    == [
      `row 1, column 1: the clue for 1 Across lists cells that aren't its answer's`,
      `row 1, column 1: the clue for 1 Across gives the answer "COT", but the grid has "CAT"`,
      `row 1, column 1: the clue for 1 Across is enumerated "2,2", but has 3 squares`,
    ]
  expect faults_with_details(`"enumeration": "9223372036854775807,9223372036854775807,5"`).size == 1
  expect faults_with_details(`"answer": [], "cells": [[1]]`) == [
    "can't read [] as an answer in clue 1 in the Across list",
    "can't read [1] as a column and a row in clue 1 in the Across list",
  ]
}

test "all of a file's cells count from the same origin" {
  expect faults_with("""
    \{"Across": [\{"number": 1, "clue": "a", "cells": [[0, 0], [1, 0], [2, 0]]},
      \{"number": 3, "clue": "b", "cells": [[0, 2], [1, 2], [2, 2]]}],
     "Down": [\{"number": 1, "clue": "c", "cells": [[1, 1], [1, 2], [1, 3]]}, [2, "d"]]}
    """)
    == ["row 1, column 1: the clue for 1 Down lists cells that aren't its answer's"]
}

test "cells count from 1 if the clues are evenly split" {
  expect faults_with("""
    \{"Across": [\{"number": 1, "clue": "a", "cells": [[0, 0], [1, 0], [2, 0]]}, [3, "b"]],
     "Down": [\{"number": 1, "clue": "c", "cells": [[1, 1], [1, 2], [1, 3]]}, [2, "d"]]}
    """)
    == ["row 1, column 1: the clue for 1 Across lists cells that aren't its answer's"]
}

test "a clue's cells are checked even if a square has no solution" {
  clue = `{"number": 1, "clue": "a", "answer": "XY", "cells": [[1, 1]]}`
  expect faults_in(row_file([`"A"`, "0"], clue)) == [
    "row 1, column 1: the clue for 1 Across lists cells that aren't its answer's",
    "row 1, column 2: has no solution",
  ]
}

test "a down answer is spelled with the down values" {
  (answer, count) = each(("DB", 0), ("AB", 1))
  expect faults_in(file_of(1, 2, """
    "puzzle": [[1], [0]], "solution": [[\{"Across": "A", "Down": "D"}], ["B"]],
    "clues": \{"Down": [\{"number": 1, "clue": "a", "answer": "{answer}"}]}
    """)).size
    == count
}

fn rebus_with(enumeration: Str) -> report.Report {
  clue = """
    \{"number": 1, "clue": "a", "answer": "hearth", "enumeration": "{enumeration}"}
    """
  report.check(row_file([`{"Across": "HEART", "Down": "X"}`, `["S", "H"]`], clue))
}

test "an enumeration may count a rebus's squares or its letters" {
  expect rebus_with(each("2", "6")).faults == []
  expect rebus_with("5").faults.size == 1
}

fn is_enumerated_by(squares: List<Text>, enumeration: Str) -> Bool {
  faults_with_member(squares, "\"enumeration\": \"{enumeration}\"").is_empty()
}

test "an enumeration counts the letters of any alternative, and no spaces" {
  expect is_enumerated_by([`"A"`, each(`["SH", "S"]`, `["S", "SH"]`)], "3")
  expect is_enumerated_by([`"NEW YORK"`, `"E"`, `"R"`], "3,6")
  expect not is_enumerated_by([`"NEW YORK"`, `"E"`, `"R"`], "3,7")
}

test "an enumeration in words, or too large to read, is named as not checked" {
  checked = rebus_with(each("7, 2 words", "2,99999999999999999999"))
  expect checked.faults == []
  expect checked.unchecked == ["the enumeration in clue 1 in the Across list"]
}

// The faults of a single answer with these squares, whose clue has this member.
fn faults_with_member(squares: List<Text>, member: Str) -> List<Text> {
  faults_in(row_file(squares, "\{\"number\": 1, \"clue\": \"a\", {member}}"))
}

fn is_spelled_by(squares: List<Text>, answer: Str) -> Bool {
  faults_with_member(squares, "\"answer\": \"{answer}\"").is_empty()
}

test "an answer takes one value from each square" {
  expect is_spelled_by([`["A", "AB"]`, `["BC", "C"]`, `"D"`], "abcd")
  expect not is_spelled_by([`"A"`, `"B"`], each("A", "ABC", "BA", "-"))
}

fn squares_of(letters: Str) -> List<Text> { letters.split(' ').map(letter => "\"{letter}\"") }

test "a vowel sign or a voicing mark isn't an accent, so it has to match" {
  (right, wrong, answer) =
    each(("कु ल", "क ल", "कुल"), ("ก \u{0e34} น", "ก น", "กิน"), ("ガ キ", "カ キ", "ガキ"))
  expect is_spelled_by(squares_of(right), answer)
  expect not is_spelled_by(squares_of(wrong), answer)
}

test "an answer may have accents that the grid leaves out, and characters that don't show" {
  (letters, answer) = each(
    ("L O D Z", "Łódź"),
    ("I L I K", "ılık"),
    ("C A F E", "cafe\u{301}"),
    ("Α Ρ Χ Η", "ἀρχή"),
    ("М О И", "мой"),
    ("ש ל ו ם", "שָׁלוֹם"),
    ("ك ت ب", "كَتَبَ"),
    ("ガ キ", "カ\u{3099}キ"),
    ("I ❤", "I ❤\u{fe0f}"),
    ("S E A", "s\u{ad}e\u{200c}a\u{200b}"),
  )
  expect is_spelled_by(squares_of(letters), answer)
}

test "a wrong answer is shown beside each of its parts" {
  expect faults_with_details(`"numbers": [1, 3], "answer": "WOE CAT"`) == [
    `row 1, column 1: the clue for 1 Across gives the answer "WOE CAT", but the grid has "CAT" and "WOE"`,
  ]
}

test "a linked clue's parts keep their order when just one is given a direction" {
  linked = `"number": "1/2/3", "continued": [{"number": 3, "direction": "Across"}], "clue": "a"`
  expect faults_with_first("\{{linked}, \"answer\": \"CAT TOE WOE\"}") == []
  expect faults_with_first("\{{linked}, \"answer\": \"CAT WOE TOE\"}").size == 1
}

test "a clue for both answers from a square may give `number` as well as `numbers`" {
  clue = `{"number": 1, "numbers": [1, 1], "clue": "a"}`
  expect faults_with("\{\"Across\": [{clue}, [3, \"b\"]], \"Down\": [[2, \"c\"]]}") == []
}

table Fill  | written: Str | letters: Str {
  a         | "A"          | "a"
  b         | "B"          | "b"
  accented  | "Á"          | "a"
  pair      | "AB"         | "ab"
  two_words | "B A-B"      | "bab"
  hyphen    | "-"          | ""
}

// Every text that one value from each square spells.
fn spellings_of(squares: [List<Fill>]) -> List<Text> {
  var texts: List<Text> = [""]
  for fills in squares {
    texts = texts.flat_map(text => fills.map(fill => "{text}{fill.letters}"))
  }

  texts
}

// The squares make two answers of two, which share a clue with this member.
fn passes_with(squares: [List<Fill>], member: Str) -> Bool {
  lists = squares.map(fills => "[{fills.map(fill => "\"{fill.written}\"").join(", ")}]")
  faults_in(file_of(5, 1, """
    "puzzle": [[1, 0, "#", 2, 0]],
    "solution": [[{lists[0]}, {lists[1]}, "#", {lists[2]}, {lists[3]}]],
    "clues": \{"Across": [\{"number": "1/2", "clue": "a", {member}}]}
    """))
    .is_empty()
}

test "an answer or an enumeration passes just if some choice of values fits it" (
  drawn: [(Fill, Fill?); 4],
  guess: [Fill; 4],
) {
  squares: List<List<Fill>> = drawn.map(((fill, other)) => [fill, other else fill])
  texts = spellings_of(squares)
  for total in 0..=13 {
    expect passes_with(squares, "\"enumeration\": {total}")
      == (total == squares.size or texts.any(text => text.size == total))
  }

  for answer in texts + [guess.map(fill => fill.letters).join("")] {
    expect passes_with(squares, "\"answer\": \"{answer}!\"") == texts.has(answer)
  }
}

test "an answer is only checked if its length varies by at most 100 letters" {
  squares = List.filled(100, `["A", "AA"]`).map(square => copy square)
  expect is_spelled_by(squares, "A".repeat(each(100, 150, 200)))
  expect is_enumerated_by(squares, each("101", "200"))

  too_many = squares + [`["A", "AA"]`]
  expect faults_with_member(too_many, `"hints": []`) == []
  expect faults_with_member(
    too_many,
    each("\"answer\": \"{"A".repeat(101)}\"", `"enumeration": 101`),
  )
    == [
      "row 1, column 1: the clue for 1 Across can't be checked, since its answer's length varies by over 100 letters",
    ]
}

test "a clue may name an answer twice, and its letters then count twice" {
  expect faults_with_details(`"numbers": [1, 3, 3], "answer": "CAT WOE WOE", "enumeration": 9`)
    == []
  expect faults_with_details(`"numbers": [1, 3, 3], "answer": "CAT WOE"`).size == 1
}
