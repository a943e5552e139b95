// Compares enumerations and lengths with the words of a clue's `answer`, in whole files.
import json
import ./helpers { proofread_messages, row_file }

// The faults of one answer with these squares, which are parted by spaces. They have to be the same
// whether the numbers are its clue's `enumeration`, its length or both.
fn break_messages(squares: Str, answer: Str, numbers: Str) -> List<Text> {
  values = squares.split(' ').map(value => json.quote(value))
  (length, field) = ("\"clue\": \"a ({numbers})\"", "\"enumeration\": \"{numbers}\"")
  found = ["\"clue\": \"a\", {field}", length, "{length}, {field}"].map(members => {
    clue = "\{\"number\": 1, \"answer\": {json.quote(answer)}, {members}}"
    proofread_messages(row_file(values, clue))
  })

  expect found[1] == found[0] and found[2] == found[0]
  found[0]
}

fn misled(answer: Str, numbers: Str) -> Text {
  "the clue for 1 Across is enumerated \"{numbers}\", but gives the answer {json.quote(answer)}"
}

// What an `answer` has beside a letter.
table Joint         | written: Str | divides: Bool {
  nothing           | ""           | false
  apostrophe        | "'"          | false
  curly_apostrophe  | "’"          | false
  comma             | ","          | false
  em_dash           | "—"          | false
  accent            | "\u{301}"    | false
  soft_hyphen       | "\u{ad}"     | false
  space             | " "          | true
  no_break_space    | "\u{a0}"     | true
  tab               | "\t"         | true
  hyphen            | "-"          | true
  unicode_hyphen    | "\u{2010}"   | true
  no_break_hyphen   | "\u{2011}"   | true
  en_dash           | "–"          | true
  word_of_no_letter | " & "        | true
}

// The lengths of the words, given whether there's a break after each letter but the last.
fn lengths_with(breaks: [Bool]) -> List<Int> {
  var lengths: List<Int> = [1]
  for is_break in breaks {
    if is_break { lengths.push(1) } else { lengths[lengths.size - 1] += 1 }
  }

  lengths
}

test "of the ways to break an answer into as many words, just its own passes" (joints: [Joint; 6]) {
  var answer = copy joints[0].written
  for index, letter in ["A", "B", "C", "D", "E"] {
    answer.add("{letter}{joints[index + 1].written}")
  }

  own = lengths_with(joints[1..5].map(joint => joint.divides))
  for bits in 0..16 {
    lengths = lengths_with(List.filled_by(4, index => ((bits >> index) & 1) == 1))
    numbers = lengths.map(length => "{length}").join(",")
    expect break_messages("A B C D E", answer, numbers)
      == if lengths.size == own.size and lengths != own { [misled(answer, numbers)] } else { [] }
  }
}

test "it doesn't matter what comes between the numbers" {
  between = each(",", ", ", " ", "-", "–", "'", "’")
  expect break_messages("I A M", "I AM", "1{between}2") == []
  expect break_messages("I A M", "I AM", "2{between}1") == [misled("I AM", "2{between}1")]
}

test "a word is counted as it's compared with the grid" {
  (squares, answer, right, wrong) = each(
    ("Z U F U S S", "zu Fuß", "2,4", "3,3"),
    ("I ♥ N Y", "I ♥\u{fe0f} N.Y.", "1,1,2", "1,2,1"),
    ("R 2 D 2", "R2-D2", "2-2", "1-3"),
    ("아 이 스 크 림", "아이스 크림", "3,2", "2,3"),
    ("ガ ス ダ イ", "ガス\u{3000}ダイ", "2,2", "3,1"),
    ("ICE C R E A M", "ICE CREAM", "3,5", "4,4"),
  )
  expect break_messages(squares, answer, right) == []
  expect break_messages(squares, answer, wrong) == [misled(answer, wrong)]
}

test "breaks aren't checked if the numbers and the words have different totals" {
  expect break_messages("ICE C R E A M", "ICE CREAM", each("1,5", "3,3")) == []
  expect break_messages("Z U F U ß", "zu Fuß", each("2,3", "3,2")) == []
}

test "breaks aren't checked unless both the answer and the numbers fit the grid" {
  wrong_sum = `the clue for 1 Across is enumerated "3,1", but has 3 squares`
  wrong_answer = `the clue for 1 Across gives the answer "I DO", but the grid has "IAM"`
  expect break_messages("I A M", "I AM", "3,1") == [wrong_sum]
  expect break_messages("I A M", "I DO", "2,1") == [wrong_answer]
  expect break_messages("I A M", "I DID", "3,1") == [wrong_answer.replace("DO", "DID"), wrong_sum]
  expect break_messages("I A ß", "I Aß", "3,1") == [wrong_sum]
  expect break_messages("I A ?", "I AM", "2,1") == ["has no solution"]
}
