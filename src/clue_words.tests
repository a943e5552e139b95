fn lengths_in(words: Str) -> List<Int>? { (try split_length(words)).1.lengths }

test "the words may end with a length" {
  expect split_length("Pet (sort of) (3, 4-2)")
    == ("Pet (sort of) ", Enumeration { text: "3, 4-2", lengths: [3, 4, 2] })
  expect lengths_in(each("(7)", "Pet(7)", "Pet ((7)", "Pet (07)")) == [7]
  between = each(",", " ", "-", "\u{2010}", "\u{2011}", "–", "'", "’", " - ", "',")
  expect lengths_in("Pet (1{between}99)") == [1, 99]
}

test "nothing else in brackets is a length" {
  inside = each("", "100", "1975", "3,100", "7, 2 words", "a", "+3", "3.4", "3/4", "3—4", "٣")
  expect lengths_in("Pet ({inside})") is none
  expect lengths_in("Pet ({each(",", " 3", "3 ", "'75", "-3", "3,")})") is none
  expect lengths_in(each("", "Pet (3).", "(3) Pet", "Pet 3)", "Pet (3", "Pet (3))", "[3]")) is none
}

fn mentioned(words: Str) -> List<Text> { mentions(words).map(mention => "{mention}") }

test "a mention is a number, a hyphen or a space, and a direction in any case" {
  between = each(" ", "-", "\u{2010}", "\u{2011}", "–")
  expect mentioned("19{between}{each("Down", "down", "dOWN")}") == ["19 Down"]
  expect mentioned("(07{between}ACROSS's), 1 down, 7 across") == ["7 Across", "1 Down", "7 Across"]
  expect mentioned("3 down, 2 to go") == ["3 Down"]
}

test "no other form is guessed at" {
  expect mentioned(each("19d", "See 19", "19Down", "19- Down", "19 -Down", "19—Down", "19-")) == []
  expect mentioned(each("B9 Down", "é9 Down", "٣9 Down", "9 downs", "9 Down2", "9 Downé")) == []
}

test "numbers that end in a hyphen share the next mention's direction" {
  expect mentioned("17-, 23- and 45-Across") == ["17 Across", "23 Across", "45 Across"]
  between = each("", " ", ",", "/", " & ", "or ", ", AND ", " and/or ")
  expect mentioned("1{each("-", "–")}{between}2 Down") == ["1 Down", "2 Down"]
  expect mentioned("1- or 2-Down and 3- or 4-Across")
    == ["1 Down", "2 Down", "3 Across", "4 Across"]
}

test "anything else between them ends the sharing" {
  before = each("1, ", "1 and ", "1- to ", "1-; ", "1-- ", "1- 5 ", "1- 5, ", "B1- ", "1- and5- ")
  expect mentioned("{before}2-Down") == ["2 Down"]
  expect mentioned("1- and2-Down, 3- or Down") == []
}

test "a number that's too large for any grid is still a mention" {
  expect mentioned("{"9".repeat(30)}-Down") == ["{"9".repeat(30)} Down"]
  expect mentioned("{"9".repeat(50)}-Down") == ["{"9".repeat(40)}… Down"]
  expect mentioned("{"0".repeat(50)}1-Down") == ["1 Down"]
}
