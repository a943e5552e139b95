fn lengths_in(words: Str) -> List<Int>? { (try split_length(words)).1.lengths }

test "the words may end with a length" {
  expect split_length("Pet (sort of) (3, 4-2)")
    == ("Pet (sort of) ", Enumeration { text: "3, 4-2", lengths: [3, 4, 2] })
  expect lengths_in(each("(7)", "Pet(7)", "Pet ((7)", "Pet (07)")) == [7]
  between = each(",", " ", "-", "\u{2010}", "\u{2011}", "–", "'", "’", " - ", "',")
  expect lengths_in("Pet (1{between}99)") == [1, 99]
}

test "nothing else in brackets is a length" {
  inside = each("", "100", "1975", "3,100", "7, 2 words", "a", "+3", "3.4", "3/4", "3—4", "٣")
  expect lengths_in("Pet ({inside})") is none
  expect lengths_in("Pet ({each(",", " 3", "3 ", "'75", "-3", "3,")})") is none
  expect lengths_in(each("", "Pet (3).", "(3) Pet", "Pet 3)", "Pet (3", "Pet (3))", "[3]")) is none
}
