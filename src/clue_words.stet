// Finds what a clue's words say of the grid.
import unicode
import ./crossword { Enumeration }

fn is_hyphen(c: Char) -> Bool { c is '-' | '\u{2010}' | '\u{2011}' | '–' }

// The length that the words end with, as "(3, 4-2)" is, and the words before it.
pub fn split_length(words: Str) -> (Str, Enumeration)? {
  (before, some(inside)) = (try words.strip_suffix(")")).cut_last('(') else return none
  pieces = unicode.split_where(inside, c => is_hyphen(c) or c is ',' | '\'' | '’' | ' ')
  if (try pieces.first()).is_empty() or (try pieces.last()).is_empty() { return none }

  var lengths = List<Int>()
  for digits in pieces {
    if digits.size > 2 { return none }
    if not digits.is_empty() { lengths.push(try digits.parse_digits(10)) }
  }

  (before, Enumeration { text: inside, lengths })
}
