// Finds what a clue's words say of the grid.
import unicode
import ./crossword { Entry, Enumeration }
import ./faults { excerpt }
import ./grid { Direction }

// What may come between the numbers of "17-, 23- and 45-Across".
const joiners: List<Text> = [" ", ",", "/", "&", "and", "or"]

// An answer that a clue's words name. Its number may be too large for an Int.
pub data Mention { digits: Text, direction: Direction }

pub fn Mention.entry(self) -> Entry? {
  Entry { number: try @digits.parse_digits(10), direction: @direction }
}

Mention is Shown {
  fn text(self) -> Text {
    if @entry() is some(entry) { "{entry}" } else { "{excerpt(@digits)} {@direction.title}" }
  }
}

pub fn is_hyphen(c: Char) -> Bool { c is '-' | '\u{2010}' | '\u{2011}' | '–' }

// What may come between the numbers of a length, and so of an `enumeration`.
pub fn separates_numbers(c: Char) -> Bool { c.is_space() or is_hyphen(c) or c is ',' | '\'' | '’' }

// The length that the words end with, as "(3, 4-2)" is, and the words before it.
pub fn split_length(words: Str) -> (Str, Enumeration)? {
  (before, some(inside)) = (try words.strip_suffix(")")).cut_last('(') else return none
  pieces = unicode.split_where(inside, c => separates_numbers(c))
  if (try pieces.first()).is_empty() or (try pieces.last()).is_empty() { return none }

  var lengths = List<Int>()
  for digits in pieces {
    if digits.size > 2 { return none }
    if not digits.is_empty() { lengths.push(try digits.parse_digits(10)) }
  }

  (before, Enumeration { text: inside, lengths })
}

// Every mention, in order, with any repeats.
pub fn mentions(words: Str) -> List<Mention> {
  claim terminates

  var found = List<Mention>(), rest = words
  var numbers = List<Text>()  // Those that are waiting for a direction.
  while split_token(rest) is some((token, after)) {
    decreases rest.size

    rest = after
    if not token.bytes.all(c => c.is_digit()) {
      if not joiners.any(joiner => token.equals_no_case_ascii(joiner)) { numbers.clear() }
      continue
    }

    numbers.push(token)
    separator = rest.next_char() else break
    if (separator == ' ' or is_hyphen(separator)) and direction_at(rest) is some(direction) {
      for digits in numbers { found.push(Mention { digits, direction }) }
      numbers.clear()
    } else if not is_hyphen(separator) {
      numbers.clear()
    }
  }

  found
}

fn direction_at(words: Str) -> Direction? {
  (token, _) = try split_token(words)
  try Direction.all.first_where(direction => token.equals_no_case_ascii(direction.title))
}

// Splits off a whole run of letters and digits, or else one other character.
fn split_token(words: Str) -> (Str, Str)? {
  claim if result is some((_, rest)) { rest.size < words.size }

  var rest = words
  if is_letter_or_digit(try rest.next_char()) {
    rest = unicode.split_prefix_where(rest, c => is_letter_or_digit(c)).1
  }

  (words.first_bytes(words.size - rest.size), rest)
}

fn is_letter_or_digit(c: Char) -> Bool { unicode.is_letter(c) or unicode.is_digit(c) }
