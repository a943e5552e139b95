// Whether a clue's text, which is HTML, shows the solver anything.
import ./visible { shows_nothing, trim_invisible }

const invisible_names: List<Text> = ["nbsp", "ensp", "emsp", "thinsp", "shy", "zwnj", "zwj"]
const tag_name_ends = ascii_set(" \t\n\u{c}\r/")

// This stops at the first thing that shows, so it searches past an unclosed "<" or "&" only once.
pub fn is_blank(html: Str) -> Bool {
  claim terminates

  var rest = trim_invisible(html)
  while not rest.is_empty() {
    decreases rest.size

    after = after_hidden_tag(rest) else after_hidden_reference(rest) else return false
    rest = trim_invisible(after)
  }

  true
}

// What follows the tag at the start of `html`, or none if there's no tag there or it's an image.
fn after_hidden_tag(html: Str) -> Str? {
  claim if result is some(rest) { rest.size < html.size }

  (tag, after) = (try html.strip_prefix("<")).cut('>')
  first = try tag.trim_prefix("/").bytes.first()
  name = tag.bytes[..tag.find_in(tag_name_ends) else tag.size]  // It's empty for an end tag.
  if first.is_letter() and not name.equals_no_case_ascii("img") { after } else { none }
}

// What follows the reference at the start of `html`, or none if there's none there or it shows.
fn after_hidden_reference(html: Str) -> Str? {
  claim if result is some(rest) { rest.size < html.size }

  (name, after) = (try html.strip_prefix("&")).cut(';')
  is_hidden = invisible_names.has(name) or (numbered_char(name) is some(c) and shows_nothing(c))
  if is_hidden { after } else { none }
}

// The character that a reference such as "#160" or "#xA0" names.
fn numbered_char(name: Str) -> Char? {
  number = try name.strip_prefix("#")
  hex = number.strip_prefix("x") else number.strip_prefix("X")
  code = if hex is some(digits) { digits.parse_digits(16) } else { number.parse_digits(10) }
  Char.of(try u32.of(try code))
}
