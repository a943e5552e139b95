// What a clue's text, which is HTML, shows the solver.
import unicode
import ./visible { shows_nothing, trim_invisible }

const image_word = "[image]"
const tag_name_ends = ascii_set(" \t\n\u{c}\r/")

// What a tag or a character reference stands for.
type Markup = nothing | character(Char) | image

// This stops at the first thing that shows, so it searches past an unclosed "<" only once.
pub fn shows_anything(html: Str) -> Bool {
  claim terminates

  var rest = trim_invisible(html)
  while not rest.is_empty() {
    decreases rest.size

    (markup, after) = split_tag(rest) else split_reference(rest) else return true
    if markup is :image or (markup is :character(c) and not shows_nothing(c)) { return true }
    rest = trim_invisible(after)
  }

  false
}

// A clue's words, on one line. They're empty just if the clue is blank.
pub fn words(html: Str, has_image: Bool) -> Text {
  text = if has_image { "{image_word} {plain_text(html)}" } else { plain_text(html) }
  trim_invisible(unicode.words(text).join(" "))
}

fn plain_text(html: Str) -> Text {
  claim terminates

  // No tag begins after the last ">". Looking for the end of each one there would take too long.
  tagless = html.cut_last('>').1 else html
  var text = "", rest = html
  loop {
    decreases rest.size

    tag = if rest.size > tagless.size { split_tag(rest) } else { none }
    (markup, after) = tag else split_reference(rest) else split_char(rest) else return text
    match markup {
      :nothing => {}
      :character(c) => text.push_char(c)
      :image => text.add(image_word)
    }

    rest = after
  }
}

// The tag at the start of `html`, if there is one, and what follows it.
fn split_tag(html: Str) -> (Markup, Str)? {
  claim if result is some((_, rest)) { rest.size < html.size }

  inside = try html.strip_prefix("<")
  named = inside.trim_prefix("/")
  if not (try named.bytes.first()).is_letter() { return none }
  (tag, after) = named.cut('>')
  (name, _) = tag.cut_in(tag_name_ends)
  markup: Markup = if name.equals_no_case_ascii("br") {
    :character(' ')
  } else if name.equals_no_case_ascii("img") and not inside.starts_with("/") {
    :image
  } else {
    :nothing
  }

  (markup, try after)
}

// The same for a character reference.
fn split_reference(html: Str) -> (Markup, Str)? {
  claim if result is some((_, rest)) { rest.size < html.size }

  inside = try html.strip_prefix("&")
  (name, after) = unicode.split_prefix_where(inside, c => is_in_reference(c))
  (:character(try (named_char(name) else numbered_char(name))), try after.strip_prefix(";"))
}

fn is_in_reference(c: Char) -> Bool { c is '#' | '0'..='9' | 'A'..='Z' | 'a'..='z' }

// The same for a character that stands for itself.
fn split_char(html: Str) -> (Markup, Str)? {
  claim if result is some((_, rest)) { rest.size < html.size }

  var rest = html
  c = try rest.next_char()
  (:character(c), rest)
}

table named_char(name: Str) -> Char? {
  "amp"    => '&'
  "lt"     => '<'
  "gt"     => '>'
  "quot"   => '"'
  "apos"   => '\''
  "hyphen" => '\u{2010}'
  "ndash"  => '–'
  "mdash"  => '—'
  "lsquo"  => '‘'
  "rsquo"  => '’'
  "ldquo"  => '“'
  "rdquo"  => '”'
  "nbsp"   => '\u{a0}'
  "ensp"   => '\u{2002}'
  "emsp"   => '\u{2003}'
  "thinsp" => '\u{2009}'
  "shy"    => '\u{ad}'
  "zwnj"   => '\u{200c}'
  "zwj"    => '\u{200d}'
  else     => none
}

// The character that a reference such as "#160" or "#xA0" names.
fn numbered_char(name: Str) -> Char? {
  number = try name.strip_prefix("#")
  hex = number.strip_prefix("x") else number.strip_prefix("X")
  code = if hex is some(digits) { digits.parse_digits(16) } else { number.parse_digits(10) }
  Char.of(try u32.of(try code))
}
