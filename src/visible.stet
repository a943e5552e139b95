// Which text can be seen.
import unicode

// Text that's pasted or converted may hold a zero-width space, or a NUL, and nothing else.
pub fn is_invisible(text: Str) -> Bool { trim_invisible(text).is_empty() }

pub fn trim_invisible(text: Str) -> Str {
  claim result.size <= text.size

  unicode.trim_where(text, c => shows_nothing(c))
}

pub fn shows_nothing(c: Char) -> Bool {
  c.is_space() or unicode.is_default_ignorable(c) or unicode.category(c) is :control | :format
}
