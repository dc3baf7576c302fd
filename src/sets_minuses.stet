// The minus that may begin an exclusion's words, and is refused anywhere else.
part of sets

// A minus is a dash that begins the words or follows whitespace, and has no whitespace after it.
spec fn has_stray_minus(kind: Kind, chars: [Char]) -> Bool {
  any at in 0..chars.size - 1 {
    chars[at] == '-'
      and not chars[at + 1].is_space()
      and if (every before in 0..at { is_blank(chars[before]) }) {
        kind is :keyword
      } else {
        chars[at - 1].is_space()
      }
  }
}

// What follows a minus that begins the words, or all of them if there's none.
spec fn past_first_minus(text: Str) -> Str {
  chars = text.char_list()
  begins_with_minus = any at in 0..chars.size - 1 {
    chars[at] == '-'
      and not chars[at + 1].is_space()
      and every before in 0..at { is_blank(chars[before]) }
  }

  if begins_with_minus and text.cut('-').1 is some(after) { after } else { text }
}

// Returns the words without any minus that begins an exclusion. Any other minus is refused: its
// writer meant to leave a word out, which only an exclusion can do.
fn skip_minus(kind: Kind, text: Str) -> Str {
  claim fails == has_stray_minus(kind, text.char_list())
  claim if succeeds { result == past_first_minus(text) }

  if not text.chars.any(c => c == '-') { return text }  // This saves making a list for most lines.
  chars = text.char_list()
  first = chars.find_where(c => not is_blank(c)) else return text
  var begins_with_minus = false
  for at in first..chars.size - 1 {
    invariant begins_with_minus
      == (at > first and chars[first] == '-' and not chars[first + 1].is_space())

    is_minus = chars[at] == '-'
      and not chars[at + 1].is_space()
      and (at == first or chars[at - 1].is_space())
    if not is_minus { continue }
    if at > first or kind is :keyword { fail Problem.stray_minus }
    begins_with_minus = true
  }

  if not begins_with_minus { return text }
  text.cut('-').1 else panic("words that begin with a minus have a dash")
}
