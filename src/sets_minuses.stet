// The minus that may begin an exclusion's words, and is refused anywhere else.
part of sets

// A minus is a dash that begins the words or follows whitespace, and has no whitespace after it.
spec fn has_stray_minus(kind: Kind, chars: [Char]) -> Bool {
  any at in 0..chars.size - 1 {
    chars[at] == '-'
      and not chars[at + 1].is_space()
      and if (every before in 0..at { is_blank(chars[before]) }) {
        kind is :keyword
      } else {
        chars[at - 1].is_space()
      }
  }
}

// Its writer meant to leave a word out, which only an exclusion can do.
fn refuse_stray_minus(kind: Kind, text: Str) {
  claim fails == has_stray_minus(kind, text.char_list())

  if not text.chars.any(c => c == '-') { return }  // This saves making a list for most lines.
  chars = text.char_list()
  first = chars.find_where(c => not is_blank(c)) else return
  for at in first..chars.size - 1 {
    if chars[at] != '-' or chars[at + 1].is_space() { continue }
    is_stray = if at == first { kind is :keyword } else { chars[at - 1].is_space() }
    if is_stray { fail Problem.stray_minus }
  }
}

// Returns what follows a minus that begins the words, or all of them if there's none.
fn past_first_minus(text: Str) -> Str {
  (before, some(after)) = text.cut('-') else return text
  is_minus =
    before.chars.all(is_blank) and after.chars.first() is some(next) and not next.is_space()
  if is_minus { after } else { text }
}
