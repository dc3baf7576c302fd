// The brackets or quotes that give a set its match type.
part of sets

spec fn MatchType.is_written_in(self, text: Str) -> Bool {
  typed = trim_blanks(past_first_minus(text))
  match self {
    :broad => not typed.starts_with("[") and not starts_with_quote(typed)
    :quoted(sequence) =>
      starts_with_quote(typed) and ends_with_quote(typed) and sequence == words.sequence_of(text)
    :exact(sequence) =>
      typed.starts_with("[") and typed.ends_with("]") and sequence == words.sequence_of(text)
  }
}

spec fn is_unclosed(typed: Str) -> Bool {
  (typed.starts_with("[") and not typed.ends_with("]"))
    or (starts_with_quote(typed) and (typed.char_count() == 1 or not ends_with_quote(typed)))
}

// The marks are read as they were typed, after any minus and before any folding. They and a minus
// are separators, so the words can come from the whole text.
fn match_type_of(text: Str, past_minus: Str) -> MatchType {
  typed = trim_blanks(past_minus)
  if typed.starts_with("[") {
    if not typed.ends_with("]") { fail Problem.unclosed_mark }
    return :exact(words.sequence_of(text))
  }

  if not starts_with_quote(typed) { return :broad }
  if not ends_with_quote(typed) or typed.char_count() == 1 { fail Problem.unclosed_mark }
  :quoted(words.sequence_of(text))
}

// Pasted text often has invisible characters around it, which mustn't hide a mark.
fn trim_blanks(text: Str) -> Str { unicode.trim_where(text, is_blank) }

fn starts_with_quote(text: Str) -> Bool {
  text.starts_with(`"`) or text.starts_with("“") or text.starts_with("”")
}

fn ends_with_quote(text: Str) -> Bool {
  text.ends_with(`"`) or text.ends_with("“") or text.ends_with("”")
}
