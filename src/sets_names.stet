// What a campaign's name may be.
part of sets

// Chooses which invisible characters a name may have.
pub type NameRule =
  | new_name     // Sets will be stored under it, so it may have only those that text needs.
  | stored_name  // It's only looked for, and an earlier kwindex may have stored any of them.

pub fn parse_campaign(typed: Str, name_rule: NameRule) -> Str {
  claim if succeeds { result == unicode.trim(typed) }
  claim succeeds == is_campaign(unicode.trim(typed), name_rule)

  name = unicode.trim(typed)
  if name.is_empty() or name.chars.any(c => c.is_unsafe_to_print()) { fail Problem.bad_campaign }
  if name_rule is :stored_name { return name }

  if name.chars.any(c => unicode.is_default_ignorable(c) and not shapes_its_neighbor(c)) {
    fail Problem.invisible_in_name
  }

  if name.chars.all(is_blank) { fail Problem.bad_campaign }
  name
}

// Emoji and some scripts need these: the joiners, the variation selectors, Mongolian's vowel
// separator and the tags of flags.
fn shapes_its_neighbor(c: Char) -> Bool {
  c is '\u{180b}'..='\u{180f}' | '\u{200c}' | '\u{200d}' | '\u{fe00}'..='\u{fe0f}'
    | '\u{e0020}'..='\u{e01ef}'
}

pub spec fn is_campaign(name: Str, name_rule: NameRule) -> Bool {
  not name.is_empty()
    and not name.char_list().any(c => c.is_unsafe_to_print())
    and (name_rule is :stored_name or is_fit_to_store(name))
}

// The name isn't all blank, and it has no invisible character that it could do without.
pub spec fn is_fit_to_store(name: Str) -> Bool {
  (any c in name.char_list() { not c.is_space() and not unicode.is_default_ignorable(c) })
    and every c in name.char_list() {
      if unicode.is_default_ignorable(c) {
        0x180b <= Int(c) <= 0x180f
          or 0x200c <= Int(c) <= 0x200d
          or 0xfe00 <= Int(c) <= 0xfe0f
          or 0xe0020 <= Int(c) <= 0xe01ef
      }
    }
}
