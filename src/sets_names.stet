// What a campaign's name may be.
part of sets

// A name that sets are to be stored under has a stricter rule than one that they may have already.
pub type Naming = storing | finding

pub fn parse_campaign(typed: Str, naming: Naming) -> Str {
  claim if succeeds { result == unicode.trim(typed) }
  claim succeeds == is_campaign(unicode.trim(typed), naming)

  name = unicode.trim(typed)
  if name.is_empty() or name.chars.any(c => c.is_unsafe_to_print()) { fail Problem.bad_campaign }
  if naming is :finding { return name }

  if name.chars.any(c => unicode.is_default_ignorable(c) and not shapes_its_neighbor(c)) {
    fail Problem.hidden_in_name
  }

  if name.chars.all(is_unseen) { fail Problem.bad_campaign }
  name
}

// Emoji and some scripts need these: the joiners, the variation selectors, Mongolian's vowel
// separator and the tags of flags.
fn shapes_its_neighbor(c: Char) -> Bool {
  c is '\u{180b}'..='\u{180f}' | '\u{200c}' | '\u{200d}' | '\u{fe00}'..='\u{fe0f}'
    | '\u{e0020}'..='\u{e01ef}'
}

pub spec fn is_campaign(name: Str, naming: Naming) -> Bool {
  not name.is_empty()
    and not name.char_list().any(c => c.is_unsafe_to_print())
    and (naming is :finding or is_in_plain_sight(name))
}

// Something in the name can be seen, and it has no invisible character that it could do without.
pub spec fn is_in_plain_sight(name: Str) -> Bool {
  (any c in name.char_list() { not c.is_space() and not unicode.is_default_ignorable(c) })
    and every c in name.char_list() {
      if unicode.is_default_ignorable(c) {
        0x180b <= Int(c) <= 0x180f
          or 0x200c <= Int(c) <= 0x200d
          or 0xfe00 <= Int(c) <= 0xfe0f
          or 0xe0020 <= Int(c) <= 0xe01ef
      }
    }
}
