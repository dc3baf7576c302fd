// A keyword or an exclusion, and the line of text that stands for one:
//
//   KIND <tab> CAMPAIGN <tab> WORDS
import unicode
import ./words

pub type Kind = keyword | exclusion

// Quoted and exact sets are *marked*. Each has a sequence: its words in their own order, with any
// repeats.
pub type MatchType = broad | quoted(List<Text>) | exact(List<Text>)

// `words` has each of the set's words once. Their order there isn't part of its identity.
pub data WordSet { kind: Kind, campaign: Text, match_type: MatchType, words: List<Text> }

// A set with no words would match every phrase.
pub spec fn WordSet.is_valid(self) -> Bool {
  @words.size > 0 and words.are_words(@words) and @match_type.fits(@words)
}

pub spec fn MatchType.fits(self, members: [Text]) -> Bool {
  match self {
    :broad => true
    :quoted(sequence) | :exact(sequence) => words.have_same_words(sequence, members)
  }
}

pub spec fn WordSet.is_same_as(self, other: WordSet) -> Bool {
  @kind == other.kind
    and @campaign == other.campaign
    and @match_type == other.match_type
    and is_permutation(@words, other.words)
}

pub table Problem | message: Str {
  not_utf8        | "it isn't UTF-8"
  wrong_columns   | "expected a kind, a campaign and words, with tabs between them"
  unknown_kind    | "the kind has to be keyword or exclusion"
  bad_campaign    | "the campaign is blank or has a control character"
  hidden_in_name  | "the campaign has an invisible character"
  stray_minus     | "a minus can only begin an exclusion's words"
  unclosed_mark   | "the words begin with the mark of a match type, and don't end with its partner"
  no_words        | "there are no words"
}

// A name that sets are to be stored under has a stricter rule than one that they may have already.
pub type Naming = storing | finding

// Returns the set with its words sorted, so two lines for the same set give equal results.
pub fn parse(line: [u8], naming: Naming = :storing) -> WordSet {
  claim if succeeds { result.is_valid() }

  // The set is the whole of the line's three columns, but for whitespace around the campaign.
  claim if succeeds {
    line.parts('\t') is [kind_name, campaign_name, phrase]
      and kind_name == result.kind.name
      and campaign_name.utf8() is some(name)
      and result.campaign == unicode.trim(name)
      and phrase.utf8() is some(text)
      and result.words == words.set_of(text)
      and result.match_type.is_written_in(text)
  }

  // A name is refused only for being blank or having a control character, or else for what it hides
  // if it's to be stored, and never for its length.
  claim if fails Problem.bad_campaign or fails Problem.hidden_in_name {
    line.parts('\t') is [_, campaign_name, _]
      and campaign_name.utf8() is some(name)
      and not is_campaign(unicode.trim(name), naming)
  }

  // Marks are refused only if the first has no partner at the end.
  claim if fails Problem.unclosed_mark {
    line.parts('\t') is [_, _, phrase]
      and phrase.utf8() is some(text)
      and is_unclosed(trim_unseen(past_first_minus(text)))
  }

  // No minus is dropped, but for one that begins an exclusion, and no other dash is refused.
  claim if succeeds {
    line.parts('\t') is [_, _, phrase]
      and phrase.utf8() is some(text)
      and not has_stray_minus(result.kind, text.char_list())
  }

  claim if fails Problem.stray_minus {
    line.parts('\t') is [kind_name, _, phrase] and phrase.utf8() is some(text) and any kind: Kind {
      kind_name == kind.name and has_stray_minus(kind, text.char_list())
    }
  }

  text = line.utf8() else fail Problem.not_utf8
  [kind_name, campaign_name, phrase] = text.split('\t').list() else fail Problem.wrong_columns
  kind = Kind.from_name(kind_name) else fail Problem.unknown_kind
  campaign = parse_campaign(campaign_name, naming)

  refuse_stray_minus(kind, phrase)
  match_type = match_type_of(phrase)
  members = words.set_of(phrase)
  if members.is_empty() { fail Problem.no_words }
  WordSet { kind, campaign, match_type, words: members }
}

pub fn parse_campaign(typed: Str, naming: Naming) -> Str {
  claim if succeeds { result == unicode.trim(typed) }
  claim succeeds == is_campaign(unicode.trim(typed), naming)

  name = unicode.trim(typed)
  if name.is_empty() or name.chars.any(c => c.is_unsafe_to_print()) { fail Problem.bad_campaign }
  if naming is :finding { return name }

  if name.chars.any(c => unicode.is_default_ignorable(c) and not shapes_its_neighbor(c)) {
    fail Problem.hidden_in_name
  }

  if name.chars.all(is_unseen) { fail Problem.bad_campaign }
  name
}

// Emoji and some scripts need these: the joiners, the variation selectors, Mongolian's vowel
// separator and the tags of flags.
fn shapes_its_neighbor(c: Char) -> Bool {
  c is '\u{180b}'..='\u{180f}' | '\u{200c}' | '\u{200d}' | '\u{fe00}'..='\u{fe0f}'
    | '\u{e0020}'..='\u{e01ef}'
}

pub spec fn is_campaign(name: Str, naming: Naming) -> Bool {
  not name.is_empty()
    and not name.char_list().any(c => c.is_unsafe_to_print())
    and (naming is :finding or is_in_plain_sight(name))
}

// Something in the name can be seen, and it has no invisible character that it could do without.
pub spec fn is_in_plain_sight(name: Str) -> Bool {
  (any c in name.char_list() { not c.is_space() and not unicode.is_default_ignorable(c) })
    and every c in name.char_list() {
      if unicode.is_default_ignorable(c) {
        0x180b <= Int(c) <= 0x180f
          or 0x200c <= Int(c) <= 0x200d
          or 0xfe00 <= Int(c) <= 0xfe0f
          or 0xe0020 <= Int(c) <= 0xe01ef
      }
    }
}

// A minus is a dash that begins the words or follows whitespace, and has no whitespace after it.
spec fn has_stray_minus(kind: Kind, chars: [Char]) -> Bool {
  any at in 0..chars.size - 1 {
    chars[at] == '-'
      and not chars[at + 1].is_space()
      and if (every before in 0..at { is_unseen(chars[before]) }) {
        kind is :keyword
      } else {
        chars[at - 1].is_space()
      }
  }
}

// Its writer meant to leave a word out, which only an exclusion can do.
fn refuse_stray_minus(kind: Kind, text: Str) {
  claim fails == has_stray_minus(kind, text.char_list())

  if not text.chars.any(c => c == '-') { return }  // This saves making a list for most lines.
  chars = text.char_list()
  first = chars.find_where(c => not is_unseen(c)) else return
  for at in first..chars.size - 1 {
    if chars[at] != '-' or chars[at + 1].is_space() { continue }
    is_stray = if at == first { kind is :keyword } else { chars[at - 1].is_space() }
    if is_stray { fail Problem.stray_minus }
  }
}

// Returns what follows a minus that begins the words, or all of them if there's none.
fn past_first_minus(text: Str) -> Str {
  (before, some(after)) = text.cut('-') else return text
  is_minus =
    before.chars.all(is_unseen) and after.chars.first() is some(next) and not next.is_space()
  if is_minus { after } else { text }
}

spec fn MatchType.is_written_in(self, text: Str) -> Bool {
  typed = trim_unseen(past_first_minus(text))
  match self {
    :broad => not typed.starts_with("[") and not starts_with_quote(typed)
    :quoted(sequence) =>
      starts_with_quote(typed) and ends_with_quote(typed) and sequence == words.sequence_of(text)
    :exact(sequence) =>
      typed.starts_with("[") and typed.ends_with("]") and sequence == words.sequence_of(text)
  }
}

spec fn is_unclosed(typed: Str) -> Bool {
  (typed.starts_with("[") and not typed.ends_with("]"))
    or (starts_with_quote(typed) and (typed.char_count() == 1 or not ends_with_quote(typed)))
}

// The marks are read as they were typed, before any folding. They and a minus are separators, so
// they needn't be cut off.
fn match_type_of(text: Str) -> MatchType {
  typed = trim_unseen(past_first_minus(text))
  if typed.starts_with("[") {
    if not typed.ends_with("]") { fail Problem.unclosed_mark }
    return :exact(words.sequence_of(text))
  }

  if not starts_with_quote(typed) { return :broad }
  if not ends_with_quote(typed) or typed.char_count() == 1 { fail Problem.unclosed_mark }
  :quoted(words.sequence_of(text))
}

// Pasted text often has invisible characters around it, which mustn't hide a mark.
fn trim_unseen(text: Str) -> Str { unicode.trim_where(text, is_unseen) }

fn is_unseen(c: Char) -> Bool { c.is_space() or unicode.is_default_ignorable(c) }

fn starts_with_quote(text: Str) -> Bool {
  text.starts_with(`"`) or text.starts_with("“") or text.starts_with("”")
}

fn ends_with_quote(text: Str) -> Bool {
  text.ends_with(`"`) or text.ends_with("“") or text.ends_with("”")
}

pub fn WordSet.line(self) -> Text { "{@kind.name}\t{@campaign}\t{@wording()}" }

// The words as they're shown, with the marks of their match type.
pub fn WordSet.wording(self) -> Text {
  match @match_type {
    :broad => @words.join(" ")
    :quoted(sequence) => "\"{sequence.join(" ")}\""
    :exact(sequence) => "[{sequence.join(" ")}]"
  }
}
