// A keyword or an exclusion, and the line of text that stands for one:
//
//   KIND <tab> CAMPAIGN <tab> WORDS
part sets_marks, sets_minuses, sets_names

import unicode
import ./words

pub type Kind = keyword | exclusion

// Quoted and exact sets are *marked*. Each has a sequence: its words in their own order, with any
// repeats.
pub type MatchType = broad | quoted(List<Text>) | exact(List<Text>)

// `words` has each of the set's words once. Their order there isn't part of its identity.
pub data WordSet { kind: Kind, campaign: Text, match_type: MatchType, words: List<Text> }

// A set with no words would match every phrase.
pub spec fn WordSet.is_valid(self) -> Bool {
  @words.size > 0 and words.are_words(@words) and @match_type.fits(@words)
}

pub spec fn MatchType.fits(self, members: [Text]) -> Bool {
  match self {
    :broad => true
    :quoted(sequence) | :exact(sequence) => words.have_same_words(sequence, members)
  }
}

pub spec fn WordSet.is_same_as(self, other: WordSet) -> Bool {
  @kind == other.kind
    and @campaign == other.campaign
    and @match_type == other.match_type
    and is_permutation(@words, other.words)
}

pub table Problem   | message: Str {
  not_utf8          | "it isn't UTF-8"
  wrong_columns     | "expected a kind, a campaign and words, with tabs between them"
  unknown_kind      | "the kind has to be keyword or exclusion"
  bad_campaign      | "the campaign is blank or has a control character"
  invisible_in_name | "the campaign has an invisible character"
  stray_minus       | "a minus can only begin an exclusion's words"
  unclosed_mark     | "the words begin with the mark of a match type, and don't end with its partner"
  no_words          | "there are no words"
}

// Returns the set with its words sorted, so two lines for the same set give equal results.
pub fn parse(line: [u8], name_rule: NameRule) -> WordSet {
  claim if succeeds { result.is_valid() }

  // The set is the whole of the line's three columns, but for whitespace around the campaign.
  claim if succeeds {
    line.parts('\t') is [kind_name, campaign_name, phrase]
      and kind_name == result.kind.name
      and campaign_name.utf8() is some(name)
      and result.campaign == unicode.trim(name)
      and phrase.utf8() is some(text)
      and result.words == words.set_of(text)
      and result.match_type.is_written_in(text)
  }

  // A name is refused only for being blank or having a control character, or for an invisible
  // character if it's a new one, and never for its length.
  claim if fails Problem.bad_campaign or fails Problem.invisible_in_name {
    line.parts('\t') is [_, campaign_name, _]
      and campaign_name.utf8() is some(name)
      and not is_campaign(unicode.trim(name), name_rule)
  }

  // Marks are refused only if the first has no partner at the end.
  claim if fails Problem.unclosed_mark {
    line.parts('\t') is [_, _, phrase]
      and phrase.utf8() is some(text)
      and is_unclosed(trim_blanks(past_first_minus(text)))
  }

  // No minus is dropped, but for one that begins an exclusion, and no other dash is refused.
  claim if succeeds {
    line.parts('\t') is [_, _, phrase]
      and phrase.utf8() is some(text)
      and not has_stray_minus(result.kind, text.char_list())
  }

  claim if fails Problem.stray_minus {
    line.parts('\t') is [kind_name, _, phrase] and phrase.utf8() is some(text) and any kind: Kind {
      kind_name == kind.name and has_stray_minus(kind, text.char_list())
    }
  }

  text = line.utf8() else fail Problem.not_utf8
  [kind_name, campaign_name, phrase] = text.split('\t').list() else fail Problem.wrong_columns
  kind = Kind.from_name(kind_name) else fail Problem.unknown_kind
  campaign = parse_campaign(campaign_name, name_rule)

  match_type = match_type_of(phrase, skip_minus(kind, phrase))
  members = words.set_of(phrase)
  if members.is_empty() { fail Problem.no_words }
  WordSet { kind, campaign, match_type, words: members }
}

// An *invisible* character is one of Unicode's default ignorable ones, and a *blank* one is that or
// whitespace.
fn is_blank(c: Char) -> Bool { c.is_space() or unicode.is_default_ignorable(c) }

pub fn WordSet.line(self) -> Text { "{@kind.name}\t{@campaign}\t{@wording()}" }

// The words as they're shown, with the marks of their match type.
pub fn WordSet.wording(self) -> Text {
  match @match_type {
    :broad => @words.join(" ")
    :quoted(sequence) => "\"{sequence.join(" ")}\""
    :exact(sequence) => "[{sequence.join(" ")}]"
  }
}
