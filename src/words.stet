// Turns text into words. Stored sets and shoppers' phrases both come through here, so they always
// agree on what a word is.
part proofs/runs

import unicode

// A phrase with no more words than this is quicker to read through than to index.
const short_phrase_words = 100

// What a shopper searched for.
pub type Phrase {
  pub readonly words: List<Text>,     // Its different words.
  pub readonly sequence: List<Text>,  // Its words in their own order, with any repeats.
  spaced: Text,
  places: Map<Text, List<Size>>?,  // Where each word is in the sequence, if that's long.
}
  claim @words.is_sorted()
  claim every word in @words { is_word(word) }
  claim every word in @sequence { @words.has(word) }
  claim @spaced == framed(@sequence)
  claim if @places is some(places) { has_each_place(places, @sequence) }

pub fn Phrase.of(text: Str) -> Phrase {
  claim result.words == set_of(text) and result.sequence == sequence_of(text)

  sequence = sequence_of(text)
  places = if sequence.size > short_phrase_words { some(places_in(sequence)) } else { none }
  Phrase { words: distinct(sequence), spaced: between_spaces(sequence), places, sequence }
}

fn places_in(sequence: [Text]) -> Map<Text, List<Size>> {
  claim has_each_place(result, sequence)

  var places = Map<Text, List<Size>>()
  for at, word in sequence { places.get_or_insert(word, []).push(at) }
  places
}

spec fn has_each_place(places: Map<Text, List<Size>>, sequence: [Text]) -> Bool {
  every at, word in sequence { places.get(word) is some(found) and found.has(at) }
}

// Whether the phrase has these words in order, with no other between them.
pub fn Phrase.has_run(self, run: [Text]) -> Bool {
  claim if are_words(run) { result == is_run_in(run, @sequence) }

  text = between_spaces(run)

  // A long phrase may have the words of very many sets, so it isn't read through for each one.
  if @places is some(places)
      and run.find_min_by(word => places.get(word)?.size else 0) is some(rarest) {
    found = places.get(run[rarest]) else return false
    if found.size <= @spaced.size / text.size {
      return is_run_at_any(found, run, rarest, @sequence)
    }
  }

  proof if are_words(run) { text_has_just_runs(run, @sequence) }

  // A search of the text takes linear time, however often the words repeat.
  @spaced.contains(text)
}

// Looks only where the run's word at `anchor` would be in one of these places.
fn is_run_at_any(places: [Size], run: [Text], anchor: Size, sequence: [Text]) -> Bool {
  proved require anchor < run.size
  proved require every at, word in sequence {
    if word == run[anchor] { places.has(at) }
  }

  claim result == is_run_in(run, sequence)

  places.any(at => at >= anchor and sequence[at - anchor..].starts_with(run))
}

pub spec fn is_run_in(run: [Text], sequence: [Text]) -> Bool {
  any start in 0..=sequence.size { run.is_prefix_of(sequence[start..]) }
}

fn between_spaces(words: [Text]) -> Text {
  claim result == framed(words)

  var text = " "
  for word in words {
    text.add(word)
    text.push(' ')
  }

  text
}

pub spec fn spelled(words: [Text]) -> [u8] { words.flat_map(word => word.bytes + [' ']) }

// The order of the trie's keys relies on every byte of a word being above the space.
pub spec fn is_word(bytes: [u8]) -> Bool {
  bytes.size > 0 and every byte in bytes { byte > ' ' }
}

pub spec fn are_words(words: [Text]) -> Bool {
  every word in words { is_word(word) }
}

// Returns the words of `text` in lower case, sorted and with no repeats.
pub fn set_of(text: Str) -> List<Text> {
  claim every i in 1..result.size { result[i - 1] < result[i] }
  claim every word in result { is_word(word) }

  // No word of the text is lost, and none is made up.
  spec pieces = with_plain_spaces(fold(text)).parts(' ')
  claim every piece in pieces {
    piece.is_empty() or any word in result { word == piece }
  }

  claim every word in result { pieces.has(word) }

  distinct(sequence_of(text))
}

// Returns the words of `text` in lower case, in their own order and with any repeats.
pub fn sequence_of(text: Str) -> List<Text> {
  claim are_words(result)
  claim result == with_plain_spaces(fold(text)).parts(' ').filter(piece => not piece.is_empty())

  spaced = blank_separators(fold(text))
  var words = List<Text>()
  for word in spaced.split(' ') {
    if not word.is_empty() { words.push(word) }
  }

  words
}

pub fn distinct(take words: List<Text>) -> List<Text> {
  claim every i in 1..result.size { result[i - 1] < result[i] }
  claim have_same_words(result, words)

  words.sort()
  words.dedup()
  words
}

// Neither has a word that the other lacks.
pub spec fn have_same_words(a: [Text], b: [Text]) -> Bool {
  (every word in a { b.has(word) }) and every word in b { a.has(word) }
}

// Invisible characters go first, since one could keep an accent apart from its letter.
fn fold(text: Str) -> Text {
  if text.is_ascii() { return text.lower_ascii() }

  var plain = ""
  plain.reserve(text.size)
  for c in text.chars {
    if plain_form(c) is some(twin) { plain.push_char(twin) }
  }

  unicode.name_key(plain)
}

// Returns the character that `c` counts as, or none if it's dropped.
fn plain_form(c: Char) -> Char? {
  match c {
    '！'..='～' => Char(u8(Int(c) - Int('！') + Int('!')))  // These are the full-width forms.
    '’' => '\''
    '\u{200b}' => ' '  // This is the zero-width space.
    else => if unicode.is_default_ignorable(c) and not is_blank(c) { none } else { c }
  }
}

fn is_blank(c: Char) -> Bool { c.is_space() or c.is_unsafe_to_print() }

fn is_word_char(c: Char) -> Bool {
  if c is 'a'..='z' | '0'..='9' { return true }  // This saves looking up the commonest ones.
  not is_blank(c) and not unicode.is_punctuation_or_symbol(c)
}

// The text with a space for each character that's no part of a word.
spec fn with_plain_spaces(text: Str) -> [u8] {
  chars = text.char_list()
  range_list(0, chars.size).flat_map(at => plain_piece(chars, at))
}

spec fn plain_piece(chars: [Char], at: Int) -> [u8] {
  if 0 <= at < chars.size and is_in_word(chars, at) { utf8_of(Int(chars[at])) } else { [u8(' ')] }
}

spec fn is_in_word(chars: [Char], at: Int) -> Bool {
  is_inside = 0 < at < chars.size - 1
  match chars[at] {
    '\'' | '&' => is_inside and is_word_char(chars[at - 1]) and is_word_char(chars[at + 1])
    '.' | ',' | '/' =>
      is_inside and unicode.is_digit(chars[at - 1]) and unicode.is_digit(chars[at + 1])
    '+' | '#' => any start in 1..=at {
      any end in at + 1..=chars.size { is_suffix(chars, start, end) }
    }
    else => is_word_char(chars[at])
  }
}

// This is a whole run of + and #, with a word character just before it and none just after.
spec fn is_suffix(chars: [Char], start: Int, end: Int) -> Bool {
  0 < start <= end <= chars.size
    and is_word_char(chars[start - 1])
    and chars[start - 1] is not '+' | '#'
    and (every i in start..end { chars[i] is '+' | '#' })
    and (end == chars.size or not (chars[end] is '+' | '#' or is_word_char(chars[end])))
}

fn blank_separators(text: Str) -> Text {
  claim result == with_plain_spaces(text)
  claim every byte in result.bytes { byte >= ' ' }

  chars = text.char_list()
  var spaced = "", is_kept = false
  spaced.reserve(text.size)
  for at, c in chars {
    invariant spaced == range_list(0, at).flat_map(i => plain_piece(chars, i))
    invariant at == 0 or is_kept == is_in_word(chars, at - 1)

    is_kept = stays(chars, at, did_previous_stay: is_kept)
    spaced.push_char(if is_kept { c } else { ' ' })
  }

  spaced
}

// A run of + and # goes the way of its first, so it's read ahead only once, however long it is.
fn stays(chars: [Char], at: Int, did_previous_stay: Bool) -> Bool {
  proved require 0 <= at < chars.size
  proved require at == 0 or did_previous_stay == is_in_word(chars, at - 1)
  claim result == is_in_word(chars, at)

  before = chars.get(at - 1) else ' '
  after = chars.get(at + 1) else ' '
  match chars[at] {
    '\'' | '&' => is_word_char(before) and is_word_char(after)
    '.' | ',' | '/' => unicode.is_digit(before) and unicode.is_digit(after)
    '+' | '#' if before is '+' | '#' => did_previous_stay
    '+' | '#' => {
      var end = at + 1
      while end < chars.size and chars[end] is '+' | '#' {
        invariant at < end <= chars.size and every i in at..end { chars[i] is '+' | '#' }

        end += 1
      }

      is_word_char(before) and not is_word_char(chars.get(end) else ' ')
    }
    else => is_word_char(chars[at])
  }
}
