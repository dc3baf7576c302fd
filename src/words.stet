// Turns text into a set of words. Stored sets and shoppers' phrases both come through here, so they
// always agree on what a word is.
import unicode

// What a shopper searched for.
pub type Phrase { pub readonly words: List<Text> }
  claim @words.is_sorted()
  claim every word in @words { is_word(word) }

pub fn Phrase.of(text: Str) -> Phrase {
  claim result.words == set_of(text)

  Phrase { words: set_of(text) }
}

// The order of the trie's keys relies on every byte of a word being above the space.
pub spec fn is_word(bytes: [u8]) -> Bool {
  bytes.size > 0 and every byte in bytes { byte > ' ' }
}

// Returns the words of `text` in lower case, sorted and with no repeats.
pub fn set_of(text: Str) -> List<Text> {
  claim every i in 1..result.size { result[i - 1] < result[i] }
  claim every word in result { is_word(word) }

  // No word of the text is lost, and none is made up.
  spec pieces = with_plain_spaces(fold(text)).parts(' ')
  claim every piece in pieces {
    piece.is_empty() or any word in result { word == piece }
  }

  claim every word in result { pieces.has(word) }

  spaced = blank_separators(fold(text))
  var words = List<Text>()
  for word in spaced.split(' ') {
    if not word.is_empty() { words.push(word) }
  }

  proof parts_are_words(spaced.bytes)
  prove every word in words { is_word(word) }

  prove every piece in spaced.bytes.parts(' ') {
    piece.is_empty() or any word in words { word == piece }
  }

  words.sort()
  words.dedup()
  words
}

fn fold(text: Str) -> Text {
  if text.is_ascii() { text.lower_ascii() } else { unicode.name_key(text) }
}

fn is_blank(c: Char) -> Bool { c.is_space() or c.is_unsafe_to_print() }
fn is_word_char(c: Char) -> Bool { not is_blank(c) and not unicode.is_punctuation_or_symbol(c) }

// The text with a space for each character that's no part of a word.
spec fn with_plain_spaces(text: Str) -> [u8] {
  chars = text.char_list()
  range_list(0, chars.size).flat_map(at => {
    if is_in_word(chars, at) { utf8_of(Int(chars[at])) } else { [u8(' ')] }
  })
}

spec fn is_in_word(chars: [Char], at: Int) -> Bool {
  is_inside = 0 < at < chars.size - 1
  match chars[at] {
    '\'' | '&' => is_inside and is_word_char(chars[at - 1]) and is_word_char(chars[at + 1])
    '.' | ',' | '/' =>
      is_inside and unicode.is_digit(chars[at - 1]) and unicode.is_digit(chars[at + 1])
    '+' | '#' => any start in 1..=at {
      any end in at + 1..=chars.size { is_suffix(chars, start, end) }
    }
    else => is_word_char(chars[at])
  }
}

// This is a whole run of + and #, with a word character just before it and none just after.
spec fn is_suffix(chars: [Char], start: Int, end: Int) -> Bool {
  0 < start <= end <= chars.size
    and is_word_char(chars[start - 1])
    and (every i in start..end { chars[i] is '+' | '#' })
    and (end == chars.size or not (chars[end] is '+' | '#' or is_word_char(chars[end])))
}

fn blank_separators(text: Str) -> Text {
  claim result == with_plain_spaces(text)
  claim every byte in result.bytes { byte >= ' ' }

  var spaced = ""
  spaced.reserve(text.size)
  for c in text.chars {
    spaced.push_char(if is_blank(c) { ' ' } else { c })
  }

  spaced
}

proof fn parts_are_words(text: [u8]) {
  require every byte in text { byte >= ' ' }
  claim every part in text.parts(' ') { part.is_empty() or is_word(part) }
}
