// Turns text into a set of words. Stored sets and shoppers' phrases both come through here, so they
// always agree on what a word is.
import unicode

// What a shopper searched for.
pub type Phrase { pub readonly words: List<Text> }
  claim @words.is_sorted()
  claim every word in @words { is_word(word) }

pub fn Phrase.of(text: Str) -> Phrase {
  claim result.words == set_of(text)

  Phrase { words: set_of(text) }
}

// The order of the trie's keys relies on every byte of a word being above the space.
pub spec fn is_word(bytes: [u8]) -> Bool {
  bytes.size > 0 and every byte in bytes { byte > ' ' }
}

// Returns the words of `text` in lower case, sorted and with no repeats.
pub fn set_of(text: Str) -> List<Text> {
  claim every i in 1..result.size { result[i - 1] < result[i] }
  claim every word in result { is_word(word) }

  // No word of the text is lost, and none is made up.
  spec pieces = with_plain_spaces(fold(text)).parts(' ')
  claim every piece in pieces {
    piece.is_empty() or any word in result { word == piece }
  }

  claim every word in result { pieces.has(word) }

  spaced = blank_separators(fold(text))
  var words = List<Text>()
  for word in spaced.split(' ') {
    if not word.is_empty() { words.push(word) }
  }

  proof parts_are_words(spaced.bytes)
  prove every word in words { is_word(word) }

  prove every piece in spaced.bytes.parts(' ') {
    piece.is_empty() or any word in words { word == piece }
  }

  words.sort()
  words.dedup()
  words
}

fn fold(text: Str) -> Text {
  if text.is_ascii() { text.lower_ascii() } else { unicode.name_key(text) }
}

// The text with a space for each whitespace or control character.
spec fn with_plain_spaces(text: Str) -> [u8] {
  text.char_list().flat_map(c => {
    if c.is_space() or c.is_unsafe_to_print() { [u8(' ')] } else { utf8_of(Int(c)) }
  })
}

fn blank_separators(text: Str) -> Text {
  claim result == with_plain_spaces(text)
  claim every byte in result.bytes { byte >= ' ' }

  var spaced = ""
  spaced.reserve(text.size)
  for c in text.chars {
    spaced.push_char(if c.is_space() or c.is_unsafe_to_print() { ' ' } else { c })
  }

  spaced
}

proof fn parts_are_words(text: [u8]) {
  require every byte in text { byte >= ' ' }
  claim every part in text.parts(' ') { part.is_empty() or is_word(part) }
}
