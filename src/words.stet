// Turns text into a set of words. Stored sets and shoppers' phrases both come through here, so they
// always agree on what a word is.
import unicode

// What a shopper searched for.
pub type Phrase { pub readonly words: List<Text> }
  claim @words.is_sorted()

pub fn Phrase.of(text: Str) -> Phrase { Phrase { words: set_of(text) } }

// Returns the words of `text` in lower case, sorted and with no repeats. No word has a space or a
// control character in it, so every byte of one is above the space. The trie's keys rely on that.
pub fn set_of(text: Str) -> List<Text> {
  claim every i in 1..result.size { result[i - 1] < result[i] }

  folded = if text.is_ascii() { text.lower_ascii() } else { unicode.name_key(text) }
  var words = List<Text>()
  for word in unicode.split_where(folded, c => c.is_space() or c.is_unsafe_to_print()) {
    if not word.is_empty() { words.push(word) }
  }

  words.sort()
  words.dedup()
  words
}
