test set_of {
  "red shoes"                 => ["red", "shoes"]
  "  Shoes\tRED shoes "       => ["red", "shoes"]
  ""                          => []
  "c++ c c,"                  => ["c", "c++"]
  "c++'s a+#b #c 1,000/2."    => ["1,000/2", "a", "b", "c", "c++", "s"]
  "e\u{ad}\u{301} a\u{200e}b" => ["a", "b", "é"]
  "CAFÉ cafe\u{301} cafe"     => ["cafe", "café"]
  "a\u{a0}b\u{3000}c\u{1b}d"  => ["a", "b", "c", "d"]
}

test sequence_of {
  "Bora  Bora, hotels!" => ["bora", "bora", "hotels"]
  "paris-to-london"     => ["paris", "to", "london"]
  "?"                   => []
}

test "a run is made of whole words, in order and with none between" {
  phrase = Phrase.of("Tabora bora, bora hotels")
  for run in ["tabora", "bora bora hotels", "tabora bora bora hotels"] {
    expect phrase.has_run(sequence_of(run))
  }

  for run in ["bora bora bora", "bora hotel", "hotels bora", "tabora hotels"] {
    expect not phrase.has_run(sequence_of(run))
  }
}

test "a short or a long phrase has just the runs that a plain search finds" (picks: List<u8>) {
  vocabulary: List<Text> = ["a", "aa", "b"]
  chosen = picks.map(pick => vocabulary[pick % 3])
  padding = List.filled(each(0, short_phrase_words), Text(each("a", "z")))
  sequence = if each(false, true) { chosen + padding } else { padding + chosen }
  phrase = Phrase.of(sequence.join(" "))
  var runs: List<List<Text>> = [[]]
  for _ in 0..4 {
    runs = runs.flat_map(run => vocabulary.map(word => run + [word]))
    for run in runs {
      is_there = List.filled_by(sequence.size, at => sequence[at..].starts_with(run)).has(true)
      expect (run, phrase.has_run(run)) == (run, is_there)
    }
  }
}

// Otherwise a set that was listed couldn't be removed by the line that listed it.
test "a set's own words give the same set" (text: Text) {
  words = set_of(text)
  expect set_of(words.join(" ")) == words
  expect words.all(word => not word.is_empty() and word.bytes.all(byte => byte > ' '))
}

test "so do the words of each character that has a case or an accent" {
  for code in 0..0x2200 {
    words = set_of("a{try Char.of(u32(code))}")
    expect set_of(words.join(" ")) == words
  }
}

// Otherwise an exclusion could miss a phrase that has its word. ASCII text is folded by other code.
test "a word doesn't depend on the words around it" (first: Text, second: Text) {
  var both = (set_of(first) + set_of(second)).sorted()
  both.dedup()
  expect set_of("{first}{each(" ", "\t", "\u{a0}", "\u{1b}")}{second}") == both
}

test "nor does a word that has a capital, a final sigma or a leading accent" {
  word = each("ABCDEFGHIJKLMNOPQRSTUVWXYZ", "ΟΔΟΣ", "Σ", "\u{301}a")
  other = each("a", "É", "Σ", "\u{301}")
  space = each(" ", "\u{a0}", "\u{200e}", "\u{202e}")
  expect set_of("{other}{space}{word}").has(set_of(word)[0])
  expect set_of("{word}{space}{other}").has(set_of(word)[0])
}

// A slow model of the rule for words, written from README.md. It calls none of the program.

fn model_is_blank(c: Char) -> Bool { c.is_space() or c.is_unsafe_to_print() }

// What a character counts as, before its case and accents are treated.
fn model_twin(c: Char) -> Text {
  match Int(c) {
    0xff01..=0xff5e => unicode.nfkc("{c}")
    0x2019 => "'"
    0x200b => " "
    else => if unicode.is_default_ignorable(c) and not model_is_blank(c) { "" } else { "{c}" }
  }
}

fn model_is_word_char(c: Char) -> Bool {
  not model_is_blank(c) and unicode.category(c).label[0] is not 'P' | 'S'
}

// There's a space at each end of `chars`, and `at` is between them.
fn model_stays(chars: [Char], at: Int) -> Bool {
  var before = at - 1, after = at + 1
  match chars[at] {
    '\'' | '&' => model_is_word_char(chars[before]) and model_is_word_char(chars[after])
    '.' | ',' | '/' => [before, after].all(i => unicode.category(chars[i]) is :decimal_number)
    '+' | '#' => {
      while chars[before] is '+' | '#' { before -= 1 }
      while chars[after] is '+' | '#' { after += 1 }
      model_is_word_char(chars[before]) and not model_is_word_char(chars[after])
    }
    else => model_is_word_char(chars[at])
  }
}

fn model_words(text: Str) -> List<Text> {
  chars = " {unicode.name_key(text.char_list().map(c => model_twin(c)).join(""))} ".char_list()
  var words = List<Text>(), word = ""
  for at in 1..chars.size {
    if at < chars.size - 1 and model_stays(chars, at) {
      word.push_char(chars[at])
    } else if not word.is_empty() {
      words.push(replace(edit word, ""))
    }
  }

  words
}

// The words also have to give themselves again in any order, since `list` prints them as filed, and
// between the marks of a match type.
fn expect_model_words(text: Str) {
  (words, sequence) = (set_of(text), model_words(text))
  expect (text, sequence_of(text)) == (text, sequence)
  expect (text, words) == (text, Set.of(sequence).keys().sorted())
  expect set_of(words.join(" ")) == words and set_of(words.reversed().join(" ")) == words
  shown = sequence.join(" ")
  expect sequence_of("[{shown}]") == sequence and sequence_of("\"{shown}\"") == sequence
}

test "every short text has the model's words" {
  var texts: List<Text> = [""]
  for _ in 0..5 {
    texts = texts.flat_map(text => "a1'.+#- \u{ad}".char_list().map(c => "{text}{c}"))
    for text in texts { expect_model_words(text) }
  }
}

// Some of each kind that the rule names, and some that change or combine as they're folded.
const tricky_chars =
  "aZ19٣²'&.,/+#-=[\" \t’＇＆．＋Ａ１éΣßİⓐ™❤¨\u{2adc}\u{37e}\u{301}\u{338}\u{345}"
    + "\u{ad}\u{34f}\u{200b}\u{200d}\u{200e}\u{fe0f}\u{feff}\u{a0}\u{1100}\u{1160}\u{1161}"

test "any mix of tricky characters has the model's words" (texts: List<List<u8>>, other: Text) {
  chars = tricky_chars.char_list()
  for picks in texts {
    expect_model_words(picks.map(i => "{chars[Int(i) % chars.size]}").join(""))
  }

  expect_model_words(other)
}

// Leaves out the long stretches that are unassigned, private or all ideographs.
fn most_chars() -> List<Char> {
  var chars = List<Char>()
  for (first, end) in [(0, 0x3500), (0xa000, 0xad00), (0xf800, 0x20100), (0xe0000, 0xe1100)] {
    for code in first..end {
      chars.push(Char.of(u32(code)) else panic("it's a surrogate"))
    }
  }

  chars
}

test "each character has the model's words, wherever it stands" {
  set_time_limit(120s)
  for c in most_chars() { expect_model_words("{c}a{c}b{c} 1{c}2 c'{c} d+{c} 3.{c}") }
}

// This is the harm, and doesn't use the model.
test "no punctuation, symbol or invisible character hides a word" {
  for c in most_chars() {
    if not (unicode.is_punctuation_or_symbol(c) or unicode.is_default_ignorable(c)) { continue }

    // `free+` is a word of its own, as `c++` is.
    if c is not '+' | '#' | '＋' | '＃' { expect set_of("red free{c} shoes").has("free") }

    // Folding splits a few signs, such as musical notes, into a sign and an accent.
    if unicode.nfc("{c}").char_count() == 1 { expect set_of("red {c}free shoes").has("free") }
  }
}
