test set_of {
  "red shoes"                => ["red", "shoes"]
  "  Shoes\tRED shoes "      => ["red", "shoes"]
  ""                         => []
  "c++ c c,"                 => ["c", "c++", "c,"]
  "CAFÉ cafe\u{301} cafe"    => ["cafe", "café"]
  "a\u{a0}b\u{3000}c\u{1b}d" => ["a", "b", "c", "d"]
}

// Otherwise a set that was listed couldn't be removed by the line that listed it.
test "a set's own words give the same set" (text: Text) {
  words = set_of(text)
  expect set_of(words.join(" ")) == words
  expect words.all(word => not word.is_empty() and word.bytes.all(byte => byte > ' '))
}

test "so do the words of each character that has a case or an accent" {
  for code in 0..0x2200 {
    words = set_of("a{try Char.of(u32(code))}")
    expect set_of(words.join(" ")) == words
  }
}

// Otherwise an exclusion could miss a phrase that has its word. ASCII text is folded by other code.
test "a word doesn't depend on the words around it" (first: Text, second: Text) {
  var both = (set_of(first) + set_of(second)).sorted()
  both.dedup()
  expect set_of("{first}{each(" ", "\t", "\u{a0}", "\u{1b}")}{second}") == both
}

test "nor does a word that has a capital, a final sigma or a leading accent" {
  word = each("ABCDEFGHIJKLMNOPQRSTUVWXYZ", "ΟΔΟΣ", "Σ", "\u{301}a")
  other = each("a", "É", "Σ", "\u{301}")
  space = each(" ", "\u{a0}", "\u{200e}", "\u{202e}")
  expect set_of("{other}{space}{word}").has(set_of(word)[0])
  expect set_of("{word}{space}{other}").has(set_of(word)[0])
}
