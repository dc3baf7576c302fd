test set_of {
  "red shoes"                => ["red", "shoes"]
  "  Shoes\tRED shoes "      => ["red", "shoes"]
  ""                         => []
  "c++ c c,"                 => ["c", "c++", "c,"]
  "CAFÉ cafe\u{301} cafe"    => ["cafe", "café"]
  "a\u{a0}b\u{3000}c\u{1b}d" => ["a", "b", "c", "d"]
}

// Otherwise a set that was listed couldn't be removed by the line that listed it.
test "a set's own words give the same set" (text: Text) {
  words = set_of(text)
  expect set_of(words.join(" ")) == words
  expect words.all(word => not word.is_empty() and word.bytes.all(byte => byte > ' '))
}

test "so do the words of each character that has a case or an accent" {
  for code in 0..0x2200 {
    words = set_of("a{try Char.of(u32(code))}")
    expect set_of(words.join(" ")) == words
  }
}
