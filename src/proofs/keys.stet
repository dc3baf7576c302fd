// Why a key can be taken apart again.
part of trie

proof fn parts_spell(text: [u8], path: [Text]) {
  require path == text.parts(' ')
  claim spelled(path) == text + [' ']

  end = text.find_or_end(' ')
  if end < text.size { parts_spell(text[end + 1..], path[1..]) }
}

proof fn spelling_splits(path: [Text], text: [u8]) {
  require are_words(path), spelled(path) == text + [' ']
  claim text.parts(' ') == path
  decreases path.size

  prove spelled(path) == path[0].bytes + [' '] + spelled(path[1..])

  if path.size > 1 {
    rest = text[path[0].size + 1..]
    spelling_splits(path[1..], rest)
  }
}

proof fn spelling_is_text(path: [Text]) {
  require are_words(path)
  claim is_utf8(spelled(path)) and not spelled(path).has('\t')
  claim if path.size > 0 { spelled(path).last() == ' ' }

  if path.size > 0 {
    spelling_is_text(path[1..])
    prove spelled(path) == path[0].bytes + [' '] + spelled(path[1..])
    utf8_join(path[0].bytes, [' '])
  }
}

spec fn begins_with_words(text: [u8], words: [Text]) -> Bool {
  words.size > 0 and are_words(words) and (spelled(words) + ['\t']).is_prefix_of(text)
}

// The key is text, and its path comes first.
spec fn has_parts_of(key: [u8], set: WordSet) -> Bool {
  is_utf8(key)
    and key.size > 0
    and begins_with_words(key[1..], set.words)
    and key[1..] == spelled(set.words) + ['\t'] + (marking_for(set.match_type) + owner_for(set))
}

proof fn key_has_parts(set: WordSet) {
  require set.is_valid()
  claim has_parts_of(key_for(set), set)

  spelling_is_text(set.words)
  marking_has_parts(set)
  utf8_join(start.bytes, spelled(set.words))
}

// The first letter gives the match type, and any sequence comes next.
spec fn has_marking_of(text: [u8], set: WordSet) -> Bool {
  match set.match_type {
    :broad => text.first() == 'k' or text.first() == 'x'
    :quoted(sequence) => text.first() == 'q' and begins_with_words(text[1..], sequence)
    :exact(sequence) => text.first() == 'e' and begins_with_words(text[1..], sequence)
  }
}

proof fn marking_has_parts(set: WordSet) {
  require set.is_valid()
  claim has_marking_of(marking_for(set.match_type) + owner_for(set), set)
  claim is_utf8(marking_for(set.match_type))

  if set.match_type is :quoted(sequence) | :exact(sequence) {
    spelling_is_text(sequence)
    letter = [if set.match_type is :quoted(_) { u8('q') } else { 'e' }]
    utf8_join(letter, spelled(sequence))
  }
}
