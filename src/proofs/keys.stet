// Why a key can be taken apart again.
part of trie

proof fn parts_spell(text: [u8], path: [Text]) {
  require path == text.parts(' ')
  claim spelled(path) == text + [' ']

  end = text.find_or_end(' ')
  if end < text.size { parts_spell(text[end + 1..], path[1..]) }
}

proof fn spelling_splits(path: [Text], text: [u8]) {
  require are_words(path), spelled(path) == text + [' ']
  claim text.parts(' ') == path
  decreases path.size

  prove spelled(path) == path[0].bytes + [' '] + spelled(path[1..])

  if path.size > 1 {
    rest = text[path[0].size + 1..]
    spelling_splits(path[1..], rest)
  }
}

proof fn spelling_is_text(path: [Text]) {
  require are_words(path)
  claim is_utf8(spelled(path)) and not spelled(path).has('\t')
  claim if path.size > 0 { spelled(path).last() == ' ' }

  if path.size > 0 {
    spelling_is_text(path[1..])
    prove spelled(path) == path[0].bytes + [' '] + spelled(path[1..])
    utf8_join(path[0].bytes, [' '])
  }
}

// The key is text, and its first tab comes right after the space that ends the path.
spec fn has_parts_of(key: [u8], set: WordSet) -> Bool {
  is_utf8(key)
    and key.size > 0
    and key[1..].cut('\t').0 == spelled(set.words)
    and key[1..].cut('\t').1 == marking_for(set.match_type) + owner_for(set)
    and spelled(set.words).last() == ' '
}

proof fn key_has_parts(set: WordSet) {
  require set.is_valid()
  claim has_parts_of(key_for(set), set)

  spelling_is_text(set.words)
  utf8_join(start.bytes, spelled(set.words))
}
