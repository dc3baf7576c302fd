// Why a search can jump as it does: the order of the keys is that of the trie's branches.
part of trie

spec fn have_rising_keys(all: [WordSet]) -> Bool {
  every later in 0..all.size {
    every earlier in 0..later { key_for(all[earlier]) < key_for(all[later]) }
  }
}

// The prefix with its last byte raised by one.
spec fn just_after(prefix: [u8]) -> [u8] {
  if prefix.last() is some(last) and last < 255 {
    prefix[..prefix.size - 1] + [last + 1]
  } else {
    prefix
  }
}

// What follows the path in a key.
spec fn tail_of(set: WordSet) -> [u8] { ['\t'] + marking_for(set.match_type) + owner_for(set) }

// ## Strings

proof fn prefix_keeps_order(prefix: [u8], a: [u8], b: [u8]) {
  claim (prefix + a < prefix + b) == (a < b)
}

proof fn between_has_prefix(prefix: [u8], a: [u8], b: [u8], key: [u8]) {
  require prefix + a <= key, key < prefix + b
  claim prefix.is_prefix_of(key)
  decreases prefix.size

  if prefix.size > 0 { between_has_prefix(prefix[1..], a, b, key[1..]) }
}

// The keys from one that has a prefix up to `just_after` it all have that prefix.
proof fn stays_in_branch(prefix: [u8], landed: [u8], key: [u8]) {
  require prefix.last() is some(last) and last < 255
  require prefix.is_prefix_of(landed)
  claim landed < just_after(prefix)
  claim if landed <= key < just_after(prefix) { prefix.is_prefix_of(key) }

  end = prefix.size - 1
  if landed <= key < just_after(prefix) {
    between_has_prefix(prefix[..end], landed[end..], [prefix[end] + 1], key)
    less_past(key, just_after(prefix), end)
  }
}

// This is where it matters that every byte of a word is above the space.
proof fn words_order_branches(word: [u8], later: [u8], rest: [u8], later_rest: [u8]) {
  require word < later, every byte in later { byte > ' ' }
  claim word + [' '] + rest < later + later_rest
  decreases word.size

  if word.size > 0 and word[0] == later[0] {
    words_order_branches(word[1..], later[1..], rest, later_rest)
  }
}

// ## Keys

proof fn key_at_depth(set: WordSet, depth: Int) {
  require 0 <= depth <= set.words.size
  claim key_for(set)
    == branch_for(set.words[..depth]) + (spelled(set.words[depth..]) + tail_of(set))
  claim if depth < set.words.size {
    spelled(set.words[depth..]) + tail_of(set)
      == set.words[depth].bytes + [' '] + (spelled(set.words[depth + 1..]) + tail_of(set))
  }
}

// A key that's in a branch has that branch's words first.
proof fn spelling_names_words(path: [Text], words: [Text], tail: [u8]) {
  require are_words(path), are_words(words), tail.first() == '\t'
  require spelled(path).is_prefix_of(spelled(words) + tail)
  claim path.is_prefix_of(words)
  decreases path.size

  if path.size > 0 {
    key = spelled(words) + tail
    prove spelled(path) == path[0].bytes + [' '] + spelled(path[1..])
    prove key == words[0].bytes + [' '] + (spelled(words[1..]) + tail)
    spelling_names_words(path[1..], words[1..], tail)
  }
}

proof fn key_names_one_set(set: WordSet) {
  require set.is_valid()
  claim every other: WordSet {
    if other.is_valid() and key_for(other) == key_for(set) { other == set }
  } by {
    same_key_same_set(set, other)
  }
}

pub proof fn same_key_same_set(a: WordSet, b: WordSet) {
  require a.is_valid(), b.is_valid(), key_for(a) == key_for(b)
  claim a == b

  // After its first byte, each key is the set's words and then its tail.
  prove spelled(a.words) + tail_of(a) == key_for(a)[1..]
  prove spelled(b.words) + tail_of(b) == key_for(b)[1..]  // The same goes for the other.

  spelling_names_words(a.words, b.words, tail_of(b))
  same_tail_same_type(a, b)
}

proof fn same_tail_same_type(a: WordSet, b: WordSet) {
  require a.is_valid(), b.is_valid(), tail_of(a) == tail_of(b)
  claim a.match_type == b.match_type

  marking_has_parts(a)
  if a.match_type is :quoted(first) | :exact(first)
      and b.match_type is :quoted(second) | :exact(second) {
    spelling_names_words(first, second, ['\t'] + owner_for(b))
    spelling_names_words(second, first, ['\t'] + owner_for(a))
  }
}

// Among the keys below one node, a later one is on the same branch or on a later word's.
proof fn later_in_node(landed: WordSet, depth: Int, set: WordSet) {
  require landed.is_valid(), set.is_valid(), 0 <= depth < landed.words.size
  require branch_for(landed.words[..depth]).is_prefix_of(key_for(set))
  require key_for(landed) <= key_for(set)
  claim depth < set.words.size and landed.words[depth] <= set.words[depth]
  claim set.words[..depth] == landed.words[..depth]

  path = landed.words[..depth]
  spelling_names_words(path, set.words, tail_of(set))
  key_at_depth(landed, depth)
  key_at_depth(set, depth)
  landed_rest = spelled(landed.words[depth..]) + tail_of(landed)
  rest = spelled(set.words[depth..]) + tail_of(set)
  prefix_keeps_order(branch_for(path), rest, landed_rest)
  prove not rest < landed_rest
  if depth == set.words.size {
    prove rest[0] == '\t' and landed_rest[0] == landed.words[depth].bytes[0]
    less_past(rest, landed_rest, 0)
  } else if set.words[depth] < landed.words[depth] {
    words_order_branches(
      set.words[depth].bytes,
      landed.words[depth].bytes,
      spelled(set.words[depth + 1..]) + tail_of(set),
      [' '] + spelled(landed.words[depth + 1..]) + tail_of(landed),
    )
  }
}

// ## Jumps

// So a jump that passes no set whose words are in the phrase passes no match of any type.
proof fn match_has_words(phrase: Phrase) {
  claim every set: WordSet {
    if set.is_valid() and is_match(set, phrase) { has_words_of(set, phrase) }
  }
}

proof fn no_match_is_before(first_word: Text, phrase: Phrase) {
  require every word in phrase.words { first_word <= word }
  claim every set: WordSet {
    if set.is_valid() and has_words_of(set, phrase) {
      start.bytes + first_word.bytes <= key_for(set)
    }
  } by {
    key_at_depth(set, 0)
  }
}

proof fn turn_skips_no_match(landed: WordSet, depth: Int, next: Text, phrase: Phrase) {
  require landed.is_valid(), 0 <= depth < landed.words.size
  require is_word(next), landed.words[depth] < next
  require every word in phrase.words { word < landed.words[depth] or next <= word }

  spec target = branch_for(landed.words[..depth]) + next.bytes
  claim key_for(landed) < target
  claim every set: WordSet {
    if set.is_valid() and has_words_of(set, phrase) { not key_for(landed) <= key_for(set) < target }
  }

  branch = branch_for(landed.words[..depth])
  rest = spelled(landed.words[depth..]) + tail_of(landed)
  key_at_depth(landed, depth)
  words_order_branches(
    landed.words[depth].bytes,
    next.bytes,
    spelled(landed.words[depth + 1..]) + tail_of(landed),
    [],
  )
  prefix_keeps_order(branch, rest, next.bytes)
  prove every set: WordSet {
    if set.is_valid() and has_words_of(set, phrase) and key_for(landed) <= key_for(set) {
      not key_for(set) < target
    }
  } by {
    between_has_prefix(branch, rest, next.bytes, key_for(set))
    later_in_node(landed, depth, set)
    prove phrase.words.has(set.words[depth])
    key_at_depth(set, depth)
    set_rest = spelled(set.words[depth..]) + tail_of(set)
    less_past(set_rest, set.words[depth].bytes, set.words[depth].size)
  }
}

proof fn back_out_skips_no_match(landed: WordSet, depth: Int, phrase: Phrase) {
  require landed.is_valid(), 0 <= depth < landed.words.size
  require every word in phrase.words { word < landed.words[depth] }

  spec branch = branch_for(landed.words[..depth])
  claim key_for(landed) < just_after(branch)
  claim every set: WordSet {
    if set.is_valid() and has_words_of(set, phrase) {
      not key_for(landed) <= key_for(set) < just_after(branch)
    }
  }

  claim if depth == 0 {
    every set: WordSet { key_for(set) < just_after(branch) }
  }

  stays_in_branch(branch, key_for(landed), [])
  prove every set: WordSet {
    if set.is_valid() and has_words_of(set, phrase) and key_for(landed) <= key_for(set) {
      not key_for(set) < just_after(branch)
    }
  } by {
    stays_in_branch(branch, key_for(landed), key_for(set))
    later_in_node(landed, depth, set)
    prove phrase.words.has(set.words[depth])
  }
}

pub proof fn is_past_every_set(key: [u8]) {
  require start.bytes <= key, not key.starts_with(start)
  claim every set: WordSet { key_for(set) < key }
}
