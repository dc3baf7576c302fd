// Why `add` and `remove` touch only the sets that they were given, and `add` leaves none out.
part of index

proof fn same_set_is_named(key: [u8], set: WordSet, keys: [[u8]]) {
  require is_key_for(key, set), has_set(keys, set)
  claim names_set_in(key, keys)
}

proof fn named_key_names_set(set: WordSet, keys: [[u8]]) {
  require set.is_valid(), names_set_in(key_for(set), keys)
  claim has_set(keys, set)

  prove every other: WordSet {
    if other.is_valid() and key_for(other) == key_for(set) { other == set }
  } by {
    trie.same_key_same_set(other, set)
  }
}

proof fn filed_set_is_kept(set: WordSet, filed: [[u8]], keys: [[u8]], changes: [Change]) {
  require has_set(filed, set)
  require every key in filed { puts(changes, key) or names_set_in(key, keys) }
  claim has_set(keys, set) or puts_set(changes, set)

  prove every other: WordSet {
    if other.is_same_as(set) and is_stored(other, filed) and not puts(changes, key_for(other)) {
      has_set(keys, set)
    }
  } by {
    named_key_names_set(other, keys)
  }
}

proof fn filed_sets_are_stored(named: [[u8]], filed: [[u8]], keys: [[u8]], changes: [Change]) {
  require every set: WordSet {
    if is_stored(set, named) { has_set(filed, set) }
  }

  require every key in filed { puts(changes, key) or names_set_in(key, keys) }
  claim stores_all(named, keys, changes)

  prove every set: WordSet {
    if is_stored(set, named) { has_set(keys, set) or puts_set(changes, set) }
  } by {
    filed_set_is_kept(set, filed, keys, changes)
  }
}
