// Why a rename adds only sets that the old campaign had, and only to the new one.
part of index

proof fn added_sets_were_renamed(changes: [Change], named: [[u8]], from: Text, to: Text) {
  require only_puts_renamed(changes, named, to)
  require every set: WordSet {
    if is_stored(set, named) { set.campaign == from }
  }

  claim every set: WordSet {
    if set.is_valid() and puts(changes, key_for(set)) {
      set.campaign == to and has_set(named, given_to(from, set))
    }
  }

  prove every set: WordSet {
    every origin: WordSet {
      if set.is_valid()
          and is_stored(origin, named)
          and is_key_for(key_for(set), given_to(to, origin)) {
        set.campaign == to and origin.is_same_as(given_to(from, set))
      }
    }
  } by {
    key_is_for_same_set(set, given_to(to, origin))
  }
}

proof fn key_is_for_same_set(set: WordSet, other: WordSet) {
  require set.is_valid(), is_key_for(key_for(set), other)
  claim set.is_same_as(other)

  prove every filed: WordSet {
    if filed.is_valid() and key_for(filed) == key_for(set) { filed == set }
  } by {
    trie.same_key_same_set(filed, set)
  }
}
