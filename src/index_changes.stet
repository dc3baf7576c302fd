// Adding and removing sets.
part of index

// Stores all of the sets or none, and returns how many of them weren't stored already.
pub fn Index.add(edit self, take given: SetList) -> Size {
  // It's one commit, which removes no set and adds only the given ones.
  claim Tree.commit.calls.size <= 1
  claim if succeeds and result > 0 { Tree.commit returned _ }
  claim before Tree.commit(_, changes) { only_changes(changes, given.keys, is_adding: true) }

  // Each of the given sets was stored already, or is in that commit.
  claim every contents: Contents {
    if succeeds and holds(contents) {
      every set: WordSet {
        if is_stored(set, given.keys) {
          has_set(contents.keys, set)
            or any Tree.commit(_, changes) returned _ { puts_set(changes, set) }
        }
      }
    }
  }

  var vocabulary = Vocabulary.new(), changes = List<Change>()
  keys = @filed_keys(given, edit vocabulary)
  spec filed = keys
  for at, key in take keys {
    invariant every contents: Contents {
      if holds(contents) {
        every done in filed[..at] { puts(changes, done) or names_set_in(done, contents.keys) }
      }
    }

    invariant every change in changes {
      change.value is not none and names_set_in(change.key, (old given).keys)
    }

    set = trie.set_at(key)
    if @find(key, set, vocabulary) is not none { continue }
    @count(set, 1, edit vocabulary)
    changes.push(Change { key, value: [] })
  }

  prove every contents: Contents {
    if holds(contents) { stores_all((old given).keys, contents.keys, changes) }
  } by {
    filed_sets_are_stored((old given).keys, filed, contents.keys, changes)
  }

  set_count = changes.size
  @commit_with_counts(changes, vocabulary)
  set_count
}

// Removes all of the sets or none, and returns how many of them were stored.
pub fn Index.remove(edit self, take given: SetList) -> Size {
  // It's one commit, which adds no set and removes only the given ones.
  claim Tree.commit.calls.size <= 1
  claim if succeeds and result > 0 { Tree.commit returned _ }
  claim before Tree.commit(_, changes) { only_changes(changes, given.keys, is_adding: false) }

  // It looks for each of the given sets, and each one that it finds is removed by that commit.
  claim if succeeds {
    every set: WordSet {
      if is_stored(set, given.keys) {
        any Index.find(_, key, _, _) returned _ { is_key_for(key, set) }
      }
    }
  }

  claim if succeeds {
    after Index.find(_, _, _, _) returned some(key) {
      any Tree.commit(_, changes) returned _ { removes(changes, key) }
    }
  }

  var vocabulary = Vocabulary.new(), changes = List<Change>()
  keys = @filed_keys(given, edit vocabulary)
  spec filed = keys
  for at, key in take keys {
    invariant every done in filed[..at] {
      any Index.find(_, sought, _, _) returned _ { sought == done }
    }

    invariant every Index.find(_, _, _, _) returned found {
      if found is some(stored) { removes(changes, stored) }
    }

    set = trie.set_at(key)
    stored_key = @find(key, set, vocabulary) else continue
    proof same_set_is_named(stored_key, set, (old given).keys)
    @count(set, -1, edit vocabulary)
    changes.push(Change { key: stored_key, value: none })
  }

  set_count = changes.size
  @commit_with_counts(changes, vocabulary)
  set_count
}

// Each change to a set's key is of this kind, and is to one of the named sets.
spec fn only_changes(changes: [Change], named: [[u8]], is_adding: Bool) -> Bool {
  every change in changes {
    if change.key.starts_with(trie.start) {
      (change.value is not none) == is_adding and names_set_in(change.key, named)
    }
  }
}

// Each of the named sets is among the keys, or is put there by the changes.
spec fn stores_all(named: [[u8]], keys: [[u8]], changes: [Change]) -> Bool {
  every set: WordSet {
    if is_stored(set, named) { has_set(keys, set) or puts_set(changes, set) }
  }
}

spec fn puts_set(changes: [Change], set: WordSet) -> Bool {
  any change in changes { change.value is not none and is_key_for(change.key, set) }
}

spec fn names_set_in(key: [u8], keys: [[u8]]) -> Bool {
  any set: WordSet {
    set.is_valid() and key == key_for(set) and has_set(keys, set)
  }
}

// Loads the sets' words, and returns the key that each different set belongs at. They're
// sorted, so that looking them up reads each page once.
fn Index.filed_keys(edit self, take given: SetList, edit vocabulary: Vocabulary) -> List<List<u8>> {
  claim if succeeds {
    every key in result { names_set_in(key, given.keys) }
  }

  claim if succeeds {
    every set: WordSet {
      if is_stored(set, given.keys) { has_set(result, set) }
    }
  }

  var keys = take given.keys
  keys.sort_by(key => key[..])  // This is a string sort, which is faster than `sort`.
  keys.dedup()
  for key in keys { vocabulary.load(edit @tree, trie.set_at(key).words) }
  spec unfiled = keys
  for at in 0..keys.size {
    invariant keys.size == unfiled.size and keys[at..] == unfiled[at..]
    invariant every i in 0..at {
      every set: WordSet {
        if set.is_valid() and unfiled[i] == key_for(set) { is_key_for(keys[i], set) }
      }
    }

    invariant every i in 0..at { names_set_in(keys[i], (old given).keys) }
    invariant every i in at..keys.size { (old given).keys.has(keys[i]) }

    set = trie.set_at(keys[at])
    prove is_stored(set, (old given).keys) and has_set((old given).keys, set)
    proof same_set_is_named(filed_key(set, vocabulary), set, (old given).keys)
    keys[at] = filed_key(set, vocabulary)
  }

  spec unsorted = keys
  keys.sort_by(key => key[..])
  prove every key in unsorted { keys.has(key) }
  prove every key in (old given).keys { unfiled.has(key) }
  prove every set: WordSet {
    if is_stored(set, (old given).keys) { has_set(keys, set) }
  } by {
    at = unfiled.find(key_for(set)) else 0
    prove is_key_for(unsorted[at], set) and keys.has(unsorted[at])
  }

  keys
}

// Returns the key at which the set is stored, if it is. `key` is the one that it belongs at.
fn Index.find(edit self, key: [u8], set: WordSet, vocabulary: Vocabulary) -> List<u8>? {
  proved require set.is_valid() and key == key_for(set)
  claim if succeeds and result is some(stored_key) { is_key_for(stored_key, set) }
  claim every contents: Contents {
    if succeeds and holds(contents) and result is some(stored_key) { contents.keys.has(stored_key) }
  }

  // It misses the set only if it's on neither of its two paths.
  claim every contents: Contents {
    if succeeds and holds(contents) and result is none {
      not contents.keys.has(key)
        and if @is_refiling() { not contents.keys.has(old_key(set, vocabulary)) }
    }
  }

  if @tree.get(key) is not none { return copy key }
  if not @is_refiling() { return none }
  unmoved = old_key(set, vocabulary)
  if @tree.get(unmoved) is not none { unmoved } else { none }
}

fn Index.count(edit self, set: WordSet, change: Int, edit vocabulary: Vocabulary) {
  vocabulary.count(set.words, change)
  edit total = match set.kind {
    :keyword => @state.keywords
    :exclusion => @state.exclusions
  }

  total = Size.of(total + change) else fail Damaged { what: "its totals are too low" }
}

// Commits changes to sets along with the counts of their words, unless there are none.
fn Index.commit_with_counts(edit self, take changes: List<Change>, vocabulary: Vocabulary) {
  claim Tree.commit.calls.size <= 1
  claim if succeeds and changes.size > 0 {
    any Tree.commit(_, all) returned _ { changes.is_prefix_of(all) }
  }

  if changes.is_empty() { return }
  drift = @state.drift + vocabulary.save(edit changes)
  @state.drift = Size.of(drift) else fail Damaged { what: "its totals are too low" }
  @commit(changes)
}
