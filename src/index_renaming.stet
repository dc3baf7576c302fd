// Renaming a campaign.
part of index

// Gives all of one campaign's sets to another, or none, and returns how many it had. `to` has to be
// a name that `sets.parse_campaign` could return.
pub fn Index.rename(edit self, from: Text, to: Text) -> Size {
  // It's one commit, or none if there's nothing to rename.
  claim Tree.commit.calls.size <= 1
  claim if succeeds and result > 0 { Tree.commit returned _ }
  claim if succeeds and result == 0 { Tree.commit never called }
  claim if from == to { succeeds and result == 0 }

  // It counts each of the old campaign's sets.
  claim every contents: Contents {
    if succeeds and holds(contents) and from != to {
      any Index.campaign_keys(_, _) returned keys {
        result == keys.size and are_keys_of(from, keys, contents.keys)
      }
    }
  }

  // Whatever the file holds, only the old campaign loses a set, and only the new one gains any.
  claim before Tree.commit(_, changes) {
    every set: WordSet {
      if set.is_valid() {
        (if removes(changes, key_for(set)) { set.campaign == from })
          and if puts(changes, key_for(set)) { set.campaign == to }
      }
    }
  }

  claim before Tree.commit(_, changes) {
    every contents: Contents {
      if holds(contents) { hands_over(contents.keys, changes, from, to) }
    }
  }

  if from == to { return 0 }
  keys = @campaign_keys(from)
  set_count = keys.size
  spec named = keys

  var vocabulary = Vocabulary.new()
  changes = @renames_for(keys, to, edit vocabulary)
  proof added_sets_were_renamed(changes, named, from, to)
  @commit_with_counts(changes, vocabulary)
  set_count
}

// Each of the old campaign's sets leaves it and ends up in the new one, which gains no others.
spec fn hands_over(keys: [[u8]], changes: [Change], from: Text, to: Text) -> Bool {
  (every set: WordSet {
    if is_stored(set, keys) and set.campaign == from {
      removes(changes, key_for(set))
        and (has_set(keys, given_to(to, set)) or puts_set(changes, given_to(to, set)))
    }
  })
    and every set: WordSet {
      if set.is_valid() and puts(changes, key_for(set)) { has_set(keys, given_to(from, set)) }
    }
}

spec fn given_to(campaign: Text, set: WordSet) -> WordSet { WordSet { ..set, campaign } }

// These are the keys of all of the campaign's stored sets, once each, and no others.
spec fn are_keys_of(campaign: Text, keys: [[u8]], stored: [[u8]]) -> Bool {
  rise(keys)
    and (every key in keys {
      any set: WordSet { set.is_valid() and key == key_for(set) }
    })
    and every set: WordSet {
      is_stored(set, keys) == (is_stored(set, stored) and set.campaign == campaign)
    }
}

// A campaign comes last in a key, so this reads every set.
fn Index.campaign_keys(edit self, campaign: Text) -> List<List<u8>> {
  claim if succeeds {
    every set: WordSet {
      if is_stored(set, result) { set.campaign == campaign }
    }
  }

  claim every contents: Contents {
    if succeeds and holds(contents) { are_keys_of(campaign, result, contents.keys) }
  }

  var keys = List<List<u8>>(), cursor = @tree.seek(trie.start)
  while cursor.key() is some(key) and key.starts_with(trie.start) {
    invariant rise(keys) and every seen in keys { cursor.has_passed(seen) }
    invariant every seen in keys {
      any set: WordSet { set.is_valid() and seen == key_for(set) }
    }

    invariant every set: WordSet {
      if is_stored(set, keys) { set.campaign == campaign }
    }

    invariant if cursor.key() is some(current) { trie.start.bytes <= current }
    invariant every contents: Contents {
      if holds(contents) {
        cursor.is_in(contents)
          and (every seen in keys { contents.keys.has(seen) })
          and every set: WordSet {
            if is_stored(set, contents.keys)
                and set.campaign == campaign
                and cursor.has_passed(key_for(set)) {
              keys.has(key_for(set))
            }
          }
      }
    }

    if trie.set_at(key).campaign == campaign { keys.push(copy key) }
    @tree.advance(edit cursor)
  }

  proof if cursor.key() is some(key) { trie.is_past_every_set(key) }
  keys
}

// Returns the changes that remove these sets, and give the campaign each one that it lacks.
fn Index.renames_for(
  edit self,
  take keys: List<List<u8>>,
  to: Text,
  edit vocabulary: Vocabulary,
) -> List<Change> {
  claim if succeeds {
    every key: List<u8> { removes(result, key) == keys.has(key) }
  }

  claim if succeeds { only_puts_renamed(result, keys, to) }
  claim every contents: Contents {
    if succeeds and holds(contents) { stores_all_renamed(keys, to, contents.keys, result) }
  }

  var changes = List<Change>()
  for key in take keys {
    var set = trie.set_at(key)
    set.campaign = to
    changes.push(Change { key, value: none })
    if @place_renamed(set, edit vocabulary) is some(new_key) {
      changes.push(Change { key: new_key, value: [] })
    }
  }

  changes
}

spec fn only_puts_renamed(changes: [Change], named: [[u8]], to: Text) -> Bool {
  every change in changes {
    change.value is none or any set: WordSet {
      is_stored(set, named) and is_key_for(change.key, given_to(to, set))
    }
  }
}

spec fn stores_all_renamed(named: [[u8]], to: Text, keys: [[u8]], changes: [Change]) -> Bool {
  every set: WordSet {
    if is_stored(set, named) {
      has_set(keys, given_to(to, set)) or puts_set(changes, given_to(to, set))
    }
  }
}

// Returns the key to store a renamed set at. If its new campaign has it already, the two become
// one, so this takes it off the counts and returns none.
fn Index.place_renamed(edit self, take set: WordSet, edit vocabulary: Vocabulary) -> List<u8>? {
  proved require set.is_valid()
  claim if succeeds and result is some(key) { is_key_for(key, set) }
  claim every contents: Contents {
    if succeeds and holds(contents) and result is none { has_set(contents.keys, set) }
  }

  vocabulary.load(edit @tree, set.words)

  // It can't stay on an old path, since its new name may put it where the round has already been.
  filed = in_filing_order(set, vocabulary)
  key = trie.key_of(filed)
  if @find(key, filed, vocabulary) is none { return key }
  @count(filed, -1, edit vocabulary)
  none
}
