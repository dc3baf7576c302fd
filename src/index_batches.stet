// One batch of a round of re-filing.
part of index

pub type BatchSize = Int where it >= 1

// Looks at the round's next `size` sets, and returns how many of them it moved.
pub fn Index.refile_batch(edit self, size: BatchSize) -> Size {
  // A batch is one commit, which loses no set, adds none, and leaves none on two paths.
  claim Tree.commit.calls.size <= 1
  claim if succeeds { Tree.commit returned _ }
  claim before Tree.commit(_, changes) {
    every contents: Contents {
      if holds(contents) { keeps_each_set(contents.keys, changes) }
    }
  }

  start = @state.refile_from.take() else panic("no round is under way")
  var keys = @set_keys_from(start, size)
  if keys.size > size { @state.refile_from = keys.pop() }

  changes = @moves_for(keys)
  moved = changes.size / 2
  @commit(changes)
  moved
}

spec fn is_stored_after(set: WordSet, keys: [[u8]], changes: [Change]) -> Bool {
  set.is_valid() and has_after(keys, changes, key_for(set))
}

// The same sets are stored before and after the changes, and if each was stored once, it still is.
spec fn keeps_each_set(keys: [[u8]], changes: [Change]) -> Bool {
  (every set: WordSet {
    has_set(keys, set) == any after: WordSet {
      after.is_same_as(set) and is_stored_after(after, keys, changes)
    }
  })
    and if has_each_set_once(keys) {
      every a: WordSet {
        every b: WordSet {
          if is_stored_after(a, keys, changes)
              and is_stored_after(b, keys, changes)
              and a.is_same_as(b) {
            a == b
          }
        }
      }
    }
}

// Returns the next `size` keys of sets and one more, or as many as there are.
fn Index.set_keys_from(edit self, start: [u8], size: BatchSize) -> List<List<u8>> {
  claim if succeeds { rise(result) and result.size <= size + 1 }
  claim every contents: Contents {
    if succeeds and holds(contents) {
      every key in result { contents.keys.has(key) }
    }
  }

  // It passes over no set.
  claim every contents: Contents {
    if succeeds and holds(contents) and trie.start.bytes <= start {
      every set: WordSet {
        if is_stored(set, contents.keys) and start <= key_for(set) {
          result.has(key_for(set)) or (result.size > size and result[size] < key_for(set))
        }
      }
    }
  }

  var keys = List<List<u8>>(), cursor = @tree.seek(start)
  while keys.size <= size and cursor.key() is some(key) and key.starts_with(trie.start) {
    invariant every seen in keys { cursor.has_passed(seen) }
    invariant if cursor.key() is some(current) { start <= current }
    invariant every contents: Contents {
      if holds(contents) {
        cursor.is_in(contents)
          and (every seen in keys { contents.keys.has(seen) })
          and every stored in contents.keys {
            if start <= stored and cursor.has_passed(stored) { keys.has(stored) }
          }
      }
    }

    keys.push(copy key)
    @tree.advance(edit cursor)
  }

  proof if cursor.key() is some(key)
      and trie.start.bytes <= key
      and not key.starts_with(trie.start) {
    trie.is_past_every_set(key)
  }

  keys
}

// Returns two changes for each of these sets that isn't on its path: one takes it off the path
// that it's on, and the other puts it on the right one.
fn Index.moves_for(edit self, take keys: List<List<u8>>) -> List<Change> {
  proved require rise(keys)
  claim every contents: Contents {
    if succeeds and every key in keys { contents.keys.has(key) } {
      keeps_each_set(contents.keys, result)
    }
  }

  var vocabulary = Vocabulary.new(), changes = List<Change>()
  spec var moves = List<Move>()
  for at, key in take keys {
    invariant carry_out(changes, moves) and are_moves(moves)
    invariant every move in moves { (old keys)[..at].has(key_for(move.from)) }

    set = trie.set_at(key)
    vocabulary.load(edit @tree, set.words)
    spec from = set
    filed = in_filing_order(set, vocabulary)
    new_key = trie.key_of(filed)
    if new_key != key {
      changes.push(Change { key, value: none })
      changes.push(Change { key: new_key, value: [] })
      spec moves = moves + [Move { from, to: filed }]
    }
  }

  prove every contents: Contents {
    if every key in old keys { contents.keys.has(key) } { keeps_each_set(contents.keys, changes) }
  } by {
    moves_keep_each_set(contents.keys, changes, moves)
  }

  changes
}
