// Why a batch of re-filing keeps each set exactly once.
part of index

spec data Move { from: WordSet, to: WordSet }

// Each move only reorders a set's words, and no set is moved twice.
spec fn are_moves(moves: [Move]) -> Bool {
  (every move in moves {
    move.from.is_valid() and move.to.is_valid() and move.to.is_same_as(move.from)
  })
    and every later in 0..moves.size {
      every earlier in 0..later { key_for(moves[earlier].from) != key_for(moves[later].from) }
    }
}

spec fn carry_out(changes: [Change], moves: [Move]) -> Bool {
  (every move in moves {
    removes(changes, key_for(move.from)) and puts(changes, key_for(move.to))
  })
    and every change in changes {
      any move in moves {
        change.key == key_for(if change.value is none { move.from } else { move.to })
      }
    }
}

proof fn same_as_same(a: WordSet, b: WordSet, c: WordSet) {
  claim a.is_same_as(b) == b.is_same_as(a)
  claim if a.is_same_as(b) and b.is_same_as(c) { a.is_same_as(c) }
}

// The set that this one was before the moves.
spec fn origin(set: WordSet, moves: [Move]) -> WordSet {
  if moves.first_where(move => key_for(move.to) == key_for(set)) is some(move) {
    move.from
  } else {
    set
  }
}

// The set that this one is after them.
spec fn destination(set: WordSet, moves: [Move]) -> WordSet {
  if moves.first_where(move => key_for(move.from) == key_for(set)) is some(move) {
    move.to
  } else {
    set
  }
}

spec fn is_plan(keys: [[u8]], changes: [Change], moves: [Move]) -> Bool {
  are_moves(moves)
    and carry_out(changes, moves)
    and every move in moves { keys.has(key_for(move.from)) }
}

proof fn has_destination(keys: [[u8]], changes: [Change], moves: [Move], set: WordSet) {
  require is_plan(keys, changes, moves), is_stored(set, keys)
  claim destination(set, moves).is_same_as(set)
  claim is_stored_after(destination(set, moves), keys, changes)

  if moves.first_where(move => key_for(move.from) == key_for(set)) is some(move) {
    trie.same_key_same_set(move.from, set)
  }
}

proof fn has_origin(keys: [[u8]], changes: [Change], moves: [Move], set: WordSet) {
  require is_plan(keys, changes, moves), is_stored_after(set, keys, changes)
  claim set.is_same_as(origin(set, moves)) and is_stored(origin(set, moves), keys)
  claim destination(origin(set, moves), moves) == set

  if moves.first_where(move => key_for(move.to) == key_for(set)) is some(move) {
    trie.same_key_same_set(move.to, set)
  }
}

proof fn moves_keep_each_set(keys: [[u8]], changes: [Change], moves: [Move]) {
  require is_plan(keys, changes, moves)
  claim keeps_each_set(keys, changes)

  prove every set: WordSet {
    every before: WordSet {
      if before.is_same_as(set) and is_stored(before, keys) {
        any after: WordSet {
          after.is_same_as(set) and is_stored_after(after, keys, changes)
        }
      }
    }
  } by {
    has_destination(keys, changes, moves, before)
  }

  prove every set: WordSet {
    every after: WordSet {
      if after.is_same_as(set) and is_stored_after(after, keys, changes) {
        any before: WordSet { before.is_same_as(set) and is_stored(before, keys) }
      }
    }
  } by {
    has_origin(keys, changes, moves, after)
  }

  prove every a: WordSet {
    every b: WordSet {
      if has_each_set_once(keys)
          and is_stored_after(a, keys, changes)
          and is_stored_after(b, keys, changes)
          and a.is_same_as(b) {
        a == b
      }
    }
  } by {
    has_origin(keys, changes, moves, a)
    has_origin(keys, changes, moves, b)   // Each came from a set that was stored before.
    same_as_same(origin(a, moves), a, b)  // So the two came from the same set.
    same_as_same(origin(a, moves), b, origin(b, moves))
    prove origin(a, moves) == origin(b, moves)  // That set was stored only once.
  }
}
