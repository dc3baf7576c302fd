// What changes mean for the keys, and how they're made in one leaf.
part of tree

pub spec fn puts(changes: [Change], key: [u8]) -> Bool {
  any change in changes { change.key == key and change.value is not none }
}

pub spec fn removes(changes: [Change], key: [u8]) -> Bool {
  any change in changes { change.key == key and change.value is none }
}

// Whether a tree that had these keys is meant to have this one once the changes are committed.
pub spec fn has_after(keys: [[u8]], changes: [Change], key: [u8]) -> Bool {
  puts(changes, key) or (keys.has(key) and not removes(changes, key))
}

// Adds to `output` the rows that a leaf has once the changes are made.
fn merge(rows: Rows, changes: [Change], edit output: Rows) {
  proved require rise(rows.keys()) and are_in_order(changes)
  spec first = (old output).size()
  claim (old output).keys().is_prefix_of(output.keys())
  claim (old output).values().is_prefix_of(output.values())

  // No key is lost, made up or repeated, and each has its new value or else its old one.
  claim rise(output.keys()[first..])
  claim every key: List<u8> {
    output.keys()[first..].has(key) == has_after(rows.keys(), changes, key)
  }

  claim every i in first..output.size() {
    is_row_after(rows, changes, output.keys()[i], output.values()[i])
  }

  var at = 0
  for done, change in changes {
    // The rows and changes up to the last change's key are in the output, and no later ones are.
    invariant is_merged(rows, at, changes, done, old output, output)
    invariant done == 0 or every i in at..rows.size() { rows.keys()[i] > changes[done - 1].key }
    invariant if done == 0 { at == 0 and output.size() == first }
    invariant done == 0
      or every i in first..output.size() { output.keys()[i] <= changes[done - 1].key }

    while at < rows.size() and rows.key(at) <= change.key {
      invariant is_merged(rows, at, changes, done, old output, output)
      invariant every i in first..output.size() { output.keys()[i] < change.key }

      if rows.key(at) != change.key { output.push(rows.key(at), rows.value(at)) }
      at += 1
    }

    if change.value is some(value) { output.push(change.key, value) }
  }

  for later in at..rows.size() {
    invariant is_merged(rows, later, changes, changes.size, old output, output)

    output.push(rows.key(later), rows.value(later))
  }
}

spec fn are_in_order(changes: [Change]) -> Bool {
  every later in 0..changes.size {
    every earlier in 0..later { changes[earlier].key < changes[later].key }
  }
}

spec fn is_changed(changes: [Change], key: [u8]) -> Bool {
  any change in changes { change.key == key }
}

spec fn is_row_after(rows: Rows, changes: [Change], key: [u8], value: [u8]) -> Bool {
  (any change in changes { change.key == key and change.value == value })
    or (not is_changed(changes, key)
      and any i in 0..rows.size() { rows.keys()[i] == key and rows.values()[i] == value })
}

// The output has what comes of the first `at` rows and the first `done` changes.
spec fn is_merged(
  rows: Rows,
  at: Int,
  changes: [Change],
  done: Int,
  before: Rows,
  output: Rows,
) -> Bool {
  keys = output.keys()
  0 <= at <= rows.size()
    and 0 <= done <= changes.size
    and before.keys().is_prefix_of(keys)
    and before.values().is_prefix_of(output.values())
    and rise(keys[before.size()..])
    and (every i in before.size()..keys.size {
      is_row_after(rows, changes, keys[i], output.values()[i])
        and every j in at..rows.size() { keys[i] < rows.keys()[j] }
    })
    and (every j in 0..at {
      is_changed(changes, rows.keys()[j]) or keys[before.size()..].has(rows.keys()[j])
    })
    and every j in 0..done {
      changes[j].value is none or keys[before.size()..].has(changes[j].key)
    }
}
