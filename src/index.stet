// The index: the trie of sets and the counts of their words, which every commit keeps in step.
//
// A set is filed along the path that its words' ranks give. A round of re-filing begins with one
// commit that ranks every word by its count, and keeps its old rank. Batches then go through the
// trie in order, and move each set whose path has changed. One commit takes a set from its old
// path, puts it on the new one and notes how far the round has got. So at any moment, each set is
// on exactly one of two known paths.
part index_batches, index_check, proofs/moves

import bytes { Bytes }
import ./frequencies { Vocabulary }
import ./nodes { rise }
import ./pages { Access, Damaged }
import ./sets { WordSet }
import ./tree { Change, Contents, Tree, has_after, holds, puts, removes }
import ./trie { has_each_set_once, has_set, is_stored, key_for }
import ./words { Phrase }

const state_key = "#"

pub data State {
  keywords: Size = 0,
  exclusions: Size = 0,
  drift: Size = 0,                // The sum of every word's drift.
  refile_from: List<u8>? = none,  // During a round, the sets below this key are on their new paths.
}

State is Bytes { is_saved = true }

// An open index holds its turn, so it sees no other run's changes. After a change fails, it has to
// be opened again.
pub type Index { tree: Tree, pub readonly state: State }

// Sets to add or remove together. They're kept as keys, which take a fraction of the memory.
pub type Batch { keys: List<List<u8>> = [] }

pub type BatchSize = Int where it >= 1

pub fn Batch.new() -> Batch { Batch {} }

// The set has to be one that `sets.parse` could return.
pub fn Batch.push(edit self, set: WordSet) { @keys.push(trie.key_of(set)) }

// Creates an empty index, unless the folder has an index already.
pub fn create(folder: Path) { tree.create(folder) }

pub fn open(folder: Path, access: Access) -> Index {
  var stored = tree.open(folder, access)
  value = stored.get(state_key) else return Index { tree: stored, state: State {} }
  state = bytes.try_decode<State>(value) else fail Damaged { what: "its totals are malformed" }
  Index { tree: stored, state }
}

// Returns the keywords and exclusions whose words are all in the phrase.
pub fn Index.search(edit self, phrase: Phrase) -> List<WordSet> {
  claim if succeeds {
    any trie.search(_, asked) returned found { asked == phrase and found == result }
  }

  trie.search(edit @tree, phrase)
}

// Visits every set, with its words in the order that they're filed in.
pub fn Index.each_set<E>(edit self, visit: fn(WordSet) fails E) {
  var cursor = @tree.seek(trie.start)
  while cursor.key() is some(key) and key.starts_with(trie.start) {
    visit(trie.set_at(key))
    @tree.advance(edit cursor)
  }
}

// Stores all of the batch or none, and returns how many of its sets weren't stored already.
pub fn Index.add(edit self, take batch: Batch) -> Size {
  // It's one commit, which removes no set and adds only the batch's.
  claim Tree.commit.calls.size <= 1
  claim if succeeds and result > 0 { Tree.commit returned _ }
  claim before Tree.commit(_, changes) { only_changes(changes, batch.keys, is_adding: true) }

  // Each of the batch's sets was stored already, or is in that commit.
  claim every contents: Contents {
    if succeeds and holds(contents) {
      every set: WordSet {
        if is_stored(set, batch.keys) {
          has_set(contents.keys, set)
            or any Tree.commit(_, changes) returned _ { puts_set(changes, set) }
        }
      }
    }
  }

  var vocabulary = Vocabulary.new(), changes = List<Change>()
  keys = @filed_keys(batch, edit vocabulary)
  spec filed = keys
  for at, key in take keys {
    invariant every contents: Contents {
      if holds(contents) {
        every done in filed[..at] { puts(changes, done) or names_set_in(done, contents.keys) }
      }
    }

    invariant every change in changes {
      change.value is not none and names_set_in(change.key, (old batch).keys)
    }

    set = trie.set_at(key)
    if @find(key, set, vocabulary) is not none { continue }
    @count(set, 1, edit vocabulary)
    changes.push(Change { key, value: [] })
  }

  prove every contents: Contents {
    if holds(contents) { stores_all((old batch).keys, contents.keys, changes) }
  } by {
    filed_sets_are_stored((old batch).keys, filed, contents.keys, changes)
  }

  @commit_counted(changes, vocabulary)
}

// Removes all of the batch or none, and returns how many of its sets were stored.
pub fn Index.remove(edit self, take batch: Batch) -> Size {
  // It's one commit, which adds no set and removes only the batch's.
  claim Tree.commit.calls.size <= 1
  claim if succeeds and result > 0 { Tree.commit returned _ }
  claim before Tree.commit(_, changes) { only_changes(changes, batch.keys, is_adding: false) }

  var vocabulary = Vocabulary.new(), changes = List<Change>()
  for key in take @filed_keys(batch, edit vocabulary) {
    invariant every change in changes {
      change.value is none and names_set_in(change.key, (old batch).keys)
    }

    set = trie.set_at(key)
    stored_key = @find(key, set, vocabulary) else continue
    proof named_key_names_set(set, (old batch).keys)
    proof same_set_is_named(stored_key, set, (old batch).keys)
    @count(set, -1, edit vocabulary)
    changes.push(Change { key: stored_key, value: none })
  }

  @commit_counted(changes, vocabulary)
}

// Each change to a set's key is of this kind, and is to one of the named sets.
spec fn only_changes(changes: [Change], named: [[u8]], is_adding: Bool) -> Bool {
  every change in changes {
    if change.key.starts_with(trie.start) {
      (change.value is not none) == is_adding and names_set_in(change.key, named)
    }
  }
}

spec fn stores_all(named: [[u8]], keys: [[u8]], changes: [Change]) -> Bool {
  every set: WordSet {
    if is_stored(set, named) { has_set(keys, set) or puts_set(changes, set) }
  }
}

spec fn puts_set(changes: [Change], set: WordSet) -> Bool {
  any change in changes { change.value is not none and is_key_for(change.key, set) }
}

spec fn names_set_in(key: [u8], keys: [[u8]]) -> Bool {
  any set: WordSet {
    set.is_valid() and key == key_for(set) and has_set(keys, set)
  }
}

spec fn is_key_for(key: [u8], set: WordSet) -> Bool {
  any filed: WordSet {
    filed.is_valid() and key == key_for(filed) and filed.is_same_as(set)
  }
}

// Loads the batch's words, and returns the key that each of its different sets belongs at. They're
// sorted, so that looking them up reads each page once.
fn Index.filed_keys(edit self, take batch: Batch, edit vocabulary: Vocabulary) -> List<List<u8>> {
  claim if succeeds {
    every key in result { names_set_in(key, batch.keys) }
  }

  claim if succeeds {
    every set: WordSet {
      if is_stored(set, batch.keys) { has_set(result, set) }
    }
  }

  var keys = take batch.keys
  keys.sort_by(key => key[..])  // This is a string sort, which is faster than `sort`.
  keys.dedup()
  for key in keys { vocabulary.load(edit @tree, trie.set_at(key).words) }
  spec unfiled = keys
  for at in 0..keys.size {
    invariant keys.size == unfiled.size and keys[at..] == unfiled[at..]
    invariant every i in 0..at {
      every set: WordSet {
        if set.is_valid() and unfiled[i] == key_for(set) { is_key_for(keys[i], set) }
      }
    }

    invariant every i in 0..at { names_set_in(keys[i], (old batch).keys) }
    invariant every i in at..keys.size { (old batch).keys.has(keys[i]) }

    set = trie.set_at(keys[at])
    prove is_stored(set, (old batch).keys) and has_set((old batch).keys, set)
    proof same_set_is_named(filed_key(set, vocabulary), set, (old batch).keys)
    keys[at] = filed_key(set, vocabulary)
  }

  spec unsorted = keys
  keys.sort_by(key => key[..])
  prove every key in unsorted { keys.has(key) }
  prove every key in (old batch).keys { unfiled.has(key) }
  prove every set: WordSet {
    if is_stored(set, (old batch).keys) { has_set(keys, set) }
  } by {
    at = unfiled.find(key_for(set)) else 0
    prove is_key_for(unsorted[at], set) and keys.has(unsorted[at])
  }

  keys
}

fn filed_key(take set: WordSet, vocabulary: Vocabulary) -> List<u8> {
  claim if set.is_valid() { is_key_for(result, set) }

  trie.key_of(in_filing_order(set, vocabulary))
}

fn in_filing_order(take set: WordSet, vocabulary: Vocabulary) -> WordSet {
  claim result.is_same_as(set) and if set.is_valid() { result.is_valid() }

  set.words = vocabulary.path(take set.words)
  set
}

fn old_key(take set: WordSet, vocabulary: Vocabulary) -> List<u8> {
  claim if set.is_valid() { is_key_for(result, set) }

  set.words = vocabulary.old_path(take set.words)
  trie.key_of(set)
}

// Returns the key at which the set is stored, if it is. `key` is the one that it belongs at.
fn Index.find(edit self, key: [u8], set: WordSet, vocabulary: Vocabulary) -> List<u8>? {
  proved require set.is_valid() and key == key_for(set)
  claim if succeeds and result is some(stored_key) { is_key_for(stored_key, set) }
  claim every contents: Contents {
    if succeeds and holds(contents) and result is some(stored_key) { contents.keys.has(stored_key) }
  }

  if @tree.get(key) is not none { return copy key }
  if not @is_refiling() { return none }
  unmoved = old_key(set, vocabulary)
  if @tree.get(unmoved) is not none { unmoved } else { none }
}

fn Index.count(edit self, set: WordSet, change: Int, edit vocabulary: Vocabulary) {
  vocabulary.count(set.words, change)
  edit total = match set.kind {
    :keyword => @state.keywords
    :exclusion => @state.exclusions
  }

  total = Size.of(total + change) else fail Damaged { what: "its totals are too low" }
}

// Commits changes to sets along with the counts, and returns how many sets changed.
fn Index.commit_counted(edit self, take changes: List<Change>, vocabulary: Vocabulary) -> Size {
  claim if succeeds and changes.size > 0 {
    any Tree.commit(_, all) returned _ { changes.is_prefix_of(all) }
  }

  set_count = changes.size
  if set_count > 0 {
    drift = @state.drift + vocabulary.save(edit changes)
    @state.drift = Size.of(drift) else fail Damaged { what: "its totals are too low" }
    @commit(changes)
  }

  set_count
}

pub fn Index.is_refiling(self) -> Bool { @state.refile_from is not none }

// A round reads every set. Waiting for the drift to reach a tenth of their number spreads that cost
// over the changes that caused it.
pub fn Index.has_drifted(self) -> Bool {
  @state.drift > 0 and 10 * @state.drift >= @state.keywords + @state.exclusions
}

// Begins a round, unless every word is ranked by its count already.
pub fn Index.start_refiling(edit self) {
  // Ranking again would forget the paths of the sets that haven't moved.
  require not @is_refiling()

  // It changes no set.
  claim before Tree.commit(_, changes) {
    every change in changes { not change.key.starts_with(trie.start) }
  }

  changes = frequencies.rerank(edit @tree) else return
  @state.drift = 0
  @state.refile_from = copy trie.start.bytes
  @commit(changes)
}

fn Index.commit(edit self, take changes: List<Change>) {
  changes.push(Change { key: copy state_key.bytes, value: bytes.encode(@state) })
  @tree.commit(changes)
}
